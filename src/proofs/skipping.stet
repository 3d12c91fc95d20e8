// The terms that skipping's claims use, and the lemmas that prove them.
part of skipping

spec fn is_asked(stop: Stop, skips: [Text]) -> Bool {
  any name in skips { name == stop.name or name == stop.picture.name }
}

spec fn is_ruled_out(stop: Stop, skipped: Set<Text>, skips: [Text], unpicked: Set<Text>) -> Bool {
  is_asked(stop, skips) or unpicked.has(stop.name) or stop.needs.any(need => skipped.has(need))
}

spec fn has_stand_in(path: [Part]) -> Bool {
  any stop in stops_in(path) { stop.replaces is not none }
}

spec fn is_known(name: Text, path: [Part]) -> Bool {
  any stop in stops_in(path) { name == stop.name or name == stop.picture.name }
}

// Says whether `names` has each stop that's asked for or unpicked, or that needs one of `names`.
spec fn is_closed(names: Set<Text>, stops: [Stop], skips: [Text], unpicked: Set<Text>) -> Bool {
  every stop in stops {
    if is_ruled_out(stop, names, skips, unpicked) { names.has(stop.name) }
  }
}

// Says whether `names` is the smallest closed set that has all of `untried`.
spec fn is_least_closed(
  names: Set<Text>,
  untried: Set<Text>,
  stops: [Stop],
  skips: [Text],
  unpicked: Set<Text>,
) -> Bool {
  is_closed(names, stops, skips, unpicked)
    and is_within(untried, names)
    and every other: Set<Text> {
      if is_closed(other, stops, skips, unpicked) and is_within(untried, other) {
        is_within(names, other)
      }
    }
}

spec fn are_stand_ins(names: Set<Text>, stops: [Stop]) -> Bool {
  every name in names {
    any stop in stops { stop.name == name and stop.replaces is not none }
  }
}

spec fn is_place_taken(stop: Stop, others: [Stop], skipped: Set<Text>) -> Bool {
  any other in others {
    other.place() == stop.place() and not skipped.has(other.name)
  }
}

// Says whether `untried` has just those stops whose place is taken by an earlier one.
spec fn takes_turns(untried: Set<Text>, skipped: Set<Text>, stops: [Stop]) -> Bool {
  every at, stop in stops {
    untried.has(stop.name) == is_place_taken(stop, stops[..at], skipped)
  }
}

// Says whether just the right stops are skipped and untried.
spec fn follows_rules(
  skipped: Set<Text>,
  untried: Set<Text>,
  stops: [Stop],
  skips: [Text],
  unpicked: Set<Text>,
) -> Bool {
  is_least_closed(skipped, untried, stops, skips, unpicked)
    and are_stand_ins(untried, stops)
    and (not is_well_formed(stops) or takes_turns(untried, skipped, stops))
    and every name in skipped {
      untried.has(name) or has_reason(name, skipped, stops, skips, unpicked)
    }
}

spec fn has_reason(
  name: Text,
  skipped: Set<Text>,
  stops: [Stop],
  skips: [Text],
  unpicked: Set<Text>,
) -> Bool {
  any stop in stops {
    stop.name == name and is_ruled_out(stop, skipped, skips, unpicked)
  }
}

// Says whether skipping leaves `kept`, which fills `places`.
spec fn is_left(
  kept: [Part],
  places: Set<Text>,
  path: [Part],
  skips: [Text],
  picks: [Text],
) -> Bool {
  (every place: Text { places.has(place) == places_in(kept).has(place) })
    and any skipped: Set<Text>, untried: Set<Text>, unpicked: Set<Text> {
      is_unpicked(unpicked, picks, path)
        and follows_rules(skipped, untried, stops_in(path), skips, unpicked)
        and is_pruned(kept, path, skipped)
    }
}

spec fn places_in(path: [Part]) -> List<Text> { stops_in(path).map(stop => stop.place()) }

// Leaving out what depends on the untried stand-ins doesn't empty the place of any stand-in.
proof fn places_stay_filled(
  stops: [Stop],
  ruled_out: Set<Text>,
  untried: Set<Text>,
  unused: Set<Text>,
  skipped: Set<Text>,
) {
  require is_well_formed(stops), are_stand_ins(untried, stops)
  require takes_turns(untried, ruled_out, stops), needs.is_reached(unused, untried, stops)
  require needs.has_reasons(unused, untried, stops)
  require every name: Text {
    skipped.has(name) == (ruled_out.has(name) or unused.has(name))
  }

  claim takes_turns(untried, skipped, stops)

  prove every stop in stops {
    if stand_ins.has_alternative(stop, stops) and unused.has(stop.name) { untried.has(stop.name) }
  }

  prove every at, stop in stops {
    if untried.has(stop.name) { is_place_taken(stop, stops[..at], skipped) }
  }
}

proof fn one_for_each_place(
  stops: [Stop],
  skips: [Text],
  unpicked: Set<Text>,
  skipped: Set<Text>,
  untried: Set<Text>,
) {
  require is_well_formed(stops), follows_rules(skipped, untried, stops, skips, unpicked)
  claim every one in stops {
    every other in stops {
      if one.place() == other.place() {
        one == other or skipped.has(one.name) or skipped.has(other.name)
      }
    }
  }

  claim every stop in stops {
    is_ruled_out(stop, skipped, skips, unpicked) or is_place_taken(stop, stops, skipped)
  }
}

// A choice that's settled has steps left in its picked option alone.
proof fn settled_is_shut(part: Part, pick: Text, path: [Part], skipped: Set<Text>) {
  require parts_in(path).has(part)
  require every stop in stops_in(path) {
    if passes_over(pick, stop.name, path) { skipped.has(stop.name) }
  }

  claim not (settles(pick, part) and is_open(part, skipped))

  if part is :choice(Choice { options, .. })
      and options.find_where(option => holds(option, pick)) is some(picked) {
    stops_are_within(path)
    prove every at, option in options { at == picked or not has_step_left(option, skipped) } by {
      steps_are_stops(option)
      prove every stop in stops_in(option) { stops_of(part).has(stop) }
      prove every stop in stops_in(option) {
        at == picked or picking.separates(part, pick, stop.name)
      }
    }

    prove options == options[..picked] + [options[picked]] + options[picked + 1..]
    prove options[..picked].count(option => has_step_left(option, skipped)) == 0
    prove options[picked + 1..].count(option => has_step_left(option, skipped)) == 0
  }
}

proof fn steps_are_stops(path: [Part]) {
  claim every step in steps_in(path) { stops_in(path).has(step) }

  prove every part in path {
    every step in steps_of(part) { stops_of(part).has(step) }
  } by {
    if part is :choice(choice) {
      prove every option in choice.options {
        every each in steps_in(option) { stops_in(option).has(each) }
      } by {
        steps_are_stops(option)
      }
    }
  }
}

proof fn stops_are_within(path: [Part]) {
  claim every part in parts_in(path) {
    every stop in stops_of(part) { stops_in(path).has(stop) }
  }

  prove every part in path {
    every inner in parts_of(part) {
      every stop in stops_of(inner) { stops_of(part).has(stop) }
    }
  } by {
    if part is :choice(choice) {
      prove every option in choice.options {
        every each in parts_in(option) {
          every held in stops_of(each) { stops_in(option).has(held) }
        }
      } by {
        stops_are_within(option)
      }
    }
  }
}
