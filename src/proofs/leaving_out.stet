// The terms that the claims about what's left out use, and the lemmas that prove them.
part of leaving_out

pub spec fn is_asked(stop: Stop, skips: [Text]) -> Bool {
  any name in skips { name == stop.name or name == stop.picture.name }
}

pub spec fn is_ruled_out(
  stop: Stop,
  missing: Set<Text>,
  skips: [Text],
  unpicked: Set<Text>,
) -> Bool {
  is_asked(stop, skips) or unpicked.has(stop.name) or stop.needs.any(need => missing.has(need))
}

// Says whether `names` has each stop that's asked for or unpicked, or that needs one of `names`.
spec fn is_closed(names: Set<Text>, stops: [Stop], skips: [Text], unpicked: Set<Text>) -> Bool {
  every stop in stops {
    if is_ruled_out(stop, names, skips, unpicked) { names.has(stop.name) }
  }
}

// Says whether `names` is the smallest closed set that has all of `untried`.
spec fn is_least_closed(
  names: Set<Text>,
  untried: Set<Text>,
  stops: [Stop],
  skips: [Text],
  unpicked: Set<Text>,
) -> Bool {
  is_closed(names, stops, skips, unpicked)
    and is_within(untried, names)
    and every other: Set<Text> {
      if is_closed(other, stops, skips, unpicked) and is_within(untried, other) {
        is_within(names, other)
      }
    }
}

spec fn are_stand_ins(names: Set<Text>, stops: [Stop]) -> Bool {
  every name in names {
    any stop in stops { stop.name == name and stop.replaces is not none }
  }
}

pub spec fn is_place_taken(stop: Stop, others: [Stop], missing: Set<Text>) -> Bool {
  any other in others {
    other.place() == stop.place() and not missing.has(other.name)
  }
}

// Says whether `untried` has just those stops whose place is taken by an earlier one.
spec fn takes_turns(untried: Set<Text>, missing: Set<Text>, stops: [Stop]) -> Bool {
  every at, stop in stops {
    untried.has(stop.name) == is_place_taken(stop, stops[..at], missing)
  }
}

// Says whether just the right stops are left out and untried, given those that are unpicked.
pub spec fn follows_rules(left_out: LeftOut, stops: [Stop], skips: [Text]) -> Bool {
  LeftOut { all, unpicked, untried } = left_out
  is_least_closed(all, untried, stops, skips, unpicked)
    and are_stand_ins(untried, stops)
    and (not is_well_formed(stops) or takes_turns(untried, all, stops))
    and every name in all {
      untried.has(name) or has_reason(name, all, stops, skips, unpicked)
    }
}

spec fn has_reason(
  name: Text,
  missing: Set<Text>,
  stops: [Stop],
  skips: [Text],
  unpicked: Set<Text>,
) -> Bool {
  any stop in stops {
    stop.name == name and is_ruled_out(stop, missing, skips, unpicked)
  }
}

// Leaving out what depends on the untried stand-ins doesn't empty the place of any stand-in.
proof fn places_stay_filled(
  stops: [Stop],
  ruled_out: Set<Text>,
  untried: Set<Text>,
  unused: Set<Text>,
  missing: Set<Text>,
) {
  require is_well_formed(stops), are_stand_ins(untried, stops)
  require takes_turns(untried, ruled_out, stops), needs.is_reached(unused, untried, stops)
  require needs.has_reasons(unused, untried, stops)
  require every name: Text {
    missing.has(name) == (ruled_out.has(name) or unused.has(name))
  }

  claim takes_turns(untried, missing, stops)

  prove every stop in stops {
    if stand_ins.has_alternative(stop, stops) and unused.has(stop.name) { untried.has(stop.name) }
  }

  prove every at, stop in stops {
    if untried.has(stop.name) { is_place_taken(stop, stops[..at], missing) }
  }
}

pub proof fn one_for_each_place(left_out: LeftOut, stops: [Stop], skips: [Text]) {
  require is_well_formed(stops), follows_rules(left_out, stops, skips)
  claim every one in stops {
    every other in stops {
      if one.place() == other.place() {
        one == other or left_out.all.has(one.name) or left_out.all.has(other.name)
      }
    }
  }

  claim every stop in stops {
    is_ruled_out(stop, left_out.all, skips, left_out.unpicked)
      or is_place_taken(stop, stops, left_out.all)
  }
}
