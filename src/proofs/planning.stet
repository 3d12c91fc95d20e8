// The terms that planning's claims use, and the lemmas that prove them.
part of planning

spec fn has_stand_in(path: [Part]) -> Bool {
  any stop in stops_in(path) { stop.replaces is not none }
}

spec fn is_known(name: Text, path: [Part]) -> Bool {
  any stop in stops_in(path) { name == stop.name or name == stop.picture.name }
}

// Says whether planning leaves `kept`, which fills `places`.
spec fn is_left(
  kept: [Part],
  places: Set<Text>,
  path: [Part],
  skips: [Text],
  picks: [Text],
) -> Bool {
  (every place: Text { places.has(place) == places_in(kept).has(place) })
    and any left_out: LeftOut {
      is_unpicked(left_out.unpicked, picks, path)
        and follows_rules(left_out, stops_in(path), skips)
        and is_pruned(kept, path, left_out.all)
    }
}

spec fn places_in(path: [Part]) -> List<Text> { stops_in(path).map(stop => stop.place()) }

// A choice that's settled has steps left in its picked option alone.
proof fn settled_is_shut(part: Part, pick: Text, path: [Part], left_out: Set<Text>) {
  require parts_in(path).has(part)
  require every stop in stops_in(path) {
    if passes_over(pick, stop.name, path) { left_out.has(stop.name) }
  }

  claim not (settles(pick, part) and is_open(part, left_out))

  if part is :choice(Choice { options, .. })
      and options.find_where(option => holds(option, pick)) is some(picked) {
    stops_are_within(path)
    prove every at, option in options { at == picked or not has_step_left(option, left_out) } by {
      steps_are_stops(option)
      prove every stop in stops_in(option) { stops_of(part).has(stop) }
      prove every stop in stops_in(option) {
        at == picked or picking.separates(part, pick, stop.name)
      }
    }

    prove options == options[..picked] + [options[picked]] + options[picked + 1..]
    prove options[..picked].count(option => has_step_left(option, left_out)) == 0
    prove options[picked + 1..].count(option => has_step_left(option, left_out)) == 0
  }
}

proof fn steps_are_stops(path: [Part]) {
  claim every step in steps_in(path) { stops_in(path).has(step) }

  prove every part in path {
    every step in steps_of(part) { stops_of(part).has(step) }
  } by {
    if part is :choice(choice) {
      prove every option in choice.options {
        every each in steps_in(option) { stops_in(option).has(each) }
      } by {
        steps_are_stops(option)
      }
    }
  }
}

proof fn stops_are_within(path: [Part]) {
  claim every part in parts_in(path) {
    every stop in stops_of(part) { stops_in(path).has(stop) }
  }

  prove every part in path {
    every inner in parts_of(part) {
      every stop in stops_of(inner) { stops_of(part).has(stop) }
    }
  } by {
    if part is :choice(choice) {
      prove every option in choice.options {
        every each in parts_in(option) {
          every held in stops_of(each) { stops_in(option).has(held) }
        }
      } by {
        stops_are_within(option)
      }
    }
  }
}
