// The terms that skipping's claims use, and the lemmas that prove them.
part of skipping

spec fn is_asked(stop: Stop, skips: [Text]) -> Bool {
  any name in skips { name == stop.name or name == stop.picture.name }
}

spec fn is_ruled_out(stop: Stop, skipped: Set<Text>, skips: [Text], unpicked: Set<Text>) -> Bool {
  is_asked(stop, skips) or unpicked.has(stop.name) or stop.needs.any(need => skipped.has(need))
}

spec fn has_stand_in(path: [Part]) -> Bool {
  any stop in stops_in(path) { stop.replaces is not none }
}

spec fn is_known(name: Text, path: [Part]) -> Bool {
  any stop in stops_in(path) { name == stop.name or name == stop.picture.name }
}

// Says whether `names` has each stop that's asked for or unpicked, or that needs one of `names`.
spec fn is_closed(names: Set<Text>, stops: [Stop], skips: [Text], unpicked: Set<Text>) -> Bool {
  every stop in stops {
    if is_ruled_out(stop, names, skips, unpicked) { names.has(stop.name) }
  }
}

// Says whether `names` is the smallest closed set that has all of `untried`.
spec fn is_least_closed(
  names: Set<Text>,
  untried: Set<Text>,
  stops: [Stop],
  skips: [Text],
  unpicked: Set<Text>,
) -> Bool {
  is_closed(names, stops, skips, unpicked)
    and is_within(untried, names)
    and every other: Set<Text> {
      if is_closed(other, stops, skips, unpicked) and is_within(untried, other) {
        is_within(names, other)
      }
    }
}

spec fn are_stand_ins(names: Set<Text>, stops: [Stop]) -> Bool {
  every name in names {
    any stop in stops { stop.name == name and stop.replaces is not none }
  }
}

spec fn is_place_taken(stop: Stop, others: [Stop], skipped: Set<Text>) -> Bool {
  any other in others {
    other.place() == stop.place() and not skipped.has(other.name)
  }
}

// Says whether `untried` has just those stops whose place is taken by an earlier one.
spec fn takes_turns(untried: Set<Text>, skipped: Set<Text>, stops: [Stop]) -> Bool {
  every at, stop in stops {
    untried.has(stop.name) == is_place_taken(stop, stops[..at], skipped)
  }
}

// Says whether just the right stops are skipped and untried.
spec fn follows_rules(
  skipped: Set<Text>,
  untried: Set<Text>,
  stops: [Stop],
  skips: [Text],
  unpicked: Set<Text>,
) -> Bool {
  is_least_closed(skipped, untried, stops, skips, unpicked)
    and are_stand_ins(untried, stops)
    and (not is_well_formed(stops) or takes_turns(untried, skipped, stops))
    and every name in skipped {
      untried.has(name) or has_reason(name, skipped, stops, skips, unpicked)
    }
}

spec fn has_reason(
  name: Text,
  skipped: Set<Text>,
  stops: [Stop],
  skips: [Text],
  unpicked: Set<Text>,
) -> Bool {
  any stop in stops {
    stop.name == name and is_ruled_out(stop, skipped, skips, unpicked)
  }
}

// Says whether skipping leaves `kept`, which fills `places`.
spec fn is_left(
  kept: [Part],
  places: Set<Text>,
  path: [Part],
  skips: [Text],
  picks: [Text],
) -> Bool {
  (every place: Text { places.has(place) == places_in(kept).has(place) })
    and any skipped: Set<Text>, untried: Set<Text>, unpicked: Set<Text> {
      is_unpicked(unpicked, picks, path)
        and follows_rules(skipped, untried, stops_in(path), skips, unpicked)
        and is_pruned(kept, path, skipped)
    }
}

spec fn has_step_left(path: [Part], skipped: Set<Text>) -> Bool {
  any step in steps_in(path) { not skipped.has(step.name) }
}

spec fn places_in(path: [Part]) -> List<Text> { stops_in(path).map(stop => stop.place()) }

spec fn losses_in(path: [Part], filled: Set<Text>) -> List<Loss> {
  path.flat_map(part => own_loss(part, filled) + inner_losses(part, filled))
}

spec fn inner_losses(part: Part, filled: Set<Text>) -> List<Loss> {
  :choice(choice) = part else return []
  choice.options.flat_map(option => losses_in(option, filled))
}

spec fn own_loss(part: Part, filled: Set<Text>) -> List<Loss> {
  if any step in steps_of(part) { filled.has(step.place()) } { return [] }
  match part {
    :step(Stop { line_number, is_essential: true, .. }) => [Loss { line_number, kind: :step }]
    :choice(Choice { line_number, is_essential: true, .. }) => [Loss { line_number, kind: :choice }]
    else => []
  }
}

spec fn has_real_choices(path: [Part]) -> Bool {
  every part in path {
    if part is :choice(Choice { options, .. }) {
      options.size >= 2
        and every option in options { not steps_in(option).is_empty() and has_real_choices(option) }
    }
  }
}

// Says whether `part` is a choice, and two of its options have a step left.
spec fn is_open(part: Part, skipped: Set<Text>) -> Bool {
  part is :choice(choice) and choice.options.count(option => has_step_left(option, skipped)) >= 2
}

// Says whether each choice in `kept` has the line number of an open one in `written`.
spec fn has_open_choices(kept: [Part], written: [Part], skipped: Set<Text>) -> Bool {
  every offered in parts_in(kept) {
    if offered is :choice(Choice { line_number, .. }) {
      any part in written {
        part is :choice(choice) and choice.line_number == line_number and is_open(part, skipped)
      }
    }
  }
}

// A path is written out as these, much as in its file, so two paths with the same lines look alike.
spec type Line = step(Stop) | pause(Stop) | choice | option | end

spec fn lines_in(path: [Part]) -> List<Line> { path.flat_map(part => lines_of(part)) }

spec fn lines_of(part: Part) -> List<Line> {
  match part {
    :step(stop) => [:step(stop)]
    :pause(stop) => [:pause(stop)]
    :choice(Choice { options, .. }) => [Line.choice] + option_lines(options) + [Line.end]
  }
}

spec fn option_lines(options: [List<Part>]) -> List<Line> {
  options.flat_map(option => [Line.option] + lines_in(option))
}

// These are the lines that should be left once the stops in `skipped` are struck out.
spec fn lines_left_in(path: [Part], skipped: Set<Text>) -> List<Line> {
  path.flat_map(part => lines_left_of(part, skipped))
}

spec fn lines_left_of(part: Part, skipped: Set<Text>) -> List<Line> {
  match part {
    :step(stop) | :pause(stop) => if skipped.has(stop.name) { [] } else { lines_of(part) }
    :choice(Choice { options, .. }) => choice_lines_left(options, skipped)
  }
}

// A choice stays a choice while two of its options have a step left.
spec fn choice_lines_left(options: [List<Part>], skipped: Set<Text>) -> List<Line> {
  if options.count(option => has_step_left(option, skipped)) >= 2 {
    [Line.choice] + option_lines_left(options, [:option], skipped) + [Line.end]
  } else {
    option_lines_left(options, [], skipped)
  }
}

spec fn option_lines_left(
  options: [List<Part>],
  heading: [Line],
  skipped: Set<Text>,
) -> List<Line> {
  options.flat_map(option => {
    if has_step_left(option, skipped) { heading + lines_left_in(option, skipped) } else { [] }
  })
}

spec fn is_pruned(kept: [Part], path: [Part], skipped: Set<Text>) -> Bool {
  steps_in(kept) == steps_in(path).filter(step => not skipped.has(step.name))
    and every stop in stops_in(kept) { stops_in(path).has(stop) and not skipped.has(stop.name) }
}

proof fn pruned_joins(kept: [Part], path: [Part], more: [Part], rest: [Part], skipped: Set<Text>) {
  require is_pruned(kept, path, skipped), is_pruned(more, rest, skipped)
  claim is_pruned(kept + more, path + rest, skipped)
}

proof fn nothing_struck_out(path: [Part], skipped: Set<Text>) {
  require has_real_choices(path), every name: Text { not skipped.has(name) }
  claim lines_left_in(path, skipped) == lines_in(path)

  prove every part in path { lines_left_of(part, skipped) == lines_of(part) } by {
    if part is :choice(Choice { options, .. }) {
      prove every option in options { lines_left_in(option, skipped) == lines_in(option) } by {
        nothing_struck_out(option, skipped)
      }

      prove every option in options { has_step_left(option, skipped) }
    }
  }
}

// Leaving out what depends on the untried stand-ins doesn't empty the place of any stand-in.
proof fn places_stay_filled(
  stops: [Stop],
  ruled_out: Set<Text>,
  untried: Set<Text>,
  unused: Set<Text>,
  skipped: Set<Text>,
) {
  require is_well_formed(stops), are_stand_ins(untried, stops)
  require takes_turns(untried, ruled_out, stops), needs.is_reached(unused, untried, stops)
  require needs.has_reasons(unused, untried, stops)
  require every name: Text {
    skipped.has(name) == (ruled_out.has(name) or unused.has(name))
  }

  claim takes_turns(untried, skipped, stops)

  prove every stop in stops {
    if stand_ins.has_alternative(stop, stops) and unused.has(stop.name) { untried.has(stop.name) }
  }

  prove every at, stop in stops {
    if untried.has(stop.name) { is_place_taken(stop, stops[..at], skipped) }
  }
}

proof fn one_for_each_place(
  stops: [Stop],
  skips: [Text],
  unpicked: Set<Text>,
  skipped: Set<Text>,
  untried: Set<Text>,
) {
  require is_well_formed(stops), follows_rules(skipped, untried, stops, skips, unpicked)
  claim every one in stops {
    every other in stops {
      if one.place() == other.place() {
        one == other or skipped.has(one.name) or skipped.has(other.name)
      }
    }
  }

  claim every stop in stops {
    is_ruled_out(stop, skipped, skips, unpicked) or is_place_taken(stop, stops, skipped)
  }
}

proof fn no_part_lost(path: [Part], filled: Set<Text>) {
  require losses_in(path, filled).is_empty()
  claim every part in parts_in(path) { own_loss(part, filled).is_empty() }

  prove every part in path {
    every inner in parts_of(part) { own_loss(inner, filled).is_empty() }
  } by {
    if part is :choice(choice) {
      prove every option in choice.options {
        every each in parts_in(option) { own_loss(each, filled).is_empty() }
      } by {
        no_part_lost(option, filled)
      }
    }
  }
}

// A choice that's settled has steps left in its picked option alone.
proof fn settled_is_shut(part: Part, pick: Text, path: [Part], skipped: Set<Text>) {
  require parts_in(path).has(part)
  require every stop in stops_in(path) {
    if passes_over(pick, stop.name, path) { skipped.has(stop.name) }
  }

  claim not (settles(pick, part) and is_open(part, skipped))

  if part is :choice(Choice { options, .. })
      and options.find_where(option => holds(option, pick)) is some(picked) {
    stops_are_within(path)
    prove every at, option in options { at == picked or not has_step_left(option, skipped) } by {
      steps_are_stops(option)
      prove every stop in stops_in(option) { stops_of(part).has(stop) }
      prove every stop in stops_in(option) {
        at == picked or picking.separates(part, pick, stop.name)
      }
    }

    prove options == options[..picked] + [options[picked]] + options[picked + 1..]
    prove options[..picked].count(option => has_step_left(option, skipped)) == 0
    prove options[picked + 1..].count(option => has_step_left(option, skipped)) == 0
  }
}

proof fn steps_are_stops(path: [Part]) {
  claim every step in steps_in(path) { stops_in(path).has(step) }

  prove every part in path {
    every step in steps_of(part) { stops_of(part).has(step) }
  } by {
    if part is :choice(choice) {
      prove every option in choice.options {
        every each in steps_in(option) { stops_in(option).has(each) }
      } by {
        steps_are_stops(option)
      }
    }
  }
}

proof fn stops_are_within(path: [Part]) {
  claim every part in parts_in(path) {
    every stop in stops_of(part) { stops_in(path).has(stop) }
  }

  prove every part in path {
    every inner in parts_of(part) {
      every stop in stops_of(inner) { stops_of(part).has(stop) }
    }
  } by {
    if part is :choice(choice) {
      prove every option in choice.options {
        every each in parts_in(option) {
          every held in stops_of(each) { stops_in(option).has(held) }
        }
      } by {
        stops_are_within(option)
      }
    }
  }
}
