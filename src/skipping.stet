// Takes what a child skips out of a path, and joins up what's left.
import system
import ./needs { is_within }
import ./visit { Choice, Part, Stop, all_stops, is_well_formed, list_stops, stops_in }

// `path` is all that the rest of the program gets, so it can't draw what was left out.
// `skipped` includes `untried`, the stand-ins whose place was filled before their turn came.
pub data Plan { path: List<Part>, skipped: Set<Text>, untried: Set<Text> }

// An essential step or choice that has nothing left.
pub data Loss { line_number: Int, kind: LossKind }
pub type LossKind = step | choice

pub type Refusal = unknown_skip(Text) | lost_essential(Loss) | no_steps

pub Refusal is Shown {
  fn text(self) -> LogLine {
    system.unquoted_line(match self {
      :unknown_skip(name) =>
        "can't skip \"{name}\", since nothing in the visit has that name or picture"
      :lost_essential(Loss { line_number, kind }) =>
        "line {line_number}: nothing is left of this essential {kind.name}"
      :no_steps => "there are no steps to show"
    })
  }
}

// Returns the path without the stops that `skips` names, the stand-ins that aren't called for, or
// any stop that depends on one of those.
pub fn plan(path: [Part], skips: [Text]) -> Plan {
  // Nothing that the child asked to skip is shown, and nor is anything that needs a missing step.
  claim if succeeds {
    every stop in stops_in(result.path) {
      not is_asked(stop, skips) and every need in stop.needs { not result.skipped.has(need) }
    }
  }

  // Every other step is kept, in order, and no more are skipped than have to be.
  claim if succeeds {
    steps_in(result.path) == steps_in(path).filter(step => not result.skipped.has(step.name))
  }

  claim if succeeds {
    follows_rules(result.skipped, result.untried, stops_in(path), skips)
  }

  // Whichever step or stand-in a card needs is on the pages too.
  claim if succeeds {
    every stop in stops_in(result.path) {
      every step in steps_in(path) {
        if stop.needs.has(step.name) { steps_in(result.path).has(step) }
      }
    }
  }

  // The child sees a step or one stand-in for it, never both and never two.
  claim if succeeds and is_well_formed(stops_in(path)) {
    every one in stops_in(result.path) {
      every other in stops_in(result.path) {
        if one.place() == other.place() { one == other }
      }
    }
  }

  // A place is only empty if its step and all of its stand-ins are ruled out.
  claim if succeeds and is_well_formed(stops_in(path)) {
    every stop in stops_in(path) {
      is_ruled_out(stop, result.skipped, skips)
        or is_place_taken(stop, stops_in(path), result.skipped)
    }
  }

  // Something of each essential step and choice is on the pages, wherever it was written.
  claim if succeeds {
    every part in parts_in(path) {
      if part is :step(Stop { is_essential: true, .. })
          | :choice(Choice { is_essential: true, .. }) {
        any step in steps_of(part) { places_in(result.path).has(step.place()) }
      }
    }
  }

  // The breaks are kept too, and all that's kept is in the option that it was written in.
  claim if succeeds { lines_in(result.path) == lines_left_in(path, result.skipped) }

  // A break that's outside any choice is never lost, unless it's skipped itself.
  claim if succeeds {
    every part in path {
      if part is :pause(stop) and not result.skipped.has(stop.name) { result.path.has(part) }
    }
  }

  // With nothing to skip and no stand-ins, the visit is just as it was written.
  claim if succeeds and skips.is_empty() and not has_stand_in(path) and has_real_choices(path) {
    lines_in(result.path) == lines_in(path)
  }

  // The child is never offered a choice of one, or an option with nothing to do.
  claim if succeeds { has_real_choices(result.path) }

  // A visit is refused if a skip matches nothing, an essential would be lost or no step would be
  // left. The first of those is given as the reason, and it isn't refused otherwise.
  claim if succeeds { not steps_in(result.path).is_empty() }
  claim (fails :unknown_skip(_)) or every name in skips { is_known(name, path) }
  claim if fails :unknown_skip(name) { skips.has(name) and not is_known(name, path) }
  claim if fails :lost_essential(loss) {
    any left: List<Part>, places: Set<Text> {
      is_left(left, places, path, skips) and losses_in(path, places).first() == loss
    }
  }

  claim if fails :no_steps {
    any left: List<Part>, places: Set<Text> {
      is_left(left, places, path, skips)
        and steps_in(left).is_empty()
        and losses_in(path, places).is_empty()
    }
  }

  stops = list_stops(path)

  // A misspelled skip would otherwise leave in the very thing that the child dreads.
  for name in skips {
    if not stops.any(stop => stop.name == name or stop.picture.name == name) {
      fail Refusal.unknown_skip(name)
    }
  }

  (skipped, untried) = find_skipped(stops, skips)
  prove if skips.is_empty() and not has_stand_in(path) and has_real_choices(path) {
    lines_left_in(path, skipped) == lines_in(path)
  } by {
    prove is_closed(Set<Text>(), stops, skips)
    nothing_struck_out(path, skipped)
  }

  kept = without(path, skipped)
  filled = Set.of(list_stops(kept).map(stop => stop.place()))
  prove is_left(kept, filled, path, skips)
  if find_loss(path, filled) is some(loss) { fail Refusal.lost_essential(loss) }
  if not has_step(kept) { fail Refusal.no_steps }

  proof no_part_lost(path, filled)
  proof if is_well_formed(stops) { one_for_each_place(stops, skips, skipped, untried) }
  Plan { path: kept, skipped, untried }
}

// Returns a line for each stand-in that's drawn, and for each stop that was tried and left out.
pub fn explain(path: [Part], skips: [Text], made: Plan) -> List<Text> {
  shown = Set.of(list_stops(made.path).map(stop => stop.name))
  var report = List<Text>()
  for stop in list_stops(path) {
    if shown.has(stop.name) {
      if stop.replaces is some(step) { report.push("Drew {stop.name} in place of {step}.") }
    } else if not made.untried.has(stop.name) {
      report.push("Left out {stop.name}, which {why_left_out(stop, skips, made.skipped)}.")
    }
  }

  report
}

fn why_left_out(stop: Stop, skips: [Text], skipped: Set<Text>) -> Text {
  missing = stop.needs.filter(need => skipped.has(need))
  if skips.has(stop.name) {
    "is skipped"
  } else if skips.has(stop.picture.name) {
    "shows the skipped picture {stop.picture.name}"
  } else if not missing.is_empty() {
    "needs {missing.join(" and ")}"
  } else {
    "is in an option that has no step left"
  }
}

// Returns a Plan's `skipped` and `untried`.
fn find_skipped(stops: [Stop], skips: [Text]) -> (Set<Text>, Set<Text>) {
  claim follows_rules(result.0, result.1, stops, skips)

  // No stand-in, or step that has one, depends on a stand-in, so one pass settles every place.
  ruled_out = find_ruled_out(stops, skips)
  untried = find_untried(stops, ruled_out)
  unused = needs.with_dependents(untried, stops)
  spec before = ruled_out
  skipped = ruled_out.union(unused)
  prove if is_well_formed(stops) { takes_turns(untried, skipped, stops) } by {
    places_stay_filled(stops, before, untried, unused, skipped)
  }

  (skipped, untried)
}

fn find_ruled_out(stops: [Stop], skips: [Text]) -> Set<Text> {
  claim is_closed(result, stops, skips)
  claim every other: Set<Text> {
    if is_closed(other, stops, skips) { is_within(result, other) }
  }

  claim every name in result { has_reason(name, result, stops, skips) }

  asked = stops.filter(stop => skips.has(stop.name) or skips.has(stop.picture.name))
  needs.with_dependents(Set.of(asked.map(stop => stop.name)), stops)
}

// A place is filled by the first of its step and stand-ins that isn't ruled out. Returns the
// stand-ins that come after that one.
fn find_untried(stops: [Stop], ruled_out: Set<Text>) -> Set<Text> {
  claim are_stand_ins(result, stops)
  claim if is_well_formed(stops) { takes_turns(result, ruled_out, stops) }

  var untried = Set<Text>(), is_taken = false
  for at, stop in stops {
    invariant are_stand_ins(untried, stops[..at])
    invariant if is_well_formed(stops) { takes_turns(untried, ruled_out, stops[..at]) }
    invariant if is_well_formed(stops) and at > 0 {
      is_taken == is_place_taken(stops[at - 1], stops[..at], ruled_out)
    }

    if stop.replaces is not none and is_taken {
      untried.add(stop.name)
    } else {
      is_taken = not ruled_out.has(stop.name)
    }
  }

  untried
}

// Returns the first essential step or choice that has none of its places filled.
fn find_loss(path: [Part], filled: Set<Text>) -> Loss? {
  claim result == losses_in(path, filled).first()

  for part in path {
    match part {
      :step(Stop { line_number, is_essential, .. }) => {
        if is_essential and not is_filled(part, filled) { return Loss { line_number, kind: :step } }
      }
      :pause(_) => {}
      :choice(Choice { line_number, is_essential, options }) => {
        if is_essential and not is_filled(part, filled) {
          return Loss { line_number, kind: :choice }
        }

        for option in options {
          if find_loss(option, filled) is some(loss) { return loss }
        }
      }
    }
  }

  none
}

fn is_filled(part: Part, filled: Set<Text>) -> Bool {
  claim result == any step in steps_of(part) { filled.has(step.place()) }

  match part {
    :step(stop) => filled.has(stop.place())
    :pause(_) => false
    :choice(Choice { options, .. }) => {
      for at, option in options {
        invariant every step in all_steps(options[..at]) { not filled.has(step.place()) }

        for index, inner in option {
          invariant every step in steps_in(option[..index]) { not filled.has(step.place()) }

          if is_filled(inner, filled) { return true }
        }
      }

      false
    }
  }
}

fn without(path: [Part], skipped: Set<Text>) -> List<Part> {
  claim is_pruned(result, path, skipped)
  claim lines_in(result) == lines_left_in(path, skipped)
  claim has_real_choices(result)
  claim every part in path {
    if part is :pause(stop) and not skipped.has(stop.name) { result.has(part) }
  }

  var kept = List<Part>()
  for at, part in path {
    // The prover finds this by itself, but it shows a reader what `pruned_joins` is for.
    invariant is_pruned(kept, path[..at], skipped)
    invariant lines_in(kept) == lines_left_in(path[..at], skipped)
    invariant has_real_choices(kept)

    more: List<Part> = match part {
      :step(stop) | :pause(stop) => if skipped.has(stop.name) { [] } else { [part] }
      :choice(choice) => choice_without(choice, skipped)
    }

    proof pruned_joins(kept, path[..at], more, [part], skipped)
    kept.append(more)
  }

  kept
}

// An option with no step left is dropped, along with its breaks. If that leaves just one option,
// there's nothing to choose, so it becomes part of the path.
fn choice_without(choice: Choice, skipped: Set<Text>) -> List<Part> {
  claim steps_in(result) == all_steps(choice.options).filter(step => not skipped.has(step.name))
  claim every stop in stops_in(result) {
    all_stops(choice.options).has(stop) and not skipped.has(stop.name)
  }

  claim lines_in(result) == choice_lines_left(choice.options, skipped)
  claim has_real_choices(result)

  Choice { line_number, is_essential, options } = choice
  var left = List<List<Part>>()
  for at, option in options {
    invariant left.size == options[..at].count(done => has_step_left(done, skipped))
    invariant option_lines(left) == option_lines_left(options[..at], [:option], skipped)
    invariant left.flat_map(done => lines_in(done)) == option_lines_left(options[..at], [], skipped)
    invariant every done in left { not steps_in(done).is_empty() and has_real_choices(done) }
    invariant all_steps(left) == all_steps(options[..at]).filter(step => not skipped.has(step.name))
    invariant every stop in all_stops(left) {
      all_stops(options[..at]).has(stop) and not skipped.has(stop.name)
    }

    kept = without(option, skipped)
    if has_step(kept) { left.push(kept) }
  }

  match left {
    [] => []
    [only] => only
    else => [:choice(Choice { line_number, is_essential, options: left })]
  }
}

// Every option has a step, so a choice counts as one.
fn has_step(path: [Part]) -> Bool {
  proved require has_real_choices(path)
  claim result == not steps_in(path).is_empty()

  path.any(part => part is not :pause(_))
}

// The rest of this file is the terms that the claims use.

spec fn is_asked(stop: Stop, skips: [Text]) -> Bool {
  any name in skips { name == stop.name or name == stop.picture.name }
}

spec fn is_ruled_out(stop: Stop, skipped: Set<Text>, skips: [Text]) -> Bool {
  is_asked(stop, skips) or stop.needs.any(need => skipped.has(need))
}

spec fn has_stand_in(path: [Part]) -> Bool {
  any stop in stops_in(path) { stop.replaces is not none }
}

spec fn is_known(name: Text, path: [Part]) -> Bool {
  any stop in stops_in(path) { name == stop.name or name == stop.picture.name }
}

// Says whether `names` has each stop that was asked for, and each stop that needs one of `names`.
spec fn is_closed(names: Set<Text>, stops: [Stop], skips: [Text]) -> Bool {
  every stop in stops {
    if is_ruled_out(stop, names, skips) { names.has(stop.name) }
  }
}

// Says whether `names` is the smallest closed set that has all of `untried`.
spec fn is_least_closed(
  names: Set<Text>,
  untried: Set<Text>,
  stops: [Stop],
  skips: [Text],
) -> Bool {
  is_closed(names, stops, skips) and is_within(untried, names) and every other: Set<Text> {
    if is_closed(other, stops, skips) and is_within(untried, other) { is_within(names, other) }
  }
}

spec fn are_stand_ins(names: Set<Text>, stops: [Stop]) -> Bool {
  every name in names {
    any stop in stops { stop.name == name and stop.replaces is not none }
  }
}

spec fn is_place_taken(stop: Stop, others: [Stop], skipped: Set<Text>) -> Bool {
  any other in others {
    other.place() == stop.place() and not skipped.has(other.name)
  }
}

// Says whether `untried` has just those stops whose place is taken by an earlier one.
spec fn takes_turns(untried: Set<Text>, skipped: Set<Text>, stops: [Stop]) -> Bool {
  every at, stop in stops {
    untried.has(stop.name) == is_place_taken(stop, stops[..at], skipped)
  }
}

// Says whether just the right stops are skipped and untried.
spec fn follows_rules(
  skipped: Set<Text>,
  untried: Set<Text>,
  stops: [Stop],
  skips: [Text],
) -> Bool {
  is_least_closed(skipped, untried, stops, skips)
    and are_stand_ins(untried, stops)
    and (not is_well_formed(stops) or takes_turns(untried, skipped, stops))
    and every name in skipped { untried.has(name) or has_reason(name, skipped, stops, skips) }
}

spec fn has_reason(name: Text, skipped: Set<Text>, stops: [Stop], skips: [Text]) -> Bool {
  any stop in stops { stop.name == name and is_ruled_out(stop, skipped, skips) }
}

// Says whether skipping leaves `kept`, which fills `places`.
spec fn is_left(kept: [Part], places: Set<Text>, path: [Part], skips: [Text]) -> Bool {
  (every place: Text { places.has(place) == places_in(kept).has(place) })
    and any skipped: Set<Text>, untried: Set<Text> {
      follows_rules(skipped, untried, stops_in(path), skips) and is_pruned(kept, path, skipped)
    }
}

spec fn steps_in(path: [Part]) -> List<Stop> { path.flat_map(part => steps_of(part)) }

spec fn all_steps(options: [List<Part>]) -> List<Stop> {
  options.flat_map(option => steps_in(option))
}

spec fn steps_of(part: Part) -> List<Stop> {
  match part {
    :step(stop) => [stop]
    :pause(_) => []
    :choice(Choice { options, .. }) => all_steps(options)
  }
}

spec fn has_step_left(path: [Part], skipped: Set<Text>) -> Bool {
  any step in steps_in(path) { not skipped.has(step.name) }
}

// This lists each choice before the parts that are inside it, as the file does.
spec fn parts_in(path: [Part]) -> List<Part> { path.flat_map(part => parts_of(part)) }

spec fn parts_of(part: Part) -> List<Part> {
  match part {
    :step(_) | :pause(_) => [part]
    :choice(choice) => [part] + choice.options.flat_map(option => parts_in(option))
  }
}

spec fn places_in(path: [Part]) -> List<Text> { stops_in(path).map(stop => stop.place()) }

spec fn losses_in(path: [Part], filled: Set<Text>) -> List<Loss> {
  path.flat_map(part => own_loss(part, filled) + inner_losses(part, filled))
}

spec fn inner_losses(part: Part, filled: Set<Text>) -> List<Loss> {
  :choice(choice) = part else return []
  choice.options.flat_map(option => losses_in(option, filled))
}

spec fn own_loss(part: Part, filled: Set<Text>) -> List<Loss> {
  if any step in steps_of(part) { filled.has(step.place()) } { return [] }
  match part {
    :step(Stop { line_number, is_essential: true, .. }) => [Loss { line_number, kind: :step }]
    :choice(Choice { line_number, is_essential: true, .. }) => [Loss { line_number, kind: :choice }]
    else => []
  }
}

spec fn has_real_choices(path: [Part]) -> Bool {
  every part in path {
    if part is :choice(Choice { options, .. }) {
      options.size >= 2
        and every option in options { not steps_in(option).is_empty() and has_real_choices(option) }
    }
  }
}

// A path is written out as these, much as in its file, so no two paths have the same lines.
spec type Line = step(Stop) | pause(Stop) | choice | option | end

spec fn lines_in(path: [Part]) -> List<Line> { path.flat_map(part => lines_of(part)) }

spec fn lines_of(part: Part) -> List<Line> {
  match part {
    :step(stop) => [:step(stop)]
    :pause(stop) => [:pause(stop)]
    :choice(Choice { options, .. }) => [Line.choice] + option_lines(options) + [Line.end]
  }
}

spec fn option_lines(options: [List<Part>]) -> List<Line> {
  options.flat_map(option => [Line.option] + lines_in(option))
}

// These are the lines that should be left once the stops in `skipped` are struck out.
spec fn lines_left_in(path: [Part], skipped: Set<Text>) -> List<Line> {
  path.flat_map(part => lines_left_of(part, skipped))
}

spec fn lines_left_of(part: Part, skipped: Set<Text>) -> List<Line> {
  match part {
    :step(stop) | :pause(stop) => if skipped.has(stop.name) { [] } else { lines_of(part) }
    :choice(Choice { options, .. }) => choice_lines_left(options, skipped)
  }
}

// A choice stays a choice while two of its options have a step left.
spec fn choice_lines_left(options: [List<Part>], skipped: Set<Text>) -> List<Line> {
  if options.count(option => has_step_left(option, skipped)) >= 2 {
    [Line.choice] + option_lines_left(options, [:option], skipped) + [Line.end]
  } else {
    option_lines_left(options, [], skipped)
  }
}

spec fn option_lines_left(
  options: [List<Part>],
  heading: [Line],
  skipped: Set<Text>,
) -> List<Line> {
  options.flat_map(option => {
    if has_step_left(option, skipped) { heading + lines_left_in(option, skipped) } else { [] }
  })
}

spec fn is_pruned(kept: [Part], path: [Part], skipped: Set<Text>) -> Bool {
  steps_in(kept) == steps_in(path).filter(step => not skipped.has(step.name))
    and every stop in stops_in(kept) { stops_in(path).has(stop) and not skipped.has(stop.name) }
}

proof fn pruned_joins(kept: [Part], path: [Part], more: [Part], rest: [Part], skipped: Set<Text>) {
  require is_pruned(kept, path, skipped), is_pruned(more, rest, skipped)
  claim is_pruned(kept + more, path + rest, skipped)
}

proof fn nothing_struck_out(path: [Part], skipped: Set<Text>) {
  require has_real_choices(path), every name: Text { not skipped.has(name) }
  claim lines_left_in(path, skipped) == lines_in(path)

  prove every part in path { lines_left_of(part, skipped) == lines_of(part) } by {
    if part is :choice(Choice { options, .. }) {
      prove every option in options { lines_left_in(option, skipped) == lines_in(option) } by {
        nothing_struck_out(option, skipped)
      }

      prove every option in options { has_step_left(option, skipped) }
    }
  }
}

// Leaving out what depends on the untried stand-ins doesn't empty the place of any stand-in.
proof fn places_stay_filled(
  stops: [Stop],
  ruled_out: Set<Text>,
  untried: Set<Text>,
  unused: Set<Text>,
  skipped: Set<Text>,
) {
  require is_well_formed(stops), are_stand_ins(untried, stops)
  require takes_turns(untried, ruled_out, stops), needs.is_reached(unused, untried, stops)
  require needs.has_reasons(unused, untried, stops)
  require every name: Text {
    skipped.has(name) == (ruled_out.has(name) or unused.has(name))
  }

  claim takes_turns(untried, skipped, stops)

  prove every stop in stops {
    if visit.has_alternative(stop, stops) and unused.has(stop.name) { untried.has(stop.name) }
  }

  prove every at, stop in stops {
    if untried.has(stop.name) { is_place_taken(stop, stops[..at], skipped) }
  } by {
    first_in_place(stops, ruled_out, untried, at)
  }
}

proof fn first_in_place(stops: [Stop], ruled_out: Set<Text>, untried: Set<Text>, at: Int) {
  require takes_turns(untried, ruled_out, stops), 0 <= at < stops.size
  claim if untried.has(stops[at].name) {
    any first in stops[..at] {
      first.place() == stops[at].place()
        and not ruled_out.has(first.name)
        and not untried.has(first.name)
    }
  }

  if stops[..at].find_where(
    stop => stop.place() == stops[at].place() and not ruled_out.has(stop.name)
  ) is some(first) {
    prove not untried.has(stops[first].name)
  }
}

proof fn one_for_each_place(stops: [Stop], skips: [Text], skipped: Set<Text>, untried: Set<Text>) {
  require is_well_formed(stops), follows_rules(skipped, untried, stops, skips)
  claim every one in stops {
    every other in stops {
      if one.place() == other.place() {
        one == other or skipped.has(one.name) or skipped.has(other.name)
      }
    }
  }

  claim every stop in stops {
    is_ruled_out(stop, skipped, skips) or is_place_taken(stop, stops, skipped)
  }
}

proof fn no_part_lost(path: [Part], filled: Set<Text>) {
  require losses_in(path, filled).is_empty()
  claim every part in parts_in(path) { own_loss(part, filled).is_empty() }

  prove every part in path {
    every inner in parts_of(part) { own_loss(inner, filled).is_empty() }
  } by {
    if part is :choice(choice) {
      prove every option in choice.options {
        every each in parts_in(option) { own_loss(each, filled).is_empty() }
      } by {
        no_part_lost(option, filled)
      }
    }
  }
}
