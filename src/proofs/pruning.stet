// The terms that pruning's claims use, and the lemmas that prove them.
part of pruning

pub spec fn has_step_left(path: [Part], left_out: Set<Text>) -> Bool {
  any step in steps_in(path) { not left_out.has(step.name) }
}

pub spec fn has_real_choices(path: [Part]) -> Bool {
  every part in path {
    if part is :choice(Choice { options, .. }) {
      options.size >= 2
        and every option in options { not steps_in(option).is_empty() and has_real_choices(option) }
    }
  }
}

// Says whether `part` is a choice, and two of its options have a step left.
pub spec fn is_open(part: Part, left_out: Set<Text>) -> Bool {
  part is :choice(choice) and choice.options.count(option => has_step_left(option, left_out)) >= 2
}

// Says whether each choice in `kept` has the line number of an open one in `written`.
spec fn has_open_choices(kept: [Part], written: [Part], left_out: Set<Text>) -> Bool {
  every offered in parts_in(kept) {
    if offered is :choice(Choice { line_number, .. }) {
      any part in written {
        part is :choice(choice) and choice.line_number == line_number and is_open(part, left_out)
      }
    }
  }
}

// A path is written out as these, much as in its file, so two paths with the same lines look alike.
spec type Line = step(Stop) | pause(Stop) | choice | option | end

pub spec fn lines_in(path: [Part]) -> List<Line> { path.flat_map(part => lines_of(part)) }

spec fn lines_of(part: Part) -> List<Line> {
  match part {
    :step(stop) => [:step(stop)]
    :pause(stop) => [:pause(stop)]
    :choice(Choice { options, .. }) => [Line.choice] + option_lines(options) + [Line.end]
  }
}

spec fn option_lines(options: [List<Part>]) -> List<Line> {
  options.flat_map(option => [Line.option] + lines_in(option))
}

// These are the lines that should be left once the stops in `left_out` are struck out.
pub spec fn lines_left_in(path: [Part], left_out: Set<Text>) -> List<Line> {
  path.flat_map(part => lines_left_of(part, left_out))
}

spec fn lines_left_of(part: Part, left_out: Set<Text>) -> List<Line> {
  match part {
    :step(stop) | :pause(stop) => if left_out.has(stop.name) { [] } else { lines_of(part) }
    :choice(Choice { options, .. }) => choice_lines_left(options, left_out)
  }
}

// A choice stays a choice while two of its options have a step left.
spec fn choice_lines_left(options: [List<Part>], left_out: Set<Text>) -> List<Line> {
  if options.count(option => has_step_left(option, left_out)) >= 2 {
    [Line.choice] + option_lines_left(options, [:option], left_out) + [Line.end]
  } else {
    option_lines_left(options, [], left_out)
  }
}

spec fn option_lines_left(
  options: [List<Part>],
  heading: [Line],
  left_out: Set<Text>,
) -> List<Line> {
  options.flat_map(option => {
    if has_step_left(option, left_out) { heading + lines_left_in(option, left_out) } else { [] }
  })
}

// Says whether `kept` has only stops of `path` that aren't left out, including all such steps, in
// order, and all such breaks that are outside any choice.
pub spec fn is_pruned(kept: [Part], path: [Part], left_out: Set<Text>) -> Bool {
  steps_in(kept) == steps_in(path).filter(step => not left_out.has(step.name))
    and (every stop in stops_in(kept) { stops_in(path).has(stop) and not left_out.has(stop.name) })
    and every part in path {
      if part is :pause(stop) and not left_out.has(stop.name) { kept.has(part) }
    }
}

proof fn pruned_joins(kept: [Part], path: [Part], more: [Part], rest: [Part], left_out: Set<Text>) {
  require is_pruned(kept, path, left_out), is_pruned(more, rest, left_out)
  claim is_pruned(kept + more, path + rest, left_out)
}

pub proof fn nothing_struck_out(path: [Part], left_out: Set<Text>) {
  require has_real_choices(path), every name: Text { not left_out.has(name) }
  claim lines_left_in(path, left_out) == lines_in(path)

  prove every part in path { lines_left_of(part, left_out) == lines_of(part) } by {
    if part is :choice(Choice { options, .. }) {
      prove every option in options { lines_left_in(option, left_out) == lines_in(option) } by {
        nothing_struck_out(option, left_out)
      }

      prove every option in options { has_step_left(option, left_out) }
    }
  }
}
