// Takes stops out of a path, and joins up what's left.
part proofs/pruning

import ./visit { Choice, Part, Stop, all_steps, all_stops, parts_in, parts_of, steps_in, stops_in }

pub fn without(path: [Part], left_out: Set<Text>) -> List<Part> {
  claim is_pruned(result, path, left_out)
  claim lines_in(result) == lines_left_in(path, left_out)
  claim has_real_choices(result)
  claim has_open_choices(result, parts_in(path), left_out)

  var kept = List<Part>()
  for at, part in path {
    // The prover finds this by itself, but it shows a reader what `pruned_joins` is for.
    invariant is_pruned(kept, path[..at], left_out)
    invariant lines_in(kept) == lines_left_in(path[..at], left_out)
    invariant has_real_choices(kept)
    invariant has_open_choices(kept, parts_in(path), left_out)

    more: List<Part> = match part {
      :step(stop) | :pause(stop) => if left_out.has(stop.name) { [] } else { [part] }
      :choice(choice) => choice_without(choice, left_out)
    }

    proof pruned_joins(kept, path[..at], more, [part], left_out)
    kept.append(more)
  }

  kept
}

// An option with no step left is dropped, along with its breaks. If that leaves just one option,
// there's nothing to choose, so it becomes part of the path.
fn choice_without(choice: Choice, left_out: Set<Text>) -> List<Part> {
  claim steps_in(result) == all_steps(choice.options).filter(step => not left_out.has(step.name))
  claim every stop in stops_in(result) {
    all_stops(choice.options).has(stop) and not left_out.has(stop.name)
  }

  claim lines_in(result) == choice_lines_left(choice.options, left_out)
  claim has_real_choices(result)
  claim has_open_choices(result, parts_of(:choice(choice)), left_out)

  Choice { line_number, is_essential, options } = choice
  var left = List<List<Part>>()
  for at, option in options {
    invariant left.size == options[..at].count(done => has_step_left(done, left_out))
    invariant option_lines(left) == option_lines_left(options[..at], [:option], left_out)
    invariant left.flat_map(done => lines_in(done))
      == option_lines_left(options[..at], [], left_out)
    invariant every done in left { not steps_in(done).is_empty() and has_real_choices(done) }
    invariant every done in left { has_open_choices(done, parts_of(:choice(choice)), left_out) }
    invariant all_steps(left)
      == all_steps(options[..at]).filter(step => not left_out.has(step.name))
    invariant every stop in all_stops(left) {
      all_stops(options[..at]).has(stop) and not left_out.has(stop.name)
    }

    kept = without(option, left_out)
    if has_step(kept) { left.push(kept) }
  }

  match left {
    [] => []
    [only] => only
    else => [:choice(Choice { line_number, is_essential, options: left })]
  }
}

// Every option has a step, so a choice counts as one.
pub fn has_step(path: [Part]) -> Bool {
  proved require has_real_choices(path)
  claim result == not steps_in(path).is_empty()

  path.any(part => part is not :pause(_))
}
