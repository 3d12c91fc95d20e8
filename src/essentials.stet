// Finds an essential step or choice that a plan would lose.
part proofs/essentials

import ./visit { Choice, Part, Stop, all_steps, parts_in, parts_of, steps_in, steps_of }

// An essential step or choice that has nothing left.
pub data Loss { line_number: Int, kind: LossKind }
pub type LossKind = step | choice

// Returns the first essential step or choice that has none of its places filled.
pub fn find_loss(path: [Part], filled: Set<Text>) -> Loss? {
  claim result == losses_in(path, filled).first()

  for part in path {
    match part {
      :step(Stop { line_number, is_essential, .. }) => {
        if is_essential and not is_filled(part, filled) { return Loss { line_number, kind: :step } }
      }
      :pause(_) => {}
      :choice(Choice { line_number, is_essential, options }) => {
        if is_essential and not is_filled(part, filled) {
          return Loss { line_number, kind: :choice }
        }

        for option in options {
          if find_loss(option, filled) is some(loss) { return loss }
        }
      }
    }
  }

  none
}

fn is_filled(part: Part, filled: Set<Text>) -> Bool {
  claim result == any step in steps_of(part) { filled.has(step.place()) }

  match part {
    :step(stop) => filled.has(stop.place())
    :pause(_) => false
    :choice(Choice { options, .. }) => {
      for at, option in options {
        invariant every step in all_steps(options[..at]) { not filled.has(step.place()) }

        for index, inner in option {
          invariant every step in steps_in(option[..index]) { not filled.has(step.place()) }

          if is_filled(inner, filled) { return true }
        }
      }

      false
    }
  }
}
