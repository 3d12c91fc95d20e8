// The terms that the claims about essentials use, and the lemma that proves them.
part of essentials

pub spec fn losses_in(path: [Part], filled: Set<Text>) -> List<Loss> {
  path.flat_map(part => own_loss(part, filled) + inner_losses(part, filled))
}

spec fn inner_losses(part: Part, filled: Set<Text>) -> List<Loss> {
  :choice(choice) = part else return []
  choice.options.flat_map(option => losses_in(option, filled))
}

spec fn own_loss(part: Part, filled: Set<Text>) -> List<Loss> {
  if any step in steps_of(part) { filled.has(step.place()) } { return [] }
  match part {
    :step(Stop { line_number, is_essential: true, .. }) => [Loss { line_number, kind: :step }]
    :choice(Choice { line_number, is_essential: true, .. }) => [Loss { line_number, kind: :choice }]
    else => []
  }
}

pub proof fn no_part_lost(path: [Part], filled: Set<Text>) {
  require losses_in(path, filled).is_empty()
  claim every part in parts_in(path) { own_loss(part, filled).is_empty() }

  prove every part in path {
    every inner in parts_of(part) { own_loss(inner, filled).is_empty() }
  } by {
    if part is :choice(choice) {
      prove every option in choice.options {
        every each in parts_in(option) { own_loss(each, filled).is_empty() }
      } by {
        no_part_lost(option, filled)
      }
    }
  }
}
