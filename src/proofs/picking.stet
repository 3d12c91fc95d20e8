// The terms that picking's claims use, and the lemmas that prove them.
part of picking

// Says whether `path` has the step that `pick` names, at any depth.
pub spec fn holds(path: [Part], pick: Text) -> Bool {
  any step in steps_in(path) { step.name == pick and step.replaces is none }
}

// Says whether `part` is a choice that's around `pick`.
pub spec fn settles(pick: Text, part: Part) -> Bool {
  part is :choice(choice) and any option in choice.options { holds(option, pick) }
}

pub spec fn is_pickable(pick: Text, path: [Part]) -> Bool {
  any part in path { settles(pick, part) }
}

pub spec fn has_name(path: [Part], name: Text) -> Bool {
  any stop in stops_in(path) { stop.name == name }
}

// Says whether `name` is in any option but the one at `picked`.
pub spec fn is_beside(name: Text, picked: Int, options: [List<Part>]) -> Bool {
  any at, option in options { at != picked and has_name(option, name) }
}

// Says whether `part` is a choice that has `pick` in one option and `name` in another.
pub spec fn separates(part: Part, pick: Text, name: Text) -> Bool {
  part is :choice(Choice { options, .. })
    and any at, option in options { holds(option, pick) and is_beside(name, at, options) }
}

pub spec fn passes_over(pick: Text, name: Text, path: [Part]) -> Bool {
  any part in parts_in(path) { separates(part, pick, name) }
}

// Says whether `names` has just what `picks` passes over.
pub spec fn is_unpicked(names: Set<Text>, picks: [Text], path: [Part]) -> Bool {
  every name: Text {
    names.has(name) == any pick in picks { passes_over(pick, name, path) }
  }
}

// Says whether each pick is a step inside a choice, and doesn't clash with an earlier one.
pub spec fn are_good(picks: [Text], path: [Part]) -> Bool {
  every at, pick in picks {
    is_pickable(pick, path)
      and every earlier in picks[..at] { not passes_over(earlier, pick, path) }
  }
}

proof fn nothing_passed_over(path: [Part], pick: Text) {
  require not holds(path, pick)
  claim every part in parts_in(path) { not settles(pick, part) }

  prove every part in path {
    every inner in parts_of(part) { not settles(pick, inner) }
  } by {
    if part is :choice(choice) {
      prove every step in steps_of(part) { steps_in(path).has(step) }
      prove every option in choice.options { not holds(option, pick) } by {
        prove every step in steps_in(option) { steps_of(part).has(step) }
      }

      prove every option in choice.options {
        every each in parts_in(option) { not settles(pick, each) }
      } by {
        nothing_passed_over(option, pick)
      }
    }
  }
}
