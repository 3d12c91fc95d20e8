// Settles the choices that a family has made beforehand.
part proofs/picking

import system
import ./visit {
  Choice, Part, all_stops, list_stops, parts_in, parts_of, steps_in, steps_of, stops_in,
}

// The names in a clash are in the order that they were given.
pub type BadPick = unknown(Text) | clash(Text, Text)

pub BadPick is Shown {
  fn text(self) -> LogLine {
    system.unquoted_line(match self {
      :unknown(name) => "can't pick \"{name}\", since no step inside a choice has that name"
      :clash(earlier, later) => "can't pick both \"{earlier}\" and \"{later}\""
    })
  }
}

// Returns the names of the steps, stand-ins and breaks in the options that `picks` passes over.
pub fn find_unpicked(path: [Part], picks: [Text]) -> Set<Text> {
  claim if succeeds { is_unpicked(result, picks, path) }

  // Picks are only refused if one is bad, and then for the first such.
  claim succeeds == are_good(picks, path)
  claim if fails :unknown(name) {
    any at, pick in picks {
      pick == name and are_good(picks[..at], path) and not is_pickable(name, path)
    }
  }

  claim if fails :clash(earlier, later) {
    any at, pick in picks {
      pick == later
        and are_good(picks[..at], path)
        and picks[..at].first_where(other => passes_over(other, later, path)) == earlier
    }
  }

  var unpicked = Set<Text>()
  for at, pick in picks {
    invariant is_unpicked(unpicked, picks[..at], path) and are_good(picks[..at], path)

    if not path.any(part => is_around(part, pick)) { fail BadPick.unknown(pick) }
    if unpicked.has(pick) {
      earlier = picks[..at].first_where(other => list_rivals(path, other).has(pick))
        else panic("an earlier pick passed over this one")
      fail BadPick.clash(earlier, pick)
    }

    unpicked.extend(list_rivals(path, pick))
  }

  unpicked
}

// Returns the names in the other options of each choice that's around `pick`.
fn list_rivals(path: [Part], pick: Text) -> List<Text> {
  claim every name: Text { result.has(name) == passes_over(pick, name, path) }

  var rivals = List<Text>()
  for index, part in path {
    prove parts_in(path[..index + 1]) == parts_in(path[..index]) + parts_of(part)
    if part is :choice(choice) { rivals.append(choice_rivals(choice, pick)) }
  }

  rivals
}

fn choice_rivals(choice: Choice, pick: Text) -> List<Text> {
  claim every name: Text {
    result.has(name) == any part in parts_of(:choice(choice)) { separates(part, pick, name) }
  }

  options = choice.options
  var rivals = List<Text>()
  for at, option in options {
    invariant every name: Text {
      rivals.has(name) == any done in 0..at {
        passes_over(pick, name, options[done])
          or (holds(options[done], pick) and is_beside(name, done, options))
      }
    }

    proof if not holds(option, pick) { nothing_passed_over(option, pick) }
    if has_pick(option, pick) {
      beside = list_names(options[..at]) + list_names(options[at + 1..])
      rivals.append(beside + list_rivals(option, pick))
    }
  }

  rivals
}

fn list_names(options: [List<Part>]) -> List<Text> {
  claim every name: Text {
    result.has(name) == any option in options { has_name(option, name) }
  }

  options.flat_map(option => list_stops(option)).map(stop => stop.name)
}

// Says whether `part` is a choice that has `pick` inside it.
fn is_around(part: Part, pick: Text) -> Bool {
  claim result == settles(pick, part)

  :choice(choice) = part else return false
  for option in choice.options {
    if has_pick(option, pick) { return true }
  }

  false
}

// A break or a stand-in can't be picked.
fn has_pick(path: [Part], pick: Text) -> Bool {
  claim result == holds(path, pick)

  for at, part in path {
    invariant not holds(path[..at], pick)

    prove every step in steps_of(part) { steps_in(path).has(step) }
    prove if settles(pick, part) {
      any step in steps_of(part) { step.name == pick and step.replaces is none }
    }

    if part is :step(stop) and stop.name == pick and stop.replaces is none { return true }
    if is_around(part, pick) { return true }
  }

  false
}
