// Settles the choices that a family has made beforehand.
import system
import ./visit { Choice, Part, list_stops }

// The names in a clash are in the order that they were given.
pub type BadPick = unknown(Text) | clash(Text, Text)

pub BadPick is Shown {
  fn text(self) -> LogLine {
    system.unquoted_line(match self {
      :unknown(name) => "can't pick \"{name}\", since no step inside a choice has that name"
      :clash(earlier, later) => "can't pick both \"{earlier}\" and \"{later}\""
    })
  }
}

// Returns the names of the steps, stand-ins and breaks in the options that `picks` passes over.
pub fn find_unpicked(path: [Part], picks: [Text]) -> Set<Text> {
  var unpicked = Set<Text>()
  for at, pick in picks {
    if not path.any(part => part is :choice(_) and has_pick(part, pick)) {
      fail BadPick.unknown(pick)
    }

    if unpicked.has(pick) {
      earlier = picks[..at].first_where(other => list_rivals(path, other).has(pick))
        else panic("an earlier pick passed over this one")
      fail BadPick.clash(earlier, pick)
    }

    unpicked.extend(list_rivals(path, pick))
  }

  unpicked
}

// Returns the names in the other options of each choice that's around `pick`.
fn list_rivals(path: [Part], pick: Text) -> List<Text> {
  var rivals = List<Text>()
  for part in path {
    :choice(Choice { options, .. }) = part else continue
    for at, option in options {
      if option.any(inner => has_pick(inner, pick)) {
        rivals.append(list_names(options[..at]))
        rivals.append(list_rivals(option, pick))
        rivals.append(list_names(options[at + 1..]))
      }
    }
  }

  rivals
}

fn list_names(options: [List<Part>]) -> List<Text> {
  options.flat_map(option => list_stops(option)).map(stop => stop.name)
}

// A break or a stand-in can't be picked.
fn has_pick(part: Part, pick: Text) -> Bool {
  match part {
    :step(stop) => stop.name == pick and stop.replaces is none
    :pause(_) => false
    :choice(Choice { options, .. }) =>
      options.any(option => option.any(inner => has_pick(inner, pick)))
  }
}
