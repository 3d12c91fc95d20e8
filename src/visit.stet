// A visit as the staff wrote it.
part proofs/visit

import unicode
import ./pictures { Picture }
import ./soft_hyphens { CleanText }

// A step or a break. A stand-in is a step too, and follows the one that it replaces.
pub data Stop {
  line_number: Int,
  name: Text,
  picture: Picture,
  words: CleanText,
  needs: List<Text>,  // These are the names of the steps that it depends on.
  replaces: Text? = none,
  is_essential: Bool = false,
}

// A step and its stand-ins share one place on the path, which goes by the step's name.
pub fn Stop.place(self) -> Text { @replaces else @name }

// A pause is what staff call a break. A choice has a path for each of its options, and whatever
// follows it follows them all, so there's no way to write one that doesn't rejoin.
pub type Part = step(Stop) | pause(Stop) | choice(Choice)

pub data Choice { line_number: Int, is_essential: Bool = false, options: List<List<Part>> }

pub data Visit { title: CleanText, path: List<Part>, skips: List<Text> }

pub fn list_stops(path: [Part]) -> List<Stop> {
  claim result == stops_in(path)

  path.flat_map(part => match part {
    :step(stop) | :pause(stop) => [stop]
    :choice(Choice { options, .. }) => options.flat_map(option => list_stops(option))
  })
}

// Names are compared, and kept, in this form.
pub fn name_key(name: Str) -> Text { unicode.name_key(name) }

// Much of the program recurses on choices, so this keeps a file from overflowing the stack.
pub const max_nesting = 100
