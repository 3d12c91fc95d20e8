// The terms that claims use for what's in a path.
part of visit

// These list the steps and breaks in the order that they were written.
pub spec fn stops_in(path: [Part]) -> List<Stop> { path.flat_map(part => stops_of(part)) }

pub spec fn all_stops(options: [List<Part>]) -> List<Stop> {
  options.flat_map(option => stops_in(option))
}

pub spec fn stops_of(part: Part) -> List<Stop> {
  match part {
    :step(stop) | :pause(stop) => [stop]
    :choice(Choice { options, .. }) => all_stops(options)
  }
}

// These leave out the breaks.
pub spec fn steps_in(path: [Part]) -> List<Stop> { path.flat_map(part => steps_of(part)) }

pub spec fn all_steps(options: [List<Part>]) -> List<Stop> {
  options.flat_map(option => steps_in(option))
}

pub spec fn steps_of(part: Part) -> List<Stop> {
  match part {
    :step(stop) => [stop]
    :pause(_) => []
    :choice(Choice { options, .. }) => all_steps(options)
  }
}

// This lists each choice before the parts that are inside it, as the file does.
pub spec fn parts_in(path: [Part]) -> List<Part> { path.flat_map(part => parts_of(part)) }

pub spec fn parts_of(part: Part) -> List<Part> {
  match part {
    :step(_) | :pause(_) => [part]
    :choice(choice) => [part] + choice.options.flat_map(option => parts_in(option))
  }
}
