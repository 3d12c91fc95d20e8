// A slow, plain model of the rules in SPEC.md, NOTES.md and README.md. It works out what a child
// should find on the pages, and what staff should be told. It calls none of the program's code.

// A stop's name is also the first of its words, so it can be found on a page.
pub data Stop {
  line_number: Int,
  name: Text,
  picture: Text,
  words: Text,
  kind: Kind,
  is_essential: Bool,
  needs: List<Text> = [],
  within: List<Branch>,
}

// One option of the choice that begins on `line_number`.
pub data Branch { line_number: Int, option: Int }

pub table Kind | keyword: Str {
  step         | "step"
  stand_in     | "instead"
  pause        | "break"
}

// A stop is given by its position in the model's `stops`.
pub type Item = stop(Int) | choice(line_number: Int, is_essential: Bool, options: List<List<Item>>)

// A visit, with one child's skips and picks. The stops are in the order of the file.
pub data Model {
  title: Text,
  stops: List<Stop> = [],
  items: List<Item> = [],
  skips: List<Text> = [],
  picks: List<Text> = [],
}

pub fn Model.stop_named(self, name: Str) -> Stop {
  @stops.first_where(stop => stop.name == name) else panic("nothing is called {name}")
}

pub fn Model.is_skipped(self, name: Str) -> Bool { @skips.has(name) }

// Returns the positions of all that a stop needs, directly or through other steps.
fn Model.all_needs(self, index: Int) -> List<Int> {
  var found = List<Int>(), pending = copy @stops[index].needs
  while pending.pop() is some(name) {
    at = @stops.find_where(stop => stop.name == name) else panic("nothing is called {name}")
    if found.has(at) { continue }
    found.push(at)
    pending.extend(@stops[at].needs)
  }

  found
}

// Returns the line of the first stand-in, or step that has one, that depends on any stand-in.
pub fn Model.mistaken_line(self) -> Int? {
  for index, stop in @stops {
    if @stops[index..].first_items(2).any(near => near.kind is :stand_in)
        and @all_needs(index).any(at => @stops[at].kind is :stand_in) {
      return stop.line_number
    }
  }

  none
}

pub fn Stop.can_be_picked(self) -> Bool { @kind is :step and not @within.is_empty() }

// Says whether two stops are in different options of one choice.
fn Stop.is_rival(self, other: Stop) -> Bool {
  @within.any(
    mine => other.within.any(
      theirs => mine.line_number == theirs.line_number and mine.option != theirs.option
    )
  )
}

// Returns the error for the first bad pick.
pub fn Model.bad_pick(self) -> Text? {
  for at, pick in @picks {
    if not @stops.any(stop => stop.name == pick and stop.can_be_picked()) {
      return "can't pick \"{pick}\", since no step inside a choice has that name"
    }

    for earlier in @picks[..at] {
      if @stop_named(earlier).is_rival(@stop_named(pick)) {
        return "can't pick both \"{earlier}\" and \"{pick}\""
      }
    }
  }

  none
}

fn Model.is_unpicked(self, index: Int) -> Bool {
  @picks.any(pick => @stop_named(pick).is_rival(@stops[index]))
}

// A stop is drawn if it, and all that it needs, gets its turn and isn't skipped or unpicked.
fn Model.is_drawn(self, index: Int) -> Bool {
  (@all_needs(index) + [index]).all(at => {
    is_skipped = @skips.has(@stops[at].name) or @skips.has(@stops[at].picture)
    @is_tried(at) and not is_skipped and not @is_unpicked(at)
  })
}

// A stand-in gets its turn once its step and the stand-ins before it have all been left out.
fn Model.is_tried(self, index: Int) -> Bool {
  @stops[index].kind is not :stand_in or (@is_tried(index - 1) and not @is_drawn(index - 1))
}

fn Model.hidden(self) -> Set<Text> {
  var hidden = Set<Text>()
  for index, stop in @stops {
    if not @is_drawn(index) { hidden.add(stop.name) }
  }

  hidden
}

fn Model.has_step(self, items: [Item], hidden: Set<Text>) -> Bool {
  items.any(item => match item {
    :stop(index) => @stops[index].kind is not :pause and not hidden.has(@stops[index].name)
    :choice(_, _, options) => options.any(option => @has_step(option, hidden))
  })
}

// Returns the error for a bad pick, or for a visit that has too little left.
pub fn Model.refusal(self) -> Text? {
  if @bad_pick() is some(message) { return message }

  hidden = @hidden()
  if @losses(@items, hidden).min() is some((line_number, kind)) {
    return "line {line_number}: nothing is left of this essential {kind}"
  }

  if @has_step(@items, hidden) { none } else { "there are no steps to show" }
}

// An essential step must be drawn, or else one of its stand-ins, and an essential choice must have
// a step left.
fn Model.losses(self, items: [Item], hidden: Set<Text>) -> List<(Int, Text)> {
  var losses = List<(Int, Text)>()
  for item in items {
    match item {
      :stop(index) => {
        var end = index + 1
        while end < @stops.size and @stops[end].kind is :stand_in { end += 1 }
        if @stops[index].is_essential and @stops[index..end].all(stop => hidden.has(stop.name)) {
          losses.push((@stops[index].line_number, "step"))
        }
      }
      :choice(line_number, is_essential, options) => {
        if is_essential and not @has_step([item], hidden) { losses.push((line_number, "choice")) }
        for option in options { losses.append(@losses(option, hidden)) }
      }
    }
  }

  losses
}

// Returns the report's lines about stops.
pub fn Model.report(self) -> List<Text> { @report_on(@items, @hidden()) }

fn Model.report_on(self, items: [Item], hidden: Set<Text>) -> List<Text> {
  is_dropped = not @has_step(items, hidden)
  items.flat_map(item => match item {
    :stop(index) => if @report_line(index, hidden, is_dropped) is some(line) { [line] } else { [] }
    :choice(_, _, options) => options.flat_map(option => @report_on(option, hidden))
  })
}

fn Model.report_line(self, index: Int, hidden: Set<Text>, is_dropped: Bool) -> Text? {
  Stop { name, picture, kind, needs, .. } = @stops[index]
  missing = needs.filter(need => hidden.has(need))
  if @is_unpicked(index) {
    if kind is :stand_in { return none }
    return "Left out {name}, which is in an option that wasn't picked."
  }

  if not @is_tried(index) { return none }
  if @skips.has(name) { return "Left out {name}, which is skipped." }
  if @skips.has(picture) {
    return "Left out {name}, which shows the skipped picture {picture}."
  }

  if not missing.is_empty() {
    return "Left out {name}, which needs {missing.join(" and ")}."
  }

  if is_dropped {
    return "Left out {name}, which is in an option that has no step left."
  }

  if kind is not :stand_in { return none }

  step = @stops[..index].last_where(stop => stop.kind is :step) else panic("it follows a step")
  "Drew {name} in place of {step.name}."
}

// Returns each pair of things that may happen one straight after the other, such as "start n0" or
// "n0 break:n1". Returns none if the visit is refused.
pub fn Model.moves(self) -> Set<Text>? {
  if @refusal() is not none { return none }

  hidden = @hidden()
  var moves = Set<Text>()
  for last in @add_moves(@items, ["start"], hidden, edit moves) { moves.add("{last} finish") }
  moves
}

// `before` is what may have happened last, and the result is the same for after the items.
fn Model.add_moves(
  self,
  items: [Item],
  before: [Text],
  hidden: Set<Text>,
  edit moves: Set<Text>,
) -> List<Text> {
  var latest = copy before
  for item in items {
    match item {
      :stop(index) => {
        stop = @stops[index]
        if hidden.has(stop.name) { continue }
        label = if stop.kind is :pause { "break:{stop.name}" } else { stop.name }
        for last in latest { moves.add("{last} {label}") }
        latest = [label]
      }
      :choice(_, _, options) => {
        var ends = List<Text>()
        for option in options {
          if @has_step(option, hidden) {
            ends.append(@add_moves(option, latest, hidden, edit moves))
          }
        }

        if not ends.is_empty() { latest = ends }
      }
    }
  }

  latest
}
