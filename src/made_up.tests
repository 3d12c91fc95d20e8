// Makes up visits, and works out from the words of the spec and its tickets what a child should
// find on the pages, and what staff should be told. It calls none of the program's code.
import random

// A stop's name is also the first of its words, so it can be found on a page.
pub data Stop {
  line_number: Int,
  name: Text,
  picture: Text,
  words: Text,
  kind: Kind,
  is_essential: Bool,
  needs: List<Text> = [],
  within: List<Branch>,
}

// One option of the choice that begins on `line_number`.
pub data Branch { line_number: Int, option: Int }

pub table Kind | keyword: Str {
  step         | "step"
  stand_in     | "instead"
  pause        | "break"
}

type Item = stop(Int) | choice(line_number: Int, is_essential: Bool, options: List<List<Item>>)

pub type MadeUp {
  pub title: Text,
  stops: List<Stop> = [],
  items: List<Item> = [],
  skips: List<Text> = [],
  picks: List<Text> = [],
  line_count: Int = 1,
  open: List<Branch> = [],  // These are the options that the next line is in.
}

const pictures: List<Text> = ["comb", "wash", "cape", "toy", "gel", "book", "ball", "dryer", "pay"]

const vocabulary: List<Text> = [
  "I",
  "and",
  "then",
  "Sam's",
  "snip,",
  "snip:",
  "#1",
  "<b>",
  "&amp;",
  "\"Mum\"",
  "hairdresser",
  "WOW!",
  "Mmmmmmmmmmmmmmmmmm",
  "Haarschneidemaschine",
  "sœur",
  "café",
  "шампунь",
  "noise-cancelling",
  "T-shirt",
  "-",
  "pre-",
  "jack-in-the-box-and-a-yo-yo",
  "a-Haarschneidemaschine-b",
  "sensory\u{2010}friendly",
  "sensory\u{2011}friendly",
  "HAIRDRESSER-approved",
]

// Each word has a space before it.
fn make_words(edit rng: random.Rng, count: Int) -> Text {
  var words = ""
  for _ in 0..count { words.add(" {vocabulary[rng.below(vocabulary.size)]}") }
  words
}

// The visit has no mistakes, though its skips may leave too little of it.
pub fn MadeUp.new(edit rng: random.Rng) -> MadeUp {
  title_size = rng.below(2) * rng.below(20)
  var made = MadeUp { title: "My{make_words(edit rng, title_size)}" }
  items = made.make_items(edit rng, count: 1 + rng.below(14), depth: 0)
  made.items = items

  for index in 0..made.stops.size {
    while rng.below(4) == 0 {
      made.add_need(edit rng, index)
      if made.mistaken_line() is not none { _ = made.stops[index].needs.pop() }
    }
  }

  for _ in 0..rng.below(4) { made.add_skip(edit rng) }

  // Without these, few stand-ins would get a turn.
  for index, stop in made.stops {
    if stop.kind is :stand_in and rng.below(2) == 0 { made.skips.push(made.stops[index - 1].name) }
  }

  made
}

// Adds more skips, and needs that may be mistakes.
pub fn MadeUp.tangle(edit self, edit rng: random.Rng) {
  for _ in 0..rng.below(5) { @add_need(edit rng, rng.below(@stops.size)) }
  for _ in 0..rng.below(@stops.size) { @add_skip(edit rng) }
}

// Adds a few picks, and now and then a bad one.
pub fn MadeUp.add_picks(edit self, edit rng: random.Rng) {
  pickable = @stops.filter(stop => stop.can_be_picked())
  for _ in 0..1 + rng.below(4) {
    if not pickable.is_empty() and rng.below(6) != 0 {
      @picks.push(pickable[rng.below(pickable.size)].name)
    } else {
      stop = @stops[rng.below(@stops.size)]
      @picks.push(if rng.below(4) == 0 { stop.picture } else { stop.name })
    }

    if @bad_pick() is not none and rng.below(4) != 0 { _ = @picks.pop() }
  }
}

pub fn MadeUp.pick_options(self) -> Text { @picks.map(pick => " --pick {pick}").join("") }

fn MadeUp.add_need(edit self, edit rng: random.Rng, index: Int) {
  steps = @stops.filter(stop => stop.kind is not :pause)
  @stops[index].needs.push(steps[rng.below(steps.size)].name)
}

fn MadeUp.add_skip(edit self, edit rng: random.Rng) {
  stop = @stops[rng.below(@stops.size)]
  @skips.push(if rng.below(4) == 0 { stop.picture } else { stop.name })
}

// At least one of the items isn't a break.
fn MadeUp.make_items(edit self, edit rng: random.Rng, count: Int, depth: Int) -> List<Item> {
  var items = List<Item>()
  not_a_break = rng.below(count)
  for index in 0..count {
    if depth < 3 and rng.below(4 + 3 * depth) == 0 {
      @line_count += 1
      line_number = @line_count
      var options = List<List<Item>>()
      for option in 0..2 + rng.below(2) * rng.below(4) {
        @open.push(Branch { line_number, option })
        options.push(@make_items(edit rng, 1 + rng.below(3), depth + 1))
        _ = @open.pop()
        @line_count += 1
      }

      items.push(:choice(line_number, is_essential: rng.below(3) == 0, options))
    } else if index != not_a_break and rng.below(3) == 0 {
      items.push(@make_stop(edit rng, :pause))
    } else {
      items.push(@make_stop(edit rng, :step))
      stand_in_count = if rng.below(5) == 0 { 1 + rng.below(3) } else { 0 }
      for _ in 0..stand_in_count { items.push(@make_stop(edit rng, :stand_in)) }
    }
  }

  items
}

fn MadeUp.make_stop(edit self, edit rng: random.Rng, kind: Kind) -> Item {
  picture = pictures[rng.below(pictures.size)]
  name = "n{@stops.size}"
  size = if rng.below(6) == 0 { rng.below(32) } else { 2 }
  words = name + make_words(edit rng, size)
  is_essential = kind is :step and rng.below(20) == 0
  @line_count += 1
  @stops.push(Stop {
    line_number: @line_count,
    name,
    picture,
    words,
    kind,
    is_essential,
    within: @open,
  })

  :stop(@stops.size - 1)
}

pub fn MadeUp.file(self) -> Text {
  "title {@title}\n" + @lines(@items) + @skips.map(skip => "skip {skip}\n").join("")
}

fn MadeUp.lines(self, items: [Item]) -> Text {
  var text = ""
  for item in items {
    match item {
      :stop(index) => {
        Stop { name, picture, words, kind, is_essential, needs, .. } = @stops[index]
        details = ", picture {picture}" + needs.map(need => ", needs {need}").join("")
        mark = if is_essential { ", essential" } else { "" }
        text.add("{kind.keyword} {name}{details}{mark}: {words}\n")
      }
      :choice(_, is_essential, options) => {
        opening = if is_essential { "choice essential\n" } else { "choice\n" }
        for index, option in options {
          text.add(if index == 0 { opening } else { "or\n" })
          text.add(@lines(option))
        }

        text.add("end\n")
      }
    }
  }

  text
}

pub fn MadeUp.stop_named(self, name: Str) -> Stop {
  @stops.first_where(stop => stop.name == name) else panic("nothing is called {name}")
}

pub fn MadeUp.is_skipped(self, name: Str) -> Bool { @skips.has(name) }

// Returns the positions of all that a stop needs, directly or through other steps.
fn MadeUp.all_needs(self, index: Int) -> List<Int> {
  var found = List<Int>(), pending = copy @stops[index].needs
  while pending.pop() is some(name) {
    at = @stops.find_where(stop => stop.name == name) else panic("nothing is called {name}")
    if found.has(at) { continue }
    found.push(at)
    pending.extend(@stops[at].needs)
  }

  found
}

// "A stand-in, or a step that has one, that needs any stand-in, directly or through other steps."
pub fn MadeUp.mistaken_line(self) -> Int? {
  for index, stop in @stops {
    if @stops[index..].first_items(2).any(near => near.kind is :stand_in)
        and @all_needs(index).any(at => @stops[at].kind is :stand_in) {
      return stop.line_number
    }
  }

  none
}

// "NAME is the name of a step inside a choice."
fn Stop.can_be_picked(self) -> Bool { @kind is :step and not @within.is_empty() }

// Says whether two stops "are in different options of one choice".
fn Stop.is_rival(self, other: Stop) -> Bool {
  @within.any(
    mine => other.within.any(
      theirs => mine.line_number == theirs.line_number and mine.option != theirs.option
    )
  )
}

// "Of several bad picks, report the first."
fn MadeUp.bad_pick(self) -> Text? {
  for at, pick in @picks {
    if not @stops.any(stop => stop.name == pick and stop.can_be_picked()) {
      return "can't pick \"{pick}\", since no step inside a choice has that name"
    }

    for earlier in @picks[..at] {
      if @stop_named(earlier).is_rival(@stop_named(pick)) {
        return "can't pick both \"{earlier}\" and \"{pick}\""
      }
    }
  }

  none
}

// "The choice's other options are left off, with all their steps, stand-ins and breaks."
fn MadeUp.is_unpicked(self, index: Int) -> Bool {
  @picks.any(pick => @stop_named(pick).is_rival(@stops[index]))
}

// "A skipped step never appears, and neither does a step that depends on it."
fn MadeUp.is_drawn(self, index: Int) -> Bool {
  (@all_needs(index) + [index]).all(at => {
    is_skipped = @skips.has(@stops[at].name) or @skips.has(@stops[at].picture)
    @is_tried(at) and not is_skipped and not @is_unpicked(at)
  })
}

// "When it's left out, for any reason, its stand-ins are tried in order."
fn MadeUp.is_tried(self, index: Int) -> Bool {
  @stops[index].kind is not :stand_in or (@is_tried(index - 1) and not @is_drawn(index - 1))
}

fn MadeUp.hidden(self) -> Set<Text> {
  var hidden = Set<Text>()
  for index, stop in @stops {
    if not @is_drawn(index) { hidden.add(stop.name) }
  }

  hidden
}

fn MadeUp.has_step(self, items: [Item], hidden: Set<Text>) -> Bool {
  items.any(item => match item {
    :stop(index) => @stops[index].kind is not :pause and not hidden.has(@stops[index].name)
    :choice(_, _, options) => options.any(option => @has_step(option, hidden))
  })
}

// Returns the error for a bad pick, or for a visit that has too little left.
pub fn MadeUp.refusal(self) -> Text? {
  if @bad_pick() is some(message) { return message }

  hidden = @hidden()
  if @losses(@items, hidden).min() is some((line_number, kind)) {
    return "line {line_number}: nothing is left of this essential {kind}"
  }

  if @has_step(@items, hidden) { none } else { "there are no steps to show" }
}

// "An essential step must be drawn, or else one of its stand-ins, and an essential choice must have
// a step left."
fn MadeUp.losses(self, items: [Item], hidden: Set<Text>) -> List<(Int, Text)> {
  var losses = List<(Int, Text)>()
  for item in items {
    match item {
      :stop(index) => {
        var end = index + 1
        while end < @stops.size and @stops[end].kind is :stand_in { end += 1 }
        if @stops[index].is_essential and @stops[index..end].all(stop => hidden.has(stop.name)) {
          losses.push((@stops[index].line_number, "step"))
        }
      }
      :choice(line_number, is_essential, options) => {
        if is_essential and not @has_step([item], hidden) { losses.push((line_number, "choice")) }
        for option in options { losses.append(@losses(option, hidden)) }
      }
    }
  }

  losses
}

// Returns the report's lines about stops.
pub fn MadeUp.report(self) -> List<Text> { @report_on(@items, @hidden()) }

fn MadeUp.report_on(self, items: [Item], hidden: Set<Text>) -> List<Text> {
  is_dropped = not @has_step(items, hidden)
  items.flat_map(item => match item {
    :stop(index) => if @report_line(index, hidden, is_dropped) is some(line) { [line] } else { [] }
    :choice(_, _, options) => options.flat_map(option => @report_on(option, hidden))
  })
}

fn MadeUp.report_line(self, index: Int, hidden: Set<Text>, is_dropped: Bool) -> Text? {
  Stop { name, picture, kind, needs, .. } = @stops[index]
  missing = needs.filter(need => hidden.has(need))
  if @is_unpicked(index) {
    if kind is :stand_in { return none }
    return "Left out {name}, which is in an option that wasn't picked."
  }

  if not @is_tried(index) { return none }
  if @skips.has(name) { return "Left out {name}, which is skipped." }
  if @skips.has(picture) {
    return "Left out {name}, which shows the skipped picture {picture}."
  }

  if not missing.is_empty() {
    return "Left out {name}, which needs {missing.join(" and ")}."
  }

  if is_dropped {
    return "Left out {name}, which is in an option that has no step left."
  }

  if kind is not :stand_in { return none }

  step = @stops[..index].last_where(stop => stop.kind is :step) else panic("it follows a step")
  "Drew {name} in place of {step.name}."
}

// Returns each pair of things that may happen one straight after the other, such as "start n0" or
// "n0 break:n1". Returns none if the visit is refused.
pub fn MadeUp.moves(self) -> Set<Text>? {
  if @refusal() is not none { return none }

  hidden = @hidden()
  var moves = Set<Text>()
  for last in @add_moves(@items, ["start"], hidden, edit moves) { moves.add("{last} finish") }
  moves
}

// `before` is what may have happened last, and the result is the same for after the items.
fn MadeUp.add_moves(
  self,
  items: [Item],
  before: [Text],
  hidden: Set<Text>,
  edit moves: Set<Text>,
) -> List<Text> {
  var latest = copy before
  for item in items {
    match item {
      :stop(index) => {
        stop = @stops[index]
        if hidden.has(stop.name) { continue }
        label = if stop.kind is :pause { "break:{stop.name}" } else { stop.name }
        for last in latest { moves.add("{last} {label}") }
        latest = [label]
      }
      :choice(_, _, options) => {
        var ends = List<Text>()
        for option in options {
          if @has_step(option, hidden) {
            ends.append(@add_moves(option, latest, hidden, edit moves))
          }
        }

        if not ends.is_empty() { latest = ends }
      }
    }
  }

  latest
}
