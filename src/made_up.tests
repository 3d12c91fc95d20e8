// Makes up visits, and works out from SPEC.md's words what a child should find on the pages. It
// calls none of the program's code.
import random

// A stop's name is also the first of its words, so it can be found on a page.
pub data Stop { name: Text, picture: Text, words: Text, is_break: Bool, needs: List<Text> = [] }
type Item = stop(Int) | choice(List<List<Item>>)

pub type MadeUp {
  pub title: Text,
  stops: List<Stop> = [],
  items: List<Item> = [],
  skips: List<Text> = [],
}

const pictures: List<Text> = ["comb", "wash", "cape", "toy", "gel", "book", "ball", "dryer", "pay"]

const vocabulary: List<Text> = [
  "I", "and", "then", "Sam's", "snip,", "snip:", "#1", "<b>", "&amp;", "\"Mum\"", "hairdresser",
  "WOW!", "Mmmmmmmmmmmmmmmmmm", "Haarschneidemaschine", "sœur", "café", "шампунь",
]

// Each word has a space before it.
fn make_words(edit rng: random.Rng, count: Int) -> Text {
  var words = ""
  for _ in 0..count { words.add(" {vocabulary[rng.below(vocabulary.size)]}") }
  words
}

pub fn MadeUp.new(edit rng: random.Rng) -> MadeUp {
  title_size = rng.below(2) * rng.below(20)
  var made = MadeUp { title: "My{make_words(edit rng, title_size)}" }
  items = made.make_items(edit rng, count: 1 + rng.below(14), depth: 0)
  made.items = items

  steps = made.stops.filter(stop => not stop.is_break)
  for edit stop in made.stops {
    while rng.below(4) == 0 { stop.needs.push(steps[rng.below(steps.size)].name) }
  }

  for _ in 0..rng.below(4) {
    stop = made.stops[rng.below(made.stops.size)]
    made.skips.push(if rng.below(4) == 0 { stop.picture } else { stop.name })
  }

  made
}

// At least one of the items isn't a break.
fn MadeUp.make_items(edit self, edit rng: random.Rng, count: Int, depth: Int) -> List<Item> {
  var items = List<Item>()
  not_a_break = rng.below(count)
  for index in 0..count {
    if depth < 3 and rng.below(4 + 3 * depth) == 0 {
      var options = List<List<Item>>()
      for _ in 0..2 + rng.below(2) * rng.below(4) {
        options.push(@make_items(edit rng, 1 + rng.below(3), depth + 1))
      }

      items.push(:choice(options))
    } else {
      is_break = index != not_a_break and rng.below(3) == 0
      picture = pictures[rng.below(pictures.size)]
      items.push(:stop(@stops.size))
      name = "n{@stops.size}"
      size = if rng.below(6) == 0 { rng.below(32) } else { 2 }
      @stops.push(Stop { name, picture, words: name + make_words(edit rng, size), is_break })
    }
  }

  items
}

pub fn MadeUp.file(self) -> Text {
  "title {@title}\n" + @lines(@items) + @skips.map(skip => "skip {skip}\n").join("")
}

fn MadeUp.lines(self, items: [Item]) -> Text {
  var text = ""
  for item in items {
    match item {
      :stop(index) => {
        Stop { name, picture, words, is_break, needs } = @stops[index]
        details = ", picture {picture}" + needs.map(need => ", needs {need}").join("")
        text.add("{if is_break { "break" } else { "step" }} {name}{details}: {words}\n")
      }
      :choice(options) => {
        for index, option in options {
          text.add(if index == 0 { "choice\n" } else { "or\n" })
          text.add(@lines(option))
        }

        text.add("end\n")
      }
    }
  }

  text
}

pub fn MadeUp.stop_named(self, name: Str) -> Stop {
  @stops.first_where(stop => stop.name == name) else panic("nothing is called {name}")
}

pub fn MadeUp.is_skipped(self, name: Str) -> Bool { @skips.has(name) }

// "A skipped step never appears, and neither does a step that depends on it."
fn MadeUp.hidden(self) -> Set<Text> {
  var hidden = Set<Text>()
  for _ in @stops {
    for stop in @stops {
      is_skipped = @skips.has(stop.name) or @skips.has(stop.picture)
      if is_skipped or stop.needs.any(need => hidden.has(need)) { hidden.add(stop.name) }
    }
  }

  hidden
}

fn MadeUp.has_step(self, items: [Item], hidden: Set<Text>) -> Bool {
  items.any(item => match item {
    :stop(index) => not @stops[index].is_break and not hidden.has(@stops[index].name)
    :choice(options) => options.any(option => @has_step(option, hidden))
  })
}

// Returns each pair of things that may happen one straight after the other, such as "start n0" or
// "n0 break:n1". Returns none if no step is left.
pub fn MadeUp.moves(self) -> Set<Text>? {
  hidden = @hidden()
  if not @has_step(@items, hidden) { return none }

  var moves = Set<Text>()
  for last in @add_moves(@items, ["start"], hidden, edit moves) { moves.add("{last} finish") }
  moves
}

// `before` is what may have happened last, and the result is the same for after the items.
fn MadeUp.add_moves(
  self,
  items: [Item],
  before: [Text],
  hidden: Set<Text>,
  edit moves: Set<Text>,
) -> List<Text> {
  var latest = copy before
  for item in items {
    match item {
      :stop(index) => {
        stop = @stops[index]
        if hidden.has(stop.name) { continue }
        label = if stop.is_break { "break:{stop.name}" } else { stop.name }
        for last in latest { moves.add("{last} {label}") }
        latest = [label]
      }
      :choice(options) => {
        var ends = List<Text>()
        for option in options {
          if @has_step(option, hidden) {
            ends.append(@add_moves(option, latest, hidden, edit moves))
          }
        }

        if not ends.is_empty() { latest = ends }
      }
    }
  }

  latest
}
