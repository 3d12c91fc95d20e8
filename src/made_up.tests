// Makes up visits, each with the model that judges it. It calls none of the program's code.
import random
import ./model { Branch, Item, Kind, Model, Stop }

// The file has the skips, and `options` has the picks, for the command line.
pub data MadeUp { file: Text, options: Text, model: Model }

// The visit has no mistakes, though its skips may leave too little of it.
pub fn visit(seed: u32) -> MadeUp { Maker(random.new(seed)).finish() }

// The visit isn't refused, so it has pages to look at.
pub fn drawable_visit(seed: u32) -> MadeUp {
  var maker = Maker(random.new(seed))
  while maker.model.refusal() is not none { maker = Maker(maker.rng) }
  maker.finish()
}

// The visit has more skips, and needs that may be mistakes.
pub fn tangled_visit(seed: u32) -> MadeUp {
  var maker = Maker(random.new(seed))
  maker.tangle()
  maker.finish()
}

// The visit has a few picks, and now and then a bad one.
pub fn visit_with_picks(seed: u32) -> MadeUp {
  var maker = Maker(random.new(seed))
  maker.add_picks()
  maker.finish()
}

const pictures: List<Text> = ["comb", "wash", "cape", "toy", "gel", "book", "ball", "dryer", "pay"]

const vocabulary: List<Text> = [
  "I",
  "and",
  "then",
  "Sam's",
  "snip,",
  "snip:",
  "#1",
  "<b>",
  "&amp;",
  "\"Mum\"",
  "hairdresser",
  "WOW!",
  "Mmmmmmmmmmmmmmmmmm",
  "Haarschneidemaschine",
  "sœur",
  "café",
  "шампунь",
  "noise-cancelling",
  "T-shirt",
  "-",
  "pre-",
  "jack-in-the-box-and-a-yo-yo",
  "a-Haarschneidemaschine-b",
  "sensory\u{2010}friendly",
  "sensory\u{2011}friendly",
  "HAIRDRESSER-approved",
]

// Each word has a space before it.
fn make_words(edit rng: random.Rng, count: Int) -> Text {
  var words = ""
  for _ in 0..count { words.add(" {vocabulary[rng.below(vocabulary.size)]}") }
  words
}

type Maker {
  rng: random.Rng,
  model: Model,
  line_count: Int = 1,      // The title is on the first line.
  open: List<Branch> = [],  // These are the options that the next line is in.
}

fn Maker.new(take rng: random.Rng) -> Maker {
  title_size = rng.below(2) * rng.below(20)
  title = "My{make_words(edit rng, title_size)}"
  item_count = 1 + rng.below(14)
  var maker = Maker { rng, model: Model { title } }
  items = maker.make_items(item_count, depth: 0)
  maker.model.items = items
  maker.add_needs()
  maker.add_skips()
  maker
}

// None of these needs is a mistake.
fn Maker.add_needs(edit self) {
  for index in 0..@model.stops.size {
    while @rng.below(4) == 0 {
      @add_need(index)
      if @model.mistaken_line() is not none { _ = @model.stops[index].needs.pop() }
    }
  }
}

fn Maker.add_skips(edit self) {
  for _ in 0..@rng.below(4) { @add_skip() }

  // Without these, few stand-ins would get a turn.
  for index, stop in @model.stops {
    if stop.kind is :stand_in and @rng.below(2) == 0 {
      @model.skips.push(@model.stops[index - 1].name)
    }
  }
}

fn Maker.tangle(edit self) {
  for _ in 0..@rng.below(5) { @add_need(@rng.below(@model.stops.size)) }
  for _ in 0..@rng.below(@model.stops.size) { @add_skip() }
}

fn Maker.add_picks(edit self) {
  pickable = @model.stops.filter(stop => stop.can_be_picked())
  for _ in 0..1 + @rng.below(4) {
    is_careful = not pickable.is_empty() and @rng.below(6) != 0
    pick = if is_careful { pickable[@rng.below(pickable.size)].name } else { @name_or_picture() }
    @model.picks.push(pick)
    if @model.bad_pick() is not none and @rng.below(4) != 0 { _ = @model.picks.pop() }
  }
}

fn Maker.add_need(edit self, index: Int) {
  steps = @model.stops.filter(stop => stop.kind is not :pause)
  @model.stops[index].needs.push(steps[@rng.below(steps.size)].name)
}

fn Maker.add_skip(edit self) {
  skip = @name_or_picture()
  @model.skips.push(skip)
}

fn Maker.name_or_picture(edit self) -> Text {
  stop = @model.stops[@rng.below(@model.stops.size)]
  if @rng.below(4) == 0 { stop.picture } else { stop.name }
}

// At least one of the items isn't a break.
fn Maker.make_items(edit self, count: Int, depth: Int) -> List<Item> {
  var items = List<Item>()
  not_a_break = @rng.below(count)
  for index in 0..count {
    if depth < 3 and @rng.below(4 + 3 * depth) == 0 {
      @line_count += 1
      line_number = @line_count
      var options = List<List<Item>>()
      for option in 0..2 + @rng.below(2) * @rng.below(4) {
        @open.push(Branch { line_number, option })
        options.push(@make_items(1 + @rng.below(3), depth + 1))
        _ = @open.pop()
        @line_count += 1
      }

      items.push(:choice(line_number, is_essential: @rng.below(3) == 0, options))
    } else if index != not_a_break and @rng.below(3) == 0 {
      items.push(@make_stop(:pause))
    } else {
      items.push(@make_stop(:step))
      stand_in_count = if @rng.below(5) == 0 { 1 + @rng.below(3) } else { 0 }
      for _ in 0..stand_in_count { items.push(@make_stop(:stand_in)) }
    }
  }

  items
}

fn Maker.make_stop(edit self, kind: Kind) -> Item {
  picture = pictures[@rng.below(pictures.size)]
  name = "n{@model.stops.size}"
  size = if @rng.below(6) == 0 { @rng.below(32) } else { 2 }
  words = name + make_words(edit @rng, size)
  is_essential = kind is :step and @rng.below(20) == 0
  @line_count += 1
  @model.stops.push(Stop {
    line_number: @line_count,
    name,
    picture,
    words,
    kind,
    is_essential,
    within: @open,
  })

  :stop(@model.stops.size - 1)
}

fn Maker.finish(self) -> MadeUp {
  Model { title, stops, items, skips, picks } = @model
  MadeUp {
    file: "title {title}\n"
      + write_items(items, stops)
      + skips.map(skip => "skip {skip}\n").join(""),
    options: picks.map(pick => "--pick {pick}").join(" "),
    model: @model,
  }
}

fn write_items(items: [Item], stops: [Stop]) -> Text {
  var text = ""
  for item in items {
    match item {
      :stop(index) => {
        Stop { name, picture, words, kind, is_essential, needs, .. } = stops[index]
        details = ", picture {picture}" + needs.map(need => ", needs {need}").join("")
        mark = if is_essential { ", essential" } else { "" }
        text.add("{kind.keyword} {name}{details}{mark}: {words}\n")
      }
      :choice(_, is_essential, options) => {
        opening = if is_essential { "choice essential\n" } else { "choice\n" }
        for index, option in options {
          text.add(if index == 0 { opening } else { "or\n" })
          text.add(write_items(option, stops))
        }

        text.add("end\n")
      }
    }
  }

  text
}
