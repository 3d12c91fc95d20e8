// These tests check the rules in NOTES.md on the SVG itself, for made-up visits.
import random
import ./arial
import ./made_up
import ./measures
import ./pages { Across, Paper }
import ./pictures { Picture }
import ./reading
import ./seen { Seen, Thing }
import ./planning

// Made-up visits are short, so rows that were any longer would seldom turn or fill a page.
type FewAcross = Int where 1 <= it <= 6

// This much of a card's width, and of a page's, is kept free of words.
const card_margins = 20
const title_margins = 170

fn draw(file: Str, paper: Paper = :a3, across: Across = 4) -> List<Seen> {
  written = reading.parse(file)
  path = planning.plan(written.path, written.skips, []).path
  booklet = pages.lay_out(written.title, path, paper, across)
  List.filled_by(booklet.pages.size, index => Seen(page(booklet, index + 1)))
}

fn cards_drawn(file: Str) -> List<Thing> { seen.cards(draw(file)) }

fn pictures_drawn(file: Str) -> List<Text> {
  cards_drawn(file).flat_map(shown => shown.symbols.map(symbol => symbol.name))
}

fn expect_card_says(card: Thing, words: Str) {
  measures.expect_words(card.labels, words, card.area.width() - card_margins)
  measures.expect_legible(card)
}

fn with_soft_hyphens(edit rng: random.Rng, words: Str) -> Text {
  var pasted = ""
  for c in words.chars {
    pasted.add("\u{ad}".repeat(rng.below(2) * rng.below(3)) + "{c}")
  }

  pasted + "\u{ad}".repeat(rng.below(2))
}

test "the drawn path has every way through the visit, and no other" (
  seed: u32,
  paper: Paper,
  across: FewAcross,
) {
  made = made_up.visit(seed)
  file = made.file
  if made.model.moves() is some(moves) {
    expect seen.follow(draw(file, paper, across)) == moves
  } else if made.model.refusal() == "there are no steps to show" {
    expect draw(file, paper, across) fails planning.Refusal.no_steps
  } else {
    expect draw(file, paper, across) fails planning.Refusal.lost_essential(_)
  }
}

test "nothing crosses or is covered, and arrows show the way" (
  seed: u32,
  paper: Paper,
  across: FewAcross,
) {
  made = made_up.drawable_visit(seed)
  for drawn in draw(made.file, paper, across) {
    measures.expect_no_crossing(drawn)
    measures.expect_nothing_covered(drawn)
    measures.expect_arrows(drawn)
    measures.expect_signs(drawn)
  }
}

test "every card shows its own picture, and never one that's skipped" (seed: u32) {
  made = made_up.drawable_visit(seed)
  for shown in cards_drawn(made.file) {
    measures.expect_legible(shown)
    expect shown.symbols[0].name == made.model.stop_named(shown.name()).picture
    expect not made.model.is_skipped(shown.symbols[0].name)
  }
}

test "any picture can be on a step or a break, by its name or by choice" {
  name = each(Picture.all).name
  expect pictures_drawn("step {name}: a\nbreak b, picture {name}: b") == [name, name]
  expect pictures_drawn("break {name}: a\nstep b, picture {name}: b") == [name, name]
}

test "a chosen picture wins over a name, and a break with neither shows pause" {
  expect pictures_drawn("step clippers, picture comb: a\nbreak wiggle: b") == ["comb", "pause"]
}

test "every card and title has all of its words, where they can be read" (
  seed: u32,
  paper: Paper,
  across: FewAcross,
) {
  made = made_up.drawable_visit(seed)
  for drawn in draw(made.file, paper, across) {
    measures.expect_words(drawn.title, made.model.title, drawn.width - title_margins)
    measures.expect_title_fits(drawn)
    for shown in seen.cards([drawn]) {
      expect_card_says(shown, made.model.stop_named(shown.name()).words)
    }
  }
}

test "soft hyphens anywhere in the words or the title don't change the pages" (seed: u32) {
  var rng = random.new(seed)
  made = made_up.drawable_visit(seed)
  var pasted = ""
  for line in made.file.lines() {
    words = (line.strip_prefix("title ") else line.cut_text(": ").1) else ""
    pasted.add("{line.trim_suffix(words)} {with_soft_hyphens(edit rng, words + " # a note")}\n")
  }

  expect draw(pasted, :a3, 2) == draw(made.file, :a3, 2)
}

test "a line that's all one letter stays inside its card" {
  for letter in arial.letters() {
    if letter == ' ' { continue }
    start = if letter == '#' { "C" } else { "" }  // Otherwise it would be a note.
    words = start + "{letter}".repeat(30)
    for shown in cards_drawn("step comb: {words}\nbreak toy: {words}") {
      expect_card_says(shown, words)
    }
  }
}

test "no letter is taken to be much wider than it is" {
  for letter in arial.letters() {
    if letter == ' ' { continue }
    word = "{letter}".repeat(10)
    expect lettering.wrap(word, 20, arial.width(word, 20) * 10 / 9).lines == [word]
  }
}

test "a word that fits on its card isn't broken" {
  word = each("HAIRDRESSER", "расчёсывают")
  expect cards_drawn("step comb: {word}")[0].words == word
}

test "a part that only just fits keeps its hyphen, inside its card" {
  shown = cards_drawn("step comb: HAIRDRESSER-approved")[0]
  expect shown.labels.map(label => label.text) == ["HAIRDRESSER-", "approved"]
  measures.expect_legible(shown)
}

test "a row of hands stays inside its card" {
  measures.expect_legible(cards_drawn("step hello: 🖐🖐🖐🖐🖐🖐🖐")[0])
}

test "a road that's billions of units long is drawn" {
  road = drawing.straight(point(0, 0), point(3_000_000_000, 4_000_000_000))
  expect outline(road) == "M0 0L3000000000 4000000000"
  expect distance(road.points[0], road.points[1]) == 5_000_000_000
}

test "the arrows of a choice of seven don't run together" {
  options = List.filled_by(7, index => "step s{index}, picture toy: Toy\n").join("or\n")
  spots = draw("choice\n{options}end")[0].arrows.map(each => point(each.at.x, each.at.y))
  for index, at in spots {
    expect spots[..index].all(other => distance(at, other) >= 22)
  }
}
