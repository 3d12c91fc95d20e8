import ./drawing { MarkKind }
import ./reading

fn steps(prefix: Str, count: Int) -> Text {
  List.filled_by(count, index => "step {prefix}{index}, picture comb: Comb\n").join("")
}

fn booklet_of(text: Str, paper: Paper = :a3) -> Booklet {
  lay_out("My haircut", reading.parse(text).path, paper, 4)
}

// Returns the names in each row of cards, as they're seen from left to right.
fn rows_seen(page: Drawing) -> List<Text> {
  page.cards
    .sorted_by(card => (card.at.y, card.at.x))
    .group_by(card => card.at.y)
    .values()
    .map(row => row.map(card => card.stop.name).join(" "))
}

test "rows wind back and forth" {
  expect rows_seen(booklet_of(steps("s", 10)).pages[0]) == ["s0 s1 s2 s3", "s7 s6 s5 s4", "s8 s9"]
}

test "a choice that doesn't fit in what's left of a row moves to the next" {
  booklet = booklet_of("{steps("s", 3)}choice\n{steps("a", 1)}or\n{steps("b", 1)}end")
  expect rows_seen(booklet.pages[0]) == ["s0 s1 s2", "a0", "b0"]
  expect booklet.percent == 100
}

test "signs lead from each page to the next" {
  signs = booklet_of(steps("s", 45)).pages.map(page => page.marks.map(mark => mark.kind))
  expected: List<List<MarkKind>> = [
    [:sign(:start), :sign(:to_page(2))],
    [:sign(:from_page(1)), :sign(:to_page(3))],
    [:sign(:from_page(2)), :sign(:finish)],
  ]
  expect signs == expected
}

test "a choice that's longer than a row shrinks the page, and stays in one row" {
  booklet = booklet_of("choice\n{steps("a", 6)}or\n{steps("b", 1)}end", each(Paper.all))
  expect booklet.pages.map(page => rows_seen(page)) == [["a0 a1 a2 a3 a4 a5", "b0"]]
  expect booklet.percent == 67
}

test "a title has the whole width of a page that was shrunk" {
  path = reading.parse("choice\n{steps("a", 2)}or\n{steps("b", 1)}end").path
  expect lay_out("Haarschneidemaschine", path, :a3, 1).title.lines == ["Haarschneidemaschine"]
}

test "a choice that's taller than a page shrinks it too" {
  options = List.filled_by(9, index => steps("o{index}-", 1)).join("or\n")
  booklet = booklet_of("choice\n{options}end", each(Paper.all))
  expect booklet.pages.size == 1 and booklet.percent < 100
  expect booklet.pages[0].cards.all(
    card => card.at.y + card.height() <= booklet.height - footer_height
  )
}
