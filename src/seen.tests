// Reads pages back from their SVG, and follows the path as a finger would. It calls none of the
// program's code.

pub data Spot { x: Int, y: Int }

// A curve is replaced by a few short lines. `width` includes the road's edges.
pub data Line { spots: List<Spot>, is_side: Bool, width: Int }

pub data Area { left: Int, top: Int, right: Int, bottom: Int }

pub fn Area.width(self) -> Int { @right - @left }
pub fn Area.middle_y(self) -> Int { (@top + @bottom) / 2 }
pub fn Area.has(self, spot: Spot) -> Bool { @left < spot.x < @right and @top < spot.y < @bottom }

pub fn Area.inset(self, margin: Int) -> Area {
  Area {
    left: @left + margin,
    top: @top + margin,
    right: @right - margin,
    bottom: @bottom - margin,
  }
}

// A line of text. `at` is the middle of its baseline.
pub data Label { text: Text, at: Spot, size: Int }

// `name` is what golden/pictures.svg calls these shapes.
pub data Symbol { name: Text, area: Area }

// A card or a sign. `kind` is "step", "pause" or "sign".
pub data Thing {
  kind: Text,
  area: Area,
  words: Text,
  labels: List<Label>,
  symbols: List<Symbol>,
  check_boxes: List<Area>,
}

pub data Arrow { at: Spot, degrees: Int }

pub data Seen {
  width: Int,
  title: List<Label>,
  title_bottom: Int,
  footer_top: Int,
  lines: List<Line>,
  things: List<Thing>,
  arrows: List<Arrow>,
  // These aren't the title, the page's number or part of a thing.
  loose_labels: List<Label>,
}

pub fn Seen.new(svg: Str) -> Seen {
  [_, _, width, height] =
    numbers(attribute(svg, "viewBox")) else panic("a viewBox has four numbers")
  var lines = List<Line>(), arrows = List<Arrow>(), pen_width = 0, edge_width = 0
  for row in svg.lines() {
    if row.starts_with("<g ") { pen_width = number(row, "stroke-width") }
    if not row.contains("<path class=") { continue }

    class = attribute(row, "class")
    match class {
      "edge" => edge_width = pen_width
      "main" | "side" => {
        spots = spots_of(attribute(row, "d"))
        lines.push(Line { spots, is_side: class == "side", width: max(pen_width, edge_width) })
      }
      "arrow" => {
        expect_points_right(attribute(row, "d"))
        [x, y, degrees] = numbers(attribute(row, "transform")) else panic("an arrow has three")
        arrows.push(Arrow { at: Spot { x, y }, degrees })
      }
      else => {}
    }
  }

  things = svg.split_text("<g><").list()[1..].map(rest => thing_of(rest.cut_text("</g>\n").0))

  // Every picture but the page itself is on a card, where the tests will look at it.
  expect svg.count("<svg") == 1 + things.sum(thing => thing.symbols.size)

  // Labels are measured as centered, bold Arial. The title's are the largest, and the page's number
  // is last.
  expect attribute(svg, "text-anchor") == "middle" and attribute(svg, "font-weight") == "bold"
  expect attribute(svg, "font-family").starts_with("Arial,")
  labels = labels_of(svg)
  title = labels.filter(label => label.size >= 40)
  title_bottom = (title.last() else panic("no title")).at.y + 12
  footer = labels[labels.size - 1]
  expect footer.at.y < height

  placed = Set.of(title + [footer] + things.flat_map(thing => thing.labels))
  loose_labels = labels.filter(label => not placed.has(label))
  footer_top = footer.at.y - footer.size
  Seen { width, title, title_bottom, footer_top, lines, things, arrows, loose_labels }
}

fn attribute(element: Str, name: Str) -> Str {
  (element.cut_text(" {name}=\"").1 else panic("no {name}")).cut('"').0
}

const between_numbers = ascii_set_where(c => c is not '0'..='9' | '-')

fn numbers(text: Str) -> List<Int> {
  text.split_in(between_numbers).filter_map(word => word.to_int())
}

fn spots_of(data: Str) -> List<Spot> {
  var spots = List<Spot>()
  for command in data.replace("L", ";L").replace("Q", ";Q").split(';') {
    match numbers(command) {
      [x, y] => spots.push(Spot { x, y })
      [cx, cy, x, y] => {
        from = copy spots[spots.size - 1]
        for t in 1..=4 {
          (a, b, c) = ((4 - t) * (4 - t), 2 * t * (4 - t), t * t)
          spots.push(Spot {
            x: (a * from.x + b * cx + c * x) / 16,
            y: (a * from.y + b * cy + c * y) / 16,
          })
        }
      }
      else => panic("a road is lines and curves")
    }
  }

  spots.dedup()
  spots
}

// Before it's rotated, an arrow has one corner at its right end, and a flat tail at its left.
fn expect_points_right(data: Str) {
  var corners = List<Spot>(), at = Spot { x: 0, y: 0 }
  for command in data.replace("L", ";L").replace("H", ";H").replace("V", ";V").split(';') {
    at = match numbers(command) {
      [x, y] => Spot { x, y }
      [x] if command.starts_with("H") => Spot { ..at, x }
      [y] if command.starts_with("V") => Spot { ..at, y }
      else => panic("an arrow is straight lines")
    }

    corners.push(at)
  }

  corners.sort_by(corner => corner.x)
  tip = corners[corners.size - 1]
  expect tip.y == 0 and corners[corners.size - 2].x < tip.x and corners[0].x == corners[1].x
}

fn thing_of(group: Str) -> Thing {
  kind = attribute(group, "class")
  area = if kind == "sign" { circle_area(group) } else { rectangle_area(group) }
  labels = labels_of(group)
  words = labels.map(label => label.text).join(" ")
  symbols = group.split_text("<svg").list()[1..].map(rest => symbol_of(rest))
  check_boxes = group.split_text("class=\"check\"").list()[1..].map(rest => rectangle_area(rest))
  Thing { kind, area, words, labels, symbols, check_boxes }
}

fn number(element: Str, name: Str) -> Int {
  attribute(element, name).to_int() else panic("{name} isn't a number")
}

fn rectangle_area(element: Str) -> Area {
  (left, top) = (number(element, "x"), number(element, "y"))
  (width, height) = (number(element, "width"), number(element, "height"))
  Area { left, top, right: left + width, bottom: top + height }
}

fn circle_area(element: Str) -> Area {
  (x, y, radius) = (number(element, "cx"), number(element, "cy"), number(element, "r"))
  Area { left: x - radius, top: y - radius, right: x + radius, bottom: y + radius }
}

// The "&" comes last, so that it can't begin another of these.
const escapes: List<(Text, Text)> = [
  ("&lt;", "<"),
  ("&gt;", ">"),
  ("&quot;", "\""),
  ("&#39;", "'"),
  ("&amp;", "&"),
]

fn labels_of(source: Str) -> List<Label> {
  source.split_text("<text").list()[1..].map(element => {
    var text: Text = element.cut_text("</text>").0.cut('>').1 else panic("a tag isn't closed")
    expect not text.has('<')
    for (escaped, plain) in escapes { text = text.replace(escaped, plain) }
    at = Spot { x: number(element, "x"), y: number(element, "y") }
    Label { text, at, size: number(element, "font-size") }
  })
}

// This copy of the catalog was checked by eye. If you redraw a picture, save it again and look.
pub const approved_catalog: [u8] = embed "golden/pictures.svg"

// A picture is known by all that follows its position and size, and the catalog has its name next.
fn symbol_of(element: Str) -> Symbol {
  look = element.cut_text("</svg>").0.cut_text(" viewBox=").1 else panic("no viewBox")
  label = approved_catalog.cut_bytes("{look}</svg><text").1 else panic("an unknown picture")
  name = label.cut('<').0.cut('>').1?.utf8() else panic("a picture has no name")
  Symbol { name, area: rectangle_area(element) }
}

pub fn cards(pages: [Seen]) -> List<Thing> {
  pages.flat_map(page => page.things.filter(thing => thing.kind != "sign"))
}

pub fn Line.first(self) -> Spot { @spots[0] }
pub fn Line.last(self) -> Spot { @spots[@spots.size - 1] }

// Says whether the line ends up going back the way that it came.
pub fn Line.is_turn(self) -> Bool {
  not @is_side and (@spots[1].x > @first().x) != (@last().x > @spots[@spots.size - 2].x)
}

pub fn Thing.is_met_at(self, spot: Spot) -> Bool {
  (spot.x == @area.left or spot.x == @area.right) and @area.top < spot.y < @area.bottom
}

fn Thing.far_side(self, spot: Spot) -> Spot {
  Spot { x: @area.left + @area.right - spot.x, y: spot.y }
}

pub fn Thing.name(self) -> Str { @words.cut(' ').0 }

fn Thing.label(self) -> Text {
  if @kind == "pause" { "break:{@name()}" } else { @name() }
}

type Finger {
  moves: Set<Text> = Set(),
  walked: Set<(Int, Int)> = Set(),          // the page and the line
  reached: Set<(Int, Spot, Text)> = Set(),  // the page, the spot and what happened last
}

// Follows every way from the start, and returns the moves in the form that made_up.tests gives. It
// fails the test at a dead end, a break that doesn't come back, or a turn inside a choice.
pub fn follow(pages: [Seen]) -> Set<Text> {
  var finger = Finger {}
  finger.enter(pages, 0, "Start", "start")

  // Nothing is drawn that's off the path, and nothing is drawn twice.
  expect finger.walked.size == pages.sum(page => page.lines.size)
  met = Set.of(finger.moves.map(move => "{move.cut(' ').0}"))
  expect (cards(pages).map(card => card.label()) + ["start"]).sorted() == met.keys().sorted()
  finger.moves
}

fn Finger.enter(edit self, pages: [Seen], number: Int, words: Str, last: Str) {
  sign = pages[number].things.first_where(thing => thing.words == words) else panic("no {words}")
  @leave(pages, number, Spot { x: sign.area.right, y: sign.area.middle_y() }, last, 0)
}

// `open` is how many choices have split and not yet rejoined.
fn Finger.leave(edit self, pages: [Seen], number: Int, spot: Spot, last: Str, open: Int) {
  if not @reached.add((number, spot, last)) { return }

  var ways = 0
  for index, line in pages[number].lines {
    if line.is_side or line.first() != spot { continue }
    ways += 1
    expect open == 0 or not line.is_turn()
    @walked.add((number, index))
    @arrive(pages, number, line.last(), last, open)
  }

  is_fork = pages[number].things.any(thing => thing.words == "I choose" and thing.is_met_at(spot))
  expect if is_fork { ways >= 2 } else { ways == 1 }
}

fn Finger.arrive(edit self, pages: [Seen], number: Int, spot: Spot, last: Str, open: Int) {
  page = pages[number]
  if page.things.first_where(thing => thing.is_met_at(spot)) is some(thing) {
    if thing.kind == "step" {
      expect thing.check_boxes.size == 1
      @moves.add("{last} {thing.label()}")
      @leave(pages, number, thing.far_side(spot), thing.label(), open)
    } else if thing.words == "I choose" {
      @leave(pages, number, thing.far_side(spot), last, open + 1)
    } else if number + 1 < pages.size {
      expect thing.words == "Go to page {number + 2}" and open == 0
      @enter(pages, number + 1, "From page {number + 1}", last)
    } else {
      expect thing.words == "All done!" and open == 0
      @moves.add("{last} finish")
    }
  } else if page.lines.find_where(line => line.is_side and line.first() == spot) is some(out) {
    end = page.lines[out].last()
    card = page.things.first_where(thing => thing.is_met_at(end)) else panic("a loop has no card")
    back =
      page.lines.find_where(line => line.first() == card.far_side(end)) else panic("no way back")
    expect card.kind == "pause" and page.lines[back].last() == spot
    @walked.extend([(number, out), (number, back)])
    @moves.add("{last} {card.label()}")
    @leave(pages, number, spot, card.label(), open)
  } else {
    is_join = page.lines.count(line => line.last() == spot) > 1
    @leave(pages, number, spot, last, if is_join { open - 1 } else { open })
  }
}
