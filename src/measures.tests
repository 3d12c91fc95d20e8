// Measures pages that were read back from their SVG, for things that run into each other and for
// arrows that are missing or point the wrong way.
import unicode
import ./arial
import ./seen { Area, Label, Line, Seen, Spot, Symbol, Thing }

data Stretch { from: Spot, to: Spot }

fn stretches(line: Line) -> List<Stretch> {
  List.filled_by(line.spots.size - 1, at => Stretch {
    from: line.spots[at],
    to: line.spots[at + 1],
  })
}

fn half_width(line: Line) -> F64 { F64(line.width) / 2.0 }

fn Stretch.distance_to(self, spot: Spot) -> F64 {
  (dx, dy) = (F64(@to.x - @from.x), F64(@to.y - @from.y))
  (x, y) = (F64(spot.x - @from.x), F64(spot.y - @from.y))
  along = ((x * dx + y * dy) / (dx * dx + dy * dy)).clamp(0.0, 1.0)
  ((x - along * dx).powi(2) + (y - along * dy).powi(2)).sqrt()
}

fn Stretch.side_of(self, spot: Spot) -> Int {
  ((@to.x - @from.x) * (spot.y - @from.y) - (@to.y - @from.y) * (spot.x - @from.x)).sign()
}

fn gap(a: Stretch, b: Stretch) -> F64 {
  if a.side_of(b.from) * a.side_of(b.to) < 0 and b.side_of(a.from) * b.side_of(a.to) < 0 {
    return 0.0
  }

  min(
    min(a.distance_to(b.from), a.distance_to(b.to)),
    min(b.distance_to(a.from), b.distance_to(a.to)),
  )
}

// Roads keep their own width apart, unless they share an end. Then they touch nowhere else.
pub fn expect_no_crossing(page: Seen) {
  for index, line in page.lines {
    own = stretches(line)
    for at, a in own {
      for b in own[min(at + 2, own.size)..] { expect gap(a, b) > 0.0 }
    }

    for other in page.lines[..index] {
      shared =
        [line.first(), line.last()].filter(end => end == other.first() or end == other.last())
      for b in stretches(other) {
        for a in own {
          if shared.is_empty() {
            expect gap(a, b) > half_width(line) + half_width(other)
          } else if shared.any(end => [a.from, a.to].has(end) and [b.from, b.to].has(end)) {
            expect [a.from, a.to].count(end => b.distance_to(end) == 0.0) == 1
            expect [b.from, b.to].count(end => a.distance_to(end) == 0.0) == 1
          } else {
            expect gap(a, b) > 0.0
          }
        }
      }
    }
  }
}

fn sides(area: Area) -> List<Stretch> {
  Area { left, top, right, bottom } = area
  corners =
    [(left, top), (right, top), (right, bottom), (left, bottom)].map(((x, y)) => Spot { x, y })
  List.filled_by(4, at => Stretch { from: corners[at], to: corners[(at + 1) % 4] })
}

// Cards and signs are on the paper, clear of each other, and clear of any road that isn't theirs.
pub fn expect_nothing_covered(page: Seen) {
  for index, thing in page.things {
    expect 20 <= thing.area.left and thing.area.right <= page.width - 20
    expect page.title_bottom < thing.area.top and thing.area.bottom < page.footer_top
    for other in page.things[..index] { expect are_apart(thing.area, other.area) }

    for line in page.lines {
      is_its_own = thing.is_met_at(line.first()) or thing.is_met_at(line.last())
      (inset, room) = if is_its_own { (1, 0.0) } else { (0, half_width(line)) }
      edges = sides(thing.area.inset(inset))
      expect not line.spots.any(spot => thing.area.has(spot))
      expect stretches(line).all(stretch => edges.all(edge => gap(stretch, edge) > room))
    }
  }

  for line in page.lines {
    expect line.spots.all(spot => 40 <= spot.x <= page.width - 40)
    expect line.spots.all(spot => page.title_bottom < spot.y < page.footer_top)
  }
}

fn area_of(label: Label) -> Area {
  half = arial.width(label.text, label.size).ceil_div(2)
  Area {
    left: label.at.x - half,
    top: label.at.y - arial.ascent(label.size),
    right: label.at.x + half,
    bottom: label.at.y + arial.descent(label.size),
  }
}

// The areas are inside `whole`, and each is below the one before.
fn expect_stacked(areas: [Area], whole: Area) {
  for at, area in areas {
    expect whole.left < area.left and area.right < whole.right
    expect whole.top < area.top and area.bottom < whole.bottom
    expect at == 0 or areas[at - 1].bottom <= area.top
  }
}

// A card has one large, square picture, then its words, and then a check box if it's a step.
pub fn expect_legible(card: Thing) {
  [Symbol { area: picture, .. }] = card.symbols else panic("a card has one picture")
  expect picture.width() == picture.bottom - picture.top
  expect 2 * picture.width() >= card.area.width()
  expect card.labels.all(label => label.size >= 18)
  expect card.check_boxes.size == if card.kind == "step" { 1 } else { 0 }

  // The card's outline reaches 2 units into it.
  inside = card.area.inset(2)
  expect_stacked([picture] + card.labels.map(label => area_of(label)) + card.check_boxes, inside)
}

fn are_apart(a: Area, b: Area) -> Bool {
  a.right < b.left or b.right < a.left or a.bottom < b.top or b.bottom < a.top
}

// A sign's words are on it, and each option after a choice's first has an "or" that's in the clear.
pub fn expect_signs(page: Seen) {
  var later_options = 0
  for sign in page.things.filter(thing => thing.kind == "sign") {
    expect_stacked(sign.labels.map(label => area_of(label)), sign.area)
    if sign.words == "I choose" {
      later_options += page.lines.count(line => sign.is_met_at(line.first())) - 1
    }
  }

  expect page.loose_labels.size == later_options
  for label in page.loose_labels {
    area = area_of(label)
    expect label.text == "or" and page.things.all(thing => are_apart(area, thing.area))

    middle = Spot { x: label.at.x, y: area.middle_y() }
    for line in page.lines {
      room = half_width(line) + F64(label.size) / 2.0
      expect stretches(line).all(stretch => stretch.distance_to(middle) > room)
    }
  }
}

pub fn expect_title_fits(page: Seen) {
  whole = Area { left: 20, top: 20, right: page.width - 20, bottom: page.title_bottom }
  expect_stacked(page.title.map(label => area_of(label)), whole)
}

// The labels are all of the words, in order, and nothing else. One only ends inside a word if that
// word would take more than nine tenths of `room`, and then it ends after a hyphen, unless the part
// between hyphens would take that much too.
pub fn expect_words(labels: [Label], words: Str, room: Int) {
  var rest = words
  for label in labels {
    after = rest.strip_prefix(label.text) else panic("found \"{label.text}\" for \"{rest}\"")
    if not after.is_empty() and not after.starts_with(" ") {
      start = words[..words.size - after.size].split(' ').last() else ""
      end = after.cut(' ').0
      expect 10 * arial.width(start + end, label.size) > 9 * room

      part_start = split_at_hyphens(start).last() else panic("there's always one part")
      part_end = split_at_hyphens(end)[0]
      if not part_start.is_empty() {
        expect not part_end.is_empty()
        expect 10 * arial.width(part_start + part_end, label.size) > 9 * room
      }
    }

    rest = after.trim_start()
  }

  expect rest == ""
}

fn split_at_hyphens(word: Str) -> List<Str> {
  unicode.split_where(word, c => c is '-' | '\u{2010}' | '\u{2011}')
}

const arrow_length = 32

// Every arrow can be seen and points along its road, and every row and loop has one.
pub fn expect_arrows(page: Seen) {
  all = page.lines.flat_map(line => stretches(line))
  for index, arrow in page.arrows {
    for other in page.arrows[..index] {
      expect (other.at.x - arrow.at.x).pow(2) + (other.at.y - arrow.at.y).pow(2)
        >= arrow_length.pow(2)
    }

    under = all.min_by(stretch => stretch.distance_to(arrow.at)) else panic("there are no roads")
    bearing = F64(under.to.y - under.from.y).atan2(F64(under.to.x - under.from.x))
    expect under.distance_to(arrow.at) < 2.0
    expect (bearing - F64(arrow.degrees).to_radians()).cos() > 0.99
    expect not page.things.any(thing => thing.area.has(arrow.at))
  }

  for line in page.lines.filter(line => line.is_side) {
    own = stretches(line)
    expect page.arrows.any(arrow => own.any(stretch => stretch.distance_to(arrow.at) < 2.0))
  }

  // The first row heads right, and each turn leads down to one that heads the other way.
  turns = page.lines.filter(line => line.is_turn()).sorted_by(line => line.first().y)
  entrance = page.things.first_where(
    thing => thing.words == "Start" or thing.words.starts_with("From")
  ) else panic("there's no way in")
  levels = [entrance.area.middle_y()] + turns.map(turn => turn.last().y)
  for row, y in levels {
    expect page.arrows.any(arrow => arrow.at.y == y and arrow.degrees == row % 2 * 180)
    if turns.get(row) is some(turn) { expect turn.first().y == y and turn.last().y > y }
  }
}
