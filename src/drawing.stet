// What's on a page, and where. x runs to the right and y runs down, in units that the paper's size
// then scales.
import ./crossings { chart, road_chart, stretches_of }
import ./lettering
import ./routes { includes, link_of, links }
import ./visit { Stop }

pub data Point { x: Int, y: Int }

// The points are in the order that they're walked. A side road is half of a break's loop.
pub data Road { points: List<Point>, is_side: Bool = false } where points.size >= 2

// A step's footer holds its check box. A break may be taken or not, so it has none.
pub table CardKind | width: Int | picture_size: Int | font_size: Int | min_lines: Int
    | footer: Int {
  step  | 180 | 108 | 21 | 3 | 56
  pause | 152 | 84  | 19 | 2 | 10
}

pub fn CardKind.line_height(self) -> Int { @font_size + 3 }

// This is how far down a card its words begin.
pub fn CardKind.words_top(self) -> Int { card_padding + @picture_size + 6 }

pub const card_padding = 10

// `at` is the middle of the card's top edge, so a card keeps its place when a row is mirrored.
pub data Card { at: Point, kind: CardKind, stop: Stop, lines: List<Text> }

pub fn Card.new(kind: CardKind, stop: Stop) -> Card {
  lines = lettering.wrap(stop.words, kind.font_size, kind.width - 2 * card_padding).lines
  Card { at: Point { x: 0, y: 0 }, kind, stop, lines }
}

// A card grows to hold its words.
pub fn Card.height(self) -> Int {
  @kind.words_top() + max(@lines.size, @kind.min_lines) * @kind.line_height() + @kind.footer
}

// A sign is round, and roads meet it at its sides.
pub type Sign = start | finish | from_page(Int) | to_page(Int) | choose

pub const sign_radius = 46

// `at` is the mark's center.
pub data Mark { at: Point, kind: MarkKind }
pub type MarkKind = sign(Sign) | between_options | break_point

pub data Drawing { roads: List<Road> = [], cards: List<Card> = [], marks: List<Mark> = [] }

pub spec fn Drawing.stops(self) -> List<Stop> { @cards.map(card => card.stop) }

pub table Heading | sign: Int {
  right           | 1
  left            | -1
}

// Adds another drawing, with its own origin at `origin`. If it heads left, it's mirrored.
pub fn Drawing.add(edit self, other: Drawing, origin: Point, heading: Heading = :right) {
  claim @stops() == (old self).stops() + other.stops()
  claim includes(self, old self, spot(0, 0), :right)
  claim includes(self, other, origin.spot(), heading)
  claim chart(self) == chart(old self).plus(chart(other).placed(origin.spot(), heading))

  for at, road in other.roads {
    invariant links(self)
      == links(old self)
        + other.roads[..at].map(done => link_of(done).placed(origin.spot(), heading))
    invariant chart(self).stretches
      == chart(old self).stretches + other.roads[..at]
        .flat_map(done => stretches_of(done))
        .map(stretch => stretch.placed(origin.spot(), heading))

    @roads.push(road.placed(origin, heading))
  }

  @cards.append(other.cards.map(card => Card { ..card, at: card.at.placed(origin, heading) }))
  @marks.append(other.marks.map(mark => Mark { ..mark, at: mark.at.placed(origin, heading) }))
}

pub fn Drawing.add_road(edit self, take road: Road) {
  claim identical(self, Drawing { ..old self, roads: old @roads + [road] })
  claim includes(self, old self, spot(0, 0), :right) and links(self).has(link_of(road))
  claim chart(self) == chart(old self).plus(road_chart(stretches_of(road)))

  @roads.push(road)
}

pub fn Drawing.add_sign(edit self, sign: Sign, at: Point) {
  claim identical(self, Drawing {
    ..old self,
    marks: old @marks + [Mark { at, kind: :sign(sign) }],
  })

  claim includes(self, old self, spot(0, 0), :right)
  claim routes.is_at_sign(self, spot(at.x - sign_radius, at.y), sign)
  claim routes.is_at_sign(self, spot(at.x + sign_radius, at.y), sign)

  @marks.push(Mark { at, kind: :sign(sign) })
}

fn Road.placed(self, origin: Point, heading: Heading) -> Road {
  claim link_of(result) == link_of(self).placed(origin.spot(), heading)
  claim stretches_of(result)
    == stretches_of(self).map(stretch => stretch.placed(origin.spot(), heading))

  Road { ..self, points: @points.map(point => point.placed(origin, heading)) }
}

pub fn Point.placed(self, origin: Point, heading: Heading) -> Point {
  Point { x: origin.x + heading.sign * @x, y: origin.y + @y }
}

pub fn straight(from: Point, to: Point) -> Road {
  claim stretches_of(result) == crossings.straight(from.spot(), to.spot())

  Road { points: [from, to] }
}

pub fn bent(from: Point, bend: Point, to: Point) -> Road {
  claim stretches_of(result) == crossings.bent(from.spot(), bend.spot(), to.spot())

  Road { points: [from, bend, to] }
}

pub fn bent_twice(from: Point, first: Point, second: Point, to: Point) -> Road {
  claim stretches_of(result)
    == crossings.bent_twice(from.spot(), first.spot(), second.spot(), to.spot())

  Road { points: [from, first, second, to] }
}

pub fn point(x: Int, y: Int) -> Point { Point { x, y } }

// Claims use this in place of a Point, since its numbers can't overflow.
pub spec data Spot { x: Int, y: Int }

pub spec fn spot(x: Int, y: Int) -> Spot { Spot { x, y } }
pub spec fn Point.spot(self) -> Spot { spot(@x, @y) }

pub spec fn Spot.placed(self, origin: Spot, heading: Heading) -> Spot {
  spot(if heading is :right { origin.x + @x } else { origin.x - @x }, origin.y + @y)
}
