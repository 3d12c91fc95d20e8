// The terms for claims that a finger can follow a drawing through a path. None of this is built.
import ./drawing { CardKind, Drawing, Heading, Road, Sign, Spot, sign_radius, spot }
import ./visit { Choice, Part, Stop }

// A road, known by its two ends. An onward one keeps heading left, or keeps heading right.
pub spec data Link { from: Spot, kind: LinkKind, to: Spot }
pub spec type LinkKind = onward | turn | side

pub spec fn link(from: Spot, kind: LinkKind, to: Spot) -> Link { Link { from, kind, to } }

pub spec fn link_of(road: Road) -> Link {
  points = road.points
  is_onward = (every at in 1..points.size { points[at - 1].x < points[at].x })
    or (every at in 1..points.size { points[at - 1].x > points[at].x })
  kind: LinkKind = if road.is_side { :side } else if is_onward { :onward } else { :turn }
  link(points[0].spot(), kind, points[points.size - 1].spot())
}

pub spec fn links(drawing: Drawing) -> List<Link> { drawing.roads.map(road => link_of(road)) }

// Roads meet a card or a sign at its two sides.
pub spec fn has_card(drawing: Drawing, from: Spot, kind: CardKind, stop: Stop, to: Spot) -> Bool {
  any card in drawing.cards {
    card.kind == kind
      and card.stop == stop
      and spans(from, to, card.at.x, kind.width / 2)
      and card.at.y < from.y < card.at.y + card.height()
  }
}

pub spec fn has_sign(drawing: Drawing, from: Spot, sign: Sign, to: Spot) -> Bool {
  any mark in drawing.marks {
    mark.kind == :sign(sign) and spans(from, to, mark.at.x, sign_radius) and from.y == mark.at.y
  }
}

spec fn spans(from: Spot, to: Spot, middle: Int, half: Int) -> Bool {
  from.y == to.y and min(from.x, to.x) == middle - half and max(from.x, to.x) == middle + half
}

// Says whether the drawing leads through each part of `path` in turn, without turning back, and
// ends level with where it began.
pub spec fn leads(drawing: Drawing, from: Spot, path: [Part], to: Spot) -> Bool {
  leads_through(drawing, from, path, path.size, to)
}

// This is the same for the first `count` parts.
pub spec fn leads_through(
  drawing: Drawing,
  from: Spot,
  path: [Part],
  count: Int,
  to: Spot,
) -> Bool {
  if not (0 < count <= path.size) or from.y != to.y { return false }
  if count == 1 { return passes(drawing, from, path[0], to) }
  any gap in links(drawing) {
    gap.kind is :onward
      and are_in_order(from, gap.from, gap.to, to)
      and leads_through(drawing, from, path, count - 1, gap.from)
      and passes(drawing, gap.to, path[count - 1], to)
  }
}

pub spec fn passes(drawing: Drawing, from: Spot, part: Part, to: Spot) -> Bool {
  from.y == to.y and match part {
    :step(stop) => has_card(drawing, from, :step, stop, to)
    :pause(stop) => has_loop(drawing, from, stop, to)

    :choice(Choice { options, .. }) => every option in options {
      has_lane(drawing, from, option, to)
    }
  }
}

// An option leaves from its choice's sign, and rejoins the others at `to`.
pub spec fn has_lane(drawing: Drawing, from: Spot, option: [Part], to: Spot) -> Bool {
  any out in links(drawing) {
    any back in links(drawing) {
      is_lane(drawing, from, out, back, to) and leads(drawing, out.to, option, back.from)
    }
  }
}

pub spec fn is_lane(drawing: Drawing, from: Spot, out: Link, back: Link, to: Spot) -> Bool {
  has_sign(drawing, from, :choose, out.from)
    and out.kind is :onward
    and back.kind is :onward
    and back.to == to
    and are_in_order(from, out.to, back.from, to)
}

// The path goes straight on, and a loop leaves it for the break's card and returns to that point.
pub spec fn has_loop(drawing: Drawing, from: Spot, stop: Stop, to: Spot) -> Bool {
  any out in links(drawing) {
    any back in links(drawing) { is_loop(drawing, from, out, stop, back, to) }
  }
}

pub spec fn is_loop(
  drawing: Drawing,
  from: Spot,
  out: Link,
  stop: Stop,
  back: Link,
  to: Spot,
) -> Bool {
  out.kind is :side
    and back.kind is :side
    and back.to == out.from
    and has_card(drawing, out.to, :pause, stop, back.from)
    and links(drawing).has(link(from, :onward, out.from))
    and links(drawing).has(link(back.to, :onward, to))
}

// Says whether a page leads from the sign `first`, along each of `rows` in turn, to the sign
// `last`.
pub spec fn winds(page: Drawing, first: Sign, rows: [List<Part>], last: Sign) -> Bool {
  any end in links(page) {
    end.kind is :onward and reaches(page, first, rows, end.from) and is_at_sign(page, end.to, last)
  }
}

// Says whether a page leads from its first sign along `rows`, with a turn down between each two.
pub spec fn reaches(page: Drawing, first: Sign, rows: [List<Part>], to: Spot) -> Bool {
  row = rows.last() else return false
  any approach in links(page) {
    leads(page, approach.to, row, to)
      and if rows.size == 1 {
        approach.kind is :onward and is_at_sign(page, approach.from, first)
      } else {
        approach.kind is :turn
          and approach.from.y < approach.to.y
          and reaches(page, first, rows[..rows.size - 1], approach.from)
      }
  }
}

pub spec fn is_at_sign(page: Drawing, at: Spot, sign: Sign) -> Bool {
  has_sign(page, at, sign, spot(at.x + 2 * sign_radius, at.y))
    or has_sign(page, at, sign, spot(at.x - 2 * sign_radius, at.y))
}

pub spec fn are_in_order(a: Spot, b: Spot, c: Spot, d: Spot) -> Bool {
  a.x < b.x < c.x < d.x or a.x > b.x > c.x > d.x
}

// The rest of this file shows that a route is still there when its drawing is added to another.

pub spec fn Link.placed(self, origin: Spot, heading: Heading) -> Link {
  link(@from.placed(origin, heading), @kind, @to.placed(origin, heading))
}

pub spec fn includes(whole: Drawing, piece: Drawing, origin: Spot, heading: Heading) -> Bool {
  (every each in links(piece) { links(whole).has(each.placed(origin, heading)) })
    and (every from: Spot, kind: CardKind, stop: Stop, to: Spot {
      if has_card(piece, from, kind, stop, to) {
        has_card(whole, from.placed(origin, heading), kind, stop, to.placed(origin, heading))
      }
    })
    and every from: Spot, sign: Sign, to: Spot {
      if has_sign(piece, from, sign, to) {
        has_sign(whole, from.placed(origin, heading), sign, to.placed(origin, heading))
      }
    }
}

pub proof fn path_carries_over(
  whole: Drawing,
  piece: Drawing,
  origin: Spot,
  heading: Heading,
  path: [Part],
  count: Int,
) {
  require includes(whole, piece, origin, heading)
  claim every from: Spot, to: Spot {
    if leads_through(piece, from, path, count, to) {
      leads_through(whole, from.placed(origin, heading), path, count, to.placed(origin, heading))
    }
  }

  if 0 < count <= path.size {
    path_carries_over(whole, piece, origin, heading, path, count - 1)
    part_carries_over(whole, piece, origin, heading, path[count - 1])
  }
}

proof fn part_carries_over(
  whole: Drawing,
  piece: Drawing,
  origin: Spot,
  heading: Heading,
  part: Part,
) {
  require includes(whole, piece, origin, heading)
  claim every from: Spot, to: Spot {
    if passes(piece, from, part, to) {
      passes(whole, from.placed(origin, heading), part, to.placed(origin, heading))
    }
  }

  if part is :choice(Choice { options, .. }) {
    prove every option in options {
      every from: Spot, to: Spot {
        if leads(piece, from, option, to) {
          leads(whole, from.placed(origin, heading), option, to.placed(origin, heading))
        }
      }
    } by {
      path_carries_over(whole, piece, origin, heading, option, option.size)
    }
  }
}

pub proof fn paths_join(
  drawing: Drawing,
  from: Spot,
  first: [Part],
  gap: Link,
  second: [Part],
  count: Int,
  to: Spot,
) {
  require leads(drawing, from, first, gap.from), leads_through(drawing, gap.to, second, count, to)
  require links(drawing).has(gap), gap.kind is :onward, gap.from.y == gap.to.y
  require from.x < gap.from.x < gap.to.x < to.x
  claim leads_through(drawing, from, first + second, first.size + count, to)

  ignores_rest(drawing, first, second, first.size)
  if count > 1 {
    if links(drawing).first_where(
      last => last.kind is :onward
        and are_in_order(gap.to, last.from, last.to, to)
        and leads_through(drawing, gap.to, second, count - 1, last.from)
        and passes(drawing, last.to, second[count - 1], to)
    ) is some(last) {
      paths_join(drawing, from, first, gap, second, count - 1, last.from)
    }
  }
}

proof fn ignores_rest(drawing: Drawing, path: [Part], rest: [Part], count: Int) {
  claim every from: Spot, to: Spot {
    if leads_through(drawing, from, path, count, to) {
      leads_through(drawing, from, path + rest, count, to)
    }
  }

  if count > 1 { ignores_rest(drawing, path, rest, count - 1) }
}

pub proof fn lanes_carry_over(whole: Drawing, piece: Drawing, options: [List<Part>], to: Spot) {
  require includes(whole, piece, spot(0, 0), :right)
  require every option in options { has_lane(piece, spot(0, 0), option, to) }
  claim every option in options { has_lane(whole, spot(0, 0), option, to) } by {
    path_carries_over(whole, piece, spot(0, 0), :right, option, option.size)
  }
}

pub proof fn rows_carry_over(whole: Drawing, piece: Drawing, first: Sign, rows: [List<Part>]) {
  require includes(whole, piece, spot(0, 0), :right)
  claim every to: Spot {
    if reaches(piece, first, rows, to) { reaches(whole, first, rows, to) }
  }

  if rows.last() is some(row) {
    rows_carry_over(whole, piece, first, rows[..rows.size - 1])
    path_carries_over(whole, piece, spot(0, 0), :right, row, row.size)
  }
}
