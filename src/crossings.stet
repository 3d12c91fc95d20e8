// The terms for claims that a drawing's roads don't cross each other or its cards. They're about
// the middle of a road, before its corners are rounded. None of this is built.
import ./drawing { Card, Drawing, Heading, Road, Spot, spot }

// A straight piece of a road. `begins` and `ends` say whether it's the road's first and its last.
pub spec data Stretch { from: Spot, to: Spot, begins: Bool, ends: Bool }

pub spec data Area { left: Int, top: Int, right: Int, bottom: Int }

// This is where a drawing's roads and cards are.
pub spec data Chart { stretches: List<Stretch>, cards: List<Area> }

pub spec fn chart(drawing: Drawing) -> Chart {
  Chart {
    stretches: drawing.roads.flat_map(road => stretches_of(road)),
    cards: drawing.cards.map(card => area_of(card)),
  }
}

pub spec fn stretches_of(road: Road) -> List<Stretch> {
  last = road.points.size - 1
  range_list(0, last).map(at => Stretch {
    from: road.points[at].spot(),
    to: road.points[at + 1].spot(),
    begins: at == 0,
    ends: at + 1 == last,
  })
}

pub spec fn area_of(card: Card) -> Area {
  half = card.kind.width / 2
  Area {
    left: card.at.x - half,
    top: card.at.y,
    right: card.at.x + half,
    bottom: card.at.y + card.height(),
  }
}

// Says that roads only touch each other, or a card's side, where they end, and no cards overlap.
pub spec fn Chart.is_untangled(self) -> Bool {
  (every j in 0..@stretches.size {
    every i in 0..j { are_clear(@stretches[i], @stretches[j]) }
  })
    and (every stretch in @stretches {
      every card in @cards { stretch.avoids(card) }
    })
    and every j in 0..@cards.size {
      every i in 0..j { @cards[i].avoids(@cards[j]) }
    }
}

// Two stretches may only share an end: where both of their roads end, or at the bend between them.
pub spec fn are_clear(a: Stretch, b: Stretch) -> Bool {
  only_ends_may_touch(a, b)
    and (a.from != b.from or (a.begins and b.begins))
    and (a.to != b.to or (a.ends and b.ends))
    and (a.to != b.from or a.ends == b.begins)
    and (a.from != b.to or a.begins == b.ends)
}

spec fn only_ends_may_touch(a: Stretch, b: Stretch) -> Bool {
  a.is_above(b)
    or b.is_above(a)
    or a.is_left_of(b)
    or b.is_left_of(a)
    or (a.from == b.from and diverge(a.from, a.to, b.to))
    or (a.from == b.to and diverge(a.from, a.to, b.from))
    or (a.to == b.from and diverge(a.to, a.from, b.to))
    or (a.to == b.to and diverge(a.to, a.from, b.from))
}

pub spec fn Stretch.is_upright(self) -> Bool { @from.x == @to.x }
pub spec fn Stretch.bottom(self) -> Int { max(@from.y, @to.y) }
pub spec fn Stretch.top(self) -> Int { min(@from.y, @to.y) }

spec fn Stretch.is_above(self, other: Stretch) -> Bool { @bottom() < other.top() }

spec fn Stretch.is_left_of(self, other: Stretch) -> Bool {
  gap = min(other.from.x, other.to.x) - max(@from.x, @to.x)
  gap > 0 or (gap == 0 and not @is_upright() and not other.is_upright())
}

// Says whether `a` and `b` plainly lie in different directions from `here`.
spec fn diverge(here: Spot, a: Spot, b: Spot) -> Bool {
  (a.x - here.x).sign() != (b.x - here.x).sign()
    or (a.y - here.y).sign() != (b.y - here.y).sign()
    or (a.x == b.x and a.x != here.x and a.y != b.y)
}

// A road may end on the upright line at `x`, but may not bend there or run along it.
pub spec fn Stretch.keeps_left_of(self, x: Int) -> Bool {
  (@from.x < x or (@from.x == x and @begins and @to.x < x))
    and (@to.x < x or (@to.x == x and @ends and @from.x < x))
}

pub spec fn Stretch.keeps_right_of(self, x: Int) -> Bool {
  (@from.x > x or (@from.x == x and @begins and @to.x > x))
    and (@to.x > x or (@to.x == x and @ends and @from.x > x))
}

pub spec fn Stretch.avoids(self, area: Area) -> Bool {
  @bottom() < area.top
    or @top() > area.bottom
    or @keeps_left_of(area.left)
    or @keeps_right_of(area.right)
}

pub spec fn Area.avoids(self, other: Area) -> Bool {
  @bottom < other.top or @top > other.bottom or @right <= other.left or @left >= other.right
}

pub spec fn Stretch.is_within(self, area: Area) -> Bool {
  area.top <= @top()
    and @bottom() <= area.bottom
    and @keeps_right_of(area.left)
    and @keeps_left_of(area.right)
}

pub spec fn Area.is_within(self, other: Area) -> Bool {
  other.top <= @top and @bottom <= other.bottom and other.left <= @left and @right <= other.right
}

pub spec fn Chart.avoids(self, area: Area) -> Bool {
  (every stretch in @stretches { stretch.avoids(area) })
    and every card in @cards { card.avoids(area) }
}

pub spec fn Chart.is_within(self, area: Area) -> Bool {
  (every stretch in @stretches { stretch.is_within(area) })
    and every card in @cards { card.is_within(area) }
}

// The rest of this file shows that drawings can be moved and put together without a tangle.

pub spec fn Stretch.placed(self, origin: Spot, heading: Heading) -> Stretch {
  Stretch { ..self, from: @from.placed(origin, heading), to: @to.placed(origin, heading) }
}

pub spec fn Area.placed(self, origin: Spot, heading: Heading) -> Area {
  (left, right) = if heading is :right { (@left, @right) } else { (-@right, -@left) }
  Area {
    left: origin.x + left,
    top: origin.y + @top,
    right: origin.x + right,
    bottom: origin.y + @bottom,
  }
}

pub spec fn Chart.placed(self, origin: Spot, heading: Heading) -> Chart {
  Chart {
    stretches: @stretches.map(stretch => stretch.placed(origin, heading)),
    cards: @cards.map(card => card.placed(origin, heading)),
  }
}

pub spec fn Chart.plus(self, other: Chart) -> Chart {
  Chart { stretches: @stretches + other.stretches, cards: @cards + other.cards }
}

// These are the stretches of a road that has no bend, one or two.
pub spec fn straight(from: Spot, to: Spot) -> List<Stretch> {
  [Stretch { from, to, begins: true, ends: true }]
}

pub spec fn bent(from: Spot, bend: Spot, to: Spot) -> List<Stretch> {
  [
    Stretch { from, to: bend, begins: true, ends: false },
    Stretch { from: bend, to, begins: false, ends: true },
  ]
}

pub spec fn bent_twice(from: Spot, first: Spot, second: Spot, to: Spot) -> List<Stretch> {
  [
    Stretch { from, to: first, begins: true, ends: false },
    Stretch { from: first, to: second, begins: false, ends: false },
    Stretch { from: second, to, begins: false, ends: true },
  ]
}

pub spec fn road_chart(stretches: [Stretch]) -> Chart { Chart { stretches, cards: [] } }

pub spec fn are_apart(first: Chart, second: Chart) -> Bool {
  (every a in first.stretches {
    every b in second.stretches { are_clear(a, b) }
  })
    and (every a in first.stretches {
      every b in second.cards { a.avoids(b) }
    })
    and (every a in first.cards {
      every b in second.stretches { b.avoids(a) }
    })
    and every a in first.cards {
      every b in second.cards { a.avoids(b) }
    }
}

pub proof fn moves_untangled(piece: Chart, area: Area, origin: Spot, heading: Heading) {
  require piece.is_untangled(), piece.is_within(area)
  claim piece.placed(origin, heading).is_untangled()
  claim piece.placed(origin, heading).is_within(area.placed(origin, heading))
}

pub proof fn join_untangled(first: Chart, second: Chart) {
  require first.is_untangled(), second.is_untangled(), are_apart(first, second)
  claim first.plus(second).is_untangled()
}

// Anything may go in an area that's empty.
pub proof fn fills_untangled(first: Chart, second: Chart, area: Area) {
  require first.is_untangled(), first.avoids(area), second.is_untangled(), second.is_within(area)
  claim first.plus(second).is_untangled()
}

pub proof fn two_bends(road: Road) {
  spec points = road.points

  require points.size == 4

  claim stretches_of(road)
    == bent_twice(points[0].spot(), points[1].spot(), points[2].spot(), points[3].spot())
}

// This is the point that's `part` out of `whole` of the way along, scaled up by `whole`.
spec fn Stretch.point_at(self, part: Int, whole: Int) -> Spot {
  spot(between(@from.x, @to.x, part, whole), between(@from.y, @to.y, part, whole))
}

spec fn between(from: Int, to: Int, part: Int, whole: Int) -> Int {
  from * whole + (to - from) * part
}

// `are_clear` goes by cases, so this checks it against the plain meaning of the words: a point that
// lies on both stretches is an end of each.
pub proof fn clear_stretches_never_cross(
  a: Stretch,
  b: Stretch,
  along_a: Int,
  along_b: Int,
  whole: Int,
) {
  spec met = a.point_at(along_a, whole)

  require are_clear(a, b), whole > 0, 0 <= along_a <= whole, 0 <= along_b <= whole
  require met == b.point_at(along_b, whole)

  claim met == a.point_at(0, whole) or met == a.point_at(whole, whole)
  claim met == b.point_at(0, whole) or met == b.point_at(whole, whole)

  (rest_a, rest_b) = (whole - along_a, whole - along_b)
  if a.is_above(b) or a.is_left_of(b) {
    side_by_side(a, b, along_a, along_b, whole)
  } else if b.is_above(a) or b.is_left_of(a) {
    side_by_side(b, a, along_b, along_a, whole)
  } else if a.from == b.from and diverge(a.from, a.to, b.to) {
    part_ways(a.from, a.to, b.to, along_a, along_b)
  } else if a.from == b.to and diverge(a.from, a.to, b.from) {
    part_ways(a.from, a.to, b.from, along_a, rest_b)
  } else if a.to == b.from and diverge(a.to, a.from, b.to) {
    part_ways(a.to, a.from, b.to, rest_a, along_b)
  } else {
    part_ways(a.to, a.from, b.from, rest_a, rest_b)
  }
}

proof fn side_by_side(a: Stretch, b: Stretch, along_a: Int, along_b: Int, whole: Int) {
  require a.is_above(b) or a.is_left_of(b), whole > 0, 0 <= along_a <= whole, 0 <= along_b <= whole
  require a.point_at(along_a, whole) == b.point_at(along_b, whole)
  claim (along_a == 0 or along_a == whole) and (along_b == 0 or along_b == whole)

  lies_between(a.from.x, a.to.x, along_a, whole)
  lies_between(a.from.y, a.to.y, along_a, whole)
  lies_between(b.from.x, b.to.x, along_b, whole)
  lies_between(b.from.y, b.to.y, along_b, whole)
}

proof fn part_ways(here: Spot, a: Spot, b: Spot, along_a: Int, along_b: Int) {
  spec across = (a.x - here.x) * along_a
  spec down = (a.y - here.y) * along_a

  require diverge(here, a, b), along_a >= 0, along_b >= 0
  require across == (b.x - here.x) * along_b, down == (b.y - here.y) * along_b

  claim across == 0 and down == 0

  prove if a.x == b.x and a.x != here.x { along_a == along_b }
}

proof fn lies_between(from: Int, to: Int, part: Int, whole: Int) {
  spec at = between(from, to, part, whole)

  require 0 <= part <= whole

  claim min(from * whole, to * whole) <= at <= max(from * whole, to * whole)
  claim if from != to and 0 < part < whole { at != from * whole and at != to * whole }
}
