// The lemmas behind the claims in pages.stet.
part of pages

proof fn sheets_keep_path(sheets: [List<Block>]) {
  spec rows = sheets.flat_map(sheet => sheet)
  spec paths = sheets.map(sheet => paths_of(sheet)).flat_map(sheet => sheet)
  claim paths == paths_of(rows)

  if sheets.last() is some(last) {
    earlier = sheets[..sheets.size - 1]
    sheets_keep_path(earlier)
  }
}

proof fn rows_keep_stops(folded: [List<Block>], rows: [Block]) {
  require rows.size == folded.size
  require every at in 0..rows.size { rows[at].drawing.stops() == stops_on(folded[at]) }
  require every at in 0..rows.size { rows[at].path == path_of(folded[at]) }
  claim stops_on(rows) == stops_on(folded.flat_map(row => row))
  claim path_of(rows) == path_of(folded.flat_map(row => row))

  if rows.size > 0 {
    last = rows.size - 1
    rows_keep_stops(folded[..last], rows[..last])
  }
}

// This is the end of the path that's drawn so far. `floor` is the bottom of its row.
spec data Tip { at: Spot, heading: Heading, floor: Int }

spec fn tip_after(row: Block, entry: Spot, heading: Heading) -> Tip {
  Tip { at: spot(row.width, 0).placed(entry, heading), heading, floor: entry.y + row.below }
}

// Says that nothing is drawn in the rest of the row, or anywhere below it.
spec fn Tip.is_clear(self, drawn: Chart) -> Bool {
  (every stretch in drawn.stretches {
    stretch.bottom() <= @floor and (stretch.bottom() < @at.y or is_behind(stretch, @at, @heading))
  })
    and every card in drawn.cards {
      is_passed = if @heading is :right { card.right <= @at.x } else { card.left >= @at.x }
      card.bottom <= @floor and (card.bottom < @at.y or is_passed)
    }
}

spec fn is_behind(stretch: Stretch, at: Spot, heading: Heading) -> Bool {
  if heading is :right { stretch.keeps_left_of(at.x) } else { stretch.keeps_right_of(at.x) }
}

// A row may go at `entry` if all that's there is above it, or behind it.
proof fn row_is_clear(before: Chart, row: Block, entry: Spot, heading: Heading) {
  spec after = before.plus(chart(row.drawing).placed(entry, heading))

  require before.is_untangled()
  require every card in before.cards { card.bottom < entry.y - row.above }
  require every stretch in before.stretches {
    stretch.bottom() < entry.y - row.above
      or (is_behind(stretch, entry, heading) and stretch.bottom() <= entry.y)
  }

  claim after.is_untangled()
  claim tip_after(row, entry, heading).is_clear(after)

  own = box(row.width, row.above, row.below)
  crossings.moves_untangled(chart(row.drawing), own, entry, heading)
}

// A turn goes out to `x`, down past all that's there, and back to the next row.
proof fn turn_is_clear(before: Chart, tip: Tip, x: Int, entry: Spot) {
  spec turn = road_chart(crossings.bent_twice(tip.at, spot(x, tip.at.y), spot(x, entry.y), entry))

  require before.is_untangled(), tip.is_clear(before), tip.at.y <= tip.floor < entry.y
  require if tip.heading is :right {
    x > max(tip.at.x, entry.x)
  } else {
    x < min(tip.at.x, entry.x)
  }

  claim before.plus(turn).is_untangled()
}

proof fn way_out_is_clear(before: Chart, tip: Tip, end: Spot) {
  spec road = road_chart(crossings.straight(tip.at, end))

  require before.is_untangled(), tip.is_clear(before), end.y == tip.at.y
  require if tip.heading is :right { end.x > tip.at.x } else { end.x < tip.at.x }

  claim before.plus(road).is_untangled()
}

// The row at index `at` is added to a page that reaches the end of those before it.
proof fn row_is_reached(
  after: Drawing,
  before: Drawing,
  first: Sign,
  rows: [Block],
  at: Int,
  approach: Link,
  heading: Heading,
) {
  require 0 <= at < rows.size, links(after).has(approach)
  require includes(after, before, spot(0, 0), :right),
    includes(after, rows[at].drawing, approach.to, heading)
  require if at == 0 {
    approach.kind is :onward and is_at_sign(before, approach.from, first)
  } else {
    approach.kind is :turn
      and approach.from.y < approach.to.y
      and reaches(before, first, paths_of(rows[..at]), approach.from)
  }

  claim reaches(
    after,
    first,
    paths_of(rows[..at + 1]),
    tip_after(rows[at], approach.to, heading).at,
  )

  row = rows[at]
  routes.rows_carry_over(after, before, first, paths_of(rows[..at]))
  routes.path_carries_over(after, row.drawing, approach.to, heading, row.path, row.path.size)
}
