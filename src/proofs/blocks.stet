// The lemmas behind the claims in blocks.stet.
part of blocks

proof fn gaps_fit(blocks: [Block], room: Int, gap: Int) {
  spec spare = room - (blocks.sum(block => block.width + min_gap) - min_gap)

  require blocks.size > 0, spare >= 0, gap == min_gap + spare / (blocks.size + 1)

  claim gap >= min_gap and blocks.sum(block => block.width + gap) - gap <= room
}

proof fn lanes_stack(lanes: [Block]) {
  require lanes.size > 0
  claim lanes.sum(lane => lane.above + lane.below + lane_gap) - lane_gap
    >= lanes[0].above + lanes[lanes.size - 1].below

  if lanes.size > 1 { lanes_stack(lanes[..lanes.size - 1]) }
}

proof fn lane_fits(lanes: [Block], at: Int) {
  require 0 <= at < lanes.size

  spec before = lanes[..at].sum(lane => lane.above + lane.below + lane_gap)
  claim before >= 0
  claim before + lanes[at].above + lanes[at].below + lane_gap
    <= lanes.sum(lane => lane.above + lane.below + lane_gap)
}

// A block at `at` is added to a drawing that leads through `done` as far as `exit`.
proof fn route_goes_on(
  after: Drawing,
  before: Drawing,
  done: [Part],
  exit: Int,
  at: Int,
  block: Block,
) {
  spec gap = link(spot(exit, 0), :onward, spot(at, 0))

  require includes(after, before, spot(0, 0), :right),
    includes(after, block.drawing, spot(at, 0), :right)
  require if at == 0 {
    done.is_empty()
  } else {
    0 < exit < at and leads(before, spot(0, 0), done, gap.from) and links(after).has(gap)
  }

  claim leads(after, spot(0, 0), done + block.path, spot(at + block.width, 0))

  count = block.path.size
  path_carries_over(after, block.drawing, gap.to, :right, block.path, count)
  if at > 0 {
    path_carries_over(after, before, spot(0, 0), :right, done, done.size)
    routes.paths_join(after, spot(0, 0), done, gap, block.path, count, spot(at + block.width, 0))
  }
}

// The road to a block, and then the block, each go to the right of all that's there.
proof fn row_grows(after: Chart, before: Chart, so_far: Area, at: Int, block: Block) {
  spec gap = road_chart(crossings.straight(spot(so_far.right, 0), spot(at, 0)))
  spec with_gap = if at == 0 { before } else { before.plus(gap) }

  require before.is_untangled(), before.is_within(so_far)
  require so_far.left == 0,
    so_far.top <= 0 <= so_far.bottom,
    0 <= so_far.right < at or so_far.right == at == 0
  require after == with_gap.plus(chart(block.drawing).placed(spot(at, 0), :right))

  claim after.is_untangled()
  claim after.is_within(
    box(at + block.width, max(-so_far.top, block.above), max(so_far.bottom, block.below))
  )

  own = box(block.width, block.above, block.below)
  crossings.moves_untangled(chart(block.drawing), own, spot(at, 0), :right)
}

spec fn Fans.road_out(self, to: Spot) -> Chart {
  road_chart(crossings.bent(@fork.spot(), spot(@fork.x + @width, to.y), to))
}

spec fn Fans.road_back(self, from: Spot) -> Chart {
  road_chart(crossings.bent(from, spot(@join.x - @width, from.y), @join.spot()))
}

spec fn Fans.lane_chart(self, lane: Block, at: Spot) -> Chart {
  @road_out(at)
    .plus(chart(lane.drawing).placed(at, :right))
    .plus(@road_back(spot(at.x + lane.width, at.y)))
}

// Says whether there's room for a lane from `top` down. Only the slopes of the fans may reach
// there.
spec fn Fans.has_room(self, drawn: Chart, top: Int) -> Bool {
  (every stretch in drawn.stretches { @leaves_room(stretch, top) }) and every card in drawn.cards {
    card.bottom < top and @fork.x + @width < card.left and card.right < @join.x - @width
  }
}

spec fn Fans.leaves_room(self, stretch: Stretch, top: Int) -> Bool {
  Stretch { from, to, begins, ends } = stretch
  (left, right) = (@fork.x + @width, @join.x - @width)
  (from == @fork.spot() and begins and to.x == left and to.y < top)
    or (to == @join.spot() and ends and from.x == right and from.y < top)
    or (stretch.bottom() < top
      and left <= min(from.x, to.x)
      and max(from.x, to.x) <= right
      and (left < from.x < right or not stretch.is_upright()))
}

proof fn lane_joins(after: Chart, before: Chart, fans: Fans, lane: Block, at: Spot, whole: Area) {
  require fans.width > 0,
    fans.fork.x + fans.width < at.x,
    at.x + lane.width < fans.join.x - fans.width
  require whole.left < fans.fork.x, fans.join.x == whole.right, fans.fork.y == 0, fans.join.y == 0
  require whole.top <= 0 <= whole.bottom,
    whole.top <= at.y - lane.above,
    at.y + lane.below <= whole.bottom
  require before.is_untangled(), before.is_within(whole), fans.has_room(before, at.y - lane.above)
  require after == before.plus(fans.lane_chart(lane, at))
  claim after.is_untangled()
  claim after.is_within(whole)
  claim fans.has_room(after, at.y + lane.below + lane_gap)

  own = box(lane.width, lane.above, lane.below)
  middle = chart(lane.drawing).placed(at, :right)
  (out, back) = (fans.road_out(at), fans.road_back(spot(at.x + lane.width, at.y)))
  crossings.moves_untangled(chart(lane.drawing), own, at, :right)
  crossings.fills_untangled(out, middle, own.placed(at, :right))
  prove crossings.are_apart(out, back)
  prove crossings.are_apart(middle, back)
  crossings.join_untangled(out.plus(middle), back)

  prove crossings.are_apart(before, out)
  prove crossings.are_apart(before, middle)
  prove crossings.are_apart(before, back)
  crossings.join_untangled(before, fans.lane_chart(lane, at))
}
