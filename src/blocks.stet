// Draws each part of a path in a box of its own. Boxes are only ever put side by side or one above
// another, with roads in the gaps, which is why no two roads cross.
part proofs/blocks

import ./crossings { Area, Chart, Stretch, chart, road_chart, stretches_of, two_bends }
import ./drawing {
  Card, CardKind, Drawing, Mark, Point, Road, Spot, bent, point, sign_radius, spot, straight,
}
import ./routes { includes, is_lane, is_loop, leads, link, links, path_carries_over }
import ./visit { Choice, Part, Stop, all_stops, stops_in, stops_of }

// The path comes in at (0, 0) and leaves at (width, 0). The box reaches `above` and `below` that
// line. `path` is the part of the visit that it shows.
pub type Block {
  pub readonly width: Int,
  pub readonly above: Int,
  pub readonly below: Int,
  pub readonly drawing: Drawing,
  pub readonly path: ProofOnly<List<Part>>,
}
  // Its roads lead from one side to the other, through every part of its path.
  claim @width > 0 and @above >= 0 and @below >= 0
  claim leads(@drawing, spot(0, 0), @path, spot(@width, 0))
  // They cross nothing, and all of its roads and cards are in its box.
  claim chart(@drawing).is_untangled() and chart(@drawing).is_within(box(@width, @above, @below))

pub spec fn box(width: Int, above: Int, below: Int) -> Area {
  Area { left: 0, top: -above, right: width, bottom: below }
}

pub spec fn path_of(blocks: [Block]) -> List<Part> { blocks.flat_map(block => block.path) }

pub spec fn stops_on(blocks: [Block]) -> List<Stop> {
  blocks.flat_map(block => block.drawing.stops())
}

// This is the shortest road between two blocks, which has room for an arrow.
pub const min_gap = 50

const step_above = 124  // The road meets every step's card this far below its top.

const loop_width = 240
const loop_inset = 10  // This keeps the width of the loop's road inside its box.
const loop_rise = 76   // The loop has spread to its full width at this height.
const loop_card_rise = 92

const lane_gap = 56   // The word "or" goes here.
const lane_lead = 23  // A lane runs level for at least this far at each end.
const lead_after_join = 120
const min_fan = 66

// Returns a block for each part of the path.
pub fn of_path(path: [Part]) -> List<Block> {
  claim stops_on(result) == stops_in(path)
  claim path_of(result) == path

  path.map(part => of_part(part))
}

fn of_part(part: Part) -> Block {
  claim result.drawing.stops() == stops_of(part)
  claim result.path == [part]

  match part {
    :step(stop) => step_block(stop)
    :pause(stop) => break_block(stop)
    :choice(choice) => choice_block(choice)
  }
}

fn step_block(stop: Stop) -> Block {
  width = CardKind.step.width
  card = Card { ..Card(:step, stop), at: point(width / 2, -step_above) }
  below = card.height() - step_above
  Block {
    width,
    above: step_above,
    below,
    drawing: Drawing { cards: [card] },
    path: proof_only([:step(stop)]),
  }
}

// The path goes straight on, and a loop above it leaves from its middle and comes back there.
fn break_block(stop: Stop) -> Block {
  claim result.path == [:pause(stop)] and result.drawing.stops() == [stop]

  here = point(loop_width / 2, 0)
  var card = Card(:pause, stop)
  above = loop_card_rise + card.height()
  card.at = point(here.x, -above)

  card_middle = card.height() / 2 - above
  half_loop = [
    point(0, 0),
    point(here.x - loop_inset, -loop_rise),
    point(here.x - loop_inset, card_middle),
    point(card.kind.width / 2, card_middle),
  ]
  roads: List<Road> = [
    straight(point(0, 0), here),
    Road { points: half_loop.map(each => each.placed(here, :right)), is_side: true },
    Road { points: half_loop.reversed().map(each => each.placed(here, :left)), is_side: true },
    straight(here, point(loop_width, 0)),
  ]

  drawing = Drawing { roads, cards: [card], marks: [Mark { at: here, kind: :break_point }] }
  proof {
    prove every road in drawing.roads[1..3] { road.points.size == 4 }
    two_bends(drawing.roads[1])
    two_bends(drawing.roads[2])
    prove chart(drawing).stretches
      == stretches_of(drawing.roads[0])
        + stretches_of(drawing.roads[1])
        + stretches_of(drawing.roads[2])
        + stretches_of(drawing.roads[3])
  }

  prove is_loop(
    drawing,
    spot(0, 0),
    links(drawing)[1],
    stop,
    links(drawing)[2],
    spot(loop_width, 0),
  )
  Block { width: loop_width, above, below: sign_radius, drawing, path: proof_only([:pause(stop)]) }
}

// Each option is a lane. Roads fan out to the lanes from a sign, and back in to where the block
// ends.
fn choice_block(choice: Choice) -> Block {
  claim result.drawing.stops() == all_stops(choice.options)
  claim result.path == [:choice(choice)]

  options = choice.options
  var option_blocks = List<List<Block>>()
  for index, option in options {
    invariant option_blocks.size == index
    invariant every at in 0..index { stops_on(option_blocks[at]) == stops_in(options[at]) }
    invariant every at in 0..index { path_of(option_blocks[at]) == options[at] }

    option_blocks.push(of_path(option))
  }

  lanes_width = option_blocks.map(blocks => natural_width(blocks)).max() else panic("no options")
  lanes = option_blocks.map(blocks => spread(blocks, lanes_width))
  proof flat_map_same(lanes, lane => lane.drawing.stops(), options, option => stops_in(option))

  // The first and last lanes are as far above the path as below it.
  height = lanes.sum(lane => lane.above + lane.below + lane_gap) - lane_gap
  proof lanes_stack(lanes)
  reach = (height - lanes[0].above - lanes[lanes.size - 1].below) / 2
  above = reach + lanes[0].above

  // A tall fan is wider too, or its roads would run together.
  fan = max(min_fan, reach / 3)
  fork = point(2 * sign_radius, 0)
  lanes_left = fork.x + fan + lane_lead

  // An inner choice's join would look like a crossing if the road bent straight after it.
  ends_in_join = options.any(option => option.last() is some(:choice(_)))
  lead_out = if ends_in_join { lead_after_join } else { lane_lead }
  join = point(lanes_left + lanes_width + lead_out + fan, 0)

  var drawing = Drawing { marks: [Mark { at: point(sign_radius, 0), kind: :sign(:choose) }] }
  var top = -above
  fans = Fans { fork, join, width: fan }
  spec whole = box(join.x, above, height - above)
  for index, lane in lanes {
    invariant drawing.stops() == stops_on(lanes[..index])
    invariant routes.has_sign(drawing, spot(0, 0), :choose, fork.spot())
    invariant every option in options[..index] {
      routes.has_lane(drawing, spot(0, 0), option, join.spot())
    }

    invariant top == lanes[..index].sum(done => done.above + done.below + lane_gap) - above
    invariant chart(drawing).is_untangled() and chart(drawing).is_within(whole)
    invariant fans.has_room(chart(drawing), top)

    spec before = drawing
    prove -above <= top and top + lane.above + lane.below <= height - above by {
      lane_fits(lanes, index)
    }

    if index > 0 {
      at = point(lanes_left + lanes_width / 2, top - lane_gap / 2)
      drawing.marks.push(Mark { at, kind: :between_options })
    }

    y = top + lane.above
    left = lanes_left + (lanes_width - lane.width) / 2
    add_lane(edit drawing, fans, lane, point(left, y))
    proof routes.lanes_carry_over(drawing, before, options[..index], join.spot())
    proof lane_joins(chart(drawing), chart(before), fans, lane, spot(left, y), whole)
    top = y + lane.below + lane_gap
  }

  Block {
    width: join.x,
    above,
    below: height - above,
    drawing,
    path: proof_only([:choice(choice)]),
  }
}

// A choice's roads take `width` to spread out from `fork`, and as much to come back in to `join`.
type Fans { fork: Point, join: Point, width: Int }

// Adds a lane that begins at `at`, with the roads that lead to it and from it.
fn add_lane(edit drawing: Drawing, fans: Fans, lane: Block, at: Point) {
  proved require routes.has_sign(drawing, spot(0, 0), :choose, fans.fork.spot())
  proved require fans.width > 0 and fans.fork.x > 0
  proved require fans.fork.x + fans.width < at.x and at.x + lane.width < fans.join.x - fans.width
  claim drawing.stops() == (old drawing).stops() + lane.drawing.stops()
  claim includes(drawing, old drawing, spot(0, 0), :right)
  claim routes.has_lane(drawing, spot(0, 0), lane.path, fans.join.spot())
  claim chart(drawing) == chart(old drawing).plus(fans.lane_chart(lane, at.spot()))

  Fans { fork, join, width } = fans
  exit = point(at.x + lane.width, at.y)
  drawing.add_road(bent(fork, point(fork.x + width, at.y), at))
  drawing.add(lane.drawing, at)
  drawing.add_road(bent(exit, point(join.x - width, at.y), join))

  proof {
    out = link(fork.spot(), :onward, at.spot())
    back = link(exit.spot(), :onward, join.spot())
    prove links(drawing).has(out) and links(drawing).has(back)
    prove is_lane(drawing, spot(0, 0), out, back, join.spot())
    path_carries_over(drawing, lane.drawing, at.spot(), :right, lane.path, lane.path.size)
    prove leads(drawing, at.spot(), lane.path, exit.spot())
  }
}

fn natural_width(blocks: [Block]) -> Int { blocks.sum(block => block.width + min_gap) - min_gap }

// Joins blocks into one. The room that's to spare is shared out between them and at both ends, so
// the result is meant to be centered in `room`.
pub fn spread(blocks: [Block], room: Int) -> Block {
  require not blocks.is_empty(), natural_width(blocks) <= room
  claim result.drawing.stops() == stops_on(blocks)
  claim result.path == path_of(blocks) and result.width <= room

  gap = min_gap + (room - natural_width(blocks)) / (blocks.size + 1)
  proof gaps_fit(blocks, room, gap)

  var drawing = Drawing {}, width = 0, above = 0, below = 0
  for index, block in blocks {
    invariant drawing.stops() == stops_on(blocks[..index])
    invariant width == max(blocks[..index].sum(done => done.width + gap) - gap, 0)
    invariant chart(drawing).is_untangled() and chart(drawing).is_within(box(width, above, below))
    invariant index == 0
      or (width > 0 and leads(drawing, spot(0, 0), path_of(blocks[..index]), spot(width, 0)))

    spec before = drawing
    spec so_far = box(width, above, below)
    if index > 0 {
      drawing.add_road(straight(point(width, 0), point(width + gap, 0)))
      width += gap
    }

    drawing.add(block.drawing, point(width, 0))
    proof route_goes_on(drawing, before, path_of(blocks[..index]), so_far.right, width, block)
    proof row_grows(chart(drawing), chart(before), so_far, width, block)

    width += block.width
    above = max(above, block.above)
    below = max(below, block.below)
  }

  Block { width, above, below, drawing, path: proof_only(path_of(blocks)) }
}
