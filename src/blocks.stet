// Draws each part of a path in a box of its own. Boxes are only ever put side by side or one above
// another, with roads in the gaps, which is why no two roads cross.
import ./drawing { Card, CardKind, Drawing, Mark, Road, point, sign_radius }
import ./visit { Part, Stop, all_stops, stops_in, stops_of }

// The path comes in at (0, 0) and leaves at (width, 0). The box reaches `above` and `below` that
// line.
pub data Block { width: Int, above: Int, below: Int, drawing: Drawing }

pub spec fn stops_on(blocks: [Block]) -> List<Stop> {
  blocks.flat_map(block => block.drawing.stops())
}

// This is the shortest road between two blocks, which has room for an arrow.
pub const min_gap = 50

const step_above = 124  // The road meets every step's card this far below its top.

const loop_width = 240
const loop_inset = 10  // This keeps the width of the loop's road inside its box.
const loop_rise = 76   // The loop has spread to its full width at this height.
const loop_card_rise = 92

const lane_gap = 56   // The word "or" goes here.
const lane_lead = 23  // A lane runs level for at least this far at each end.
const lead_after_join = 120
const min_fan = 66

// Returns a block for each part of the path.
pub fn of_path(path: [Part]) -> List<Block> {
  claim stops_on(result) == stops_in(path)

  path.map(part => of_part(part))
}

fn of_part(part: Part) -> Block {
  claim result.drawing.stops() == stops_of(part)

  match part {
    :step(stop) => step_block(stop)
    :pause(stop) => break_block(stop)
    :choice(options) => choice_block(options)
  }
}

fn step_block(stop: Stop) -> Block {
  width = CardKind.step.width
  card = Card { ..Card(:step, stop), at: point(width / 2, -step_above) }
  below = card.height() - step_above
  Block { width, above: step_above, below, drawing: Drawing { cards: [card] } }
}

// The path goes straight on, and a loop above it leaves from its middle and comes back there.
fn break_block(stop: Stop) -> Block {
  here = point(loop_width / 2, 0)
  var card = Card(:pause, stop)
  above = loop_card_rise + card.height()
  card.at = point(here.x, -above)

  card_middle = card.height() / 2 - above
  half_loop = [
    point(0, 0),
    point(here.x - loop_inset, -loop_rise),
    point(here.x - loop_inset, card_middle),
    point(card.kind.width / 2, card_middle),
  ]
  roads: List<Road> = [
    Road { points: [point(0, 0), here] },
    Road { points: half_loop.map(each => each.placed(here, :right)), is_side: true },
    Road { points: half_loop.reversed().map(each => each.placed(here, :left)), is_side: true },
    Road { points: [here, point(loop_width, 0)] },
  ]

  drawing = Drawing { roads, cards: [card], marks: [Mark { at: here, kind: :break_point }] }
  Block { width: loop_width, above, below: sign_radius, drawing }
}

// Each option is a lane. Roads fan out to the lanes from a sign, and back in to where the block
// ends.
fn choice_block(options: [List<Part>]) -> Block {
  claim result.drawing.stops() == all_stops(options)

  var option_blocks = List<List<Block>>()
  for index, option in options {
    invariant option_blocks.size == index
    invariant every at in 0..index { stops_on(option_blocks[at]) == stops_in(options[at]) }

    option_blocks.push(of_path(option))
  }

  lanes_width = option_blocks.map(blocks => natural_width(blocks)).max() else panic("no options")
  lanes = option_blocks.map(blocks => spread(blocks, lanes_width))
  proof flat_map_same(lanes, lane => lane.drawing.stops(), options, option => stops_in(option))

  // The first and last lanes are as far above the path as below it.
  height = lanes.sum(lane => lane.above + lane.below + lane_gap) - lane_gap
  reach = (height - lanes[0].above - lanes[lanes.size - 1].below) / 2
  above = reach + lanes[0].above

  // A tall fan is wider too, or its roads would run together.
  fan = max(min_fan, reach / 3)
  fork = point(2 * sign_radius, 0)
  lanes_left = fork.x + fan + lane_lead

  // An inner choice's join would look like a crossing if the road bent straight after it.
  ends_in_join = options.any(option => option.last() is some(:choice(_)))
  lead_out = if ends_in_join { lead_after_join } else { lane_lead }
  join = point(lanes_left + lanes_width + lead_out + fan, 0)

  var drawing = Drawing { marks: [Mark { at: point(sign_radius, 0), kind: :sign(:choose) }] }
  var top = -above
  for index, lane in lanes {
    invariant drawing.stops() == stops_on(lanes[..index])

    if index > 0 {
      at = point(lanes_left + lanes_width / 2, top - lane_gap / 2)
      drawing.marks.push(Mark { at, kind: :between_options })
    }

    y = top + lane.above
    left = lanes_left + (lanes_width - lane.width) / 2
    drawing.roads.push(Road { points: [fork, point(fork.x + fan, y), point(left, y)] })
    drawing.add(lane.drawing, point(left, y))
    drawing.roads.push(Road { points: [point(left + lane.width, y), point(join.x - fan, y), join] })
    top = y + lane.below + lane_gap
  }

  Block { width: join.x, above, below: height - above, drawing }
}

fn natural_width(blocks: [Block]) -> Int { blocks.sum(block => block.width + min_gap) - min_gap }

// Joins blocks into one. The room that's to spare is shared out between them and at both ends, so
// the result is meant to be centered in `room`.
pub fn spread(blocks: [Block], room: Int) -> Block {
  require natural_width(blocks) <= room
  claim result.drawing.stops() == stops_on(blocks)

  gap = min_gap + (room - natural_width(blocks)) / (blocks.size + 1)
  var joined = Block { width: 0, above: 0, below: 0, drawing: Drawing {} }
  for index, block in blocks {
    if index > 0 {
      joined.drawing.roads.push(Road {
        points: [point(joined.width, 0), point(joined.width + gap, 0)],
      })

      joined.width += gap
    }

    joined.drawing.add(block.drawing, point(joined.width, 0))
    joined.width += block.width
    joined.above = max(joined.above, block.above)
    joined.below = max(joined.below, block.below)
  }

  joined
}
