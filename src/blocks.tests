import ./reading

fn blocks_of(text: Str) -> List<Block> { of_path(reading.parse(text).path) }

const long_words = "I can hold the comb while we count to twenty, and then we will stop and look"

test "a card grows downward to hold its words" {
  [short, long] =
    blocks_of("step comb: Comb\nstep hold, picture comb: {long_words}") else panic("two")
  expect long.above == short.above and long.width == short.width
  expect long.below > short.below
}

test "a break's loop begins and ends at one point of the path" {
  roads = blocks_of("break drink: A drink")[0].drawing.roads
  [onto, out, back, onward] = roads else panic("a break has four roads")
  expect out.is_side and back.is_side
  expect [onto.points.last(), out.points.first(), back.points.last()].all(
    each => each == onward.points[0]
  )
}

test "every option leaves from the sign and ends where the block does" {
  block = blocks_of("choice\nstep toy: a\nor\nstep book: b\nstep ball: c\nor\nstep no: d\nend")[0]
  expect block.drawing.roads.count(road => road.points[0] == point(2 * sign_radius, 0)) == 3
  expect block.drawing.roads.count(road => road.points.last() == point(block.width, 0)) == 3
  expect block.drawing.marks.count(mark => mark.kind is :between_options) == 2
}

test "a block holds all that's drawn in it" {
  block = blocks_of("""
    choice
      break drink: {long_words}
      step toy: a
    or
      choice
        step book: b
      or
        step ball: {long_words}
      end
    end
    """)[0]

  for road in block.drawing.roads {
    expect road.points.all(at => 0 <= at.x <= block.width and -block.above <= at.y <= block.below)
  }

  for card in block.drawing.cards {
    expect card.kind.width / 2 <= card.at.x <= block.width - card.kind.width / 2
    expect -block.above <= card.at.y <= block.below - card.height()
  }
}

test "spare room is shared out evenly" {
  row = spread(blocks_of("step toy: a\nstep book: b"), 710)
  expect row.drawing.roads == [Road { points: [point(180, 0), point(330, 0)] }]
  expect row.width == 510
}
