// Folds a path into rows that wind down the page, and the rows into pages.
import ./blocks { Block, min_gap, stops_on }
import ./drawing { CardKind, Drawing, Heading, Mark, Point, Road, Sign, point, sign_radius }
import ./folding { fold }
import ./lettering
import ./visit { Part, stops_in }

// The sizes are in tenths of a millimeter.
pub table Paper | width: Int | height: Int {
  a3            | 2970       | 4200
  a4            | 2100       | 2970
  letter        | 2159       | 2794
  tabloid       | 2794       | 4318
}

// This is how many steps fit in a row. With more, a card would be too small to print.
pub type Across = Int where 1 <= it <= 100

// Every page has the same size and title. `percent` is under 100 if something was too large for a
// page, so that everything had to shrink.
pub data Booklet {
  paper: Paper,
  width: Int,
  height: Int,
  percent: Int,
  title: List<Text>,
  pages: List<Drawing>,
}

pub const title_size = 48
pub const title_line_height = 58
pub const title_top = 50
pub const footer_height = 90

const side_margin = 170  // The turns and the signs go here.
const row_slack = 100    // A break is wider than a step, and this lets one take its place.
const turn_depth = 110
const min_row_gap = 56
const max_row_gap = 130

pub fn lay_out(title: Str, path: [Part], paper: Paper, across: Across) -> Booklet {
  require not path.is_empty()

  // The pages have one card for each step and break, in order, and no other cards.
  claim result.pages.flat_map(page => page.stops()) == stops_in(path)

  parts = blocks.of_path(path)

  usual_width = across * (CardKind.step.width + min_gap) - min_gap + row_slack + 2 * side_margin
  title_lines = lettering.wrap(title, title_size, usual_width - side_margin)
  top = title_top + title_lines.size * title_line_height + 40

  // Nothing may be split, so the page grows until any block fits in a row, and any row on a page.
  var width = usual_width, above = 0, below = 0
  for block in parts {
    width = max(width, block.width + 2 * side_margin)
    above = max(above, block.above)
    below = max(below, block.below)
  }

  width = max(width, ((top + above + below + footer_height) * paper.width).ceil_div(paper.height))
  height = width * paper.height / paper.width

  row_room = width - 2 * side_margin
  folded = fold(parts, row_room, min_gap, block => block.width)
  rows = folded.map(row => blocks.spread(row, row_room))
  proof rows_keep_stops(folded, rows)

  frame = Frame { width, top, room: height - top - footer_height }
  sheets = fold(rows, frame.room, min_row_gap, row => row.above + row.below)
  var pages = List<Drawing>()
  for index, sheet in sheets {
    invariant pages.flat_map(page => page.stops())
      == stops_on(sheets[..index].flat_map(done => done))

    number = index + 1
    first: Sign = if number == 1 { :start } else { :from_page(number - 1) }
    last: Sign = if number == sheets.size { :finish } else { :to_page(number + 1) }
    pages.push(frame.wind(sheet, first, last))
  }

  Booklet { paper, width, height, percent: 100 * usual_width / width, title: title_lines, pages }
}

proof fn rows_keep_stops(folded: [List<Block>], rows: [Block]) {
  require rows.size == folded.size
  require every at in 0..rows.size { rows[at].drawing.stops() == stops_on(folded[at]) }
  claim stops_on(rows) == stops_on(folded.flat_map(row => row))

  if rows.size > 0 {
    last = rows.size - 1
    rows_keep_stops(folded[..last], rows[..last])
  }
}

// The rows of a page start at `top`, and may take up `room` below it.
type Frame { width: Int, top: Int, room: Int }

// Draws a page's rows from one sign to another. Every page starts at its top left, as a book does.
fn Frame.wind(self, rows: [Block], first: Sign, last: Sign) -> Drawing {
  claim result.stops() == stops_on(rows)

  spare = @room - rows.sum(row => row.above + row.below)
  row_gap = (spare / rows.size).clamp(min_row_gap, max_row_gap)
  sign_edge = side_margin - min_gap

  var page = Drawing {}, y = @top + rows[0].above
  page.marks.push(Mark { at: point(sign_edge - sign_radius, y), kind: :sign(first) })
  var approach: List<Point> = [point(sign_edge, y)]
  for index, row in rows {
    // Distances along a row are measured from the edge of the page that it starts at.
    heading: Heading = if index % 2 == 0 { :right } else { :left }
    edge = point(if heading is :right { 0 } else { @width }, y)
    inset = (@width - row.width) / 2
    entry = point(inset, 0).placed(edge, heading)
    exit = point(inset + row.width, 0).placed(edge, heading)
    page.roads.push(Road { points: approach + [entry] })
    page.add(row.drawing, entry, heading)

    if rows.get(index + 1) is some(next) {
      turn = point(@width - side_margin + turn_depth, 0).placed(edge, heading)
      y += row.below + row_gap + next.above
      approach = [exit, turn, point(turn.x, y)]
    } else {
      end = point(@width - sign_edge, 0).placed(edge, heading)
      page.roads.push(Road { points: [exit, end] })
      page.marks.push(Mark { at: point(sign_radius, 0).placed(end, heading), kind: :sign(last) })
    }
  }

  page
}
