// Folds a path into rows that wind down the page, and the rows into pages.
import ./blocks { Block, min_gap, path_of, stops_on }
import ./drawing { CardKind, Drawing, Heading, Point, Road, Sign, point, sign_radius, spot }
import ./folding { fold }
import ./lettering
import ./routes { includes, is_at_sign, leads, link, links, reaches, winds }
import ./visit { Part, stops_in }

// The sizes are in tenths of a millimeter.
pub table Paper | width: Int | height: Int {
  a3            | 2970       | 4200
  a4            | 2100       | 2970
  letter        | 2159       | 2794
  tabloid       | 2794       | 4318
}

// This is how many steps fit in a row. With more, a card would be too small to print.
pub type Across = Int where 1 <= it <= 100

// Every page has the same size and title. `percent` is under 100 if something was too large for a
// page, so that everything had to shrink.
pub data Booklet {
  paper: Paper,
  width: Int,
  height: Int,
  percent: Int,
  title: List<Text>,
  pages: List<Drawing>,
  // For each page, these are the parts of the path in each of its rows.
  rows: ProofOnly<List<List<List<Part>>>>,
}

pub const title_size = 48
pub const title_line_height = 58
pub const title_top = 50
pub const footer_height = 90

const side_margin = 170  // The turns and the signs go here.
const row_slack = 100    // A break is wider than a step, and this lets one take its place.
const turn_depth = 110
const min_row_gap = 56
const max_row_gap = 130

pub fn lay_out(title: Str, path: [Part], paper: Paper, across: Across) -> Booklet {
  require not path.is_empty()

  // The pages have one card for each step and break, in order, and no other cards.
  claim result.pages.flat_map(page => page.stops()) == stops_in(path)

  // The rows have the whole path, and no choice is split between two of them.
  claim result.rows.flat_map(sheet => sheet).flat_map(row => row) == path

  // Each page leads through its rows, from the start or the page before, to the finish or the next.
  claim result.rows.size == result.pages.size
  claim every at, page in result.pages { is_linked(page, result.rows[at], at, result.pages.size) }

  parts = blocks.of_path(path)

  usual_width = across * (CardKind.step.width + min_gap) - min_gap + row_slack + 2 * side_margin
  title_lines = lettering.wrap(title, title_size, usual_width - side_margin)
  top = title_top + title_lines.size * title_line_height + 40

  // Nothing may be split, so the page grows until any block fits in a row, and any row on a page.
  var width = usual_width, above = 0, below = 0
  for block in parts {
    width = max(width, block.width + 2 * side_margin)
    above = max(above, block.above)
    below = max(below, block.below)
  }

  width = max(width, ((top + above + below + footer_height) * paper.width).ceil_div(paper.height))
  height = width * paper.height / paper.width

  row_room = width - 2 * side_margin
  folded = fold(parts, row_room, min_gap, block => block.width)
  rows = folded.map(row => blocks.spread(row, row_room))
  proof rows_keep_stops(folded, rows)
  prove path_of(rows) == path
  prove every row in rows { row.width <= row_room }

  frame = Frame { width, top, room: height - top - footer_height }
  sheets = fold(rows, frame.room, min_row_gap, row => row.above + row.below)
  spec sheet_rows = sheets.map(sheet => paths_of(sheet))
  proof sheets_keep_path(sheets)
  proof flat_map_same(paths_of(rows), row => row, rows, row => row.path)

  var pages = List<Drawing>()
  for index, sheet in sheets {
    invariant pages.size == index
    invariant every at, page in pages { is_linked(page, sheet_rows[at], at, sheets.size) }
    invariant pages.flat_map(page => page.stops())
      == stops_on(sheets[..index].flat_map(done => done))

    number = index + 1
    first: Sign = if number == 1 { :start } else { :from_page(number - 1) }
    last: Sign = if number == sheets.size { :finish } else { :to_page(number + 1) }
    pages.push(frame.wind(sheet, first, last))
  }

  Booklet {
    paper,
    width,
    height,
    percent: 100 * usual_width / width,
    title: title_lines,
    pages,
    rows: proof_only(sheet_rows),
  }
}

// Says whether the page at index `at` leads through its rows, between the right signs.
spec fn is_linked(page: Drawing, rows: [List<Part>], at: Int, page_count: Int) -> Bool {
  first: Sign = if at == 0 { :start } else { :from_page(at) }
  last: Sign = if at + 1 == page_count { :finish } else { :to_page(at + 2) }
  winds(page, first, rows, last)
}

spec fn paths_of(rows: [Block]) -> List<List<Part>> { rows.map(row => row.path) }

proof fn sheets_keep_path(sheets: [List<Block>]) {
  spec rows = sheets.flat_map(sheet => sheet)
  spec paths = sheets.map(sheet => paths_of(sheet)).flat_map(sheet => sheet)
  claim paths == paths_of(rows)

  if sheets.last() is some(last) {
    earlier = sheets[..sheets.size - 1]
    sheets_keep_path(earlier)
    prove rows == earlier.flat_map(sheet => sheet) + last
    prove sheets.map(sheet => paths_of(sheet))
      == earlier.map(sheet => paths_of(sheet)) + [paths_of(last)]
    prove paths_of(rows) == paths_of(earlier.flat_map(sheet => sheet)) + paths_of(last)
  }
}

proof fn rows_keep_stops(folded: [List<Block>], rows: [Block]) {
  require rows.size == folded.size
  require every at in 0..rows.size { rows[at].drawing.stops() == stops_on(folded[at]) }
  require every at in 0..rows.size { rows[at].path == path_of(folded[at]) }
  claim stops_on(rows) == stops_on(folded.flat_map(row => row))
  claim path_of(rows) == path_of(folded.flat_map(row => row))

  if rows.size > 0 {
    last = rows.size - 1
    rows_keep_stops(folded[..last], rows[..last])
  }
}

// The rows of a page start at `top`, and may take up `room` below it.
type Frame { width: Int, top: Int, room: Int }

// Draws a page's rows from one sign to another. Every page starts at its top left, as a book does.
fn Frame.wind(self, rows: [Block], first: Sign, last: Sign) -> Drawing {
  proved require every row in rows { row.width <= @width - 2 * side_margin }
  claim result.stops() == stops_on(rows)
  claim winds(result, first, paths_of(rows), last)

  spare = @room - rows.sum(row => row.above + row.below)
  row_gap = (spare / rows.size).clamp(min_row_gap, max_row_gap)
  sign_edge = side_margin - min_gap

  // `exit` is as far as the path has been drawn.
  var page = Drawing {}, exit = point(sign_edge, @top + rows[0].above), heading = Heading.right
  page.add_sign(first, point(sign_edge - sign_radius, exit.y))
  for index, row in rows {
    invariant page.stops() == stops_on(rows[..index])
    invariant if index == 0 {
      is_at_sign(page, exit.spot(), first) and exit.x == sign_edge and heading is :right
    } else {
      reaches(page, first, paths_of(rows[..index]), exit.spot())
        and side_margin <= exit.x <= @width - side_margin
    }

    spec before = page
    var approach: List<Point> = [exit], y = exit.y
    if index > 0 {
      turn = @along(heading, @width - side_margin + turn_depth, y)
      y += rows[index - 1].below + row_gap + row.above
      approach.extend([turn, point(turn.x, y)])
      heading = if heading is :right { :left } else { :right }
    }

    inset = (@width - row.width) / 2
    entry = @along(heading, inset, y)
    approach.push(entry)
    spec road = link(exit.spot(), if index == 0 { :onward } else { :turn }, entry.spot())
    page.add_road(Road { points: approach })
    prove links(page).has(road)
    page.add(row.drawing, entry, heading)
    exit = @along(heading, inset + row.width, y)

    proof {
      prove includes(page, before, spot(0, 0), :right) and links(page).has(road)
      routes.rows_carry_over(page, before, first, paths_of(rows[..index]))
      routes.path_carries_over(page, row.drawing, entry.spot(), heading, row.path, row.path.size)
      prove leads(page, road.to, row.path, exit.spot())
      prove paths_of(rows[..index + 1])[..index] == paths_of(rows[..index])
    }
  }

  spec before = page
  end = @along(heading, @width - sign_edge, exit.y)
  page.add_road(Road { points: [exit, end] })
  page.add_sign(last, point(sign_radius, 0).placed(end, heading))
  proof {
    prove links(page).has(link(exit.spot(), :onward, end.spot()))
    routes.rows_carry_over(page, before, first, paths_of(rows))
  }

  page
}

// Distances along a row are measured from the edge of the page that it starts at.
fn Frame.along(self, heading: Heading, distance: Int, y: Int) -> Point {
  point(if heading is :right { distance } else { @width - distance }, y)
}
