// Folds a path into rows that wind down the page, and the rows into pages.
part proofs/pages

import ./blocks { Block, box, min_gap, path_of, stops_on }
import ./crossings { Chart, Stretch, chart, road_chart }
import ./drawing {
  CardKind, Drawing, Heading, Point, Sign, Spot, bent_twice, point, sign_radius, spot, straight,
}
import ./folding { fold }
import ./lettering { Wrapped }
import ./routes { Link, includes, is_at_sign, link, links, reaches, winds }
import ./soft_hyphens { CleanText }
import ./visit { Part, stops_in }

// The sizes are in tenths of a millimeter.
pub table Paper | width: Int | height: Int {
  a3            | 2970       | 4200
  a4            | 2100       | 2970
  letter        | 2159       | 2794
  tabloid       | 2794       | 4318
}

// This is how many steps fit in a row. With more, a card would be too small to print.
pub type Across = Int where 1 <= it <= 100

// Every page has the same size and title. `percent` is under 100 if something was too large for a
// page, so that everything had to shrink.
pub data Booklet {
  paper: Paper,
  width: Int,
  height: Int,
  percent: Int,
  title: Wrapped,
  pages: List<Drawing>,
  // For each page, these are the parts of the path in each of its rows.
  rows: ProofOnly<List<List<List<Part>>>>,
}

pub const title_size = 48
pub const title_line_height = 58
pub const title_top = 50
pub const footer_height = 90

const side_margin = 170  // The turns and the signs go here.
const row_slack = 100    // A break is wider than a step, and this lets one take its place.
const turn_depth = 110
const min_row_gap = 56
const max_row_gap = 130

pub fn lay_out(title: CleanText, path: [Part], paper: Paper, across: Across) -> Booklet {
  require not path.is_empty()

  // The pages have one card for each step and break, in order, and no other cards.
  claim result.pages.flat_map(page => page.stops()) == stops_in(path)

  // The rows have the whole path, and no choice is split between two of them.
  claim result.rows.flat_map(sheet => sheet).flat_map(row => row) == path

  // Each page leads through its rows, from the start or the page before, to the finish or the next.
  claim result.rows.size == result.pages.size
  claim every at, page in result.pages { is_linked(page, result.rows[at], at, result.pages.size) }

  // No road crosses another or runs over a card, and no card covers another.
  claim every page in result.pages { chart(page).is_untangled() }

  parts = blocks.of_path(path)

  usual_width = across * (CardKind.step.width + min_gap) - min_gap + row_slack + 2 * side_margin

  // Nothing may be split, so the page grows until any block fits in a row, and any row on a page.
  var width = usual_width, above = 0, below = 0
  for block in parts {
    width = max(width, block.width + 2 * side_margin)
    above = max(above, block.above)
    below = max(below, block.below)
  }

  width = width_for_row(above + below, title, paper, width)
  height = width * paper.height / paper.width
  wrapped_title = wrap_title(title, width)
  top = top_below(wrapped_title)

  row_room = width - 2 * side_margin
  folded = fold(parts, row_room, min_gap, block => block.width)
  rows = folded.map(row => blocks.spread(row, row_room))
  proof rows_keep_stops(folded, rows)
  prove path_of(rows) == path
  prove every row in rows { row.width <= row_room }

  frame = Frame { width, top, room: height - top - footer_height }
  sheets = fold(rows, frame.room, min_row_gap, row => row.above + row.below)
  spec sheet_rows = sheets.map(sheet => paths_of(sheet))
  proof sheets_keep_path(sheets)
  proof flat_map_same(paths_of(rows), row => row, rows, row => row.path)

  var pages = List<Drawing>()
  for index, sheet in sheets {
    invariant pages.size == index
    invariant every page in pages { chart(page).is_untangled() }
    invariant every at, page in pages { is_linked(page, sheet_rows[at], at, sheets.size) }
    invariant pages.flat_map(page => page.stops())
      == stops_on(sheets[..index].flat_map(done => done))

    number = index + 1
    first: Sign = if number == 1 { :start } else { :from_page(number - 1) }
    last: Sign = if number == sheets.size { :finish } else { :to_page(number + 1) }
    pages.push(frame.wind(sheet, first, last))
  }

  Booklet {
    paper,
    width,
    height,
    percent: 100 * usual_width / width,
    title: wrapped_title,
    pages,
    rows: proof_only(sheet_rows),
  }
}

// Returns the width of a page that's tall enough for the row and the title. The title wraps anew
// each time that the page grows.
fn width_for_row(row_height: Int, title: CleanText, paper: Paper, min_width: Int) -> Int {
  claim result >= min_width

  var width = min_width
  loop {
    height = top_below(wrap_title(title, width)) + row_height + footer_height
    needed = (height * paper.width).ceil_div(paper.height)
    if needed <= width { return width }
    width = needed
  }
}

fn wrap_title(title: CleanText, page_width: Int) -> Wrapped {
  lettering.wrap(title, title_size, page_width - side_margin)
}

// Returns how far down the page the rows may begin.
fn top_below(title: Wrapped) -> Int { title_top + title.lines.size * title_line_height + 40 }

// Says whether the page at index `at` leads through its rows, between the right signs.
spec fn is_linked(page: Drawing, rows: [List<Part>], at: Int, page_count: Int) -> Bool {
  first: Sign = if at == 0 { :start } else { :from_page(at) }
  last: Sign = if at + 1 == page_count { :finish } else { :to_page(at + 2) }
  winds(page, first, rows, last)
}

spec fn paths_of(rows: [Block]) -> List<List<Part>> { rows.map(row => row.path) }

// The rows of a page start at `top`, and may take up `room` below it.
type Frame { width: Int, top: Int, room: Int }

// Draws a page's rows from one sign to another. Every page starts at its top left, as a book does.
fn Frame.wind(self, rows: [Block], first: Sign, last: Sign) -> Drawing {
  proved require every row in rows { row.width <= @width - 2 * side_margin }
  claim result.stops() == stops_on(rows)
  claim winds(result, first, paths_of(rows), last)
  claim chart(result).is_untangled()

  spare = @room - rows.sum(row => row.above + row.below)
  row_gap = (spare / rows.size).clamp(min_row_gap, max_row_gap)
  sign_edge = side_margin - min_gap

  // `exit` is as far as the path has been drawn.
  var page = Drawing {}, exit = point(sign_edge, @top + rows[0].above), heading = Heading.right
  page.add_sign(first, point(sign_edge - sign_radius, exit.y))
  spec var tip = Tip { at: exit.spot(), heading, floor: exit.y }
  for index, row in rows {
    invariant page.stops() == stops_on(rows[..index])
    invariant tip.at == exit.spot() and tip.heading == heading
    invariant chart(page).is_untangled() and tip.is_clear(chart(page))
    invariant if index == 0 {
      is_at_sign(page, tip.at, first)
        and exit.x == sign_edge
        and heading is :right
        and chart(page) == road_chart([])
    } else {
      reaches(page, first, paths_of(rows[..index]), tip.at)
        and side_margin <= exit.x <= @width - side_margin
        and tip.floor == exit.y + rows[index - 1].below
    }

    spec before = page
    inset = (@width - row.width) / 2
    var entry = point(inset, exit.y)
    if index == 0 {
      page.add_road(straight(exit, entry))
    } else {
      turn = @along(heading, @width - side_margin + turn_depth, exit.y)
      heading = if heading is :right { :left } else { :right }
      entry = @along(heading, inset, exit.y + rows[index - 1].below + row_gap + row.above)
      proof turn_is_clear(chart(page), tip, turn.x, entry.spot())
      page.add_road(bent_twice(exit, turn, point(turn.x, entry.y), entry))
    }

    proof row_is_clear(chart(page), row, entry.spot(), heading)
    page.add(row.drawing, entry, heading)
    exit = @along(heading, inset + row.width, entry.y)

    spec approach = link(tip.at, if index == 0 { :onward } else { :turn }, entry.spot())
    proof row_is_reached(page, before, first, rows, index, approach, heading)
    spec tip = tip_after(row, entry.spot(), heading)
  }

  spec before = page
  end = @along(heading, @width - sign_edge, exit.y)
  page.add_road(straight(exit, end))
  page.add_sign(last, point(sign_radius, 0).placed(end, heading))
  proof {
    prove links(page).has(link(tip.at, :onward, end.spot()))
    routes.rows_carry_over(page, before, first, paths_of(rows))
    way_out_is_clear(chart(before), tip, end.spot())
  }

  page
}

// Distances along a row are measured from the edge of the page that it starts at.
fn Frame.along(self, heading: Heading, distance: Int, y: Int) -> Point {
  point(if heading is :right { distance } else { @width - distance }, y)
}
