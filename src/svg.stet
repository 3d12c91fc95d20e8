// Writes a page as SVG. It uses plain attributes and no style sheet, so that any viewer can print
// it.
import markup
import ./drawing {
  Card, CardKind, Drawing, Mark, Point, Road, Sign, card_padding, point, sign_radius,
}
import ./lettering
import ./pages { Booklet }

// Every page begins with this, so that a later run can tell which files it may replace.
pub const opening = "<!-- Drawn by haircut-path -->\n"

const ink = "#33414f"

table RoadStyle | width: Int | fill: Str | edge: Str | arrow: Str {
  side          | 20         | "#cdeee3" | "#4f9e89" | "M13 0L1 8V3H-12V-3H1V-8z"
  main          | 30         | "#fbeec6" | "#c9a24a" | "M16 0L1 11V4H-15V-4H1V-11z"
}

fn style_of(road: Road) -> RoadStyle {
  if road.is_side { :side } else { :main }
}

// `number` counts from 1.
pub fn page(booklet: Booklet, number: Int) -> Text {
  drawn = booklet.pages[number - 1]
  middle = booklet.width / 2
  title_at = point(middle, pages.title_top)
  title = text_lines(booklet.title.lines, title_at, pages.title_size, pages.title_line_height)
  footer_at = point(middle, booklet.height - pages.footer_height + 24)
  footer = text_lines(["Page {number} of {booklet.pages.size}"], footer_at, 22, 26)

  whole: Html = """
    <svg xmlns="http://www.w3.org/2000/svg" width="{millimeters(booklet.paper.width)}" height="{millimeters(booklet.paper.height)}" viewBox="0 0 {booklet.width} {booklet.height}" font-family="Arial, Helvetica, sans-serif" font-weight="bold" text-anchor="middle" fill="{ink}">
    <title>{booklet.title.one_line}</title>
    <rect width="{booklet.width}" height="{booklet.height}" fill="#fff"/>
    {title}
    {RoadStyle.all.map(style => roads(drawn.roads.filter(road => style_of(road) == style), style))}
    {drawn.cards.map(each => card(each))}
    {drawn.marks.map(each => mark(each))}
    {footer}
    </svg>

    """
  opening + whole.xml()
}

fn millimeters(tenths: Int) -> Text { "{tenths / 10}.{tenths % 10}mm" }

// All the edges are drawn before any surface, so that roads run together where they meet.
fn roads(all: [Road], style: RoadStyle) -> Html {
  outlines = all.map(road => outline(road))
  edges = outlines.map(data => stroke("edge", data))
  surfaces = outlines.map(data => stroke(style.name, data))

  // A loop's slopes run partly under the main road, so only its upright sides have arrows.
  signposts = all
    .flat_map(road => straights(road))
    .filter(straight => style is :main or straight.from.x == straight.to.x)
    .flat_map(straight => arrows(straight))
  """
    <g fill="none" stroke-linecap="round" stroke="{style.edge}" stroke-width="{style.width + 5}">
    {edges}</g>
    <g fill="none" stroke-linecap="round" stroke="{style.fill}" stroke-width="{style.width}">
    {surfaces}</g>
    {uncrowded(signposts).map(each => arrow(each, style))}
    """
}

fn stroke(class: Str, data: Str) -> Html { "<path class=\"{class}\" d=\"{data}\"/>\n" }

// What's left of a stretch of road once its corners are rounded.
data Straight { from: Point, to: Point }

const corner_size = 60

fn straights(road: Road) -> List<Straight> {
  last = road.points.size - 1
  List.filled_by(last, index => {
    from = road.points[index]
    to = road.points[index + 1]
    length = distance(from, to)
    cut = min(
      corner_size,
      if index == 0 or index == last - 1 { length * 2 / 3 } else { length / 3 },
    )
    Straight {
      from: if index == 0 { from } else { toward(from, to, cut, length) },
      to: if index == last - 1 { to } else { toward(to, from, cut, length) },
    }
  })
}

fn outline(road: Road) -> Text {
  var data = ""
  for index, straight in straights(road) {
    data.add(if index == 0 { "M" } else { "Q{pair(road.points[index])} " })
    data.add("{pair(straight.from)}L{pair(straight.to)}")
  }

  data
}

data Arrow { at: Point, degrees: F64 }

const arrow_length = 32
const min_arrow_room = 24
const arrow_spacing = 220

// A choice's roads grow with its options, so without this its arrows would grow with their square.
const max_arrows_in_line = 8

fn arrows(straight: Straight) -> List<Arrow> {
  Straight { from, to } = straight
  length = distance(from, to)
  if length < min_arrow_room { return [] }

  degrees = F64(to.y - from.y).atan2(F64(to.x - from.x)).to_degrees()
  count = min(length.ceil_div(arrow_spacing), max_arrows_in_line)
  List.filled_by(count, index => Arrow { at: toward(from, to, 2 * index + 1, 2 * count), degrees })
}

// Leaves out each arrow that could touch an earlier one, as where a large choice's roads meet.
fn uncrowded(all: [Arrow]) -> List<Arrow> {
  var kept = List<Arrow>(), by_square = Map<(Int, Int), List<Point>>()
  for each in all {
    (column, row) = (each.at.x / arrow_length, each.at.y / arrow_length)
    around = List.filled_by(9, index => (column + index % 3 - 1, row + index / 3 - 1))
    is_crowded = around.any(square => {
      by_square.get(square) is some(others)
        and others.any(other => distance(each.at, other) < arrow_length)
    })

    if not is_crowded {
      by_square.get_or_insert((column, row), []).push(each.at)
      kept.push(each)
    }
  }

  kept
}

fn arrow(shown: Arrow, style: RoadStyle) -> Html {
  "<path class=\"arrow\" transform=\"translate({pair(shown.at)}) rotate({shown.degrees.to_fixed(0)})\" d=\"{style.arrow}\"/>\n"
}

fn distance(a: Point, b: Point) -> Int {
  F64(b.x - a.x).hypot(F64(b.y - a.y)).floor().to_int() else panic("no page is that large")
}

// Returns the point that's `part` out of `whole` of the way.
fn toward(from: Point, to: Point, part: Int, whole: Int) -> Point {
  point(from.x + (to.x - from.x) * part / whole, from.y + (to.y - from.y) * part / whole)
}

fn pair(at: Point) -> Text { "{at.x} {at.y}" }

const check_box_size = 36

fn card(shown: Card) -> Html {
  Card { at, kind, stop, lines } = shown
  height = shown.height()
  spare_lines = max(kind.min_lines - lines.size, 0)
  words_at = point(at.x, at.y + kind.words_top() + spare_lines * kind.line_height() / 2)
  (fill, edge) = match kind {
    :step => ("#fff", "#5b8db3")
    :pause => ("#f1faf6", RoadStyle.side.edge)
  }

  check_box: Html = match kind {
    :step => """
      <rect class="check" x="{at.x - check_box_size / 2}" y="{at.y + height - check_box_size - 12}" width="{check_box_size}" height="{check_box_size}" rx="5" fill="#fff" stroke="{ink}" stroke-width="3"/>
      """
    :pause => ""
  }

  """
    <g><rect class="{kind.name}" x="{at.x - kind.width / 2}" y="{at.y}" width="{kind.width}" height="{height}" rx="20" fill="{fill}" stroke="{edge}" stroke-width="4"/>
    {stop.picture.draw(at.x - kind.picture_size / 2, at.y + card_padding, kind.picture_size)}
    {text_lines(lines, words_at, kind.font_size, kind.line_height())}{check_box}</g>

    """
}

fn mark(shown: Mark) -> Html {
  at = shown.at
  match shown.kind {
    :sign(kind) => sign(kind, at)
    :between_options => text_lines(["or"], point(at.x, at.y - 19), 30, 34)
    :break_point => """
      <circle cx="{at.x}" cy="{at.y}" r="12" fill="{RoadStyle.side.fill}" stroke="{RoadStyle.side.edge}" stroke-width="4"/>

      """
  }
}

fn sign(kind: Sign, at: Point) -> Html {
  (words, fill) = match kind {
    :start => ("Start", "#a9d69a")
    :finish => ("All done!", "#f7d774")
    :from_page(number) => ("From page {number}", "#d5ecf7")
    :to_page(number) => ("Go to page {number}", "#d5ecf7")
    :choose => ("I choose", "#dcd0f0")
  }

  lines = lettering.wrap(words, 20, 74).lines
  """
    <g><circle class="sign" cx="{at.x}" cy="{at.y}" r="{sign_radius}" fill="{fill}" stroke="{ink}" stroke-width="3.5"/>
    {text_lines(lines, point(at.x, at.y - lines.size * 22 / 2 - 2), 20, 22)}</g>

    """
}

// `at` is the middle of the top of the first line.
fn text_lines(lines: [Text], at: Point, size: Int, line_height: Int) -> Html {
  var all = List<Html>()
  for index, line in lines {
    y = at.y + size * 9 / 10 + index * line_height
    all.push("<text x=\"{at.x}\" y=\"{y}\" font-size=\"{size}\">{line}</text>")
  }

  "{all}"
}
