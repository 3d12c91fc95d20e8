// Reads a visit's file, and refuses one that has a mistake.
import unicode
import ./lines { Statement, split_lines }
import ./mistakes { Mistake, Problem }
import ./pictures { Picture }
import ./soft_hyphens { CleanText }
import ./stand_ins { check_stand_ins, has_settled_places }
import ./visit { Choice, Part, Stop, Visit, list_stops, max_nesting, name_key, stops_in }

const default_title = "My haircut"

// Reads a visit's file, in the format that README.md describes.
pub fn parse(text: Str) -> Visit {
  claim if succeeds { has_settled_places(stops_in(result.path)) }

  var reader = Reader {}
  for index, line in split_lines(text.trim_prefix("\u{feff}")) {
    reader.read_line(index + 1, line) catch problem {
      fail Mistake { line_number: index + 1, problem }
    }
  }

  reader.finish()
}

// A choice whose "end" hasn't been read. `before` is the path that leads up to it.
type OpenChoice { before: List<Part>, choice: Choice }

// What's above the next line, apart from blank lines and other comments. An "instead" there stands
// in for a `step`, and is a mistake after anything else.
type Above = no_step_yet | step(place: Text) | commented_step | other_line

type Reader {
  title: CleanText? = none,
  skips: List<Text> = [],
  names: Set<Text> = Set(),
  step_names: Set<Text> = Set(),
  // This is the latest option of the innermost open choice, if there is one.
  path: List<Part> = [],
  open: List<OpenChoice> = [],
  above: Above = :no_step_yet,
}

fn Reader.read_line(edit self, line_number: Int, line: Str) {
  match lines.classify(line) {
    :statement(statement) => @read_statement(line_number, statement)
    :commented_step => @move_past(:commented_step)
    :ignored => {}
  }
}

fn Reader.read_statement(edit self, line_number: Int, statement: Statement) {
  keyword = statement.keyword.lower_ascii()
  rest = statement.rest
  above = @above
  @move_past(:other_line)
  match keyword {
    "choice" if name_key(rest) == "essential" => @begin_choice(line_number, is_essential: true)
    "choice" | "or" | "end" if not rest.is_empty() => fail Problem.unexpected_words(keyword)
    "title" | "skip" | "step" | "instead" | "break" if rest.is_empty() => fail Problem.missing_words
    "title" if @title is not none => fail Problem.second_title
    "title" => @title = statement.clean_rest
    "skip" => @skips.append(unicode.words(rest.replace(",", " ")).map(name => name_key(name)))
    "step" => @read_step(line_number, statement, replaces: none)
    "instead" => match above {
      :step(place) => @read_step(line_number, statement, replaces: place)
      :commented_step => fail Problem.step_commented_out
      :no_step_yet | :other_line => fail Problem.stray_stand_in
    }
    "break" => {
      stop = @read_stop(line_number, statement, usual_picture: :pause)
      if stop.is_essential { fail Problem.misplaced_essential }
      @path.push(:pause(stop))
    }
    "choice" => @begin_choice(line_number, is_essential: false)
    "or" => @end_option(keyword)
    "end" => @end_choice()
    else => fail Problem.unknown_keyword(statement.keyword)
  }
}

// Until the first step, there's none that a stand-in could be given to by mistake, so an "instead"
// is just a stray one, whatever it follows.
fn Reader.move_past(edit self, take line: Above) {
  if @above is not :no_step_yet { @above = line }
}

fn Reader.read_step(edit self, line_number: Int, statement: Statement, replaces: Text?) {
  stop = Stop { ..@read_stop(line_number, statement, usual_picture: none), replaces }
  if stop.is_essential and replaces is not none { fail Problem.misplaced_essential }
  @step_names.add(stop.name)
  @above = :step(stop.place())
  @path.push(:step(stop))
}

// Reads a line such as "step dry, picture towel, needs wash: We pat my hair dry". A stop that names
// no picture gets the one with its own name, or else the usual one.
fn Reader.read_stop(
  edit self,
  line_number: Int,
  statement: Statement,
  usual_picture: Picture?,
) -> Stop {
  heading = statement.rest.cut(':').0
  words = statement.clean_rest.cut(':').1 else fail Problem.missing_words
  if words.is_blank() { fail Problem.missing_words }

  fields = heading.split(',').map(field => name_key(field))
  name = fields[0]
  if not is_name(name) { fail Problem.bad_name(name) }
  if not @names.add(name) { fail Problem.repeated_name(name) }

  var chosen: Picture? = none, needs = List<Text>(), is_essential = false
  for field in fields[1..] {
    match read_detail(field) {
      some(:picture(wanted)) if chosen is none => {
        chosen = Picture.from_name(wanted) else fail Problem.unknown_picture(wanted)
      }
      some(:needs(names)) => for needed in names { needs.push(needed) }
      some(:essential) => is_essential = true
      some(:picture(_)) | none => fail Problem.bad_detail(field)
    }
  }

  picture =
    chosen else Picture.from_name(name) else usual_picture else fail Problem.unknown_picture(name)
  Stop { line_number, name, picture, words: words.trim(), needs, is_essential }
}

// What may follow a stop's name, after a comma.
type Detail = picture(Str) | needs(List<Str>) | essential

// `key` has been through `name_key`. The names in the result haven't been looked up.
fn read_detail(key: Str) -> Detail? {
  words = unicode.words(key)
  match words {
    ["picture", name] => :picture(name)
    ["needs", _, ..] => :needs(words[1..])
    ["essential"] => :essential
    else => none
  }
}

fn is_name(text: Str) -> Bool {
  not text.is_empty()
    and text.chars.all(
      c => unicode.is_letter(c) or is_visible_mark(c) or c.is_digit() or c is '-' | '_'
    )
}

// An accent or a vowel sign. An invisible mark could keep a name from matching its skip.
fn is_visible_mark(c: Char) -> Bool {
  unicode.category(c) is :nonspacing_mark | :spacing_mark and not unicode.is_default_ignorable(c)
}

fn Reader.begin_choice(edit self, line_number: Int, is_essential: Bool) {
  if @open.size == max_nesting { fail Problem.too_deep }
  choice = Choice { line_number, is_essential, options: [] }
  @open.push(OpenChoice { before: replace(edit @path, []), choice })
}

fn Reader.end_option(edit self, keyword: Str) {
  if @open.is_empty() { fail Problem.outside_choice(keyword) }
  if @path.all(part => part is :pause(_)) { fail Problem.option_without_step }
  @open[@open.size - 1].choice.options.push(replace(edit @path, []))
}

fn Reader.end_choice(edit self) {
  @end_option("end")
  OpenChoice { before, choice } = @open.pop() else panic("an option has just ended")
  if choice.options.size < 2 { fail Problem.single_option }
  @path = before
  @path.push(:choice(choice))
}

fn Reader.finish(take self) -> Visit {
  if @open.last() is some(OpenChoice { choice, .. }) {
    fail Mistake { line_number: choice.line_number, problem: :unended_choice }
  }

  // A card may name a later step, so these checks wait for the end of the file.
  stops = list_stops(@path)
  check_needs(stops, @step_names)
  check_words(stops, @step_names)
  check_stand_ins(stops)
  Visit { title: @title else default_title, path: @path, skips: @skips }
}

fn check_needs(stops: [Stop], step_names: Set<Text>) {
  for stop in stops {
    if stop.needs.first_where(need => not step_names.has(need)) is some(name) {
      fail Mistake { line_number: stop.line_number, problem: :unknown_step(name) }
    }
  }
}

fn check_words(stops: [Stop], step_names: Set<Text>) {
  for stop in stops {
    if find_detail(stop.words, step_names) is some(keyword) {
      fail Mistake { line_number: stop.line_number, problem: :detail_in_words(keyword) }
    }
  }
}

// Returns the keyword of the first detail that's in a card's words, where it wouldn't be obeyed.
fn find_detail(words: Str, step_names: Set<Text>) -> Text? {
  after_comma = try words.cut(',').1
  for phrase in after_comma.split(',') {
    key = name_key(phrase)
    detail = read_detail(key) else continue
    match detail {
      :picture(name) => if Picture.from_name(name) is not none { return "picture" }
      :needs(names) => if names.all(name => step_names.has(name)) { return "needs" }
      :essential => return "essential"
    }
  }

  none
}
