// Splits a visit's file into lines, and takes off their comments and notes.
import unicode
import ./soft_hyphens { CleanText }

// A blank line is ignored, and so is any comment that isn't a commented-out step.
pub type Line = statement(Statement) | commented_step | ignored

// A line's first word, and the rest of it as far as any note, with one space between words.
// Keywords and names are read as they were typed, so a soft hyphen in one is refused. What the
// child sees is read from `clean_rest`.
pub data Statement { keyword: Str, rest: Text, clean_rest: CleanText }

// Splits wherever an editor may show a new line, so that a skip can't hide in the line above it.
// Text that's pasted from a word processor may have any of these.
pub fn split_lines(text: Str) -> List<Text> {
  plain = text.replace("\r\n", "\n")
  unicode.split_where(plain, is_line_break).map(line => "{line}")
}

fn is_line_break(c: Char) -> Bool {
  c is '\n' | '\r' | '\u{b}' | '\u{c}' | '\u{85}' | '\u{2028}' | '\u{2029}'
}

pub fn classify(line: Str) -> Line {
  clean = soft_hyphens.remove(line)
  if unicode.trim(clean).starts_with("#") {
    return if is_commented_step(clean) { :commented_step } else { :ignored }
  }

  words = words_before_note(clean)
  if words.is_empty() { return :ignored }

  // These are the same words with their soft hyphens, and then those of any note.
  typed = unicode.words(line).filter(word => not soft_hyphens.are_all_of(word))
  rest = typed[1..words.size].join(" ")
  :statement(Statement { keyword: typed[0], rest, clean_rest: words[1..].join(" ") })
}

fn words_before_note(line: Str) -> List<Str> {
  var words = unicode.words(line)
  if words.find_where(word => starts_note(word)) is some(at) { words.truncate(at) }
  words
}

// The # of a number, as in "a #2 guard", doesn't start one.
fn starts_note(word: Str) -> Bool { word.starts_with("#") and word.get(1) is not some('0'..='9') }

fn is_commented_step(comment: Str) -> Bool {
  words = words_before_note(unicode.trim_where(comment, c => c == '#' or c.is_space()))
  words.first()?.lower_ascii() == "step" and words.any(word => word.has(':'))
}
