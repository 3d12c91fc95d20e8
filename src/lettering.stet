// Fits words into a width. SVG doesn't wrap text, and the font is the viewer's, so this goes by
// how wide each letter is in bold Arial.
import unicode
import ./folding { fold }
import ./soft_hyphens { CleanText }

// `one_line` is the lines joined up again, with no space where a word was broken after a hyphen.
pub data Wrapped { lines: List<Text>, one_line: Text }

// Breaks the text into lines at its spaces. A word that's wider than a whole line is broken too,
// after a hyphen if it can be.
pub fn wrap(text: CleanText, font_size: Int, width: Int) -> Wrapped {
  room = width * em / font_size
  space_width = letter_width(" ")
  var lines = List<Text>(), one_line = "", used = 0
  for at, piece in unicode.words(text).flat_map(word => split_word(word, room)) {
    (gap, gap_width) = if at == 0 or piece.follows_hyphen { ("", 0) } else { (" ", space_width) }
    added = gap + piece.text
    one_line.add(added)
    if at == 0 or used + gap_width + piece.width > room {
      used = piece.width
      lines.push(piece.text)
    } else {
      used += gap_width + piece.width
      lines[lines.size - 1].add(added)
    }
  }

  Wrapped { lines, one_line }
}

// A word, or as much of one as stays together on a line.
type Piece { text: Text, width: Int, follows_hyphen: Bool }

fn Piece.new(text: Str, follows_hyphen: Bool) -> Piece {
  Piece { text, width: text_width(text), follows_hyphen }
}

// A word that fits stays whole. A wider one is split after each of its hyphens.
fn split_word(word: Str, room: Int) -> List<Piece> {
  whole = Piece(word, follows_hyphen: false)
  if whole.width <= room { return [whole] }

  letters = unicode.graphemes(word).list()
  var pieces = List<Piece>(), start = 0
  for end in 1..=letters.size {
    if end < letters.size and not is_hyphen(letters[end - 1]) { continue }
    for at, run in cut_to_fit(letters[start..end], room) {
      pieces.push(Piece(run.join(""), follows_hyphen: start > 0 and at == 0))
    }

    start = end
  }

  pieces
}

// Cuts a part of a word between letters, if it's too wide even without those that may overhang.
// They still count in a Piece's width, so a piece can be wider than `room`, and then it gets a line
// to itself.
fn cut_to_fit(part: [Str], room: Int) -> List<List<Str>> {
  fold(part, room, 0, letter => if may_overhang(letter) { 0 } else { letter_width(letter) })
}

// A hyphen is narrow enough for the margin.
fn may_overhang(letter: Str) -> Bool { is_invisible(letter) or is_hyphen(letter) }

// Hangul's fillers are blank too, but they're letters, and take room.
fn is_invisible(letter: Str) -> Bool {
  letter.chars.all(c => unicode.is_default_ignorable(c) and not unicode.is_letter(c))
}

// Even a non-breaking hyphen is a better place to break than between two letters.
fn is_hyphen(letter: Str) -> Bool { letter.chars.any(c => c is '-' | '\u{2010}' | '\u{2011}') }

// Widths are in thousandths of the font's size.
const em = 1000

fn text_width(text: Str) -> Int {
  unicode.graphemes(text).list().sum(letter => letter_width(letter))
}

// An invisible character gets a guessed width like any other, so it can make a line end early.
fn letter_width(letter: Str) -> Int {
  if unicode.display_width(letter) > 1 { return emoji_width }

  accented = unicode.nfc(letter).char_list()[0]
  base = unicode.nfd(letter).char_list()[0]
  width_of.get(accented) else width_of.get(base) else guess_width(base)
}

// The viewer will take this letter from some other font, and may draw a symbol as an emoji.
fn guess_width(letter: Char) -> Int {
  if unicode.category(letter) is :other_symbol { return emoji_width }
  if unicode.is_lower(letter) { 720 } else { em }
}

const emoji_width = 1300

const width_of: Map<Char, Int> = Map.of_pairs(
  widths.flat_map(((width, group)) => group.char_list().map(letter => (letter, width)))
)

// These are rounded up. A letter with an accent is only listed if that changes its width.
const widths: List<(Int, Text)> = [
  (252, "'′"),
  (280, " ,./I\\ijl|¦·ıłſΙιІіј‘’‚‛"),
  (308, "ї"),
  (336, "!()-:;[]`ft¡¨²³´¸¹ŧ‐‑‹›‾"),
  (364, "•"),
  (392, "*r\{}ªºľ"),
  (420, "°г"),
  (448, "ξτґ"),
  (476, "\"Ίεζ"),
  (504, "zŀťзктҐ“”„\u{2033}ℓ"),
  (532, "ς"),
  (560, "#$0123456789J_aceksvxy¢£¤¥§«¯±¶»÷ĳĸƒγθκλνЈаесухэєѕ–‗†‡€"),
  (588, "+<=>^~¬µ×υχГчя"),
  (616, "?FLTZbdghnopqu¿ßðøþđħĿŁŋŦΓΖΣΤαβδημοКТвинопрцьђћџѳ‼"),
  (644, "ΞρЗУбдл"),
  (672, "EPSVXYÞΕΛΡΥΧЅЕРХ"),
  (700, "σ"),
  (728, "&ABCDHKNRUÐďĐĦŉŊΑΒΔΗΚΝΠφЄЏАБВДИЛНПСЧЬЭЯж"),
  (756, "©®ψЦмъ"),
  (784, "GOQwØΘΟπОѲ"),
  (812, "ĲΨΩ"),
  (840, "M¼½¾ΌΏΜΦМш⅛⅜⅝⅞"),
  (868, "ΈωФщыю"),
  (896, "%mæЂЋЪф"),
  (924, "ΉЖњ"),
  (952, "WœΎ"),
  (980, "@Ыљ"),
  (1008, "ÆŒШ—―…‰"),
  (1036, "ЩЮ"),
  (1064, "Њ"),
  (1120, "Љ№"),
]

test "lines break at spaces" {
  expect wrap("I put on  the cape", 20, 160).lines == ["I put on the", "cape"]
  expect wrap("I put on the cape", 20, 200).lines == ["I put on the cape"]
}

test "a word that's too wide is broken, but never inside a letter" {
  expect wrap("a Mmmmmmmm b", 20, 100).lines == ["a", "Mmmmm", "mmm b"]
  expect wrap("e\u{301}e\u{301}e\u{301}", 20, 25).lines == ["e\u{301}e\u{301}", "e\u{301}"]
  expect wrap("髪を切ります", 20, 80).lines == ["髪を切", "ります"]
}

test "on one line, a word only has a space where it was cut between letters" {
  expect wrap("a  noise-cancelling Mmmmmmmm", 20, 100).one_line == "a noise-cancelling Mmmmm mmm"
}

test "at any width, a word is broken no more than it has to be" {
  parts =
    each(["noise", "cancelling"], ["Mmmm", "Wwww"], ["", "wide"], ["wide", ""], ["a", "Mmmmmmm"])
  word = [parts[0], parts[1], parts[0]].join(each("-", "\u{2010}", "\u{2011}"))
  for width in 20..300 {
    lines = wrap("I {word} a", 20, width).lines
    expect lines.all(line => "I {word} a".contains(line))
    for whole in [word, parts[0], parts[1]] {
      if wrap(whole, 20, width).lines.size == 1 { expect lines.any(line => line.contains(whole)) }
    }
  }
}

test "no invisible character makes a word too wide" {
  for code in 0..0x10000 {
    c = Char.of(u32(code)) else continue
    if unicode.is_default_ignorable(c) and not unicode.is_letter(c) {
      expect wrap(soft_hyphens.remove("{c}ap{c}point{c}ment{c}"), 21, 160).lines.size == 1
    }
  }
}

test "no letter is lost" (text: Text) {
  expect wrap(soft_hyphens.remove(text), 20, 60).lines.join("").replace(" ", "")
    == unicode.words(text).join("").replace("\u{ad}", "")
}
