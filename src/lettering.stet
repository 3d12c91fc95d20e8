// Fits words into a width. SVG doesn't wrap text, and the font is the viewer's, so this goes by a
// generous guess at how wide each letter is in bold Arial.
import unicode
import ./folding { fold }

// Breaks the text into lines at its spaces. A word that's wider than a whole line is broken too.
pub fn wrap(text: Str, font_size: Int, width: Int) -> List<Text> {
  room = width * em / font_size
  pieces = unicode.words(text).flat_map(word => {
    letters = unicode.graphemes(word).list()
    fold(letters, room, 0, letter => letter_width(letter)).map(piece => piece.join(""))
  })

  fold(pieces, room, letter_width(" "), piece => text_width(piece)).map(line => line.join(" "))
}

// Widths are in thousandths of the font's size.
const em = 1000

fn text_width(text: Str) -> Int {
  unicode.graphemes(text).list().sum(letter => letter_width(letter))
}

fn letter_width(letter: Str) -> Int {
  if unicode.display_width(letter) > 1 { return 1300 }  // Emoji are the widest of these.

  // An accent adds no width, so this looks at the letter that's under it. But ď, ľ and ť have
  // theirs beside them.
  parts = unicode.nfd(letter).char_list()
  if parts is ['d' | 'l' | 't', '\u{30c}', ..] { return 720 }

  base = parts[0]
  match base {
    ' ' | 'i' | 'j' | 'l' | 'I' | '.' | ',' | '\'' | '’' => 280
    'f' | 'r' | 't' | '-' | '!' | ':' | ';' | '(' | ')' => 390
    'a' | 'c' | 'e' | 'k' | 's' | 'v' | 'x' | 'y' | 'z' | '0'..='9' => 560
    'm' | 'M' | 'W' | '@' | '%' => 980
    'æ' | 'œ' | 'ω' | 'ф' | 'ш' | 'щ' | 'ы' | 'ю' | 'љ' | 'њ' => 980
    'Ш' | 'Щ' | 'Ю' | 'Љ' | 'Њ' | '№' => 1120
    'π' | 'ψ' | 'м' | 'ъ' => 780
    'A'..='Z' | 'w' | '&' => 780
    '!'..='~' => 615
    else => if unicode.is_lower(base) { 720 } else { em }
  }
}

test "lines break at spaces" {
  expect wrap("I put on  the cape", 20, 160) == ["I put on the", "cape"]
  expect wrap("I put on the cape", 20, 200) == ["I put on the cape"]
}

test "a word that's too wide is broken, but never inside a letter" {
  expect wrap("a Mmmmmmmm b", 20, 100) == ["a", "Mmmmm", "mmm b"]
  expect wrap("e\u{301}e\u{301}e\u{301}", 20, 25) == ["e\u{301}e\u{301}", "e\u{301}"]
  expect wrap("髪を切ります", 20, 80) == ["髪を切", "ります"]
}

test "no letter is lost" (text: Text) {
  expect wrap(text, 20, 60).join("").replace(" ", "") == unicode.words(text).join("")
}
