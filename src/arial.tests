// How much room a line of bold Arial takes. It calls none of the program's code.

// These are in thousandths of the font's size, and were read from Liberation Sans Bold, which has
// Arial's widths.
const widths: List<(Int, Text)> = [
  (238, "'"),
  (278, " ,./I\\ijl’"),
  (280, "|"),
  (333, "!()-:;[]`ft"),
  (385, "ľ"),
  (389, "*r\{}"),
  (417, "г"),
  (474, "\""),
  (479, "ť"),
  (490, "т"),
  (497, "з"),
  (500, "zк"),
  (552, "э"),
  (556, "#$0123456789J_aceksvxyåéаесух"),
  (581, "ч"),
  (583, "я"),
  (584, "+<=>^~"),
  (604, "нп"),
  (611, "?FLTZbdghnopqußñøüор"),
  (615, "вийць"),
  (618, "б"),
  (635, "дл"),
  (667, "EPSVXY"),
  (709, "ж"),
  (715, "φ"),
  (719, "ď"),
  (722, "&ABCDHKNRU"),
  (729, "ъ"),
  (740, "м"),
  (753, "ψ"),
  (766, "π"),
  (778, "GOQw"),
  (833, "Mш"),
  (844, "щ"),
  (845, "ω"),
  (854, "ыю"),
  (875, "ф"),
  (889, "%mæ"),
  (904, "Ж"),
  (906, "њ"),
  (944, "Wœ"),
  (969, "љ"),
  (975, "@"),
  (1000, "ÆŒ"),
  (1005, "Ш"),
  (1019, "Щ"),
  (1031, "Ю"),
  (1062, "Њ"),
  (1094, "Љ"),
  (1115, "№"),
  (1245, "🖐"),
]

pub fn letters() -> List<Char> { widths.flat_map(((_, group)) => group.char_list()) }

const width_of: Map<Char, Int> =
  Map.of_pairs(widths.flat_map(((each, group)) => group.char_list().map(letter => (letter, each))))

pub fn width(text: Str, size: Int) -> Int {
  total = text.char_list().sum(letter => width_of.get(letter) else panic("no width for {letter}"))
  (total * size).ceil_div(1000)
}

// These are how far an accent may rise above the baseline, and a tail drop below it.
pub fn ascent(size: Int) -> Int { size * 905 / 1000 }
pub fn descent(size: Int) -> Int { size * 212 / 1000 }
