// How much room a line of bold Arial takes. It calls none of the program's code.
import unicode

// These are in thousandths of the font's size, and were read from Liberation Sans Bold, which has
// Arial's widths.
const widths: List<(Int, Text)> = [
  (238, "'"),
  (240, "′"),
  (276, "Ї"),
  (278, " ,./I\\ijl·ÌÍÎÏìíîïĨĩĪīĬĭĮįİıĵĺļłſΐΙΪίιϊІіј‘’‚‛"),
  (280, "|¦"),
  (281, "ї"),
  (333, "!()-:;[]`ft¡¨²³´¸¹ţŧț‐‑‹›‾"),
  (350, "•"),
  (365, "º"),
  (370, "ª"),
  (385, "ľ"),
  (389, "*r\{}ŕŗř"),
  (400, "°"),
  (417, "гѓ"),
  (445, "ξ"),
  (446, "τ"),
  (447, "ґ"),
  (451, "έ"),
  (460, "ζ"),
  (474, "\"Ί"),
  (475, "ε"),
  (479, "ŀť\u{2033}"),
  (487, "Ґ"),
  (489, "ℓ"),
  (490, "т"),
  (497, "з"),
  (500, "zźżžкќ“”„"),
  (520, "ς"),
  (541, "θ"),
  (549, "±÷"),
  (552, "¯эє‗"),
  (556, "#$0123456789J_aceksvxy¢£¤¥§«¶»àáâãäåçèéêëýÿāăąćĉċčēĕėęěĳĴķĸśŝşšŷƒǻșγλν"),
  (556, "Јаесухѐёѕўỳ–†‡€"),
  (558, "κ"),
  (567, "ЃГ"),
  (576, "µχ"),
  (581, "ч"),
  (582, "ΰυϋύ"),
  (583, "я"),
  (584, "+<=>^~¬×"),
  (600, "Σ"),
  (601, "Γ"),
  (604, "нпџ‼"),
  (606, "δ"),
  (610, "βЌК"),
  (611, "?FLTZbdghnopqu¿ßðñòóôõöøùúûüþđĝğġģĥħĹĻĽĿŁńņňŋōŏőŢŤŦũūŭůűųŹŻŽǿȚΖΤήηοόТорђћѳ"),
  (612, "μ"),
  (615, "άαвийцьѝ"),
  (618, "б"),
  (619, "ρ"),
  (622, "ЎУ"),
  (626, "З"),
  (635, "дл"),
  (644, "Ξ"),
  (667, "EPSVXYÈÉÊËÝÞĒĔĖĘĚŚŜŞŠŶŸȘΕΛΡΥΧΫЀЅЕРХỲ"),
  (669, "Ё"),
  (684, "σ"),
  (702, "Л"),
  (703, "Ч"),
  (708, "ŉ"),
  (709, "ж"),
  (711, "ЄЭ"),
  (712, "Д"),
  (715, "φ"),
  (719, "ďΔЏБИЙПЬЯ"),
  (722, "&ABCDHKNRUÀÁÂÃÄÅÇÐÑÙÚÛÜĀĂĄĆĈĊČĎĐĤĦĶŃŅŇŔŖŘŨŪŬŮŰŲǺΆΑΒΗΚΝΠЍАВНС"),
  (723, "Ŋ"),
  (729, "ъ"),
  (730, "Ц"),
  (737, "©®"),
  (740, "м"),
  (753, "ψ"),
  (766, "π"),
  (778, "GOQwÒÓÔÕÖØĜĞĠĢŌŎŐŵǾΘΟОѲẁẃẅ"),
  (785, "Ĳ"),
  (802, "Ω"),
  (809, "Ψ"),
  (821, "Φ"),
  (825, "Ό"),
  (833, "MΜМш"),
  (834, "¼½¾⅛⅜⅝⅞"),
  (838, "Ώ"),
  (844, "щ"),
  (845, "ωώ"),
  (853, "Έ"),
  (854, "Фыю"),
  (870, "Ъ"),
  (875, "Ћф"),
  (885, "Ђ"),
  (889, "%mæǽ"),
  (904, "Ж"),
  (906, "Ήњ"),
  (927, "Ύ"),
  (944, "WœŴẀẂẄ"),
  (969, "љ"),
  (975, "@"),
  (979, "Ы"),
  (1000, "ÆŒǼ—―…‰"),
  (1005, "Ш"),
  (1019, "Щ"),
  (1031, "Ю"),
  (1062, "Њ"),
  (1094, "Љ"),
  (1115, "№"),
]

// Noto Color Emoji stands in for these. A skin tone isn't listed, since it's part of another emoji.
const emoji_width = 1245

fn emoji() -> Text {
  var all = ""
  for range in (unicode.property_ranges("Emoji") else panic("it's a property")).chunks(2) {
    for code in max(range[0], 0x1f300)..=range[1] {
      if code is not 0x1f3fb..=0x1f3ff {
        all.push_char(Char.of(u32(code)) else panic("it's a character"))
      }
    }
  }

  all
}

pub fn letters() -> List<Char> { width_of.keys() }

const width_of: Map<Char, Int> = Map.of_pairs(
  (widths + [(emoji_width, emoji())]).flat_map(
    ((each, group)) => group.char_list().map(letter => (letter, each))
  )
)

pub fn width(text: Str, size: Int) -> Int {
  total = text.char_list().sum(letter => width_of.get(letter) else panic("no width for {letter}"))
  (total * size).ceil_div(1000)
}

// These are how far an accent may rise above the baseline, and a tail drop below it.
pub fn ascent(size: Int) -> Int { size * 905 / 1000 }
pub fn descent(size: Int) -> Int { size * 212 / 1000 }
