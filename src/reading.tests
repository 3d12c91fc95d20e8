import random
import ./made_up
import ./model

const example = """
  # Sam comes on Tuesdays.
  title Sam's haircut

  step Cape: I put on the cape
  choice
    step scissors: Snip: snip
  or
    step ears, picture headphones, needs clippers: I wear ear defenders
    step clippers, needs cape ears: Buzz
    break wiggle: I can wiggle
  end
  break drink, needs cape: I can have a drink
  skip Dryer, gel
  skip wash
  """

fn stop(line_number: Int, name: Str, picture: Picture, words: Str, needs: [Text] = []) -> Stop {
  Stop { line_number, name, picture, words, needs }
}

fn mistake_in(file: Str) -> Mistake? {
  _ = parse(file) catch mistake { return mistake }
  none
}

fn expect_mistake(file: Str, line_number: Int, problem: Problem) {
  expect mistake_in(file) == Mistake { line_number, problem }
}

fn one_of(edit rng: random.Rng, texts: [Text]) -> Text { texts[rng.below(texts.size)] }

fn in_any_case(edit rng: random.Rng, text: Str) -> Text {
  text.char_list().map(c => one_of(edit rng, ["{c}", "{unicode.upper_char(c)}"])).join("")
}

test "a file is read into a path" {
  expect parse(example) == Visit {
    title: "Sam's haircut",
    path: [
      :step(stop(4, "cape", :cape, "I put on the cape")),
      :choice(Choice {
        line_number: 5,
        options: [
          [:step(stop(6, "scissors", :scissors, "Snip: snip"))],
          [
            :step(stop(8, "ears", :headphones, "I wear ear defenders", ["clippers"])),
            :step(stop(9, "clippers", :clippers, "Buzz", ["cape", "ears"])),
            :pause(stop(10, "wiggle", :pause, "I can wiggle")),
          ],
        ],
      }),
      :pause(stop(12, "drink", :drink, "I can have a drink", ["cape"])),
    ],
    skips: ["dryer", "gel", "wash"],
  }
}

test "a file from a Windows editor reads the same" {
  expect parse("\u{feff}" + example.replace("\n", "\r\n").replace("  ", "\t")) == parse(example)
}

// Unicode requires a new line after each of these.
const line_ends: List<Text> = [
  "\r\n",
  "\n",
  "\r",
  "\u{b}",
  "\u{c}",
  "\u{85}",
  "\u{2028}",
  "\u{2029}",
]

test "a file reads the same however its lines end, and a mistake keeps its line" (seed: u32) {
  var rng = random.new(seed)
  plain = made_up.visit(seed).file
  var mixed = ""
  for line in plain.lines() { mixed.add(line + line_ends[rng.below(line_ends.size)]) }

  expect parse(mixed) == parse(plain)
  expect_mistake(mixed + "oops", plain.lines().size + 1, :unknown_keyword("oops"))
}

test "a choice may hold another" {
  text = "choice\nchoice\nstep toy: a\nor\nstep book: b\nend\nor\nstep no: c\nend"
  inner = Choice {
    line_number: 2,
    options: [[:step(stop(3, "toy", :toy, "a"))], [:step(stop(5, "book", :book, "b"))]],
  }

  outer = Choice { line_number: 1, options: [[:choice(inner)], [:step(stop(8, "no", :no, "c"))]] }
  expect parse(text).path == [:choice(outer)]
}

test "a stand-in replaces the step above it, past blank lines, comments and other stand-ins" {
  path = parse("step dryer: a\n\n# Or:\nInstead towel: b\ninstead wait: c\nstep home: d").path
  [:step(dryer), :step(towel), :step(wait), :step(home)] = path else panic("four steps")
  expect dryer.replaces is none and home.replaces is none
  expect towel.replaces == "dryer" and wait.replaces == "dryer"
}

test "essential goes anywhere among a step's details" {
  details = each(
    "Essential, picture towel, needs dry",
    "picture towel, essential, needs dry",
    "needs dry, picture towel,essential ",
  )
  expect parse("step dry, {details}: a").path
    == [:step(Stop { ..stop(1, "dry", :towel, "a", ["dry"]), is_essential: true })]
}

test "essential and instead can still be names" {
  name = each("essential", "instead")
  expect parse("step {name}, picture toy, needs {name}: a").path
    == [:step(stop(1, name, :toy, "a", [name]))]
}

test "a name may be a word of Hindi, Thai or Turkish" {
  expect parse("step {each("कंघी", "หวี", "İz")}, picture comb: a").path.size == 1
}

test "every letter can be a name, and so can one with a vowel sign or an accent" {
  for code in 0..0x3000 {
    c = Char.of(u32(code)) else panic("these are all characters")
    name = match unicode.category(c).label {
      "Lu" | "Ll" | "Lt" | "Lm" | "Lo" => "{c}"
      "Mn" | "Mc" if not unicode.is_default_ignorable(c) => "a{c}"
      else => continue
    }

    expect parse("step {name}, picture comb, needs {name}: a").path.size == 1
  }
}

test "a mistake is reported with its line" {
  expect_mistake("\nskp wash", 2, :unknown_keyword("skp"))
  expect_mistake("choice Scissors or clippers?", 1, :unexpected_words("choice"))
  expect_mistake(each("step cape", "step cape: ", "break", "title", "skip"), 1, :missing_words)
  expect_mistake("title a\ntitle b", 2, :second_title)
  expect_mistake("step my cape: a", 1, :bad_name("my cape"))
  expect_mistake("step cape\u{fe0f}: a", 1, :bad_name("cape\u{fe0f}"))
  expect_mistake("step ca\u{ad}pe: a", 1, :bad_name("ca\u{ad}pe"))
  expect_mistake("step : a", 1, :bad_name(""))
  expect_mistake("step cape: a\nbreak CAPE: b", 2, :repeated_name("cape"))
  expect_mistake("step cape, needs: a", 1, :bad_detail("needs"))
  expect_mistake("step cape, needs wash, comb: a", 1, :bad_detail("comb"))
  expect_mistake("step a, picture toy, picture ball: a", 1, :bad_detail("picture ball"))
  expect_mistake("step razor: a", 1, :unknown_picture("razor"))
  expect_mistake("break toy, picture razor: a", 1, :unknown_picture("razor"))
  expect_mistake("step towel, needs wsh: a\nstep wash: b", 1, :unknown_step("wsh"))
  expect_mistake("break drink: a\nstep towel, needs drink: b", 2, :unknown_step("drink"))
  expect_mistake("step cape: a\nor", 2, :outside_choice("or"))
  expect_mistake("step cape: a\nend", 2, :outside_choice("end"))
  expect_mistake("choice\nstep toy: a\nor\nstep book: b", 1, :unended_choice)
  expect_mistake("choice\nstep toy: a\nend", 3, :single_option)
  expect_mistake("choice\nstep toy: a\nor\nbreak book: b\nend", 5, :option_without_step)
  expect_mistake("choice\n".repeat(101), 101, :too_deep)
}

test "the first unknown need is reported, ahead of an earlier detail after the colon" {
  file = """
    step comb: My hair is combed, essential
    choice
      step wash: Warm water
      break drink, needs wash toy: I can have a drink
    or
      step spray, needs wsh: A little spray
    end
    break toy: I can cuddle my toy
    """
  expect_mistake(file, 4, :unknown_step("toy"))
}

test "an error gives its mistake's line, and the word that's at fault" (line_number: Int) {
  keyword = each("picture", "needs", "essential")
  messages: List<(Problem, Text)> = [
    (:detail_in_words(keyword), "\"{keyword}\" goes before the colon"),
    (:step_commented_out, `the step above this "instead" is commented out`),
    (:unknown_step("toy"), `this needs "toy", but no step has that name`),
  ]
  for (problem, message) in messages {
    mistake = Mistake { line_number, problem }
    expect "{mistake}" == "line {line_number}: {message}"
  }
}

test "a stand-in has to follow a step, and is written like one" {
  above = each(
    "",
    "step cape: a\nbreak toy: b\n",
    "step cape: a\nskip cape\n",
    "step cape: a\ntitle b\n",
    "step cape: a\nchoice\n",
    "choice\nstep cape: a\nor\n",
    "choice\nstep cape: a\nor\nstep toy: b\nend\n",
  )
  expect_mistake("{above}instead towel: c", above.lines().size + 1, :stray_stand_in)
  expect_mistake("step cape: a\ninstead", 2, :missing_words)
  expect_mistake("step cape: a\ninstead cape: b", 2, :repeated_name("cape"))
  expect_mistake("step cape: a\ninstead shirt: b", 2, :unknown_picture("shirt"))
}

test "the first stand-in, or step with one, that depends on a stand-in is a mistake" {
  expect_mistake("step cape, needs towel: a\ninstead towel: b", 1, :needs_stand_in)
  expect_mistake("step cape: a\ninstead towel, needs towel: b", 2, :needs_stand_in)
  expect_mistake("step cape: a\ninstead towel: b\ninstead no, needs towel: c", 3, :needs_stand_in)

  indirect = """
    step comb, needs brush: a
    step wash: b
    instead spray, needs comb: c
    step brush, needs gel: d
    step gel, needs towel: e
    instead no: f
    step cape: g
    instead towel: h
    skip spray
    """
  expect_mistake(indirect, 3, :needs_stand_in)
}

test "needing a step that has a stand-in isn't needing the stand-in" {
  text = "step wash: a\ninstead spray: b\nstep dryer, needs wash: c\ninstead towel, needs wash: d"
  expect parse(text).path.size == 4
}

test "only a step or a choice can be essential" {
  keyword = each("break", "instead")
  expect_mistake("step cape: a\n{keyword} toy, essential: b", 2, :misplaced_essential)
  expect_mistake("step cape, essential cape: a", 1, :bad_detail("essential cape"))
  expect_mistake("choice essential cut", 1, :unexpected_words("choice"))
  expect_mistake("choice\nstep toy: a\nor essential", 3, :unexpected_words("or"))
}

// Returns something to follow a comma in a card's words, and its keyword if it's really a detail.
fn make_phrase(edit rng: random.Rng, named: model.Stop, step: Str) -> (Text, Text?) {
  picture = Picture.all[rng.below(Picture.all.size)].name
  need: Text? = if named.kind is :pause { none } else { "needs" }
  phrases: List<(Text, Text?)> = [
    ("essential", "essential"),
    ("picture {picture}", "picture"),
    ("needs {named.name}", need),
    ("needs {step}  {named.name}", need),
    ("", none),
    ("essential oil", none),
    ("not essential", none),
    ("essential.", none),
    ("picture", none),
    ("picture {step}", none),
    ("picture {picture} {picture}", none),
    ("needs", none),
    ("needs {picture}", none),
    ("needs {step} soon", none),
    ("it needs {step}", none),
  ]

  phrases[rng.below(phrases.size)]
}

test "the first detail in any card's words is refused, and other words are kept" (seed: u32) {
  var rng = random.new(seed)
  made = made_up.visit(seed)
  var lines = split_lines(made.file), stops = list_stops(parse(made.file).path)
  names = stops.map(each => each.name)
  steps = names.filter(name => made.model.stop_named(name).kind is not :pause)

  var mistakes = List<Mistake>()
  for edit each in stops {
    while rng.below(names.size + 3) < 3 {
      named = made.model.stop_named(one_of(edit rng, names))
      step = one_of(edit rng, steps)
      (phrase, keyword) = make_phrase(edit rng, named, step)
      added = one_of(edit rng, [",", ", ", " ,\u{a0}"]) + in_any_case(edit rng, phrase)
      lines[each.line_number - 1] += added
      each.words += added
      if keyword is some(word) {
        mistakes.push(Mistake { line_number: each.line_number, problem: :detail_in_words(word) })
      }
    }

    each.words = unicode.words(each.words).join(" ")
  }

  file = lines.join("\n")
  expect mistake_in(file) == mistakes.first()
  if mistakes.is_empty() { expect list_stops(parse(file).path) == stops }
}

const notes: List<Text> = [
  "#", "# too loud", "#maybe, needs n0", "## a #2, essential", "# step n0: Ask mum", "#n1", "#é",
]

test "a note at the end of any line changes nothing" (seed: u32, anything: Text) {
  var rng = random.new(seed), plain = "", noted = ""
  any_note = "# " + unicode.words(anything).join(" ")
  for written in made_up.visit(seed).file.lines() {
    for line in ["{written}", one_of(edit rng, ["# Gently", "#1", "# Step down a little"])] {
      space = one_of(edit rng, [" ", "\t", "  ", "\u{a0}"])
      plain.add("{line}\n")
      noted.add("{line}{space}{one_of(edit rng, notes + [any_note])}\n")
    }
  }

  expect parse(noted) == parse(plain)
}

test "a # is kept before a digit from 0 to 9, or inside a word, and nowhere else" {
  for code in 0x21..0x700 {
    c = Char.of(u32(code)) else panic("these are all characters")
    if c.is_space() or c == '#' { continue }

    kept: Text = match c {
      '0'..='9' => "A {c}# #{c} guard"
      '\u{ad}' => "A"  // A soft hyphen is ignored, so the # after it begins a word.
      else => "A {c}#"
    }

    read = parse("title A {c}# #{c} guard\nstep comb: A {c}# #{c} guard")
    expect read.title == kept and read.path == [:step(stop(2, "comb", :comb, kept))]
  }
}

test "commenting out a step or a stand-in never gives a stand-in to another step" {
  sign = each("#", "# ", "  ##\t", "# # ")
  lines: List<Text> = [
    "step brush: a",
    "instead comb: b",
    "STEP dryer, essential: c # loud",
    "instead towel: d",
    "instead wait: e",
    "step gel: A #2 pot",
    "Step cape : f",
    "instead smile: g",
  ]

  whole = list_stops(parse(lines.join("\n")).path)

  // Each bit says whether a line is commented out, and the first never is.
  for bits in 0..1 << lines.size by 2 {
    var file = "", kept = List<Stop>()
    for at, line in lines {
      is_kept = (bits >> at) & 1 == 0
      file.add(if is_kept { "{line}\n" } else { "{sign}{line}\n" })
      if is_kept { kept.push(whole[at]) }
    }

    if kept.first_where(one => kept.all(step => step.name != one.place())) is some(orphan) {
      expect_mistake(file, orphan.line_number, :step_commented_out)
    } else {
      expect list_stops(parse(file).path) == kept
    }
  }
}

test "a comment is only a step if it begins with that word, and has a colon before any note" {
  other = each(
    "",
    "#",
    "# step dryer",
    "# Steps: two",
    "# Step: gently",
    "# Next step: dry",
    "#1 step a: b",
    "# Step down # Mum says: slowly",
  )
  expect parse("step cape: a\n{other}\ninstead towel: b").path.size == 2
  expect_mistake("step cape: a\n# Step 2: dry\n{other}\ninstead towel: b", 4, :step_commented_out)
}

test "a commented-out step is reported after a break too, but not if no step is above it" {
  expect_mistake(
    "step cape: a\nbreak toy: b\n#step dryer: c\ninstead towel: d",
    4,
    :step_commented_out,
  )
  expect_mistake("#step dryer: c\ninstead towel: d", 2, :stray_stand_in)
  expect_mistake("break toy: b\n#step dryer: c\ninstead towel: d", 3, :stray_stand_in)
}

test "a soft hyphen doesn't hide a mistake" {
  file = each(
    "step wash: Wet, ~es~sential",
    "step wash: Wet, needs ~ wa~sh",
    "step wash: ~ ~",
    "title ~",
    "step cape: a\n~#~st~ep dryer: b\ninstead towel: c",
  )
  mistake = mistake_in(file.replace("~", ""))
  expect mistake is not none and mistake_in(file.replace("~", "\u{ad}")) == mistake
}

test "a damaged file is read or refused, and never crashes" (at: u16, length: u8, put: Text) {
  start = Int(at) % example.size
  damaged = "{example[..start]}{put}{example[min(start + Int(length) % 12, example.size)..]}"
  var plain = damaged
  for line_end in line_ends { plain = plain.replace(line_end, "\n") }
  _ = parse(damaged) catch mistake { expect 1 <= mistake.line_number <= plain.lines().size }
}
