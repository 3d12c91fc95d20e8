const salon = """
  step cape: .
  step wash: .
  step shampoo, needs wash: .
  step rinse, picture wash, needs shampoo: .
  break drip, needs rinse: .
  choice
    step scissors: .
  or
    step headphones, needs clippers: .
    break wiggle: .
    step clippers: .
  or
    step comb: .
  end
  step brush, needs clippers cape: .
  step home: .
  """

// Writes a path such as "cape (toy | book *wiggle)".
fn outline(path: [Part]) -> Text {
  path
    .map(part => match part {
      :step(stop) => stop.name
      :pause(stop) => "*{stop.name}"
      :choice(options) => "({options.map(option => outline(option)).join(" | ")})"
    })
    .join(" ")
}

fn skip(text: Str, skips: [Text]) -> Text { outline(plan(visit.parse(text).path, skips).path) }

test "with nothing skipped, the path is as it was written" {
  expect skip(salon, []) == outline(visit.parse(salon).path)
}

test "a skipped step takes with it all that depends on it, before or after" {
  expect skip(salon, ["shampoo"])
    == "cape wash (scissors | headphones *wiggle clippers | comb) brush home"
  expect skip(salon, ["wash", "clippers"]) == "cape (scissors | comb) home"
}

test "a choice with one option left is no longer a choice, and one with none is gone" {
  expect skip(salon, ["wash", "scissors", "comb"]) == "cape headphones *wiggle clippers brush home"
  expect skip(salon, ["wash", "scissors", "comb", "clippers"]) == "cape home"
}

test "a choice that's emptied takes the option that held it" {
  text = "choice\nchoice\nstep toy: .\nor\nstep book: .\nend\nor\nstep ball: .\nend"
  expect skip(text, ["toy"]) == "(book | ball)"
  expect skip(text, ["ball"]) == "(toy | book)"
  expect skip(text, ["toy", "book"]) == "ball"
}

test "a skip takes out its picture under any name" {
  text = "step edges, picture clippers: .\nbreak try, picture clippers: .\nstep home: ."
  expect skip(text, ["clippers"]) == "home"
  expect skip(text, ["edges"]) == "*try home"
}

test "steps that need each other stay or go together" {
  text = "step wash, needs towel: .\nstep towel, needs wash towel: .\nstep home: ."
  expect skip(text, []) == "wash towel home"
  expect skip(text, [each("wash", "towel")]) == "home"
}

test "a skip that matches nothing is refused, and so is an empty visit" {
  expect skip(salon, ["clipers"]) fails Refusal.unknown_skip("clipers")
  expect skip("step cape: .\nbreak drink: .", ["cape"]) fails Refusal.no_steps
  expect skip("", []) fails Refusal.no_steps
}

test "staff are told why each stop was left out" {
  path = visit.parse(salon).path
  skips: List<Text> = ["wash", "clippers", "cape"]
  expect explain(path, skips, plan(path, skips)) == [
    "Left out cape, which is skipped.",
    "Left out wash, which is skipped.",
    "Left out shampoo, which needs wash.",
    "Left out rinse, which shows the skipped picture wash.",
    "Left out drip, which needs rinse.",
    "Left out headphones, which needs clippers.",
    "Left out wiggle, which is in an option that has no step left.",
    "Left out clippers, which is skipped.",
    "Left out brush, which needs clippers and cape.",
  ]
}
