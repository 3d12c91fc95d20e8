const salon = """
  step cape: .
  step wash: .
  step shampoo, needs wash: .
  step rinse, picture wash, needs shampoo: .
  break drip, needs rinse: .
  choice
    step scissors: .
  or
    step headphones, needs clippers: .
    break wiggle: .
    step clippers: .
  or
    step comb: .
  end
  step brush, needs clippers cape: .
  step home: .
  """

// Writes a path such as "cape (toy | book *wiggle)".
fn outline(path: [Part]) -> Text {
  path
    .map(part => match part {
      :step(stop) => stop.name
      :pause(stop) => "*{stop.name}"
      :choice(Choice { options, .. }) => "({options.map(option => outline(option)).join(" | ")})"
    })
    .join(" ")
}

fn skip(text: Str, skips: [Text]) -> Text { outline(plan(visit.parse(text).path, skips).path) }

test "with nothing skipped, the path is as it was written" {
  expect skip(salon, []) == outline(visit.parse(salon).path)
}

test "a skipped step takes with it all that depends on it, before or after" {
  expect skip(salon, ["shampoo"])
    == "cape wash (scissors | headphones *wiggle clippers | comb) brush home"
  expect skip(salon, ["wash", "clippers"]) == "cape (scissors | comb) home"
}

test "a choice with one option left is no longer a choice, and one with none is gone" {
  expect skip(salon, ["wash", "scissors", "comb"]) == "cape headphones *wiggle clippers brush home"
  expect skip(salon, ["wash", "scissors", "comb", "clippers"]) == "cape home"
}

test "a choice that's emptied takes the option that held it" {
  text = "choice\nchoice\nstep toy: .\nor\nstep book: .\nend\nor\nstep ball: .\nend"
  expect skip(text, ["toy"]) == "(book | ball)"
  expect skip(text, ["ball"]) == "(toy | book)"
  expect skip(text, ["toy", "book"]) == "ball"
}

test "a skip takes out its picture under any name" {
  text = "step edges, picture clippers: .\nbreak try, picture clippers: .\nstep home: ."
  expect skip(text, ["clippers"]) == "home"
  expect skip(text, ["edges"]) == "*try home"
}

test "steps that need each other stay or go together" {
  text = "step wash, needs towel: .\nstep towel, needs wash towel: .\nstep home: ."
  expect skip(text, []) == "wash towel home"
  expect skip(text, [each("wash", "towel")]) == "home"
}

test "a skip that matches nothing is refused, and so is an empty visit" {
  expect skip(salon, ["clipers"]) fails Refusal.unknown_skip("clipers")
  expect skip("step cape: .\nbreak drink: .", ["cape"]) fails Refusal.no_steps
  expect skip("", []) fails Refusal.no_steps
}

test "staff are told why each stop was left out" {
  path = visit.parse(salon).path
  skips: List<Text> = ["wash", "clippers", "cape"]
  expect explain(path, skips, plan(path, skips)) == [
    "Left out cape, which is skipped.",
    "Left out wash, which is skipped.",
    "Left out shampoo, which needs wash.",
    "Left out rinse, which shows the skipped picture wash.",
    "Left out drip, which needs rinse.",
    "Left out headphones, which needs clippers.",
    "Left out wiggle, which is in an option that has no step left.",
    "Left out clippers, which is skipped.",
    "Left out brush, which needs clippers and cape.",
  ]
}

const drying = """
  step hang, picture door, needs towel: .
  step chair: .
  step dryer, needs chair: .
  instead towel, needs comb: .
  instead air, picture wait: .
  break toy, needs air: .
  step brush, needs dryer: .
  step comb: .
  """

fn report(text: Str, skips: [Text]) -> List<Text> {
  path = visit.parse(text).path
  explain(path, skips, plan(path, skips))
}

test "a place goes to its step, or else to the first stand-in that isn't ruled out" {
  expect skip(drying, []) == "chair dryer brush comb"
  expect skip(drying, ["dryer"]) == "hang chair towel comb"
  expect skip(drying, ["chair"]) == "hang towel comb"
  expect skip(drying, ["dryer", "towel"]) == "chair air *toy comb"
  expect skip(drying, ["dryer", "comb"]) == "chair air *toy"
  expect skip(drying, ["dryer", "towel", each("air", "wait")]) == "chair comb"
}

test "a stand-in that needs its own step is never drawn" {
  text = "step dryer: .\ninstead towel, needs dryer: .\ninstead wait: ."
  expect skip(text, []) == "dryer"
  expect skip(text, ["dryer"]) == "wait"
}

test "a stand-in that isn't tried doesn't take its picture from other steps" {
  expect skip("step dryer: .\ninstead towel: .\nstep neck, picture towel: .", []) == "dryer neck"
}

test "a stand-in keeps its option, and that option's breaks" {
  text = "choice\nstep wash: .\ninstead towel: .\nbreak toy: .\nor\nstep spray: .\nend"
  expect skip(text, ["wash"]) == "(towel *toy | spray)"
  expect skip(text, ["wash", "towel"]) == "spray"
}

test "staff are told of each stand-in that was tried, and of no other" {
  expect report(drying, ["towel", "wait"])
    == ["Left out hang, which needs towel.", "Left out toy, which needs air."]
  expect report(drying, ["dryer", "comb"]) == [
    "Left out hang, which needs towel.",
    "Left out dryer, which is skipped.",
    "Left out towel, which needs comb.",
    "Drew air in place of dryer.",
    "Left out brush, which needs dryer.",
    "Left out comb, which is skipped.",
  ]
}

fn expect_lost(text: Str, skips: [Text], line_number: Int, kind: LossKind) {
  _ = skip(text, skips) catch Refusal(refusal) {
    expect refusal == :lost_essential(Loss { line_number, kind })
    return
  }

  expect false
}

test "an essential step needs itself or a stand-in to be drawn" {
  text = "step chair: .\nstep dryer, needs chair, essential: .\ninstead towel: .\nstep home: ."
  expect skip(text, ["towel"]) == "chair dryer home"
  expect skip(text, ["chair"]) == "towel home"
  expect_lost(text, [each("chair", "dryer"), "towel"], 2, :step)
}

const nested = """
  choice essential
    Choice Essential
      step scissors: .
      break toy: .
    or
      step clippers: .
      instead comb: .
    end
  or
    step brush, essential: .
  or
    step gel: .
  end
  """

test "an essential choice needs a step or a stand-in, and a break won't do" {
  expect skip(nested, ["scissors", "clippers"]) == "(comb | brush | gel)"
  expect_lost(nested, ["scissors", "clippers", "comb"], 2, :choice)
}

test "an essential step can't go with its option" { expect_lost(nested, ["brush"], 10, :step) }

test "an unknown skip is reported first, then the first lost essential, then an empty visit" {
  all: List<Text> = ["scissors", "clippers", "comb", "brush", "gel"]
  expect skip(nested, all + ["wsh"]) fails Refusal.unknown_skip("wsh")
  expect_lost(nested, all[..4], 2, :choice)
  expect_lost(nested, all, 1, :choice)
}
