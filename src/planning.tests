import ./reading
import ./reporting

const salon = """
  step cape: .
  step wash: .
  step shampoo, needs wash: .
  step rinse, picture wash, needs shampoo: .
  break drip, needs rinse: .
  choice
    step scissors: .
  or
    step headphones, needs clippers: .
    break wiggle: .
    step clippers: .
  or
    step comb: .
  end
  step brush, needs clippers cape: .
  step home: .
  """

// Writes a path such as "cape (toy | book *wiggle)".
fn outline(path: [Part]) -> Text {
  path
    .map(part => match part {
      :step(stop) => stop.name
      :pause(stop) => "*{stop.name}"
      :choice(Choice { options, .. }) => "({options.map(option => outline(option)).join(" | ")})"
    })
    .join(" ")
}

fn skip(text: Str, skips: [Text], picks: [Text] = []) -> Text {
  outline(plan(reading.parse(text).path, skips, picks).path)
}

fn report(text: Str, skips: [Text], picks: [Text] = []) -> List<Text> {
  path = reading.parse(text).path
  reporting.explain(path, skips, plan(path, skips, picks))
}

test "with nothing skipped, the path is as it was written" {
  expect skip(salon, []) == outline(reading.parse(salon).path)
}

test "a skipped step takes with it all that depends on it, before or after" {
  expect skip(salon, ["shampoo"])
    == "cape wash (scissors | headphones *wiggle clippers | comb) brush home"
  expect skip(salon, ["wash", "clippers"]) == "cape (scissors | comb) home"
}

test "a choice with one option left is no longer a choice, and one with none is gone" {
  expect skip(salon, ["wash", "scissors", "comb"]) == "cape headphones *wiggle clippers brush home"
  expect skip(salon, ["wash", "scissors", "comb", "clippers"]) == "cape home"
}

test "a choice that's emptied takes the option that held it" {
  text = "choice\nchoice\nstep toy: .\nor\nstep book: .\nend\nor\nstep ball: .\nend"
  expect skip(text, ["toy"]) == "(book | ball)"
  expect skip(text, ["ball"]) == "(toy | book)"
  expect skip(text, ["toy", "book"]) == "ball"
}

test "a skip takes out its picture under any name" {
  text = "step edges, picture clippers: .\nbreak try, picture clippers: .\nstep home: ."
  expect skip(text, ["clippers"]) == "home"
  expect skip(text, ["edges"]) == "*try home"
}

test "steps that need each other stay or go together" {
  text = "step wash, needs towel: .\nstep towel, needs wash towel: .\nstep home: ."
  expect skip(text, []) == "wash towel home"
  expect skip(text, [each("wash", "towel")]) == "home"
}

test "a skip that matches nothing is refused, and so is an empty visit" {
  expect skip(salon, ["clipers"]) fails Refusal.unknown_skip("clipers")
  expect skip("step cape: .\nbreak drink: .", ["cape"]) fails Refusal.no_steps
  expect skip("", []) fails Refusal.no_steps
}

test "staff are told why each stop was left out" {
  expect report(salon, ["wash", "clippers", "cape"]) == [
    "Left out cape, which is skipped.",
    "Left out wash, which is skipped.",
    "Left out shampoo, which needs wash.",
    "Left out rinse, which shows the skipped picture wash.",
    "Left out drip, which needs rinse.",
    "Left out headphones, which needs clippers.",
    "Left out wiggle, which is in an option that has no step left.",
    "Left out clippers, which is skipped.",
    "Left out brush, which needs clippers and cape.",
  ]
}

const drying = """
  step hang, picture door, needs towel: .
  step chair: .
  step dryer, needs chair: .
  instead towel, needs comb: .
  instead air, picture wait: .
  break toy, needs air: .
  step brush, needs dryer: .
  step comb: .
  """

test "a place goes to its step, or else to the first stand-in that isn't ruled out" {
  expect skip(drying, []) == "chair dryer brush comb"
  expect skip(drying, ["dryer"]) == "hang chair towel comb"
  expect skip(drying, ["chair"]) == "hang towel comb"
  expect skip(drying, ["dryer", "towel"]) == "chair air *toy comb"
  expect skip(drying, ["dryer", "comb"]) == "chair air *toy"
  expect skip(drying, ["dryer", "towel", each("air", "wait")]) == "chair comb"
}

test "a stand-in that needs its own step is never drawn" {
  text = "step dryer: .\ninstead towel, needs dryer: .\ninstead wait: ."
  expect skip(text, []) == "dryer"
  expect skip(text, ["dryer"]) == "wait"
}

test "a stand-in that isn't tried doesn't take its picture from other steps" {
  expect skip("step dryer: .\ninstead towel: .\nstep neck, picture towel: .", []) == "dryer neck"
}

test "a stand-in keeps its option, and that option's breaks" {
  text = "choice\nstep wash: .\ninstead towel: .\nbreak toy: .\nor\nstep spray: .\nend"
  expect skip(text, ["wash"]) == "(towel *toy | spray)"
  expect skip(text, ["wash", "towel"]) == "spray"
}

test "staff are told of each stand-in that was tried, and of no other" {
  expect report(drying, ["towel", "wait"])
    == ["Left out hang, which needs towel.", "Left out toy, which needs air."]
  expect report(drying, ["dryer", "comb"]) == [
    "Left out hang, which needs towel.",
    "Left out dryer, which is skipped.",
    "Left out towel, which needs comb.",
    "Drew air in place of dryer.",
    "Left out brush, which needs dryer.",
    "Left out comb, which is skipped.",
  ]
}

fn expect_lost(
  text: Str,
  skips: [Text],
  line_number: Int,
  kind: essentials.LossKind,
  picks: [Text] = [],
) {
  _ = skip(text, skips, picks) catch Refusal(refusal) {
    expect refusal == :lost_essential(Loss { line_number, kind })
    return
  }

  expect false
}

test "an essential step needs itself or a stand-in to be drawn" {
  text = "step chair: .\nstep dryer, needs chair, essential: .\ninstead towel: .\nstep home: ."
  expect skip(text, ["towel"]) == "chair dryer home"
  expect skip(text, ["chair"]) == "towel home"
  expect_lost(text, [each("chair", "dryer"), "towel"], 2, :step)
}

const nested = """
  choice essential
    Choice Essential
      step scissors: .
      break toy: .
    or
      step clippers: .
      instead comb: .
    end
  or
    step brush, essential: .
  or
    step gel: .
  end
  """

test "an essential choice needs a step or a stand-in, and a break won't do" {
  expect skip(nested, ["scissors", "clippers"]) == "(comb | brush | gel)"
  expect_lost(nested, ["scissors", "clippers", "comb"], 2, :choice)
}

test "an essential step can't go with its option" { expect_lost(nested, ["brush"], 10, :step) }

test "an unknown skip is reported first, then the first lost essential, then an empty visit" {
  all: List<Text> = ["scissors", "clippers", "comb", "brush", "gel"]
  expect skip(nested, all + ["wsh"]) fails Refusal.unknown_skip("wsh")
  expect_lost(nested, all[..4], 2, :choice)
  expect_lost(nested, all, 1, :choice)
}

const washing = """
  step hang, picture door, needs towel: .
  choice
    step wash: .
    instead shampoo: .
    step towel: .
    break toy: .
  or
    step spray: .
    choice
      step book: .
    or
      step ball: .
    end
  end
  step dryer, needs wash: .
  instead pat, picture towel: .
  break drink, needs shampoo: .
  step home: .
  """

test "a picked option takes its choice's place, and a choice inside it is still offered" {
  expect skip(washing, [], picks: ["towel"]) == "hang wash towel *toy dryer home"
  expect skip(washing, [], picks: ["spray"]) == "spray (book | ball) pat home"
  expect skip(washing, [], picks: ["ball"]) == "spray ball pat home"
}

test "a skip outranks a pick, and doesn't bring the other options back" {
  expect skip(washing, ["wash"], picks: ["wash"]) == "hang shampoo towel *toy pat *drink home"
  expect skip(washing, ["ball"], picks: ["ball"]) == "spray pat home"
  expect report(washing, ["wash", "shampoo", "towel"], picks: ["wash"])
    .has("Left out toy, which is in an option that has no step left.")
  expect skip(washing, ["wash", "shampoo", "towel"], picks: ["wash"]) == "home"
}

test "staff are told of an unpicked option's steps and breaks, and of what needed them" {
  expect report(washing, each([], ["wash", "toy"], ["wash", "shampoo"]), picks: ["spray"]) == [
    "Left out hang, which needs towel.",
    "Left out wash, which is in an option that wasn't picked.",
    "Left out towel, which is in an option that wasn't picked.",
    "Left out toy, which is in an option that wasn't picked.",
    "Left out dryer, which needs wash.",
    "Drew pat in place of dryer.",
    "Left out drink, which needs shampoo.",
  ]
}

test "a picked step is left out if it needs a step in another option" {
  text = "choice\nstep gel: .\nor\nstep no, needs gel: .\nend\nstep home: ."
  expect skip(text, [], picks: ["no"]) == "home"
  expect report(text, [], picks: ["no"])
    == ["Left out gel, which is in an option that wasn't picked.", "Left out no, which needs gel."]
}

test "a pick can't lose an essential step or choice" {
  expect_lost(nested, [], 10, :step, picks: ["scissors"])
  expect_lost(nested, [], 2, :choice, picks: ["brush"])
  expect_lost(nested, ["gel"], 1, :choice, picks: ["gel"])
}

test "a bad pick is reported after an unknown skip, and before a lost essential" {
  all: List<Text> = ["scissors", "clippers", "comb", "brush", "gel"]
  expect skip(nested, ["wsh"], picks: ["gl"]) fails Refusal.unknown_skip("wsh")
  expect skip(nested, all, picks: ["gl"]) fails picking.BadPick.unknown("gl")
  expect skip(nested, all, picks: ["gel", "brush"]) fails picking.BadPick.clash("gel", "brush")
}
