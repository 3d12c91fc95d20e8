import ./reading

const salon = """
  step chair: .
  choice
    step wash: .
    instead shampoo: .
    break toy: .
  or
    step spray: .
  or
    step wipe, picture towel: .
  end
  choice
    step scissors: .
  or
    step ears, picture headphones: .
    choice
      step clippers: .
    or
      step trimmer, picture clippers: .
    end
    choice
      step book: .
    or
      step ball: .
    end
  end
  """

fn unpicked(picks: [Text]) -> Text {
  find_unpicked(reading.parse(salon).path, picks).keys().sorted().join(" ")
}

test "a pick passes over all that's in the options before and after its own" {
  expect unpicked([]) == ""
  expect unpicked(["spray"]) == "shampoo toy wash wipe"
  expect unpicked(["scissors"]) == "ball book clippers ears trimmer"
}

test "a pick settles every choice around it, and none beside it" {
  expect unpicked(["ears"]) == "scissors"
  expect unpicked(["trimmer"]) == "clippers scissors"
}

test "picks may share an option, or be repeated" {
  expect unpicked(["trimmer", "ears", "book", "trimmer"]) == "ball clippers scissors"
}

test "only a step inside a choice can be picked, and not by its picture" {
  expect unpicked([each("", "wsh", "chair", "shampoo", "toy", "towel")]) fails BadPick.unknown(_)
}

test "picks in different options of one choice clash, however deep they are" {
  expect unpicked(["wipe", "wash"]) fails BadPick.clash("wipe", "wash")
  expect unpicked(["scissors", "trimmer"]) fails BadPick.clash("scissors", "trimmer")
  expect unpicked(["trimmer", "scissors"]) fails BadPick.clash("trimmer", "scissors")
}

test "the first bad pick is reported, with the earliest pick that it clashes with" {
  expect unpicked(["wash", "chair", "spray", "toy"]) fails BadPick.unknown("chair")
  expect unpicked(["wash", "spray", "chair"]) fails BadPick.clash("wash", "spray")
  expect unpicked(["wash", "book", "ball", "spray"]) fails BadPick.clash("book", "ball")
  expect unpicked(["wash", "book", "ears", "scissors"]) fails BadPick.clash("book", "scissors")
  expect unpicked(["ears", "clippers", "trimmer"]) fails BadPick.clash("clippers", "trimmer")
}
