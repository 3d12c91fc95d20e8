// These tests run the real main on a simulated machine.
import server/scenarios { CommandResult, check_concurrent, read_file, run_command, write_file }
import ./made_up { MadeUp }
import ./seen { Seen }

const salon = """
  title Sam's <first> cut & dry
  step cape: Cape on
  step wash: Wash time
  step towel, needs wash: Towel time
  step dryer: Dryer time
  step home: Home time
  skip dryer
  """

const gentle_salon = """
  step cape: I wear a cape
  instead shirt, picture smile: I wear my old shirt
  choice essential
    step scissors: Scissors go snip
  or
    step clippers: Clippers buzz
  end
  step dryer, essential: The dryer blows warm air
  # Gentler ways, best first.
  instead towel: A towel pats it dry
  instead air, picture wait: My hair dries by itself
  step uncape, picture brush, needs cape: The cape comes off
  step change, picture smile, needs shirt: I put on a clean shirt
  step home: We go home
  """

const choosy_salon = """
  step chair: I sit in the big chair
  choice
    step wash: Warm water on my hair
    instead shampoo: Dry shampoo is combed in
    step towel: A towel pats it dry
    break toy: I can cuddle my toy
  or
    step spray: A little spray of water
  end
  choice essential
    step scissors: Scissors go snip
  or
    step ears, picture headphones: I put on ear defenders
    choice
      step clippers: Clippers buzz
    or
      step trimmer, picture clippers: A small trimmer hums
    end
  end
  step pat, picture towel: A soft towel dries my hair
  """

const hyphenated = """
  step headphones: I wear noise-cancelling headphones
  step door: A sensory-friendly salon
  """

const missing_words = `some words are missing, as in "step cape: I put on the cape"`

const stray_stand_in = `"instead" goes straight after a step, or after another "instead"`

const needs_stand_in =
  "a stand-in, or a step that has one, can't need a stand-in, even through other steps"

// Runs `scene` on a machine that has the visit in a file called "in".
fn with_visit(file: Str, scene: fn()) {
  scenarios.run(main, autostart: false, files: [("in", file)], scene)
}

fn page(number: Int) -> Text { read_file("out/page-{number}.svg") else "" }

fn saved_pages() -> List<Seen> {
  var saved = List<Seen>()
  while read_file("out/page-{saved.size + 1}.svg") is some(svg) { saved.push(Seen(svg)) }
  saved
}

fn title_saved() -> List<Text> { Seen(page(1)).title.map(label => label.text) }

// These are the pictures on the first page.
fn pictures_saved() -> Text {
  seen.cards([Seen(page(1))]).map(card => card.symbols[0].name).join(" ")
}

fn words_saved() -> List<Text> { seen.cards(saved_pages()).map(card => card.words) }

fn lines_saved() -> List<Text> {
  seen.cards(saved_pages()).map(card => card.labels.map(label => label.text).join(" / "))
}

fn choices_saved() -> Int {
  Seen(page(1)).things.count(thing => thing.words == "I choose")
}

// The result of a run that ends by reporting `names` as unpicked.
fn passed_over(names: [Text], before: Str = "") -> CommandResult {
  lines = names.map(name => "Left out {name}, which is in an option that wasn't picked.\n")
  CommandResult { stdout: "{before}{lines.join("")}Saved 1 page.\n" }
}

fn refused(message: Str) -> CommandResult {
  CommandResult { exit_code: 1, stderr: "haircut-path: {message}\n" }
}

// Draws `file` in an empty folder, and then in one that has an earlier run's page. The two runs
// must end alike, and leave their folders as they were.
fn draw_in_vain(file: Str, options: Str) -> CommandResult {
  write_file("earlier", "step cape: An earlier visit")
  expect run_command("draw earlier -o out").exit_code == 0
  earlier = page(1)

  write_file("in", file)
  ran = run_command("draw in -o empty {options}")
  expect read_file("empty/page-1.svg") is none
  expect run_command("draw in -o out {options}") == ran
  expect page(1) == earlier and words_saved() == ["An earlier visit"]
  ran
}

// A mistake in the file is reported whatever is skipped or picked.
fn expect_file_refused(file: Str, message: Str) {
  skips = ["wash", "brush", "cape", "towel"].map(name => "--skip {name}")
  for options in skips + ["--pick scissors", ""] {
    expect draw_in_vain(file, options) == refused(message)
  }
}

// The run gives the model's error and saves nothing, or else its report and its path.
fn expect_as_modeled(made: MadeUp, options: Str = "") {
  with_visit(made.file, () => {
    ran = run_command("draw in -o out {options} {made.options}")
    saved = saved_pages()
    if made.model.mistaken_line() is some(line_number) {
      expect ran == refused("line {line_number}: {needs_stand_in}") and saved.is_empty()
    } else if made.model.refusal() is some(message) {
      expect ran == refused(message) and saved.is_empty()
    } else {
      about_stops = ran.stdout.lines().filter(line => line.cut(' ').0 is not "Drawn" | "Saved")
      expect ran.exit_code == 0 and about_stops.join("\n") == made.model.report().join("\n")
      expect made.model.moves() == seen.follow(saved)
      for number in 1..=saved.size {
        expect page(number).contains(">Page {number} of {saved.size}<")
      }
    }
  })
}

// Skips

test "draw saves the pages, and says what it left out" with scenarios {
  with_visit(salon, () => {
    expect run_command("draw in -o out --skip WASH") == CommandResult {
      stdout: """
        Left out wash, which is skipped.
        Left out towel, which needs wash.
        Left out dryer, which is skipped.
        Saved 1 page.

        """,
    }

    expect page(1).contains("Cape on") and page(1).contains("Home time")
    expect ["wash", "towel", "dryer"].all(word => not page(1).lower_ascii().contains(word))
    expect pictures_saved() == "cape home"
    expect page(1).contains("&lt;first&gt; cut &amp; dry")
  })
}

test "a skipped picture can empty an option, which takes its break and the choice" with scenarios {
  file = """
    step cape: I wear a cape
    choice
      step scissors: Scissors go snip
    or
      step trimmer, picture clippers: A small trimmer hums
      break toy: I can cuddle my toy
    end
    step brush, needs trimmer cape: A brush tidies my cape
    step home: We go home
    skip Clippers, cape
    """
  with_visit(file, () => {
    expect run_command("draw in -o out") == CommandResult {
      stdout: """
        Left out cape, which is skipped.
        Left out trimmer, which shows the skipped picture clippers.
        Left out toy, which is in an option that has no step left.
        Left out brush, which needs trimmer and cape.
        Saved 1 page.

        """,
    }

    expect words_saved() == ["Scissors go snip", "We go home"] and choices_saved() == 0
  })
}

test "a skip is obeyed if the line before it ends in a lone CR" with scenarios {
  file = "step comb: Comb\nstep clippers: Buzz\n# For Sam\rskip clippers\n"
  with_visit(file, () => {
    expect run_command("draw in -o out").exit_code == 0
    expect words_saved() == ["Comb"]
  })
}

// Stand-ins and essentials

test "draw saves stand-ins, and says which it tried" with scenarios {
  with_visit(gentle_salon, () => {
    expect run_command("draw in -o out --skip towel") == CommandResult {
      stdout: """
        Left out change, which needs shirt.
        Saved 1 page.

        """,
    }

    expect pictures_saved() == "cape scissors clippers dryer brush home"

    expect run_command("draw in -o out --skip cape --skip dryer") == CommandResult {
      stdout: """
        Left out cape, which is skipped.
        Drew shirt in place of cape.
        Left out dryer, which is skipped.
        Drew towel in place of dryer.
        Left out uncape, which needs cape.
        Saved 1 page.

        """,
    }

    expect pictures_saved() == "smile scissors clippers towel smile home"

    expect run_command("draw in -o out --skip dryer --skip towel --skip clippers")
      == CommandResult {
        stdout: """
          Left out clippers, which is skipped.
          Left out dryer, which is skipped.
          Left out towel, which is skipped.
          Drew air in place of dryer.
          Left out change, which needs shirt.
          Saved 1 page.

          """,
      }

    expect pictures_saved() == "cape scissors wait brush home"
  })
}

test "a stand-in in an option is passed over if it needs a later step that's skipped"
    with scenarios {
  file = """
    step chair: I sit in the big chair
    choice
      step wash, needs chair: Warm water on my hair
      instead shampoo, needs comb: Dry shampoo is combed in
      instead wipe, picture towel: A damp cloth on my hair
      break toy: I can cuddle my toy
    or
      step spray: A little spray of water
    end
    step comb: My hair is combed
    skip chair comb
    """
  with_visit(file, () => {
    expect run_command("draw in -o out") == CommandResult {
      stdout: """
        Left out chair, which is skipped.
        Left out wash, which needs chair.
        Left out shampoo, which needs comb.
        Drew wipe in place of wash.
        Left out comb, which is skipped.
        Saved 1 page.

        """,
    }

    expect pictures_saved() == "towel toy spray"
  })
}

test "if an essential is lost, there's no report and the folder is as it was" with scenarios {
  scenarios.run(main, autostart: false, () => {
    expect draw_in_vain(gentle_salon, "--skip dryer --skip towel --skip wait")
      == refused("line 8: nothing is left of this essential step")
    expect draw_in_vain(gentle_salon, "--skip scissors --skip clippers")
      == refused("line 3: nothing is left of this essential choice")
  })
}

// Picks

test "draw saves just the picked options, and says what was in the others" with scenarios {
  with_visit(choosy_salon, () => {
    expect run_command("draw in -o out --pick spray --pick scissors")
      == passed_over(["wash", "towel", "toy", "ears", "clippers", "trimmer"])
    expect pictures_saved() == "chair spray scissors towel" and choices_saved() == 0

    expect run_command("draw in -o out --pick TRIMMER") == passed_over(["scissors", "clippers"])
    expect pictures_saved() == "chair wash towel toy spray headphones clippers towel"
    expect choices_saved() == 1 and not page(1).contains("buzz")

    expect run_command("draw in -o out --pick wash --pick towel --pick clippers")
      == passed_over(["spray", "scissors", "trimmer"])
    expect pictures_saved() == "chair wash towel toy headphones clippers towel"
    expect choices_saved() == 0 and not page(1).contains("trimmer")
  })
}

test "picks can be used along with skips" with scenarios {
  with_visit(choosy_salon, () => {
    before = "Left out wash, which is skipped.\nDrew shampoo in place of wash.\n"
    expect run_command("draw in -o out --pick towel --pick ears --skip wash")
      == passed_over(["spray", "scissors"], before)
    expect pictures_saved() == "chair shampoo towel toy headphones clippers clippers towel"
    expect choices_saved() == 1

    expect run_command("draw in -o out --pick scissors --skip clippers")
      == passed_over(["ears", "clippers", "trimmer"])
    expect pictures_saved() == "chair wash towel toy spray scissors towel" and choices_saved() == 1
  })
}

test "after a bad pick, there's no report and the folder is as it was" with scenarios {
  scenarios.run(main, autostart: false, () => {
    expect draw_in_vain(choosy_salon, "--pick chair")
      == refused(`can't pick "chair", since no step inside a choice has that name`)
    expect draw_in_vain(choosy_salon, "--pick spray --pick shampoo")
      == refused(`can't pick "shampoo", since no step inside a choice has that name`)
    expect draw_in_vain(choosy_salon, "--pick scissors --pick trimmer")
      == refused(`can't pick both "scissors" and "trimmer"`)
    expect draw_in_vain(choosy_salon, "--pick chair --skip wsh")
      == refused(`can't skip "wsh", since nothing in the visit has that name or picture`)
    expect draw_in_vain("or", "--pick chair") == refused(`line 1: "or" isn't inside a choice`)
  })
}

// Made-up visits

test "the saved files lead through a made-up visit, page after page" (seed: u32) with scenarios {
  expect_as_modeled(made_up.visit(seed), "--across 1")
}

test "a tangled visit gets the model's report, or its error" (seed: u32) with scenarios {
  expect_as_modeled(made_up.tangled_visit(seed))
}

test "made-up picks get the model's path and report, or its error" (seed: u32) with scenarios {
  expect_as_modeled(made_up.visit_with_picks(seed))
}

// Notes and comments

test "staff's notes stay off the pages" with scenarios {
  file = """
    title Sam's haircut # check the spelling
    step wash: Warm water # ask mum about clippers
    break toy: I can cuddle my toy #maybe, needs wash
    choice essential # the cut
      step scissors: Scissors go snip
    or # louder
      step clippers: Clippers buzz
    end #
    step comb: A #2 guard # not a #1
    skip clippers # too loud
    """
  with_visit(file, () => {
    expect run_command("draw in -o out")
      == CommandResult { stdout: "Left out clippers, which is skipped.\nSaved 1 page.\n" }
    expect title_saved() == ["Sam's haircut"]
    expect words_saved() == ["Warm water", "I can cuddle my toy", "Scissors go snip", "A #2 guard"]
    expect choices_saved() == 0 and not page(1).contains("clippers")
  })
}

test "a note is no substitute for a card's words" with scenarios {
  file = "step chair: I sit down\nstep wash: # still to be worded\n"
  scenarios.run(main, autostart: false, () => expect_file_refused(file, "line 2: {missing_words}"))
}

test "--title has no notes" with scenarios {
  with_visit(salon, () => {
    expect run_command("draw in -o out --title 'Sam # is #brave'").exit_code == 0
    expect title_saved() == ["Sam # is #brave"]
  })
}

test "other comments may come between a step and its stand-in" with scenarios {
  file = """
    # step brush: A soft brush tidies my neck
    step dryer: The dryer blows warm air
    # Step down to a gentler way.
    # instead pat, picture towel: A soft towel dries my hair
    instead air, picture wait: My hair dries by itself
    """
  with_visit(file, () => {
    expect run_command("draw in -o out --skip dryer") == CommandResult {
      stdout: "Left out dryer, which is skipped.\nDrew air in place of dryer.\nSaved 1 page.\n",
    }

    expect words_saved() == ["My hair dries by itself"]
  })
}

test "a colon in a note makes no commented-out step, and a soft hyphen hides no note"
    with scenarios {
  file = "\u{feff}step dryer: The dryer blows\r\n# Step down # Mum says: slowly\r\n"
    + "instead towel: A towel pats it dry \u{ad}# ask first, essential\rskip dryer\r\n"
  with_visit(file, () => {
    expect run_command("draw in -o out") == CommandResult {
      stdout: "Left out dryer, which is skipped.\nDrew towel in place of dryer.\nSaved 1 page.\n",
    }

    expect words_saved() == ["A towel pats it dry"]
  })
}

test "a stand-in for a commented-out step is refused" with scenarios {
  file = """
    step brush: A soft brush tidies my neck
    #step dryer, essential: The dryer blows warm air
    instead pat, picture towel: A soft towel dries my hair
    step home: We go home
    """
  scenarios.run(main, autostart: false, () => {
    expect_file_refused(file, `line 3: the step above this "instead" is commented out`)

    with_no_step = "# step dryer: The dryer blows\ninstead towel: A towel pats it dry\n"
    expect_file_refused(with_no_step, "line 2: {stray_stand_in}")
  })
}

// Mistakes

test "a mistake is reported, and nothing is saved" with scenarios {
  scenarios.run(main, autostart: false, () => {
    expect_file_refused("step cape", "line 1: {missing_words}")
    expect_file_refused("\nstep cape", "line 2: {missing_words}")
    expect draw_in_vain(salon, "--skip wsh")
      == refused(`can't skip "wsh", since nothing in the visit has that name or picture`)
    expect draw_in_vain(salon, "--skip cape --skip wash --skip home")
      == refused("there are no steps to show")
  })
}

test "an unknown skip is reported in lower case, ahead of a bad pick and a lost essential"
    with scenarios {
  file = "step scissors, essential: Scissors go snip\nstep home: We go home\n"
  scenarios.run(main, autostart: false, () => {
    expect draw_in_vain(file, "--pick home --skip scissors --skip Clipers")
      == refused(`can't skip "clipers", since nothing in the visit has that name or picture`)
  })
}

test "a soft hyphen in a name is refused" with scenarios {
  scenarios.run(main, autostart: false, () => {
    expect_file_refused(
      "step home: We go home\nstep ca\u{ad}pe: I wear a cape\n",
      "line 2: a name is one word of letters, digits, - and _, and not \"ca\u{ad}pe\"",
    )
  })
}

test "a missing file or a wrong option exits with 2, and nothing is saved" with scenarios {
  with_visit(salon, () => {
    expect run_command("draw missing -o out").exit_code == 2 and saved_pages().is_empty()
    expect run_command("draw in -o out --across 100").exit_code == 0
    expect draw_in_vain(salon, "--across 101").exit_code == 2
    expect draw_in_vain(salon, "--across 0").exit_code == 2
  })
}

test "a mistake in a stand-in is reported with its line, whatever is skipped" with scenarios {
  stray = """
    step dryer: The dryer blows
    break toy: I can cuddle my toy
    instead towel: A towel pats it dry
    """
  circular = """
    step hello: I say hello
    step cape, needs change: I wear a cape
    instead shirt, picture smile: I wear my old shirt
    step change, picture smile, needs shirt: I put on a clean shirt
    """
  scenarios.run(main, autostart: false, () => {
    expect_file_refused(stray, "line 3: {stray_stand_in}")
    expect_file_refused(circular, "line 2: {needs_stand_in}")
  })
}

test "a need or an essential after the colon is refused" with scenarios {
  towel = "step wash: Warm water\nstep towel: A towel pats it dry, needs wash\n"
  cut = """
    step chair: I sit down
    step comb: My hair is combed
    step scissors: Snip, snip, Essential, needs comb # the cut
    """
  scenarios.run(main, autostart: false, () => {
    expect_file_refused(towel, `line 2: "needs" goes before the colon`)
    expect_file_refused(cut, `line 3: "essential" goes before the colon`)
  })
}

test "words that only resemble a detail are drawn" with scenarios {
  file = """
    step wash: My hair is wet, needs drying
    step gel: Lavender, essential oil
    step mirror: Look, picture time
    """
  with_visit(file, () => {
    expect run_command("draw in -o out") == CommandResult { stdout: "Saved 1 page.\n" }
    expect words_saved()
      == ["My hair is wet, needs drying", "Lavender, essential oil", "Look, picture time"]
  })
}

// Pages and their words

test "the title, the paper and the length of a row can be chosen" with scenarios {
  with_visit(salon, () => {
    expect run_command("draw in -o out --title Ola --paper letter --across 1").exit_code == 0
    expect page(1).contains(">Ola</text>") and not page(1).contains("Sam")
    expect page(1).contains("width=\"215.9mm\" height=\"279.4mm\"")
    expect page(1).contains("Page 1 of 2")
  })
}

test "staff are told when the pages had to shrink" with scenarios {
  scenarios.run(main, autostart: false, () => {
    write_file("in", "choice\nstep toy: a\nor\nstep book: b\nend")
    expect run_command("draw in -o out --across 1").stdout
      == "Drawn at 78% of the usual size, to fit the largest part on a page.\nSaved 1 page.\n"
  })
}

test "pages that shrank hold all that fits" with scenarios {
  file = """
    choice
      step scissors: Scissors go snip
    or
      step clippers: Clippers buzz
    end
    step comb: My hair is combed
    step mirror: I look at my new hair
    step home: We go home
    """
  with_visit(file, () => {
    expect run_command("draw in -o out --across 1").stdout
      == "Drawn at 78% of the usual size, to fit the largest part on a page.\nSaved 2 pages.\n"
    expect pictures_saved() == "scissors clippers comb mirror" and choices_saved() == 1
    expect page(2).contains("We go home")
  })
}

test "a long word is broken after its hyphen" with scenarios {
  with_visit(hyphenated, () => {
    expect run_command("draw in -o out") == CommandResult { stdout: "Saved 1 page.\n" }
    expect lines_saved()
      == ["I wear noise- / cancelling / headphones", "A sensory- / friendly salon"]

    expect run_command("draw in -o out --across 1 --title 'A very-sensory-friendly cut'").exit_code
      == 0
    expect title_saved() == ["A very-sensory-", "friendly cut"]
    expect page(1).contains("<title>A very-sensory-friendly cut</title>")
  })
}

test "a pasted word that fits isn't broken by its soft hyphens" with scenarios {
  pasted = "My ap\u{ad}point\u{ad}ment"
  file = "{hyphenated}\nstep wait: {pasted}\n"
  with_visit(file, () => {
    expect run_command("draw in -o out") == CommandResult { stdout: "Saved 1 page.\n" }
    expect lines_saved() == [
      "I wear noise- / cancelling / headphones",
      "A sensory- / friendly salon",
      "My / appointment",
    ]

    expect run_command("draw in -o out --title '{pasted}'").exit_code == 0
    expect title_saved() == ["My appointment"]
  })
}

// The folder

test "staff are told when the pages can't be saved" with scenarios {
  scenarios.run(main, autostart: false, files: [("in", salon), ("out/page-1.svg", "mine")], () => {
    expect run_command("draw in -o out") == CommandResult {
      exit_code: 3,
      stderr: "haircut-path: page-1.svg in that folder wasn't drawn by this program, so nothing was saved\n",
    }

    expect page(1) == "mine"
  })
}

test "two runs that save to one folder don't mix their pages" with scenarios {
  with_visit(salon, () => {
    check_concurrent("draw in -o out --across 1", "draw in -o out --skip wash")
  })
}

// Help and pictures

test "the help shows --pick" with scenarios {
  scenarios.run(main, autostart: false, () => {
    expect run_command("draw --help").stdout.contains("--pick NAME")
  })
}

test "pictures prints the catalog" with scenarios {
  scenarios.run(main, autostart: false, () => {
    expect run_command("pictures").stdout == pictures.catalog()
    expect pictures.catalog().bytes == seen.approved_catalog
    expect run_command("--help").stdout.contains("usage")
  })
}
