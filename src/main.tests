// These tests run the real main on a simulated machine.
import random
import server/scenarios { CommandResult, check_concurrent, read_file, run_command, write_file }
import ./made_up { MadeUp }
import ./seen { Seen }

const salon = """
  title Sam's <first> cut & dry
  step cape: Cape on
  step wash: Wash time
  step towel, needs wash: Towel time
  step dryer: Dryer time
  step home: Home time
  skip dryer
  """

fn page(number: Int) -> Text { read_file("out/page-{number}.svg") else "" }

test "draw saves the pages, and says what it left out" with scenarios {
  scenarios.run(main, autostart: false, files: [("in", salon)], () => {
    expect run_command("draw in -o out --skip WASH") == CommandResult {
      stdout: """
        Left out wash, which is skipped.
        Left out towel, which needs wash.
        Left out dryer, which is skipped.
        Saved 1 page.

        """,
    }

    expect page(1).contains("Cape on") and page(1).contains("Home time")
    expect ["wash", "towel", "dryer"].all(word => not page(1).lower_ascii().contains(word))
    expect seen.cards([Seen(page(1))]).map(card => card.symbols[0].name) == ["cape", "home"]
    expect page(1).contains("&lt;first&gt; cut &amp; dry")
  })
}

test "the saved files lead through a made-up visit, page after page" (seed: u32) with scenarios {
  var rng = random.new(seed)
  made = MadeUp(edit rng)
  scenarios.run(main, autostart: false, files: [("in", made.file())], () => {
    exit_code = run_command("draw in -o out --across 1").exit_code
    var saved = List<Seen>()
    while read_file("out/page-{saved.size + 1}.svg") is some(svg) { saved.push(Seen(svg)) }

    if made.moves() is some(moves) {
      expect exit_code == 0 and seen.follow(saved) == moves
      for number in 1..=saved.size {
        expect page(number).contains(">Page {number} of {saved.size}<")
      }
    } else {
      expect exit_code == 1 and saved.is_empty()
    }
  })
}

test "a skip is obeyed if the line before it ends in a lone CR" with scenarios {
  file = "step comb: Comb\nstep clippers: Buzz\n# For Sam\rskip clippers\n"
  scenarios.run(main, autostart: false, files: [("in", file)], () => {
    expect run_command("draw in -o out").exit_code == 0
    expect seen.cards([Seen(page(1))]).map(card => card.words) == ["Comb"]
  })
}

test "the title, the paper and the length of a row can be chosen" with scenarios {
  scenarios.run(main, autostart: false, files: [("in", salon)], () => {
    expect run_command("draw in -o out --title Ola --paper letter --across 1").exit_code == 0
    expect page(1).contains(">Ola</text>") and not page(1).contains("Sam")
    expect page(1).contains("width=\"215.9mm\" height=\"279.4mm\"")
    expect page(1).contains("Page 1 of 2")
  })
}

test "staff are told when the pages had to shrink" with scenarios {
  scenarios.run(main, autostart: false, () => {
    write_file("in", "choice\nstep toy: a\nor\nstep book: b\nend")
    expect run_command("draw in -o out --across 1").stdout
      == "Drawn at 78% of the usual size, to fit the largest part on a page.\nSaved 1 page.\n"
  })
}

test "a mistake is reported, and nothing is saved" with scenarios {
  scenarios.run(main, autostart: false, files: [("in", salon), ("bad", "\nstep cape")], () => {
    expect run_command("draw bad -o out") == CommandResult {
      exit_code: 1,
      stderr: "haircut-path: line 2: some words are missing, as in \"step cape: I put on the cape\"\n",
    }

    expect run_command("draw in -o out --skip wsh") == CommandResult {
      exit_code: 1,
      stderr: "haircut-path: can't skip \"wsh\", since nothing in the visit has that name or picture\n",
    }

    expect run_command("draw missing -o out").exit_code == 2
    expect run_command("draw in -o out --across 0").exit_code == 2
    expect read_file("out/page-1.svg") is none
  })
}

test "a refusal leaves an earlier run's pages as they were" with scenarios {
  scenarios.run(main, autostart: false, files: [("in", salon), ("bad", "step cape")], () => {
    expect run_command("draw in -o out --across 100").exit_code == 0
    earlier = page(1)
    expect run_command("draw bad -o out").exit_code == 1
    expect run_command("draw in -o out --skip wsh").exit_code == 1
    expect run_command("draw in -o out --skip cape --skip wash --skip home").exit_code == 1
    expect run_command("draw in -o out --across 101").exit_code == 2
    expect page(1) == earlier and earlier.contains("Cape on")
  })
}

test "staff are told when the pages can't be saved" with scenarios {
  scenarios.run(main, autostart: false, files: [("in", salon), ("out/page-1.svg", "mine")], () => {
    expect run_command("draw in -o out") == CommandResult {
      exit_code: 3,
      stderr: "haircut-path: page-1.svg in that folder wasn't drawn by this program, so nothing was saved\n",
    }

    expect page(1) == "mine"
  })
}

test "two runs that save to one folder don't mix their pages" with scenarios {
  scenarios.run(main, autostart: false, files: [("in", salon)], () => {
    check_concurrent("draw in -o out --across 1", "draw in -o out --skip wash")
  })
}

test "pictures prints the catalog" with scenarios {
  scenarios.run(main, autostart: false, () => {
    expect run_command("pictures").stdout == pictures.catalog()
    expect pictures.catalog().bytes == seen.approved_catalog
    expect run_command("--help").stdout.contains("usage")
  })
}
