// The command line. This is the only module that prints.
import cli
import io
import ./pages { Across, Paper }
import ./pictures
import ./reading
import ./reporting
import ./saving
import ./planning
import ./soft_hyphens
import ./visit

// Lays out a child's salon visit as a winding picture path.
data Options { command: Command }

type Command =
  | draw(visit: cli.File, Draw)  // save a visit's pages as SVG files
  | pictures                     // print an SVG page of the built-in pictures and their names

data Draw {
  out: cli.File,       // the folder for page-1.svg, page-2.svg and so on
  skips: List<Text>,   // leave out this step or picture too, and all that needs it
  picks: List<Text>,   // draw just the option that has this step, in place of its choice
  title: Text?,        // use this title in place of the file's
  paper: Paper = :a3,  // the size of a page
  across: Across = 4,  // how many steps fit in a row
}

Options is cli.Cli { command as "COMMAND" }

Draw is cli.Cli {
  out as "-o --out FOLDER", skips as "--skip NAME", picks as "--pick NAME", paper as "--paper"
}

const name = "haircut-path"

fn main() -> u8 {
  options = cli.read<Options>(name) catch e { return cli.report(e) }
  match options.command {
    :draw(file, settings) => draw(file.path(), settings)
    :pictures => print(pictures.catalog())
  }
}

fn draw(file: Path, settings: Draw) -> u8 {
  // Staff are never told that all is well while the folder still has another child's pages.
  claim if result == 0 { saving.save returned _ }

  // What's saved is laid out from what planning left, with the file's skips and the command's,
  // and the command's picks.
  claim before saving.save(_, booklet) {
    last pages.lay_out returned laid_out and identical(laid_out, booklet)
  }

  claim before pages.lay_out(_, path, _, _) {
    last planning.plan returned made and identical(made.path, path)
  }

  claim before planning.plan(path, skips, picks) {
    last reading.parse returned read
      and identical(read.path, path)
      and identical(skips, read.skips + settings.skips.map(skip => visit.name_key(skip)))
      and identical(picks, settings.picks.map(pick => visit.name_key(pick)))
  }

  text = io.read_text(file) catch e { return io.report(2, "haircut-path: {e}") }
  written = reading.parse(text) catch e { return io.report(1, "haircut-path: {e}") }
  skips = written.skips + settings.skips.map(skip => visit.name_key(skip))
  picks = settings.picks.map(pick => visit.name_key(pick))
  plan = planning.plan(written.path, skips, picks) catch e {
    return io.report(1, "haircut-path: {e}")
  }

  title = settings.title.map(typed => soft_hyphens.remove(typed)) else written.title
  booklet = pages.lay_out(title, plan.path, settings.paper, settings.across)

  saving.save(settings.out.path(), booklet) catch e { return io.report(3, "haircut-path: {e}") }

  var report = reporting.explain(written.path, skips, plan)
  if booklet.percent < 100 {
    report.push("Drawn at {booklet.percent}% of the usual size, to fit the largest part on a page.")
  }

  report.push("Saved {booklet.pages.size.with_noun("page", "pages")}.\n")
  print(report.join("\n"))
}

fn print(text: Str) -> u8 {
  io.write_stdout(text) catch e { return io.report(3, "haircut-path: {e}") }
  0
}
