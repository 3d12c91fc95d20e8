// The command line. This is the only module that prints.
import cli
import io
import ./pictures

// Lays out a child's salon visit as a winding picture path.
data Options { command: Command }

type Command =
  | pictures  // print an SVG page of the built-in pictures and their names

Options is cli.Cli { command as "COMMAND" }

fn main() -> u8 {
  options = cli.read<Options>("haircut-path") catch e { return cli.report(e) }
  match options.command {
    :pictures => io.write_stdout(pictures.catalog())
  } catch e {
    return io.report(3, "haircut-path: {e}")
  }

  0
}
