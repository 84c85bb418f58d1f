// untangle [GRID]
import cli
import io
import system
import ./grid

// Translates a program that's drawn on a grid into a structured listing.
data Options {
  grid: cli.FileOrDash?,  // the drawn program (standard input if it's left out)
}

Options is cli.Cli { grid as "GRID" }

// Input that can't be translated, with the message for the user.
type BadInput { message: Text }

const exit_bad_input: u8 = 2
const exit_lost_output: u8 = 3

// Reads standard input if there's no path.
fn read_text(path: Path?, name: Str) -> Text {
  bytes = io.reader_or_stdin(path).read_all() catch e { fail BadInput { message: e.unquoted() } }
  text = bytes.utf8() else fail BadInput { message: "{name}: it isn't UTF-8 text" }
  text.trim_prefix("\u{feff}")
}

fn read_grid(file: cli.FileOrDash?) -> grid.Grid {
  name = file?.file()?.text() else "standard input"
  text = read_text(file?.path(), name)
  grid.parse(text) catch problem { fail BadInput { message: "{name}: {problem.message()}" } }
}

fn report(exit_code: u8, message: Str) -> u8 {
  io.report(exit_code, "untangle: {system.unquoted_line(message)}")
}

fn run(options: Options) -> u8 {
  drawn = read_grid(options.grid)
  io.write_stdout("{drawn.height()} by {drawn.width}\n")
  0
}

fn main() -> u8 {
  options = cli.read<Options>("untangle") catch e { return cli.report(e) }
  run(options) catch failure {
    match failure {
      BadInput(bad) => report(exit_bad_input, bad.message)
      io.Error(e) => report(exit_lost_output, "the output is incomplete: {e.unquoted()}")
    }
  }
}
