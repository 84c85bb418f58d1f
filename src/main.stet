// untangle [GRID] [--legend FILE] [--show-legend]
import cli
import io
import system
import unix { Stderr }
import ./grid
import ./legend
import ./pointer { Program }
import ./translation { translate }

// Translates a program that's drawn on a grid into a structured listing.
data Options {
  grid: cli.FileOrDash?,  // the drawn program (standard input if it's left out)
  legend: cli.File?,      // what each symbol means, in place of the built-in legend
  show_legend: Bool,      // print the built-in legend, to start your own from
}

Options is cli.Cli { grid as "GRID", legend as "-l --legend FILE" }

// Input that can't be translated, with the message for the user.
type BadInput { message: Text }

const exit_undefined_symbol: u8 = 1
const exit_bad_input: u8 = 2
const exit_lost_output: u8 = 3

// Reads standard input if there's no path.
fn read_text(path: Path?, name: Str) -> Text {
  bytes = io.reader_or_stdin(path).read_all() catch e { fail BadInput { message: e.unquoted() } }
  text = bytes.utf8() else fail BadInput { message: "{name}: it isn't UTF-8 text" }
  text.trim_prefix("\u{feff}")
}

fn read_grid(file: cli.FileOrDash?) -> grid.Grid {
  name = file?.file()?.text() else "standard input"
  text = read_text(file?.path(), name)
  grid.parse(text) catch problem { fail BadInput { message: "{name}: {problem.message()}" } }
}

fn read_legend(file: cli.File?) -> legend.Legend {
  name = file?.text() else "the built-in legend"
  text: Text = if file is some(named) { read_text(named.path(), name) } else { legend.default_text }
  legend.parse(text) catch line { fail BadInput { message: "{name}: {line.message()}" } }
}

// Returns false if the warning was lost. The log wouldn't say so, and it would escape some
// private-use characters as a file name's bad bytes. A grid's symbols need no escaping.
fn warn(warning: Str) -> Bool {
  claim Stderr.write.calls.size == 1
  claim before Stderr.write(bytes) { bytes == "untangle: {warning}\n" }

  Stderr.write("untangle: {warning}\n") is :done
}

fn report(exit_code: u8, message: Str) -> u8 {
  claim Log.line.calls.size == 1

  Log.line("untangle: {system.unquoted_line(message)}")
  exit_code
}

fn run(options: Options) -> u8 {
  // What's printed is the translation of the grid and the legend that were read.
  claim before translate(program) {
    last read_legend returned meanings
      and last read_grid returned drawn
      and identical(program, Program { legend: meanings, grid: drawn })
  }

  claim if succeeds and not options.show_legend {
    last translate returned translated and io.printed() == "{translated.listing}\n{translated.map}"
  }

  // The exit code is 3 just if a warning was lost, whichever that was.
  claim if succeeds and not options.show_legend {
    is_lost = any Stderr.write(_) returned outcome { outcome is not :done }
    last translate returned translated
      and result == if is_lost { 3 } else if translated.reaches_undefined { 1 } else { 0 }
  }

  // The warnings are reported in order, and nothing else is.
  claim before warn(message) {
    last translate returned translated and translated.warnings.get(warn.calls.size) == message
  }

  // None is left out, even if the listing is lost.
  claim if last translate returned translated { warn.calls.size == translated.warnings.size }

  if options.show_legend {
    io.write_stdout(legend.default_text)
    return 0
  }

  program = Program { legend: read_legend(options.legend), grid: read_grid(options.grid) }
  translated = translate(program)
  var lost_listing: io.Error? = none
  io.write_stdout("{translated.listing}\n{translated.map}") catch e { lost_listing = e }

  var are_all_written = true
  for warning in translated.warnings {
    invariant are_all_written == every Stderr.write(_) returned outcome { outcome is :done }

    if not warn(warning) { are_all_written = false }
  }

  if lost_listing is some(e) { fail e }
  if not are_all_written { return exit_lost_output }
  if translated.reaches_undefined { exit_undefined_symbol } else { 0 }
}

fn report_lost_output(e: io.Error) -> u8 {
  report(exit_lost_output, "the output is incomplete: {e.unquoted()}")
}

fn print_help(lines: [LogLine]) -> u8 {
  io.write_stdout(lines.map(line => "{line}\n").join("")) catch e { return report_lost_output(e) }
  0
}

fn main() -> u8 {
  // The exit code is the one that `run` chose, and a run that failed never passes for one that
  // didn't.
  claim if run called {
    if last run returned code { result == code } else { result is 2 | 3 }
  }

  options = cli.read<Options>("untangle", prints_help: false) catch e {
    return if e.reason is :help { print_help(e.help) } else { cli.report(e) }
  }

  run(options) catch failure {
    match failure {
      BadInput(bad) => report(exit_bad_input, bad.message)
      io.Error(e) => report_lost_output(e)
    }
  }
}
