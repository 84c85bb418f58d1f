// Helpers that several modules' tests share.
import ./grid
import ./legend
import ./pointer { Program }

// The default legend, with a second kind of quote.
pub fn program_of(drawing: Str) -> Program {
  Program { grid: grid.parse(drawing), legend: legend.parse(legend.default_text + "' quote say") }
}
