// The whole job, from a program to the text that's printed.
import ./flow
import ./grid { Cell }
import ./listing
import ./pointer { Program }
import ./tracing { Trace }
import ./usage

pub data Translation { text: Text, warnings: List<Text> }

pub fn translate(take program: Program) -> Translation {
  // This holds even if the drawn program would loop forever.
  claim terminates

  traced = tracing.follow(program)
  text = "{listing.write(flow.of_trace(traced))}\n{usage.draw_map(traced)}"
  Translation { text, warnings: undefined_symbols(traced) }
}

// One warning for each cell, however many directions it's reached from.
fn undefined_symbols(traced: Trace) -> List<Text> {
  var cells = Set<Cell>()
  for step in traced.steps {
    if traced.program.meaning_at(step) is :undefined { cells.add(step.cell) }
  }

  cells.keys().sorted_by(cell => (cell.row, cell.column)).map(cell => {
    "{cell}: the legend doesn't define {traced.program.grid.symbol_at(cell)}"
  })
}
