// The whole job, from a program to the text that's printed.
import ./flow
import ./grid { Cell }
import ./listing
import ./pointer { Program }
import ./tracing { Trace }
import ./usage

pub data Translation { listing: Text, map: Text, warnings: List<Text> }

pub fn translate(take program: Program) -> Translation {
  // This holds even if the drawn program would loop forever.
  claim terminates

  // The listing does what the grid does, and has each step that does something once.
  claim any drawn: List<flow.Node> {
    flow.is_flow_of(tracing.follow(old program), drawn)
      and listing.is_listing_of(drawn, result.listing)
  }

  claim usage.is_map_of(tracing.follow(old program), result.map)

  traced = tracing.follow(program)
  Translation {
    listing: listing.write(flow.of_trace(traced)),
    map: usage.draw_map(traced),
    warnings: undefined_symbols(traced),
  }
}

// One warning for each cell, however many directions it's reached from.
fn undefined_symbols(traced: Trace) -> List<Text> {
  var cells = Set<Cell>()
  for step in traced.steps {
    if traced.program.meaning_at(step) is :undefined { cells.add(step.cell) }
  }

  cells.keys().sorted_by(cell => (cell.row, cell.column)).map(cell => {
    "{cell}: the legend doesn't define {traced.program.grid.symbol_at(cell)}"
  })
}
