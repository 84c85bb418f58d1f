// The whole job, from a program to the text that's printed.
import graph
import ./assumption
import ./flow
import ./grid { Cell }
import ./listing
import ./pointer { Program }
import ./tracing { Trace }
import ./usage

pub data Translation { listing: Text, map: Text, warnings: List<Text> }

pub fn translate(take program: Program) -> Translation {
  // This holds even if the drawn program would loop forever.
  claim terminates

  // It can only crash if one of four assumptions is wrong, or inside the graph library.
  claim never panics except [
    assumption.broken,
    graph.Graph.add,
    graph.Graph.end_node,
    graph.Graph.checked,
    graph.Graph.reversed,
    graph.Graph.strongly_connected_components,
    graph.Components.root_of,
    graph.components_of,
    graph.Graph.dominators,
    graph.add_counts,
    graph.eval_min_semi,
  ]

  // The listing does what the grid does, and has each step that does something once.
  claim any drawn: List<flow.Node> {
    flow.is_flow_of(tracing.follow(old program), drawn)
      and listing.is_listing_of(drawn, result.listing)
  }

  claim usage.is_map_of(tracing.follow(old program), result.map)
  claim result.warnings.is_empty() != reaches_undefined(tracing.follow(old program))

  traced = tracing.follow(program)
  Translation {
    listing: listing.write(flow.of_trace(traced)),
    map: usage.draw_map(traced),
    warnings: undefined_symbols(traced),
  }
}

spec fn reaches_undefined(traced: Trace) -> Bool {
  any step in traced.steps { traced.program.meaning_at(step) is :undefined }
}

// One warning for each cell, however many directions it's reached from.
fn undefined_symbols(traced: Trace) -> List<Text> {
  claim result.is_empty() != reaches_undefined(traced)
  claim never panics

  var cells = Set<Cell>()
  for done, step in traced.steps {
    invariant every cell in cells { traced.program.grid.has(cell) }
    invariant cells.is_empty()
      != any earlier in traced.steps[..done] { traced.program.meaning_at(earlier) is :undefined }

    if traced.program.meaning_at(step) is :undefined { cells.add(step.cell) }
  }

  cells.keys().sorted_by(cell => (cell.row, cell.column)).map(cell => {
    "{cell}: the legend doesn't define {name_of(traced.program.grid.symbol_at(cell))}"
  })
}

// Outside ASCII, a symbol may be invisible or look like another.
fn name_of(symbol: Char) -> Text {
  if symbol <= '\u{7f}' { "{symbol}" } else { "{symbol} (U+{Int(symbol).hex(4).upper_ascii()})" }
}
