// The whole job, from a program to the text that's printed.
import graph
import ./assumption
import ./choices
import ./flow
import ./grid { Cell, code_point }
import ./listing
import ./moves { Direction }
import ./pointer { Program, Step }
import ./remarks
import ./tracing { Trace }
import ./usage

pub data Translation { listing: Text, map: Text, warnings: List<Text>, reaches_undefined: Bool }

pub fn translate(take program: Program) -> Translation {
  // This holds even if the drawn program would loop forever.
  claim terminates

  // It can only crash if one of four assumptions is wrong, or inside the graph library.
  claim never panics except [
    assumption.broken,
    graph.Graph.add,
    graph.Graph.end_node,
    graph.Graph.checked,
    graph.Graph.reversed,
    graph.Graph.strongly_connected_components,
    graph.Components.root_of,
    graph.components_of,
    graph.Graph.dominators,
    graph.add_counts,
    graph.eval_min_semi,
  ]

  // The listing does what the grid does, and has each step that does something once.
  claim any drawn: List<flow.Node> {
    flow.is_flow_of(tracing.follow(old program), drawn) and any tested: List<flow.Node> {
      choices.has_tests_for(old program, drawn, tested)
        and listing.is_listing_of(tested, result.listing)
    }
  }

  claim usage.is_map_of(tracing.follow(old program), result.map)
  claim result.reaches_undefined == reaches_undefined(tracing.follow(old program))
  claim are_warnings_of(tracing.follow(old program), result.warnings)

  traced = tracing.follow(program)
  undefined = undefined_symbols(traced)
  warnings = undefined + remarks_run_into(traced)
  prove are_remark_warnings_of(traced, warnings[undefined.size..])
  Translation {
    listing: listing.write(choices.add_tests(traced, flow.of_trace(traced))),
    map: usage.draw_map(traced),
    warnings,
    reaches_undefined: not undefined.is_empty(),
  }
}

spec fn reaches_undefined(traced: Trace) -> Bool {
  any step in traced.steps { traced.program.meaning_at(step) is :undefined }
}

// Those about undefined symbols come first, and the rest are about remarks.
spec fn are_warnings_of(traced: Trace, warnings: [Text]) -> Bool {
  any count in 0..=warnings.size {
    are_symbol_warnings_of(traced, warnings[..count])
      and are_remark_warnings_of(traced, warnings[count..])
  }
}

spec fn are_remark_warnings_of(traced: Trace, warnings: [Text]) -> Bool {
  any cells: List<Cell> {
    remarks.are_first_landings(traced, cells)
      and warnings.size == cells.size
      and every i, cell in cells { warnings[i] == remark_warning_at(cell) }
  }
}

// There's one for each reached cell whose symbol is undefined, in order of row and then column.
spec fn are_symbol_warnings_of(traced: Trace, warnings: [Text]) -> Bool {
  any cells: List<Cell> {
    are_undefined_cells(traced, cells) and warnings.size == cells.size and every i, cell in cells {
      traced.program.grid.has(cell) and warnings[i] == warning_at(traced, cell)
    }
  }
}

spec fn are_undefined_cells(traced: Trace, cells: [Cell]) -> Bool {
  (every i in 1..cells.size {
    (cells[i - 1].row, cells[i - 1].column) < (cells[i].row, cells[i].column)
  })
    and every cell: Cell {
      cells.has(cell) == any step in traced.steps {
        step.cell == cell and traced.program.meaning_at(step) is :undefined
      }
    }
}

// One warning for each cell, however many directions it's reached from.
fn undefined_symbols(traced: Trace) -> List<Text> {
  claim result.is_empty() != reaches_undefined(traced)
  claim are_symbol_warnings_of(traced, result)
  claim never panics

  var cells = Set<Cell>()
  for done, step in traced.steps {
    invariant every cell in cells { traced.program.grid.has(cell) }
    invariant every cell: Cell {
      cells.has(cell) == any earlier in traced.steps[..done] {
        earlier.cell == cell and traced.program.meaning_at(earlier) is :undefined
      }
    }

    if traced.program.meaning_at(step) is :undefined { cells.add(step.cell) }
  }

  in_order = cells.keys().sorted_by(cell => (cell.row, cell.column))
  prove are_undefined_cells(traced, in_order)
  in_order.map(cell => warning_at(traced, cell))
}

fn warning_at(traced: Trace, cell: Cell) -> Text {
  require traced.program.grid.has(cell)

  symbol = traced.program.grid.symbol_at(cell)
  warning = "{cell}: the legend doesn't define {name_of(symbol)}"
  if not traced.program.legend.has_heading_for(symbol) { return warning }
  "{warning} heading {undefined_headings(traced, cell).map(heading => heading.name).join(" or ")}"
}

// Each direction in which the cell is reached and undefined, clockwise from north.
fn undefined_headings(traced: Trace, cell: Cell) -> List<Direction> {
  require traced.program.grid.has(cell)
  claim every heading: Direction {
    result.has(heading) == any step in traced.steps {
      step.cell == cell
        and step.heading == heading
        and traced.program.meaning_at(step) is :undefined
    }
  }

  claim every i in 1..result.size { Int(result[i - 1]) < Int(result[i]) }

  Direction.all.filter(heading => {
    step = Step { cell, heading }
    traced.has(step) and traced.program.meaning_at(step) is :undefined
  })
}

fn remarks_run_into(traced: Trace) -> List<Text> {
  claim are_remark_warnings_of(traced, result)

  remarks.first_landings(traced).map(cell => remark_warning_at(cell))
}

fn remark_warning_at(cell: Cell) -> Text { "{cell}: a path runs into a remark" }

// Outside ASCII, a symbol may be invisible or look like another.
fn name_of(symbol: Char) -> Text {
  if symbol <= '\u{7f}' { "{symbol}" } else { "{symbol} ({code_point(symbol)})" }
}
