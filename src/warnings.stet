// The two kinds of warning: that a path reaches an undefined symbol, and that one runs into a
// remark.
import ./grid { Cell, code_point }
import ./moves { Direction }
import ./pointer { Step }
import ./prose
import ./remarks
import ./tracing { Trace }

pub spec fn reaches_undefined(traced: Trace) -> Bool {
  any step in traced.steps { traced.program.meaning_at(step) is :undefined }
}

// Those about undefined symbols come first, and the rest are about remarks.
pub spec fn are_warnings_of(traced: Trace, warnings: [Text]) -> Bool {
  any count in 0..=warnings.size {
    are_symbol_warnings_of(traced, warnings[..count])
      and are_remark_warnings_of(traced, warnings[count..])
  }
}

// There's one for each reached cell whose symbol is undefined, in order of row and then column.
spec fn are_symbol_warnings_of(traced: Trace, warnings: [Text]) -> Bool {
  any cells: List<Cell> {
    are_undefined_cells(traced, cells) and warnings.size == cells.size and every i, cell in cells {
      traced.program.grid.has(cell) and warnings[i] == symbol_warning_at(traced, cell)
    }
  }
}

spec fn are_undefined_cells(traced: Trace, cells: [Cell]) -> Bool {
  (every i in 1..cells.size {
    (cells[i - 1].row, cells[i - 1].column) < (cells[i].row, cells[i].column)
  })
    and every cell: Cell {
      cells.has(cell) == any step in traced.steps {
        step.cell == cell and traced.program.meaning_at(step) is :undefined
      }
    }
}

spec fn are_remark_warnings_of(traced: Trace, warnings: [Text]) -> Bool {
  any cells: List<Cell> {
    prose.are_first_landings(traced, cells)
      and warnings.size == cells.size
      and every i, cell in cells { warnings[i] == remark_warning_at(cell) }
  }
}

pub fn write(traced: Trace, undefined: [Cell], remark_columns: [Size]) -> List<Text> {
  proved require are_undefined_cells(traced, undefined)
  proved require remarks.are_first_columns(traced, remark_columns)
  claim are_warnings_of(traced, result)

  of_symbols = undefined.map(cell => symbol_warning_at(traced, cell))
  of_remarks = prose.first_landings(traced, remark_columns).map(cell => remark_warning_at(cell))
  warnings = of_symbols + of_remarks
  prove are_remark_warnings_of(traced, warnings[undefined.size..])
  warnings
}

// Each cell is there once, however many directions it's reached from.
pub fn undefined_cells(traced: Trace) -> List<Cell> {
  claim are_undefined_cells(traced, result)
  claim result.is_empty() != reaches_undefined(traced)
  claim never panics

  var cells = Set<Cell>()
  for done, step in traced.steps {
    invariant every cell in cells { traced.program.grid.has(cell) }
    invariant every cell: Cell {
      cells.has(cell) == any earlier in traced.steps[..done] {
        earlier.cell == cell and traced.program.meaning_at(earlier) is :undefined
      }
    }

    if traced.program.meaning_at(step) is :undefined { cells.add(step.cell) }
  }

  cells.keys().sorted_by(cell => (cell.row, cell.column))
}

fn symbol_warning_at(traced: Trace, cell: Cell) -> Text {
  require traced.program.grid.has(cell)

  symbol = traced.program.grid.symbol_at(cell)
  warning = "{cell}: the legend doesn't define {name_of(symbol)}"
  if not traced.program.legend.has_heading_for(symbol) { return warning }
  "{warning} heading {undefined_headings(traced, cell).map(heading => heading.name).join(" or ")}"
}

// Each direction in which the cell is reached and undefined, clockwise from north.
fn undefined_headings(traced: Trace, cell: Cell) -> List<Direction> {
  require traced.program.grid.has(cell)
  claim every heading: Direction {
    result.has(heading) == any step in traced.steps {
      step.cell == cell
        and step.heading == heading
        and traced.program.meaning_at(step) is :undefined
    }
  }

  claim every i in 1..result.size { Int(result[i - 1]) < Int(result[i]) }

  Direction.all.filter(heading => {
    step = Step { cell, heading }
    traced.has(step) and traced.program.meaning_at(step) is :undefined
  })
}

// Outside ASCII, a symbol may be invisible or look like another.
fn name_of(symbol: Char) -> Text {
  if symbol <= '\u{7f}' { "{symbol}" } else { "{symbol} ({code_point(symbol)})" }
}

fn remark_warning_at(cell: Cell) -> Text { "{cell}: a path runs into a remark" }
