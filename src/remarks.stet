// Finds the remarks, and where paths run into them.
import ./grid { Cell, is_blank }
import ./pointer { Program, Step }
import ./tracing { Trace }

fn has_remark_symbol(program: Program, cell: Cell) -> Bool {
  program.grid.has(cell) and program.legend.is_remark_symbol(program.grid.symbol_at(cell))
}

spec fn is_read_in_quotes(traced: Trace, cell: Cell) -> Bool {
  any step in traced.steps { step.cell == cell and step.quote is not none }
}

// A symbol inside quotes is only text, even if another path crosses it outside them.
spec fn can_begin_remark(traced: Trace, cell: Cell) -> Bool {
  has_remark_symbol(traced.program, cell) and not is_read_in_quotes(traced, cell)
}

// A remark runs from a row's first symbol that can begin one, itself included, to the row's end.
pub spec fn is_in_remark(traced: Trace, cell: Cell) -> Bool {
  traced.program.grid.has(cell) and any first: Cell {
    first.row == cell.row and first.column <= cell.column and can_begin_remark(traced, first)
  }
}

// A path lands here on a remark's prose, which is all but its blanks and the symbol that begins it.
spec fn is_landing(traced: Trace, cell: Cell) -> Bool {
  traced.program.grid.has(cell)
    and is_in_remark(traced, Cell { ..cell, column: cell.column - 1 })
    and not is_blank(traced.program.grid.symbol_at(cell))
    and any step in traced.steps { step.cell == cell }
}

// Each remark whose prose a path lands on has just its leftmost such cell there, in order of row.
pub spec fn are_first_landings(traced: Trace, cells: [Cell]) -> Bool {
  (every i in 1..cells.size { cells[i - 1].row < cells[i].row })
    and (every cell in cells { is_landing(traced, cell) })
    and every cell: Cell {
      if is_landing(traced, cell) {
        any first in cells { first.row == cell.row and first.column <= cell.column }
      }
    }
}

// The column where each row's remark begins, or the grid's width if it has none.
pub fn first_columns(traced: Trace) -> List<Size> {
  claim result.size == traced.program.grid.height()
  claim every cell: Cell {
    if traced.program.grid.has(cell) {
      is_in_remark(traced, cell) == (cell.column >= result[cell.row])
    }
  }

  quoted = quoted_remark_symbols(traced)
  List.filled_by(traced.program.grid.height(), row => first_column(traced, quoted, row))
}

fn first_column(traced: Trace, quoted: Set<Cell>, row: Size) -> Size {
  require row < traced.program.grid.height()
  proved require are_quoted_remark_symbols(traced, quoted)
  claim result == traced.program.grid.width
    or can_begin_remark(traced, Cell { row, column: result })
  claim every cell: Cell {
    if cell.row == row and can_begin_remark(traced, cell) { result <= cell.column }
  }

  for column, symbol in traced.program.grid.rows[row] {
    if traced.program.legend.is_remark_symbol(symbol) and not quoted.has(Cell { row, column }) {
      return column
    }
  }

  traced.program.grid.width
}

spec fn are_quoted_remark_symbols(traced: Trace, cells: Set<Cell>) -> Bool {
  every cell: Cell {
    cells.has(cell) == (has_remark_symbol(traced.program, cell) and is_read_in_quotes(traced, cell))
  }
}

fn quoted_remark_symbols(traced: Trace) -> Set<Cell> {
  claim are_quoted_remark_symbols(traced, result)

  var cells = Set<Cell>()
  for step in traced.steps {
    if step.quote is not none and has_remark_symbol(traced.program, step.cell) {
      cells.add(step.cell)
    }
  }

  cells
}

pub fn first_landings(traced: Trace) -> List<Cell> {
  claim are_first_landings(traced, result)

  drawn = traced.program.grid
  remark_columns = first_columns(traced)
  var leftmost = List<Cell?>.filled(drawn.height(), none)
  for done, step in traced.steps {
    invariant every row, found in leftmost {
      if found is some(first) { first.row == row and is_landing(traced, first) }
    }

    invariant every earlier in traced.steps[..done] {
      if is_landing(traced, earlier.cell) {
        leftmost[earlier.cell.row] is some(first) and first.column <= earlier.cell.column
      }
    }

    cell = step.cell
    if not drawn.has(cell) or cell.column <= remark_columns[cell.row] { continue }
    if is_blank(drawn.symbol_at(cell)) { continue }
    if leftmost[cell.row] is some(found) and found.column <= cell.column { continue }
    leftmost[cell.row] = cell
  }

  leftmost.filter_map(cell => cell)
}

// A symbol that a path reads inside quotes is only in a remark if one began before it.
pub proof fn quoted_symbol_begins_no_remark(traced: Trace, step: Step) {
  require traced.steps.has(step), step.quote is not none
  claim is_in_remark(traced, step.cell)
    == is_in_remark(traced, Cell { ..step.cell, column: step.cell.column - 1 })
}

// However the tests and choices come out, no word of a remark is taken for code without a warning.
pub proof fn no_prose_is_obeyed_silently(traced: Trace, path: [Step], warned: [Cell]) {
  require tracing.is_path(traced.program, path), are_first_landings(traced, warned)
  claim every step in path {
    if is_in_remark(traced, step.cell) and not has_remark_symbol(traced.program, step.cell) {
      traced.program.meaning_at(step) is :go(:ahead)
        or any cell in warned { cell.row == step.cell.row }
    }
  }

  tracing.has_every_path(traced, path)
}
