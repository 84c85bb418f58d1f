// Finds where each row's remark begins.
import ./grid { Cell }
import ./pointer { Program, Step }
import ./tracing { Trace }

pub fn has_remark_symbol(program: Program, cell: Cell) -> Bool {
  program.grid.has(cell) and program.legend.is_remark_symbol(program.grid.symbol_at(cell))
}

spec fn is_read_in_quotes(traced: Trace, cell: Cell) -> Bool {
  any step in traced.steps { step.cell == cell and step.quote is not none }
}

// A symbol inside quotes is only text, even if another path crosses it outside them.
spec fn can_begin_remark(traced: Trace, cell: Cell) -> Bool {
  has_remark_symbol(traced.program, cell) and not is_read_in_quotes(traced, cell)
}

// A remark runs from a row's first symbol that can begin one, itself included, to the row's end.
pub spec fn is_in_remark(traced: Trace, cell: Cell) -> Bool {
  traced.program.grid.has(cell) and any first: Cell {
    first.row == cell.row and first.column <= cell.column and can_begin_remark(traced, first)
  }
}

// The column where each row's remark begins, or the grid's width if it has none.
pub spec fn are_first_columns(traced: Trace, columns: [Size]) -> Bool {
  columns.size == traced.program.grid.height() and every cell: Cell {
    if traced.program.grid.has(cell) {
      is_in_remark(traced, cell) == (cell.column >= columns[cell.row])
    }
  }
}

pub fn first_columns(traced: Trace) -> List<Size> {
  claim are_first_columns(traced, result)

  quoted = quoted_remark_symbols(traced)
  List.filled_by(traced.program.grid.height(), row => first_column(traced, quoted, row))
}

fn first_column(traced: Trace, quoted: Set<Cell>, row: Size) -> Size {
  require row < traced.program.grid.height()
  proved require are_quoted_remark_symbols(traced, quoted)
  claim result == traced.program.grid.width
    or can_begin_remark(traced, Cell { row, column: result })
  claim every cell: Cell {
    if cell.row == row and can_begin_remark(traced, cell) { result <= cell.column }
  }

  for column, symbol in traced.program.grid.rows[row] {
    if traced.program.legend.is_remark_symbol(symbol) and not quoted.has(Cell { row, column }) {
      return column
    }
  }

  traced.program.grid.width
}

spec fn are_quoted_remark_symbols(traced: Trace, cells: Set<Cell>) -> Bool {
  every cell: Cell {
    cells.has(cell) == (has_remark_symbol(traced.program, cell) and is_read_in_quotes(traced, cell))
  }
}

fn quoted_remark_symbols(traced: Trace) -> Set<Cell> {
  claim are_quoted_remark_symbols(traced, result)

  var cells = Set<Cell>()
  for step in traced.steps {
    if step.quote is not none and has_remark_symbol(traced.program, step.cell) {
      cells.add(step.cell)
    }
  }

  cells
}

// A symbol that a path reads inside quotes is only in a remark if one began before it.
pub proof fn quoted_symbol_begins_no_remark(traced: Trace, step: Step) {
  require traced.steps.has(step), step.quote is not none
  claim is_in_remark(traced, step.cell)
    == is_in_remark(traced, Cell { ..step.cell, column: step.cell.column - 1 })
}
