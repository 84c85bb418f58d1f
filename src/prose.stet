// Finds where paths land on a remark's prose, which they would take for code.
import ./grid { Cell, is_blank }
import ./pointer { Step }
import ./remarks { has_remark_symbol, is_in_remark }
import ./tracing { Trace }

// A path lands here on a remark's prose, which is all but its blanks and the symbol that begins it.
spec fn is_landing(traced: Trace, cell: Cell) -> Bool {
  traced.program.grid.has(cell)
    and is_in_remark(traced, Cell { ..cell, column: cell.column - 1 })
    and not is_blank(traced.program.grid.symbol_at(cell))
    and any step in traced.steps { step.cell == cell }
}

// Each remark whose prose a path lands on has just its leftmost such cell there, in order of row.
pub spec fn are_first_landings(traced: Trace, cells: [Cell]) -> Bool {
  (every i in 1..cells.size { cells[i - 1].row < cells[i].row })
    and (every cell in cells { is_landing(traced, cell) })
    and every cell: Cell {
      if is_landing(traced, cell) {
        any first in cells { first.row == cell.row and first.column <= cell.column }
      }
    }
}

pub fn first_landings(traced: Trace, remark_columns: [Size]) -> List<Cell> {
  proved require remarks.are_first_columns(traced, remark_columns)
  claim are_first_landings(traced, result)

  drawn = traced.program.grid
  var leftmost = List<Cell?>.filled(drawn.height(), none)
  for done, step in traced.steps {
    invariant every row, found in leftmost {
      if found is some(first) { first.row == row and is_landing(traced, first) }
    }

    invariant every earlier in traced.steps[..done] {
      if is_landing(traced, earlier.cell) {
        leftmost[earlier.cell.row] is some(first) and first.column <= earlier.cell.column
      }
    }

    cell = step.cell
    if not drawn.has(cell) or cell.column <= remark_columns[cell.row] { continue }
    if is_blank(drawn.symbol_at(cell)) { continue }
    if leftmost[cell.row] is some(found) and found.column <= cell.column { continue }
    leftmost[cell.row] = cell
  }

  leftmost.filter_map(cell => cell)
}

// However the tests and choices come out, no word of a remark is taken for code without a warning.
pub proof fn no_prose_is_obeyed_silently(traced: Trace, path: [Step], warned: [Cell]) {
  require tracing.is_path(traced.program, path), are_first_landings(traced, warned)
  claim every step in path {
    if is_in_remark(traced, step.cell) and not has_remark_symbol(traced.program, step.cell) {
      traced.program.meaning_at(step) is :go(:ahead)
        or any cell in warned { cell.row == step.cell.row }
    }
  }

  tracing.has_every_path(traced, path)
}
