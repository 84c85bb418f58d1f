// Proves that nothing comes back in at the opposite edge, if the edges stop.
import ./grid { Cell }
import ./pointer { Program, Step }
import ./tracing { Trace }

// Straight ahead on the page, with no thought of edges.
spec fn is_ahead(from: Cell, to: Step, distance: Int) -> Bool {
  to.cell.row == from.row + distance * to.heading.row_step
    and to.cell.column == from.column + distance * to.heading.column_step
}

// The pointer only moves from inside the grid, and only to the next place or the one after that.
// A quoted text is made of such moves too.
pub proof fn no_path_wraps(program: Program, from: Step, to: Step) {
  require not program.legend.wraps(), program.leads_to(from, to)
  claim program.grid.has(from.cell)
  claim is_ahead(from.cell, to, 1) or is_ahead(from.cell, to, 2)
}

pub proof fn no_skip_wraps(program: Program, from: Step, skipped: Cell) {
  require not program.legend.wraps(), program.jumps_over(from, skipped)
  claim is_ahead(from.cell, Step { ..from, cell: skipped }, 1)
}

// No step is listed twice, so no place outside the grid is either.
pub proof fn each_place_outside_is_one_step(traced: Trace, a: Step, b: Step) {
  require traced.steps.has(a), traced.steps.has(b)
  require a.cell == b.cell, not traced.program.grid.has(a.cell)
  claim a == b and not traced.program.legend.wraps()
}
