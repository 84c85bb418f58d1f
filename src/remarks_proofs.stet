// Proves that naming a symbol for remarks changes no path, and hides only the remarks on the map.
import ./grid { Cell }
import ./pointer { Program, Step }
import ./remarks { is_in_remark }
import ./tracing { Trace }
import ./usage

pub spec fn differ_only_in_remarks(a: Program, b: Program) -> Bool {
  identical(a.grid, b.grid) and identical(a.legend.without_remarks(), b.legend.without_remarks())
}

// The same steps are reached, and they mean the same and lead the same ways. The exit code, and
// the warnings about undefined symbols, follow from those.
pub proof fn remarks_change_no_path(a: Trace, b: Trace) {
  require differ_only_in_remarks(a.program, b.program)
  claim a.steps[0] == b.steps[0]
  claim every step: Step { a.steps.has(step) == b.steps.has(step) }
  claim every step: Step { a.program.meaning_at(step) == b.program.meaning_at(step) }
  claim every step: Step, outcome: Int, next: Step {
    a.program.goes_to(step, outcome, next) == b.program.goes_to(step, outcome, next)
  }

  tracing.holds_of_every_step(a, step => b.steps.has(step))
  tracing.holds_of_every_step(b, step => a.steps.has(step))
}

// Remarks never hide a path, or dead code that's outside them.
pub proof fn remarks_only_hide_their_own_xs(plain: Trace, remarked: Trace, cell: Cell) {
  require identical(plain.program.grid, remarked.program.grid)
  require identical(plain.program.legend, remarked.program.legend.without_remarks())
  claim usage.mark_for(remarked, cell)
    == if usage.mark_for(plain, cell) == 'X' and is_in_remark(remarked, cell) {
      ' '
    } else {
      usage.mark_for(plain, cell)
    }

  remarks_change_no_path(plain, remarked)
}
