// Proves that it makes no difference which kind of blank a grid has.
import ./grid { Cell, is_blank }
import ./pointer { Program, Step }
import ./remarks
import ./tracing { Trace }
import ./usage

pub spec fn differ_only_in_blanks(a: Program, b: Program) -> Bool {
  identical(a.legend, b.legend)
    and a.grid.height() == b.grid.height()
    and a.grid.width == b.grid.width
    and every cell: Cell {
      if a.grid.has(cell) {
        (first, second) = (a.grid.symbol_at(cell), b.grid.symbol_at(cell))
        first == second or (is_blank(first) and is_blank(second))
      }
    }
}

// The same steps are reached, and they mean the same, lead the same ways and give the same marks.
// The map's count and the exit code follow from those.
pub proof fn blanks_are_alike(a: Trace, b: Trace) {
  require differ_only_in_blanks(a.program, b.program)
  claim every step: Step { a.steps.has(step) == b.steps.has(step) }
  claim every step in a.steps { a.program.meaning_at(step) == b.program.meaning_at(step) }
  claim every step in a.steps {
    every outcome: Int, next: Step {
      a.program.goes_to(step, outcome, next) == b.program.goes_to(step, outcome, next)
    }
  }

  claim every cell: Cell { usage.mark_for(a, cell) == usage.mark_for(b, cell) }

  has_steps_of(a, b)
  has_steps_of(b, a)
  has_same_remarks(a, b)
}

// A blank never begins a remark.
proof fn has_same_remarks(a: Trace, b: Trace) {
  require differ_only_in_blanks(a.program, b.program)
  require every step: Step { a.steps.has(step) == b.steps.has(step) }
  claim every cell: Cell {
    remarks.is_in_remark(a, cell) == remarks.is_in_remark(b, cell)
  }
}

// A blank never begins a text, so swapping one can't end a text either.
spec fn has_no_blank_quote(step: Step) -> Bool {
  not (step.quote is some(symbol) and is_blank(symbol))
}

proof fn goes_alike(a: Program, b: Program, from: Step, to: Step) {
  require differ_only_in_blanks(a, b), has_no_blank_quote(from)
  claim every outcome: Int { a.goes_to(from, outcome, to) == b.goes_to(from, outcome, to) }
  claim if a.leads_to(from, to) { b.leads_to(from, to) and has_no_blank_quote(to) }
}

proof fn has_steps_of(a: Trace, b: Trace) {
  require differ_only_in_blanks(a.program, b.program)
  claim every step in a.steps { b.steps.has(step) and has_no_blank_quote(step) }

  prove every from: Step, to: Step {
    if has_no_blank_quote(from) and a.program.leads_to(from, to) {
      b.program.leads_to(from, to) and has_no_blank_quote(to)
    }
  } by {
    goes_alike(a.program, b.program, from, to)
  }

  tracing.holds_of_every_step(a, step => b.steps.has(step) and has_no_blank_quote(step))
}
