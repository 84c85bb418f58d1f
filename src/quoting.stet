// Reads the text that follows an opening quote.
import ./gliding { Route }
import ./grid { Cell, Grid }
import ./pointer { Program, Step }

// `symbols` are on the steps that follow `opening`, up to the first that has its symbol again, or
// else up to the edge where the pointer leaves.
pub spec fn is_quoted(program: Program, opening: Step, symbols: [Char]) -> Bool {
  opaque

  program.grid.has(opening.cell) and any route: Route {
    spells(program, opening, route, symbols)
      and if symbols.find(program.grid.symbol_at(opening.cell)) is some(closing) {
        closing == symbols.size - 1
      } else {
        leaves_after(program, route.steps.last() else opening)
      }
  }
}

spec fn leaves_after(program: Program, step: Step) -> Bool {
  any next: Step {
    program.leads_to(step, next) and not program.grid.has(next.cell)
  }
}

spec fn spells(program: Program, opening: Step, route: Route, symbols: [Char]) -> Bool {
  route.steps.size == symbols.size and every i, step in route.steps {
    program.leads_to(if i == 0 { opening } else { route.steps[i - 1] }, step)
      and program.grid.has(step.cell)
      and symbols[i] == program.grid.symbol_at(step.cell)
  }
}

// The symbols after an opening quote, up to and including the closing one, if that comes before the
// pointer leaves the grid.
pub fn text_after(program: Program, opening: Step) -> List<Char> {
  require program.grid.has(opening.cell)
  proved require program.meaning_at(opening) is :quote(_)
  claim is_quoted(program, opening, result)
  claim if not program.legend.wraps() { result.size <= cells_ahead(program.grid, opening) }
  claim terminates
  claim never panics

  quote = program.grid.symbol_at(opening.cell)
  var symbols = List<Char>(), step = program.next_steps(opening)[0]
  spec var route = Route { steps: [] }
  while program.grid.has(step.cell) {
    invariant if program.grid.has(step.cell) { step.quote == quote and is_in_line(opening, step) }
    invariant spells(program, opening, route, symbols) and not symbols.has(quote)
    invariant program.leads_to(route.steps.last() else opening, step)
    invariant if not program.legend.wraps() {
      symbols.size + cells_ahead(program.grid, step) + 1 == cells_ahead(program.grid, opening)
    }

    // Quoted text runs straight, so it ends at the edge or its own opening quote if not before.
    decreases cells_until(program.grid, step, opening.cell)

    symbol = program.grid.symbol_at(step.cell)
    symbols.push(symbol)
    spec route = Route { steps: route.steps + [step] }
    if symbol == quote { return symbols }
    step = program.next_steps(step)[0]
  }

  symbols
}

spec fn is_in_line(opening: Step, step: Step) -> Bool {
  step.heading == opening.heading
    and if step.heading is :east | :west {
      step.cell.row == opening.cell.row
    } else {
      step.cell.column == opening.cell.column
    }
}

// How many cells there are between this step and the edge that it's heading for.
spec fn cells_ahead(drawn: Grid, step: Step) -> Int {
  match step.heading {
    :north => step.cell.row
    :east => drawn.width - 1 - step.cell.column
    :south => drawn.height() - 1 - step.cell.row
    :west => step.cell.column
  }
}

spec fn cells_until(drawn: Grid, step: Step, goal: Cell) -> Int {
  if not drawn.has(step.cell) { return 0 }
  (ahead, around) = match step.heading {
    :east => (goal.column - step.cell.column, drawn.width)
    :west => (step.cell.column - goal.column, drawn.width)
    :south => (goal.row - step.cell.row, drawn.height())
    :north => (step.cell.row - goal.row, drawn.height())
  }

  1 + if ahead < 0 { ahead + around } else { ahead }
}
