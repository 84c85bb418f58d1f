// How the pointer travels: what it does at one step, and which steps can come next.
import ./grid { Cell, Grid }
import ./legend { Legend, Meaning }
import ./moves { Direction, Move }

pub data Program { grid: Grid, legend: Legend }

// The pointer on a cell, before it obeys that cell. `heading` is the direction that it arrived in.
// Inside quoted text, `quote` is the symbol that will end the text.
pub data Step { cell: Cell, heading: Direction, quote: Char? = none }

pub Step is Shown {
  fn text(self) -> Text { "{@cell} {@heading.arrow}" }
}

pub fn first_step() -> Step { Step { cell: Cell { row: 0, column: 0 }, heading: :east } }

// Inside quotes a symbol is only text, so the pointer just goes ahead.
pub fn Program.meaning_at(self, step: Step) -> Meaning {
  require @grid.has(step.cell)

  if step.quote is not none { return :go(:ahead) }
  @legend.meaning_of(@grid.symbol_at(step.cell))
}

// The language's rule for when one step can follow another.
pub spec fn Program.leads_to(self, from: Step, to: Step) -> Bool {
  if not @grid.has(from.cell) { return false }
  symbol = @grid.symbol_at(from.cell)
  if from.quote is some(closing) {
    return is_move(@grid, from, :ahead, to)
      and if symbol == closing { to.quote is none } else { to.quote == closing }
  }

  match @legend.meaning_of(symbol) {
    :go(move) => to.quote is none and is_move(@grid, from, move, to)
    :action(_) => to.quote is none and is_move(@grid, from, :ahead, to)
    :choice(if_true, if_false, _) =>
      to.quote is none and (is_move(@grid, from, if_true, to) or is_move(@grid, from, if_false, to))
    :quote(_) => to.quote == symbol and is_move(@grid, from, :ahead, to)
    :stop | :undefined => false
  }
}

spec fn is_move(drawn: Grid, from: Step, move: Move, to: Step) -> Bool {
  ahead = neighbor(drawn, from.cell, to.heading)
  to.heading == move.heading_after(from.heading)
    and to.cell == if move is :skip { neighbor(drawn, ahead, to.heading) } else { ahead }
}

// For a test, the step that follows when its condition holds comes first.
pub fn Program.next_steps(self, step: Step) -> List<Step> {
  require @grid.has(step.cell)
  claim every next in result { @grid.has(next.cell) and @leads_to(step, next) }
  claim every next: Step {
    if @leads_to(step, next) { result.has(next) }
  }

  // A test never loses an outcome, and quoted text never turns, tests or stops.
  claim (result.size == 2)
    == (step.quote is none and @legend.meaning_of(@grid.symbol_at(step.cell)) is :choice(_, _, _))
  claim if step.quote is not none { result.size == 1 and result[0].heading == step.heading }

  symbol = @grid.symbol_at(step.cell)
  meaning = @meaning_at(step)
  quote: Char? = if meaning is :quote(_) {
    symbol
  } else if step.quote == symbol {
    none
  } else {
    step.quote
  }

  moves_of(meaning).map(move => {
    heading = move.heading_after(step.heading)
    ahead = neighbor(@grid, step.cell, heading)
    cell = if move is :skip { neighbor(@grid, ahead, heading) } else { ahead }
    Step { cell, heading, quote }
  })
}

// The cell that the pointer jumps over, if it can skip at this step.
pub fn Program.skipped_cell(self, step: Step) -> Cell? {
  require @grid.has(step.cell)
  claim (result is not none)
    == (step.quote is none and can_skip(@legend.meaning_of(@grid.symbol_at(step.cell))))
  claim if result is some(cell) { cell == neighbor(@grid, step.cell, step.heading) }

  if not moves_of(@meaning_at(step)).has(:skip) { return none }
  neighbor(@grid, step.cell, step.heading)
}

spec fn can_skip(meaning: Meaning) -> Bool {
  meaning is :go(:skip) | :choice(:skip, _, _) | :choice(_, :skip, _)
}

fn moves_of(meaning: Meaning) -> List<Move> {
  match meaning {
    :go(move) => [move]
    :action(_) | :quote(_) => [:ahead]
    :choice(if_true, if_false, _) => [if_true, if_false]
    :stop | :undefined => []
  }
}

// The grid's opposite edges are joined.
fn neighbor(drawn: Grid, cell: Cell, heading: Direction) -> Cell {
  Cell {
    row: (cell.row + heading.row_step).floor_mod(drawn.height()),
    column: (cell.column + heading.column_step).floor_mod(drawn.width),
  }
}
