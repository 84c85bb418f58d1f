// How the pointer travels: what it does at one step, and which steps can come next.
import ./grid { Cell, Grid }
import ./legend { Legend, Meaning }
import ./moves { Direction, Move }

pub data Program { grid: Grid, legend: Legend }

// The pointer on a cell, before it obeys that cell. `heading` is the direction that it arrived in.
// Inside quoted text, `quote` is the symbol that will end the text.
pub data Step { cell: Cell, heading: Direction, quote: Char? = none }

pub Step is Shown {
  fn text(self) -> Text { "{@cell} {@heading.arrow}" }
}

pub fn first_step() -> Step { Step { cell: Cell { row: 0, column: 0 }, heading: :east } }

// Inside quotes a symbol is only text, so the pointer just goes ahead.
pub fn Program.meaning_at(self, step: Step) -> Meaning {
  require @grid.has(step.cell)

  if step.quote is not none { return :go(:ahead) }
  @legend.meaning_of(@grid.symbol_at(step.cell))
}

// For a test, the step that follows when its condition holds comes first.
pub fn Program.next_steps(self, step: Step) -> List<Step> {
  require @grid.has(step.cell)

  symbol = @grid.symbol_at(step.cell)
  meaning = @meaning_at(step)
  quote: Char? = if meaning is :quote(_) {
    symbol
  } else if step.quote == symbol {
    none
  } else {
    step.quote
  }

  moves_of(meaning).map(move => {
    heading = move.heading_after(step.heading)
    ahead = neighbor(@grid, step.cell, heading)
    cell = if move is :skip { neighbor(@grid, ahead, heading) } else { ahead }
    Step { cell, heading, quote }
  })
}

// The cell that the pointer jumps over, if it can skip at this step.
pub fn Program.skipped_cell(self, step: Step) -> Cell? {
  require @grid.has(step.cell)

  if not moves_of(@meaning_at(step)).has(:skip) { return none }
  neighbor(@grid, step.cell, step.heading)
}

fn moves_of(meaning: Meaning) -> List<Move> {
  match meaning {
    :go(move) => [move]
    :action(_) | :quote(_) => [:ahead]
    :choice(if_true, if_false, _) => [if_true, if_false]
    :stop | :undefined => []
  }
}

// The grid's opposite edges are joined.
fn neighbor(drawn: Grid, cell: Cell, heading: Direction) -> Cell {
  Cell {
    row: (cell.row + heading.row_step).floor_mod(drawn.height()),
    column: (cell.column + heading.column_step).floor_mod(drawn.width),
  }
}
