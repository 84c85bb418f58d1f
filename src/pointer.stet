// How the pointer travels: what it does at one step, and which steps can come next.
import ./grid { Cell, Grid }
import ./legend { Legend, Meaning }
import ./moves { Direction, Move }

pub data Program { grid: Grid, legend: Legend }

// The pointer on a cell, before it obeys that cell. `heading` is the direction that it arrived in.
// Inside quoted text, `quote` is the symbol that will end the text.
pub data Step { cell: Cell, heading: Direction, quote: Char? = none }

pub Step is Shown {
  fn text(self) -> Text { "{@cell} {@heading.arrow}" }
}

pub fn Program.first_step(self) -> Step {
  claim @begins_with(result)
  claim terminates
  claim never panics

  for row, symbols in @grid.rows {
    for column, symbol in symbols {
      heading = @legend.start_heading(symbol) else continue
      return Step { cell: Cell { row, column }, heading }
    }
  }

  Step { cell: Cell { row: 0, column: 0 }, heading: :east }
}

// The pointer begins on the first start symbol in reading order, or else at the top left.
pub spec fn Program.begins_with(self, step: Step) -> Bool {
  @grid.has(step.cell)
    and step.quote is none
    and if @start_at(step.cell) is some(heading) {
      step.heading == heading and every cell: Cell {
        if (cell.row, cell.column) < (step.cell.row, step.cell.column) { @start_at(cell) is none }
      }
    } else {
      step.cell.row == 0
        and step.cell.column == 0
        and step.heading is :east
        and every cell: Cell { @start_at(cell) is none }
    }
}

pub spec fn Program.start_at(self, cell: Cell) -> Direction? {
  if @grid.has(cell) { @legend.start_heading(@grid.symbol_at(cell)) } else { none }
}

// Inside quotes a symbol is only text, so the pointer just goes ahead.
pub fn Program.meaning_at(self, step: Step) -> Meaning {
  require @grid.has(step.cell)

  if step.quote is not none { return :go(:ahead) }
  @legend.meaning_of(@grid.symbol_at(step.cell), step.heading)
}

// The language's rule for which step follows another. `holds` is how the test comes out, if `from`
// is one. The rule shares nothing with the code that moves the pointer.
pub spec fn Program.goes_to(self, from: Step, holds: Bool, to: Step) -> Bool {
  if not @grid.has(from.cell) { return false }
  symbol = @grid.symbol_at(from.cell)
  if from.quote is some(closing) {
    return is_move(@grid, from, :ahead, to)
      and if symbol == closing { to.quote is none } else { to.quote == closing }
  }

  match @legend.meaning_of(symbol, from.heading) {
    :go(move) => to.quote is none and is_move(@grid, from, move, to)
    :action(_) => to.quote is none and is_move(@grid, from, :ahead, to)
    :test(if_true, if_false, _) =>
      to.quote is none and is_move(@grid, from, if holds { if_true } else { if_false }, to)
    :quote(_) => to.quote == symbol and is_move(@grid, from, :ahead, to)
    :stop | :undefined => false
  }
}

pub spec fn Program.leads_to(self, from: Step, to: Step) -> Bool {
  @goes_to(from, true, to) or @goes_to(from, false, to)
}

// How many ways the pointer can leave a step.
pub spec fn Program.outcome_count(self, step: Step) -> Int {
  if not @grid.has(step.cell) { return 0 }
  if step.quote is not none { return 1 }
  match @legend.meaning_of(@grid.symbol_at(step.cell), step.heading) {
    :test(_, _, _) => 2
    :go(_) | :action(_) | :quote(_) => 1
    :stop | :undefined => 0
  }
}

spec fn is_move(drawn: Grid, from: Step, move: Move, to: Step) -> Bool {
  require drawn.has(from.cell)

  ahead = cell_beyond(drawn, from.cell, to.heading)
  move.sends(from.heading, to.heading)
    and to.cell == if move is :skip { cell_beyond(drawn, ahead, to.heading) } else { ahead }
}

// North is up the page. A pointer that leaves at one edge comes back in at the opposite one.
spec fn cell_beyond(drawn: Grid, cell: Cell, heading: Direction) -> Cell {
  require drawn.has(cell)
  claim drawn.has(result)

  (last_row, last_column) = (drawn.height() - 1, drawn.width - 1)
  match heading {
    :north => Cell { ..cell, row: if cell.row == 0 { last_row } else { cell.row - 1 } }
    :south => Cell { ..cell, row: if cell.row == last_row { 0 } else { cell.row + 1 } }
    :west => Cell { ..cell, column: if cell.column == 0 { last_column } else { cell.column - 1 } }
    :east => Cell { ..cell, column: if cell.column == last_column { 0 } else { cell.column + 1 } }
  }
}

// Whether the pointer can jump over `cell` as it leaves this step.
pub spec fn Program.jumps_over(self, step: Step, cell: Cell) -> Bool {
  @grid.has(step.cell)
    and step.quote is none
    and can_skip(@legend.meaning_of(@grid.symbol_at(step.cell), step.heading))
    and cell == cell_beyond(@grid, step.cell, step.heading)
}

spec fn can_skip(meaning: Meaning) -> Bool {
  meaning is :go(:skip) | :test(:skip, _, _) | :test(_, :skip, _)
}

pub fn Program.next_steps(self, step: Step) -> List<Step> {
  require @grid.has(step.cell)
  claim every next in result { @grid.has(next.cell) and @leads_to(step, next) }
  claim every next: Step {
    if @leads_to(step, next) { result.has(next) }
  }

  // The step that follows when a test's condition holds comes first, and the other one last.
  claim every next: Step { @goes_to(step, true, next) == (result.first() == next) }
  claim every next: Step { @goes_to(step, false, next) == (result.last() == next) }

  // A test never loses an outcome, and quoted text never turns, tests or stops.
  claim result.size == @outcome_count(step)
  claim if step.quote is not none { result.size == 1 and result[0].heading == step.heading }

  symbol = @grid.symbol_at(step.cell)
  meaning = @meaning_at(step)
  quote: Char? = if meaning is :quote(_) {
    symbol
  } else if step.quote == symbol {
    none
  } else {
    step.quote
  }

  moves_of(meaning).map(move => {
    heading = move.heading_after(step.heading)
    ahead = neighbor(@grid, step.cell, heading)
    cell = if move is :skip { neighbor(@grid, ahead, heading) } else { ahead }
    Step { cell, heading, quote }
  })
}

// The cell that the pointer jumps over, if it can skip at this step.
pub fn Program.skipped_cell(self, step: Step) -> Cell? {
  require @grid.has(step.cell)
  claim every cell: Cell { @jumps_over(step, cell) == (result == cell) }

  if not moves_of(@meaning_at(step)).has(:skip) { return none }
  neighbor(@grid, step.cell, step.heading)
}

fn moves_of(meaning: Meaning) -> List<Move> {
  match meaning {
    :go(move) => [move]
    :action(_) | :quote(_) => [:ahead]
    :test(if_true, if_false, _) => [if_true, if_false]
    :stop | :undefined => []
  }
}

fn neighbor(drawn: Grid, cell: Cell, heading: Direction) -> Cell {
  require drawn.has(cell)
  claim result == cell_beyond(drawn, cell, heading)

  Cell {
    row: (cell.row + heading.row_step).floor_mod(drawn.height()),
    column: (cell.column + heading.column_step).floor_mod(drawn.width),
  }
}
