// How the pointer travels: what it does at one step, and which steps can come next.
import ./grid { Cell, Grid }
import ./legend { Legend, Meaning }
import ./moves { Direction, Move }

pub data Program { grid: Grid, legend: Legend }

// The pointer on a cell, before it obeys that cell. `heading` is the direction that it arrived in.
// Inside quoted text, `quote` is the symbol that will end the text. If the edges stop, `cell` may
// be just outside the grid.
pub data Step { cell: Cell, heading: Direction, quote: Char? = none }

pub Step is Shown {
  fn text(self) -> Text { "{@cell} {@heading.arrow}" }
}

pub fn Program.first_step(self) -> Step {
  claim @begins_with(result)
  claim terminates
  claim never panics

  for row, symbols in @grid.rows {
    for column, symbol in symbols {
      heading = @legend.start_heading(symbol) else continue
      return Step { cell: Cell { row, column }, heading }
    }
  }

  Step { cell: Cell { row: 0, column: 0 }, heading: :east }
}

// The pointer begins on the first start symbol in reading order, or else at the top left.
pub spec fn Program.begins_with(self, step: Step) -> Bool {
  @grid.has(step.cell)
    and step.quote is none
    and if @start_at(step.cell) is some(heading) {
      step.heading == heading and every cell: Cell {
        if (cell.row, cell.column) < (step.cell.row, step.cell.column) { @start_at(cell) is none }
      }
    } else {
      step.cell.row == 0
        and step.cell.column == 0
        and step.heading is :east
        and every cell: Cell { @start_at(cell) is none }
    }
}

pub spec fn Program.start_at(self, cell: Cell) -> Direction? {
  if @grid.has(cell) { @legend.start_heading(@grid.symbol_at(cell)) } else { none }
}

// Inside quotes a symbol is only text, so the pointer just goes ahead. Outside the grid, it stops.
pub fn Program.meaning_at(self, step: Step) -> Meaning {
  if not @grid.has(step.cell) { return :stop }
  if step.quote is not none { return :go(:ahead) }
  @legend.meaning_of(@grid.symbol_at(step.cell), step.heading)
}

// The language's rule for which step follows another. A step's outcomes count from 0, and a
// test's first is for when its condition holds. The rule shares nothing with the code that moves
// the pointer.
pub spec fn Program.goes_to(self, from: Step, outcome: Int, to: Step) -> Bool {
  if not 0 <= outcome < @outcome_count(from) { return false }
  symbol = @grid.symbol_at(from.cell)
  if from.quote is some(closing) {
    return @is_move(from, :ahead, to, quote: if symbol == closing { none } else { closing })
  }

  match @legend.meaning_of(symbol, from.heading) {
    :go(move) => @is_move(from, move, to, quote: none)
    :action(_) => @is_move(from, :ahead, to, quote: none)
    :test(if_true, if_false, _) =>
      @is_move(from, if outcome == 0 { if_true } else { if_false }, to, quote: none)
    :choice(choice) => @is_move(from, choice.ways[outcome].move, to, quote: none)
    :quote(_) => @is_move(from, :ahead, to, quote: symbol)
    :stop | :undefined => false
  }
}

pub spec fn Program.leads_to(self, from: Step, to: Step) -> Bool {
  any outcome in 0..@outcome_count(from) { @goes_to(from, outcome, to) }
}

// How many ways the pointer can leave a step.
pub spec fn Program.outcome_count(self, step: Step) -> Int {
  if not @grid.has(step.cell) { return 0 }
  if step.quote is not none { return 1 }
  match @legend.meaning_of(@grid.symbol_at(step.cell), step.heading) {
    :test(_, _, _) => 2
    :choice(choice) => choice.ways.size
    :go(_) | :action(_) | :quote(_) => 1
    :stop | :undefined => 0
  }
}

// A skip or a text that leaves the grid ends at the first place outside it.
spec fn Program.is_move(self, from: Step, move: Move, to: Step, quote: Char?) -> Bool {
  require @grid.has(from.cell)

  ahead = @cell_beyond(from.cell, to.heading)
  is_jump = move is :skip and @grid.has(ahead)
  move.sends(from.heading, to.heading)
    and to.cell == (if is_jump { @cell_beyond(ahead, to.heading) } else { ahead })
    and to.quote == if @grid.has(to.cell) { quote } else { none }
}

// North is up the page. If the edges wrap, a pointer that leaves at one comes back in at the
// opposite one.
spec fn Program.cell_beyond(self, cell: Cell, heading: Direction) -> Cell {
  require @grid.has(cell)
  claim if @legend.wraps() { @grid.has(result) }

  (row, column) = (cell.row, cell.column)
  (last_row, last_column) = (@grid.height() - 1, @grid.width - 1)
  wraps = @legend.wraps()
  match heading {
    :north => Cell { column, row: if wraps and row == 0 { last_row } else { row - 1 } }
    :south => Cell { column, row: if wraps and row == last_row { 0 } else { row + 1 } }
    :west => Cell { row, column: if wraps and column == 0 { last_column } else { column - 1 } }
    :east => Cell { row, column: if wraps and column == last_column { 0 } else { column + 1 } }
  }
}

// The pointer is in the grid, or has just left it at an edge that stops.
pub spec fn Program.is_in_bounds(self, step: Step) -> Bool {
  (row, column) =
    (step.cell.row - step.heading.row_step, step.cell.column - step.heading.column_step)
  has_just_left = 0 <= row < @grid.height() and 0 <= column < @grid.width and step.quote is none
  @grid.has(step.cell) or (has_just_left and not @legend.wraps())
}

// Whether the pointer can jump over `cell` as it leaves this step.
pub spec fn Program.jumps_over(self, step: Step, cell: Cell) -> Bool {
  @grid.has(step.cell)
    and step.quote is none
    and can_skip(@legend.meaning_of(@grid.symbol_at(step.cell), step.heading))
    and cell == @cell_beyond(step.cell, step.heading)
    and @grid.has(cell)
}

spec fn can_skip(meaning: Meaning) -> Bool {
  if meaning is :choice(choice) { return choice.ways.has(:skip) }
  meaning is :go(:skip) | :test(:skip, _, _) | :test(_, :skip, _)
}

pub fn Program.next_steps(self, step: Step) -> List<Step> {
  claim every next in result { @is_in_bounds(next) and @leads_to(step, next) }
  claim every next: Step {
    if @leads_to(step, next) { result.has(next) }
  }

  // Each outcome leads to just one step, and they're in order.
  claim every outcome: Int, next: Step {
    @goes_to(step, outcome, next) == (result.get(outcome) == next)
  }

  // A test or a choice never loses an outcome, and quoted text never turns, tests or stops.
  claim result.size == @outcome_count(step)
  claim if @grid.has(step.cell) and step.quote is not none {
    result.size == 1 and result[0].heading == step.heading
  }

  if not @grid.has(step.cell) { return [] }
  symbol = @grid.symbol_at(step.cell)
  meaning = @meaning_at(step)
  quote: Char? = if meaning is :quote(_) {
    symbol
  } else if step.quote == symbol {
    none
  } else {
    step.quote
  }

  moves_of(meaning).map(move => {
    heading = move.heading_after(step.heading)
    ahead = @neighbor(step.cell, heading)
    cell = if move is :skip and @grid.has(ahead) { @neighbor(ahead, heading) } else { ahead }

    // The edge ends a text, so that each place outside the grid is just one step.
    Step { cell, heading, quote: if @grid.has(cell) { quote } else { none } }
  })
}

// The cell that the pointer jumps over, if it can skip at this step.
pub fn Program.skipped_cell(self, step: Step) -> Cell? {
  claim every cell: Cell { @jumps_over(step, cell) == (result == cell) }

  if not moves_of(@meaning_at(step)).has(:skip) { return none }
  ahead = @neighbor(step.cell, step.heading)
  if @grid.has(ahead) { ahead } else { none }
}

fn moves_of(meaning: Meaning) -> List<Move> {
  match meaning {
    :go(move) => [move]
    :action(_) | :quote(_) => [:ahead]
    :test(if_true, if_false, _) => [if_true, if_false]
    :choice(choice) => choice.ways.map(way => way.move)
    :stop | :undefined => []
  }
}

fn Program.neighbor(self, cell: Cell, heading: Direction) -> Cell {
  require @grid.has(cell)
  claim result == @cell_beyond(cell, heading)

  (row, column) = (cell.row + heading.row_step, cell.column + heading.column_step)
  if not @legend.wraps() { return Cell { row, column } }
  Cell { row: row.floor_mod(@grid.height()), column: column.floor_mod(@grid.width) }
}
