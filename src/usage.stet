// Which cells a trace uses, and the map that shows them.
import ./grid { Cell, Grid, blank }
import ./pointer { Step }
import ./tracing { Trace }

pub type Use = visited | skipped | unused

pub type Usage { visited: Set<Cell>, skipped: Set<Cell> }

// A wider grid is left out from beside its map, where it would make a terminal's lines wrap.
const widest_grid_shown = 36

pub fn survey(traced: Trace) -> Usage {
  claim every cell: Cell {
    (result.use_of(cell) == :visited) == any step in traced.steps { step.cell == cell }
  }

  claim every cell: Cell {
    (result.use_of(cell) == :unused) == not any step in traced.steps {
      step.cell == cell or traced.program.skipped_cell(step) == cell
    }
  }

  var visited = Set<Cell>(), skipped = Set<Cell>()
  for done, step in traced.steps {
    invariant every cell: Cell {
      visited.has(cell) == any earlier in traced.steps[..done] { earlier.cell == cell }
    }

    invariant every cell: Cell {
      skipped.has(cell)
        == any earlier in traced.steps[..done] { traced.program.skipped_cell(earlier) == cell }
    }

    visited.add(step.cell)
    if traced.program.skipped_cell(step) is some(cell) { skipped.add(cell) }
  }

  Usage { visited, skipped }
}

pub fn Usage.use_of(self, cell: Cell) -> Use {
  if @visited.has(cell) { :visited } else if @skipped.has(cell) { :skipped } else { :unused }
}

// However the tests come out, the pointer never lands on or jumps over a cell that's called unused.
pub proof fn no_cell_on_a_path_is_unused(traced: Trace, path: [Step]) {
  require tracing.is_path(traced.program, path)
  claim every step in path { survey(traced).use_of(step.cell) == :visited }
  claim every step in path {
    if traced.program.skipped_cell(step) is some(cell) { survey(traced).use_of(cell) != :unused }
  }

  tracing.has_every_path(traced, path)
}

table mark(use: Use, is_blank: Bool) -> u8 {
  :visited | _     => '.'
  :skipped | _     => '~'
  :unused  | false => 'X'
  :unused  | true  => ' '
}

fn row_marks(usage: Usage, drawn: Grid, row: Size) -> Text {
  claim result.size == drawn.width
  claim every column in 0..drawn.width {
    (result[column] is 'X' | ' ') == (usage.use_of(Cell { row, column }) == :unused)
  }

  var marks = ""
  for column in 0..drawn.width {
    cell = Cell { row, column }
    marks.push(mark(usage.use_of(cell), drawn.symbol_at(cell) == blank))
  }

  marks
}

pub fn draw_map(traced: Trace) -> Text {
  drawn = traced.program.grid
  usage = survey(traced)
  margin = "{drawn.height()}".size
  var map = "{" ".repeat(margin)} {ruler(drawn.width)}\n", unused_count = 0
  for row, symbols in drawn.rows {
    marks = row_marks(usage, drawn, row)
    unused_count += marks.count("X")

    var line = "{"{row + 1}".pad_start(margin)} {marks}"
    if drawn.width <= widest_grid_shown {
      line.add("   ")
      for symbol in symbols { line.push_char(symbol) }
    }

    map.add("{line.trim_end()}\n")
  }

  count = unused_count.with_noun("unused symbol", "unused symbols")
  "Map: {count}  (X unused, . used, ~ only skipped)\n{map}"
}

// The last digit of each column's number.
fn ruler(width: Size) -> Text {
  var digits = ""
  for number in 1..=width { digits.add_int(number % 10) }
  digits
}
