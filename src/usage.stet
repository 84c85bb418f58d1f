// Which cells a trace uses, and the map that shows them.
import ./grid { Cell, Grid, is_blank }
import ./pointer { Step }
import ./remarks { is_in_remark }
import ./tracing { Trace }

pub type Use = visited | skipped | unused

pub type Usage { visited: Set<Cell>, skipped: Set<Cell> }

// A wider grid is left out from beside its map, where it would make a terminal's lines wrap.
const widest_grid_shown = 36

// What the map has to show for a cell. A trace has exactly the steps that can be reached. A remark
// doesn't stop the pointer, so a path is shown even there.
pub spec fn mark_for(traced: Trace, cell: Cell) -> u8 {
  drawn = traced.program.grid
  if not drawn.has(cell) { return ' ' }
  if any step in traced.steps { step.cell == cell } { return '.' }
  if any step in traced.steps { traced.program.jumps_over(step, cell) } { return '~' }
  if is_blank(drawn.symbol_at(cell)) or is_in_remark(traced, cell) { ' ' } else { 'X' }
}

spec fn marks_for(traced: Trace, row: Size) -> [u8] {
  range_list(0, traced.program.grid.width).map(column => mark_for(traced, Cell { row, column }))
}

// The whole map: how many cells are marked X, and then each row's marks, in order.
pub spec fn is_map_of(traced: Trace, text: [u8]) -> Bool {
  drawn = traced.program.grid
  count = unused_above(traced, drawn.height())
  text
    == "Map: "
      + decimal_with_commas(count)
      + " unused symbol"
      + (if count == 1 { "" } else { "s" })
      + "  (X unused, . used, ~ only skipped)\n"
      + ruler_line(drawn)
      + lines_above(traced, drawn.height())
}

spec fn unused_above(traced: Trace, rows: Size) -> Int {
  if rows == 0 { return 0 }
  unused_above(traced, rows - 1) + marks_for(traced, rows - 1).count(mark => mark == 'X')
}

spec fn lines_above(traced: Trace, rows: Size) -> [u8] {
  if rows == 0 { return [] }
  drawn = traced.program.grid
  number = signed_decimal(rows).pad_start(signed_decimal(drawn.height()).size, ' ')
  line = number + " " + marks_for(traced, rows - 1) + shown_beside(drawn, rows - 1)
  lines_above(traced, rows - 1) + line.trim_end_chars(" ") + "\n"
}

pub fn survey(traced: Trace) -> Usage {
  claim every cell: Cell {
    (result.use_of(cell) == :visited)
      == (traced.program.grid.has(cell) and any step in traced.steps { step.cell == cell })
  }

  claim every cell: Cell {
    (result.use_of(cell) != :unused)
      == (traced.program.grid.has(cell)
        and any step in traced.steps { step.cell == cell or traced.program.jumps_over(step, cell) })
  }

  var visited = Set<Cell>(), skipped = Set<Cell>()
  for done, step in traced.steps {
    invariant every cell: Cell {
      skipped.has(cell)
        == any earlier in traced.steps[..done] { traced.program.jumps_over(earlier, cell) }
    }

    if traced.program.grid.has(step.cell) { visited.add(step.cell) }
    if traced.program.skipped_cell(step) is some(cell) { skipped.add(cell) }
  }

  Usage { visited, skipped }
}

pub fn Usage.use_of(self, cell: Cell) -> Use {
  if @visited.has(cell) { :visited } else if @skipped.has(cell) { :skipped } else { :unused }
}

// However the tests and choices come out, the map never calls a cell unused if the pointer lands on
// it or jumps over it.
pub proof fn no_cell_on_a_path_is_unused(traced: Trace, path: [Step]) {
  require tracing.is_path(traced.program, path)
  claim every step in path {
    if traced.program.grid.has(step.cell) { mark_for(traced, step.cell) == '.' }
  }

  claim every step in path {
    every cell: Cell {
      if traced.program.jumps_over(step, cell) { mark_for(traced, cell) is '.' | '~' }
    }
  }

  tracing.has_every_path(traced, path)
}

table mark(use: Use, is_blank: Bool, is_remark: Bool) -> u8 {
  :visited | _     | _     => '.'
  :skipped | _     | _     => '~'
  :unused  | false | false => 'X'
  :unused  | _     | _     => ' '
}

// How many of each row's marks to draw. The rest are blanks at the end of a line, and a few long
// rows among many short ones would have too many of those to visit.
fn row_ends(usage: Usage, drawn: Grid) -> List<Size> {
  proved require every cell: Cell { usage.use_of(cell) == :unused or drawn.has(cell) }
  claim result.size == drawn.height()
  claim every end in result {
    end <= drawn.width and (end == drawn.width or drawn.width > widest_grid_shown)
  }

  claim every cell: Cell {
    if drawn.has(cell) and cell.column >= result[cell.row] {
      usage.use_of(cell) == :unused and is_blank(drawn.symbol_at(cell))
    }
  }

  is_shown = drawn.width <= widest_grid_shown
  var ends: List<Size> =
    drawn.rows.map(symbols => if is_shown { drawn.width } else { symbols.size })
  for cell in usage.visited.union(usage.skipped) {
    ends[cell.row] = max(ends[cell.row], cell.column + 1)
  }

  ends
}

fn row_marks(usage: Usage, drawn: Grid, row: Size, end: Size, remark_column: Size) -> Text {
  require row < drawn.height(), end <= drawn.width
  claim result.size == end
  claim every column in 0..end {
    cell = Cell { row, column }
    result[column]
      == mark(usage.use_of(cell), is_blank(drawn.symbol_at(cell)), column >= remark_column)
  }

  var marks = ""
  for column in 0..end {
    cell = Cell { row, column }
    marks.push(mark(usage.use_of(cell), is_blank(drawn.symbol_at(cell)), column >= remark_column))
  }

  marks
}

pub fn draw_map(traced: Trace, remark_columns: [Size]) -> Text {
  proved require remarks.are_first_columns(traced, remark_columns)
  claim is_map_of(traced, result)
  claim never panics

  drawn = traced.program.grid
  usage = survey(traced)
  ends = row_ends(usage, drawn)
  var lines = "", unused_count = 0
  for row in 0..drawn.height() {
    invariant lines == lines_above(traced, row) and unused_count == unused_above(traced, row)

    // Each X is in the text, so the count can't overflow.
    invariant 0 <= unused_count <= lines.size

    marks = row_marks(usage, drawn, row, ends[row], remark_columns[row])
    prove every column in 0..drawn.width {
      mark_for(traced, Cell { row, column })
        == if column < marks.size { marks[column] } else { ' ' }
    }

    prove marks + repeated_byte(' ', drawn.width - marks.size) == marks_for(traced, row)
    line = "{"{row + 1}".pad_start(margin_width(drawn))} {marks}{shown_beside(drawn, row)}"
    proof trimming_keeps_each_x(line)
    lines.add("{line.trim_end_chars(" ")}\n")
    unused_count += marks.bytes.count(mark => mark == 'X')
  }

  count = unused_count.with_noun("unused symbol")
  "Map: {count}  (X unused, . used, ~ only skipped)\n{ruler_line(drawn)}{lines}"
}

proof fn trimming_keeps_each_x(line: [u8]) {
  claim line.count(mark => mark == 'X') <= line.trim_end_chars(" ").size
}

fn margin_width(drawn: Grid) -> Size { "{drawn.height()}".size }

// The last digit of each column's number.
fn ruler_line(drawn: Grid) -> Text {
  var digits = ""
  for number in 1..=drawn.width { digits.add_int(number % 10) }
  "{" ".repeat(margin_width(drawn))} {digits}\n"
}

fn shown_beside(drawn: Grid, row: Size) -> Text {
  if drawn.width > widest_grid_shown { "" } else { "   {Text.from_chars(drawn.rows[row])}" }
}
