// The drawn program: a rectangle of symbols, one to a cell.
import unicode

// Rows and columns count from 0 here, and from 1 wherever they are shown. A pointer that leaves the
// grid is at -1, or at one past the last.
pub type Coordinate = Int where -1 <= it <= Size.largest()

pub data Cell { row: Coordinate, column: Coordinate }

pub Cell is Shown {
  fn text(self) -> Text { "{@row + 1}:{@column + 1}" }
}

// Pasted text often has other spaces than the ordinary one, and they all mean the same.
pub fn is_blank(symbol: Char) -> Bool { unicode.category(symbol) is :space_separator }

// A terminal acts on these, and doesn't draw them. Char.is_unsafe_to_print won't do, since it has
// some private-use characters too, which are good symbols.
pub table is_control(symbol: Char) -> Bool {
  '\u{0}'..='\u{1f}'       => true
  '\u{7f}'..='\u{9f}'      => true
  '\u{2028}' or '\u{2029}' => true  // The line and paragraph separators.
  '\u{61c}'                => true  // This and the rest set the direction of text.
  '\u{200e}' or '\u{200f}' => true
  '\u{202a}'..='\u{202e}'  => true
  '\u{2066}'..='\u{2069}'  => true
  else                     => false
}

pub fn code_point(symbol: Char) -> Text { "U+{Int(symbol).hex(4).upper_ascii()}" }

// Each row is kept as it was drawn, so it may be shorter than the width.
pub type Grid { pub readonly rows: List<List<Char>>, pub readonly width: Size }
  where rows.size > 0, width > 0
  claim every row in @rows { row.size <= @width }

pub type Problem = empty | unprintable(Cell, Char)

pub fn Problem.message(self) -> Text {
  match self {
    :empty => "the grid has no cells"
    :unprintable(cell, symbol) =>
      "{cell}: a tab or a control character can't be in a grid ({code_point(symbol)})"
  }
}

pub fn parse(text: Str) -> Grid {
  claim terminates
  claim never panics

  // Text is refused just if it has no cells, or has a control character.
  claim fails
    == (text.lines().all(line => line.char_list().is_empty())
      or text.lines().any(line => line.char_list().any(symbol => is_control(symbol))))

  // Each line is a row, and the grid is exactly as wide as the longest.
  claim if succeeds {
    result.rows == text.lines().map(line => line.char_list())
      and any row in result.rows { row.size == result.width }
  }

  rows = text.lines().map(line => line.char_list())
  var width: Size = 0
  for row, symbols in rows {
    // An editor would show the cells after a tab in other columns than they are in.
    if symbols.find_where(symbol => is_control(symbol)) is some(column) {
      fail Problem.unprintable(Cell { row, column }, symbols[column])
    }

    width = max(width, symbols.size)
  }

  if width == 0 { fail Problem.empty }
  Grid { rows, width }
}

pub fn Grid.height(self) -> Size { @rows.size }

pub fn Grid.has(self, cell: Cell) -> Bool {
  0 <= cell.row < @height() and 0 <= cell.column < @width
}

// The cells past the end of a short row are blank.
pub fn Grid.symbol_at(self, cell: Cell) -> Char {
  require @has(cell)

  @rows[cell.row].get(cell.column) else ' '
}
