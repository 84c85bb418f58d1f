import ./model
import ./samples

test "short rows are filled with blanks" {
  grid = parse("ab\r\n\ncdé\n")
  expect grid.width == 3 and grid.height() == 3
  expect grid.symbol_at(Cell { row: 0, column: 1 }) == 'b'
  expect grid.symbol_at(Cell { row: 0, column: 2 }) == ' '
  expect grid.symbol_at(Cell { row: 1, column: 0 }) == ' '
  expect grid.symbol_at(Cell { row: 2, column: 2 }) == 'é'
}

test "a grid needs a cell" { expect parse(each("", "\n", "\n\r\n")) fails Problem.empty }

test "tabs and control characters are refused" {
  symbol = each("\t\u{1b}\u{0}\r\u{202e}".char_list())
  expect parse("ab\né{symbol}c") fails Problem.unprintable(Cell { row: 1, column: 1 }, symbol)
}

test "a grid is refused for the characters that README.md lists, and for no other" {
  for symbol in samples.every_char() {
    if model.is_refused(symbol) and symbol != '\n' {
      expect parse("a{symbol}b") fails Problem.unprintable(Cell { row: 0, column: 1 }, symbol)
    } else {
      _ = parse("a{symbol}b")
    }
  }
}

expect "{Cell { row: 0, column: 9 }}" == "1:10"
