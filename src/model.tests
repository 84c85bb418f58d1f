// A slow, plain version of the grid language, written from README.md. It shares no code with the
// program.
import unicode

// A legend with a symbol for each kind of meaning.
pub const legend_text = """
  > go east
  < go west
  ^ go north
  v go south
  L go left
  R go right
  B go back
  / mirror /
  \\ mirror \\
  I mirror |
  - mirror -
  # skip
  _ test east west is zero
  | test south north is zero
  ? test skip ahead is zero
  T test left right is zero
  " quote push
  ' quote push
  @ stop
  a do act
  """

// Unicode's space separators.
pub const blanks: List<Char> = [
  ' ', '\u{a0}', '\u{1680}', '\u{2000}', '\u{2001}', '\u{2002}', '\u{2003}', '\u{2004}', '\u{2005}',
  '\u{2006}', '\u{2007}', '\u{2008}', '\u{2009}', '\u{200a}', '\u{202f}', '\u{205f}', '\u{3000}',
]

// Unicode's Bidi_Control characters.
const direction_marks: List<Char> = [
  '\u{61c}', '\u{200e}', '\u{200f}', '\u{202a}', '\u{202b}', '\u{202c}', '\u{202d}', '\u{202e}',
  '\u{2066}', '\u{2067}', '\u{2068}', '\u{2069}',
]

pub fn is_refused(symbol: Char) -> Bool {
  direction_marks.has(symbol)
    or unicode.category(symbol) is :control | :line_separator | :paragraph_separator
}

pub data Pointer { x: Int = 0, y: Int = 0, dx: Int = 1, dy: Int = 0, quote: Char? = none }

// `definitions` has the words of each meaning in the legend, by its symbol and its heading. A plain
// line's heading is "".
pub type Model {
  pub readonly rows: List<List<Char>>,
  definitions: Map<(Char, Text), List<Text>>,
  wraps: Bool,
  remark: Char?,
}

// The rows are filled out to one length.
pub fn of(drawing: Str, legend: Str) -> Model {
  width = drawing.lines().map(line => line.char_count()).max() else 0
  var definitions = Map<(Char, Text), List<Text>>(), wraps = true, remark: Char? = none
  for line in legend.lines() {
    (symbol, words) = (line.char_list()[0], line.words().map(word => "{word}"))
    match words {
      ["edges", edges] => wraps = edges == "wrap"
      ["remarks", word] => remark = word.char_list()[0]
      [_, "heading", heading, ..] => definitions[(symbol, heading)] = words[3..]
      else => definitions[(symbol, "")] = words[1..]
    }
  }

  for blank in blanks { definitions[(blank, "")] = ["go", "ahead"] }
  Model {
    rows: drawing.lines().map(line => line.pad_end(width).char_list()),
    definitions,
    wraps,
    remark,
  }
}

pub fn Model.first(self) -> Pointer {
  for y, row in @rows {
    for x, symbol in row {
      if @definitions.get((symbol, "")) is some(["start", heading]) {
        return Pointer { x, y }.turned(heading)
      }
    }
  }

  Pointer {}
}

pub fn Model.has(self, at: Pointer) -> Bool { @rows.get(at.y)?.get(at.x) is not none }

pub fn Model.symbol(self, at: Pointer) -> Char { @rows[at.y][at.x] }

// The legend's words for what happens at this step. There are none for an undefined symbol.
pub fn Model.definition(self, at: Pointer) -> List<Text> {
  if not @has(at) { return ["off"] }
  if at.quote is not none { return ["go", "ahead"] }
  @definitions.get((@symbol(at), at.heading())) else @definitions.get((@symbol(at), "")) else []
}

pub fn Model.has_lines_for(self, symbol: Char) -> Bool {
  @definitions.any((key, _) => key.0 == symbol)
}

fn Model.forward(self, at: Pointer) -> Pointer {
  if not @wraps {
    if not @has(at) { return at }
    ahead = Pointer { ..at, x: at.x + at.dx, y: at.y + at.dy }
    return if @has(ahead) { ahead } else { Pointer { ..ahead, quote: none } }
  }

  (width, height) = (@rows[0].size, @rows.size)
  Pointer { ..at, x: (at.x + at.dx + width) % width, y: (at.y + at.dy + height) % height }
}

// The moves that this step can make. A mirror's is its shape.
pub fn Model.moves(self, at: Pointer) -> List<Text> {
  match @definition(at) {
    ["go" | "mirror", move] => [move]
    ["skip"] => ["skip"]
    ["test", if_true, if_false, ..] => [if_true, if_false]
    ["choose", moves, ..] => moves.split(',').map(move => "{move}")
    ["do" | "quote" | "start", ..] => ["ahead"]
    else => []
  }
}

pub fn Model.next(self, at: Pointer) -> List<Pointer> {
  if not @has(at) { return [] }
  if at.quote == @symbol(at) { return [@forward(Pointer { ..at, quote: none })] }
  if @definition(at) is ["quote", ..] { return [@forward(Pointer { ..at, quote: @symbol(at) })] }
  @moves(at).map(move => @moved(at, move))
}

fn Model.moved(self, at: Pointer, move: Str) -> Pointer {
  if move == "skip" { @forward(@forward(at)) } else { @forward(at.turned(move)) }
}

fn Pointer.turned(self, move: Str) -> Pointer {
  (dx, dy) = (@dx, @dy)
  heading: (Int, Int) = match move {
    "ahead" => (dx, dy)
    "east" => (1, 0)
    "west" => (-1, 0)
    "north" => (0, -1)
    "south" => (0, 1)
    "left" => (dy, -dx)
    "right" => (-dy, dx)
    "back" => (-dx, -dy)
    "/" => (-dy, -dx)
    "\\" => (dy, dx)
    "|" => (-dx, dy)
    "-" => (dx, -dy)
    else => panic("a test's legend has an unknown move")
  }

  Pointer { ..self, dx: heading.0, dy: heading.1 }
}

pub fn Model.reachable(self) -> Set<Pointer> {
  var found = Set<Pointer>(), pending: List<Pointer> = [@first()]
  while pending.pop() is some(at) {
    if found.add(at) { pending.append(@next(at)) }
  }

  found
}

pub const directions: List<Text> = ["north", "east", "south", "west"]

pub fn Pointer.heading(self) -> Text {
  if @dx > 0 { "east" } else if @dx < 0 { "west" } else if @dy > 0 { "south" } else { "north" }
}

pub fn Pointer.margin(self) -> Text {
  arrow = if @dx > 0 { "→" } else if @dx < 0 { "←" } else if @dy > 0 { "↓" } else { "↑" }
  "{@y + 1}:{@x + 1} {arrow}"
}

// What a listing should say for this step, or none if it only moves.
pub fn Model.listed_as(self, at: Pointer) -> Text? {
  if not @has(at) { return "{at.margin()} stop: off the edge" }
  symbol = @symbol(at)
  definition = @definition(at)
  words: Text = match definition {
    ["go" | "mirror" | "skip" | "start", ..] => return none
    ["do", ..] => definition[1..].join(" ")
    ["test", ..] => definition[3..].join(" ")
    ["quote", ..] => "{definition[1..].join(" ")} {symbol}{@quoted_after(at)}"
    ["choose", ..] => "choice := {definition[2..].join(" ")}"
    ["stop"] => "stop"
    else => "fail: undefined symbol {symbol}"
  }

  "{at.margin()} {words}"
}

fn Model.quoted_after(self, opening: Pointer) -> Text {
  var text = "", at = @forward(opening)
  while @has(at) {
    text.push_char(@symbol(at))
    if @symbol(at) == @symbol(opening) { break }
    at = @forward(at)
  }

  text
}

// What a warning should call a symbol.
pub fn name_of(symbol: Char) -> Text {
  if "{symbol}".size == 1 { "{symbol}" } else { "{symbol} ({code_point_of(symbol)})" }
}

pub fn code_point_of(symbol: Char) -> Text {
  digits = [0x100000, 0x10000, 0x1000, 0x100, 0x10, 1]
    .filter(place => place <= max(Int(symbol), 0x1000))
    .map(place => Char("0123456789ABCDEF"[Int(symbol) / place % 16]))
  "U+{Text.from_chars(digits)}"
}

// The column where each row's remark begins, if it has one.
fn Model.remark_columns(self) -> List<Int?> {
  var rows = copy @rows
  for at in @reachable() {
    if at.quote is not none { rows[at.y][at.x] = ' ' }
  }

  rows.map(row => row.find_where(symbol => @remark == symbol))
}

// The first place in each remark's prose that the pointer lands on, as a row and a column.
pub fn Model.prose_landed_on(self) -> List<(Int, Int)> {
  landed = Set.of(@reachable().map(at => (at.y, at.x)))
  var places = List<(Int, Int)>()
  for y, column in @remark_columns() {
    first = column else continue
    for x in first + 1..@rows[y].size {
      if landed.has((y, x)) and not blanks.has(@rows[y][x]) {
        places.push((y, x))
        break
      }
    }
  }

  places
}

// The rows of marks that a map should have.
pub fn Model.marks(self) -> List<List<Char>> {
  var marks = @rows.map(row => row.map(symbol => if blanks.has(symbol) { Char(' ') } else { 'X' }))
  for y, column in @remark_columns() {
    first = column else continue
    for x in first..marks[y].size { marks[y][x] = ' ' }
  }

  steps = @reachable().keys().filter(at => @has(at))
  for at in steps {
    over = @forward(at)
    if @moves(at).has("skip") and @has(over) { marks[over.y][over.x] = '~' }
  }

  for at in steps { marks[at.y][at.x] = '.' }
  marks
}
