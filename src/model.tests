// A slow, plain version of the grid language, written from README.md. It shares no code with the
// program, and knows only the legend below.

pub const legend_text = """
  > go east
  < go west
  ^ go north
  v go south
  L go left
  R go right
  B go back
  / mirror /
  \\ mirror \\
  I mirror |
  - mirror -
  # skip
  _ test east west is zero
  | test south north is zero
  ? test skip ahead is zero
  T test left right is zero
  " quote push
  ' quote push
  @ stop
  a do act
  """

pub data Pointer { x: Int = 0, y: Int = 0, dx: Int = 1, dy: Int = 0, quote: Char? = none }

pub type Model { pub readonly rows: List<List<Char>> }

// The rows are filled out to one length.
pub fn of(drawing: Str) -> Model {
  width = drawing.lines().map(line => line.char_count()).max() else 0
  Model { rows: drawing.lines().map(line => line.pad_end(width).char_list()) }
}

pub fn Model.symbol(self, at: Pointer) -> Char { @rows[at.y][at.x] }

fn Model.forward(self, at: Pointer) -> Pointer {
  (width, height) = (@rows[0].size, @rows.size)
  Pointer { ..at, x: (at.x + at.dx + width) % width, y: (at.y + at.dy + height) % height }
}

pub fn Model.next(self, at: Pointer) -> List<Pointer> {
  symbol = @symbol(at)
  if at.quote == symbol { return [@forward(Pointer { ..at, quote: none })] }
  if at.quote is not none { return [@forward(at)] }

  (dx, dy) = (at.dx, at.dy)
  headings: List<(Int, Int)> = match symbol {
    '"' | '\'' => return [@forward(Pointer { ..at, quote: symbol })]
    '#' => return [@forward(@forward(at))]
    '?' => return [@forward(@forward(at)), @forward(at)]
    ' ' | 'a' => [(dx, dy)]
    '>' => [(1, 0)]
    '<' => [(-1, 0)]
    '^' => [(0, -1)]
    'v' => [(0, 1)]
    'L' => [(dy, -dx)]
    'R' => [(-dy, dx)]
    'B' => [(-dx, -dy)]
    '/' => [(-dy, -dx)]
    '\\' => [(dy, dx)]
    'I' => [(-dx, dy)]
    '-' => [(dx, -dy)]
    '_' => [(1, 0), (-1, 0)]
    '|' => [(0, 1), (0, -1)]
    'T' => [(dy, -dx), (-dy, dx)]
    else => []
  }

  headings.map(heading => @forward(Pointer { ..at, dx: heading.0, dy: heading.1 }))
}

pub fn Model.reachable(self) -> Set<Pointer> {
  var found = Set<Pointer>(), pending: List<Pointer> = [Pointer {}]
  while pending.pop() is some(at) {
    if found.add(at) { pending.append(@next(at)) }
  }

  found
}

pub fn Pointer.margin(self) -> Text {
  arrow = if @dx > 0 { "→" } else if @dx < 0 { "←" } else if @dy > 0 { "↓" } else { "↑" }
  "{@y + 1}:{@x + 1} {arrow}"
}

// What a listing should say for this step, or none if it only moves.
pub fn Model.listed_as(self, at: Pointer) -> Text? {
  symbol = @symbol(at)
  if at.quote is not none or " ><^vLRB/\\I-#".contains("{symbol}") { return none }

  words: Text = match symbol {
    'a' => "act"
    '@' => "stop"
    '_' | '|' | '?' | 'T' => "is zero"
    '"' | '\'' => "push {symbol}{@quoted_after(at)}{symbol}"
    else => "fail: undefined symbol {symbol}"
  }

  "{at.margin()} {words}"
}

fn Model.quoted_after(self, opening: Pointer) -> Text {
  var text = "", at = @forward(opening)
  while @symbol(at) != @symbol(opening) {
    text.push_char(@symbol(at))
    at = @forward(at)
  }

  text
}

// The rows of marks that a map should have.
pub fn Model.marks(self) -> List<List<Char>> {
  var marks = @rows.map(row => row.map(symbol => if symbol == ' ' { Char(' ') } else { 'X' }))
  steps = @reachable()
  for at in steps {
    over = @forward(at)
    if at.quote is none and @symbol(at) is '#' | '?' { marks[over.y][over.x] = '~' }
  }

  for at in steps { marks[at.y][at.x] = '.' }
  marks
}
