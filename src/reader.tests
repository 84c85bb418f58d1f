// Runs a printed listing as a person would read it, to see where control goes. It shares no code
// with the program. It goes by a line's words alone, and knows neither the legend nor which lines
// ought to have coordinates.

// `end` is the row that closes an opening row, and `parent` the opening row that a row is inside.
data Row { margin: Text, code: Text, end: Int = -1, parent: Int = -1 }

pub type Reader { rows: List<Row> }

pub fn read(listing: Str) -> Reader {
  var rows = List<Row>(), open = List<Int>()
  for line in listing.lines() {
    words = line.words().list()
    margin_size = if words.size > 1 and "↑→↓←".contains(words[1]) { 2 } else { 0 }
    margin = words[..margin_size].join(" ")
    code = line.trim_start().trim_prefix(margin).trim_start()
    for piece in pieces_of(code) {
      parent = open.last() else -1
      if piece.starts_with("}") { rows[open.pop() else panic("a stray brace")].end = rows.size }
      row = Row { margin, code: piece, parent }
      if row.opens() { open.push(rows.size) }
      rows.push(row)
    }
  }

  if not open.is_empty() { panic("a brace isn't closed") }
  Reader { rows }
}

// Splits a line so that each piece has one brace at most.
fn pieces_of(code: Str) -> List<Text> {
  if code.strip_prefix("} else ") is some(rest) { return ["} else", rest] }
  if code.starts_with("if ")
      and code.ends_with(" }")
      and code.cut_last_text(" \{ ") is (test, some(jump)) {
    return ["{test} \{", jump.trim_suffix(" }"), "}"]
  }

  [code]
}

// A row's code, without the label of its loop or block.
fn Row.unlabeled(self) -> Str {
  (label, some(rest)) = @code.cut_text(": ") else return @code
  if label.trim_end_chars(ascii_set("0123456789")) is "loop" | "block" { rest } else { @code }
}

fn Row.keyword(self) -> Str { @unlabeled().cut(' ').0 }

fn Row.opens(self) -> Bool { @keyword() is "if" | "while" | "loop" | "\{" }

fn Row.is_loop(self) -> Bool { @keyword() is "loop" | "while" }

// A row's condition, and whether it's negated.
fn Row.condition(self) -> (Text, Bool)? {
  if @keyword() is not "if" | "while" { return none }
  text = (try @unlabeled().cut(' ').1).trim_suffix(" \{")
  negated = text.strip_prefix("not ") else return (text, false)
  (negated.strip_prefix("(")?.strip_suffix(")") else negated, true)
}

fn Row.is_step(self) -> Bool {
  if @condition() is some((text, _)) {
    return not text.starts_with("entry = ") and not text.starts_with("choice = ")
  }

  not @opens() and @keyword() is not "}" | "break" | "continue" | "entry"
}

// The coordinates and the words of the step on this row, without any backticks around those.
pub fn Reader.step_at(self, at: Int) -> Text {
  row = @rows[at]
  words: Text = if row.condition() is some((text, _)) { text } else { row.code }
  if words.strip_prefix("choice := `")?.strip_suffix("`") is some(inside) {
    return "{row.margin} choice := {inside}"
  }

  if words.strip_prefix("`")?.cut_last('`') is some((inside, some(after))) {
    return "{row.margin} {inside}{after}".trim_start()
  }

  "{row.margin} {words}".trim_start()
}

pub fn Reader.is_idle(self, at: Int) -> Bool { @rows[at].code == "do nothing" }

pub fn Reader.is_end(self, at: Int) -> Bool { @rows[at].keyword() is "stop" | "stop:" | "fail:" }

// The steps that do something.
pub fn Reader.all_steps(self) -> List<Text> {
  var steps = List<Text>()
  for at, row in @rows {
    if row.is_step() and not @is_idle(at) { steps.push(@step_at(at)) }
  }

  steps
}

pub fn Reader.is_test(self, at: Int) -> Bool { @rows[at].condition() is not none }

pub fn Reader.is_choice(self, at: Int) -> Bool { @rows[at].code.starts_with("choice := ") }

// The row of the first step that runs.
pub fn Reader.first(self) -> Int { @run_from(0, choice: none) }

// The row of the step that runs after this one. `holds` only matters for a test.
pub fn Reader.next(self, at: Int, holds: Bool) -> Int { @run_from(@after(at, holds), choice: none) }

// The row of the step that runs after this choice, if it picks this move.
pub fn Reader.next_if_picked(self, at: Int, move: Str) -> Int { @run_from(at + 1, choice: move) }

fn Reader.after(self, at: Int, holds: Bool) -> Int {
  (_, is_negated) = @rows[at].condition() else return at + 1
  if holds != is_negated { at + 1 } else { @rows[at].end + 1 }
}

// The variables are forgotten at each step, so a listing has to set one just before it uses it.
fn Reader.run_from(self, from: Int, choice: Str?) -> Int {
  var at = from, entry: Text? = none
  for _ in 0..=2 * @rows.size {
    row = @rows.get(at) else panic("control ran off the end of the listing")
    if row.is_step() { return at }
    if row.code.strip_prefix("entry := ") is some(number) { entry = number }

    at = if row.condition()?.0.strip_prefix("choice = ") is some(move) {
      if not row.margin.is_empty() { panic("a test of choice has a margin") }
      @after(at, move == (choice else panic("choice isn't set")))
    } else if row.condition() is some((text, _)) {
      @after(at, text == "entry = {entry else panic("entry isn't set")}")
    } else if row.code == "} else" {
      @rows[at + 1].end
    } else if row.code == "}" and @rows[row.parent].is_loop() {
      row.parent
    } else if row.keyword() == "break" {
      @rows[@jump_target(at)].end + 1
    } else if row.keyword() == "continue" {
      if not @rows[@jump_target(at)].is_loop() { panic("only a loop can be continued") }
      @jump_target(at)
    } else {
      at + 1
    }
  }

  panic("the listing spins without a step")
}

// The loop or the block around this row that its break or continue is for.
fn Reader.jump_target(self, at: Int) -> Int {
  (_, label) = @rows[at].code.cut(' ')
  var around = @rows[at].parent
  loop {
    row = @rows.get(around) else panic("a jump isn't inside its target")
    is_target = if label is some(name) { row.code.starts_with("{name}: ") } else { row.is_loop() }
    if is_target { return around }
    around = row.parent
  }
}
