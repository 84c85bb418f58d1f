import ./samples { program_of }

const top_left = Step { cell: Cell { row: 0, column: 0 }, heading: :east }

// The steps that can follow the top left cell.
fn after(drawing: Str, heading: Direction = :east, quote: Char? = none) -> Text {
  next = program_of(drawing).next_steps(Step { ..top_left, heading, quote })
  next.map(step => if step.quote is some(end) { "{step} {end}" } else { "{step}" }).join(", ")
}

test "the pointer goes ahead, turns or stops" {
  expect after(each(" 1", "1 ")) == "1:2 →"
  expect after("v1\n2") == "2:1 ↓"
  expect after("\\1\n2") == "2:1 ↓"
  expect after(each("@1", "x1")) == ""
}

test "the edges are joined" {
  expect after("<12") == "1:3 ←"
  expect after("^\n1\n2") == "3:1 ↑"
  expect after("1") == "1:1 →"
  expect after("#12", :west) == "1:2 ←"
}

test "a test has two outcomes, and the true one is first" {
  expect after("_12") == "1:2 →, 1:3 ←"
  expect after("|\n1\n2") == "2:1 ↓, 3:1 ↑"
  expect after("?12") == "1:3 →, 1:2 →"
}

test "a skip jumps over one cell" {
  expect after("#12") == "1:3 →"
  expect program_of(each("#12", "?12")).skipped_cell(top_left) == Cell { row: 0, column: 1 }
  expect program_of("_12").skipped_cell(top_left) is none
  expect program_of("#12").skipped_cell(Step { ..top_left, quote: '"' }) is none
}

test "only the symbol that began a text ends it" {
  expect after("\"12") == "1:2 → \""
  expect after("\"12", quote: '"') == "1:2 →"
  expect after(each("'12", "@12", "v12", "#12", "_12", "x12"), quote: '"') == "1:2 → \""
}

fn start_of(drawing: Str) -> Text {
  program = program_of(drawing, "S start south\nW start west\n' quote say")
  "{program.first_step()}"
}

test start_of {
  "  \n S"    => "2:2 ↓"
  " WS"       => "1:2 ←"
  "\n  W\nS"  => "2:3 ←"
  "'S'\nW"    => "1:2 ↓"
  "\n 'none'" => "1:1 →"
}
