import ./samples { flow_of, program_of }
import ./tracing

// The listing of a graph, on one line.
fn listed(successors: [List<Size>]) -> Text { write(flow_of(successors)).words().list().join(" ") }

test "steps have their coordinates, and nested lines are indented" {
  expect write(flow.of_trace(tracing.follow(program_of("&?1      .@")))).lines() == [
    " 1:1 →  read number",
    " 1:2 →  if not (pop = 0) \{",
    " 1:3 →    push 1",
    "        }",
    "1:10 →  print number",
    "1:11 →  stop",
  ]
}

test "choices" {
  expect listed([[1], [2, 3], [4], [4], []]) == `if a { b } else { c } d`
  expect listed([[1], [2, 3], [3], []]) == `if a { b } c`
  expect listed([[1], [3, 2], [3], []]) == `if not a { b } c`
  expect listed([[1], [2, 2], []]) == `if a { } b`
}

test "loops" {
  expect listed([[1], [2], [1]]) == `loop { a b }`
  expect listed([[1], [2], [1, 3], []]) == `loop { a if not b { break } } c`
}

test "a jump out of two loops names the outer one" {
  expect listed([[1], [2], [3], [4, 5], [2, 1], []])
    == `loop1: loop { a loop { b if c { if not d { break } } else { break loop1 } } } e`
}

test "a jump past a join leaves a block" {
  expect listed([[1], [2, 3], [3, 4], [4], []])
    == `block1: { if a { if not b { break block1 } } c } d`
}

test "a loop with two entries picks one by a variable" {
  expect listed([[1], [2, 3], [3], [2]])
    == `if a { entry := 1 } else { entry := 2 } `
      + `loop { if entry = 1 { b entry := 2 } else { c entry := 1 } }`
}
