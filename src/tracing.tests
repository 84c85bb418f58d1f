import ./samples { program_of }

fn steps_of(drawing: Str) -> Text {
  follow(program_of(drawing)).steps.map(step => "{step}").join(", ")
}

test "a cell that's crossed in two directions is two steps" {
  expect steps_of("v\n1<\n>^") == "1:1 →, 2:1 ↓, 3:1 ↓, 3:2 →, 2:2 ↑, 2:1 ←, 2:2 ←"
}

test "a cell that's crossed inside and outside quotes is two steps" {
  traced = follow(program_of("\"@"))
  expect traced.steps.map(step => (step.cell.column, step.quote is not none))
    == [(0, false), (1, true), (0, true), (1, false)]
}

test "both outcomes of a test are followed" {
  expect steps_of("_1@2") == "1:1 →, 1:2 →, 1:4 ←, 1:3 →, 1:3 ←"
  expect follow(program_of("_1@2")).successors(0) == [1, 2]
}

test "a program that loops forever has a finite trace" {
  expect steps_of(">v\n^<") == "1:1 →, 1:2 →, 2:2 ↓, 2:1 ←, 1:1 ↑"
  expect follow(program_of(">v\n^<")).successors(4) == [1]
  expect follow(program_of(" ")).successors(0) == [0]
}
