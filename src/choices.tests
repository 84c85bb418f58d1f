import ./samples { program_of }

const legend_text = """
  ? choose skip,back,ahead dice
  % choose left,east coin
  _ test east west hot
  @ stop
  """

fn nodes_of(drawing: Str) -> List<Text> {
  traced = tracing.follow(program_of(drawing, legend_text))
  add_tests(traced, flow.of_trace(traced)).map(node => "{node.text} {node.next}")
}

test "a choice is followed by a test for each way but the last" {
  expect nodes_of("?@@@") == [
    "start [1]",
    "choice := dice [6]",
    "stop []",
    "stop []",
    "stop []",
    "choice = back [3, 4]",
    "choice = skip [2, 5]",
  ]
}

test "a choice of two ways gets a test, and a test is left alone" {
  expect nodes_of("%@\n@")
    == ["start [1]", "choice := coin [4]", "stop []", "stop []", "choice = left [2, 3]"]
  expect nodes_of("_@") == ["start [1]", "hot [2, 3]", "stop []", "stop []"]
}
