import ./samples { program_of }
import ./tracing

fn nodes_of(drawing: Str) -> List<Text> {
  of_trace(tracing.follow(program_of(drawing))).map(node => "{node.text} {node.next}")
}

test "moves become edges" {
  expect nodes_of("v\n\\1#2 .@") == ["start [1]", "push 1 [2]", "print number [3]", "stop []"]
}

test "a test has an edge for each outcome, even if they meet" {
  expect nodes_of("?1@") == ["start [1]", "pop = 0 [2, 3]", "stop []", "push 1 [2]"]
  expect nodes_of("? @") == ["start [1]", "pop = 0 [2, 2]", "stop []"]
}

test "quoted text is one node, and reads in the direction of travel" {
  expect nodes_of("\"v @'\"@") == ["start [1]", "push \"v @'\" [2]", "stop []"]
  expect nodes_of("<@'a\"b'") == ["start [1]", "say 'b\"a' [2]", "stop []"]
  expect nodes_of("\"\"@") == ["start [1]", "push \"\" [2]", "stop []"]
}

test "text that isn't closed runs around the grid to its own quote" {
  expect nodes_of("\"@1") == ["start [1]", "push \"@1\" [2]", "stop []"]
  expect nodes_of("\"") == ["start [1]", "push \"\" [1]"]
}

test "a circle of moves is one idle node" {
  expect nodes_of(">v\n^<") == ["start [1]", "do nothing [1]"]
  expect nodes_of("? >v\n  ^<") == ["start [1]", "pop = 0 [2, 2]", "do nothing [2]"]
}

expect nodes_of("x1") == ["start [1]", "fail: undefined symbol x []"]
