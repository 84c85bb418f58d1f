import ./samples { flow_of }

test "a chain has a test for each value but the last, which is marked with its value" {
  var nodes = flow_of([[1], [], [], []])
  first = add(edit nodes, proof_only(4), [:entry(1), :entry(2), :entry(3)], [3, 1, 2])
  expect first == 5
  expect nodes[4..] == [
    Node { text: "entry = 2", next: [1, 2], variable: :tests(:entry(2)) },
    Node { text: "entry = 1", next: [3, 4], variable: :tests(:entry(1)) },
  ]
}

test "a test of choice is marked as one of entry is" {
  var nodes = flow_of([[1], [], []])
  first = add(edit nodes, proof_only(3), [:choice(:left), :choice(:skip)], [1, 2])
  expect nodes[first..]
    == [Node { text: "choice = left", next: [1, 2], variable: :tests(:choice(:left)) }]
}
