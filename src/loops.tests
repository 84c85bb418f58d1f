import ./samples { flow_of }

test "a graph without cycles has no loops" {
  expect find(flow_of([[1], [2, 3], [3], []])).loops.is_empty()
}

test "loops side by side" {
  nest = find(flow_of([[1], [1, 2], [3], [2, 4], []]))
  expect nest.loops == [
    Loop { parent: none, depth: 1, entries: [1] },
    Loop { parent: none, depth: 1, entries: [2] },
  ]
  expect nest.innermost == [none, 0, 1, 1, none]
  expect nest.is_entry == [false, true, true, false, false]
}

test "a loop inside another" {
  nest = find(flow_of([[1], [2], [3], [2, 4], [1]]))
  expect nest.loops
    == [Loop { parent: none, depth: 1, entries: [1] }, Loop { parent: 0, depth: 2, entries: [2] }]
  expect nest.innermost == [none, 0, 1, 1, 0]
  expect nest.depth_of(0) == 0 and nest.depth_of(3) == 2 and nest.depth_of(4) == 1
}

test "a loop with two entries" {
  expect find(flow_of([[1], [2, 3], [3], [2]])).loops
    == [Loop { parent: none, depth: 1, entries: [2, 3] }]
}
