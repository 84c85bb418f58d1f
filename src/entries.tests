import ./samples { flow_of }

test "loops with one entry are left alone" {
  nodes = flow_of([[1], [2], [3], [2, 4], [1]])
  expect merge(nodes) == nodes
}

test "a loop with two entries gets a top that picks one" {
  merged = merge(flow_of([[1], [2, 3], [3], [2]]))
  expect merged[1..].map(node => "{node.text} {node.next}") == [
    "a [5, 6]",
    "b [7]",
    "c [8]",
    "entry = 1 [2, 3]",
    "entry := 1 [4]",
    "entry := 2 [4]",
    "entry := 2 [4]",
    "entry := 1 [4]",
  ]
}

test "every loop ends up with one entry" (seed: u32) {
  merged = merge(samples.random_flow(seed))
  expect loops.find(merged).loops.all(found => found.entries.size == 1)
}
