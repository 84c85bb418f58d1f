import ./samples { flow_of }

test "a join is written after the test that its paths came from" {
  places = plan(flow_of([[1], [2, 3], [4], [4], []])).places
  expect places[1].joins == [4] and places[4].position == :later
  expect places[2].position == :inline and places[2].falls_to == 4 and places[3].falls_to == 4
}

test "a loop's exit is written after it, and its body falls to its top" {
  places = plan(flow_of([[1], [2, 3], [1], []])).places
  expect places[1].is_top and places[1].after_loop == [3] and places[1].breaks_to == 3
  expect places[2].within == 1 and places[2].falls_to == 1
  expect places[3].position == :first_after(1) and places[3].within is none
}

test "of two separate exits, the longer is written after the loop" {
  places = plan(flow_of([[1], [2, 3], [1, 4], [], [5], []])).places
  expect places[1].after_loop == [4]
  expect places[3].position == :inline and places[3].within == 1
}

test "exits that join stay in the loop, and the join comes after it" {
  places = plan(flow_of([[1], [2, 3], [1, 4], [5], [5], []])).places
  expect places[1].after_loop == [5] and places[3].within == 1 and places[4].within == 1
}

test "an exit from two loops is written after the outer one" {
  places = plan(flow_of([[1], [2], [3, 4], [2, 1], []])).places
  expect places[1].after_loop == [4] and places[2].after_loop.is_empty()
  expect places[2].breaks_to == 1
}
