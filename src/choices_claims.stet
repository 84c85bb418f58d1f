// What it means for a graph with tests of `choice` to do the same as the drawn one.
part of choices

// `tested` has the drawn nodes, and then some that only test `choice`. Whichever way a choice
// picks, its tests come to the node that this way led to. The other drawn nodes are as they were.
pub spec fn has_tests_for(program: Program, drawn: [Node], tested: [Node]) -> Bool {
  drawn.size <= tested.size
    and (every index, node in drawn { is_kept(program, tested, drawn.size, node, tested[index]) })
    and every index in drawn.size..tested.size { is_added(tested, tested[index]) }
}

spec fn is_kept(program: Program, tested: [Node], drawn_count: Int, was: Node, now: Node) -> Bool {
  step = was.step else return now == was
  :choice(choice) = program.meaning_at(step) else return now == was
  now == Node { ..was, next: now.next }
    and now.next is [first]
    and was.next.size == choice.ways.size
    and every outcome, way in choice.ways {
      picked(tested, drawn_count, first, way) == was.next[outcome]
    }
}

// The drawn node that the tests from `at` lead to, when `choice` is this way.
spec fn picked(tested: [Node], drawn_count: Int, at: Size, choice: Way) -> Size? {
  decreases at

  if at < drawn_count { return at }
  node = try tested.get(at)
  next = try node.next.get(if is_test_for(node, choice) { 0 } else { 1 })
  if next < at { picked(tested, drawn_count, next, choice) } else { none }
}

spec fn is_test_for(node: Node, way: Way) -> Bool { node.text == "choice = {way.name}" }

spec fn is_added(tested: [Node], node: Node) -> Bool {
  node.step is none
    and node.entry is none
    and (any way: Way { is_test_for(node, way) })
    and node.next.size == 2
    and every next in node.next { flow.start < next < tested.size }
}

// What a chain of tests picks doesn't depend on the drawn nodes, or on nodes that are added later.
proof fn picks_are_kept(before: [Node], after: [Node], drawn_count: Int) {
  require 0 <= drawn_count <= before.size <= after.size
  require every index in drawn_count..before.size { after[index] == before[index] }
  claim every at in 0..before.size {
    every choice: Way {
      picked(after, drawn_count, at, choice) == picked(before, drawn_count, at, choice)
    }
  }
}
