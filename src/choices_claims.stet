// What it means for a graph with tests of `choice` to do the same as the original one.
part of choices

// `tested` has the original nodes, and then some that only test `choice`. Whichever way a choice
// picks, its tests come to the node that this way led to. No other node is changed.
pub spec fn has_tests_for(program: Program, original: [Node], tested: [Node]) -> Bool {
  original.size <= tested.size
    and (every index, node in original {
      is_kept(program, tested, original.size, node, tested[index])
    })
    and every index in original.size..tested.size { tests_choice(tested, tested[index]) }
}

spec fn is_kept(
  program: Program,
  tested: [Node],
  original_count: Int,
  was: Node,
  now: Node,
) -> Bool {
  step = was.step else return now == was
  :choice(choice) = program.meaning_at(step) else return now == was
  now == Node { ..was, next: now.next }
    and now.next is [first]
    and was.next.size == choice.ways.size
    and every outcome, way in choice.ways {
      chains.picked(tested, original_count, first, :choice(way)) == was.next[outcome]
    }
}

spec fn tests_choice(tested: [Node], node: Node) -> Bool {
  chains.is_added(tested, node) and node.variable is some(:tests(:choice(_)))
}
