// What it means for a graph with detours to do the same as the drawn one.
part of entries

// `merged` has the drawn nodes as they were, and then some that only set or test `entry`. Each edge
// of a drawn node still comes to the same node.
pub spec fn is_merge_of(drawn: [Node], merged: [Node]) -> Bool {
  drawn.size <= merged.size
    and (every index, node in drawn { is_rerouted(merged, drawn.size, node, merged[index]) })
    and every index in drawn.size..merged.size { is_added(merged[index]) }
}

spec fn is_rerouted(merged: [Node], drawn_count: Int, was: Node, now: Node) -> Bool {
  now == Node { ..was, next: now.next }
    and now.next.size == was.next.size
    and every outcome, next in now.next { comes_to(merged, drawn_count, next, was.next[outcome]) }
}

// A detour sets `entry` before it tests it, so no earlier value of the variable matters.
spec fn comes_to(merged: [Node], drawn_count: Int, at: Size, target: Size) -> Bool {
  at == target
    or (drawn_count <= at < merged.size
      and merged[at].entry is some(:sets(number))
      and merged[at].next is [top]
      and picked(merged, drawn_count, top, number) == target)
}

// The drawn node that the tests from `at` lead to, when `entry` is this number.
spec fn picked(merged: [Node], drawn_count: Int, at: Size, entry: Int) -> Size? {
  decreases at

  if at < drawn_count { return at }
  node = try merged.get(at)
  some(:tests(number)) = node.entry else return none
  next = try node.next.get(if entry == number { 0 } else { 1 })
  if next < at { picked(merged, drawn_count, next, entry) } else { none }
}

spec fn is_added(node: Node) -> Bool {
  node.step is none and match node.entry {
    some(:sets(number)) => node.text == "entry := {number}" and node.next.size == 1
    some(:tests(number)) => node.text == "entry = {number}" and node.next.size == 2
    none => false
  }
}

spec fn are_detours(nodes: [Node], drawn_count: Int, detours: [Detour?]) -> Bool {
  detours.size == drawn_count and every entry, found in detours {
    if found is some(detour) {
      flow.start < detour.top < nodes.size
        and picked(nodes, drawn_count, detour.top, detour.number) == entry
    }
  }
}

// What a chain of tests picks doesn't depend on the drawn nodes, or on nodes that are added later.
proof fn picks_are_kept(before: [Node], after: [Node], drawn_count: Int) {
  require 0 <= drawn_count <= before.size <= after.size
  require every index in drawn_count..before.size { after[index] == before[index] }
  claim every at in 0..before.size {
    every entry: Int {
      picked(after, drawn_count, at, entry) == picked(before, drawn_count, at, entry)
    }
  }
}
