// What it means for a graph with detours to do the same as the original one.
part of entries

// `merged` has the original nodes as they were, and then some that only set or test `entry`. Each
// edge of an original node still comes to the same node.
pub spec fn is_merge_of(original: [Node], merged: [Node]) -> Bool {
  original.size <= merged.size
    and (every index, node in original { is_rerouted(merged, original.size, node, merged[index]) })
    and every index in original.size..merged.size { uses_entry(merged, merged[index]) }
}

spec fn is_rerouted(merged: [Node], original_count: Int, was: Node, now: Node) -> Bool {
  now == Node { ..was, next: now.next }
    and now.next.size == was.next.size
    and every outcome, next in now.next {
      comes_to(merged, original_count, next, was.next[outcome])
    }
}

// A detour sets `entry` before it tests it, so no earlier value of the variable matters.
spec fn comes_to(merged: [Node], original_count: Int, at: Size, target: Size) -> Bool {
  at == target
    or (original_count <= at < merged.size
      and merged[at].variable is some(:sets(value))
      and merged[at].next is [top]
      and chains.picked(merged, original_count, top, value) == target)
}

spec fn uses_entry(merged: [Node], node: Node) -> Bool {
  chains.is_added(merged, node) and node.variable is some(:sets(:entry(_)) | :tests(:entry(_)))
}

spec fn are_detours(nodes: [Node], original_count: Int, detours: [Detour?]) -> Bool {
  detours.size == original_count and every entry, found in detours {
    if found is some(detour) {
      flow.start < detour.top < nodes.size
        and chains.picked(nodes, original_count, detour.top, :entry(detour.number)) == entry
    }
  }
}
