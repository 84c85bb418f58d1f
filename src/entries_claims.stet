// What it means for a graph with detours to do the same as the drawn one.
part of entries

// `merged` has the drawn nodes as they were, and then some that only set or test `entry`. Each edge
// of a drawn node still comes to the same node.
pub spec fn is_merge_of(drawn: [Node], merged: [Node]) -> Bool {
  drawn.size <= merged.size
    and (every index, node in drawn { is_rerouted(merged, drawn.size, node, merged[index]) })
    and every index in drawn.size..merged.size { uses_entry(merged, merged[index]) }
}

spec fn is_rerouted(merged: [Node], drawn_count: Int, was: Node, now: Node) -> Bool {
  now == Node { ..was, next: now.next }
    and now.next.size == was.next.size
    and every outcome, next in now.next { comes_to(merged, drawn_count, next, was.next[outcome]) }
}

// A detour sets `entry` before it tests it, so no earlier value of the variable matters.
spec fn comes_to(merged: [Node], drawn_count: Int, at: Size, target: Size) -> Bool {
  at == target
    or (drawn_count <= at < merged.size
      and merged[at].variable is some(:sets(value))
      and merged[at].next is [top]
      and chains.picked(merged, drawn_count, top, value) == target)
}

spec fn uses_entry(merged: [Node], node: Node) -> Bool {
  chains.is_added(merged, node) and node.variable is some(:sets(:entry(_)) | :tests(:entry(_)))
}

spec fn are_detours(nodes: [Node], drawn_count: Int, detours: [Detour?]) -> Bool {
  detours.size == drawn_count and every entry, found in detours {
    if found is some(detour) {
      flow.start < detour.top < nodes.size
        and chains.picked(nodes, drawn_count, detour.top, :entry(detour.number)) == entry
    }
  }
}
