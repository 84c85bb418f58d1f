// A structured loop begins at its top, but a drawn one can be entered anywhere. So a loop with
// several entries gets a new top, which picks an entry by a variable, and each edge that led to an
// entry sets that variable and goes to the top. Copying the loop for each entry would need no
// variable, but could make the listing exponentially long.
import ./flow { Node }
import ./loops

// The new top of an entry's loop, and the number that picks that entry there.
data Detour { top: Size, number: Int }

// Returns a graph that does the same as `nodes`, and whose loops each have one entry.
pub fn merge(take nodes: List<Node>) -> List<Node> {
  proved require flow.is_graph(nodes)
  claim flow.is_graph(result)

  drawn_count = nodes.size
  var detours = List<Detour?>.filled(drawn_count, none)
  for found in loops.find(nodes).loops {
    invariant flow.is_graph(nodes) and drawn_count <= nodes.size
    invariant every detour in detours {
      if detour is some(way) { 0 < way.top < nodes.size }
    }

    if found.entries.size <= 1 { continue }
    top = add_top(edit nodes, found.entries)
    for index, entry in found.entries { detours[entry] = Detour { top, number: index + 1 } }
  }

  for source in 0..drawn_count {
    for outcome in 0..nodes[source].next.size {
      detour = detours[nodes[source].next[outcome]] else continue
      nodes[source].next[outcome] = nodes.size
      nodes.push(Node { text: "entry := {detour.number}", next: [detour.top] })
    }
  }

  nodes
}

// Adds a chain of tests that picks one of `entries`, and returns the first test.
fn add_top(edit nodes: List<Node>, entries: [Size]) -> Size {
  proved require flow.is_graph(nodes)
    and entries.size > 0
    and every entry in entries { 0 < entry < nodes.size }
  claim flow.is_graph(nodes) and 0 < result < nodes.size and (old nodes).is_prefix_of(nodes)

  var otherwise = entries[entries.size - 1]
  for index in reverse 0..entries.size - 1 {
    nodes.push(Node { text: "entry = {index + 1}", next: [entries[index], otherwise] })
    otherwise = nodes.size - 1
  }

  otherwise
}
