// A structured loop begins at its top, but a drawn one can be entered anywhere. So a loop with
// several entries gets a new top, which picks an entry by a variable, and each edge that led to an
// entry sets that variable and goes to the top. Copying the loop for each entry would need no
// variable, but could make the listing exponentially long.
part entries_claims

import ./chains
import ./flow { Node, Value }
import ./loops

// The new top of an entry's loop, and the number that picks that entry there.
data Detour { top: Size, number: Int }

// Returns a graph that does the same as `nodes`, and whose loops each have one entry.
pub fn merge(take nodes: List<Node>) -> List<Node> {
  proved require flow.is_graph(nodes)
  claim flow.is_graph(result) and is_merge_of(old nodes, result)

  spec original = nodes
  original_count = nodes.size
  var detours = List<Detour?>.filled(original_count, none)
  for found in loops.find(nodes).loops {
    if found.entries.size <= 1 { continue }
    values = List.filled_by(found.entries.size, index => Value.entry(index + 1))
    top = chains.add(edit nodes, proof_only(original_count), values, found.entries)
    for index, entry in found.entries { detours[entry] = Detour { top, number: index + 1 } }
  }

  for source in 0..original_count {
    // The graph does the same after each edge that's rerouted.
    invariant is_merge_of(original, nodes)

    for outcome in 0..nodes[source].next.size {
      invariant flow.is_graph(nodes) and is_merge_of(original, nodes)
      invariant are_detours(nodes, original_count, detours)
      invariant every later in source + 1..original_count { nodes[later] == original[later] }
      invariant every later in outcome..original[source].next.size {
        nodes[source].next[later] == original[source].next[later]
      }

      Detour { top, number } = detours[nodes[source].next[outcome]] else continue
      spec before = nodes
      nodes[source].next[outcome] = nodes.size
      nodes.push(Node { text: "entry := {number}", next: [top], variable: :sets(:entry(number)) })
      proof chains.picks_are_kept(before, nodes, original_count)
    }
  }

  nodes
}
