// Finds a flow graph's loops, and how they nest.
//
// A loop is a largest set of nodes that can all reach each other. Its entries are the nodes that an
// edge leads to from outside. The loops inside it are those that remain without its entries.
import graph
import ./flow { Node }

// `depth` is 1 for a loop that's in no other.
pub data Loop { parent: Size?, depth: Size, entries: List<Size> = [] }

// `innermost` has each node's smallest loop, as an index in `loops`. That's the only loop that the
// node can be an entry of.
pub type Nest {
  pub readonly loops: List<Loop>,
  pub readonly innermost: List<Size?>,
  pub readonly is_entry: List<Bool>,
}

// Each round finds the loops of one depth, among the members of the previous round's loops.
pub fn find(nodes: [Node]) -> Nest {
  var nest = Nest {
    loops: [],
    innermost: List.filled(nodes.size, none),
    is_entry: List.filled(nodes.size, false),
  }

  var members = List<Size>.filled_by(nodes.size, node => node), depth = 0
  var positions = List<Size?>.filled(nodes.size, none)
  while not members.is_empty() {
    depth += 1
    inner = graph_among(nodes, members, nest.is_entry, edit positions)
    loop_at = nest.add_loops(members, inner.cycles(), depth)
    nest.add_entries(members, inner, loop_at)

    var on_cycles = List<Size>()
    for position, node in members {
      if loop_at[position] is not none { on_cycles.push(node) }
    }

    if on_cycles.size >= members.size { panic("the start and earlier entries are on no cycle") }
    members = on_cycles
  }

  nest
}

// The edges among `members`, but for those that lead to an entry. The graph numbers its nodes by
// their positions in `members`. `positions` is scratch space, which is all none between calls.
fn graph_among(
  nodes: [Node],
  members: [Size],
  is_entry: [Bool],
  edit positions: List<Size?>,
) -> graph.Graph {
  for position, node in members {
    if not is_entry[node] { positions[node] = position }
  }

  inner = graph.Graph.of(members, (edges, node) => {
    for next in nodes[node].next {
      if positions[next] is some(position) { edges.add(position) }
    }
  })

  for node in members { positions[node] = none }
  inner
}

// Adds a loop for each cycle among `members`, and returns the new loop of each member.
fn Nest.add_loops(edit self, members: [Size], cycles: [Int?], depth: Size) -> List<Size?> {
  var loop_of_cycle = List<Size?>.filled(members.size, none)
  var loop_at = List<Size?>.filled(members.size, none)
  for position, node in members {
    cycle = cycles[position] else continue
    if loop_of_cycle[cycle] is none {
      loop_of_cycle[cycle] = @loops.size
      @loops.push(Loop { parent: @innermost[node], depth })
    }

    loop_at[position] = loop_of_cycle[cycle]
    @innermost[node] = loop_at[position]
  }

  loop_at
}

fn Nest.add_entries(edit self, members: [Size], inner: graph.Graph, loop_at: [Size?]) {
  for source in 0..members.size {
    for target in inner.successors(source) {
      entered = loop_at[target] else continue
      node = members[target]
      if loop_at[source] == entered or @is_entry[node] { continue }
      @is_entry[node] = true
      @loops[entered].entries.push(node)
    }
  }
}

// How many loops `node` is in.
pub fn Nest.depth_of(self, node: Size) -> Size {
  index = @innermost[node] else return 0
  @loops[index].depth
}
