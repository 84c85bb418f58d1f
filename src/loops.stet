// Finds a flow graph's loops, and how they nest.
//
// A loop is a largest set of nodes that can all reach each other. Its entries are the nodes that an
// edge leads to from outside. The loops inside it are those that remain without its entries.
import graph
import ./flow { Node }

// `depth` is 1 for a loop that's in no other.
pub data Loop { parent: Size?, depth: Size, entries: List<Size> = [] }

// `innermost` has each node's smallest loop, as an index in `loops`. That's the only loop that the
// node can be an entry of.
pub type Nest {
  pub readonly loops: List<Loop>,
  pub readonly innermost: List<Size?>,
  pub readonly is_entry: List<Bool>,
}
  claim @is_entry.size == @innermost.size
  claim every found in @innermost {
    if found is some(index) { index < @loops.size }
  }
  claim every node, is_entry in @is_entry {
    if is_entry { @innermost[node] is not none }
  }
  claim every found in @loops {
    every entry in found.entries { flow.start < entry < @innermost.size }
  }
  claim every index, found in @loops {
    found.depth <= index + 1
      and if found.parent is some(parent) {
        parent < index and found.depth == @loops[parent].depth + 1
      } else {
        found.depth == 1
      }
  }

// Each round finds the loops of one depth, among the members of the previous round's loops. Every
// loop has an entry, so a round that finds no new entry is the last.
pub fn find(nodes: [Node]) -> Nest {
  proved require flow.is_graph(nodes)
  claim result.innermost.size == nodes.size
  claim terminates

  var nest = Nest {
    loops: [],
    innermost: List.filled(nodes.size, none),
    is_entry: List.filled(nodes.size, false),
  }

  var members = List<Size>.filled_by(nodes.size, node => node)
  var positions = List<Size?>.filled(nodes.size, none)
  loop {
    decreases nest.is_entry.count(is_entry => not is_entry)

    inner = graph_among(nodes, members, nest.is_entry, edit positions)
    loop_at = nest.add_loops(members, inner.cycles())
    if not nest.add_entries(members, inner, loop_at) { return nest }

    var on_cycles = List<Size>()
    for position, node in members {
      if loop_at[position] is not none { on_cycles.push(node) }
    }

    members = on_cycles
  }
}

// The edges among `members`, but for those that lead to an entry. The graph numbers its nodes by
// their positions in `members`. `positions` is scratch space, which is all none between calls.
fn graph_among(
  nodes: [Node],
  members: [Size],
  is_entry: [Bool],
  edit positions: List<Size?>,
) -> graph.Graph {
  proved require flow.is_graph(nodes)
    and is_entry.size == nodes.size
    and positions.size == nodes.size
  proved require every node in members { node < nodes.size }
  proved require every position in positions { position is none }
  claim positions.size == nodes.size and every position in positions { position is none }
  claim result.node_count == members.size
    and every target in result.targets { is_target(members, target) }

  for position, node in members {
    invariant every other, found in positions {
      if found is some(at) { at < members.size and members[at] == other }
    }

    if not is_entry[node] { positions[node] = position }
  }

  var inner = graph.Graph.new()
  for node in members {
    for next in nodes[node].next {
      if positions[next] is some(position) { inner.add(position) }
    }

    inner.end_node()
  }

  for node in members { positions[node] = none }

  inner
}

spec fn is_target(members: [Size], position: Int) -> Bool {
  0 <= position < members.size and members[position] != flow.start
}

// Adds a loop for each cycle among `members`, and returns the new loop of each member.
fn Nest.add_loops(edit self, members: [Size], cycles: [Int?]) -> List<Size?> {
  proved require every node in members { node < @innermost.size }
  proved require cycles.size == members.size
  proved require every found in cycles {
    if found is some(cycle) { 0 <= cycle < members.size }
  }

  claim every position, node in members {
    if result.get(position) is some(some(_)) { @innermost[node] is not none }
  }

  claim @is_entry == old @is_entry and result.size == members.size
  claim every found in result {
    if found is some(index) { index < @loops.size }
  }

  var loop_of_cycle = List<Size?>.filled(members.size, none)
  var loop_at = List<Size?>.filled(members.size, none)
  for position, node in members {
    cycle = cycles[position] else continue
    if loop_of_cycle[cycle] is none {
      loop_of_cycle[cycle] = @loops.size
      depth = @depth_of(node) + 1
      @loops.push(Loop { parent: @innermost[node], depth })
    }

    loop_at[position] = loop_of_cycle[cycle]
    @innermost[node] = loop_at[position]
  }

  loop_at
}

// Returns whether there were any.
fn Nest.add_entries(edit self, members: [Size], inner: graph.Graph, loop_at: [Size?]) -> Bool {
  proved require every node in members { node < @innermost.size }
  proved require inner.node_count == members.size and loop_at.size == members.size
  proved require every target in inner.targets { is_target(members, target) }
  proved require every found in loop_at {
    if found is some(index) { index < @loops.size }
  }

  proved require every position, node in members {
    if loop_at[position] is not none { @innermost[node] is not none }
  }

  claim @innermost == old @innermost
  claim if result {
    @is_entry.count(is_entry => not is_entry) < (old @is_entry).count(is_entry => not is_entry)
  }

  var has_found = false
  for source in 0..members.size {
    invariant @is_entry.count(is_entry => not is_entry) + Int(has_found)
      <= (old @is_entry).count(is_entry => not is_entry)

    for target in inner.successors(source) {
      entered = loop_at[target] else continue
      node = members[target]
      if loop_at[source] == entered or @is_entry[node] { continue }
      @is_entry[node] = true
      @loops[entered].entries.push(node)
      has_found = true
    }
  }

  has_found
}

// How many loops `node` is in.
pub fn Nest.depth_of(self, node: Size) -> Size {
  index = @innermost[node] else return 0
  @loops[index].depth
}
