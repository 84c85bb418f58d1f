// Decides where each node's code goes in the listing, for a graph whose loops have one entry each.
//
// A node that only one edge leads to is written where that edge is. One where paths join is written
// after its immediate dominator, which is the last test that all those paths came through. If the
// paths left a loop on the way, it's written after that loop. This extends Norman Ramsey's "Beyond
// Relooper" (2022).
import graph
import ./assumption
import ./flow { Node }
import ./loops { Nest }

// `inline` is at its only incoming edge, not counting the edges back from its own loop.
// `first_after(top)` is right after the loop with that top, and `later` is after any other code.
pub type Position = inline | first_after(top: Size) | later

pub data Place {
  // Every edge leads to a higher rank, unless it goes back to the top of a loop.
  rank: Size = 0,
  position: Position = :inline,
  is_top: Bool = false,

  // The nodes that are written after this one's branches, and after the loop that it's the top of.
  joins: List<Size> = [],
  after_loop: List<Size> = [],

  // The node that comes next when one of this node's branches runs off its end, and when its loop
  // is left by a break.
  falls_to: Size? = none,
  breaks_to: Size? = none,

  // The top of the innermost loop that this node is written in.
  within: Size? = none,
}

// `order` has the nodes by rank.
pub data Outline { order: List<Size>, places: List<Place> }

// The outline has a place for each of `count` nodes, and names no others.
pub spec fn Outline.fits(self, count: Int) -> Bool {
  @places.size == count
    and (every node in @order { node < count })
    and every place in @places { place.fits(count) }
}

spec fn Place.fits(self, count: Int) -> Bool {
  (every node in @joins { node < count })
    and (every node in @after_loop { node < count })
    and if @within is some(top) { top < count }
}

pub fn plan(nodes: [Node]) -> Outline {
  proved require flow.is_graph(nodes)
  claim result.fits(nodes.size)

  edges = flow.to_graph(nodes)

  // allow(slow-guard): there's only one start to check
  order: List<Size> = edges.postorder([flow.start]).reversed().map(node => Size(node))
  nest = loops.find(nodes)
  var outline = Outline { order, places: List.filled(nodes.size, Place {}) }
  for rank, node in order {
    invariant outline.fits(nodes.size) and outline.order == order

    outline.places[node] = Place { rank, is_top: nest.is_entry[node] }
  }

  outline.assign_positions(nodes, nest, edges.dominators(flow.start))
  outline.link_sequels(nodes)
  outline
}

pub fn Outline.is_backward(self, source: Size, target: Size) -> Bool {
  @places[target].rank <= @places[source].rank
}

// Whether the code of `target` is written in place of this edge.
pub fn Outline.is_inline(self, source: Size, target: Size) -> Bool {
  @places[target].position is :inline and not @is_backward(source, target)
}

fn Outline.assign_positions(edit self, nodes: [Node], nest: Nest, dominators: graph.Dominators) {
  proved require flow.is_graph(nodes) and @fits(nodes.size)
  proved require nest.innermost.size == nodes.size and dominators.tree.node_count == nodes.size
  claim @fits(nodes.size)
  claim never panics except [assumption.broken]

  is_join = @find_joins(nodes)
  var exits = List<List<Size>>.filled(nest.loops.size, [])
  for rank in 1..@order.size {
    invariant @fits(nodes.size) and @order == old @order and exits.size == nest.loops.size
    invariant every found in exits {
      every node in found { node < nodes.size }
    }

    node = @order[rank]
    dominator =
      dominators.immediate_dominator(node) else assumption.broken("the start reaches every node")
    if outermost_loop_left(nest, dominator, node) is some(left) {
      exits[left].push(node)
    } else if is_join[node] {
      @places[node].position = :later
      @places[dominator].joins.push(node)
    }
  }

  weights = dominated_counts(@order, dominators)
  for index, found in nest.loops {
    invariant @fits(nodes.size)

    [top] = found.entries else assumption.broken("each loop has been given one entry")
    for count, node in exits_to_move(exits[index], is_join, weights) {
      invariant @fits(nodes.size)

      @places[node].position = if count == 0 { :first_after(top) } else { :later }
      @places[top].after_loop.push(node)
    }
  }
}

fn Outline.find_joins(self, nodes: [Node]) -> List<Bool> {
  proved require flow.is_graph(nodes) and @places.size == nodes.size
  claim result.size == nodes.size
  claim never panics

  var incoming = List.filled(nodes.size, 0)
  for source, node in nodes {
    for outcome, target in node.next {
      invariant incoming.size == nodes.size
        and every count in incoming { count <= 2 * source + outcome }

      if not @is_backward(source, target) { incoming[target] += 1 }
    }
  }

  incoming.map(count => count > 1)
}

// The largest loop that has `dominator` in it, and not `node`.
fn outermost_loop_left(nest: Nest, dominator: Size, node: Size) -> Size? {
  proved require dominator < nest.innermost.size and node < nest.innermost.size
  claim if result is some(index) { index < nest.loops.size }
  claim never panics

  var shared_depth = nest.depth_of(node)
  if nest.is_entry[node] { shared_depth -= 1 }

  var left: Size? = none, around = nest.innermost[dominator]
  for passed in 0..nest.depth_of(dominator) - shared_depth {
    invariant if around is some(index) {
      index < nest.loops.size and nest.loops[index].depth == nest.depth_of(dominator) - passed
    } else {
      passed == nest.depth_of(dominator)
    }

    index = around else panic("a node is in as many loops as its depth")
    left = index
    around = nest.loops[index].parent
  }

  left
}

// How many nodes each node dominates, which is about how long its code will be.
fn dominated_counts(order: [Size], dominators: graph.Dominators) -> List<Int> {
  proved require every node in order { node < dominators.tree.node_count }
  claim result.size == dominators.tree.node_count

  var counts = List.filled(dominators.tree.node_count, 1)
  for node in reverse order {
    above = dominators.immediate_dominator(node) else continue
    counts[above] =
      counts[above].checked_add(counts[node]) else assumption.broken("the dominators form a tree")
  }

  counts
}

// Which of a loop's exits are written after it. Joins have to be. If there are none, the longest
// exit reads best as the rest of the program, and the others stay inside as early ways out.
fn exits_to_move(exits: [Size], is_join: [Bool], weights: [Int]) -> List<Size> {
  joins = exits.filter(node => is_join[node])
  if not joins.is_empty() { return joins }
  longest = exits.max_by(node => weights[node]) else return []
  [longest]
}

// Works out `falls_to`, `breaks_to` and `within`. A node is first given the values that hold around
// its code, by the node whose code it's part of, which has a lower rank.
fn Outline.link_sequels(edit self, nodes: [Node]) {
  proved require flow.is_graph(nodes) and @fits(nodes.size)
  claim @fits(nodes.size)
  claim never panics

  for rank in 0..@order.size {
    invariant @fits(nodes.size) and @order == old @order

    node = @order[rank]
    var place = copy @places[node]
    place.falls_to = @chain(place.after_loop, place.falls_to, place.within)
    if place.is_top {
      place.breaks_to = place.falls_to
      place.falls_to = node
      place.within = node
    }

    place.falls_to = @chain(place.joins, place.falls_to, place.within)
    for next in nodes[node].next {
      if @is_inline(node, next) { _ = @chain([next], place.falls_to, place.within) }
    }

    @places[node] = place
  }
}

// Has each of `sequence` fall to the next, and the last to `sequel`. Returns the node to begin at.
fn Outline.chain(edit self, sequence: [Size], sequel: Size?, within: Size?) -> Size? {
  proved require @fits(@places.size) and every node in sequence { node < @places.size }
  proved require if within is some(top) { top < @places.size }
  claim @fits(old @places.size) and @order == old @order
  claim never panics

  var next = sequel
  for node in reverse sequence {
    @places[node].falls_to = next
    @places[node].within = within
    next = node
  }

  next
}
