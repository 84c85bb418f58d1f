// A drawn choice goes one of several ways, but a listing only branches in two. So each choice is
// followed by a chain of tests of the variable `choice`, one for each of its ways but the last.
part choices_claims

import ./flow { Node }
import ./moves { Way }
import ./pointer { Program }
import ./tracing { Trace }

// Returns a graph that does the same as `nodes`, and in which only a test has two successors.
pub fn add_tests(traced: Trace, take nodes: List<Node>) -> List<Node> {
  proved require flow.is_flow_of(traced, nodes)
  claim flow.is_graph(result) and has_tests_for(traced.program, old nodes, result)
  claim never panics

  spec drawn = nodes
  drawn_count = nodes.size
  for source in 0..drawn_count {
    invariant drawn_count <= nodes.size
    invariant every done in 0..source {
      is_kept(traced.program, nodes, drawn_count, drawn[done], nodes[done])
    }

    invariant every later in source..drawn_count { nodes[later] == drawn[later] }
    invariant every added in drawn_count..nodes.size { is_added(nodes, nodes[added]) }

    if nodes[source].next.size < 2 { continue }
    ways = ways_at(traced.program, nodes[source]) else continue
    targets = copy nodes[source].next
    spec before = nodes
    first = add_chain(edit nodes, proof_only(drawn_count), ways, targets)
    nodes[source].next = [first]
    proof picks_are_kept(before, nodes, drawn_count)
  }

  nodes
}

// It's none unless the node is a choice.
fn ways_at(program: Program, node: Node) -> List<Way>? {
  :choice(choice) = program.meaning_at(try node.step) else return none
  choice.ways
}

// Adds tests that lead to the target of the way that was picked, and returns the first test.
fn add_chain(
  edit nodes: List<Node>,
  drawn_count: ProofOnly<Size>,
  ways: [Way],
  targets: [Size],
) -> Size {
  proved require drawn_count <= nodes.size and ways.size > 0 and targets.size == ways.size
  proved require moves.are_different(ways)
  proved require every target in targets { flow.start < target < drawn_count }
  claim flow.start < result < nodes.size and (old nodes).is_prefix_of(nodes)
  claim every index in old nodes.size..nodes.size { is_added(nodes, nodes[index]) }
  claim every outcome, way in ways { picked(nodes, drawn_count, result, way) == targets[outcome] }

  var otherwise = targets[targets.size - 1]
  for outcome in reverse 0..ways.size - 1 {
    invariant every later in outcome..ways.size {
      picked(nodes, drawn_count, otherwise, ways[later]) == targets[later]
    }

    nodes.push(Node { text: "choice = {ways[outcome].name}", next: [targets[outcome], otherwise] })
    otherwise = nodes.size - 1
  }

  otherwise
}
