// A drawn choice goes one of several ways, but a listing only branches in two. So each choice is
// followed by a chain of tests of the variable `choice`, one for each of its ways but the last.
part choices_claims

import ./chains
import ./flow { Node, Value }
import ./pointer { Program }
import ./tracing { Trace }

// Returns a graph that does the same as `nodes`, and in which only a test has two successors.
pub fn add_tests(traced: Trace, take nodes: List<Node>) -> List<Node> {
  proved require flow.is_flow_of(traced, nodes)
  claim flow.is_graph(result) and has_tests_for(traced.program, old nodes, result)
  claim never panics

  spec original = nodes
  original_count = nodes.size
  for source in 0..original_count {
    invariant original_count <= nodes.size
    invariant every done in 0..source {
      is_kept(traced.program, nodes, original_count, original[done], nodes[done])
    }

    invariant every later in source..original_count { nodes[later] == original[later] }
    invariant every added in original_count..nodes.size { tests_choice(nodes, nodes[added]) }

    if nodes[source].next.size < 2 { continue }
    values = values_at(traced.program, nodes[source]) else continue
    targets = copy nodes[source].next
    spec before = nodes
    first = chains.add(edit nodes, proof_only(original_count), values, targets)
    nodes[source].next = [first]
    proof chains.picks_are_kept(before, nodes, original_count)
  }

  nodes
}

// What the node can set `choice` to. It's none unless the node is a choice.
fn values_at(program: Program, node: Node) -> List<Value>? {
  :choice(choice) = program.meaning_at(try node.step) else return none
  choice.ways.map(way => Value.choice(way))
}
