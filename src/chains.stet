// A listing only branches in two, so it picks one of several nodes by a chain of tests of a
// variable. choices.stet and entries.stet each add such chains after a graph's original nodes.
import ./flow { Node, Value }

// The original node that the tests from `at` lead to, when their variable has this value.
pub spec fn picked(nodes: [Node], original_count: Int, at: Size, value: Value) -> Size? {
  decreases at

  if at < original_count { return at }
  node = try nodes.get(at)
  some(:tests(tested)) = node.variable else return none
  next = try node.next.get(if value == tested { 0 } else { 1 })
  if next < at { picked(nodes, original_count, next, value) } else { none }
}

// The node is no step of the grid, and its text says just what it does with its variable.
pub spec fn is_added(nodes: [Node], node: Node) -> Bool {
  node.step is none
    and (every next in node.next { flow.start < next < nodes.size })
    and match node.variable {
      some(:tests(:choice(way))) => node.text == "choice = {way.name}" and node.next.size == 2
      some(:tests(:entry(number))) => node.text == "entry = {number}" and node.next.size == 2
      some(:sets(:entry(number))) => node.text == "entry := {number}" and node.next.size == 1

      // `choice` is only set by a step of the grid.
      some(:sets(:choice(_))) | none => false
    }
}

// Adds a test for each of `values` but the last, so that each leads to its own one of `targets`.
// Returns the first test.
pub fn add(
  edit nodes: List<Node>,
  original_count: ProofOnly<Size>,
  values: [Value],
  targets: [Size],
) -> Size {
  proved require original_count <= nodes.size and values.size > 0 and targets.size == values.size
  proved require every later, value in values {
    every earlier in 0..later { values[earlier] != value }
  }

  proved require every target in targets { flow.start < target < original_count }
  claim flow.start < result < nodes.size and (old nodes).is_prefix_of(nodes)
  claim every added in old nodes.size..nodes.size {
    is_added(nodes, nodes[added])
      and nodes[added].variable is some(:tests(value))
      and values.has(value)
  }

  claim every index, value in values {
    picked(nodes, original_count, result, value) == targets[index]
  }

  var otherwise = targets[targets.size - 1]
  for index in reverse 0..values.size - 1 {
    invariant every later in index..values.size {
      picked(nodes, original_count, otherwise, values[later]) == targets[later]
    }

    value = values[index]
    nodes.push(Node {
      text: condition_for(value),
      next: [targets[index], otherwise],
      variable: :tests(value),
    })

    otherwise = nodes.size - 1
  }

  otherwise
}

fn condition_for(value: Value) -> Text {
  match value {
    :choice(way) => "choice = {way.name}"
    :entry(number) => "entry = {number}"
  }
}

// What a chain picks doesn't depend on the original nodes, or on nodes that are added later.
pub proof fn picks_are_kept(before: [Node], after: [Node], original_count: Int) {
  require 0 <= original_count <= before.size <= after.size
  require every index in original_count..before.size { after[index] == before[index] }
  claim every at in 0..before.size {
    every value: Value {
      picked(after, original_count, at, value) == picked(before, original_count, at, value)
    }
  }
}
