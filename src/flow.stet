// Reduces a trace to a graph of the steps that do something. Steps that only move the pointer
// become its edges, and each quoted text becomes one node.
part flow_claims

import graph
import ./gliding { glides, goes_on_to, only_moves }
import ./moves { Way }
import ./pointer { Program, Step }
import ./quoting
import ./tracing { Trace }
import ./wording

// A node with two successors is a test: `text` is its condition, and the first successor follows
// when that holds. A node with none ends the program. `step` is none if the translation added it.
// A choice has a successor for each of its ways, until choices.stet gives it tests.
pub data Node {
  text: Text,
  step: Step? = none,
  next: List<Size> = [],
  variable: VariableUse? = none,
}

// What an added node does with one of the listing's own variables.
pub type VariableUse = sets(Value) | tests(Value)

// One of those variables, with a value that it can have.
pub type Value = choice(Way) | entry(Int)

// The first node does nothing and no edge leads to it, so even a loop at the very beginning is
// entered along an edge. Every other node can be reached from it.
pub const start: Size = 0

// What the later stages need of any graph.
pub spec fn is_graph(nodes: [Node]) -> Bool {
  nodes.size > 0 and nodes[start].next.size == 1 and every node in nodes {
    node.next.size <= 2 and every next in node.next { start < next < nodes.size }
  }
}

pub fn of_trace(traced: Trace) -> List<Node> {
  claim is_flow_of(traced, result)
  claim never panics

  var walk = Walk.new(traced)
  node_at = copy walk.node_at
  spec unlinked = walk.nodes
  walk.link(traced, start, 0)
  for position, node in node_at {
    invariant walk.is_sound(traced) and walk.is_extension_of(traced, unlinked)
    invariant walk.nodes[start].next.size == 1
    invariant every other, found in node_at {
      if found is some(index) {
        walk.nodes[index].next.size
          == if other < position { traced.program.outcome_count(traced.steps[other]) } else { 0 }
      }
    }

    source = node else continue
    spec before = walk.nodes
    for outcome, next in traced.successors(position) {
      invariant walk.is_sound(traced) and walk.is_extension_of(traced, unlinked)
      invariant walk.nodes[source].next.size == outcome
      invariant every index in 0..unlinked.size {
        index == source or walk.nodes[index] == before[index]
      }

      walk.link(traced, source, next)
    }
  }

  walk.nodes
}

pub fn to_graph(nodes: [Node]) -> graph.Graph {
  graph.Graph.of(nodes, (edges, node) => for next in node.next { edges.add(next) })
}

// What the listing says for a step. It's none for a step that only moves the pointer.
fn text_at(program: Program, step: Step) -> Text? {
  claim (result is none) == only_moves(program, step)
  claim if result is some(text) { says(program, step, text) }
  claim never panics

  if not program.grid.has(step.cell) { return "stop: off the edge" }
  symbol = program.grid.symbol_at(step.cell)
  match program.meaning_at(step) {
    :go(_) => none
    :action(words) | :test(_, _, words) => wording.shown(words)
    :choice(choice) => "choice := {wording.shown(choice.words)}"
    :quote(words) =>
      "{wording.shown(words)} {symbol}{Text.from_chars(quoting.text_after(program, step))}"
    :stop => "stop"
    :undefined => "fail: undefined symbol {symbol}"
  }
}

// `node_at` has the first node at or after each step, where that's known yet. Paths share their
// moves, and this keeps each move from being walked more than once.
type Walk { nodes: List<Node>, node_at: List<Size?>, is_passed: List<Bool> }

// Has the start and a node for each step that does something, with no edges yet.
fn Walk.new(traced: Trace) -> Walk {
  claim result.is_sound(traced) and result.nodes.size > 0
  claim every node in result.nodes { node.next.is_empty() }
  claim is_numbering(traced, result.nodes, result.node_at)
  claim never panics

  var nodes: List<Node> = [Node { text: "start" }]
  var node_at = List<Size?>.filled(traced.steps.size, none)
  for position, step in traced.steps {
    invariant nodes.size > 0 and are_steps(traced, nodes) and is_numbering(traced, nodes, node_at)
    invariant every other, found in node_at {
      (found is not none)
        == (other < position and not only_moves(traced.program, traced.steps[other]))
    }

    invariant every later in 1..nodes.size {
      every earlier in 1..later { nodes[earlier].step != nodes[later].step }
    }

    text = text_at(traced.program, step) else continue
    node_at[position] = nodes.size
    nodes.push(Node { text, step })
  }

  Walk { nodes, node_at, is_passed: List.filled(traced.steps.size, false) }
}

// Adds an edge from `source` to the first node at or after the step at `from`.
fn Walk.link(edit self, traced: Trace, source: Size, from: Size) {
  proved require @is_sound(traced) and source < @nodes.size and from < traced.steps.size
  proved require if @nodes[source].step is some(step) {
    traced.program.goes_to(step, @nodes[source].next.size, traced.steps[from])
  } else {
    from == 0
  }

  claim @is_sound(traced) and @is_extension_of(traced, old @nodes)
  claim @nodes[source].next.size == (old @nodes)[source].next.size + 1
  claim every index, node in old @nodes { index == source or @nodes[index] == node }
  claim never panics

  target = @node_from(traced, from)
  @nodes[source].next.push(target)
}

// The first node at or after the step at `from`.
fn Walk.node_from(edit self, traced: Trace, from: Size) -> Size {
  proved require @is_sound(traced) and @nodes.size > 0 and from < traced.steps.size
  claim @is_sound(traced) and @is_extension_of(traced, old @nodes)
  claim (old @nodes).is_prefix_of(@nodes)
  claim @nodes.get(result)?.step is some(to) and glides(traced.program, traced.steps[from], to)
  claim never panics

  var passed = List<Size>(), position = from
  while @node_at[position] is none and not @is_passed[position] {
    invariant position < traced.steps.size and @is_passed.size == traced.steps.size

    // The pointer gets from `from` to here without doing anything.
    invariant glides(traced.program, traced.steps[from], traced.steps[position])
    invariant every other, is_passed in @is_passed {
      if is_passed { @node_at[other] is not none or passed.has(other) }
    }

    invariant every moved in passed {
      moved < traced.steps.size
        and glides(traced.program, traced.steps[moved], traced.steps[position])
        and goes_on_to(traced.program, traced.steps[moved], 0, traced.steps[position])
    }

    decreases @is_passed.count(is_passed => not is_passed)

    @is_passed[position] = true
    passed.push(position)
    next = traced.successors(position)[0]
    proof gliding.moves_once(traced.program, traced.steps[position], traced.steps[next])
    position = next
  }

  // If the walk met itself and no node, the pointer circles forever without doing anything.
  target = @node_at[position] else @add_idle_loop(traced.steps[position])
  prove are_steps(traced, @nodes)
  spec known = @node_at
  for count, moved in passed {
    invariant every other, found in @node_at {
      found == if passed[..count].has(other) { target } else { known[other] }
    }

    @node_at[moved] = target
  }

  prove is_shortcut(traced, @nodes, @node_at)
  target
}

fn Walk.add_idle_loop(edit self, step: Step) -> Size {
  idle = @nodes.size
  @nodes.push(Node { text: "do nothing", step, next: [idle] })
  idle
}
