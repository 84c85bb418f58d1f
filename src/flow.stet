// Reduces a trace to a graph of the steps that do something. Steps that only move the pointer
// become its edges, and each quoted text becomes one node.
import graph
import ./gliding { only_moves }
import ./pointer { Program, Step }
import ./quoting
import ./tracing { Trace }
import ./wording

// A node with two successors is a test: `text` is its condition, and the first successor follows
// when that holds. A node with none ends the program. `step` is none if the translation added it.
pub data Node { text: Text, step: Step? = none, next: List<Size> = [] }

// The first node does nothing and no edge leads to it, so even a loop at the very beginning is
// entered along an edge. Every other node can be reached from it.
pub const start: Size = 0

pub fn of_trace(traced: Trace) -> List<Node> {
  var nodes: List<Node> = [Node { text: "start" }]
  var node_at = List<Size?>.filled(traced.steps.size, none)
  for position, step in traced.steps {
    text = text_at(traced.program, step) else continue
    node_at[position] = nodes.size
    nodes.push(Node { text, step })
  }

  var walk = Walk { nodes, node_at: copy node_at, is_passed: List.filled(traced.steps.size, false) }
  walk.link(traced, start, 0)
  for position, node in node_at {
    source = node else continue
    for next in traced.successors(position) { walk.link(traced, source, next) }
  }

  walk.nodes
}

pub fn to_graph(nodes: [Node]) -> graph.Graph {
  graph.Graph.of(nodes, (edges, node) => for next in node.next { edges.add(next) })
}

// What the listing says for a step. It's none for a step that only moves the pointer.
fn text_at(program: Program, step: Step) -> Text? {
  require program.grid.has(step.cell)
  claim (result is none) == only_moves(program, step)
  claim if result is some(text) { says(program, step, text) }
  claim never panics

  symbol = program.grid.symbol_at(step.cell)
  match program.meaning_at(step) {
    :go(_) => none
    :action(words) | :choice(_, _, words) => wording.shown(words)
    :quote(words) =>
      "{wording.shown(words)} {symbol}{Text.from_chars(quoting.text_after(program, step))}"
    :stop => "stop"
    :undefined => "fail: undefined symbol {symbol}"
  }
}

spec fn says(program: Program, step: Step, text: Str) -> Bool {
  opaque

  if not program.grid.has(step.cell) { return false }
  if only_moves(program, step) { return text == "do nothing" }
  symbol = program.grid.symbol_at(step.cell)
  match program.legend.meaning_of(symbol) {
    :action(words) | :choice(_, _, words) => text == wording.shown(words)
    :quote(words) => any symbols: List<Char> {
      quoting.is_quoted(program, step, symbols)
        and text == "{wording.shown(words)} {symbol}{Text.from_chars(symbols)}"
    }
    :stop => text == "stop"
    :undefined => text == "fail: undefined symbol {symbol}"
    :go(_) => false
  }
}

// `node_at` has the first node at or after each step, where that's known yet. Paths share their
// moves, and this keeps each move from being walked more than once.
type Walk { nodes: List<Node>, node_at: List<Size?>, is_passed: List<Bool> }

// Adds an edge from `source` to the first node at or after the step at `from`.
fn Walk.link(edit self, traced: Trace, source: Size, from: Size) {
  var passed = List<Size>(), position = from
  while @node_at[position] is none and not @is_passed[position] {
    decreases @is_passed.count(is_passed => not is_passed)

    @is_passed[position] = true
    passed.push(position)
    position = traced.successors(position)[0]
  }

  // If the walk met itself and no node, the pointer circles forever without doing anything.
  target = @node_at[position] else @add_idle_loop(traced.steps[position])
  for moved in passed { @node_at[moved] = target }
  @nodes[source].next.push(target)
}

fn Walk.add_idle_loop(edit self, step: Step) -> Size {
  idle = @nodes.size
  @nodes.push(Node { text: "do nothing", step, next: [idle] })
  idle
}
