// What it means for a flow graph to be right, and then what holds while one is being built.
part of flow

// The graph does what the grid does. It begins with the first step that does something, each node
// is a step that can be reached, and each outcome of that leads to the next such step.
pub spec fn is_flow_of(traced: Trace, nodes: [Node]) -> Bool {
  nodes.size > 0
    and nodes[start].next.size == 1
    and are_steps(traced, nodes)
    and are_edges_right(traced, nodes)
    and (every node in 1..nodes.size { has_every_outcome(traced.program, nodes[node]) })
    and has_each_step_once(traced, nodes)
}

spec fn are_steps(traced: Trace, nodes: [Node]) -> Bool {
  every index, node in nodes {
    node.variable is none
      and if index == start {
        node.step is none
      } else {
        node.step is some(step) and traced.steps.has(step) and says(traced.program, step, node.text)
      }
  }
}

// A test's first edge is for when its condition holds, and a choice's are in the legend's order.
spec fn are_edges_right(traced: Trace, nodes: [Node]) -> Bool {
  every node in nodes {
    every outcome, next in node.next {
      nodes.get(next)?.step is some(to) and is_sequel(traced, node.step, outcome, to)
    }
  }
}

spec fn is_sequel(traced: Trace, from: Step?, outcome: Int, to: Step) -> Bool {
  step = from else return glides(traced.program, traced.steps[0], to)
  goes_on_to(traced.program, step, outcome, to)
}

spec fn has_every_outcome(program: Program, node: Node) -> Bool {
  node.step is some(step) and node.next.size == program.outcome_count(step)
}

// Each step that does something has a node, and no step has two.
spec fn has_each_step_once(traced: Trace, nodes: [Node]) -> Bool {
  (every step in traced.steps {
    only_moves(traced.program, step) or any node in nodes { node.step == step }
  })
    and every later in 1..nodes.size {
      every earlier in 1..later { nodes[earlier].step != nodes[later].step }
    }
}

spec fn says(program: Program, step: Step, text: Str) -> Bool {
  opaque

  if not program.grid.has(step.cell) { return text == "stop: off the edge" }
  if only_moves(program, step) { return text == "do nothing" }
  symbol = program.grid.symbol_at(step.cell)
  match program.legend.meaning_of(symbol, step.heading) {
    :action(words) | :test(_, _, words) => text == wording.shown(words)
    :choice(choice) => text == "choice := {wording.shown(choice.words)}"
    :quote(words) => any symbols: List<Char> {
      quoting.is_quoted(program, step, symbols)
        and text == "{wording.shown(words)} {symbol}{Text.from_chars(symbols)}"
    }
    :stop => text == "stop"
    :undefined => text == "fail: undefined symbol {symbol}"
    :go(_) => false
  }
}

// What `node_at` says is true, and so is each node and edge so far.
spec fn Walk.is_sound(self, traced: Trace) -> Bool {
  is_shortcut(traced, @nodes, @node_at)
    and @is_passed.size == traced.steps.size
    and (every position, is_passed in @is_passed {
      if is_passed { @node_at[position] is not none }
    })
    and are_steps(traced, @nodes)
    and are_edges_right(traced, @nodes)
    and has_each_step_once(traced, @nodes)
}

spec fn is_shortcut(traced: Trace, nodes: [Node], node_at: [Size?]) -> Bool {
  node_at.size == traced.steps.size and every position, step in traced.steps {
    if node_at[position] is some(index) {
      nodes.get(index)?.step is some(to) and glides(traced.program, step, to)
    } else {
      only_moves(traced.program, step) and every node in nodes { node.step != step }
    }
  }
}

// The nodes that were there are still the same steps, and any new ones are finished.
spec fn Walk.is_extension_of(self, traced: Trace, earlier: [Node]) -> Bool {
  earlier.size <= @nodes.size
    and (every index, node in earlier { @nodes[index].step == node.step })
    and every index in earlier.size..@nodes.size {
      has_every_outcome(traced.program, @nodes[index])
    }
}

// `node_at` pairs the nodes after the start with their own steps.
spec fn is_numbering(traced: Trace, nodes: [Node], node_at: [Size?]) -> Bool {
  node_at.size == traced.steps.size
    and (every position, found in node_at {
      if found is some(index) {
        index < nodes.size and nodes[index].step == traced.steps[position]
      }
    })
    and every index in 1..nodes.size {
      any found in node_at { found == index }
    }
}
