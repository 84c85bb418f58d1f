// Writes the structured lines as text, with each step's coordinates in the margin.
import ./entries
import ./flow { Node }
import ./structure { Condition, Label, Line }

// Deeper lines are indented no further, or a tangled grid's listing would be mostly spaces.
const deepest_indent = 40

pub fn write(take drawn: List<Node>) -> Text {
  nodes = entries.merge(drawn)
  lines = structure.arrange(nodes)
  names = name_labels(lines)
  margins = lines.map(line => margin_of(line, nodes))
  margin_width = margins.map(margin => margin.char_count()).max() else 0

  var text = "", depth = 0
  for index, line in lines {
    if line is :close | :open_else { depth -= 1 }
    text.add(" ".repeat(margin_width - margins[index].char_count()))
    text.add("{margins[index]}  {"  ".repeat(min(depth, deepest_indent))}")
    text.add("{code_of(line, nodes, names)}\n")
    if line is :open_if(_) | :open_else | :open_loop(_) | :open_block(_) { depth += 1 }
  }

  text
}

fn margin_of(line: Line, nodes: [Node]) -> Text {
  node = match line {
    :statement(node) => node
    :open_if(condition) => condition.node
    else => return ""
  }

  step = nodes[node].step else return ""
  "{step}"
}

// Loops and blocks are numbered in the order that they begin.
fn name_labels(lines: [Line]) -> Map<Label, Text> {
  var names = Map<Label, Text>(), loop_count = 0, block_count = 0
  for line in lines {
    if line is :open_loop(some(label)) {
      loop_count += 1
      names[label] = "loop{loop_count}"
    } else if line is :open_block(label) {
      block_count += 1
      names[label] = "block{block_count}"
    }
  }

  names
}

fn code_of(line: Line, nodes: [Node], names: Map<Label, Text>) -> Text {
  match line {
    :statement(node) => nodes[node].text
    :open_if(condition) => "if {condition_text(condition, nodes)} \{"
    :open_else => "} else \{"
    :open_loop(none) => "loop \{"
    :open_loop(some(label)) => "{name_of(label, names)}: loop \{"
    :open_block(label) => "{name_of(label, names)}: \{"
    :close => "}"
    :break_from(none) => "break"
    :break_from(some(label)) => "break {name_of(label, names)}"
    :continue_at(none) => "continue"
    :continue_at(some(label)) => "continue {name_of(label, names)}"
  }
}

fn name_of(label: Label, names: Map<Label, Text>) -> Str {
  names.get(label) else panic("a jump's label is on a loop or a block around it")
}

fn condition_text(condition: Condition, nodes: [Node]) -> Text {
  text = nodes[condition.node].text
  if not condition.is_negated {
    text
  } else if text.has(' ') {
    "not ({text})"
  } else {
    "not {text}"
  }
}
