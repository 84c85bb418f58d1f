// Writes the structured lines as text, with each step's coordinates in the margin.
import ./entries
import ./flow { Node }
import ./structure { Condition, Jump, Label, Line }
import ./wording

// Deeper lines are indented no further, or a tangled grid's listing would be mostly spaces.
const deepest_indent = 40

pub fn write(take drawn: List<Node>) -> Text {
  proved require flow.is_graph(drawn)

  nodes = entries.merge(drawn)
  lines = structure.arrange(nodes)
  names = name_labels(lines)
  margins = lines.map(line => margin_of(line, nodes))
  margin_width = margins.map(margin => margin.char_count()).max() else 0

  var text = "", depth = 0
  for index, line in lines {
    if line.closes() { depth -= 1 }
    text.add(" ".repeat(margin_width - margins[index].char_count()))
    text.add("{margins[index]}  {"  ".repeat(min(depth, deepest_indent))}")
    text.add("{code_of(line, nodes, names)}\n")
    if line.opens() { depth += 1 }
  }

  text
}

fn margin_of(line: Line, nodes: [Node]) -> Text {
  node = match line {
    :statement(node) => node
    :jump_if(test, _) | :open_if(test) | :open_else_if(test) | :open_while(_, test) => test.node
    :jump(_) | :open_else | :open_loop(_) | :open_block(_) | :close => return ""
  }

  step = nodes[node].step else return ""
  "{step}"
}

// Loops and blocks are numbered in the order that they begin.
fn name_labels(lines: [Line]) -> Map<Label, Text> {
  var names = Map<Label, Text>(), loop_count = 0, block_count = 0
  for line in lines {
    if line is :open_loop(some(label)) | :open_while(some(label), _) {
      loop_count += 1
      names[label] = "loop{loop_count}"
    } else if line is :open_block(label) {
      block_count += 1
      names[label] = "block{block_count}"
    }
  }

  names
}

fn code_of(line: Line, nodes: [Node], names: Map<Label, Text>) -> Text {
  match line {
    :statement(node) => nodes[node].text
    :jump(jump) => jump_text(jump, names)
    :jump_if(test, jump) => "if {condition_text(test, nodes)} \{ {jump_text(jump, names)} }"
    :open_if(test) => "if {condition_text(test, nodes)} \{"
    :open_else_if(test) => "} else if {condition_text(test, nodes)} \{"
    :open_else => "} else \{"
    :open_loop(label) => "{label_prefix(label, names)}loop \{"
    :open_while(label, test) => "{label_prefix(label, names)}while {condition_text(test, nodes)} \{"
    :open_block(label) => "{label_prefix(label, names)}\{"
    :close => "}"
  }
}

fn jump_text(jump: Jump, names: Map<Label, Text>) -> Text {
  match jump {
    :break_from(none) => "break"
    :break_from(some(label)) => "break {name_of(label, names)}"
    :continue_at(none) => "continue"
    :continue_at(some(label)) => "continue {name_of(label, names)}"
  }
}

fn label_prefix(label: Label?, names: Map<Label, Text>) -> Text {
  if label is some(named) { "{name_of(named, names)}: " } else { "" }
}

fn name_of(label: Label, names: Map<Label, Text>) -> Str {
  names.get(label) else panic("a jump's label is on a loop or a block around it")
}

fn condition_text(condition: Condition, nodes: [Node]) -> Text {
  text = nodes[condition.node].text
  if condition.is_negated { wording.negated(text) } else { text }
}
