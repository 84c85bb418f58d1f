// Writes the structured lines as text, with each step's coordinates in the margin.
part listing_claims

import ./braces
import ./control
import ./entries
import ./flow { Node }
import ./structure { Condition, Jump, Label, Line }
import ./wording

// Deeper lines are indented no further, or a tangled grid's listing would be mostly spaces.
const deepest_indent = 40

pub fn write(take original: List<Node>) -> Text {
  proved require flow.is_graph(original)
  claim is_listing_of(old original, result)

  nodes = entries.merge(original)
  lines = structure.arrange(nodes)
  print(lines, nodes)
}

fn print(lines: [Line], nodes: [Node]) -> Text {
  proved require control.follows_graph(lines, nodes)
  claim is_print_of(lines, nodes, result)
  claim never panics

  names = name_labels(lines)
  prove every at, line in lines { is_printable(line, nodes, names) } by {
    can_print(lines, nodes, names, at)
  }

  margins = lines.map(line => margin_of(line, nodes))
  width: Size = margins.map(margin => margin.char_count()).max() else 0

  var text = "", depth = 0
  for index, line in lines {
    invariant depth == braces.open_at(lines, index).size and depth <= index
    invariant text == rows_before(lines, nodes, names, width, index)

    if line.closes() { depth -= 1 }
    text.add(margins[index].pad_start(width))
    text.add(" ".repeat(2 + 2 * min(depth, deepest_indent)))
    text.add("{code_of(line, nodes, names)}\n")
    if line.opens() { depth += 1 }
  }

  text
}

fn margin_of(line: Line, nodes: [Node]) -> Text {
  node = if line is :statement(node) { node } else { line.condition()?.node else return "" }
  step = nodes[node].step else return ""
  "{step}"
}

// Loops and blocks are numbered in the order that they begin.
fn name_labels(lines: [Line]) -> Map<Label, Text> {
  claim are_names_for(lines, result)

  var names = Map<Label, Text>(), loop_count = 0, block_count = 0
  for done, line in lines {
    invariant 0 <= loop_count <= done and 0 <= block_count <= done
    invariant are_names_for(lines[..done], names)
    invariant every _, name in names {
      (any number in 1..=loop_count { name == "loop{number}" })
        or any number in 1..=block_count { name == "block{number}" }
    }

    label = line.label() else continue
    if line.is_loop() {
      loop_count += 1
      names[label] = "loop{loop_count}"
    } else {
      block_count += 1
      names[label] = "block{block_count}"
    }
  }

  names
}

fn code_of(line: Line, nodes: [Node], names: Map<Label, Text>) -> Text {
  match line {
    :statement(node) => nodes[node].text
    :jump(jump) => jump_text(jump, names)
    :jump_if(test, jump) => "if {condition_text(test, nodes)} \{ {jump_text(jump, names)} }"
    :open_if(test) => "if {condition_text(test, nodes)} \{"
    :open_else_if(test) => "} else if {condition_text(test, nodes)} \{"
    :open_else => "} else \{"
    :open_loop(label) => "{label_prefix(label, names)}loop \{"
    :open_while(label, test) => "{label_prefix(label, names)}while {condition_text(test, nodes)} \{"
    :open_block(label) => "{label_prefix(label, names)}\{"
    :close => "}"
  }
}

fn jump_text(jump: Jump, names: Map<Label, Text>) -> Text {
  match jump {
    :break_from(none) => "break"
    :break_from(some(label)) => "break {name_of(label, names)}"
    :continue_at(none) => "continue"
    :continue_at(some(label)) => "continue {name_of(label, names)}"
  }
}

fn label_prefix(label: Label?, names: Map<Label, Text>) -> Text {
  if label is some(named) { "{name_of(named, names)}: " } else { "" }
}

fn name_of(label: Label, names: Map<Label, Text>) -> Str {
  names.get(label) else panic("a jump's label is on a loop or a block around it")
}

fn condition_text(condition: Condition, nodes: [Node]) -> Text {
  text = nodes[condition.node].text
  if condition.is_negated { wording.negated(text) } else { text }
}
