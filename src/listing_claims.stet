// What it means for a text to be the listing of a graph.
part of listing

// The text has lines that do what `original` does, once its loops have been given their detours.
pub spec fn is_listing_of(original: [Node], text: [u8]) -> Bool {
  any nodes: List<Node> {
    any lines: List<Line> {
      entries.is_merge_of(original, nodes)
        and control.follows_graph(lines, nodes)
        and is_print_of(lines, nodes, text)
    }
  }
}

// The text has a row for each line, in order, and each label has a name of its own.
spec fn is_print_of(lines: [Line], nodes: [Node], text: [u8]) -> Bool {
  any names: Map<Label, Text> {
    are_names_for(lines, names)
      and any width: Size { text == rows_before(lines, nodes, names, width, lines.size) }
  }
}

spec fn rows_before(
  lines: [Line],
  nodes: [Node],
  names: Map<Label, Text>,
  width: Size,
  end: Int,
) -> [u8] {
  line = lines.get(end - 1) else return []
  depth = braces.open_at(lines, end).size - Int(line.opens())
  rows_before(lines, nodes, names, width, end - 1)
    + margin_of(line, nodes).bytes.pad_start(width, ' ')
    + repeated_byte(' ', 2 + 2 * min(depth, deepest_indent))
    + code_of(line, nodes, names)
    + "\n"
}

spec fn are_names_for(lines: [Line], names: Map<Label, Text>) -> Bool {
  (every line in lines {
    if line.label() is some(label) { names.has(label) }
  })
    and every label, name in names {
      every other, other_name in names { label == other or name != other_name }
    }
}

spec fn is_printable(line: Line, nodes: [Node], names: Map<Label, Text>) -> Bool {
  (if line is :statement(node) { node < nodes.size })
    and (if line.condition() is some(test) { test.node < nodes.size })
    and if line.its_jump()?.label() is some(label) { names.has(label) }
}

proof fn can_print(lines: [Line], nodes: [Node], names: Map<Label, Text>, at: Int) {
  require control.follows_graph(lines, nodes), are_names_for(lines, names), 0 <= at < lines.size
  claim is_printable(lines[at], nodes, names)

  prove control.follows_node(lines, nodes, control.start_of(at))
  prove control.follows_node(lines, nodes, control.middle_of(at))
}
