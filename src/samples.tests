// Helpers that several modules' tests share.
import ./flow { Node }
import ./grid
import ./legend
import ./pointer { Program }

// The default legend, with a second kind of quote.
pub fn program_of(drawing: Str) -> Program {
  Program { grid: grid.parse(drawing), legend: legend.parse(legend.default_text + "' quote say") }
}

// A flow graph with these successors for each node, whose nodes are named a, b, c and so on after
// the start.
pub fn flow_of(successors: [List<Size>]) -> List<Node> {
  List.filled_by(successors.size, node => {
    Node { text: "{Char(u8(96 + node))}", next: successors[node] }
  })
}
