// Helpers that several modules' tests share.
import random
import ./flow { Node }
import ./grid
import ./legend
import ./model
import ./pointer { Program }

const legend_with_two_quotes: Text = legend.default_text + "' quote say"

pub fn program_of(drawing: Str, legend_text: Str = legend_with_two_quotes) -> Program {
  Program { grid: grid.parse(drawing), legend: legend.parse(legend_text) }
}

pub fn pick(edit rng: random.Rng, texts: [Text]) -> Text { texts[rng.below(texts.size)] }

pub fn every_char() -> List<Char> {
  List.filled_by(0x110000, code => Char.of(u32(code))).filter_map(symbol => symbol)
}

// The text with a blank of any kind for each of its spaces.
pub fn with_any_blanks(edit rng: random.Rng, text: Str) -> Text {
  var swapped = ""
  for symbol in text.chars {
    swapped.push_char(
      if symbol == ' ' { model.blanks[rng.below(model.blanks.size)] } else { symbol }
    )
  }

  swapped
}

// A flow graph with these successors for each node, whose nodes are named a, b, c and so on after
// the start.
pub fn flow_of(successors: [List<Size>]) -> List<Node> {
  List.filled_by(successors.size, node => { Node { text: name_of(node), next: successors[node] } })
}

fn name_of(node: Size) -> Text {
  if node <= 26 { "{Char(u8(96 + node))}" } else { "n{node}" }
}

// A flow graph of up to 40 nodes, with any shape that a grid could give it.
pub fn random_flow(seed: u32) -> List<Node> {
  var rng = random.new(seed), successors: List<List<Size>> = [[1]], count = 2
  limit = rng.between(2, 40)
  fresh_chance = 0.4 + 0.5 * rng.float()
  while successors.size < count {
    var next = List<Size>()
    for _ in 0..[0, 1, 1, 1, 2, 2, 2, 2, 2, 2][rng.below(10)] {
      is_fresh = count < limit and rng.chance(fresh_chance)
      next.push(if is_fresh { count } else { 1 + rng.below(count - 1) })
      if is_fresh { count += 1 }
    }

    successors.push(next)
  }

  flow_of(successors)
}
