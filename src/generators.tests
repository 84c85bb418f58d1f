// Random grids and legends, for the tests that compare a translation with the model.
import random
import ./model
import ./samples { pick }

pub fn random_rows(edit rng: random.Rng, symbols: [Char], lengths: [Int]) -> Text {
  var drawing = ""
  for length in lengths {
    for _ in 0..length { drawing.push_char(symbols[rng.below(symbols.size)]) }
    drawing.add("\n")
  }

  drawing
}

pub fn random_grid(edit rng: random.Rng, symbols: [Char]) -> Text {
  width = rng.between(1, 14)
  var lengths: List<Int> = [width]
  for _ in 1..rng.between(1, 12) {
    lengths.push(if rng.chance(0.1) { rng.below(width) } else { width })
  }

  random_rows(edit rng, symbols, lengths)
}

// Most drawings have few symbols that end a path, or they would be over too soon.
pub fn random_drawing(seed: u32) -> Text {
  var rng = random.new(seed)
  extras = ["", "@é", "\"'#", "        ", "TTTTTT????", "aaaaaaaa"].filter(_ => rng.chance(0.5))
  random_grid(edit rng, ("><^vLRB/\\I-#_|?Taa  " + extras.join("")).char_list())
}

pub const all_moves: List<Text> = [
  "north", "east", "south", "west", "left", "right", "back", "ahead", "skip",
]

const plain_phrases: List<Text> = [
  "ready", "x > 0", "(a) or (b)", "(a)||(b)", "café", "breakfast", "wait while busy", "say: hi",
]

// These look like the listing's own words.
pub const confusing_phrases: List<Text> = [
  "break",
  "break loop1",
  "continue",
  "}",
  "\{",
  "} else \{",
  "loop \{",
  "block1: \{",
  "stop",
  "stop: off the edge",
  "if x \{",
  "x \{ break }",
  "loop1: while x \{",
  "not ready",
  "not (x > 0)",
  "entry = 1",
  "entry := 2",
  "choice = north",
  "choice := ready",
  "do nothing",
  "fail: undefined symbol x",
  "`stop`",
  "`",
]

pub fn random_meaning_but_choose(edit rng: random.Rng) -> Text {
  (move, other) = (pick(edit rng, all_moves), pick(edit rng, all_moves))
  phrase = pick(edit rng, if rng.chance(0.3) { confusing_phrases } else { plain_phrases })
  match rng.below(20) {
    0..=3 => "go {move}"
    4..=5 => "mirror {pick(edit rng, ["/", "\\", "|", "-"])}"
    6 => "skip"
    7..=13 => "test {move} {other} {phrase}"
    14..=17 => "do {phrase}"
    18 => "quote {phrase}"
    else => "stop"
  }
}

fn random_meaning(edit rng: random.Rng) -> Text {
  if rng.chance(0.75) { return random_meaning_but_choose(edit rng) }
  var ways = copy all_moves
  rng.shuffle(edit ways)
  count = if rng.chance(0.7) { rng.between(2, 4) } else { rng.between(2, 9) }
  "choose {ways[..count].join(",")} {pick(edit rng, confusing_phrases + plain_phrases)}"
}

// A legend with every form of line, in any order.
pub fn random_legend(edit rng: random.Rng, symbols: [Char]) -> Text {
  var lines = List<Text>()
  for symbol in symbols {
    if rng.chance(0.1) {
      lines.push("{symbol} start {pick(edit rng, model.directions)}")
    } else if rng.chance(0.9) {
      lines.push("{symbol} {random_meaning(edit rng)}")
    }

    for heading in model.directions {
      if rng.chance(0.2) {
        lines.push("{symbol} heading {heading} {random_meaning(edit rng)}")
      }
    }
  }

  if rng.chance(0.7) {
    lines.push(pick(edit rng, ["edges stop", "edges stop", "edges wrap"]))
  }

  if rng.chance(0.5) { lines.push("remarks {symbols[rng.below(symbols.size)]}") }

  rng.shuffle(edit lines)
  lines.join("\n")
}
