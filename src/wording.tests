import random
import ./listing
import ./samples { pick }

test shown {
  "push 1"          => "push 1"
  "breakfast"       => "breakfast"
  "wait while busy" => "wait while busy"
  "post a sentry"   => "post a sentry"
  "break"           => "`break`"
  "stop"            => "`stop`"
  "not ready"       => "`not ready`"
  "entry = 1"       => "`entry = 1`"
  "x or entry = 1"  => "`x or entry = 1`"
  "choice = left"   => "`choice = left`"
  "make a choice"   => "`make a choice`"
  "choices"         => "choices"
  "}"               => "`}`"
  "open \{"         => "`open \{`"
  "`stop`"          => "``stop``"
  "(a) or (b)"      => "(a) or (b)"
  "a) or (b"        => "`a) or (b`"
}

test negated {
  "is_red2"     => "not is_red2"
  "pop = 0"     => "not (pop = 0)"
  "a||b"        => "not (a||b)"
  "`not ready`" => "not (`not ready`)"
}

// These are drawn as empty space, though the last two aren't blanks.
const gaps: List<Text> = [" ", "\u{a0}", "\u{2009}", "\u{3000}", "\u{2800}", "\u{3164}"]
const invisibles: List<Text> = ["\u{200b}", "\u{200d}", "\u{2060}", "\u{fe0f}", "\u{feff}"]

// The same words to a reader, with other spaces, some that can't be seen, and some punctuation.
fn disguised(edit rng: random.Rng, line: Str) -> Text {
  tight = line.replace(" := ", ":=").replace(" = ", "=").replace(": ", ":")
  var words = if rng.chance(0.2) { pick(edit rng, gaps) } else { "" }
  for symbol in (if rng.chance(0.5) { line } else { tight[..] }).chars {
    if rng.chance(0.05) { words.add(pick(edit rng, invisibles)) }
    words.add(if symbol == ' ' { pick(edit rng, gaps) } else { "{symbol}" })
  }

  words + pick(edit rng, gaps + ["", ";", "()", "!", "."])
}

// The lines come from real listings, so a new kind of line is tried too.
test "whatever a listing can say is in backticks, however it's disguised" (seed: u32) {
  var rng = random.new(seed)
  var own_lines: List<Text> = [
    "stop",
    "stop: off the edge",
    "do nothing",
    "fail: undefined symbol x",
    "not a",
    "choice := a",
    "choice = left",
  ]
  for line in listing.write(samples.random_flow(seed)).lines() {
    // A brace would give the line away, and a line of one short name is a node's.
    code = line.replace("\{", "").replace("}", "").trim()
    if code.size > 3 { own_lines.push(code) }
  }

  for line in own_lines {
    words = disguised(edit rng, line)
    expect shown(words) == "`{words}`"
  }
}

test "words that only resemble the listing's are left bare" {
  words = each("block door", "stop_watch", "if2", "doña", "notícia", "止 stop", "x\u{a0}y", "→")
  expect shown(words) == words
}

// Where the first parenthesis is closed. Those between backticks are only text.
fn closing_parenthesis(text: Str) -> Int? {
  var depth = 0, is_in_backticks = false
  for at, byte in text.bytes {
    if byte == '`' { is_in_backticks = not is_in_backticks }
    if is_in_backticks or byte is not '(' | ')' { continue }
    depth += if byte == '(' { 1 } else { -1 }
    if depth == 0 { return at }
  }

  none
}

test "a not covers the whole of its condition" (seed: u32) {
  var rng = random.new(seed), condition = "a "
  for _ in 0..rng.between(1, 8) { condition.add(pick(edit rng, ["(", ")", "b", " or "])) }
  line = negated(shown(condition))
  expect closing_parenthesis(line) == line.size - 1
}
