// The legend says what each symbol means. default.legend describes the format.
import ./grid
import ./moves { Direction, Mirror, Move, Way }

pub type Meaning =
  | go(Move)
  | action(words: Text)
  | test(if_true: Move, if_false: Move, condition: Text)
  | choice(Choice)
  | quote(words: Text)
  | stop
  | undefined

pub type Choice { pub readonly ways: List<Way>, pub readonly words: Text }
  claim @ways.size >= 2 and moves.are_different(@ways)

pub type Edges = wrap | stop

// `headed` has the meanings that only apply when the pointer arrives heading one way. `starts`
// has the heading that each start symbol begins with.
pub type Legend {
  plain: Map<Char, Meaning> = Map(),
  headed: Map<(Char, Direction), Meaning> = Map(),
  starts: Map<Char, Direction> = Map(),
  edges: Edges? = none,
  remark_symbol: Char? = none,
}
  // A blank is neither a start nor the symbol for remarks. The proof that all blanks are alike
  // rests on this.
  claim every symbol, _ in @starts { not grid.is_blank(symbol) }
  claim if @remark_symbol is some(symbol) { not grid.is_blank(symbol) }

pub const default_text: Str = embed "default.legend"

pub type Mistake =
  | unprintable(Char)
  | line_end
  | long_symbol
  | repeated
  | repeated_heading
  | repeated_edges
  | unknown_edges
  | repeated_remarks
  | no_remark_symbol
  | unknown_kind
  | misplaced
  | unknown_direction
  | unknown_move
  | too_few_moves
  | repeated_move
  | unknown_mirror
  | missing_words
  | extra_words

fn Mistake.message(self) -> Text {
  match self {
    :unprintable(symbol) => "a control character can't be in a legend ({grid.code_point(symbol)})"
    :line_end => "a line has to end in LF or CR LF"
    :long_symbol => "a symbol is one character, with a space after it"
    :repeated => "this symbol is already defined"
    :repeated_heading => "this symbol is already defined for that heading"
    :repeated_edges => "the edges are already set"
    :unknown_edges => "expected stop or wrap"
    :repeated_remarks => "the symbol for remarks is already set"
    :no_remark_symbol => "expected one character, the symbol that begins a remark"
    :unknown_kind => "expected go, mirror, skip, test, choose, quote, do, stop, start or heading"
    :misplaced => "a heading can't be followed by start or another heading"
    :unknown_direction => "expected north, east, south or west"
    :unknown_move => "expected north, east, south, west, left, right, back, ahead or skip"
    :too_few_moves => "expected two or more moves, joined by commas without spaces"
    :repeated_move => "a choice's moves have to be different"
    :unknown_mirror => "expected a mirror's shape: / \\ | or -"
    :missing_words => "expected the words to show in the listing"
    :extra_words => "expected the end of the line"
  }
}

pub data BadLine { number: Int, mistake: Mistake }

pub fn BadLine.message(self) -> Text { "line {@number}: {@mistake.message()}" }

pub fn Legend.meaning_of(self, symbol: Char, heading: Direction) -> Meaning {
  if grid.is_blank(symbol) { return :go(:ahead) }
  @headed.get((symbol, heading)) else @plain.get(symbol) else :undefined
}

pub fn Legend.wraps(self) -> Bool { @edges != :stop }

// It's none unless this is a start symbol.
pub fn Legend.start_heading(self, symbol: Char) -> Direction? { @starts.get(symbol) }

pub fn Legend.is_remark_symbol(self, symbol: Char) -> Bool { @remark_symbol == symbol }

pub spec fn Legend.without_remarks(self) -> Legend { Legend { ..self, remark_symbol: none } }

pub fn Legend.has_heading_for(self, symbol: Char) -> Bool {
  Direction.all.any(heading => @headed.has((symbol, heading)))
}

pub fn parse(text: Str) -> Legend {
  claim terminates
  claim never panics

  var legend = Legend {}
  for index, line in text.lines() {
    legend.add_line(with_plain_spaces(line)) catch mistake {
      fail BadLine { number: index + 1, mistake }
    }
  }

  legend
}

fn with_plain_spaces(line: Str) -> Text {
  Text.from_chars(line.char_list().map(c => if grid.is_blank(c) { Char(' ') } else { c }))
}

fn Legend.add_line(edit self, line: Str) {
  // An editor may show what follows one of these as a line of its own, even after a comment.
  if line.trim().chars.any(c => is_line_end(c)) { fail Mistake.line_end }

  words = line.words().list()
  first = words.first() else return
  if first.starts_with("//") { return }
  for word in words {
    for symbol in word.chars {
      if grid.is_control(symbol) { fail Mistake.unprintable(symbol) }
    }
  }

  if first == "edges" { return @set_edges(words[1..]) }
  if first == "remarks" { return @set_remark_symbol(words[1..]) }

  symbol = parse_symbol(first) else fail Mistake.long_symbol
  if words.get(1) == "heading" {
    @define_headed(symbol, words[2..])
  } else {
    @define_plain(symbol, words[1..])
  }
}

fn Legend.set_edges(edit self, words: [Str]) {
  if @edges is not none { fail Mistake.repeated_edges }
  word = words.first() else fail Mistake.unknown_edges
  @edges = Edges.from_name(word) else fail Mistake.unknown_edges
  if words.size > 1 { fail Mistake.extra_words }
}

fn Legend.set_remark_symbol(edit self, words: [Str]) {
  if @remark_symbol is not none { fail Mistake.repeated_remarks }
  word = words.first() else fail Mistake.no_remark_symbol
  symbol = parse_symbol(word) else fail Mistake.no_remark_symbol
  if words.size > 1 { fail Mistake.extra_words }
  @remark_symbol = symbol
}

fn Legend.define_plain(edit self, symbol: Char, words: [Str]) {
  proved require not grid.is_blank(symbol)

  if @plain.has(symbol) { fail Mistake.repeated }
  @plain[symbol] = match words {
    ["start", direction] => {
      @starts[symbol] = parse_direction(direction)
      :go(:ahead)  // Crossing a start symbol does nothing.
    }
    ["start"] => fail Mistake.unknown_direction
    ["start", ..] => fail Mistake.extra_words
    else => parse_meaning(words)
  }
}

fn Legend.define_headed(edit self, symbol: Char, words: [Str]) {
  heading = parse_direction(words.first() else fail Mistake.unknown_direction)
  if @headed.has((symbol, heading)) { fail Mistake.repeated_heading }
  if words.get(1) is some("start" | "heading") { fail Mistake.misplaced }
  @headed[(symbol, heading)] = parse_meaning(words[1..])
}

fn is_line_end(c: Char) -> Bool { c is '\n'..='\r' | '\u{85}' | '\u{2028}' | '\u{2029}' }

// Blanks separate a line's words, so no word is one. The prover can't see that, and Legend's claims
// need it.
fn parse_symbol(word: Str) -> Char? {
  [symbol] = word.char_list() else return none
  if grid.is_blank(symbol) { none } else { symbol }
}

fn parse_meaning(words: [Str]) -> Meaning {
  match words {
    ["go", move] => :go(parse_move(move))
    ["mirror", shape] => :go(:bounce(parse_mirror(shape)))
    ["skip"] => :go(:skip)
    ["test", if_true, if_false, ..] =>
      :test(parse_move(if_true), parse_move(if_false), phrase(words[3..]))
    ["choose", list, ..] => :choice(parse_choice(list, words[2..]))
    ["quote", ..] => :quote(phrase(words[1..]))
    ["do", ..] => :action(phrase(words[1..]))
    ["stop"] => :stop
    ["go"] | ["test", ..] => fail Mistake.unknown_move
    ["choose"] => fail Mistake.too_few_moves
    ["mirror"] => fail Mistake.unknown_mirror
    ["go" | "mirror" | "skip" | "stop", ..] => fail Mistake.extra_words
    else => fail Mistake.unknown_kind
  }
}

fn parse_choice(list: Str, words: [Str]) -> Choice {
  var ways = List<Way>()
  for name in list.split(',') {
    way = parse_way(name)
    if ways.has(way) { fail Mistake.repeated_move }
    ways.push(way)
  }

  if ways.size < 2 { fail Mistake.too_few_moves }
  Choice { ways, words: phrase(words) }
}

fn parse_way(word: Str) -> Way { Way.from_name(word) else fail Mistake.unknown_move }

fn parse_move(word: Str) -> Move { parse_way(word).move }

fn parse_direction(word: Str) -> Direction {
  Direction.from_name(word) else fail Mistake.unknown_direction
}

fn parse_mirror(shape: Str) -> Mirror {
  Mirror.all.first_where(mirror => mirror.shape == shape) else fail Mistake.unknown_mirror
}

fn phrase(words: [Str]) -> Text {
  if words.is_empty() { fail Mistake.missing_words }
  words.join(" ")
}
