// The legend says what each symbol means. default.legend describes the format.
import ./grid
import ./moves { Direction, Mirror, Move }

pub type Meaning =
  | go(Move)
  | action(words: Text)
  | test(if_true: Move, if_false: Move, condition: Text)
  | quote(words: Text)
  | stop
  | undefined

pub type Legend { meanings: Map<Char, Meaning> }

pub const default_text: Str = embed "default.legend"

pub table Mistake | message: Str {
  unprintable     | "a control character can't be in a legend"
  line_end        | "a line has to end in LF or CR LF"
  long_symbol     | "a symbol is one character, with a space after it"
  repeated        | "this symbol is already defined"
  unknown_kind    | "expected go, mirror, skip, test, quote, do or stop"
  unknown_move    | "expected north, east, south, west, left, right, back, ahead or skip"
  unknown_mirror  | "expected a mirror's shape: / \\ | or -"
  missing_words   | "expected the words to show in the listing"
  extra_words     | "expected the end of the line"
}

pub data BadLine { number: Int, mistake: Mistake }

pub fn Legend.meaning_of(self, symbol: Char) -> Meaning {
  if grid.is_blank(symbol) { return :go(:ahead) }
  @meanings.get(symbol) else :undefined
}

pub fn parse(text: Str) -> Legend {
  claim terminates
  claim never panics

  var meanings = Map<Char, Meaning>()
  for index, line in text.lines() {
    define(edit meanings, with_plain_spaces(line)) catch mistake {
      fail BadLine { number: index + 1, mistake }
    }
  }

  Legend { meanings }
}

fn with_plain_spaces(line: Str) -> Text {
  Text.from_chars(line.char_list().map(c => if grid.is_blank(c) { Char(' ') } else { c }))
}

fn define(edit meanings: Map<Char, Meaning>, line: Str) {
  // An editor may show what follows one of these as a line of its own, even after a comment.
  if line.trim().chars.any(c => is_line_end(c)) { fail Mistake.line_end }

  words = line.words().list()
  first = words.first() else return
  if first.starts_with("//") { return }
  if words.any(word => word.chars.any(c => c.is_unsafe_to_print())) { fail Mistake.unprintable }

  [symbol] = first.char_list() else fail Mistake.long_symbol
  if meanings.has(symbol) { fail Mistake.repeated }
  meanings[symbol] = parse_meaning(words[1..])
}

fn is_line_end(c: Char) -> Bool { c is '\n'..='\r' | '\u{85}' | '\u{2028}' | '\u{2029}' }

fn parse_meaning(words: [Str]) -> Meaning {
  match words {
    ["go", move] => :go(parse_move(move))
    ["mirror", shape] => :go(:bounce(parse_mirror(shape)))
    ["skip"] => :go(:skip)
    ["test", if_true, if_false, ..] =>
      :test(parse_move(if_true), parse_move(if_false), phrase(words[3..]))
    ["quote", ..] => :quote(phrase(words[1..]))
    ["do", ..] => :action(phrase(words[1..]))
    ["stop"] => :stop
    ["go"] | ["test", ..] => fail Mistake.unknown_move
    ["mirror"] => fail Mistake.unknown_mirror
    ["go" | "mirror" | "skip" | "stop", ..] => fail Mistake.extra_words
    else => fail Mistake.unknown_kind
  }
}

fn parse_move(word: Str) -> Move {
  match word {
    "ahead" => :ahead
    "left" => :left
    "right" => :right
    "back" => :back
    "skip" => :skip
    else => :face(Direction.from_name(word) else fail Mistake.unknown_move)
  }
}

fn parse_mirror(shape: Str) -> Mirror {
  Mirror.all.first_where(mirror => mirror.shape == shape) else fail Mistake.unknown_mirror
}

fn phrase(words: [Str]) -> Text {
  if words.is_empty() { fail Mistake.missing_words }
  words.join(" ")
}
