// Keeps a legend's words apart from the listing's own, so that `do break` isn't read as a jump.
import unicode

// Whatever the listing itself says begins with one of these or a label, or has a brace or one of
// its variables, `entry` and `choice`.
const own_words: List<Text> = [
  "if", "else", "while", "loop", "break", "continue", "not", "stop", "fail", "do",
]

// The words as they are, or in backticks if they could be taken for the listing's own.
pub fn shown(words: Str) -> Text {
  claim result == words or result == "`{words}`"

  // No legend can make a line that passes for the program's end, a jump, a brace or a negation.
  claim result is not "stop" | "stop: off the edge" | "do nothing" | "break" | "continue"
  claim not result.starts_with("break ") and not result.starts_with("continue ")
  claim not result.starts_with("not ") and not result.starts_with("fail: ")
  claim not result.starts_with("}") and not result.ends_with("\{")

  if is_confusing(words) { "`{words}`" } else { words }
}

fn is_confusing(words: Str) -> Bool {
  names = names_in(words)
  (names.first() is some(first) and is_own_word(first))
    or names.any(name => name is "entry" | "choice")
    or words.bytes.any(byte => byte is '{' | '}')
    or words.starts_with("`")
    or has_stray_parenthesis(words)
    // The names cover this case too, but the claims on `shown` are proved from it.
    or is_own_word(words.cut(' ').0.trim_suffix(":"))
}

fn is_own_word(name: Str) -> Bool {
  stem = name.trim_end_chars(ascii_set("0123456789"))
  if stem == name { own_words.any(word => word == name) } else { stem is "loop" | "block" }
}

// The runs of letters, digits and `_` that a reader sees. Any space or punctuation ends a run.
fn names_in(words: Str) -> List<Text> {
  var seen = ""
  for symbol in words.chars {
    is_letter = unicode.is_letter(symbol)
    if not unicode.is_default_ignorable(symbol) {
      seen.push_char(if is_letter or symbol is '0'..='9' | '_' { symbol } else { ' ' })
    } else if is_letter {
      seen.push(' ')  // Hangul's fillers count as letters, and are drawn as blanks.
    }
  }

  seen.words().map(name => "{name}")
}

// Such a one would pair up with one of those that `negated` adds.
fn has_stray_parenthesis(words: Str) -> Bool {
  var depth = 0
  for byte in words.bytes {
    if byte == '(' { depth += 1 }
    if byte == ')' { depth -= 1 }
    if depth < 0 { return true }
  }

  depth > 0
}

// Anything but a single name gets parentheses, or the `not` would seem to cover only its beginning.
pub fn negated(condition: Str) -> Text {
  claim result == "not {condition}" or result == "not ({condition})"

  is_name = condition.bytes.all(byte => byte.is_letter() or byte.is_digit() or byte == '_')
  if is_name { "not {condition}" } else { "not ({condition})" }
}
