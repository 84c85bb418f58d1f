// Keeps a legend's words apart from the listing's own, so that `do break` isn't read as a jump.

// Whatever the listing itself says begins with one of these, or has a brace.
const own_words: List<Text> = [
  "if", "else", "while", "loop", "break", "continue", "not", "stop", "fail:", "do",
]

// The words as they are, or in backticks if they could be taken for the listing's own.
pub fn shown(words: Str) -> Text {
  claim result == words or result == "`{words}`"

  // No legend can make a line that passes for the program's end, a jump, a brace or a negation.
  claim result is not "stop" | "do nothing" | "break" | "continue"
  claim not result.starts_with("break ") and not result.starts_with("continue ")
  claim not result.starts_with("not ") and not result.starts_with("fail: ")
  claim not result.starts_with("}") and not result.ends_with("\{")

  if is_confusing(words) { "`{words}`" } else { words }
}

fn is_confusing(words: Str) -> Bool {
  own_words.any(word => word == words.cut(' ').0)
    or words.words().any(word => word == "entry")
    or words.bytes.any(byte => byte is '{' | '}')
    or words.starts_with("`")
}

// Anything but a single name gets parentheses, or the `not` would seem to cover only its beginning.
pub fn negated(condition: Str) -> Text {
  claim result == "not {condition}" or result == "not ({condition})"

  is_name = condition.bytes.all(byte => byte.is_letter() or byte.is_digit() or byte == '_')
  if is_name { "not {condition}" } else { "not ({condition})" }
}
