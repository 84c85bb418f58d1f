import random
import ./model
import ./translation { translation_of }

// A reader can only rely on the characters of a warning that are plain to see.
fn symbol_read_from(warning: Str) -> Char? {
  visible = Text.from_chars(warning.char_list().filter(c => c is '!'..='~'))
  name = try visible.cut_text("define").1
  if name.char_list() is [symbol] { return symbol }
  digits = try name.strip_prefix("(U+")?.strip_suffix(")")
  Char.of(try u32.of(try digits.parse_digits(16)))
}

fn check_warning_of(code: Int) {
  symbol = Char.of(u32(code)) else return
  if model.is_refused(symbol) or model.blanks.has(symbol) { return }
  warnings = translation_of(" {symbol}", "").warnings
  expect warnings.map(warning => symbol_read_from(warning)) == [some(symbol)]
  expect warnings == ["1:2: the legend doesn't define {model.name_of(symbol)}"]
}

test "a warning tells which character it means" (seed: u32) {
  var rng = random.new(seed)
  for limit in [0x80, 0x100, 0x1000, 0x10000, 0x110000] { check_warning_of(rng.below(limit)) }
}

test "a warning names a character at either end of ASCII, or of a number of digits" {
  check_warning_of(each(0x21, 0x7e, 0xa1, 0xff, 0x100, 0xfff, 0x1000, 0xffff, 0x10000, 0x10ffff))
}

test "a warning ends with each heading in which its cell is reached and undefined" {
  // The pointer comes to the é heading west, east and south, but never north.
  warnings_with = ["é heading north stop", "é heading east stop", ""].map(line => {
    legend_text = "T test south east hot\nv go south\n> go east\n< go west\n{line}"
    translation_of("TTv\n>é<", legend_text).warnings.join("\n")
  })

  expect warnings_with == [
    "2:2: the legend doesn't define é (U+00E9) heading east or south or west",
    "2:2: the legend doesn't define é (U+00E9) heading south or west",
    "2:2: the legend doesn't define é (U+00E9)",
  ]
}

fn cells_warned_of(drawing: Str) -> List<Text> {
  legend_text = "{model.legend_text}\n; go ahead\nremarks ;\nedges stop"
  translation_of(drawing, legend_text).warnings.map(warning => "{warning.cut_text(": ").0}")
}

test cells_warned_of {
  "; \u{a0}"          => []
  "v\n\\ v\n  #\n; a" => []
  ";;"                => ["1:2"]
  "'a;a'"             => []
  ";'a'"              => ["1:2"]
  " v\n '\n;a\n '"    => ["3:2"]
  "   v\n;aa<"        => ["2:2"]
  "v;a\n>;^"          => ["1:3", "2:3"]
  "v\n\\;av\n ;x/"    => ["3:3", "2:3", "3:3"]
}
