import random
import ./model
import ./samples

fn meaning(definition: Str) -> Meaning { parse("é {definition}").meaning_of('é', :east) }

test "each kind of meaning" {
  expect meaning("go north") == :go(:face(:north))
  expect meaning("go left") == :go(:left)
  expect meaning("go right") == :go(:right)
  expect meaning("go back") == :go(:back)
  expect meaning("mirror /") == :go(:bounce(:rising))
  expect meaning("mirror \\") == :go(:bounce(:falling))
  expect meaning("mirror |") == :go(:bounce(:upright))
  expect meaning("mirror -") == :go(:bounce(:flat))
  expect meaning("skip") == :go(:skip)
  expect meaning("test skip ahead x > 0") == :test(:skip, :ahead, "x > 0")
  expect meaning("choose skip,west,ahead a  die")
    == :choice(Choice { ways: [:skip, :west, :ahead], words: "a die" })
  expect meaning("quote say") == :quote("say")
  expect meaning("\tdo  ring the\tbell ") == :action("ring the bell")
  expect meaning("stop") == :stop
}

test "a blank does nothing, and other symbols have to be defined" {
  expect parse("").meaning_of(' ', :east) == :go(:ahead)
  expect parse("// a stop\r\n\r\n/ stop\r\n").meaning_of('a', :east) == :undefined
  expect parse("// a stop\r\n\r\n/ stop\r\n").meaning_of('/', :east) == :stop
}

fn meanings_of_a(lines: [Str]) -> List<Meaning> {
  found = parse(lines.join("\n"))
  Direction.all.map(heading => found.meaning_of('a', heading))
}

test "a heading's line overrides the plain one, whichever is written first" {
  lines: List<Str> = ["a heading east stop", "a skip", "a heading west do ring"]
  expected: List<Meaning> = [:go(:skip), :stop, :go(:skip), :action("ring")]
  expect meanings_of_a(lines) == expected and meanings_of_a(lines.reversed()) == expected
}

test "a symbol is undefined where none of its lines applies" {
  expect meanings_of_a(["a heading south stop"]) == [:undefined, :undefined, :stop, :undefined]
}

test "a start is a symbol's plain line, and crossing it does nothing" {
  expect meanings_of_a(["a start north", "a heading west stop"])
    == [:go(:ahead), :go(:ahead), :go(:ahead), :stop]
  expect parse("a start north\n{each("a stop", "a start north")}") fails BadLine {
    number: 2,
    mistake: :repeated,
  }
}

test "the edges wrap unless a line says that they stop, and there's one such line at most" {
  expect parse("@ stop").wraps() and parse("edges wrap").wraps()
  expect not parse("a skip\n edges  stop\n@ stop").wraps()
  expect parse("edges {each("stop", "wrap")}\n@ stop\nedges {each("stop", "wrap")}") fails BadLine {
    number: 3,
    mistake: :repeated_edges,
  }
}

test "a line anywhere names the symbol that begins a remark, which keeps its own meanings" {
  symbol = each(";/r※😀\u{200b}".char_list())
  lines: List<Text> = ["remarks {symbol}", "{symbol} do ring", "{symbol} heading west stop"]
  found = parse(each(lines, lines.reversed()).join("\n"))
  expect found.is_remark_symbol(symbol) and not found.is_remark_symbol('a')
  expect found.meaning_of(symbol, :east) == :action("ring")
  expect found.meaning_of(symbol, :west) == :stop
}

expect parse("remarks ;").meaning_of(';', :east) == :undefined
expect not parse("// remarks ;\n; do remarks ;").is_remark_symbol(';')
expect parse(default_text).remark_symbol is none

test "there's one line for remarks at most" {
  expect parse("remarks ;\n@ stop\nremarks {each(";", "%")}") fails BadLine {
    number: 3,
    mistake: :repeated_remarks,
  }
}

test "a symbol has one line for each heading" {
  expect parse(
    "a heading east stop\nb heading east stop\na stop\na heading east stop"
  ) fails BadLine { number: 4, mistake: :repeated_heading }
}

test "the space separators are blanks, and no other character is" {
  empty = parse("")
  expect samples.every_char().filter(symbol => empty.meaning_of(symbol, :east) != :undefined)
    == model.blanks
}

fn outcome_of(text: Str) -> (Legend?, BadLine?) {
  (parse(text) catch line { return (none, line) }, none)
}

test "any character that a grid can have can be given a meaning, and be in its words" {
  for symbol in samples.every_char() {
    if model.is_refused(symbol) or model.blanks.has(symbol) { continue }
    found = parse("// Only here would a byte-order mark be ignored.\n{symbol} do {symbol}")
    expect found.meaning_of(symbol, :east) == :action("{symbol}")
  }
}

// Good lines and bad ones, with spaces and other white space before, between and after their words.
fn random_line(edit rng: random.Rng) -> Text {
  lines = [
    "",
    "// a note",
    "a do ring the bell",
    "b test left right x > 0",
    "c quote say",
    "d mirror /",
    "@ stop",
    "go back",
    "do x",
    "ef skip",
    "g skip 2",
    "h do",
    "j choose left,skip a coin",
    "edges stop",
    "remarks ;",
    "i start north",
    "@ heading west go back",
  ]
  gaps = ["", " ", "  ", " \t ", " \r ", " \u{c} "]
  words = lines[rng.below(lines.size)].replace(" ", gaps[rng.between(1, 3)])
  "{gaps[rng.below(gaps.size)]}{words}{gaps[rng.below(gaps.size)]}\n"
}

test "a legend reads the same with any kind of blank for its spaces" (seed: u32) {
  var rng = random.new(seed), text = ""
  for _ in 0..rng.between(1, 4) { text.add(random_line(edit rng)) }
  expect outcome_of(samples.with_any_blanks(edit rng, text)) == outcome_of(text)
}

// A CR at either end of a line hides nothing, whichever blanks are beyond it.
expect parse("\u{a0}\r@ stop\r\u{3000}\n") == parse("@ stop")

test "a character that only looks like a blank is a symbol, or part of a word" {
  symbol = each("\u{180e}\u{200b}\u{2060}\u{2800}\u{3164}\u{feff}".char_list())
  expect parse("@ stop\n{symbol} do a{symbol}b").meaning_of(symbol, :east) == :action("a{symbol}b")
}

test "a mistake is reported with its line" {
  cases: List<(Str, Mistake)> = [
    ("a do \u{1b}[2J", :unprintable('\u{1b}')),
    ("ab stop", :long_symbol),
    ("@ skip", :repeated),
    ("a", :unknown_kind),
    ("a jump", :unknown_kind),
    ("a go", :unknown_move),
    ("a go up", :unknown_move),
    ("a test east", :unknown_move),
    ("a test east zero", :unknown_move),
    ("a mirror", :unknown_mirror),
    ("a mirror x", :unknown_mirror),
    ("a test east west", :missing_words),
    ("a quote", :missing_words),
    ("a do", :missing_words),
    ("a go east west", :extra_words),
    ("a skip 2", :extra_words),
    ("a stop now", :extra_words),
    ("@ start east", :repeated),
    ("a start", :unknown_direction),
    ("a start ahead", :unknown_direction),
    ("a start east now", :extra_words),
    ("a heading east start east", :misplaced),
    ("edges", :unknown_edges),
    ("edges bounce", :unknown_edges),
    ("edges stop now", :extra_words),
    ("Edges stop", :long_symbol),
    ("a edges stop", :unknown_kind),
    ("remarks", :no_remark_symbol),
    ("remarks \u{a0}", :no_remark_symbol),
    ("remarks ;;", :no_remark_symbol),
    ("remarks //", :no_remark_symbol),
    ("remarks e\u{301}", :no_remark_symbol),
    ("remarks \u{1b}", :unprintable('\u{1b}')),
    ("remarks ; %", :extra_words),
    ("remarks ; // mine", :extra_words),
    ("remarks;", :long_symbol),
    ("a remarks ;", :unknown_kind),
    ("a choose", :too_few_moves),
    ("a choose left toss", :too_few_moves),
    ("a choose left ,right toss", :too_few_moves),
    ("a choose left, right toss", :unknown_move),
    ("a choose left,,right toss", :unknown_move),
    ("a choose left,/ toss", :unknown_move),
    ("a choose left,right,left toss", :repeated_move),
    ("a choose left,right", :missing_words),
    ("a heading", :unknown_direction),
    ("a heading stop", :unknown_direction),
    ("a heading left stop", :unknown_direction),
    ("a heading east", :unknown_kind),
    ("a heading east stop now", :extra_words),
    ("a heading east heading east stop", :misplaced),
  ]

  for (line, mistake) in cases {
    expect parse("@ stop\n\n{line}\n") fails BadLine { number: 3, mistake }
  }
}

expect parse(default_text).meaning_of('_', :east) == :test(:face(:east), :face(:west), "pop = 0")

test "any text is either read or refused" (text: Text) {
  _ = parse(text) catch _ { return }
}

// All that Unicode counts as the end of a line.
const line_ends: List<Text> = [
  "\n",
  "\r\n",
  "\r",
  "\u{b}",
  "\u{c}",
  "\u{85}",
  "\u{2028}",
  "\u{2029}",
]

test "however a line ends, the next one is never lost" {
  first = each("", "// a note", "a do act", "a quote say", "a test left right lucky", "a skip")
  end = each(line_ends)
  found = parse("{first}{end}@ stop") catch _ {
    expect end is not "\n" | "\r\n"
    return
  }

  expect found == parse("{first}\n@ stop")
}
