import random
import ./generators {
  all_moves, confusing_phrases, random_drawing, random_grid, random_legend,
  random_meaning_but_choose, random_rows,
}
import ./model { Model, Pointer }
import ./reader { Reader }
import ./samples { pick, program_of }

pub fn translation_of(drawing: Str, legend_text: Str = model.legend_text) -> Translation {
  translate(program_of(drawing, legend_text))
}

// Compares all that's printed for a drawing with what the model says.
fn check(drawing: Str, legend_text: Str = model.legend_text) {
  expected = model.of(drawing, legend_text)
  actual = translation_of(drawing, legend_text)
  printed = reader.read(actual.listing)

  check_steps(expected, printed)
  check_paths(expected, printed)
  check_map(expected, actual.map)
  expect actual.reaches_undefined == not expected_symbol_warnings(expected).is_empty()
  expect actual.warnings == expected_symbol_warnings(expected) + expected_remark_warnings(expected)
}

// Each reachable step that does something is listed once, and nothing else is.
fn check_steps(expected: Model, printed: Reader) {
  expect printed.all_steps().sorted()
    == expected.reachable().filter_map(at => expected.listed_as(at)).sorted()
}

// Runs the grid and the listing side by side, every way at each test and choice.
fn check_paths(expected: Model, printed: Reader) {
  var pending: List<(Pointer, Int)> = [(expected.first(), printed.first())]
  var seen = Set<(Pointer, Int)>()
  while pending.pop() is some((at, row)) {
    if not seen.add((at, row)) { continue }
    if expected.listed_as(at) is some(step) {
      expect printed.step_at(row) == step
      is_choice = expected.definition(at) is ["choose", ..]
      expect printed.is_choice(row) == is_choice
      expect printed.is_test(row) == (expected.next(at).size == 2 and not is_choice)
      expect printed.is_end(row) == expected.next(at).is_empty()
      for outcome, next in expected.next(at) {
        next_row = if is_choice {
          printed.next_if_picked(row, expected.moves(at)[outcome])
        } else {
          printed.next(row, outcome == 0)
        }

        pending.push((next, next_row))
      }
    } else if idle_circle(expected, at) is some(circle) {
      expect circle.any(idle => printed.step_at(row) == "{idle.margin()} do nothing")
      expect printed.is_idle(row) and printed.next(row, true) == row
    } else {
      pending.push((expected.next(at)[0], row))
    }
  }
}

// The circle of moves that the pointer ends up in, if it never does anything again.
fn idle_circle(expected: Model, from: Pointer) -> List<Pointer>? {
  var path = List<Pointer>(), at = from
  while expected.listed_as(at) is none {
    if path.find(at) is some(first) { return path[first..] }
    path.push(at)
    at = expected.next(at)[0]
  }

  none
}

fn check_map(expected: Model, map: Str) {
  marks = expected.marks()
  lines = map.lines()
  margin = "{marks.size} ".size
  expect lines[0].starts_with("Map: {marks.sum(row => row.count(mark => mark == 'X'))} unused")
  expect lines[2..].map(
    line => line.pad_end(200).char_list()[margin..margin + marks[0].size].map(c => c)
  ) == marks
}

fn expected_symbol_warnings(expected: Model) -> List<Text> {
  undefined = expected.reachable().keys().filter(at => expected.definition(at).is_empty())
  cells = Set.of(undefined.map(at => (at.y, at.x))).keys().sorted()
  cells.map(((y, x)) => {
    symbol = expected.rows[y][x]
    met = undefined.filter(at => at.y == y and at.x == x).map(at => at.heading())
    headings = model.directions.filter(heading => met.has(heading)).join(" or ")
    ending: Text = if expected.has_lines_for(symbol) { " heading {headings}" } else { "" }
    "{y + 1}:{x + 1}: the legend doesn't define {model.name_of(symbol)}{ending}"
  })
}

fn expected_remark_warnings(expected: Model) -> List<Text> {
  expected.prose_landed_on().map(((y, x)) => "{y + 1}:{x + 1}: a path runs into a remark")
}

test "the pointer begins as if it had arrived on the start symbol" {
  legend_text = "S start west\nS heading west do ring\n@ stop"
  expect translation_of("@SS", legend_text).listing == "1:2 ←  ring\n1:1 ←  stop\n"
}

fn listing_to_the_edge(drawing: Str) -> List<Text> {
  translation_of(drawing, "{model.legend_text}\nedges stop").listing.lines().map(line => "{line}")
}

test listing_to_the_edge {
  "^"        => ["0:1 ↑  stop: off the edge"]
  "<"        => ["1:0 ←  stop: off the edge"]
  "v\n\n"    => ["3:1 ↓  stop: off the edge"]
  "#"        => ["1:2 →  stop: off the edge"]
  "#a"       => ["1:3 →  stop: off the edge"]
  "'"        => ["1:1 →  push '", "1:2 →  stop: off the edge"]
  "'a\n@@@@" => ["1:1 →  push 'a  ", "1:5 →  stop: off the edge"]
}

test "a place outside the grid is listed once, whether a text, a skip or a move leads there" {
  expect listing_to_the_edge("?'?a") == [
    "1:1 →  if not (is zero) \{",
    "1:2 →    push '?a",
    "1:3 →  } else if not (is zero) \{",
    "1:4 →    act",
    "       }",
    "1:5 →  stop: off the edge",
  ]
}

test "a test can make any two moves, from any direction" {
  legend_text = "{model.legend_text}\n* test {each(all_moves)} {each(all_moves)} lucky"

  // Each of the first rows sends the pointer into the * from another side.
  for first_row in ["v      ", "   v   ", "      v", "   ^   "] {
    check("{first_row}\n   a\n   a\n>aa*aa<\n   a\n   a", legend_text)
  }
}

test "a legend's words are never taken for the listing's own" {
  phrase = each(confusing_phrases)
  legend_text = "a do {phrase}\n' quote {phrase}\n? test skip ahead {phrase}\nB go back\n@ stop"
  check(each("a@", "?a@", "?@a", "??a'x'a", "?aa?B"), legend_text)
  check("%?a%a@", "{legend_text}\n% choose ahead,skip,back {phrase}")
}

test "every grid of two by two is translated as the model says" {
  set_time_limit(120s)
  legend_text = model.legend_text + each("", "\nedges stop")
  symbols = " <v/#_T\"@aé".char_list()
  for a in symbols {
    for b in symbols {
      for c in symbols {
        for d in symbols { check("{a}{b}\n{c}{d}", legend_text) }
      }
    }
  }
}

test "a random grid is translated as the model says" (seed: u32) {
  for more in 0..5 { check(random_drawing(seed *% 5 +% u32(more))) }
}

test "a random grid whose edges stop is translated as the model says" (seed: u32) {
  for more in 0..5 {
    check(random_drawing(seed *% 5 +% u32(more)), "{model.legend_text}\nedges stop")
  }
}

// These are too wide to be shown beside their maps, and their paths run past the ends of short
// rows.
test "a wide grid with short rows is translated as the model says" (seed: u32) {
  var rng = random.new(seed)
  var lengths: List<Int> = [rng.between(35, 45)]
  for _ in 1..rng.between(2, 8) { lengths.push(rng.below(12)) }

  drawing = random_rows(edit rng, "><^v/#_|?Ta\"     ".char_list(), lengths)
  check(drawing)
  check(drawing, "{model.legend_text}\nedges stop")
  check(samples.with_any_blanks(edit rng, drawing))
  check(drawing, "{model.legend_text}\nremarks a")
}

// The symbols mean something new each time, and now and then one of them is left undefined.
test "a random grid with a random legend is translated as the model says" (seed: u32) {
  var rng = random.new(seed)
  symbols = "ab>/\"é→(\{}".char_list()
  for _ in 0..5 {
    var legend_text = ""
    for symbol in symbols {
      if rng.chance(0.97) {
        legend_text.add("{symbol} {random_meaning_but_choose(edit rng)}\n")
      }
    }

    check(random_grid(edit rng, symbols + [' ', ' ']), legend_text)
  }
}

test "a grid whose legend has every form of line is translated as the model says" (seed: u32) {
  var rng = random.new(seed)
  symbols = "ab>/\"é→(\{}".char_list()
  for _ in 0..5 {
    legend_text = random_legend(edit rng, symbols)
    drawing = random_grid(edit rng, symbols + [' ', ' '])
    check(drawing, legend_text)
    check(samples.with_any_blanks(edit rng, drawing), legend_text)
  }
}

// Texts run every way through these. The symbol for remarks may be undefined, or may act, turn,
// skip, quote or start.
test "a grid that's full of texts and remarks is translated as the model says" (seed: u32) {
  var rng = random.new(seed)
  for _ in 0..5 {
    lines: List<Text> = [
      model.legend_text,
      "S start {pick(edit rng, model.directions)}",
      "remarks {pick(edit rng, [";", "a", "a", "T", "#", "'", "S"])}",
      pick(edit rng, ["edges stop", "edges wrap"]),
    ]
    check(random_grid(edit rng, "\"\"'';;aaaTTT/\\#S    \u{a0}".char_list()), lines.join("\n"))
  }
}

// The lines of the text, with an ordinary space for each blank, and none at their ends.
fn plain_lines(text: Str) -> List<Text> {
  plain =
    Text.from_chars(text.char_list().map(c => if model.blanks.has(c) { Char(' ') } else { c }))
  plain.lines().map(line => "{line.trim_end()}")
}

test "swapping a grid's blanks changes nothing but how they're printed" (seed: u32) {
  var rng = random.new(seed)
  drawing = random_drawing(seed)
  swapped = samples.with_any_blanks(edit rng, drawing)
  (before, after) = (translation_of(drawing), translation_of(swapped))
  expect plain_lines(after.listing) == before.listing.lines().map(line => "{line}")
  expect plain_lines(after.map) == before.map.lines().map(line => "{line}")
  expect after.warnings == before.warnings
  check(swapped)
}

test "a line for remarks only blanks some of the map's Xs, and adds its own warnings" (seed: u32) {
  var rng = random.new(seed)
  symbols = "ab>/\"é→(\{}".char_list()
  var lines = random_legend(edit rng, symbols).lines().map(line => "{line}")
  lines.retain(line => not line.starts_with("remarks"))
  drawing = random_grid(edit rng, symbols + [';', ' ', ' '])
  before = translation_of(drawing, lines.join("\n"))
  lines.insert(rng.between(0, lines.size), "remarks {pick(edit rng, [";", "a", "/", "\"", "é"])}")
  after = translation_of(drawing, lines.join("\n"))
  added = expected_remark_warnings(model.of(drawing, lines.join("\n")))
  expect after.listing == before.listing and after.warnings == before.warnings + added
  expect after.reaches_undefined == before.reaches_undefined

  // No symbol of the drawing is an X, so all but the one in the first line are marks.
  expect after.map.starts_with("Map: {after.map.count("X") - 1} unused")
  expect plain_lines(after.map.replace("X", " "))[1..]
    == plain_lines(before.map.replace("X", " "))[1..]
}
