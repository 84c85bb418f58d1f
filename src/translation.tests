import random
import ./legend
import ./model { Model, Pointer }
import ./reader { Reader }
import ./grid

// Compares all that's printed for a drawing with what the model says.
fn check(drawing: Str) {
  expected = model.of(drawing)
  actual = translate(Program { grid: grid.parse(drawing), legend: legend.parse(model.legend_text) })
  (listing_text, some(map)) = actual.text.cut_text("\n\n") else panic("there's no map")
  printed = reader.read(listing_text)

  check_steps(expected, printed)
  check_paths(expected, printed)
  check_map(expected, map)
  expect actual.warnings.size == undefined_count(expected)
}

// Each reachable step that does something is listed once, and nothing else is.
fn check_steps(expected: Model, printed: Reader) {
  listed = printed.all_steps()
  expect Set.of(listed).size == listed.size
  expect listed.filter(step => not step.ends_with("do nothing")).sorted()
    == expected.reachable().filter_map(at => expected.listed_as(at)).sorted()
}

// Runs the grid and the listing side by side, both ways at each test.
fn check_paths(expected: Model, printed: Reader) {
  var pending: List<(Pointer, Int)> = [(Pointer {}, printed.first())], seen = Set<(Pointer, Int)>()
  while pending.pop() is some((at, row)) {
    if not seen.add((at, row)) { continue }
    if expected.listed_as(at) is some(step) {
      expect printed.step_at(row) == step
      expect printed.is_test(row) == (expected.next(at).size == 2)
      for outcome, next in expected.next(at) {
        pending.push((next, printed.next(row, outcome == 0)))
      }
    } else if idle_circle(expected, at) is some(circle) {
      expect circle.any(idle => printed.step_at(row) == "{idle.margin()} do nothing")
      expect printed.next(row, true) == row
    } else {
      pending.push((expected.next(at)[0], row))
    }
  }
}

// The circle of moves that the pointer ends up in, if it never does anything again.
fn idle_circle(expected: Model, from: Pointer) -> List<Pointer>? {
  var path = List<Pointer>(), at = from
  while expected.listed_as(at) is none {
    if path.find(at) is some(first) { return path[first..] }
    path.push(at)
    at = expected.next(at)[0]
  }

  none
}

fn check_map(expected: Model, map: Str) {
  marks = expected.marks()
  lines = map.lines()
  margin = "{marks.size} ".size
  expect lines[0].starts_with("Map: {marks.sum(row => row.count(mark => mark == 'X'))} unused")
  expect lines[2..].map(
    line => line.pad_end(200).char_list()[margin..margin + marks[0].size].map(c => c)
  ) == marks
}

fn undefined_count(expected: Model) -> Int {
  undefined =
    expected.reachable().keys().filter(at => at.quote is none and expected.symbol(at) == 'é')
  Set.of(undefined.map(at => (at.x, at.y))).size
}

// Most drawings have few symbols that end a path, or they would be over too soon.
fn random_drawing(seed: u32) -> Text {
  var rng = random.new(seed), drawing = ""
  extras = ["", "@é", "\"'#", "        ", "TTTTTT????", "aaaaaaaa"].filter(_ => rng.chance(0.5))
  symbols = ("><^vLRB/\\I-#_|?Taa  " + extras.join("")).char_list()
  width = rng.between(1, 14)
  for row in 0..rng.between(1, 12) {
    length = if row > 0 and rng.chance(0.1) { rng.below(width) } else { width }
    for _ in 0..length { drawing.push_char(symbols[rng.below(symbols.size)]) }
    drawing.add("\n")
  }

  drawing
}

test "a random grid is translated as the model says" (seed: u32) {
  for more in 0..5 { check(random_drawing(seed *% 5 +% u32(more))) }
}

test "every grid of two by two is translated as the model says" {
  set_time_limit(120s)
  symbols = " <v/#_T\"@aé".char_list()
  for a in symbols {
    for b in symbols {
      for c in symbols {
        for d in symbols { check("{a}{b}\n{c}{d}") }
      }
    }
  }
}
