// Matches up a listing's braces, and finds the loop or the block that each jump is for.
import ./structure { Label, Line }

// The lines whose braces are still open when line `at` begins, from the outermost.
pub spec fn open_at(lines: [Line], at: Int) -> [Int] {
  claim every opening in result { 0 <= opening < min(at, lines.size) }

  line = lines.get(at - 1) else return []
  before = open_at(lines, at - 1)
  kept = if line.closes() and before.size > 0 { before[..before.size - 1] } else { before }
  if line.opens() { kept + [at - 1] } else { kept }
}

// The line that closes the brace that `opening` opens.
pub spec fn closer_of(lines: [Line], opening: Int) -> Int? {
  range_list(0, lines.size).find_where(at => is_closer(lines, at, opening))
}

spec fn is_closer(lines: [Line], at: Int, opening: Int) -> Bool {
  lines.get(at) is some(line) and line.closes() and open_at(lines, at).last() == opening
}

// The innermost line around `at` that has this label, or if there's no label, that's a loop.
pub spec fn target_of(lines: [Line], at: Int, label: Label?) -> Int? {
  open_at(lines, at).filter(opening => is_target(lines, opening, label)).last()
}

spec fn is_target(lines: [Line], at: Int, label: Label?) -> Bool {
  lines.get(at) is some(line) and if label is none { line.is_loop() } else { line.label() == label }
}

// Each brace has its match, each `else` follows an `if`, and each jump is inside its target.
pub spec fn is_nested(lines: [Line]) -> Bool {
  open_at(lines, lines.size).is_empty()
    and is_nested_before(lines, lines.size)
    and every at, line in lines {
      if line.its_jump() is some(jump) { target_of(lines, at, jump.label()) is not none }
    }
}

spec fn is_nested_before(lines: [Line], end: Int) -> Bool {
  every at, line in lines {
    if at < end and line.closes() {
      open_at(lines, at).last() is some(opening)
        and (line is :close or lines[opening] is :open_if(_) | :open_else_if(_))
    }
  }
}

// `openers` has the line that each line closes or jumps out of, and `closers` the line that closes
// each one.
pub data Braces { openers: List<Size?>, closers: List<Size?> }

pub spec fn are_braces_of(lines: [Line], braces: Braces) -> Bool {
  braces.openers.size == lines.size
    and braces.closers.size == lines.size
    and (every at, closer in braces.closers { closer == closer_of(lines, at) })
    and every at, opener in braces.openers { is_opener(lines, at, opener) }
}

spec fn is_opener(lines: [Line], at: Int, opener: Size?) -> Bool {
  line = lines.get(at) else return false
  if line.its_jump() is some(jump) {
    return opener is not none and opener == target_of(lines, at, jump.label())
  }

  if line.closes() { opener == open_at(lines, at).last() }
}

// It's none if the lines don't nest, or a jump isn't inside its target.
pub fn pair_up(lines: [Line]) -> Braces? {
  claim if result is some(braces) { is_nested(lines) and are_braces_of(lines, braces) }
  claim never panics

  var openers = List<Size?>(), closers = List<Size?>.filled(lines.size, none)
  var open = List<Size>(), open_loops = List<Size>(), open_labels = Map<Label, Size>()
  for at, line in lines {
    invariant open == open_at(lines, at) and is_nested_before(lines, at)
    invariant open_loops == open_at(lines, at).filter(opening => is_target(lines, opening, none))
    invariant every label, opening in open_labels { target_of(lines, at, label) == opening }
    invariant openers.size == at
      and every done, opener in openers { is_opener(lines, done, opener) }
    invariant closers.size == lines.size
    invariant every opening, closer in closers {
      if closer is some(end) {
        closer_of(lines, opening) == end
      } else {
        every done in 0..at { not is_closer(lines, done, opening) }
      }
    }

    var opener: Size? = none
    if line.its_jump() is some(jump) {
      opener = if jump.label() is some(label) {
        try open_labels.get(label)
      } else {
        try open_loops.last()
      }
    } else if line.closes() {
      opening = try open.pop()
      if line is not :close and lines[opening] is not :open_if(_) | :open_else_if(_) { return none }
      if lines[opening].is_loop() { open_loops.pop() }
      if lines[opening].label() is some(label) { open_labels.swap_remove(label) }
      if closers[opening] is none {
        proof is_first_closer(lines, at, opening)
        closers[opening] = at
      }

      opener = opening
    }

    openers.push(opener)
    if line.opens() { open.push(at) }
    if line.is_loop() { open_loops.push(at) }
    if line.label() is some(label) { open_labels[label] = at }
  }

  if not open.is_empty() { return none }
  Braces { openers, closers }
}

proof fn is_first_closer(lines: [Line], at: Int, opening: Int) {
  require is_closer(lines, at, opening), every done in 0..at { not is_closer(lines, done, opening) }
  claim closer_of(lines, opening) == at

  prove range_list(0, lines.size)[at] == at
}
