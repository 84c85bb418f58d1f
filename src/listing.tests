import random
import ./checking
import ./reader
import ./samples { flow_of, program_of }
import ./tracing

// The listing of a graph, on one line.
fn listed(successors: [List<Size>]) -> Text { write(flow_of(successors)).words().list().join(" ") }

test "steps have their coordinates, and nested lines are indented" {
  expect write(flow.of_trace(tracing.follow(program_of("&?1      .@")))).lines() == [
    " 1:1 →  read number",
    " 1:2 →  if not (pop = 0) \{",
    " 1:3 →    push 1",
    "        }",
    "1:10 →  print number",
    "1:11 →  stop",
  ]
}

test "a test is an if, with an else if both branches do something" {
  expect listed([[1], [2, 3], [4], [4], []]) == `if a { b } else { c } d`
  expect listed([[1], [2, 3], [3], []]) == `if a { b } c`
  expect listed([[1], [3, 2], [3], []]) == `if not a { b } c`
  expect listed([[1], [2, 2], []]) == `if a { } b`
}

test "a cycle is a loop, which a break leaves" {
  expect listed([[1], [2], [1]]) == `loop { a b }`
  expect listed([[1], [2], [1, 3], []]) == `loop { a if not b { break } } c`
}

test "a loop that begins with its test is a while" {
  expect listed([[1], [2, 3], [1], []]) == `while a { b } c`
  expect listed([[1], [3, 2], [1], []]) == `while not a { b } c`
  expect listed([[1], [1, 2], []]) == `while a { } b`
}

test "a branch that stops needs no else" {
  expect listed([[1], [2, 3], [], [4], []]) == `if a { b } c d`
  expect listed([[1], [3, 2], [], [4], []]) == `if not a { b } c d`
}

test "a chain of tests doesn't nest" {
  expect listed([[1], [2, 3], [6], [4, 5], [6], [6], []])
    == `if a { b } else if c { d } else { e } f`
  expect listed([[1], [3, 2], [6], [4, 5], [6], [6], []])
    == `if not a { b } else if c { d } else { e } f`
}

test "a jump out of two loops names the outer one" {
  expect listed([[1], [2], [3], [4, 5], [2, 1], []])
    == `loop1: loop { a loop { b if not c { break loop1 } if not d { break } } } e`
}

test "a jump past a join leaves a block" {
  expect listed([[1], [2, 3], [3, 4], [4], []])
    == `block1: { if a { if not b { break block1 } } c } d`
}

test "a loop with two entries picks one by a variable" {
  expect listed([[1], [2, 3], [3], [2]])
    == `if a { entry := 1 } else { entry := 2 } `
      + `loop { if entry = 1 { b entry := 2 } else { c entry := 1 } }`
}

// Follows the graph and its listing side by side, along every edge.
fn check_listing(nodes: [Node]) { check_text(write(nodes), nodes) }

fn check_text(text: Str, nodes: [Node]) {
  listing = reader.read(text)
  expect listing.all_steps().sorted() == nodes[1..].map(node => node.text).sorted()

  var pending: List<(Size, Int)> = [(nodes[0].next[0], listing.first())], seen = Set<Size>()
  while pending.pop() is some((node, row)) {
    expect listing.step_at(row) == nodes[node].text
    expect listing.is_test(row) == (nodes[node].next.size == 2)
    if not seen.add(node) { continue }
    for outcome, next in nodes[node].next { pending.push((next, listing.next(row, outcome == 0))) }
  }
}

test "a listing does what a random graph does" (seed: u32) {
  for more in 0..10 { check_listing(samples.random_flow(seed *% 10 +% u32(more))) }
}

// The lines after one slip: a line is lost or moved, a jump is added, or a line says something
// else.
fn damaged(edit rng: random.Rng, take lines: List<Line>) -> List<Line> {
  (at, other) = (rng.below(lines.size), rng.below(lines.size))
  label = lines[other].label()
  jump: Jump = if rng.chance(0.5) { :break_from(label) } else { :continue_at(label) }
  match rng.below(4) {
    0 => _ = lines.remove(at)
    1 => lines.insert(other, lines.remove(at))
    2 => lines.insert(at, :jump(jump))
    else => lines[at] = match lines[at] {
      :jump(_) => :jump(jump)
      :jump_if(test, _) => :jump_if(test, jump)
      :open_if(test) => :open_while(none, test)
      :open_while(_, test) | :open_else_if(test) => :open_if(test)
      :open_block(name) => :open_loop(name)
      :open_loop(some(name)) => :open_block(name)
      else => :jump(jump)
    }
  }

  lines
}

// The proofs take control.stet's word for what lines mean. This would show if it were too lenient.
test "damaged lines that pass the check still read as their graph" (seed: u32) {
  original = samples.random_flow(seed)
  nodes = entries.merge(original)
  lines = structure.arrange(nodes)
  var rng = random.new(seed)
  for _ in 0..100 {
    changed = damaged(edit rng, lines)
    if changed != lines and checking.is_right(changed, nodes) {
      check_text(print(changed, nodes), original)
    }
  }
}

// Checks each way to finish a graph whose nodes are numbered as they are first met, and returns how
// many there are. `met` counts the nodes so far, and `next` has the edges of the one in progress.
fn check_all(done: [List<Size>], next: [Size], met: Size, limit: Size) -> Int {
  if done.size == met {
    check_listing(flow_of(done))
    return 1
  }

  var count = check_all(done + [copy next], [], met, limit)
  if next.size == 2 { return count }
  for target in 1..=min(met, limit) {
    count += check_all(done, next + [target], max(met, target + 1), limit)
  }

  count
}

test "a listing does what its graph does, for every graph of up to five steps" {
  set_time_limit(120s)
  expect check_all([[1]], [], met: 2, limit: 5) > 100_000
}
