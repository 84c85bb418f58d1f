// Checks that structured lines do what their graph does, in linear time. Arranging the lines rests
// on dominators and cycles, which aren't proved, so its answer is checked and the check is proved.
import ./braces { Braces }
import ./control
import ./flow { Node }
import ./structure { Line }

pub fn is_right(lines: [Line], nodes: [Node]) -> Bool {
  proved require flow.is_graph(nodes)
  claim if result { control.follows_graph(lines, nodes) }
  claim never panics

  pairs = braces.pair_up(lines) else return false
  upcoming = upcoming_nodes(lines, pairs)
  if upcoming.first() is not some(some(first)) or first != nodes[flow.start].next[0] {
    return false
  }

  var points = List<Size?>.filled(nodes.size, none)
  for point in 0..2 * lines.size {
    invariant every done in 0..point { control.follows_node(lines, nodes, done) }
    invariant every done in 0..point {
      if control.node_at(lines, done) is some(node) {
        points.get(node) is some(found) and found == done
      }
    }

    invariant every node, found in points {
      if found is some(done) { done < point and control.node_at(lines, done) == node }
    }

    index = node_at(lines, point) else continue
    if index == flow.start or points.get(index) is not some(none) { return false }
    points[index] = point

    node = nodes[index]
    if (lines[point / 2] is :statement(_)) != (node.next.size < 2) { return false }
    for outcome, next in node.next {
      invariant every done in 0..outcome {
        control.after(lines, point, done == 0) is some(sequel)
          and control.comes_to(lines, sequel, node.next[done])
      }

      sequel = after(lines, pairs, point, outcome == 0) else return false
      if upcoming.get(sequel) is not some(some(found)) or found != next { return false }
    }
  }

  points[1..].all(point => point is not none)
}

// The first node that control comes to from each point, where that's found.
fn upcoming_nodes(lines: [Line], pairs: Braces) -> List<Size?> {
  proved require braces.are_braces_of(lines, pairs)
  claim are_upcoming(lines, result)

  var upcoming = List<Size?>.filled(2 * lines.size, none)

  // The first pass settles the top of each loop, and the second the ways back to it.
  for _ in 0..2 {
    invariant upcoming.size == 2 * lines.size and are_upcoming(lines, upcoming)

    for point in reverse 0..2 * lines.size {
      if node_at(lines, point) is some(node) {
        proof control.comes_at_once(lines, point, node)
        upcoming[point] = node
      } else if after(lines, pairs, point, true) is some(via)
          and upcoming.get(via) is some(some(node)) {
        proof control.comes_by_way_of(lines, point, via, node)
        upcoming[point] = node
      }
    }
  }

  upcoming
}

spec fn are_upcoming(lines: [Line], upcoming: [Size?]) -> Bool {
  every point, found in upcoming {
    if found is some(node) { control.comes_to(lines, point, node) }
  }
}

fn node_at(lines: [Line], point: Size) -> Size? {
  require point < 2 * lines.size
  claim result == control.node_at(lines, point)

  line = lines[point / 2]
  if (point % 2 == 1) != (line is :open_else_if(_)) { return none }
  if line is :statement(node) { node } else { line.condition()?.node }
}

fn after(lines: [Line], pairs: Braces, point: Size, holds: Bool) -> Int? {
  require point < 2 * lines.size
  proved require braces.are_braces_of(lines, pairs)
  claim result == control.after(lines, point, holds)

  (at, is_start) = (point / 2, point % 2 == 0)
  line = lines[at]
  next_line = 2 * at + 2
  if line.its_jump() is some(jump) and (line is :jump(_) or not is_start) {
    target = try pairs.openers[at]
    if jump is :break_from(_) { return 2 * (try pairs.closers[target]) + 1 }
    return if lines[target].is_loop() { 2 * target } else { none }
  }

  if line is :close {
    opening = try pairs.openers[at]
    return if is_start and lines[opening].is_loop() { 2 * opening } else { next_line }
  }

  if line.closes() and is_start { return 2 * (try pairs.closers[at]) }
  test = line.condition() else return next_line
  is_taken = holds != test.is_negated
  if line is :jump_if(_, _) {
    return if is_taken { point + 1 } else { next_line }
  }

  if is_taken { next_line } else { 2 * (try pairs.closers[at]) + 1 }
}
