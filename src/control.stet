// For claims: what a listing means, as README.md tells a person to read it.
//
// Control is at a point, which is the start or the middle of a line. The middle of a line that
// begins with `}` is just past that brace, and the middle of `if … { break }` is at the jump.
import ./braces { closer_of, open_at, target_of }
import ./flow { Node }
import ./structure { Jump, Line }

pub spec fn start_of(line: Int) -> Int { 2 * line }

pub spec fn middle_of(line: Int) -> Int { 2 * line + 1 }

// The lines do what the graph does: they begin with the same node, and after each node, with either
// outcome, control comes to the node that its edge leads to.
pub spec fn follows_graph(lines: [Line], nodes: [Node]) -> Bool {
  braces.is_nested(lines)
    and nodes.get(flow.start)?.next is some([first])
    and comes_to(lines, start_of(0), first)
    and (every point in 0..start_of(lines.size) { follows_node(lines, nodes, point) })
    and has_each_node_once(lines, nodes)
}

pub spec fn follows_node(lines: [Line], nodes: [Node], point: Int) -> Bool {
  index = node_at(lines, point) else return true
  node = nodes.get(index) else return false
  index != flow.start
    and (lines.get(point / 2) is some(:statement(_))) == (node.next.size < 2)
    and every outcome, next in node.next {
      after(lines, point, outcome == 0) is some(sequel) and comes_to(lines, sequel, next)
    }
}

spec fn has_each_node_once(lines: [Line], nodes: [Node]) -> Bool {
  points = start_of(lines.size)
  (every node in 1..nodes.size {
    any point in 0..points { node_at(lines, point) == node }
  })
    and every later in 0..points {
      every earlier in 0..later {
        node_at(lines, later) is none or node_at(lines, earlier) != node_at(lines, later)
      }
    }
}

// The node that's done or tested at this point.
pub spec fn node_at(lines: [Line], point: Int) -> Size? {
  if point < 0 { return none }
  is_start = point % 2 == 0
  match try lines.get(point / 2) {
    :statement(node) if is_start => node
    :jump_if(test, _) | :open_if(test) | :open_while(_, test) if is_start => test.node
    :open_else_if(test) if not is_start => test.node
    else => none
  }
}

// Where control goes from a point. If there's a test there, `holds` is how it comes out.
pub spec fn after(lines: [Line], point: Int, holds: Bool) -> Int? {
  (at, is_start) = (point / 2, point % 2 == 0)
  match try lines.get(at) {
    :statement(_) | :open_loop(_) | :open_block(_) => start_of(at + 1)
    :jump(jump) => after_jump(lines, at, jump)
    :jump_if(_, jump) if not is_start => after_jump(lines, at, jump)
    :jump_if(test, _) => if holds != test.is_negated { middle_of(at) } else { start_of(at + 1) }

    // The branch above has run to its end, so this one is passed over.
    :open_else | :open_else_if(_) if is_start => start_of(try closer_of(lines, at))
    :open_else => start_of(at + 1)
    :open_if(test) | :open_else_if(test) | :open_while(_, test) => if holds != test.is_negated {
      start_of(at + 1)
    } else {
      middle_of(try closer_of(lines, at))
    }
    :close => {
      opening = try open_at(lines, at).last()
      start_of(if is_start and lines[opening].is_loop() { opening } else { at + 1 })
    }
  }
}

spec fn after_jump(lines: [Line], at: Int, jump: Jump) -> Int? {
  target = try target_of(lines, at, jump.label())
  if jump is :break_from(_) { return middle_of(try closer_of(lines, target)) }
  if lines.get(target)?.is_loop() == true { start_of(target) } else { none }
}

pub spec data Moves { count: Int }

// This is the first node that control comes to from the point, and it does come to one.
pub spec fn comes_to(lines: [Line], point: Int, node: Size) -> Bool {
  opaque

  any moves: Moves {
    moves.count >= 0 and first_node(lines, point, moves.count) == node
  }
}

spec fn first_node(lines: [Line], point: Int, moves: Int) -> Size? {
  decreases moves

  if node_at(lines, point) is some(node) { return node }
  if moves <= 0 { return none }
  first_node(lines, try after(lines, point, true), moves - 1)
}

proof fn within(lines: [Line], point: Int, node: Size, moves: Moves) {
  require moves.count >= 0, first_node(lines, point, moves.count) == node
  claim comes_to(lines, point, node)
}

pub proof fn comes_at_once(lines: [Line], point: Int, node: Size) {
  require node_at(lines, point) == node
  claim comes_to(lines, point, node)
}

pub proof fn comes_by_way_of(lines: [Line], point: Int, via: Int, node: Size) {
  require node_at(lines, point) is none,
    after(lines, point, true) == via,
    comes_to(lines, via, node)
  claim comes_to(lines, point, node)

  prove every moves: Moves {
    if moves.count >= 0 and first_node(lines, via, moves.count) == node {
      comes_to(lines, point, node)
    }
  } by {
    within(lines, point, node, Moves { count: moves.count + 1 })
  }
}
