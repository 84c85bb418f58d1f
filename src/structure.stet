// Gathers a flow graph into blocks, loops and choices. The result is a flat list of lines, built
// from the last node to the first, so no depth of nesting can overflow the stack.
import ./flow { Node }
import ./outline { Outline }

// A loop is known by the node at its top, and a block by the node that comes after it.
pub type Label = of_loop(Size) | of_block(Size)

pub data Condition { node: Size, is_negated: Bool }

// A break or a continue with no label is for the innermost loop.
pub type Line =
  | statement(node: Size)
  | open_if(Condition)
  | open_else
  | open_loop(Label?)
  | open_block(Label)
  | close
  | break_from(Label?)
  | continue_at(Label?)

// Each loop of `nodes` must have one entry.
pub fn arrange(nodes: [Node]) -> List<Line> {
  plan = outline.plan(nodes)
  var builder = Builder { finished: List.filled(nodes.size, Code {}) }
  for node in reverse plan.order { builder.finished[node] = builder.code_of(nodes, plan, node) }
  builder.take_code(flow.start).lines.into_list()
}

// `falls_through` is whether control can run off the end of the lines.
data Code { lines: Deque<Line> = Deque(), falls_through: Bool = true }

fn single(line: Line, falls_through: Bool) -> Code {
  Code { lines: Deque.of([line]), falls_through }
}

// Moves the shorter code's lines, so that deep nesting doesn't take quadratic time.
fn Code.then(take self, take rest: Code) -> Code {
  if rest.lines.is_empty() { return self }
  if @lines.size < rest.lines.size {
    for line in reverse (take @lines).into_list() { rest.lines.push_front(line) }
    return rest
  }

  for line in rest.lines { @lines.push_back(line) }
  @falls_through = rest.falls_through
  self
}

fn Code.enclosed(take self, opening: Line, falls_through: Bool = true) -> Code {
  @lines.push_front(opening)
  @lines.push_back(:close)
  @falls_through = falls_through
  self
}

// `finished` has the code of each node that hasn't yet become part of another's. `named` has the
// labels that a jump uses, and `broken` the tops of the loops that a break leaves.
type Builder { finished: List<Code>, named: Set<Label> = Set(), broken: Set<Size> = Set() }

fn Builder.take_code(edit self, node: Size) -> Code { replace(edit @finished[node], Code {}) }

// The code of a node, and of all the nodes that are written in it or after it.
fn Builder.code_of(edit self, nodes: [Node], plan: Outline, node: Size) -> Code {
  place = plan.places[node]
  own = match nodes[node].next {
    [] => single(:statement(node), falls_through: false)
    [first] if node == flow.start => @edge(plan, node, first)
    [next] => single(:statement(node), falls_through: true).then(@edge(plan, node, next))
    [if_true, if_false] => choice(node, @edge(plan, node, if_true), @edge(plan, node, if_false))
    else => panic("a test has two outcomes")
  }

  var code = @followed_by(own, place.joins)
  if place.is_top {
    label: Label? = if @named.has(:of_loop(node)) { :of_loop(node) } else { none }
    code = code.enclosed(:open_loop(label), falls_through: @broken.has(node))
  }

  @followed_by(code, place.after_loop)
}

// Puts the code of each of `later` after `code`, with a block around what comes before it if a jump
// needs one.
fn Builder.followed_by(edit self, take code: Code, later: [Size]) -> Code {
  for node in later {
    if @named.has(:of_block(node)) { code = code.enclosed(:open_block(:of_block(node))) }
    code = code.then(@take_code(node))
  }

  code
}

// The plainest code that gets from `source` to `target`.
fn Builder.edge(edit self, plan: Outline, source: Size, target: Size) -> Code {
  if plan.is_inline(source, target) { return @take_code(target) }
  if plan.places[source].falls_to == target { return Code {} }
  single(@jump(plan, source, target), falls_through: false)
}

fn Builder.jump(edit self, plan: Outline, source: Size, target: Size) -> Line {
  if plan.places[source].within is some(top) {
    if target == top { return :continue_at(none) }
    if plan.places[top].breaks_to == target {
      @broken.add(top)
      return :break_from(none)
    }
  }

  if plan.is_backward(source, target) { return :continue_at(@name(:of_loop(target))) }
  :first_after(top) = plan.places[target].position else return :break_from(@name(:of_block(target)))
  @broken.add(top)
  :break_from(@name(:of_loop(top)))
}

fn Builder.name(edit self, label: Label) -> Label {
  @named.add(label)
  label
}

fn choice(node: Size, take if_true: Code, take if_false: Code) -> Code {
  is_negated = if_true.lines.is_empty() and not if_false.lines.is_empty()
  if is_negated { swap(edit if_true, edit if_false) }

  opening: Line = :open_if(Condition { node, is_negated })
  if if_false.lines.is_empty() { return if_true.enclosed(opening) }

  falls_through = if_true.falls_through or if_false.falls_through
  if_true.lines.push_back(:open_else)
  if_true.then(if_false).enclosed(opening, falls_through)
}
