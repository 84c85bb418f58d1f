// Gathers a flow graph into blocks, loops and `if`s. The result is a flat list of lines, built
// from the last node to the first, so no depth of nesting can overflow the stack.
import ./assumption
import ./checking
import ./control
import ./flow { Node }
import ./outline { Outline }

// A loop is known by the node at its top, and a block by the node that comes after it.
pub type Label = of_loop(Size) | of_block(Size)

pub data Condition { node: Size, is_negated: Bool }

// A jump with no label is for the innermost loop.
pub type Jump = break_from(Label?) | continue_at(Label?)

pub type Line =
  | statement(node: Size)
  | jump(Jump)
  | jump_if(Condition, Jump)
  | open_if(Condition)
  | open_else_if(Condition)
  | open_else
  | open_loop(Label?)
  | open_while(Label?, Condition)
  | open_block(Label)
  | close

pub fn Line.opens(self) -> Bool {
  self is not :statement(_) | :jump(_) | :jump_if(_, _) | :close
}

pub fn Line.closes(self) -> Bool { self is :open_else_if(_) | :open_else | :close }

pub fn Line.is_loop(self) -> Bool { self is :open_loop(_) | :open_while(_, _) }

pub fn Line.label(self) -> Label? {
  match self {
    :open_loop(label) | :open_while(label, _) => label
    :open_block(label) => label
    else => none
  }
}

pub fn Line.condition(self) -> Condition? {
  match self {
    :jump_if(test, _) | :open_if(test) | :open_else_if(test) | :open_while(_, test) => test
    else => none
  }
}

pub fn Line.its_jump(self) -> Jump? {
  if self is :jump(jump) | :jump_if(_, jump) { jump } else { none }
}

pub fn Jump.label(self) -> Label? {
  match self {
    :break_from(label) | :continue_at(label) => label
  }
}

// Each loop of `nodes` must have one entry.
pub fn arrange(nodes: [Node]) -> List<Line> {
  proved require flow.is_graph(nodes)
  claim control.follows_graph(result, nodes)

  plan = outline.plan(nodes)
  var builder = Builder { finished: List.filled(nodes.size, Code {}) }
  for node in reverse plan.order { builder.finished[node] = builder.code_of(nodes, plan, node) }

  lines = builder.take_code(flow.start).lines.into_list()
  if not checking.is_right(lines, nodes) {
    assumption.broken("its listing does what the grid does")
  }

  lines
}

// `falls_through` is whether control can run off the end of the lines. `is_one_if` is whether they
// are one `if` with its branches, and nothing more.
data Code { lines: Deque<Line> = Deque(), falls_through: Bool = true, is_one_if: Bool = false }

fn single(line: Line, falls_through: Bool) -> Code {
  Code { lines: Deque.of([line]), falls_through }
}

// Moves the shorter code's lines, so that deep nesting doesn't take quadratic time.
fn Code.then(take self, take rest: Code) -> Code {
  if rest.lines.is_empty() { return self }
  if @lines.size < rest.lines.size {
    rest.is_one_if = rest.is_one_if and @lines.is_empty()
    for line in reverse (take @lines).into_list() { rest.lines.push_front(line) }
    return rest
  }

  for line in rest.lines { @lines.push_back(line) }
  @falls_through = rest.falls_through
  @is_one_if = false
  self
}

fn Code.enclosed(take self, opening: Line, falls_through: Bool = true) -> Code {
  @lines.push_front(opening)
  @lines.push_back(:close)
  @falls_through = falls_through
  @is_one_if = opening is :open_if(_)
  self
}

// `finished` has the code of each node that hasn't yet become part of another's. `named` has the
// labels that a jump uses, and `broken` the tops of the loops that a break leaves.
type Builder { finished: List<Code>, named: Set<Label> = Set(), broken: Set<Size> = Set() }

fn Builder.take_code(edit self, node: Size) -> Code {
  proved require node < @finished.size

  replace(edit @finished[node], Code {})
}

// The code of a node, and of all the nodes that are written in it or after it.
fn Builder.code_of(edit self, nodes: [Node], plan: Outline, node: Size) -> Code {
  proved require flow.is_graph(nodes) and plan.fits(nodes.size)
  proved require node < nodes.size and @finished.size == nodes.size
  claim @finished.size == nodes.size
  claim never panics

  place = plan.places[node]
  own = match nodes[node].next {
    [] => single(:statement(node), falls_through: false)
    [first] if node == flow.start => @edge(plan, node, first)
    [next] => single(:statement(node), falls_through: true).then(@edge(plan, node, next))
    [if_true, if_false] =>
      conditional(node, @edge(plan, node, if_true), @edge(plan, node, if_false))
    else => panic("a test has two outcomes")
  }

  var code = @followed_by(own, place.joins)
  if place.is_top {
    label: Label? = if @named.has(:of_loop(node)) { :of_loop(node) } else { none }
    code = repeated(code, label, is_broken: @broken.has(node))
  }

  @followed_by(code, place.after_loop)
}

// Puts the code of each of `later` after `code`, with a block around what comes before it if a jump
// needs one.
fn Builder.followed_by(edit self, take code: Code, later: [Size]) -> Code {
  proved require every node in later { node < @finished.size }
  claim @finished.size == old @finished.size

  for node in later {
    if @named.has(:of_block(node)) { code = code.enclosed(:open_block(:of_block(node))) }
    code = code.then(@take_code(node))
  }

  code
}

// The plainest code that gets from `source` to `target`.
fn Builder.edge(edit self, plan: Outline, source: Size, target: Size) -> Code {
  proved require target < @finished.size

  if plan.is_inline(source, target) { return @take_code(target) }
  if plan.places[source].falls_to == target { return Code {} }
  single(:jump(@jump(plan, source, target)), falls_through: false)
}

fn Builder.jump(edit self, plan: Outline, source: Size, target: Size) -> Jump {
  if plan.places[source].within is some(top) {
    if target == top { return :continue_at(none) }
    if plan.places[top].breaks_to == target {
      @broken.add(top)
      return :break_from(none)
    }
  }

  if plan.is_backward(source, target) { return :continue_at(@name(:of_loop(target))) }
  :first_after(top) = plan.places[target].position else return :break_from(@name(:of_block(target)))
  @broken.add(top)
  :break_from(@name(:of_loop(top)))
}

fn Builder.name(edit self, label: Label) -> Label {
  @named.add(label)
  label
}

// A loop that begins by testing whether to leave is a `while`.
fn repeated(take body: Code, label: Label?, is_broken: Bool) -> Code {
  var opening: Line = :open_loop(label)
  if body.lines.first() is some(:jump_if(condition, :break_from(none))) {
    opening = :open_while(label, Condition { ..condition, is_negated: not condition.is_negated })
    body.lines.pop_front()
  }

  body.enclosed(opening, falls_through: is_broken)
}

fn conditional(node: Size, take if_true: Code, take if_false: Code) -> Code {
  if reads_better_first(if_false, than: if_true) {
    branches(Condition { node, is_negated: true }, if_false, if_true)
  } else {
    branches(Condition { node, is_negated: false }, if_true, if_false)
  }
}

// The order that nests least: an empty branch is last, and so is one that can be an `else if`. One
// that ends in a jump or a stop is first, since what follows it needs no `else`.
fn reads_better_first(branch: Code, than: Code) -> Bool {
  if branch.lines.is_empty() or than.lines.is_empty() { return not branch.lines.is_empty() }
  match (branch.falls_through, than.falls_through) {
    (false, false) => branch.lines.size < than.lines.size
    (true, true) => than.is_one_if and not branch.is_one_if
    (false, true) => true
    (true, false) => false
  }
}

fn branches(condition: Condition, take first: Code, take second: Code) -> Code {
  if first.lines.size == 1 and first.lines[0] is :jump(jump) {
    return single(:jump_if(condition, jump), falls_through: true).then(second)
  }

  if second.lines.is_empty() or not first.falls_through {
    return first.enclosed(:open_if(condition)).then(second)
  }

  if second.is_one_if and second.lines[0] is :open_if(next_condition) {
    second.lines.set(0, :open_else_if(next_condition))
    second.lines.pop_back()
  } else {
    second.lines.push_front(:open_else)
  }

  first.then(second).enclosed(:open_if(condition))
}
