import ./samples { flow_of }
import ./structure { Condition }

fn when(node: Size, is_negated: Bool = false) -> Condition { Condition { node, is_negated } }

test "an if has to have each branch on its own side" {
  nodes = flow_of([[1], [2, 3], [4], [4], []])
  branches: List<Line> = [:statement(2), :open_else, :statement(3), :close, :statement(4)]
  expect is_right([Line.open_if(when(1))] + branches, nodes)
  expect not is_right([Line.open_if(when(1, is_negated: true))] + branches, nodes)
}

test "a loop has to go back to its top, and be left at the right place" {
  nodes = flow_of([[1], [2, 3], [1], []])
  expect is_right([:open_while(none, when(1)), :statement(2), :close, :statement(3)], nodes)
  expect not is_right([:open_if(when(1)), :statement(2), :close, :statement(3)], nodes)

  jump = each(structure.Jump.break_from(none), :continue_at(none))
  leaving: Line = :jump_if(when(1, is_negated: true), jump)
  expect is_right([:open_loop(none), leaving, :statement(2), :close, :statement(3)], nodes)
    == (jump is :break_from(_))
}

test "each node has to be there once, and control can't spin or run off the end" {
  nodes = flow_of([[1], [2], []])
  expect is_right([:statement(1), :statement(2)], nodes)

  wrong: List<List<Line>> = [
    [],
    [:statement(1)],
    [:statement(2), :statement(1)],
    [:statement(1), :statement(2), :statement(2)],
    [:statement(1), :statement(2), :statement(0)],
    [:statement(1), :statement(2), :statement(3)],
    [:statement(1), :open_loop(none), :close, :statement(2)],
    [:open_if(when(1)), :close, :statement(2)],
  ]

  expect not is_right(each(wrong), nodes)
}
