import ./structure { Condition }

const is_one = Condition { node: 1, is_negated: false }

test "braces and jumps find their partners" {
  lines: List<Line> = [
    :open_loop(:of_loop(1)),
    :open_while(none, is_one),
    :open_if(is_one),
    :jump(:break_from(none)),
    :open_else,
    :jump_if(is_one, :continue_at(:of_loop(1))),
    :close,
    :close,
    :jump(:break_from(none)),
    :close,
  ]

  expect pair_up(lines) == Braces {
    openers: [none, none, none, 1, 2, 0, 4, 1, 0, 0],
    closers: [9, 7, 4, none, 6, none, none, none, none, none],
  }
}

test "lines that don't nest are refused" {
  expect pair_up([:close]) is none
  expect pair_up([:open_loop(none)]) is none
  expect pair_up([:open_loop(none), :open_else, :close]) is none
}

test "a jump has to be inside its target" {
  block: Label = :of_block(2)
  expect pair_up([:open_block(block), :jump(:break_from(block)), :close]) is not none
  expect pair_up([:open_block(block), :close, :jump(:break_from(block))]) is none
  expect pair_up([:open_block(block), :jump(:break_from(none)), :close]) is none
}
