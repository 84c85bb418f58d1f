// Finds every step that the pointer can reach, whichever way the tests and choices come out.
import ./grid { Grid }
import ./pointer { Program, Step }

// `positions` says where each step is in `steps`.
pub type Trace {
  pub readonly program: Program,
  pub readonly steps: List<Step>,
  positions: Map<Step, Size>,
}
  claim @steps.size > 0 and @program.begins_with(@steps[0])
  claim every step in @steps { @program.is_in_bounds(step) }
  claim is_indexed(@steps, @positions)
  claim is_followed(@program, @steps, @steps.size)
  claim is_reached_in_order(@program, @steps)

// Each step has one position, so none is there twice.
spec fn is_indexed(steps: [Step], positions: Map<Step, Size>) -> Bool {
  (every position, step in steps { positions.get(step) == position })
    and every step, position in positions { position < steps.size and steps[position] == step }
}

// Whatever can follow one of the first `count` steps is there too.
spec fn is_followed(program: Program, steps: [Step], count: Int) -> Bool {
  every position, step in steps {
    every next: Step {
      if position < count and program.leads_to(step, next) { steps.has(next) }
    }
  }
}

// Each step but the first can follow an earlier one.
spec fn is_reached_in_order(program: Program, steps: [Step]) -> Bool {
  every later in 1..steps.size {
    any earlier in 0..later { program.leads_to(steps[earlier], steps[later]) }
  }
}

pub fn follow(take program: Program) -> Trace {
  claim identical(result.program, old program)

  first = program.first_step()
  var steps: List<Step> = [first], positions = Map<Step, Size>(), done = 0
  positions[first] = 0
  while done < steps.size {
    // No step is there twice, none that follows a finished one is missing, and each can be reached.
    invariant is_indexed(steps, positions)
      and is_followed(program, steps, done)
      and is_reached_in_order(program, steps)
    decreases possible_steps(program.grid) - done

    proof steps_are_finite(program, steps, positions)
    next_steps = program.next_steps(steps[done])
    for count, next in next_steps {
      invariant is_indexed(steps, positions)
      invariant is_reached_in_order(program, steps)
      invariant every added in next_steps[..count] { steps.has(added) }

      if positions.has(next) { continue }
      prove program.leads_to(steps[done], next)
      positions[next] = steps.size
      steps.push(next)
    }

    done += 1
  }

  Trace { program, steps, positions }
}

// A step may be outside quotes, or inside those of any character.
const quote_modes = 1 + 0x110000

// The places just outside the grid count too.
spec fn possible_steps(drawn: Grid) -> Int {
  (drawn.height() + 2) * (drawn.width + 2) * 4 * quote_modes
}

spec fn number_of(drawn: Grid, step: Step) -> Int {
  cell = (step.cell.row + 1) * (drawn.width + 2) + step.cell.column + 1
  mode = if step.quote is some(symbol) { 1 + Int(symbol) } else { 0 }
  (cell * 4 + Int(step.heading)) * quote_modes + mode
}

// This is why tracing ends: each step has a different number, and the numbers run out.
proof fn steps_are_finite(program: Program, steps: [Step], positions: Map<Step, Size>) {
  require is_indexed(steps, positions), every step in steps { program.is_in_bounds(step) }
  claim steps.size <= possible_steps(program.grid)

  drawn = program.grid
  pigeonhole_in_range(steps, step => number_of(drawn, step), 0, possible_steps(drawn))
}

// A way that the pointer can travel from the beginning, with any outcome at each test or choice.
pub spec fn is_path(program: Program, path: [Step]) -> Bool {
  path.size > 0
    and program.begins_with(path[0])
    and every i in 1..path.size { program.leads_to(path[i - 1], path[i]) }
}

pub proof fn has_every_path(traced: Trace, path: [Step]) {
  require is_path(traced.program, path)
  claim every step in path { traced.steps.has(step) }

  if path.size > 1 { has_every_path(traced, path[..path.size - 1]) }
}

// What holds of the first step, and passes from each step to the next, holds of them all.
pub proof fn holds_of_every_step(traced: Trace, holds: fn(Step) -> Bool) {
  require holds(traced.steps[0]), is_passed_on(traced.program, holds)
  claim every step in traced.steps { holds(step) }

  holds_of_first_steps(traced, holds, traced.steps.size)
}

spec fn is_passed_on(program: Program, holds: fn(Step) -> Bool) -> Bool {
  every from: Step, to: Step {
    if holds(from) and program.leads_to(from, to) { holds(to) }
  }
}

proof fn holds_of_first_steps(traced: Trace, holds: fn(Step) -> Bool, count: Size) {
  require holds(traced.steps[0]), is_passed_on(traced.program, holds), count <= traced.steps.size
  claim every i in 0..count { holds(traced.steps[i]) }

  if count > 1 { holds_of_first_steps(traced, holds, count - 1) }
}

pub fn Trace.has(self, step: Step) -> Bool {
  claim result == @steps.has(step)

  @positions.has(step)
}

// The positions of the steps that can follow the one at this position.
pub fn Trace.successors(self, position: Size) -> List<Size> {
  require position < @steps.size
  claim result.size == @program.outcome_count(@steps[position])
  claim every outcome, next in result {
    next < @steps.size and @program.goes_to(@steps[position], outcome, @steps[next])
  }

  claim never panics

  @program.next_steps(@steps[position]).map(next => {
    @positions.get(next) else panic("a trace has every step that can come next")
  })
}
