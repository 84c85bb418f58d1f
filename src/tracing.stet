// Finds every step that the pointer can reach, whichever way the tests come out.
import ./pointer { Program, Step, first_step }

// `steps` begins with the first step. `positions` says where each step is in that list.
pub type Trace {
  pub readonly program: Program,
  pub readonly steps: List<Step>,
  positions: Map<Step, Size>,
}

pub fn follow(take program: Program) -> Trace {
  var steps: List<Step> = [first_step()], positions = Map<Step, Size>(), done = 0
  positions[first_step()] = 0
  while done < steps.size {
    for next in program.next_steps(steps[done]) {
      if positions.has(next) { continue }
      positions[next] = steps.size
      steps.push(next)
    }

    done += 1
  }

  Trace { program, steps, positions }
}

// The positions of the steps that can follow the one at this position.
pub fn Trace.successors(self, position: Size) -> List<Size> {
  @program.next_steps(@steps[position]).map(next => {
    @positions.get(next) else panic("a trace has every step that can come next")
  })
}
