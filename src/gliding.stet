// For claims: how the pointer gets from one step to another without doing anything on the way.
import ./pointer { Program, Step }

// Arrows, mirrors, skips, blanks and the inside of a quoted text have no line in the listing.
pub spec fn only_moves(program: Program, step: Step) -> Bool {
  program.grid.has(step.cell)
    and (step.quote is not none
      or program.legend.meaning_of(program.grid.symbol_at(step.cell), step.heading) is :go(_))
}

pub spec data Route { steps: List<Step> }

// The route goes from `from` to `to`, and each step but its last only moves.
pub spec fn is_glide(program: Program, route: Route, from: Step, to: Step) -> Bool {
  steps = route.steps
  steps.size > 0 and steps[0] == from and steps[steps.size - 1] == to and every i in 1..steps.size {
    only_moves(program, steps[i - 1]) and program.leads_to(steps[i - 1], steps[i])
  }
}

pub spec fn glides(program: Program, from: Step, to: Step) -> Bool {
  opaque

  any route: Route { is_glide(program, route, from, to) }
}

// The pointer obeys `from`, with this outcome, and then glides to `to`.
pub spec fn goes_on_to(program: Program, from: Step, outcome: Int, to: Step) -> Bool {
  any next: Step {
    program.goes_to(from, outcome, next) and glides(program, next, to)
  }
}

proof fn by_route(program: Program, route: Route, from: Step, to: Step) {
  require is_glide(program, route, from, to)
  claim glides(program, from, to)
}

pub proof fn stays(program: Program, step: Step) {
  about glides(program, step, step)
  claim glides(program, step, step)

  by_route(program, Route { steps: [step] }, step, step)
}

pub proof fn moves_once(program: Program, from: Step, to: Step) {
  require only_moves(program, from), program.leads_to(from, to)
  claim glides(program, from, to)

  by_route(program, Route { steps: [from, to] }, from, to)
}

pub proof fn joins(program: Program, from: Step, via: Step, to: Step) {
  about glides(program, from, via), glides(program, via, to)
  claim if glides(program, from, via) and glides(program, via, to) { glides(program, from, to) }

  prove every first: Route {
    every second: Route {
      if is_glide(program, first, from, via) and is_glide(program, second, via, to) {
        glides(program, from, to)
      }
    }
  } by {
    by_route(program, Route { steps: first.steps + second.steps[1..] }, from, to)
  }
}
