// The facts about silent paths that the other proofs use.
part of machine

pub proof fn reaches_itself(machine: Machine, state: Int) { claim machine.reaches(state, state) }

pub proof fn stays_put(machine: Machine, from: Int, to: Int) {
  require machine.reaches(from, to), not machine.is_doing(from, :working)
  claim to == from
}

proof fn has_steps(machine: Machine, from: Int, to: Int, steps: Steps) {
  require machine.reaches_within(from, to, steps.count)
  claim machine.reaches(from, to)
}

pub proof fn reaches_back(machine: Machine, from: Int, next: Int, to: Int) {
  require machine.works_to(from, next), machine.reaches(next, to)
  claim machine.reaches(from, to)

  prove every steps: Steps {
    if machine.reaches_within(next, to, steps.count) { machine.reaches(from, to) }
  } by {
    prove machine.reaches_within(next, to, max(steps.count, 0))
    has_steps(machine, from, to, Steps { count: max(steps.count, 0) + 1 })
  }
}

proof fn joins_within(machine: Machine, from: Int, middle: Int, to: Int, steps: Int) {
  require machine.reaches_within(from, middle, steps), machine.reaches(middle, to)
  decreases steps
  claim machine.reaches(from, to)

  if from != middle
      and machine.outgoing(from)
          .first_where(edge => machine.reaches_within(edge.target, middle, steps - 1))
        is some(edge) {
    joins_within(machine, edge.target, middle, to, steps - 1)
    reaches_back(machine, from, edge.target, to)
  }
}

pub proof fn paths_join(machine: Machine, from: Int, middle: Int, to: Int) {
  require machine.reaches(from, middle), machine.reaches(middle, to)

  about machine.reaches(from, middle), machine.reaches(middle, to)
  claim machine.reaches(from, to)

  prove every steps: Steps {
    if machine.reaches_within(from, middle, steps.count) { machine.reaches(from, to) }
  } by {
    joins_within(machine, from, middle, to, steps.count)
  }
}

pub proof fn path_extends(machine: Machine, from: Int, last: Int, to: Int) {
  require machine.reaches(from, last), machine.works_to(last, to)

  about machine.reaches(from, last), machine.works_to(last, to)
  claim machine.reaches(from, to)

  reaches_back(machine, last, to, to)
}

// Induction along a silent path.
pub proof fn holds_along(machine: Machine, from: Int, to: Int, holds: fn(Int) -> Bool) {
  require machine.reaches(from, to), holds(from)
  require every state in 0..machine.states.size {
    every edge in machine.outgoing(state) {
      if holds(state) and machine.is_doing(state, :working) { holds(edge.target) }
    }
  }

  claim holds(to)

  prove every steps: Steps {
    if machine.reaches_within(from, to, steps.count) { holds(to) }
  } by {
    holds_within(machine, from, to, steps.count, holds)
  }
}

proof fn holds_within(machine: Machine, from: Int, to: Int, steps: Int, holds: fn(Int) -> Bool) {
  require machine.reaches_within(from, to, steps), holds(from)
  require every state in 0..machine.states.size {
    every edge in machine.outgoing(state) {
      if holds(state) and machine.is_doing(state, :working) { holds(edge.target) }
    }
  }

  decreases steps
  claim holds(to)

  if from != to
      and machine.outgoing(from)
          .first_where(edge => machine.reaches_within(edge.target, to, steps - 1))
        is some(edge) {
    holds_within(machine, edge.target, to, steps - 1, holds)
  }
}
