// Why an arm's tables show it at risk wherever its program is.
part of arm

import ../holds { can_escape, is_allowed, is_frozen_state, is_trap }
import ../meaning { allows, are_among, can_work_frozen, is_held, work_frozen, works_frozen_within }

// The arm has sensors to freeze, and can work its way to where they would hold it.
pub spec fn Arm.is_at_risk(self, now: Status) -> Bool {
  not @holds.freezes.is_empty() and any later: Status {
    can_work_to(@program, now, later) and is_held(@program, @holds.freezes, later)
  }
}

pub spec fn Arm.can_wait(self, now: Status) -> Bool {
  any later: Status {
    can_work_to(@program, now, later) and meaning.is_waiting(@program, later)
  }
}

// Whatever the arm can do after a step of work, it could do before.
pub proof fn looks_back(arm: Arm, from: Status, next: Status) {
  require works_to(arm.program, from, next)
  claim if arm.is_at_risk(next) { arm.is_at_risk(from) }
  claim if arm.can_wait(next) { arm.can_wait(from) }

  prove every later: Status {
    if can_work_to(arm.program, next, later) { can_work_to(arm.program, from, later) }
  } by {
    works_back(arm.program, from, next, later)
  }
}

pub proof fn works_nowhere(program: Program, frozen: [Freeze], status: Status) {
  claim can_work_to(program, status, status) and can_work_frozen(program, frozen, status, status)
}

proof fn has_frozen_steps(
  program: Program,
  frozen: [Freeze],
  from: Status,
  to: Status,
  steps: Steps,
) {
  require works_frozen_within(program, frozen, from, to, steps.count)
  claim can_work_frozen(program, frozen, from, to)
}

// Each sensor that freezes can only take paths away.
pub proof fn fewer_keep_paths(
  program: Program,
  fewer: [Freeze],
  more: [Freeze],
  from: Status,
  to: Status,
) {
  require are_among(fewer, more), can_work_frozen(program, more, from, to)
  claim can_work_frozen(program, fewer, from, to) and can_work_to(program, from, to)

  prove every steps: Steps {
    if works_frozen_within(program, more, from, to, steps.count) {
      can_work_frozen(program, fewer, from, to) and can_work_to(program, from, to)
    }
  } by {
    fewer_keep_steps(program, fewer, more, from, to, steps.count)
  }
}

proof fn fewer_keep_steps(
  program: Program,
  fewer: [Freeze],
  more: [Freeze],
  from: Status,
  to: Status,
  steps: Int,
) {
  require are_among(fewer, more)
  decreases steps
  claim if works_frozen_within(program, more, from, to, steps) {
    works_frozen_within(program, fewer, from, to, steps) and works_within(program, from, to, steps)
  }

  if steps > 0 {
    if work(program, from, false) is some(next) {
      fewer_keep_steps(program, fewer, more, next, to, steps - 1)
    }

    if work(program, from, true) is some(next) {
      fewer_keep_steps(program, fewer, more, next, to, steps - 1)
    }
  }
}

pub proof fn none_keep_all_paths(program: Program, frozen: [Freeze], from: Status, to: Status) {
  require frozen.is_empty(), can_work_to(program, from, to)
  claim can_work_frozen(program, frozen, from, to)

  prove every steps: Steps {
    if works_within(program, from, to, steps.count) { can_work_frozen(program, frozen, from, to) }
  } by {
    none_keep_all_steps(program, frozen, from, to, steps.count)
  }
}

proof fn none_keep_all_steps(
  program: Program,
  frozen: [Freeze],
  from: Status,
  to: Status,
  steps: Int,
) {
  require frozen.is_empty()
  decreases steps
  claim if works_within(program, from, to, steps) {
    works_frozen_within(program, frozen, from, to, steps)
  }

  if steps > 0 {
    if work(program, from, false) is some(next) {
      none_keep_all_steps(program, frozen, next, to, steps - 1)
    }

    if work(program, from, true) is some(next) {
      none_keep_all_steps(program, frozen, next, to, steps - 1)
    }
  }
}

proof fn stays_held(program: Program, frozen: [Freeze], from: Status, is_on: Bool, next: Status) {
  require is_held(program, frozen, from), work_frozen(program, frozen, from, is_on) == next
  claim is_held(program, frozen, next)

  prove every later: Status {
    if can_work_frozen(program, frozen, next, later) {
      can_work_frozen(program, frozen, from, later)
    }
  } by {
    prove every steps: Steps {
      if works_frozen_within(program, frozen, next, later, steps.count) {
        can_work_frozen(program, frozen, from, later)
      }
    } by {
      prove works_frozen_within(program, frozen, next, later, max(steps.count, 0))
      has_frozen_steps(program, frozen, from, later, Steps { count: max(steps.count, 0) + 1 })
    }
  }
}

// These sensors hold the arm at every status that the unfolded state stands for.
pub spec fn Arm.is_held_by(self, freezes: [Freeze], state: Int) -> Bool {
  every status: Status {
    if @has(state, status) { is_held(@program, freezes, status) }
  }
}

pub proof fn trap_holds(arm: Arm, freezes: [Freeze], is_inside: [Bool], state: Int) {
  require is_trap(arm.program, freezes, arm.unfolded, is_inside), is_inside.get(state) == true
  claim arm.is_held_by(freezes, state)

  prove every now: Status {
    if arm.has(state, now) { is_held(arm.program, freezes, now) }
  } by {
    prove every later: Status {
      every steps: Steps {
        if works_frozen_within(arm.program, freezes, now, later, steps.count) {
          work(arm.program, later, false) is not none
        }
      }
    } by {
      works_on(arm, freezes, is_inside, state, now, later, steps.count)
    }
  }
}

proof fn works_on(
  arm: Arm,
  freezes: [Freeze],
  is_inside: [Bool],
  state: Int,
  from: Status,
  to: Status,
  steps: Int,
) {
  require is_trap(arm.program, freezes, arm.unfolded, is_inside), is_inside.get(state) == true
  require arm.has(state, from), works_frozen_within(arm.program, freezes, from, to, steps)
  decreases steps
  claim work(arm.program, to, false) is not none

  keeps_ways(arm, state, from)
  if from != to {
    is_on = not (work_frozen(arm.program, freezes, from, false) is some(off)
      and works_frozen_within(arm.program, freezes, off, to, steps - 1))
    next = work(arm.program, from, is_on) else from
    way = Int(is_on and meaning.next_instruction(arm.program, from) is :sense(_, _))
    works_on(arm, freezes, is_inside, arm.unfolded.outgoing(state)[way].target, next, to, steps - 1)
  }
}

// The unfolded state stands for a status at which the arm is held.
spec fn Arm.has_held(self, state: Int) -> Bool {
  any status: Status {
    @has(state, status) and is_held(@program, @holds.freezes, status)
  }
}

proof fn held_step(arm: Arm, state: Int, kept: Edge) {
  require arm.has_held(state), arm.unfolded.is_doing(state, :working)
  require is_allowed(arm.program, arm.holds.freezes, arm.unfolded, state, kept)
  claim arm.has_held(kept.target)

  prove every status: Status {
    every way, edge in arm.unfolded.outgoing(state) {
      if arm.has(state, status)
          and is_held(arm.program, arm.holds.freezes, status)
          and allows(arm.program, arm.holds.freezes, arm.unfolded.states[state].address, way == 1) {
        arm.has_held(edge.target)
      }
    }
  } by {
    keeps_ways(arm, state, status)
    stays_held(
      arm.program,
      arm.holds.freezes,
      status,
      way == 1,
      work(arm.program, status, way == 1) else status,
    )
  }
}

// However its sensors read from there, the arm keeps working.
proof fn held_works_on(arm: Arm, state: Int) {
  spec frozen = arm.holds.frozen

  require arm.has_held(state), not arm.holds.freezes.is_empty()

  claim every end in 0..frozen.states.size {
    if frozen.reaches(state, end) { frozen.is_doing(end, :working) }
  }

  prove every id in 0..frozen.states.size {
    every edge in frozen.outgoing(id) {
      if arm.has_held(id) and frozen.is_doing(id, :working) { arm.has_held(edge.target) }
    }
  } by {
    held_step(arm, id, edge)
  }

  prove every end in 0..frozen.states.size {
    if frozen.reaches(state, end) { frozen.is_doing(end, :working) }
  } by {
    holds_along(frozen, state, end, id => arm.has_held(id))
    held_is_working(arm, end)
  }
}

proof fn held_is_at_risk(arm: Arm, state: Int) {
  require arm.has_held(state), not arm.holds.freezes.is_empty()
  claim arm.holds.has_at_risk(state)

  held_works_on(arm, state)
}

pub proof fn held_reaches_loop(arm: Arm, state: Int, now: Status) {
  spec frozen = arm.holds.frozen

  require arm.has(state, now), is_held(arm.program, arm.holds.freezes, now)
  require not arm.holds.freezes.is_empty()

  claim any end in 0..arm.statuses.size { arm.holds.has_in_loop(end) and arm.can_end_at(now, end) }

  held_works_on(arm, state)
  prove arm.holds.can_end(state)
  prove every id in 0..frozen.states.size {
    every edge in frozen.outgoing(id) {
      if frozen.is_doing(id, :working) { arm.unfolded.works_to(id, edge.target) }
    }
  } by {
    prove is_frozen_state(arm.program, arm.holds.freezes, arm.unfolded, frozen, id)
  }

  prove every end in 0..frozen.states.size {
    if frozen.reaches(state, end) { arm.can_end_at(now, end) }
  } by {
    holds_along(frozen, state, end, id => arm.unfolded.reaches(state, id))
    path_is_real(arm, state, now, end)
  }
}

proof fn held_is_working(arm: Arm, state: Int) {
  require arm.has_held(state)
  claim arm.unfolded.is_doing(state, :working)

  prove every status: Status {
    if arm.has(state, status) and is_held(arm.program, arm.holds.freezes, status) {
      arm.unfolded.is_doing(state, :working)
    }
  } by {
    works_nowhere(arm.program, arm.holds.freezes, status)
  }
}

pub proof fn finds_risk(arm: Arm, state: Int, now: Status) {
  require arm.has(state, now), arm.is_at_risk(now)
  claim arm.holds.has_at_risk(state)

  prove every later: Status {
    if can_work_to(arm.program, now, later) and is_held(arm.program, arm.holds.freezes, later) {
      arm.holds.has_at_risk(state)
    }
  } by {
    keeps_path(arm, state, now, later)
    prove every end in 0..arm.statuses.size {
      if arm.has(end, later) and arm.unfolded.reaches(state, end) { arm.holds.has_at_risk(state) }
    } by {
      held_is_at_risk(arm, end)
      if not arm.holds.has_at_risk(state) {
        holds_along(arm.unfolded, state, end, id => not arm.holds.has_at_risk(id))
      }
    }
  }
}

// The machine lists each message that leaves the program at risk.
pub proof fn finds_risk_after(arm: Arm, state: Int, from: Status, message: NameId, to: Status) {
  spec next = arm.unfolded.target_of(state, message)

  require arm.has(state, from), passes(arm.program, from, message, to), arm.is_at_risk(to)

  claim arm.has(next, to)
    and arm.has_at_risk_after(arm.state_of[state], Edge { message, target: arm.state_of[next] })

  keeps_message(arm, state, from, message, to)
  finds_risk(arm, next, to)
}

// The machine can wait wherever the program can.
pub proof fn finds_wait(arm: Arm, can_wait: [Bool], state: Int, now: Status) {
  require arm.has(state, now), arm.can_wait(now), arm.machine.has_waits(can_wait)
  claim can_wait.get(arm.state_of[state]) == true

  prove every later: Status {
    if can_work_to(arm.program, now, later) and meaning.is_waiting(arm.program, later) {
      can_wait.get(arm.state_of[state]) == true
    }
  } by {
    keeps_path(arm, state, now, later)
    prove every end in 0..arm.statuses.size {
      if arm.has(end, later) and arm.unfolded.reaches(state, end) {
        can_wait.get(arm.state_of[state]) == true
      }
    } by {
      keeps_activity(arm, end, later)
      if can_wait.get(arm.state_of[state]) != true {
        holds_along(
          arm.machine,
          arm.state_of[state],
          arm.state_of[end],
          id => can_wait.get(id) != true,
        )
      }
    }
  }
}
