// How an arm's program and its two machines follow each other, a step or a path at a time.
part of arm

import ../controller { activity_of }
import ../faithful { arrival, can_arrive, is_at }
import ../idle { are_alike }
import ../machine { holds_along, reaches_back, reaches_itself }
import ../meaning { Steps, can_work_to, passes, work, works_to, works_within }
import ../program { NameId }
import ../unfold { are_ways, is_unfolded, stands_for }

// This state of the unfolded machine stands for the status.
pub spec fn Arm.has(self, state: Int, status: Status) -> Bool {
  @statuses.get(state) is some(kept) and are_alike(@program, kept, status)
}

pub proof fn keeps_ways(arm: Arm, state: Int, status: Status) {
  require arm.has(state, status)
  claim arm.unfolded.is_doing(state, activity_of(arm.program, status))
  claim arm.unfolded.states[state].address == status.address
    and status.address < arm.program.code.size
  claim are_ways(arm.program, status, arm.unfolded.outgoing(state), arm.statuses)

  stands_for(arm.program, arm.unfolded, arm.statuses, state, status)
}

// The unfolded state that a step of work leads to.
pub spec fn Arm.after_work(self, state: Int, from: Status, to: Status) -> Int {
  opaque

  claim if @has(state, from) and works_to(@program, from, to) {
    @has(result, to) and @unfolded.works_to(state, result)
  } by {
    keeps_ways(self, state, from)
    prove @has(@unfolded.outgoing(state)[0].target, to)
      or @has(@unfolded.outgoing(state)[1].target, to)
  }

  @unfolded.outgoing(state).first_where(edge => @has(edge.target, to))?.target else 0
}

// The machine has each message that the program has.
pub proof fn keeps_message(arm: Arm, state: Int, from: Status, message: NameId, to: Status) {
  spec next = arm.unfolded.target_of(state, message)

  require arm.has(state, from), passes(arm.program, from, message, to)

  claim arm.has(next, to)
  claim arm.machine.outgoing(arm.state_of[state]).has(Edge { message, target: arm.state_of[next] })

  keeps_ways(arm, state, from)
}

// A message changes nothing but the address.
pub spec fn Arm.after_message(self, state: Int, from: Status, message: NameId) -> Status {
  from.at(@statuses.get(@unfolded.target_of(state, message))?.address else 0)
}

// The program has each message that the machine has.
pub proof fn has_message(arm: Arm, state: Int, from: Status, message: NameId, target: StateId) {
  spec next = arm.unfolded.target_of(state, message)
  spec to = arm.after_message(state, from, message)

  require arm.has(state, from), not arm.unfolded.is_doing(state, :working)
  require arm.machine.outgoing(arm.state_of[state]).has(Edge { message, target })

  claim arm.unfolded.outgoing(state).has(Edge { message, target: next })
  claim arm.has(next, to) and arm.state_of[next] == target
  claim passes(arm.program, from, message, to)

  keeps_ways(arm, state, from)
}

pub proof fn keeps_activity(arm: Arm, state: Int, status: Status) {
  spec activity = activity_of(arm.program, status)

  require arm.has(state, status)

  claim arm.unfolded.is_doing(state, activity)
  claim activity is :working or arm.machine.is_doing(arm.state_of[state], activity)
}

proof fn has_steps(program: Program, from: Status, to: Status, steps: Steps) {
  require works_within(program, from, to, steps.count)
  claim can_work_to(program, from, to)
}

proof fn works_back(program: Program, from: Status, next: Status, to: Status) {
  require works_to(program, from, next), can_work_to(program, next, to)
  claim can_work_to(program, from, to)

  prove every steps: Steps {
    if works_within(program, next, to, steps.count) { can_work_to(program, from, to) }
  } by {
    prove works_within(program, next, to, max(steps.count, 0))
    has_steps(program, from, to, Steps { count: max(steps.count, 0) + 1 })
  }
}

// Whatever status the first state stands for, the program has the step.
proof fn step_is_real(arm: Arm, from: Int, status: Status, to: Int) {
  spec is_on = arm.unfolded.outgoing(from).first()?.target != to

  require arm.has(from, status), arm.unfolded.works_to(from, to)

  claim work(arm.program, status, is_on) is some(next) and arm.has(to, next)

  keeps_ways(arm, from, status)
}

// The program can work its way to a status that the state stands for.
pub spec fn Arm.can_end_at(self, from: Status, state: Int) -> Bool {
  any end: Status { @has(state, end) and can_work_to(@program, from, end) }
}

spec fn Arm.always_ends_at(self, from: Int, to: Int) -> Bool {
  every status: Status {
    if @has(from, status) { @can_end_at(status, to) }
  }
}

proof fn ends_back(arm: Arm, from: Int, next: Int, to: Int) {
  require arm.unfolded.works_to(from, next), arm.always_ends_at(next, to)
  claim every status: Status {
    if arm.has(from, status) { arm.can_end_at(status, to) }
  } by {
    step_is_real(arm, from, status, next)
    later =
      work(arm.program, status, arm.unfolded.outgoing(from).first()?.target != next) else status
    prove every end: Status {
      if can_work_to(arm.program, later, end) { can_work_to(arm.program, status, end) }
    } by {
      works_back(arm.program, status, later, end)
    }
  }
}

pub proof fn path_is_real(arm: Arm, from: Int, status: Status, to: Int) {
  require arm.has(from, status), arm.unfolded.reaches(from, to)
  claim arm.can_end_at(status, to)

  prove every end: Status { can_work_to(arm.program, end, end) }

  prove every state in 0..arm.unfolded.states.size {
    every edge in arm.unfolded.outgoing(state) {
      if arm.unfolded.is_doing(state, :working) and arm.always_ends_at(edge.target, to) {
        arm.always_ends_at(state, to)
      }
    }
  } by {
    ends_back(arm, state, edge.target, to)
  }

  // If the goal were out of reach at the start of the path, it would still be at the end.
  if not arm.always_ends_at(from, to) {
    holds_along(arm.unfolded, from, to, state => not arm.always_ends_at(state, to))
  }
}

// The unfolded machine has each path that the program has.
pub proof fn keeps_path(arm: Arm, state: Int, from: Status, to: Status) {
  require arm.has(state, from), can_work_to(arm.program, from, to)
  claim arm.gets_to(state, to)

  prove every steps: Steps {
    if works_within(arm.program, from, to, steps.count) { arm.gets_to(state, to) }
  } by {
    keeps_steps(arm, state, from, to, steps.count)
  }
}

pub spec fn Arm.gets_to(self, state: Int, to: Status) -> Bool {
  any end in 0..@statuses.size { @has(end, to) and @unfolded.reaches(state, end) }
}

proof fn keeps_steps(arm: Arm, state: Int, from: Status, to: Status, steps: Int) {
  require arm.has(state, from), works_within(arm.program, from, to, steps)
  decreases steps
  claim arm.gets_to(state, to)

  if from != to {
    next = first_step(arm.program, from, to, steps)
    keeps_steps(arm, arm.after_work(state, from, next), next, to, steps - 1)
  }
}

// Where the program goes first, on the way from one status to the other.
pub spec fn first_step(program: Program, from: Status, to: Status, steps: Int) -> Status {
  opaque

  require from != to, works_within(program, from, to, steps)
  claim steps > 0
    and works_to(program, from, result)
    and works_within(program, result, to, steps - 1)

  if work(program, from, false) is some(next) and works_within(program, next, to, steps - 1) {
    return next
  }

  work(program, from, true) else from
}

// Where the machine ends up if it takes the first way at each choice.
spec fn Arm.last_choice(self, state: Int) -> Int {
  decreases state
  claim @machine.reaches(state, result) and not @machine.is_doing(result, :working)
  claim if 0 <= state < @machine.states.size { 0 <= result < @machine.states.size }

  if not @machine.is_doing(state, :working) {
    reaches_itself(@machine, state)
    return state
  }

  next = @machine.outgoing(state)[0].target
  last = @last_choice(next)
  reaches_back(@machine, state, next, last)
  last
}

// An unfolded state that the arm can work its way to, where it stops working or loops for ever.
pub spec fn Arm.settled(self, state: Int) -> Int {
  opaque

  require 0 <= state < @statuses.size
  claim @unfolded.reaches(state, result) and @is_settled(result)

  goal = @last_choice(@state_of[state])
  prove can_arrive(@unfolded, @machine, @state_of, state, goal)
  arrival(@unfolded, @machine, @state_of, state, goal)
}

pub spec fn Arm.is_settled(self, state: Int) -> Bool {
  0 <= state < @state_of.size
    and is_at(@unfolded, @machine, @state_of, state, @state_of[state])
    and not @machine.is_doing(@state_of[state], :working)
}
