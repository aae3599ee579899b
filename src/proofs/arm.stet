// How an arm's program and its two machines follow each other, a step or a path at a time.
part of arm

import ../controller { activity_of }
import ../faithful { arrival, can_arrive, is_at }
import ../machine { Edge, holds_along, reaches_back, reaches_itself }
import ../meaning { Steps, can_work_to, passes, work, works_to, works_within }
import ../program { NameId }
import ../unfold { is_unfolded }

// This state of the unfolded machine stands for the status.
pub spec fn Arm.has(self, state: Int, status: Status) -> Bool { @statuses.get(state) == status }

// The unfolded state that a step of work leads to.
pub spec fn Arm.after_work(self, state: Int, to: Status) -> Int {
  opaque

  claim if @statuses.get(state) is some(from) and works_to(@program, from, to) {
    @has(result, to) and @unfolded.works_to(state, result)
  } by {
    prove is_unfolded(@program, @unfolded, @statuses, state)
    prove @has(@unfolded.outgoing(state)[0].target, to)
      or @has(@unfolded.outgoing(state)[1].target, to)
  }

  @unfolded.outgoing(state).first_where(edge => @has(edge.target, to))?.target else 0
}

// The machine has each message that the program has.
pub proof fn keeps_message(arm: Arm, state: Int, from: Status, message: NameId, to: Status) {
  spec next = arm.unfolded.target_of(state, message)

  require arm.has(state, from), passes(arm.program, from, message, to)

  claim arm.has(next, to)
  claim arm.machine.outgoing(arm.state_of[state]).has(Edge { message, target: arm.state_of[next] })

  prove is_unfolded(arm.program, arm.unfolded, arm.statuses, state)
}

// The program has each message that the machine has.
pub proof fn has_message(arm: Arm, state: Int, from: Status, message: NameId, target: StateId) {
  spec next = arm.unfolded.target_of(state, message)

  require arm.has(state, from), not arm.unfolded.is_doing(state, :working)
  require arm.machine.outgoing(arm.state_of[state]).has(Edge { message, target })

  claim arm.unfolded.outgoing(state).has(Edge { message, target: next })
  claim next < arm.statuses.size
    and arm.state_of[next] == target
    and passes(arm.program, from, message, arm.statuses[next])

  prove is_unfolded(arm.program, arm.unfolded, arm.statuses, state)
}

pub proof fn keeps_activity(arm: Arm, state: Int, status: Status) {
  spec activity = activity_of(arm.program, status)

  require arm.has(state, status)

  claim arm.unfolded.is_doing(state, activity)
  claim activity is :working or arm.machine.is_doing(arm.state_of[state], activity)
}

proof fn has_steps(program: Program, from: Status, to: Status, steps: Steps) {
  require works_within(program, from, to, steps.count)
  claim can_work_to(program, from, to)
}

proof fn works_back(program: Program, from: Status, next: Status, to: Status) {
  require works_to(program, from, next), can_work_to(program, next, to)
  claim can_work_to(program, from, to)

  prove every steps: Steps {
    if works_within(program, next, to, steps.count) { can_work_to(program, from, to) }
  } by {
    prove works_within(program, next, to, max(steps.count, 0))
    has_steps(program, from, to, Steps { count: max(steps.count, 0) + 1 })
  }
}

pub proof fn step_is_real(arm: Arm, from: Int, to: Int) {
  require arm.unfolded.works_to(from, to)
  claim 0 <= to < arm.statuses.size and works_to(arm.program, arm.statuses[from], arm.statuses[to])

  prove is_unfolded(arm.program, arm.unfolded, arm.statuses, from)
}

pub proof fn path_is_real(arm: Arm, from: Int, to: Int) {
  require 0 <= from < arm.statuses.size, 0 <= to < arm.statuses.size, arm.unfolded.reaches(from, to)
  claim can_work_to(arm.program, arm.statuses[from], arm.statuses[to])

  goal = arm.statuses[to]
  has_steps(arm.program, goal, goal, Steps { count: 0 })
  prove every state, status in arm.statuses {
    every next, later in arm.statuses {
      if arm.unfolded.works_to(state, next) and can_work_to(arm.program, later, goal) {
        can_work_to(arm.program, status, goal)
      }
    }
  } by {
    step_is_real(arm, state, next)
    works_back(arm.program, status, later, goal)
  }

  // If the goal were out of reach at the start of the path, it would still be at the end.
  if not can_work_to(arm.program, arm.statuses[from], goal) {
    holds_along(
      arm.unfolded,
      from,
      to,
      state => arm.statuses.get(state) is some(status)
        and not can_work_to(arm.program, status, goal),
    )
  }
}

// The unfolded machine has each path that the program has.
pub proof fn keeps_path(arm: Arm, state: Int, from: Status, to: Status) {
  require arm.has(state, from), can_work_to(arm.program, from, to)
  claim arm.gets_to(state, to)

  prove every steps: Steps {
    if works_within(arm.program, from, to, steps.count) { arm.gets_to(state, to) }
  } by {
    keeps_steps(arm, state, from, to, steps.count)
  }
}

pub spec fn Arm.gets_to(self, state: Int, to: Status) -> Bool {
  any end, status in @statuses { status == to and @unfolded.reaches(state, end) }
}

proof fn keeps_steps(arm: Arm, state: Int, from: Status, to: Status, steps: Int) {
  require arm.has(state, from), works_within(arm.program, from, to, steps)
  decreases steps
  claim arm.gets_to(state, to)

  if from != to {
    next = first_step(arm.program, from, to, steps)
    keeps_steps(arm, arm.after_work(state, next), next, to, steps - 1)
  }
}

// Where the program goes first, on the way from one status to the other.
pub spec fn first_step(program: Program, from: Status, to: Status, steps: Int) -> Status {
  opaque

  require from != to, works_within(program, from, to, steps)
  claim steps > 0
    and works_to(program, from, result)
    and works_within(program, result, to, steps - 1)

  if work(program, from, false) is some(next) and works_within(program, next, to, steps - 1) {
    return next
  }

  work(program, from, true) else from
}

// Where the machine ends up if it takes the first way at each choice.
spec fn Arm.last_choice(self, state: Int) -> Int {
  decreases state
  claim @machine.reaches(state, result) and not @machine.is_doing(result, :working)
  claim if 0 <= state < @machine.states.size { 0 <= result < @machine.states.size }

  if not @machine.is_doing(state, :working) {
    reaches_itself(@machine, state)
    return state
  }

  next = @machine.outgoing(state)[0].target
  last = @last_choice(next)
  reaches_back(@machine, state, next, last)
  last
}

// An unfolded state that the arm can work its way to, where it stops working or loops for ever.
pub spec fn Arm.settled(self, state: Int) -> Int {
  opaque

  require 0 <= state < @statuses.size
  claim @unfolded.reaches(state, result) and @is_settled(result)

  goal = @last_choice(@state_of[state])
  prove can_arrive(@unfolded, @machine, @state_of, state, goal)
  arrival(@unfolded, @machine, @state_of, state, goal)
}

pub spec fn Arm.is_settled(self, state: Int) -> Bool {
  0 <= state < @state_of.size
    and is_at(@unfolded, @machine, @state_of, state, @state_of[state])
    and not @machine.is_doing(@state_of[state], :working)
}
