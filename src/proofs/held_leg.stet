// Why a loop that frozen readings can't leave holds the program.
part of route

import ../meaning { can_work_frozen, work_frozen, works_frozen_within }

spec fn Scout.keeps_tree(self, earlier: Scout, arm: Arm) -> Bool {
  every root: StateId {
    if earlier.is_tree(arm, root) { @is_tree(arm, root) }
  }
}

spec fn Scout.is_inside(self, arm: Arm, state: Int) -> Bool {
  @has_reached(state) and arm.holds.has_in_loop(state)
}

spec fn Scout.traps(self, arm: Arm, end: StateId, freezes: [Freeze]) -> Bool {
  address = arm.unfolded.states.get(end)?.address else return false
  not (allows(arm.program, freezes, address, false) and allows(arm.program, freezes, address, true))
    and @is_inside(arm, end)
    and @is_closed(arm, freezes)
}

spec fn Scout.is_closed(self, arm: Arm, freezes: [Freeze]) -> Bool {
  every id, state in arm.unfolded.states {
    if @is_inside(arm, id) {
      state.activity is :working and every way, edge in arm.unfolded.outgoing(id) {
        if allows(arm.program, freezes, state.address, way == 1) { @is_inside(arm, edge.target) }
      }
    }
  }
}

proof fn holds_if_trapped(arm: Arm, scout: Scout, leg: HeldLeg, from: StateId, end: StateId) {
  require scout.traps(arm, end, leg.freezes), always_reads(arm, from, leg.readings, end)
  require leg.address == arm.unfolded.states[end].address
  claim leg.always_holds(arm, from)

  prove every stop: Status {
    if arm.has(end, stop) {
      stop.address == leg.address and is_held(arm.program, leg.freezes, stop)
    }
  } by {
    prove every later: Status {
      every steps: Steps {
        if works_frozen_within(arm.program, leg.freezes, stop, later, steps.count) {
          work(arm.program, later, false) is not none
        }
      }
    } by {
      works_on(arm, scout, leg.freezes, end, stop, later, steps.count)
    }
  }
}

proof fn works_on(
  arm: Arm,
  scout: Scout,
  freezes: [Freeze],
  state: Int,
  from: Status,
  to: Status,
  steps: Int,
) {
  require scout.is_closed(arm, freezes), scout.is_inside(arm, state), arm.has(state, from)
  require works_frozen_within(arm.program, freezes, from, to, steps)
  decreases steps
  claim work(arm.program, to, false) is not none

  keeps_ways(arm, state, from)
  if from != to {
    is_on = not (work_frozen(arm.program, freezes, from, false) is some(off)
      and works_frozen_within(arm.program, freezes, off, to, steps - 1))
    next = work(arm.program, from, is_on) else from
    way = Int(is_on and next_instruction(arm.program, from) is :sense(_, _))
    works_on(arm, scout, freezes, arm.unfolded.outgoing(state)[way].target, next, to, steps - 1)
  }
}
