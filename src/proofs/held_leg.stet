// Why a loop that frozen readings can't leave holds the program.
part of route

spec fn Scout.keeps_tree(self, earlier: Scout, arm: Arm) -> Bool {
  every root: StateId {
    if earlier.is_tree(arm, root) { @is_tree(arm, root) }
  }
}

// The state reads one of these sensors, and they hold the arm there.
spec fn is_held_reading(arm: Arm, freezes: [Freeze], state: StateId) -> Bool {
  address = arm.unfolded.states.get(state)?.address else return false
  not (allows(arm.program, freezes, address, false) and allows(arm.program, freezes, address, true))
    and arm.is_held_by(freezes, state)
}

proof fn holds_if_trapped(arm: Arm, leg: HeldLeg, from: StateId, end: StateId) {
  require is_held_reading(arm, leg.freezes, end), always_reads(arm, from, leg.readings, end)
  require leg.address == arm.unfolded.states[end].address
  claim leg.always_holds(arm, from)
}
