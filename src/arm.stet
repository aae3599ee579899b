// One arm's program, reduced to a small machine of sends and receives.
part proofs/arm

import ./collapse { collapse }
import ./faithful { is_faithful }
import ./idle { Idleness }
import ./machine { Machine, StateId }
import ./meaning { Status }
import ./memory { Budget }
import ./merge { merge }
import ./program { Program }
import ./shorten { shorten }
import ./unfold { Unfolding, unfold, unfolds }

pub type Arm {
  pub readonly program: Program,
  pub readonly machine: Machine,
  // These two lead from a path in the machine back to a path in the program.
  pub readonly unfolded: Machine,
  pub readonly state_of: List<StateId>,
  pub readonly statuses: ProofOnly<List<Status>>,
}
  claim unfolds(@program, @unfolded, @statuses)
  claim is_faithful(@unfolded, @machine, @state_of) and @machine.choices_end()

pub fn Arm.new(take program: Program, budget: Budget) -> Arm {
  claim if succeeds { result.program == old program }

  for_tables = budget.less(program.bytes())
  unfolding = unfold(program, Idleness.new(program, for_tables), for_tables)
  Unfolding { machine: unfolded, statuses } = take unfolding
  remaining = for_tables.less(unfolded.bytes())

  // Some states only look alike while every reading is still there, and others only once the
  // readings that decide nothing are gone.
  var reduction = shorten(unfolded, remaining)
  reduction.then(merge(reduction.machine, remaining.less(reduction.bytes())))
  reduction.then(collapse(reduction.machine, remaining.less(reduction.bytes())))
  reduction.then(merge(reduction.machine, remaining.less(reduction.bytes())))

  // Merging can leave a choice whose ways all lead to the same state.
  reduction.then(collapse(reduction.machine, remaining.less(reduction.bytes())))

  Arm {
    program,
    machine: take reduction.machine,
    unfolded,
    state_of: take reduction.state_of,
    statuses,
  }
}

pub fn Arm.bytes(self) -> Size {
  @program.bytes() + @machine.bytes() + @unfolded.bytes() + @state_of.size * machine.id_bytes
}
