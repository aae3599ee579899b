// One arm's program, reduced to a small machine of sends and receives.
part proofs/arm, proofs/freezing

import ./collapse { collapse }
import ./faithful { is_faithful }
import ./freeze { Freeze }
import ./holds { Holds }
import ./idle { Idleness }
import ./machine { Edge, Machine, Reduction, StateId }
import ./meaning { Status }
import ./memory { Budget }
import ./merge { WayOrder, merge }
import ./program { Program }
import ./shorten { shorten }
import ./unfold { Unfolding, unfold, unfolds }

pub type Arm {
  pub readonly program: Frozen<Program>,  // It's shared, so that checking it again takes no copy.
  pub readonly machine: Machine,
  // These two lead from a path in the machine back to a path in the program.
  pub readonly unfolded: Machine,
  pub readonly state_of: List<StateId>,
  pub readonly statuses: ProofOnly<List<Status>>,
  pub readonly holds: Holds,
  is_risky: List<Bool>,  // This is what `risky_edges` says of the machine.
}
  claim unfolds(@program, @unfolded, @statuses)
  claim is_faithful(@unfolded, @machine, @state_of) and @machine.choices_end()
  claim @holds.misses_none(@program, @unfolded)
  claim marks_risks(@unfolded, @holds, @machine, @state_of, @is_risky)

pub fn Arm.new(
  take program: Frozen<Program>,
  budget: Budget,
  take freezes: List<Freeze> = [],
) -> Arm {
  claim if succeeds {
    result.program == old program and result.holds.freezes == old freezes
  }

  for_tables = budget.less(program.bytes())
  unfolding = unfold(program, Idleness.new(program, for_tables), for_tables)
  Unfolding { machine: unfolded, statuses } = take unfolding
  holds = Holds.new(program, unfolded, freezes, for_tables.less(unfolded.bytes()))
  remaining = for_tables.less(unfolded.bytes() + holds.bytes())

  // Some states only look alike while every reading is still there, and others only once the
  // readings that decide nothing are gone.
  var reduction = shorten(unfolded, program.code, remaining)
  reduction.then(
    merge_by_risk(unfolded, holds, reduction, :matters, remaining.less(reduction.bytes()))
  )
  reduction.then(collapse(reduction.machine, remaining.less(reduction.bytes())))

  // A loop's exits are in an order that a tally can change. A reading's ways weren't, and merging
  // more of those can leave a larger machine in the end.
  reduction.then(
    merge_by_risk(unfolded, holds, reduction, :ignored, remaining.less(reduction.bytes()))
  )

  // Merging can leave a choice whose ways all lead to the same state.
  reduction.then(collapse(reduction.machine, remaining.less(reduction.bytes())))
  is_risky = risky_edges(unfolded, holds, reduction, remaining.less(reduction.bytes()))

  Arm {
    program,
    machine: take reduction.machine,
    unfolded,
    state_of: take reduction.state_of,
    statuses,
    holds,
    is_risky,
  }
}

// A machine has no states for its polling loops, so it's the messages before them that differ.
fn merge_by_risk(
  unfolded: Machine,
  holds: Holds,
  reduction: Reduction,
  order: WayOrder,
  budget: Budget,
) -> Reduction {
  claim if succeeds and reduction.machine.is_closed() {
    is_faithful(reduction.machine, result.machine, result.state_of)
  }

  is_risky = risky_edges(unfolded, holds, reduction, budget)
  merge(reduction.machine, order, budget.less(is_risky.size), is_risky)
}

// For each edge of the reduced machine, whether it's a message after which the arm can be held
// before its next one. The list is empty if nothing freezes.
fn risky_edges(
  unfolded: Machine,
  holds: Holds,
  reduction: Reduction,
  budget: Budget,
) -> List<Bool> {
  claim if succeeds {
    marks_risks(unfolded, holds, reduction.machine, reduction.state_of, result)
  }

  if holds.freezes.is_empty() { return [] }

  budget.check(reduction.machine.edges.size)
  var is_risky = List.filled(reduction.machine.edges.size, false)
  for state, reduced in reduction.state_of {
    for position, edge in unfolded.edges_from(state) {
      invariant marks_edges(
        unfolded.outgoing(state)[..position],
        holds,
        reduction.machine,
        reduced,
        is_risky,
      )

      if edge.message is not none and holds.is_ahead_of(edge.target) {
        is_risky[reduction.machine.first_edge(reduced) + position] = true
      }
    }
  }

  is_risky
}

// Frozen sensors can hold the arm before its first message.
pub fn Arm.risks_start(self) -> Bool { @holds.is_ahead_of(@unfolded.start) }

// They can hold it after it leaves a state of its machine by this message, and before the next.
pub fn Arm.risks(self, state: StateId, taken: Edge) -> Bool {
  claim result or not @is_risk(state, taken)

  not @is_risky.is_empty() and any position, edge in @machine.edges_from(state) {
    edge == taken and @is_risky[@machine.first_edge(state) + position]
  }
}

pub fn Arm.bytes(self) -> Size {
  tables = @state_of.size * machine.id_bytes + @holds.bytes() + @is_risky.size
  @program.bytes() + @machine.bytes() + @unfolded.bytes() + tables
}

// The rest of this file defines the words that the claims use.

pub spec fn Arm.is_risk(self, state: Int, taken: Edge) -> Bool {
  any position, edge in @machine.outgoing(state) {
    edge == taken and is_flagged(@machine, @is_risky, state, position)
  }
}

spec fn is_flagged(machine: Machine, is_risky: [Bool], state: Int, position: Int) -> Bool {
  is_risky.get(machine.edges_before(state) + position) == true
}

// Each message that leads to a marked state is flagged in the reduced machine.
spec fn marks_risks(
  unfolded: Machine,
  holds: Holds,
  machine: Machine,
  state_of: [StateId],
  is_risky: [Bool],
) -> Bool {
  opaque
  every state, reduced in state_of {
    marks_edges(unfolded.outgoing(state), holds, machine, reduced, is_risky)
  }
}

spec fn marks_edges(
  edges: [Edge],
  holds: Holds,
  machine: Machine,
  reduced: Int,
  is_risky: [Bool],
) -> Bool {
  every position, edge in edges {
    if edge.message is not none and holds.is_marked(edge.target) {
      is_flagged(machine, is_risky, reduced, position)
    }
  }
}
