// One arm's program, reduced to a small machine of sends and receives.
part proofs/arm, proofs/freezing

import ./collapse { collapse }
import ./faithful { is_faithful }
import ./freeze { Freeze }
import ./holds { Holds }
import ./idle { Idleness }
import ./machine { Edge, Machine, Reduction, StateId }
import ./meaning { Status }
import ./memory { Budget }
import ./merge { WayOrder, merge }
import ./program { Program }
import ./shorten { shorten }
import ./unfold { Unfolding, unfold, unfolds }

pub type Arm {
  pub readonly program: Frozen<Program>,  // It's shared, so that checking it again takes no copy.
  pub readonly machine: Machine,
  // These two lead from a path in the machine back to a path in the program.
  pub readonly unfolded: Machine,
  pub readonly state_of: List<StateId>,
  pub readonly statuses: ProofOnly<List<Status>>,
  pub readonly holds: Holds,
  at_risk_after: List<Bool>,  // This is what `find_risks` says of the machine.
}
  claim unfolds(@program, @unfolded, @statuses)
  claim is_faithful(@unfolded, @machine, @state_of) and @machine.choices_end()
  claim @holds.misses_none(@program, @unfolded)
  claim lists_risks(@unfolded, @holds, @machine, @state_of, @at_risk_after)

pub fn Arm.new(
  take program: Frozen<Program>,
  budget: Budget,
  take freezes: List<Freeze> = [],
) -> Arm {
  claim if succeeds {
    result.program == old program and result.holds.freezes == old freezes
  }

  for_tables = budget.less(program.bytes())
  unfolding = unfold(program, Idleness.new(program, for_tables), for_tables)
  Unfolding { machine: unfolded, statuses } = take unfolding
  holds = Holds.new(program, unfolded, freezes, for_tables.less(unfolded.bytes()))
  remaining = for_tables.less(unfolded.bytes() + holds.bytes())
  var reduction = reduce(program, unfolded, holds, remaining)
  at_risk_after = find_risks(unfolded, holds, reduction, remaining.less(reduction.bytes()))

  Arm {
    program,
    machine: take reduction.machine,
    unfolded,
    state_of: take reduction.state_of,
    statuses,
    holds,
    at_risk_after,
  }
}

// The search meets every combination of two machines' states, so a counter that's left in either
// can multiply its memory. These passes go after the counters that don't affect the messages.
fn reduce(program: Program, unfolded: Machine, holds: Holds, budget: Budget) -> Reduction {
  proved require unfolded.is_closed()
  claim if succeeds {
    is_faithful(unfolded, result.machine, result.state_of) and result.machine.choices_end()
  }

  // 1. Skip the silent steps that aren't readings. A counter's values can take different steps
  // between the same two readings, and the next pass would keep them apart for that.
  var reduction = shorten(unfolded, program.code, budget)

  // 2. Merge the states that go on to the same readings and messages, which removes a counter that
  // never decides one. This can't wait, since pass 3 drops a reading whose two ways lead to one
  // state. If that's so at only some of a counter's values, those would stand out for good. Merging
  // readings that have off and on the other way round can cause the same, so their order matters.
  reduction.then(
    merge_keeping_risks(unfolded, holds, reduction, :matters, budget.less(reduction.bytes()))
  )

  // 3. Drop the readings that decide nothing, and make each polling loop one choice of its exits,
  // or skip it if it has one exit. Until then, a state that polls differs from one that doesn't.
  reduction.then(collapse(reduction.machine, budget.less(reduction.bytes())))

  // 4. Merge again, which removes a counter that only decided whether or where the arm polled.
  // Pass 3 lists a choice's exits by address, and a tally can reorder those at the same one. So
  // their order is ignored, or the tally could keep all of another counter's values apart.
  reduction.then(
    merge_keeping_risks(unfolded, holds, reduction, :ignored, budget.less(reduction.bytes()))
  )

  // 5. Drop the choices whose ways now all lead to one state. This also numbers the states so that
  // each choice leads to earlier ones, which `Machine.find_waits` needs and merging doesn't keep.
  reduction.then(collapse(reduction.machine, budget.less(reduction.bytes())))
  reduction
}

// Merges the states that behave alike, unless a message leaves the arm at risk from only one of
// them. Once polling loops are gone, nothing else tells those apart. If they were merged, the
// search would see a risk that the program doesn't have there.
fn merge_keeping_risks(
  unfolded: Machine,
  holds: Holds,
  reduction: Reduction,
  order: WayOrder,
  budget: Budget,
) -> Reduction {
  claim if succeeds and reduction.machine.is_closed() {
    is_faithful(reduction.machine, result.machine, result.state_of)
  }

  at_risk_after = find_risks(unfolded, holds, reduction, budget)
  merge(reduction.machine, order, budget.less(at_risk_after.size), at_risk_after)
}

// For each edge of the reduced machine, whether it's a message that leaves the arm at risk, as
// holds.stet defines that. The list is empty if nothing freezes.
fn find_risks(unfolded: Machine, holds: Holds, reduction: Reduction, budget: Budget) -> List<Bool> {
  claim if succeeds {
    lists_risks(unfolded, holds, reduction.machine, reduction.state_of, result)
  }

  if holds.freezes.is_empty() { return [] }

  budget.check(reduction.machine.edges.size)
  var at_risk_after = List.filled(reduction.machine.edges.size, false)
  for state, reduced in reduction.state_of {
    for position, edge in unfolded.edges_from(state) {
      invariant lists_risks_of(
        unfolded.outgoing(state)[..position],
        holds,
        reduction.machine,
        reduced,
        at_risk_after,
      )

      if edge.message is not none and holds.is_at_risk(edge.target) {
        at_risk_after[reduction.machine.first_edge(reduced) + position] = true
      }
    }
  }

  at_risk_after
}

pub fn Arm.starts_at_risk(self) -> Bool { @holds.is_at_risk(@unfolded.start) }

// Whether the arm is at risk once it has left a state of its machine by this message.
pub fn Arm.is_at_risk_after(self, state: StateId, taken: Edge) -> Bool {
  claim result or not @has_at_risk_after(state, taken)

  not @at_risk_after.is_empty() and any position, edge in @machine.edges_from(state) {
    edge == taken and @at_risk_after[@machine.first_edge(state) + position]
  }
}

pub fn Arm.bytes(self) -> Size {
  tables = @state_of.size * machine.id_bytes + @holds.bytes() + @at_risk_after.size
  @program.bytes() + @machine.bytes() + @unfolded.bytes() + tables
}

// The rest of this file defines the words that the claims use.

pub spec fn Arm.has_at_risk_after(self, state: Int, taken: Edge) -> Bool {
  any position, edge in @machine.outgoing(state) {
    edge == taken and is_risk_listed(@machine, @at_risk_after, state, position)
  }
}

spec fn is_risk_listed(machine: Machine, at_risk_after: [Bool], state: Int, position: Int) -> Bool {
  at_risk_after.get(machine.edges_before(state) + position) == true
}

// Each message that leaves the unfolded machine at risk is listed for the reduced one.
spec fn lists_risks(
  unfolded: Machine,
  holds: Holds,
  machine: Machine,
  state_of: [StateId],
  at_risk_after: [Bool],
) -> Bool {
  opaque
  every state, reduced in state_of {
    lists_risks_of(unfolded.outgoing(state), holds, machine, reduced, at_risk_after)
  }
}

spec fn lists_risks_of(
  edges: [Edge],
  holds: Holds,
  machine: Machine,
  reduced: Int,
  at_risk_after: [Bool],
) -> Bool {
  every position, edge in edges {
    if edge.message is not none and holds.has_at_risk(edge.target) {
      is_risk_listed(machine, at_risk_after, reduced, position)
    }
  }
}
