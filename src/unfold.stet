// The first stage of the reduction, which runs a program along all of its paths.
part proofs/unfold

import ./controller { Activity, Controller, activity_of, is_inside }
import ./idle { Idleness, are_alike }
import ./machine { Edge, Machine }
import ./meaning { Status, next_instruction, work }
import ./memory { Budget }
import ./numbering { Numbering }
import ./program { Program }

const controller_bytes = 28 + numbering.slot_bytes

// A program's machine, and a status of the arm for each of its states. A state also stands for the
// statuses that differ from that one in idle counters alone.
pub data Unfolding { machine: Machine, statuses: ProofOnly<List<Status>> }

// Returns a machine with a state for each value that the controller can reach, with its idle
// counters cleared. The other counters and the calls are followed exactly, so every path in the
// machine is one that the program can take.
pub fn unfold(program: Program, idleness: Idleness, budget: Budget) -> Unfolding {
  proved require idleness.program == program
  claim if succeeds { unfolds(program, result.machine, result.statuses) }

  // No program takes its controller out of range. These three can only run out of 32-bit numbers,
  // which the budget prevents, or have a fault in the hash table, which is only tested.
  claim never panics except [Machine.add_state, Numbering.add, Numbering.grow]

  remaining = budget.less(idleness.bytes())
  var unfolded = Machine.new(), controllers = Numbering<Controller>.new()
  _ = controllers.add(Controller.new())  // This is state 0, where a new machine starts.
  while controllers.items.get(unfolded.states.size) is some(current) {
    spec statuses = statuses_of(controllers.items)

    invariant unfolded.start == 0 and statuses.size > 0 and statuses[0] == Status {}
    invariant unfolded.states.size <= statuses.size and unfolded.pending().is_empty()
    invariant every status in statuses { is_inside(program, status) }

    // The states that have been added are finished, and the other controllers are the queue.
    invariant every id in 0..unfolded.states.size { is_unfolded(program, unfolded, statuses, id) }

    spec before = unfolded
    spec known = statuses_of(controllers.items)
    activity = add_edges(edit unfolded, edit controllers, program, idleness, current)
    unfolded.add_state(activity, current.address)
    prove every id in 0..before.states.size {
      is_unfolded(program, unfolded, statuses_of(controllers.items), id)
    } by {
      prove unfolded.outgoing(id) == before.outgoing(id)
      prove is_unfolded(program, before, known, id)
    }

    remaining.check(unfolded.bytes() + controllers.items.size * controller_bytes)
  }

  Unfolding { machine: unfolded, statuses: proof_only(statuses_of(controllers.items)) }
}

// Adds the edges of the next state, and numbers the controllers that they lead to.
inline fn add_edges(
  edit unfolded: Machine,
  edit controllers: Numbering<Controller>,
  program: Program,
  idleness: Idleness,
  current: Controller,
) -> Activity {
  proved require idleness.program == program
  proved require unfolded.pending().is_empty() and is_inside(program, current.status())
  proved require every status in statuses_of(controllers.items) { is_inside(program, status) }
  claim result == activity_of(program, current.status())
  claim unfolded.extends(old unfolded) and unfolded.states.size == old unfolded.states.size
  claim (old controllers.items).is_prefix_of(controllers.items)
  claim every status in statuses_of(controllers.items) { is_inside(program, status) }
  claim are_ways(program, current.status(), unfolded.pending(), statuses_of(controllers.items))

  current.step(program, (message, next) => {
    invariant unfolded.extends(old unfolded) and unfolded.states.size == old unfolded.states.size
    invariant (old controllers.items).is_prefix_of(controllers.items)
    invariant every status in statuses_of(controllers.items) { is_inside(program, status) }
    invariant every i, edge in unfolded.pending() {
      is_way(program, current.status(), i, edge, statuses_of(controllers.items))
    }

    unfolded.add_edge(message, controllers.add(idleness.forget(next)))
  })
}

// The rest of this file defines the words that the claims use.

// The machine starts as the program does, and each state does just what the program does there.
pub spec fn unfolds(program: Program, machine: Machine, statuses: [Status]) -> Bool {
  statuses.size == machine.states.size
    and statuses.get(machine.start) == Status {}
    and every id in 0..statuses.size { is_unfolded(program, machine, statuses, id) }
}

pub spec fn is_unfolded(program: Program, machine: Machine, statuses: [Status], id: Int) -> Bool {
  0 <= id < statuses.size
    and id < machine.states.size
    and machine.states[id].address == statuses[id].address
    and machine.states[id].address < program.code.size
    and machine.states[id].activity == activity_of(program, statuses[id])
    and are_ways(program, statuses[id], machine.outgoing(id), statuses)
}

pub spec fn are_ways(program: Program, from: Status, edges: [Edge], statuses: [Status]) -> Bool {
  edges.size == way_count(program, from)
    and every i, edge in edges { is_way(program, from, i, edge, statuses) }
}

// The number of ways in which the next instruction can end.
spec fn way_count(program: Program, from: Status) -> Int {
  match next_instruction(program, from) {
    :halt => 0
    :receive(cases) => cases.size
    :sense(_, _) => 2
    else => if meaning.has_crashed(program, from) { 0 } else { 1 }
  }
}

// A receive's ways are in the order of its cases, and a sensor's are in the order off, on.
spec fn is_way(program: Program, from: Status, way: Int, edge: Edge, statuses: [Status]) -> Bool {
  if edge.target >= statuses.size { return false }
  to = statuses[edge.target]
  match next_instruction(program, from) {
    :send(message) => edge.message == message and are_alike(program, to, from.at(from.address + 1))
    :receive(cases) => {
      cases.get(way) is some(case)
        and edge.message == case.message
        and are_alike(program, to, from.at(case.target))
    }
    else => edge.message is none
      and work(program, from, way == 1) is some(next)
      and are_alike(program, to, next)
  }
}

spec fn statuses_of(controllers: [Controller]) -> [Status] {
  controllers.map(each => each.status())
}
