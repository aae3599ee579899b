// Finds the loops in which frozen sensors hold an arm, and the states that can lead to them.
//
// A sensor can freeze as late as it likes, so freezing never takes an arm anywhere new, and the
// worst that can happen is that all of them freeze at once. One pass covers any number of sensors.
import graph { Components }
import ./freeze { Freeze }
import ./groups { silent_graph, silent_groups }
import ./machine { Machine, StateId }
import ./memory { Budget }
import ./program { Program }

// The lists have an entry for each state of the unfolded machine, or none if nothing freezes.
pub type Holds {
  pub readonly freezes: List<Freeze>,
  is_in_loop: List<Bool> = [],
  leads_to_loop: List<Bool> = [],
}

// The sensors that are frozen at each value.
pub type Readings { on: Set<Str>, off: Set<Str> }

// What a graph and the search of it take, apart from the frozen machine.
const state_bytes = 48
const edge_bytes = 8

pub fn Holds.new(
  program: Program,
  unfolded: Machine,
  take freezes: List<Freeze>,
  budget: Budget,
) -> Holds {
  if freezes.is_empty() { return Holds { freezes } }

  budget.check(
    unfolded.bytes() + unfolded.states.size * state_bytes + unfolded.edges.size * edge_bytes
  )

  is_in_loop = find_loops(frozen_machine(program, unfolded, Readings.new(freezes)))
  leads_to_loop = silent_graph(unfolded).ancestors(is_in_loop)
  if not is_complete(unfolded, is_in_loop, leads_to_loop) {
    panic("the library finds every state that leads to a loop")
  }

  Holds { freezes, is_in_loop, leads_to_loop }
}

pub fn Holds.bytes(self) -> Size { @is_in_loop.size + @leads_to_loop.size }

// The state is part of a loop that the arm can't leave, once its sensors have frozen.
pub fn Holds.is_held_at(self, state: StateId) -> Bool {
  not @freezes.is_empty() and @is_in_loop[state]
}

// The arm can work its way into such a loop before they freeze, if it isn't there already.
pub fn Holds.is_ahead_of(self, state: StateId) -> Bool {
  not @freezes.is_empty() and @leads_to_loop[state]
}

pub fn Readings.new(freezes: [Freeze]) -> Readings {
  var on = Set<Str>(), off = Set<Str>()
  for freeze in freezes {
    if freeze.is_on { on.add(freeze.sensor) } else { off.add(freeze.sensor) }
  }

  Readings { on, off }
}

// Whether an instruction can still end in this way. A sensor's ways are in the order off, on.
pub fn Readings.allow(self, program: Program, address: Size, way: Size) -> Bool {
  :sense(sensor, _) = program.code[address] else return true
  name = program.names[sensor]
  not if way == 1 { @off.has(name) } else { @on.has(name) }
}

// The same states, without the readings that frozen sensors can't give.
fn frozen_machine(program: Program, unfolded: Machine, readings: Readings) -> Machine {
  var frozen = Machine.new()
  for id, state in unfolded.states {
    if state.activity is not :working {
      frozen.add_copy(unfolded, id)
      continue
    }

    for way, edge in unfolded.edges_from(id) {
      if readings.allow(program, state.address, way) { frozen.add_edge(none, edge.target) }
    }

    frozen.add_state(:working, state.address)
  }

  frozen
}

// A loop is a group of working states with no way out.
fn find_loops(frozen: Machine) -> List<Bool> {
  groups = silent_groups(frozen)
  is_loop = List.filled_by(groups.count, group => {
    groups.members(group).all(member => stays_in_group(frozen, groups, member))
  })

  groups.labels.map(group => is_loop[group])
}

fn stays_in_group(frozen: Machine, groups: Components, state: StateId) -> Bool {
  frozen.states[state].activity is :working
    and frozen.edges_from(state).all(edge => groups.labels[edge.target] == groups.labels[state])
}

// The graph library's search isn't proved, so this checks its answer, in one pass over the edges.
fn is_complete(unfolded: Machine, is_in_loop: [Bool], leads_to_loop: [Bool]) -> Bool {
  every state, is_marked in leads_to_loop {
    is_marked
      or (not is_in_loop[state]
        and unfolded.edges_from(state)
          .all(edge => edge.message is not none or not leads_to_loop[edge.target]))
  }
}
