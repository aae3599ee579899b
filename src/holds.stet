// Finds the loops in which frozen sensors hold an arm, and the states that can lead to them.
//
// A sensor can freeze as late as it likes, so freezing never takes an arm anywhere new, and the
// worst that can happen is that all of them freeze at once. One pass covers any number of sensors.
part proofs/holds

import graph { Components }
import ./freeze { Freeze }
import ./groups { silent_graph, silent_groups }
import ./machine { Edge, Machine, StateId }
import ./meaning { allows }
import ./memory { Budget }
import ./program { Program }

// The lists have an entry for each state of the unfolded machine, or none if nothing freezes.
pub type Holds {
  pub readonly freezes: List<Freeze>,
  is_in_loop: List<Bool> = [],
  leads_to_loop: List<Bool> = [],
  pub readonly frozen: ProofOnly<Machine> = proof_only(Machine.new()),
}

// The sensors that are frozen at each value.
pub type Readings { pub readonly freezes: ProofOnly<List<Freeze>>, on: Set<Str>, off: Set<Str> }
  claim are_sensors(@freezes, true, @on) and are_sensors(@freezes, false, @off)

// What a graph and the search of it take, apart from the frozen machine.
const state_bytes = 48
const edge_bytes = 8

pub fn Holds.new(
  program: Program,
  unfolded: Machine,
  take freezes: List<Freeze>,
  budget: Budget,
) -> Holds {
  claim if succeeds {
    result.freezes == old freezes and result.misses_none(program, unfolded)
  }

  if freezes.is_empty() { return Holds { freezes } }

  budget.check(search_bytes(unfolded))
  (frozen, is_in_loop) = find_held_states(program, unfolded, freezes)
  leads_to_loop = silent_graph(unfolded).ancestors(is_in_loop)
  if not is_complete(unfolded, is_in_loop, leads_to_loop) {
    panic("the library finds every state that leads to a loop")
  }

  proof escapes_unless_marked(program, freezes, unfolded, frozen, is_in_loop, leads_to_loop)
  Holds { freezes, is_in_loop, leads_to_loop, frozen }
}

// Whether these freezes hold the arm at each state, be it in a loop or bound for one.
pub fn find_held(
  program: Program,
  unfolded: Machine,
  freezes: [Freeze],
  budget: Budget,
) -> List<Bool> {
  claim if succeeds { is_trap(program, freezes, unfolded, result) }

  budget.check(search_bytes(unfolded))
  readings = Readings.new(freezes)
  is_stopped = unfolded.states.map(state => state.activity is not :working)
  can_stop = silent_graph(frozen_machine(program, unfolded, readings)).ancestors(is_stopped)
  is_held = can_stop.map(is_set => not is_set)
  if not readings.trap(program, unfolded, is_held) {
    panic("the library finds every state that leads to a stop")
  }

  is_held
}

fn search_bytes(unfolded: Machine) -> Size {
  unfolded.bytes() + unfolded.states.size * state_bytes + unfolded.edges.size * edge_bytes
}

// The frozen machine is only kept for the proofs.
fn find_held_states(
  program: Program,
  unfolded: Machine,
  freezes: [Freeze],
) -> (ProofOnly<Machine>, List<Bool>) {
  claim is_frozen(program, freezes, unfolded, result.0) and are_loops(result.0, result.1)

  frozen = frozen_machine(program, unfolded, Readings.new(freezes))
  (proof_only(frozen), find_loops(frozen))
}

pub fn Holds.bytes(self) -> Size { @is_in_loop.size + @leads_to_loop.size }

// The state is part of a loop that the arm can't leave, once its sensors have frozen.
pub fn Holds.is_held_at(self, state: StateId) -> Bool {
  claim result == @has_in_loop(state)

  not @freezes.is_empty() and @is_in_loop[state]
}

// The arm can work its way into such a loop before they freeze, if it isn't there already.
pub fn Holds.is_ahead_of(self, state: StateId) -> Bool {
  claim result == @is_marked(state)

  not @freezes.is_empty() and @leads_to_loop[state]
}

pub fn Readings.new(freezes: [Freeze]) -> Readings {
  claim result.freezes == freezes

  var on = Set<Str>(), off = Set<Str>()
  for position, freeze in freezes {
    invariant are_sensors(freezes[..position], true, on)
      and are_sensors(freezes[..position], false, off)

    if freeze.is_on { on.add(freeze.sensor) } else { off.add(freeze.sensor) }
  }

  Readings { freezes: proof_only(freezes), on, off }
}

// Whether an instruction can still end in this way. A sensor's ways are in the order off, on.
pub fn Readings.allow(self, program: Program, address: Size, way: Size) -> Bool {
  claim result == allows(program, @freezes, address, way == 1)

  :sense(sensor, _) = program.code[address] else return true
  name = program.names[sensor]
  not if way == 1 { @off.has(name) } else { @on.has(name) }
}

// Whether an arm that's at one of the flagged states can only work its way among them.
pub fn Readings.trap(self, program: Program, unfolded: Machine, is_inside: [Bool]) -> Bool {
  claim if result { is_trap(program, @freezes, unfolded, is_inside) }

  is_inside.size == unfolded.states.size and every id, state in unfolded.states {
    not is_inside[id]
      or (state.activity is :working and every way, edge in unfolded.edges_from(id) {
        not @allow(program, state.address, way) or is_inside[edge.target]
      })
  }
}

// The same states, without the readings that frozen sensors can't give.
fn frozen_machine(program: Program, unfolded: Machine, readings: Readings) -> Machine {
  claim is_frozen(program, readings.freezes, unfolded, result)

  var frozen = Machine.new()
  for id, state in unfolded.states {
    invariant frozen.states.size == id and frozen.pending().is_empty()

    spec before = frozen
    if state.activity is not :working {
      frozen.add_copy(unfolded, id)
      continue
    }

    for way, edge in unfolded.edges_from(id) {
      invariant frozen.extends(before) and frozen.states.size == id
      invariant every kept in frozen.pending() {
        is_allowed(program, readings.freezes, unfolded, id, kept)
      }

      if readings.allow(program, state.address, way) { frozen.add_edge(none, edge.target) }
    }

    frozen.add_state(:working, state.address)
  }

  frozen
}

// A loop is a group of working states with no way out.
fn find_loops(frozen: Machine) -> List<Bool> {
  claim are_loops(frozen, result)

  groups = silent_groups(frozen)
  is_loop = List.filled_by(groups.count, group => {
    groups.members(group).all(member => stays_in_group(frozen, groups, member))
  })

  is_in_loop = groups.labels.map(group => is_loop[group])
  prove every state in 0..frozen.states.size { can_end(frozen, is_in_loop, state) } by {
    ends_somewhere(frozen, groups, is_in_loop, state)
  }

  is_in_loop
}

fn stays_in_group(frozen: Machine, groups: Components, state: StateId) -> Bool {
  claim result == is_inner(frozen, groups.labels, state)

  frozen.states[state].activity is :working
    and frozen.edges_from(state).all(edge => groups.labels[edge.target] == groups.labels[state])
}

// The graph library's search isn't proved, so this checks its answer, in one pass over the edges.
fn is_complete(unfolded: Machine, is_in_loop: [Bool], leads_to_loop: [Bool]) -> Bool {
  claim if result { marks_every_way(unfolded, is_in_loop, leads_to_loop) }

  leads_to_loop.size == unfolded.states.size and every state, is_marked in leads_to_loop {
    is_marked
      or (not is_in_loop[state]
        and unfolded.edges_from(state)
          .all(edge => edge.message is not none or not leads_to_loop[edge.target]))
  }
}

// The rest of this file defines the words that the claims use.

pub spec fn Holds.has_in_loop(self, state: Int) -> Bool {
  not @freezes.is_empty() and @is_in_loop.get(state) == true
}

pub spec fn Holds.is_marked(self, state: Int) -> Bool {
  not @freezes.is_empty() and @leads_to_loop.get(state) == true
}

// With its sensors frozen, the arm can always get to a loop or stop working. From a state that
// isn't marked it can stop, and it can only work its way to others that aren't marked.
pub spec fn Holds.misses_none(self, program: Program, unfolded: Machine) -> Bool {
  opaque
  @freezes.is_empty()
    or (is_frozen(program, @freezes, unfolded, @frozen) and every state in 0..unfolded.states.size {
      @can_end(state)
        and if not @is_marked(state) {
          can_escape(@frozen, state) and every edge in unfolded.outgoing(state) {
            if edge.message is none { not @is_marked(edge.target) }
          }
        }
    })
}

pub spec fn Holds.can_end(self, state: Int) -> Bool { can_end(@frozen, @is_in_loop, state) }

pub spec fn is_trap(
  program: Program,
  freezes: [Freeze],
  unfolded: Machine,
  is_inside: [Bool],
) -> Bool {
  every id, state in unfolded.states {
    if is_inside.get(id) == true {
      state.activity is :working and every way, edge in unfolded.outgoing(id) {
        if allows(program, freezes, state.address, way == 1) { is_inside.get(edge.target) == true }
      }
    }
  }
}

pub spec fn can_escape(frozen: Machine, state: Int) -> Bool {
  any end in 0..frozen.states.size {
    frozen.reaches(state, end) and not frozen.is_doing(end, :working)
  }
}

// It has the unfolded machine's states, and no silent steps but those that the freezes allow.
pub spec fn is_frozen(
  program: Program,
  freezes: [Freeze],
  unfolded: Machine,
  frozen: Machine,
) -> Bool {
  frozen.states.size == unfolded.states.size and every id in 0..frozen.states.size {
    is_frozen_state(program, freezes, unfolded, frozen, id)
  }
}

pub spec fn is_frozen_state(
  program: Program,
  freezes: [Freeze],
  unfolded: Machine,
  frozen: Machine,
  id: Int,
) -> Bool {
  frozen.is_doing(id, :working) == unfolded.is_doing(id, :working)
    and if frozen.is_doing(id, :working) {
      every edge in frozen.outgoing(id) { is_allowed(program, freezes, unfolded, id, edge) }
    }
}

pub spec fn is_allowed(
  program: Program,
  freezes: [Freeze],
  unfolded: Machine,
  id: Int,
  kept: Edge,
) -> Bool {
  state = unfolded.states.get(id) else return false
  kept.message is none and any way, edge in unfolded.outgoing(id) {
    edge.target == kept.target and allows(program, freezes, state.address, way == 1)
  }
}

spec fn are_sensors(freezes: [Freeze], is_on: Bool, names: Set<Str>) -> Bool {
  every name: Text {
    names.has(name) == any freeze in freezes { freeze.sensor == name and freeze.is_on == is_on }
  }
}
