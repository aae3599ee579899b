// Finds where frozen sensors can hold an arm. Three terms describe its states, here and elsewhere,
// and each takes in the one before:
// - The arm is *in a loop* at the states that it goes round for good once its sensors have frozen.
// - It's *held* wherever they leave it no way to stop working, so it's in a loop or bound for one.
// - It's *at risk* wherever it can go on to be held without a message, by any readings on the way.
//
// A sensor can freeze as late as it likes, so freezing never takes an arm anywhere new, and the
// worst that can happen is that all of them freeze at once. One pass covers any number of sensors.
part proofs/holds

import graph { Components }
import ./freeze { Freeze }
import ./groups { silent_graph, silent_groups }
import ./machine { Edge, Machine, StateId }
import ./meaning { allows }
import ./memory { Budget }
import ./program { Program }

// The lists have an entry for each state of the unfolded machine, or none if nothing freezes.
pub type Holds {
  pub readonly freezes: List<Freeze>,
  in_loop: List<Bool> = [],
  at_risk: List<Bool> = [],
  pub readonly frozen: ProofOnly<Machine> = proof_only(Machine.new()),
}

// The names of the sensors that are frozen at each value.
pub type FrozenSensors {
  pub readonly freezes: ProofOnly<List<Freeze>>,
  on: Set<Str>,
  off: Set<Str>,
}
  claim are_sensors(@freezes, true, @on) and are_sensors(@freezes, false, @off)

// What a graph and the search of it take, apart from the frozen machine.
const state_bytes = 48
const edge_bytes = 8

pub fn Holds.new(
  program: Program,
  unfolded: Machine,
  take freezes: List<Freeze>,
  budget: Budget,
) -> Holds {
  claim if succeeds {
    result.freezes == old freezes and result.misses_none(program, unfolded)
  }

  if freezes.is_empty() { return Holds { freezes } }

  budget.check(search_bytes(unfolded))
  (frozen, in_loop) = find_loop_states(program, unfolded, freezes)
  at_risk = silent_graph(unfolded).ancestors(in_loop)
  if not is_complete(unfolded, in_loop, at_risk) {
    panic("the library finds every state that leads to a loop")
  }

  proof escapes_unless_at_risk(program, freezes, unfolded, frozen, in_loop, at_risk)
  Holds { freezes, in_loop, at_risk, frozen }
}

// For each state, whether these freezes hold the arm there.
pub fn find_held(
  program: Program,
  unfolded: Machine,
  freezes: [Freeze],
  budget: Budget,
) -> List<Bool> {
  claim if succeeds { is_trap(program, freezes, unfolded, result) }

  budget.check(search_bytes(unfolded))
  sensors = FrozenSensors.new(freezes)
  is_stopped = unfolded.states.map(state => state.activity is not :working)
  can_stop = silent_graph(frozen_machine(program, unfolded, sensors)).ancestors(is_stopped)
  is_held = can_stop.map(is_set => not is_set)
  if not sensors.trap(program, unfolded, is_held) {
    panic("the library finds every state that leads to a stop")
  }

  is_held
}

fn search_bytes(unfolded: Machine) -> Size {
  unfolded.bytes() + unfolded.states.size * state_bytes + unfolded.edges.size * edge_bytes
}

// The frozen machine is only kept for the proofs.
fn find_loop_states(
  program: Program,
  unfolded: Machine,
  freezes: [Freeze],
) -> (ProofOnly<Machine>, List<Bool>) {
  claim is_frozen(program, freezes, unfolded, result.0) and are_loops(result.0, result.1)

  frozen = frozen_machine(program, unfolded, FrozenSensors.new(freezes))
  (proof_only(frozen), find_loops(frozen))
}

pub fn Holds.bytes(self) -> Size { @in_loop.size + @at_risk.size }

pub fn Holds.is_in_loop(self, state: StateId) -> Bool {
  claim result == @has_in_loop(state)

  not @freezes.is_empty() and @in_loop[state]
}

pub fn Holds.is_at_risk(self, state: StateId) -> Bool {
  claim result == @has_at_risk(state)

  not @freezes.is_empty() and @at_risk[state]
}

pub fn FrozenSensors.new(freezes: [Freeze]) -> FrozenSensors {
  claim result.freezes == freezes

  var on = Set<Str>(), off = Set<Str>()
  for position, freeze in freezes {
    invariant are_sensors(freezes[..position], true, on)
      and are_sensors(freezes[..position], false, off)

    if freeze.is_on { on.add(freeze.sensor) } else { off.add(freeze.sensor) }
  }

  FrozenSensors { freezes: proof_only(freezes), on, off }
}

// Whether an instruction can still end in this way. A sensor's ways are in the order off, on.
pub fn FrozenSensors.allow(self, program: Program, address: Size, way: Size) -> Bool {
  claim result == allows(program, @freezes, address, way == 1)

  :sense(sensor, _) = program.code[address] else return true
  name = program.names[sensor]
  not if way == 1 { @off.has(name) } else { @on.has(name) }
}

// Whether an arm that's at one of the states inside can only work its way among them.
pub fn FrozenSensors.trap(self, program: Program, unfolded: Machine, is_inside: [Bool]) -> Bool {
  claim if result { is_trap(program, @freezes, unfolded, is_inside) }

  is_inside.size == unfolded.states.size and every id, state in unfolded.states {
    not is_inside[id]
      or (state.activity is :working and every way, edge in unfolded.edges_from(id) {
        not @allow(program, state.address, way) or is_inside[edge.target]
      })
  }
}

// The same states, without the readings that frozen sensors can't give.
fn frozen_machine(program: Program, unfolded: Machine, sensors: FrozenSensors) -> Machine {
  claim is_frozen(program, sensors.freezes, unfolded, result)

  var frozen = Machine.new()
  for id, state in unfolded.states {
    invariant frozen.states.size == id and frozen.pending().is_empty()

    if state.activity is not :working {
      frozen.add_copy(unfolded, id)
      continue
    }

    for way, edge in unfolded.edges_from(id) {
      invariant every kept in frozen.pending() {
        is_allowed(program, sensors.freezes, unfolded, id, kept)
      }

      if sensors.allow(program, state.address, way) { frozen.add_edge(none, edge.target) }
    }

    frozen.add_state(:working, state.address)
  }

  frozen
}

// A loop is a group of working states with no way out.
fn find_loops(frozen: Machine) -> List<Bool> {
  claim are_loops(frozen, result)

  groups = silent_groups(frozen)
  is_loop = List.filled_by(groups.count, group => {
    groups.members(group).all(member => stays_in_group(frozen, groups, member))
  })

  in_loop = groups.labels.map(group => is_loop[group])
  prove every state in 0..frozen.states.size { can_end(frozen, in_loop, state) } by {
    ends_somewhere(frozen, groups, in_loop, state)
  }

  in_loop
}

fn stays_in_group(frozen: Machine, groups: Components, state: StateId) -> Bool {
  claim result == is_inner(frozen, groups.labels, state)

  frozen.states[state].activity is :working
    and frozen.edges_from(state).all(edge => groups.labels[edge.target] == groups.labels[state])
}

// The graph library's search isn't proved, so this checks its answer, in one pass over the edges.
fn is_complete(unfolded: Machine, in_loop: [Bool], at_risk: [Bool]) -> Bool {
  claim if result { has_every_risk(unfolded, in_loop, at_risk) }

  at_risk.size == unfolded.states.size and every state, is_at_risk in at_risk {
    is_at_risk
      or (not in_loop[state]
        and unfolded.edges_from(state)
          .all(edge => edge.message is not none or not at_risk[edge.target]))
  }
}

// The rest of this file defines the words that the claims use.

// These two are `is_in_loop` and `is_at_risk` for claims, which need an answer for any number.
pub spec fn Holds.has_in_loop(self, state: Int) -> Bool {
  not @freezes.is_empty() and @in_loop.get(state) == true
}

pub spec fn Holds.has_at_risk(self, state: Int) -> Bool {
  not @freezes.is_empty() and @at_risk.get(state) == true
}

// With its sensors frozen, the arm can always get to a loop or stop working. From a state that
// isn't at risk it can stop, and it can only work its way to others that aren't at risk.
pub spec fn Holds.misses_none(self, program: Program, unfolded: Machine) -> Bool {
  opaque
  @freezes.is_empty()
    or (is_frozen(program, @freezes, unfolded, @frozen) and every state in 0..unfolded.states.size {
      @can_end(state)
        and if not @has_at_risk(state) {
          can_escape(@frozen, state) and every edge in unfolded.outgoing(state) {
            if edge.message is none { not @has_at_risk(edge.target) }
          }
        }
    })
}

pub spec fn Holds.can_end(self, state: Int) -> Bool { can_end(@frozen, @in_loop, state) }

pub spec fn is_trap(
  program: Program,
  freezes: [Freeze],
  unfolded: Machine,
  is_inside: [Bool],
) -> Bool {
  every id, state in unfolded.states {
    if is_inside.get(id) == true {
      state.activity is :working and every way, edge in unfolded.outgoing(id) {
        if allows(program, freezes, state.address, way == 1) { is_inside.get(edge.target) == true }
      }
    }
  }
}

pub spec fn can_escape(frozen: Machine, state: Int) -> Bool {
  any end in 0..frozen.states.size {
    frozen.reaches(state, end) and not frozen.is_doing(end, :working)
  }
}

// It has the unfolded machine's states, and no silent steps but those that the freezes allow.
pub spec fn is_frozen(
  program: Program,
  freezes: [Freeze],
  unfolded: Machine,
  frozen: Machine,
) -> Bool {
  frozen.states.size == unfolded.states.size and every id in 0..frozen.states.size {
    is_frozen_state(program, freezes, unfolded, frozen, id)
  }
}

pub spec fn is_frozen_state(
  program: Program,
  freezes: [Freeze],
  unfolded: Machine,
  frozen: Machine,
  id: Int,
) -> Bool {
  frozen.is_doing(id, :working) == unfolded.is_doing(id, :working)
    and if frozen.is_doing(id, :working) {
      every edge in frozen.outgoing(id) { is_allowed(program, freezes, unfolded, id, edge) }
    }
}

pub spec fn is_allowed(
  program: Program,
  freezes: [Freeze],
  unfolded: Machine,
  id: Int,
  kept: Edge,
) -> Bool {
  state = unfolded.states.get(id) else return false
  kept.message is none and any way, edge in unfolded.outgoing(id) {
    edge.target == kept.target and allows(program, freezes, state.address, way == 1)
  }
}

spec fn are_sensors(freezes: [Freeze], is_on: Bool, names: Set<Str>) -> Bool {
  every name: Text {
    names.has(name) == any freeze in freezes { freeze.sensor == name and freeze.is_on == is_on }
  }
}
