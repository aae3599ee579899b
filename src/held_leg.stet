// Traces an arm from its last message into a loop where frozen sensors hold it.
part of route

import ./arm { trap_holds }
import ./freeze { Freeze }
import ./holds { Holds }
import ./meaning { allows, are_among, is_held }

// `freezes` are those whose sensors the loop reads, and `address` is the lowest at which it does.
pub data HeldLeg { readings: List<Reading>, address: Address, freezes: List<Freeze> }

// The arm has to leave each of the route's waypoints by a message, and be at risk after the last.
//
// A report is about the loop that all of the arm's freezes make. If the search only watched one
// that stood in for them, `arm.holds` has just that one's loops, so they're found again for all.
pub fn HeldLeg.new(arm: Arm, route: Route, freezes: [Freeze], budget: Budget) -> HeldLeg {
  claim if succeeds {
    are_among(result.freezes, freezes)
      and result.always_holds(arm, route.departure(arm, route.waypoints.size))
  }

  from = if route.waypoints.is_empty() {
    arm.unfolded.start
  } else {
    route.departure_after(arm, route.waypoints.size - 1)
  }

  if arm.holds.freezes == freezes { return trace_into_loop(arm, arm.holds, from, budget) }
  holds = Holds.new(arm.program, arm.unfolded, freezes, budget)
  trace_into_loop(arm, holds, from, budget.less(holds.bytes()))
}

fn trace_into_loop(arm: Arm, holds: Holds, from: StateId, budget: Budget) -> HeldLeg {
  claim if succeeds {
    are_among(result.freezes, holds.freezes) and result.always_holds(arm, from)
  }

  state_count = arm.unfolded.states.size
  budget.check(state_count * scout_bytes)

  var scout = Scout { parents: List.filled(state_count, none) }
  frozen = FrozenSensors.new(holds.freezes)
  scout.enter_loop(arm, holds, from)
  entry = scout.queue.size - 1
  scout.go_round(arm, frozen)
  (end, freezes) = find_frozen_readings(arm, holds.freezes, scout.queue[entry..])
  if not scout.is_trapped(arm, holds, end, FrozenSensors.new(freezes)) {
    panic("the sensors that the loop reads hold the arm in it")
  }

  var readings = List<Reading>()
  scout.read_back(arm, from, end, frozen, edit readings)
  leg = HeldLeg { readings, address: arm.unfolded.states[end].address, freezes }
  proof holds_if_trapped(arm, leg, from, end)
  leg
}

// Stops as soon as it reaches a state of a loop, which is then the last in the queue.
fn Scout.enter_loop(edit self, arm: Arm, holds: Holds, from: StateId) {
  proved require @parents.size == arm.unfolded.states.size and @queue.is_empty()
  claim @is_tree(arm, from)

  @reach(from, from)
  if holds.is_in_loop(from) { return }

  var visited = 0
  while @queue.get(visited) is some(state) {
    invariant @is_tree(arm, from)

    for edge in arm.unfolded.edges_from(state) {
      invariant @is_tree(arm, from) and @has_reached(state)

      if edge.message is none and holds.is_at_risk(edge.target) {
        @reach(edge.target, state)
        if holds.is_in_loop(edge.target) { return }
      }
    }

    visited += 1
  }

  panic("a risk in the machine comes from a loop in the program")
}

// Goes on from the last state in the queue, by the readings that frozen sensors give.
fn Scout.go_round(edit self, arm: Arm, frozen: FrozenSensors) {
  claim @keeps_tree(old self, arm)

  var visited = @queue.size - 1
  while @queue.get(visited) is some(state) {
    invariant @keeps_tree(old self, arm)

    for way, edge in arm.unfolded.edges_from(state) {
      if edge.message is none
          and frozen.allow(arm.program, arm.unfolded.states[state].address, way) {
        @reach(edge.target, state)
      }
    }

    visited += 1
  }
}

// Returns the first of a loop's states that's at the lowest address to read a frozen sensor, and
// the freezes of all the sensors that the loop reads.
fn find_frozen_readings(
  arm: Arm,
  freezes: [Freeze],
  members: [StateId],
) -> (StateId, List<Freeze>) {
  claim are_among(result.1, freezes)

  var is_read = Map.of(freezes, freeze => (freeze.sensor[..], false))
  var lowest: StateId? = none
  for state in members {
    address = arm.unfolded.states[state].address
    :sense(sensor, _) = arm.program.code[address] else continue
    edit flag = is_read.get(arm.program.names[sensor]) else continue
    flag = true
    if not (lowest is some(best) and arm.unfolded.states[best].address <= address) {
      lowest = state
    }
  }

  end = lowest else panic("a loop that needs no freezing wins a tie")
  (end, freezes.filter(freeze => is_read.get(freeze.sensor) == true))
}

// `go_round` and `find_frozen_readings` aren't proved to find a loop and the sensors that hold the
// arm in it. So this checks that `end` reads a frozen sensor, and that frozen readings can't leave
// its loop.
fn Scout.is_trapped(self, arm: Arm, holds: Holds, end: StateId, frozen: FrozenSensors) -> Bool {
  claim if result { is_held_reading(arm, frozen.freezes, end) }

  address = arm.unfolded.states[end].address
  if frozen.allow(arm.program, address, 0) and frozen.allow(arm.program, address, 1) {
    return false
  }

  in_loop = List.filled_by(
    @parents.size,
    state => @parents[state] is not none and holds.is_in_loop(u32(state)),
  )
  if not (in_loop[end] and frozen.trap(arm.program, arm.unfolded, in_loop)) { return false }
  proof trap_holds(arm, frozen.freezes, in_loop, end)
  true
}

// The rest of this file defines the words that the claims use.

// The program gets to `stop` by exactly the leg's readings, and is at the leg's address. There it
// reads one of the leg's sensors, and they hold it for as long as they stay frozen.
pub spec fn HeldLeg.holds(self, program: Program, from: Status, stop: Status) -> Bool {
  reads(program, from, @readings, stop)
    and stop.address == @address
    and not (allows(program, @freezes, @address, false)
      and allows(program, @freezes, @address, true))
    and is_held(program, @freezes, stop)
}

// That's so from this unfolded state, whatever the idle counters hold.
pub spec fn HeldLeg.always_holds(self, arm: Arm, from: StateId) -> Bool {
  opaque
  every status: Status {
    if arm.has(from, status) {
      any stop: Status { @holds(arm.program, status, stop) }
    }
  }
}
