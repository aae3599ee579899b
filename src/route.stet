// Turns a path in an arm's machine back into a path in its program, with the readings that it
// needs.
part guide, held_leg, proofs/held_leg, proofs/route

import splitmix
import ./arm { Arm }
import ./faithful { is_at }
import ./holds { FrozenSensors }
import ./machine { Edge, Machine, StateId, reaches_back }
import ./meaning { Status, Steps, next_instruction, work }
import ./memory { Budget }
import ./numbering { Hashed, Numbering }
import ./program { Address, NameId, Program }

// A state of the machine that isn't a choice, and the message that the arm leaves it by, if it
// does.
pub data Waypoint { state: StateId, message: NameId? }

pub data Reading { address: Address, sensor: NameId, is_on: Bool }

// A silent stretch of the program, which ends at a state of the unfolded machine.
type Leg { readings_start: Size, readings_end: Size, end: StateId }

// From a state of the unfolded machine, to one of the reduced machine.
type Journey { from: StateId, to: StateId }

Journey is Hashed {
  fn hash(self) -> u64 { splitmix.mix((u64(@from) << 32) | @to) }
}

// A leg that's taken many times, perhaps through a long delay, is only searched for and stored
// once.
pub type Route {
  pub readonly waypoints: List<Waypoint>,
  leg_to_waypoint: List<u32> = [],
  legs: List<Leg> = [],
  readings: List<Reading> = [],
}

// A breadth-first search of the unfolded machine's silent edges, forward from a state or backward
// from a goal. A state's parent is one step nearer to where the search began, and a root is its
// own.
type Scout { parents: List<StateId?>, queue: List<StateId> = [] }
  claim every state in @queue { state < @parents.size and @parents[state] is not none }
  claim every state, parent in @parents {
    parent is none or any queued in @queue { queued == state }
  }

pub const waypoint_bytes = 8
const leg_bytes = 24 + 8 + numbering.slot_bytes  // This includes its Journey.
const reading_bytes = 6
const scout_bytes = 12 + reading_bytes  // A leg takes at most one reading for each state.

pub fn Route.new(arm: Arm, take waypoints: List<Waypoint>, budget: Budget) -> Route {
  proved require can_visit(arm.machine, waypoints)
  claim if succeeds { result.waypoints == old waypoints and result.is_traced(arm) }

  // Every path in the machine can be traced. The hash table of journeys is only tested.
  claim never panics except [Numbering.add, Numbering.grow]

  state_count = arm.unfolded.states.size
  remaining = budget.less(state_count * scout_bytes)

  var route = Route { waypoints }, scout = Scout { parents: List.filled(state_count, none) }
  var journeys = Numbering<Journey>.new(), guide = Guide.new(arm), from = arm.unfolded.start
  route.leg_to_waypoint.reserve_exact(route.waypoints.size)
  for position, waypoint in route.waypoints {
    invariant route.waypoints == old waypoints
      and scout.parents.size == state_count
      and guide.suits(arm)
    invariant route.leg_to_waypoint.size == position and route.has_legs(arm, journeys.items)
    invariant every i in 0..position { route.has_leg_to(arm, journeys.items, i) }
    invariant position == route.waypoints.size
      or (from == route.departure(arm, position)
        and from < state_count
        and arm.state_of[from] == departure(arm.machine, route.waypoints, position))

    spec before = route
    spec known = journeys.items
    journey = Journey { from, to: waypoint.state }
    leg = journeys.add(journey)
    if leg == route.legs.size {
      room = remaining.bytes - route.bytes()
      route.legs.push(guide.find_leg(arm, edit scout, journey, edit route.readings, room))
    }

    route.leg_to_waypoint.push(leg)
    prove route.has_legs(arm, journeys.items) by { keeps_legs(arm, before, route, known) }
    prove every i in 0..position { route.has_leg_to(arm, journeys.items, i) } by {
      prove before.has_leg_to(arm, known, i)
    }

    prove route.has_leg_to(arm, journeys.items, position)
    remaining.check(route.bytes())

    if waypoint.message is not none {
      proof leaves_waypoint(arm, route.legs[leg].end, waypoint)
      from = route.departure_after(arm, position)
    }
  }

  proof traced_when_done(arm, route, journeys.items)
  route
}

// The unfolded state that a waypoint's message leads to, where the next leg begins.
inline fn Route.departure_after(self, arm: Arm, waypoint: Size) -> StateId {
  (stop, message) = (@legs[@leg_to_waypoint[waypoint]].end, @waypoints[waypoint].message)
  edge = arm.unfolded.edges_from(stop).first_where(edge => edge.message == message)
  edge?.target else panic("a state has the messages of the one that stands for it")
}

// What the sensors read on the way to a waypoint, in order.
pub fn Route.readings_before(self, waypoint: Size) -> [Reading] {
  claim result == @readings_to(waypoint)

  leg = @legs[@leg_to_waypoint[waypoint]]
  @readings[leg.readings_start..leg.readings_end]
}

pub fn Route.bytes(self) -> Size {
  @waypoints.size * (waypoint_bytes + 4) + @legs.size * leg_bytes + @readings.size * reading_bytes
}

fn Leg.bytes(self) -> Int {
  leg_bytes + (@readings_end - @readings_start) * reading_bytes
}

fn Scout.read_leg(
  self,
  arm: Arm,
  journey: Journey,
  end: StateId,
  edit readings: List<Reading>,
) -> Leg {
  proved require @has_traveled(arm, journey, end)
  claim (old readings).is_prefix_of(readings) and result.makes(arm, journey, readings)
  claim never panics

  readings_start = readings.size
  @read_back(arm, journey.from, end, FrozenSensors.new([]), edit readings)
  Leg { readings_start, readings_end: readings.size, end }
}

// Adds the readings that the search took on its way from its root to a state.
fn Scout.read_back(
  self,
  arm: Arm,
  root: StateId,
  end: StateId,
  frozen: FrozenSensors,
  edit readings: List<Reading>,
) {
  proved require @is_tree(arm, root) and @has_reached(end)
  claim (old readings).is_prefix_of(readings)
  claim travels(arm, root, readings[old readings.size..], end)
  claim never panics

  proof reads_nothing(arm, end)
  readings_start = readings.size
  var state = end
  spec var ahead = List<Reading>()
  while state != root {
    // The readings so far take the program from here to the end.
    invariant always_reads(arm, state, ahead, end)

    // The path is walked backward, so the readings from here on were pushed last one first.
    invariant readings == old readings + ahead.reversed()

    previous = @parents[state] else panic("the search reached this state")
    is_on = takes_on(arm, previous, state, frozen)
    proof {
      reads_back(arm, previous, state, is_on, ahead, end)
      reaches_back(arm.unfolded, previous, state, end)
    }

    address = arm.unfolded.states[previous].address
    if arm.program.code[address] is :sense(sensor, _) {
      readings.push(Reading { address, sensor, is_on })
    }

    spec ahead = readings_of_step(arm, previous, is_on) + ahead
    state = previous
  }

  readings[readings_start..].reverse()
  prove readings[readings_start..] == ahead
}

// Whether a step takes a sensor's way for on. If both ways will do, it takes off unless the sensor
// is frozen on.
fn takes_on(arm: Arm, from: StateId, to: StateId, frozen: FrozenSensors) -> Bool {
  proved require arm.unfolded.works_to(from, to)
  claim arm.unfolded.outgoing(from).get(Int(result))?.target == to
  claim never panics

  [off, on] = arm.unfolded.edges_from(from) else return false
  address = arm.unfolded.states[from].address
  on.target == to and (off.target != to or not frozen.allow(arm.program, address, 0))
}

// Returns the nearest unfolded state at which the journey can end.
fn Scout.search(edit self, arm: Arm, journey: Journey) -> StateId {
  proved require @parents.size == arm.unfolded.states.size and can_travel(arm, journey)
  claim @has_traveled(arm, journey, result)
  claim never panics

  @clear()
  @reach(journey.from, journey.from)

  var visited = 0
  while @queue.get(visited) is some(state) {
    invariant @is_tree(arm, journey.from) and @has_visited(arm, journey.to, visited)

    if has_arrived(arm, state, journey.to) { return state }
    edges = arm.unfolded.edges_from(state)
    for position, edge in edges {
      invariant @is_tree(arm, journey.from) and @has_visited(arm, journey.to, visited)
      invariant @queue.get(visited) == state and @has_followed(arm, journey.to, edges[..position])

      if edge.message is none and may_lead_to(arm, edge.target, journey.to) {
        @reach(edge.target, state)
      }
    }

    visited += 1
  }

  proof arrives_if_closed(self, arm, journey)
  panic("every path in the machine comes from one in the program")
}

fn Scout.clear(edit self) {
  claim @queue.is_empty() and @parents.size == old @parents.size

  while @queue.pop() is some(state) { @parents[state] = none }
}

fn Scout.reach(edit self, state: StateId, parent: StateId) {
  if @parents[state] is not none { return }
  @parents[state] = parent
  @queue.push(state)
}

// A state with no choice ahead of it is bound for the one that stands for it.
fn may_lead_to(arm: Arm, state: StateId, goal: StateId) -> Bool {
  proved require state < arm.unfolded.states.size
  claim if can_travel(arm, Journey { from: state, to: goal }) { result }

  reduced = arm.state_of[state]
  reduced == goal or arm.machine.states[reduced].activity is :working
}

// The goal also stands for the working states that can only lead to it, which aren't there yet.
fn has_arrived(arm: Arm, state: StateId, goal: StateId) -> Bool {
  proved require state < arm.unfolded.states.size and goal < arm.machine.states.size
  claim result == ends_at(arm, state, goal)

  (here, there) = (arm.unfolded.states[state], arm.machine.states[goal])
  arm.state_of[state] == goal
    and here.address == there.address
    and (here.activity == there.activity or there.activity is :looping)
}

// The rest of this file defines the words that the claims use.

// The machine can go from each waypoint to the next, by its message and then by choices.
pub spec fn can_visit(machine: Machine, waypoints: [Waypoint]) -> Bool {
  every i, waypoint in waypoints {
    is_next(machine, waypoints, i) and (waypoint.message is not none or i == waypoints.size - 1)
  }
}

pub spec fn is_next(machine: Machine, waypoints: [Waypoint], i: Int) -> Bool {
  waypoint = waypoints.get(i) else return false
  waypoint.state < machine.states.size
    and machine.reaches(departure(machine, waypoints, i), waypoint.state)
    and not machine.is_doing(waypoint.state, :working)
    and (waypoint.message is none or machine.outgoing(waypoint.state).has(waypoint.edge(machine)))
}

pub spec fn Waypoint.edge(self, machine: Machine) -> Edge {
  Edge { message: @message, target: machine.target_of(@state, @message) }
}

// Where the machine sets out from, on its way to a waypoint.
pub spec fn departure(machine: Machine, waypoints: [Waypoint], i: Int) -> StateId {
  if waypoints.get(i - 1) is some(previous) { previous.edge(machine).target } else { machine.start }
}

// The same in the unfolded machine.
pub spec fn Route.departure(self, arm: Arm, i: Int) -> StateId {
  previous = @waypoints.get(i - 1) else return arm.unfolded.start
  arm.unfolded.target_of(@stop(i - 1), previous.message)
}

// The unfolded state that the arm is in at a waypoint.
pub spec fn Route.stop(self, i: Int) -> StateId { @leg_to(i)?.end else 0 }

pub spec fn Route.readings_to(self, i: Int) -> [Reading] {
  leg = @leg_to(i) else return []
  if leg.readings_start <= leg.readings_end <= @readings.size {
    @readings[leg.readings_start..leg.readings_end]
  } else {
    []
  }
}

spec fn Route.leg_to(self, i: Int) -> Leg? { @legs.get(try @leg_to_waypoint.get(i)) }

pub spec fn Route.is_traced(self, arm: Arm) -> Bool {
  every i, waypoint in @waypoints {
    ends_at(arm, @stop(i), waypoint.state)
      and travels(arm, @departure(arm, i), @readings_to(i), @stop(i))
  }
}

spec fn ends_at(arm: Arm, state: Int, goal: Int) -> Bool {
  is_at(arm.unfolded, arm.machine, arm.state_of, state, goal)
}

spec fn travels(arm: Arm, from: StateId, readings: [Reading], to: StateId) -> Bool {
  from < arm.statuses.size
    and to < arm.statuses.size
    and arm.unfolded.reaches(from, to)
    and always_reads(arm, from, readings, to)
}

// The readings lead from one state to the other, whatever the idle counters hold at first.
spec fn always_reads(arm: Arm, from: StateId, readings: [Reading], to: StateId) -> Bool {
  opaque
  every status: Status {
    if arm.has(from, status) { can_read(arm, status, readings, to) }
  }
}

pub spec fn can_read(arm: Arm, from: Status, readings: [Reading], to: StateId) -> Bool {
  any end: Status { arm.has(to, end) and reads(arm.program, from, readings, end) }
}

// The program works its way from one status to the other, and takes exactly these readings.
pub spec fn reads(program: Program, from: Status, readings: [Reading], to: Status) -> Bool {
  opaque
  any steps: Steps { reads_within(program, from, readings, to, steps.count) }
}

spec fn reads_within(
  program: Program,
  from: Status,
  readings: [Reading],
  to: Status,
  steps: Int,
) -> Bool {
  decreases steps

  if from == to and readings.is_empty() { return true }
  if steps <= 0 { return false }
  :sense(sensor, _) = next_instruction(program, from)
    else return work(program, from, false) is some(next)
      and reads_within(program, next, readings, to, steps - 1)

  readings.first() is some(reading)
    and reading.address == from.address
    and reading.sensor == sensor
    and work(program, from, reading.is_on) is some(next)
    and reads_within(program, next, readings[1..], to, steps - 1)
}
