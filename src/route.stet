// Turns a path in an arm's machine back into a path in its program, with the readings that it
// needs.
import splitmix
import ./arm { Arm }
import ./machine { StateId }
import ./memory { Budget }
import ./numbering { Hashed, Numbering }
import ./program { Address, NameId }

// A state of the machine that isn't a choice, and the message that the arm leaves it by, if it
// does.
pub data Waypoint { state: StateId, message: NameId? }

pub data Reading { address: Address, sensor: NameId, is_on: Bool }

// A silent stretch of the program, which ends at a state of the unfolded machine.
type Leg { readings_start: Size, readings_end: Size, end: StateId }

// From a state of the unfolded machine, to one of the reduced machine.
type Journey { from: StateId, to: StateId }

Journey is Hashed {
  fn hash(self) -> u64 { splitmix.mix((u64(@from) << 32) | @to) }
}

// A leg that's taken many times, perhaps through a long delay, is only searched for and stored
// once.
pub type Route {
  pub readonly waypoints: List<Waypoint>,
  leg_to_waypoint: List<u32> = [],
  legs: List<Leg> = [],
  readings: List<Reading> = [],
}

// A breadth-first search of the unfolded machine's silent edges.
type Scout { came_from: List<StateId?>, queue: List<StateId> = [] }

pub const waypoint_bytes = 8
const leg_bytes = 24 + 8 + numbering.slot_bytes  // This includes its Journey.
const reading_bytes = 6
const scout_bytes = 12 + reading_bytes  // A leg takes at most one reading for each state.

pub fn Route.new(arm: Arm, take waypoints: List<Waypoint>, budget: Budget) -> Route {
  claim if succeeds { result.waypoints == old waypoints }

  state_count = arm.unfolded.states.size
  remaining = budget.less(state_count * scout_bytes)

  var route = Route { waypoints }, scout = Scout { came_from: List.filled(state_count, none) }
  var journeys = Numbering<Journey>.new(), from = arm.unfolded.start
  route.leg_to_waypoint.reserve_exact(route.waypoints.size)
  for waypoint in route.waypoints {
    journey = Journey { from, to: waypoint.state }
    leg = journeys.add(journey)
    if leg == route.legs.size {
      route.legs.push(scout.find_leg(arm, journey, edit route.readings))
    }

    route.leg_to_waypoint.push(leg)
    remaining.check(route.bytes())

    if waypoint.message is not none {
      edge = arm.unfolded.edges_from(route.legs[leg].end)
        .first_where(edge => edge.message == waypoint.message)
      from = edge?.target else panic("a state has the messages of the one that stands for it")
    }
  }

  route
}

// What the sensors read on the way to a waypoint, in order.
pub fn Route.readings_before(self, waypoint: Size) -> [Reading] {
  leg = @legs[@leg_to_waypoint[waypoint]]
  @readings[leg.readings_start..leg.readings_end]
}

pub fn Route.bytes(self) -> Size {
  @waypoints.size * (waypoint_bytes + 4) + @legs.size * leg_bytes + @readings.size * reading_bytes
}

fn Scout.find_leg(edit self, arm: Arm, journey: Journey, edit readings: List<Reading>) -> Leg {
  end = @search(arm, journey)

  readings_start = readings.size
  var state = end
  while state != journey.from {
    previous = @came_from[state] else panic("the search reached this state")
    address = arm.unfolded.states[previous].address
    if arm.program.code[address] is :sense(sensor, _) {
      when_off = arm.unfolded.edges_from(previous)[0].target
      readings.push(Reading { address, sensor, is_on: state != when_off })
    }

    state = previous
  }

  readings[readings_start..].reverse()
  Leg { readings_start, readings_end: readings.size, end }
}

// Returns the nearest unfolded state at which the journey can end.
fn Scout.search(edit self, arm: Arm, journey: Journey) -> StateId {
  while @queue.pop() is some(state) { @came_from[state] = none }
  @reach(journey.from, journey.from)

  var visited = 0
  while @queue.get(visited) is some(state) {
    if has_arrived(arm, state, journey.to) { return state }
    for edge in arm.unfolded.edges_from(state) {
      if edge.message is none { @reach(edge.target, state) }
    }

    visited += 1
  }

  panic("every path in the machine comes from one in the program")
}

fn Scout.reach(edit self, state: StateId, from: StateId) {
  if @came_from[state] is not none { return }
  @came_from[state] = from
  @queue.push(state)
}

// The goal also stands for the working states that can only lead to it, which aren't there yet.
fn has_arrived(arm: Arm, state: StateId, goal: StateId) -> Bool {
  (here, there) = (arm.unfolded.states[state], arm.machine.states[goal])
  arm.state_of[state] == goal
    and here.address == there.address
    and (here.activity == there.activity or there.activity is :looping)
}
