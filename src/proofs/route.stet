// Why the scout always arrives, and why a leg's readings take the program along it.
part of route

import ../arm { keeps_ways }
import ../faithful { arrival }
import ../machine { holds_along, stays_put }
import ../meaning { can_work_to, works_within }
import ../unfold { is_unfolded }

spec fn can_travel(arm: Arm, journey: Journey) -> Bool {
  journey.from < arm.state_of.size
    and journey.to < arm.machine.states.size
    and arm.machine.reaches(arm.state_of[journey.from], journey.to)
}

spec fn Scout.has_reached(self, state: Int) -> Bool {
  0 <= state < @parents.size and @parents[state] is not none
}

// Each state that has been reached, apart from the root, is one silent step from another.
spec fn Scout.is_tree(self, arm: Arm, root: StateId) -> Bool {
  @parents.size == arm.unfolded.states.size
    and @has_reached(root)
    and every state, parent in @parents {
      if parent is some(previous) and state != root {
        @has_reached(previous) and arm.unfolded.works_to(previous, state)
      }
    }
}

spec fn Scout.has_traveled(self, arm: Arm, journey: Journey, end: StateId) -> Bool {
  @is_tree(arm, journey.from) and @has_reached(end) and ends_at(arm, end, journey.to)
}

// None of the first states in the queue is the goal, and their silent edges have been followed.
spec fn Scout.has_visited(self, arm: Arm, goal: StateId, count: Int) -> Bool {
  0 <= count <= @queue.size and every i in 0..count {
    not ends_at(arm, @queue[i], goal) and @has_followed(arm, goal, arm.unfolded.outgoing(@queue[i]))
  }
}

spec fn Scout.has_followed(self, arm: Arm, goal: StateId, edges: [Edge]) -> Bool {
  every edge in edges {
    if edge.message is none and can_travel(arm, Journey { from: edge.target, to: goal }) {
      @has_reached(edge.target)
    }
  }
}

// The queue can't run out before the scout has arrived.
proof fn arrives_if_closed(scout: Scout, arm: Arm, journey: Journey) {
  require can_travel(arm, journey), scout.is_tree(arm, journey.from)
  claim not scout.has_visited(arm, journey.to, scout.queue.size)

  end = arrival(arm.unfolded, arm.machine, arm.state_of, journey.from, journey.to)
  if scout.has_visited(arm, journey.to, scout.queue.size) {
    prove every state in 0..arm.unfolded.states.size {
      every edge in arm.unfolded.outgoing(state) {
        if arm.unfolded.is_doing(state, :working) and arm.unfolded.reaches(edge.target, end) {
          arm.unfolded.reaches(state, end)
        }
      }
    } by {
      reaches_back(arm.unfolded, state, edge.target, end)
    }

    holds_along(
      arm.unfolded,
      journey.from,
      end,
      state => scout.has_reached(state) or not arm.unfolded.reaches(state, end),
    )
  }
}

spec fn readings_of_step(arm: Arm, from: StateId, is_on: Bool) -> [Reading] {
  state = arm.unfolded.states.get(from) else return []
  some(:sense(sensor, _)) = arm.program.code.get(state.address) else return []
  [Reading { address: state.address, sensor, is_on }]
}

proof fn has_steps(program: Program, from: Status, readings: [Reading], to: Status, steps: Steps) {
  require reads_within(program, from, readings, to, steps.count)
  claim reads(program, from, readings, to)
}

proof fn reads_nothing(arm: Arm, state: StateId) {
  claim always_reads(arm, state, [], state)

  prove every status: Status { reads(arm.program, status, [], status) }
}

proof fn reads_back(
  arm: Arm,
  from: StateId,
  next: StateId,
  is_on: Bool,
  ahead: [Reading],
  end: StateId,
) {
  spec readings = readings_of_step(arm, from, is_on) + ahead

  require arm.unfolded.works_to(from, next), always_reads(arm, next, ahead, end)
  require arm.unfolded.outgoing(from).get(Int(is_on))?.target == next

  claim always_reads(arm, from, readings, end)
  claim arm.unfolded.states[from].address < arm.program.code.size

  prove every status: Status {
    if arm.has(from, status) { can_read(arm, status, readings, end) }
  } by {
    reads_step(arm, from, status, next, is_on, ahead, end)
  }
}

proof fn reads_step(
  arm: Arm,
  from: StateId,
  start: Status,
  next: StateId,
  is_on: Bool,
  ahead: [Reading],
  end: StateId,
) {
  spec readings = readings_of_step(arm, from, is_on) + ahead

  require arm.has(from, start),
    arm.unfolded.works_to(from, next),
    always_reads(arm, next, ahead, end)
  require arm.unfolded.outgoing(from).get(Int(is_on))?.target == next

  claim can_read(arm, start, readings, end)

  keeps_ways(arm, from, start)
  middle = work(arm.program, start, is_on) else start
  prove can_read(arm, middle, ahead, end)
  prove every goal: Status {
    every steps: Steps {
      if reads_within(arm.program, middle, ahead, goal, steps.count) {
        reads(arm.program, start, readings, goal)
      }
    }
  } by {
    has_steps(arm.program, start, readings, goal, Steps { count: max(steps.count, 0) + 1 })
  }
}

pub proof fn reading_is_work(program: Program, from: Status, readings: [Reading], to: Status) {
  require reads(program, from, readings, to)
  claim can_work_to(program, from, to)

  prove every steps: Steps {
    if reads_within(program, from, readings, to, steps.count) { can_work_to(program, from, to) }
  } by {
    reading_is_work_within(program, from, readings, to, steps.count)
  }
}

proof fn reading_is_work_within(
  program: Program,
  from: Status,
  readings: [Reading],
  to: Status,
  steps: Int,
) {
  decreases steps
  claim if reads_within(program, from, readings, to, steps) {
    works_within(program, from, to, steps)
  }
}

spec fn Leg.makes(self, arm: Arm, journey: Journey, readings: [Reading]) -> Bool {
  @readings_start <= @readings_end <= readings.size
    and ends_at(arm, @end, journey.to)
    and travels(arm, journey.from, readings[@readings_start..@readings_end], @end)
}

// The first legs make these journeys.
spec fn Route.starts_with_legs(self, arm: Arm, journeys: [Journey]) -> Bool {
  journeys.size <= @legs.size
    and every i, journey in journeys { @legs[i].makes(arm, journey, @readings) }
}

spec fn Route.has_legs(self, arm: Arm, journeys: [Journey]) -> Bool {
  @legs.size == journeys.size and @starts_with_legs(arm, journeys)
}

spec fn Route.has_leg_to(self, arm: Arm, journeys: [Journey], i: Int) -> Bool {
  @waypoints.get(i) is some(waypoint)
    and @leg_to_waypoint.get(i) is some(leg)
    and journeys.get(leg) == Journey { from: @departure(arm, i), to: waypoint.state }
}

proof fn keeps_legs(arm: Arm, before: Route, after: Route, journeys: [Journey]) {
  require before.has_legs(arm, journeys),
    before.legs.is_prefix_of(after.legs),
    before.readings.is_prefix_of(after.readings)
  claim after.starts_with_legs(arm, journeys)
}

proof fn leaves_waypoint(arm: Arm, stop: StateId, waypoint: Waypoint) {
  spec next = arm.unfolded.target_of(stop, waypoint.message)

  require ends_at(arm, stop, waypoint.state), waypoint.message is not none
  require arm.machine.outgoing(waypoint.state).has(waypoint.edge(arm.machine))

  claim arm.unfolded.outgoing(stop).has(Edge { message: waypoint.message, target: next })
  claim next < arm.state_of.size and arm.state_of[next] == waypoint.edge(arm.machine).target
}

proof fn traced_when_done(arm: Arm, route: Route, journeys: [Journey]) {
  require route.has_legs(arm, journeys),
    every i in 0..route.waypoints.size { route.has_leg_to(arm, journeys, i) }
  claim route.is_traced(arm)
}
