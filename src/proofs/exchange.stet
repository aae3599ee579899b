// Why a stuck path of the machines, traced back through the programs, is a real exchange.
part of checker

import ../arm { first_step, keeps_path, keeps_ways }
import ../machine { Machine, path_extends, paths_join }
import ../meaning { Steps, works_within }
import ../route { can_read, can_visit, departure, is_next, reading_is_work }

// Both machines can visit their waypoints, with a message at each but the last, where they're
// stuck.
spec fn are_stops(pairing: Pairing, for_a: [Waypoint], for_b: [Waypoint]) -> Bool {
  last = for_a.size - 1
  last >= 0
    and for_b.size == for_a.size
    and can_visit(pairing.a, for_a)
    and can_visit(pairing.b, for_b)
    and (every i in 0..last { meet(pairing, for_a[i], for_b[i]) })
    and for_a[last].message is none
    and for_b[last].message is none
    and pairing.is_stuck(Pair { a: for_a[last].state, b: for_b[last].state })
}

spec fn meet(pairing: Pairing, a: Waypoint, b: Waypoint) -> Bool {
  pairing.can_take(Pair { a: a.state, b: b.state }, a.edge(pairing.a), b.edge(pairing.b))
}

// The waypoints so far each have a message, and choices lead on from the last one to this pair.
spec fn lead_to(pairing: Pairing, for_a: [Waypoint], for_b: [Waypoint], pair: Pair) -> Bool {
  for_b.size == for_a.size
    and (every i in 0..for_a.size { meet(pairing, for_a[i], for_b[i]) })
    and leads_to(pairing.a, for_a, pair.a)
    and leads_to(pairing.b, for_b, pair.b)
}

spec fn leads_to(machine: Machine, waypoints: [Waypoint], state: StateId) -> Bool {
  machine.reaches(departure(machine, waypoints, waypoints.size), state)
    and every i, waypoint in waypoints {
      is_next(machine, waypoints, i) and waypoint.message is not none
    }
}

proof fn follows_choice(
  pairing: Pairing,
  for_a: [Waypoint],
  for_b: [Waypoint],
  from: Pair,
  to: Pair,
) {
  require lead_to(pairing, for_a, for_b, from), pairing.is_choice(from, to)
  claim lead_to(pairing, for_a, for_b, to)

  if pairing.a.is_doing(from.a, :working) {
    path_extends(pairing.a, departure(pairing.a, for_a, for_a.size), from.a, to.a)
  } else {
    path_extends(pairing.b, departure(pairing.b, for_b, for_b.size), from.b, to.b)
  }
}

proof fn follows_handshake(
  pairing: Pairing,
  for_a: [Waypoint],
  for_b: [Waypoint],
  pair: Pair,
  a: Edge,
  b: Edge,
) {
  spec at_a = Waypoint { state: pair.a, message: a.message }
  spec at_b = Waypoint { state: pair.b, message: b.message }

  require lead_to(pairing, for_a, for_b, pair), pairing.can_take(pair, a, b)

  claim lead_to(pairing, for_a + [at_a], for_b + [at_b], Pair { a: a.target, b: b.target })

  adds_waypoint(pairing.a, for_a, at_a)
  adds_waypoint(pairing.b, for_b, at_b)
  reaches_itself(pairing.b, b.target)
}

proof fn adds_waypoint(machine: Machine, waypoints: [Waypoint], next: Waypoint) {
  require leads_to(machine, waypoints, next.state),
    next.state < machine.states.size,
    not machine.is_doing(next.state, :working)
  require next.message is none or machine.outgoing(next.state).has(next.edge(machine))
  claim every i in 0..=waypoints.size { is_next(machine, waypoints + [next], i) }
}

proof fn ends_stuck(pairing: Pairing, for_a: [Waypoint], for_b: [Waypoint], pair: Pair) {
  spec at_a = Waypoint { state: pair.a, message: none }
  spec at_b = Waypoint { state: pair.b, message: none }

  require lead_to(pairing, for_a, for_b, pair), pairing.is_stuck(pair)
  require pair.a < pairing.a.states.size, pair.b < pairing.b.states.size

  claim are_stops(pairing, for_a + [at_a], for_b + [at_b])
}

// Both machines can visit their waypoints, with this many messages. The held arm has no more, and
// its partner has one where it waits.
spec fn are_held_stops(
  pairing: Pairing,
  for_a: [Waypoint],
  for_b: [Waypoint],
  held: Letter,
  last: Int,
) -> Bool {
  last >= 0
    and for_a.size == last + Int(held is :b)
    and for_b.size == last + Int(held is :a)
    and can_visit(pairing.a, for_a)
    and can_visit(pairing.b, for_b)
    and (every i in 0..last { meet(pairing, for_a[i], for_b[i]) })
    and if held is :a {
      waits_at(pairing.b, for_b[last].state)
    } else {
      waits_at(pairing.a, for_a[last].state)
    }
}

spec fn waits_at(machine: Machine, state: StateId) -> Bool {
  machine.is_doing(state, :sending) or machine.is_doing(state, :receiving)
}

proof fn ends_held(
  pairing: Pairing,
  for_a: [Waypoint],
  for_b: [Waypoint],
  pair: Pair,
  held: Letter,
  wait: StateId,
) {
  spec last = Waypoint { state: wait, message: none }

  require lead_to(pairing, for_a, for_b, pair)
  require if held is :a {
    pairing.b.reaches(pair.b, wait) and waits_at(pairing.b, wait)
  } else {
    pairing.a.reaches(pair.a, wait) and waits_at(pairing.a, wait)
  }

  claim if held is :a {
    are_held_stops(pairing, for_a, for_b + [last], held, for_a.size)
  } else {
    are_held_stops(pairing, for_a + [last], for_b, held, for_a.size)
  }
}

spec fn ends_route(leg: HeldLeg, arm: Arm, traced: Route) -> Bool {
  leg.always_holds(arm, traced.departure(arm, traced.waypoints.size))
}

// Its routes have been traced through the programs, from waypoints that the machines can visit.
spec fn Exchange.is_traced(self, pairing: Pairing) -> Bool {
  (for_a, for_b) = (@a.route.waypoints, @b.route.waypoints)
  @a.route.is_traced(@a.arm) and @b.route.is_traced(@b.arm) and match (@a.held, @b.held) {
    (none, none) => are_stops(pairing, for_a, for_b)
    (some(leg), none) =>
      ends_route(leg, @a.arm, @a.route) and are_held_stops(pairing, for_a, for_b, :a, for_a.size)
    (none, some(leg)) =>
      ends_route(leg, @b.arm, @b.route) and are_held_stops(pairing, for_a, for_b, :b, for_b.size)
    (some(_), some(_)) => false
  }
}

proof fn exchange_is_real(exchange: Exchange, pairing: Pairing, freezes: [Freeze]) {
  spec (a, b) = (exchange.a, exchange.b)
  spec cell = Cell { a: a.arm.program, b: b.arm.program }

  require pairing.joins(a.arm, b.arm), exchange.is_traced(pairing)
  require exchange.only_names(freezes)

  claim exchange.is_real(cell) and exchange.ends_a_run(cell, freezes)

  has_whole_trail(a)
  has_whole_trail(b)
  prove every in_a: Trail {
    every in_b: Trail {
      if a.has_finished(in_a) and b.has_finished(in_b) {
        exchange.happens(cell, in_a, in_b) and exchange.ends_a_run(cell, freezes)
      }
    }
  } by {
    exchange_happens(exchange, pairing, in_a, in_b)
    makes_stuck_run(exchange, cell, freezes, in_a, in_b)
  }
}

spec fn Exchange.ends_a_run(self, cell: Cell, freezes: [Freeze]) -> Bool {
  if @needs_freezing() {
    gets_stuck_with(cell, freezes, @message_count())
  } else {
    gets_stuck(cell, @message_count())
  }
}

proof fn exchange_happens(exchange: Exchange, pairing: Pairing, in_a: Trail, in_b: Trail) {
  spec (a, b) = (exchange.a, exchange.b)
  spec cell = Cell { a: a.arm.program, b: b.arm.program }
  spec last = a.message_count()

  require pairing.joins(a.arm, b.arm), exchange.is_traced(pairing)
  require a.has_finished(in_a), b.has_finished(in_b)

  claim exchange.happens(cell, in_a, in_b)

  prove last >= 0 and b.message_count() == last
  prove a.follows(cell.a, in_a) and b.follows(cell.b, in_b)
  prove every i in 0..last {
    exchange.passes_message(cell, i, Position { a: in_a.stop(i), b: in_b.stop(i) })
  } by {
    prove meet(pairing, a.route.waypoints[i], b.route.waypoints[i])
    prove a.describes(cell.a, i, in_a.stop(i)) and b.describes(cell.b, i, in_b.stop(i))
  }

  end = Position { a: in_a.stop(last), b: in_b.stop(last) }
  if a.held is not none {
    prove b.describes(cell.b, last, end.b)
  } else if b.held is not none {
    prove a.describes(cell.a, last, end.a)
  } else {
    prove is_next(pairing.a, a.route.waypoints, last)
      and is_next(pairing.b, b.route.waypoints, last)
    programs_are_stuck(a.arm, b.arm, pairing, end, a.route.stop(last), b.route.stop(last))
  }

  prove exchange.is_stuck_at(cell, end)
}

// The trail follows the whole route, and any leg into a loop.
spec fn Side.has_finished(self, trail: Trail) -> Bool {
  @follows(@arm.program, trail)
    and every i in 0..@route.waypoints.size { @arm.has(@route.stop(i), trail.stop(i)) }
}

spec fn Side.can_finish(self) -> Bool {
  any trail: Trail { @has_finished(trail) }
}

proof fn has_whole_trail(side: Side) {
  spec (arm, route, count) = (side.arm, side.route, side.route.waypoints.size)

  require can_visit(arm.machine, route.waypoints), route.is_traced(arm)
  require if side.held is some(leg) {
    ends_route(leg, arm, route) and (count == 0 or side.message(count - 1) is not none)
  }

  claim side.can_finish()

  has_trail(side, count)
  prove every trail: Trail {
    if side.has_walked(trail, count) { side.can_finish() }
  } by {
    if side.held is some(leg) {
      prove every stop: Status {
        if leg.holds(arm.program, trail.departure(count), stop) { side.can_finish() }
      } by {
        finishes(side, trail, stop)
      }
    }
  }
}

proof fn finishes(side: Side, trail: Trail, stop: Status) {
  spec count = side.route.waypoints.size

  require side.has_walked(trail, count)
  require if side.held is some(leg) { leg.holds(side.arm.program, trail.departure(count), stop) }

  claim side.can_finish()

  whole = Trail { ..trail, stops: trail.stops + [stop] }
  prove side.has_finished(whole)
}

// The program gets to a waypoint by the route's readings, and leaves by its message.
spec fn Side.is_leg(self, i: Int, from: Status, stop: Status, next: Status) -> Bool {
  opaque
  @arm.has(@route.stop(i), stop)
    and reads(@arm.program, from, @route.readings_to(i), stop)
    and @describes(@arm.program, i, stop)
    and if @message(i) is some(message) { passes(@arm.program, stop, message, next) }
}

// The trail follows the route for this many waypoints, and is ready for the next.
spec fn Side.has_walked(self, trail: Trail, count: Int) -> Bool {
  trail.stops.size == count
    and trail.departures.size == count + 1
    and trail.departure(0) == Status {}
    and ((count > 0 and @message(count - 1) is none)
      or @arm.has(@route.departure(@arm, count), trail.departure(count)))
    and every i in 0..count {
      @is_leg(i, trail.departure(i), trail.stop(i), trail.departure(i + 1))
    }
}

spec fn Side.can_walk(self, count: Int) -> Bool {
  any trail: Trail { @has_walked(trail, count) }
}

proof fn is_trail(side: Side, trail: Trail, count: Int) {
  require side.has_walked(trail, count)
  claim side.can_walk(count)
}

proof fn has_trail(side: Side, count: Int) {
  spec (arm, route) = (side.arm, side.route)

  require can_visit(arm.machine, route.waypoints),
    route.is_traced(arm),
    0 <= count <= route.waypoints.size
  decreases count

  claim side.can_walk(count)

  if count == 0 {
    is_trail(side, Trail { departures: [Status {}], stops: [] }, 0)
  } else {
    i = count - 1
    has_trail(side, i)
    prove every trail: Trail {
      if side.has_walked(trail, i) { side.can_walk(count) }
    } by {
      prove can_read(arm, trail.departure(i), route.readings_to(i), route.stop(i))
      prove every stop: Status {
        if arm.has(route.stop(i), stop)
            and reads(arm.program, trail.departure(i), route.readings_to(i), stop) {
          side.can_walk(count)
        }
      } by {
        trail_extends(side, trail, i, stop)
      }
    }
  }
}

proof fn trail_extends(side: Side, trail: Trail, i: Int, stop: Status) {
  spec (arm, route) = (side.arm, side.route)

  require can_visit(arm.machine, route.waypoints),
    route.is_traced(arm),
    0 <= i < route.waypoints.size
  require side.has_walked(trail, i), arm.has(route.stop(i), stop)
  require reads(arm.program, trail.departure(i), route.readings_to(i), stop)

  claim side.can_walk(i + 1)

  waypoint = route.waypoints[i]
  describes_stop(side, i, stop)
  if waypoint.message is some(message) {
    has_message(arm, route.stop(i), stop, message, waypoint.edge(arm.machine).target)
  }

  next = arm.after_message(route.stop(i), stop, waypoint.message else 0)
  longer = Trail { departures: trail.departures + [next], stops: trail.stops + [stop] }

  is_trail(side, longer, i + 1)
}

proof fn describes_stop(side: Side, i: Int, status: Status) {
  spec (arm, stop) = (side.arm, side.route.stop(i))

  require side.route.is_traced(arm),
    is_next(arm.machine, side.route.waypoints, i),
    arm.has(stop, status)

  claim side.describes(arm.program, i, status)

  prove arm.is_settled(stop)
  keeps_ways(arm, stop, status)
  prove every later: Status {
    if arm.machine.is_doing(arm.state_of[stop], :looping)
        and can_work_to(arm.program, status, later) {
      activity_of(arm.program, later) is :working
    }
  } by {
    keeps_activity(arm, stays_settled(arm, stop, status, later), later)
  }
}

// Wherever a settled arm works its way to, its machine stays in the same state.
spec fn stays_settled(arm: Arm, state: Int, status: Status, later: Status) -> Int {
  opaque

  require arm.is_settled(state), arm.has(state, status), can_work_to(arm.program, status, later)
  claim arm.has(result, later) and arm.state_of[result] == arm.state_of[state]

  keeps_path(arm, state, status, later)
  end = range_list(0, arm.statuses.size)
      .first_where(end => arm.has(end, later) and arm.unfolded.reaches(state, end))
    else 0
  prove arm.has(end, later) and arm.unfolded.reaches(state, end)
  stays_put(arm.machine, arm.state_of[state], arm.state_of[end])
  end
}

proof fn programs_are_stuck(a: Arm, b: Arm, pairing: Pairing, now: Position, in_a: Int, in_b: Int) {
  spec cell = Cell { a: a.program, b: b.program }

  require pairing.joins(a, b), a.is_settled(in_a), b.is_settled(in_b)
  require a.has(in_a, now.a), b.has(in_b, now.b)
  require pairing.is_stuck(Pair { a: a.state_of[in_a], b: b.state_of[in_b] })

  claim cell.is_stuck(now)

  prove every later: Status {
    if can_work_to(b.program, now.b, later) { not cell.can_pass(Position { a: now.a, b: later }) }
  } by {
    keeps_handshake(
      a,
      b,
      pairing,
      Position { a: now.a, b: later },
      in_a,
      stays_settled(b, in_b, now.b, later),
    )
  }

  prove every later: Status {
    if can_work_to(a.program, now.a, later) { not cell.can_pass(Position { a: later, b: now.b }) }
  } by {
    keeps_handshake(
      a,
      b,
      pairing,
      Position { a: later, b: now.b },
      stays_settled(a, in_a, now.a, later),
      in_b,
    )
  }
}

proof fn keeps_handshake(a: Arm, b: Arm, pairing: Pairing, now: Position, in_a: Int, in_b: Int) {
  spec cell = Cell { a: a.program, b: b.program }

  require pairing.joins(a, b), a.has(in_a, now.a), b.has(in_b, now.b)

  claim if cell.can_pass(now) {
    pairing.can_pass(Pair { a: a.state_of[in_a], b: b.state_of[in_b] })
  }

  prove every next: Position {
    every x: NameId {
      every y: NameId {
        if is_sending(a.program, now.a) != is_sending(b.program, now.b)
            and is_same_name(a.program, x, b.program, y)
            and passes(a.program, now.a, x, next.a)
            and passes(b.program, now.b, y, next.b) {
          pairing.can_pass(Pair { a: a.state_of[in_a], b: b.state_of[in_b] })
        }
      }
    }
  } by {
    keeps_message(a, in_a, now.a, x, next.a)
    keeps_message(b, in_b, now.b, y, next.b)
    (to_a, to_b) = (a.unfolded.target_of(in_a, x), b.unfolded.target_of(in_b, y))
    only_one_message_passes(
      pairing,
      a,
      b,
      Pair { a: a.state_of[in_a], b: b.state_of[in_b] },
      Edge { message: x, target: a.state_of[to_a] },
      Edge { message: y, target: b.state_of[to_b] },
    )
  }
}

// The rest of this file puts a real exchange's steps together as one run.

spec fn can_reach(cell: Cell, position: Position, messages: Int) -> Bool {
  any run: Run {
    cell.is_run(run) and run.last == position and cell.message_count(run.earlier) == messages
  }
}

proof fn reaches_stop(exchange: Exchange, cell: Cell, a: Trail, b: Trail, i: Int) {
  spec stop = Position { a: a.stop(i), b: b.stop(i) }

  require exchange.happens(cell, a, b), 0 <= i <= exchange.message_count()
  decreases i

  claim can_reach(cell, stop, i)

  start = Position { a: a.departure(i), b: b.departure(i) }
  if i == 0 {
    has_run(cell, Run { earlier: [], last: start }, 0)
  } else {
    reaches_stop(exchange, cell, a, b, i - 1)
    previous = Position { a: a.stop(i - 1), b: b.stop(i - 1) }
    prove exchange.passes_message(cell, i - 1, previous)
    prove cell.passes_message(previous, start)
    run_extends(cell, previous, start, i - 1)
  }

  reading_is_work(cell.a, start.a, exchange.a.readings_to(i), stop.a)
  reading_is_work(cell.b, start.b, exchange.b.readings_to(i), stop.b)
  prove every in_a: Steps {
    every in_b: Steps {
      if works_within(cell.a, start.a, stop.a, in_a.count)
          and works_within(cell.b, start.b, stop.b, in_b.count) {
        can_reach(cell, stop, i)
      }
    }
  } by {
    run_works(cell, start, stop, i, in_a.count, in_b.count)
  }
}

proof fn has_run(cell: Cell, run: Run, messages: Int) {
  require cell.is_run(run), cell.message_count(run.earlier) == messages
  claim can_reach(cell, run.last, messages)
}

proof fn run_extends(cell: Cell, from: Position, to: Position, messages: Int) {
  spec total = messages + cell.message_count([from])

  require can_reach(cell, from, messages), cell.is_step(from, to)

  claim can_reach(cell, to, total)

  prove every run: Run {
    if cell.is_run(run) and run.last == from and cell.message_count(run.earlier) == messages {
      can_reach(cell, to, total)
    }
  } by {
    has_run(cell, Run { earlier: run.earlier + [from], last: to }, total)
  }
}

proof fn run_works(
  cell: Cell,
  from: Position,
  to: Position,
  messages: Int,
  a_steps: Int,
  b_steps: Int,
) {
  require can_reach(cell, from, messages),
    works_within(cell.a, from.a, to.a, a_steps),
    works_within(cell.b, from.b, to.b, b_steps)
  decreases max(a_steps, 0) + max(b_steps, 0)
  claim can_reach(cell, to, messages)

  if from.a != to.a {
    next = Position { ..from, a: first_step(cell.a, from.a, to.a, a_steps) }
    run_extends(cell, from, next, messages)
    run_works(cell, next, to, messages, a_steps - 1, b_steps)
  } else if from.b != to.b {
    next = Position { ..from, b: first_step(cell.b, from.b, to.b, b_steps) }
    run_extends(cell, from, next, messages)
    run_works(cell, next, to, messages, a_steps, b_steps - 1)
  }
}
