// What a verdict has to mean, in the words of meaning.stet. None of this runs, and `check` is
// proved to meet it.
part of checker

import ./controller { activity_of }
import ./meaning {
  FrozenRun, Position, Run, Status, are_among, can_work_to, is_same_name, is_sending, is_waiting,
  own, passes,
}
import ./program { NameId }
import ./route { reads }

pub spec fn Verdict.is_right_for(self, cell: Cell, freezes: [Freeze]) -> Bool {
  match self {
    :approved(approval) =>
      cell.is_safe() and cell.is_safe_with(freezes) and approval.freezes == freezes
    :stuck(exchange) => {
      exchange.is_real(cell)
        and exchange.only_names(freezes)
        and exchange.is_shortest(cell, freezes)
    }
    :undecided(_) => true
  }
}

// Some run gets stuck after this many messages, and none does after fewer, whichever of the sensors
// freeze. If the exchange needs them to, any run that doesn't takes more messages.
spec fn Exchange.is_shortest(self, cell: Cell, freezes: [Freeze]) -> Bool {
  messages = @message_count()
  (if @needs_freezing() {
    gets_stuck_with(cell, freezes, messages)
  } else {
    gets_stuck(cell, messages)
  })
    and (every run: Run {
      if cell.is_stuck_run(run) {
        messages + Int(@needs_freezing()) <= cell.message_count(run.earlier)
      }
    })
    and every chosen: FrozenRun {
      if cell.is_stuck_run_with(freezes, chosen) {
        messages <= cell.message_count(chosen.run.earlier)
      }
    }
}

spec fn gets_stuck(cell: Cell, messages: Int) -> Bool {
  any run: Run {
    cell.is_stuck_run(run) and cell.message_count(run.earlier) == messages
  }
}

spec fn gets_stuck_with(cell: Cell, freezes: [Freeze], messages: Int) -> Bool {
  any chosen: FrozenRun {
    cell.is_stuck_run_with(freezes, chosen) and cell.message_count(chosen.run.earlier) == messages
  }
}

// Each sensor that's said to hold an arm is one of that arm's that may freeze.
spec fn Exchange.only_names(self, freezes: [Freeze]) -> Bool {
  (if @a.held is some(leg) { are_among(leg.freezes, own(freezes, :a)) })
    and if @b.held is some(leg) { are_among(leg.freezes, own(freezes, :b)) }
}

// An arm's statuses on its way to each waypoint and at it, with every counter at its real value.
spec data Trail { departures: List<Status>, stops: List<Status> }

spec fn Trail.departure(self, i: Int) -> Status { @departures.get(i) else Status {} }

spec fn Trail.stop(self, i: Int) -> Status { @stops.get(i) else Status {} }

spec fn Exchange.is_real(self, cell: Cell) -> Bool {
  any a: Trail {
    any b: Trail { @happens(cell, a, b) }
  }
}

// Both programs follow their routes, each message passes between them, and then they're stuck.
spec fn Exchange.happens(self, cell: Cell, a: Trail, b: Trail) -> Bool {
  last = @a.message_count()
  last >= 0
    and @b.message_count() == last
    and @a.follows(cell.a, a)
    and @b.follows(cell.b, b)
    and (every i in 0..last {
      @passes_message(cell, i, Position { a: a.stop(i), b: b.stop(i) })
    })
    and @is_stuck_at(cell, Position { a: a.stop(last), b: b.stop(last) })
}

spec fn Exchange.is_stuck_at(self, cell: Cell, end: Position) -> Bool {
  if @a.held is not none { return is_waiting(cell.b, end.b) }
  if @b.held is not none { return is_waiting(cell.a, end.a) }
  cell.is_stuck(end)
}

spec fn Exchange.passes_message(self, cell: Cell, i: Int, now: Position) -> Bool {
  is_sending(cell.a, now.a) != is_sending(cell.b, now.b)
    and @a.message(i) is some(in_a)
    and @b.message(i) is some(in_b)
    and is_same_name(cell.a, in_a, cell.b, in_b)
}

// From its start, the program gets to each waypoint by the readings that the route lists, and
// leaves it by the route's message. If it's held, it goes on from the last one into its loop.
spec fn Side.follows(self, program: Program, trail: Trail) -> Bool {
  @arm.program.value == program
    and trail.departure(0) == Status {}
    and (if @held is some(leg) {
      leg.holds(program, trail.departure(@route.waypoints.size), trail.stop(@route.waypoints.size))
    })
    and every i in 0..@route.waypoints.size {
      reads(program, trail.departure(i), @route.readings_to(i), trail.stop(i))
        and @describes(program, i, trail.stop(i))
        and if @message(i) is some(message) {
          passes(program, trail.stop(i), message, trail.departure(i + 1))
        }
    }
}

// The address and the activity that a report gives for a waypoint are the program's.
spec fn Side.describes(self, program: Program, i: Int, stop: Status) -> Bool {
  waypoint = @route.waypoints.get(i) else return false
  state = @arm.machine.states.get(waypoint.state) else return false
  state.address == stop.address and match state.activity {
    :working => false
    :looping => every later: Status {
      if can_work_to(program, stop, later) { activity_of(program, later) is :working }
    }
    else => state.activity == activity_of(program, stop)
  }
}

spec fn Side.readings_to(self, i: Int) -> [Reading] {
  if @held is some(leg) and i == @route.waypoints.size {
    leg.readings
  } else {
    @route.readings_to(i)
  }
}

spec fn Side.message(self, i: Int) -> NameId? { (try @route.waypoints.get(i)).message }
