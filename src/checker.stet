// The whole check of two programs, within one memory budget.
part proofs/checker, proofs/exchange, proofs/frozen_runs, proofs/singly

import ./arm { Arm }
import ./controller { activity_of }
import ./freeze { Freeze, Letter, of_arm }
import ./holds { Holds }
import ./machine { State }
import ./meaning {
  Cell, FrozenRun, Position, Run, Status, are_among, can_work_to, is_same_name, is_sending,
  is_waiting, own, passes,
}
import ./memory { Budget, OverLimit }
import ./pair_set { pair_bytes }
import ./pairing { Pair, Pairing, Trouble }
import ./program { NameId, Program }
import ./route { HeldLeg, Reading, Route, Waypoint, reads }
import ./search
import ./suspects { find_suspects }

pub type Verdict = approved(Approval) | stuck(Exchange) | undecided(Stage)

pub data Approval { a_states: Size, b_states: Size, combinations: Size, freezes: List<Freeze> }

// The two routes have a waypoint for each message that passes, and a last one where they're stuck.
// An arm that's held has a leg into its loop in place of that one.
pub data Exchange { trouble: Trouble, a: Side, b: Side }
pub data Side { arm: Arm, route: Route, held: HeldLeg? = none }

pub fn Exchange.message_count(self) -> Int { @a.message_count() }

fn Side.message_count(self) -> Int { @route.waypoints.size - Int(@held is none) }

fn Exchange.needs_freezing(self) -> Bool { @a.held is not none or @b.held is not none }

// What the sensors read on the way to a message, or after the last one.
pub fn Side.readings_before(self, message: Size) -> [Reading] {
  claim result == @readings_to(message)

  if @held is some(leg) and message == @route.waypoints.size { return leg.readings }
  @route.readings_before(message)
}

pub fn Side.state_at(self, waypoint: Size) -> State {
  @arm.machine.states[@route.waypoints[waypoint].state]
}

// Where the memory ran out.
pub table Stage | description: Str {
  reducing_a    | "reading and reducing program A"
  reducing_b    | "reading and reducing program B"
  exploring     | "exploring the combinations"
  tracing       | "tracing an exchange that leaves the arms stuck"
}

pub fn check(
  take a: Frozen<Program>,
  take b: Frozen<Program>,
  budget: Budget,
  freezes: [Freeze] = [],
) -> Verdict {
  claim result.is_right_for(Cell { a: old a, b: old b }, freezes)

  if not freezes.is_empty() {
    verdict = decide(a, b, freezes, freezes, budget) catch stage {
      decide_singly(a, b, freezes, budget) else :undecided(stage)
    }

    if not (verdict is :stuck(exchange) and not exchange.needs_freezing()) { return verdict }
  }

  // Freezes keep more states apart, which could change the choice among exchanges that need none.
  decide(a, b, [], [], budget) catch stage { :undecided(stage) }
}

// Each freeze can keep a counter's values apart, and one search for all of them meets every
// combination of those. A search for each takes longer, but no more memory than the largest.
fn decide_singly(
  a: Frozen<Program>,
  b: Frozen<Program>,
  freezes: [Freeze],
  budget: Budget,
) -> Verdict? {
  claim if result is some(verdict) { verdict.is_right_for(Cell { a, b }, freezes) }

  if freezes.size == 1 { return none }
  worst = try (find_worst(a, b, freezes, budget) catch _ { none })
  decide(a, b, freezes, [worst], budget) catch _ { return none }
}

// Returns a freeze that gets the arms stuck as soon as all of them together do, if they ever do.
fn find_worst(
  a: Frozen<Program>,
  b: Frozen<Program>,
  freezes: [Freeze],
  budget: Budget,
) -> Freeze? {
  spec cell = Cell { a, b }

  claim if succeeds and result is some(worst) { is_as_bad(cell, [worst], freezes) }

  remaining = budget.less(freeze.bytes_of(freezes))
  in_a = try find_suspects(a, of_arm(freezes, :a), remaining.less(b.bytes()))
  in_b = try find_suspects(b, of_arm(freezes, :b), remaining.less(a.bytes()))

  spec (of_a, of_b) = (in_a, in_b)
  suspects = in_a + in_b
  var worst = try suspects.first(), fewest: Int? = none
  for position, suspect in suspects {
    invariant if fewest is some(messages) { is_stuck_by(cell, [worst], messages) }
    invariant every done in suspects[..position] { takes_at_least(cell, [done], fewest) }

    :stuck(exchange) = decide(a, b, [suspect], [suspect], remaining) else continue
    if fewest is some(messages) and messages <= exchange.message_count() { continue }
    (worst, fewest) = (suspect, exchange.message_count())
  }

  proof worst_is_as_bad(cell, freezes, of_a, of_b, worst, fewest)
  worst
}

// The search only looks for the holds that the `watched` freezes make.
fn decide(
  take program_a: Frozen<Program>,
  take program_b: Frozen<Program>,
  freezes: [Freeze],
  watched: [Freeze],
  budget: Budget,
) -> Verdict fails Stage {
  proved require is_as_bad(Cell { a: program_a, b: program_b }, watched, freezes)
  claim if succeeds {
    result.is_right_for(Cell { a: old program_a, b: old program_b }, freezes)
  }

  for_arms = budget.less(freeze.bytes_of(freezes)) catch OverLimit(_) { fail Stage.reducing_a }
  b_bytes = program_b.bytes()
  a = Arm.new(program_a, for_arms.less(b_bytes), of_arm(watched, :a)) catch OverLimit(_) {
    fail Stage.reducing_a
  }

  b = Arm.new(program_b, for_arms.less(a.bytes()), of_arm(watched, :b)) catch OverLimit(_) {
    fail Stage.reducing_b
  }

  pairing = Pairing.new(a, b)
  remaining = for_arms.less(a.bytes() + b.bytes() + pairing.bytes()) catch OverLimit(_) {
    fail Stage.reducing_b
  }

  proof misses_no_stuck_run(a, b, pairing)
  proof watches_enough(a, b, pairing, watched, freezes)
  outcome = search.explore(pairing, remaining) catch e {
    match e {
      OverLimit(_) => fail Stage.exploring
      search.PathOverLimit(_) => fail Stage.tracing
    }
  }

  match take outcome {
    :clear(combinations) => {
      :approved(Approval {
        a_states: a.machine.states.size,
        b_states: b.machine.states.size,
        combinations,
        freezes,
      })
    }
    :stuck(path, trouble) => {
      (route_a, route_b) = routes(a, b, pairing, path, remaining) catch OverLimit(_) {
        fail Stage.tracing
      }

      spec joined = pairing
      exchange = Exchange {
        trouble,
        a: Side { arm: a, route: route_a },
        b: Side { arm: b, route: route_b },
      }

      proof exchange_is_real(exchange, joined, freezes)
      :stuck(exchange)
    }
    :held(path) => {
      (route_a, route_b, held, leg) = held_routes(
        a, b, pairing, path, freezes, remaining,
      ) catch OverLimit(_) {
        fail Stage.tracing
      }

      spec joined = pairing
      var exchange = Exchange {
        trouble: :partner_held,
        a: Side { arm: a, route: route_a },
        b: Side { arm: b, route: route_b },
      }

      if held is :a { exchange.a.held = leg } else { exchange.b.held = leg }
      proof exchange_is_real(exchange, joined, freezes)
      :stuck(exchange)
    }
  }
}

fn routes(
  a: Arm,
  b: Arm,
  pairing: Pairing,
  take path: List<Pair>,
  budget: Budget,
) -> (Route, Route) {
  proved require pairing.joins(a, b) and pairing.is_stuck_run(path)
  claim if succeeds { are_stops(pairing, result.0.waypoints, result.1.waypoints) }
  claim if succeeds { result.0.is_traced(a) and result.1.is_traced(b) }
  claim if succeeds {
    result.0.waypoints.size == pairing.message_count(old path) + 1
  }

  (for_a, for_b) = waypoints(pairing, path, budget)
  trace_both(a, b, for_a, for_b, budget)
}

fn held_routes(
  a: Arm,
  b: Arm,
  pairing: Pairing,
  take path: List<Pair>,
  freezes: [Freeze],
  budget: Budget,
) -> (Route, Route, Letter, HeldLeg) {
  proved require pairing.joins(a, b) and pairing.is_exchange(path)
  claim if succeeds { result.0.is_traced(a) and result.1.is_traced(b) }
  claim if succeeds {
    are_held_stops(
      pairing,
      result.0.waypoints,
      result.1.waypoints,
      result.2,
      pairing.message_count(old path),
    )
  }

  claim if succeeds {
    if result.2 is :a {
      ends_route(result.3, a, result.0) and are_among(result.3.freezes, own(freezes, :a))
    } else {
      ends_route(result.3, b, result.1) and are_among(result.3.freezes, own(freezes, :b))
    }
  }

  (held, after) = pairing.hold_at_end(path)
  var (for_a, for_b) = waypoints(pairing, path, budget)
  wait = if held is :a { b.machine.first_wait(after.b) } else { a.machine.first_wait(after.a) }
  proof ends_held(pairing, for_a, for_b, after, held, wait)
  last = Waypoint { state: wait, message: none }
  if held is :a { for_b.push(last) } else { for_a.push(last) }

  (route_a, route_b) = trace_both(a, b, for_a, for_b, budget)
  remaining = budget.less(route_a.bytes() + route_b.bytes())
  leg = if held is :a {
    held_leg(a, route_a, of_arm(freezes, :a), remaining)
  } else {
    held_leg(b, route_b, of_arm(freezes, :b), remaining)
  }

  (route_a, route_b, held, leg)
}

// A report is about the loop that all of an arm's freezes make, even if only one was watched.
fn held_leg(arm: Arm, route: Route, freezes: [Freeze], budget: Budget) -> HeldLeg {
  claim if succeeds {
    ends_route(result, arm, route) and are_among(result.freezes, freezes)
  }

  if arm.holds.freezes == freezes { return HeldLeg.new(arm, arm.holds, route, budget) }
  holds = Holds.new(arm.program, arm.unfolded, freezes, budget)
  HeldLeg.new(arm, holds, route, budget.less(holds.bytes()))
}

fn trace_both(
  a: Arm,
  b: Arm,
  take for_a: List<Waypoint>,
  take for_b: List<Waypoint>,
  budget: Budget,
) -> (Route, Route) {
  proved require can_visit(a.machine, for_a) and can_visit(b.machine, for_b)
  claim if succeeds { result.0.waypoints == old for_a and result.0.is_traced(a) }
  claim if succeeds { result.1.waypoints == old for_b and result.1.is_traced(b) }

  route_a = Route.new(a, for_a, budget.less(for_b.size * route.waypoint_bytes))
  route_b = Route.new(b, for_b, budget.less(route_a.bytes()))
  (route_a, route_b)
}

fn waypoints(
  pairing: Pairing,
  take path: List<Pair>,
  budget: Budget,
) -> (List<Waypoint>, List<Waypoint>) {
  spec is_stuck = pairing.is_stuck_run(old path)
  spec end = pairing.end_of(old path)

  proved require pairing.is_stuck_run(path) or pairing.is_exchange(path)
  claim if succeeds and is_stuck { are_stops(pairing, result.0, result.1) }
  claim if succeeds and not is_stuck { lead_to(pairing, result.0, result.1, end) }
  claim if succeeds {
    result.0.size == pairing.message_count(old path) + Int(is_stuck)
  }

  // Lists that grew side by side would leave as much again behind them, in outgrown blocks.
  var for_a = List<Waypoint>(), for_b = List<Waypoint>()
  for_a.reserve_exact(path.size + 1)
  for_b.reserve_exact(path.size + 1)

  for position, pair in path {
    invariant for_a.size
      == pairing.message_count(path[..position]) + Int(is_stuck and position == path.size)
    invariant if position < path.size {
      lead_to(pairing, for_a, for_b, path[position])
    } else if is_stuck {
      are_stops(pairing, for_a, for_b)
    } else {
      lead_to(pairing, for_a, for_b, end)
    }

    handshake = pairing.handshake(pair)
    if handshake is none and position < path.size - 1 {
      proof follows_choice(pairing, for_a, for_b, pair, path[position + 1])
      continue
    }

    proof if handshake is some(edges) {
      follows_handshake(pairing, for_a, for_b, pair, edges.a, edges.b)
    } else {
      ends_stuck(pairing, for_a, for_b, pair)
    }

    for_a.push(Waypoint { state: pair.a, message: handshake?.a.message })
    for_b.push(Waypoint { state: pair.b, message: handshake?.b.message })
    budget.check(path.size * pair_bytes + 2 * for_a.size * route.waypoint_bytes)
  }

  (for_a, for_b)
}

// The rest of this file defines the words that the claims use.

pub spec fn Verdict.is_right_for(self, cell: Cell, freezes: [Freeze]) -> Bool {
  match self {
    :approved(approval) =>
      cell.is_safe() and cell.is_safe_with(freezes) and approval.freezes == freezes
    :stuck(exchange) => {
      exchange.is_real(cell)
        and exchange.only_names(freezes)
        and exchange.is_shortest(cell, freezes)
    }
    :undecided(_) => true
  }
}

// Some run gets stuck after this many messages, and none does after fewer, whichever of the sensors
// freeze. If the exchange needs them to, any run that doesn't takes more messages.
spec fn Exchange.is_shortest(self, cell: Cell, freezes: [Freeze]) -> Bool {
  messages = @message_count()
  (if @needs_freezing() {
    gets_stuck_with(cell, freezes, messages)
  } else {
    gets_stuck(cell, messages)
  })
    and (every run: Run {
      if cell.is_stuck_run(run) {
        messages + Int(@needs_freezing()) <= cell.message_count(run.earlier)
      }
    })
    and every chosen: FrozenRun {
      if cell.is_stuck_run_with(freezes, chosen) {
        messages <= cell.message_count(chosen.run.earlier)
      }
    }
}

spec fn gets_stuck(cell: Cell, messages: Int) -> Bool {
  any run: Run {
    cell.is_stuck_run(run) and cell.message_count(run.earlier) == messages
  }
}

spec fn gets_stuck_with(cell: Cell, freezes: [Freeze], messages: Int) -> Bool {
  any chosen: FrozenRun {
    cell.is_stuck_run_with(freezes, chosen) and cell.message_count(chosen.run.earlier) == messages
  }
}

// Whenever a run gets stuck with the freezes, one does with just the watched ones, and as soon.
spec fn is_as_bad(cell: Cell, watched: [Freeze], freezes: [Freeze]) -> Bool {
  every chosen: FrozenRun {
    if cell.is_stuck_run_with(freezes, chosen) {
      is_stuck_by(cell, watched, cell.message_count(chosen.run.earlier))
    }
  }
}

spec fn is_stuck_by(cell: Cell, freezes: [Freeze], messages: Int) -> Bool {
  (any run: Run {
    cell.is_stuck_run(run) and cell.message_count(run.earlier) <= messages
  })
    or any chosen: FrozenRun {
      cell.is_stuck_run_with(freezes, chosen) and cell.message_count(chosen.run.earlier) <= messages
    }
}

// Each sensor that's said to hold an arm is one of that arm's that may freeze.
spec fn Exchange.only_names(self, freezes: [Freeze]) -> Bool {
  (if @a.held is some(leg) { are_among(leg.freezes, own(freezes, :a)) })
    and if @b.held is some(leg) { are_among(leg.freezes, own(freezes, :b)) }
}

// An arm's statuses on its way to each waypoint and at it, with every counter at its real value.
spec data Trail { departures: List<Status>, stops: List<Status> }

spec fn Trail.departure(self, i: Int) -> Status { @departures.get(i) else Status {} }

spec fn Trail.stop(self, i: Int) -> Status { @stops.get(i) else Status {} }

spec fn Exchange.is_real(self, cell: Cell) -> Bool {
  any a: Trail {
    any b: Trail { @happens(cell, a, b) }
  }
}

// Both programs follow their routes, each message passes between them, and then they're stuck.
spec fn Exchange.happens(self, cell: Cell, a: Trail, b: Trail) -> Bool {
  last = @a.message_count()
  last >= 0
    and @b.message_count() == last
    and @a.follows(cell.a, a)
    and @b.follows(cell.b, b)
    and (every i in 0..last {
      @passes_message(cell, i, Position { a: a.stop(i), b: b.stop(i) })
    })
    and @is_stuck_at(cell, Position { a: a.stop(last), b: b.stop(last) })
}

spec fn Exchange.is_stuck_at(self, cell: Cell, end: Position) -> Bool {
  if @a.held is not none { return is_waiting(cell.b, end.b) }
  if @b.held is not none { return is_waiting(cell.a, end.a) }
  cell.is_stuck(end)
}

spec fn Exchange.passes_message(self, cell: Cell, i: Int, now: Position) -> Bool {
  is_sending(cell.a, now.a) != is_sending(cell.b, now.b)
    and @a.message(i) is some(in_a)
    and @b.message(i) is some(in_b)
    and is_same_name(cell.a, in_a, cell.b, in_b)
}

// From its start, the program gets to each waypoint by the readings that the route lists, and
// leaves it by the route's message. If it's held, it goes on from the last one into its loop.
spec fn Side.follows(self, program: Program, trail: Trail) -> Bool {
  @arm.program.value == program
    and trail.departure(0) == Status {}
    and (if @held is some(leg) {
      leg.holds(program, trail.departure(@route.waypoints.size), trail.stop(@route.waypoints.size))
    })
    and every i in 0..@route.waypoints.size {
      reads(program, trail.departure(i), @route.readings_to(i), trail.stop(i))
        and @describes(program, i, trail.stop(i))
        and if @message(i) is some(message) {
          passes(program, trail.stop(i), message, trail.departure(i + 1))
        }
    }
}

// The address and the activity that a report gives for a waypoint are the program's.
spec fn Side.describes(self, program: Program, i: Int, stop: Status) -> Bool {
  waypoint = @route.waypoints.get(i) else return false
  state = @arm.machine.states.get(waypoint.state) else return false
  state.address == stop.address and match state.activity {
    :working => false
    :looping => every later: Status {
      if can_work_to(program, stop, later) { activity_of(program, later) is :working }
    }
    else => state.activity == activity_of(program, stop)
  }
}

spec fn Side.readings_to(self, i: Int) -> [Reading] {
  if @held is some(leg) and i == @route.waypoints.size {
    leg.readings
  } else {
    @route.readings_to(i)
  }
}

spec fn Side.message(self, i: Int) -> NameId? { (try @route.waypoints.get(i)).message }
