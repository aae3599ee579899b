// The whole check of two programs, within one memory budget.
part proofs/checker, proofs/exchange

import ./arm { Arm, has_message, keeps_activity, keeps_message, path_is_real }
import ./machine { Edge, Machine, State, StateId, path_extends, reaches_itself, stays_put }
import ./meaning { Cell, Position, Run, Status, is_same_name, is_sending, passes, works_to }
import ./memory { Budget, OverLimit }
import ./pair_set { pair_bytes }
import ./pairing {
  Pair, PairRun, Pairing, Trouble, any_order_of_choices, only_one_message_passes, reaches_next,
  reaches_start,
}
import ./program { NameId, Program }
import ./route { Route, Waypoint, can_visit, departure, is_next }
import ./search

pub type Verdict = approved(Approval) | stuck(Exchange) | undecided(Stage)

pub data Approval { a_states: Size, b_states: Size, combinations: Size }

// The two routes have a waypoint for each message that passes, and a last one where they're stuck.
pub data Exchange { trouble: Trouble, a: Side, b: Side }
pub data Side { arm: Arm, route: Route }

pub fn Exchange.message_count(self) -> Int { @a.route.waypoints.size - 1 }

pub fn Side.state_at(self, waypoint: Size) -> State {
  @arm.machine.states[@route.waypoints[waypoint].state]
}

// Where the memory ran out.
pub table Stage | description: Str {
  reducing_a    | "reading and reducing program A"
  reducing_b    | "reading and reducing program B"
  exploring     | "exploring the combinations"
  tracing       | "tracing an exchange that leaves the arms stuck"
}

pub fn check(take a: Program, take b: Program, budget: Budget) -> Verdict {
  claim result.is_right_for(Cell { a: old a, b: old b })

  decide(a, b, budget) catch stage { :undecided(stage) }
}

fn decide(take program_a: Program, take program_b: Program, budget: Budget) -> Verdict fails Stage {
  claim if succeeds {
    result.is_right_for(Cell { a: old program_a, b: old program_b })
  }

  b_bytes = program_b.bytes()
  a = Arm.new(program_a, budget.less(b_bytes)) catch OverLimit(_) { fail Stage.reducing_a }
  b = Arm.new(program_b, budget.less(a.bytes())) catch OverLimit(_) { fail Stage.reducing_b }
  remaining = budget.less(a.bytes() + b.bytes()) catch OverLimit(_) { fail Stage.reducing_b }

  pairing = Pairing.new(a, b)
  proof misses_no_stuck_run(a, b, pairing)
  outcome = search.explore(pairing, remaining) catch e {
    match e {
      OverLimit(_) => fail Stage.exploring
      search.PathOverLimit(_) => fail Stage.tracing
    }
  }

  match take outcome {
    :clear(combinations) => {
      :approved(Approval {
        a_states: a.machine.states.size,
        b_states: b.machine.states.size,
        combinations,
      })
    }
    :stuck(path, trouble) => {
      (route_a, route_b) = routes(a, b, pairing, path, remaining) catch OverLimit(_) {
        fail Stage.tracing
      }

      :stuck(Exchange {
        trouble,
        a: Side { arm: a, route: route_a },
        b: Side { arm: b, route: route_b },
      })
    }
  }
}

fn routes(
  a: Arm,
  b: Arm,
  pairing: Pairing,
  take path: List<Pair>,
  budget: Budget,
) -> (Route, Route) {
  proved require pairing.joins(a, b) and pairing.is_stuck_run(path)
  claim if succeeds { are_stops(pairing, result.0.waypoints, result.1.waypoints) }
  claim if succeeds { result.0.is_traced(a) and result.1.is_traced(b) }
  claim if succeeds {
    result.0.waypoints.size == pairing.message_count(old path) + 1
  }

  (for_a, for_b) = waypoints(pairing, path, budget)
  route_a = Route.new(a, for_a, budget.less(for_b.size * route.waypoint_bytes))
  route_b = Route.new(b, for_b, budget.less(route_a.bytes()))
  (route_a, route_b)
}

fn waypoints(
  pairing: Pairing,
  take path: List<Pair>,
  budget: Budget,
) -> (List<Waypoint>, List<Waypoint>) {
  proved require pairing.is_stuck_run(path)
  claim if succeeds { are_stops(pairing, result.0, result.1) }
  claim if succeeds { result.0.size == pairing.message_count(old path) + 1 }

  // Lists that grew side by side would leave as much again behind them, in outgrown blocks.
  var for_a = List<Waypoint>(), for_b = List<Waypoint>()
  for_a.reserve_exact(path.size)
  for_b.reserve_exact(path.size)

  proof {
    reaches_itself(pairing.a, pairing.a.start)
    reaches_itself(pairing.b, pairing.b.start)
  }

  for position, pair in path {
    invariant for_a.size == pairing.message_count(path[..position]) + Int(position == path.size)
    invariant if position < path.size {
      lead_to(pairing, for_a, for_b, path[position])
    } else {
      are_stops(pairing, for_a, for_b)
    }

    proof if position < path.size - 1 { prove pairing.is_step(pair, path[position + 1]) }
    handshake = pairing.handshake(pair)
    if handshake is none and position < path.size - 1 {
      proof follows_choice(pairing, for_a, for_b, pair, path[position + 1])
      continue
    }

    proof if handshake is some(edges) {
      follows_handshake(pairing, for_a, for_b, pair, edges.a, edges.b)
    } else {
      ends_stuck(pairing, for_a, for_b, pair)
    }

    for_a.push(Waypoint { state: pair.a, message: handshake?.a.message })
    for_b.push(Waypoint { state: pair.b, message: handshake?.b.message })
    budget.check(path.size * pair_bytes + 2 * for_a.size * route.waypoint_bytes)
  }

  (for_a, for_b)
}

// The rest of this file defines the words that the claims use.

pub spec fn Verdict.is_right_for(self, cell: Cell) -> Bool {
  match self {
    :approved(_) => cell.is_safe()
    :stuck(exchange) => every run: Run {
      if cell.is_stuck_run(run) { exchange.message_count() <= cell.message_count(run.earlier) }
    }
    :undecided(_) => true
  }
}
