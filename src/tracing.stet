// Turns the search's path of combinations into a route through each arm's program.
part of checker

import ./freeze { Letter }
import ./pair_set { pair_bytes }
import ./pairing { Pair }
import ./route { Waypoint }

// All of an exchange but its arms, which the pairing still borrows while they're traced.
data Routes {
  trouble: Trouble,
  a: Route,
  b: Route,
  a_held: HeldLeg? = none,
  b_held: HeldLeg? = none,
}

fn Routes.into_exchange(take self, take a: Arm, take b: Arm) -> Exchange {
  Exchange {
    trouble: @trouble,
    a: Side { arm: a, route: take @a, held: take @a_held },
    b: Side { arm: b, route: take @b, held: take @b_held },
  }
}

// Both routes end at the path's last pair, where the arms are stuck.
fn stuck_routes(
  a: Arm,
  b: Arm,
  pairing: Pairing,
  take path: List<Pair>,
  trouble: Trouble,
  budget: Budget,
) -> Routes {
  proved require pairing.joins(a, b) and pairing.is_stuck_run(path)
  claim if succeeds {
    exchange = result.into_exchange(a, b)
    exchange.is_traced(pairing)
      and exchange.message_count() == pairing.message_count(old path)
      and not exchange.needs_freezing()
  }

  (for_a, for_b) = waypoints(pairing, path, budget)
  (route_a, route_b) = trace_both(a, b, for_a, for_b, budget)
  Routes { trouble, a: route_a, b: route_b }
}

// After the path's last message, one arm goes on into its loop, and its partner to a wait.
fn held_routes(
  a: Arm,
  b: Arm,
  pairing: Pairing,
  take path: List<Pair>,
  freezes: [Freeze],
  budget: Budget,
) -> Routes {
  proved require pairing.joins(a, b) and pairing.is_exchange(path)
  claim if succeeds {
    exchange = result.into_exchange(a, b)
    exchange.is_traced(pairing)
      and exchange.message_count() == pairing.message_count(old path)
      and exchange.needs_freezing()
      and exchange.only_names(freezes)
  }

  (held, after) = pairing.hold_at_end(path)
  var (for_a, for_b) = waypoints(pairing, path, budget)
  wait = if held is :a { b.machine.first_wait(after.b) } else { a.machine.first_wait(after.a) }
  proof ends_held(pairing, for_a, for_b, after, held, wait)
  last = Waypoint { state: wait, message: none }
  if held is :a { for_b.push(last) } else { for_a.push(last) }

  (route_a, route_b) = trace_both(a, b, for_a, for_b, budget)
  remaining = budget.less(route_a.bytes() + route_b.bytes())
  var routes = Routes { trouble: :partner_held, a: route_a, b: route_b }
  if held is :a {
    routes.a_held = HeldLeg.new(a, routes.a, of_arm(freezes, :a), remaining)
  } else {
    routes.b_held = HeldLeg.new(b, routes.b, of_arm(freezes, :b), remaining)
  }

  routes
}

fn trace_both(
  a: Arm,
  b: Arm,
  take for_a: List<Waypoint>,
  take for_b: List<Waypoint>,
  budget: Budget,
) -> (Route, Route) {
  proved require can_visit(a.machine, for_a) and can_visit(b.machine, for_b)
  claim if succeeds { result.0.waypoints == old for_a and result.0.is_traced(a) }
  claim if succeeds { result.1.waypoints == old for_b and result.1.is_traced(b) }

  route_a = Route.new(a, for_a, budget.less(for_b.size * route.waypoint_bytes))
  route_b = Route.new(b, for_b, budget.less(route_a.bytes()))
  (route_a, route_b)
}

fn waypoints(
  pairing: Pairing,
  take path: List<Pair>,
  budget: Budget,
) -> (List<Waypoint>, List<Waypoint>) {
  spec is_stuck = pairing.is_stuck_run(old path)
  spec end = pairing.end_of(old path)

  proved require pairing.is_stuck_run(path) or pairing.is_exchange(path)
  claim if succeeds and is_stuck { are_stops(pairing, result.0, result.1) }
  claim if succeeds and not is_stuck { lead_to(pairing, result.0, result.1, end) }
  claim if succeeds {
    result.0.size == pairing.message_count(old path) + Int(is_stuck)
  }

  // Lists that grew side by side would leave as much again behind them, in outgrown blocks.
  var for_a = List<Waypoint>(), for_b = List<Waypoint>()
  for_a.reserve_exact(path.size + 1)
  for_b.reserve_exact(path.size + 1)

  for position, pair in path {
    invariant for_a.size
      == pairing.message_count(path[..position]) + Int(is_stuck and position == path.size)
    invariant if position < path.size {
      lead_to(pairing, for_a, for_b, path[position])
    } else if is_stuck {
      are_stops(pairing, for_a, for_b)
    } else {
      lead_to(pairing, for_a, for_b, end)
    }

    handshake = pairing.handshake(pair)
    if handshake is none and position < path.size - 1 {
      proof follows_choice(pairing, for_a, for_b, pair, path[position + 1])
      continue
    }

    proof if handshake is some(edges) {
      follows_handshake(pairing, for_a, for_b, pair, edges.a, edges.b)
    } else {
      ends_stuck(pairing, for_a, for_b, pair)
    }

    for_a.push(Waypoint { state: pair.a, message: handshake?.a.message })
    for_b.push(Waypoint { state: pair.b, message: handshake?.b.message })
    budget.check(path.size * pair_bytes + 2 * for_a.size * route.waypoint_bytes)
  }

  (for_a, for_b)
}
