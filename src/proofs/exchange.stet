// Why a stuck path of the machines, traced back through the programs, is a real exchange.
part of checker

// Both machines can visit their waypoints, with a message at each but the last, where they're
// stuck.
spec fn are_stops(pairing: Pairing, for_a: [Waypoint], for_b: [Waypoint]) -> Bool {
  last = for_a.size - 1
  last >= 0
    and for_b.size == for_a.size
    and can_visit(pairing.a, for_a)
    and can_visit(pairing.b, for_b)
    and (every i in 0..last { meet(pairing, for_a[i], for_b[i]) })
    and pairing.is_stuck(Pair { a: for_a[last].state, b: for_b[last].state })
}

spec fn meet(pairing: Pairing, a: Waypoint, b: Waypoint) -> Bool {
  pairing.can_take(Pair { a: a.state, b: b.state }, a.edge(pairing.a), b.edge(pairing.b))
}

// The waypoints so far each have a message, and choices lead on from the last one to this pair.
spec fn lead_to(pairing: Pairing, for_a: [Waypoint], for_b: [Waypoint], pair: Pair) -> Bool {
  for_b.size == for_a.size
    and (every i in 0..for_a.size { meet(pairing, for_a[i], for_b[i]) })
    and leads_to(pairing.a, for_a, pair.a)
    and leads_to(pairing.b, for_b, pair.b)
}

spec fn leads_to(machine: Machine, waypoints: [Waypoint], state: StateId) -> Bool {
  machine.reaches(departure(machine, waypoints, waypoints.size), state)
    and every i, waypoint in waypoints {
      is_next(machine, waypoints, i) and waypoint.message is not none
    }
}

proof fn follows_choice(
  pairing: Pairing,
  for_a: [Waypoint],
  for_b: [Waypoint],
  from: Pair,
  to: Pair,
) {
  require lead_to(pairing, for_a, for_b, from), pairing.is_choice(from, to)
  claim lead_to(pairing, for_a, for_b, to)

  if pairing.a.is_doing(from.a, :working) {
    path_extends(pairing.a, departure(pairing.a, for_a, for_a.size), from.a, to.a)
  } else {
    path_extends(pairing.b, departure(pairing.b, for_b, for_b.size), from.b, to.b)
  }
}

proof fn follows_handshake(
  pairing: Pairing,
  for_a: [Waypoint],
  for_b: [Waypoint],
  pair: Pair,
  a: Edge,
  b: Edge,
) {
  spec at_a = Waypoint { state: pair.a, message: a.message }
  spec at_b = Waypoint { state: pair.b, message: b.message }

  require lead_to(pairing, for_a, for_b, pair), pairing.can_take(pair, a, b)

  claim lead_to(pairing, for_a + [at_a], for_b + [at_b], Pair { a: a.target, b: b.target })

  prove at_a.edge(pairing.a) == a and at_b.edge(pairing.b) == b
  adds_waypoint(pairing.a, for_a, at_a)
  adds_waypoint(pairing.b, for_b, at_b)
  reaches_itself(pairing.a, a.target)
  reaches_itself(pairing.b, b.target)
}

proof fn adds_waypoint(machine: Machine, waypoints: [Waypoint], next: Waypoint) {
  require leads_to(machine, waypoints, next.state),
    next.state < machine.states.size,
    not machine.is_doing(next.state, :working)
  require next.message is none or machine.outgoing(next.state).has(next.edge(machine))
  claim every i in 0..=waypoints.size { is_next(machine, waypoints + [next], i) }

  prove every i in 0..waypoints.size { is_next(machine, waypoints + [next], i) } by {
    prove is_next(machine, waypoints, i)
  }
}

proof fn ends_stuck(pairing: Pairing, for_a: [Waypoint], for_b: [Waypoint], pair: Pair) {
  spec at_a = Waypoint { state: pair.a, message: none }
  spec at_b = Waypoint { state: pair.b, message: none }

  require lead_to(pairing, for_a, for_b, pair), pairing.is_stuck(pair)
  require pair.a < pairing.a.states.size, pair.b < pairing.b.states.size

  claim are_stops(pairing, for_a + [at_a], for_b + [at_b])

  adds_waypoint(pairing.a, for_a, at_a)
  adds_waypoint(pairing.b, for_b, at_b)
}
