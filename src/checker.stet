// The whole check of two programs, within one memory budget.
import ./arm { Arm }
import ./machine { State }
import ./memory { Budget, OverLimit }
import ./pair_set { pair_bytes }
import ./pairing { Pair, Pairing, Trouble }
import ./program { Program }
import ./route { Route, Waypoint }
import ./search

pub type Verdict = approved(Approval) | stuck(Exchange) | undecided(Stage)

pub data Approval { a_states: Size, b_states: Size, combinations: Size }

// The two routes have a waypoint for each message that passes, and a last one where they're stuck.
pub data Exchange { trouble: Trouble, a: Side, b: Side }
pub data Side { arm: Arm, route: Route }

pub fn Side.state_at(self, waypoint: Size) -> State {
  @arm.machine.states[@route.waypoints[waypoint].state]
}

// Where the memory ran out.
pub table Stage | description: Str {
  reducing_a    | "reading and reducing program A"
  reducing_b    | "reading and reducing program B"
  exploring     | "exploring the combinations"
  tracing       | "tracing an exchange that leaves the arms stuck"
}

pub fn check(take a: Program, take b: Program, budget: Budget) -> Verdict {
  decide(a, b, budget) catch stage { :undecided(stage) }
}

fn decide(take program_a: Program, take program_b: Program, budget: Budget) -> Verdict fails Stage {
  b_bytes = program_b.bytes()
  a = Arm.new(program_a, budget.less(b_bytes)) catch OverLimit(_) { fail Stage.reducing_a }
  b = Arm.new(program_b, budget.less(a.bytes())) catch OverLimit(_) { fail Stage.reducing_b }
  remaining = budget.less(a.bytes() + b.bytes()) catch OverLimit(_) { fail Stage.reducing_b }

  pairing = Pairing.new(a, b)
  outcome = search.explore(pairing, remaining) catch e {
    match e {
      OverLimit(_) => fail Stage.exploring
      search.PathOverLimit(_) => fail Stage.tracing
    }
  }

  match take outcome {
    :clear(combinations) => {
      :approved(Approval {
        a_states: a.machine.states.size,
        b_states: b.machine.states.size,
        combinations,
      })
    }
    :stuck(path, trouble) => {
      (route_a, route_b) = routes(a, b, pairing, path, remaining) catch OverLimit(_) {
        fail Stage.tracing
      }

      :stuck(Exchange {
        trouble,
        a: Side { arm: a, route: route_a },
        b: Side { arm: b, route: route_b },
      })
    }
  }
}

fn routes(
  a: Arm,
  b: Arm,
  pairing: Pairing,
  take path: List<Pair>,
  budget: Budget,
) -> (Route, Route) {
  (for_a, for_b) = waypoints(pairing, path, budget)
  route_a = Route.new(a, for_a, budget.less(for_b.size * route.waypoint_bytes))
  route_b = Route.new(b, for_b, budget.less(route_a.bytes()))
  (route_a, route_b)
}

fn waypoints(
  pairing: Pairing,
  take path: List<Pair>,
  budget: Budget,
) -> (List<Waypoint>, List<Waypoint>) {
  // Lists that grew side by side would leave as much again behind them, in outgrown blocks.
  var for_a = List<Waypoint>(), for_b = List<Waypoint>()
  for_a.reserve_exact(path.size)
  for_b.reserve_exact(path.size)

  for position, pair in path {
    handshake = pairing.handshake(pair)
    if handshake is none and position < path.size - 1 { continue }
    for_a.push(Waypoint { state: pair.a, message: handshake?.a.message })
    for_b.push(Waypoint { state: pair.b, message: handshake?.b.message })
    budget.check(path.size * pair_bytes + 2 * for_a.size * route.waypoint_bytes)
  }

  (for_a, for_b)
}
