// What a check finds. verdict_meaning.stet says what each verdict promises.
part of checker

import ./machine { State }
import ./pairing { Trouble }
import ./route { HeldLeg, Reading, Route }

pub type Verdict = approved(Approval) | stuck(Exchange) | undecided(Stage)

pub data Approval { a_states: Size, b_states: Size, combinations: Size, freezes: List<Freeze> }

// The two routes have a waypoint for each message that passes, and a last one where they're stuck.
// An arm that's held has a leg into its loop in place of that one.
pub data Exchange { trouble: Trouble, a: Side, b: Side }
pub data Side { arm: Arm, route: Route, held: HeldLeg? = none }

fn Verdict.is_stuck_without_freezing(self) -> Bool {
  self is :stuck(exchange) and not exchange.needs_freezing()
}

pub fn Exchange.message_count(self) -> Int { @a.message_count() }

fn Side.message_count(self) -> Int { @route.waypoints.size - Int(@held is none) }

fn Exchange.needs_freezing(self) -> Bool { @a.held is not none or @b.held is not none }

// What the sensors read on the way to a message, or after the last one.
pub fn Side.readings_before(self, message: Size) -> [Reading] {
  claim result == @readings_to(message)

  if @held is some(leg) and message == @route.waypoints.size { return leg.readings }
  @route.readings_before(message)
}

pub fn Side.state_at(self, waypoint: Size) -> State {
  @arm.machine.states[@route.waypoints[waypoint].state]
}

// Where the memory ran out.
pub table Stage | description: Str {
  reducing_a    | "reading and reducing program A"
  reducing_b    | "reading and reducing program B"
  exploring     | "exploring the combinations"
  tracing       | "tracing an exchange that leaves the arms stuck"
}
