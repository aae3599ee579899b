import random
import ./helpers { arm_of, plenty }
import ./samples

// Follows the states at these addresses, leaving each by its first edge, and lists the readings.
fn readings_along(source: Str, addresses: [Address]) -> Text {
  traced = arm_of(source)
  waypoints = addresses.map(address => {
    state = traced.machine.states.find_where(state => state.address == address)
      else panic("no such state")
    Waypoint { state: u32(state), message: traced.machine.edges_from(state).first()?.message }
  })

  route = Route.new(traced, waypoints, plenty)
  List
    .filled_by(addresses.size, waypoint => {
      route.readings_before(waypoint)
        .map(reading => "{traced.program.names[reading.sensor]}={Int(reading.is_on)}")
        .join(" ")
    })
    .join("|")
}

test "gives the readings that lead to each waypoint" {
  source = "top: sense s -> x; send a; jump top; x: sense t -> top; send b; jump top"
  expect readings_along(source, [4, 1, 1, 4, 1]) == "s=1 t=0|s=0|s=0|s=1 t=0|s=0"
}

test "goes round a loop as often as its counter demands" {
  source = "top: sense s -> ok; add c0 1; below c0 3 -> top; send gave_up; ok: halt"
  expect readings_along(source, [3, 4]) == "s=0 s=0 s=0|"
}

test "follows a counter that the machine has merged away" {
  source = "top: send a; add c0 1; below c0 2 -> top; dry: sense wet -> dry; set c0 0; jump top"
  expect readings_along(source, [0, 0, 0, 0, 0]) == "||wet=0||wet=0"
}

test "leads into an endless loop" {
  expect readings_along("sense s -> x; halt; x: sense t -> x; y: jump y", [3]) == "s=1 t=0"
}

test "goes on to the call that crashes, past those at the same address that don't" {
  expect readings_along("f: sense s -> f; call f; halt", [1]) == "s=0 ".repeat(9).trim()
}

// How many states the scout looks at, on the way from a program's start to its crash.
fn states_scouted(source: Str) -> Size {
  traced = arm_of(source)
  goal = traced.machine.states.find_where(state => state.activity is :crashed)
    else panic("no such state")
  var scout = Scout { parents: List.filled(traced.unfolded.states.size, none) }
  _ = scout.search(traced, Journey { from: traced.unfolded.start, to: u32(goal) })
  scout.queue.size
}

test "a branch that's bound for another message costs nothing, whatever it holds" (seed: u64) {
  var rng = random.new(seed), branch = ""
  size = rng.between(1, 8)
  for line in 0..size {
    counts = "add c1 8192; below c1 0 -> side"
    work = if rng.chance(0.5) { "sense s -> l{rng.below(size + 1)}" } else { counts }
    branch.add("l{line}: {work};")
  }

  start = "sense fault -> side; wait: add c0 1; below c0 20 -> wait; ret; side:;"
  end = "l{size}: {each("send a; jump l{size}", "receive a -> side", "halt")}"
  expect states_scouted(start + branch + end) == states_scouted(start + end)
}

test "signs lead by the path that a search finds, from anywhere to any goal" (seed: u64) {
  var rng = random.new(seed)
  for source in [
    samples.polling_program(edit rng),
    samples.arbitrary_program(edit rng),
    samples.belts_program(edit rng),
  ] {
    traced = arm_of(source)
    var scout = Scout { parents: List.filled(traced.unfolded.states.size, none) }
    var guide = Guide { credit: 1 << 40 }
    for _ in 0..60 {
      // A walk in the reduced machine finds a goal that can be reached.
      from = u32(rng.below(traced.unfolded.states.size))
      var to = traced.state_of[from]
      while traced.machine.states[to].activity is :working {
        edges = traced.machine.edges_from(to)
        to = edges[rng.below(edges.size)].target
      }

      end = guide.lead(traced, edit scout, Journey { from, to }, plenty.bytes)
      path = copy scout.queue
      expect end == scout.search(traced, Journey { from, to })
      expect every i in 1..path.size { scout.parents[path[i]] == path[i - 1] }
    }
  }
}

test "a route is the same with any memory that it fits in, whatever is left for the guide" {
  traced = arm_of(
    "top: send a; sense fault -> test; add c0 1; below c0 40 -> top; halt;"
      + "test: set c0 0; x: sense s -> y; add c0 1; below c0 90 -> x; y: set c0 0; sense t -> top; ret"
  )

  var waypoints = List<Waypoint>(), at = traced.unfolded.start
  while traced.unfolded.edges_from(at).first() is some(edge) {
    if edge.message is not none {
      waypoints.push(Waypoint { state: traced.state_of[at], message: edge.message })
    }

    at = edge.target
  }

  expected = Route.new(traced, waypoints, plenty)
  least = expected.bytes() + traced.unfolded.states.size * scout_bytes
  for bytes in least..least + 16_000 by 100 {
    expect Route.new(traced, waypoints, Budget { bytes }) == expected
  }
}

// The readings from a program's start into its loop, the address that they end at, and the sensors.
fn held_leg_of(source: Str, options: Str) -> Text {
  traced = arm_of(source, options)
  leg = HeldLeg.new(traced, Route.new(traced, [], plenty), traced.holds.freezes, plenty)
  readings =
    leg.readings.map(reading => "{traced.program.names[reading.sensor]}={Int(reading.is_on)}")
  "{readings.join(" ")}|{leg.address}|{leg.freezes.map(freeze => freeze.sensor).join(" ")}"
}

test "a held leg names the given sensors that its loop reads, in the order given" {
  source = "sense r -> x; halt; x: sense s -> y; sense free -> x; sense t -> y; jump x; y: halt"
  expect held_leg_of(source, "A:t=off A:r=on A:s=off") == "r=1|2|t s"
}

test "it goes round to the lowest address that reads one of them" {
  source = "jump z; x: sense free -> y; halt; y: sense s -> z; halt; z: sense t -> y; halt"
  expect held_leg_of(source, "A:t=on A:s=on") == "t=1|3|t s"
  expect held_leg_of("x: move m; sense u -> y; y: sense s -> x; halt", "A:s=on") == "u=0|2|s"
}

test "once in the loop it takes the frozen readings, though another would be quicker" {
  source = "jump y; x: sense s -> y; halt; y: sense t -> x; move m; move m; jump x"
  expect held_leg_of(source, "A:s=on A:t=off") == "t=0|1|s t"
}

test "it takes the frozen reading even if both lead to the same place" {
  source = "jump y; x: sense s -> y; halt; y: sense t -> z; z: jump x"
  expect held_leg_of(source, "A:s=on A:t=on") == "t=1|1|s t"
  expect held_leg_of(source, "A:s=on A:t=off") == "t=0|1|s t"
}

test "tries that come before the loop are listed, though they're at its address" {
  source = "x: sense s -> y; below c0 2 -> more; jump x; more: add c0 1; jump x; y: halt"
  expect held_leg_of(source, "A:s=off") == "s=0 s=0|0|s"
}

test "a sensor is only named if the loop reads it with the counters as they are" {
  source = "x: below c0 1 -> y; sense t -> x; y: sense s -> x; halt"
  expect held_leg_of(source, "A:t=on A:s=on") == "|2|s"
}
