import random
import ./helpers { arm_of, plenty }

// Follows the states at these addresses, leaving each by its first edge, and lists the readings.
fn readings_along(source: Str, addresses: [Address]) -> Text {
  traced = arm_of(source)
  waypoints = addresses.map(address => {
    state = traced.machine.states.find_where(state => state.address == address)
      else panic("no such state")
    Waypoint { state: u32(state), message: traced.machine.edges_from(state).first()?.message }
  })

  route = Route.new(traced, waypoints, plenty)
  List
    .filled_by(addresses.size, waypoint => {
      route.readings_before(waypoint)
        .map(reading => "{traced.program.names[reading.sensor]}={Int(reading.is_on)}")
        .join(" ")
    })
    .join("|")
}

test "gives the readings that lead to each waypoint" {
  source = "top: sense s -> x; send a; jump top; x: sense t -> top; send b; jump top"
  expect readings_along(source, [4, 1, 1, 4, 1]) == "s=1 t=0|s=0|s=0|s=1 t=0|s=0"
}

test "goes round a loop as often as its counter demands" {
  source = "top: sense s -> ok; add c0 1; below c0 3 -> top; send gave_up; ok: halt"
  expect readings_along(source, [3, 4]) == "s=0 s=0 s=0|"
}

test "follows a counter that the machine has merged away" {
  source = "top: send a; add c0 1; below c0 2 -> top; dry: sense wet -> dry; set c0 0; jump top"
  expect readings_along(source, [0, 0, 0, 0, 0]) == "||wet=0||wet=0"
}

test "leads into an endless loop" {
  expect readings_along("sense s -> x; halt; x: sense t -> x; y: jump y", [3]) == "s=1 t=0"
}

test "goes on to the call that crashes, past those at the same address that don't" {
  expect readings_along("f: sense s -> f; call f; halt", [1]) == "s=0 ".repeat(9).trim()
}

// How many states the scout looks at, on the way from a program's start to its crash.
fn states_scouted(source: Str) -> Size {
  traced = arm_of(source)
  goal = traced.machine.states.find_where(state => state.activity is :crashed)
    else panic("no such state")
  var scout = Scout { came_from: List.filled(traced.unfolded.states.size, none) }
  _ = scout.search(traced, Journey { from: traced.unfolded.start, to: u32(goal) })
  scout.queue.size
}

test "a branch that's bound for another message costs nothing, whatever it holds" (seed: u64) {
  var rng = random.new(seed), branch = ""
  size = rng.between(1, 8)
  for line in 0..size {
    counts = "add c1 8192; below c1 0 -> side"
    work = if rng.chance(0.5) { "sense s -> l{rng.below(size + 1)}" } else { counts }
    branch.add("l{line}: {work};")
  }

  start = "sense fault -> side; wait: add c0 1; below c0 20 -> wait; ret; side:;"
  end = "l{size}: {each("send a; jump l{size}", "receive a -> side", "halt")}"
  expect states_scouted(start + branch + end) == states_scouted(start + end)
}
