// Compares the checker's verdicts with the model's, and replays each reported exchange on the
// model.
import random
import ./checker { Exchange, Side }
import ./helpers { plenty, program_of }
import ./model { Cell, Run }
import ./samples

// Runs an arm on to a waypoint, which has to take exactly the readings that its route gives.
fn replay_leg(side: Side, waypoint: Size, take run: Run) -> Run {
  arm = side.arm.program
  goal = side.state_at(waypoint)
  var readings = side.route.readings_before(waypoint)
  while not (goal.activity is :looping and readings.is_empty() and run.address == goal.address) {
    var is_on = false
    if arm.code[run.address] is :sense(sensor, _) {
      expect readings[0].address == run.address and readings[0].sensor == sensor
      is_on = readings[0].is_on
      readings = readings[1..]
    }

    run = model.work(arm, run, is_on) else break
  }

  expect readings.is_empty() and run.address == goal.address
  expect (goal.activity is :crashed) == model.has_crashed(arm, run)
  expect (goal.activity is :looping)
    == model.futures(arm, run).all(later => model.work(arm, later, true) is not none)
  run
}

fn message_name(side: Side, waypoint: Size) -> Text? {
  side.arm.program.names[try side.route.waypoints[waypoint].message]
}

fn expect_real(cell: Cell, exchange: Exchange) {
  var a = replay_leg(exchange.a, 0, Run {}), b = replay_leg(exchange.b, 0, Run {})
  for waypoint in 1..exchange.a.route.waypoints.size {
    (name, next_a, next_b) = cell.pass_message(a, b) else panic("a reported message can't pass")
    expect message_name(exchange.a, waypoint - 1) == name
    expect message_name(exchange.b, waypoint - 1) == name
    a = replay_leg(exchange.a, waypoint, next_a)
    b = replay_leg(exchange.b, waypoint, next_b)
  }

  expect cell.is_stuck(a, b)
}

// Returns the number of messages after which the programs are stuck, if they are.
fn compare_with_model(first: Str, second: Str) -> Int? {
  cell = Cell { a: program_of(first), b: program_of(second) }
  expected = cell.fewest_messages_to_stuck()
  match checker.check(cell.a, cell.b, plenty) {
    :approved(_) => expect expected is none
    :stuck(exchange) => {
      expect expected == exchange.a.route.waypoints.size - 1
      expect_real(cell, exchange)
    }
    :undecided(_) => expect false
  }

  expected
}

test "agrees with the model on programs for one protocol" (seed: u64) {
  var rng = random.new(seed)
  (first, second) = samples.related_pair(edit rng)
  _ = compare_with_model(first, second)
}

test "agrees with the model on arbitrary programs" (seed: u64) {
  var rng = random.new(seed)
  first = samples.arbitrary_program(edit rng)
  _ = compare_with_model(first, samples.arbitrary_program(edit rng))
  _ = compare_with_model(first, "x: receive a -> x, b -> x")
  _ = compare_with_model("x: send a; y: sense s -> x; send b; jump y", first)
}

test "agrees with the model on programs whose counters are idle in places" (seed: u64) {
  var rng = random.new(seed)
  first = samples.counting_program(edit rng)
  _ = compare_with_model(first, samples.counting_program(edit rng))
  _ = compare_with_model(first, "x: receive a -> x, b -> x")
  _ = compare_with_model("x: send a; y: sense s -> x; send b; jump y", first)
}

test "the samples include approved pairs, and ones that take several messages to get stuck" {
  var rng = random.new(1)
  results = List.filled_by(200, _ => {
    (first, second) = samples.related_pair(edit rng)
    compare_with_model(first, second)
  })

  expect results.count(messages => messages is none) >= 50
  expect results.count(messages => messages is some(count) and count >= 3) >= 20
}
