import random
import ./helpers { freezes_of, plenty, program_of }
import ./model
import ./printed
import ./samples

// The sender marks every 31st part as the last of its batch, and the receiver treats every 37th
// apart.
const sender =
  "top: add c0 1; below c0 31 -> plain; send last; set c0 0; jump top; plain: send part; jump top"

fn receiver(last_accepts: Str) -> Text {
  "top: add c0 1; below c0 37 -> plain; receive {last_accepts}; set c0 0; jump top;"
    + "plain: receive part -> top, last -> top"
}

test "finds a mismatch that takes over a thousand messages" {
  verdict = check(program_of(sender), program_of(receiver("part")), plenty)
  expect verdict is :stuck(exchange) and exchange.a.route.waypoints.size == 31 * 37
}

test "approves the mended pair" {
  verdict = check(program_of(sender), program_of(receiver("part, last")), plenty)
  expect verdict
    is :approved(Approval { a_states: 31, b_states: 37, combinations: 1147, freezes: [] })
}

test "with less memory, the check gives up at each stage in turn, and never approves" {
  var stages = List<Stage>()
  for bytes in 0..60_000 by 250 {
    match check(program_of(sender), program_of(receiver("part")), Budget { bytes }) {
      :approved(_) => expect false
      :stuck(exchange) => expect exchange.a.route.waypoints.size == 31 * 37
      :undecided(stage) => stages.push_unique(stage)
    }
  }

  expect stages == Stage.all
}

// How many messages pass before two programs are stuck, if they ever are.
fn messages_to_stuck(a: Str, b: Str) -> Int? {
  match check(program_of(a), program_of(b), Budget { bytes: 4 << 20 }) {
    :approved(_) => none
    :stuck(exchange) => exchange.message_count()
    :undecided(_) => panic("the samples need far less memory than a tally's values would")
  }
}

test "tallies that nothing tests change no verdict, in either arm" (seed: u64) {
  var rng = random.new(seed)
  (first, second) = samples.related_pair(edit rng)

  // The samples never test c1, which trades places with any of the counters.
  other = "c{rng.below(4)}"
  tallying = [first, second].map(source => {
    lines = source.split(';').map(line => if rng.chance(0.3) { "add c1 1; {line}" } else { line })
    lines.join(";").replace("c1", "c_").replace(other, "c1").replace("c_", other)
  })

  expect messages_to_stuck(tallying[0], tallying[1]) == messages_to_stuck(first, second)
}

test "with less memory, a check with a freeze gives up at each stage too, and never approves" {
  polling = receiver("part, last -> x") + "; x: sense s -> x; set c0 0; jump top"
  freezes = freezes_of("B:s=on")
  var stages = List<Stage>(), is_decided = false
  for bytes in 0..60_000 by 250 {
    match check(program_of(sender), program_of(polling), Budget { bytes }, freezes) {
      :approved(_) => expect false
      :stuck(exchange) => {
        expect exchange.message_count() == 31 * 37
        is_decided = true
      }
      :undecided(stage) => stages.push_unique(stage)
    }
  }

  expect stages == Stage.all and is_decided
}

test "an early hold is found, though there isn't the memory to explore the rest" {
  (a, b) = (program_of("x: sense s -> x; {sender}"), program_of(receiver("part, last")))
  budget = Budget { bytes: 16_000 }
  expect check(a, b, budget) is :undecided(:exploring)
  expect check(a, b, budget, freezes_of("A:s=on")) is :stuck(exchange)
    and exchange.message_count() == 0
}

test "a tally that runs in a held loop costs nothing" {
  tallying = program_of("x: add c1 1; sense t -> y; add c2 1; y: sense s -> x; send a; halt")
  verdict =
    check(tallying, program_of("receive a; halt"), Budget { bytes: 4000 }, freezes_of("A:s=on"))
  expect verdict is :stuck(exchange) and exchange.a.held?.address == 3
}

test "freezes that are each decided alone are decided together in twice the memory" (seed: u64) {
  var rng = random.new(seed)
  (first, second) = samples.pair_with_chores(edit rng)
  (a, b) = (program_of(first), program_of(second))
  var freezes = freezes_of("A:s0=on A:s1=on A:dirty=on B:s0=on B:s1=on B:dirty=off")
  rng.shuffle(edit freezes)

  // No loop here reads two sensors, so together they're as bad as the worst of them.
  var bytes = 50_000, counts = List<Int>()
  for single in freezes {
    while check(a, b, Budget { bytes }, [single]) is :undecided(_) { bytes += bytes / 4 }
    if check(a, b, Budget { bytes }, [single]) is :stuck(exchange) {
      counts.push(exchange.message_count())
    }
  }

  match check(a, b, Budget { bytes: 2 * bytes }, freezes) {
    :approved(approval) => expect counts.is_empty() and approval.freezes == freezes
    :stuck(exchange) => expect counts.min() == exchange.message_count()
    :undecided(_) => expect false
  }
}

test "a verdict that's reached one freeze at a time can be acted out with them all" (seed: u64) {
  var rng = random.new(seed)
  (first, second) = samples.related_pair(edit rng)
  polling = samples.polling_program(edit rng)
  taker = "x: receive a -> x, b; y: sense s -> y; jump x"
  for (a, b) in [(first, second), (polling, taker), (taker, polling)] {
    cell = model.Cell {
      a: program_of(samples.with_two_sensors(edit rng, a)),
      b: program_of(samples.with_two_sensors(edit rng, b)),
    }

    freezes = samples.freezes(edit rng)
    if decide_singly(cell.a, cell.b, freezes, plenty) is some(verdict) {
      printed.act_out(cell, freezes, verdict)
    }
  }
}

test "its report names every given sensor that the loop reads, and not just the one it watched" {
  a = program_of("x: sense t -> y; y: sense s -> x; send a; halt")
  verdict = decide_singly(a, program_of("receive a; halt"), freezes_of("A:t=on A:s=on"), plenty)
  expect verdict is some(:stuck(exchange))
    and exchange.a.held is some(leg)
    and leg.address == 0
    and leg.freezes == freezes_of("A:t=on A:s=on")
}

test "a loop that takes two freezes gets no verdict one at a time, since that would miss it" {
  chore = "sense d -> n; add c0 1; below c0 300 -> n; set c0 0; w: sense s -> w; n:"
  a = program_of(
    "top: send part; {chore}; add c1 1; below c1 2 -> top;"
      + "x: sense l -> y; sense r -> y; jump x; y: set c1 0; jump top"
  )

  b = program_of("top: receive part; {chore}; jump top")
  freezes = freezes_of("A:s=on B:s=on A:l=off A:r=off")
  expect find_worst(a, b, freezes, plenty) is :loop_takes_several
  expect decide_singly(a, b, freezes, plenty) is none
  expect check(a, b, plenty, freezes) is :stuck(exchange) and exchange.message_count() == 2
}

test "there's no worst among freezes that hold nothing" {
  (a, b) = (program_of("sense s -> x; x: sense t -> y; y: halt"), program_of("halt"))
  expect find_worst(a, b, freezes_of("A:s=on A:t=off"), plenty) is :nothing_holds
}
