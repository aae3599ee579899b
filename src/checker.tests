import ./helpers { plenty, program_of }

// The sender marks every 31st part as the last of its batch, and the receiver treats every 37th
// apart.
const sender =
  "top: add c0 1; below c0 31 -> plain; send last; set c0 0; jump top; plain: send part; jump top"

fn receiver(last_accepts: Str) -> Text {
  "top: add c0 1; below c0 37 -> plain; receive {last_accepts}; set c0 0; jump top;"
    + "plain: receive part -> top, last -> top"
}

test "finds a mismatch that takes over a thousand messages" {
  verdict = check(program_of(sender), program_of(receiver("part")), plenty)
  expect verdict is :stuck(exchange) and exchange.a.route.waypoints.size == 31 * 37
}

test "approves the mended pair" {
  verdict = check(program_of(sender), program_of(receiver("part, last")), plenty)
  expect verdict is :approved(Approval { a_states: 31, b_states: 37, combinations: 1147 })
}

test "with less memory, the check gives up at each stage in turn, and never approves" {
  var stages = List<Stage>()
  for bytes in 0..60_000 by 250 {
    match check(program_of(sender), program_of(receiver("part")), Budget { bytes }) {
      :approved(_) => expect false
      :stuck(exchange) => expect exchange.a.route.waypoints.size == 31 * 37
      :undecided(stage) => stages.push_unique(stage)
    }
  }

  expect stages == Stage.all
}
