import random
import ./helpers { plenty, program_of }
import ./model
import ./samples

test "each sensor is tried at both values, and each verdict agrees with the model" (seed: u64) {
  var rng = random.new(seed)
  polling = samples.with_two_sensors(edit rng, samples.polling_program(edit rng))
  cell = model.Cell {
    a: program_of(polling),
    b: program_of("x: receive a -> x, b; y: sense u -> y; jump x"),
  }

  var tried = List<Text>(), approvals = 0
  totals = try_freezes(cell.a, cell.b, plenty, (freeze, verdict) => {
    tried.push("{freeze}")
    if cell.fewest_messages_to_stuck([freeze]) is some(fewest) {
      expect verdict is :stuck(exchange) and exchange.message_count() == fewest
    } else {
      expect verdict is :approved(_)
      approvals += 1
    }
  })

  sensors = ["s", "t"]
    .filter(name => polling.contains("sense {name} "))
    .sorted_by(name => polling.cut_text("sense {name} ").0.size)
  expect tried == sensors.flat_map(name => ["A:{name}=on", "A:{name}=off"]) + ["B:u=on", "B:u=off"]
  expect totals == Totals { approved: approvals, stuck: tried.size - approvals }
}
