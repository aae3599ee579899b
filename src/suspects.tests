import random
import ./helpers { freezes_of, plenty, program_of }
import ./model
import ./samples

fn suspects_in(source: Str, options: Str) -> Text? {
  suspects = try find_suspects(program_of(source), freezes_of(options), plenty)
  suspects.map(suspect => suspect.sensor).join(" ")
}

test "each loop has a suspect, and a harmless freeze isn't one" {
  source = "top: sense u -> x; x: sense s -> x; send a; y: sense t -> y; jump top"
  expect suspects_in(source, "A:t=on A:u=on A:s=on") == "t s"
  expect suspects_in(source, "A:t=off A:u=on A:s=on") == "s"
  expect suspects_in(source, each("", "A:t=off A:u=on")) == ""
}

test "one is enough for a loop that either of two would hold" {
  expect suspects_in("x: sense s -> y; jump x; y: sense t -> x; halt", "A:s=off A:t=on") == "s"
}

test "a suspect needn't be read in the loop that all the freezes make" {
  source = "x: sense t -> y; sense u -> y; jump x; y: sense s -> x; halt"
  expect suspects_in(source, "A:t=off A:u=off A:s=on") == "s"
}

test "there are none if some loop takes several freezes" {
  source = "w: sense u -> w; send a; x: sense s -> y; sense t -> y; jump x; y: halt"
  expect suspects_in(source, "A:u=on A:s=off A:t=off") is none
}

test "they're found just when each of the model's loops is held by one freeze" (seed: u64) {
  var rng = random.new(seed)
  arm = program_of(samples.with_two_sensors(edit rng, samples.polling_program(edit rng)))
  freezes = ["s", "t"].map(sensor => Freeze { arm: :a, sensor, is_on: rng.chance(0.6) })
  suspects = find_suspects(arm, freezes, plenty)
  are_enough = model.all_runs(arm).all(run => {
    not model.is_in_held_loop(arm, run, freezes) or (suspects else freezes).any(single => {
      model.futures(arm, run, [single]).all(later => model.work(arm, later, true) is not none)
    })
  })

  expect are_enough == (suspects is not none)
}
