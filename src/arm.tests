import random { Rng }
import ./helpers { arm_of, outline, plenty, program_of }
import ./model { Run }
import ./samples

test "an arm that counts its rejects reduces to just its conversation" {
  source = """
    top:  sense good -> pass
          add c0 1
          below c0 500 -> top
          move empty_bin
          set c0 0
          jump top
    pass: send part
          receive thanks -> top
    """

  reduced = Arm.new(program_of(source), plenty)
  expect reduced.unfolded.states.size > 2000
  expect outline(reduced.machine, reduced.program.names)
    == "start s1; s0 receive thanks -> s1; s1 send part -> s0"

  for id, state in reduced.unfolded.states {
    expect reduced.state_of[id] == if state.activity is :receiving { 0 } else { 1 }
  }
}

test "a count of rejects in a row leaves no trace, though both readings clear it at the last" {
  source = """
    top:    sense cracked -> reject
    clear:  set c0 0
    pass:   send part
            jump top
    reject: add c0 1
            below c0 500 -> pass
            move clean
            jump clear
    """

  reduced = Arm.new(program_of(source), plenty)
  expect reduced.machine.states.size == 1
}

// Changes a counter, and always goes on to the label `next`.
fn bookkeeping(edit rng: Rng, next: Str) -> Text {
  counter = "c{rng.below(2)}"
  match rng.below(5) {
    0 => "add {counter} 8192"
    1 => "set {counter} 0"
    2 => "below {counter} 1 -> {next}; sub {counter} 8192"
    3 => "add {counter} 8192; below {counter} 30000 -> {next}; move clean; set {counter} 0"
    else => ""
  }
}

test "counters that never decide the next reading or message add no states" (seed: u64) {
  var rng = random.new(seed), plain = "", counting = ""
  size = rng.between(1, 8)
  for line in 0..size {
    instruction = match rng.below(4) {
      0 => "send a"
      1 => "receive a, b -> l{rng.below(size)}"
      else => "sense s -> l{rng.below(size)}"
    }

    plain.add("l{line}: {instruction};")
    counting.add("l{line}:;{bookkeeping(edit rng, "m{line}")}; m{line}: {instruction};")
  }

  expect arm_of("{counting} jump l0").machine.states.size
    == arm_of("{plain} jump l0").machine.states.size
}

test "a counter that only decides where a polling loop is entered leaves no trace" {
  source = "top: sense p -> a; mid: sense q -> b; jump top;"
    + "a: send a; add c0 1; below c0 100 -> {each("top", "mid")}; set c0 0; jump top;"
    + "b: send b; below c0 50 -> top; jump mid"
  expect arm_of(source).machine.states.size == 3
}

// It keeps four states if the first merge lets off and on change places.
test "a counter leaves no trace, though a reading's ways trade places at some of its values" {
  source = "top: receive a, b; add c1 8192; below c1 32769 -> x; w: sense s -> w;"
    + "x: sense s -> y; add c1 32768; y: jump top"
  expect arm_of(source).machine.states.size == 1
}

test "a tally doesn't tell two endless loops apart, though only one of them runs it" {
  source = "top: receive part, stop -> x; add c0 1; below c0 50 -> top; set c0 0; jump top;"
    + "x: {each("", "add c1 1")}; y: below c0 49 -> y; jump x"
  expect arm_of(source).machine.states.size == 2
}

// A search's memory grows with the two machines. These samples never test c3.
test "a tally leaves a machine's size as it is, wherever it's put" (seed: u64) {
  var rng = random.new(seed)
  options = if rng.chance(0.5) { "" } else { "A:t=on" }
  sources = [
    samples.belts_program(edit rng),
    samples.with_two_sensors(edit rng, samples.polling_program(edit rng)),
    samples.arbitrary_program(edit rng),
  ]

  for source in sources {
    plain = arm_of(source, options).machine
    lines = source.replace(":", ":;").split(';').list()
    for at in 0..lines.size {
      edited = "{lines[..at].join(";")}; add c3 1; {lines[at..].join(";")}"
      tallying = arm_of(edited, options).machine
      expect (tallying.states.size, tallying.edges.size) == (plain.states.size, plain.edges.size)
    }
  }
}

// The unfolded machine is what a reduction's time and memory grow with.
test "an arm is unfolded to one state for each value of the counters that aren't idle" (seed: u64) {
  var rng = random.new(seed)
  for source in [samples.counting_program(edit rng), samples.arbitrary_program(edit rng)] {
    reduced = arm_of(source)
    var distinct = Set<Run>()
    for run in model.all_runs(reduced.program) {
      var kept = copy run
      for counter in 0..4 {
        if model.is_idle(reduced.program, run, counter) { kept.counters[counter] = 0 }
      }

      distinct.add(kept)
    }

    expect reduced.unfolded.states.size == distinct.size
  }
}

// Follows each state's first message, and writes a 1 for each one that leaves the arm at risk.
fn risks_along(reduced: Arm, messages: Int) -> Text {
  var state = reduced.machine.start, risks = ""
  for _ in 0..messages {
    edge = reduced.machine.edges_from(state)[0]
    risks.add_int(Int(reduced.is_at_risk_after(state, edge)))
    state = edge.target
  }

  risks
}

test "a counter that decides whether a sensor is polled is kept, if that sensor can hold the arm" {
  source = "top: send a; add c0 1; below c0 3 -> top; dry: sense wet -> dry; set c0 0; jump top"
  expect risks_along(arm_of(source, "A:wet=on"), 7) == "0010010"
  expect arm_of(source, each("", "A:wet=off")).machine.states.size == 1
}

test "a counter that decides nothing is still merged away" {
  source = "top: send a; x: sense s -> x; add c0 1; below c0 100 -> top; set c0 0; jump top"
  reduced = arm_of(source, "A:s=on")
  expect reduced.machine.states.size == 1 and risks_along(reduced, 2) == "11"
  expect not reduced.starts_at_risk()
}

test "each case of a receive has its own risk, and so does the start" {
  reduced = arm_of("x: sense s -> x; y: receive a -> y, b -> x", "A:s=on")
  start = reduced.machine.start
  expect reduced.machine.edges_from(start).map(edge => reduced.is_at_risk_after(start, edge))
    == [false, true]
  expect reduced.starts_at_risk()
}
