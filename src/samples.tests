// Random pairs of programs, written on one line each.
import random { Rng }
import ./freeze { Freeze, Letter }

const messages: List<Text> = ["a", "b", "c"]

// Two programs for one protocol, with different work between the messages and a few slips.
// Unrelated programs would nearly always be stuck at once.
pub fn related_pair(edit rng: Rng) -> (Text, Text) {
  size = rng.between(2, 7)
  var first = "", second = ""
  for step in 0..size {
    var (leader, follower) = protocol_step(edit rng, step, size)
    if rng.chance(0.5) { swap(edit leader, edit follower) }
    first.add("s{step}:;{busywork(edit rng, step)};{leader};")
    second.add("s{step}:;{busywork(edit rng, step)};{follower};")
  }

  routines = "outer: call inner; inner: sense s -> done; move m; done: ret"
  (first + routines, second + routines)
}

fn protocol_step(edit rng: Rng, step: Int, size: Int) -> (Text, Text) {
  following = (step + 1) % size
  match rng.below(10) {
    0 => ("halt", "halt")
    1 | 2 => {
      (bound, again) = (rng.between(2, 4), rng.below(size))
      (repeat(bound, again), repeat(bound + Int(rng.chance(0.3)), again))
    }
    else => {
      var sender = "", cases = List<Text>()
      choices = rng.sample(messages, rng.between(1, 3))
      for i, message in choices {
        target = if i == 0 { following } else { rng.below(size) }
        if i + 1 < choices.size { sender.add("sense s -> t{step}_{i};") }
        sender.add("send {message}; jump s{target}; t{step}_{i}:;")
        cases.push("{message} -> s{if rng.chance(0.08) { rng.below(size) } else { target }}")
      }

      rng.shuffle(edit cases)
      (sender, "receive {cases.join(", ")}")
    }
  }
}

fn repeat(times: Int, step: Int) -> Text {
  "add c0 1; below c0 {times} -> s{step}; set c0 0; jump s0"
}

fn busywork(edit rng: Rng, step: Int) -> Text {
  match rng.below(20) {
    0 | 1 => "w{step}: sense s -> w{step}"
    2 | 3 => "call outer"
    4 | 5 => "sense s -> w{step}; sub c1 16384; w{step}:"
    6 | 7 => "add c2 1; below c2 3 -> w{step}; call inner; set c2 0; w{step}:"
    8 =>
      "sense s -> w{step}; add c3 16384; x{step}: below c3 40000 -> w{step}; jump x{step}; w{step}:"
    9 => "sense s -> w{step}; add c3 16384; below c3 40000 -> w{step}; ret; w{step}:"
    else => ""
  }
}

// Any instructions at all, for the shapes that nobody would write on purpose.
pub fn arbitrary_program(edit rng: Rng) -> Text {
  size = rng.between(1, 8)
  var source = "", has_call = false
  for address in 0..size {
    (label, other_label) = ("l{rng.below(size + 1)}", "l{rng.below(size + 1)}")
    instruction = match rng.below(16) {
      0..=2 => "send {messages[rng.below(2)]}"
      3..=5 => "receive a -> {label}, b -> {other_label}"
      6..=8 => "sense s -> {label}"
      9 => "add c0 16384"
      10 => "below c0 30000 -> {label}"
      // Several recursive calls would make more stacks than the model can try in good time.
      11 | 12 if not has_call => "call {label}"
      13 => "ret"
      14 => "halt"
      else => "jump {label}"
    }

    has_call = has_call or instruction.starts_with("call")
    source.add("l{address}: {instruction};")
  }

  "{source} l{size}: jump l0"
}

// Routines that use all four counters, and call later ones. They may start near the stack's limit.
pub fn counting_program(edit rng: Rng) -> Text {
  var source = ""
  depth = if rng.chance(0.5) { 0 } else { rng.between(5, 8) }
  for level in 0..depth { source.add("call n{level}; halt; n{level}:;") }

  routines = rng.between(1, 4)
  for routine in 0..routines {
    size = rng.between(2, 7)
    for line in 0..size {
      label = "r{routine}_{rng.below(size + 1)}"
      counter = "c{rng.below(4)}"
      instruction = match rng.below(16) {
        0 => "send {messages[rng.below(2)]}"
        1 => "receive a, b -> {label}"
        2 | 3 => "sense s -> {label}"
        4..=6 => "{if rng.chance(0.5) { "add" } else { "sub" }} {counter} 32768"
        7 | 8 => "set {counter} {32_768 * rng.below(2)}"
        9..=11 => "below {counter} {rng.below(3) * 30_000} -> {label}"
        12..=14 if routine + 1 < routines => "call r{rng.between(routine + 1, routines - 1)}_0"
        else => if rng.chance(0.2) { "halt" } else { "jump {label}" }
      }

      source.add("r{routine}_{line}: {instruction};")
    }

    source.add("r{routine}_{size}: {if routine == 0 { "jump r0_0" } else { "ret" }};")
  }

  source
}

// Spreads a program's readings over two sensors.
pub fn with_two_sensors(edit rng: Rng, source: Str) -> Text {
  var lines = List<Text>()
  for line in source.split(';') {
    lines.push(line.replace("sense s ", if rng.chance(0.5) { "sense s " } else { "sense t " }))
  }

  lines.join(";")
}

// Sends a message now and then, between loops that its sensors and a small counter decide.
pub fn polling_program(edit rng: Rng) -> Text {
  size = rng.between(3, 12)
  var source = if rng.chance(0.7) { "send a;" } else { "" }
  for line in 0..size {
    label = "l{rng.below(size + 1)}"
    instruction = match rng.below(13) {
      0 | 1 => "send {messages[rng.below(2)]}"
      2 | 3 => "sense s -> {label}"
      4 | 5 => "below c0 40000 -> l{line + 1}; w{line}: sense s -> w{line}"
      6..=8 => "add c0 16384"
      9 => "set c0 0"
      10 | 11 => "below c0 {rng.between(1, 3) * 16_384} -> {label}"
      else => "jump {label}"
    }

    source.add("l{line}: {instruction};")
  }

  "{source} l{size}: send a; jump l0"
}

// Polls some belts, and shares its routines among them, so that different states have the same
// address. It counts its parts, which may only decide when it polls, or how it loops for ever.
pub fn belts_program(edit rng: Rng) -> Text {
  (belts, batch) = (rng.between(2, 3), rng.between(2, 6))
  var source = "top:;"
  for belt in 0..belts { source.add("sense s -> b{belt};") }
  source.add("jump top;")
  for belt in 0..belts {
    var steps: List<Text> = ["call meet", "send {messages[belt]}", "call count"]
    for _ in 0..rng.below(3) { steps.insert(rng.below(steps.size), "move m") }
    source.add("b{belt}:; {steps.join(";")}; jump top;")
  }

  stop = if rng.chance(0.5) { "" } else { ", stop -> x" }
  "{source} meet:; receive ready{stop}; ret;"
    + "count:; add c0 1; below c0 {batch} -> done; set c0 0; w:; sense t -> w; done:; ret;"
    + "x:; y:; below c0 {batch - 1} -> y; jump x"
}

// Two arms that pass parts until A says goodbye. Each has one or two counters, which only decide
// whether it polls s0 or s1: between parts, or else after the goodbye, where nobody waits for it.
pub fn pair_with_chores(edit rng: Rng) -> (Text, Text) {
  (a_between, a_after) = chores(edit rng)
  (b_between, b_after) = chores(edit rng)
  (
    "top:; {a_between} sense more -> go; send bye; {a_after} halt; go: send part; jump top",
    "top: receive part, bye -> end; {b_between} jump top; end:; {b_after} halt",
  )
}

fn chores(edit rng: Rng) -> (Text, Text) {
  var between = "", after = ""
  count = rng.between(1, 2)
  for n in 0..count {
    batch = if count == 1 { rng.between(100, 300) } else { rng.between(10, 20) }
    poll = "w{n}: sense s{n} -> w{n};"
    between.add("sense dirty -> n{n}; add c{n} 1; below c{n} {batch} -> n{n}; set c{n} 0;")
    if rng.chance(0.5) {
      between.add("{poll} n{n}:;")
    } else {
      between.add("n{n}:;")
      after.add("below c{n} {batch - 1} -> m{n}; {poll} m{n}:;")
    }
  }

  (between, after)
}

// Some of both arms' two sensors, or often all four, in any order.
pub fn freezes(edit rng: Rng) -> List<Freeze> {
  var all = List<Freeze>()
  for arm in Letter.all {
    for sensor in ["s", "t"] { all.push(Freeze { arm, sensor, is_on: rng.chance(0.6) }) }
  }

  rng.shuffle(edit all)
  all.truncate(rng.between(1, 6))
  all
}
