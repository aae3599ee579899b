import ./helpers { freezes_of, plenty, program_of, unfolding_of }

// The addresses of the states that are in a loop, and then of the others that are at risk.
fn holds_in(source: Str, options: Str) -> Text {
  code = program_of(source)
  unfolded = unfolding_of(code)
  holds = Holds.new(code, unfolded, freezes_of(options), plenty)
  var inside = Set<Int>(), before = Set<Int>()
  for id, state in unfolded.states {
    if holds.is_in_loop(u32(id)) {
      expect holds.is_at_risk(u32(id))
      inside.add(state.address)
    } else if holds.is_at_risk(u32(id)) {
      before.add(state.address)
    }
  }

  "{inside.keys().sorted()} {before.keys().sorted()}"
}

test "a polling loop holds the arm if its sensor freezes at the wrong value" {
  source = "top: send a; move m; x: sense s -> x; sense t -> top; jump top"
  expect holds_in(source, "A:s=on") == "[2] [1]"
  expect holds_in(source, each("", "A:s=off", "A:t=on", "A:t=off")) == "[] []"
}

test "a loop with two ways out needs both sensors to freeze" {
  source = "x: sense s -> y; sense t -> y; jump x; y: halt"
  expect holds_in(source, "A:t=off A:s=off") == "[0, 1, 2] []"
  expect holds_in(source, each("A:s=off", "A:t=off", "A:s=off A:t=on")) == "[] []"
}

test "a sensor may freeze after it has let the arm in" {
  expect holds_in("sense s -> y; x: sense s -> x; y: halt", "A:s=on") == "[1] [0]"
}

test "a timeout gets the arm out if it ends in a message, and not if it tries again" {
  wait = "top: set c0 0; x: sense s -> y; add c0 1; below c0 9 -> x"
  expect holds_in("{wait}; send alarm; y: halt", "A:s=off") == "[] []"
  expect holds_in("{wait}; jump top; y: halt", "A:s=off") == "[0, 1, 2, 3, 4] []"
}

test "a routine that a loop calls is part of it, and a recursion that crashes is no loop" {
  expect holds_in("x: call f; sense s -> x; halt; f: ret", "A:s=on") == "[0, 1, 3] []"
  expect holds_in("f: sense s -> y; call f; y: halt", "A:s=off") == "[] []"
}

test "the search needs memory, unless nothing freezes" {
  code = program_of("x: sense s -> x; halt")
  (unfolded, nothing) = (unfolding_of(code), Budget { bytes: 0 })
  expect Holds.new(code, unfolded, [], nothing).bytes() == 0
  expect Holds.new(code, unfolded, freezes_of("A:s=on"), nothing) fails memory.OverLimit {}
}
