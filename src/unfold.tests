import ./helpers { outline, program_of, unfolding_of }

fn unfolded(source: Str) -> Text {
  code = program_of(source)
  outline(unfolding_of(code), code.names)
}

test "follows both ways of a sensor and every case of a receive" {
  expect unfolded("top: sense s -> end; receive a -> top, b; end: halt")
    == "start s0; s0 choose s1, s2; s1 receive a -> s0, b -> s2; s2 halt"
}

test "leaves out a branch that the counters rule out" {
  expect unfolded("below c0 1 -> end; send never; end: halt") == "start s0; s0 choose s1; s1 halt"
}

test "a routine returns only to its own caller" {
  expect unfolded("call f; call f; halt; f: ret")
    == "start s0; s0 choose s1; s1 choose s2; s2 choose s3; s3 choose s4; s4 halt"
}

test "a counter that wraps comes back to a known state" {
  wrapping = program_of("top: add c0 256; below c0 0 -> top; jump top")
  expect unfolding_of(wrapping).states.size == 3 * 256
}

test "a counter that nothing tests stays at one value" {
  expect unfolding_of(program_of("top: add c0 256; jump top")).states.size == 2
}

test "stops at the memory limit" {
  counts_for_ages = program_of(
    "top: add c0 1; sense s -> top; add c1 1;" + "below c0 0 -> top; below c1 0 -> top; jump top"
  )
  expect unfolding_of(counts_for_ages, Budget { bytes: 100_000 }) fails memory.OverLimit {}
}
