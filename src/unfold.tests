import ./helpers { outline, plenty, program_of }

fn unfolded(source: Str) -> Text {
  code = program_of(source)
  outline(unfold(code, plenty).machine, code.names)
}

test "follows both ways of a sensor and every case of a receive" {
  expect unfolded("top: sense s -> end; receive a -> top, b; end: halt")
    == "start s0; s0 choose s1, s2; s1 receive a -> s0, b -> s2; s2 halt"
}

test "leaves out a branch that the counters rule out" {
  expect unfolded("below c0 1 -> end; send never; end: halt") == "start s0; s0 choose s1; s1 halt"
}

test "a routine returns only to its own caller" {
  expect unfolded("call f; call f; halt; f: ret")
    == "start s0; s0 choose s1; s1 choose s2; s2 choose s3; s3 choose s4; s4 halt"
}

test "a counter that wraps comes back to a known state" {
  expect unfold(program_of("top: add c0 256; jump top"), plenty).machine.states.size == 2 * 256
}

test "stops at the memory limit" {
  counts_for_ages = program_of("top: add c0 1; sense s -> top; add c1 1; jump top")
  expect unfold(counts_for_ages, Budget { bytes: 100_000 }) fails memory.OverLimit {}
}
