import random
import ./helpers { outline, plenty, program_of, unfolding_of }

fn collapsed(source: Str) -> Text {
  code = program_of(source)
  outline(collapse(unfolding_of(code), plenty).machine, code.names)
}

test "motions, calls and counted delays disappear" {
  expect collapsed(
    "top: move lift; call f; send a; jump top; f: sub c0 1; below c0 65500 -> x; jump f; x: set c0 0; ret"
  ) == "start s0; s0 send a -> s0"
}

test "a polling loop disappears, and so does a branch whose ways meet again" {
  source =
    each("poll: sense busy -> poll; send a; halt", "sense wet -> x; move dry; x: send a; halt")
  expect collapsed(source) == "start s0; s0 send a -> s1; s1 halt"
}

test "a sensor that decides the message stays as a choice" {
  expect collapsed("top: sense s -> x; send a; jump top; x: receive b -> top")
    == "start s2; s0 send a -> s2; s1 receive b -> s2; s2 choose s0, s1"
}

test "a loop that no reading leaves is found" {
  expect collapsed(each("x: jump x", "x: sense s -> x; move stir; jump x"))
    == "start s0; s0 loop for ever"
}

test "a loop that only some readings lead to is found too" {
  expect collapsed("sense s -> x; halt; x: jump x")
    == "start s2; s0 halt; s1 loop for ever; s2 choose s0, s1"
}

test "stops at the memory limit" {
  unfolded = unfolding_of(program_of("top: add c0 64; below c0 0 -> top; jump top"))
  expect collapse(unfolded, Budget { bytes: 10_000 }) fails memory.OverLimit {}
}

test "a loop's choice has its ways in one order, wherever the loop is entered" (seed: u64) {
  var rng = random.new(seed), source = ""
  for line in 0..5 { source.add("l{line}: sense s -> e{rng.below(3)};") }
  source.add("jump l0; e0: halt; e1: halt; e2: halt")

  orders = List.filled_by(5, entry => {
    unfolded = unfolding_of(program_of("jump l{entry}; {source}"))
    reduced = collapse(unfolded, plenty).machine
    reduced.edges_from(reduced.start).map(edge => reduced.states[edge.target].address)
  })

  expect orders.all(order => order == orders[0])
}
