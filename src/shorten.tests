import ./helpers { outline, plenty, program_of, unfolding_of }

fn shortened(source: Str) -> Text {
  code = program_of(source)
  outline(shorten(unfolding_of(code), code.code, plenty).machine, code.names)
}

test "motions, jumps and calls are skipped" {
  expect shortened("top: move lift; call f; send a; jump top; f: ret")
    == "start s0; s0 send a -> s0"
}

test "a reading stays, even if its ways meet again" {
  expect shortened("sense wet -> x; move dry; x: halt") == "start s0; s0 choose s1, s1; s1 halt"
}

test "a stretch that goes round for ever keeps one state" {
  expect shortened(each("x: jump x", "move lift; x: add c0 4096; below c0 0 -> x; jump x"))
    == "start s0; s0 choose s0"
}

test "that state is at the loop's lowest address, wherever the loop is entered" {
  code = program_of("jump {each("x", "y", "z")}; x: move a; y: move b; z: jump x")
  expect shorten(unfolding_of(code), code.code, plenty).machine.states[0].address == 1
}

test "a tally is only passed over if it runs straight on to the top of another loop" {
  (source, address) = each(
    ("x: add c1 1; move m; jump x", 0),
    ("x: add c1 1; move m; y: below c0 0 -> y; jump x", 0),
    ("x: add c1 1; sub c2 1; y: below c0 0 -> y; jump x", 2),
  )

  code = program_of(source)
  expect shorten(unfolding_of(code), code.code, plenty).machine.states[0].address == address
}

test "stops at the memory limit" {
  code = program_of("top: add c0 64; below c0 0 -> top; jump top")
  expect shorten(unfolding_of(code), code.code, Budget { bytes: 10_000 }) fails memory.OverLimit {}
}
