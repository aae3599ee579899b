import ./helpers { outline, plenty, program_of }
import ./unfold { unfold }

fn shortened(source: Str) -> Text {
  code = program_of(source)
  outline(shorten(unfold(code, plenty).machine, plenty).machine, code.names)
}

test "motions, jumps and calls are skipped" {
  expect shortened("top: move lift; call f; send a; jump top; f: ret")
    == "start s0; s0 send a -> s0"
}

test "a reading stays, even if its ways meet again" {
  expect shortened("sense wet -> x; move dry; x: halt") == "start s0; s0 choose s1, s1; s1 halt"
}

test "a stretch that goes round for ever keeps one state" {
  expect shortened(each("x: jump x", "move lift; x: add c0 4096; jump x"))
    == "start s0; s0 choose s0"
}

test "that state is at the loop's lowest address, wherever the loop is entered" {
  code = program_of("jump {each("x", "y", "z")}; x: move a; y: move b; z: jump x")
  expect shorten(unfold(code, plenty).machine, plenty).machine.states[0].address == 1
}

test "stops at the memory limit" {
  unfolded = unfold(program_of("top: add c0 64; jump top"), plenty).machine
  expect shorten(unfolded, Budget { bytes: 10_000 }) fails memory.OverLimit {}
}
