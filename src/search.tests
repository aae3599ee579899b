import ./helpers { arm_of, plenty }

// How many messages pass before two programs are stuck, and why they are.
fn stuck_after(first: Str, second: Str) -> (Int, Trouble)? {
  (a, b) = (arm_of(first), arm_of(second))
  paired = Pairing.new(a, b)
  :stuck(path, trouble) = explore(paired, plenty) else return none
  (path.count(pair => paired.handshake(pair) is not none), trouble)
}

fn batch(instruction: Str, size: Int) -> Text {
  "x: {instruction}; add c0 1; below c0 {size} -> x; halt"
}

test "a conversation may end, or go on for ever" {
  expect stuck_after("send a; receive b; halt", "receive a; send b; halt") is none
  expect stuck_after("x: send a; receive b -> x", "x: receive a; send b; jump x") is none
}

test "batches have to be the same size" {
  expect stuck_after(batch("send a", 300), batch("receive a", 300)) is none
  expect stuck_after(batch("send a", 301), batch("receive a", 300)) == (300, :partner_halted)
}

test "an arm has to accept whatever its partner's sensor chooses, whatever its own reads" {
  chooser = "sense s -> x; send a; halt; x: send b; halt"
  expect stuck_after(chooser, "receive a, b; halt") is none
  expect stuck_after(chooser, "sense s -> x; receive a; halt; x: receive b; halt") == (0, :mismatch)
}

test "the shortest exchange has the fewest messages, however many choices it takes" {
  choices = List.filled_by(6, n => "sense s -> n{n}; send a; ret; n{n}:").join(";")
  expect stuck_after("{choices} send b; halt", "receive a; halt") == (0, :mismatch)
}

test "a search that's one byte short of memory isn't clear" {
  (a, b) = (arm_of(batch("send a", 9)), arm_of(batch("receive a", 9)))
  needed = 10 * 12 + 2 * 27  // Ten pairs, in two tiles.
  expect explore(Pairing.new(a, b), Budget { bytes: needed }) == :clear(10)
  expect explore(Pairing.new(a, b), Budget { bytes: needed - 1 }) fails memory.OverLimit {}
}

test "the path needs memory too" {
  (a, b) = (arm_of(batch("send a", 10)), arm_of(batch("receive a", 9)))
  expect explore(Pairing.new(a, b), Budget { bytes: 300 }) is :stuck(_, _)
  expect explore(Pairing.new(a, b), Budget { bytes: 220 }) fails PathOverLimit {}
}
