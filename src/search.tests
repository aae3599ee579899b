import ./helpers { arm_of, plenty }

// How many messages pass before two programs are stuck, and why they are.
fn stuck_after(first: Str, second: Str) -> (Int, Trouble)? {
  (a, b) = (arm_of(first), arm_of(second))
  paired = Pairing.new(a, b)
  :stuck(path, trouble) = explore(paired, plenty) else return none
  (path.count(pair => paired.handshake(pair) is not none), trouble)
}

fn batch(instruction: Str, size: Int) -> Text {
  "x: {instruction}; add c0 1; below c0 {size} -> x; halt"
}

test "a conversation may end, or go on for ever" {
  expect stuck_after("send a; receive b; halt", "receive a; send b; halt") is none
  expect stuck_after("x: send a; receive b -> x", "x: receive a; send b; jump x") is none
}

test "batches have to be the same size" {
  expect stuck_after(batch("send a", 300), batch("receive a", 300)) is none
  expect stuck_after(batch("send a", 301), batch("receive a", 300)) == (300, :partner_halted)
}

test "an arm has to accept whatever its partner's sensor chooses, whatever its own reads" {
  chooser = "sense s -> x; send a; halt; x: send b; halt"
  expect stuck_after(chooser, "receive a, b; halt") is none
  expect stuck_after(chooser, "sense s -> x; receive a; halt; x: receive b; halt") == (0, :mismatch)
}

test "the shortest exchange has the fewest messages, however many choices it takes" {
  choices = List.filled_by(6, n => "sense s -> n{n}; send a; ret; n{n}:").join(";")
  expect stuck_after("{choices} send b; halt", "receive a; halt") == (0, :mismatch)
}

test "a search that's one byte short of memory isn't clear" {
  (a, b) = (arm_of(batch("send a", 9)), arm_of(batch("receive a", 9)))
  needed = 10 * 12 + 2 * 27  // Ten pairs, in two tiles.
  expect explore(Pairing.new(a, b), Budget { bytes: needed }) == :clear(10)
  expect explore(Pairing.new(a, b), Budget { bytes: needed - 1 }) fails memory.OverLimit {}
}

test "the path needs memory too" {
  (a, b) = (arm_of(batch("send a", 10)), arm_of(batch("receive a", 9)))
  expect explore(Pairing.new(a, b), Budget { bytes: 300 }) is :stuck(_, _)
  expect explore(Pairing.new(a, b), Budget { bytes: 220 }) fails PathOverLimit {}
}

// The outcome when each arm's sensor s may freeze on, and the number of messages that it takes.
fn with_freezing(first: Str, second: Str) -> Text {
  (a, b) = (arm_of(first, "A:s=on"), arm_of(second, "B:s=on"))
  paired = Pairing.new(a, b)
  match explore(paired, plenty) {
    :clear(_) => "clear"
    :stuck(path, _) => "stuck {path.count(pair => paired.handshake(pair) is not none)}"
    :held(path) => "held {path.count(pair => paired.handshake(pair) is not none)}"
  }
}

const poll = "w: sense s -> w"

test "either arm can be held, before a message or after one" {
  expect with_freezing("{poll}; send a; halt", "receive a; halt") == "held 0"
  expect with_freezing("send a; halt", "{poll}; receive a; halt") == "held 0"
  expect with_freezing("send a; {poll}; send a; halt", batch("receive a", 2)) == "held 1"
}

test "a hold is found after a message that leads to no new pair" {
  expect with_freezing("x: send a; jump x", "x: receive a; {poll}; jump x") == "held 1"
}

test "a held arm is fine unless its partner can wait" {
  expect with_freezing(
    "send a; {poll}; halt",
    "receive a; {each("halt", "x: jump x", "{poll}; halt")}",
  ) == "clear"
}

test "the fewest messages win, and an exchange that needs no freezing wins a tie" {
  sender = "send a; send a; {poll}; send a; halt"
  expect with_freezing(sender, batch("receive a", 1)) == "stuck 1"
  expect with_freezing(sender, batch("receive a", 2)) == "stuck 2"
  expect with_freezing(sender, "receive a; receive a; sense t -> x; receive a; x: halt")
    == "stuck 2"
  expect with_freezing(sender, batch("receive a", 4)) == "held 2"
  expect with_freezing("{poll}; send a; halt", "receive b; halt") == "stuck 0"
}
