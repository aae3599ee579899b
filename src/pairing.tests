import ./helpers { arm_of }

// The trouble that two programs have before any message, which can't depend on their order.
fn first_trouble(first: Str, second: Str) -> Trouble? {
  (a, b) = (arm_of(first), arm_of(second))
  (forward, backward) = (Pairing.new(a, b), Pairing.new(b, a))
  expect forward.trouble(forward.start()) == backward.trouble(backward.start())
  forward.trouble(forward.start())
}

test "messages match by their names, and not by their numbers" {
  expect first_trouble("move lift; move turn; send a; halt", "receive b, a; halt") is none
  expect first_trouble("send a; halt", "receive b; halt") == :mismatch
  expect first_trouble("send a; halt", "move a; receive A; halt") == :mismatch
}

test "two sends don't meet, and nor do two receives" {
  expect first_trouble("send a; halt", "send a; halt") == :both_send
  expect first_trouble("receive a; halt", "receive a; halt") == :both_receive
}

test "a partner that halts or loops is trouble only for an arm that waits" {
  waits = each("send a; halt", "receive a; halt")
  expect first_trouble(waits, "halt") == :partner_halted
  expect first_trouble(waits, "x: jump x") == :partner_loops
  expect first_trouble(each("halt", "x: jump x"), each("halt", "x: jump x")) is none
}

test "a crash is trouble whatever the partner does" {
  partner = each("halt", "ret", "x: jump x", "send a; halt", "receive a; halt")
  expect first_trouble(each("ret", "f: call f; halt"), partner) == :crash
}
