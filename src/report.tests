import ./helpers { freezes_of, plenty, program_of }

fn report(a: Str, b: Str, options: Str = "") -> Text {
  var lines = List<Text>()
  verdict = checker.check(program_of(a), program_of(b), plenty, freezes_of(options))
  write_verdict(verdict, line => lines.push(line))
  lines.join("\n")
}

test "an exchange has each reading and message, and where the arms end up" {
  expect report(
    "send ask; receive yes, no; halt",
    "receive ask; sense s -> x; send yes; halt; x: send maybe; halt",
  ) == """
    STUCK after 1 message: one arm sends a message that the other doesn't accept there.
        1. A -> B: ask (A at 0, B at 0)
           B reads s as on, at 1
    A waits at 1 to receive yes or no.
    B waits at 4 to send maybe.
    """

  expect report("x: sense s -> x; receive a; halt", "x: send a; jump x") == """
    STUCK after 1 message: one arm waits, but the other has halted.
           A reads s as off, at 0
        1. B -> A: a (A at 1, B at 0)
    A has halted at 2.
    B waits at 0 to send a.
    """
}

test "an endless loop and each kind of crash are explained" {
  expect report("move m; x: jump x", "receive a; halt") == """
    STUCK after 0 messages: one arm waits, but the other loops for ever.
    A is at 1, in a loop that never sends, receives or halts.
    B waits at 0 to receive a.
    """

  expect report("ret", "f: call f; halt") == """
    STUCK after 0 messages: an arm crashes.
    A crashes at 0, with no call to return from.
    B crashes at 0, with too many nested calls.
    """
}

test "an approval writes both arms' counts in the same way" {
  rest = "add c0 1; below c0 1000 -> top; halt"
  expect report("top: send a; {rest}", "top: receive a; {rest}").lines()[1]
    == "A has 1,001 states and B has 1,001, and they can reach 1,001 combinations."
}

test "B can be held too, and both arms' last readings are listed" {
  expect report(
    "send go; sense s -> x; receive done, late; halt; x: receive done; halt",
    "receive go; sense t -> x; y: send done; halt; x: sense s -> y; sense t -> x; jump x",
    "B:t=off A:s=off B:s=off",
  ) == """
    STUCK after 1 message: one arm waits, but a frozen sensor holds the other.
        1. A -> B: go (A at 0, B at 0)
           A reads s as off, at 1
           B reads t as on, at 1
    A waits at 2 to receive done or late.
    B is at 4, in a loop that it can't leave while t stays off and s stays off.
    """
}

test "an approval lists the freezes, and an arm's freeze leaves its partner's sensor alone" {
  expect report(
    "x: sense s -> x; send a; halt",
    "receive a; sense s -> x; x: halt",
    "B:s=on A:s=off",
  ) == """
    APPROVED: neither arm can be left waiting for good.
    That holds even if these sensors freeze: B:s=on, A:s=off.
    """
}

test "a loop that no reading leaves is worded as it is without freezing" {
  (looping, waiting) = ("x: sense s -> x; y: sense s -> y; jump y", "receive a; halt")
  expect report(looping, waiting, "A:s=on") == report(looping, waiting)
}

test "lines that differ only in an address aren't folded, since that would be no real path" {
  expect report("send a; send a; send a; halt", "x: receive a -> x") == """
    STUCK after 3 messages: one arm waits, but the other has halted.
        1. A -> B: a (A at 0, B at 0)
        2. A -> B: a (A at 1, B at 0)
        3. A -> B: a (A at 2, B at 0)
    A has halted at 3.
    B waits at 0 to receive a.
    """

  expect report("x: send a; jump x", "receive a; receive a; receive a; halt").lines().size == 6
  expect report("sense s -> x; sense s -> x; sense s -> x; ret; x: halt", "halt").lines().size == 6
}

test "the two arms' readings aren't folded together" {
  twice = "x: sense s -> y; y: add c0 1; below c0 2 -> x; send a; halt"
  expect report(twice, twice) == """
    STUCK after 0 messages: both arms wait to send.
           A reads s as off, at 0
           A reads s as off, at 0
           B reads s as off, at 0
           B reads s as off, at 0
    A waits at 3 to send a.
    B waits at 3 to send a.
    """
}
