import ./helpers { plenty, program_of }

fn report(a: Str, b: Str) -> Text {
  var lines = List<Text>()
  write_verdict(checker.check(program_of(a), program_of(b), plenty), line => lines.push(line))
  lines.join("\n")
}

test "an exchange has each reading and message, and where the arms end up" {
  expect report(
    "send ask; receive yes, no; halt",
    "receive ask; sense s -> x; send yes; halt; x: send maybe; halt",
  ) == """
    STUCK after 1 message: one arm sends a message that the other doesn't accept there.
        1. A -> B: ask (A at 0, B at 0)
           B reads s as on, at 1
    A waits at 1 to receive yes or no.
    B waits at 4 to send maybe.
    """

  expect report("x: sense s -> x; receive a; halt", "x: send a; jump x") == """
    STUCK after 1 message: one arm waits, but the other has halted.
           A reads s as off, at 0
        1. B -> A: a (A at 1, B at 0)
    A has halted at 2.
    B waits at 0 to send a.
    """
}

test "an endless loop and each kind of crash are explained" {
  expect report("move m; x: jump x", "receive a; halt") == """
    STUCK after 0 messages: one arm waits, but the other loops for ever.
    A is at 1, in a loop that never sends, receives or halts.
    B waits at 0 to receive a.
    """

  expect report("ret", "f: call f; halt") == """
    STUCK after 0 messages: an arm crashes.
    A crashes at 0, with no call to return from.
    B crashes at 0, with too many nested calls.
    """
}

test "an approval writes both arms' counts in the same way" {
  rest = "add c0 1; below c0 1000 -> top; halt"
  expect report("top: send a; {rest}", "top: receive a; {rest}").lines()[1]
    == "A has 1,001 states and B has 1,001, and they can reach 1,001 combinations."
}
