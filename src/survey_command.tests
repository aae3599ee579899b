// Runs `survey` on a simulated machine.
import server/scenarios { CommandResult, run_command }
import ./freeze_option { picker, tray_taker }
import ./main { example, expect_output, with_pair }

// Its lines and totals

test "a survey tries every single freeze" with scenarios {
  stdout = """
    A:left=on approved
    A:left=off approved
    A:right=on approved
    A:right=off approved
    A:gripped=on STUCK after 2 messages
    A:gripped=off approved
    B:tray=on approved
    B:tray=off STUCK after 2 messages
    Approved: 6. Stuck: 2. Undecided: 0.

    """

  expect_output(picker, tray_taker, "survey a.arm b.arm --memory 16M", 1, stdout)
}

test "a survey finds the example's wait, and a timeout cures it" with scenarios {
  others = """
    A:belt_empty=off approved
    B:cracked=on approved
    B:cracked=off approved
    B:rack_empty=on approved
    B:rack_empty=off approved
    """

  found = "A:belt_empty=on STUCK after 0 messages\n{others}\nApproved: 5. Stuck: 1. Undecided: 0.\n"
  cured = "A:belt_empty=on approved\n{others}\nApproved: 6. Stuck: 0. Undecided: 0.\n"
  (feeder, packer, exit_code, stdout) =
    each(("feeder", "packer", u8(1), found), ("timed_feeder", "timed_packer", u8(0), cured))
  expect_output(example(feeder), example(packer), "survey a.arm b.arm", exit_code, stdout)
}

test "a survey has totals even if there are no sensors" with scenarios {
  stdout = "Approved: 0. Stuck: 0. Undecided: 0.\n"
  expect_output("halt", "halt", "survey a.arm b.arm", 0, stdout)
}

test "a survey writes its numbers as a check does" with scenarios {
  a = "x: send a; add c0 1; below c0 1200 -> x; y: sense s -> y; send a; halt"
  b = "receive a; x: sense s -> x; y: receive a; add c0 1; below c0 1200 -> y; halt"
  stdout = """
    A:s=on STUCK after 1,200 messages
    A:s=off approved
    B:s=on STUCK after 1 message
    B:s=off approved
    Approved: 2. Stuck: 2. Undecided: 0.

    """

  expect_output(a, b, "survey a.arm b.arm", 1, stdout)
}

// A's counter only matters if s can hold it. Each of its values then meets each of B's, since a
// reading lets B skip ahead.
const rarely_polling = "x: send a; add c0 1; below c0 500 -> x; set c0 0; y: sense s -> y; jump x"

const skipping =
  "x: sense t -> y; add c0 1; y: add c0 1; receive a; below c0 900 -> x; z: receive a -> z"

test "an undecided line doesn't stop a survey, and is no approval" with scenarios {
  stdout = """
    A:s=on UNDECIDED
    A:s=off approved
    B:t=on approved
    B:t=off approved
    Approved: 3. Stuck: 0. Undecided: 1.

    """

  expect_output(rarely_polling, skipping, "survey a.arm b.arm -m 4M", 3, stdout)
}

test "a stuck line outranks an undecided one" with scenarios {
  stdout = """
    A:s=on UNDECIDED
    A:s=off approved
    B:t=on STUCK after 0 messages
    B:t=off approved
    Approved: 2. Stuck: 1. Undecided: 1.

    """

  expect_output(
    rarely_polling,
    "w: sense t -> w; {skipping}",
    "survey a.arm b.arm -m 4M",
    1,
    stdout,
  )
}

// Pairs that aren't approved without freezing

test "a survey is a check, unless the pair is approved without freezing" with scenarios {
  with_pair(picker, tray_taker, () => {
    stdout = """
      STUCK after 0 messages: both arms wait to receive.
      A waits at 0 to receive part or alarm.
      B waits at 0 to receive part or alarm.

      """

    expect run_command("survey b.arm b.arm") == CommandResult { exit_code: 1, stdout }

    arguments = each("a.arm x", "a.asm b.arm", "a.arm b.arm -m 0", "a.arm b.arm -m 1100K")
    expect run_command("survey {arguments}") == run_command("check {arguments}")
  })
}

const timeout = """
  poll:   sense gripped -> pass
          add c0 1
          below c0 5000 -> poll
          send alarm
  pass:   send offer
          halt
  """

test "the report that a survey prints is folded" with scenarios {
  stdout = """
    STUCK after 0 messages: one arm sends a message that the other doesn't accept there.
           B reads gripped as off, at 0
           ... the last line, 4,999 more times
    A waits at 1 to receive offer.
    B waits at 3 to send alarm.

    """

  expect_output(example("layer_packer"), timeout, "survey a.arm b.arm", 1, stdout)
}
