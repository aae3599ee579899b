// Runs `check` on a simulated machine, with no sensor frozen.
import server/scenarios { run_command }
import ./main { compile, example, expect_output, faller, with_pair }

// Each kind of verdict

test "approves the example pair" with scenarios {
  stdout = """
    APPROVED: neither arm can be left waiting for good.
    A has 9 states and B has 15, and they can reach 15 combinations.

    """

  expect_output(example("feeder"), example("packer"), "check a.arm b.arm", 0, stdout)
}

test "shows how the edited feeder gets stuck" with scenarios {
  stdout = """
    STUCK after 6 messages: one arm sends a message that the other doesn't accept there.
           A reads belt_empty as off, at 11
        1. A -> B: offer (A at 2, B at 1)
        2. B -> A: gripped (A at 3, B at 3)
           B reads cracked as off, at 4
        3. B -> A: packed (A at 5, B at 6)
           A reads belt_empty as off, at 11
        4. A -> B: offer (A at 2, B at 1)
        5. B -> A: gripped (A at 3, B at 3)
           B reads cracked as on, at 4
        6. B -> A: rejected (A at 5, B at 15)
    A waits at 8 to send tray_done.
    B waits at 1 to receive offer.

    """

  expect_output(example("edited_feeder"), example("packer"), "check a.arm b.arm", 1, stdout)
}

const jammer = """
  top:    send part
          add c0 1
          below c0 2 -> top
          set c0 0
          sense jam -> stir
          jump top
  stir:   move shake
          jump stir
  """

test "shows how an arm gets into an endless loop" with scenarios {
  stdout = """
    STUCK after 2 messages: one arm waits, but the other loops for ever.
        1. A -> B: part (A at 0, B at 0)
        2. A -> B: part (A at 0, B at 0)
           A reads jam as on, at 4
    A is at 6, in a loop that never sends, receives or halts.
    B waits at 0 to receive part.

    """

  expect_output(jammer, "top: receive part -> top", "check a.arm b.arm", 1, stdout)
}

test "shows how an arm crashes" with scenarios {
  stdout = """
    STUCK after 1 message: an arm crashes.
        1. A -> B: part (A at 0, B at 0)
           B reads last as on, at 3
    A waits at 0 to send part.
    B crashes at 5, with no call to return from.

    """

  expect_output(jammer, faller, "check a.arm b.arm", 1, stdout)
}

const undecided = """
  UNDECIDED: the memory limit was reached while reading and reducing program A.
  This is not an approval. Try again with a larger --memory.

  """

test "a limit of 1M is undecided, even for a pair that gets stuck" with scenarios {
  expect_output(jammer, "top: receive part -> top", "check a.arm b.arm --memory 1M", 3, undecided)
}

test "too little memory is undecided, even for a good pair" with scenarios {
  command = "check a.arm b.arm --memory {each("0", "100", "2K", "1025K", "1027K")}"
  expect_output(example("feeder"), example("packer"), command, 3, undecided)
}

// Counters and tallies

test "tallies that nothing tests leave the example's approval as it is" with scenarios {
  tray = "below c0 {each("2", "500")}"
  packer = example("packer").replace("below c0 2", tray)
  with_pair(example("feeder").replace("below c0 2", tray), packer, () => {
    approval = run_command("check a.arm b.arm -m 16M")
    expect approval.exit_code == 0

    tallying = packer
      .replace("move pack", "move pack; add c1 1")
      .replace("move discard", "move discard; add c2 1")
    compile("tallying", tallying)
    expect run_command("check a.arm tallying.arm -m 16M") == approval
  })
}

const taker = "top: receive part -> top, alarm -> top"

test "two tallies that run freely are approved" with scenarios {
  source = """
    top:    sense cracked -> reject
            add c1 1
            send part
            jump top
    reject: add c2 1
            send alarm
            jump top
    """

  stdout = """
    APPROVED: neither arm can be left waiting for good.
    A has 3 states and B has 1, and they can reach 3 combinations.

    """

  expect_output(source, taker, "check a.arm b.arm --memory 16M", 0, stdout)
}

test "two waits that share a routine are approved, with a counter each" with scenarios {
  source = """
    top:    set c0 0
    arrive: sense part_here -> grip
            call pause
            add c0 1
            below c0 1000 -> arrive
            jump late
    grip:   set c1 0
    hold:   sense gripped -> pass
            call pause
            add c1 1
            below c1 1000 -> hold
    late:   send alarm
            jump top
    pass:   send part
            jump top
    pause:  move dwell
            ret
    """

  stdout = """
    APPROVED: neither arm can be left waiting for good.
    A has 2,002 states and B has 1, and they can reach 2,002 combinations.

    """

  expect_output(source, taker, "check a.arm b.arm --memory 16M", 0, stdout)
}

test "a counter that is tested is followed through calls, beside tallies that aren't"
    with scenarios {
  source = """
    top:    set c0 0
    next:   call pass
            below c0 3 -> next
            send batch_done
            jump top
    pass:   sense cracked -> reject
            add c0 1
            add c1 1
            send part
            ret
    reject: add c2 1
            send alarm
            ret
    """

  stdout = """
    STUCK after 3 messages: one arm sends a message that the other doesn't accept there.
           A reads cracked as off, at 5
        1. A -> B: part (A at 8, B at 0)
           ... the last 2 lines, 2 more times
    A waits at 3 to send batch_done.
    B waits at 0 to receive part or alarm.

    """

  expect_output(source, taker, "check a.arm b.arm --memory 16M", 1, stdout)
}

const belts = """
  top:    sense left_belt -> small
          sense right_belt -> large
          jump top
  small:  call meet
          add c1 1
          send small
          call count
          jump top
  large:  call meet
          send large
          call count
          jump top
  meet:   receive ready, new_bin
          ret
  count:  add c0 1
          below c0 5000 -> done
          set c0 0
  wash:   sense washing -> wash
  done:   ret
  """

const bins = """
  top:    send ready
  take:   receive small -> top, large
          add c0 1
          below c0 5000 -> top
          set c0 0
          send new_bin
          jump take
  """

test "a tally or a move on one of two belts leaves their approval as it is" with scenarios {
  stdout = """
    APPROVED: neither arm can be left waiting for good.
    A has 5 states and B has 10,001, and they can reach 25,003 combinations.

    """

  edited = belts.replace("add c1 1", each("", "add c1 1", "move m"))
  expect_output(edited, bins, "check a.arm b.arm --memory 32M", 0, stdout)
}

// Folding

test "a report's repeats are folded, and its messages keep their numbers" with scenarios {
  stdout = """
    STUCK after 192 messages: one arm sends a message that the other doesn't accept there.
           A reads belt_empty as off, at 1
        1. A -> B: offer (A at 2, B at 1)
        2. B -> A: packed (A at 3, B at 2)
           ... the last 3 lines, 47 more times
           A reads belt_empty as off, at 1
           B reads divider as on, at 9
       97. A -> B: offer (A at 2, B at 1)
       98. B -> A: packed (A at 3, B at 2)
           A reads belt_empty as off, at 1
           ... the last 3 lines, 47 more times
    A waits at 2 to send offer.
    B waits at 7 to receive tray_done.

    """

  expect_output(example("tray_feeder"), example("layer_packer"), "check a.arm b.arm", 1, stdout)
}

const polls = """
  twice:  sense ready -> pass
          add c0 1
          below c0 2 -> twice
  door:   sense door -> pass
          set c0 0
  grip:   sense gripped -> pass
          add c0 1
          below c0 49 -> grip
          add c1 1
          below c1 3 -> door
  gate:   sense gate -> pass
          set c0 0
  clamp:  sense clamped -> pass
          add c0 1
          below c0 50 -> clamp
          add c2 1
          below c2 3 -> gate
  left:   sense left -> pass
          add c3 1
          below c3 4 -> right
          send alarm
  right:  sense right -> pass
          jump left
  pass:   send offer
          halt
  """

test "a stretch of 50 lines is folded whole, and one of 51 only inside" with scenarios {
  grips = List.filled(49, "       A reads gripped as off, at 5").join("\n")
  stdout = """
    STUCK after 0 messages: one arm sends a message that the other doesn't accept there.
           A reads ready as off, at 0
           A reads ready as off, at 0
           A reads door as off, at 3
    {grips}
           ... the last 50 lines, 2 more times
           A reads gate as off, at 10
           A reads clamped as off, at 12
           ... the last line, 49 more times
           A reads gate as off, at 10
           A reads clamped as off, at 12
           ... the last line, 49 more times
           A reads gate as off, at 10
           A reads clamped as off, at 12
           ... the last line, 49 more times
           A reads left as off, at 17
           A reads right as off, at 21
           ... the last 2 lines, 2 more times
           A reads left as off, at 17
    A waits at 20 to send alarm.
    B waits at 1 to receive offer.

    """

  expect_output(polls, example("layer_packer"), "check a.arm b.arm", 1, stdout)
}
