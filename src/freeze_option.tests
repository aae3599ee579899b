// Runs `check --freeze` on a simulated machine.
import server/scenarios { run_command }
import ./main { example, expect_output, refusal, with_pair }

pub const picker = """
  top:    sense left -> grip
          sense right -> grip
          jump top
  grip:   set c0 0
  hold:   sense gripped -> pass
          add c0 1
          below c0 1000 -> hold
          send alarm
          jump top
  pass:   send part
          receive taken
  free:   sense gripped -> free
          jump top
  """

pub const tray_taker = """
  top:    receive part, alarm -> top
          send taken
          sense tray -> swap
          jump top
  swap:   move swap_tray
  wait:   sense tray -> top
          jump wait
  """

test "shows how a frozen sensor holds an arm" with scenarios {
  stdout = """
    STUCK after 2 messages: one arm waits, but a frozen sensor holds the other.
           A reads left as on, at 0
           A reads gripped as on, at 4
        1. A -> B: part (A at 9, B at 0)
        2. B -> A: taken (A at 10, B at 1)
           B reads tray as off, at 2
    A is at 11, in a loop that it can't leave while gripped stays on.
    B waits at 0 to receive part or alarm.

    """

  expect_output(picker, tray_taker, "check a.arm b.arm --freeze A:gripped=on", 1, stdout)
}

test "names just the sensors that the loop reads, in the order given" with scenarios {
  stdout = """
    STUCK after 0 messages: one arm waits, but a frozen sensor holds the other.
    A is at 0, in a loop that it can't leave while right stays off and left stays off.
    B waits at 0 to receive part or alarm.

    """

  options = "--freeze A:right=off --freeze A:gripped=on --freeze A:left=off"
  expect_output(picker, tray_taker, "check a.arm b.arm {options}", 1, stdout)
}

test "approves freezes that a timeout or another sensor gets round" with scenarios {
  stdout = """
    APPROVED: neither arm can be left waiting for good.
    That holds even if these sensors freeze: B:tray=on, A:gripped=off, A:left=off.

    """

  options = "--freeze B:tray=on --freeze A:gripped=off --freeze A:left=off"
  expect_output(picker, tray_taker, "check a.arm b.arm {options}", 0, stdout)
}

test "a freeze that can't be used is named, and nothing is checked" with scenarios {
  with_pair(picker, tray_taker, () => {
    check = "check a.arm b.arm --freeze A:left=on --freeze"
    unknown = each("B:gripped=on", "A:tray=on", "A:part=off", "B:swap_tray=on")
    expect run_command("{check} {unknown}")
      == refusal("--freeze {unknown}: that arm's program has no sense of that name")
    expect run_command("{check} A:left=off -m 0")
      == refusal("--freeze A:left=off: that arm's sensor is given twice")
    expect run_command("{check} A:right -m 0") == refusal(
      "--freeze A:right: it has to be ARM:SENSOR=VALUE, where ARM is A or B, and VALUE is on or off"
    )

    result = run_command(each(check, "machine a.arm --freeze A:left=on"))
    expect result.exit_code == 2 and result.stdout == "" and result.stderr.contains("--freeze")
  })
}

test "a report with a freeze is folded" with scenarios {
  stdout = """
    STUCK after 96 messages: one arm waits, but a frozen sensor holds the other.
           A reads belt_empty as off, at 1
        1. A -> B: offer (A at 2, B at 1)
        2. B -> A: packed (A at 3, B at 2)
           ... the last 3 lines, 47 more times
           A reads belt_empty as off, at 1
    A waits at 2 to send offer.
    B is at 9, in a loop that it can't leave while divider stays off.

    """

  command = "check a.arm b.arm --freeze B:divider=off"
  expect_output(example("tray_feeder"), example("layer_packer"), command, 1, stdout)
}

// Freezes that only fit in the limit one at a time

const washer = """
  top:    sense oily -> dirty
  go:     send part
          jump top
  dirty:  add c0 1
          below c0 5000 -> go
          set c0 0
  wash:   sense washing -> wash
          jump go
  """

const binner = """
  # Empties the bin – 5,000 pièces
  top:    receive part
          sense cracked -> bin
          jump top
  bin:    add c0 1
          below c0 5000 -> top
          set c0 0
  full:   sense bin_full -> full
          jump top
  """

test "a freeze in each arm is decided in little memory, in either order" with scenarios {
  stdout = """
    STUCK after 4,999 messages: one arm waits, but a frozen sensor holds the other.
           A reads oily as on, at 0
        1. A -> B: part (A at 1, B at 0)
           A reads oily as on, at 0
           B reads cracked as off, at 1
           ... the last 3 lines, 4,998 more times
    A is at 6, in a loop that it can't leave while washing stays on.
    B waits at 0 to receive part.

    """

  freezes = each("A:washing=on --freeze B:bin_full=on", "B:bin_full=on --freeze A:washing=on")
  command = "check a.arm b.arm --freeze {freezes} --memory 32M"
  expect_output(washer, binner.replace("\n", "\r\n"), command, 1, stdout)
}

const greased = """
  top:    sense oily -> dirty
  next:   sense heavy -> worn
  go:     send part
          receive packed -> top, new_bin -> top
  dirty:  add c0 1
          below c0 200 -> next
          set c0 0
  wash:   sense washing -> wash
          jump next
  worn:   add c1 1
          below c1 200 -> go
          set c1 0
  grease: sense greasing -> grease
          jump go
  """

const bin_packer = """
  top:    receive part
          sense cracked -> ok
          add c0 1
          below c0 2000 -> ok
          set c0 0
          send new_bin
          jump top
  ok:     send packed
          jump top
  """

test "two freezes in one arm are decided in little memory" with scenarios {
  set_time_limit(120s)
  with_pair(greased, bin_packer, () => {
    options = "--freeze A:washing=on --freeze A:greasing=on"
    result = run_command("check a.arm b.arm {options} --memory 200M")
    expect result.exit_code == 1 and result.stdout.starts_with("STUCK after 398 messages: ")
  })
}
