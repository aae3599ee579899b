// These tests run the real main on a simulated machine.
import server/scenarios { CommandResult, check_all_or_nothing, read_file, run_command, write_file }
import ./helpers { every_instruction }

fn with_tool(scene: fn()) { scenarios.run(main, autostart: false, scene) }

// Writes NAME.asm and assembles it to NAME.arm. A semicolon stands for a line break.
fn compile(name: Str, source: Str) {
  write_file("{name}.asm", source.replace(";", "\n"))
  expect run_command("assemble {name}.asm -o {name}.arm") == CommandResult {}
}

// Runs on a machine that has the two programs compiled, as a.arm and b.arm.
fn with_pair(a: Str, b: Str, scene: fn()) {
  with_tool(() => {
    compile("a", a)
    compile("b", b)
    scene()
  })
}

fn expect_output(a: Str, b: Str, command: Str, exit_code: u8, stdout: Str) {
  with_pair(a, b, () => {
    expect run_command(command) == CommandResult { exit_code, stdout }
  })
}

const examples = embed "../examples/"

fn example(name: Str) -> Str {
  file = examples.first_where(file => file.0 == "{name}.asm") else panic("no such example")
  file.1.utf8() else panic("an example is text")
}

fn refusal(message: Str) -> CommandResult {
  CommandResult { exit_code: 2, stderr: "converse: {message}\n" }
}

test "assembles a program and lists it" with scenarios {
  with_tool(() => {
    write_file("in", "top: send a\r\njump top\r\n")
    expect run_command("assemble in -o out") == CommandResult {}
    expect run_command("list out") == CommandResult { stdout: "    0: send a\n    1: jump 0\n" }
  })
}

test "says which file is wrong, and writes nothing" with scenarios {
  with_tool(() => {
    write_file("in", "halt\njump away\n")
    expect run_command("assemble in -o out") == refusal("in: line 2: there's no label away")
    expect run_command("list out") == refusal("out: no such file or folder")
    expect run_command("list in") == refusal("in: it isn't a compiled arm program of version 1")
  })
}

test "a line break that could hide an instruction is refused, and nothing is written"
    with scenarios {
  (source, line) = each(
    ("top:    send a # one\r        send b\n        jump top\n", "line 1"),
    (
      "top:    send a\r\n        move grip # pasted\u{2028}        send b\r\n        jump top\r\n",
      "line 2",
    ),
  )

  with_tool(() => {
    write_file("in", source)
    write_file("kept", "the old program")
    result = run_command("assemble in -o {each("new", "kept")}")
    expect result.exit_code == 2 and result.stdout == "" and result.stderr.contains(line)
    expect read_file("new") is none and read_file("kept") == "the old program"
  })
}

test "won't overwrite the source" with scenarios {
  with_tool(() => {
    write_file("in", "halt")
    expect run_command("assemble in -o ./in") == refusal("in: the output would overwrite it")
    expect read_file("in") == "halt"
  })
}

test "whatever fails, the output is the old program or the new one" with scenarios {
  with_tool(() => {
    write_file("in", every_instruction)
    write_file("out", bytecode.encode(assembler.assemble("halt")))
    check_all_or_nothing("assemble in -o out", reads: ["list out"])
  })
}

test "approves the example pair" with scenarios {
  stdout = """
    APPROVED: neither arm can be left waiting for good.
    A has 9 states and B has 15, and they can reach 15 combinations.

    """

  expect_output(example("feeder"), example("packer"), "check a.arm b.arm", 0, stdout)
}

test "shows how the edited feeder gets stuck" with scenarios {
  stdout = """
    STUCK after 6 messages: one arm sends a message that the other doesn't accept there.
           A reads belt_empty as off, at 11
        1. A -> B: offer (A at 2, B at 1)
        2. B -> A: gripped (A at 3, B at 3)
           B reads cracked as off, at 4
        3. B -> A: packed (A at 5, B at 6)
           A reads belt_empty as off, at 11
        4. A -> B: offer (A at 2, B at 1)
        5. B -> A: gripped (A at 3, B at 3)
           B reads cracked as on, at 4
        6. B -> A: rejected (A at 5, B at 15)
    A waits at 8 to send tray_done.
    B waits at 1 to receive offer.

    """

  expect_output(example("edited_feeder"), example("packer"), "check a.arm b.arm", 1, stdout)
}

test "too little memory is undecided, even for a good pair" with scenarios {
  stdout = """
    UNDECIDED: the memory limit was reached while reading and reducing program A.
    This is not an approval. Try again with a larger --memory.

    """

  limit = each("0", "100", "2K", "1025K", "1027K")
  expect_output(
    example("feeder"),
    example("packer"),
    "check a.arm b.arm --memory {limit}",
    3,
    stdout,
  )
}

test "a missing file or an impossible limit is an error" with scenarios {
  with_pair(example("feeder"), example("packer"), () => {
    expect run_command("check a.arm x") == refusal("x: no such file or folder")
    result = run_command("check a.arm b.arm --memory={each("lots", "-1", "33G")}")
    expect result.exit_code == 2 and result.stdout == "" and result.stderr.contains("at most 32G")
  })
}

test "prints a program's machine" with scenarios {
  with_tool(() => {
    compile("in", "x: move m; send a; receive b -> x")
    stdout = "start in s1\ns0 at 2: receive b -> s1\ns1 at 1: send a -> s0\n"
    expect run_command("machine in.arm") == CommandResult { stdout }
    expect run_command("machine in.arm -m 200")
      == CommandResult { exit_code: 3, stderr: "converse: the memory limit was reached\n" }
  })
}

test "a machine has no states for its tallies, and keeps the program's addresses" with scenarios {
  with_tool(() => {
    source = "x: add c0 1; sub c1 1; send a; add c2 3; sense s -> x; add c3 5; jump x"
    compile("in", source)
    stdout = "start in s0\ns0 at 2: send a -> s0\n"
    expect run_command("machine in.arm -m 2M") == CommandResult { stdout }
  })
}

test "a source file in place of its bytecode is refused, and isn't a lack of memory"
    with scenarios {
  with_tool(() => {
    compile("packer", example("packer"))
    write_file("long.asm", "send offer\n".repeat(10_000))
    expect run_command("check long.asm packer.arm -m 16M")
      == refusal("long.asm: it isn't a compiled arm program of version 1")
  })
}

test "any file without the header is refused at any limit" (bytes: List<u8>, limit_kib: u16)
    with scenarios {
  set_time_limit(120s)
  with_tool(() => {
    write_file("in", concat([each("", "ARM\u{2}"), "?", bytes]))
    expect run_command("{each("check in in", "machine in")} -m {limit_kib}K")
      == refusal("in: it isn't a compiled arm program of version 1")
  })
}

test "tallies that nothing tests leave the example's approval as it is" with scenarios {
  tray = "below c0 {each("2", "500")}"
  packer = example("packer").replace("below c0 2", tray)
  with_pair(example("feeder").replace("below c0 2", tray), packer, () => {
    approval = run_command("check a.arm b.arm -m 16M")
    expect approval.exit_code == 0

    tallying = packer
      .replace("move pack", "move pack; add c1 1")
      .replace("move discard", "move discard; add c2 1")
    compile("tallying", tallying)
    expect run_command("check a.arm tallying.arm -m 16M") == approval
  })
}

const taker = "top: receive part -> top, alarm -> top"

test "two tallies that run freely are approved" with scenarios {
  source = """
    top:    sense cracked -> reject
            add c1 1
            send part
            jump top
    reject: add c2 1
            send alarm
            jump top
    """

  stdout = """
    APPROVED: neither arm can be left waiting for good.
    A has 3 states and B has 1, and they can reach 3 combinations.

    """

  expect_output(source, taker, "check a.arm b.arm --memory 16M", 0, stdout)
}

test "two waits that share a routine are approved, with a counter each" with scenarios {
  source = """
    top:    set c0 0
    arrive: sense part_here -> grip
            call pause
            add c0 1
            below c0 1000 -> arrive
            jump late
    grip:   set c1 0
    hold:   sense gripped -> pass
            call pause
            add c1 1
            below c1 1000 -> hold
    late:   send alarm
            jump top
    pass:   send part
            jump top
    pause:  move dwell
            ret
    """

  stdout = """
    APPROVED: neither arm can be left waiting for good.
    A has 2,002 states and B has 1, and they can reach 2,002 combinations.

    """

  expect_output(source, taker, "check a.arm b.arm --memory 16M", 0, stdout)
}

test "a counter that is tested is followed through calls, beside tallies that aren't"
    with scenarios {
  source = """
    top:    set c0 0
    next:   call pass
            below c0 3 -> next
            send batch_done
            jump top
    pass:   sense cracked -> reject
            add c0 1
            add c1 1
            send part
            ret
    reject: add c2 1
            send alarm
            ret
    """

  stdout = """
    STUCK after 3 messages: one arm sends a message that the other doesn't accept there.
           A reads cracked as off, at 5
        1. A -> B: part (A at 8, B at 0)
           ... the last 2 lines, 2 more times
    A waits at 3 to send batch_done.
    B waits at 0 to receive part or alarm.

    """

  expect_output(source, taker, "check a.arm b.arm --memory 16M", 1, stdout)
}

const picker = """
  top:    sense left -> grip
          sense right -> grip
          jump top
  grip:   set c0 0
  hold:   sense gripped -> pass
          add c0 1
          below c0 1000 -> hold
          send alarm
          jump top
  pass:   send part
          receive taken
  free:   sense gripped -> free
          jump top
  """

const tray_taker = """
  top:    receive part, alarm -> top
          send taken
          sense tray -> swap
          jump top
  swap:   move swap_tray
  wait:   sense tray -> top
          jump wait
  """

test "shows how a frozen sensor holds an arm" with scenarios {
  stdout = """
    STUCK after 2 messages: one arm waits, but a frozen sensor holds the other.
           A reads left as on, at 0
           A reads gripped as on, at 4
        1. A -> B: part (A at 9, B at 0)
        2. B -> A: taken (A at 10, B at 1)
           B reads tray as off, at 2
    A is at 11, in a loop that it can't leave while gripped stays on.
    B waits at 0 to receive part or alarm.

    """

  expect_output(picker, tray_taker, "check a.arm b.arm --freeze A:gripped=on", 1, stdout)
}

test "names just the sensors that the loop reads, in the order given" with scenarios {
  stdout = """
    STUCK after 0 messages: one arm waits, but a frozen sensor holds the other.
    A is at 0, in a loop that it can't leave while right stays off and left stays off.
    B waits at 0 to receive part or alarm.

    """

  options = "--freeze A:right=off --freeze A:gripped=on --freeze A:left=off"
  expect_output(picker, tray_taker, "check a.arm b.arm {options}", 1, stdout)
}

test "approves freezes that a timeout or another sensor gets round" with scenarios {
  stdout = """
    APPROVED: neither arm can be left waiting for good.
    That holds even if these sensors freeze: B:tray=on, A:gripped=off, A:left=off.

    """

  options = "--freeze B:tray=on --freeze A:gripped=off --freeze A:left=off"
  expect_output(picker, tray_taker, "check a.arm b.arm {options}", 0, stdout)
}

test "a freeze that can't be used is named, and nothing is checked" with scenarios {
  with_pair(picker, tray_taker, () => {
    check = "check a.arm b.arm --freeze A:left=on --freeze"
    unknown = each("B:gripped=on", "A:tray=on", "A:part=off", "B:swap_tray=on")
    expect run_command("{check} {unknown}")
      == refusal("--freeze {unknown}: that arm's program has no sense of that name")
    expect run_command("{check} A:left=off -m 0")
      == refusal("--freeze A:left=off: that arm's sensor is given twice")
    expect run_command("{check} A:right -m 0") == refusal(
      "--freeze A:right: it has to be ARM:SENSOR=VALUE, where ARM is A or B, and VALUE is on or off"
    )

    result = run_command(each(check, "machine a.arm --freeze A:left=on"))
    expect result.exit_code == 2 and result.stdout == "" and result.stderr.contains("--freeze")
  })
}

test "a survey tries every single freeze" with scenarios {
  stdout = """
    A:left=on approved
    A:left=off approved
    A:right=on approved
    A:right=off approved
    A:gripped=on STUCK after 2 messages
    A:gripped=off approved
    B:tray=on approved
    B:tray=off STUCK after 2 messages
    Approved: 6. Stuck: 2. Undecided: 0.

    """

  expect_output(picker, tray_taker, "survey a.arm b.arm --memory 16M", 1, stdout)
}

test "a survey is a check, unless the pair is approved without freezing" with scenarios {
  with_pair(picker, tray_taker, () => {
    stdout = """
      STUCK after 0 messages: both arms wait to receive.
      A waits at 0 to receive part or alarm.
      B waits at 0 to receive part or alarm.

      """

    expect run_command("survey b.arm b.arm") == CommandResult { exit_code: 1, stdout }

    arguments = each("a.arm x", "a.asm b.arm", "a.arm b.arm -m 0", "a.arm b.arm -m 1100K")
    expect run_command("survey {arguments}") == run_command("check {arguments}")
  })
}

test "a survey has totals even if there are no sensors" with scenarios {
  stdout = "Approved: 0. Stuck: 0. Undecided: 0.\n"
  expect_output("halt", "halt", "survey a.arm b.arm", 0, stdout)
}

test "a survey writes its numbers as a check does" with scenarios {
  a = "x: send a; add c0 1; below c0 1200 -> x; y: sense s -> y; send a; halt"
  b = "receive a; x: sense s -> x; y: receive a; add c0 1; below c0 1200 -> y; halt"
  stdout = """
    A:s=on STUCK after 1,200 messages
    A:s=off approved
    B:s=on STUCK after 1 message
    B:s=off approved
    Approved: 2. Stuck: 2. Undecided: 0.

    """

  expect_output(a, b, "survey a.arm b.arm", 1, stdout)
}

// A's counter only matters if s can hold it. Each of its values then meets each of B's, since a
// reading lets B skip ahead.
const rarely_polling = "x: send a; add c0 1; below c0 500 -> x; set c0 0; y: sense s -> y; jump x"

const skipping =
  "x: sense t -> y; add c0 1; y: add c0 1; receive a; below c0 900 -> x; z: receive a -> z"

test "an undecided line doesn't stop a survey, and is no approval" with scenarios {
  stdout = """
    A:s=on UNDECIDED
    A:s=off approved
    B:t=on approved
    B:t=off approved
    Approved: 3. Stuck: 0. Undecided: 1.

    """

  expect_output(rarely_polling, skipping, "survey a.arm b.arm -m 4M", 3, stdout)
}

test "a stuck line outranks an undecided one" with scenarios {
  stdout = """
    A:s=on UNDECIDED
    A:s=off approved
    B:t=on STUCK after 0 messages
    B:t=off approved
    Approved: 2. Stuck: 1. Undecided: 1.

    """

  expect_output(
    rarely_polling,
    "w: sense t -> w; {skipping}",
    "survey a.arm b.arm -m 4M",
    1,
    stdout,
  )
}

test "a survey finds the example's wait, and a timeout cures it" with scenarios {
  others = """
    A:belt_empty=off approved
    B:cracked=on approved
    B:cracked=off approved
    B:rack_empty=on approved
    B:rack_empty=off approved
    """

  found = "A:belt_empty=on STUCK after 0 messages\n{others}\nApproved: 5. Stuck: 1. Undecided: 0.\n"
  cured = "A:belt_empty=on approved\n{others}\nApproved: 6. Stuck: 0. Undecided: 0.\n"
  (feeder, packer, exit_code, stdout) =
    each(("feeder", "packer", u8(1), found), ("timed_feeder", "timed_packer", u8(0), cured))
  expect_output(example(feeder), example(packer), "survey a.arm b.arm", exit_code, stdout)
}

const timeout = """
  poll:   sense gripped -> pass
          add c0 1
          below c0 5000 -> poll
          send alarm
  pass:   send offer
          halt
  """

const polls = """
  twice:  sense ready -> pass
          add c0 1
          below c0 2 -> twice
  door:   sense door -> pass
          set c0 0
  grip:   sense gripped -> pass
          add c0 1
          below c0 49 -> grip
          add c1 1
          below c1 3 -> door
  gate:   sense gate -> pass
          set c0 0
  clamp:  sense clamped -> pass
          add c0 1
          below c0 50 -> clamp
          add c2 1
          below c2 3 -> gate
  left:   sense left -> pass
          add c3 1
          below c3 4 -> right
          send alarm
  right:  sense right -> pass
          jump left
  pass:   send offer
          halt
  """

test "a report's repeats are folded, and its messages keep their numbers" with scenarios {
  stdout = """
    STUCK after 192 messages: one arm sends a message that the other doesn't accept there.
           A reads belt_empty as off, at 1
        1. A -> B: offer (A at 2, B at 1)
        2. B -> A: packed (A at 3, B at 2)
           ... the last 3 lines, 47 more times
           A reads belt_empty as off, at 1
           B reads divider as on, at 9
       97. A -> B: offer (A at 2, B at 1)
       98. B -> A: packed (A at 3, B at 2)
           A reads belt_empty as off, at 1
           ... the last 3 lines, 47 more times
    A waits at 2 to send offer.
    B waits at 7 to receive tray_done.

    """

  expect_output(example("tray_feeder"), example("layer_packer"), "check a.arm b.arm", 1, stdout)
}

test "a report with a freeze is folded" with scenarios {
  stdout = """
    STUCK after 96 messages: one arm waits, but a frozen sensor holds the other.
           A reads belt_empty as off, at 1
        1. A -> B: offer (A at 2, B at 1)
        2. B -> A: packed (A at 3, B at 2)
           ... the last 3 lines, 47 more times
           A reads belt_empty as off, at 1
    A waits at 2 to send offer.
    B is at 9, in a loop that it can't leave while divider stays off.

    """

  command = "check a.arm b.arm --freeze B:divider=off"
  expect_output(example("tray_feeder"), example("layer_packer"), command, 1, stdout)
}

test "the report that a survey prints is folded" with scenarios {
  stdout = """
    STUCK after 0 messages: one arm sends a message that the other doesn't accept there.
           B reads gripped as off, at 0
           ... the last line, 4,999 more times
    A waits at 1 to receive offer.
    B waits at 3 to send alarm.

    """

  expect_output(example("layer_packer"), timeout, "survey a.arm b.arm", 1, stdout)
}

test "a stretch of 50 lines is folded whole, and one of 51 only inside" with scenarios {
  grips = List.filled(49, "       A reads gripped as off, at 5").join("\n")
  stdout = """
    STUCK after 0 messages: one arm sends a message that the other doesn't accept there.
           A reads ready as off, at 0
           A reads ready as off, at 0
           A reads door as off, at 3
    {grips}
           ... the last 50 lines, 2 more times
           A reads gate as off, at 10
           A reads clamped as off, at 12
           ... the last line, 49 more times
           A reads gate as off, at 10
           A reads clamped as off, at 12
           ... the last line, 49 more times
           A reads gate as off, at 10
           A reads clamped as off, at 12
           ... the last line, 49 more times
           A reads left as off, at 17
           A reads right as off, at 21
           ... the last 2 lines, 2 more times
           A reads left as off, at 17
    A waits at 20 to send alarm.
    B waits at 1 to receive offer.

    """

  expect_output(polls, example("layer_packer"), "check a.arm b.arm", 1, stdout)
}

const belts = """
  top:    sense left_belt -> small
          sense right_belt -> large
          jump top
  small:  call meet
          add c1 1
          send small
          call count
          jump top
  large:  call meet
          send large
          call count
          jump top
  meet:   receive ready, new_bin
          ret
  count:  add c0 1
          below c0 5000 -> done
          set c0 0
  wash:   sense washing -> wash
  done:   ret
  """

const bins = """
  top:    send ready
  take:   receive small -> top, large
          add c0 1
          below c0 5000 -> top
          set c0 0
          send new_bin
          jump take
  """

test "a tally or a move on one of two belts leaves their approval as it is" with scenarios {
  stdout = """
    APPROVED: neither arm can be left waiting for good.
    A has 5 states and B has 10,001, and they can reach 25,003 combinations.

    """

  edited = belts.replace("add c1 1", each("", "add c1 1", "move m"))
  expect_output(edited, bins, "check a.arm b.arm --memory 32M", 0, stdout)
}

const washer = """
  top:    sense oily -> dirty
  go:     send part
          jump top
  dirty:  add c0 1
          below c0 5000 -> go
          set c0 0
  wash:   sense washing -> wash
          jump go
  """

const binner = """
  # Empties the bin – 5,000 pièces
  top:    receive part
          sense cracked -> bin
          jump top
  bin:    add c0 1
          below c0 5000 -> top
          set c0 0
  full:   sense bin_full -> full
          jump top
  """

test "a freeze in each arm is decided in little memory, in either order" with scenarios {
  stdout = """
    STUCK after 4,999 messages: one arm waits, but a frozen sensor holds the other.
           A reads oily as on, at 0
        1. A -> B: part (A at 1, B at 0)
           A reads oily as on, at 0
           B reads cracked as off, at 1
           ... the last 3 lines, 4,998 more times
    A is at 6, in a loop that it can't leave while washing stays on.
    B waits at 0 to receive part.

    """

  freezes = each("A:washing=on --freeze B:bin_full=on", "B:bin_full=on --freeze A:washing=on")
  command = "check a.arm b.arm --freeze {freezes} --memory 32M"
  expect_output(washer, binner.replace("\n", "\r\n"), command, 1, stdout)
}

const greased = """
  top:    sense oily -> dirty
  next:   sense heavy -> worn
  go:     send part
          receive packed -> top, new_bin -> top
  dirty:  add c0 1
          below c0 200 -> next
          set c0 0
  wash:   sense washing -> wash
          jump next
  worn:   add c1 1
          below c1 200 -> go
          set c1 0
  grease: sense greasing -> grease
          jump go
  """

const bin_packer = """
  top:    receive part
          sense cracked -> ok
          add c0 1
          below c0 2000 -> ok
          set c0 0
          send new_bin
          jump top
  ok:     send packed
          jump top
  """

test "two freezes in one arm are decided in little memory" with scenarios {
  set_time_limit(120s)
  with_pair(greased, bin_packer, () => {
    options = "--freeze A:washing=on --freeze A:greasing=on"
    result = run_command("check a.arm b.arm {options} --memory 200M")
    expect result.exit_code == 1 and result.stdout.starts_with("STUCK after 398 messages: ")
  })
}
