# converse

Two robot arms pass parts to each other by exchanging messages, and their programs are edited separately. `converse` checks that those programs can't leave either arm waiting for good. It prints an approval, or the exchange with the fewest messages that leaves them stuck.

This page is for a new user. NOTES.md has the finer rules, and AGENTS.md has a map of the code.

## Checking two programs

This is examples/feeder.asm. A `send` waits until the other arm gets to a `receive` of that message.

```text
# Hands parts to the packer, two good ones for each tray.
tray:   set c0 0
part:   call pick
        send offer
        receive gripped
        move release
        receive packed, rejected -> part
        add c0 1
        below c0 2 -> part
        send tray_done
        receive tray_ready -> tray, out_of_trays
        halt

pick:   sense belt_empty -> pick
        move grip
        ret
```

Its partner is examples/packer.asm.

```text
# Takes parts from the feeder, and packs two good ones in each tray.
tray:   set c0 0
part:   receive offer
        move grip
        send gripped
        sense cracked -> reject
        move pack
        send packed
        add c0 1
        below c0 2 -> part
        receive tray_done
        sense rack_empty -> stop
        move swap_tray
        send tray_ready
        jump tray

reject: move discard
        send rejected
        jump part

stop:   send out_of_trays
        halt
```

Run `stet build` once, which writes the command to tmp/main. After that, any example on this page runs by itself from the project's top. This one compiles the two programs and checks them.

    tmp/main assemble examples/feeder.asm -o tmp/feeder.arm
    tmp/main assemble examples/packer.asm -o tmp/packer.arm
    tmp/main check tmp/feeder.arm tmp/packer.arm

```text
APPROVED: neither arm can be left waiting for good.
A has 9 states and B has 15, and they can reach 15 combinations.
```

Then someone edits the feeder, so that it counts rejected parts toward a tray.

    tmp/main assemble examples/edited_feeder.asm -o tmp/edited_feeder.arm
    tmp/main assemble examples/packer.asm -o tmp/packer.arm
    tmp/main check tmp/edited_feeder.arm tmp/packer.arm

```text
STUCK after 6 messages: one arm sends a message that the other doesn't accept there.
       A reads belt_empty as off, at 11
    1. A -> B: offer (A at 2, B at 1)
    2. B -> A: gripped (A at 3, B at 3)
       B reads cracked as off, at 4
    3. B -> A: packed (A at 5, B at 6)
       A reads belt_empty as off, at 11
    4. A -> B: offer (A at 2, B at 1)
    5. B -> A: gripped (A at 3, B at 3)
       B reads cracked as on, at 4
    6. B -> A: rejected (A at 5, B at 15)
A waits at 8 to send tray_done.
B waits at 1 to receive offer.
```

A is the first program and B the second. A number after "at" is an instruction's address, which `list` shows. `machine` prints the states that a program reduces to.

    tmp/main assemble examples/packer.asm -o tmp/packer.arm
    tmp/main list tmp/packer.arm
    tmp/main machine tmp/packer.arm

A report shows a repeat once, with a count. For example, `... the last 3 lines, 47 more times` means that the three lines above it happen 48 times in all. Checking examples/tray_feeder.asm against examples/layer_packer.asm gives such a report.

The exit code is 0 for an approval, 1 if the arms can get stuck, and 2 for a wrong argument or a file that can't be used. It's 3 if the check is undecided, because it reached its memory limit. `--help` exits with 0 too, wherever it is on the command line, and checks nothing.

## Writing a program

An arm starts at its first instruction. It has a stack for calls, and counters that start at 0 and wrap around. Messages match by name. A check follows counters and calls exactly, and lets each reading of a sensor go either way.

| Opcode | Assembly | Effect |
|-|-|-|
| 00 | `halt` | Stops for good |
| 01 | `send MESSAGE` | Waits until the partner receives the message |
| 02 | `receive MESSAGE -> LABEL, …` | Waits for one of the messages, and jumps to its label. One with no label goes on to the next instruction |
| 03 | `sense SENSOR -> LABEL` | Jumps if the sensor is on |
| 04 | `move MOTION` | Moves the arm, which always finishes |
| 05 | `jump LABEL` | Jumps |
| 06 | `call LABEL` | Calls a routine, or crashes if the stack is full |
| 07 | `ret` | Returns, or crashes if the stack is empty |
| 08 | `set COUNTER NUMBER` | Sets the counter |
| 09 | `add COUNTER NUMBER` | Adds to the counter |
| 0a | `sub COUNTER NUMBER` | Subtracts from the counter |
| 0b | `below COUNTER NUMBER -> LABEL` | Jumps if the counter is less than the number |

A line is `label: instruction # comment`, and each part is optional. Names and labels are letters, digits and underscores, and their case matters. A program is refused if its last instruction could run on past the end. The compiled format is at the top of src/bytecode.stet.

## When a sensor freezes

A sensor that stops changing can *hold* an arm in a loop that never sends, receives or halts. The pair is then stuck if its partner waits. `survey` finds such loops by letting each sensor freeze, one at a time, at each value.

    tmp/main assemble examples/feeder.asm -o tmp/feeder.arm
    tmp/main assemble examples/packer.asm -o tmp/packer.arm
    tmp/main survey tmp/feeder.arm tmp/packer.arm

```text
A:belt_empty=on STUCK after 0 messages
A:belt_empty=off approved
B:cracked=on approved
B:cracked=off approved
B:rack_empty=on approved
B:rack_empty=off approved
Approved: 5. Stuck: 1. Undecided: 0.
```

A survey exits with 1 if any line is stuck, else 3 if any is undecided, else 0. If the pair isn't approved without freezing, it prints what `check` would. To see the exchange behind a line, give that freeze to `check`.

    tmp/main assemble examples/feeder.asm -o tmp/feeder.arm
    tmp/main assemble examples/packer.asm -o tmp/packer.arm
    tmp/main check tmp/feeder.arm tmp/packer.arm --freeze A:belt_empty=on

```text
STUCK after 0 messages: one arm waits, but a frozen sensor holds the other.
A is at 11, in a loop that it can't leave while belt_empty stays on.
B waits at 1 to receive offer.
```

A timeout cures this if it ends in a message, and not if it only tries again. The timed feeder sends `starved` after 100 readings of an empty belt, and its packer accepts that.

    tmp/main assemble examples/timed_feeder.asm -o tmp/timed_feeder.arm
    tmp/main assemble examples/timed_packer.asm -o tmp/timed_packer.arm
    tmp/main check tmp/timed_feeder.arm tmp/timed_packer.arm --freeze A:belt_empty=on --freeze B:cracked=on

```text
APPROVED: neither arm can be left waiting for good.
That holds even if these sensors freeze: A:belt_empty=on, B:cracked=on.
```

Each `--freeze` lets one arm's sensor freeze at any moment, or never. From then on, every reading gives that value.

## Limits

What a verdict covers:
- A polling loop that some reading leaves isn't waiting for good, so an approval doesn't cover a sensor that stops changing, unless you freeze it.
- A survey only tries single freezes. For a loop that has two ways out, give `check` both sensors.
- Two readings of one sensor are unrelated, so an exchange may need readings that a real sensor wouldn't give.

Programs:
- A program has at most 65,535 instructions, and a `receive` has 1 to 255 messages. An arm has four 16-bit counters, `c0` to `c3`, and a stack for eight calls.
- A check is undecided if the counters take too many values. A counter is *idle* wherever no way onward tests it before setting it, counting even the ways that can't happen. The values that it holds there cost no memory, time or states. So a tally that nothing tests costs no more than a `move`, and a timeout's counter only counts during its own wait.

Memory:
- The limit is 512M, which holds up to 30 million combinations of the arms' states. You can give another of up to 32G, as in `--memory 64M`. A survey's limit covers its whole run.
- The process itself needs up to 1M, so with no more than that a check is always undecided.
- Part of the limit is held back for the allocator: about two thirds up to 216M, and a quarter from 576M. Those margins are measured, so if you need a hard limit, set the operating system's too.
- One freeze can need far more memory than none, and so can a loop that takes several freezes to hold an arm. Apart from such a loop, freezes that are each decided alone at some limit are decided together at twice that limit.
- Each `--freeze` takes about 1K whatever the limit, so thousands of them can pass a small one.

Time and length:
- Neither a check's time nor a report's length has a limit. A report folds stretches of 1 to 50 lines, and lists every reading that it doesn't fold.
- 30 million combinations take under two seconds if the receives are narrow. With 255 cases, 25 million have taken from 14 to 35 seconds.
- A survey takes one check for each single freeze. If several freezes don't fit together, `check` also takes one for each that can hold an arm.
- Tracing an exchange can be slow if a large routine is the quickest way, or nearly so, to many different states of it, or if the check only just fits in its limit.
- A report with many short folds may take up to twice as long as it would unfolded. A million messages took less time when most of them folded, about a fifth longer when few did, and about three quarters longer with a short fold before every message.

## What's proved, and what's only tested

The proofs are about runs of the two compiled programs, an instruction at a time. They cover the arms' steps in any order, any sensor readings, and every counter at its real value. The arms are *stuck* if one has crashed, or is waiting and nothing that its partner can go on to do would release it. With freezes, any of the given sensors may have frozen by then. src/meaning.stet has those definitions, and src/verdict_meaning.stet says what a verdict has to mean.

The proofs cover the verdict that the checker reaches and `check`'s exit code for it, but not the text that you read. They also allow a check to refuse its input, panic, run for ever or be undecided.

These are proved of `check`, for all the freezes that it's given:
- It only approves, or exits with 0 (apart from `--help`), if no run of the programs gets stuck, whichever of those sensors freeze. That takes a search that finished, so hitting the limit never counts as approval.
- The exchange that it finds is real. Each program gets from one message to the next by exactly that exchange's readings, at its addresses, and they end up stuck.
- An arm that it calls held is at a reading of one of the sensors that it names, and can never send, receive, halt or crash while they stay frozen. Those sensors were given for that arm, and its partner is waiting.
- No run gets stuck after fewer messages than the exchange has. If the exchange needs freezing, no run gets stuck after as many without it.
- A check that ends without an error writes a verdict, and exits with that verdict's code.

These are proved of `survey`:
- The verdict behind each line is right for that freeze, in the same sense. So a decided line agrees with any decided `check`, on the verdict and on the number of messages.
- It only exits with 0 (apart from `--help`) if no run gets stuck, even if any one sensor of either arm freezes at either value.

These are proved too:
- A file is only accepted if it's exactly the bytecode of a well-formed program, and no bytes can crash the decoder. In a well-formed program, targets and names are in range, nothing runs on past the end, the names differ, and so do each receive's messages.
- Running a program along its paths can't crash the checker, and nor can finding the readings that lead from one message to the next. That leaves out the hash table that both use, and running out of 32-bit numbers.
- Folding looks at up to 600 lines at a time. Among those, it picks the shortest stretch that comes three times running, and passes over no repeat.

Six steps aren't proved, but are checked on every call, and the proofs rest on those checks. If one failed, `converse` would panic, with exit code 101, and give no verdict. The steps find where each counter is idle, the loops that pass no message, the states that lead to a held arm's loop, the states at which some of the freezes hold an arm, the sensors that keep a held arm in its loop, and the states to merge.

The rest is only tested, by `stet test --thorough --scripts`:
- A check ends with a verdict when it has enough memory. Tests compare verdicts with a plain checker's on generated pairs, and run the largest inputs.
- A report's text is right, including its reason and its numbers. Tests act out printed exchanges on the plain checker.
- A folded report stands for the whole exchange. Tests unfold reports, and compare their folds with a plain folder's.
- A held arm is inside its loop and not just bound for it. The report ends at the loop's lowest address that reads a frozen sensor, and names no sensor that the loop doesn't read.
- A survey prints both lines for every sensor, in order, with the right totals, and chooses rightly between exit codes 1 and 3.
- Wrong freezes are refused, every well-formed program's bytecode is accepted, and `list` and `machine` print the right text.
- The assembler is right, and refuses stray line breaks. So a proved verdict is about the compiled files, and not their source.
- Machines are small. An idle counter's values are never explored, a tally leaves a machine's size as it is, and a counter adds no states if it never decides the next reading or message.
- Freezes are decided together at twice the limit that each needs alone.
- A check stays within its memory limit. It goes by each stage's estimate of its tables, and test/memory.sh and test/freezing_memory.sh measure the real peak, at limits from 2M up. A build without `--thorough` is too large for their lowest limits. slow/memory.sh tries larger programs, and is run by hand.
- Tracing is quick, however often an exchange passes a large routine. test/speed.sh holds about thirty such checks to three times what `machine` takes.

The scripts that measure memory or time are skipped without GNU time. Folding's time is only measured by hand.
