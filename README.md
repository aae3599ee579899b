# converse

Checks that two robot arms' programs can't leave either arm waiting for good. It reads both as bytecode, reduces each to a small state machine of sends and receives, and explores the combinations of the two within a memory limit. It prints an approval, or the exchange with the fewest messages that leaves them stuck.

## Try it

    stet build
    tmp/main assemble examples/feeder.asm -o tmp/feeder.arm
    tmp/main assemble examples/packer.asm -o tmp/packer.arm
    tmp/main check tmp/feeder.arm tmp/packer.arm

```text
APPROVED: neither arm can be left waiting for good.
A has 9 states and B has 15, and they can reach 15 combinations.
```

Then someone edits the feeder, so that it counts rejected parts toward a tray:

    tmp/main assemble examples/edited_feeder.asm -o tmp/feeder.arm
    tmp/main check tmp/feeder.arm tmp/packer.arm

```text
STUCK after 6 messages: one arm sends a message that the other doesn't accept there.
       A reads belt_empty as off, at 11
    1. A -> B: offer (A at 2, B at 1)
    2. B -> A: gripped (A at 3, B at 3)
       B reads cracked as off, at 4
    3. B -> A: packed (A at 5, B at 6)
       A reads belt_empty as off, at 11
    4. A -> B: offer (A at 2, B at 1)
    5. B -> A: gripped (A at 3, B at 3)
       B reads cracked as on, at 4
    6. B -> A: rejected (A at 5, B at 15)
A waits at 8 to send tray_done.
B waits at 1 to receive offer.
```

A is the first program and B the second. A number after "at" is an instruction's address, which `list` shows. `machine` prints what a program reduces to.

    tmp/main list tmp/feeder.arm
    tmp/main machine tmp/packer.arm

| Exit code | Meaning |
|-|-|
| 0 | Approved |
| 1 | The arms can get stuck |
| 2 | A wrong argument, or a file that can't be used |
| 3 | Undecided, because the memory limit was reached |

`--help` exits with 0 too, wherever it is on the command line, and checks nothing.

The limit is 512M, unless you give another of up to 32G, as in `--memory 64M`. The default holds up to 30 million combinations, which take under two seconds if the receives are narrow. Combinations take longer with wide receives: 25 million took 14 seconds with 255 cases. Part of the limit is held back for the allocator: about two thirds of it up to 216M, and a quarter from 576M. The process itself needs up to 1M, so with no more than that a check is always undecided. The limit rests on measured margins, so if you need a hard limit, set the operating system's too.

Three more things to know before you rely on a check:
- A polling loop that some reading leaves isn't waiting for good, so an approval doesn't cover a sensor that stops changing, unless you freeze it.
- Two readings of one sensor are unrelated, so an exchange may need readings that a real sensor wouldn't give.
- Neither a check's time nor a report's length has a limit, and a report lists every reading that it doesn't fold.

## When a report repeats itself

A report shows a repeat once, with a count. Here, trays of 97 meet trays of 96:

    tmp/main assemble examples/tray_feeder.asm -o tmp/trays.arm
    tmp/main assemble examples/layer_packer.asm -o tmp/layers.arm
    tmp/main check tmp/trays.arm tmp/layers.arm

```text
STUCK after 192 messages: one arm sends a message that the other doesn't accept there.
       A reads belt_empty as off, at 1
    1. A -> B: offer (A at 2, B at 1)
    2. B -> A: packed (A at 3, B at 2)
       ... the last 3 lines, 47 more times
       A reads belt_empty as off, at 1
       B reads divider as on, at 9
   97. A -> B: offer (A at 2, B at 1)
   98. B -> A: packed (A at 3, B at 2)
       A reads belt_empty as off, at 1
       ... the last 3 lines, 47 more times
A waits at 2 to send offer.
B waits at 7 to receive tray_done.
```

Read `... the last 3 lines, 47 more times` as the three lines just above it, written out 47 more times, so that they happen 48 times in all. Messages keep their numbers, which is why the next one is 97. A single line is folded as `... the last line, 4,999 more times`.

- From the top down, a report folds the shortest stretch of 1 to 50 lines that comes at least three times running. Nothing is folded inside that stretch, and what's left of a last, partial copy is treated like any other lines.
- The copies differ only in their messages' numbers. The same message or reading at another address is a different line.
- The first line and the two end lines are never folded, and folding has no bearing on the verdict or the exit code.
- A report with many short folds may take up to twice as long as it would unfolded.

## When a sensor freezes

`survey` finds the waits that need a timeout. It lets each sensor freeze, one at a time, at each value:

    tmp/main assemble examples/feeder.asm -o tmp/feeder.arm
    tmp/main survey tmp/feeder.arm tmp/packer.arm

```text
A:belt_empty=on STUCK after 0 messages
A:belt_empty=off approved
B:cracked=on approved
B:cracked=off approved
B:rack_empty=on approved
B:rack_empty=off approved
Approved: 5. Stuck: 1. Undecided: 0.
```

`check` shows the exchange behind a line:

    tmp/main check tmp/feeder.arm tmp/packer.arm --freeze A:belt_empty=on

```text
STUCK after 0 messages: one arm waits, but a frozen sensor holds the other.
A is at 11, in a loop that it can't leave while belt_empty stays on.
B waits at 1 to receive offer.
```

A timeout cures that, if it ends in a message. One that only tries again leaves the arm in a longer loop. The timed feeder picks like this, and its packer has `receive offer, starved -> part`:

```text
pick:   set c1 0
poll:   sense belt_empty -> empty
        move grip
        ret

empty:  add c1 1
        below c1 100 -> poll
        send starved
        jump pick
```

    tmp/main assemble examples/timed_feeder.asm -o tmp/feeder.arm
    tmp/main assemble examples/timed_packer.asm -o tmp/packer.arm
    tmp/main check tmp/feeder.arm tmp/packer.arm --freeze A:belt_empty=on --freeze B:cracked=on

```text
APPROVED: neither arm can be left waiting for good.
That holds even if these sensors freeze: A:belt_empty=on, B:cracked=on.
```

A survey of that pair ends with `Approved: 6. Stuck: 0. Undecided: 0.`

- Each `--freeze` lets one arm's sensor freeze at any moment, or never. Until then it goes either way, and from then on every reading gives that value. An option of another form, a sensor that the arm has no `sense` of, or one that's given twice, is an error.
- An arm is *held* in a loop that never sends, receives or halts, and that it can't leave while its frozen sensors stay frozen. That's only stuck if its partner waits. The report names the given sensors that the loop reads, and the lowest address at which it reads one.
- The report is still the exchange with the fewest messages, and one that needs no freezing wins a tie.
- A survey only tries single freezes. For a loop that has two ways out, give `check` both sensors.
- If the pair isn't approved without freezing, a survey prints what `check` would. Otherwise it exits with 1 if any line is stuck, else 3 if any is undecided, else 0.
- A survey takes one check for each single freeze, and `--memory` limits the whole run.

Freezes cost memory:
- One freeze can need far more memory than none, and so can a loop that takes several freezes to hold an arm.
- Apart from such a loop, freezes that are each decided alone at some limit are decided together at twice that limit. If they don't fit together, `check` goes on to try each one that can hold an arm, which takes a check for each.
- Each `--freeze` takes about 1K whatever the limit, so thousands of them can pass a small one.

## Programs

An arm has four 16-bit counters, `c0` to `c3`, which start at 0 and wrap around, and a stack for eight calls. It starts at its first instruction. A send waits for its receive, and messages match by name. Each reading of a sensor may go either way, while counters and calls are followed exactly.

A counter is *idle* wherever no way onward reaches a `below` on it before a `set` of it. That counts both ways of every `sense` and `below`, and every case of a `receive`, whether or not they can happen, but a `ret` only goes back to its own call. The values that a counter holds while it's idle cost no memory, time or states. So a tally that nothing tests costs no more than a `move`, and a timeout's counter only counts during its own wait. If the other counters take too many values, a check is undecided.

| Opcode | Assembly | Effect |
|-|-|-|
| 00 | `halt` | Stops for good |
| 01 | `send MESSAGE` | Waits until the partner receives the message |
| 02 | `receive MESSAGE -> LABEL, …` | Waits for one of 1 to 255 messages, and jumps to its label. One with no label goes on to the next instruction |
| 03 | `sense SENSOR -> LABEL` | Jumps if the sensor is on |
| 04 | `move MOTION` | Moves the arm, which always finishes |
| 05 | `jump LABEL` | Jumps |
| 06 | `call LABEL` | Calls a routine, or crashes if the stack is full |
| 07 | `ret` | Returns, or crashes if the stack is empty |
| 08 | `set COUNTER NUMBER` | Sets the counter |
| 09 | `add COUNTER NUMBER` | Adds to the counter |
| 0a | `sub COUNTER NUMBER` | Subtracts from the counter |
| 0b | `below COUNTER NUMBER -> LABEL` | Jumps if the counter is less than the number |

A line of assembly is `label: instruction # comment`, and each part is optional. It ends at LF or CR LF. A source is refused if it has any other line break, even in a comment, since that could hide an instruction: a CR with no LF straight after it, a vertical tab, a form feed, U+0085, U+2028 or U+2029. Names and labels are letters, digits and underscores, and their case matters. A program has at most 65,535 instructions, and is refused if its last one could run on past the end. The file format is at the top of src/bytecode.stet.

## How it works

| In src/ | Job |
|-|-|
| program, bytecode, assembler, listing | The instructions, as values, bytes and text |
| idle | Finds where each counter is idle |
| controller, unfold | Runs one program along all of its paths, with its idle counters cleared |
| freeze, holds, suspects | Reads the freezes, and finds the loops in which they hold an arm, and which freezes do so alone |
| shorten, groups, collapse, merge, arm | Removes its silent steps, and merges the states that behave alike |
| pairing, search | Explores two machines together, in order of the messages passed |
| route, guide, held_leg, fold, report | Traces a stuck path back through the programs, folds its repeats, and words it |
| checker, memory, survey | Runs those stages within one budget, once or for each single freeze |
| meaning, faithful, proofs/ | What programs mean, what a reduction has to keep, and the lemmas. None of it runs |

## What's proved, and what's only tested

The proofs are about runs of the two programs themselves, an instruction at a time. They cover the arms' steps in any order, any sensor readings, and every counter at its real value, even while it's idle. The arms are *stuck* if one has crashed, or is waiting and nothing that its partner can go on to do would release it. With freezes, any of the given sensors may have frozen by then, and a frozen sensor only gives its frozen reading. src/meaning.stet has those definitions, and `Verdict.is_right_for` in src/verdict_meaning.stet says what a verdict has to mean.

The proofs cover the verdict that the checker reaches, and `check`'s exit code for it. Turning that verdict into the text that you read is only tested. So is reaching a verdict at all: the proofs allow a check to refuse its input, panic, run for ever or be undecided.

Proved, for `check`, of the two programs and all the freezes that it's given, whether it tries them together or one at a time:
- It only approves, or exits with 0 (apart from `--help`), if no run of the programs gets stuck, whichever of those sensors freeze. That takes a search that finished, so hitting the limit never counts as approval.
- The exchange that it finds is real. Each program gets from one message to the next by exactly that exchange's readings, at its addresses, and they end up stuck.
- An arm that it calls held is at a reading of one of the sensors that it names, and can never send, receive, halt or crash while they stay frozen. Those sensors were given for that arm, and its partner is waiting.
- No run gets stuck after fewer messages than the exchange has. If the exchange needs freezing, no run gets stuck after as many without it.
- A check that ends without an error writes a verdict, and exits with that verdict's code.

Proved, for `survey`:
- The verdict behind each line is right for that freeze, in the same sense. So a decided line agrees with any decided `check`, on the verdict and on the number of messages.
- It only exits with 0 (apart from `--help`) if no run gets stuck, even if any one sensor of either arm freezes at either value.

Also proved:
- A file is only accepted if it's exactly the bytecode of a well-formed program, and no bytes can crash the decoder. In a well-formed program, targets and names are in range, nothing runs on past the end, the names differ, and so do each receive's messages.
- Running a program along its paths can't crash the checker, and nor can finding the readings that lead from one message to the next. That leaves out the hash table that both use, and running out of 32-bit numbers.
- Folding looks at up to 600 lines at a time. Among those, it picks the shortest stretch that comes three times running, and passes over no repeat.

Six steps aren't proved themselves, but are checked on every call, and the proofs above rest on those checks. If one failed, `converse` would panic, with exit code 101, and give no verdict. The steps are:
- finding where each counter is idle
- finding the loops that pass no message
- finding the states that lead to a held arm's loop
- finding the states at which some of the freezes hold an arm
- confirming that the sensors named for a held arm keep it in its loop
- choosing which states to merge

Only tested:
- That a check ends with a verdict when it has enough memory. Verdicts are compared with a plain checker on generated pairs, and scripts run the largest inputs.
- The text of a report, including its reason and its numbers. Tests act out the printed exchanges of generated pairs on the plain checker, in which each sensor may freeze at any step.
- That a folded report stands for the whole exchange: no line is lost, each `more times` has the right count, messages keep their numbers, and the first line and the end lines are left alone. Tests unfold reports, and compare their folds with a plain folder's.
- That a held arm is inside its loop and not just bound for it, that the address is the lowest, that the readings end where they should, and that no sensor is named that the loop doesn't read.
- That a survey prints both lines for every sensor, in order, with the right totals, and that it chooses rightly between exit codes 1 and 3.
- Which freezes are refused, that every well-formed program's bytecode is accepted, and what `list` and `machine` print.
- The assembler, including that it refuses stray line breaks. So a proved verdict is about the compiled files, and not about their assembly text.
- That machines are small. Generated programs show that an idle counter's values are never explored, that a tally leaves a machine's size as it is wherever it's put, and that a counter adds no states if it never decides the next reading or message.
- The memory limit. It's checked at run time, against each stage's estimate of its tables. test/memory.sh measures the real peak of about twenty pairs that stress those stages, and of sixty drawn ones, at limits from 2M to past what each needs. test/freezing_memory.sh does the same for freezes and surveys. They need GNU time, and are skipped without it. Run them by `stet test --thorough --scripts`, since a plain test's build is too large for their lowest limits. slow/memory.sh does the same for larger drawn programs, and is run by hand.
- That freezes are decided together at twice the limit that each needs alone. That's tested on generated pairs, with freezes in both arms.
- That tracing an exchange is quick, however often it passes a large routine. test/speed.sh holds about thirty such checks to three times what `machine` takes. Tracing can still be slow if a large routine is the quickest way, or nearly so, to many different states of the exchange, or if the check only just fits in its limit.

Folding's time is only measured by hand. Compared with an unfolded report, a million messages take less time if most of them fold, about a fifth longer if few do, and about three quarters longer if there's a short fold before every message.
