# converse

Checks that two robot arms' programs can't leave either arm waiting for good. It reads both as bytecode, reduces each to a small state machine of sends and receives, and explores the combinations of the two within a memory limit. It prints an approval, or the exchange with the fewest messages that leaves them stuck.

## Try it

    stet build
    tmp/main assemble examples/feeder.asm -o tmp/feeder.arm
    tmp/main assemble examples/packer.asm -o tmp/packer.arm
    tmp/main check tmp/feeder.arm tmp/packer.arm

```text
APPROVED: neither arm can be left waiting for good.
A has 9 states and B has 15, and they can reach 15 combinations.
```

Then someone edits the feeder, so that it counts rejected parts toward a tray:

    tmp/main assemble examples/edited_feeder.asm -o tmp/feeder.arm
    tmp/main check tmp/feeder.arm tmp/packer.arm

```text
STUCK after 6 messages: one arm sends a message that the other doesn't accept there.
       A reads belt_empty as off, at 11
    1. A -> B: offer (A at 2, B at 1)
    2. B -> A: gripped (A at 3, B at 3)
       B reads cracked as off, at 4
    3. B -> A: packed (A at 5, B at 6)
       A reads belt_empty as off, at 11
    4. A -> B: offer (A at 2, B at 1)
    5. B -> A: gripped (A at 3, B at 3)
       B reads cracked as on, at 4
    6. B -> A: rejected (A at 5, B at 15)
A waits at 8 to send tray_done.
B waits at 1 to receive offer.
```

A is the first program and B the second. A number after "at" is an instruction's address, which `list` shows. `machine` prints what a program reduces to.

    tmp/main list tmp/feeder.arm
    tmp/main machine tmp/packer.arm

| Exit code | Meaning |
|-|-|
| 0 | Approved |
| 1 | The arms can get stuck |
| 2 | A wrong argument, or a file that can't be used |
| 3 | Undecided, because the memory limit was reached |

The limit is 512M, unless you give another of up to 32G, as in `--memory 64M`. The default holds up to 30 million combinations, which take under two seconds. A limit below 16M may be exceeded, since starting up and reading the programs can take nearly that much.

## Programs

An arm has four 16-bit counters, `c0` to `c3`, which start at 0 and wrap around, and a stack for eight calls. It starts at its first instruction. A send waits for its receive, and messages match by name. Each reading of a sensor may go either way, while counters and calls are followed exactly.

| Opcode | Assembly | Effect |
|-|-|-|
| 00 | `halt` | Stops for good |
| 01 | `send MESSAGE` | Waits until the partner receives the message |
| 02 | `receive MESSAGE -> LABEL, …` | Waits for one of 1 to 255 messages, and jumps to its label. One with no label goes on to the next instruction |
| 03 | `sense SENSOR -> LABEL` | Jumps if the sensor is on |
| 04 | `move MOTION` | Moves the arm, which always finishes |
| 05 | `jump LABEL` | Jumps |
| 06 | `call LABEL` | Calls a routine, or crashes if the stack is full |
| 07 | `ret` | Returns, or crashes if the stack is empty |
| 08 | `set COUNTER NUMBER` | Sets the counter |
| 09 | `add COUNTER NUMBER` | Adds to the counter |
| 0a | `sub COUNTER NUMBER` | Subtracts from the counter |
| 0b | `below COUNTER NUMBER -> LABEL` | Jumps if the counter is less than the number |

A line of assembly is `label: instruction # comment`, and each part is optional. Names and labels are letters, digits and underscores, and their case matters. A program has at most 65,535 instructions, and is refused if its last one could run on past the end. The file format is at the top of src/bytecode.stet.

## How it works

| In src/ | Job |
|-|-|
| program, bytecode, assembler, listing | The instructions, as values, bytes and text |
| controller, unfold | Runs one program along all of its paths |
| collapse, merge, arm | Removes its silent steps, and merges the states that behave alike |
| pairing, search | Explores two machines together, in order of the messages passed |
| route, report | Traces a stuck path back through the programs, and words it |
| checker, memory | Runs those stages within one budget |

## What's proved, and what's only tested

Proved, about the two machines that the search is given:
- If the search finds nothing, no run of those machines ends with an arm waiting or crashed and no move left.
- If it finds a path, that's such a run, and no other has fewer messages.

Also proved:
- `check` only reaches an approval, or its exit code 0, after a search that finished and found nothing. So hitting the limit never counts as approval.
- No bytes can crash the bytecode decoder.

Only tested:
- That each machine behaves as its program does, that an endless silent loop is recognized, that messages match by name, and that it's enough to let A make its choices before B. Verdicts and the lengths of exchanges are compared with a plain checker that runs both programs an instruction at a time, on thousands of generated pairs.
- That a reported exchange and its readings follow real paths in both programs. The same tests replay each one on the plain checker.
- The assembler, the bytecode's round trip, which files are refused, and the wording of reports.

The memory limit is checked at run time, against each stage's estimate of its tables. The real peak was measured by hand, and was under the limit for eleven large pairs, at limits from 16M to 1G.
