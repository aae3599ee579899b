# Reviews

These are the reviews as they were written. Bugs 1, 3 and 4, the stray line breaks and the slow check have since been mended. The owner has settled bug 2 and the other questions, as README.md and NOTES.md now say.

## 2027-01-08, of 241c81e

I found no wrong approval, exchange or fold, and no panic. Two rules about cost are broken.

### Bugs, worst first

**1. Two freezes take over 200 times the memory of one, and get no verdict.**

A washes its gripper after 5,000 oily parts:

    top:    sense oily -> dirty
    go:     send part
            jump top
    dirty:  add c0 1
            below c0 5000 -> go
            set c0 0
    wash:   sense washing -> wash
            jump go

B waits for its bin to be emptied after 5,000 cracked ones:

    top:    receive part
            sense cracked -> bin
            jump top
    bin:    add c0 1
            below c0 5000 -> top
            set c0 0
    full:   sense bin_full -> full
            jump top

Run `check a.arm b.arm --freeze A:washing=on --freeze B:bin_full=on`.

The right answer is `STUCK after 4,999 messages`, in little more than 4M. Rule 9 of NOTES.md says that freezing many sensors takes little more memory than freezing one, as the ticket on freezing required. None of this pair's eight single freezes takes more than 4M.

| Options | What it did | Peak | Time |
|-|-|-|-|
| `--freeze A:washing=on` | STUCK after 4,999 messages | 4M | 0.01 s |
| `--freeze B:bin_full=on` | STUCK after 5,000 messages | 3M | 0.01 s |
| Both | UNDECIDED, with exit code 3, and the same at `--memory 1G` | 374M | 2.5 s |
| Both, with `--memory 2G` | STUCK after 4,999 messages | 898M | 5.5 s |

With 10,000 in place of 5,000, one freeze takes 7M, and both take 3.5G and 28 s.

**2. A report of a million messages with many short folds takes about 1.75 times as long as it did unfolded.** This one is minor.

A reads a sensor three times before each of 13 parts. Write out its first two lines 13 times, with the label on the first alone:

    top:    call settle
            send part
            add c0 1
            below c0 307 -> top
            set c0 0
            send last
            jump top
    settle: set c1 0
    again:  sense steady -> next
    next:   add c1 1
            below c1 3 -> again
            ret

B:

    top:    add c0 1
            below c0 251 -> plain
            receive part
            set c0 0
            jump top
    plain:  receive part -> top, last -> top

Run `check a.arm b.arm > report`, which is stuck after 1,001,991 messages.

It should take "about as long as today, or less", by TICKET.md and rule 11 of NOTES.md. The build from before folding, 79dc089, takes 0.27 s, and this one takes 0.47 s, although it prints a quarter fewer lines. Those are the best of 21 runs each, taken in turns. The medians are 0.34 s and 0.62 s.

### For the owner to decide

README.md or NOTES.md admits each of these. I tried them, and they could hurt a user.

- **A stray CR can hide an instruction, and the pair is then approved.** `top: send a # one`, a lone CR, `send b`, LF, `jump top` assembles without `send b`, and without a warning. It's approved against `top: receive a -> top`. Should the assembler refuse a lone CR?
- **`-h` gives the exit code of an approval.** `check` of the edited feeder and the packer, which get stuck, exits with 0 if `-h` follows them. A script that reads only the exit code would pass them.
- **A survey can exit with 0 though a loop has no timeout.** That happens with `top: sense l -> go`, `sense r -> go`, `jump top`, `go: send part`, `jump top`, which is stuck if both sensors freeze off. The survey's output doesn't say that it only tried single freezes. README.md's advice is to give `check` both, and bug 1 can make several freezes costly.
- **Repeats at different addresses aren't folded.** Three `send a` instructions in a row stay three lines, and a million messages from a loop of 51 such sends print a million lines. This is NOTES.md's open question. I agree with its choice, since the addresses would otherwise be false.
- **A check can take much longer than its size suggests.** One arm dwells for 1,000 ticks on each of 5,000 parts, and has a fault routine that counts good and bad readings up to 500 each. At `--memory 2G`, `machine` takes 4.5 s, and `check` takes 35 s to print six lines.

### What I tried

- About 17,000 random pairs, with calls, wrapping counters, tallies and freezes, against a checker of my own. It compared the verdict and the number of messages, unfolded each report and acted it out, folded it again by the ticket's rule, and checked the reason and both end lines. For a held arm, that took in the address, the sensors named and where the readings end. About 400 reports had over 600 lines before folding. 3,300 surveys agreed line for line.
- 22,000 runs of surveys and of checks with every sensor frozen, at limits from 1M to 250M, each just under the last peak. None passed its limit.
- A tally at each address of random programs, 230,000 times. No machine grew, though four of those runs no longer fitted in 8M, and one machine shrank from 1,167 states to 1,139.
- Stretches of 49, 50 and 51 lines, and the time of a million messages against the build from before folding.
- A program cut short at every byte, a folder, a device, pipes, and `assemble` piped through `list` into itself. An output that's a link to the source, a full disk, a byte order mark, CR LF and Latin-1. Odd forms of `--freeze` and `--memory`.

## 2027-01-08, a second review, of 2778c1d

The code is the same as above. I looked where that review didn't, and found no wrong approval or exchange, and no panic. Rule 7 is broken, and rule 9 is broken in a second way. The bugs' numbers go on from those above, which are still open.

### Bugs, worst first

**3. One tally turns an approval into UNDECIDED, and takes over 200 times the memory.**

A takes parts from two belts, and washes its gripper after every 5,000:

    top:    sense left_belt -> small
            sense right_belt -> large
            jump top
    small:  call meet
            add c1 1  # The tally
            send small
            call count
            jump top
    large:  call meet
            send large
            call count
            jump top
    meet:   receive ready, new_bin
            ret
    count:  add c0 1
            below c0 5000 -> done
            set c0 0
    wash:   sense washing -> wash
    done:   ret

B starts a new bin after 5,000 large parts:

    top:    send ready
    take:   receive small -> top, large
            add c0 1
            below c0 5000 -> top
            set c0 0
            send new_bin
            jump take

Run `check a.arm b.arm`, with and without the tally's line.

Both should be approved, in about 7M, since nothing tests `c1`. Rule 7 of NOTES.md says that such a tally never changes a verdict, and never multiplies the memory that a check needs. The ticket on tallies had that under "Must hold".

| A | What it did | A's states | Combinations | Peak | Time |
|-|-|-|-|-|-|
| Without the tally | APPROVED | 5 | 25,003 | 7M | 0.04 s |
| With it | UNDECIDED, with exit code 3, and the same at `--memory 1G` | | | 381M | 1.6 s |
| With it, and `--memory 2G` | APPROVED | 25,000 | 125,015,000 | 1,550M | 5.4 s |

A `move` in the tally's place is UNDECIDED too. So NOTES.md is also wrong that a harmless edit only moves an approval's counts "by a few". It isn't just this program: of 600 drawn ones with this outline, 14 had an address at which a tally made the machine at least ten times as large.

**4. Two freezes in the same arm take 20 times the memory of one, and get no verdict.** Bug 1 and README.md only show this with a freeze in each arm, so its fix should be tried on this pair too.

A washes after 200 oily parts, and is greased after 200 heavy ones:

    top:    sense oily -> dirty
    next:   sense heavy -> worn
    go:     send part
            receive packed -> top, new_bin -> top
    dirty:  add c0 1
            below c0 200 -> next
            set c0 0
    wash:   sense washing -> wash
            jump next
    worn:   add c1 1
            below c1 200 -> go
            set c1 0
    grease: sense greasing -> grease
            jump go

B starts a new bin after 2,000 good parts:

    top:    receive part
            sense cracked -> ok
            add c0 1
            below c0 2000 -> ok
            set c0 0
            send new_bin
            jump top
    ok:     send packed
            jump top

Run `check a.arm b.arm --freeze A:washing=on --freeze A:greasing=on`.

By rule 9, the right answer is `STUCK after 398 messages` in little more than 26M, which is what either freeze gives and takes alone. A survey of all ten single freezes takes 39M. With both, it's UNDECIDED at the default limit. At `--memory 2G` it gives that answer, in 524M.

### For the owner to decide

- **One freeze can take 100 times the memory of none, so a survey misses a wait that needs a timeout.** Bug 3's pair, without the tally, is approved in 7M. Its survey prints `A:washing=on UNDECIDED`, and that's its only freeze that gets stuck. At `--memory 2G`, `check` takes 776M to show it, after 10,000 messages. No rule compares one freeze with none. Should one?
- **A survey can take minutes where a check takes seconds.** README.md admits that each line takes as long as a check. One arm fills trays of 96, and for each part waits for 40 sensors in turn, with a timeout of 250 tries on each. `check` takes 1.9 s, or 2.2 s with all 40 frozen off. The survey takes 147 s to approve its 80 lines.
- **README.md's "under two seconds" for 30 million combinations only holds for narrow receives.** Take `sender 5001` and `receiver 5000 'part, last'` from test/memory.sh, which have 25 million and take 1.3 s. With 18 cases that are never sent at the front of each `receive`, they take about 3 s, and with 253, about 25 s.

### What I tried

- A tally at each address that the instruction before runs on to, in 600 programs that poll two or three belts, share a routine and count parts between washes. That found bug 3.
- What `machine` prints for about 9,900 random programs, against an interpreter of my own. After every sequence of messages, both could wait, halt or crash at the same addresses, and they agreed on whether the arm could loop for ever.
- 5,000 random pairs against two older builds. Once unfolded, and apart from the messages' numbers, the output was that of 601b71f, from before freezing. Each pair that cf421e1 decided, from before idle counters, kept its verdict and its number of messages.
- 5,000 compiled files with one or two bytes overwritten. None crashed `check` or `list`, and both refused the same ones.
- Limits from 400M to 4G, each just under the last peak, on five pairs that stress reducing, exploring, tracing and a survey. None of the 23 runs passed its limit. I didn't try 32G, which is more than this machine has.
- A program emptied and replaced during a survey, an output that's a hard link to the source, a closed standard output, and a file name that isn't UTF-8. Misplaced, repeated and empty options. Numbers and instructions' names as labels, odd numbers, and Unicode spaces. A Unicode line separator, U+2028, hides an instruction in a comment just as the lone CR above does.
