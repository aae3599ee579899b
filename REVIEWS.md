# Reviews

## 2027-01-08, of 241c81e

I found no wrong approval, exchange or fold, and no panic. Two rules about cost are broken.

### Bugs, worst first

**1. Two freezes take over 200 times the memory of one, and get no verdict.**

A washes its gripper after 5,000 oily parts:

    top:    sense oily -> dirty
    go:     send part
            jump top
    dirty:  add c0 1
            below c0 5000 -> go
            set c0 0
    wash:   sense washing -> wash
            jump go

B waits for its bin to be emptied after 5,000 cracked ones:

    top:    receive part
            sense cracked -> bin
            jump top
    bin:    add c0 1
            below c0 5000 -> top
            set c0 0
    full:   sense bin_full -> full
            jump top

Run `check a.arm b.arm --freeze A:washing=on --freeze B:bin_full=on`.

The right answer is `STUCK after 4,999 messages`, in little more than 4M. Rule 9 of NOTES.md says that freezing many sensors takes little more memory than freezing one, as the ticket on freezing required. None of this pair's eight single freezes takes more than 4M.

| Options | What it did | Peak | Time |
|-|-|-|-|
| `--freeze A:washing=on` | STUCK after 4,999 messages | 4M | 0.01 s |
| `--freeze B:bin_full=on` | STUCK after 5,000 messages | 3M | 0.01 s |
| Both | UNDECIDED, with exit code 3, and the same at `--memory 1G` | 374M | 2.5 s |
| Both, with `--memory 2G` | STUCK after 4,999 messages | 898M | 5.5 s |

With 10,000 in place of 5,000, one freeze takes 7M, and both take 3.5G and 28 s.

**2. A report of a million messages with many short folds takes about 1.75 times as long as it did unfolded.** This one is minor.

A reads a sensor three times before each of 13 parts. Write out its first two lines 13 times, with the label on the first alone:

    top:    call settle
            send part
            add c0 1
            below c0 307 -> top
            set c0 0
            send last
            jump top
    settle: set c1 0
    again:  sense steady -> next
    next:   add c1 1
            below c1 3 -> again
            ret

B:

    top:    add c0 1
            below c0 251 -> plain
            receive part
            set c0 0
            jump top
    plain:  receive part -> top, last -> top

Run `check a.arm b.arm > report`, which is stuck after 1,001,991 messages.

It should take "about as long as today, or less", by TICKET.md and rule 11 of NOTES.md. The build from before folding, 79dc089, takes 0.27 s, and this one takes 0.47 s, although it prints a quarter fewer lines. Those are the best of 21 runs each, taken in turns. The medians are 0.34 s and 0.62 s.

### For the owner to decide

README.md or NOTES.md admits each of these. I tried them, and they could hurt a user.

- **A stray CR can hide an instruction, and the pair is then approved.** `top: send a # one`, a lone CR, `send b`, LF, `jump top` assembles without `send b`, and without a warning. It's approved against `top: receive a -> top`. Should the assembler refuse a lone CR?
- **`-h` gives the exit code of an approval.** `check` of the edited feeder and the packer, which get stuck, exits with 0 if `-h` follows them. A script that reads only the exit code would pass them.
- **A survey can exit with 0 though a loop has no timeout.** That happens with `top: sense l -> go`, `sense r -> go`, `jump top`, `go: send part`, `jump top`, which is stuck if both sensors freeze off. The survey's output doesn't say that it only tried single freezes. README.md's advice is to give `check` both, and bug 1 can make several freezes costly.
- **Repeats at different addresses aren't folded.** Three `send a` instructions in a row stay three lines, and a million messages from a loop of 51 such sends print a million lines. This is NOTES.md's open question. I agree with its choice, since the addresses would otherwise be false.
- **A check can take much longer than its size suggests.** One arm dwells for 1,000 ticks on each of 5,000 parts, and has a fault routine that counts good and bad readings up to 500 each. At `--memory 2G`, `machine` takes 4.5 s, and `check` takes 35 s to print six lines.

### What I tried

- About 17,000 random pairs, with calls, wrapping counters, tallies and freezes, against a checker of my own. It compared the verdict and the number of messages, unfolded each report and acted it out, folded it again by the ticket's rule, and checked the reason and both end lines. For a held arm, that took in the address, the sensors named and where the readings end. About 400 reports had over 600 lines before folding. 3,300 surveys agreed line for line.
- 22,000 runs of surveys and of checks with every sensor frozen, at limits from 1M to 250M, each just under the last peak. None passed its limit.
- A tally at each address of random programs, 230,000 times. No machine grew, though four of those runs no longer fitted in 8M, and one machine shrank from 1,167 states to 1,139.
- Stretches of 49, 50 and 51 lines, and the time of a million messages against the build from before folding.
- A program cut short at every byte, a folder, a device, pipes, and `assemble` piped through `list` into itself. An output that's a link to the source, a full disk, a byte order mark, CR LF and Latin-1. Odd forms of `--freeze` and `--memory`.
