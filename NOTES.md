# Notes

## Rules that must always hold
1. A pair is approved only if no run of the two programs, with every counter at its real value,
   leaves an arm waiting for good, which means that no later readings of the sensors could release
   it. With `--freeze`, and for a survey's line, that holds whenever any or all of those sensors
   freeze, however many are given.
2. Hitting the memory limit never counts as approval.
3. A reported exchange, folded or not, follows real paths in both programs, and really leaves them
   stuck. An arm that it calls held really can't leave its loop while the sensors that it names stay
   frozen.
4. No exchange with fewer messages than the reported one leaves them stuck, with or without
   freezing. One that needs no freezing wins a tie, and its report is then just what it is without
   `--freeze`.
5. A check stays within its memory limit, if that is at least 1M. With less, it's undecided at once.
   So does a whole survey, however many sensors it tries.
6. Freezes that are each decided alone at some limit are decided together at twice that limit, in
   either arm and in any order, unless the pair has a loop that only holds an arm once several of
   them have frozen. One freeze may need far more memory than none.
7. Rules 5 and 6 leave out the 1K that each `--freeze` takes whatever the limit. If the limit is too
   small for that, the check is undecided at once.
8. A file that isn't a well-formed program is never checked, and never crashes the checker. It's
   refused if there's the memory to load it.
9. Adding a tally that nothing tests never changes a verdict or a machine's size, and never
   multiplies the memory that a check needs. Its values cost nothing, and its instruction costs what
   a `move` there would.
10. A survey's line agrees with `check`, given that freeze and the same limit. So it's undecided
    just when `check` would be.
11. A report of a million messages takes about as long as it would unfolded, or less. With many
    short folds, it may take up to twice as long.
12. A source is refused if it has a line break that could hide an instruction.

## Other rules
- An arm that works on for ever without messages is fine, so long as its partner never waits for it.
- A counter is idle wherever no way onward reaches a `below` on it before a `set` of it. That counts
  both ways of every `sense` and `below`, and every case of a `receive`, whether or not they can
  happen. But a `ret` only goes back to its own call, and a call that would overflow the stack is no
  way onward.
- A machine isn't always the smallest possible.
- An endless loop is reported at its lowest reading, or else at its lowest address. That leaves out
  any `add` or `sub` that runs straight on to the top of another loop.
- From the top down, a report folds the shortest stretch that comes at least three times running,
  and nothing inside it. The lines of a last, partial copy are treated like any others. Copies can
  differ in their messages' numbers, but not in their addresses.
- Later messages keep their numbers after a fold. The first line and the two end lines are never
  folded, and folding has no bearing on the verdict or the exit code. A single line is folded as
  `... the last line, 4,999 more times`.
- If a report can't be written, the exit code is 2, or 141 if its pipe was closed.
- A source's lines end at LF or CR LF. A lone CR, a vertical tab, a form feed, U+0085, U+2028 or
  U+2029 is refused even in a comment, and ahead of any other mistake, even on an earlier line.
- A file that might not load within the memory limit leaves the check undecided. That's judged from
  its size alone, so at 16M it applies from about 30K. Unless it's a pipe or a device, such a file
  is still refused if its header is wrong, or if it's larger than any program.
- A loop is what a held arm goes round for good, counting its calls and the counters that aren't
  idle. So if a counter has yet to settle, the arm isn't in the loop yet, and a report lists the
  readings until it has.
- For a held arm, a report names the given sensors that the loop reads, and the lowest address at
  which it reads one.
- Until the held arm is in its loop, a report may list either reading of a sensor that's to freeze,
  since it hasn't frozen yet. In the loop, it lists the frozen one.
- If either arm could be held after as few messages, the report may be about either.
- When freezes are checked one at a time, the limit can decide which of two equally short exchanges
  is reported. If that fails too, the report names the stage at which they didn't fit together.
- A `--freeze` is an error if it isn't of the form `A:belt_empty=on`, if its arm has no `sense` of
  that sensor, or if that arm's sensor is given twice.
- A `--freeze` is matched with its program once that's loaded. If the program doesn't fit in the
  limit, the check is undecided, even if it has no such sensor.
