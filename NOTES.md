# Notes

## Open questions about the spec
- **Does an arm that polls a sensor leave its partner waiting for good?** The sensor might never
  change. We say no: every reading can go either way, so a loop that some reading leaves isn't a
  trap. Saying yes would reject any program that waits for a part to arrive. An approval therefore
  doesn't cover a sensor that's broken for ever.
- **Are two readings of one sensor related?** We say no, even if one directly follows the other. So
  a reported exchange may need readings that a real sensor wouldn't give. The report lists them.
- **How small does a machine have to be?** We follow every counter exactly, and only then remove
  those that decide nothing. So two tallies that run freely leave a check undecided at any limit,
  even if nothing tests them. A counter that decides whether a sensor is read may also stay in the
  machine. Dropping counters beforehand would decide more pairs, but needs a proof of its own.
- **Should a report's time or length have a limit?** Only memory has one. A report lists every
  reading, which can take billions of lines. Tracing can also take minutes, if each of many messages
  passes a large branch that has a choice ahead of it, or that leads to the same message. Leaving
  the readings out would avoid both, but wouldn't show how to get the arms stuck.

## Rules that must always hold
1. A pair is approved only if no run of the two programs leaves an arm waiting for good, which
   means that no later readings of the sensors could release it.
2. Hitting the memory limit never counts as approval.
3. A reported exchange follows real paths in both programs, and really leaves them stuck.
4. No exchange with fewer messages than the reported one leaves them stuck.
5. A check stays within its memory limit, if that is at least 1M. With less, it's undecided at once.
6. A file that isn't a well-formed program is never checked, and never crashes the checker. It's
   refused if there's the memory to load it.

## Other rules
- An arm that can crash is never approved, even if its partner isn't waiting for it.
- An arm that works on for ever without messages is fine, so long as its partner never waits for it.
- `--help` exits with 0 wherever it is on the command line, and checks nothing.
- If a report can't be written, the exit code is 2, or 141 if its pipe was closed.
- A line of assembly ends at LF or CR LF. A CR by itself doesn't end a line, or its comment.
- A file that might not load within the memory limit leaves the check undecided. That's judged from
  its size alone, so at 16M it applies from about 30K. Unless it's a pipe or a device, such a file
  is still refused if its header is wrong, or if it's larger than any program.
