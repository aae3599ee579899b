# Notes

## Open questions about the spec
- **Does an arm that polls a sensor leave its partner waiting for good?** The sensor might never
  change. We say no: every reading can go either way, so a loop that some reading leaves isn't a
  trap. Saying yes would reject any program that waits for a part to arrive. An approval therefore
  doesn't cover a sensor that's broken for ever.
- **Are two readings of one sensor related?** We say no, even if one directly follows the other. So
  a reported exchange may need readings that a real sensor wouldn't give. The report lists them.

## Rules that must always hold
1. A pair is approved only if no run of the two programs leaves an arm waiting for good, whatever
   the sensors read.
2. Hitting the memory limit never counts as approval.
3. A reported exchange follows real paths in both programs, and really leaves them stuck.
4. No exchange with fewer messages than the reported one leaves them stuck.
5. A check stays within its memory limit, if that is at least 1M. With less, it's undecided at once.
6. A file that isn't a well-formed program is never checked, and never crashes the checker. It's
   refused if there's the memory to load it.

## Other rules
- An arm that can crash is never approved, even if its partner isn't waiting for it.
- An arm that works on for ever without messages is fine, so long as its partner never waits for it.
- A file that might not load within the memory limit leaves the check undecided. That's judged from
  its size alone, so at 16M it applies from about 30K. Unless it's a pipe or a device, such a file
  is still refused if its header is wrong, or if it's larger than any program.
