// Checks freezes one at a time, when there isn't the memory to check them together.
part of checker

import ./suspects { find_suspects }

// The freeze that can stand in for all of them, or why there isn't one.
type Worst =
  // It gets the arms stuck as soon as all of them together do, if they ever do.
  | found(Freeze)
  // Some loop only holds an arm once several sensors have frozen, so any one freeze would miss it.
  | loop_takes_several
  // No freeze can hold an arm. So they kept no states apart, and searching for fewer wouldn't help.
  | nothing_holds

// Each freeze can keep a counter's values apart, and one search for all of them meets every
// combination of those. A search for each takes longer, but no more memory than the largest.
// Returns none if that gives no verdict either.
fn decide_singly(
  a: Frozen<Program>,
  b: Frozen<Program>,
  freezes: [Freeze],
  budget: Budget,
) -> Verdict? {
  claim if result is some(verdict) { verdict.is_right_for(Cell { a, b }, freezes) }

  if freezes.size == 1 { return none }
  worst = find_worst(a, b, freezes, budget) catch _ { return none }
  match worst {
    :found(single) => decide(a, b, freezes, budget, stand_in: single) catch _ { return none }
    :loop_takes_several | :nothing_holds => none
  }
}

// Checks each freeze that can hold an arm alone, and fails if one of those checks doesn't fit.
fn find_worst(a: Frozen<Program>, b: Frozen<Program>, freezes: [Freeze], budget: Budget) -> Worst {
  spec cell = Cell { a, b }

  claim if succeeds and result is :found(worst) { is_as_bad(cell, [worst], freezes) }

  remaining = budget.less(freeze.bytes_of(freezes))
  in_a =
    find_suspects(a, of_arm(freezes, :a), remaining.less(b.bytes())) else return :loop_takes_several
  in_b =
    find_suspects(b, of_arm(freezes, :b), remaining.less(a.bytes())) else return :loop_takes_several

  spec (of_a, of_b) = (in_a, in_b)
  suspects = in_a + in_b
  var worst = suspects.first() else return :nothing_holds
  var fewest: Int? = none
  for position, suspect in suspects {
    invariant if fewest is some(messages) { is_stuck_by(cell, [worst], messages) }
    invariant every done in suspects[..position] { takes_at_least(cell, [done], fewest) }

    :stuck(exchange) = decide(a, b, [suspect], remaining) else continue
    if fewest is some(messages) and messages <= exchange.message_count() { continue }
    (worst, fewest) = (suspect, exchange.message_count())
  }

  proof worst_is_as_bad(cell, freezes, of_a, of_b, worst, fewest)
  :found(worst)
}

// The rest of this file defines the words that the claims use.

// Whenever a run gets stuck with the freezes, one does with just the watched ones, and as soon.
spec fn is_as_bad(cell: Cell, watched: [Freeze], freezes: [Freeze]) -> Bool {
  every chosen: FrozenRun {
    if cell.is_stuck_run_with(freezes, chosen) {
      is_stuck_by(cell, watched, cell.message_count(chosen.run.earlier))
    }
  }
}

spec fn is_stuck_by(cell: Cell, freezes: [Freeze], messages: Int) -> Bool {
  (any run: Run {
    cell.is_stuck_run(run) and cell.message_count(run.earlier) <= messages
  })
    or any chosen: FrozenRun {
      cell.is_stuck_run_with(freezes, chosen) and cell.message_count(chosen.run.earlier) <= messages
    }
}
