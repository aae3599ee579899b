// Why the worst of the suspects gets the arms stuck as soon as all of the freezes do.
part of checker

import ../suspects { explain_holds, is_explained_at }

// No run gets stuck after fewer messages, or at all if there's no such number.
spec fn takes_at_least(cell: Cell, freezes: [Freeze], fewest: Int?) -> Bool {
  every chosen: FrozenRun {
    if cell.is_stuck_run_with(freezes, chosen) {
      fewest is some(messages) and messages <= cell.message_count(chosen.run.earlier)
    }
  }
}

proof fn worst_is_as_bad(
  cell: Cell,
  freezes: [Freeze],
  in_a: [Freeze],
  in_b: [Freeze],
  worst: Freeze,
  fewest: Int?,
) {
  require are_among(in_a, own(freezes, :a)), explain_holds(cell.a, own(freezes, :a), in_a)
  require are_among(in_b, own(freezes, :b)), explain_holds(cell.b, own(freezes, :b), in_b)
  require if fewest is some(messages) { is_stuck_by(cell, [worst], messages) }
  require every suspect in in_a + in_b { takes_at_least(cell, [suspect], fewest) }
  claim is_as_bad(cell, [worst], freezes)

  prove every chosen: FrozenRun {
    if cell.is_stuck_run_with(freezes, chosen) {
      is_stuck_by(cell, [worst], cell.message_count(chosen.run.earlier))
    }
  } by {
    (end, messages) = (chosen.run.last, cell.message_count(chosen.run.earlier))
    letter: Letter = if waits_on(cell, :b, own(chosen.frozen, :b), end) { :b } else { :a }
    (all, frozen) = (own(freezes, letter), own(chosen.frozen, letter))
    if waits_on(cell, letter, frozen, end) {
      is_held_or_stuck(cell, letter, all, frozen, end, messages)
      if not gets_stuck(cell, messages) {
        one_is_enough(cell, all, if letter is :a { in_a } else { in_b }, letter, chosen.run)
      }
    } else {
      prove cell.is_stuck_run(chosen.run)
    }
  }
}

// An arm is held while its partner waits. It can go on to where one suspect holds it.
proof fn one_is_enough(cell: Cell, all: [Freeze], suspects: [Freeze], held: Letter, run: Run) {
  spec (program, now) = (program_in(cell, held), status_in(run.last, held))
  spec messages = cell.message_count(run.earlier)

  require cell.is_run(run), not all.is_empty(), is_held(program, all, now)
  require partner_waits(cell, held, run.last)
  require explain_holds(program, all, suspects), every suspect in suspects { suspect.arm == held }

  claim any suspect in suspects { gets_stuck_with(cell, [suspect], messages) }

  prove every suspect in suspects {
    every later: Status {
      if can_work_to(program, now, later) and is_held(program, [suspect], later) {
        gets_stuck_with(cell, [suspect], messages)
      }
    }
  } by {
    end = with_status(run.last, held, later)
    both_work(cell, run.last, end, messages)

    // The suspect freezes there, and the partner waits for good.
    never_passes(program, [suspect], own([suspect], held), later)
    freezes_at_end(cell, [suspect], end, messages)
  }
}

// The machines get stuck or held as soon as the programs can with all of the freezes.
proof fn watches_enough(a: Arm, b: Arm, pairing: Pairing, watched: [Freeze], freezes: [Freeze]) {
  spec cell = Cell { a: a.program, b: b.program }

  require pairing.joins(a, b), pairing.watches(a, b), is_as_bad(cell, watched, freezes)
  require a.holds.freezes == own(watched, :a), b.holds.freezes == own(watched, :b)

  claim every chosen: FrozenRun {
    if cell.is_stuck_run_with(freezes, chosen) {
      any run: PairRun {
        (pairing.is_stuck_run(run.pairs) or pairing.is_held_run(run.pairs))
          and pairing.message_count(run.pairs) <= cell.message_count(chosen.run.earlier)
      }
    }
  } by {
    misses_no_stuck_run(a, b, pairing)
    misses_no_frozen_run(a, b, pairing, watched)
  }
}
