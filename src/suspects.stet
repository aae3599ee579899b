// Finds which of an arm's freezes need a check of their own, when there isn't the memory to check
// them all together.
part proofs/suspects

import ./arm { Arm, trap_holds }
import ./freeze { Freeze, Letter }
import ./holds { find_held }
import ./meaning { Cell, Position, Run, Status, are_among, can_work_to, is_held }
import ./memory { Budget }
import ./program { Program }

// Returns a freeze for each of the arm's loops, which holds it there alone. Returns none if some
// loop takes several.
pub fn find_suspects(
  take program: Frozen<Program>,
  freezes: [Freeze],
  budget: Budget,
) -> List<Freeze>? {
  claim if succeeds and result is some(suspects) {
    are_among(suspects, freezes) and explain_holds(old program, freezes, suspects)
  }

  if freezes.is_empty() { return [] }

  arm = Arm.new(program, budget, freezes)
  state_count = arm.unfolded.states.size
  remaining = budget.less(arm.bytes() + state_count)

  // If some freezes don't hold the arm together, none of them does alone. So halving the list
  // passes over any number of harmless ones in a few steps.
  var is_unexplained = List.filled_by(state_count, state => arm.holds.is_in_loop(u32(state)))
  var suspects = List<Freeze>(), pending: List<(Size, Size)> = [(0, freezes.size)]
  while is_unexplained.has(true) {
    invariant every range in pending { range.0 < range.1 }
    invariant is_unexplained.size == state_count and are_among(suspects, freezes)
    invariant every state in 0..state_count {
      is_unexplained[state] or is_explained(arm, suspects, state)
    }

    (start, end) = try pending.pop()
    is_held = find_held(arm.program, arm.unfolded, freezes[start..end], remaining)
    if not any state, is_set in is_held { is_set and is_unexplained[state] } { continue }
    if end - start > 1 {
      middle = (start + end) / 2
      pending.extend([(middle, end), (start, middle)])
      continue
    }

    prove freezes[start..end] == [freezes[start]]
    prove every state in 0..state_count {
      if is_held[state] { arm.is_held_by([freezes[start]], state) }
    } by {
      trap_holds(arm, [freezes[start]], is_held, state)
    }

    suspects.push(freezes[start])
    is_unexplained =
      List.filled_by(state_count, state => is_unexplained[state] and not is_held[state])
  }

  proof explains_every_hold(arm, suspects)
  suspects
}

// The rest of this file defines the words that the claims use.

// The suspects explain any hold at the end of a run that the program takes part in, as either arm.
pub spec fn explain_holds(program: Program, freezes: [Freeze], suspects: [Freeze]) -> Bool {
  freezes.is_empty() or every cell: Cell {
    every run: Run {
      every letter: Letter {
        if cell.is_run(run) and program_in(cell, letter) == program {
          is_explained_at(program, freezes, suspects, status_in(run.last, letter))
        }
      }
    }
  }
}

// If the freezes hold the arm here, it can work its way to where one suspect holds it alone.
pub spec fn is_explained_at(
  program: Program,
  freezes: [Freeze],
  suspects: [Freeze],
  now: Status,
) -> Bool {
  if is_held(program, freezes, now) {
    any suspect in suspects {
      any later: Status {
        can_work_to(program, now, later) and is_held(program, [suspect], later)
      }
    }
  }
}

pub spec fn program_in(cell: Cell, letter: Letter) -> Program {
  if letter is :a { cell.a } else { cell.b }
}

pub spec fn status_in(now: Position, letter: Letter) -> Status {
  if letter is :a { now.a } else { now.b }
}
