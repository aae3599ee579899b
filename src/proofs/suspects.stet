// Why the suspects leave out no hold.
part of suspects

import ../arm { held_reaches_loop, keeps_message }
import ../meaning { passes, works_to }
import ../program { NameId }

// The state isn't in a loop, or one of the suspects holds the arm there alone.
spec fn is_explained(arm: Arm, suspects: [Freeze], state: Int) -> Bool {
  not arm.holds.has_in_loop(state) or any suspect in suspects { arm.is_held_by([suspect], state) }
}

proof fn explains_every_hold(arm: Arm, suspects: [Freeze]) {
  require not arm.holds.freezes.is_empty()
  require every state in 0..arm.statuses.size { is_explained(arm, suspects, state) }
  claim explain_holds(arm.program, arm.holds.freezes, suspects)

  prove every cell: Cell {
    every run: Run {
      every letter: Letter {
        if cell.is_run(run) and program_in(cell, letter) == arm.program.value {
          is_explained_at(arm.program, arm.holds.freezes, suspects, status_in(run.last, letter))
        }
      }
    }
  } by {
    explains_run(arm, suspects, cell, run, letter, 0, arm.unfolded.start)
  }
}

proof fn explains_run(
  arm: Arm,
  suspects: [Freeze],
  cell: Cell,
  run: Run,
  letter: Letter,
  done: Int,
  state: Int,
) {
  require not arm.holds.freezes.is_empty()
  require every id in 0..arm.statuses.size { is_explained(arm, suspects, id) }
  require cell.is_run(run), program_in(cell, letter) == arm.program.value
  require 0 <= done <= run.earlier.size, arm.has(state, status_in(run.at(done), letter))
  decreases run.earlier.size - done
  claim is_explained_at(arm.program, arm.holds.freezes, suspects, status_in(run.last, letter))

  (now, next) = (status_in(run.at(done), letter), status_in(run.at(done + 1), letter))
  if done == run.earlier.size {
    if is_held(arm.program, arm.holds.freezes, now) { held_reaches_loop(arm, state, now) }
  } else if next == now {
    explains_run(arm, suspects, cell, run, letter, done + 1, state)
  } else if works_to(arm.program, now, next) {
    explains_run(arm, suspects, cell, run, letter, done + 1, arm.after_work(state, now, next))
  } else {
    prove every message: NameId {
      if passes(arm.program, now, message, next) {
        is_explained_at(arm.program, arm.holds.freezes, suspects, status_in(run.last, letter))
      }
    } by {
      keeps_message(arm, state, now, message, next)
      explains_run(
        arm,
        suspects,
        cell,
        run,
        letter,
        done + 1,
        arm.unfolded.target_of(state, message),
      )
    }
  }
}
