// Tries every single freeze. Each gets a check of its own, and nothing is kept from one to the
// next, so a survey agrees with `check` and needs no more memory than its largest one.
import ./checker { Verdict }
import ./freeze { Freeze, Letter, sensors_of }
import ./meaning { Cell }
import ./memory { Budget }
import ./program { NameId, Program }

// How many freezes had each verdict.
pub data Totals { approved: Size = 0, stuck: Size = 0, undecided: Size = 0 }

pub fn try_freezes<E>(
  a: Frozen<Program>,
  b: Frozen<Program>,
  budget: Budget,
  visit: fn(Freeze, Verdict) fails E,
) -> Totals {
  claim if succeeds and result.are_all_approved() { survives_each_freeze(Cell { a, b }) }

  var totals = Totals {}
  try_arm(a, b, :a, budget, edit totals, visit)
  try_arm(a, b, :b, budget, edit totals, visit)
  totals
}

fn try_arm<E>(
  a: Frozen<Program>,
  b: Frozen<Program>,
  arm: Letter,
  budget: Budget,
  edit totals: Totals,
  visit: fn(Freeze, Verdict) fails E,
) {
  spec cell = Cell { a, b }

  claim if succeeds and totals.are_all_approved() {
    (old totals).are_all_approved() and survives_each_of(cell, arm)
  }

  sensing = if arm is :a { a } else { b }
  sensors = sensors_of(sensing)
  for position, id in sensors {
    invariant if totals.are_all_approved() {
      (old totals).are_all_approved()
        and every done in sensors[..position] { survives(cell, arm, done) }
    }

    for is_on in [true, false] {
      freeze = Freeze { arm, sensor: sensing.names[id], is_on }
      verdict = checker.check(a, b, budget, [freeze])
      visit(freeze, verdict)
      totals.count(verdict)
    }
  }
}

fn Totals.count(edit self, verdict: Verdict) {
  match verdict {
    :approved(_) => @approved += 1
    :stuck(_) => @stuck += 1
    :undecided(_) => @undecided += 1
  }
}

// The rest of this file defines the words that the claims use.

pub spec fn Totals.are_all_approved(self) -> Bool { @stuck == 0 and @undecided == 0 }

// No run gets stuck if any one sensor of either arm freezes, at either value.
pub spec fn survives_each_freeze(cell: Cell) -> Bool {
  survives_each_of(cell, :a) and survives_each_of(cell, :b)
}

spec fn survives_each_of(cell: Cell, arm: Letter) -> Bool {
  every instruction in (if arm is :a { cell.a.code } else { cell.b.code }) {
    if instruction is :sense(sensor, _) { survives(cell, arm, sensor) }
  }
}

spec fn survives(cell: Cell, arm: Letter, id: NameId) -> Bool {
  sensor = (if arm is :a { cell.a.names } else { cell.b.names }).get(id) else return false
  cell.is_safe_with([Freeze { arm, sensor, is_on: true }])
    and cell.is_safe_with([Freeze { arm, sensor, is_on: false }])
}
