// Tries every single freeze. Each gets a check of its own, and nothing is kept from one to the
// next, so a survey agrees with `check` and needs no more memory than its largest one.
import ./checker { Verdict }
import ./freeze { Freeze, Letter, sensors_of }
import ./memory { Budget }
import ./program { Program }

// How many freezes had each verdict.
pub data Totals { approved: Size = 0, stuck: Size = 0, undecided: Size = 0 }

pub fn try_freezes<E>(
  a: Frozen<Program>,
  b: Frozen<Program>,
  budget: Budget,
  visit: fn(Freeze, Verdict) fails E,
) -> Totals {
  var totals = Totals {}
  for arm in Letter.all {
    sensing = if arm is :a { a } else { b }
    for sensor in sensors_of(sensing) {
      for is_on in [true, false] {
        freeze = Freeze { arm, sensor: sensing.names[sensor], is_on }
        verdict = checker.check(a, b, budget, [freeze])
        visit(freeze, verdict)
        totals.count(verdict)
      }
    }
  }

  totals
}

fn Totals.count(edit self, verdict: Verdict) {
  match verdict {
    :approved(_) => @approved += 1
    :stuck(_) => @stuck += 1
    :undecided(_) => @undecided += 1
  }
}
