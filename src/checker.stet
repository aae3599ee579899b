// The whole check of two programs, within one memory budget.
part singly, tracing, verdict, verdict_meaning
part proofs/checker, proofs/exchange, proofs/frozen_runs, proofs/singly

import ./arm { Arm }
import ./freeze { Freeze, of_arm }
import ./meaning { Cell }
import ./memory { Budget, OverLimit }
import ./pairing { Pairing }
import ./program { Program }
import ./search

pub fn check(
  take a: Frozen<Program>,
  take b: Frozen<Program>,
  budget: Budget,
  freezes: [Freeze] = [],
) -> Verdict {
  claim result.is_right_for(Cell { a: old a, b: old b }, freezes)

  if freezes.is_empty() { return check_unfrozen(a, b, budget) }

  verdict = decide(a, b, freezes, budget) catch stage {
    decide_singly(a, b, freezes, budget) else :undecided(stage)
  }

  // Freezes keep more states apart, which could change the choice among exchanges that need none.
  if verdict.is_stuck_without_freezing() {
    _ = take verdict  // The second search needs the memory that its arms take.
    return check_unfrozen(a, b, budget)
  }

  verdict
}

fn check_unfrozen(take a: Frozen<Program>, take b: Frozen<Program>, budget: Budget) -> Verdict {
  decide(a, b, [], budget) catch stage { :undecided(stage) }
}

// Reaches a verdict on all of the freezes by one search, or fails with the stage that didn't fit.
// Given a `stand_in` that's as bad as all of them, it only searches for the holds that one makes.
fn decide(
  take program_a: Frozen<Program>,
  take program_b: Frozen<Program>,
  freezes: [Freeze],
  budget: Budget,
  stand_in: Freeze? = none,
) -> Verdict fails Stage {
  proved require if stand_in is some(single) {
    is_as_bad(Cell { a: program_a, b: program_b }, [single], freezes)
  }

  claim if succeeds {
    result.is_right_for(Cell { a: old program_a, b: old program_b }, freezes)
  }

  watched = if stand_in is some(single) { [single][..] } else { freezes }
  for_arms = budget.less(freeze.bytes_of(freezes)) catch OverLimit(_) { fail Stage.reducing_a }
  b_bytes = program_b.bytes()
  a = Arm.new(program_a, for_arms.less(b_bytes), of_arm(watched, :a)) catch OverLimit(_) {
    fail Stage.reducing_a
  }

  b = Arm.new(program_b, for_arms.less(a.bytes()), of_arm(watched, :b)) catch OverLimit(_) {
    fail Stage.reducing_b
  }

  pairing = Pairing.new(a, b)
  remaining = for_arms.less(a.bytes() + b.bytes() + pairing.bytes()) catch OverLimit(_) {
    fail Stage.reducing_b
  }

  proof misses_no_stuck_run(a, b, pairing)
  proof watches_enough(a, b, pairing, watched, freezes)
  outcome = search.explore(pairing, remaining) catch e {
    match e {
      OverLimit(_) => fail Stage.exploring
      search.PathOverLimit(_) => fail Stage.tracing
    }
  }

  routes = match take outcome {
    :clear(combinations) => {
      (a_states, b_states) = (a.machine.states.size, b.machine.states.size)
      return :approved(Approval { a_states, b_states, combinations, freezes })
    }
    :stuck(path, trouble) => stuck_routes(a, b, pairing, path, trouble, remaining)
    :held(path) => held_routes(a, b, pairing, path, freezes, remaining)
  } catch OverLimit(_) {
    fail Stage.tracing
  }

  spec joined = pairing
  exchange = routes.into_exchange(a, b)
  proof exchange_is_real(exchange, joined, freezes)
  :stuck(exchange)
}
