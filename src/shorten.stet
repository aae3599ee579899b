// Skips the straight stretches of a machine, where an arm has only one way to go on by itself.
//
// Unlike `collapse`, this keeps every reading of a sensor, even if both of its ways lead to the
// same state. That may be so for just one value of a counter, which would then stand out.
part proofs/shorten

import ./faithful { is_faithful }
import ./machine { Machine, Reduction, StateId }
import ./memory { Budget }
import ./program { Instruction }

// What the lists below take, apart from the new machine.
const state_bytes = 17

pub fn shorten(original: Machine, code: [Instruction], budget: Budget) -> Reduction {
  proved require original.is_closed()
  claim if succeeds { is_faithful(original, result.machine, result.state_of) }

  remaining = budget.less(original.states.size * state_bytes)
  ends = stretch_ends(original, find_lead_ins(code))

  var shortened = Machine.new(), copy_of = List.filled(ends.size, StateId(0))
  for state, end in ends {
    invariant every done in 0..state {
      if ends[done] == done { is_copy(original, done, shortened, copy_of[done]) }
    }

    if end == state { copy_of[state] = shortened.add_copy(original, state) }
    remaining.check(shortened.bytes())
  }

  reduction = shortened.into_reduction(original, ends.map(end => copy_of[end]))
  proof faithful_if_ends_are_kept(original, ends, reduction.machine, reduction.state_of)
  reduction
}

// Whether each instruction is an `add` or a `sub` that runs straight on to the top of a loop.
fn find_lead_ins(code: [Instruction]) -> List<Bool> {
  var is_top = List.filled(code.size, false), is_lead_in = List.filled(code.size, false)
  for address, instruction in reverse code {
    match instruction {
      :jump(target) | :call(target) | :below(_, _, target) if target <= address =>
        is_top[target] = true
      :add(_, _) | :sub(_, _) =>
        is_lead_in[address] = is_top[address + 1] or is_lead_in[address + 1]
      else => {}
    }
  }

  is_lead_in
}

// Where each state's stretch ends. One that goes round for ever ends at its loop's lowest address,
// so that it looks the same wherever it's entered. A lead-in doesn't count, or a tally there would
// set the loops that run it apart from those that don't.
fn stretch_ends(original: Machine, is_lead_in: [Bool]) -> List<StateId> {
  proved require original.is_closed()
  claim are_ends(original, result)

  var ends = List.filled_by(original.states.size, state => u32(state))
  var is_seen = List.filled(ends.size, false), stretch = List<StateId>()
  for first in 0..original.states.size {
    // The ends are right at every stage, since a state that hasn't been seen is its own end.
    invariant are_ends(original, ends) and stays_among_seen(original, ends, is_seen)

    spec ends_before = ends
    spec seen_before = is_seen
    last = walk(original, u32(first), edit is_seen, edit stretch)
    cycle = stretch[(stretch.find(last) else stretch.size)..]
    top = cycle.min_by(state => {
      address = original.states[state].address
      (is_lead_in[address], address)
    })

    end = top else ends[last]
    for position, state in stretch {
      invariant is_assigned(ends_before, ends, stretch[..position], end)

      ends[state] = end
    }

    proof joins_stretch(original, ends_before, ends, seen_before, is_seen, stretch, last, end)
  }

  ends
}

// Goes straight on through states that haven't been seen, and lists them. Returns where it stops.
fn walk(
  original: Machine,
  first: StateId,
  edit is_seen: [Bool],
  edit stretch: List<StateId>,
) -> StateId {
  claim is_walk(original, old is_seen, is_seen, stretch, result) and is_seen.get(result) == true

  stretch.clear()
  var state = first
  loop {
    if replace(edit is_seen[state], true) { return state }
    next = only_way(original, state) else return state
    proof path_extends(original, state, state, next)
    stretch.push(state)
    state = next
  }
}

fn only_way(original: Machine, state: StateId) -> StateId? {
  claim if result is some(next) { goes_straight(original, state, next) }

  if original.states[state].activity is not :working { return none }
  if original.edges_from(state) is [edge] { edge.target } else { none }
}
