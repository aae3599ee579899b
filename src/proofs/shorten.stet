// Why a machine that only keeps the ends of its stretches is faithful.
part of shorten

import ../faithful { can_arrive, can_enter, faithful_by_steps, is_at }
import ../machine { correspond, path_extends }

spec fn goes_straight(original: Machine, from: Int, to: Int) -> Bool {
  original.is_doing(from, :working)
    and original.outgoing(from).size == 1
    and original.outgoing(from)[0].target == to
}

spec fn next_of(original: Machine, state: Int) -> StateId {
  original.outgoing(state).first()?.target else 0
}

// Each state reaches its end. Unless it's there already, it goes straight on toward the same one.
spec fn are_ends(original: Machine, ends: [StateId]) -> Bool {
  ends.size == original.states.size and every state, end in ends {
    next = next_of(original, state)
    ends.get(end) == end
      and original.reaches(state, end)
      and (end == state or (goes_straight(original, state, next) and ends.get(next) == end))
  }
}

// So a later stretch can't disturb the earlier ones.
spec fn stays_among_seen(original: Machine, ends: [StateId], is_seen: [Bool]) -> Bool {
  is_seen.size == ends.size and every state, end in ends {
    if end != state {
      is_seen[state] and is_seen.get(end) == true and is_seen.get(next_of(original, state)) == true
    }
  }
}

spec fn is_walk(
  original: Machine,
  was_seen: [Bool],
  is_seen: [Bool],
  stretch: [StateId],
  last: StateId,
) -> Bool {
  is_seen.size == was_seen.size
    and (every state, is_set in was_seen {
      if is_set { is_seen[state] }
    })
    and every i, state in stretch {
      was_seen.get(state) == false
        and is_seen[state]
        and original.reaches(state, last)
        and (every j in i..stretch.size { original.reaches(state, stretch[j]) })
        and goes_straight(original, state, stretch.get(i + 1) else last)
    }
}

spec fn is_assigned(before: [StateId], after: [StateId], stretch: [StateId], end: StateId) -> Bool {
  after.size == before.size and every state, now in after {
    now == if stretch.any(member => member == state) { end } else { before[state] }
  }
}

proof fn joins_stretch(
  original: Machine,
  before: [StateId],
  after: [StateId],
  was_seen: [Bool],
  is_seen: [Bool],
  stretch: [StateId],
  last: StateId,
  end: StateId,
) {
  require are_ends(original, before), stays_among_seen(original, before, was_seen)
  require is_walk(original, was_seen, is_seen, stretch, last), is_seen.get(last) == true
  require end == before[last]
    or (stretch.has(last) and stretch.has(end) and original.reaches(last, end))
  require is_assigned(before, after, stretch, end)
  claim are_ends(original, after) and stays_among_seen(original, after, is_seen)
}

spec fn is_copy(original: Machine, state: Int, shortened: Machine, id: StateId) -> Bool {
  0 <= state < original.states.size
    and id < shortened.states.size
    and original.states[state].is_like(shortened.states[id])
    and shortened.outgoing(id) == original.outgoing(state)
}

proof fn faithful_if_ends_are_kept(
  original: Machine,
  ends: [StateId],
  reduced: Machine,
  state_of: [StateId],
) {
  require are_ends(original, ends), faithful.maps_states(original, reduced, state_of)
  require every state, end in ends {
    state_of[state] == state_of[end]
      and original.states[end].is_like(reduced.states[state_of[end]])
      and correspond(original.outgoing(end), reduced.outgoing(state_of[end]), state_of)
  }

  claim is_faithful(original, reduced, state_of)

  prove every from in 0..state_of.size {
    every i, edge in reduced.outgoing(state_of[from]) {
      if reduced.is_doing(state_of[from], :working) {
        can_enter(original, state_of, from, edge.target)
      }
    }
  } by {
    path_extends(original, from, ends[from], original.outgoing(ends[from])[i].target)
  }

  faithful_by_steps(original, reduced, state_of)
}
