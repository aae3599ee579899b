// Why a reduction is faithful if each single step is, and why two in a row are.
part of faithful

import ../machine { Edge, holds_along, path_extends, reaches_itself }

pub spec fn loses_no_step(original: Machine, reduced: Machine, state_of: [StateId]) -> Bool {
  every from, reduced_from in state_of {
    every to, reduced_to in state_of {
      if original.works_to(from, to) {
        reduced_from == reduced_to or reduced.works_to(reduced_from, reduced_to)
      }
    }
  }
}

pub spec fn invents_no_step(original: Machine, reduced: Machine, state_of: [StateId]) -> Bool {
  every from, reduced_from in state_of {
    can_arrive(original, reduced, state_of, from, reduced_from)
  }
    and every from in 0..state_of.size {
      every goal in 0..reduced.states.size {
        if reduced.works_to(state_of[from], goal) { can_enter(original, state_of, from, goal) }
      }
    }
}

pub spec fn can_enter(original: Machine, state_of: [StateId], from: Int, goal: Int) -> Bool {
  any to, reduced_to in state_of { original.reaches(from, to) and reduced_to == goal }
}

pub proof fn faithful_by_steps(original: Machine, reduced: Machine, state_of: [StateId]) {
  require maps_states(original, reduced, state_of), keeps_messages(original, reduced, state_of)
  require loses_no_step(original, reduced, state_of), invents_no_step(original, reduced, state_of)
  claim is_faithful(original, reduced, state_of)

  prove every from, reduced_from in state_of {
    every to, reduced_to in state_of {
      if original.reaches(from, to) { reduced.reaches(reduced_from, reduced_to) }
    }
  } by {
    path_is_kept(original, reduced, state_of, from, to)
  }

  prove every from, reduced_from in state_of {
    every goal in 0..reduced.states.size {
      if reduced.reaches(reduced_from, goal) { can_arrive(original, reduced, state_of, from, goal) }
    }
  } by {
    path_is_real(original, reduced, state_of, from, goal)
  }
}

proof fn path_is_kept(
  original: Machine,
  reduced: Machine,
  state_of: [StateId],
  from: Int,
  to: Int,
) {
  require maps_states(original, reduced, state_of), loses_no_step(original, reduced, state_of)
  require 0 <= from < state_of.size, 0 <= to < state_of.size, original.reaches(from, to)
  claim reduced.reaches(state_of[from], state_of[to])

  holds_along(
    original,
    from,
    to,
    state => state_of.get(state) is some(id) and reduced.reaches(state_of[from], id),
  )
}

proof fn path_is_real(
  original: Machine,
  reduced: Machine,
  state_of: [StateId],
  from: Int,
  goal: Int,
) {
  require maps_states(original, reduced, state_of), invents_no_step(original, reduced, state_of)
  require 0 <= from < state_of.size, reduced.reaches(state_of[from], goal)
  claim can_arrive(original, reduced, state_of, from, goal)

  reaches_itself(original, from)
  holds_along(reduced, state_of[from], goal, state => can_enter(original, state_of, from, state))
}

pub proof fn faithful_twice(
  original: Machine,
  middle: Machine,
  last: Machine,
  first: [StateId],
  second: [StateId],
  both: [StateId],
) {
  require is_faithful(original, middle, first), is_faithful(middle, last, second)
  require both.size == first.size, every id, state in first { both[id] == second[state] }
  claim is_faithful(original, last, both)

  prove every from, reduced_from in both {
    every goal in 0..last.states.size {
      if last.reaches(reduced_from, goal) { can_arrive(original, last, both, from, goal) }
    }
  } by {
    arrives_twice(original, middle, last, first, second, both, from, goal)
  }
}

proof fn arrives_twice(
  original: Machine,
  middle: Machine,
  last: Machine,
  first: [StateId],
  second: [StateId],
  both: [StateId],
  from: Int,
  goal: Int,
) {
  require invents_no_path(original, middle, first), invents_no_path(middle, last, second)
  require both.size == first.size, every id, state in first { second.get(state) == both[id] }
  require 0 <= from < both.size, 0 <= goal < last.states.size, last.reaches(both[from], goal)
  claim can_arrive(original, last, both, from, goal)
}

// The original state that `can_arrive` says there is.
pub spec fn arrival(
  original: Machine,
  reduced: Machine,
  state_of: [StateId],
  from: Int,
  goal: Int,
) -> Int {
  opaque

  claim if can_arrive(original, reduced, state_of, from, goal) {
    original.reaches(from, result) and is_at(original, reduced, state_of, result, goal)
  }

  for to in 0..original.states.size {
    if original.reaches(from, to) and is_at(original, reduced, state_of, to, goal) { return to }
  }

  from
}

// Every state, whatever it's doing, stays as it was, apart from the order of a choice's ways.
pub spec fn is_mirror(original: Machine, merged: Machine, state_of: [StateId]) -> Bool {
  state_of.size == original.states.size and every id, state in original.states {
    state_of[id] < merged.states.size
      and state.is_like(merged.states[state_of[id]])
      and (correspond(original.outgoing(id), merged.outgoing(state_of[id]), state_of)
        or (state.activity is :working
          and have_same_ways(original.outgoing(id), merged.outgoing(state_of[id]), state_of)))
  }
}

pub spec fn have_same_ways(original: [Edge], merged: [Edge], state_of: [StateId]) -> Bool {
  (every edge in original {
    any way in merged { state_of.get(edge.target) == way.target }
  })
    and every way in merged {
      any edge in original { state_of.get(edge.target) == way.target }
    }
}

pub proof fn mirror_is_faithful(original: Machine, merged: Machine, state_of: [StateId]) {
  require original.is_closed(), merged.is_closed(), is_mirror(original, merged, state_of)
  require state_of.get(original.start) == merged.start
  claim is_faithful(original, merged, state_of)

  prove every from in 0..state_of.size {
    every edge in original.outgoing(from) {
      if original.is_doing(from, :working) {
        can_enter(original, state_of, from, state_of[edge.target])
      }
    }
  } by {
    path_extends(original, from, from, edge.target)
  }

  faithful_by_steps(original, merged, state_of)
}
