// What it means for a reduced machine to behave as its original does. Each stage of the reduction
// claims this, and it holds of two stages together.
part proofs/faithful

import ./machine { Machine, StateId, correspond }

// `state_of` has the reduced state that stands for each original one.
pub spec fn is_faithful(original: Machine, reduced: Machine, state_of: [StateId]) -> Bool {
  maps_states(original, reduced, state_of)
    and keeps_messages(original, reduced, state_of)
    and loses_no_path(original, reduced, state_of)
    and invents_no_path(original, reduced, state_of)
}

pub spec fn maps_states(original: Machine, reduced: Machine, state_of: [StateId]) -> Bool {
  original.is_closed()
    and reduced.is_closed()
    and state_of.size == original.states.size
    and state_of[original.start] == reduced.start
    and every state in state_of { state < reduced.states.size }
}

// A state that isn't working stays at its address, with its activity and its messages.
pub spec fn keeps_messages(original: Machine, reduced: Machine, state_of: [StateId]) -> Bool {
  require maps_states(original, reduced, state_of)

  every id, state in original.states {
    if state.activity is not :working {
      state.is_like(reduced.states[state_of[id]])
        and correspond(original.outgoing(id), reduced.outgoing(state_of[id]), state_of)
    }
  }
}

spec fn loses_no_path(original: Machine, reduced: Machine, state_of: [StateId]) -> Bool {
  every from, reduced_from in state_of {
    every to, reduced_to in state_of {
      if original.reaches(from, to) { reduced.reaches(reduced_from, reduced_to) }
    }
  }
}

spec fn invents_no_path(original: Machine, reduced: Machine, state_of: [StateId]) -> Bool {
  every from, reduced_from in state_of {
    every goal in 0..reduced.states.size {
      if reduced.reaches(reduced_from, goal) { can_arrive(original, reduced, state_of, from, goal) }
    }
  }
}

pub spec fn can_arrive(
  original: Machine,
  reduced: Machine,
  state_of: [StateId],
  from: Int,
  goal: Int,
) -> Bool {
  any to in 0..original.states.size {
    original.reaches(from, to) and is_at(original, reduced, state_of, to, goal)
  }
}

// The original state is the very one that the reduced state describes, and not just on the way
// there.
pub spec fn is_at(
  original: Machine,
  reduced: Machine,
  state_of: [StateId],
  state: Int,
  goal: Int,
) -> Bool {
  here = original.states.get(state) else return false
  there = reduced.states.get(goal) else return false
  state_of.get(state) is some(id)
    and id == goal
    and here.address == there.address
    and (here.activity == there.activity
      or (here.activity is :working and there.activity is :looping))
}
