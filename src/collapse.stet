// Removes the silent steps that make no difference to what an arm sends or receives next.
//
// States that can reach each other silently, such as those of a polling loop, form one group. A
// group with no exit loops for ever, one with a single exit is skipped, and one with several is a
// choice. Choices stay as states, because replacing each by all it leads to can square the size.
import graph { Components }
import ./groups { silent_groups }
import ./machine { Machine, Reduction, StateId }
import ./memory { Budget }

// What the graph, its components and the lists below take, apart from the new machine.
const state_bytes = 56
const edge_bytes = 8

pub fn collapse(original: Machine, budget: Budget) -> Reduction {
  remaining = budget.less(original.states.size * state_bytes + original.edges.size * edge_bytes)
  groups = silent_groups(original)

  var reduced = Machine.new(), state_of = List.filled(original.states.size, StateId(0))
  var exits = List<StateId>(), is_exit = List.filled(groups.count, false)
  for group in 0..groups.count {
    members = groups.members(group)
    lowest =
      members.min_by(member => original.states[member].address) else panic("no group is empty")
    state = original.states[lowest]

    exits.clear()
    each_exit(original, groups, group, target => {
      if not replace(edit is_exit[state_of[target]], true) { exits.push(target) }
    })

    for target in exits { is_exit[state_of[target]] = false }

    id = if state.activity is not :working {
      reduced.add_copy(original, lowest)
    } else if exits is [only] {
      state_of[only]
    } else {
      for target in exits { reduced.add_edge(none, target) }
      reduced.add_state(if exits.is_empty() { :looping } else { :working }, state.address)
    }

    for member in members { state_of[member] = id }
    remaining.check(reduced.bytes())
  }

  reduced.into_reduction(original, state_of)
}

fn each_exit(original: Machine, groups: Components, group: Size, visit: fn(StateId)) {
  for member in groups.members(group) {
    for edge in original.edges_from(member) {
      if edge.message is none and groups.labels[edge.target] != group { visit(edge.target) }
    }
  }
}
