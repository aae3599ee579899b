// Removes the silent steps that make no difference to what an arm sends or receives next.
//
// States that can reach each other silently, such as those of a polling loop, form one group. A
// group with no exit loops for ever, one with a single exit is skipped, and one with several is a
// choice. Choices stay as states, because replacing each by all it leads to can square the size.
part proofs/collapse

import graph { Components }
import ./faithful { is_faithful }
import ./groups { silent_groups }
import ./machine { Machine, Reduction, StateId }
import ./memory { Budget }

// What the graph, its components and the lists below take, apart from the new machine.
const state_bytes = 56
const edge_bytes = 8

pub fn collapse(original: Machine, budget: Budget) -> Reduction {
  proved require original.is_closed()
  claim if succeeds { is_faithful(original, result.machine, result.state_of) }
  claim if succeeds { result.machine.choices_end() }

  remaining = budget.less(original.states.size * state_bytes + original.edges.size * edge_bytes)
  groups = silent_groups(original)

  var reduced = Machine.new(), state_of = List.filled(original.states.size, StateId(0))
  var exits = List<StateId>(), is_exit = List.filled(groups.count, false)
  spec var models = List<StateId>()
  for group in 0..groups.count {
    // What has been reduced so far keeps the steps of the groups that are done, and adds none.
    invariant progress(original, groups, group, reduced, state_of, models).is_sound()

    spec before = progress(original, groups, group, reduced, state_of, models)

    members = groups.members(group)
    lowest =
      members.min_by(member => original.states[member].address) else panic("no group is empty")

    find_exits(original, groups, group, state_of, edit exits, edit is_exit)

    // The search tries the ways in this order, which settles ties between the shortest exchanges.
    exits.sort_by_int(exit => reduced.states[state_of[exit]].address)
    id = add_group(edit reduced, original, lowest, exits, state_of)
    assign(edit state_of, members, id)

    spec models = if reduced.states.size > models.size { models + [lowest] } else { models }
    spec after = progress(original, groups, group + 1, reduced, state_of, models)
    proof stays_sound(before, after, groups, lowest, exits, id)
    remaining.check(reduced.bytes())
  }

  spec last = progress(original, groups, groups.count, reduced, state_of, models)
  reduction = reduced.into_reduction(original, state_of)
  proof faithful_when_done(last, reduction.machine)
  reduction
}

// Lists the targets of the silent edges that leave a group, one for each reduced state among them.
// `is_exit` is all false between calls.
fn find_exits(
  original: Machine,
  groups: Components,
  group: Size,
  state_of: [StateId],
  edit exits: List<StateId>,
  edit is_exit: [Bool],
) {
  proved require not is_exit.has(true) and group < groups.count
  claim not is_exit.has(true)
  claim are_exits(original, groups.labels, group, groups.members(group), state_of, exits)

  exits.clear()
  members = groups.members(group)
  for position, member in members {
    for edge in original.edges_from(member) {
      invariant every id, is_set in is_exit {
        if is_set { leads_to(exits, state_of, id) }
      }

      invariant every exit in exits { is_exit_of(original, groups.labels, group, members, exit) }
      invariant every done in members[..position] {
        has_exits(original.outgoing(done), groups.labels, group, state_of, exits)
      }

      if edge.message is not none or groups.labels[edge.target] == group { continue }
      if not replace(edit is_exit[state_of[edge.target]], true) { exits.push(edge.target) }
    }
  }

  for target in exits { is_exit[state_of[target]] = false }
}

// Returns the state that stands for a group, which is a new one unless the group is skipped.
fn add_group(
  edit reduced: Machine,
  original: Machine,
  lowest: StateId,
  exits: [StateId],
  state_of: [StateId],
) -> StateId {
  proved require reduced.pending().is_empty()
  claim reduced.pending().is_empty()
  claim is_added(old reduced, reduced, original, lowest, exits, state_of, result)

  state = original.states[lowest]
  if state.activity is not :working { return reduced.add_copy(original, lowest) }
  if exits is [only] { return state_of[only] }

  for target in exits { reduced.add_edge(none, target) }
  reduced.add_state(if exits.is_empty() { :looping } else { :working }, state.address)
}

fn assign(edit state_of: [StateId], members: [StateId], id: StateId) {
  claim every state, now in state_of {
    now == if members.any(member => member == state) { id } else { (old state_of)[state] }
  }

  for member in members { state_of[member] = id }
}
