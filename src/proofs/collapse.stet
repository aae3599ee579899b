// Why collapsing a machine's groups, one after another, is faithful to it.
part of collapse

import ../controller { Activity }
import ../faithful { can_enter, faithful_by_steps, loses_no_step, maps_states }
import ../groups { are_groups, is_group }
import ../machine { Edge, correspond, stays_put }

// The reduction once `done` groups have been added. Its edges still lead to states of the original.
// Each reduced state has a model, which is the original state whose address it took.
spec data Progress {
  original: Machine,
  labels: List<u32>,
  done: Int,
  reduced: Machine,
  state_of: List<StateId>,
  models: List<StateId>,
}

spec fn progress(
  original: Machine,
  groups: Components,
  done: Int,
  reduced: Machine,
  state_of: [StateId],
  models: [StateId],
) -> Progress {
  Progress { original, labels: groups.labels, done, reduced, state_of, models }
}

spec fn Progress.is_sound(self) -> Bool {
  @has_sizes()
    and (every id in 0..@models.size { @follows_model(id) })
    and every state in 0..@labels.size {
      if @is_done(state) { @is_placed(state) }
    }
}

spec fn Progress.has_sizes(self) -> Bool {
  @labels.size == @original.states.size
    and @state_of.size == @labels.size
    and @models.size == @reduced.states.size
}

spec fn Progress.is_done(self, state: Int) -> Bool {
  0 <= state < @labels.size and @labels[state] < @done
}

// A reduced state does nothing that its model can't do.
spec fn Progress.follows_model(self, id: Int) -> Bool {
  require @has_sizes(), 0 <= id < @models.size

  model = @models[id]
  if not (@is_done(model) and @state_of[model] == id) { return false }
  (from, to, edges) = (@original.states[model], @reduced.states[id], @reduced.outgoing(id))
  if from.activity is not :working {
    return from.is_like(to) and edges == @original.outgoing(model)
  }

  to.address == from.address
    and to.activity == (if edges.is_empty() { Activity.looping } else { :working })
    and every edge in edges {
      @is_done(edge.target)
        and @state_of[edge.target] < id
        and @original.reaches(model, edge.target)
    }
}

// An original state can reach the model of its reduced state, which keeps each of its silent steps.
spec fn Progress.is_placed(self, state: Int) -> Bool {
  require @has_sizes(), 0 <= state < @labels.size

  id = @state_of[state]
  id < @models.size
    and @original.reaches(state, @models[id])
    and every edge in @original.outgoing(state) {
      if edge.message is none {
        @is_done(edge.target) and @keeps_step(id, @state_of[edge.target])
      }
    }
}

spec fn Progress.keeps_step(self, from: StateId, to: StateId) -> Bool {
  from == to
    or (@reduced.is_doing(from, :working)
      and any edge in @reduced.outgoing(from) { @state_of.get(edge.target) == to })
}

spec fn are_exits(
  original: Machine,
  labels: [u32],
  group: Int,
  members: [StateId],
  state_of: [StateId],
  exits: [StateId],
) -> Bool {
  (every exit in exits { is_exit_of(original, labels, group, members, exit) })
    and every member in members {
      has_exits(original.outgoing(member), labels, group, state_of, exits)
    }
}

spec fn is_exit_of(
  original: Machine,
  labels: [u32],
  group: Int,
  members: [StateId],
  exit: StateId,
) -> Bool {
  exit < labels.size
    and labels[exit] != group
    and any member in members { original.works_to(member, exit) }
}

spec fn has_exits(
  edges: [Edge],
  labels: [u32],
  group: Int,
  state_of: [StateId],
  exits: [StateId],
) -> Bool {
  every edge in edges {
    if edge.message is none and edge.target < labels.size and labels[edge.target] != group {
      edge.target < state_of.size and leads_to(exits, state_of, state_of[edge.target])
    }
  }
}

spec fn leads_to(exits: [StateId], state_of: [StateId], id: Int) -> Bool {
  any exit in exits { exit < state_of.size and state_of[exit] == id }
}

spec fn are_choices(edges: [Edge], exits: [StateId]) -> Bool {
  edges.size == exits.size
    and every i, edge in edges { edge.message is none and edge.target == exits[i] }
}

spec fn is_added(
  before: Machine,
  after: Machine,
  original: Machine,
  lowest: StateId,
  exits: [StateId],
  state_of: [StateId],
  id: StateId,
) -> Bool {
  model = original.states.get(lowest) else return false
  if not after.extends(before) { return false }
  if model.activity is :working and exits.size == 1 {
    return after.states.size == before.states.size and state_of.get(exits[0]) == id
  }

  if not (id == before.states.size and after.states.size == id + 1) { return false }
  if model.activity is not :working {
    return model.is_like(after.states[id]) and after.outgoing(id) == original.outgoing(lowest)
  }

  after.states[id].address == model.address
    and after.states[id].activity == (if exits.is_empty() { Activity.looping } else { :working })
    and are_choices(after.outgoing(id), exits)
}

proof fn stays_sound(
  before: Progress,
  after: Progress,
  groups: Components,
  lowest: StateId,
  exits: [StateId],
  id: StateId,
) {
  require before.is_sound(), are_groups(before.original, groups), 0 <= before.done < groups.count
  require identical(after.original, before.original),
    before.labels == groups.labels,
    after.labels == groups.labels
  require after.done == before.done + 1, groups.members(before.done).has(lowest)
  require are_exits(
    before.original,
    groups.labels,
    before.done,
    groups.members(before.done),
    before.state_of,
    exits,
  )
  require is_added(
    before.reduced, after.reduced, before.original, lowest, exits, before.state_of, id,
  )
  require after.state_of.size == before.state_of.size
  require every state, now in after.state_of {
    now == if groups.labels[state] == before.done { id } else { before.state_of[state] }
  }

  require after.models
    == if after.reduced.states.size > before.models.size {
      before.models + [lowest]
    } else {
      before.models
    }

  claim after.is_sound()

  (original, members) = (before.original, groups.members(before.done))
  prove is_group(original, groups, before.done)
  prove after.has_sizes()
  prove every exit in exits { before.is_done(exit) and original.reaches(lowest, exit) }
  prove every exit in exits { before.is_placed(exit) }
  prove every other in 0..before.models.size { after.follows_model(other) } by {
    prove before.follows_model(other)
  }

  prove every other in before.models.size..after.models.size { after.follows_model(other) }
  prove every state in 0..before.labels.size {
    if before.is_done(state) { after.is_placed(state) }
  } by {
    prove before.is_placed(state)
  }

  prove every state in 0..before.labels.size {
    if before.labels[state] == before.done { after.is_placed(state) }
  } by {
    prove members.any(member => member == state)
    prove original.reaches(state, lowest)
    if not original.is_doing(lowest, :working) { stays_put(original, lowest, state) }
    prove has_exits(original.outgoing(state), groups.labels, before.done, before.state_of, exits)
    prove id < after.models.size and original.reaches(state, after.models[id])
  }
}

proof fn faithful_when_done(last: Progress, reduced: Machine) {
  require last.is_sound(),
    last.original.is_closed(),
    every label in last.labels { label < last.done }
  require reduced.states == last.reduced.states,
    last.state_of.get(last.original.start) == reduced.start
  require every id in 0..reduced.states.size {
    correspond(last.reduced.outgoing(id), reduced.outgoing(id), last.state_of)
  }

  claim is_faithful(last.original, reduced, last.state_of) and reduced.choices_end()

  (original, state_of) = (last.original, last.state_of)
  prove every state in 0..state_of.size {
    last.is_placed(state) and last.follows_model(state_of[state])
  }

  prove maps_states(original, reduced, state_of)
  prove every state in 0..state_of.size {
    if not original.is_doing(state, :working) { last.models[state_of[state]] == state }
  }

  prove loses_no_step(original, reduced, state_of)

  faithful_by_steps(original, reduced, state_of)
}
