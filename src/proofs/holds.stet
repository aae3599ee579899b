// Why an arm can always stop working, unless it's at risk.
part of holds

import ../groups { are_groups, is_group }
import ../machine { holds_along, path_extends, paths_join }

spec fn is_inner(frozen: Machine, labels: [u32], state: Int) -> Bool {
  frozen.is_doing(state, :working)
    and every edge in frozen.outgoing(state) { labels.get(edge.target) == labels.get(state) }
}

// Each state leads to a loop, or to a state that isn't working.
spec fn are_loops(frozen: Machine, in_loop: [Bool]) -> Bool {
  every state in 0..frozen.states.size { can_end(frozen, in_loop, state) }
}

spec fn can_end(frozen: Machine, in_loop: [Bool], state: Int) -> Bool {
  any end in 0..frozen.states.size {
    frozen.reaches(state, end) and (in_loop.get(end) == true or not frozen.is_doing(end, :working))
  }
}

// A group that's no loop has a way out, to an earlier one.
proof fn ends_somewhere(frozen: Machine, groups: Components, in_loop: [Bool], state: Int) {
  require are_groups(frozen, groups), 0 <= state < frozen.states.size
  require every id, label in groups.labels {
    in_loop.get(id) == true
      or any member in groups.members(label) { not is_inner(frozen, groups.labels, member) }
  }

  decreases Int(groups.labels[state])
  claim can_end(frozen, in_loop, state)

  label = groups.labels[state]
  if groups.members(label).first_where(member => not is_inner(frozen, groups.labels, member))
      is some(member) {
    if frozen.is_doing(member, :working)
        and frozen.outgoing(member).first_where(edge => groups.labels.get(edge.target) != label)
          is some(exit) {
      path_extends(frozen, state, member, exit.target)
      ends_somewhere(frozen, groups, in_loop, exit.target)
    }
  }
}

spec fn has_every_risk(unfolded: Machine, in_loop: [Bool], at_risk: [Bool]) -> Bool {
  every state in 0..unfolded.states.size {
    if at_risk.get(state) != true {
      in_loop.get(state) != true and every edge in unfolded.outgoing(state) {
        if edge.message is none { at_risk.get(edge.target) != true }
      }
    }
  }
}

proof fn escapes_unless_at_risk(
  program: Program,
  freezes: [Freeze],
  unfolded: Machine,
  frozen: Machine,
  in_loop: [Bool],
  at_risk: [Bool],
) {
  require is_frozen(program, freezes, unfolded, frozen), are_loops(frozen, in_loop)
  require has_every_risk(unfolded, in_loop, at_risk)
  claim every state in 0..unfolded.states.size {
    if at_risk.get(state) != true { can_escape(frozen, state) }
  } by {
    prove every end in 0..frozen.states.size {
      if frozen.reaches(state, end) { at_risk.get(end) != true }
    } by {
      holds_along(frozen, state, end, id => at_risk.get(id) != true)
    }
  }
}
