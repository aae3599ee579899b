// Groups the states that can reach each other silently. The graph library's search for them isn't
// proved, so its answer is checked, in a few passes over the edges.
import graph { Components, Graph }
import ./machine { Machine, StateId, path_extends, reaches_back }

// A group comes after those that it leads to. A state that isn't working is a group by itself.
pub fn silent_groups(machine: Machine) -> Components {
  claim are_groups(machine, result)

  groups = silent_graph(machine).strongly_connected_components()
  if not check_groups(machine, groups) {
    panic("the library finds the strongly connected components")
  }

  groups
}

pub fn silent_graph(machine: Machine) -> Graph {
  Graph.filled_by(machine.states.size, (edit successors, state) => {
    for edge in machine.edges_from(state) {
      if edge.message is none { successors.add(edge.target) }
    }
  })
}

fn check_groups(machine: Machine, groups: Components) -> Bool {
  claim if result { are_groups(machine, groups) }

  labels = groups.labels
  if labels.size != machine.states.size { return false }

  // Where each state is among its group's members.
  var positions = List.filled(labels.size, u32(0))
  for group in 0..groups.count {
    invariant every done in 0..group { is_group(machine, groups, done) }

    members = groups.members(group)
    for position, member in members { positions[member] = u32(position) }
    if not members.all(member => labels[member] == group) { return false }
    if members.size != 1 and not are_connected(machine, members, positions) { return false }
  }

  every state, label in labels {
    groups.members(label).get(positions[state]) == u32(state)
      and machine.edges_from(state)
        .all(edge => edge.message is not none or labels[edge.target] <= label)
  }
}

// The members are in the reverse of the order in which a depth-first search entered them. So each
// but the last has an edge from a later one, and a path to a later one through earlier ones.
fn are_connected(machine: Machine, members: [StateId], positions: [u32]) -> Bool {
  claim if result { reach_each_other(machine, members) }

  // For each member, the position of the latest one that it's known to reach.
  var furthest = List.filled_by(members.size, position => u32(position))
  for position, member in members {
    invariant every i, j in furthest {
      j < members.size and machine.reaches(members[i], members[j])
    }

    for edge in machine.edges_from(member) {
      next = positions[edge.target]
      if edge.message is none and members.get(next) == edge.target {
        proof reaches_back(machine, member, edge.target, members[furthest[next]])
        furthest[position] = max(furthest[position], furthest[next])
      }
    }
  }

  root = members.last() else return false
  var is_reached = List.filled(members.size, false)
  for position, member in reverse members {
    invariant every i, is_set in is_reached {
      if is_set { machine.reaches(root, members[i]) }
    }

    invariant every i in position..members.size {
      machine.reaches(root, members[i]) and machine.reaches(members[i], root)
    }

    if member != root and not (is_reached[position] and furthest[position] > position) {
      return false
    }

    for edge in machine.edges_from(member) {
      next = positions[edge.target]
      if edge.message is none and members.get(next) == edge.target {
        proof path_extends(machine, root, member, edge.target)
        is_reached[next] = true
      }
    }
  }

  true
}

// The rest of this file defines the words that the claims use.

pub spec fn are_groups(machine: Machine, groups: Components) -> Bool {
  groups.labels.size == machine.states.size
    and (every group in 0..groups.count { is_group(machine, groups, group) })
    and every state, label in groups.labels {
      groups.members(label).any(member => member == state)
        and every edge in machine.outgoing(state) {
          if edge.message is none {
            edge.target < groups.labels.size and groups.labels[edge.target] <= label
          }
        }
    }
}

pub spec fn is_group(machine: Machine, groups: Components, group: Int) -> Bool {
  0 <= group < groups.count
    and reach_each_other(machine, groups.members(group))
    and every member in groups.members(group) {
      groups.labels.get(member) is some(label) and label == group
    }
}

spec fn reach_each_other(machine: Machine, members: [StateId]) -> Bool {
  every from in members {
    every to in members { machine.reaches(from, to) }
  }
}
