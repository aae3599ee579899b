import ./helpers { program_of, unfolding_of }

type Node = u8 where it < 6
type Successors = List<Node> where it.size <= 3

fn machine_of(successors: [Successors]) -> Machine {
  var made = Machine.new()
  for targets in successors {
    for target in targets { made.add_edge(none, target) }
    made.add_state(:working, 0)
  }

  made
}

test "the check accepts the library's groups, whatever the edges are" (
  successors: [Successors; 6],
) {
  made = machine_of(successors)
  expect check_groups(made, silent_graph(made).strongly_connected_components())
}

test "the check refuses the groups of another machine" {
  ring = machine_of([[1], [2], [0]])
  chain = machine_of([[1], [2], []])
  expect silent_groups(ring).count == 1 and silent_groups(chain).count == 3

  // One member can't get back, one can't be reached, and an edge leads to a later group.
  expect not check_groups(chain, silent_groups(ring))
  expect not check_groups(machine_of([[1], [0], [0]]), silent_groups(ring))
  expect not check_groups(ring, silent_groups(chain))
}

test "a loop through a message isn't a group" {
  talking = unfolding_of(program_of("x: send a; jump x"))
  expect silent_groups(talking).count == 2
  expect not check_groups(talking, silent_groups(machine_of([[1], [0]])))
}
