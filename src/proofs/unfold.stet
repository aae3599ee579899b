// Why a state does what the program does, whatever its idle counters really hold.
part of unfold

import ../idle { pass_alike, work_alike }

pub proof fn stands_for(
  program: Program,
  machine: Machine,
  statuses: [Status],
  id: Int,
  real: Status,
) {
  require is_unfolded(program, machine, statuses, id), are_alike(program, statuses[id], real)
  claim machine.states[id].activity == activity_of(program, real)
  claim are_ways(program, real, machine.outgoing(id), statuses)

  prove every i, edge in machine.outgoing(id) { is_way(program, real, i, edge, statuses) } by {
    same_way(program, statuses[id], real, i, edge, statuses)
  }
}

proof fn same_way(
  program: Program,
  kept: Status,
  real: Status,
  way: Int,
  edge: Edge,
  statuses: [Status],
) {
  require are_alike(program, kept, real), is_way(program, kept, way, edge, statuses)
  claim is_way(program, real, way, edge, statuses)

  match next_instruction(program, kept) {
    :send(message) => pass_alike(program, kept, real, message, kept.address + 1)
    :receive(cases) => pass_alike(program, kept, real, cases[way].message, cases[way].target)
    else => work_alike(program, kept, real, way == 1)
  }
}
