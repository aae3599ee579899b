// What programs mean, in the words that the claims use. None of this runs, and it shares nothing
// with the checker but the Program type, so it's what to read before trusting a proof.
import ./program { Instruction, NameId, Program }

// Where an arm is, what its counters hold, and where its calls return to. The defaults are how it
// starts.
pub spec data Status { address: Int = 0, counters: [u16; 4] = [0; 4], calls: List<Int> = [] }

pub spec fn Status.at(self, address: Int) -> Status { Status { ..self, address } }

spec fn Status.with_counter(self, counter: u8, value: Int) -> Status {
  require counter < 4

  var counters = @counters
  counters[counter] = u16(value.floor_mod(65_536))
  Status { address: @address + 1, counters, calls: @calls }
}

// No run of a well-formed program leaves its code.
pub spec fn next_instruction(arm: Program, status: Status) -> Instruction {
  arm.code.get(status.address) else :halt
}

pub spec fn has_crashed(arm: Program, status: Status) -> Bool {
  (next_instruction(arm, status) is :call(_) and status.calls.size >= 8)
    or (next_instruction(arm, status) is :ret and status.calls.is_empty())
}

// Carries out one instruction, unless the arm is waiting, halted or crashed.
pub spec fn work(arm: Program, status: Status, is_sensor_on: Bool) -> Status? {
  if has_crashed(arm, status) { return none }
  (following, calls) = (status.address + 1, status.calls)
  match next_instruction(arm, status) {
    :halt | :send(_) | :receive(_) => none
    :move(_) => status.at(following)
    :jump(target) => status.at(target)
    :sense(_, target) => status.at(if is_sensor_on { target } else { following })
    :call(target) => Status { ..status, address: target, calls: calls + [following] }
    :ret => Status { ..status, address: calls[calls.size - 1], calls: calls[..calls.size - 1] }
    :set(c, value) => status.with_counter(c, value)
    :add(c, amount) => status.with_counter(c, status.counters[c] + amount)
    :sub(c, amount) => status.with_counter(c, status.counters[c] - amount)
    :below(c, bound, target) =>
      status.at(if status.counters[c] < bound { target } else { following })
  }
}

// The arm waits to send or receive this message, and goes on to `to` once it has passed.
pub spec fn passes(arm: Program, from: Status, message: NameId, to: Status) -> Bool {
  match next_instruction(arm, from) {
    :send(sent) => sent == message and to == from.at(from.address + 1)
    :receive(cases) => any case in cases { case.message == message and to == from.at(case.target) }
    else => false
  }
}

// Each program numbers its own names.
pub spec fn is_same_name(a: Program, in_a: NameId, b: Program, in_b: NameId) -> Bool {
  in_a < a.names.size and in_b < b.names.size and a.names[in_a] == b.names[in_b]
}
