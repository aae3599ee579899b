// What programs mean, in the words that the claims use. None of this runs, and it shares nothing
// with the checker but the Program and Freeze types, so it's what to read before trusting a proof.
import ./freeze { Freeze, Letter }
import ./program { Instruction, NameId, Program }

// Where an arm is, what its counters hold, and where its calls return to. The defaults are how it
// starts.
pub spec data Status { address: Int = 0, counters: [u16; 4] = [0; 4], calls: List<Int> = [] }

pub spec fn Status.at(self, address: Int) -> Status { Status { ..self, address } }

spec fn Status.with_counter(self, counter: u8, value: Int) -> Status {
  require counter < 4

  var counters = @counters
  counters[counter] = u16(value.floor_mod(65_536))
  Status { address: @address + 1, counters, calls: @calls }
}

// No run of a well-formed program leaves its code.
pub spec fn next_instruction(arm: Program, status: Status) -> Instruction {
  arm.code.get(status.address) else :halt
}

pub spec fn has_crashed(arm: Program, status: Status) -> Bool {
  (next_instruction(arm, status) is :call(_) and status.calls.size >= 8)
    or (next_instruction(arm, status) is :ret and status.calls.is_empty())
}

// Carries out one instruction, unless the arm is waiting, halted or crashed.
pub spec fn work(arm: Program, status: Status, is_sensor_on: Bool) -> Status? {
  if has_crashed(arm, status) { return none }
  (following, calls) = (status.address + 1, status.calls)
  match next_instruction(arm, status) {
    :halt | :send(_) | :receive(_) => none
    :move(_) => status.at(following)
    :jump(target) => status.at(target)
    :sense(_, target) => status.at(if is_sensor_on { target } else { following })
    :call(target) => Status { ..status, address: target, calls: calls + [following] }
    :ret => Status { ..status, address: calls[calls.size - 1], calls: calls[..calls.size - 1] }
    :set(c, value) => status.with_counter(c, value)
    :add(c, amount) => status.with_counter(c, status.counters[c] + amount)
    :sub(c, amount) => status.with_counter(c, status.counters[c] - amount)
    :below(c, bound, target) =>
      status.at(if status.counters[c] < bound { target } else { following })
  }
}

pub spec fn works_to(arm: Program, from: Status, to: Status) -> Bool {
  work(arm, from, false) == to or work(arm, from, true) == to
}

// For some readings of its sensors, the arm gets there by itself, if it isn't there already.
pub spec fn can_work_to(arm: Program, from: Status, to: Status) -> Bool {
  opaque
  any steps: Steps { works_within(arm, from, to, steps.count) }
}

// A count that has no limit.
pub spec data Steps { count: Int }

pub spec fn works_within(arm: Program, from: Status, to: Status, steps: Int) -> Bool {
  decreases steps

  if from == to { return true }
  steps > 0
    and ((work(arm, from, false) is some(next) and works_within(arm, next, to, steps - 1))
      or (work(arm, from, true) is some(next) and works_within(arm, next, to, steps - 1)))
}

pub spec fn is_sending(arm: Program, status: Status) -> Bool {
  next_instruction(arm, status) is :send(_)
}

pub spec fn is_waiting(arm: Program, status: Status) -> Bool {
  next_instruction(arm, status) is :send(_) | :receive(_)
}

// The arm waits to send or receive this message, and goes on to `to` once it has passed.
pub spec fn passes(arm: Program, from: Status, message: NameId, to: Status) -> Bool {
  match next_instruction(arm, from) {
    :send(sent) => sent == message and to == from.at(from.address + 1)
    :receive(cases) => any case in cases { case.message == message and to == from.at(case.target) }
    else => false
  }
}

// Each program numbers its own names.
pub spec fn is_same_name(a: Program, in_a: NameId, b: Program, in_b: NameId) -> Bool {
  in_a < a.names.size and in_b < b.names.size and a.names[in_a] == b.names[in_b]
}

// The two arms' programs, and where both arms are.
pub spec data Cell { a: Program, b: Program }
pub spec data Position { a: Status = Status {}, b: Status = Status {} }

// One arm sends a message, and the other receives one of the same name.
pub spec fn Cell.passes_message(self, from: Position, to: Position) -> Bool {
  is_sending(@a, from.a) != is_sending(@b, from.b) and any in_a: NameId {
    any in_b: NameId {
      is_same_name(@a, in_a, @b, in_b)
        and passes(@a, from.a, in_a, to.a)
        and passes(@b, from.b, in_b, to.b)
    }
  }
}

pub spec fn Cell.can_pass(self, from: Position) -> Bool {
  any to: Position { @passes_message(from, to) }
}

// An arm has crashed, or is waiting and nothing that its partner can go on to do would release it.
pub spec fn Cell.is_stuck(self, now: Position) -> Bool {
  a_waits_for_good = is_waiting(@a, now.a) and every b: Status {
    if can_work_to(@b, now.b, b) { not @can_pass(Position { a: now.a, b }) }
  }

  b_waits_for_good = is_waiting(@b, now.b) and every a: Status {
    if can_work_to(@a, now.a, a) { not @can_pass(Position { a, b: now.b }) }
  }

  has_crashed(@a, now.a) or has_crashed(@b, now.b) or a_waits_for_good or b_waits_for_good
}

// Either arm may take the next step, at any time.
pub spec fn Cell.is_step(self, from: Position, to: Position) -> Bool {
  (works_to(@a, from.a, to.a) and to.b == from.b)
    or (works_to(@b, from.b, to.b) and to.a == from.a)
    or @passes_message(from, to)
}

// The positions that the arms go through before the last one, however many there are.
pub spec data Run { earlier: List<Position>, last: Position }

pub spec fn Run.at(self, index: Int) -> Position { @earlier.get(index) else @last }

pub spec fn Cell.is_run(self, run: Run) -> Bool {
  run.at(0) == Position {} and every i in 0..run.earlier.size { @is_step(run.at(i), run.at(i + 1)) }
}

// A step is a message exactly when both arms were waiting.
pub spec fn Cell.message_count(self, earlier: [Position]) -> Int {
  earlier.count(from => is_waiting(@a, from.a) and is_waiting(@b, from.b))
}

pub spec fn Cell.is_stuck_run(self, run: Run) -> Bool { @is_run(run) and @is_stuck(run.last) }

pub spec fn Cell.is_safe(self) -> Bool {
  every run: Run { not @is_stuck_run(run) }
}

// The rest of this file is about sensors that freeze. Whenever they do, the arms take a run that's
// among those above, since each reading may go either way. So all that changes is what an arm can
// still go on to do, once some of them have frozen.

// The instruction can get this reading, once these sensors of the arm's have frozen.
pub spec fn allows(arm: Program, frozen: [Freeze], address: Int, is_on: Bool) -> Bool {
  some(:sense(sensor, _)) = arm.code.get(address) else return true
  every freeze in frozen {
    if sensor < arm.names.size and arm.names[sensor] == freeze.sensor { freeze.is_on == is_on }
  }
}

pub spec fn work_frozen(arm: Program, frozen: [Freeze], status: Status, is_on: Bool) -> Status? {
  if allows(arm, frozen, status.address, is_on) { work(arm, status, is_on) } else { none }
}

// Like `can_work_to`, once these sensors of the arm's have frozen.
pub spec fn can_work_frozen(arm: Program, frozen: [Freeze], from: Status, to: Status) -> Bool {
  opaque
  any steps: Steps { works_frozen_within(arm, frozen, from, to, steps.count) }
}

pub spec fn works_frozen_within(
  arm: Program,
  frozen: [Freeze],
  from: Status,
  to: Status,
  steps: Int,
) -> Bool {
  decreases steps

  if from == to { return true }
  steps > 0
    and ((work_frozen(arm, frozen, from, false) is some(next)
        and works_frozen_within(arm, frozen, next, to, steps - 1))
      or (work_frozen(arm, frozen, from, true) is some(next)
        and works_frozen_within(arm, frozen, next, to, steps - 1)))
}

// The arm never sends, receives, halts or crashes, while these sensors of its own stay frozen.
pub spec fn is_held(arm: Program, frozen: [Freeze], now: Status) -> Bool {
  opaque
  every later: Status {
    if can_work_frozen(arm, frozen, now, later) { work(arm, later, false) is not none }
  }
}

pub spec fn own(freezes: [Freeze], arm: Letter) -> [Freeze] {
  freezes.filter(freeze => freeze.arm == arm)
}

pub spec fn are_among(chosen: [Freeze], all: [Freeze]) -> Bool {
  every freeze in chosen { all.has(freeze) }
}

// Like `is_stuck`, once these sensors have frozen.
pub spec fn Cell.is_stuck_while(self, frozen: [Freeze], now: Position) -> Bool {
  a_waits_for_good = is_waiting(@a, now.a) and every b: Status {
    if can_work_frozen(@b, own(frozen, :b), now.b, b) { not @can_pass(Position { a: now.a, b }) }
  }

  b_waits_for_good = is_waiting(@b, now.b) and every a: Status {
    if can_work_frozen(@a, own(frozen, :a), now.a, a) { not @can_pass(Position { a, b: now.b }) }
  }

  has_crashed(@a, now.a) or has_crashed(@b, now.b) or a_waits_for_good or b_waits_for_good
}

// A run, and the sensors that have frozen by its end.
pub spec data FrozenRun { run: Run, frozen: List<Freeze> }

// Some of these sensors have frozen, or all or none, and the run is stuck.
pub spec fn Cell.is_stuck_run_with(self, freezes: [Freeze], chosen: FrozenRun) -> Bool {
  opaque
  @is_run(chosen.run)
    and are_among(chosen.frozen, freezes)
    and @is_stuck_while(chosen.frozen, chosen.run.last)
}

pub spec fn Cell.is_safe_with(self, freezes: [Freeze]) -> Bool {
  every chosen: FrozenRun { not @is_stuck_run_with(freezes, chosen) }
}
