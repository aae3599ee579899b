// A slow and obvious checker, written from the spec. It runs both programs an instruction at a
// time, in every order, and shares nothing with the real one but the Program and Freeze types.
import ./freeze { Freeze, Letter }
import ./program { Program }

pub data Run { address: Int = 0, counters: [Int; 4] = [0; 4], calls: List<Int> = [] }

fn is_waiting(arm: Program, run: Run) -> Bool { arm.code[run.address] is :send(_) | :receive(_) }

pub fn has_crashed(arm: Program, run: Run) -> Bool {
  (arm.code[run.address] is :call(_) and run.calls.size == 8)
    or (arm.code[run.address] is :ret and run.calls.is_empty())
}

// Carries out one instruction, unless the arm is waiting, halted or crashed.
pub fn work(arm: Program, run: Run, is_sensor_on: Bool) -> Run? {
  if has_crashed(arm, run) { return none }
  var next = Run { ..run, address: run.address + 1 }
  match arm.code[run.address] {
    :halt | :send(_) | :receive(_) => return none
    :move(_) => {}
    :jump(target) => next.address = target
    :sense(_, target) => if is_sensor_on { next.address = target }
    :call(target) => next = Run { ..run, address: target, calls: run.calls + [run.address + 1] }
    :ret => next.address = try next.calls.pop()
    :set(c, value) => next.counters[c] = value
    :add(c, amount) => next.counters[c] = (run.counters[c] + amount) % 65_536
    :sub(c, amount) => next.counters[c] = (run.counters[c] - amount).floor_mod(65_536)
    :below(c, bound, target) => if run.counters[c] < bound { next.address = target }
  }

  next
}

// The same for each reading that the arm can get, once these sensors of its own have frozen.
fn steps(arm: Program, run: Run, frozen: [Freeze]) -> List<Run> {
  if arm.code[run.address] is :sense(sensor, _)
      and frozen.first_where(freeze => freeze.sensor == arm.names[sensor]) is some(freeze) {
    return [freeze.is_on].filter_map(is_on => work(arm, run, is_on))
  }

  [false, true].filter_map(is_on => work(arm, run, is_on))
}

pub fn only(frozen: [Freeze], letter: Letter) -> List<Freeze> {
  frozen.filter(freeze => freeze.arm == letter)
}

// Everywhere that an arm can get to by itself.
pub fn futures(arm: Program, run: Run, frozen: [Freeze] = []) -> List<Run> {
  var seen = Set<Run>(), pending: List<Run> = [run]
  while pending.pop() is some(next) {
    if seen.add(next) { pending.append(steps(arm, next, frozen)) }
  }

  seen.keys()
}

// Where an arm can be after its next instruction, with a partner that does whatever it asks.
fn next_runs(arm: Program, run: Run) -> List<Run> {
  match arm.code[run.address] {
    :send(_) => [Run { ..run, address: run.address + 1 }]
    :receive(cases) => cases.map(case => Run { ..run, address: case.target })
    else => [false, true].filter_map(is_on => work(arm, run, is_on))
  }
}

// No way onward reaches a `below` on the counter before a `set` of it.
pub fn is_idle(arm: Program, run: Run, counter: Int) -> Bool {
  var seen = Set<Run>(), pending: List<Run> = [run]
  while pending.pop() is some(next) {
    here = Run { address: next.address, calls: next.calls }
    if not seen.add(here) { continue }
    match arm.code[here.address] {
      :set(c, _) if c == counter => {}
      :below(c, _, _) if c == counter => return false
      :below(_, _, target) => {
        pending.push(Run { ..here, address: here.address + 1 })
        pending.push(Run { ..here, address: target })
      }
      else => pending.append(next_runs(arm, here))
    }
  }

  true
}

fn without_idle(arm: Program, run: Run) -> Run {
  var kept = copy run
  for counter in 0..4 {
    if is_idle(arm, run, counter) { kept.counters[counter] = 0 }
  }

  kept
}

// The arm never sends, receives or halts, and can come back from wherever it goes.
pub fn is_in_held_loop(arm: Program, run: Run, frozen: [Freeze]) -> Bool {
  (ahead, here) = (futures(arm, run, frozen), without_idle(arm, run))
  ahead.all(later => work(arm, later, true) is not none) and ahead.all(later => {
    futures(arm, later, frozen)
      .any(back => back.address == here.address and without_idle(arm, back) == here)
  })
}

// Everywhere that an arm can get to with such a partner, with every counter at its real value.
pub fn all_runs(arm: Program) -> List<Run> {
  var seen = Set<Run>(), pending: List<Run> = [Run {}]
  while pending.pop() is some(next) {
    if seen.add(next) { pending.append(next_runs(arm, next)) }
  }

  seen.keys()
}

// The message that passes from one arm to the other, and where each of them is afterward.
fn deliver(sender: Program, from: Run, receiver: Program, to: Run) -> (Text, Run, Run)? {
  :send(message) = sender.code[from.address] else return none
  :receive(cases) = receiver.code[to.address] else return none
  case = try cases.first_where(case => receiver.names[case.message] == sender.names[message])
  (
    sender.names[message],
    Run { ..from, address: from.address + 1 },
    Run { ..to, address: case.target },
  )
}

pub data Cell { a: Frozen<Program>, b: Frozen<Program> }

pub fn Cell.pass_message(self, a: Run, b: Run) -> (Text, Run, Run)? {
  if deliver(@b, b, @a, a) is some((name, next_b, next_a)) { return (name, next_a, next_b) }
  deliver(@a, a, @b, b)
}

// An arm has crashed, or is waiting and nothing that its partner can go on to do would release it.
pub fn Cell.is_stuck(self, a: Run, b: Run, frozen: [Freeze] = []) -> Bool {
  has_crashed(@a, a)
    or has_crashed(@b, b)
    or (is_waiting(@a, a)
      and futures(@b, b, only(frozen, :b)).all(later => @pass_message(a, later) is none))
    or (is_waiting(@b, b)
      and futures(@a, a, only(frozen, :a)).all(later => @pass_message(later, b) is none))
}

// Where both arms are, and which sensors have frozen so far.
type Scene { a: Run = Run {}, b: Run = Run {}, frozen: List<Freeze> = [] }

// The fewest messages after which the arms can be stuck, or none if they never are. Each of these
// sensors may freeze at any step.
pub fn Cell.fewest_messages_to_stuck(self, freezes: [Freeze] = []) -> Int? {
  var seen = Set<Scene>(), pending: List<Scene> = [Scene {}], messages = 0
  while not pending.is_empty() {
    var after_message = List<Scene>()
    while pending.pop() is some(now) {
      if not seen.add(now) { continue }
      if @is_stuck(now.a, now.b, now.frozen) { return messages }
      if @pass_message(now.a, now.b) is some((_, a, b)) {
        after_message.push(Scene { ..now, a, b })
      }

      for a in steps(@a, now.a, only(now.frozen, :a)) { pending.push(Scene { ..now, a }) }
      for b in steps(@b, now.b, only(now.frozen, :b)) { pending.push(Scene { ..now, b }) }
      for next in freezes {
        frozen = freezes.filter(freeze => freeze == next or now.frozen.has(freeze))
        pending.push(Scene { ..now, frozen })
      }
    }

    pending = after_message
    messages += 1
  }

  none
}

// The size of the stretch that a report prints at this line, and how many times running it comes.
pub fn stretch_at<T: Equal>(lines: [T], at: Size) -> (Int, Int) {
  for size in 1..=50 {
    var copies = 1
    while at + (copies + 1) * size <= lines.size
        and lines[at + copies * size..][..size] == lines[at..][..size] {
      copies += 1
    }

    if copies >= 3 { return (size, copies) }
  }

  (1, 1)
}
