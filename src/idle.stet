// Finds where each counter is idle, which is wherever no way onward reaches a `below` on it before
// a `set` of it. Its value there makes no difference to what the arm does.
part proofs/idle

import ./controller { Controller, is_inside, stack_size }
import ./meaning { Status, Steps }
import ./memory { Budget }
import ./program { Address, Counter, Instruction, Program, counter_count }

// Has a bit for each counter at each depth of the stack, since a way may need room for its calls.
type Ways = u64

const all_ways: Ways = (1 << (counter_count * (stack_size + 1))) - 1

// Whether there's a way from an instruction that doesn't set a counter, and reaches a test of it
// before the current routine returns, or reaches that return. Neither depends on the caller.
type Outlook { to_test: Ways = 0, to_return: Ways = 0 }

// The outlook from each of a program's instructions.
pub type Idleness { pub readonly program: ProofOnly<Program>, outlooks: List<Outlook> }
  claim misses_no_way(@program.code, @outlooks)

// The instructions that can go on to each one.
type Sources { starts: List<u32>, addresses: List<Address> }

const outlook_bytes = 16

// What the sources and the queue take, apart from the outlooks.
const instruction_bytes = 9
const source_bytes = 2

pub fn Idleness.new(program: Program, budget: Budget) -> Idleness {
  claim if succeeds { result.program == program }

  code = program.code
  sources = Sources.new(code, budget.less(code.size * (outlook_bytes + instruction_bytes)))
  outlooks = find_outlooks(code, sources)
  if not is_complete(code, outlooks) { panic("every way onward has been followed") }
  Idleness { program: proof_only(program), outlooks }
}

pub fn Idleness.bytes(self) -> Size { @outlooks.size * outlook_bytes }

// Clears the idle counters, so that controllers which only differ in those become equal.
pub fn Idleness.forget(self, controller: Controller) -> Controller {
  proved require is_inside(@program, controller.status())
  claim are_alike(@program, result.status(), controller.status())
  claim never panics

  var kept = controller
  for counter, value in controller.counters {
    invariant are_alike(@program, kept.status(), controller.status())

    if value != 0 and @is_idle(controller, u8(counter)) { kept.clear(u8(counter)) }
  }

  kept
}

// A routine's return leads on to its caller's ways, and so on down the stack.
fn Idleness.is_idle(self, controller: Controller, counter: Counter) -> Bool {
  spec status = controller.status()

  proved require is_inside(@program, status)
  claim if result {
    not is_in_use(@program, status.address, status.calls, counter)
  }

  claim never panics

  proof finds_every_test(@program, @outlooks, status.address, status.calls, counter)
  var address = controller.address, calls = controller.calls()
  loop {
    invariant calls.size <= status.calls.size and address < @outlooks.size
    invariant if is_in_use(@program, status.address, status.calls, counter) {
      may_test(@outlooks, address, status.calls[..calls.size], counter)
    }

    outlook = @outlooks[address]
    if has_way(outlook.to_test, counter, calls.size) { return false }
    if not has_way(outlook.to_return, counter, calls.size) { return true }
    address = calls.last() else return true
    calls = calls[..calls.size - 1]
  }
}

// Spreads backward from the tests and the returns. An outlook only grows, and has 72 bits, so
// the work is in proportion to the program's size.
fn find_outlooks(code: [Instruction], sources: Sources) -> List<Outlook> {
  var outlooks = List.filled(code.size, Outlook {})
  var queue = Deque<Address>(), is_queued = List.filled(code.size, false)
  for address, instruction in code {
    if instruction is :below(_, _, _) | :ret {
      outlooks[address] = outlook_from(code, outlooks, address)
      is_queued[address] = true
      queue.push_back(u16(address))
    }
  }

  while queue.pop_front() is some(changed) {
    is_queued[changed] = false
    for source in sources.of(changed) {
      // There's no need to look at a receive's other cases again.
      outlook = if code[source] is :receive(_) {
        either(outlooks[source], outlooks[changed])
      } else {
        outlook_from(code, outlooks, source)
      }

      if outlook == outlooks[source] { continue }
      outlooks[source] = outlook
      if not replace(edit is_queued[source], true) { queue.push_back(source) }
    }
  }

  outlooks
}

// That search isn't proved, so this checks its answer, in one pass over the program.
fn is_complete(code: [Instruction], outlooks: [Outlook]) -> Bool {
  claim if result { misses_no_way(code, outlooks) }

  outlooks.size == code.size
    and every address, outlook in outlooks { outlook == outlook_from(code, outlooks, address) }
}

// Works out an instruction's outlook from those of the instructions that it can go on to.
fn outlook_from(code: [Instruction], outlooks: [Outlook], address: Size) -> Outlook {
  claim address < code.size and covers(result, code[address], address, outlooks)

  match code[address] {
    :halt => Outlook {}
    :ret => Outlook { to_return: all_ways }
    :send(_) | :move(_) | :add(_, _) | :sub(_, _) => outlooks[address + 1]
    :jump(target) => outlooks[target]
    :sense(_, target) => either(outlooks[address + 1], outlooks[target])
    :receive(cases) => {
      var outlook = Outlook {}
      for position, case in cases {
        invariant every done in cases[..position] {
          outlook.includes(outlook_at(outlooks, done.target))
        }

        outlook = either(outlook, outlooks[case.target])
      }

      outlook
    }
    :call(target) => through_call(outlooks[target], outlooks[address + 1])
    :set(counter, _) => outlooks[address + 1].only(~ways_of(counter))
    :below(counter, _, target) => {
      onward = either(outlooks[address + 1], outlooks[target])
      either(onward, Outlook { to_test: ways_of(counter) })
    }
  }
}

fn either(a: Outlook, b: Outlook) -> Outlook {
  claim result.includes(a) and result.includes(b)

  Outlook { to_test: a.to_test | b.to_test, to_return: a.to_return | b.to_return }
}

fn Outlook.only(self, ways: Ways) -> Outlook {
  Outlook { to_test: @to_test & ways, to_return: @to_return & ways }
}

// The routine runs one call deeper, and the ways after the call need it to return.
fn through_call(routine: Outlook, after: Outlook) -> Outlook {
  inside = Outlook { to_test: routine.to_test >> counter_count }
  either(inside, after.only(routine.to_return >> counter_count))
}

fn has_way(ways: Ways, counter: Counter, depth: Size) -> Bool {
  proved require depth <= stack_size
  claim result == has(ways, counter, depth)

  ((ways >> (counter_count * depth + counter)) & 1) == 1
}

// A counter's bit at every depth.
fn ways_of(counter: Counter) -> Ways { u64(0x1_1111_1111) << counter }

// A counting sort of the instructions by where they can go on to.
fn Sources.new(code: [Instruction], budget: Budget) -> Sources {
  var starts = List.filled(code.size + 1, u32(0))
  for address, instruction in code {
    for target in targets_of(instruction, address) { starts[target] += 1 }
  }

  for address in 1..starts.size { starts[address] += starts[address - 1] }
  budget.check(Int(starts[code.size]) * source_bytes)

  var addresses = List.filled(starts[code.size], Address(0))
  for address, instruction in code {
    for target in targets_of(instruction, address) {
      starts[target] -= 1
      addresses[starts[target]] = u16(address)
    }
  }

  Sources { starts, addresses }
}

// A wide receive's cases tend to share their targets.
fn targets_of(instruction: Instruction, address: Size) -> List<Int> {
  var targets = instruction.continuations(address)
  targets.dedup()
  targets
}

fn Sources.of(self, address: Size) -> [Address] {
  @addresses[@starts[address]..@starts[address + 1]]
}

// The rest of this file defines the words that the claims use.

// They differ at most in counters that are idle.
pub spec fn are_alike(program: Program, a: Status, b: Status) -> Bool {
  a.address == b.address and a.calls == b.calls and every counter in 0..counter_count {
    a.counters[counter] == b.counters[counter]
      or not is_in_use(program, a.address, a.calls, counter)
  }
}

// Some way onward reaches a `below` on the counter before a `set` of it.
pub spec fn is_in_use(program: Program, address: Int, calls: [Int], counter: Int) -> Bool {
  opaque
  any steps: Steps { tests_within(program, address, calls, counter, steps.count) }
}

spec fn tests_within(
  program: Program,
  address: Int,
  calls: [Int],
  counter: Int,
  steps: Int,
) -> Bool {
  decreases steps

  if steps <= 0 { return false }
  (following, left) = (address + 1, steps - 1)
  match program.code.get(address) else :halt {
    :halt => false
    :send(_) | :move(_) | :add(_, _) | :sub(_, _) =>
      tests_within(program, following, calls, counter, left)
    :jump(target) => tests_within(program, target, calls, counter, left)
    :receive(cases) => any case in cases {
      tests_within(program, case.target, calls, counter, left)
    }
    :call(target) =>
      calls.size < stack_size and tests_within(program, target, calls + [following], counter, left)
    :ret =>
      calls.last() is some(to) and tests_within(program, to, calls[..calls.size - 1], counter, left)
    :set(changed, _) =>
      changed != counter and tests_within(program, following, calls, counter, left)
    :below(tested, _, _) if tested == counter => true
    :sense(_, target) | :below(_, _, target) => {
      tests_within(program, following, calls, counter, left)
        or tests_within(program, target, calls, counter, left)
    }
  }
}
