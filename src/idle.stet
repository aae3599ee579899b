// Finds where each counter is idle, which is wherever no way onward reaches a `below` on it before
// a `set` of it. Its value there makes no difference to what the arm does.
import arrays
import ./controller { Controller, stack_size }
import ./memory { Budget }
import ./program { Address, Counter, Instruction, Program, counter_count }

// A way onward is open while the stack has fewer calls than this, since its own calls need room.
type Limit = u8 where it <= stack_size + 1

const always: Limit = stack_size + 1

// The ways from an instruction that don't set a counter: to a test of it before the current routine
// returns, and to that return. Neither depends on who called the routine.
type Ways { to_test: Limit = 0, to_return: Limit = 0 }

type Outlook = [Ways; counter_count]

const no_ways: Outlook = [Ways {}; counter_count]

// The outlook from each of a program's instructions.
pub type Idleness { outlooks: List<Outlook> }

// The instructions that can go on to each one.
type Sources { starts: List<u32>, addresses: List<Address> }

const outlook_bytes = 8

// What the sources and the queue take, apart from the outlooks.
const instruction_bytes = 9
const source_bytes = 2

pub fn Idleness.new(program: Program, budget: Budget) -> Idleness {
  code = program.code
  sources = Sources.new(code, budget.less(code.size * (outlook_bytes + instruction_bytes)))
  outlooks = find_outlooks(code, sources)
  if not is_complete(code, outlooks) { panic("every way onward has been followed") }
  Idleness { outlooks }
}

pub fn Idleness.bytes(self) -> Size { @outlooks.size * outlook_bytes }

// A routine's return leads on to its caller's ways, and so on down the stack.
pub fn Idleness.is_idle(self, controller: Controller, counter: Counter) -> Bool {
  var address = controller.address, calls = controller.calls()
  loop {
    ways = @outlooks[address][counter]
    if calls.size < ways.to_test { return false }
    if calls.size >= ways.to_return { return true }
    address = calls.last() else return true
    calls = calls[..calls.size - 1]
  }
}

// Spreads backward from the tests and the returns. An outlook only grows, and has few values, so
// the work is in proportion to the program's size.
fn find_outlooks(code: [Instruction], sources: Sources) -> List<Outlook> {
  var outlooks = List.filled(code.size, no_ways)
  var queue = Deque<Address>(), is_queued = List.filled(code.size, false)
  for address, instruction in code {
    if instruction is :below(_, _, _) | :ret {
      outlooks[address] = outlook_from(code, outlooks, address)
      is_queued[address] = true
      queue.push_back(u16(address))
    }
  }

  while queue.pop_front() is some(changed) {
    is_queued[changed] = false
    for source in sources.of(changed) {
      // There's no need to look at a receive's other cases again.
      outlook = if code[source] is :receive(_) {
        either(outlooks[source], outlooks[changed])
      } else {
        outlook_from(code, outlooks, source)
      }

      if outlook == outlooks[source] { continue }
      outlooks[source] = outlook
      if not replace(edit is_queued[source], true) { queue.push_back(source) }
    }
  }

  outlooks
}

// That search isn't proved, so this checks its answer, in one pass over the program.
fn is_complete(code: [Instruction], outlooks: [Outlook]) -> Bool {
  outlooks.size == code.size
    and every address, outlook in outlooks { outlook == outlook_from(code, outlooks, address) }
}

// Works out an instruction's outlook from those of the instructions that it can go on to.
fn outlook_from(code: [Instruction], outlooks: [Outlook], address: Size) -> Outlook {
  var outlook = no_ways
  match code[address] {
    :halt => {}
    :ret => outlook = [Ways { to_return: always }; counter_count]
    :send(_) | :move(_) | :add(_, _) | :sub(_, _) => outlook = outlooks[address + 1]
    :jump(target) => outlook = outlooks[target]
    :receive(cases) => for case in cases { outlook = either(outlook, outlooks[case.target]) }
    :sense(_, target) => outlook = either(outlooks[address + 1], outlooks[target])
    :call(target) => {
      outlook = arrays.filled_by(c => through_call(outlooks[target][c], outlooks[address + 1][c]))
    }
    :set(counter, _) => {
      outlook = outlooks[address + 1]
      outlook[counter] = Ways {}
    }
    :below(counter, _, target) => {
      outlook = either(outlooks[address + 1], outlooks[target])
      outlook[counter].to_test = always
    }
  }

  outlook
}

fn either(a: Outlook, b: Outlook) -> Outlook {
  arrays.filled_by(c => Ways {
    to_test: max(a[c].to_test, b[c].to_test),
    to_return: max(a[c].to_return, b[c].to_return),
  })
}

// The routine runs with one more call on the stack, and the ways after it need it to return.
fn through_call(routine: Ways, after: Ways) -> Ways {
  (to_test, back) = (max(routine.to_test, 1) - 1, max(routine.to_return, 1) - 1)
  Ways { to_test: max(to_test, min(back, after.to_test)), to_return: min(back, after.to_return) }
}

// A counting sort of the instructions by where they can go on to.
fn Sources.new(code: [Instruction], budget: Budget) -> Sources {
  var starts = List.filled(code.size + 1, u32(0))
  for address, instruction in code {
    for target in instruction.continuations(address) { starts[target] += 1 }
  }

  for address in 1..starts.size { starts[address] += starts[address - 1] }
  budget.check(Int(starts[code.size]) * source_bytes)

  var addresses = List.filled(starts[code.size], Address(0))
  for address, instruction in code {
    for target in instruction.continuations(address) {
      starts[target] -= 1
      addresses[starts[target]] = u16(address)
    }
  }

  Sources { starts, addresses }
}

fn Sources.of(self, address: Size) -> [Address] {
  @addresses[@starts[address]..@starts[address + 1]]
}
