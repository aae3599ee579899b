// Why the outlooks miss no test, and why arms that only differ in idle counters go on alike.
part of idle

import ../meaning { passes, work }
import ../program { NameId }

spec fn has(ways: Ways, counter: Int, depth: Int) -> Bool {
  0 <= counter < counter_count
    and 0 <= depth <= stack_size
    and has_bit(ways, counter_count * depth + counter)
}

spec fn outlook_at(outlooks: [Outlook], address: Int) -> Outlook {
  outlooks.get(address) else Outlook {}
}

// It has each of the other's ways for this counter, at this depth.
spec fn Outlook.keeps(self, other: Outlook, counter: Int, depth: Int) -> Bool {
  (has(@to_test, counter, depth) or not has(other.to_test, counter, depth))
    and (has(@to_return, counter, depth) or not has(other.to_return, counter, depth))
}

spec fn Outlook.includes(self, other: Outlook) -> Bool {
  every counter in 0..counter_count {
    every depth in 0..=stack_size { @keeps(other, counter, depth) }
  }
}

spec fn misses_no_way(code: [Instruction], outlooks: [Outlook]) -> Bool {
  outlooks.size == code.size
    and every address, outlook in outlooks { covers(outlook, code[address], address, outlooks) }
}

// The outlook has each way that begins with this instruction.
spec fn covers(
  outlook: Outlook,
  instruction: Instruction,
  address: Int,
  outlooks: [Outlook],
) -> Bool {
  following = outlook_at(outlooks, address + 1)
  match instruction {
    :halt => true
    :ret => outlook.returns()
    :send(_) | :move(_) | :add(_, _) | :sub(_, _) => outlook.includes(following)
    :jump(target) => outlook.includes(outlook_at(outlooks, target))
    :sense(_, target) =>
      outlook.includes(following) and outlook.includes(outlook_at(outlooks, target))
    :receive(cases) => every case in cases { outlook.includes(outlook_at(outlooks, case.target)) }
    :call(target) => outlook.calls(outlook_at(outlooks, target), following)
    :set(counter, _) => outlook.includes_others(following, counter)
    :below(counter, _, target) => {
      outlook.tests(counter)
        and outlook.includes(following)
        and outlook.includes(outlook_at(outlooks, target))
    }
  }
}

spec fn Outlook.returns(self) -> Bool {
  every counter in 0..counter_count {
    every depth in 0..=stack_size { has(@to_return, counter, depth) }
  }
}

spec fn Outlook.tests(self, counter: Int) -> Bool {
  every depth in 0..=stack_size { has(@to_test, counter, depth) }
}

spec fn Outlook.includes_others(self, other: Outlook, changed: Int) -> Bool {
  every counter in 0..counter_count {
    every depth in 0..=stack_size { counter == changed or @keeps(other, counter, depth) }
  }
}

spec fn Outlook.calls(self, routine: Outlook, after: Outlook) -> Bool {
  every counter in 0..counter_count {
    every depth in 0..stack_size {
      (has(@to_test, counter, depth) or not has(routine.to_test, counter, depth + 1))
        and (@keeps(after, counter, depth) or not has(routine.to_return, counter, depth + 1))
    }
  }
}

// What the outlooks say of a counter, down the whole stack.
spec fn may_test(outlooks: [Outlook], address: Int, calls: [Int], counter: Int) -> Bool {
  decreases calls.size

  outlook = outlook_at(outlooks, address)
  has(outlook.to_test, counter, calls.size)
    or (has(outlook.to_return, counter, calls.size)
      and calls.last() is some(to)
      and may_test(outlooks, to, calls[..calls.size - 1], counter))
}

proof fn finds_every_test(
  program: Program,
  outlooks: [Outlook],
  address: Int,
  calls: [Int],
  counter: Int,
) {
  require misses_no_way(program.code, outlooks),
    calls.size <= stack_size,
    0 <= counter < counter_count
  claim if is_in_use(program, address, calls, counter) {
    may_test(outlooks, address, calls, counter)
  }

  prove every steps: Steps {
    if tests_within(program, address, calls, counter, steps.count) {
      may_test(outlooks, address, calls, counter)
    }
  } by {
    finds_test(program, outlooks, address, calls, counter, steps.count)
  }
}

proof fn finds_test(
  program: Program,
  outlooks: [Outlook],
  address: Int,
  calls: [Int],
  counter: Int,
  steps: Int,
) {
  require misses_no_way(program.code, outlooks),
    calls.size <= stack_size,
    0 <= counter < counter_count
  decreases steps
  claim if tests_within(program, address, calls, counter, steps) {
    may_test(outlooks, address, calls, counter)
  }

  if steps > 0 and program.code.get(address) is some(instruction) {
    finds_test(program, outlooks, address + 1, calls, counter, steps - 1)
    match instruction {
      :jump(target) | :sense(_, target) | :below(_, _, target) =>
        finds_test(program, outlooks, target, calls, counter, steps - 1)
      :receive(cases) => {
        if cases.first_where(case => tests_within(program, case.target, calls, counter, steps - 1))
            is some(case) {
          finds_test(program, outlooks, case.target, calls, counter, steps - 1)
        }
      }
      :call(target) if calls.size < stack_size => {
        finds_test(program, outlooks, target, calls + [address + 1], counter, steps - 1)
      }
      :ret if calls.size > 0 => finds_test(
        program,
        outlooks,
        calls[calls.size - 1],
        calls[..calls.size - 1],
        counter,
        steps - 1,
      )
      else => {}
    }
  }
}

proof fn has_steps(program: Program, from: Status, counter: Int, steps: Steps) {
  claim if tests_within(program, from.address, from.calls, counter, steps.count) {
    is_in_use(program, from.address, from.calls, counter)
  }
}

// A counter that's in use after a step was in use before it, unless the step set it.
proof fn was_in_use(program: Program, from: Status, to: Status, counter: Int) {
  spec instruction = meaning.next_instruction(program, from)

  require meaning.works_to(program, from, to)
    or any message: NameId { passes(program, from, message, to) }

  claim if is_in_use(program, to.address, to.calls, counter) {
    is_in_use(program, from.address, from.calls, counter)
      or (instruction is :set(changed, _) and changed == counter)
  }

  prove every steps: Steps {
    if tests_within(program, to.address, to.calls, counter, steps.count) {
      is_in_use(program, from.address, from.calls, counter)
        or (instruction is :set(changed, _) and changed == counter)
    }
  } by {
    has_steps(program, from, counter, Steps { count: steps.count + 1 })
  }
}

pub proof fn work_alike(program: Program, a: Status, b: Status, is_sensor_on: Bool) {
  require are_alike(program, a, b)
  claim if work(program, a, is_sensor_on) is some(next_a) {
    work(program, b, is_sensor_on) is some(next_b) and are_alike(program, next_a, next_b)
  }

  if meaning.next_instruction(program, a) is :below(tested, _, _) {
    has_steps(program, a, tested, Steps { count: 1 })
  }

  if work(program, a, is_sensor_on) is some(next) {
    // A counter in which they differ is idle, and stays so until it's set.
    prove every counter in 0..counter_count {
      if is_in_use(program, next.address, next.calls, counter) {
        work(program, b, is_sensor_on) is some(other)
          and other.counters[counter] == next.counters[counter]
      }
    } by {
      was_in_use(program, a, next, counter)
    }
  }
}

pub proof fn pass_alike(program: Program, a: Status, b: Status, message: NameId, to: Int) {
  require are_alike(program, a, b), passes(program, a, message, a.at(to))
  claim are_alike(program, a.at(to), b.at(to))

  prove every counter in 0..counter_count {
    if is_in_use(program, to, a.calls, counter) { is_in_use(program, a.address, a.calls, counter) }
  } by {
    was_in_use(program, a, a.at(to), counter)
  }
}
