// What each instruction does to an arm's controller.
import splitmix
import ./meaning { Status }
import ./numbering { Hashed }
import ./program { Address, Counter, NameId, Program, counter_count }

pub const stack_size = 8

type Depth = u8 where it <= stack_size

// Everything that decides what an arm does next, apart from its sensors and its partner.
pub type Controller {
  pub readonly address: Address = 0,
  pub readonly counters: [u16; counter_count] = [0; counter_count],
  depth: Depth = 0,
  // Unused entries are zero, so that calls which have returned don't make two controllers differ.
  stack: [Address; stack_size] = [0; stack_size],
}

pub Controller is Hashed {
  fn hash(self) -> u64 {
    calls = splitmix.mix(splitmix.mix(pack(@stack[4..])) ^ pack(@stack[..4]))
    splitmix.mix(splitmix.mix(calls ^ pack(@counters)) ^ @address)
  }
}

fn pack(words: [u16]) -> u64 {
  require words.size == 4

  u64(words[0]) | (u64(words[1]) << 16) | (u64(words[2]) << 32) | (u64(words[3]) << 48)
}

pub type Activity =
  | working  // It goes on without its partner.
  | sending
  | receiving
  | halted
  | crashed  // It made a call with a full stack, or returned with an empty one.
  | looping  // It will work for ever, whatever its sensors read. One step can't show this.

pub fn Controller.new() -> Controller { Controller {} }

// Where each of its calls returns to, with the latest last.
pub fn Controller.calls(self) -> [Address] { @stack[..@depth] }

pub fn Controller.clear(edit self, counter: Counter) { @counters[counter] = 0 }

// Passes `visit` each way that the next instruction can end, with the message that it takes, if
// any. A receive's are in the order of its cases, and a sensor's are in the order off, on.
pub fn Controller.step<E>(
  self,
  program: Program,
  visit: fn(NameId?, Controller) fails E,
) -> Activity {
  var next = @at(@address + 1)
  match program.code[@address] {
    :halt => return :halted
    :send(message) => {
      visit(message, next)
      return :sending
    }
    :receive(cases) => {
      for case in cases { visit(case.message, @at(case.target)) }
      return :receiving
    }
    :sense(_, target) => {
      visit(none, next)
      next.address = target
    }
    :move(_) => {}
    :jump(target) => next.address = target
    :call(target) => {
      if @depth == stack_size { return :crashed }
      next.stack[@depth] = next.address
      next.depth = @depth + 1
      next.address = target
    }
    :ret => {
      if @depth == 0 { return :crashed }
      next.depth = @depth - 1
      next.address = replace(edit next.stack[@depth - 1], 0)
    }
    :set(counter, value) => next.counters[counter] = value
    :add(counter, amount) => next.counters[counter] = @counters[counter] +% amount
    :sub(counter, amount) => next.counters[counter] = @counters[counter] -% amount
    :below(counter, bound, target) => if @counters[counter] < bound { next.address = target }
  }

  visit(none, next)
  :working
}

fn Controller.at(self, address: Address) -> Controller { Controller { ..self, address } }

// The rest of this file defines the words that the claims use.

pub spec fn Controller.status(self) -> Status {
  Status { address: @address, counters: @counters, calls: @stack[..@depth].map(to => Int(to)) }
}

pub spec fn activity_of(program: Program, status: Status) -> Activity {
  match meaning.next_instruction(program, status) {
    :halt => :halted
    :send(_) => :sending
    :receive(_) => :receiving
    else => if meaning.has_crashed(program, status) { :crashed } else { :working }
  }
}

// The arm is at one of its instructions, and each of its calls returns to one.
pub spec fn is_inside(program: Program, status: Status) -> Bool {
  0 <= status.address < program.code.size
    and every to in status.calls { 0 <= to < program.code.size }
}
