// The instruction set of an arm's controller, and what makes a program well formed.
must not panic

pub const counter_count = 4

// These limits are the widths of the bytecode's fields.
pub const max_instructions = 65_535
pub const max_names = 65_535
pub const max_name_size = 255
pub const max_cases = 255

pub type Address = u16  // The position of an instruction in its program.
pub type NameId = u16  // The position of a message's, a sensor's or a motion's name in its program.
pub type Counter = u8 where it < counter_count

// A message that a receive accepts, and where the program continues after it.
pub data Case { message: NameId, target: Address }

pub type Instruction =
  | halt
  | send(message: NameId)
  | receive(cases: List<Case>)
  | sense(sensor: NameId, target: Address)
  | move(motion: NameId)
  | jump(target: Address)
  | call(target: Address)
  | ret
  | set(counter: Counter, value: u16)
  | add(counter: Counter, amount: u16)
  | sub(counter: Counter, amount: u16)
  | below(counter: Counter, bound: u16, target: Address)

// A program that's well formed, since `Program.new` is the only way to make one.
pub type Program { pub readonly names: List<Text>, pub readonly code: List<Instruction> }
  claim is_well_formed(@names, @code)
  // Every size fits its field in the bytecode.
  claim @names.size <= max_names and @code.size <= max_instructions
  claim every name in @names { name.size <= max_name_size }
  claim every instruction in @code {
    if instruction is :receive(cases) { cases.size <= max_cases }
  }

pub type Flaw =
  | empty
  | too_large
  | invalid_name(position: Size)
  | repeated_name(position: Size)
  | instruction(address: Size, flaw: InstructionFlaw)

pub table InstructionFlaw | description: Str {
  unknown_name            | "uses a name that the program doesn't have"
  leaves_program          | "can continue past the end of the program"
  case_count              | "has to accept from 1 to 255 messages"
  repeated_case           | "accepts the same message twice"
}

Flaw is Shown {
  fn text(self) -> Text {
    match self {
      :empty => "the program has no instructions"
      :too_large => "a program can have at most 65535 instructions and 65535 names"
      :invalid_name(position) => "name {position} isn't a valid name"
      :repeated_name(position) => "name {position} repeats an earlier one"
      :instruction(address, flaw) => "instruction {address} {flaw.description}"
    }
  }
}

pub fn is_name(word: [u8]) -> Bool {
  1 <= word.size <= max_name_size and word.all(c => c.is_letter() or c.is_digit() or c == '_')
}

pub fn Program.new(take names: List<Text>, take code: List<Instruction>) -> Program {
  // Every well-formed program is accepted as it is, and no other.
  claim succeeds == is_well_formed(old names, old code)
  claim if succeeds { result.names == old names and result.code == old code }

  if code.is_empty() { fail Flaw.empty }
  if code.size > max_instructions or names.size > max_names { fail Flaw.too_large }

  check_names(names)
  for address, instruction in code {
    if instruction.flaw(address, names.size, code.size) is some(flaw) {
      fail Flaw.instruction(address, flaw)
    }
  }

  Program { names, code }
}

// What a name and an instruction take at most, apart from their letters and their cases. A name's
// includes its entry in the table that finds repeats, or in the one that matches the partner's.
pub const name_bytes = 96
pub const instruction_bytes = 64

// A generous estimate of the memory that the program takes.
pub fn Program.bytes(self) -> Size {
  @names.sum(name => name_bytes + name.size) + @code.sum(instruction => instruction.bytes())
}

fn Instruction.bytes(self) -> Size {
  require if self is :receive(cases) { cases.size <= max_cases }
  claim result <= instruction_bytes + 5 * max_cases

  if self is :receive(cases) { instruction_bytes + 5 * cases.size } else { 32 }
}

fn check_names(names: [Text]) {
  claim succeeds == are_valid_names(names)

  var seen = Set<Str>()
  for position, name in names {
    invariant every other: Text { seen.has(other) == names[..position].has(other) }

    if not is_name(name) { fail Flaw.invalid_name(position) }
    if not seen.add(name) { fail Flaw.repeated_name(position) }
  }
}

fn Instruction.flaw(self, address: Size, name_count: Size, code_size: Size) -> InstructionFlaw? {
  claim (result is none) == @is_valid(address, name_count, code_size)

  if self is :receive(cases) {
    if not 1 <= cases.size <= max_cases { return :case_count }
    if Set.of(@names()).size < cases.size { return :repeated_case }
  }

  if @names().any(name => name >= name_count) { return :unknown_name }
  if @continuations(address).any(target => target >= code_size) { return :leaves_program }
  none
}

fn Instruction.names(self) -> List<NameId> {
  match self {
    :send(name) | :sense(name, _) | :move(name) => [name]
    :receive(cases) => cases.map(case => case.message)
    :halt | :jump(_) | :call(_) | :ret => []
    :set(_, _) | :add(_, _) | :sub(_, _) | :below(_, _, _) => []
  }
}

// Where the program can go after this instruction. A return's address is counted with its call.
pub fn Instruction.continuations(self, address: Size) -> List<Int> {
  match self {
    :halt | :ret => []
    :jump(target) => [target]
    :receive(cases) => cases.map(case => Int(case.target))
    :sense(_, target) | :call(target) | :below(_, _, target) => [address + 1, target]
    :send(_) | :move(_) | :set(_, _) | :add(_, _) | :sub(_, _) => [address + 1]
  }
}

// The rest of this file defines the words that the claims use.

pub spec fn is_well_formed(names: [Text], code: [Instruction]) -> Bool {
  names.size <= max_names
    and are_valid_names(names)
    and 1 <= code.size <= max_instructions
    and every address, instruction in code { instruction.is_valid(address, names.size, code.size) }
}

spec fn are_valid_names(names: [Text]) -> Bool {
  every j, name in names {
    is_name(name) and every i in 0..j { names[i] != name }
  }
}

// Its names and its targets are in range, and so is the next instruction if it can go on to that.
spec fn Instruction.is_valid(self, address: Int, name_count: Int, code_size: Int) -> Bool {
  has_next = address + 1 < code_size
  match self {
    :halt | :ret => true
    :send(name) | :move(name) => name < name_count and has_next
    :receive(cases) => {
      1 <= cases.size <= max_cases
        and messages_differ(cases)
        and every case in cases { case.message < name_count and case.target < code_size }
    }
    :sense(name, target) => name < name_count and target < code_size and has_next
    :jump(target) => target < code_size
    :call(target) | :below(_, _, target) => target < code_size and has_next
    :set(_, _) | :add(_, _) | :sub(_, _) => has_next
  }
}

spec fn messages_differ(cases: [Case]) -> Bool {
  every j, case in cases {
    every i in 0..j { cases[i].message != case.message }
  }
}
