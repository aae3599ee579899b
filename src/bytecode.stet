// A compiled program's file format. Every u16 is little-endian.
//
//   4 bytes  "ARM", and the version, which is 1
//   u16      the number of names. Each follows as a u8 size and that many bytes
//   u16      the number of instructions. Each follows as a u8 opcode and its operands
//
// An operand is a u16, except that a counter is a u8. A receive has a u8 number of cases, and then
// a message and a target for each. Nothing may follow the last instruction.
must not panic

import cursor { Cursor }
import ./program { Case, Counter, Flaw, Instruction, Program, max_cases }

pub const header: [u8; 4] = ['A', 'R', 'M', 1]

// The longest names, and the receives with the most cases.
const max_file_size = header.size
  + (2 + program.max_names * (1 + program.max_name_size))
  + (2 + program.max_instructions * (2 + 4 * max_cases))

// A byte of a name or a case is held in the file and in the program, which rounds its blocks up.
pub const loading_factor = 3

pub type Damage =
  | wrong_header
  | oversized
  | truncated
  | unknown_opcode(offset: Size)
  | unknown_counter(offset: Size)
  | trailing_bytes(offset: Size)

Damage is Shown {
  fn text(self) -> Text {
    match self {
      :wrong_header => "it isn't a compiled arm program of version 1"
      :oversized => "it's larger than any program can be"
      :truncated => "the program is cut short"
      :unknown_opcode(offset) => "unknown opcode at byte {offset}"
      :unknown_counter(offset) => "unknown counter at byte {offset}"
      :trailing_bytes(offset) => "there's more data after the last instruction, at byte {offset}"
    }
  }
}

// Fails with Damage if the bytes aren't in this format, and with a Flaw if the program is ill
// formed.
pub fn decode(bytes: [u8]) -> Program {
  // A file is only accepted if it is exactly the program's bytecode.
  claim if succeeds { bytes == file_of(result) }

  if not bytes.starts_with(header) { fail Damage.wrong_header }
  var input = cursor.new(bytes)
  read_program(edit input) catch cursor.Error(_) { fail Damage.truncated }
}

// Fails with the Damage that shows in a file's first bytes and its size.
pub fn check_outline(start: [u8], file_size: Int) {
  if not start.starts_with(header) { fail Damage.wrong_header }
  if file_size > max_file_size { fail Damage.oversized }
}

// The most that a file of this size and the program in it can take. Each name and each instruction
// has at least one byte of the file.
pub fn loading_bytes(file_size: Size) -> Int {
  loading_factor * file_size
    + min(file_size, program.max_names) * program.name_bytes
    + min(file_size, program.max_instructions) * program.instruction_bytes
}

fn read_program(edit input: Cursor) -> Program {
  claim if succeeds and (old input.rest).starts_with(header) { old input.rest == file_of(result) }

  _ = input.bytes(header.size)

  names = read_names(edit input)
  code = read_code(edit input)
  if not input.is_at_end() { fail Damage.trailing_bytes(input.position()) }
  Program.new(names, code)
}

fn read_names(edit input: Cursor) -> List<Text> {
  claim if succeeds {
    old input.rest == word_of(result.size) + bytes_of_names(result) + input.rest
  }

  var names = List<Text>()
  count = input.le16()
  for position in 0..Int(count) {
    invariant names.size == position
      and old input.rest == word_of(count) + bytes_of_names(names) + input.rest

    size = input.u8()
    names.push(input.bytes(size).utf8() else fail Flaw.invalid_name(position))
  }

  names
}

fn read_code(edit input: Cursor) -> List<Instruction> {
  claim if succeeds {
    old input.rest == word_of(result.size) + bytes_of_code(result) + input.rest
  }

  var code = List<Instruction>()
  count = input.le16()
  for address in 0..count {
    invariant code.size == address
      and old input.rest == word_of(count) + bytes_of_code(code) + input.rest

    code.push(read_instruction(edit input))
  }

  code
}

fn read_instruction(edit input: Cursor) -> Instruction {
  claim if succeeds { old input.rest == bytes_of(result) + input.rest }

  offset = input.position()
  match input.u8() {
    0x00 => :halt
    0x01 => :send(input.le16())
    0x02 => :receive(read_cases(edit input))
    0x03 => :sense(input.le16(), input.le16())
    0x04 => :move(input.le16())
    0x05 => :jump(input.le16())
    0x06 => :call(input.le16())
    0x07 => :ret
    0x08 => :set(read_counter(edit input), input.le16())
    0x09 => :add(read_counter(edit input), input.le16())
    0x0a => :sub(read_counter(edit input), input.le16())
    0x0b => :below(read_counter(edit input), input.le16(), input.le16())
    else => fail Damage.unknown_opcode(offset)
  }
}

fn read_cases(edit input: Cursor) -> List<Case> {
  claim if succeeds {
    old input.rest == [low_byte(result.size)] + bytes_of_cases(result) + input.rest
  }

  var cases = List<Case>()
  count = input.u8()
  cases.reserve_exact(count)
  for position in 0..count {
    invariant cases.size == position
      and old input.rest == [count] + bytes_of_cases(cases) + input.rest

    cases.push(Case { message: input.le16(), target: input.le16() })
  }

  cases
}

fn read_counter(edit input: Cursor) -> Counter {
  offset = input.position()
  Counter.of(input.u8()) else fail Damage.unknown_counter(offset)
}

pub fn encode(program: Program) -> List<u8> {
  var output: List<u8> = header
  output.put_le16(u16(program.names.size))
  for name in program.names {
    output.push(u8(name.size))
    output.extend(name)
  }

  output.put_le16(u16(program.code.size))
  for instruction in program.code { write_instruction(edit output, instruction) }
  output
}

fn write_instruction(edit output: List<u8>, instruction: Instruction) {
  proved require if instruction is :receive(cases) { cases.size <= max_cases }

  match instruction {
    :halt => write(edit output, [0x00], [])
    :send(message) => write(edit output, [0x01], [message])
    :receive(cases) => {
      write(edit output, [0x02, u8(cases.size)], [])
      for case in cases { write(edit output, [], [case.message, case.target]) }
    }
    :sense(sensor, target) => write(edit output, [0x03], [sensor, target])
    :move(motion) => write(edit output, [0x04], [motion])
    :jump(target) => write(edit output, [0x05], [target])
    :call(target) => write(edit output, [0x06], [target])
    :ret => write(edit output, [0x07], [])
    :set(counter, value) => write(edit output, [0x08, counter], [value])
    :add(counter, amount) => write(edit output, [0x09, counter], [amount])
    :sub(counter, amount) => write(edit output, [0x0a, counter], [amount])
    :below(counter, bound, target) => write(edit output, [0x0b, counter], [bound, target])
  }
}

fn write(edit output: List<u8>, bytes: [u8], words: [u16]) {
  output.extend(bytes)
  for word in words { output.put_le16(word) }
}

// The rest of this file is the format again, as the claims use it.

spec fn file_of(program: Program) -> [u8] {
  header
    + word_of(program.names.size)
    + bytes_of_names(program.names)
    + word_of(program.code.size)
    + bytes_of_code(program.code)
}

spec fn bytes_of_names(names: [Text]) -> [u8] {
  names.flat_map(name => [low_byte(name.size)] + name.bytes)
}

spec fn bytes_of_code(code: [Instruction]) -> [u8] {
  code.flat_map(instruction => bytes_of(instruction))
}

spec fn bytes_of(instruction: Instruction) -> [u8] {
  match instruction {
    :halt => [0x00]
    :send(message) => [0x01] + word_of(message)
    :receive(cases) => [0x02, low_byte(cases.size)] + bytes_of_cases(cases)
    :sense(sensor, target) => [0x03] + word_of(sensor) + word_of(target)
    :move(motion) => [0x04] + word_of(motion)
    :jump(target) => [0x05] + word_of(target)
    :call(target) => [0x06] + word_of(target)
    :ret => [0x07]
    :set(counter, value) => [0x08, counter] + word_of(value)
    :add(counter, amount) => [0x09, counter] + word_of(amount)
    :sub(counter, amount) => [0x0a, counter] + word_of(amount)
    :below(counter, bound, target) => [0x0b, counter] + word_of(bound) + word_of(target)
  }
}

spec fn bytes_of_cases(cases: [Case]) -> [u8] {
  cases.flat_map(case => word_of(case.message) + word_of(case.target))
}

spec fn word_of(number: Int) -> [u8] { [low_byte(number), low_byte(number / 256)] }

spec fn low_byte(number: Int) -> u8 { u8(number.floor_mod(256)) }
