// A compiled program's file format. Every u16 is little-endian.
//
//   4 bytes  "ARM", and the version, which is 1
//   u16      the number of names. Each follows as a u8 size and that many bytes
//   u16      the number of instructions. Each follows as a u8 opcode and its operands
//
// An operand is a u16, except that a counter is a u8. A receive has a u8 number of cases, and then
// a message and a target for each. Nothing may follow the last instruction.
must not panic

import cursor { Cursor }
import ./program { Case, Counter, Flaw, Instruction, Program, max_cases }

const header: [u8; 4] = ['A', 'R', 'M', 1]

// A byte of a name or a case is held in the file and in the program, which rounds its blocks up.
pub const loading_factor = 3

pub type Damage =
  | wrong_header
  | truncated
  | unknown_opcode(offset: Size)
  | unknown_counter(offset: Size)
  | trailing_bytes(offset: Size)

Damage is Shown {
  fn text(self) -> Text {
    match self {
      :wrong_header => "it isn't a compiled arm program of version 1"
      :truncated => "the program is cut short"
      :unknown_opcode(offset) => "unknown opcode at byte {offset}"
      :unknown_counter(offset) => "unknown counter at byte {offset}"
      :trailing_bytes(offset) => "there's more data after the last instruction, at byte {offset}"
    }
  }
}

// Fails with Damage if the bytes aren't in this format, and with a Flaw if the program is ill
// formed.
pub fn decode(bytes: [u8]) -> Program {
  if not bytes.starts_with(header) { fail Damage.wrong_header }
  var input = cursor.new(bytes)
  read_program(edit input) catch cursor.Error(_) { fail Damage.truncated }
}

// The most that a file of this size and the program in it can take. Each name and each instruction
// has at least one byte of the file.
pub fn loading_bytes(file_size: Size) -> Int {
  loading_factor * file_size
    + min(file_size, program.max_names) * program.name_bytes
    + min(file_size, program.max_instructions) * program.instruction_bytes
}

fn read_program(edit input: Cursor) -> Program {
  _ = input.bytes(header.size)

  var names = List<Text>(), code = List<Instruction>()
  for position in 0..Int(input.le16()) {
    size = input.u8()
    names.push(input.bytes(size).utf8() else fail Flaw.invalid_name(position))
  }

  for _ in 0..input.le16() { code.push(read_instruction(edit input)) }
  if not input.is_at_end() { fail Damage.trailing_bytes(input.position()) }
  Program.new(names, code)
}

fn read_instruction(edit input: Cursor) -> Instruction {
  offset = input.position()
  match input.u8() {
    0x00 => :halt
    0x01 => :send(input.le16())
    0x02 => :receive(read_cases(edit input))
    0x03 => :sense(input.le16(), input.le16())
    0x04 => :move(input.le16())
    0x05 => :jump(input.le16())
    0x06 => :call(input.le16())
    0x07 => :ret
    0x08 => :set(read_counter(edit input), input.le16())
    0x09 => :add(read_counter(edit input), input.le16())
    0x0a => :sub(read_counter(edit input), input.le16())
    0x0b => :below(read_counter(edit input), input.le16(), input.le16())
    else => fail Damage.unknown_opcode(offset)
  }
}

fn read_cases(edit input: Cursor) -> List<Case> {
  count = input.u8()
  List.filled_by(count, _ => Case { message: input.le16(), target: input.le16() })
}

fn read_counter(edit input: Cursor) -> Counter {
  offset = input.position()
  Counter.of(input.u8()) else fail Damage.unknown_counter(offset)
}

pub fn encode(program: Program) -> List<u8> {
  var output: List<u8> = header
  output.put_le16(u16(program.names.size))
  for name in program.names {
    output.push(u8(name.size))
    output.extend(name)
  }

  output.put_le16(u16(program.code.size))
  for instruction in program.code { write_instruction(edit output, instruction) }
  output
}

fn write_instruction(edit output: List<u8>, instruction: Instruction) {
  proved require if instruction is :receive(cases) { cases.size <= max_cases }

  match instruction {
    :halt => write(edit output, [0x00], [])
    :send(message) => write(edit output, [0x01], [message])
    :receive(cases) => {
      write(edit output, [0x02, u8(cases.size)], [])
      for case in cases { write(edit output, [], [case.message, case.target]) }
    }
    :sense(sensor, target) => write(edit output, [0x03], [sensor, target])
    :move(motion) => write(edit output, [0x04], [motion])
    :jump(target) => write(edit output, [0x05], [target])
    :call(target) => write(edit output, [0x06], [target])
    :ret => write(edit output, [0x07], [])
    :set(counter, value) => write(edit output, [0x08, counter], [value])
    :add(counter, amount) => write(edit output, [0x09, counter], [amount])
    :sub(counter, amount) => write(edit output, [0x0a, counter], [amount])
    :below(counter, bound, target) => write(edit output, [0x0b, counter], [bound, target])
  }
}

fn write(edit output: List<u8>, bytes: [u8], words: [u16]) {
  output.extend(bytes)
  for word in words { output.put_le16(word) }
}
