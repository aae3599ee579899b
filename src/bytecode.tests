import codec
import ./assembler { assemble }
import ./helpers { every_instruction }

fn from_hex(text: Str) -> List<u8> {
  codec.from_hex(text.replace(" ", "")) else panic("the test's hex is valid")
}

test "every instruction has its documented encoding" {
  names = "0500 056f66666572 03796573 026e6f 0767726970706564 046c696674"
  messages = "01 0000  02 02 0100 0200 0200 0000"
  branches = "03 0300 0b00  04 0400  06 0700  0b 00 0600 0000  05 0000"
  counters = "08 01 ffff  09 02 0100  0a 03 0200"
  bytes = from_hex("41524d01 {names} 0c00 {messages} {branches} {counters} 07 00")

  expect encode(assemble(every_instruction)) == bytes
  expect decode(bytes) == assemble(every_instruction)
}

test "each kind of damage is named" {
  expect decode("send a\nhalt\n") fails Damage.wrong_header
  expect decode(from_hex("41524d02 0000 0100 00")) fails Damage.wrong_header
  expect decode(from_hex("41524d01 0000 0100 0c")) fails Damage.unknown_opcode(8)
  expect decode(from_hex("41524d01 0000 0200 08040000 00")) fails Damage.unknown_counter(9)
  expect decode(from_hex("41524d01 0000 0100 00 00")) fails Damage.trailing_bytes(9)
  expect decode(from_hex("41524d01 0100 01ff 0100 00")) fails Flaw.invalid_name(0)
  expect decode(from_hex("41524d01 0000 0100 050100")) fails Flaw.instruction(0, :leaves_program)
}

test "the largest program's size is allowed, and no more" {
  largest = 8 + 65_535 * 256 + 65_535 * 1022
  check_outline(header, largest)
  expect check_outline(header, largest + 1) fails Damage.oversized
}

test "a file that's cut short anywhere is refused" {
  bytes = encode(assemble(every_instruction))
  for size in header.size..bytes.size { expect decode(bytes[..size]) fails Damage.truncated }
}

test "a changed byte is refused, or else read as exactly what it now says" {
  original = encode(assemble(every_instruction))
  for offset in 0..original.size {
    for byte in 0..256 {
      var bytes = copy original
      bytes[offset] = u8(byte)
      decoded = decode(bytes) catch _ { continue }
      expect encode(decoded) == bytes
    }
  }
}
