import ./assembler { assemble }
import ./helpers { every_instruction }

test "a listing assembles to the same program" {
  var text = ""
  write_program(assemble(every_instruction), line => text.add("{line}\n"))
  expect text.starts_with("    0: send offer\n    1: receive yes -> 2, no -> 0\n")
  expect assemble(text) == assemble(every_instruction)
}
