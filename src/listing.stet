// Prints a program, or the machine that it reduces to.
import ./arm { Arm }
import ./program { Instruction, Program }

// The listing is valid assembly, with each instruction's address as its label.
pub fn write_program<E>(program: Program, write_line: fn(Str) fails E) {
  for address, instruction in program.code {
    write_line("{"{address}".pad_start(5)}: {describe(instruction, program.names)}")
  }
}

pub fn write_machine<E>(arm: Arm, write_line: fn(Str) fails E) {
  write_line("start in s{arm.machine.start}")
  for id, state in arm.machine.states {
    write_line("s{id} at {state.address}: {arm.machine.describe(id, arm.program.names)}")
  }
}

fn describe(instruction: Instruction, names: [Text]) -> Text {
  match instruction {
    :halt => "halt"
    :send(message) => "send {names[message]}"
    :receive(cases) => {
      "receive " + cases.map(case => "{names[case.message]} -> {case.target}").join(", ")
    }
    :sense(sensor, target) => "sense {names[sensor]} -> {target}"
    :move(motion) => "move {names[motion]}"
    :jump(target) => "jump {target}"
    :call(target) => "call {target}"
    :ret => "ret"
    :set(counter, value) => "set c{counter} {value}"
    :add(counter, amount) => "add c{counter} {amount}"
    :sub(counter, amount) => "sub c{counter} {amount}"
    :below(counter, bound, target) => "below c{counter} {bound} -> {target}"
  }
}
