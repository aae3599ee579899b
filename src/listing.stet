// Writes a program back out as assembly, with each instruction's address as its label.
import ./program { Instruction, Program }

pub fn write_program<E>(program: Program, write_line: fn(Str) fails E) {
  for address, instruction in program.code {
    write_line("{"{address}".pad_start(5)}: {describe(instruction, program.names)}")
  }
}

fn describe(instruction: Instruction, names: [Text]) -> Text {
  match instruction {
    :halt => "halt"
    :send(message) => "send {names[message]}"
    :receive(cases) => {
      "receive " + cases.map(case => "{names[case.message]} -> {case.target}").join(", ")
    }
    :sense(sensor, target) => "sense {names[sensor]} -> {target}"
    :move(motion) => "move {names[motion]}"
    :jump(target) => "jump {target}"
    :call(target) => "call {target}"
    :ret => "ret"
    :set(counter, value) => "set c{counter} {value}"
    :add(counter, amount) => "add c{counter} {amount}"
    :sub(counter, amount) => "sub c{counter} {amount}"
    :below(counter, bound, target) => "below c{counter} {bound} -> {target}"
  }
}
