import ./arm { Arm }
import ./assembler
import ./freeze { Freeze }
import ./idle { Idleness }
import ./machine { Machine }
import ./memory { Budget }
import ./program { Program }
import ./unfold { unfold }

pub const plenty = Budget { bytes: 1 << 28 }

// Assembles a program that's written on one line, with a semicolon in place of each line break.
pub fn program_of(source: Str) -> Frozen<Program> {
  Frozen.of(assembler.assemble(source.replace(";", "\n")))
}

// Reads options that are separated by spaces, such as `A:s=on B:t=off`.
pub fn freezes_of(options: Str) -> List<Freeze> {
  freeze.parse_all(options.words().map(word => "{word}"))
}

pub fn unfolding_of(code: Program, budget: Budget = plenty) -> Machine {
  unfold(code, Idleness.new(code, plenty), budget).machine
}

pub fn arm_of(source: Str, options: Str = "") -> Arm {
  Arm.new(program_of(source), plenty, freezes_of(options))
}

// Describes every state of a machine, on one line.
pub fn outline(machine: Machine, names: [Text]) -> Text {
  states = List.filled_by(machine.states.size, id => "s{id} {machine.describe(id, names)}")
  "start s{machine.start}; {states.join("; ")}"
}

pub const every_instruction = """
  # A label can have a line of its own, or share one.
  top:
    send offer  # A comment: it can have a colon.
    receive yes, no -> top
    sense gripped -> end
    move lift

    call count
    below c0 6 -> top
    jump top
  count: set c1 65535
    add c2 1
    sub c3 2
    ret
  end: halt
  """
