test "a program needs instructions, and has to fit the bytecode's fields" {
  expect Program.new([], []) fails :empty
  expect Program.new([], List.filled(65_535, Instruction.halt)).code.size == 65_535
  expect Program.new([], List.filled(65_536, Instruction.halt)) fails :too_large
  expect Program.new(List.filled_by(65_536, n => "n{n}"), [:halt]) fails :too_large
}

test "names are plain words, and all different" {
  expect Program.new(["part_2", "x".repeat(255)], [:halt]).names.size == 2
  expect Program.new(["a", each("", "a b", "é", "a\n")], [:halt]) fails :invalid_name(1)
  expect Program.new(["x".repeat(256)], [:halt]) fails :invalid_name(0)
  expect Program.new(["a", "b", "a"], [:halt]) fails :repeated_name(2)
}

fn receive_one(message: NameId, target: Address) -> Instruction {
  :receive([Case { message, target }])
}

test "an instruction can only use the program's names" {
  instruction = each(receive_one(1, 0), :send(1), :move(1), :sense(1, 0))
  expect Program.new(["a"], [instruction, :halt]) fails :instruction(0, :unknown_name)
}

test "no jump leaves the program" {
  instruction = each(receive_one(0, 2), :jump(2), :call(2), :sense(0, 2), :below(0, 1, 2))
  expect Program.new(["a"], [instruction, :halt]) fails :instruction(0, :leaves_program)
}

test "the last instruction can't run on past the end" {
  last = each(Instruction.send(0), :move(0), :call(0), :sense(0, 0), :add(0, 1), :below(0, 1, 0))
  expect Program.new(["a"], [:halt, last]) fails :instruction(1, :leaves_program)
}

test "a receive accepts some messages, each once" {
  case = Case { message: 0, target: 0 }
  expect Program.new(["a"], [:receive([])]) fails :instruction(0, :case_count)
  expect Program.new(["a"], [:receive(List.filled(256, case))]) fails :instruction(0, :case_count)
  expect Program.new(["a"], [:receive([case, case])]) fails :instruction(0, :repeated_case)
}
