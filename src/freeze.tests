import ./helpers { program_of }

test "options are read in order, and each arm has its own sensors" {
  options: List<Text> = ["B:tray=on", "A:tray=off", "A:Tray=on", "A:on=off"]
  freezes = parse_all(options)
  expect freezes[..2] == [
    Freeze { arm: :b, sensor: "tray", is_on: true },
    Freeze { arm: :a, sensor: "tray", is_on: false },
  ]
  expect freezes.map(freeze => "{freeze}") == options
}

test "no other form is read" {
  option: Text = each(
    "",
    "s=on",
    ":s=on",
    "C:s=on",
    "a:s=on",
    "AB:s=on",
    "A:s",
    "A:s=",
    "A:=on",
    "A:s=On",
    "A:s=1",
    "A:s=on=on",
    "A:B:s=on",
    "A:s=on,B:s=on",
    "A: s=on",
    "A:s=on ",
    "A=s:on",
  )

  expect parse_all(["A:t=on", option]) fails BadFreeze { option, problem: :wrong_form }
}

test "an arm's sensor can't be given twice, with either value" {
  option: Text = each("A:s=on", "A:s=off")
  expect parse_all(["A:s=on", "B:s=on", option]) fails BadFreeze { option, problem: :repeated }
}

const source =
  "move u; send v; x: sense t -> x; sense s -> x; sense t -> x; halt; sense u -> x; halt"

test "a program's sensors go by their first sense, reached or not" {
  sensing = program_of(source)
  expect sensors_of(sensing).map(sensor => sensing.names[sensor]) == ["t", "s", "u"]
}

test "a freeze needs a sense of its name, in its own arm's program" {
  check_sensors(parse_all(["A:u=on", "B:w=on"]), :a, program_of(source))

  option: Text = each("A:v=on", "A:w=off", "A:S=on")
  expect check_sensors(parse_all(["A:s=on", option]), :a, program_of(source)) fails BadFreeze {
    option,
    problem: :no_such_sensor,
  }
}
