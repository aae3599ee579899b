// The sensors that a check lets freeze.
import ./meaning
import ./program { Instruction, NameId, Program }

pub table Letter | text: Str {
  a              | "A"
  b              | "B"
}

// At any moment, or never, this arm's sensor may start to give this value at every reading.
pub data Freeze { arm: Letter, sensor: Text, is_on: Bool }

// An option that can't be used, as it was given.
pub data BadFreeze { option: Text, problem: Problem }

pub table Problem | description: Str {
  wrong_form      | "it has to be ARM:SENSOR=VALUE, where ARM is A or B, and VALUE is on or off"
  repeated        | "that arm's sensor is given twice"
  no_such_sensor  | "that arm's program has no sense of that name"
}

pub Freeze is Shown {
  fn text(self) -> Text { "{@arm.text}:{@sensor}={on_or_off(@is_on)}" }
}

pub fn on_or_off(is_on: Bool) -> Str {
  if is_on { "on" } else { "off" }
}

// Reads options such as `A:belt_empty=on`, and keeps their order.
pub fn parse_all(options: [Text]) -> List<Freeze> {
  claim if succeeds { spell(options, result) }

  var freezes = List<Freeze>(), given = Set<(Letter, Text)>()
  for option in options {
    freeze = parse(option) else fail BadFreeze { option, problem: :wrong_form }
    if not given.add((freeze.arm, freeze.sensor)) { fail BadFreeze { option, problem: :repeated } }
    freezes.push(freeze)
  }

  freezes
}

fn parse(option: Str) -> Freeze? {
  claim if result is some(freeze) { spells(option, freeze) }

  (letter, rest) = option.cut(':')
  (sensor, value) = (try rest).cut('=')
  arm = try Letter.all.first_where(arm => arm.text == letter)
  if not program.is_name(sensor) or (value != "on" and value != "off") { return none }
  Freeze { arm, sensor, is_on: value == "on" }
}

// A generous estimate of what the options take, with each copy and table that's made of them.
pub fn bytes_of(freezes: [Freeze]) -> Size { freezes.sum(freeze => 1024 + 8 * freeze.sensor.size) }

pub fn of_arm(freezes: [Freeze], arm: Letter) -> List<Freeze> {
  claim result == meaning.own(freezes, arm)

  freezes.filter(freeze => freeze.arm == arm)
}

// Fails unless the program has a `sense` of each of this arm's sensors.
pub fn check_sensors(freezes: [Freeze], arm: Letter, program: Program) {
  if not freezes.any(freeze => freeze.arm == arm) { return }

  var sensors = Set<Str>()
  for sensor in sensors_of(program) { sensors.add(program.names[sensor]) }
  for freeze in freezes {
    if freeze.arm == arm and not sensors.has(freeze.sensor) {
      fail BadFreeze { option: "{freeze}", problem: :no_such_sensor }
    }
  }
}

// In the order of each one's first `sense`, whether or not that can be reached.
pub fn sensors_of(program: Program) -> List<NameId> {
  claim has_sensors(result, program.code)

  var sensors = List<NameId>(), is_listed = List.filled(program.names.size, false)
  for instruction in program.code {
    if instruction is :sense(sensor, _) and not replace(edit is_listed[sensor], true) {
      sensors.push(sensor)
    }
  }

  sensors
}

// The rest of this file defines the words that the claims use.

pub spec fn spell(options: [Text], freezes: [Freeze]) -> Bool {
  freezes.size == options.size and every i, option in options { spells(option, freezes[i]) }
}

spec fn spells(option: Str, freeze: Freeze) -> Bool {
  option
    == (if freeze.arm is :a { "A:" } else { "B:" })
      + freeze.sensor
      + if freeze.is_on { "=on" } else { "=off" }
}

pub spec fn has_sensors(sensors: [NameId], code: [Instruction]) -> Bool {
  every instruction in code {
    if instruction is :sense(sensor, _) { sensors.has(sensor) }
  }
}
