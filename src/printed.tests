// The proofs stop at the verdict. These tests read the report's own words, and act them out on the
// model.
import random { Rng }
import ./checker { Verdict }
import ./freeze { Freeze }
import ./helpers { plenty, program_of }
import ./model { Cell, Run }
import ./program { Program }
import ./report
import ./samples

// One arm, and the lines about its sensors that it hasn't acted out yet.
type Actor {
  letter: Text,
  arm: Program,
  run: Run = Run {},
  readings: List<Text> = [],
  freezes: List<Freeze>,
}

// Works until the arm has to stop, or has used its readings and is at `loop_address`.
fn Actor.work(edit self, loop_address: Int?) {
  while not (@readings.is_empty() and loop_address == @run.address) {
    is_on = @take_reading()
    @run = model.work(@arm, @run, is_on) else break
  }

  expect @readings.is_empty()
}

// Uses the next line, if the arm is about to read a sensor.
fn Actor.take_reading(edit self) -> Bool {
  :sense(sensor, _) = @arm.code[@run.address] else return false
  line = @readings.remove(0)
  is_on = line.contains(" as on,")
  expect line == "{@letter} reads {@arm.names[sensor]} as {word_for(is_on)}, at {@run.address}"
  is_on
}

fn word_for(is_on: Bool) -> Str {
  if is_on { "on" } else { "off" }
}

// The freeze of the sensor that the arm reads at this address, if there's one.
fn Actor.freeze_at(self, address: Int) -> Freeze? {
  :sense(sensor, _) = @arm.code[address] else return none
  try @freezes.first_where(freeze => freeze.sensor == @arm.names[sensor])
}

// Works into a loop that holds the arm, and round it to the lowest reading of a frozen sensor.
fn Actor.finish_held(edit self, line: Str) {
  while not model.is_in_held_loop(@arm, @run, @freezes) {
    is_on = @take_reading()
    @run = model.work(@arm, @run, is_on) else panic("the arm isn't held")
  }

  addresses = model.futures(@arm, @run, @freezes).map(later => later.address)
  lowest = addresses.filter(at => @freeze_at(at) is not none).min() else panic("nothing is frozen")
  while @run.address != lowest {
    is_on = @take_reading()
    expect @freeze_at(@run.address)?.is_on != (not is_on)
    @run = model.work(@arm, @run, is_on) else panic("the loop goes on")
  }

  named = @freezes.filter(freeze => addresses.any(at => @freeze_at(at) == freeze))
  sensors = named.map(freeze => "{freeze.sensor} stays {word_for(freeze.is_on)}").join(" and ")
  expect @readings.is_empty() and model.is_in_held_loop(@arm, @run, named)
  expect line == "{@letter} is at {lowest}, in a loop that it can't leave while {sensors}."
}

// Works on to where the arm's last line says that it is, and returns what it's doing there.
fn Actor.finish(edit self, line: Str) -> Text {
  if line.contains("can't leave") {
    @finish_held(line)
    return "held"
  }

  @work(line.strip_prefix("{@letter} is at ")?.cut(',').0.to_int())

  at = @run.address
  (doing, expected) = match @arm.code[at] {
    :send(message) => ("send", "waits at {at} to send {@arm.names[message]}")
    :receive(cases) => {
      names = cases.map(case => @arm.names[case.message]).join(" or ")
      ("receive", "waits at {at} to receive {names}")
    }
    :halt => ("halt", "has halted at {at}")
    :ret if model.has_crashed(@arm, @run) =>
      ("crash", "crashes at {at}, with no call to return from")
    :call(_) if model.has_crashed(@arm, @run) =>
      ("crash", "crashes at {at}, with too many nested calls")
    else => {
      expect model.futures(@arm, @run).all(later => model.work(@arm, later, true) is not none)
      ("loop", "is at {at}, in a loop that never sends, receives or halts")
    }
  }

  expect line == "{@letter} {expected}."
  doing
}

fn headline_reason(a: Str, b: Str) -> Text {
  if a == "crash" or b == "crash" { return "an arm crashes" }
  if a == "halt" or b == "halt" { return "one arm waits, but the other has halted" }
  if a == "loop" or b == "loop" { return "one arm waits, but the other loops for ever" }
  if a == "held" or b == "held" { return "one arm waits, but a frozen sensor holds the other" }
  if a == b { return "both arms wait to {a}" }
  "one arm sends a message that the other doesn't accept there"
}

fn report_on(verdict: Verdict) -> List<Text> {
  var lines = List<Text>()
  report.write_verdict(verdict, line => lines.push(line.trim()))
  lines
}

// Writes out the lines that a report has folded, and expects just the folds that the model makes.
fn unfolded(printed: [Text]) -> List<Text> {
  var lines = List<Text>()
  for line in printed {
    rest = line.strip_prefix("... the last ") else {
      lines.push(line)
      continue
    }

    (stretch, count) = rest.cut(',')
    size = if stretch == "line" { 1 } else { number_in(stretch) }
    messages = lines.last_items(size).count(earlier => earlier.contains(" -> "))
    for _ in 0..size * number_in(count else "") {
      earlier = lines[lines.size - size]
      unnumbered = earlier.cut('.').1
      lines.push(
        if unnumbered is some(words) { "{number_in(earlier) + messages}.{words}" } else { earlier }
      )
    }
  }

  expect folded(lines) == printed
  lines
}

// The number that some words begin with.
fn number_in(words: Str) -> Int {
  words.trim().cut(' ').0.trim_suffix(".").replace(",", "").to_int()
    else panic("{words} has no number")
}

fn folded(lines: [Text]) -> List<Text> {
  unnumbered = lines.map(line => "{line.cut('.').1 else line}")
  var printed = List<Text>(), at = 0
  while at < lines.size {
    (size, copies) = model.stretch_at(unnumbered, at)
    printed.extend(lines[at..at + size])
    stretch = if size == 1 { "line" } else { "{size} lines" }
    if copies > 1 {
      printed.push("... the last {stretch}, {(copies - 1).with_commas()} more times")
    }

    at += size * copies
  }

  printed
}

// Returns the report's first line.
fn act_out_report(first: Str, second: Str, freezes: [Freeze] = []) -> ignorable Text {
  cell = Cell { a: program_of(first), b: program_of(second) }
  verdict = checker.check(cell.a, cell.b, plenty, freezes)
  if not freezes.is_empty()
      and cell.fewest_messages_to_stuck() is some(fewest)
      and cell.fewest_messages_to_stuck(freezes) == fewest {
    expect report_on(verdict) == report_on(checker.check(cell.a, cell.b, plenty))
  }

  act_out(cell, freezes, verdict)
}

pub fn act_out(cell: Cell, freezes: [Freeze], verdict: Verdict) -> ignorable Text {
  lines = report_on(verdict)
  fewest = cell.fewest_messages_to_stuck(freezes) else {
    expect lines[0].starts_with("APPROVED: ")
    return lines[0]
  }

  var a = Actor { letter: "A", arm: cell.a, freezes: model.only(freezes, :a) }
  var b = Actor { letter: "B", arm: cell.b, freezes: model.only(freezes, :b) }
  var messages = 0
  for line in unfolded(lines[1..lines.size - 2]) {
    if line.starts_with("A reads ") {
      a.readings.push(line)
    } else if line.starts_with("B reads ") {
      b.readings.push(line)
    } else {
      a.work(none)
      b.work(none)
      (name, next_a, next_b) = cell.pass_message(a.run, b.run) else panic("{line} can't pass")
      direction = if a.arm.code[a.run.address] is :send(_) { "A -> B" } else { "B -> A" }
      messages += 1
      expect line == "{messages}. {direction}: {name} (A at {a.run.address}, B at {b.run.address})"
      (a.run, b.run) = (next_a, next_b)
    }
  }

  reason = headline_reason(a.finish(lines[lines.size - 2]), b.finish(lines[lines.size - 1]))
  expect messages == fewest and cell.is_stuck(a.run, b.run, freezes)
  expect lines[0] == "STUCK after {fewest.with_noun("message", "messages")}: {reason}."
  lines[0]
}

test "the report on programs for one protocol can be acted out" (seed: u64) {
  var rng = random.new(seed)
  (first, second) = samples.related_pair(edit rng)
  act_out_report(first, second)
}

test "the report on arbitrary programs can be acted out" (seed: u64) {
  var rng = random.new(seed)
  first = samples.arbitrary_program(edit rng)
  act_out_report(first, samples.arbitrary_program(edit rng))
  act_out_report(first, "x: receive b -> x, a -> x")
  act_out_report("x: send a; y: sense s -> x; send b; jump y", first)
}

fn act_out_with_freezes(edit rng: Rng, first: Str, second: Str) -> ignorable Text {
  (a, b) = (samples.with_two_sensors(edit rng, first), samples.with_two_sensors(edit rng, second))
  act_out_report(a, b, samples.freezes(edit rng))
}

test "with freezes, the report on programs for one protocol can be acted out" (seed: u64) {
  var rng = random.new(seed)
  (first, second) = samples.related_pair(edit rng)
  act_out_with_freezes(edit rng, first, second)
}

test "with freezes, the report on arbitrary programs can be acted out" (seed: u64) {
  var rng = random.new(seed)
  for first in [samples.arbitrary_program(edit rng), samples.counting_program(edit rng)] {
    act_out_with_freezes(edit rng, first, "x: receive b -> x, a -> x")
    act_out_with_freezes(edit rng, "x: send a; y: sense s -> x; send b; jump y", first)
  }
}

// These take every message, or only some, or only a few.
const takers: List<Text> = [
  "x: receive a -> x, b -> x",
  "x: receive a, b; receive a, b; y: receive a -> y",
  "receive a, b; receive a, b; x: sense s -> x; receive a, b; halt",
]

test "with freezes, the report on polling programs can be acted out" (seed: u64) {
  var rng = random.new(seed)
  polling = samples.polling_program(edit rng)
  for taker in takers {
    act_out_with_freezes(edit rng, polling, taker)
    act_out_with_freezes(edit rng, taker, polling)
  }
}

test "the samples with freezes include approvals, and holds after several messages" {
  var rng = random.new(1)
  headlines = List.filled_by(300, _ => {
    polling = samples.polling_program(edit rng)
    act_out_with_freezes(edit rng, polling, takers[0])
  })

  held = headlines.filter(line => line.contains("frozen"))
  expect headlines.count(line => line.starts_with("APPROVED")) >= 50 and held.size >= 40
  expect held.count(line => not line.contains(" 0 ") and not line.contains(" 1 ")) >= 10
}

// A few sends and readings, which may be alike but for their addresses, and go round several times.
fn repeating_program(edit rng: Rng) -> Text {
  var source = "top:;"
  for line in 0..rng.between(1, 5) {
    source.add(match rng.below(5) {
      0 | 1 => "send a;"
      2 => "w{line}: sense s -> w{line};"
      3 => "set c1 0; w{line}: sense s -> top; add c1 1; below c1 {rng.between(2, 5)} -> w{line};"
      else => "set c1 0; w{line}: send b; add c1 1; below c1 {rng.between(2, 5)} -> w{line};"
    })
  }

  "{source} add c0 1; below c0 {rng.between(2, 6)} -> top; z: sense s -> z; send a; halt"
}

test "the report on repeating programs can be unfolded and acted out" (seed: u64) {
  var rng = random.new(seed)
  repeating = repeating_program(edit rng)
  for taker in [takers[0], "x: sense s -> x; receive a, b; y: receive a -> x, b -> y"] {
    act_out_report(repeating, taker)
    act_out_with_freezes(edit rng, taker, repeating)
  }
}
