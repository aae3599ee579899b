// The proofs stop at the verdict. These tests read the report's own words, and act them out on the
// model.
import random
import ./checker
import ./helpers { plenty, program_of }
import ./model { Cell, Run }
import ./program { Program }
import ./report
import ./samples

// One arm, and the lines about its sensors that it hasn't acted out yet.
type Actor { letter: Text, arm: Program, run: Run = Run {}, readings: List<Text> = [] }

// Works until the arm has to stop, or has used its readings and is at `loop_address`.
fn Actor.work(edit self, loop_address: Int?) {
  while not (@readings.is_empty() and loop_address == @run.address) {
    var is_on = false
    if @arm.code[@run.address] is :sense(sensor, _) {
      line = @readings.remove(0)
      is_on = line.contains(" as on,")
      value = if is_on { "on" } else { "off" }
      expect line == "{@letter} reads {@arm.names[sensor]} as {value}, at {@run.address}"
    }

    @run = model.work(@arm, @run, is_on) else break
  }

  expect @readings.is_empty()
}

// Works on to where the arm's last line says that it is, and returns what it's doing there.
fn Actor.finish(edit self, line: Str) -> Text {
  @work(line.strip_prefix("{@letter} is at ")?.cut(',').0.to_int())

  at = @run.address
  (doing, expected) = match @arm.code[at] {
    :send(message) => ("send", "waits at {at} to send {@arm.names[message]}")
    :receive(cases) => {
      names = cases.map(case => @arm.names[case.message]).join(" or ")
      ("receive", "waits at {at} to receive {names}")
    }
    :halt => ("halt", "has halted at {at}")
    :ret if model.has_crashed(@arm, @run) =>
      ("crash", "crashes at {at}, with no call to return from")
    :call(_) if model.has_crashed(@arm, @run) =>
      ("crash", "crashes at {at}, with too many nested calls")
    else => {
      expect model.futures(@arm, @run).all(later => model.work(@arm, later, true) is not none)
      ("loop", "is at {at}, in a loop that never sends, receives or halts")
    }
  }

  expect line == "{@letter} {expected}."
  doing
}

fn headline_reason(a: Str, b: Str) -> Text {
  if a == "crash" or b == "crash" { return "an arm crashes" }
  if a == "halt" or b == "halt" { return "one arm waits, but the other has halted" }
  if a == "loop" or b == "loop" { return "one arm waits, but the other loops for ever" }
  if a == b { return "both arms wait to {a}" }
  "one arm sends a message that the other doesn't accept there"
}

fn act_out_report(first: Str, second: Str) {
  cell = Cell { a: program_of(first), b: program_of(second) }
  var lines = List<Text>()
  report.write_verdict(checker.check(cell.a, cell.b, plenty), line => lines.push(line.trim()))
  fewest = cell.fewest_messages_to_stuck() else {
    expect lines[0].starts_with("APPROVED: ")
    return
  }

  var a = Actor { letter: "A", arm: cell.a }, b = Actor { letter: "B", arm: cell.b }, messages = 0
  for line in lines[1..lines.size - 2] {
    if line.starts_with("A reads ") {
      a.readings.push(line)
    } else if line.starts_with("B reads ") {
      b.readings.push(line)
    } else {
      a.work(none)
      b.work(none)
      (name, next_a, next_b) = cell.pass_message(a.run, b.run) else panic("{line} can't pass")
      direction = if a.arm.code[a.run.address] is :send(_) { "A -> B" } else { "B -> A" }
      messages += 1
      expect line == "{messages}. {direction}: {name} (A at {a.run.address}, B at {b.run.address})"
      (a.run, b.run) = (next_a, next_b)
    }
  }

  reason = headline_reason(a.finish(lines[lines.size - 2]), b.finish(lines[lines.size - 1]))
  expect messages == fewest and cell.is_stuck(a.run, b.run)
  expect lines[0] == "STUCK after {fewest.with_noun("message", "messages")}: {reason}."
}

test "the report on programs for one protocol can be acted out" (seed: u64) {
  var rng = random.new(seed)
  (first, second) = samples.related_pair(edit rng)
  act_out_report(first, second)
}

test "the report on arbitrary programs can be acted out" (seed: u64) {
  var rng = random.new(seed)
  first = samples.arbitrary_program(edit rng)
  act_out_report(first, samples.arbitrary_program(edit rng))
  act_out_report(first, "x: receive b -> x, a -> x")
  act_out_report("x: send a; y: sense s -> x; send b; jump y", first)
}
