// Words a verdict for the person who runs the check.
import ./checker { Approval, Exchange, Side, Verdict }
import ./fold { Folder }
import ./freeze { Freeze, Letter, on_or_off }
import ./program { Address, NameId }
import ./route { Reading }
import ./survey { Totals }

// All that a line of an exchange says, apart from a message's number. Its addresses count, so that
// a folded report still gives a real path. A message's name is one of A's.
type Line =
  | reading(arm: Letter, Reading)
  | message(sender: Letter, name: NameId, a: Address, b: Address)

pub fn write_verdict<E>(verdict: Verdict, write_line: fn(Str) fails E) {
  match verdict {
    :approved(approval) => {
      write_line("APPROVED: neither arm can be left waiting for good.")
      write_line(describe_approval(approval))
    }
    :stuck(exchange) => write_exchange(exchange, write_line)
    :undecided(stage) => {
      write_line("UNDECIDED: the memory limit was reached while {stage.description}.")
      write_line("This is not an approval. Try again with a larger --memory.")
    }
  }
}

// A survey's line for one freeze.
pub fn describe_finding(freeze: Freeze, verdict: Verdict) -> Text {
  match verdict {
    :approved(_) => "{freeze} approved"
    :stuck(exchange) => "{freeze} STUCK after {count(exchange.message_count(), "message")}"
    :undecided(_) => "{freeze} UNDECIDED"
  }
}

pub fn describe_totals(totals: Totals) -> Text {
  "Approved: {totals.approved.with_commas()}. Stuck: {totals.stuck.with_commas()}. "
    + "Undecided: {totals.undecided.with_commas()}."
}

fn describe_approval(approval: Approval) -> Text {
  if not approval.freezes.is_empty() {
    options = approval.freezes.map(freeze => "{freeze}").join(", ")
    return "That holds even if these sensors freeze: {options}."
  }

  "A has {count(approval.a_states, "state")} and B has {approval.b_states.with_commas()}, "
    + "and they can reach {count(approval.combinations, "combination")}."
}

fn write_exchange<E>(exchange: Exchange, write_line: fn(Str) fails E) {
  messages = exchange.message_count()
  write_line("STUCK after {count(messages, "message")}: {exchange.trouble.description}.")

  var folder = Folder<Line>.new(), passed = 0
  each_line(exchange, line => {
    folder.add(
      line,
      (stretch, copies) => write_run(exchange, stretch, copies, edit passed, write_line),
    )
  })

  folder.finish((stretch, copies) => write_run(exchange, stretch, copies, edit passed, write_line))
  write_line("A {describe_end(exchange.a, messages)}.")
  write_line("B {describe_end(exchange.b, messages)}.")
}

fn each_line<E>(exchange: Exchange, handle: fn(Line) fails E) {
  messages = exchange.message_count()
  for waypoint in 0..=messages {
    for reading in exchange.a.readings_before(waypoint) { handle(:reading(:a, reading)) }
    for reading in exchange.b.readings_before(waypoint) { handle(:reading(:b, reading)) }
    if waypoint < messages { handle(message_at(exchange, waypoint)) }
  }
}

fn message_at(exchange: Exchange, waypoint: Size) -> Line {
  (a, b) = (exchange.a.state_at(waypoint), exchange.b.state_at(waypoint))
  name = exchange.a.route.waypoints[waypoint].message else panic("only the last has no message")
  :message(if a.activity is :sending { :a } else { :b }, name, a.address, b.address)
}

// `passed` counts the messages so far, including those that were folded away.
fn write_run<E>(
  exchange: Exchange,
  stretch: [Line],
  copies: Size,
  edit passed: Int,
  write_line: fn(Str) fails E,
) {
  for line in stretch {
    if line is :message(_, _, _, _) { passed += 1 }
    write_line(describe_line(exchange, line, passed))
  }

  if copies > 1 {
    lines = if stretch.size == 1 { "line" } else { "{stretch.size} lines" }
    write_line("       ... the last {lines}, {(copies - 1).with_commas()} more times")
    passed += (copies - 1) * stretch.count(line => line is :message(_, _, _, _))
  }
}

fn describe_line(exchange: Exchange, line: Line, number: Int) -> Text {
  match line {
    :reading(arm, reading) => {
      side = if arm is :a { exchange.a } else { exchange.b }
      sensor = side.arm.program.names[reading.sensor]
      "       {arm.text} reads {sensor} as {on_or_off(reading.is_on)}, at {reading.address}"
    }
    :message(sender, message, a, b) => {
      name = exchange.a.arm.program.names[message]
      direction = if sender is :a { "A -> B" } else { "B -> A" }
      "{"{number}".pad_start(5)}. {direction}: {name} (A at {a}, B at {b})"
    }
  }
}

fn describe_end(side: Side, waypoint: Size) -> Text {
  if side.held is some(leg) {
    sensors = leg.freezes.map(freeze => "{freeze.sensor} stays {on_or_off(freeze.is_on)}")
    return "is at {leg.address}, in a loop that it can't leave while {sensors.join(" and ")}"
  }

  state = side.state_at(waypoint)
  edges = side.arm.machine.edges_from(side.route.waypoints[waypoint].state)
  messages =
    edges.filter_map(edge => edge.message).map(id => side.arm.program.names[id]).join(" or ")
  match state.activity {
    :sending => "waits at {state.address} to send {messages}"
    :receiving => "waits at {state.address} to receive {messages}"
    :halted => "has halted at {state.address}"
    :looping => "is at {state.address}, in a loop that never sends, receives or halts"
    :crashed if side.arm.program.code[state.address] is :ret => {
      "crashes at {state.address}, with no call to return from"
    }
    :crashed => "crashes at {state.address}, with too many nested calls"
    :working => panic("a choice is never a waypoint")
  }
}

fn count(number: Int, noun: Str) -> Text { number.with_noun(noun, "{noun}s") }
