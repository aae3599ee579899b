// Words a verdict for the person who runs the check.
import ./checker { Approval, Exchange, Side, Verdict }
import ./freeze { Freeze, on_or_off }
import ./survey { Totals }

pub fn write_verdict<E>(verdict: Verdict, write_line: fn(Str) fails E) {
  match verdict {
    :approved(approval) => {
      write_line("APPROVED: neither arm can be left waiting for good.")
      write_line(describe_approval(approval))
    }
    :stuck(exchange) => write_exchange(exchange, write_line)
    :undecided(stage) => {
      write_line("UNDECIDED: the memory limit was reached while {stage.description}.")
      write_line("This is not an approval. Try again with a larger --memory.")
    }
  }
}

// A survey's line for one freeze.
pub fn describe_finding(freeze: Freeze, verdict: Verdict) -> Text {
  match verdict {
    :approved(_) => "{freeze} approved"
    :stuck(exchange) => "{freeze} STUCK after {count(exchange.message_count(), "message")}"
    :undecided(_) => "{freeze} UNDECIDED"
  }
}

pub fn describe_totals(totals: Totals) -> Text {
  "Approved: {totals.approved.with_commas()}. Stuck: {totals.stuck.with_commas()}. "
    + "Undecided: {totals.undecided.with_commas()}."
}

fn describe_approval(approval: Approval) -> Text {
  if not approval.freezes.is_empty() {
    options = approval.freezes.map(freeze => "{freeze}").join(", ")
    return "That holds even if these sensors freeze: {options}."
  }

  "A has {count(approval.a_states, "state")} and B has {approval.b_states.with_commas()}, "
    + "and they can reach {count(approval.combinations, "combination")}."
}

fn write_exchange<E>(exchange: Exchange, write_line: fn(Str) fails E) {
  messages = exchange.message_count()
  write_line("STUCK after {count(messages, "message")}: {exchange.trouble.description}.")
  for waypoint in 0..=messages {
    write_readings("A", exchange.a, waypoint, write_line)
    write_readings("B", exchange.b, waypoint, write_line)
    if waypoint < messages { write_line(describe_message(exchange, waypoint)) }
  }

  write_line("A {describe_end(exchange.a, messages)}.")
  write_line("B {describe_end(exchange.b, messages)}.")
}

fn write_readings<E>(letter: Str, side: Side, waypoint: Size, write_line: fn(Str) fails E) {
  for reading in side.readings_before(waypoint) {
    sensor = side.arm.program.names[reading.sensor]
    write_line("       {letter} reads {sensor} as {on_or_off(reading.is_on)}, at {reading.address}")
  }
}

fn describe_message(exchange: Exchange, waypoint: Size) -> Text {
  (a, b) = (exchange.a.state_at(waypoint), exchange.b.state_at(waypoint))
  message = exchange.a.route.waypoints[waypoint].message else panic("only the last has no message")
  name = exchange.a.arm.program.names[message]
  direction = if a.activity is :sending { "A -> B" } else { "B -> A" }
  "{"{waypoint + 1}".pad_start(5)}. {direction}: {name} (A at {a.address}, B at {b.address})"
}

fn describe_end(side: Side, waypoint: Size) -> Text {
  if side.held is some(leg) {
    sensors = leg.freezes.map(freeze => "{freeze.sensor} stays {on_or_off(freeze.is_on)}")
    return "is at {leg.address}, in a loop that it can't leave while {sensors.join(" and ")}"
  }

  state = side.state_at(waypoint)
  edges = side.arm.machine.edges_from(side.route.waypoints[waypoint].state)
  messages =
    edges.filter_map(edge => edge.message).map(id => side.arm.program.names[id]).join(" or ")
  match state.activity {
    :sending => "waits at {state.address} to send {messages}"
    :receiving => "waits at {state.address} to receive {messages}"
    :halted => "has halted at {state.address}"
    :looping => "is at {state.address}, in a loop that never sends, receives or halts"
    :crashed if side.arm.program.code[state.address] is :ret => {
      "crashes at {state.address}, with no call to return from"
    }
    :crashed => "crashes at {state.address}, with too many nested calls"
    :working => panic("a choice is never a waypoint")
  }
}

fn count(number: Int, noun: Str) -> Text { number.with_noun(noun, "{noun}s") }
