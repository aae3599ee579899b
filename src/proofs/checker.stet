// Why the machines get stuck whenever the programs do, and after as many messages.
part of checker

import ../arm { has_message, keeps_activity, keeps_message, looks_back, path_is_real }
import ../machine { Edge, StateId, reaches_itself, stays_put }
import ../meaning { works_to }
import ../pairing {
  PairRun, any_order_of_choices, is_threatened, only_one_message_passes, reaches_next,
  reaches_start, sees_threat, sees_threat_at_start,
}

proof fn misses_no_stuck_run(a: Arm, b: Arm, pairing: Pairing) {
  spec cell = Cell { a: a.program, b: b.program }

  require pairing.joins(a, b), pairing.watches(a, b)

  claim every run: Run {
    if cell.is_run(run) {
      is_seen(a, b, pairing, run.last, cell.message_count(run.earlier))
    }
  } by {
    if is_threatened(a, b, Position {}) {
      sees_threat_at_start(pairing, a, b)
      has_held_run(pairing, PairRun { pairs: [] }, 0)
    }

    reaches_start(pairing)
    reaches_itself(a.machine, a.machine.start)
    reaches_itself(b.machine, b.machine.start)  // This is the same as for A.
    follow_run(a, b, pairing, run, 0, a.unfolded.start, b.unfolded.start, pairing.start())
  }
}

// If the programs are stuck there, or one can go on to be held while the other waits, so are the
// machines after as many messages.
spec fn is_seen(a: Arm, b: Arm, pairing: Pairing, now: Position, messages: Int) -> Bool {
  (if Cell { a: a.program, b: b.program }.is_stuck(now) { machines_get_stuck(pairing, messages) })
    and if is_threatened(a, b, now) { machines_get_held(pairing, messages) }
}

spec fn machines_get_held(pairing: Pairing, messages: Int) -> Bool {
  opaque
  any run: PairRun {
    pairing.is_held_run(run.pairs) and pairing.message_count(run.pairs) == messages
  }
}

proof fn has_held_run(pairing: Pairing, run: PairRun, messages: Int) {
  require pairing.is_held_run(run.pairs), pairing.message_count(run.pairs) == messages
  claim machines_get_held(pairing, messages)
}

spec fn machines_get_stuck(pairing: Pairing, messages: Int) -> Bool {
  opaque
  any run: PairRun {
    pairing.is_stuck_run(run.pairs) and pairing.message_count(run.pairs) == messages
  }
}

// The unfolded states `in_a` and `in_b` stand for the position. The machines can get to theirs by
// choices alone, from a pair that they reach with as many messages.
spec fn is_followed(
  a: Arm,
  b: Arm,
  pairing: Pairing,
  now: Position,
  in_a: Int,
  in_b: Int,
  from: Pair,
  messages: Int,
) -> Bool {
  a.has(in_a, now.a)
    and b.has(in_b, now.b)
    and pairing.can_reach(from, messages)
    and a.machine.reaches(from.a, a.state_of[in_a])
    and b.machine.reaches(from.b, b.state_of[in_b])
    and if is_threatened(a, b, now) { machines_get_held(pairing, messages) }
}

proof fn follow_run(
  a: Arm,
  b: Arm,
  pairing: Pairing,
  run: Run,
  done: Int,
  in_a: Int,
  in_b: Int,
  from: Pair,
) {
  spec cell = Cell { a: a.program, b: b.program }

  require pairing.joins(a, b),
    pairing.watches(a, b),
    cell.is_run(run),
    0 <= done <= run.earlier.size
  require is_followed(
    a,
    b,
    pairing,
    run.at(done),
    in_a,
    in_b,
    from,
    cell.message_count(run.earlier[..done]),
  )
  decreases run.earlier.size - done

  claim is_seen(a, b, pairing, run.last, cell.message_count(run.earlier))

  (now, next) = (run.at(done), run.at(done + 1))
  messages = cell.message_count(run.earlier[..done])
  if done == run.earlier.size {
    if cell.is_stuck(now) { stays_stuck(a, b, pairing, now, in_a, in_b, from, messages) }
  } else if works_to(a.program, now.a, next.a) and next.b == now.b {
    was_threatened(a, b, now, next)
    keeps_work(a, from.a, in_a, now.a, next.a)
    follow_run(a, b, pairing, run, done + 1, a.after_work(in_a, now.a, next.a), in_b, from)
  } else if works_to(b.program, now.b, next.b) and next.a == now.a {
    was_threatened(a, b, now, next)
    keeps_work(b, from.b, in_b, now.b, next.b)  // This is the same as for A.
    follow_run(a, b, pairing, run, done + 1, in_a, b.after_work(in_b, now.b, next.b), from)
  } else {
    prove every x: NameId {
      every y: NameId {
        if is_same_name(a.program, x, b.program, y)
            and passes(a.program, now.a, x, next.a)
            and passes(b.program, now.b, y, next.b) {
          is_seen(a, b, pairing, run.last, cell.message_count(run.earlier))
        }
      }
    } by {
      follow_message(a, b, pairing, now, in_a, in_b, from, messages, x, y, next)
      (to_a, to_b) = (a.unfolded.target_of(in_a, x), b.unfolded.target_of(in_b, y))
      follow_run(a, b, pairing, run, done + 1, to_a, to_b, Pair {
        a: a.state_of[to_a],
        b: b.state_of[to_b],
      })
    }
  }
}

proof fn was_threatened(a: Arm, b: Arm, now: Position, next: Position) {
  require (works_to(a.program, now.a, next.a) and next.b == now.b)
    or (works_to(b.program, now.b, next.b) and next.a == now.a)
  claim if is_threatened(a, b, next) { is_threatened(a, b, now) }

  if works_to(a.program, now.a, next.a) { looks_back(a, now.a, next.a) }

  // This is the same as for A.
  if works_to(b.program, now.b, next.b) { looks_back(b, now.b, next.b) }
}

proof fn keeps_work(arm: Arm, start: StateId, state: Int, from: Status, to: Status) {
  require arm.has(state, from),
    works_to(arm.program, from, to),
    arm.machine.reaches(start, arm.state_of[state])
  claim arm.has(arm.after_work(state, from, to), to)
    and arm.machine.reaches(start, arm.state_of[arm.after_work(state, from, to)])

  reaches_itself(arm.unfolded, state)
}

proof fn follow_message(
  a: Arm,
  b: Arm,
  pairing: Pairing,
  now: Position,
  in_a: Int,
  in_b: Int,
  from: Pair,
  messages: Int,
  x: NameId,
  y: NameId,
  next: Position,
) {
  spec (to_a, to_b) = (a.unfolded.target_of(in_a, x), b.unfolded.target_of(in_b, y))

  require pairing.joins(a, b), pairing.watches(a, b)
  require is_followed(a, b, pairing, now, in_a, in_b, from, messages)
  require is_sending(a.program, now.a) != is_sending(b.program, now.b),
    is_same_name(a.program, x, b.program, y)
  require passes(a.program, now.a, x, next.a), passes(b.program, now.b, y, next.b)

  claim a.has(to_a, next.a) and b.has(to_b, next.b)
  claim is_followed(
    a,
    b,
    pairing,
    next,
    to_a,
    to_b,
    Pair { a: a.state_of[to_a], b: b.state_of[to_b] },
    messages + 1,
  )

  keeps_activity(a, in_a, now.a)
  keeps_message(a, in_a, now.a, x, next.a)
  keeps_message(b, in_b, now.b, y, next.b)
  pair = Pair { a: a.state_of[in_a], b: b.state_of[in_b] }
  to = Pair { a: a.state_of[to_a], b: b.state_of[to_b] }
  any_order_of_choices(pairing, from, pair, messages)
  only_one_message_passes(
    pairing,
    a,
    b,
    pair,
    Edge { message: x, target: to.a },
    Edge { message: y, target: to.b },
  )
  reaches_next(pairing, pair, to, messages)
  reaches_itself(a.machine, to.a)
  if is_threatened(a, b, next) {
    sees_threat(pairing, a, b, now, in_a, in_b, x, y, next)
    holds_after(pairing, pair, messages)
  }
}

proof fn holds_after(pairing: Pairing, pair: Pair, messages: Int) {
  require pairing.can_reach(pair, messages), pairing.can_hold_after(pair)
  claim machines_get_held(pairing, messages + 1)
}

// Once both arms have settled, the machines are stuck too.
proof fn stays_stuck(
  a: Arm,
  b: Arm,
  pairing: Pairing,
  now: Position,
  in_a: Int,
  in_b: Int,
  from: Pair,
  messages: Int,
) {
  spec cell = Cell { a: a.program, b: b.program }

  require pairing.joins(a, b),
    is_followed(a, b, pairing, now, in_a, in_b, from, messages),
    cell.is_stuck(now)

  claim machines_get_stuck(pairing, messages)

  (end_a, end_b) = (a.settled(in_a), b.settled(in_b))
  pair = Pair { a: a.state_of[end_a], b: b.state_of[end_b] }
  prove a.machine.reaches(a.state_of[in_a], pair.a) and b.machine.reaches(b.state_of[in_b], pair.b)
  any_order_of_choices(pairing, from, pair, messages)

  keeps_activity(a, in_a, now.a)
  keeps_activity(b, in_b, now.b)
  path_is_real(a, in_a, now.a, end_a)
  path_is_real(b, in_b, now.b, end_b)
  if not a.unfolded.is_doing(in_a, :working) { stays_put(a.unfolded, in_a, end_a) }
  if not b.unfolded.is_doing(in_b, :working) { stays_put(b.unfolded, in_b, end_b) }
  prove every x in a.machine.outgoing(pair.a) {
    every y in b.machine.outgoing(pair.b) {
      if pairing.can_take(pair, x, y) { always_passes(a, b, end_a, end_b) }
    }
  } by {
    handshake_is_real(a, b, pairing, end_a, end_b, x, y)
  }

  prove if is_waiting(a.program, now.a) {
    every later: Status {
      if b.has(end_b, later) and always_passes(a, b, end_a, end_b) {
        cell.can_pass(Position { a: now.a, b: later })
      }
    }
  }

  prove if is_waiting(b.program, now.b) {
    every later: Status {
      if a.has(end_a, later) and always_passes(a, b, end_a, end_b) {
        cell.can_pass(Position { a: later, b: now.b })
      }
    }
  }

  prove not pairing.can_pass(pair)
  prove pairing.is_stuck(pair)
  prove every run: PairRun {
    if pairing.is_run_to(run.pairs, pair, messages) {
      pairing.is_stuck_run(run.pairs) and pairing.message_count(run.pairs) == messages
    }
  }
}

// A message can pass in any position that the two states stand for.
spec fn always_passes(a: Arm, b: Arm, in_a: Int, in_b: Int) -> Bool {
  every now: Position {
    if a.has(in_a, now.a) and b.has(in_b, now.b) {
      Cell { a: a.program, b: b.program }.can_pass(now)
    }
  }
}

proof fn handshake_is_real(
  a: Arm,
  b: Arm,
  pairing: Pairing,
  in_a: Int,
  in_b: Int,
  x: Edge,
  y: Edge,
) {
  spec cell = Cell { a: a.program, b: b.program }

  require pairing.joins(a, b), a.is_settled(in_a), b.is_settled(in_b)
  require pairing.can_take(Pair { a: a.state_of[in_a], b: b.state_of[in_b] }, x, y)

  claim always_passes(a, b, in_a, in_b)

  if x.message is some(sent) and y.message is some(received) {
    prove every now: Position {
      if a.has(in_a, now.a) and b.has(in_b, now.b) { cell.can_pass(now) }
    } by {
      has_message(a, in_a, now.a, sent, x.target)
      has_message(b, in_b, now.b, received, y.target)
      prove cell.passes_message(now, Position {
        a: a.after_message(in_a, now.a, sent),
        b: b.after_message(in_b, now.b, received),
      })
    }
  }
}
