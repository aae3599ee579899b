// Why the search can follow one message from each pair, and let A choose before B.
part of pairing

import ../arm { finds_wait, finds_risk_after, finds_risk }
import ../machine { holds_along }
import ../meaning { Position, Status, passes }

// A send has one edge, and no two of a receive's messages have the same name.
pub proof fn only_one_message_passes(
  pairing: Pairing,
  a: Arm,
  b: Arm,
  pair: Pair,
  in_a: Edge,
  in_b: Edge,
) {
  require pairing.joins(a, b), pairing.can_take(pair, in_a, in_b)
  claim pairing.after_message(pair) == Pair { a: in_a.target, b: in_b.target }
  claim pairing.edges_taken(pair) == Handshake { a: in_a, b: in_b }
}

pub proof fn reaches_start(pairing: Pairing) {
  claim pairing.can_reach(pairing.start(), 0)

  has_run(pairing, PairRun { pairs: [pairing.start()] }, pairing.start(), 0)
}

proof fn has_run(pairing: Pairing, path: PairRun, pair: Pair, messages: Int) {
  require pairing.is_run_to(path.pairs, pair, messages)
  claim pairing.can_reach(pair, messages)
}

pub proof fn reaches_next(pairing: Pairing, from: Pair, to: Pair, messages: Int) {
  spec total = messages + Int(pairing.can_pass(from))

  require pairing.can_reach(from, messages), pairing.is_step(from, to)

  claim pairing.can_reach(to, total)

  prove every path: PairRun {
    if pairing.is_run_to(path.pairs, from, messages) { pairing.can_reach(to, total) }
  } by {
    has_run(pairing, PairRun { pairs: path.pairs + [to] }, to, total)
  }
}

// However the arms' choices are interleaved, they can be made with A's first.
pub proof fn any_order_of_choices(pairing: Pairing, from: Pair, to: Pair, messages: Int) {
  require pairing.can_reach(from, messages), not pairing.a.is_doing(to.a, :working)
  require pairing.a.reaches(from.a, to.a), pairing.b.reaches(from.b, to.b)
  claim pairing.can_reach(to, messages)

  prove every x: Pair {
    every y: Pair {
      if pairing.can_reach(x, messages) and pairing.is_choice(x, y) {
        pairing.can_reach(y, messages)
      }
    }
  } by {
    reaches_next(pairing, x, y, messages)
  }

  holds_along(
    pairing.a,
    from.a,
    to.a,
    state => 0 <= state < 1 << 32
      and pairing.can_reach(Pair { a: u32(state), b: from.b }, messages),
  )
  holds_along(
    pairing.b,
    from.b,
    to.b,
    state => 0 <= state < 1 << 32 and pairing.can_reach(Pair { a: to.a, b: u32(state) }, messages),
  )
}

// One arm is at risk, and the other can go on to wait.
pub spec fn is_threatened(a: Arm, b: Arm, now: Position) -> Bool {
  opaque
  (a.is_at_risk(now.a) and b.can_wait(now.b)) or (b.is_at_risk(now.b) and a.can_wait(now.a))
}

pub proof fn sees_threat_at_start(pairing: Pairing, a: Arm, b: Arm) {
  require pairing.joins(a, b), pairing.watches(a, b), is_threatened(a, b, Position {})
  claim pairing.can_hold_at_start()

  if a.is_at_risk(Status {}) and b.can_wait(Status {}) {
    finds_risk(a, a.unfolded.start, Status {})
    if pairing.to_a is some(threat) {
      finds_wait(b, threat.partner_can_wait, b.unfolded.start, Status {})
    }
  } else {
    finds_risk(b, b.unfolded.start, Status {})
    if pairing.to_b is some(threat) {
      finds_wait(a, threat.partner_can_wait, a.unfolded.start, Status {})
    }
  }
}

pub proof fn sees_threat(
  pairing: Pairing,
  a: Arm,
  b: Arm,
  now: Position,
  in_a: Int,
  in_b: Int,
  x: NameId,
  y: NameId,
  next: Position,
) {
  spec (to_a, to_b) = (a.unfolded.target_of(in_a, x), b.unfolded.target_of(in_b, y))

  require pairing.watches(a, b), is_threatened(a, b, next)
  require a.has(in_a, now.a), passes(a.program, now.a, x, next.a), a.has(to_a, next.a)
  require b.has(in_b, now.b), passes(b.program, now.b, y, next.b), b.has(to_b, next.b)
  require pairing.edges_taken(Pair { a: a.state_of[in_a], b: b.state_of[in_b] }) == Handshake {
    a: Edge { message: x, target: a.state_of[to_a] },
    b: Edge { message: y, target: b.state_of[to_b] },
  }

  claim pairing.can_hold_after(Pair { a: a.state_of[in_a], b: b.state_of[in_b] })

  if a.is_at_risk(next.a) and b.can_wait(next.b) {
    finds_risk_after(a, in_a, now.a, x, next.a)  // A is at risk after its message, and B can wait.
    if pairing.to_a is some(threat) { finds_wait(b, threat.partner_can_wait, to_b, next.b) }
  } else {
    finds_risk_after(b, in_b, now.b, y, next.b)
    if pairing.to_b is some(threat) { finds_wait(a, threat.partner_can_wait, to_a, next.a) }
  }
}
