// Why the search can follow one message from each pair, and let A choose before B.
part of pairing

import ../machine { holds_along }

// A send has one edge, and no two of a receive's messages have the same name.
pub proof fn only_one_message_passes(
  pairing: Pairing,
  a: Arm,
  b: Arm,
  pair: Pair,
  in_a: Edge,
  in_b: Edge,
) {
  require pairing.joins(a, b), pairing.can_take(pair, in_a, in_b)
  claim pairing.after_message(pair) == Pair { a: in_a.target, b: in_b.target }
}

pub proof fn reaches_start(pairing: Pairing) {
  claim pairing.can_reach(pairing.start(), 0)

  has_run(pairing, PairRun { pairs: [pairing.start()] }, pairing.start(), 0)
}

proof fn has_run(pairing: Pairing, path: PairRun, pair: Pair, messages: Int) {
  require pairing.is_run_to(path.pairs, pair, messages)
  claim pairing.can_reach(pair, messages)
}

pub proof fn reaches_next(pairing: Pairing, from: Pair, to: Pair, messages: Int) {
  spec total = messages + Int(pairing.can_pass(from))

  require pairing.can_reach(from, messages), pairing.is_step(from, to)

  claim pairing.can_reach(to, total)

  prove every path: PairRun {
    if pairing.is_run_to(path.pairs, from, messages) { pairing.can_reach(to, total) }
  } by {
    has_run(pairing, PairRun { pairs: path.pairs + [to] }, to, total)
  }
}

// However the arms' choices are interleaved, they can be made with A's first.
pub proof fn any_order_of_choices(pairing: Pairing, from: Pair, to: Pair, messages: Int) {
  require pairing.can_reach(from, messages), not pairing.a.is_doing(to.a, :working)
  require pairing.a.reaches(from.a, to.a), pairing.b.reaches(from.b, to.b)
  claim pairing.can_reach(to, messages)

  prove every x: Pair {
    every y: Pair {
      if pairing.can_reach(x, messages) and pairing.is_choice(x, y) {
        pairing.can_reach(y, messages)
      }
    }
  } by {
    reaches_next(pairing, x, y, messages)
  }

  holds_along(
    pairing.a,
    from.a,
    to.a,
    state => 0 <= state < 1 << 32
      and pairing.can_reach(Pair { a: u32(state), b: from.b }, messages),
  )
  holds_along(
    pairing.b,
    from.b,
    to.b,
    state => 0 <= state < 1 << 32 and pairing.can_reach(Pair { a: to.a, b: u32(state) }, messages),
  )
}
