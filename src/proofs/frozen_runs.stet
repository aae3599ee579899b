// How the runs that frozen sensors leave stuck match the holds that the machines have.
part of checker

import ../arm { fewer_keep_paths, none_keep_all_paths, works_nowhere }
import ../meaning { can_work_frozen, is_held, work }

proof fn misses_no_frozen_run(a: Arm, b: Arm, pairing: Pairing, freezes: [Freeze]) {
  spec cell = Cell { a: a.program, b: b.program }

  require pairing.joins(a, b), pairing.watches(a, b)
  require a.holds.freezes == own(freezes, :a), b.holds.freezes == own(freezes, :b)

  claim every chosen: FrozenRun {
    if cell.is_stuck_run_with(freezes, chosen) {
      machines_get_stuck(pairing, cell.message_count(chosen.run.earlier))
        or machines_get_held(pairing, cell.message_count(chosen.run.earlier))
    }
  } by {
    misses_no_stuck_run(a, b, pairing)
    (end, messages) = (chosen.run.last, cell.message_count(chosen.run.earlier))
    works_nowhere(cell.a, [], end.a)
    works_nowhere(cell.b, [], end.b)
    if waits_on_b(cell, own(chosen.frozen, :b), end) {
      b_is_held_or_stuck(cell, b.holds.freezes, own(chosen.frozen, :b), end, messages)
    } else if waits_on_a(cell, own(chosen.frozen, :a), end) {
      a_is_held_or_stuck(cell, a.holds.freezes, own(chosen.frozen, :a), end, messages)
    }
  }
}

spec fn waits_on_b(cell: Cell, frozen: [Freeze], now: Position) -> Bool {
  is_waiting(cell.a, now.a) and every b: Status {
    if can_work_frozen(cell.b, frozen, now.b, b) { not cell.can_pass(Position { a: now.a, b }) }
  }
}

spec fn waits_on_a(cell: Cell, frozen: [Freeze], now: Position) -> Bool {
  is_waiting(cell.b, now.b) and every a: Status {
    if can_work_frozen(cell.a, frozen, now.a, a) { not cell.can_pass(Position { a, b: now.b }) }
  }
}

// If B isn't held with all of its sensors frozen, it can stop somewhere that's stuck without them.
proof fn b_is_held_or_stuck(
  cell: Cell,
  all: [Freeze],
  frozen: [Freeze],
  now: Position,
  messages: Int,
) {
  require can_reach(cell, now, messages), waits_on_b(cell, frozen, now), are_among(frozen, all)
  claim (not all.is_empty() and is_held(cell.b, all, now.b)) or gets_stuck(cell, messages)

  if all.is_empty() {
    prove every later: Status {
      if can_work_to(cell.b, now.b, later) { can_work_frozen(cell.b, frozen, now.b, later) }
    } by {
      none_keep_all_paths(cell.b, frozen, now.b, later)
    }
  } else if not is_held(cell.b, all, now.b) {
    prove every later: Status {
      if can_work_frozen(cell.b, all, now.b, later) and work(cell.b, later, false) is none {
        gets_stuck(cell, messages)
      }
    } by {
      fewer_keep_paths(cell.b, frozen, all, now.b, later)
      stops_stuck(cell, now, Position { a: now.a, b: later }, messages)
    }
  }
}

// This is the same as for B.
proof fn a_is_held_or_stuck(
  cell: Cell,
  all: [Freeze],
  frozen: [Freeze],
  now: Position,
  messages: Int,
) {
  require can_reach(cell, now, messages), waits_on_a(cell, frozen, now), are_among(frozen, all)
  claim (not all.is_empty() and is_held(cell.a, all, now.a)) or gets_stuck(cell, messages)

  if all.is_empty() {
    prove every later: Status {
      if can_work_to(cell.a, now.a, later) { can_work_frozen(cell.a, frozen, now.a, later) }
    } by {
      none_keep_all_paths(cell.a, frozen, now.a, later)
    }
  } else if not is_held(cell.a, all, now.a) {
    prove every later: Status {
      if can_work_frozen(cell.a, all, now.a, later) and work(cell.a, later, false) is none {
        gets_stuck(cell, messages)
      }
    } by {
      fewer_keep_paths(cell.a, frozen, all, now.a, later)
      stops_stuck(cell, now, Position { a: later, b: now.b }, messages)
    }
  }
}

// Both arms have stopped working, one of them waits, and no message can pass.
proof fn stops_stuck(cell: Cell, from: Position, to: Position, messages: Int) {
  require can_reach(cell, from, messages),
    can_work_to(cell.a, from.a, to.a),
    can_work_to(cell.b, from.b, to.b)
  require work(cell.a, to.a, false) is none, work(cell.b, to.b, false) is none
  require is_waiting(cell.a, to.a) or is_waiting(cell.b, to.b), not cell.can_pass(to)
  claim gets_stuck(cell, messages)

  both_work(cell, from, to, messages)
  stays_stopped(cell.a, to.a)  // This is the same as for B.
  stays_stopped(cell.b, to.b)
}

proof fn both_work(cell: Cell, from: Position, to: Position, messages: Int) {
  require can_reach(cell, from, messages),
    can_work_to(cell.a, from.a, to.a),
    can_work_to(cell.b, from.b, to.b)
  claim can_reach(cell, to, messages)

  prove every in_a: Steps {
    every in_b: Steps {
      if works_within(cell.a, from.a, to.a, in_a.count)
          and works_within(cell.b, from.b, to.b, in_b.count) {
        can_reach(cell, to, messages)
      }
    }
  } by {
    run_works(cell, from, to, messages, in_a.count, in_b.count)
  }
}

proof fn stays_stopped(program: Program, now: Status) {
  require work(program, now, false) is none
  claim every later: Status {
    if can_work_to(program, now, later) { later == now }
  }
}

// An exchange that happens is a run that gets stuck, if need be by all of the sensors freezing at
// its end.
proof fn makes_stuck_run(exchange: Exchange, cell: Cell, freezes: [Freeze], a: Trail, b: Trail) {
  spec last = exchange.message_count()
  spec end = Position { a: a.stop(last), b: b.stop(last) }

  require exchange.happens(cell, a, b), exchange.only_names(freezes)

  claim exchange.ends_a_run(cell, freezes)

  reaches_stop(exchange, cell, a, b, last)
  if exchange.a.held is some(leg) {
    never_passes(cell.a, leg.freezes, own(freezes, :a), end.a)
    freezes_at_end(cell, freezes, end, last)
  } else if exchange.b.held is some(leg) {
    never_passes(cell.b, leg.freezes, own(freezes, :b), end.b)
    freezes_at_end(cell, freezes, end, last)  // This is the same as for A.
  }
}

proof fn never_passes(program: Program, named: [Freeze], frozen: [Freeze], now: Status) {
  require is_held(program, named, now), are_among(named, frozen)
  claim every later: Status {
    if can_work_frozen(program, frozen, now, later) { not is_waiting(program, later) }
  } by {
    fewer_keep_paths(program, named, frozen, now, later)
  }
}

proof fn freezes_at_end(cell: Cell, freezes: [Freeze], end: Position, messages: Int) {
  require can_reach(cell, end, messages), cell.is_stuck_while(freezes, end)
  claim gets_stuck_with(cell, freezes, messages)

  prove every run: Run {
    if cell.is_run(run) and run.last == end and cell.message_count(run.earlier) == messages {
      gets_stuck_with(cell, freezes, messages)
    }
  } by {
    prove cell.is_stuck_run_with(freezes, FrozenRun { run, frozen: freezes })
  }
}
