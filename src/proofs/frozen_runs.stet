// How the runs that frozen sensors leave stuck match the holds that the machines have.
part of checker

import ../arm { fewer_keep_paths, none_keep_all_paths, works_nowhere }
import ../meaning { can_work_frozen, is_held, work }
import ../suspects { program_in, status_in }

proof fn misses_no_frozen_run(a: Arm, b: Arm, pairing: Pairing, freezes: [Freeze]) {
  spec cell = Cell { a: a.program, b: b.program }

  require pairing.joins(a, b), pairing.watches(a, b)
  require a.holds.freezes == own(freezes, :a), b.holds.freezes == own(freezes, :b)

  claim every chosen: FrozenRun {
    if cell.is_stuck_run_with(freezes, chosen) {
      machines_get_stuck(pairing, cell.message_count(chosen.run.earlier))
        or machines_get_held(pairing, cell.message_count(chosen.run.earlier))
    }
  } by {
    misses_no_stuck_run(a, b, pairing)
    (end, messages) = (chosen.run.last, cell.message_count(chosen.run.earlier))
    works_nowhere(cell.a, [], end.a)
    works_nowhere(cell.b, [], end.b)
    if waits_on(cell, :b, own(chosen.frozen, :b), end) {
      is_held_or_stuck(cell, :b, b.holds.freezes, own(chosen.frozen, :b), end, messages)
    } else if waits_on(cell, :a, own(chosen.frozen, :a), end) {
      is_held_or_stuck(cell, :a, a.holds.freezes, own(chosen.frozen, :a), end, messages)
    }
  }
}

// This arm's partner waits, and nothing that the arm can do with these sensors frozen releases it.
spec fn waits_on(cell: Cell, letter: Letter, frozen: [Freeze], now: Position) -> Bool {
  partner_waits(cell, letter, now) and every later: Status {
    if can_work_frozen(program_in(cell, letter), frozen, status_in(now, letter), later) {
      not cell.can_pass(with_status(now, letter, later))
    }
  }
}

spec fn partner_waits(cell: Cell, letter: Letter, now: Position) -> Bool {
  if letter is :a { is_waiting(cell.b, now.b) } else { is_waiting(cell.a, now.a) }
}

spec fn with_status(now: Position, letter: Letter, status: Status) -> Position {
  if letter is :a { Position { ..now, a: status } } else { Position { ..now, b: status } }
}

// If the arm isn't held with all of its sensors frozen, it can stop somewhere that's stuck without
// them.
proof fn is_held_or_stuck(
  cell: Cell,
  letter: Letter,
  all: [Freeze],
  frozen: [Freeze],
  now: Position,
  messages: Int,
) {
  spec (program, status) = (program_in(cell, letter), status_in(now, letter))

  require can_reach(cell, now, messages),
    waits_on(cell, letter, frozen, now),
    are_among(frozen, all)

  claim (not all.is_empty() and is_held(program, all, status)) or gets_stuck(cell, messages)

  if all.is_empty() {
    prove every later: Status {
      if can_work_to(program, status, later) { can_work_frozen(program, frozen, status, later) }
    } by {
      none_keep_all_paths(program, frozen, status, later)
    }
  } else if not is_held(program, all, status) {
    prove every later: Status {
      if can_work_frozen(program, all, status, later) and work(program, later, false) is none {
        gets_stuck(cell, messages)
      }
    } by {
      fewer_keep_paths(program, frozen, all, status, later)
      stops_stuck(cell, now, with_status(now, letter, later), messages)
    }
  }
}

// Both arms have stopped working, one of them waits, and no message can pass.
proof fn stops_stuck(cell: Cell, from: Position, to: Position, messages: Int) {
  require can_reach(cell, from, messages),
    can_work_to(cell.a, from.a, to.a),
    can_work_to(cell.b, from.b, to.b)
  require work(cell.a, to.a, false) is none, work(cell.b, to.b, false) is none
  require is_waiting(cell.a, to.a) or is_waiting(cell.b, to.b), not cell.can_pass(to)
  claim gets_stuck(cell, messages)

  both_work(cell, from, to, messages)

  // Neither arm can work any further, so no later position lets a message pass either.
  stays_stopped(cell.a, to.a)
  stays_stopped(cell.b, to.b)
}

proof fn both_work(cell: Cell, from: Position, to: Position, messages: Int) {
  require can_reach(cell, from, messages),
    can_work_to(cell.a, from.a, to.a),
    can_work_to(cell.b, from.b, to.b)
  claim can_reach(cell, to, messages)

  prove every in_a: Steps {
    every in_b: Steps {
      if works_within(cell.a, from.a, to.a, in_a.count)
          and works_within(cell.b, from.b, to.b, in_b.count) {
        can_reach(cell, to, messages)
      }
    }
  } by {
    run_works(cell, from, to, messages, in_a.count, in_b.count)
  }
}

proof fn stays_stopped(program: Program, now: Status) {
  require work(program, now, false) is none
  claim every later: Status {
    if can_work_to(program, now, later) { later == now }
  }
}

// An exchange that happens is a run that gets stuck, if need be by all of the sensors freezing at
// its end.
proof fn makes_stuck_run(exchange: Exchange, cell: Cell, freezes: [Freeze], a: Trail, b: Trail) {
  spec last = exchange.message_count()
  spec end = Position { a: a.stop(last), b: b.stop(last) }

  require exchange.happens(cell, a, b), exchange.only_names(freezes)

  claim exchange.ends_a_run(cell, freezes)

  reaches_stop(exchange, cell, a, b, last)

  // A held arm never gets to a send or a receive, so its partner waits for good.
  if exchange.a.held is some(leg) {
    never_passes(cell.a, leg.freezes, own(freezes, :a), end.a)
    freezes_at_end(cell, freezes, end, last)
  } else if exchange.b.held is some(leg) {
    never_passes(cell.b, leg.freezes, own(freezes, :b), end.b)
    freezes_at_end(cell, freezes, end, last)
  }
}

proof fn never_passes(program: Program, named: [Freeze], frozen: [Freeze], now: Status) {
  require is_held(program, named, now), are_among(named, frozen)
  claim every later: Status {
    if can_work_frozen(program, frozen, now, later) { not is_waiting(program, later) }
  } by {
    fewer_keep_paths(program, named, frozen, now, later)
  }
}

proof fn freezes_at_end(cell: Cell, freezes: [Freeze], end: Position, messages: Int) {
  require can_reach(cell, end, messages), cell.is_stuck_while(freezes, end)
  claim gets_stuck_with(cell, freezes, messages)

  prove every run: Run {
    if cell.is_run(run) and run.last == end and cell.message_count(run.earlier) == messages {
      gets_stuck_with(cell, freezes, messages)
    }
  } by {
    prove cell.is_stuck_run_with(freezes, FrozenRun { run, frozen: freezes })
  }
}
