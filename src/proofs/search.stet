// Why the search misses no run, and finds a shortest one that gets stuck.
part of search

// Each pair is one step from an earlier one, and is in a deeper layer if that step is a message.
spec fn is_tree(pairing: Pairing, pairs: [Pair], parents: [u32], depths: [Int]) -> Bool {
  pairs.size > 0
    and parents.size == pairs.size
    and depths.size == pairs.size
    and pairs[0] == pairing.start()
    and (every i in 0..pairs.size { 0 <= depths[i] <= i and depths[i] <= depths[depths.size - 1] })
    and every i in 1..pairs.size {
      parents[i] < i
        and pairing.is_step(pairs[parents[i]], pairs[i])
        and depths[i] >= depths[parents[i]] + Int(pairing.can_pass(pairs[parents[i]]))
    }
}

spec fn Search.deepest(self) -> Int { @depths.last() else 0 }

spec fn Search.depth_after(self, number: Int) -> Int {
  if not (0 <= number < @depths.size and number < @found.pairs.size) { return 0 }
  @depths[number] + Int(@pairing.can_pass(@found.pairs[number]))
}

// The search has only added to what it had.
spec fn Search.extends(self, earlier: Search) -> Bool {
  identical(@pairing, earlier.pairing)
    and earlier.found.pairs.size <= @found.pairs.size
    and earlier.depths.size <= @depths.size
    and (every i, pair in earlier.found.pairs { @found.pairs[i] == pair })
    and every i, depth in earlier.depths { @depths[i] == depth }
}

spec fn has_choices(pairing: Pairing, pairs: [Pair], from: Pair) -> Bool {
  every to: Pair {
    if pairing.is_choice(from, to) { pairs.has(to) }
  }
}

// None of the first pairs is stuck, and all of their choices have been found.
spec fn are_checked(pairing: Pairing, pairs: [Pair], count: Int) -> Bool {
  every i, pair in pairs {
    if i < count {
      not pairing.is_stuck(pair) and has_choices(pairing, pairs, pair)
    }
  }
}

// The pairs that the first pairs' messages lead to have been found.
spec fn are_followed(pairing: Pairing, pairs: [Pair], count: Int) -> Bool {
  every i, pair in pairs {
    if i < count and pairing.after_message(pair) is some(to) { pairs.has(to) }
  }
}

// Every run that takes fewer than `depth` messages to reach its end, ends at one of these pairs.
spec fn covers(pairing: Pairing, pairs: [Pair], depth: Int) -> Bool {
  every run: PairRun {
    every i in 0..run.pairs.size {
      if pairing.is_run(run.pairs) and pairing.message_count(run.pairs[..i]) < depth {
        pairs.has(run.pairs[i])
      }
    }
  }
}

proof fn covers_next_depth(pairing: Pairing, pairs: [Pair], count: Int, depth: Int) {
  require 0 <= count <= pairs.size,
    pairs.has(pairing.start()),
    covers(pairing, pairs[..count], depth)
  require are_checked(pairing, pairs, pairs.size), are_followed(pairing, pairs, count)
  claim covers(pairing, pairs, depth + 1)
}

proof fn none_stuck_if_closed(pairing: Pairing, pairs: [Pair]) {
  require pairs.has(pairing.start())
  require are_checked(pairing, pairs, pairs.size), are_followed(pairing, pairs, pairs.size)
  claim every run: PairRun {
    if pairing.is_run(run.pairs) { not pairing.is_stuck_run(run.pairs) }
  }
}

// No arm can be held after the first pairs' messages.
spec fn hold_none(pairing: Pairing, pairs: [Pair], count: Int) -> Bool {
  every i, pair in pairs {
    if i < count { not pairing.can_hold_after(pair) }
  }
}

proof fn no_hold_at_depth(pairing: Pairing, pairs: [Pair], count: Int, depth: Int) {
  require 0 <= count <= pairs.size, covers(pairing, pairs[..count], depth)
  require hold_none(pairing, pairs, count), not pairing.can_hold_at_start()
  claim no_hold_before(pairing, depth + 1)
}

proof fn none_held_if_closed(pairing: Pairing, pairs: [Pair]) {
  require pairs.has(pairing.start()), not pairing.can_hold_at_start()
  require are_checked(pairing, pairs, pairs.size), are_followed(pairing, pairs, pairs.size)
  require hold_none(pairing, pairs, pairs.size)
  claim every run: PairRun { not pairing.is_held_run(run.pairs) }

  prove every run: PairRun {
    every i in 0..run.pairs.size {
      if pairing.is_run(run.pairs) { pairs.has(run.pairs[i]) }
    }
  }
}
