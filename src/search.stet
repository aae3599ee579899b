// Explores the combinations that two paired machines can reach, in order of the messages it takes.
part proofs/search

import ./memory { Budget }
import ./pair_set { PairSet, pair_bytes }
import ./pairing { Pair, Pairing, PairRun, Trouble }

const parent_bytes = 4

pub type Outcome =
  | clear(combinations: Size)
  | stuck(path: List<Pair>, trouble: Trouble)
  // An arm can be held once the path's last pair has passed its message, or at once if it's empty.
  | held(path: List<Pair>)

// The arms can get stuck, but the path that shows it doesn't fit in the budget.
pub data PathOverLimit {}

type Search {
  pairing: read Pairing,
  budget: Budget,
  found: PairSet,
  parents: List<u32>,            // For each pair, the number of the pair that it was found from.
  depths: ProofOnly<List<Int>>,  // For each pair, the number of its layer.
}
  claim is_tree(@pairing, @found.pairs, @parents, @depths)

pub fn explore(pairing: Pairing, budget: Budget) -> Outcome {
  // The outcome is only clear if no run gets stuck, whatever the budget.
  claim if succeeds and result is :clear(_) {
    every run: PairRun { not pairing.is_stuck_run(run.pairs) }
  }

  // A reported path is a run that gets stuck, and no other does so with fewer messages.
  claim if succeeds and result is :stuck(path, _) { pairing.is_stuck_run(path) }
  claim if succeeds and result is :stuck(path, _) {
    every run: PairRun {
      if pairing.is_stuck_run(run.pairs) {
        pairing.message_count(path) <= pairing.message_count(run.pairs)
      }
    }
  }

  // A hold counts as stuck too, but loses a tie.
  claim if succeeds and result is :clear(_) {
    every run: PairRun { not pairing.is_held_run(run.pairs) }
  }

  claim if succeeds and result is :stuck(path, _) | :held(path) {
    no_hold_before(pairing, pairing.message_count(path))
  }

  claim if succeeds and result is :held(path) {
    pairing.is_exchange(path) and every run: PairRun {
      if pairing.is_stuck_run(run.pairs) {
        pairing.message_count(path) < pairing.message_count(run.pairs)
      }
    }
  }

  // A layer has the pairs that take the same number of messages to reach. No message is followed
  // until all of a layer has been checked.
  var search = Search.new(pairing, budget), layer_start = 0
  var before_hold: Size? = none
  spec var depth = 0
  while layer_start < search.found.pairs.size or before_hold is not none {
    invariant identical(search.pairing, pairing) and search.deepest() <= depth
    invariant are_followed(pairing, search.found.pairs, layer_start)

    // Nothing in the earlier layers is stuck.
    invariant are_checked(pairing, search.found.pairs, layer_start)

    // Those layers have every pair that takes fewer than `depth` messages to reach.
    invariant covers(pairing, search.found.pairs[..layer_start], depth)

    // No arm can be held after fewer than `depth` messages, and if one can after that many, it's
    // at the start or has been found.
    invariant no_hold_before(pairing, depth)
    invariant layer_start > 0 or depth == 0
    invariant if before_hold is some(number) {
      number < search.found.pairs.size
        and pairing.can_pass(search.found.pairs[number])
        and search.depth_after(number) <= depth
    } else {
      hold_none(pairing, search.found.pairs, layer_start)
        and (layer_start == 0 or not pairing.can_hold_at_start())
    }

    if search.check_layer(layer_start) is some((number, trouble)) {
      return :stuck(search.path_to(number), trouble)
    }

    proof covers_next_depth(pairing, search.found.pairs, layer_start, depth)

    // A hold has to wait until its layer has been checked, since it loses a tie.
    if before_hold is some(number) { return :held(search.path_to(number)) }
    if layer_start == 0 and pairing.held_at_start() is not none { return :held([]) }

    proof no_hold_at_depth(pairing, search.found.pairs, layer_start, depth)
    before_hold = search.find_hold(layer_start)
    layer_end = search.found.pairs.size
    search.follow_messages(layer_start)
    layer_start = layer_end
    spec depth += 1
  }

  proof none_stuck_if_closed(pairing, search.found.pairs)
  proof none_held_if_closed(pairing, search.found.pairs)
  :clear(layer_start)
}

fn Search.new(pairing: Pairing, budget: Budget) -> Search {
  var found = PairSet.new()
  _ = found.add(pairing.start())
  Search { pairing, budget, found, parents: [0], depths: proof_only([0]) }
}

// Completes the last layer by following its choices, unless it finds a pair that's stuck.
fn Search.check_layer(edit self, layer_start: Size) -> (Size, Trouble)? {
  proved require layer_start <= @found.pairs.size
    and are_checked(@pairing, @found.pairs, layer_start)
  claim @extends(old self) and @deepest() == old @deepest()
  claim if succeeds and result is none { are_checked(@pairing, @found.pairs, @found.pairs.size) }
  claim if succeeds and result is some((number, _)) {
    number < @found.pairs.size and @pairing.is_stuck(@found.pairs[number])
  }

  var number = layer_start
  while number < @found.pairs.size {
    if @pairing.trouble(@found.pairs[number]) is some(trouble) { return (number, trouble) }
    @follow_choices(number)
    number += 1
  }

  none
}

fn Search.follow_choices(edit self, number: Size) {
  proved require number < @found.pairs.size
  claim @extends(old self) and @deepest() == old @deepest()
  claim if succeeds { has_choices(@pairing, @found.pairs, @found.pairs[number]) }

  pair = @found.pairs[number]
  is_a_choosing = @pairing.a.states[pair.a].activity is :working
  if not is_a_choosing and @pairing.b.states[pair.b].activity is not :working { return }

  edges = if is_a_choosing { @pairing.a.edges_from(pair.a) } else { @pairing.b.edges_from(pair.b) }
  for position, edge in edges {
    invariant every done in edges[..position] {
      @found.pairs.has(moved(pair, is_a_choosing, done.target))
    }

    @visit(moved(pair, is_a_choosing, edge.target), number)
  }
}

fn moved(pair: Pair, is_a: Bool, target: u32) -> Pair {
  if is_a { Pair { ..pair, a: target } } else { Pair { ..pair, b: target } }
}

// Returns the number of a pair in the last layer, after whose message an arm can be held.
fn Search.find_hold(self, layer_start: Size) -> Size? {
  proved require hold_none(@pairing, @found.pairs, layer_start)
  claim if result is some(number) {
    number < @found.pairs.size and @pairing.can_pass(@found.pairs[number])
  } else {
    hold_none(@pairing, @found.pairs, @found.pairs.size)
  }

  if not @pairing.has_threat() { return none }

  for number in layer_start..@found.pairs.size {
    if @pairing.held_after(@found.pairs[number]) is not none { return number }
  }

  none
}

// Starts the next layer with the pairs that the last layer's messages lead to.
fn Search.follow_messages(edit self, layer_start: Size) {
  proved require layer_start <= @found.pairs.size
    and are_followed(@pairing, @found.pairs, layer_start)
  claim @extends(old self) and @deepest() <= old @deepest() + 1
  claim if succeeds { are_followed(@pairing, @found.pairs, old @found.pairs.size) }

  layer_end = @found.pairs.size
  for number in layer_start..layer_end {
    invariant @extends(old self) and @deepest() <= old @deepest() + 1

    if @pairing.handshake(@found.pairs[number]) is some(edges) {
      @visit(Pair { a: edges.a.target, b: edges.b.target }, number)
    }
  }
}

fn Search.visit(edit self, pair: Pair, parent: Size) {
  proved require parent < @found.pairs.size and @pairing.is_step(@found.pairs[parent], pair)
  claim @extends(old self) and @found.pairs.has(pair)
  claim @deepest() == old @deepest() or @deepest() == max(old @deepest(), old @depth_after(parent))

  spec depth = max(@deepest(), @depth_after(parent))
  if not @found.add(pair) { return }
  @parents.push(u32(parent))
  @depths = proof_only(@depths + [depth])
  @budget.check(@bytes())
}

fn Search.path_to(self, last: Size) -> List<Pair> {
  proved require last < @found.pairs.size
  claim if succeeds {
    @pairing.is_run(result) and result[result.size - 1] == @found.pairs[last]
  }

  claim if succeeds { @pairing.message_count(result) <= @depth_after(last) }

  var path: List<Pair> = [@found.pairs[last]], number = last
  while number > 0 {
    invariant path[0] == @found.pairs[last] and path[path.size - 1] == @found.pairs[number]
    invariant every i in 1..path.size { @pairing.is_step(path[i], path[i - 1]) }
    invariant @pairing.message_count(path) + @depths[number] <= @depth_after(last)

    number = @parents[number]
    path.push(@found.pairs[number])
    @budget.check(@bytes() + path.size * pair_bytes) catch _ { fail PathOverLimit {} }
  }

  path.reverse()
  path
}

fn Search.bytes(self) -> Size { @found.bytes() + @parents.size * parent_bytes }

// The rest of this file defines the words that the claims use.

pub spec fn no_hold_before(pairing: Pairing, messages: Int) -> Bool {
  every run: PairRun {
    if pairing.is_held_run(run.pairs) { messages <= pairing.message_count(run.pairs) }
  }
}
