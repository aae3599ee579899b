// Merges states that are at the same instruction and behave alike from there on, by Hopcroft's
// algorithm. This removes the counters that are tested but never decide the next reading or
// message, such as a count of parts between cleanings, which would multiply the combinations of two
// arms.
import ./faithful { is_faithful, have_same_ways, is_mirror, mirror_is_faithful }
import ./machine { Edge, Machine, Reduction, StateId, correspond }
import ./memory { Budget }
import ./partition { Partition }

// Whether two choices differ if they have the same ways in another order.
pub type WayOrder = matters | ignored

// Something that's true of a state, perhaps several times over. It sets the state apart from those
// that it isn't true of as many times.
type Feature { key: u32, state: StateId }

// The edges that arrive at each state. An edge's key is its position among its source's edges, or 0
// if their order is ignored.
type Arrivals { starts: List<u32>, edges: List<Feature> }

// What the partition, the arrivals and the sorting of features take, apart from the new machine.
const state_bytes = partition.item_bytes + 4
const edge_bytes = 8
const feature_bytes = 24

// `at_risk_after` has an entry for each edge, or none at all. States stay apart if theirs differ.
pub fn merge(
  original: Machine,
  order: WayOrder,
  budget: Budget,
  at_risk_after: [Bool] = [],
) -> Reduction {
  claim if succeeds and original.is_closed() {
    is_faithful(original, result.machine, result.state_of)
  }

  (state_count, edge_count) = (original.states.size, original.edges.size)
  remaining = budget.less(
    state_count * state_bytes
      + edge_count * edge_bytes
      + max(state_count, edge_count) * feature_bytes
  )

  classes = equivalence_classes(original, order, at_risk_after)
  var merged = Machine.new()
  for class in 0..classes.block_count() {
    merged.add_copy(original, classes.members_of(class)[0])
    remaining.check(merged.bytes())
  }

  reduction = merged.into_reduction(original, classes.block_of)
  if not keeps_every_state(original, reduction) { panic("merged states behave alike") }
  proof if original.is_closed() {
    mirror_is_faithful(original, reduction.machine, reduction.state_of)
  }

  reduction
}

// Hopcroft's algorithm isn't proved, so this checks its answer, in one pass over the edges.
fn keeps_every_state(original: Machine, reduction: Reduction) -> Bool {
  claim if result { is_mirror(original, reduction.machine, reduction.state_of) }

  (merged, state_of) = (reduction.machine, reduction.state_of)
  state_of.size == original.states.size and every id, state in original.states {
    merged.states.get(state_of[id]) is some(image)
      and state.is_like(image)
      and (edges_match(original.edges_from(id), merged.edges_from(state_of[id]), state_of)
        or (state.activity is :working
          and ways_match(original.edges_from(id), merged.edges_from(state_of[id]), state_of)))
  }
}

fn edges_match(original: [Edge], merged: [Edge], state_of: [StateId]) -> Bool {
  claim if result { correspond(original, merged, state_of) }

  merged.size == original.size and every i, edge in original {
    merged[i].message == edge.message and merged[i].target == state_of[edge.target]
  }
}

fn ways_match(original: [Edge], merged: [Edge], state_of: [StateId]) -> Bool {
  claim if result { have_same_ways(original, merged, state_of) }

  var expected = original.map(edge => state_of[edge.target])
  var found = merged.map(edge => edge.target)
  expected.sort()
  found.sort()
  expected == found
}

fn equivalence_classes(original: Machine, order: WayOrder, at_risk_after: [Bool]) -> Partition {
  var classes = Partition.new(u32(original.states.size)), features = List<Feature>()
  for id, state in original.states {
    features.push(Feature { key: u32((Int(state.activity) << 16) | state.address), state: u32(id) })
  }

  separate(edit classes, edit features)
  if not at_risk_after.is_empty() {
    add_risks(edit features, original, at_risk_after)
    separate(edit classes, edit features)
  }

  // Each class is used once, to set apart the states that lead into it. If it's split later, it's
  // enough to use the smaller part, which is the one that's added at the end.
  arrivals = Arrivals.new(original, order)
  var class = 0
  while class < classes.block_count() {
    for state in classes.members_of(class) { features.extend(arrivals.at(state)) }
    separate(edit classes, edit features)
    class += 1
  }

  classes
}

fn add_risks(edit features: List<Feature>, original: Machine, at_risk_after: [Bool]) {
  for state in 0..original.states.size {
    for position in 0..original.edges_from(state).size {
      if at_risk_after[original.first_edge(state) + position] {
        features.push(Feature { key: u32(position), state: u32(state) })
      }
    }
  }
}

// Uses up the features. Each round takes one of every kind from each state, and keeps the repeats.
fn separate(edit classes: Partition, edit features: List<Feature>) {
  features.sort_by_int(feature => feature.key)
  while not features.is_empty() {
    var repeats = 0
    for position in 0..features.size {
      feature = features[position]
      if not classes.mark(feature.state) {
        features[repeats] = feature
        repeats += 1
      }

      if features.get(position + 1)?.key != feature.key { classes.split() }
    }

    features.truncate(repeats)
  }
}

// A counting sort of the edges by their targets.
fn Arrivals.new(original: Machine, order: WayOrder) -> Arrivals {
  var starts = List.filled(original.states.size + 1, u32(0))
  for edge in original.edges { starts[edge.target] += 1 }
  for state in 1..starts.size { starts[state] += starts[state - 1] }

  var edges = List.filled(original.edges.size, Feature { key: 0, state: 0 })
  for source in 0..original.states.size {
    for position, edge in original.edges_from(source) {
      key = if order is :ignored and edge.message is none { 0 } else { position }
      starts[edge.target] -= 1
      edges[starts[edge.target]] = Feature { key: u32(key), state: u32(source) }
    }
  }

  Arrivals { starts, edges }
}

fn Arrivals.at(self, state: Size) -> [Feature] { @edges[@starts[state]..@starts[state + 1]] }
