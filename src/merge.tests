import random
import ./collapse { collapse }
import ./helpers { outline, plenty, program_of, unfolding_of }

fn collapsed(source: Str) -> Machine { collapse(unfolding_of(program_of(source)), plenty).machine }

test "a counter that doesn't affect the messages is merged away" {
  original = collapsed("top: send a; add c0 1; below c0 100 -> top; move clean; set c0 0; jump top")
  expect original.states.size == 100
  expect outline(merge(original, :matters, plenty).machine, ["a"]) == "start s0; s0 send a -> s0"
  expect merge(original, :matters, Budget { bytes: 1000 }) fails memory.OverLimit {}
}

test "a counter that affects them, however late, is kept" {
  original = collapsed("top: send a; add c0 1; below c0 5000 -> top; halt")
  expect merge(original, :matters, plenty).machine.states.size == 5001
}

test "states differ if the same messages lead to the same places the other way round" {
  // The sensor decides whether a or b is the message that halts.
  original = collapsed(
    "sense s -> wait; set c0 32768; wait: receive a -> end, b; add c0 32768;"
      + "end: below c0 1 -> stop; send x; stop: halt"
  )

  expect merge(original, :matters, plenty).machine.states
      .count(state => state.activity is :receiving)
    == 2
}

type Sketch { address: Bool, targets: List<u8> } where targets.size <= 2
type Sketches = List<Sketch> where 1 <= it.size <= 12

// Walks from both states in step, looking for a difference.
fn behave_alike(original: Machine, first: Int, second: Int) -> Bool {
  var seen = Set<(Int, Int)>(), pending: List<(Int, Int)> = [(first, second)]
  while pending.pop() is some((a, b)) {
    if not seen.add((a, b)) { continue }
    if original.states[a].address != original.states[b].address { return false }
    if original.edges_from(a).size != original.edges_from(b).size { return false }
    for i, edge in original.edges_from(a) {
      pending.push((edge.target, original.edges_from(b)[i].target))
    }
  }

  true
}

test "merges exactly the states that behave alike" (sketches: Sketches) {
  var original = Machine.new()
  for sketch in sketches {
    for target in sketch.targets { original.add_edge(none, u32(Int(target) % sketches.size)) }
    original.add_state(:working, u16(Int(sketch.address)))
  }

  state_of = merge(original, :matters, plenty).state_of
  for a in 0..sketches.size {
    for b in 0..a {
      expect (state_of[a] == state_of[b]) == behave_alike(original, a, b)
    }
  }
}

// Refines the classes by where each state's ways lead, a whole round at a time.
fn classes_in_any_order(original: Machine) -> List<Int> {
  var classes = original.states.map(state => Int(state.address))
  for _ in original.states {
    looks = List.filled_by(classes.size, id => {
      (classes[id], original.edges_from(id).map(edge => classes[edge.target]).sorted())
    })

    classes = looks.map(look => looks.find(look) else panic("it's in the list"))
  }

  classes
}

test "if order is ignored, merges exactly the states with as many ways to each class" (seed: u64) {
  var rng = random.new(seed), original = Machine.new()
  size = rng.between(1, 12)
  for _ in 0..size {
    for _ in 0..rng.between(2, 3) * rng.below(2) { original.add_edge(none, u32(rng.below(size))) }
    original.add_state(:working, u16(Int(rng.chance(0.2))))
  }

  (state_of, expected) =
    (merge(original, :ignored, plenty).state_of, classes_in_any_order(original))
  for a in 0..size {
    for b in 0..a {
      expect (state_of[a] == state_of[b]) == (expected[a] == expected[b])
    }
  }
}

// Two halts, and a choice with these ways.
fn choice(targets: [StateId]) -> Machine {
  var made = Machine.new()
  for address in 0..2 { made.add_state(:halted, u16(address)) }
  for target in targets { made.add_edge(none, target) }
  made.add_state(:working, 2)
  made
}

test "the check lets a choice's ways change places, but not lead elsewhere" {
  state_of: List<StateId> = [0, 1, 2]
  expect keeps_every_state(choice([0, 1]), Reduction { machine: choice([1, 0]), state_of })
  expect not keeps_every_state(choice([0, 1]), Reduction {
    machine: choice([each(0, 1, 2), 2]),
    state_of,
  })

  expect not keeps_every_state(choice([0, 1]), Reduction { machine: choice([1, 1]), state_of })
}

test "the check refuses a merge that loses an address, a message or a target" {
  original = collapsed("x: receive a -> x, b; send a; halt")
  state_of = List.filled_by(original.states.size, id => u32(id))
  expect keeps_every_state(original, Reduction { machine: original, state_of })

  wrong = collapsed(
    each(
      "x: receive a -> x, b; send a; move m; halt",
      "x: receive a -> x, b; send b; halt",
      "x: receive a -> x, b; receive a; halt",
      "receive a, b; send a; halt",
      "x: receive a -> x, b, c; send a; halt",
      "x: receive a -> x, b; send a; jump x",
    )
  )

  expect not keeps_every_state(original, Reduction { machine: wrong, state_of })
}
