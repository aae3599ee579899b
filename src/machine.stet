// A state machine for one arm, which each stage of the reduction makes smaller.
part proofs/machine

import ./controller { Activity }
import ./faithful { faithful_twice, is_faithful }
import ./meaning { Steps }
import ./program { Address, NameId }

pub type StateId = u32

pub data Edge { message: NameId?, target: StateId }

// `address` is the instruction that the arm is at. The state's edges end where the next one's
// begin.
pub type State { pub readonly activity: Activity, pub readonly address: Address, edges_end: u32 }

pub type Machine {
  pub readonly start: StateId = 0,
  pub readonly states: List<State> = [],
  pub readonly edges: List<Edge> = [],
}
  claim every j, state in @states {
    state.edges_end <= @edges.size and every i in 0..j { @states[i].edges_end <= state.edges_end }
  }
  claim every id, state in @states { suit(@outgoing(id), state.activity) }

// A smaller machine, and the state of it that stands for each state of the machine it came from.
pub data Reduction { machine: Machine, state_of: List<StateId> }

pub const id_bytes = 4
const state_bytes = 8
const edge_bytes = 8

pub fn Machine.new() -> Machine { Machine {} }

// Adds an edge from the state that will be added next.
pub fn Machine.add_edge(edit self, message: NameId?, target: StateId) {
  claim @extends(old self) and @states.size == old @states.size
  claim @pending() == (old self).pending() + [Edge { message, target }]

  @edges.push(Edge { message, target })
}

pub fn Machine.add_state(edit self, activity: Activity, address: Address) -> ignorable StateId {
  proved require suit(@pending(), activity)
  claim @extends(old self) and @states.size == old @states.size + 1 and result == old @states.size
  claim @states[result].activity == activity and @states[result].address == address
  claim @outgoing(result) == (old self).pending() and @pending().is_empty()

  @states.push(State { activity, address, edges_end: u32(@edges.size) })
  u32(@states.size - 1)
}

// Adds a state of another machine, with its edges.
pub fn Machine.add_copy(edit self, original: Machine, state: Size) -> ignorable StateId {
  proved require @pending().is_empty()
  claim @extends(old self) and @states.size == old @states.size + 1 and result == old @states.size
  claim state < original.states.size and @states[result].is_like(original.states[state])
  claim @outgoing(result) == original.outgoing(state) and @pending().is_empty()

  @edges.extend(original.edges_from(state))
  @add_state(original.states[state].activity, original.states[state].address)
}

// Finishes a reduced machine whose edges still lead to states of the original.
pub fn Machine.into_reduction(
  take self,
  original: Machine,
  take state_of: List<StateId>,
) -> Reduction {
  claim result.state_of == old state_of and result.machine.states == old @states
  claim result.state_of.get(original.start) == result.machine.start
  claim every id in 0..old @states.size {
    correspond((old self).outgoing(id), result.machine.outgoing(id), result.state_of)
  }

  @start = state_of[original.start]
  spec before = @edges
  for position, edit edge in @edges {
    invariant correspond(before[..position], @edges[..position], state_of)

    edge.target = state_of[edge.target]
  }

  Reduction { machine: self, state_of }
}

pub fn State.is_like(self, other: State) -> Bool {
  @activity == other.activity and @address == other.address
}

pub fn Machine.edges_from(self, state: Size) -> [Edge] {
  claim result == @outgoing(state)

  first = if state == 0 { 0 } else { @states[state - 1].edges_end }
  @edges[first..@states[state].edges_end]
}

// The same for claims, which need an answer for any number.
pub spec fn Machine.outgoing(self, state: Int) -> [Edge] {
  if not 0 <= state < @states.size { return [] }
  first = if state == 0 { 0 } else { @states[state - 1].edges_end }
  end = @states[state].edges_end
  if first <= end <= @edges.size { @edges[first..end] } else { [] }
}

// Where a state's edges begin, among all of the machine's.
pub fn Machine.first_edge(self, state: Size) -> Size {
  claim result == @edges_before(state)

  if state == 0 { 0 } else { @states[state - 1].edges_end }
}

pub spec fn Machine.edges_before(self, state: Int) -> Int {
  @states.get(state - 1)?.edges_end else 0
}

// An edge has a message if its state is sending or receiving, and is silent if it's working.
pub spec fn suit(edges: [Edge], activity: Activity) -> Bool {
  match activity {
    :working => every edge in edges { edge.message is none }
    :sending => edges.size == 1 and edges[0].message is not none
    :receiving => every j, edge in edges {
      edge.message is not none and every i in 0..j { edges[i].message != edge.message }
    }
    :halted | :crashed | :looping => edges.is_empty()
  }
}

// Each reduced edge has its original's message, and leads to the state that stands for its target.
pub spec fn correspond(original: [Edge], reduced: [Edge], state_of: [StateId]) -> Bool {
  reduced.size == original.size and every i, edge in original {
    reduced[i].message == edge.message and state_of.get(edge.target) == reduced[i].target
  }
}

// It starts at one of its states, and its edges lead to them.
pub spec fn Machine.is_closed(self) -> Bool {
  @start < @states.size and every id in 0..@states.size {
    every edge in @outgoing(id) { edge.target < @states.size }
  }
}

// The edges of the state that will be added next.
pub spec fn Machine.pending(self) -> [Edge] { @edges[(@states.last()?.edges_end else 0)..] }

// This machine was made by adding to an earlier one.
pub spec fn Machine.extends(self, earlier: Machine) -> Bool {
  @start == earlier.start
    and earlier.states.size <= @states.size
    and every id, state in earlier.states {
      @states[id] == state and @outgoing(id) == earlier.outgoing(id)
    }
}

pub spec fn Machine.is_doing(self, state: Int, activity: Activity) -> Bool {
  0 <= state < @states.size and @states[state].activity == activity
}

pub fn Machine.is_waiting(self, state: Size) -> Bool {
  @states[state].activity is :sending | :receiving
}

// For each state, whether the arm waits there or can choose its way to a wait. Each choice has to
// lead to earlier states.
pub fn Machine.find_waits(self) -> List<Bool> {
  claim @has_waits(result)

  var can_wait = List<Bool>()
  for id, state in @states {
    can_wait.push(
      if state.activity is :working {
        @edges_from(id).any(edge => can_wait[edge.target])
      } else {
        @is_waiting(id)
      }
    )
  }

  can_wait
}

// Where the arm waits, if it takes the first way that can lead to a wait at each choice.
pub fn Machine.first_wait(self, from: StateId) -> StateId {
  claim @reaches(from, result) and (@is_doing(result, :sending) or @is_doing(result, :receiving))

  can_wait = @find_waits()
  var state = from
  while not @is_waiting(state) {
    edge = @edges_from(state).first_where(edge => can_wait[edge.target])
    next = edge?.target else panic("the arm can wait")
    proof path_extends(self, from, state, next)
    state = next
  }

  state
}

pub fn Machine.bytes(self) -> Size { @states.size * state_bytes + @edges.size * edge_bytes }

// Describes a state in one line, such as `receive yes -> s2, no -> s0`.
pub fn Machine.describe(self, state: Size, names: [Text]) -> Text {
  edges = @edges_from(state).map(edge => edge.describe(names)).join(", ")
  match @states[state].activity {
    :working => "choose {edges}"
    :sending => "send {edges}"
    :receiving => "receive {edges}"
    :halted => "halt"
    :crashed => "crash"
    :looping => "loop for ever"
  }
}

fn Edge.describe(self, names: [Text]) -> Text {
  if @message is some(message) { "{names[message]} -> s{@target}" } else { "s{@target}" }
}

// Follows this reduction with a further one.
pub fn Reduction.then(edit self, take next: Reduction) {
  proved require is_faithful(@machine, next.machine, next.state_of)
  claim identical(@machine, old next.machine)
  claim every original: Machine {
    if is_faithful(original, old @machine, old @state_of) {
      is_faithful(original, @machine, @state_of)
    }
  } by {
    faithful_twice(original, old @machine, @machine, old @state_of, old next.state_of, @state_of)
  }

  for edit state in @state_of { state = next.state_of[state] }
  @machine = take next.machine
}

pub fn Reduction.bytes(self) -> Size { @machine.bytes() + @state_of.size * id_bytes }

// Where a state's edge for this message leads.
pub spec fn Machine.target_of(self, state: Int, message: NameId?) -> StateId {
  @outgoing(state).first_where(edge => edge.message == message)?.target else 0
}

// Each choice has a way to go, and they all lead to earlier states, so no arm can choose for ever.
pub spec fn Machine.choices_end(self) -> Bool {
  every id, state in @states {
    if state.activity is :working {
      @outgoing(id).size > 0 and every edge in @outgoing(id) { edge.target < id }
    }
  }
}

// The flags include each state that waits, or can choose its way to a wait.
pub spec fn Machine.has_waits(self, can_wait: [Bool]) -> Bool {
  every id in 0..@states.size { @has_wait(can_wait, id) }
}

pub spec fn Machine.has_wait(self, can_wait: [Bool], id: Int) -> Bool {
  can_wait.get(id) == true
    or not (@is_doing(id, :sending)
      or @is_doing(id, :receiving)
      or (@is_doing(id, :working)
        and any edge in @outgoing(id) { edge.target >= id or can_wait.get(edge.target) == true }))
}

pub spec fn Machine.works_to(self, from: Int, to: Int) -> Bool {
  @is_doing(from, :working) and any edge in @outgoing(from) { edge.target == to }
}

// Some silent steps, or none, lead from one state to the other.
pub spec fn Machine.reaches(self, from: Int, to: Int) -> Bool {
  opaque
  any steps: Steps { @reaches_within(from, to, steps.count) }
}

spec fn Machine.reaches_within(self, from: Int, to: Int, steps: Int) -> Bool {
  decreases steps

  if from == to { return true }
  steps > 0
    and @is_doing(from, :working)
    and any edge in @outgoing(from) { @reaches_within(edge.target, to, steps - 1) }
}
