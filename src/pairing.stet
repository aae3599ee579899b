// Two arms' machines side by side: when a message passes, and when the arms are stuck.
part proofs/pairing

import ./arm { Arm }
import ./controller { Activity }
import ./freeze { Letter }
import ./machine { Edge, Machine, StateId }
import ./meaning { is_same_name }
import ./program { NameId }

// A combination of a state of each arm.
pub data Pair { a: StateId, b: StateId }

pub type Pairing {
  pub readonly a: read Machine,
  pub readonly b: read Machine,
  // The programs are compiled separately, so this has A's number for each of B's names.
  translation: List<NameId?>,
  // There's a threat to each arm that has sensors to freeze.
  to_a: Threat?,
  to_b: Threat?,
}

// Holding an arm only matters if its partner can go on to wait.
type Threat { arm: read Arm, partner_can_wait: List<Bool> }

// The edge that each arm takes when a message passes.
pub data Handshake { a: Edge, b: Edge }

pub table Trouble | description: Str {
  mismatch        | "one arm sends a message that the other doesn't accept there"
  both_send       | "both arms wait to send"
  both_receive    | "both arms wait to receive"
  partner_halted  | "one arm waits, but the other has halted"
  partner_loops   | "one arm waits, but the other loops for ever"
  partner_held    | "one arm waits, but a frozen sensor holds the other"
  crash           | "an arm crashes"
}

pub fn Pairing.new(a: Arm, b: Arm) -> Pairing {
  claim result.joins(a, b) and result.watches(a, b)

  Pairing {
    a: a.machine,
    b: b.machine,
    translation: translate(b.program.names, a.program.names),
    to_a: Threat.of(a, b.machine),
    to_b: Threat.of(b, a.machine),
  }
}

fn Threat.of(arm: Arm, partner: Machine) -> Threat? {
  if arm.holds.freezes.is_empty() { return none }
  Threat { arm, partner_can_wait: partner.find_waits() }
}

// What the threats take. The translation is counted with B's names.
pub fn Pairing.bytes(self) -> Size {
  (@to_a?.partner_can_wait.size else 0) + (@to_b?.partner_can_wait.size else 0)
}

fn translate(names: [Text], into: [Text]) -> List<NameId?> {
  claim result.size == names.size
  claim every position, name in names {
    if result[position] is some(number) {
      number < into.size and into[number] == name
    } else {
      not into.has(name)
    }
  }

  var numbers = Map<Str, NameId>()
  for number, name in into {
    invariant every key, value in numbers { value < into.size and into[value] == key }

    numbers[name] = u16(number)
  }

  names.map(name => numbers.get(name))
}

pub fn Pairing.start(self) -> Pair { Pair { a: @a.start, b: @b.start } }

// A send has one edge and a receive has no message twice, so at most one message can pass.
pub fn Pairing.handshake(self, pair: Pair) -> Handshake? {
  claim pair.a < @a.states.size and pair.b < @b.states.size
  claim (result is not none) == @can_pass(pair) and result == @edges_taken(pair)
  claim if result is some(edges) {
    @after_message(pair) == Pair { a: edges.a.target, b: edges.b.target }
      and @can_take(pair, edges.a, edges.b)
  }

  if @activities(pair) is not (:sending, :receiving) | (:receiving, :sending) { return none }
  (a_edges, b_edges) = (@a.edges_from(pair.a), @b.edges_from(pair.b))
  b = try b_edges.first_where(edge => a_edges.any(other => @agree(other, edge)))
  a = try a_edges.first_where(edge => @agree(edge, b))
  Handshake { a, b }
}

// Whether an edge of A and an edge of B have messages of the same name.
fn Pairing.agree(self, a: Edge, b: Edge) -> Bool {
  b.message is some(name) and @translation.get(name) is some(some(message)) and a.message == message
}

// Returns why the arms are stuck in this combination, if they are.
pub fn Pairing.trouble(self, pair: Pair) -> Trouble? {
  claim (result is not none) == @is_stuck(pair)

  if @handshake(pair) is not none { return none }
  (a, b) = @activities(pair)
  trouble_without_handshake(a, b)
}

// A working arm always goes on to some other activity, so the verdict waits until then.
table trouble_without_handshake(a: Activity, b: Activity) -> Trouble? {
  :working            | _                   => none
  _                   | :working            => none
  :crashed            | _                   => :crash
  _                   | :crashed            => :crash
  :halted or :looping | :halted or :looping => none
  :halted             | _                   => :partner_halted
  _                   | :halted             => :partner_halted
  :looping            | _                   => :partner_loops
  _                   | :looping            => :partner_loops
  :sending            | :sending            => :both_send
  :receiving          | :receiving          => :both_receive
  _                   | _                   => :mismatch
}

pub fn Pairing.has_threat(self) -> Bool { @to_a is not none or @to_b is not none }

// The arm that can be held while its partner waits, before any message has passed.
pub fn Pairing.held_at_start(self) -> Letter? {
  claim result is not none or not @can_hold_at_start()

  if @to_a is some(threat) and threat.is_at_start(@b.start) { return :a }
  if @to_b is some(threat) and threat.is_at_start(@a.start) { return :b }
  none
}

// The same once this pair's message has passed, and before the next.
pub fn Pairing.held_after(self, pair: Pair) -> Letter? {
  claim if result is none { not @can_hold_after(pair) } else { @can_pass(pair) }

  edges = try @handshake(pair)
  if @to_a is some(threat) and threat.follows(pair.a, edges.a, edges.b.target) { return :a }
  if @to_b is some(threat) and threat.follows(pair.b, edges.b, edges.a.target) { return :b }
  none
}

// The arm that can be held after a path, and the pair that the path's last message leads to.
pub fn Pairing.hold_at_end(self, path: [Pair]) -> (Letter, Pair) {
  claim result.1 == @end_of(path)

  last = path.last() else return (@held_at_start() else panic("an arm can be held"), @start())
  edges = @handshake(last) else panic("a message passes")
  (
    @held_after(last) else panic("an arm can be held"),
    Pair { a: edges.a.target, b: edges.b.target },
  )
}

fn Threat.is_at_start(self, partner: StateId) -> Bool {
  @arm.starts_at_risk() and @partner_can_wait[partner]
}

fn Threat.follows(self, state: StateId, edge: Edge, partner: StateId) -> Bool {
  @arm.is_at_risk_after(state, edge) and @partner_can_wait[partner]
}

fn Pairing.activities(self, pair: Pair) -> (Activity, Activity) {
  (@a.states[pair.a].activity, @b.states[pair.b].activity)
}

// The rest of this file defines the words that the claims use.

// It has these arms' machines, and their messages agree exactly when they have the same name.
pub spec fn Pairing.joins(self, a: Arm, b: Arm) -> Bool {
  identical(@a, a.machine) and identical(@b, b.machine) and every in_a: Edge {
    every in_b: Edge {
      @agree(in_a, in_b)
        == (in_a.message is some(x)
          and in_b.message is some(y)
          and is_same_name(a.program, x, b.program, y))
    }
  }
}

// It has a threat to each of these arms that has sensors to freeze.
pub spec fn Pairing.watches(self, a: Arm, b: Arm) -> Bool {
  opaque
  is_threat_to(@to_a, a, b.machine) and is_threat_to(@to_b, b, a.machine)
}

spec fn is_threat_to(threat: Threat?, arm: Arm, partner: Machine) -> Bool {
  arm.holds.freezes.is_empty()
    or (threat is some(found)
      and identical(found.arm, arm)
      and partner.has_waits(found.partner_can_wait))
}

pub spec fn Pairing.can_hold_at_start(self) -> Bool {
  threatens_start(@to_a, @b.start) or threatens_start(@to_b, @a.start)
}

pub spec fn Pairing.can_hold_after(self, pair: Pair) -> Bool {
  edges = @edges_taken(pair) else return false
  threatens(@to_a, pair.a, edges.a, edges.b.target)
    or threatens(@to_b, pair.b, edges.b, edges.a.target)
}

spec fn threatens_start(threat: Threat?, partner: StateId) -> Bool {
  threat is some(found)
    and found.arm.holds.has_at_risk(found.arm.unfolded.start)
    and found.partner_can_wait.get(partner) == true
}

spec fn threatens(threat: Threat?, state: StateId, edge: Edge, partner: StateId) -> Bool {
  threat is some(found)
    and found.arm.has_at_risk_after(state, edge)
    and found.partner_can_wait.get(partner) == true
}

// One arm is sending and the other receiving, and these are edges of theirs that agree.
pub spec fn Pairing.can_take(self, pair: Pair, a: Edge, b: Edge) -> Bool {
  a_sends = @a.is_doing(pair.a, :sending) and @b.is_doing(pair.b, :receiving)
  b_sends = @b.is_doing(pair.b, :sending) and @a.is_doing(pair.a, :receiving)
  (a_sends or b_sends)
    and @a.outgoing(pair.a).has(a)
    and @b.outgoing(pair.b).has(b)
    and @agree(a, b)
}

// Nothing can move, and yet an arm is waiting or has crashed.
pub spec fn Pairing.is_stuck(self, pair: Pair) -> Bool {
  can_move = @a.is_doing(pair.a, :working) or @b.is_doing(pair.b, :working) or @can_pass(pair)
  not can_move and (is_unfinished(@a, pair.a) or is_unfinished(@b, pair.b))
}

spec fn is_unfinished(arm: Machine, state: StateId) -> Bool {
  arm.is_doing(state, :sending) or arm.is_doing(state, :receiving) or arm.is_doing(state, :crashed)
}

pub spec fn Pairing.can_pass(self, pair: Pair) -> Bool { @after_message(pair) is not none }

// Where the arms go next, if one sends a message that the other accepts.
pub spec fn Pairing.after_message(self, pair: Pair) -> Pair? {
  edges = try @edges_taken(pair)
  Pair { a: edges.a.target, b: edges.b.target }
}

pub spec fn Pairing.edges_taken(self, pair: Pair) -> Handshake? {
  a_sends = @a.is_doing(pair.a, :sending) and @b.is_doing(pair.b, :receiving)
  b_sends = @b.is_doing(pair.b, :sending) and @a.is_doing(pair.a, :receiving)
  if not (a_sends or b_sends) { return none }

  b = try @b.outgoing(pair.b)
    .first_where(edge => @a.outgoing(pair.a).any(other => @agree(other, edge)))
  a = try @a.outgoing(pair.a).first_where(edge => @agree(edge, b))
  Handshake { a, b }
}

// A finishes choosing before B begins. `any_order_of_choices` proves that this loses nothing.
pub spec fn Pairing.is_choice(self, from: Pair, to: Pair) -> Bool {
  if @a.is_doing(from.a, :working) {
    to.b == from.b and @a.outgoing(from.a).any(edge => edge.target == to.a)
  } else {
    @b.is_doing(from.b, :working)
      and to.a == from.a
      and @b.outgoing(from.b).any(edge => edge.target == to.b)
  }
}

pub spec fn Pairing.is_step(self, from: Pair, to: Pair) -> Bool {
  @is_choice(from, to) or @after_message(from) == to
}

// A list that can be longer than any that code could hold.
pub spec data PairRun { pairs: List<Pair> }

// Some run ends at this pair, after exactly this many messages.
pub spec fn Pairing.can_reach(self, pair: Pair, messages: Int) -> Bool {
  opaque
  any path: PairRun { @is_run_to(path.pairs, pair, messages) }
}

pub spec fn Pairing.is_run_to(self, path: [Pair], pair: Pair, messages: Int) -> Bool {
  @is_run(path)
    and path[path.size - 1] == pair
    and @message_count(path[..path.size - 1]) == messages
}

pub spec fn Pairing.is_run(self, path: [Pair]) -> Bool {
  path.size > 0
    and path[0].a == @a.start
    and path[0].b == @b.start
    and every i in 1..path.size { @is_step(path[i - 1], path[i]) }
}

pub spec fn Pairing.is_stuck_run(self, path: [Pair]) -> Bool {
  @is_run(path) and @is_stuck(path[path.size - 1])
}

// The path is empty, or is a run whose last pair passes a message.
pub spec fn Pairing.is_exchange(self, path: [Pair]) -> Bool {
  path.is_empty() or (@is_run(path) and @can_pass(path[path.size - 1]))
}

// Where the arms are after such a path.
pub spec fn Pairing.end_of(self, path: [Pair]) -> Pair {
  last = path.last() else return Pair { a: @a.start, b: @b.start }
  @after_message(last) else last
}

// After the path's messages, one arm can be held while the other waits.
pub spec fn Pairing.is_held_run(self, path: [Pair]) -> Bool {
  if path.is_empty() {
    @can_hold_at_start()
  } else {
    @is_run(path) and @can_hold_after(path[path.size - 1])
  }
}

pub spec fn Pairing.message_count(self, path: [Pair]) -> Int { path.count(pair => @can_pass(pair)) }
