// Two arms' machines side by side: when a message passes, and when the arms are stuck.
import ./arm { Arm }
import ./controller { Activity }
import ./machine { Edge, Machine, StateId }
import ./program { NameId }

// A combination of a state of each arm.
pub data Pair { a: StateId, b: StateId }

pub type Pairing {
  pub readonly a: read Machine,
  pub readonly b: read Machine,
  // The programs are compiled separately, so this has A's number for each of B's names.
  translation: List<NameId?>,
}

// The edge that each arm takes when a message passes.
pub data Handshake { a: Edge, b: Edge }

pub table Trouble | description: Str {
  mismatch        | "one arm sends a message that the other doesn't accept there"
  both_send       | "both arms wait to send"
  both_receive    | "both arms wait to receive"
  partner_halted  | "one arm waits, but the other has halted"
  partner_loops   | "one arm waits, but the other loops for ever"
  crash           | "an arm crashes"
}

pub fn Pairing.new(a: Arm, b: Arm) -> Pairing {
  Pairing { a: a.machine, b: b.machine, translation: translate(b.program.names, a.program.names) }
}

fn translate(names: [Text], into: [Text]) -> List<NameId?> {
  var numbers = Map<Text, NameId>()
  for number, name in into { numbers[name] = u16(number) }
  names.map(name => numbers.get(name))
}

pub fn Pairing.start(self) -> Pair { Pair { a: @a.start, b: @b.start } }

// A send has one edge and a receive has no message twice, so at most one message can pass.
pub fn Pairing.handshake(self, pair: Pair) -> Handshake? {
  if @activities(pair) is not (:sending, :receiving) | (:receiving, :sending) { return none }
  for b in @b.edges_from(pair.b) {
    if b.message is some(name) and @translation[name] is some(message) {
      for a in @a.edges_from(pair.a) {
        if a.message == message { return Handshake { a, b } }
      }
    }
  }

  none
}

// Returns why the arms are stuck in this combination, if they are.
pub fn Pairing.trouble(self, pair: Pair) -> Trouble? {
  if @handshake(pair) is not none { return none }
  (a, b) = @activities(pair)
  trouble_without_handshake(a, b)
}

// A working arm always goes on to some other activity, so the verdict waits until then.
table trouble_without_handshake(a: Activity, b: Activity) -> Trouble? {
  :working            | _                   => none
  _                   | :working            => none
  :crashed            | _                   => :crash
  _                   | :crashed            => :crash
  :halted or :looping | :halted or :looping => none
  :halted             | _                   => :partner_halted
  _                   | :halted             => :partner_halted
  :looping            | _                   => :partner_loops
  _                   | :looping            => :partner_loops
  :sending            | :sending            => :both_send
  :receiving          | :receiving          => :both_receive
  _                   | _                   => :mismatch
}

fn Pairing.activities(self, pair: Pair) -> (Activity, Activity) {
  (@a.states[pair.a].activity, @b.states[pair.b].activity)
}
