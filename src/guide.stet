// Keeps the scout from searching the same states again and again, as it would if an exchange passed
// a large routine at every message.
//
// One search backward from a goal puts up signs for all the legs that end there, along the very
// paths that the scout would find. That can be as wasteful, if a large routine leads to many goals,
// so the guide pays for each state that it visits out of those that the scout has visited.
part of route

type Guide {
  credit: Int,
  // Each unfolded state is in the linked list of the goal that it's at, or else in the list of each
  // state that it has an edge into. A link is twice its state, plus one for a sensor's way for on.
  first_at_goal: List<u32> = [],
  first_into: List<u32> = [],
  next_links: List<u32> = [],
  signs: List<StateId> = [],  // The states at which to take the way for on.
  areas: Map<StateId, Area> = Map(),
}

// The `size` states that are at most `distance` steps from a goal, and their sorted range of signs.
type Area { size: Size, distance: Size, signs_start: Size, signs_end: Size }

const no_link = u32.max_value()
const area_bytes = 128

// A visit takes the guide about three times as long as the scout. At this price, signs that turn
// out to be useless add about a third to the time.
const visit_price = 8

// It starts in debt for its links, so an exchange that's quick to trace never needs them.
fn Guide.new(arm: Arm) -> Guide { Guide { credit: -arm.unfolded.states.size } }

fn Guide.bytes(self) -> Size {
  links = @first_at_goal.size + @first_into.size + @next_links.size
  (links + @signs.size) * machine.id_bytes + @areas.size * area_bytes
}

// Makes a journey by signs or else by the scout's own search, and adds its readings to the list.
// `room` is what's left of the budget for the guide's tables and the new leg together.
fn Guide.find_leg(
  edit self,
  arm: Arm,
  edit scout: Scout,
  journey: Journey,
  edit readings: List<Reading>,
  room: Int,
) -> Leg {
  proved require scout.parents.size == arm.unfolded.states.size < 1 << 31
  proved require @suits(arm) and can_travel(arm, journey)
  claim scout.parents.size == old scout.parents.size and @suits(arm)
  claim (old readings).is_prefix_of(readings) and result.makes(arm, journey, readings)
  claim never panics

  end = @lead(arm, edit scout, journey, room) else scout.search(arm, journey)
  leg = scout.read_leg(arm, journey, end, edit readings)
  @earn(scout)
  if @bytes() + leg.bytes() > room { @start_over(arm) }
  leg
}

// Credit that there was no room to spend doesn't pile up.
fn Guide.earn(edit self, scout: Scout) {
  @credit = min(@credit, scout.parents.size) + scout.queue.size
}

// The guide only saves time, so it drops everything whenever its tables are in the way.
fn Guide.start_over(edit self, arm: Arm) {
  claim @suits(arm)

  self = Guide.new(arm)
}

// Takes the scout to the journey's end, unless there isn't the credit or the room for the signs.
fn Guide.lead(edit self, arm: Arm, edit scout: Scout, journey: Journey, room: Int) -> StateId? {
  proved require scout.parents.size == arm.unfolded.states.size < 1 << 31
  proved require @suits(arm) and can_travel(arm, journey)
  claim scout.parents.size == old scout.parents.size and @suits(arm)
  claim if result is some(end) { scout.has_traveled(arm, journey, end) }
  claim never panics

  if @follow_signs(arm, edit scout, journey) is some(end) { return end }
  if @credit <= 0 { return none }
  if @first_into.is_empty() {
    if (3 * arm.unfolded.states.size + arm.machine.states.size) * machine.id_bytes > room {
      return none
    }

    @link_states(arm)
  }

  @put_up_signs(arm, edit scout, journey, room)
  @follow_signs(arm, edit scout, journey)
}

// Returns none if the journey starts outside its goal's area.
fn Guide.follow_signs(self, arm: Arm, edit scout: Scout, journey: Journey) -> StateId? {
  proved require scout.parents.size == arm.unfolded.states.size and can_travel(arm, journey)
  claim scout.parents.size == old scout.parents.size
  claim if result is some(end) { scout.has_traveled(arm, journey, end) }
  claim never panics

  area = try @areas.get(journey.to)
  signs = try @signs.slice(area.signs_start, area.signs_end)
  scout.clear()
  scout.reach(journey.from, journey.from)

  var state = journey.from
  for _ in 0..=area.distance {
    invariant scout.is_tree(arm, journey.from) and scout.has_reached(state)

    if has_arrived(arm, state, journey.to) { return state }
    edges = arm.unfolded.edges_from(state)
    is_on = edges.size > 1 and signs.get(signs.partition_point(sign => sign < state)) == state
    edge = try edges.get(Int(is_on))
    if edge.message is not none { return none }
    scout.reach(edge.target, state)
    state = edge.target
  }

  none
}

fn Guide.put_up_signs(edit self, arm: Arm, edit scout: Scout, journey: Journey, room: Int) {
  proved require scout.parents.size == arm.unfolded.states.size and can_travel(arm, journey)
  proved require @suits(arm) and @credit > 0
  claim scout.parents.size == old scout.parents.size and @suits(arm)
  claim never panics

  distance = @search_back(arm, edit scout, journey)
  @credit -= visit_price * scout.queue.size

  // Sorting takes as much again.
  count = scout.queue.count(state => scout.leaves_by_on(arm, state))
  if @bytes() + area_bytes + 2 * count * machine.id_bytes > room {
    @start_over(arm)
    return
  }

  signs_start = @signs.size
  for state in scout.queue {
    if scout.leaves_by_on(arm, state) { @signs.push(state) }
  }

  @signs[signs_start..].sort()
  @areas[journey.to] = Area {
    size: scout.queue.size,
    distance,
    signs_start,
    signs_end: @signs.size,
  }
}

fn Guide.link_states(edit self, arm: Arm) {
  proved require arm.unfolded.states.size < 1 << 31
  claim @suits(arm) and @credit == old @credit
  claim never panics

  state_count = arm.unfolded.states.size
  var first_at_goal = List.filled(arm.machine.states.size, no_link)
  var first_into = List.filled(state_count, no_link)
  var next = List.filled(2 * state_count, no_link)
  for state, goal in arm.state_of {
    link = u32(2 * state)
    if arm.machine.states[goal].activity is not :working and has_arrived(arm, u32(state), goal) {
      next[link] = replace(edit first_at_goal[goal], link)
    } else {
      for way, edge in arm.unfolded.edges_from(state).first_items(2) {
        next[link + way] = replace(edit first_into[edge.target], link + u32(way))
      }
    }
  }

  (@first_at_goal, @first_into, @next_links) = (first_at_goal, first_into, next)
}

// Leaves the scout with the states near the goal, each with its next step as its parent. Returns
// how far it looked, which is as far as the journey's start, and enough to double any earlier area.
fn Guide.search_back(self, arm: Arm, edit scout: Scout, journey: Journey) -> Size {
  proved require scout.parents.size == arm.unfolded.states.size and can_travel(arm, journey)
  proved require @suits(arm)
  claim scout.parents.size == old scout.parents.size
  claim never panics

  scout.clear()
  @each_linked(@first_at_goal.get(journey.to), 0, state => scout.reach(state, state))

  least_size = 2 * (@areas.get(journey.to)?.size else 0)
  var distance = 0, layer_start = 0
  while layer_start < scout.queue.size
      and (scout.parents[journey.from] is none or scout.queue.size < least_size) {
    invariant 0 <= distance <= layer_start <= scout.queue.size

    // The ways for off go first, since those are what a forward search prefers.
    layer_end = scout.queue.size
    for way in 0..2 {
      for position in layer_start..layer_end {
        state = scout.queue[position]
        @each_linked(@first_into.get(state), way, source => scout.reach(source, state))
      }
    }

    layer_start = layer_end
    distance += 1
  }

  distance
}

// Visits the states of one list that are linked by this way.
inline fn Guide.each_linked(self, first: u32?, way: Int, visit: fn(StateId)) {
  var link = first else no_link
  while @next_links.get(link) is some(next) {
    if link % 2 == way { visit(link / 2) }
    link = next
  }
}

// After a backward search, whether a state's step toward the goal is a sensor's way for on.
fn Scout.leaves_by_on(self, arm: Arm, state: StateId) -> Bool {
  [off, _] = arm.unfolded.edges_from(state) else return false
  @parents[state] != off.target and @parents[state] != state
}

// The rest of this file defines the words that the claims use.

spec fn Guide.suits(self, arm: Arm) -> Bool { @next_links.size <= 2 * arm.unfolded.states.size }
