// Keeps the scout from searching the same states again and again, as it would if an exchange passed
// a large routine at every message.
//
// One search backward from a goal puts up signs that lead there from anywhere, by the very path
// that the scout would find. That can be as wasteful, if a large routine leads to many goals, so
// the guide never visits more states than the scout has.
part of route

type Guide {
  credit: Int,  // How many more states it may visit.
  // Linked lists of the silent edges that lead to each unfolded state, and after those, of the
  // states that are at each goal. A link is twice its state, plus one for a sensor's way for on.
  first_links: List<u32> = [],
  next_links: List<u32> = [],
  // For each goal, a sorted range of the states at which to take the way for on.
  signs: List<StateId> = [],
  sign_ranges: Map<StateId, (Size, Size)> = Map(),
}

const no_link = u32.max_value()
const range_bytes = 96

// It starts in debt for its links, so an exchange that's quick to trace never needs them.
fn Guide.new(arm: Arm) -> Guide { Guide { credit: -arm.unfolded.states.size } }

fn Guide.bytes(self) -> Size {
  (@first_links.size + @next_links.size + @signs.size) * machine.id_bytes
    + @sign_ranges.size * range_bytes
}

// The guide only saves time, so it gives up its tables whenever they're in the way.
fn Guide.shrink_to(edit self, arm: Arm, room: Int) {
  claim if (old self).suits(arm) { @suits(arm) }

  if @bytes() > room { self = Guide.new(arm) }
}

fn Guide.earn(edit self, scout: Scout) {
  @credit = min(@credit, scout.came_from.size) + scout.queue.size
}

fn Guide.signs_to(self, goal: StateId) -> [StateId]? {
  (start, end) = try @sign_ranges.get(goal)
  @signs.slice(start, end)
}

// Puts up the signs to a goal, if there's the credit and the room.
fn Guide.prepare(edit self, arm: Arm, edit scout: Scout, goal: StateId, room: Int) {
  proved require scout.came_from.size == arm.unfolded.states.size < 1 << 31 and @suits(arm)
  claim scout.came_from.size == old scout.came_from.size and @suits(arm)
  claim never panics

  if @credit <= 0 or @sign_ranges.has(goal) { return }
  if @first_links.is_empty() {
    if (3 * arm.unfolded.states.size + arm.machine.states.size) * machine.id_bytes > room { return }
    @link_states(arm)
  }

  @search_back(arm, edit scout, goal)
  @credit -= scout.queue.size

  // Sorting takes as much again.
  count = scout.queue.count(state => scout.leaves_by_on(arm, state))
  if @bytes() + range_bytes + 2 * count * machine.id_bytes > room {
    self = Guide.new(arm)
    return
  }

  start = @signs.size
  for state in scout.queue {
    if scout.leaves_by_on(arm, state) { @signs.push(state) }
  }

  @signs[start..].sort()
  @sign_ranges[goal] = (start, @signs.size)
}

fn Guide.link_states(edit self, arm: Arm) {
  proved require arm.unfolded.states.size < 1 << 31
  claim @suits(arm) and @credit == old @credit
  claim never panics

  state_count = arm.unfolded.states.size
  var first = List.filled(state_count + arm.machine.states.size, no_link)
  var next = List.filled(2 * state_count, no_link)
  for state, goal in arm.state_of {
    link = u32(2 * state)
    if arm.machine.states[goal].activity is not :working and has_arrived(arm, u32(state), goal) {
      next[link] = replace(edit first[state_count + goal], link)
    } else {
      for way, edge in arm.unfolded.edges_from(state).first_items(2) {
        next[link + way] = replace(edit first[edge.target], link + u32(way))
      }
    }
  }

  (@first_links, @next_links) = (first, next)
}

// Leaves the scout with each state that can reach the goal, and where to go next from it. The ways
// for off go first at each distance, since those are what a forward search prefers.
fn Guide.search_back(self, arm: Arm, edit scout: Scout, goal: StateId) {
  proved require scout.came_from.size == arm.unfolded.states.size and @suits(arm)
  claim scout.came_from.size == old scout.came_from.size
  claim never panics

  scout.clear()
  @each_source(arm.unfolded.states.size + goal, 0, state => scout.reach(state, state))

  var layer_start = 0
  while layer_start < scout.queue.size {
    layer_end = scout.queue.size
    for way in 0..2 {
      for position in layer_start..layer_end {
        state = scout.queue[position]
        @each_source(state, way, source => scout.reach(source, state))
      }
    }

    layer_start = layer_end
  }
}

inline fn Guide.each_source(self, list: Int, way: Int, visit: fn(StateId)) {
  var link = @first_links.get(list) else no_link
  while @next_links.get(link) is some(next) {
    if link % 2 == way { visit(link / 2) }
    link = next
  }
}

// After a backward search, `came_from` is where a state goes next, or itself at the goal.
fn Scout.leaves_by_on(self, arm: Arm, state: StateId) -> Bool {
  [off, _] = arm.unfolded.edges_from(state) else return false
  @came_from[state] != off.target and @came_from[state] != state
}

// Returns where the signs lead. They aren't proved, so this returns none if they go astray.
fn Scout.follow(edit self, arm: Arm, journey: Journey, signs: [StateId]) -> StateId? {
  proved require @came_from.size == arm.unfolded.states.size and can_travel(arm, journey)
  claim @came_from.size == old @came_from.size
  claim if result is some(end) {
    @is_tree(arm, journey.from) and @has_reached(end) and ends_at(arm, end, journey.to)
  }

  claim never panics

  @clear()
  @reach(journey.from, journey.from)

  var state = journey.from
  while not has_arrived(arm, state, journey.to) {
    invariant @is_tree(arm, journey.from) and @has_reached(state)

    edges = arm.unfolded.edges_from(state)
    is_on = edges.size > 1 and signs.get(signs.partition_point(sign => sign < state)) == state
    edge = try edges.get(Int(is_on))
    if edge.message is not none or @came_from[edge.target] is not none { return none }
    @reach(edge.target, state)
    state = edge.target
  }

  state
}

// The rest of this file defines the words that the claims use.

spec fn Guide.suits(self, arm: Arm) -> Bool { @next_links.size <= 2 * arm.unfolded.states.size }
