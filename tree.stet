// Which devices are powered, and which changes to that are safe. It knows nothing of the clock or
// of what's worthwhile.
//
// One number carries both safety rules. A device's *budget* is the longest that it may take to
// wake, and its *allowance* is what's left of that for its bus. A bus's budget is never more than
// its smallest allowance. The allowance of a device that's needed or isn't fully asleep is
// negative, so no state fits its bus's budget, and if that bus is asleep then it's needed too.
//
// Reservations go up the tree in the same way. A device's *deadline* is when it has to be on, and a
// sleeper's *alarm* is when it has to begin to wake for that. A bus's deadline is never later than
// its earliest alarm.

import ./board { Board, Id, Span }
import ./clock { Micros, infinity }
import ./min_tree { MinTree }
import ./wiring { Place }

// Times and budgets are in microseconds.
const needed_now = -1

pub type Phase = on | busy | entering | asleep | waking

type Node {
  bus: Id?,
  slot: Size,  // Its position in its bus's `children` and `allowances`.
  limit: Int where it >= 0,
  phase: Phase = :on,
  wake_time: Micros = 0,  // Of the state that it last entered.
  is_held: Bool = false,
  children: List<Id>,
  allowances: MinTree,
  reserved_from: Int = infinity,
  alarms: MinTree,
}

pub type Tree { pub readonly board: ProofOnly<Board>, nodes: List<Node> }
  claim @nodes.size == @board.devices.size
  claim every id, node in @nodes { node.bus == @board.bus(id) }
  claim every id in 0..@nodes.size { knows_its_children(@nodes, id) }
  claim every id in 0..@nodes.size { is_linked(@nodes, id) and is_passed_up(@nodes, id) }

  // Only a device that's fully asleep can have a bus that isn't on.
  claim every node in @nodes {
    if node.phase != :asleep and node.bus is some(bus) { @nodes[bus].phase is :on | :busy }
  }

// Everything starts on.
pub fn Tree.new(board: Board, places: [Place]) -> Tree {
  proved require wiring.matches(places, board)
  claim identical(result.board, board)
  claim every id, device in board.devices {
    result.phase(id) == :on
      and not result.is_held(id)
      and result.reserved_from(id) == infinity
      and result.limit(id) == limit_micros(device.wake_limit)
  }

  nodes = List.filled_by(places.size, id => {
    place = places[id]
    Node {
      bus: place.bus,
      slot: place.slot,
      limit: limit_micros(board.devices[id].wake_limit),
      children: place.children,
      allowances: MinTree.filled(place.children.size, needed_now),
      alarms: MinTree.filled(place.children.size, infinity),
    }
  })

  Tree { board: proof_only(board), nodes }
}

pub fn limit_micros(limit: Span?) -> Int {
  claim if limit is some(stated) { result == stated.micros() }
  claim result >= 0

  limit?.micros() else infinity
}

pub fn Tree.phase(self, id: Id) -> Phase {
  proved require id < @size()

  @nodes[id].phase
}

pub fn Tree.bus(self, id: Id) -> Id? {
  proved require id < @size()

  @nodes[id].bus
}

// Of the state that the device last entered.
pub fn Tree.wake_time(self, id: Id) -> Int {
  proved require id < @size()

  @nodes[id].wake_time
}

// The longest that the device may take to wake, given its own limit and all that's below it. It's
// negative if the device has to be on now.
pub fn Tree.budget(self, id: Id) -> Int {
  proved require id < @size()

  @nodes[id].budget()
}

// When the device has to be on, for its own reservations and those of the sleepers below it.
pub fn Tree.deadline(self, id: Id) -> Int {
  proved require id < @size()

  @nodes[id].deadline()
}

// When the device has to begin to wake, if it's asleep and isn't needed yet.
pub fn Tree.alarm(self, id: Id) -> Int {
  proved require id < @size()

  @nodes[id].alarm()
}

// Whether a device just below this one is awake, or is waiting to wake.
pub fn Tree.is_needed_below(self, id: Id) -> Bool {
  proved require id < @size()

  @nodes[id].allowances.smallest() < 0
}

pub fn Tree.must_wake(self, id: Id) -> Bool {
  proved require id < @size()

  @nodes[id].phase == :asleep and @nodes[id].wake_time > @budget(id)
}

pub fn Tree.is_bus_powered(self, id: Id) -> Bool {
  proved require id < @size()

  bus = @nodes[id].bus else return true
  @nodes[bus].phase is :on | :busy
}

// Returns the first child after `previous` that's awake or waiting to wake. The sleepers between
// them aren't visited, which matters on a wide bus.
pub fn Tree.next_needed_child(self, id: Id, previous: Id?) -> Id? {
  proved require id < @size()
  proved require if previous is some(child) { @board.bus(child) == id }

  claim if result is some(child) {
    @board.bus(child) == id and child > (previous else -1) and @allowance(child) < 0
  }

  claim every child in (previous else -1) + 1..(result else @size()) {
    if @board.bus(child) == id { @allowance(child) >= 0 }
  }

  start = if previous is some(child) { @nodes[child].slot + 1 } else { 0 }
  @nodes[id].children[try @nodes[id].allowances.find_below(0, start)]
}

pub fn Tree.begin_access(edit self, id: Id) {
  proved require id < @size() and @phase(id) == :on

  @nodes[id].phase = :busy
}

pub fn Tree.end_access(edit self, id: Id) {
  proved require id < @size() and @phase(id) == :busy

  @nodes[id].phase = :on
}

// A request can arrive as soon as this returns, so the time to enter the state has to fit too.
pub fn Tree.begin_sleep(edit self, id: Id, entry_time: Span, wake_time: Span) {
  proved require id < @size() and @phase(id) == :on
  proved require entry_time.micros() + wake_time.micros() <= @budget(id)

  prove every child in @nodes {
    if child.bus == id { child.phase == :asleep }
  } by {
    if child.bus == id {
      min_tree.smallest_is_least(@nodes[id].allowances, child.slot)
    }
  }

  @nodes[id].phase = :entering
  @nodes[id].wake_time = wake_time.micros()
}

// Returns the highest device whose budget may have changed, as `hold` does.
pub fn Tree.end_sleep(edit self, id: Id) -> Id {
  proved require id < @size() and @phase(id) == :entering

  claim has_passed_up(old self, self, id, result) and @phase(id) == :asleep
  claim @limit(id) == (old self).limit(id) and @is_held(id) == (old self).is_held(id)
  claim @reserved_from(id) == (old self).reserved_from(id)

  @nodes[id].phase = :asleep
  pass_up(edit @nodes, id, @board)
}

// Since the device must wake, its allowance is negative already.
pub fn Tree.begin_wake(edit self, id: Id) {
  proved require id < @size() and @must_wake(id) and @is_bus_powered(id)

  @nodes[id].phase = :waking
}

pub fn Tree.end_wake(edit self, id: Id) {
  proved require id < @size() and @phase(id) == :waking

  @nodes[id].phase = :on
}

// A device that's held can't go to sleep, and must wake if it's asleep. Returns the highest device
// whose budget may have changed, which is this one or a bus above it.
pub fn Tree.hold(edit self, id: Id, is_held: Bool) -> Id {
  proved require id < @size()

  claim has_passed_up(old self, self, id, result) and @is_held(id) == is_held
  claim @limit(id) == (old self).limit(id) and @phase(id) == (old self).phase(id)
  claim @reserved_from(id) == (old self).reserved_from(id)

  @nodes[id].is_held = is_held
  pass_up(edit @nodes, id, @board)
}

// Whatever is now too deeply asleep must wake. Returns the highest device whose budget may have
// changed.
pub fn Tree.set_limit(edit self, id: Id, limit: Span?) -> Id {
  proved require id < @size()

  claim has_passed_up(old self, self, id, result) and @limit(id) == limit_micros(limit)
  claim @is_held(id) == (old self).is_held(id) and @phase(id) == (old self).phase(id)
  claim @reserved_from(id) == (old self).reserved_from(id)

  @nodes[id].limit = limit_micros(limit)
  pass_up(edit @nodes, id, @board)
}

// Returns the highest device whose deadline may have changed.
pub fn Tree.reserve_from(edit self, id: Id, time: Int) -> Id {
  proved require id < @size()

  claim has_passed_up(old self, self, id, result) and @reserved_from(id) == time
  claim @is_held(id) == (old self).is_held(id) and @phase(id) == (old self).phase(id)
  claim @limit(id) == (old self).limit(id)

  @nodes[id].reserved_from = time
  pass_up(edit @nodes, id, @board)
}

fn Node.budget(self) -> Int {
  if @is_held { needed_now } else { min(@limit, @allowances.smallest()) }
}

fn Node.allowance(self) -> Int {
  budget = @budget()
  if @phase == :asleep and @wake_time <= budget { budget - @wake_time } else { needed_now }
}

fn Node.deadline(self) -> Int { min(@reserved_from, @alarms.smallest()) }

fn Node.alarm(self) -> Int {
  deadline = @deadline()
  if deadline == infinity or @allowance() < 0 { return infinity }
  max(deadline, @wake_time) - @wake_time
}

// Gives a changed device's allowance and alarm to its bus, and so on up for as long as it makes a
// difference. Returns the last device that it reached.
fn pass_up(edit nodes: List<Node>, changed: Id, shape: ProofOnly<Board>) -> Id {
  proved require changed < nodes.size
  proved require every id, node in nodes {
    node.bus == shape.bus(id)
      and node.allowances.size == node.children.size
      and node.alarms.size == node.children.size
  }

  proved require every id in 0..nodes.size {
    is_linked(nodes, id) and (id == changed or is_passed_up(nodes, id))
  }

  claim nodes.size == old nodes.size
  claim every id in 0..nodes.size { is_linked(nodes, id) and is_passed_up(nodes, id) }
  claim every id in 0..nodes.size { is_same_device(nodes[id], (old nodes)[id]) }
  claim shape.is_at_or_above(result, changed)
  claim every id in 0..nodes.size {
    hears_the_same(nodes[id], (old nodes)[id])
      or (result <= id < changed and shape.is_at_or_above(id, changed))
  }

  var id = changed
  for climbed in 0..changed {
    invariant id <= changed - climbed
    invariant every other in 0..nodes.size {
      is_linked(nodes, other) and (other == id or is_passed_up(nodes, other))
    }

    // Only the buses that it has passed have a new budget or deadline.
    invariant every other in 0..nodes.size {
      hears_the_same(nodes[other], (old nodes)[other])
        or (id <= other < changed and shape.is_at_or_above(other, changed))
    }

    bus = nodes[id].bus else break
    proof board.its_bus_is_above(shape, id, changed)
    slot = nodes[id].slot
    allowance = nodes[id].allowance()
    alarm = nodes[id].alarm()
    if nodes[bus].allowances.get(slot) == allowance and nodes[bus].alarms.get(slot) == alarm {
      break
    }

    nodes[bus].allowances.set(slot, allowance)
    nodes[bus].alarms.set(slot, alarm)
    id = bus
  }

  id
}

// The claims are written in terms of these definitions, which are never compiled.

pub spec fn Tree.size(self) -> Int { @nodes.size }

pub spec fn Tree.limit(self, id: Id) -> Int { @nodes[id].limit }

pub spec fn Tree.is_held(self, id: Id) -> Bool { @nodes[id].is_held }

pub spec fn Tree.reserved_from(self, id: Id) -> Int { @nodes[id].reserved_from }

// The budget that the devices below this one leave for it.
pub spec fn Tree.room(self, id: Id) -> Int { @nodes[id].allowances.smallest() }

pub spec fn Tree.allowance(self, id: Id) -> Int { @nodes[id].allowance() }

// A change began at `lowest`, and may have reached the buses above it as far as `highest`. All
// that it did to those was to change their room and their deadlines.
pub spec fn has_passed_up(before: Tree, after: Tree, lowest: Id, highest: Id) -> Bool {
  identical(before.board, after.board)
    and lowest < after.size()
    and after.board.is_at_or_above(highest, lowest)
    and after.wake_time(lowest) == before.wake_time(lowest)
    and every id in 0..after.size() {
      (id == lowest or is_same_device(before.nodes[id], after.nodes[id]))
        and (hears_the_same(before.nodes[id], after.nodes[id])
          or (highest <= id < lowest and after.board.is_at_or_above(id, lowest)))
    }
}

// The device and every bus above it are on.
pub spec fn Tree.is_powered(self, id: Id) -> Bool {
  decreases id

  id < @nodes.size
    and @nodes[id].phase is :on | :busy
    and if @nodes[id].bus is some(bus) { bus < id and @is_powered(bus) } else { true }
}

// The same, in the board's terms.
pub spec fn Tree.is_on_with_buses(self, id: Id) -> Bool {
  every top in 0..@size() {
    if @board.is_at_or_above(top, id) { @phase(top) is :on | :busy }
  }
}

// How long a device would take to come on after `top` had, which is the sum of its wake time and
// those of the buses between them. It's 0 for `top`, and none for a device that isn't below it.
pub spec fn Tree.wake_time_below(self, top: Id, id: Id) -> Int? {
  decreases id

  if id == top { return 0 }
  if id >= @nodes.size { return none }
  bus = try @nodes[id].bus
  if bus >= id { return none }
  (try @wake_time_below(top, bus)) + @nodes[id].wake_time
}

// If `top` takes `time` to come on, then it and all that's below it are on within their limits.
pub spec fn Tree.meets_limits(self, top: Id, time: Int) -> Bool {
  every id in 0..@nodes.size {
    if @wake_time_below(top, id) is some(rest) { time + rest <= @nodes[id].limit }
  }
}

spec fn is_linked(nodes: [Node], id: Id) -> Bool {
  if nodes[id].bus is some(bus) {
    bus < id
      and nodes[id].slot < nodes[bus].children.size
      and nodes[bus].children[nodes[id].slot] == id
  }
}

// Its children are listed in the board's order, and each has this device as its bus.
spec fn has_own_children(nodes: [Node], id: Id) -> Bool {
  every slot, child in nodes[id].children {
    id < child < nodes.size
      and nodes[child].bus == id
      and nodes[child].slot == slot
      and every earlier in 0..slot { nodes[id].children[earlier] < child }
  }
}

spec fn knows_its_children(nodes: [Node], id: Id) -> Bool {
  has_own_children(nodes, id)
    and nodes[id].allowances.size == nodes[id].children.size
    and nodes[id].alarms.size == nodes[id].children.size
}

spec fn is_passed_up(nodes: [Node], id: Id) -> Bool {
  if nodes[id].bus is some(bus) {
    nodes[id].slot < nodes[bus].allowances.size
      and nodes[bus].allowances.get(nodes[id].slot) == nodes[id].allowance()
      and nodes[id].slot < nodes[bus].alarms.size
      and nodes[bus].alarms.get(nodes[id].slot) == nodes[id].alarm()
  }
}

spec fn is_same_device(a: Node, b: Node) -> Bool {
  a.bus == b.bus
    and a.slot == b.slot
    and a.limit == b.limit
    and a.phase == b.phase
    and a.wake_time == b.wake_time
    and a.is_held == b.is_held
    and identical(a.children, b.children)
    and a.allowances.size == b.allowances.size
    and a.alarms.size == b.alarms.size
    and a.reserved_from == b.reserved_from
}

// The devices below it leave the same room, and have the same earliest alarm.
spec fn hears_the_same(a: Node, b: Node) -> Bool {
  a.allowances.smallest() == b.allowances.smallest() and a.alarms.smallest() == b.alarms.smallest()
}

pub proof fn deadline_is_least(tree: Tree, id: Id) {
  require id < tree.size()
  claim if tree.bus(id) is some(bus) { tree.deadline(bus) <= tree.alarm(id) }

  if tree.bus(id) is some(bus) {
    min_tree.smallest_is_least(tree.nodes[bus].alarms, tree.nodes[id].slot)
  }
}

pub proof fn room_is_least(tree: Tree) {
  claim every id in 0..tree.size() {
    if tree.bus(id) is some(bus) { tree.room(bus) <= tree.allowance(id) }
  } by {
    if tree.bus(id) is some(bus) {
      min_tree.smallest_is_least(tree.nodes[bus].allowances, tree.nodes[id].slot)
    }
  }
}

pub proof fn busy_means_powered(tree: Tree) {
  claim every id in 0..tree.size() {
    if tree.phase(id) == :busy { tree.is_powered(id) }
  } by {
    if tree.phase(id) == :busy { on_means_powered(tree, id) }
  }
}

pub proof fn on_means_buses_are_on(tree: Tree, id: Id) {
  require id < tree.size() and tree.phase(id) is :on | :busy
  claim tree.is_on_with_buses(id)
  decreases id

  if tree.bus(id) is some(bus) { on_means_buses_are_on(tree, bus) }
}

proof fn on_means_powered(tree: Tree, id: Id) {
  require id < tree.size() and tree.phase(id) is :on | :busy
  claim tree.is_powered(id)
  decreases id

  if tree.bus(id) is some(bus) { on_means_powered(tree, bus) }
}

pub proof fn budget_meets_limits(tree: Tree, top: Id, time: Int) {
  require top < tree.size() and 0 <= time <= tree.budget(top)
  claim tree.meets_limits(top, time)

  prove every id in 0..tree.size() {
    if tree.wake_time_below(top, id) is some(rest) { time + rest <= tree.budget(id) and rest >= 0 }
  } by {
    budget_covers(tree, top, time, id)
  }
}

proof fn budget_covers(tree: Tree, top: Id, time: Int, id: Id) {
  require top < tree.size() and id < tree.size() and 0 <= time <= tree.budget(top)
  claim if tree.wake_time_below(top, id) is some(rest) {
    time + rest <= tree.budget(id) and rest >= 0
  }

  decreases id

  if id != top and tree.bus(id) is some(bus) {
    budget_covers(tree, top, time, bus)
    min_tree.smallest_is_least(tree.nodes[bus].allowances, tree.nodes[id].slot)
  }
}
