// Which devices are powered, and which changes to that are safe. It knows nothing of the clock or
// of what's worthwhile.
//
// One number carries both safety rules. A device's *budget* is the longest that it may take to
// wake, and its *allowance* is what's left of that for its bus. A bus's budget is never more than
// its smallest allowance. The allowance of a device that's needed or isn't fully asleep is
// negative, so no state fits its bus's budget, and if that bus is asleep then it's needed too.

import ./board { Board, Span }
import ./min_tree { MinTree }

// Times and budgets are in microseconds.
const needed_now = -1

pub type Phase = on | busy | entering | asleep | waking

type Node {
  bus: Int?,
  slot: Size,  // Its position in its bus's `children` and `allowances`.
  limit: Int,
  phase: Phase = :on,
  wake_time: Int where 0 <= it <= 1 << 60 = 0,  // Of the state that it last entered.
  is_held: Bool = false,
  children: List<Int> = [],
  allowances: MinTree,
}

pub type Tree { nodes: List<Node> }

// Everything starts on.
pub fn Tree.new(board: Board) -> Tree {
  var nodes = List<Node>()
  for id, device in board.devices {
    bus = device.bus.map(it => Int(it))
    var slot = 0
    if bus is some(above) {
      slot = nodes[above].children.size
      nodes[above].children.push(id)
    }

    limit = limit_micros(device.wake_limit)
    nodes.push(Node { bus, slot, limit, allowances: MinTree.filled(0, needed_now) })
  }

  for edit node in nodes {
    node.allowances = MinTree.filled(node.children.size, needed_now)
  }

  Tree { nodes }
}

fn limit_micros(limit: Span?) -> Int { limit?.micros() else Int.max_value() }

pub fn Tree.phase(self, id: Int) -> Phase { @nodes[id].phase }

pub fn Tree.bus(self, id: Int) -> Int? { @nodes[id].bus }

// The longest that the device may take to wake, given its own limit and all that's below it. It's
// negative if the device has to be on now.
pub fn Tree.budget(self, id: Int) -> Int { @nodes[id].budget() }

// Whether a device just below this one is awake, or is waiting to wake.
pub fn Tree.is_needed_below(self, id: Int) -> Bool { @nodes[id].allowances.smallest() < 0 }

pub fn Tree.must_wake(self, id: Int) -> Bool {
  @nodes[id].phase == :asleep and @nodes[id].wake_time > @budget(id)
}

pub fn Tree.is_bus_powered(self, id: Int) -> Bool {
  bus = @nodes[id].bus else return true
  @nodes[bus].phase is :on | :busy
}

// Returns the first child after `previous` that's awake or waiting to wake. The sleepers between
// them aren't visited, which matters on a wide bus.
pub fn Tree.next_needed_child(self, id: Int, previous: Int?) -> Int? {
  start = if previous is some(child) { @nodes[child].slot + 1 } else { 0 }
  @nodes[id].children[try @nodes[id].allowances.find_negative(start)]
}

pub fn Tree.begin_access(edit self, id: Int) {
  require @phase(id) == :on

  @nodes[id].phase = :busy
}

pub fn Tree.end_access(edit self, id: Int) {
  require @phase(id) == :busy

  @nodes[id].phase = :on
}

// A request can arrive as soon as this returns, so the time to enter the state has to fit too.
pub fn Tree.begin_sleep(edit self, id: Int, entry_time: Span, wake_time: Span) {
  require @phase(id) == :on
  require entry_time.micros() + wake_time.micros() <= @budget(id)

  @nodes[id].phase = :entering
  @nodes[id].wake_time = wake_time.micros()
}

// Returns the highest device whose budget may have changed, as `hold` does.
pub fn Tree.end_sleep(edit self, id: Int) -> Int {
  require @phase(id) == :entering

  @nodes[id].phase = :asleep
  pass_up(edit @nodes, id)
}

// Since the device must wake, its allowance is negative already.
pub fn Tree.begin_wake(edit self, id: Int) {
  require @must_wake(id) and @is_bus_powered(id)

  @nodes[id].phase = :waking
}

pub fn Tree.end_wake(edit self, id: Int) {
  require @phase(id) == :waking

  @nodes[id].phase = :on
}

// A device that's held can't go to sleep, and must wake if it's asleep. Returns the highest device
// whose budget may have changed, which is this one or a bus above it.
pub fn Tree.hold(edit self, id: Int, is_held: Bool) -> Int {
  @nodes[id].is_held = is_held
  pass_up(edit @nodes, id)
}

// Whatever is now too deeply asleep must wake. Returns the highest device whose budget may have
// changed.
pub fn Tree.set_limit(edit self, id: Int, limit: Span?) -> Int {
  @nodes[id].limit = limit_micros(limit)
  pass_up(edit @nodes, id)
}

fn Node.budget(self) -> Int {
  if @is_held { needed_now } else { min(@limit, @allowances.smallest()) }
}

fn Node.allowance(self) -> Int {
  budget = @budget()
  if @phase == :asleep and @wake_time <= budget { budget - @wake_time } else { needed_now }
}

// Gives a changed device's allowance to its bus, and so on up for as long as it makes a difference.
// Returns the last device that it reached.
fn pass_up(edit nodes: List<Node>, changed: Int) -> Int {
  var id = changed
  while nodes[id].bus is some(bus) {
    slot = nodes[id].slot
    allowance = nodes[id].allowance()
    if nodes[bus].allowances.get(slot) == allowance { break }
    nodes[bus].allowances.set(slot, allowance)
    id = bus
  }

  id
}
