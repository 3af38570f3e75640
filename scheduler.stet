// Decides what each device does next, and when. Each has one timer, and the earliest fires first.
// All that it knows of requests is whether a device has any, so its proofs hold for any type of
// them.

import ./board { Board, Device, Span }
import ./governor { Governor }
import ./meter { Meter, Report }
import ./min_tree { MinTree }
import ./tree { Tree }

// A timer is twice its time in microseconds, plus 1 if it begins a shutdown. So a shutdown comes
// after all else that's due at that time, any of which might call it off.
const no_timer = Int.max_value()

fn timer_at(micros: Int) -> Int { 2 * micros }

fn shutdown_timer_at(micros: Int) -> Int { 2 * micros + 1 }

pub type Scheduler {
  pub readonly now: Span,
  pub readonly tree: Tree,
  timers: MinTree,
  // The device whose timer fired last. It's often next too, which saves a search.
  latest: Int = 0,
  governors: List<Governor>,
  meters: List<Meter>,
  // Whether each device has a request that hasn't started.
  pub readonly has_requests: List<Bool>,
  // The state that each device last entered.
  pub readonly states: List<Size>,
}
  claim every method { identical(@tree.board, old @tree.board) }
  claim @states.size == @tree.size(), @has_requests.size == @tree.size()

  // The tree, which keeps the safety rules, has the board's own wake times.
  claim every id, device in @tree.board.devices {
    if @tree.phase(id) is :entering | :asleep | :waking {
      @states[id] < device.states.size
        and @tree.wake_time(id) == device.states[@states[id]].wake_time.micros()
    }
  }

// Every device starts on and idle, at time 0.
pub fn Scheduler.new(board: Board) -> Scheduler {
  count = board.devices.size
  var scheduler = Scheduler {
    now: 0s,
    tree: Tree.new(board),
    timers: MinTree.filled(count, no_timer),
    governors: governor.for_board(board),
    meters: List.filled(count, Meter.new()),
    has_requests: List.filled(count, false),
    states: List.filled(count, Size(0)),
  }

  for id in 0..count { scheduler.reschedule(id) }
  scheduler
}

pub fn Scheduler.add_request(edit self, id: Int) {
  @meters[id].count_request(@now, is_held: @tree.phase(id) is not (:on | :busy))
  had_work = @has_work(id)
  @has_requests[id] = true
  if not had_work {
    highest = @tree.hold(id, true)
    @reschedule_up(id, highest)
  }
}

pub fn Scheduler.set_wake_limit(edit self, id: Int, limit: Span?) {
  highest = @tree.set_limit(id, limit)
  @reschedule_up(id, highest)
}

// Moves the clock to the next event, and returns the device whose turn it is. If there's none up to
// and including `until`, it moves the clock there and returns none.
pub fn Scheduler.advance(edit self, until: Span) -> Int? {
  while @timers.smallest() <= shutdown_timer_at(until.micros()) {
    @now = (@timers.smallest() / 2) * 1us
    if @timers.get(@latest) != @timers.smallest() { @latest = @timers.first_smallest() }
    id = @latest
    if @tree.phase(id) != :asleep or @tree.must_wake(id) { return id }
    @begin_deepening(id)
  }

  @now = until
  none
}

// This is only a decision, and nothing happens to the device until its buses are on.
fn Scheduler.begin_deepening(edit self, id: Int) {
  @governors[id].begin_deepening()
  highest = @tree.hold(id, true)
  @reschedule_up(id, highest)
}

pub fn Scheduler.start(edit self, id: Int, service_time: Span, has_more: Bool) {
  @set_timer(id, service_time.micros())
  @tree.begin_access(id)
  @has_requests[id] = has_more
}

pub fn Scheduler.finish(edit self, id: Int) {
  @tree.end_access(id)
  highest = @tree.hold(id, @has_requests[id])
  @reschedule_up(id, highest)
}

// Returns the state that the device is entering.
pub fn Scheduler.begin_sleep(edit self, id: Int, device: Device) -> Size {
  index = @governors[id].planned
  state = device.states[index]
  @set_timer(id, state.entry_time.micros())
  @tree.begin_sleep(id, state.entry_time, state.wake_time)
  proof tree.budget_meets_limits(@tree, id, state.entry_time.micros() + state.wake_time.micros())
  @states[id] = index
  @meters[id].begin_sleep(state)
  index
}

pub fn Scheduler.end_sleep(edit self, id: Int) {
  @meters[id].end_sleep(@now)
  highest = @tree.end_sleep(id)
  @reschedule_up(id, highest)
}

pub fn Scheduler.begin_wake(edit self, id: Int) {
  @meters[id].begin_wake(@now)
  @set_timer(id, @tree.wake_time(id))
  @tree.begin_wake(id)
}

pub fn Scheduler.end_wake(edit self, id: Int) {
  @meters[id].end_wake(@now)
  @tree.end_wake(id)

  // If it was only held so that it would wake, this lets it go.
  highest = @tree.hold(id, @has_requests[id])
  @reschedule_up(id, highest)

  var previous: Int? = none
  while @tree.next_needed_child(id, previous) is some(child) {
    @reschedule(child)
    previous = child
  }
}

// Covers the time from 0 until now.
pub fn Scheduler.report(self, board: Board) -> Report {
  devices = List.filled_by(@meters.size, id => @meters[id].usage(board.devices[id], @now))
  Report { elapsed: @now, devices }
}

inline fn Scheduler.has_work(self, id: Int) -> Bool {
  @has_requests[id] or @tree.phase(id) == :busy
}

fn Scheduler.set_timer(edit self, id: Int, delay: Int) {
  @timers.set(id, timer_at(@now.micros() + delay))
}

fn Scheduler.reschedule_up(edit self, lowest: Int, highest: Int) {
  var id = lowest
  @reschedule(id)
  while id != highest {
    id = @tree.bus(id) else panic("the highest device is a bus above the lowest")
    @reschedule(id)
  }
}

// Sets a device's timer afresh. Call it whenever its work, its budget or its bus has changed.
fn Scheduler.reschedule(edit self, id: Int) {
  now = @now.micros()
  is_needed = @has_work(id) or @tree.is_needed_below(id)
  if is_needed { @governors[id].mark_needed(now) }

  timer: Int? = match @tree.phase(id) {
    :busy | :entering | :waking => return  // These can't be interrupted.
    :on if @has_requests[id] => timer_at(now)
    :on if is_needed => none
    :on => @governors[id].plan_sleep(now, @tree.budget(id)).map(shutdown_timer_at)
    :asleep if @tree.must_wake(id) => if @tree.is_bus_powered(id) { timer_at(now) } else { none }
    :asleep => @governors[id].plan_deepening(@states[id], now, @tree.budget(id)).map(timer_at)
  }

  @timers.set(id, timer else no_timer)
}
