// Runs a board in simulated time. Each device has one timer, for the next thing that it will do,
// and each call of `next` fires the earliest.

import ./board { Board, DeviceId, Span }
import ./governor { Governor }
import ./meter { Meter, Report }
import ./min_tree { MinTree }
import ./tree { Phase, Tree }

// A timer is twice its time in microseconds, plus 1 if it begins a shutdown. So a shutdown comes
// after all else that's due at that time, any of which might call it off.
const no_timer = Int.max_value()

fn timer_at(micros: Int) -> Int { 2 * micros }

fn shutdown_timer_at(micros: Int) -> Int { 2 * micros + 1 }

pub type Action<Request: Owned> =
  | start(Request)
  | finish
  | begin_sleep(Size)  // This is a position in the device's `states`.
  | end_sleep
  | begin_wake
  | end_wake

pub data Event<Request: Owned> { at: Span, device: DeviceId, action: Action<Request> }

type Job<Request: Owned> { request: Request, service_time: Span }

// A Request is whatever the caller wants to be handed back when its device is ready for it.
pub type Manager<Request: Owned> {
  // As it was given, so its wake limits are the first ones.
  pub readonly board: Board,
  // The time since the manager was made.
  pub readonly now: Span,
  tree: Tree,
  timers: MinTree,
  // The device whose timer fired last. It's often next too, which saves a search.
  latest: Int = 0,
  governors: List<Governor>,
  meters: List<Meter>,
  queues: List<Deque<Job<Request>>>,
  // The state that each device last entered.
  states: List<Size>,
}
  claim every pub method { identical(@board, old @board) }

  // The tree, which keeps the safety rules, has the board's own shape and wake times.
  claim @tree.size() == @board.devices.size,
    @queues.size == @board.devices.size,
    @states.size == @board.devices.size
  claim every id, device in @board.devices { @tree.bus(id) == device.bus.map(it => Int(it)) }
  claim every id, device in @board.devices {
    if @tree.phase(id) is :entering | :asleep | :waking {
      @states[id] < device.states.size
        and @tree.wake_time(id) == device.states[@states[id]].wake_time.micros()
    }
  }

// Every device starts on and idle, at time 0.
pub fn Manager.new(take board: Board) -> Manager<Request> {
  claim identical(result.board, old board)
  claim every id, device in result.board.devices {
    result.tree.phase(id) == :on
      and result.tree.limit(id) == tree.limit_micros(device.wake_limit)
      and result.held(id).size == 0
  }

  count = board.devices.size
  var manager = Manager<Request> {
    now: 0s,
    tree: Tree.new(board),
    timers: MinTree.filled(count, no_timer),
    governors: governor.for_board(board),
    meters: List.filled(count, Meter.new()),
    queues: List.filled_by(count, _ => Deque<Job<Request>>()),
    states: List.filled(count, Size(0)),
    board,
  }

  for id in 0..count { manager.reschedule(id) }
  manager
}

// Adds a request that arrives now, and that will keep its device busy for `service_time`. It's held
// until the device and its buses are on, and the device's earlier requests have finished.
pub fn Manager.submit(edit self, device: DeviceId, take request: Request, service_time: Span) {
  require Int(device) < @board.devices.size

  claim identical(
    @held(Int(device)),
    (old self).held(Int(device)) + [Job { request: old request, service_time }],
  )
  claim every id in 0..@queues.size {
    id == Int(device) or identical(@held(id), (old self).held(id))
  }

  claim has_same_phases(@tree, old @tree) and has_same_limits(@tree, old @tree)
  claim @states == old @states

  id = Int(device)
  @meters[id].count_request(@now, is_held: @tree.phase(id) is not (:on | :busy))
  had_work = @has_work(id)
  @queues[id].push_back(Job { request, service_time })
  if not had_work { @hold(id, true) }
}

// Replaces the device's wake limit, or lifts it. Every state that's chosen from now on meets it.
// Whatever is already too deeply asleep is woken to choose again, and until that's done a request
// can wait for as long as the earlier limit allowed.
pub fn Manager.set_wake_limit(edit self, device: DeviceId, limit: Span?) {
  require Int(device) < @board.devices.size

  claim is_pause(old self, self)
  claim every id in 0..@tree.size() {
    @tree.limit(id)
      == if id == Int(device) { tree.limit_micros(limit) } else { (old @tree).limit(id) }
  }

  highest = @tree.set_limit(Int(device), limit)
  @reschedule_up(Int(device), highest)
}

// Moves the clock to the next event and returns it. If there's none up to and including `until`, it
// moves the clock there and returns none.
pub fn Manager.next(edit self, until: Span) -> Event<Request>? {
  require until >= @now

  // A device is only accessed while it and every bus above it are on.
  claim every id in 0..@tree.size() {
    if @tree.phase(id) == :busy { @tree.is_powered(id) }
  }

  // A state is only chosen if it meets every limit at or below its device.
  claim has_same_limits(@tree, old @tree)
  claim if result is some(event) and event.action is :begin_sleep(index) {
    @meets_limits(Int(event.device), index)
  }

  // The events tell the whole story. Nothing else changes a device's phase or takes its requests.
  claim if result is some(event) {
    is_step(old self, self, Int(event.device), event.action)
  } else {
    is_pause(old self, self)
  }

  while @timers.smallest() <= shutdown_timer_at(until.micros()) {
    invariant is_pause(old self, self) and has_same_limits(@tree, old @tree)

    @now = (@timers.smallest() / 2) * 1us
    if @timers.get(@latest) != @timers.smallest() { @latest = @timers.first_smallest() }
    id = @latest
    action = @fire(id) else continue
    proof tree.busy_means_powered(@tree)
    return Event { at: @now, device: DeviceId(id), action }
  }

  @now = until
  none
}

// Covers the time from 0 until now.
pub fn Manager.report(self) -> Report {
  devices = List.filled_by(@meters.size, id => @meters[id].usage(@board.devices[id], @now))
  Report { elapsed: @now, devices }
}

// Returns none if the timer only led to a decision, and nothing has happened to the device yet.
fn Manager.fire(edit self, id: Int) -> Action<Request>? {
  claim has_same_limits(@tree, old @tree)
  claim if result is some(:begin_sleep(index)) { @meets_limits(id, index) }
  claim if result is some(action) {
    is_step(old self, self, id, action)
  } else {
    is_pause(old self, self)
  }

  match @tree.phase(id) {
    :on => if @queues[id].pop_front() is some(job) { @start(id, job) } else { @begin_sleep(id) }
    :busy => @finish(id)
    :entering => @end_sleep(id)
    :asleep if @tree.must_wake(id) => @begin_wake(id)
    :asleep => {
      @governors[id].begin_deepening()
      @hold(id, true)
      none
    }
    :waking => @end_wake(id)
  }
}

fn Manager.start(edit self, id: Int, take job: Job<Request>) -> Action<Request> {
  @tree.begin_access(id)
  @set_timer(id, job.service_time)
  :start(take job.request)
}

fn Manager.finish(edit self, id: Int) -> Action<Request> {
  @tree.end_access(id)
  @hold(id, @has_work(id))
  :finish
}

fn Manager.begin_sleep(edit self, id: Int) -> Action<Request> {
  index = @governors[id].planned
  state = @board.devices[id].states[index]
  @tree.begin_sleep(id, state.entry_time, state.wake_time)
  proof tree.budget_meets_limits(@tree, id, state.entry_time.micros() + state.wake_time.micros())
  @states[id] = index
  @meters[id].begin_sleep(state)
  @set_timer(id, @board.devices[id].states[index].entry_time)
  :begin_sleep(index)
}

fn Manager.end_sleep(edit self, id: Int) -> Action<Request> {
  @meters[id].end_sleep(@now)
  highest = @tree.end_sleep(id)
  @reschedule_up(id, highest)
  :end_sleep
}

fn Manager.begin_wake(edit self, id: Int) -> Action<Request> {
  @meters[id].begin_wake(@now)
  @tree.begin_wake(id)
  @set_timer(id, @board.devices[id].states[@states[id]].wake_time)
  :begin_wake
}

fn Manager.end_wake(edit self, id: Int) -> Action<Request> {
  @meters[id].end_wake(@now)
  @tree.end_wake(id)
  @hold(id, @has_work(id))  // If it was only held so that it would wake, this lets it go.

  var previous: Int? = none
  while @tree.next_needed_child(id, previous) is some(child) {
    @reschedule(child)
    previous = child
  }

  :end_wake
}

fn Manager.has_work(self, id: Int) -> Bool {
  not @queues[id].is_empty() or @tree.phase(id) == :busy
}

fn Manager.set_timer(edit self, id: Int, delay: Span) {
  @timers.set(id, timer_at(@now.micros() + delay.micros()))
}

fn Manager.hold(edit self, id: Int, is_held: Bool) {
  highest = @tree.hold(id, is_held)
  @reschedule_up(id, highest)
}

fn Manager.reschedule_up(edit self, lowest: Int, highest: Int) {
  var id = lowest
  @reschedule(id)
  while id != highest {
    id = @tree.bus(id) else panic("the highest device is a bus above the lowest")
    @reschedule(id)
  }
}

// Sets a device's timer afresh. Call it whenever its work, its budget or its bus has changed.
fn Manager.reschedule(edit self, id: Int) {
  now = @now.micros()
  is_needed = @has_work(id) or @tree.is_needed_below(id)
  if is_needed { @governors[id].mark_needed(now) }

  timer: Int? = match @tree.phase(id) {
    :busy | :entering | :waking => return  // These can't be interrupted.
    :on if not @queues[id].is_empty() => timer_at(now)
    :on if is_needed => none
    :on => @governors[id].plan_sleep(now, @tree.budget(id)).map(shutdown_timer_at)
    :asleep if @tree.must_wake(id) => if @tree.is_bus_powered(id) { timer_at(now) } else { none }
    :asleep => @governors[id].plan_deepening(@states[id], now, @tree.budget(id)).map(timer_at)
  }

  @timers.set(id, timer else no_timer)
}

// The claims are written in terms of these definitions, which are never compiled.

// The device's requests that haven't started, oldest first.
spec fn Manager.held(self, id: Int) -> [Job<Request>] { @queues[id].items() }

spec fn Manager.meets_limits(self, id: Int, index: Int) -> Bool {
  state = @board.devices[id].states[index]
  @states[id] == index
    and @tree.meets_limits(id, state.entry_time.micros() + state.wake_time.micros())
}

spec fn has_same_phases(a: Tree, b: Tree) -> Bool {
  a.size() == b.size() and every id in 0..a.size() { a.phase(id) == b.phase(id) }
}

spec fn has_same_limits(a: Tree, b: Tree) -> Bool {
  a.size() == b.size() and every id in 0..a.size() { a.limit(id) == b.limit(id) }
}

// No device has done anything.
spec fn is_pause<Request: Owned>(before: Manager<Request>, after: Manager<Request>) -> Bool {
  has_same_phases(before.tree, after.tree)
    and identical(before.states, after.states)
    and every id in 0..before.queues.size { identical(before.held(id), after.held(id)) }
}

// One device has done `action`, and the others have done nothing. A request that starts was its
// device's oldest, and is no longer held.
spec fn is_step<Request: Owned>(
  before: Manager<Request>,
  after: Manager<Request>,
  id: Int,
  action: Action<Request>,
) -> Bool {
  0 <= id < before.tree.size()
    and (before.tree.phase(id), after.tree.phase(id)) == phases_around(action)
    and (action is :begin_sleep(_) or before.states[id] == after.states[id])
    and (if action is :start(request) {
      before.held(id).size > 0
        and identical(request, before.held(id)[0].request)
        and identical(after.held(id), before.held(id)[1..])
    } else {
      identical(after.held(id), before.held(id))
    })
    and every other in 0..before.tree.size() {
      other == id
        or (before.tree.phase(other) == after.tree.phase(other)
          and before.states[other] == after.states[other]
          and identical(before.held(other), after.held(other)))
    }
}

spec fn phases_around<Request: Owned>(action: Action<Request>) -> (Phase, Phase) {
  match action {
    :start(_) => (:on, :busy)
    :finish => (:busy, :on)
    :begin_sleep(_) => (:on, :entering)
    :end_sleep => (:entering, :asleep)
    :begin_wake => (:asleep, :waking)
    :end_wake => (:waking, :on)
  }
}
