// Decides what each device does next, and when. Each has one timer, and the earliest fires first.
// All that it knows of requests is whether a device has any, so its proofs hold for any type of
// them.

part done, on_time, progress, reserving, reviews, sleepers, turns, waits

import ./board { Board, Device, Id, Span }
import ./clock { Due, Time, end_of_time, infinity, too_long }
import ./costs { Power }
import ./countdown { Countdown }
import ./governor { Governor }
import ./lulls { Lulls }
import ./max_tree { MaxTree }
import ./meter { Meter, Report, Usage }
import ./min_tree { MinTree }
import ./policy { Leeway }
import ./reservations { Reservation, Reservations, Status }
import ./sharing { Sharing }
import ./stakes { Stake }
import ./thresholds
import ./tree { Tree }
import ./wiring

// A timer is twice its time in microseconds, plus 1 if it begins a shutdown. So a shutdown comes
// after all else that's due at that time, any of which might call it off.
fn timer_at(micros: Due) -> Int { 2 * micros }

fn shutdown_timer_at(micros: Due) -> Int { 2 * micros + 1 }

pub type Scheduler {
  pub readonly now: Span,
  pub readonly tree: Tree,
  timers: MinTree,
  // The device whose timer fired last. It's often next too, which saves a search.
  latest: Id = 0,
  governors: List<Governor>,
  meters: List<Meter>,
  lulls: Lulls,
  sharing: Sharing,
  pub readonly reservations: Reservations,
  // How long each device's slowest move takes to repay.
  brief_times: MaxTree,
  // Whether the limits have to be shared out afresh before the next event.
  needs_review: Bool = true,
  // Until the caller has been done with something, a request needn't look for that above it.
  has_had_done: Bool = false,
  // Whether each device has a request that hasn't started.
  pub readonly has_requests: List<Bool>,
  // The state that each device last entered.
  pub readonly states: List<Size>,
}
  claim every method { identical(@tree.board, old @tree.board) }
  claim @states.size == @tree.size(), @has_requests.size == @tree.size()
  claim @timers.size == @tree.size(), @governors.size == @tree.size(), @meters.size == @tree.size()
  claim @sharing.size() == @tree.size(), @lulls.expected.size == @tree.size()
  claim @reservations.size() == @tree.size(), @brief_times.size() == @tree.size()
  claim @latest < max(@tree.size(), 1)
  claim every id, it in @governors { identical(it.device, @tree.board.devices[id]) }

  // Time only runs forward.
  claim every id in 0..@tree.size() { @timers.get(id) >= 2 * @now.micros() }
  claim every it in @governors { it.is_no_later_than(@now.micros()) }
  claim every it in @meters { it.is_no_later_than(@now) }

  // Whatever has begun is due to end.
  claim every id in 0..@tree.size() {
    if @is_under_way(id) { @timers.get(id) < infinity }
  }

  // A device is held for its work, or so that it will wake.
  claim every id in 0..@tree.size() {
    if @has_requests[id] or @tree.phase(id) == :busy {
      @tree.is_held(id)
    } else {
      not @tree.is_held(id) or @tree.phase(id) is :entering | :asleep | :waking
    }
  }

  // The tree, which keeps the safety rules, has the board's own wake times.
  claim every id, device in @tree.board.devices {
    if @tree.phase(id) is :entering | :asleep | :waking {
      @states[id] < device.states.size
        and @tree.wake_time(id) == device.states[@states[id]].wake_time.micros()
    }
  }

// Every device starts on and idle, at time 0.
pub fn Scheduler.new(board: Board) -> Scheduler {
  claim result.has_requests.size == board.devices.size
  claim identical(result.tree.board, board) and result.now == 0s and result.is_up_to_date()
  claim result.is_on_time()
  claim every id, device in board.devices {
    result.tree.phase(id) == :on
      and result.tree.limit(id) == tree.limit_micros(device.wake_limit)
      and not result.has_requests[id]
  }

  count = board.devices.size
  places = wiring.of(board)
  var scheduler = Scheduler {
    now: 0s,
    tree: Tree.new(board, places),
    timers: MinTree.filled(count, infinity),
    governors: governor.for_board(board),
    meters: List.filled(count, Meter.new()),
    lulls: Lulls.new(board, places),
    sharing: Sharing.new(board, places),
    reservations: Reservations.new(count),
    brief_times: MaxTree.filled(count, 0),
    has_requests: List.filled(count, false),
    states: List.filled(count, Size(0)),
  }

  for id in 0..count { scheduler.reschedule(id) }
  scheduler.review()
  scheduler
}

pub fn Scheduler.add_request(edit self, id: Id) {
  proved require id < @tree.size() and @is_up_to_date()
  claim @is_up_to_date() and has_same_limits(self, old self)
  claim @has_requests == (old @has_requests).with_item_at(id, true)
  claim every other in 0..@tree.size() { is_left_alone(old self, self, other) }

  @meters[id].count_request(@now, is_held: @tree.phase(id) is not (:on | :busy))
  had_work = @has_work(id)
  @has_requests[id] = true
  if not had_work {
    highest = @tree.hold(id, true)
    @reschedule_up(id, highest)
    @needs_review = @sharing.has_changes()
  }

  @end_done(id)
}

pub fn Scheduler.set_wake_limit(edit self, id: Id, limit: Span?) {
  proved require id < @tree.size() and @is_up_to_date()
  claim @is_up_to_date()
  claim every other in 0..@tree.size() {
    is_left_alone(old self, self, other)
      and @tree.limit(other)
        == if other == id { tree.limit_micros(limit) } else { (old @tree).limit(other) }
  }

  @sharing.set_limit(id, tree.limit_micros(limit))
  @needs_review = true
  highest = @tree.set_limit(id, limit)
  @reschedule_up(id, highest)
}

pub fn Scheduler.start(edit self, id: Id, service_time: Span, has_more: Bool) {
  proved require @is_due(id) and @tree.phase(id) == :on and @has_requests[id]
  claim has_stepped(old self, self, id)
  claim @has_requests == (old @has_requests).with_item_at(id, has_more)
  claim @tree.phase(id) == :busy and @free_at(id) == @now.micros() + service_time.micros()

  @set_timer(id, service_time.micros())
  @tree.begin_access(id)
  @has_requests[id] = has_more
  @end_lulls(id, service_time)
}

pub fn Scheduler.finish(edit self, id: Id) {
  proved require @is_due(id) and @tree.phase(id) == :busy
  claim has_stepped(old self, self, id) and has_progressed(old self, self, id)

  @tree.end_access(id)
  highest = @tree.hold(id, @has_requests[id])
  @reschedule_up(id, highest)
}

// Returns the state that the device is entering.
pub fn Scheduler.begin_sleep(edit self, id: Id, device: Device) -> Size {
  proved require @is_due(id) and @tree.phase(id) == :on and not @has_requests[id]
  proved require identical(device, @tree.board.devices[id])
  claim has_stepped(old self, self, id) and has_progressed(old self, self, id)
  claim @tree.phase(id) == :entering
  claim @ends_at(id) == @now.micros() + device.states[result].entry_time.micros()
  claim result == @states[id] and @tree.meets_limits(id, device.delay(result))

  proof tree.room_is_least(@tree)
  index = @governors[id].planned
  state = device.states[index]
  @set_timer(id, state.entry_time.micros())
  @tree.begin_sleep(id, state.entry_time, state.wake_time)
  proof tree.budget_meets_limits(@tree, id, state.entry_time.micros() + state.wake_time.micros())
  @states[id] = index
  @meters[id].begin_sleep(state)
  @sharing.note_sleep(id, state.microwatts)
  imposed = if @governors[id].is_done { @sharing.reachable(id).first()?.state } else { none }
  @lulls.note_sleep(id, @now.micros(), imposed)
  index
}

pub fn Scheduler.end_sleep(edit self, id: Id) {
  proved require @is_due(id) and @tree.phase(id) == :entering
  claim has_stepped(old self, self, id) and has_progressed(old self, self, id)

  @meters[id].end_sleep(@now)
  highest = @tree.end_sleep(id)
  @reschedule_up(id, highest)
}

pub fn Scheduler.begin_wake(edit self, id: Id) {
  proved require @is_due(id) and @tree.phase(id) == :asleep
  claim has_stepped(old self, self, id) and has_progressed(old self, self, id)

  @meters[id].begin_wake(@now)
  @set_timer(id, @tree.wake_time(id))
  @tree.begin_wake(id)
}

pub fn Scheduler.end_wake(edit self, id: Id) {
  proved require @is_due(id) and @tree.phase(id) == :waking
  claim has_stepped(old self, self, id) and has_progressed(old self, self, id)

  @meters[id].end_wake(@now)
  @tree.end_wake(id)

  // If it was only held so that it would wake, this lets it go.
  highest = @tree.hold(id, @has_requests[id])
  @reschedule_up(id, highest)

  // The devices that were waiting for this bus can wake now.
  spec woken = self
  var previous: Id? = none
  for visited in 0..@states.size {
    invariant visited <= (previous else -1) + 1
    invariant if previous is some(done) { @tree.board.bus(done) == id }
    invariant has_same_ends(woken, self) and has_same_ranks(woken, self, 0)
    invariant every other in 0..@tree.size() {
      @is_scheduled(other)
        or (@tree.bus(other) == id and other > (previous else -1) and @tree.allowance(other) < 0)
    }

    child = @tree.next_needed_child(id, previous) else break
    @reschedule(child)
    previous = child
  }
}

// Covers the time from 0 until now.
pub fn Scheduler.report(self, board: Board) -> Report {
  proved require identical(board, @tree.board)

  devices = List.filled_by(@meters.size, id => Usage {
    ..@meters[id].usage(board.devices[id], @now),
    time_reserved: @reservations.time_reserved(id, @now),
    outstanding_reservations: @reservations.count(id),
  })

  Report { elapsed: @now, devices, has_reservations: @reservations.has_had_any }
}

fn Scheduler.has_work(self, id: Id) -> Bool {
  proved require id < @tree.size()

  @has_requests[id] or @tree.phase(id) == :busy
}

// The state that the device is in, or is entering.
fn Scheduler.sleeping_in(self, id: Id) -> Size? {
  proved require id < @tree.size()

  if @tree.phase(id) is :entering | :asleep { @states[id] } else { none }
}

fn Scheduler.set_timer(edit self, id: Id, delay: Int) {
  proved require id < @tree.size() and 0 <= delay <= end_of_time

  @timers.set(id, timer_at(@now.micros() + delay))
}

fn Scheduler.reschedule_up(edit self, lowest: Id, highest: Id) {
  proved require lowest < @tree.size() and @tree.board.is_at_or_above(highest, lowest)
  claim has_same_ends(old self, self) and has_same_ranks(old self, self, 0)
  claim every other in 0..@tree.size() {
    @is_scheduled(other)
      or not ((old self).is_scheduled(other)
        or (other >= highest and @tree.board.is_at_or_above(other, lowest)))
  }

  var id = lowest
  @reschedule(id)
  for bound in reverse highest..lowest {
    // A bus comes before its devices, so the walk reaches `highest` before the passes run out.
    invariant id <= bound and id < @tree.size() and @tree.board.is_at_or_above(highest, id)

    // Setting a timer afresh doesn't disturb what's under way.
    invariant has_same_ends(old self, self) and has_same_ranks(old self, self, 0)
    invariant every other in 0..@tree.size() {
      @is_scheduled(other)
        or (other < id and @tree.board.is_at_or_above(other, id))
        or not @tree.board.is_at_or_above(other, lowest)
    }

    invariant every other in 0..@tree.size() {
      @is_scheduled(other) or not (old self).is_scheduled(other)
    }

    if id == highest { break }
    id = @tree.bus(id) else never
    @reschedule(id)
  }
}

// Sets a device's timer afresh. Call it whenever its work, budget, deadline or bus has changed.
fn Scheduler.reschedule(edit self, id: Id) {
  proved require id < @tree.size()
  claim @is_scheduled(id) and has_same_ends(old self, self) and has_same_ranks(old self, self, 0)
  claim every other in 0..@tree.size() {
    other == id or @is_scheduled(other) == (old self).is_scheduled(other)
  }

  now = @now.micros()
  is_needed = @has_work(id) or @tree.is_needed_below(id) or @tree.deadline(id) <= now
  if is_needed { @governors[id].mark_needed(now) }
  @sharing.note_budget(id, @sleeping_in(id), @tree.budget(id))

  timer: Int? = match @tree.phase(id) {
    :busy | :entering | :waking => return  // These can't be interrupted.
    :on if @has_requests[id] => timer_at(now)
    :on if is_needed => none
    :on => @plan(id).map(shutdown_timer_at)
    :asleep if @tree.must_wake(id) => if @tree.is_bus_powered(id) { timer_at(now) } else { none }
    :asleep if @tree.alarm(id) <= now => timer_at(now)
    :asleep => Due.of(min(@plan(id) else infinity, @tree.alarm(id))).map(timer_at)
  }

  @timers.set(id, timer else infinity)
}

// Returns when an idle device should make its next move, if ever.
fn Scheduler.plan(edit self, id: Id) -> Due? {
  proved require id < @tree.size()

  @prepare_to_plan(id)
  asleep_in = @sleeping_in(id)
  leeway = Leeway { ..@sharing.leeway(id, @tree.budget(id)), time_left: @time_left(id) }
  due = match asleep_in {
    none => @governors[id].plan_sleep(@now.micros(), leeway)
    some(state) => {
      wait_for_power = @exact_wait(id, state, leeway)
      @governors[id].plan_deepening(state, @now.micros(), leeway, wait_for_power)
    }
  }

  @sharing.set_stake(id, @governors[id].stake(asleep_in, due is not none, leeway))
  due
}

// The claims are written in terms of these definitions, which are never compiled.

// Every device's timer is right for its work, its budget, its reservations and its bus.
pub spec fn Scheduler.is_up_to_date(self) -> Bool {
  (every id in 0..@tree.size() { @is_scheduled(id) })
    and every id in 0..@tree.size() { @knows_reservations(id) }
}

spec fn Scheduler.knows_reservations(self, id: Id) -> Bool {
  @tree.reserved_from(id) == @reservations.first_ready(id)
}

// What's needed happens at once, and what's planned is safe.
spec fn Scheduler.is_scheduled(self, id: Id) -> Bool {
  timer = @timers.get(id)
  at_once = 2 * @now.micros()
  alarm = @tree.alarm(id)
  match @tree.phase(id) {
    :busy | :entering | :waking => true
    :on if @has_requests[id] => timer == at_once
    :on => timer == infinity
      or (@has_safe_plan(id, 0) and timer / 2 + @planned_delay(id) < @tree.deadline(id))
    :asleep if @tree.must_wake(id) => timer
      == if @tree.is_bus_powered(id) { at_once } else { infinity }
    :asleep => (alarm > end_of_time or timer <= max(2 * alarm, at_once))
      and (timer == infinity or timer >= 2 * alarm or @has_safe_move(id))
  }
}

// The sleeper plans to go deeper, and will have the time for that when its timer fires.
spec fn Scheduler.has_safe_move(self, id: Id) -> Bool {
  wait = @timers.get(id) / 2 - @now.micros()
  @has_safe_plan(id, @states[id] + 1)
    and 0 <= wait <= end_of_time + too_long
    and @governors[id].has_time_to_deepen(@time_left(id), wait)
}

spec fn Scheduler.planned_delay(self, id: Id) -> Int {
  @tree.board.devices[id].delay(@governors[id].planned)
}

// The device plans to enter a state from `first` on, which fits its budget.
spec fn Scheduler.has_safe_plan(self, id: Id, first: Int) -> Bool {
  device = @tree.board.devices[id]
  planned = @governors[id].planned
  first <= planned < device.states.size and device.delay(planned) <= @tree.budget(id)
}

// It's the device's turn to do something now.
pub spec fn Scheduler.is_due(self, id: Id) -> Bool {
  @is_up_to_date()
    and id < @tree.size()
    and @timers.get(id) / 2 == @now.micros()
    and (@tree.phase(id) != :asleep or @tree.must_wake(id))
}

// When what the device has begun will end.
pub spec fn Scheduler.ends_at(self, id: Id) -> Int {
  if id < @tree.size() { @timers.get(id) / 2 } else { 0 }
}

pub spec fn Scheduler.is_under_way(self, id: Id) -> Bool {
  @tree.phase(id) is :busy | :entering | :waking
}

spec fn Scheduler.unheld_count(self) -> Int {
  claim 0 <= result <= @tree.size()

  range_list(0, @tree.size()).sum(id => Int(not @tree.is_held(id)))
}

pub spec fn has_same_limits(a: Scheduler, b: Scheduler) -> Bool {
  a.tree.size() == b.tree.size()
    and every id in 0..a.tree.size() { a.tree.limit(id) == b.tree.limit(id) }
}

// What was under way will still end at the same time.
spec fn has_same_ends(before: Scheduler, after: Scheduler) -> Bool {
  before.tree.size() == after.tree.size() and every id in 0..before.tree.size() {
    if before.is_under_way(id) { before.timers.get(id) == after.timers.get(id) }
  }
}

// The device is doing just what it was.
pub spec fn is_left_alone(before: Scheduler, after: Scheduler, id: Id) -> Bool {
  before.tree.phase(id) == after.tree.phase(id)
    and before.tree.wake_time(id) == after.tree.wake_time(id)
    and before.states[id] == after.states[id]
    and if before.is_under_way(id) { before.timers.get(id) == after.timers.get(id) } else { true }
}

// Plans may have changed, but no device has done anything.
spec fn has_only_decided(before: Scheduler, after: Scheduler) -> Bool {
  after.is_up_to_date() and has_same_limits(before, after) and every id in 0..after.tree.size() {
    is_left_alone(before, after, id) and (after.tree.is_held(id) or not before.tree.is_held(id))
  }
}

// One device has moved on to its next phase, and the others have done nothing.
pub spec fn has_stepped(before: Scheduler, after: Scheduler, id: Id) -> Bool {
  identical(before.tree.board, after.tree.board)
    and before.now == after.now
    and identical(before.reservations, after.reservations)
    and after.is_up_to_date()
    and has_same_limits(before, after)
    and has_moved_on(before, after, id)
    and every other in 0..after.tree.size() {
      other == id
        or (is_left_alone(before, after, other)
          and before.has_requests[other] == after.has_requests[other])
    }
}

spec fn has_moved_on(before: Scheduler, after: Scheduler, id: Id) -> Bool {
  time_left = after.timers.get(id) / 2 - after.now.micros()
  has_same_state = before.states[id] == after.states[id]
  has_same_requests = before.has_requests[id] == after.has_requests[id]
  match (before.tree.phase(id), after.tree.phase(id)) {
    (:on, :busy) => has_same_state and before.has_requests[id]
    (:on, :entering) => has_same_requests
      and time_left + after.tree.wake_time(id) <= after.tree.budget(id)
      and after.ends_at(id) + after.tree.wake_time(id) < after.tree.deadline(id)
    (:asleep, :waking) =>
      has_same_state and has_same_requests and time_left == before.tree.wake_time(id)
    (:busy, :on) | (:entering, :asleep) | (:waking, :on) => has_same_state and has_same_requests
    else => false
  }
}
