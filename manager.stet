// Runs a board in simulated time. It holds the requests, and turns the scheduler's decisions into
// events.

import ./board { Board, DeviceId, Id, Span }
import ./clock { end_of_time }
import ./meter { Report }
import ./reservations { Reservation }
import ./scheduler { Scheduler }
import ./tree { Phase, Tree }

pub type Action<Request: Owned> =
  | start(Request)
  | finish
  | begin_sleep(Size)  // This is a position in the device's `states`.
  | end_sleep
  | begin_wake
  | end_wake

pub data Event<Request: Owned> { at: Span, device: DeviceId, action: Action<Request> }

// A reservation is `never_ready` if the clock would run out first.
pub type BadReservation = ends_too_soon(ready_at: Span) | never_ready

BadReservation is Shown {
  fn text(self) -> Text {
    match self {
      :ends_too_soon(ready_at) =>
        "the reservation has to end after {ready_at}, when it would be ready"
      :never_ready => "the clock would run out before the reservation was ready"
    }
  }
}

internal data Job<Request: Owned> { request: Request, service_time: Span }

// A Request is whatever the caller wants to be handed back when its device is ready for it.
pub type Manager<Request: Owned> {
  // As it was given, so its wake limits are the first ones.
  pub readonly board: Board,
  // The time since the manager was made.
  pub readonly now: Span,
  scheduler: Scheduler,
  queues: List<Deque<Job<Request>>>,
}
  // An importer's build checks this module's guards for its own Request, and can't use claims
  // there.
  where queues.size == board.devices.size and scheduler.has_requests.size == queues.size
  claim every pub method { identical(@board, old @board) }
  claim identical(@scheduler.tree.board, @board) and @scheduler.now == @now
  claim @scheduler.is_up_to_date(), @scheduler.is_on_time()
  claim every id, queue in @queues { @scheduler.has_requests[id] == (queue.size > 0) }

// Every device starts on and idle, at time 0.
pub fn Manager.new(take board: Board) -> Manager<Request> {
  claim never panics
  claim terminates
  claim identical(result.board, old board) and result.now == 0s
  claim every id, device in result.board.devices {
    result.scheduler.tree.phase(id) == :on
      and result.scheduler.tree.limit(id) == tree.limit_micros(device.wake_limit)
      and result.held(id).size == 0
      and result.wait_for_power(id) == 0
  }

  Manager {
    now: 0s,
    scheduler: Scheduler.new(board),
    queues: List.filled_by(board.devices.size, _ => Deque<Job<Request>>()),
    board,
  }
}

// Adds a request that arrives now, and that will keep its device busy for `service_time`. It's held
// until the device and its buses are on, and the device's earlier requests have finished.
pub fn Manager.submit(edit self, device: DeviceId, take request: Request, service_time: Span) {
  require Int(device) < @board.devices.size

  claim never panics
  claim terminates
  claim @now == old @now
  claim identical(
    @held(Int(device)),
    (old self).held(Int(device)) + [Job { request: old request, service_time }],
  )
  claim every id in 0..@queues.size {
    id == Int(device) or identical(@held(id), (old self).held(id))
  }

  claim has_same_phases(@scheduler.tree, old @scheduler.tree)
    and has_same_limits(@scheduler.tree, old @scheduler.tree)
  claim @scheduler.states == old @scheduler.states
  claim every id in 0..@queues.size { has_same_end(old @scheduler, @scheduler, id) }
  claim has_same_times(old self, self)

  @scheduler.add_request(Int(device))
  @queues[Int(device)].push_back(Job { request, service_time })
}

// Replaces the device's wake limit, or lifts it. Every state that's chosen from now on meets it.
// Whatever is already too deeply asleep is woken to choose again, and until that's done a request
// can wait for as long as the earlier limit allowed. So is whatever is now in the way of a bus that
// would save more.
pub fn Manager.set_wake_limit(edit self, device: DeviceId, limit: Span?) {
  require Int(device) < @board.devices.size

  claim never panics
  claim terminates
  claim @now == old @now and is_pause(old self, self)
  claim has_same_times(old self, self)

  claim every id in 0..@scheduler.tree.size() {
    @scheduler.tree.limit(id)
      == if id == Int(device) { tree.limit_micros(limit) } else { (old @scheduler.tree).limit(id) }
  }

  @scheduler.set_wake_limit(Int(device), limit)
}

// Has the device and every bus above it on from the result's `ready_at` until `end`, or until it's
// released. That time is `start` or, if it's later, when a request submitted now would have power.
// It fails, and changes nothing, if the reservation would be over by then.
pub fn Manager.reserve(edit self, device: DeviceId, start: Span, end: Span? = none) -> Reservation
    fails BadReservation {
  require Int(device) < @board.devices.size, start >= @now

  spec due = max(start.micros(), (old @now).micros() + (old self).wait_for_power(Int(device)))

  claim never panics
  claim terminates
  claim fails == (due > end_of_time or (end is some(time) and time.micros() <= due))
  claim if succeeds {
    result.device == device
      and result.ready_at.micros() == due
      and result.end == end
      and every it: Reservation {
        @is_outstanding(it) == (it == result or (old self).is_outstanding(it))
      }
  } else {
    identical(self, old self)
  }

  claim leaves_requests_alone(old self, self)

  ready = max(start.micros(), @scheduler.soonest_on(Int(device)))
  if ready > end_of_time { fail :never_ready }
  ready_at = Int(ready) * 1us
  if end is some(time) and time <= ready_at { fail :ends_too_soon(ready_at) }
  @scheduler.reserve(Int(device), ready_at, end)
}

// Ends just this reservation, whether it has begun or not. A wake that's under way finishes, but no
// more are begun for it. It does nothing if the reservation is already over.
pub fn Manager.release(edit self, reservation: Reservation) {
  require Int(reservation.device) < @board.devices.size

  claim never panics
  claim terminates
  claim every it: Reservation {
    @is_outstanding(it) == (it != reservation and (old self).is_outstanding(it))
  }

  claim leaves_requests_alone(old self, self) by {
    scheduler.pause_keeps_times(old @scheduler, @scheduler)
  }

  @scheduler.release(reservation)
}

// Says that the device won't be needed for a long while. Once its work is over and all that's below
// it is asleep, it goes to the deepest state that limits and reservations allow, whether or not
// that would repay. This lasts until the next request at or below it.
pub fn Manager.done_with(edit self, device: DeviceId) {
  require Int(device) < @board.devices.size

  claim never panics
  claim terminates
  claim leaves_requests_alone(old self, self) by {
    scheduler.pause_keeps_times(old @scheduler, @scheduler)  // Only plans have changed.
  }

  claim identical(@scheduler.reservations, old @scheduler.reservations)

  @scheduler.done_with(Int(device))
}

// Moves the clock to the next event and returns it. If there's none up to and including `until`, it
// moves the clock there and returns none.
pub fn Manager.next(edit self, until: Span) -> Event<Request>? {
  require until >= @now

  claim never panics
  claim terminates
  claim old @now <= @now <= until and @now == (result?.at else until)

  // A device is only accessed while it and every bus above it are on.
  claim every id in 0..@scheduler.tree.size() {
    if @scheduler.tree.phase(id) == :busy { @scheduler.tree.is_powered(id) }
  }

  // It isn't taken to be on, or asleep, until the board's own time for that has passed.
  claim if result is some(event) { is_timed(old self, self, Int(event.device), event.action) }

  // A state is only chosen if it meets every limit at or below its device.
  claim has_same_limits(@scheduler.tree, old @scheduler.tree)
  claim if result is some(event) and event.action is :begin_sleep(index) {
    @meets_limits(Int(event.device), index)
  }

  // A device's wait for power never grows beyond its limit. If a tighter limit has left it beyond,
  // it counts down with the clock.
  claim every id in 0..@queues.size {
    @wait_for_power(id)
      <= max((old self).wait_for_power(id) - (@now.micros() - old @now.micros()), @limit(id))
  }

  // A request starts just when its device was due to be free, and nothing puts that time off. The
  // clock can't get there without it, so none is only returned if every held request is due later.
  claim every id in 0..@queues.size {
    if result is some(event) and Int(event.device) == id and event.action is :start(_) {
      has_started_on_time(old self, self, id)
    } else {
      not (old self).has_work(id) or @free_at(id) == (old self).free_at(id)
    }
  }

  claim every id in 0..@queues.size {
    if result is none and @held(id).size > 0 { @free_at(id) > until.micros() }
  }

  // A reservation lasts until its end. Its device and buses are on once its ready time has passed,
  // and at that time itself once the events that are due then have been returned.
  claim reservations.has_only_expired(old @scheduler.reservations, @scheduler.reservations, @now)
  claim every it: Reservation {
    if @is_outstanding(it) and (it.ready_at < @now or (it.ready_at == @now and result is none)) {
      @scheduler.tree.is_on_with_buses(Int(it.device))
    }
  } by {
    scheduler.reserved_means_powered(@scheduler, it)
  }

  // Each event brings the board closer to rest.
  claim if result is not none {
    @held_count() < (old self).held_count()
      or (@held_count() == (old self).held_count() and is_closer_to_rest(old self, self))
  }

  // The events tell the whole story. Nothing else changes a device's phase or takes its requests.
  claim if result is some(event) {
    is_step(old self, self, Int(event.device), event.action)
  } else {
    is_pause(old self, self)
  }

  due = @scheduler.advance(until)
  @now = @scheduler.now
  id = try due
  spec before = @scheduler
  action = @fire(id)
  proof scheduler.step_keeps_promises(before, @scheduler, id)
  proof if action is not :start(_) { scheduler.progress_lowers_unrest(before, @scheduler, id, 0) }
  proof tree.busy_means_powered(@scheduler.tree)
  Event { at: @now, device: DeviceId(id), action }
}

// Covers the time from 0 until now.
pub fn Manager.report(self) -> Report {
  claim never panics
  claim terminates

  @scheduler.report(@board)
}

fn Manager.fire(edit self, id: Id) -> Action<Request> {
  require id < @queues.size
  proved require @scheduler.is_due(id)
  claim has_same_limits(@scheduler.tree, old @scheduler.tree)
  claim if result is :begin_sleep(index) { @meets_limits(id, index) }
  claim is_step(old self, self, id, result)
    and scheduler.has_stepped(old @scheduler, @scheduler, id)
  claim is_timed(old self, self, id, result)
  claim if result is :start(_) {
    has_started_on_time(old self, self, id) and @held_count() < (old self).held_count()
  } else {
    scheduler.has_progressed(old @scheduler, @scheduler, id)
      and @held_count() == (old self).held_count()
  }

  action: Action<Request> = match @scheduler.tree.phase(id) {
    :on => if @queues[id].pop_front() is some(job) {
      @scheduler.start(id, job.service_time, has_more: not @queues[id].is_empty())
      :start(take job.request)
    } else {
      :begin_sleep(@scheduler.begin_sleep(id, @board.devices[id]))
    }
    :busy => {
      @scheduler.finish(id)
      :finish
    }
    :entering => {
      @scheduler.end_sleep(id)
      :end_sleep
    }
    :asleep => {
      @scheduler.begin_wake(id)
      :begin_wake
    }
    :waking => {
      @scheduler.end_wake(id)
      :end_wake
    }
  }

  proof scheduler.step_stays_on_time(old @scheduler, @scheduler, id)
  action
}

// The claims are written in terms of these definitions, which are never compiled.

// The device's requests that haven't started, oldest first.
internal spec fn Manager.held(self, id: Id) -> [Job<Request>] { @queues[id].items() }

internal spec fn Manager.held_count(self) -> Int {
  claim result >= 0

  @queues.sum(queue => queue.size)
}

// How many more times a reservation can begin, become lasting or end.
internal spec fn Manager.steps_left(self) -> Int { @scheduler.reservations.steps_left() }

internal spec fn Manager.reviews_left(self) -> Int { @scheduler.reviews_left() }

internal spec fn Manager.is_outstanding(self, reservation: Reservation) -> Bool {
  @scheduler.reservations.is_outstanding(reservation)
}

// A number that falls with every event but a `start`, unless one of those two has fallen.
internal spec fn Manager.unrest(self) -> Int { @scheduler.unrest(0) }

// Whether the device is running a request, or has one that's held.
spec fn Manager.has_work(self, id: Id) -> Bool { @held(id).size > 0 or @is_busy(id) }

internal spec fn Manager.is_busy(self, id: Id) -> Bool { @scheduler.tree.phase(id) == :busy }

internal spec fn Manager.is_on(self, id: Id) -> Bool { @scheduler.tree.phase(id) is :on | :busy }

// In microseconds, or infinity if there's none.
internal spec fn Manager.limit(self, id: Id) -> Int { @scheduler.tree.limit(id) }

// How many microseconds a request that arrived now would wait for the device to come on.
internal spec fn Manager.wait_for_power(self, id: Id) -> Int { @scheduler.wait_for_power(id) }

// The microsecond when the device will be on, and will have finished any request that's running.
internal spec fn Manager.free_at(self, id: Id) -> Int { @scheduler.free_at(id) }

spec fn is_closer_to_rest<Request: Owned>(
  before: Manager<Request>,
  after: Manager<Request>,
) -> Bool {
  if after.steps_left() != before.steps_left() { return after.steps_left() < before.steps_left() }
  after.reviews_left() < before.reviews_left()
    or (after.reviews_left() == before.reviews_left() and after.unrest() < before.unrest())
}

spec fn has_started_on_time<Request: Owned>(
  before: Manager<Request>,
  after: Manager<Request>,
  id: Id,
) -> Bool {
  before.held(id).size > 0
    and after.now.micros() == before.free_at(id)
    and after.free_at(id) == after.now.micros() + before.held(id)[0].service_time.micros()
}

spec fn has_same_times<Request: Owned>(a: Manager<Request>, b: Manager<Request>) -> Bool {
  every id in 0..a.queues.size {
    a.wait_for_power(id) == b.wait_for_power(id) and a.free_at(id) == b.free_at(id)
  }
}

// No device has done anything, and no request will wait any longer.
spec fn leaves_requests_alone<Request: Owned>(
  before: Manager<Request>,
  after: Manager<Request>,
) -> Bool {
  before.now == after.now
    and is_pause(before, after)
    and has_same_times(before, after)
    and has_same_limits(before.scheduler.tree, after.scheduler.tree)
}

spec fn Manager.meets_limits(self, id: Id, index: Int) -> Bool {
  state = @board.devices[id].states[index]
  @scheduler.states[id] == index
    and @scheduler.tree.meets_limits(id, state.entry_time.micros() + state.wake_time.micros())
}

spec fn has_same_phases(a: Tree, b: Tree) -> Bool {
  a.size() == b.size() and every id in 0..a.size() { a.phase(id) == b.phase(id) }
}

spec fn has_same_limits(a: Tree, b: Tree) -> Bool {
  a.size() == b.size() and every id in 0..a.size() { a.limit(id) == b.limit(id) }
}

// No device has done anything.
spec fn is_pause<Request: Owned>(before: Manager<Request>, after: Manager<Request>) -> Bool {
  has_same_phases(before.scheduler.tree, after.scheduler.tree)
    and (every id in 0..before.queues.size { has_same_end(before.scheduler, after.scheduler, id) })
    and identical(before.scheduler.states, after.scheduler.states)
    and every id in 0..before.queues.size { identical(before.held(id), after.held(id)) }
}

// One device has done `action`, and the others have done nothing. A request that starts was its
// device's oldest, and is no longer held.
spec fn is_step<Request: Owned>(
  before: Manager<Request>,
  after: Manager<Request>,
  id: Id,
  action: Action<Request>,
) -> Bool {
  id < before.scheduler.tree.size()
    and (before.scheduler.tree.phase(id), after.scheduler.tree.phase(id)) == phases_around(action)
    and (action is :begin_sleep(_) or before.scheduler.states[id] == after.scheduler.states[id])
    and (if action is :start(request) {
      before.held(id).size > 0
        and identical(request, before.held(id)[0].request)
        and identical(after.held(id), before.held(id)[1..])
    } else {
      identical(after.held(id), before.held(id))
    })
    and every other in 0..before.scheduler.tree.size() {
      other == id
        or (before.scheduler.tree.phase(other) == after.scheduler.tree.phase(other)
          and has_same_end(before.scheduler, after.scheduler, other)
          and before.scheduler.states[other] == after.scheduler.states[other]
          and identical(before.held(other), after.held(other)))
    }
}

// What begins is due to end after the time that it takes, and what ends was due to.
spec fn is_timed<Request: Owned>(
  before: Manager<Request>,
  after: Manager<Request>,
  id: Id,
  action: Action<Request>,
) -> Bool {
  if id >= after.queues.size { return false }
  state = after.board.devices[id].states.get(after.scheduler.states[id])
  time_left = after.scheduler.ends_at(id) - after.now.micros()
  match action {
    :start(_) => before.held(id).first()?.service_time.micros() == time_left
    :begin_sleep(_) => state?.entry_time.micros() == time_left
    :begin_wake => state?.wake_time.micros() == time_left
    :finish | :end_sleep | :end_wake => before.scheduler.ends_at(id) == after.now.micros()
  }
}

spec fn has_same_end(before: Scheduler, after: Scheduler, id: Id) -> Bool {
  id < before.tree.size()
    and (not before.is_under_way(id) or before.ends_at(id) == after.ends_at(id))
}

spec fn phases_around<Request: Owned>(action: Action<Request>) -> (Phase, Phase) {
  match action {
    :start(_) => (:on, :busy)
    :finish => (:busy, :on)
    :begin_sleep(_) => (:on, :entering)
    :end_sleep => (:entering, :asleep)
    :begin_wake => (:asleep, :waking)
    :end_wake => (:waking, :on)
  }
}
