// A plain model of the hardware, written from the spec. It follows a manager's events, and fails
// the test at the first one that breaks a rule. It works everything out afresh by walking the
// board.
import power { BadReservation, Board, Device, DeviceId, Event, Manager, Reservation, Span, Usage }
import ./resting { draw_of, expect_good_rest }
import ./runs { end_of_time }

type Status = on | busy | entering | asleep | waking

data Pending { number: Int, service_time: Span, arrived_at: Span, is_waiting: Bool }

// A release brings `end` forward.
data Booking { handle: Reservation, id: Int, ready_at: Span, end: Span? }

data Part {
  status: Status = :on,
  state: Size = 0,
  // When the request, the shutdown or the wake that's under way has to end.
  ends_at: Duration = 0s,
  limit: Span?,
  // The longest that a request may wait. After a limit is tightened, this stays as it was until the
  // device and its buses have stopped changing state.
  promise: Span?,
  queue: List<Pending> = [],
  // When the device has to be on, for the requests that are waiting.
  deadline: Duration? = none,
  // Whether it has had cause to change its state at any time in its present sleep.
  could_move: Bool = false,
  is_done: Bool = false,
  // It has left a state that it couldn't return to, though no request or limit woke it. So its
  // devices may keep still until the limits are next shared.
  has_old_terms: Bool = false,
  usage: Usage,
}

pub type Rig {
  manager: Manager<Int>,
  board: Board,
  parts: List<Part>,
  pub readonly now: Span,
  submitted: Int,
  // Those that are over are kept, so that they can be released again.
  bookings: List<Booking> = [],
}

pub fn Rig.new(board: Board) -> Rig {
  parts = board.devices.map(device => Part {
    limit: device.wake_limit,
    promise: device.wake_limit,
    usage: Usage {
      name: device.name,
      picojoules: 0,
      always_on_picojoules: 0,
      time_asleep: 0s,
      sleeps: 0,
      requests: 0,
      held_requests: 0,
      longest_wait: 0s,
    },
  })

  Rig { manager: Manager<Int>.new(board), board, parts, now: 0s, submitted: 0 }
}

pub fn Rig.submit(edit self, id: Int, service_time: Span) {
  @manager.submit(DeviceId(id), @submitted, service_time)
  if not @is_on(id) and @parts[id].deadline is none and @parts[id].promise is some(promise) {
    @parts[id].deadline = @now + promise
  }

  is_waiting = not @is_on(id)
  @parts[id].queue.push(Pending { number: @submitted, service_time, arrived_at: @now, is_waiting })
  @parts[id].usage.requests += 1
  @parts[id].usage.held_requests += Int(is_waiting)
  @submitted += 1
  for above in @path(id) { @parts[above].is_done = false }
}

pub fn Rig.done_with(edit self, id: Int) {
  @manager.done_with(DeviceId(id))
  @parts[id].is_done = true
}

pub fn Rig.set_limit(edit self, id: Int, limit: Span?) {
  @manager.set_wake_limit(DeviceId(id), limit)
  @parts[id].limit = limit
  @parts[id].promise = looser(@parts[id].promise, limit)
  for edit part in @parts { part.has_old_terms = false }
  for above in @path(id) {
    if @parts[above].status == :asleep and @has_cause_to_move(above) {
      @parts[above].could_move = true
    }
  }
}

pub fn Rig.reserve(edit self, id: Int, start: Span, end: Span? = none) {
  ready_at: Span = max(start, @soonest_on(id))
  if end is some(time) and time <= ready_at {
    expect @manager.reserve(DeviceId(id), start, end) fails BadReservation.ends_too_soon(ready_at)
    return
  }

  handle = @manager.reserve(DeviceId(id), start, end) catch e { panic("{e}") }
  expect handle.ready_at == ready_at
  @bookings.push(Booking { handle, id, ready_at, end })
}

// Releases the latest reservation but `skipped`, if there have been that many.
pub fn Rig.release(edit self, skipped: Size = 0) {
  if skipped >= @bookings.size { return }
  edit booking = @bookings[@bookings.size - 1 - skipped]
  @manager.release(booking.handle)
  booking.end = min(booking.end else @now, @now)
}

fn looser(a: Span?, b: Span?) -> Span? { max(try a, try b) }

pub fn Rig.wait(edit self, time: Span) {
  until = @now + time
  while @step(until) {}
}

// Follows one event, so that the caller can act between two that are due together.
pub fn Rig.step(edit self, until: Span) -> Bool {
  event = @manager.next(until)
  at = event?.at else until
  expect @now <= at <= until and @manager.now == at
  if at > @now { @pass_time(at) }
  if event is some(it) { @follow(it) }
  outstanding = @outstanding()
  for it in outstanding {
    if event is none and it.ready_at <= at { expect @path(it.id).all(id => @is_on(id)) }
  }

  for id in 0..@parts.size {
    @parts[id].usage.outstanding_reservations = outstanding.count(it => it.id == id)
  }

  expect @manager.report().devices == @parts.map(part => part.usage)
  event is not none
}

// Leaves the board alone until nothing more will ever happen, after which every request has to have
// run, and the board has to be at rest as rule 5 says.
pub fn Rig.settle(edit self) {
  var ahead = copy @manager
  while ahead.next(end_of_time) is some(event) { expect @step(event.at) }
  @wait(max(@bookings.filter_map(it => it.end).max() else 0s, @now) - @now + 1s)

  for edit part in @parts { part.has_old_terms = false }

  var devices = copy @board.devices
  for id, part in @parts {
    expect part.queue.is_empty() and part.status is :on | :asleep
    expect not @owes_deeper_than(id, @state(id))
    devices[id].wake_limit = part.limit
    if @outstanding().any(it => it.id == id) {
      devices[id].states = []
      continue
    }

    // Nothing holds back for a bus that stays on.
    if @can_go_deeper(id) { expect @path(id)[1..].any(bus => not @is_on(bus)) }
  }

  expect_good_rest(devices, @arrangement())
}

// The state that the device is asleep in.
pub fn Rig.state(self, id: Int) -> Int? {
  if @parts[id].status == :asleep { @parts[id].state } else { none }
}

// What the whole board draws now.
pub fn Rig.microwatts(self) -> Int { draw_of(@board.devices, @arrangement()) }

fn Rig.arrangement(self) -> List<Int?> { List.filled_by(@parts.size, id => @state(id)) }

fn Rig.pass_time(edit self, until: Span) {
  for it in @outstanding() {
    if it.ready_at < until { expect @path(it.id).all(id => @is_on(id)) }
  }

  for id in 0..@parts.size {
    part = @parts[id]
    if part.status is :busy | :entering | :waking { expect until <= part.ends_at }
    if part.deadline is some(deadline) { expect until <= deadline }
    if @path(id).any(it => @parts[it].status is :entering | :waking) { continue }

    // Nothing is under way, so nothing that's needed may be left waiting.
    expect part.queue.is_empty() or part.status == :busy
    expect not @is_too_deep(id)
    if part.status != :busy { expect not @owes_deeper_than(id, @state(id)) }
    @parts[id].promise = @parts[id].limit
  }

  for id in 0..@parts.size { @measure(id, until) }
  @now = until
}

fn Rig.measure(edit self, id: Int, until: Span) {
  device = @board.devices[id]
  time_reserved = @time_reserved(id, until)
  edit part = @parts[id]
  part.usage.time_reserved = time_reserved
  time = until - @now
  draw = if part.status == :asleep {
    device.states[part.state].microwatts
  } else {
    device.microwatts
  }

  part.usage.picojoules += i128(draw) * time.micros()
  part.usage.always_on_picojoules += i128(device.microwatts) * time.micros()
  if part.status == :asleep { part.usage.time_asleep += time }
  for pending in part.queue {
    if pending.is_waiting {
      part.usage.longest_wait = max(part.usage.longest_wait, until - pending.arrived_at)
    }
  }
}

fn Rig.time_reserved(self, id: Int, until: Span) -> Duration {
  var total: Duration = 0s, counted_to: Span = 0s
  for it in @bookings.filter(it => it.id == id).sorted_by(it => it.ready_at) {
    start = max(it.ready_at, counted_to)
    end = min(it.end else until, until)
    if end <= start { continue }
    total += end - start
    counted_to = end
  }

  total
}

fn Rig.follow(edit self, event: Event<Int>) {
  id = Int(event.device)
  states = @board.devices[id].states

  // Changing a device's state takes its buses, just as a request does.
  expect @path(id)[1..].all(bus => @is_on(bus))

  match event.action {
    :start(number) => {
      expect not @parts[id].queue.is_empty()
      pending = @parts[id].queue.remove(0)
      expect number == pending.number
      @begin(id, :on, :busy, pending.service_time)
    }
    :finish => @end(id, :busy, :on)
    :begin_sleep(state) => {
      expect @may_enter(id, state)
      expect @has_time_for(id, state) and not @owes_deeper_than(id, state)
      if not @parts[id].is_done and @deadline(id) is some(deadline) {
        expect @could_repay(id, state, deadline - @now)
      }

      @parts[id].state = state
      @parts[id].usage.sleeps += 1
      @parts[id].usage.picojoules += i128(states[state].nanojoules) * 1000
      @begin(id, :on, :entering, states[state].entry_time)
    }
    :end_sleep => {
      @end(id, :entering, :asleep)
      @parts[id].could_move = @has_cause_to_move(id)
    }
    :begin_wake => {
      expect @has_reason_to_wake(id)
      is_asked_for = @is_too_deep(id) or @subtree(id).any(it => not @parts[it].queue.is_empty())
      if @could_not_return(id) and not is_asked_for { @parts[id].has_old_terms = true }
      @begin(id, :asleep, :waking, states[@parts[id].state].wake_time)
    }
    :end_wake => {
      @end(id, :waking, :on)
      for edit pending in @parts[id].queue { pending.is_waiting = false }
      @parts[id].deadline = none
      @parts[id].could_move = false
    }
  }
}

fn Rig.begin(edit self, id: Int, before: Status, after: Status, time: Span) {
  expect @parts[id].status == before
  @parts[id].status = after
  @parts[id].ends_at = @now + time
}

fn Rig.end(edit self, id: Int, before: Status, after: Status) {
  expect @parts[id].status == before and @parts[id].ends_at == @now
  @parts[id].status = after
}

fn Rig.is_on(self, id: Int) -> Bool { @parts[id].status is :on | :busy }

// The device, and then each bus above it.
fn Rig.path(self, id: Int) -> List<Int> {
  var path: List<Int> = [id]
  while @board.devices[path[path.size - 1]].bus is some(bus) { path.push(Int(bus)) }
  path
}

// The device, and all that's below it.
fn Rig.subtree(self, top: Int) -> List<Int> {
  List.filled_by(@parts.size, id => id).filter(id => @path(id).has(top))
}

fn Rig.outstanding(self) -> List<Booking> {
  @bookings.filter(it => it.end.map(end => end > @now) else true)
}

fn Rig.wake_time(self, id: Int) -> Span { @board.devices[id].states[@parts[id].state].wake_time }

// When a request that was submitted now would have power.
fn Rig.soonest_on(self, id: Int) -> Duration {
  var time: Duration = @now
  for above in @path(id).reversed() {
    match @parts[above].status {
      :on | :busy => {}
      :entering => time = @parts[above].ends_at + @wake_time(above)
      :asleep => time += @wake_time(above)
      :waking => time = @parts[above].ends_at
    }
  }

  time
}

// The last time at which `top` can come on and keep every ready time. All below it must be asleep.
fn Rig.deadline(self, top: Int) -> Duration? {
  var times = List<Duration>()
  for it in @outstanding() {
    path = @path(it.id)
    var time: Duration = it.ready_at
    for between in path[..path.find(top) else continue] { time -= @wake_time(between) }
    times.push(time)
  }

  times.min()
}

// Whether a sleep fits in `time`, and would repay if all the buses above slept too, at no cost.
fn Rig.could_repay(self, id: Int, index: Int, time: Duration) -> Bool {
  state = @board.devices[id].states[index]
  var saved = Int(@board.devices[id].microwatts - state.microwatts)
  for above in @path(id)[1..] {
    bus = @board.devices[above]
    saved += bus.microwatts - (bus.states.last() else break).microwatts
  }

  asleep = time - state.entry_time - state.wake_time
  asleep > 0s and asleep.micros() * saved >= state.nanojoules * 1000
}

// Whether every limit at or below `top` is met if it takes `time` to come on.
fn Rig.meets_limits(self, top: Int, time: Duration) -> Bool {
  for id in @subtree(top) {
    var total = time
    for between in @path(id) {
      if between == top { break }
      total += @board.devices[between].states[@parts[between].state].wake_time
    }

    if @parts[id].limit is some(limit) and total > limit { return false }
  }

  true
}

fn Rig.may_enter(self, top: Int, index: Int) -> Bool {
  state = @board.devices[top].states[index]
  @subtree(top)
      .all(id => @parts[id].queue.is_empty() and (id == top or @parts[id].status == :asleep))
    and @meets_limits(top, state.entry_time + state.wake_time)
}

fn Rig.can_go_deeper(self, id: Int) -> Bool {
  first = if @parts[id].status == :asleep { @parts[id].state + 1 } else { 0 }
  for state in first..@board.devices[id].states.size {
    if @may_enter(id, state) { return true }
  }

  false
}

// Whether the device could come on, enter the state, sleep and wake again by its deadline.
fn Rig.has_time_for(self, id: Int, index: Int) -> Bool {
  state = @board.devices[id].states[index]
  @soonest_on(id) + state.entry_time + state.wake_time < (@deadline(id) else return true)
}

// Whether the caller is done with it, and nothing could excuse it from some deeper state.
fn Rig.owes_deeper_than(self, id: Int, present: Int?) -> Bool {
  if not @parts[id].is_done { return false }
  if @path(id)[1..].any(bus => @could_not_return(bus) or @parts[bus].has_old_terms) { return false }
  for state in (present else -1) + 1..@board.devices[id].states.size {
    if @may_enter(id, state) and @has_time_for(id, state) and not @is_in_the_way(id, state) {
      return true
    }
  }

  false
}

// Whether it's asleep in a state that the limits wouldn't let it enter again.
fn Rig.could_not_return(self, id: Int) -> Bool {
  state = @board.devices[id].states[@state(id) else return false]
  not @meets_limits(id, state.entry_time + state.wake_time)
}

// Whether this state of its leaves too little of a limit for some state of the buses above it.
fn Rig.is_in_the_way(self, id: Int, index: Int) -> Bool {
  var time = @board.devices[id].states[index].wake_time
  for bus in @path(id)[1..] {
    states = @board.devices[bus].states
    if states.any(it => not @meets_limits(id, time + it.entry_time + it.wake_time)) { return true }
    time += states.map(it => it.wake_time).max() else break
  }

  false
}

fn Rig.has_cause_to_move(self, id: Int) -> Bool {
  @can_go_deeper(id) or @is_in_the_way(id, @parts[id].state)
}

fn Rig.is_too_deep(self, id: Int) -> Bool {
  @parts[id].status == :asleep
    and not @meets_limits(id, @board.devices[id].states[@parts[id].state].wake_time)
}

fn Rig.has_reason_to_wake(self, top: Int) -> Bool {
  if @is_too_deep(top) or @deadline(top) == @now + @wake_time(top) { return true }
  @subtree(top).any(id => not @parts[id].queue.is_empty() or @parts[id].could_move)
}
