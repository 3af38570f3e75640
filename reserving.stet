// Keeps reservations. Each gives its device a deadline, which rules out the states that there's no
// time for and sets the alarms of the sleepers. It stays in force until the reservation is over.

part of scheduler

// When a request that arrived now would have power, in microseconds. That can be beyond the end of
// time.
pub fn Scheduler.soonest_on(self, id: Int) -> i128 {
  proved require 0 <= id < @tree.size()

  var waking: i128 = 0, above = id
  for _ in 0..=id {
    match @tree.phase(above) {
      :on | :busy => break
      :waking => return waking + @timers.get(above) / 2
      :entering => return waking + @timers.get(above) / 2 + @tree.wake_time(above)
      :asleep => waking += @tree.wake_time(above)
    }

    above = @tree.bus(above) else break
  }

  waking + @now.micros()
}

pub fn Scheduler.reserve(edit self, id: Int, ready_at: Span, end: Span?) -> Reservation {
  proved require 0 <= id < @tree.size()

  reservation = @reservations.add(id, ready_at, end)
  @follow_reservations(id, @reservations.status(id))
  reservation
}

pub fn Scheduler.release(edit self, reservation: Reservation) {
  proved require Int(reservation.device) < @tree.size()

  if not @reservations.has(reservation) { return }
  id = Int(reservation.device)
  before = @reservations.status(id)
  @reservations.remove(reservation, @now)
  @follow_reservations(id, before)
}

// A reservation begins or ends.
fn Scheduler.step_reservations(edit self) {
  proved require @reservations.next_due() <= @now.micros()

  id = @reservations.due_device()
  before = @reservations.status(id)
  @reservations.step(id, @now)
  @follow_reservations(id, before)
}

// Call this whenever the device's reservations have changed.
fn Scheduler.follow_reservations(edit self, id: Int, before: Status) {
  proved require 0 <= id < @tree.size()

  highest = @tree.reserve_from(id, @reservations.first_ready(id))
  @reschedule_up(id, highest)

  // To its buses, a stretch of reserved time is one long request.
  status = @reservations.status(id)
  if (status == :free) != (before == :free) {
    @end_lulls(id, 0s)
    @lulls.set_reserved(id, status != :free)
  }

  // If the limits were shared afresh for a brief one, its neighbors would move back and forth.
  if (status == :lasting) != (before == :lasting) { @sharing.set_kept_on(id, status == :lasting) }
  @needs_review = @sharing.has_changes()
}

// A sleeper's alarm has gone off. Its wake is the very next event, so no release can come between.
fn Scheduler.wake_ahead(edit self, id: Int) {
  proved require 0 <= id < @tree.size()

  @governors[id].end_gap((@now + @tree.wake_time(id) * 1us).micros())
  highest = @tree.hold(id, true)
  @reschedule_up(id, highest)
}

// How long the device has until it must be on, if it has a deadline.
fn Scheduler.time_left(self, id: Int) -> Int? {
  proved require 0 <= id < @tree.size()

  deadline = @tree.deadline(id)
  if deadline == no_deadline { none } else { max(deadline, @now.micros()) - @now.micros() }
}
