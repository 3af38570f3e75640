// Keeps reservations. Each gives its device a deadline, which rules out the states that there's no
// time for and sets the alarms of the sleepers. It stays in force until the reservation is over.

part of scheduler

// When a request that arrived now would have power, in microseconds. That can be beyond the end of
// time.
pub fn Scheduler.soonest_on(self, id: Id) -> i128 {
  proved require id < @tree.size()
  claim result == @on_at(id)

  var waking: i128 = 0, above = id
  for climbed in 0..id + 1 {
    invariant above <= id - climbed and 0 <= waking <= climbed * end_of_time
    invariant @on_at(id) == @on_at(above) + waking

    match @tree.phase(above) {
      :on | :busy => break
      :waking => return waking + @timers.get(above) / 2
      :entering => return waking + @timers.get(above) / 2 + @tree.wake_time(above)
      :asleep => waking += @tree.wake_time(above)
    }

    above = @tree.bus(above) else break
  }

  waking + @now.micros()
}

pub fn Scheduler.reserve(edit self, id: Id, ready_at: Span, end: Span?) -> Reservation {
  proved require id < @tree.size() and @is_up_to_date() and @on_at(id) <= ready_at.micros()
  claim has_only_decided(old self, self)
  claim stays_on_time(old self, self) by { pause_keeps_times(old self, self) }
  claim Int(result.device) == id and result.ready_at == ready_at and result.end == end
  claim every it: Reservation {
    @reservations.is_outstanding(it) == (it == result or (old @reservations).is_outstanding(it))
  }

  reservation = @reservations.add(id, ready_at, end, @brief_time())
  @follow_reservations(id, @reservations.status(id))
  reservation
}

pub fn Scheduler.release(edit self, reservation: Reservation) {
  proved require Int(reservation.device) < @tree.size() and @is_up_to_date()
  claim has_only_decided(old self, self)
  claim stays_on_time(old self, self) by { pause_keeps_times(old self, self) }
  claim every it: Reservation {
    @reservations.is_outstanding(it)
      == (it != reservation and (old @reservations).is_outstanding(it))
  }

  if not @reservations.has(reservation) { return }
  id = Int(reservation.device)

  // Whatever the caller is done with may now have time for a deeper state than it's waking for.
  for above in @done_at_or_above(id) { @governors[above].drop_plan() }

  before = @reservations.status(id)
  @reservations.remove(reservation, @now)
  @follow_reservations(id, before)
}

// A reservation begins or ends.
fn Scheduler.step_reservations(edit self) {
  proved require @reservations.next_due() <= @now.micros() and @is_up_to_date()
  claim has_only_decided(old self, self)
    and @reservations.steps_left() < (old @reservations).steps_left()
  claim @unheld_count() <= (old self).unheld_count()
  claim every id in 0..@tree.size() { keeps_promise(old self, self, id) } by {
    pause_keeps_times(old self, self)
  }

  claim stays_on_time(old self, self)
  claim reservations.has_only_expired(old @reservations, @reservations, @now)

  id = @reservations.due_device()
  before = @reservations.status(id)
  @reservations.step(id, @now)
  @follow_reservations(id, before)
}

// Call this whenever the device's reservations have changed.
fn Scheduler.follow_reservations(edit self, id: Id, before: Status) {
  proved require id < @tree.size()
  proved require every other in 0..@tree.size() { @is_scheduled(other) }
  proved require every other in 0..@tree.size() { other == id or @knows_reservations(other) }
  claim has_only_decided(old self, self)

  highest = @tree.reserve_from(id, @reservations.first_ready(id))
  @reschedule_up(id, highest)

  // To its buses, a stretch of reserved time is one long request.
  status = @reservations.status(id)
  if (status == :free) != (before == :free) {
    @end_lulls(id, 0s)
    @lulls.set_reserved(id, status != :free)
  }

  // If the limits were shared afresh for a brief one, its neighbors would move back and forth.
  if (status == :lasting) != (before == :lasting) { @sharing.set_kept_on(id, status == :lasting) }
  @needs_review = @sharing.has_changes()
}

// How long the device has until it must be on, if it has a deadline.
fn Scheduler.time_left(self, id: Id) -> Int? {
  proved require id < @tree.size()

  deadline = @tree.deadline(id)
  if deadline == infinity { none } else { max(deadline, @now.micros()) - @now.micros() }
}
