// Why a reserved device is on by its ready time, and stays on. None of this is compiled. Times are
// in microseconds.

part of scheduler

// Each device could still be on by its first ready time, and is on if that has passed.
pub spec fn Scheduler.is_on_time(self) -> Bool {
  every id in 0..@tree.size() { @keeps_ready_time(id) }
}

spec fn Scheduler.keeps_ready_time(self, id: Id) -> Bool {
  ready = @reservations.first_ready(id)
  if ready < @now.micros() { @is_on(id) } else { ready == infinity or @on_at(id) <= ready }
}

// Each device is on if its first ready time has come.
pub spec fn Scheduler.is_ready(self) -> Bool {
  every id in 0..@tree.size() {
    if @reservations.first_ready(id) <= @now.micros() { @is_on(id) }
  }
}

spec fn Scheduler.is_on(self, id: Id) -> Bool { @tree.phase(id) is :on | :busy }

pub spec fn stays_on_time(before: Scheduler, after: Scheduler) -> Bool {
  after.is_on_time() or not before.is_on_time()
}

// Only the clock has moved, and it hasn't passed a timer.
spec fn has_paused(before: Scheduler, after: Scheduler) -> Bool {
  before.is_up_to_date()
    and before.now <= after.now
    and identical(before.tree, after.tree)
    and identical(before.timers, after.timers)
    and identical(before.states, after.states)
    and identical(before.reservations, after.reservations)
}

// The clock puts off the time when a sleeper would be on, but it stops at the sleeper's alarm.
proof fn pause_keeps_deadline(before: Scheduler, after: Scheduler, id: Id) {
  require has_paused(before, after), id < before.tree.size()
  claim after.on_at(id) == before.on_at(id)
    or after.tree.deadline(id) == infinity
    or after.on_at(id) <= max(after.tree.deadline(id), after.now.micros())
  decreases id

  pause_keeps_time(before, after, id)
  tree.deadline_is_least(before.tree, id)
  if before.tree.board.bus(id) is some(bus) { pause_keeps_deadline(before, after, bus) }
}

proof fn pause_stays_on_time(before: Scheduler, after: Scheduler) {
  require has_paused(before, after)
  claim stays_on_time(before, after)

  prove every id in 0..before.tree.size() {
    if before.keeps_ready_time(id) { after.keeps_ready_time(id) }
  } by {
    pause_keeps_time(before, after, id)
    pause_keeps_deadline(before, after, id)
  }
}

// A shutdown puts that time off too, but it always leaves time to wake before the deadline.
proof fn step_keeps_deadline(before: Scheduler, after: Scheduler, moved: Id, id: Id) {
  require before.is_due(moved), has_stepped(before, after, moved), id < before.tree.size()
  claim after.on_at(id) == before.on_at(id)
    or after.tree.deadline(id) == infinity
    or after.on_at(id) < after.tree.deadline(id)
  decreases id

  step_keeps_time(before, after, moved, id)
  tree.deadline_is_least(after.tree, id)
  if before.tree.board.bus(id) is some(bus) { step_keeps_deadline(before, after, moved, bus) }
}

pub proof fn step_stays_on_time(before: Scheduler, after: Scheduler, moved: Id) {
  require before.is_due(moved), has_stepped(before, after, moved)
  claim stays_on_time(before, after)

  prove every id in 0..before.tree.size() {
    if before.keeps_ready_time(id) { after.keeps_ready_time(id) }
  } by {
    step_keeps_deadline(before, after, moved, id)
  }
}

// If nothing is due now, then nothing is still to come on now.
proof fn quiet_means_ready(it: Scheduler) {
  require it.is_up_to_date(), it.is_on_time(), it.timers.smallest() / 2 > it.now.micros()
  claim it.is_ready()

  prove every id in 0..it.tree.size() {
    if it.reservations.first_ready(id) <= it.now.micros() { it.is_on(id) }
  } by {
    min_tree.smallest_is_least(it.timers, id)
    comes_later(it, id)
  }
}

pub proof fn reserved_means_powered(it: Scheduler, reservation: Reservation) {
  require it.is_on_time()
  claim if it.reservations.is_outstanding(reservation)
      and (reservation.ready_at < it.now or (reservation.ready_at == it.now and it.is_ready())) {
    it.tree.is_on_with_buses(Int(reservation.device))
  }

  id = Int(reservation.device)
  reservations.first_ready_is_least(it.reservations)
  if id < it.tree.size() and it.is_on(id) { tree.on_means_buses_are_on(it.tree, id) }
}
