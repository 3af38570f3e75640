// When each device will be on, and why that's never later than its limit allows. None of this is
// compiled. Times are in microseconds.

part of scheduler

// When the device would be on, if it were needed from now. Its buses wake first, from the top down,
// and a shutdown that's under way has to end.
pub spec fn Scheduler.on_at(self, id: Id) -> Int {
  decreases id
  claim result >= @now.micros()

  if id >= @tree.size() { return @now.micros() }
  match @tree.phase(id) {
    :on | :busy => @now.micros()
    :waking => @timers.get(id) / 2
    :entering => @timers.get(id) / 2 + @tree.wake_time(id)
    :asleep if @tree.board.bus(id) is some(bus) => @on_at(bus) + @tree.wake_time(id)
    :asleep => @now.micros() + @tree.wake_time(id)
  }
}

pub spec fn Scheduler.wait_for_power(self, id: Id) -> Int { @on_at(id) - @now.micros() }

// When the device could start its next request.
pub spec fn Scheduler.free_at(self, id: Id) -> Int {
  if @tree.phase(id) == :busy { @timers.get(id) / 2 } else { @on_at(id) }
}

// The device's wait is within its limit or has counted down with the clock, and if it has work then
// that hasn't been put off.
pub spec fn keeps_promise(before: Scheduler, after: Scheduler, id: Id) -> Bool {
  has_work = before.has_requests[id] or before.tree.phase(id) == :busy
  after.on_at(id) <= max(before.on_at(id), after.now.micros() + before.tree.limit(id))
    and (not has_work or after.free_at(id) == before.free_at(id))
}

// The device is on its way to sleep or back, or is waiting for its bus so that it can wake.
spec fn Scheduler.is_coming(self, id: Id) -> Bool {
  @tree.phase(id) is :entering | :waking or @tree.must_wake(id)
}

// A device that's waiting for its bus has made that bus come on too.
proof fn its_bus_is_coming(it: Scheduler, id: Id) {
  require id < it.tree.size()
  claim if it.tree.must_wake(id) and not it.tree.is_bus_powered(id) {
    it.tree.board.bus(id) is some(bus) and it.is_coming(bus)
  }

  tree.room_is_least(it.tree)
}

// Only the clock has moved, and it hasn't passed a timer.
proof fn pause_keeps_time(before: Scheduler, after: Scheduler, id: Id) {
  require identical(before.tree.board, after.tree.board), id < before.tree.size()
  require before.is_up_to_date(), before.now <= after.now
  require every other in 0..before.tree.size() {
    is_left_alone(before, after, other) and before.timers.get(other) >= 2 * after.now.micros()
  }

  claim after.on_at(id) == before.on_at(id)
    or after.wait_for_power(id) <= max(before.tree.budget(id), 0)
  claim if before.is_coming(id) or before.now == after.now { after.on_at(id) == before.on_at(id) }
  decreases id

  tree.room_is_least(before.tree)
  if before.tree.board.bus(id) is some(bus) { pause_keeps_time(before, after, bus) }
}

pub proof fn pause_keeps_times(before: Scheduler, after: Scheduler) {
  require identical(before.tree.board, after.tree.board)
  require before.is_up_to_date(), before.now == after.now
  require every id in 0..before.tree.size() { is_left_alone(before, after, id) }
  claim every id in 0..before.tree.size() {
    after.on_at(id) == before.on_at(id) and after.free_at(id) == before.free_at(id)
  }
}

// Only a shutdown can put off the time when a device would be on, and then only within its budget.
proof fn step_keeps_time(before: Scheduler, after: Scheduler, moved: Id, id: Id) {
  require before.is_due(moved), has_stepped(before, after, moved), id < before.tree.size()
  claim after.on_at(id) == before.on_at(id) or after.wait_for_power(id) <= after.tree.budget(id)
  decreases id

  tree.room_is_least(after.tree)
  if before.tree.board.bus(id) is some(bus) { step_keeps_time(before, after, moved, bus) }
}

pub proof fn step_keeps_promises(before: Scheduler, after: Scheduler, moved: Id) {
  require before.is_due(moved), has_stepped(before, after, moved)
  claim every id in 0..before.tree.size() {
    (id == moved and after.tree.phase(id) == :busy) or keeps_promise(before, after, id)
  } by {
    step_keeps_time(before, after, moved, id)
  }
}

// If nothing is due now, then a device that's coming on is waiting for something that's due later.
proof fn comes_later(it: Scheduler, id: Id) {
  require it.is_up_to_date(), it.timers.smallest() / 2 > it.now.micros(), id < it.tree.size()
  claim if it.is_coming(id) { it.on_at(id) > it.now.micros() }
  claim if it.has_requests[id] { it.free_at(id) > it.now.micros() }
  decreases id

  min_tree.smallest_is_least(it.timers, id)
  its_bus_is_coming(it, id)
  if it.tree.board.bus(id) is some(bus) { comes_later(it, bus) }
}
