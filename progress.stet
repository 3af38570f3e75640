// Why a board that's left alone runs out of events, even if they all take no time. None of this is
// compiled.
//
// Each device has a rank, which falls with each of its own events, apart from starting a request.
// An event can raise the ranks of the buses above it, but those come earlier on the board. So read
// the ranks as the digits of a number, with the last device's as the highest, and that number
// falls.
//
// A review of the limits can raise any rank, and so can a reservation that begins or ends, but
// there are only so many of those before the next call. The clock can bring a deadline so near that
// a device has to change its plan, so the time that it has left outweighs the rest of its rank.

part of scheduler

// Each state is worth this much, which is enough for the phases between it and the next.
const ranks_per_state = 6

// Each microsecond that's left is worth this much, which is enough for all the states of any
// device.
const ranks_per_microsecond = 1 << 60

spec fn Scheduler.rank(self, id: Id) -> Int {
  require id < @tree.size()
  claim 0 <= result < 1 << 123

  (@time_left(id) else 0) * ranks_per_microsecond + @phase_rank(id)
}

spec fn Scheduler.phase_rank(self, id: Id) -> Int {
  require id < @tree.size()
  claim 0 <= result < ranks_per_microsecond

  count = @tree.board.devices[id].states.size
  when_on = ranks_per_state
    * if @is_bound_deeper(id) { count - @governors[id].planned } else { count + 1 }
  when_asleep = ranks_per_state * (count - @states[id]) - 2
  is_too_deep = @tree.wake_time(id) > @tree.budget(id)
  is_alarm_due = @now.micros() + @tree.wake_time(id) >= @tree.deadline(id)
  match @tree.phase(id) {
    :on => when_on
    :busy | :waking => when_on + 1
    :asleep if is_too_deep => when_on + 2
    :asleep => if is_alarm_due { when_on + 3 } else { when_asleep }
    :entering => if is_too_deep or is_alarm_due { when_on + 4 } else { when_asleep + 1 }
  }
}

// The device will enter its planned state as soon as it's on, and won't choose afresh.
spec fn Scheduler.is_bound_deeper(self, id: Id) -> Bool {
  id < @tree.size()
    and @governors[id].is_deepening
    and @governors[id].has_time_to_deepen(@time_left(id))
    and not @has_requests[id]
    and @tree.phase(id) != :busy
    and @tree.board.devices[id].delay(@governors[id].planned)
      <= min(@tree.limit(id), @tree.room(id))
}

// The number whose digits are the ranks of the devices from `first` on.
pub spec fn Scheduler.unrest(self, first: Int) -> Int {
  decreases max(@tree.size() - first, 0)
  claim result >= 0

  if not 0 <= first < @tree.size() { return 0 }
  @rank(first) + (1 << 123) * @unrest(first + 1)
}

pub spec fn Scheduler.reviews_left(self) -> Int {
  claim 0 <= result <= @tree.size() * (1 << 57) + 1

  2 * @lulls.unexpected_count() + Int(@needs_review)
}

pub spec fn is_no_further_from_rest(before: Scheduler, after: Scheduler) -> Bool {
  steps_taken = before.reservations.steps_left() - after.reservations.steps_left()
  if steps_taken != 0 { return steps_taken > 0 }
  after.reviews_left() < before.reviews_left()
    or (after.reviews_left() == before.reviews_left() and after.unrest(0) <= before.unrest(0))
}

spec fn has_same_ranks(before: Scheduler, after: Scheduler, first: Int) -> Bool {
  identical(before.tree.board, after.tree.board)
    and every id in max(first, 0)..after.tree.size() { before.rank(id) == after.rank(id) }
}

pub spec fn has_progressed(before: Scheduler, after: Scheduler, id: Id) -> Bool {
  id < before.tree.size()
    and before.reviews_left() == after.reviews_left()
    and has_same_ranks(before, after, id + 1)
    and after.rank(id) < before.rank(id)
}

proof fn lower_ranks_lower_unrest(before: Scheduler, after: Scheduler, first: Int) {
  require first >= 0, identical(before.tree.board, after.tree.board)
  require every id in first..after.tree.size() { after.rank(id) <= before.rank(id) }
  claim after.unrest(first) <= before.unrest(first)
  decreases max(before.tree.size() - first, 0)

  if first < before.tree.size() { lower_ranks_lower_unrest(before, after, first + 1) }
}

pub proof fn progress_lowers_unrest(before: Scheduler, after: Scheduler, id: Id, first: Int) {
  require has_progressed(before, after, id), 0 <= first <= id
  claim after.unrest(first) < before.unrest(first)
  decreases id - first

  if first < id { progress_lowers_unrest(before, after, id, first + 1) }
}
