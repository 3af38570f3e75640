// Moves the clock from one event to the next, and sees to all that's due on the way.

part of scheduler

// What comes next. Of those that are due at the same time, they come in this order.
type Turn = lull | reservation | review | timer(Id) | nothing

// Moves the clock to the next event, and returns the device whose turn it is. If there's none up to
// and including `until`, it moves the clock there and returns none.
pub fn Scheduler.advance(edit self, until: Span) -> Id? {
  proved require until >= @now and @is_up_to_date() and @is_on_time()
  claim @is_up_to_date() and has_same_limits(self, old self) and old @now <= @now <= until
  claim every id in 0..@tree.size() { is_left_alone(old self, self, id) }
  claim is_no_further_from_rest(old self, self)
  claim if result is some(id) { id < @has_requests.size }
  claim if result is some(id) { @is_due(id) } else { @now == until }
  claim every id in 0..@tree.size() { keeps_promise(old self, self, id) }
  claim every id in 0..@tree.size() {
    if result is none and @has_requests[id] { @free_at(id) > until.micros() }
  }

  claim @is_on_time() and reservations.has_only_expired(old @reservations, @reservations, @now)
  claim if result is none { @is_ready() }

  var left = Countdown.new(@states.size)
  while left.has_turns_left() {
    decreases (left.steps, left.decisions, left.replans)
    invariant @is_covered_by(left)
    invariant has_only_waited(old self, self) and @now <= until

    match @go_to_next_turn(until) {
      :lull => {
        @expect_more()
        left.count_decision()
      }
      :reservation => {
        @step_reservations()
        left.count_step()
      }
      :review => {
        @review()
        left.count_review()
      }
      :timer(id) if @is_undisturbed(id) => {
        has_planned_again = @decide(id, may_plan_again: left.allows_replan())
        if has_planned_again { left.count_replan() } else { left.count_decision() }
      }
      :timer(id) => return id
      :nothing => return none
    }
  }

  never
}

// Moves the clock to whatever is due next, or to `until` if that's sooner.
fn Scheduler.go_to_next_turn(edit self, until: Span) -> Turn {
  proved require until >= @now and @is_up_to_date() and @is_on_time()
  claim has_only_waited(old self, self) and @now <= until
  claim match result {
    :lull => @lulls.next_due() < infinity
    :reservation => @reservations.next_due() <= @now.micros()
    :review => @needs_review
    :timer(id) => id < @tree.size() and @timers.get(id) / 2 == @now.micros()
    :nothing => @now == until and @is_quiet()
  }

  // All the lulls and reservations that are due together share one review.
  next_timer = @timers.smallest() / 2
  cutoff = if @needs_review { @now.micros() } else { min(next_timer, until.micros()) }
  due = min(@lulls.next_due(), @reservations.next_due())
  if due <= cutoff {
    if due > @now.micros() { @move_clock(due * 1us) }
    return if due == @lulls.next_due() { :lull } else { :reservation }
  }

  if @needs_review { return :review }
  if next_timer > until.micros() {
    @move_clock(until)
    proof nothing_due_means_quiet(self)
    return :nothing
  }

  @find_next_timer()
  @move_clock(next_timer * 1us)
  :timer(@latest)
}

// Makes `latest` a device whose timer is the earliest.
fn Scheduler.find_next_timer(edit self) {
  proved require @timers.smallest() < infinity
  claim @latest < @tree.size() and @timers.get(@latest) == @timers.smallest()
  claim @unrest(0) <= (old self).unrest(0) by {
    lower_ranks_lower_unrest(old self, self, 0)  // No rank depends on `latest`.
  }

  proof min_tree.empty_row_has_no_smallest(@timers)

  // A bus comes before its devices, so an alarm that waits its turn goes off with its bus on.
  if @timers.get(@latest) != @timers.smallest() or @tree.alarm(@latest) != infinity {
    @latest = @timers.first_smallest()
  }
}

fn Scheduler.move_clock(edit self, time: Span) {
  proved require @now <= time and 2 * time.micros() <= @timers.smallest() and @is_up_to_date()
  claim @now == time and @is_up_to_date()
  claim @unrest(0) <= (old self).unrest(0) by { lower_ranks_lower_unrest(old self, self, 0) }
  claim stays_on_time(old self, self) by { pause_stays_on_time(old self, self) }
  claim every id in 0..@tree.size() { keeps_promise(old self, self, id) } by {
    pause_keeps_time(old self, self, id)
  }

  prove every id in 0..@tree.size() { @timers.smallest() <= @timers.get(id) } by {
    min_tree.smallest_is_least(@timers, id)
  }

  @now = time
}

// The claims are written in terms of these definitions, which are never compiled.

// The clock and the plans may have moved on, but no device has done anything, and no request or
// reservation has been put off.
spec fn has_only_waited(before: Scheduler, after: Scheduler) -> Bool {
  after.is_up_to_date()
    and after.is_on_time()
    and before.now <= after.now
    and has_same_limits(before, after)
    and is_no_further_from_rest(before, after)
    and reservations.has_only_expired(before.reservations, after.reservations, after.now)
    and (every id in 0..after.tree.size() { is_left_alone(before, after, id) })
    and every id in 0..after.tree.size() { keeps_promise(before, after, id) }
}

// The countdown won't run out first.
spec fn Scheduler.is_covered_by(self, left: Countdown) -> Bool {
  left.device_count == @tree.size()
    and @reservations.steps_left() < left.steps
    and @reviews_left() + @unheld_count() < left.decisions
    and left.replans >= 0
}

// Every request that's held is due later, and every device that's reserved by now is on.
spec fn Scheduler.is_quiet(self) -> Bool {
  @is_ready() and every id in 0..@tree.size() {
    if @has_requests[id] { @free_at(id) > @now.micros() }
  }
}

proof fn nothing_due_means_quiet(it: Scheduler) {
  require it.is_up_to_date(), it.is_on_time(), it.timers.smallest() / 2 > it.now.micros()
  claim it.is_quiet()

  prove every id in 0..it.tree.size() {
    if it.has_requests[id] { it.free_at(id) > it.now.micros() }
  } by {
    comes_later(it, id)
  }

  quiet_means_ready(it)
}
