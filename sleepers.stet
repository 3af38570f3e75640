// What a sleeper does when its own timer fires: it wakes for a reservation, or wakes to move to a
// deeper state, or plans that move again. These are only decisions, and nothing happens to the
// device until its buses are on.

part of scheduler

// Whether it's asleep, and no request or limit calls for it to wake.
fn Scheduler.is_undisturbed(self, id: Id) -> Bool {
  proved require id < @tree.size()

  not @has_requests[id] and @tree.phase(id) == :asleep and not @tree.must_wake(id)
}

// Returns whether it has only planned again.
fn Scheduler.decide(edit self, id: Id, may_plan_again: Bool) -> Bool {
  proved require @has_to_decide(id)
  claim is_only_a_decision(old self, self) and @unrest(0) <= (old self).unrest(0)
  claim if result {
    may_plan_again and @unheld_count() <= (old self).unheld_count()
  } else {
    @unheld_count() < (old self).unheld_count()
  }

  is_move_due = @now.micros() < @tree.alarm(id)
  if is_move_due and may_plan_again {
    has_planned_again = @plan_again(id)
    if has_planned_again { return true }
  }

  @decide_to_wake(id)
  false
}

// If it's for a reservation, the wake is the very next event, so no release can come between.
fn Scheduler.decide_to_wake(edit self, id: Id) {
  proved require @has_to_decide(id)
  claim has_only_decided(old self, self)
  claim @unheld_count() < (old self).unheld_count()
  claim @unrest(0) < (old self).unrest(0) by { progress_lowers_unrest(old self, self, id, 0) }
  claim every other in 0..@tree.size() { keeps_promise(old self, self, other) } by {
    pause_keeps_times(old self, self)
  }

  claim stays_on_time(old self, self)

  if @tree.alarm(id) <= @now.micros() {
    @governors[id].end_gap((@now + @tree.wake_time(id) * 1us).micros())
  } else {
    @governors[id].begin_deepening()
  }

  spec before = @tree
  highest = @tree.hold(id, true)
  proof sum_differs_at(
    range_list(0, @tree.size()),
    id,
    it => Int(not before.is_held(it)),
    it => Int(not @tree.is_held(it)),
  )
  @reschedule_up(id, highest)
}

// A sleeper's move is due. It plans again if what it takes to wake its buses has changed, or if the
// move has to be put off. Returns whether it did.
fn Scheduler.plan_again(edit self, id: Id) -> Bool {
  proved require id < @tree.size() and @is_up_to_date() and @tree.phase(id) == :asleep
  claim has_only_decided(old self, self)
  claim result or identical(@timers, old @timers)
  claim @unrest(0) <= (old self).unrest(0) by { lower_ranks_lower_unrest(old self, self, 0) }
  claim every other in 0..@tree.size() { keeps_promise(old self, self, other) } by {
    pause_keeps_times(old self, self)
  }

  claim stays_on_time(old self, self)

  @prepare_to_plan(id)
  is_outdated = @sharing.overhead(id) != @governors[id].overhead
  if not is_outdated {
    forgone = @forgone_by_move(id)
    later =
      @governors[id].better_time_to_move(@states[id], @now.micros(), forgone) else return false
    @governors[id].put_off_move(later)
  }

  @reschedule(id)
  true
}

// The microwatts that a sleeper's buses would no longer save, for want of the room that its planned
// state takes. That needs a walk up the tree, so it's only asked when a move is due.
fn Scheduler.forgone_by_move(self, id: Id) -> Power {
  proved require id < @tree.size()

  governor = @governors[id]
  budget = max(@tree.budget(id), 0)
  room_after = budget - (governor.when_on.get(governor.planned) else return 0).wake_time
  if room_after >= governor.overhead.delay { return 0 }
  room_before = budget - @tree.wake_time(id)
  max(@sharing.saving_above(id, room_before) - @sharing.saving_above(id, room_after), 0)
}

// The claims are written in terms of these definitions, which are never compiled.

// It's an undisturbed sleeper, and its timer is due.
spec fn Scheduler.has_to_decide(self, id: Id) -> Bool {
  @is_up_to_date()
    and id < @tree.size()
    and @is_undisturbed(id)
    and @timers.get(id) / 2 == @now.micros()
}

// No device has done anything, and no request or reservation has been put off.
spec fn is_only_a_decision(before: Scheduler, after: Scheduler) -> Bool {
  has_only_decided(before, after)
    and stays_on_time(before, after)
    and every id in 0..after.tree.size() { keeps_promise(before, after, id) }
}
