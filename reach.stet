// Follows each device's reach: the states that it could enter, and what its buses could save in the
// deepest that they could. Every estimate goes by that, so a state that's ruled out costs nothing.

part of scheduler

fn Scheduler.catch_up(edit self, id: Id) {
  proved require id < @tree.size()

  @refit(@sharing.touch(id))
}

// Each device has to come after its buses.
fn Scheduler.refit(edit self, ids: [Id]) {
  proved require every id in ids { id < @tree.size() }

  for id in ids {
    reachable = @sharing.reachable(id)
    buses = @sharing.overhead(id).buses
    @lulls.refit(id, @governors[id].when_on, reachable, buses)
    @brief_times.set(id, thresholds.brief_time(reachable, buses))
  }

  // From the bottom up, one walk does for a whole chain.
  for id in reverse ids { @lulls.pass_up(id) }
}

// How long a reservation that's made now would be brief for.
fn Scheduler.brief_time(self) -> Int { @brief_times.largest() }

// A sleeper's move is due. It plans again if what it takes to wake its buses has changed, or if the
// move has to be put off. Returns whether it did.
fn Scheduler.plan_again(edit self, id: Id) -> Bool {
  proved require id < @tree.size() and @is_up_to_date() and @tree.phase(id) == :asleep
  claim has_only_decided(old self, self)
  claim result or identical(@timers, old @timers)
  claim @unrest(0) <= (old self).unrest(0) by { lower_ranks_lower_unrest(old self, self, 0) }
  claim every other in 0..@tree.size() { keeps_promise(old self, self, other) } by {
    pause_keeps_times(old self, self)
  }

  claim stays_on_time(old self, self)

  @catch_up(id)
  is_outdated = @sharing.overhead(id) != @governors[id].overhead
    or @governors[id].put_off_move(@states[id], @now.micros(), @forgone_by_move(id))
  if is_outdated { @reschedule(id) }
  is_outdated
}

// The microwatts that a sleeper's buses would no longer save, for want of the room that its planned
// state takes. That needs a walk up the tree, so it's only asked when a move is due.
fn Scheduler.forgone_by_move(self, id: Id) -> Power {
  proved require id < @tree.size()

  governor = @governors[id]
  budget = max(@tree.budget(id), 0)
  room_after = budget - (governor.when_on.get(governor.planned) else return 0).wake_time
  if room_after >= governor.overhead.delay { return 0 }
  room_before = budget - @tree.wake_time(id)
  max(@sharing.saving_above(id, room_before) - @sharing.saving_above(id, room_after), 0)
}
