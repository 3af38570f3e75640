// Follows each device's reach: the states that it could enter, and what its buses could save in the
// deepest that they could. Every estimate goes by that, so a state that's ruled out costs nothing.

part of scheduler

fn Scheduler.catch_up(edit self, id: Int) {
  proved require 0 <= id < @tree.size()

  @refit(@sharing.touch(id))
}

// Each device has to come after its buses.
fn Scheduler.refit(edit self, ids: [Size]) {
  proved require every id in ids { id < @tree.size() }

  for id in ids {
    reachable = @sharing.reachable(id)
    buses = @sharing.overhead(id).buses
    @lulls.refit(id, @governors[id].when_on, reachable, buses)
    @brief_times.set(id, ~policy.brief_time(reachable, buses))
  }

  // From the bottom up, one walk does for a whole chain.
  for id in reverse ids { @lulls.pass_up(id) }
}

// How long a reservation that's made now would be brief for.
fn Scheduler.brief_time(self) -> Int { ~@brief_times.smallest() }

// Whether what it takes to wake the device's buses has changed since it planned.
fn Scheduler.is_plan_outdated(edit self, id: Int) -> Bool {
  proved require 0 <= id < @tree.size()

  @catch_up(id)
  @sharing.overhead(id) != @governors[id].overhead
}

fn Scheduler.plan_again(edit self, id: Int) {
  proved require 0 <= id < @tree.size() and @is_up_to_date()
  claim has_only_decided(old self, self)
  claim @unrest(0) <= (old self).unrest(0)
  claim every other in 0..@tree.size() { keeps_promise(old self, self, other) } by {
    pause_keeps_times(old self, self)
  }

  claim stays_on_time(old self, self)

  @reschedule(id)
}
