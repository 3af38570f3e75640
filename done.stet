// Keeps track of the devices that the caller is done with. That only changes which state a governor
// plans, and when, so every rule that a plan has to meet still holds.

part of scheduler

pub fn Scheduler.done_with(edit self, id: Id) {
  proved require id < @tree.size() and @is_up_to_date()
  claim has_only_decided(old self, self)
  claim stays_on_time(old self, self) by { pause_keeps_times(old self, self) }

  if @governors[id].is_done { return }
  @has_had_done = true
  @set_done(id, true)
}

// After a request, the device and its buses choose for themselves again.
fn Scheduler.end_done(edit self, id: Id) {
  proved require id < @tree.size() and @is_up_to_date()
  claim @is_up_to_date() and has_same_ends(old self, self)

  for above in @done_at_or_above(id) { @set_done(above, false) }
}

fn Scheduler.set_done(edit self, id: Id, is_done: Bool) {
  proved require id < @tree.size() and @is_up_to_date()
  claim @is_up_to_date() and has_same_ends(old self, self)

  @governors[id].set_done(is_done)
  @reschedule(id)
}

// A sleeper's wait for power, if that decides whether it can go deeper before a reservation. It
// takes a walk up the tree, so the devices that choose for themselves make do with a bound.
fn Scheduler.exact_wait(self, id: Id, state: Size, leeway: Leeway) -> Time? {
  proved require id < @tree.size() and state < @tree.board.devices[id].states.size

  if leeway.time_left is none or not @governors[id].is_too_light(state, leeway) { return none }
  on_at = try Time.of(@soonest_on(id))
  Time.of(on_at - @now.micros())
}

fn Scheduler.done_at_or_above(self, lowest: Id) -> List<Id> {
  proved require lowest < @tree.size()
  claim every id in result { id < @tree.size() }

  if not @has_had_done { return [] }
  var found = List<Id>(), id = lowest
  for _ in 0..=lowest {
    if @governors[id].is_done { found.push(id) }
    id = @tree.bus(id) else break
  }

  found
}
