// Passes what the lulls teach on to the sharing of limits, and has the devices plan again when that
// changes their terms or their reach.

part of scheduler

// A request starts at the device now, or a stretch of reserved time begins or ends.
fn Scheduler.end_lulls(edit self, id: Id, service_time: Span) {
  proved require id < @tree.size()

  now = @now.micros()
  lowered = @lulls.note_request(id, now, now + service_time.micros(), @governors[id].horizon())
  for bus in lowered {
    @sharing.set_expected(bus, @lulls.expected[bus])
    @needs_review = true
  }
}

// A lull has gone on for long enough to suit one more of a bus's states.
fn Scheduler.expect_more(edit self) {
  proved require @is_up_to_date() and @lulls.next_due() < infinity
  claim has_only_decided(old self, self) and @reviews_left() < (old self).reviews_left()
  claim every id in 0..@tree.size() { keeps_promise(old self, self, id) }
  claim stays_on_time(old self, self)

  bus = @lulls.expect_more()
  @sharing.set_expected(bus, @lulls.expected[bus])
  @needs_review = true
}

// Shares out the limits afresh. Like a decision to go deeper, this only sets timers.
fn Scheduler.review(edit self) {
  proved require @is_up_to_date() and @needs_review
  claim has_only_decided(old self, self) and @reviews_left() < (old self).reviews_left()
  claim every id in 0..@tree.size() { keeps_promise(old self, self, id) } by {
    pause_keeps_times(old self, self)
  }

  claim stays_on_time(old self, self)
  claim @unheld_count() <= (old self).unheld_count()

  @needs_review = false
  review = @sharing.review()
  @follow_reach(review.with_new_reach)
  for id in review.affected {
    // This project's proof finds this by itself, but an importer's may not.
    invariant has_only_decided(old self, self)

    @reconsider(id)
  }
}

// Plans again under new terms, and wakes the device if its state is in the way of its buses.
fn Scheduler.reconsider(edit self, id: Id) {
  proved require id < @tree.size() and @is_up_to_date()
  claim has_only_decided(old self, self)

  @governors[id].drop_plan()
  var highest = id
  if @sleeping_in(id) is not none and @tree.wake_time(id) <= @tree.budget(id) {
    room = @tree.budget(id) - @tree.wake_time(id)
    if @sharing.is_in_the_way(id, room) {
      highest = @tree.hold(id, true)
    } else {
      @sharing.set_stake(id, Stake { room })
    }
  }

  @reschedule_up(id, highest)
}

// Brings the device's terms and its reach up to date.
fn Scheduler.prepare_to_plan(edit self, id: Id) {
  proved require id < @tree.size()

  @follow_reach(@sharing.touch(id))
}

// Works out afresh all that goes by these devices' reach. Each has to come after its buses.
fn Scheduler.follow_reach(edit self, ids: [Id]) {
  proved require every id in ids { id < @tree.size() }

  for id in ids {
    reachable = @sharing.reachable(id)
    buses = @sharing.overhead(id).buses
    @lulls.set_thresholds(id, @governors[id].when_on, reachable, buses)
    @brief_times.set(id, thresholds.brief_time(reachable, buses))
  }

  // From the bottom up, one walk does for a whole chain.
  for id in reverse ids { @lulls.pass_up(id) }
}

// How long a reservation that's made now would be brief for.
fn Scheduler.brief_time(self) -> Int { @brief_times.largest() }
