// Watches one device's idle gaps, and keeps its plan for the present one. Times are in
// microseconds.

import ./board { Board, Device }
import ./clock { Due, Micros, Time, end_of_time }
import ./costs { BusCost, Choice, Overhead, Power }
import ./gaps { Gaps }
import ./policy { Leeway }
import ./stakes { Stake }

pub type Governor {
  pub readonly device: ProofOnly<Device>,
  gaps: Gaps,
  idle_since: Micros? = none,
  // The state of the latest plan.
  pub readonly planned: Size = 0,
  // Whether the device is being woken so that it can enter `planned`.
  pub readonly is_deepening: Bool = false,
  // Whether the caller has said that it won't be needed for a long while.
  pub readonly is_done: Bool = false,
  // How many states it's going without for its buses' sake, and when it last got one back.
  refusals: Size = 0,
  relieved_at: Micros = 0,
  // How far into the present gap it has put off its next move.
  put_off_until: Time = 0,
  // What its latest plan allowed for waking its buses, which `when_asleep` includes.
  pub readonly overhead: Overhead = Overhead {},
  pub readonly when_on: List<Choice>,
  when_asleep: List<List<Choice>>,  // For each state.
}
  claim @when_asleep.size == @device.states.size
  claim costs.are_choices_from(@when_on, @device, 0)
  claim every state, choices in @when_asleep { costs.are_choices_from(choices, @device, state + 1) }
  claim @planned < @device.states.size or (@planned == 0 and not @is_deepening)
  claim every method { identical(@device, old @device) }

// Makes a governor for each device.
pub fn for_board(board: Board) -> List<Governor> {
  claim result.size == board.devices.size
  claim every id, it in result {
    identical(it.device, board.devices[id]) and it.is_no_later_than(0) and not it.is_deepening
  }

  List.filled_by(board.devices.size, id => Governor.new(board.devices[id]))
}

fn Governor.new(device: Device) -> Governor {
  proved require device.has_ordered_states()
  claim identical(result.device, device) and result.is_no_later_than(0) and not result.is_deepening

  when_on = costs.choices_when_on(device)
  when_asleep = costs.choices_when_asleep(when_on, BusCost {})
  Governor { device: proof_only(device), gaps: Gaps.new(), when_on, when_asleep }
}

// All the gaps that it remembers were shorter than this.
pub fn Governor.horizon(self) -> Int { @gaps.horizon() }

// A gap ends when the device is first needed, and not when it has woken.
pub fn Governor.mark_needed(edit self, now: Micros) {
  proved require @is_no_later_than(now)
  claim @is_no_later_than(now) and not @is_deepening

  @end_gap(now)
  @is_deepening = false
}

// A device that's woken for a reservation knows beforehand when it will be needed.
pub fn Governor.end_gap(edit self, end: Micros) {
  proved require @is_no_later_than(end)
  claim @is_no_later_than(0)

  if @idle_since.take() is some(since) { @gaps.record(end - since) }
  @put_off_until = 0
}

// Plans for a device that's on and idle. Returns when it should enter `planned`, if ever.
pub fn Governor.plan_sleep(edit self, now: Micros, leeway: Leeway) -> Due? {
  proved require @is_no_later_than(now)
  claim @is_no_later_than(now) and @has_planned(result, 0, now, leeway)
  claim if old @is_deepening
      and @device.delay(old @planned) <= leeway.budget
      and (old self).has_time_to_deepen(leeway.time_left) {
    @is_deepening and @planned == old @planned
  } else {
    not @is_deepening
  }

  // A new plan could pick the light state again, and the device would go round in circles.
  if @is_deepening
      and @when_on[@planned].latency <= leeway.budget
      and @has_time_to_deepen(leeway.time_left) {
    return now
  }

  @replan(none, now, leeway)
}

// Whether there's time for `planned`, and for it to repay if it has to, if it's entered after
// `wait`. That's asked again when the device is on, since a reservation can be made while it wakes.
pub fn Governor.has_time_to_deepen(self, time_left: Int?, wait: Due = 0) -> Bool {
  proved require @planned < @device.states.size

  choice = @when_on[@planned]
  to_repay = if @is_done { 0 } else { choice.break_even }
  (time_left else return true) >= wait + max(choice.latency + 1, to_repay)
}

// Plans for a device that's asleep in `state`, in case the gap outlasts what that was chosen for.
// Returns when it should wake to enter `planned`, if ever. Unless it's given `wait_for_power`, it
// allows for its buses being as slow as they can be.
pub fn Governor.plan_deepening(
  edit self,
  state: Size,
  now: Micros,
  leeway: Leeway,
  wait_for_power: Time?,
) -> Due? {
  proved require state < @device.states.size and @is_no_later_than(now)
  claim @is_no_later_than(now)
    and @has_planned(result, state + 1, now, leeway)
    and not @is_deepening
  claim if result is some(due) { @has_time_to_deepen(leeway.time_left, due - now) }

  // It can't enter the state until its buses and it have woken.
  delay = wait_for_power else (leeway.overhead.delay + @when_on[state].wake_time)
  time_left = leeway.time_left.map(time => max(time, delay) - delay)

  // Its buses can sleep already, so a deeper state gains them nothing.
  due = try @replan(state, now, Leeway { ..leeway, tiers: [], time_left })
  if @has_time_to_deepen(time_left, due - now) { due } else { none }
}

// Whether the caller is done with it, and it would leave `state` if it could be on at once.
pub fn Governor.is_too_light(self, state: Size, leeway: Leeway) -> Bool {
  proved require state < @device.states.size

  @is_done and policy.deepest_allowed(@when_asleep[state], leeway) is not none
}

// Its move from `state` is due, maybe later than history chose, and would keep its buses from
// saving `forgone` microwatts. If that wouldn't repay from now, this returns how far into the gap
// to put it off.
pub fn Governor.better_time_to_move(self, state: Size, now: Micros, forgone: Power) -> Time? {
  proved require state < @device.states.size and @is_no_later_than(now)

  if @is_done or @overhead.buses.microwatts == 0 { return none }
  move = try @when_asleep[state].first_where(it => it.state == @planned)
  idle = now - (@idle_since else now)
  best = policy.time_to_move(move, forgone, @gaps, idle)
  if best > idle { best } else { none }
}

pub fn Governor.put_off_move(edit self, until: Time) { @put_off_until = until }

pub fn Governor.begin_deepening(edit self) {
  proved require @device.states.size > 0

  @is_deepening = true
}

// If it's waking to go deeper, it will choose afresh when it's on.
pub fn Governor.drop_plan(edit self) {
  @is_deepening = false
  @put_off_until = 0
}

pub fn Governor.set_done(edit self, is_done: Bool) {
  @is_done = is_done
  @drop_plan()
}

// How its latest plan, or its lack of one, depends on `leeway`.
pub fn Governor.stake(self, asleep_in: Size?, has_plan: Bool, leeway: Leeway) -> Stake {
  var stake = Stake { will_move: has_plan and asleep_in is not none }
  has_choice = @when_on.any(choice => choice.state > (asleep_in else -1) and leeway.allows(choice))
  if has_choice and not @is_done and not @is_deepening {
    if asleep_in is none { stake.counts_buses = true } else { stake.charge = @overhead.charge() }
  }

  // A budget that's longer than any limit means that there's none to share.
  if leeway.budget > end_of_time and @refusals == 0 { return stake }
  for state, choice in @when_on {
    if choice.wake_time > leeway.budget { continue }
    room = leeway.budget - choice.wake_time
    is_open = state > (asleep_in else -1) and choice.latency <= leeway.budget
    if state == asleep_in or (has_plan and state == @planned) {
      stake.room = min(stake.room, room)
    } else if is_open and not leeway.allows(choice) {
      stake.refused = max(stake.refused, room)
    }
  }

  stake
}

fn Governor.replan(edit self, asleep_in: Size?, now: Micros, leeway: Leeway) -> Due? {
  spec first = if asleep_in is some(state) { state + 1 } else { 0 }

  proved require first <= @device.states.size and @is_no_later_than(now)
  claim @is_no_later_than(now) and @has_planned(result, first, now, leeway) and not @is_deepening

  since = @idle_since else now
  @idle_since = since
  @is_deepening = false
  if replace(edit @overhead, leeway.overhead) != leeway.overhead {
    @when_asleep = costs.choices_when_asleep(@when_on, leeway.overhead.buses)
  }

  refusals = @when_on.count(choice => choice.latency <= leeway.budget and not leeway.allows(choice))
  if replace(edit @refusals, refusals) > refusals { @relieved_at = now }

  choices = if asleep_in is some(state) { @when_asleep[state][..] } else { @when_on[..] }
  if @is_done {
    @planned = try policy.deepest_allowed(choices, leeway)
    return now
  }

  plan = try policy.plan(choices, @when_asleep, @gaps, now - since, leeway)
  @planned = plan.state
  if asleep_in is none { return since + plan.after }

  // The buses may soon want their room back, so a move has to wait until it would have repaid.
  choice = try choices.first_where(it => it.state == plan.state)
  due: Due = max(since + max(plan.after, @put_off_until), @relieved_at + choice.break_even)
  if leeway.has_time_for(choice, due - now) { due } else { none }
}

// The claims are written in terms of these definitions, which are never compiled.

// The present gap doesn't start in the future.
pub spec fn Governor.is_no_later_than(self, now: Int) -> Bool { (@idle_since else 0) <= now }

// The plan isn't in the past, and is for a state from `first` on that fits the budget and the time
// left.
pub spec fn Governor.has_planned(self, due: Due?, first: Int, now: Int, leeway: Leeway) -> Bool {
  if due is some(time) {
    time >= now
      and first <= @planned < @device.states.size
      and @device.delay(@planned) <= leeway.budget
      and if leeway.time_left is some(left) {
        time + @device.delay(@planned) < now + left
      } else {
        true
      }
  }
}
