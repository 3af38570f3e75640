// Watches one device's idle gaps, and keeps its plan for the present one. Times are in
// microseconds.

import ./board { Board, Device }
import ./gaps { Gaps }
import ./policy { BusCost, Choice }

pub type Governor {
  gaps: Gaps,
  idle_since: Int? = none,
  // The state of the latest plan.
  pub readonly planned: Size = 0,
  // Whether the device is being woken so that it can enter `planned`.
  is_deepening: Bool = false,
  when_on: List<Choice>,
  when_asleep: List<List<Choice>>,  // For each state.
}

// Makes a governor for each device.
pub fn for_board(board: Board) -> List<Governor> {
  var governors = List<Governor>(), costs_below = List<BusCost>()
  for device in board.devices {
    buses = if device.bus is some(bus) { costs_below[Int(bus)] } else { BusCost {} }
    governors.push(Governor.new(device, buses))
    costs_below.push(buses.including(device))
  }

  governors
}

fn Governor.new(device: Device, buses: BusCost) -> Governor {
  Governor {
    gaps: Gaps.new(),
    when_on: policy.choices_when_on(device),
    when_asleep: List.filled_by(
      device.states.size,
      state => policy.choices_when_asleep(device, state, buses),
    ),
  }
}

// A gap ends when the device is first needed, and not when it has woken.
pub fn Governor.mark_needed(edit self, now: Int) {
  if @idle_since.take() is some(since) { @gaps.record(now - since) }
  @is_deepening = false
}

// Plans for a device that's on and idle. Returns when it should enter `planned`, if ever.
pub fn Governor.plan_sleep(edit self, now: Int, budget: Int) -> Int? {
  // A new plan could pick the light state again, and the device would go round in circles.
  if @is_deepening and @when_on[@planned].latency <= budget { return now }
  @replan(none, now, budget)
}

// Plans for a device that's asleep in `state`, in case the gap outlasts what that was chosen for.
// Returns when it should wake to enter `planned`, if ever.
pub fn Governor.plan_deepening(edit self, state: Size, now: Int, budget: Int) -> Int? {
  @replan(state, now, budget)
}

pub fn Governor.begin_deepening(edit self) { @is_deepening = true }

fn Governor.replan(edit self, asleep_in: Size?, now: Int, budget: Int) -> Int? {
  since = @idle_since else now
  @idle_since = since
  @is_deepening = false

  choices = if asleep_in is some(state) { @when_asleep[state][..] } else { @when_on[..] }
  plan = try policy.plan(choices, @when_asleep, @gaps, now - since, budget)
  @planned = plan.state
  since + plan.after
}
