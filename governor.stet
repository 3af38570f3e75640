// Watches one device's idle gaps, and keeps its plan for the present one. Times are in
// microseconds.

import ./board { Device }
import ./gaps { Gaps }
import ./policy { Choice }

pub type Governor {
  gaps: Gaps,
  idle_since: Int? = none,
  choices: List<Choice>,
  // The state of the latest plan.
  pub readonly planned: Size = 0,
}

pub fn Governor.new(device: Device) -> Governor {
  Governor { gaps: Gaps.new(), choices: policy.choices_when_on(device) }
}

// A gap ends when the device is first needed, and not when it has woken.
pub fn Governor.mark_needed(edit self, now: Int) {
  if @idle_since.take() is some(since) { @gaps.record(now - since) }
}

// Plans for a device that's on and idle. Returns when it should enter `planned`, if ever.
pub fn Governor.plan_sleep(edit self, now: Int, budget: Int) -> Int? {
  since = @idle_since else now
  @idle_since = since
  plan = try policy.plan(@choices, @gaps, now - since, budget)
  @planned = plan.state
  since + plan.after
}
