// Bounds the turns that the scheduler takes before something has to happen. Its claims show that
// those run out, but an importer's build needs to see the bound in the code.
//
// Each device can decide to wake just once, and each state of a bus can cause just one review. That
// starts afresh with each step of a reservation. After a review, each device has two chances to
// plan again: one for an outdated plan, and one for a move that it puts off.

pub type Countdown {
  pub readonly device_count: Size,
  pub readonly steps: i128,
  pub readonly decisions: i128,
  pub readonly replans: Int,
}

pub fn Countdown.new(device_count: Size) -> Countdown {
  most = most_turns(device_count)
  Countdown { device_count, steps: most, decisions: most, replans: 2 * device_count }
}

// More than there can be of either steps or decisions.
fn most_turns(device_count: Size) -> i128 { i128(device_count + 1) * (1 << 58) }

pub fn Countdown.has_turns_left(self) -> Bool { @steps > 0 and @decisions > 0 and @replans >= 0 }

pub fn Countdown.allows_replan(self) -> Bool { @replans > 0 }

// These are inline so that an importer's build sees the count fall.
pub inline fn Countdown.count_step(edit self) {
  require @has_turns_left()

  @steps -= 1
  @decisions = most_turns(@device_count)
}

pub inline fn Countdown.count_decision(edit self) {
  require @has_turns_left()

  @decisions -= 1
}

pub inline fn Countdown.count_review(edit self) {
  require @has_turns_left()

  @decisions -= 1
  @replans = 2 * @device_count
}

pub inline fn Countdown.count_replan(edit self) {
  require @has_turns_left()

  @replans -= 1
}
