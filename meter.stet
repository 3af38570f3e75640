// Measures what each device has used, and compares that with leaving everything on.

import unicode
import ./board { Device, SleepState, Span }

pub data Usage {
  name: Text,
  picojoules: i128,
  always_on_picojoules: i128,
  // This leaves out the time that it took to enter states and to wake.
  time_asleep: Duration,
  sleeps: Int,
  // The requests that arrived, and those of them that found the device not on.
  requests: Int,
  held_requests: Int,
  // The longest that a request waited for the device to come on.
  longest_wait: Duration,
}

// `devices` is in the board's order.
pub data Report { elapsed: Duration, devices: List<Usage> }

pub fn Report.picojoules(self) -> i128 { @devices.sum(usage => usage.picojoules) }

pub fn Report.always_on_picojoules(self) -> i128 {
  @devices.sum(usage => usage.always_on_picojoules)
}

pub Report is Shown {
  fn text(self) -> Text {
    var rows: List<List<Text>> = [
      ["device", "used mJ", "always on mJ", "saved", "sleeps", "requests", "held", "longest wait"],
    ]

    for usage in @devices {
      var row = energy_cells(usage.name, usage.picojoules, usage.always_on_picojoules)
      for count in [usage.sleeps, usage.requests, usage.held_requests] { row.push("{count}") }
      row.push("{usage.longest_wait}")
      rows.push(row)
    }

    rows.push(energy_cells("total", @picojoules(), @always_on_picojoules()))
    unicode.format_table(rows, [:left, :right, :right, :right, :right, :right, :right, :right])
  }
}

fn energy_cells(name: Str, used: i128, always_on: i128) -> List<Text> {
  saved = if always_on == 0 { "-" } else { percent(always_on - used, always_on) }
  [name, millijoules(used), millijoules(always_on), saved]
}

fn percent(part: i128, whole: i128) -> Text { "{(100.0 * F64(part) / F64(whole)).to_fixed(1)}%" }

fn millijoules(picojoules: i128) -> Text {
  microjoules = (picojoules + 500_000) / 1_000_000
  "{microjoules / 1000}.{Int(microjoules % 1000).zero_pad(3)}"
}

// A device draws its full power except while it's asleep, so only the difference is added up, and
// only when it sleeps or wakes.
pub type Meter {
  picojoules_saved: i128 = 0,
  time_asleep: Duration = 0s,
  // While the device is asleep, when that began and how much less it's drawing.
  asleep_since: Span? = none,
  microwatts_saved: u32 = 0,
  sleeps: Int = 0,
  requests: Int = 0,
  held_requests: Int = 0,
  waiting_since: Span? = none,
  longest_wait: Duration = 0s,
}

pub fn Meter.new() -> Meter { Meter {} }

pub fn Meter.count_request(edit self, now: Span, is_held: Bool) {
  @requests += 1
  if is_held {
    @held_requests += 1
    if @waiting_since is none { @waiting_since = now }
  }
}

// The whole cost of the round trip is charged now, so that a report never counts a saving without
// the wake that's owed for it.
pub fn Meter.begin_sleep(edit self, device: Device, state: SleepState) {
  @sleeps += 1
  @picojoules_saved -= i128(state.nanojoules) * 1000
  @microwatts_saved = device.microwatts - state.microwatts
}

pub fn Meter.end_sleep(edit self, now: Span) { @asleep_since = now }

pub fn Meter.begin_wake(edit self, now: Span) {
  since = @asleep_since.take() else return
  @time_asleep += now - since
  @picojoules_saved += i128((now - since).micros()) * @microwatts_saved
}

pub fn Meter.end_wake(edit self, now: Span) {
  if @waiting_since.take() is some(since) { @longest_wait = max(@longest_wait, now - since) }
}

pub fn Meter.usage(self, device: Device, now: Span) -> Usage {
  // A sleep or a wait that's still going on counts up to now.
  var closed = copy self
  closed.begin_wake(now)
  closed.end_wake(now)

  always_on_picojoules = i128(now.micros()) * device.microwatts
  Usage {
    name: device.name,
    picojoules: always_on_picojoules - closed.picojoules_saved,
    always_on_picojoules,
    time_asleep: closed.time_asleep,
    sleeps: @sleeps,
    requests: @requests,
    held_requests: @held_requests,
    longest_wait: closed.longest_wait,
  }
}
