// Measures what each device has used, and compares that with leaving everything on.

import unicode
import ./board { Device, SleepState, Span }

// An energy stops here, and a count stops at the largest Int, since a statistic mustn't bring a
// product down. This is about 10^25 joules, and counting that far would take centuries.
const most_picojoules: i128 = 1 << 123

pub type Picojoules = i128 where 0 <= it <= most_picojoules

fn add(a: Picojoules, b: Picojoules) -> Picojoules {
  claim if a + b <= most_picojoules { result == a + b }

  min(a + b, most_picojoules)
}

fn drawn(microwatts: u32, time: Span) -> Picojoules { i128(time.micros()) * microwatts }

pub data Usage {
  name: Text,
  picojoules: Picojoules,
  always_on_picojoules: Picojoules,
  // This leaves out the time that it took to enter states and to wake.
  time_asleep: Duration,
  sleeps: Int,
  // The requests that arrived, and those of them that found the device not on.
  requests: Int,
  held_requests: Int,
  // The longest that a request waited for the device to come on.
  longest_wait: Duration,
  // What the device's own reservations have covered so far, with overlaps counted once.
  time_reserved: Duration = 0s,
  // Its own reservations that have neither ended nor been released.
  outstanding_reservations: Int = 0,
}

// `devices` is in the board's order. `has_reservations` says whether any was ever accepted.
pub data Report { elapsed: Duration, devices: List<Usage>, has_reservations: Bool = false }

pub fn Report.picojoules(self) -> Picojoules { @total(usage => usage.picojoules) }

pub fn Report.always_on_picojoules(self) -> Picojoules {
  @total(usage => usage.always_on_picojoules)
}

fn Report.total(self, energy: fn(Usage) -> Picojoules) -> Picojoules {
  var sum: Picojoules = 0
  for usage in @devices { sum = add(sum, energy(usage)) }
  sum
}

pub Report is Shown {
  fn text(self) -> Text {
    var rows: List<List<Text>> = [
      ["device", "used mJ", "always on mJ", "saved", "sleeps", "requests", "held", "longest wait"],
    ]

    if @has_reservations { rows[0].append(["reserved", "outstanding"]) }

    for usage in @devices {
      var row = energy_cells(usage.name, usage.picojoules, usage.always_on_picojoules)
      for count in [usage.sleeps, usage.requests, usage.held_requests] { row.push("{count}") }
      row.push("{usage.longest_wait}")
      if @has_reservations {
        row.append(["{usage.time_reserved}", "{usage.outstanding_reservations}"])
      }

      rows.push(row)
    }

    rows.push(energy_cells("total", @picojoules(), @always_on_picojoules()))
    unicode.format_table(rows, [
      :left,
      :right,
      :right,
      :right,
      :right,
      :right,
      :right,
      :right,
      :right,
      :right,
    ])
  }
}

fn energy_cells(name: Str, used: Picojoules, always_on: Picojoules) -> List<Text> {
  saved = if always_on == 0 { "-" } else { percent(always_on - used, always_on) }
  [name, millijoules(used), millijoules(always_on), saved]
}

fn percent(part: i128, whole: i128) -> Text { "{(100.0 * F64(part) / F64(whole)).to_fixed(1)}%" }

fn millijoules(picojoules: Picojoules) -> Text {
  microjoules = (picojoules + 500_000) / 1_000_000
  "{microjoules / 1000}.{Int(microjoules % 1000).zero_pad(3)}"
}

// A device draws its full power except while it's asleep, so nothing is added up until it sleeps or
// wakes.
pub type Meter {
  // What its sleeps have used, with the cost of their round trips.
  picojoules: Picojoules = 0,
  time_asleep: Span = 0s,
  // While the device is asleep, when that began and what it's drawing.
  asleep_since: Span? = none,
  microwatts: u32 = 0,
  sleeps: Int = 0,
  requests: Int = 0,
  held_requests: Int = 0,
  waiting_since: Span? = none,
  longest_wait: Duration = 0s,
}
  claim if @asleep_since is some(since) { @time_asleep <= since }

pub fn Meter.new() -> Meter { Meter {} }

pub fn Meter.count_request(edit self, now: Span, is_held: Bool) {
  @requests = @requests.saturating_add(1)
  if is_held {
    @held_requests = @held_requests.saturating_add(1)
    if @waiting_since is none { @waiting_since = now }
  }
}

// The whole cost of the round trip is charged now, so that a report never counts a saving without
// the wake that's owed for it.
pub fn Meter.begin_sleep(edit self, state: SleepState) {
  @sleeps = @sleeps.saturating_add(1)
  @picojoules = add(@picojoules, i128(state.nanojoules) * 1000)
  @microwatts = state.microwatts
}

pub fn Meter.end_sleep(edit self, now: Span) {
  proved require @is_no_later_than(now)

  @asleep_since = now
}

pub fn Meter.begin_wake(edit self, now: Span) {
  proved require @is_no_later_than(now)
  claim @is_no_later_than(now)

  since = @asleep_since.take() else return
  @time_asleep += now - since
  @picojoules = add(@picojoules, drawn(@microwatts, now - since))
}

pub fn Meter.end_wake(edit self, now: Span) {
  if @waiting_since.take() is some(since) { @longest_wait = max(@longest_wait, now - since) }
}

pub fn Meter.usage(self, device: Device, now: Span) -> Usage {
  proved require @is_no_later_than(now)

  // A sleep or a wait that's still going on counts up to now.
  var closed = copy self
  closed.begin_wake(now)
  closed.end_wake(now)

  Usage {
    name: device.name,
    picojoules: add(closed.picojoules, drawn(device.microwatts, now - closed.time_asleep)),
    always_on_picojoules: drawn(device.microwatts, now),
    time_asleep: closed.time_asleep,
    sleeps: @sleeps,
    requests: @requests,
    held_requests: @held_requests,
    longest_wait: closed.longest_wait,
  }
}

// Nothing that it has measured lies in the future.
pub spec fn Meter.is_no_later_than(self, now: Span) -> Bool {
  (@asleep_since else @time_asleep) <= now
}
