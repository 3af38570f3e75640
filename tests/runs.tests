// Ways to run a board, and to read what it did.
import power { Device, DeviceId, Manager, Report, Span }
import /samples/boards { manager_of, run }

pub const millijoule = 1_000_000_000  // In picojoules.
pub const end_of_time: Span = (1 << 60) * 1us

// Runs the board, and returns a line for each event.
pub fn story<Request: Owned + Shown>(edit manager: Manager<Request>, until: Span) -> List<Text> {
  var lines = List<Text>()
  while manager.next(until) is some(event) {
    what = match event.action {
      :start(request) => "starts {request}"
      :finish => "finishes"
      :begin_sleep(index) => "enters {index}"
      :end_sleep => "is asleep"
      :begin_wake => "wakes"
      :end_wake => "is on"
    }

    lines.push("{event.at} {manager.board.devices[Int(event.device)].name} {what}")
  }

  lines
}

// Runs the board, and returns the lines of its story that have these words.
pub fn lines_with(edit manager: Manager<Int>, until: Span, words: Str) -> List<Text> {
  story(edit manager, until).filter(line => line.contains(words))
}

pub fn shutdowns(edit manager: Manager<Int>, until: Span) -> List<Text> {
  lines_with(edit manager, until, "enters")
}

pub fn wakes(edit manager: Manager<Int>, until: Span) -> List<Text> {
  lines_with(edit manager, until, "wakes")
}

// What the board draws from now on. Nothing may happen for `time`.
pub fn microwatts_at_rest(edit manager: Manager<Int>, time: Span = 1s) -> i128 {
  before = manager.report().picojoules()
  expect story(edit manager, manager.now + time).is_empty()
  used = manager.report().picojoules() - before
  expect used % time.micros() == 0
  used / time.micros()
}

// Requests that come by the clock, so that each wake shortens the gap that follows it. One device
// gets a burst of `size`, `spacing` apart, at the start of each period from `from` until `to`.
pub data Load {
  id: Size,
  period: Span,
  size: Size = 1,
  spacing: Span = 0s,
  service_time: Span = 500us,
  from: Span = 0s,
  to: Span = end_of_time,
}

// These are each for a board's second device.
pub const readings = Load { id: 1, period: 100ms }
pub const frames = Load { id: 1, period: 4s, size: 100, spacing: 10ms, service_time: 100us }
pub const scans = Load { id: 1, period: 10s, size: 2000, spacing: 500us, service_time: 100us }

fn Load.arrival(self, number: Int) -> Span {
  time: Span = @from + number / @size * @period + number % @size * @spacing
  if time < @to { time } else { end_of_time }
}

// Submits the requests that arrive from now until just before `until`, and runs the board up to
// then.
pub fn run_loads(edit manager: Manager<Int>, loads: [Load], until: Span) {
  var numbers = List.filled(loads.size, 0), arrivals = loads.map(load => load.arrival(0))
  while arrivals.find_min_by(it => it) is some(next) and arrivals[next] < until {
    if arrivals[next] >= manager.now {
      run(edit manager, arrivals[next])
      manager.submit(DeviceId(loads[next].id), numbers[next], loads[next].service_time)
    }

    numbers[next] += 1
    arrivals[next] = loads[next].arrival(numbers[next])
  }

  run(edit manager, until)
}

pub fn report_after(devices: [Device], loads: [Load], until: Span = 600s) -> Report {
  var manager = manager_of(devices)
  run_loads(edit manager, loads, until)
  manager.report()
}

// What a board uses from `time` until twice that, so that it has had time to learn.
pub fn picojoules_once_learned(devices: [Device], load: Load, time: Span) -> i128 {
  var manager = manager_of(devices)
  run_loads(edit manager, [load], time)
  before = manager.report().picojoules()
  run_loads(edit manager, [load], 2 * time)
  manager.report().picojoules() - before
}

// Requests that each wait for the last, and take no time. Each gap runs from the end of one to the
// arrival of the next, and the devices in `targets` take turns.
pub fn run_gaps(edit manager: Manager<Int>, gaps: [Duration], targets: [Size] = [0]) {
  for turn, gap in gaps {
    arrival = manager.now + gap
    run(edit manager, arrival)
    manager.submit(DeviceId(targets[turn % targets.size]), turn, 0s)
    while manager.next(arrival + 1s) is some(event) and event.action is not :finish {}
  }
}

pub fn report_after_gaps(devices: [Device], gaps: [Duration], targets: [Size] = [0]) -> Report {
  var manager = manager_of(devices)
  run_gaps(edit manager, gaps, targets)
  manager.report()
}

// The gaps of `count` bursts of `size` requests, each of which ends with a rest.
pub fn bursts(count: Int, size: Int, rest: Duration, gap: fn() -> Duration) -> List<Duration> {
  List.filled_by(count * size, turn => if turn % size == size - 1 { rest } else { gap() })
}
