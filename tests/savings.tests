// Compares the energy used with the least that knowing every gap in advance could have used.
import power { Board, Device, Manager, SleepState, Span }
import random

const on_microwatts = 1000

fn states() -> List<SleepState> {
  [
    SleepState { name: "nap", microwatts: 300, entry_time: 10us, wake_time: 20us, nanojoules: 100 },
    SleepState { name: "off", microwatts: 10, entry_time: 1ms, wake_time: 2ms, nanojoules: 20_000 },
  ]
}

// Each gap runs from the end of one request to the arrival of the next.
fn picojoules_used(gaps: [Duration]) -> i128 {
  var board = Board.new()
  radio = board.add(Device { name: "radio", microwatts: on_microwatts, states: states() }) catch e {
    panic("{e}")
  }

  var manager = Manager<Int>.new(board)
  for gap in gaps {
    arrival = manager.now + gap
    while manager.next(arrival) is not none {}
    manager.submit(radio, 0, 0s)
    while manager.next(arrival + 1s) is some(event) and event.action is not :finish {}
  }

  manager.report().picojoules()
}

fn cost_in(state: SleepState, gap: Duration) -> Int {
  awake = on_microwatts * (state.entry_time + state.wake_time).micros()
  asleep = Int(state.microwatts) * max(gap - state.entry_time, 0s).micros()
  awake + asleep + state.nanojoules * 1000
}

fn least_picojoules(gap: Duration) -> Int {
  var least = on_microwatts * gap.micros()
  for state in states() { least = min(least, cost_in(state, gap)) }
  least
}

fn percent_of_least(gaps: [Duration]) -> Int {
  Int(100 * picojoules_used(gaps) / gaps.sum(gap => least_picojoules(gap)))
}

test "steady gaps cost little more than the least" {
  gap = each(5us, 100us, 2ms, 20ms, 100ms, 10s)
  expect 100 <= percent_of_least(List.filled(500, gap)) <= 101
}

test "so do bursts with long rests between them" {
  var rng = random.new(1)
  gaps = List.filled_by(2000, _ => if rng.below(10) == 0 { 1s } else { rng.below(100) * 1us })
  expect 100 <= percent_of_least(gaps) <= 101
}

test "it follows a change of habit" {
  gaps = List.filled(500, 100ms) + List.filled(500, 2ms) + List.filled(500, 100ms)
  expect 100 <= percent_of_least(gaps) <= 105
}

// What the gaps cost with fixed timeouts: a nap at once, and then off after `timeout`.
fn fixed_picojoules(gaps: [Duration], timeout: Duration) -> Int {
  [nap, off] = states() else panic("there are two states")
  gaps.sum(gap => if gap <= timeout {
    cost_in(nap, gap)
  } else {
    cost_in(nap, timeout) + cost_in(off, gap - timeout)
  })
}

// These gaps can't be predicted, so even the best timeout costs about 1.5 times the least.
test "gaps that follow no pattern cost within 5% of the best timeout in hindsight" {
  var rng = random.new(u64(each(1..=3)))
  gaps = List.filled_by(2000, _ => rng.below(1 << rng.below(20)) * 1us)
  best = List.filled_by(20, step => fixed_picojoules(gaps, (step + 1) * 5ms)).min()
    else panic("there are 20")
  expect 100 * picojoules_used(gaps) <= 105 * best
}
