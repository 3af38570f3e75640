// Compares what one device uses with the least that knowing every gap in advance could have used.
import power { Device, DeviceId, SleepState, Span }
import random
import /samples/boards { bridge, dial, manager_of, run, state }
import ./drawn { any_amount, any_time }
import ./runs {
  Load, bursts, millijoule, picojoules_once_learned, report_after, report_after_gaps, run_gaps,
  story,
}

const on_microwatts = 1000

fn states() -> List<SleepState> {
  [
    SleepState { name: "nap", microwatts: 300, entry_time: 10us, wake_time: 20us, nanojoules: 100 },
    SleepState { name: "off", microwatts: 10, entry_time: 1ms, wake_time: 2ms, nanojoules: 20_000 },
  ]
}

fn transceiver(sleep_states: [SleepState]) -> Device {
  Device { name: "transceiver", microwatts: on_microwatts, states: sleep_states }
}

fn picojoules_used(gaps: [Duration]) -> i128 {
  report_after_gaps([transceiver(states())], gaps).picojoules()
}

fn cost_in(state: SleepState, gap: Duration) -> Int {
  awake = on_microwatts * (state.entry_time + state.wake_time).micros()
  asleep = Int(state.microwatts) * max(gap - state.entry_time, 0s).micros()
  awake + asleep + state.nanojoules * 1000
}

fn least_picojoules(gap: Duration) -> Int {
  var least = on_microwatts * gap.micros()
  for state in states() { least = min(least, cost_in(state, gap)) }
  least
}

fn percent_of_least(gaps: [Duration]) -> Int {
  Int(100 * picojoules_used(gaps) / gaps.sum(gap => least_picojoules(gap)))
}

test "steady gaps that clearly suit one state cost little more than the least" {
  gap = each(5us, 100us, 2ms, 20ms, 100ms, 10s)
  expect 100 <= percent_of_least(List.filled(500, gap)) <= 101
}

// What 500 periods would cost in the best state, or in none.
fn least_periodically(sleep_states: [SleepState], period: Span) -> i128 {
  var least = on_microwatts * period.micros()
  for state in sleep_states { least = min(least, cost_in(state, period - state.wake_time)) }
  500 * i128(least)
}

fn once_every(period: Span) -> Load { Load { id: 0, period, service_time: 0s, from: period } }

fn percent_with_period(period: Span) -> Int {
  report = report_after([transceiver(states())], [once_every(period)], 500 * period)
  Int(100 * report.picojoules() / least_periodically(states(), period))
}

// A nap overtakes staying on at 173us, and off overtakes a nap at 79ms. The histogram only sees
// that once a gap reaches the next bucket, at 192us and 98,304us, and a period has to be a wake
// longer. Percentages are rounded down.
table worst_percent(micros: Int) -> Int {
  173..=211        => 109
  79_000..=100_303 => 123
  else             => 100
}

fn expect_steady_cost(micros: Int) {
  expect 99 <= percent_of_least(List.filled(500, micros * 1us)) <= worst_percent(micros)
  expect 99 <= percent_with_period(micros * 1us) <= worst_percent(micros)
}

test "a steady workload costs within 24% of the least, at both ends of many buckets" {
  start = each(2, 3) << each(0..48)
  for micros in [start - 1, start] { expect_steady_cost(micros) }
}

test "a steady workload costs within 24% of the least, all around where one state overtakes another" {
  for micros in 170..215 { expect_steady_cost(micros) }
  for micros in 78_303..102_000 by 1000 { expect_steady_cost(micros) }
}

test "the bounds on a steady workload's cost are tight" {
  expect percent_with_period(200us) == 106 and percent_with_period(211us) == 109
  expect percent_with_period(98ms) == 123 and percent_of_least(List.filled(500, 98ms)) == 123
}

// Leaves out the first 500 requests, which it learns from.
fn learned_cost(sleep_states: [SleepState], period: Span) -> i128 {
  picojoules_once_learned([transceiver(sleep_states)], once_every(period), 500 * period)
}

// Draws some states that wake at once, and a period. Times and energies are multiples of `scale`.
fn any_steady_workload(seed: u64, scale: Int) -> (List<SleepState>, Span) {
  var rng = random.new(seed), sleep_states = List<SleepState>(), draw = on_microwatts
  while draw > 0 and sleep_states.size < 3 {
    draw = rng.below(draw) >> rng.below(8)
    sleep_states.push(SleepState {
      name: "",
      microwatts: u32(draw),
      entry_time: any_amount(edit rng, 12) * scale * 1us,
      wake_time: 0s,
      nanojoules: any_amount(edit rng, 12) * scale,
    })
  }

  (sleep_states, (1 + rng.below(1 << (6 + rng.below(9)))) * scale * 1us)
}

// A gap can be half as long again as the start of its bucket, and a break-even time is rounded up
// to a microsecond.
test "with any states that wake at once, a steady workload costs within 50% of the least" (
  seed: u64,
) {
  (sleep_states, period) = any_steady_workload(seed, scale: 1)
  least = least_periodically(sleep_states, period) + 500 * on_microwatts
  expect 2 * learned_cost(sleep_states, period) <= 3 * least
}

// At the largest scale, a run takes a quarter of the time that the clock has.
test "steady gaps of up to years cost within 50% of the least, and never more than staying on" (
  seed: u64,
) {
  (sleep_states, period) = any_steady_workload(seed, scale: 1 << Int(seed % 35))
  used = learned_cost(sleep_states, period)
  expect used <= least_periodically([], period)
  expect 2 * used <= 3 * (least_periodically(sleep_states, period) + 500 * on_microwatts)
}

// The light state's own wakes make the gaps look too short for the deep one.
test "wakes that take much of the period can cost 65% more than the least" {
  slow = [
    SleepState { name: "", microwatts: 805, entry_time: 15us, wake_time: 699us, nanojoules: 11 },
    SleepState { name: "", microwatts: 4, entry_time: 1us, wake_time: 1064us, nanojoules: 2 },
  ]

  expect 100 * learned_cost(slow, 2017us) / least_periodically(slow, 2017us) == 165
}

// Each wake puts off the next request too, so the run takes longer.
test "a slow wake can cost more for each request than staying on, though the report shows a saving" {
  slow = SleepState { name: "", microwatts: 805, entry_time: 15us, wake_time: 699us }
  report = report_after_gaps([transceiver([slow])], List.filled(500, 1100us))
  expect 100 * report.picojoules() / (500 * 1100 * on_microwatts) == 144
  expect report.picojoules() < report.always_on_picojoules()
}

test "a light state isn't entered just to be left at once for a deep one" {
  uneven = [
    SleepState { name: "", microwatts: 990, entry_time: 0s, wake_time: 72us },
    SleepState { name: "", microwatts: 6, entry_time: 0s, wake_time: 32us, nanojoules: 40 },
  ]

  expect learned_cost(uneven, 1102us) == least_periodically(uneven, 1102us)
}

// Off saves 30uW over a nap, and coming back from it takes a joule, so it repays after 9.3 hours.
test "a state that takes hours to repay is only entered in gaps that are long enough" {
  slow = [
    SleepState { name: "nap", microwatts: 30, entry_time: 0s, wake_time: 0s },
    SleepState {
      name: "off",
      microwatts: 0,
      entry_time: 0s,
      wake_time: 0s,
      nanojoules: 1_000_000_000,
    },
  ]

  period = each(10h, 12h, 24h, 168h)
  expect learned_cost(slow, period) <= learned_cost(slow[..1], period)
  if period >= 24h {
    expect learned_cost(slow, period) == least_periodically(slow, period)
  }
}

test "bursts with long rests between them cost little more than the least" {
  var rng = random.new(1)
  gaps = List.filled_by(2000, _ => if rng.below(10) == 0 { 1s } else { rng.below(100) * 1us })
  expect 100 <= percent_of_least(gaps) <= 101
}

test "bursts of up to 1,024 with long rests between them cost little more than the least" {
  expect percent_of_least(bursts(200, each(127, 128, 1024), each(80ms, 100ms, 1s, 10s), () => 10us))
    <= 101
}

test "a device follows a change of habit" {
  gaps = List.filled(500, 100ms) + List.filled(500, 2ms) + List.filled(500, 100ms)
  expect 100 <= percent_of_least(gaps) <= 105
}

// What the gaps cost with fixed timeouts: a nap at once, and then off after `timeout`.
fn fixed_picojoules(gaps: [Duration], timeout: Duration) -> Int {
  [nap, off] = states() else panic("there are two states")
  gaps.sum(gap => if gap <= timeout {
    cost_in(nap, gap)
  } else {
    cost_in(nap, timeout) + cost_in(off, gap - timeout)
  })
}

// These gaps can't be predicted, so even the best timeout costs about 1.5 times the least.
test "gaps that follow no pattern cost within 5% of the best timeout in hindsight" {
  var rng = random.new(u64(each(1..=3)))
  gaps = List.filled_by(2000, _ => any_time(edit rng, 20))
  best = List.filled_by(20, step => fixed_picojoules(gaps, (step + 1) * 5ms)).min()
    else panic("there are 20")
  expect 100 * picojoules_used(gaps) <= 105 * best
}

test "after long gaps a device sleeps at once, and when they turn short it stops" {
  var manager = manager_of([bridge(), dial()])
  run(edit manager, 1ms)
  manager.submit(DeviceId(1), 0, 5us)
  expect story(edit manager, 1400us).has("1.235ms dial enters 0")

  var sleeps = 0
  for _ in 0..100 {
    manager.submit(DeviceId(1), 0, 5us)
    sleeps += story(edit manager, manager.now + 200us).count(line => line.contains("dial enters"))
  }

  // It takes one sleep to learn that gaps can be short, and one to learn how short.
  expect sleeps == 2
}

// The rest are for a device with one state, whose requests come in long bursts.

fn card() -> Device {
  Device { name: "card", microwatts: 15_000, states: [state(10, 5000, 100_000, 10_000_000)] }
}

// Its state breaks even after 10ms.
fn beacon() -> Device {
  Device { name: "beacon", microwatts: 1000, states: [state(0, 0, 0, 10_000)] }
}

fn cost_after(device: Device, earlier: [Duration], gaps: [Duration]) -> i128 {
  var manager = manager_of([device])
  run_gaps(edit manager, earlier)
  before = manager.report().picojoules()
  run_gaps(edit manager, gaps)
  manager.report().picojoules() - before
}

// What a device with one state would use if it knew every gap.
fn least_cost(device: Device, gaps: [Duration]) -> Int {
  off = device.states[0]
  round_trip = (off.entry_time + off.wake_time).micros() * device.microwatts + off.nanojoules * 1000
  gaps.sum(
    gap => min(
      gap.micros() * device.microwatts,
      round_trip + max(gap - off.entry_time, 0s).micros() * off.microwatts,
    )
  )
}

test "a card learns the rests between its bursts" {
  size = each(127, 128, 256, 1024)
  is_steady = each(true, false)
  var rng = random.new(1)
  gaps = bursts(40, size, 5s, () => if is_steady { 200us } else { (100 + rng.below(301)) * 1us })
  later = gaps[20 * size..]
  expect 100 * cost_after(card(), gaps[..20 * size], later) <= 101 * least_cost(card(), later)
}

test "a rest that just outlasts the timeout costs no more than staying on" {
  gaps = bursts(20, each(128, 1024), 10_001us, () => 1us)
  expect cost_after(beacon(), gaps, gaps) <= gaps.sum(gap => gap.micros()) * 1000
}

// README.md gives this limit.
test "the rests between much longer bursts are left to the timeout" {
  gaps = bursts(5, 2048, 10_001us, () => 1us)
  expect 100 * cost_after(beacon(), gaps, gaps) / (gaps.sum(gap => gap.micros()) * 1000) == 182
}

test "a very old habit is given up promptly" {
  expect cost_after(beacon(), List.filled(100_000, 20ms), List.filled(500, 2ms))
    <= 15 * millijoule / 10
  expect cost_after(beacon(), List.filled(100_000, 2ms), List.filled(500, 20ms))
    <= 65 * millijoule / 10
}

// A rest is from 4 to 100 break-even times, and the gaps of a burst vary up to a hundredth of one.
test "any burst of up to 1,024 is learned, however its gaps vary" (seed: u64) {
  var rng = random.new(seed)
  break_even = 1000 << rng.below(20)
  device = Device { ..beacon(), states: [state(0, 0, 0, break_even)] }
  size = 1024 - any_amount(edit rng, 11)
  rest = (4 + rng.below(97)) * break_even * 1us
  burst = bursts(1, size, rest, () => (rng.below(break_even / 100) >> rng.below(8)) * 1us)

  // It joins in partway through a burst, so that the rests meet the halving at any point.
  later = burst + burst + burst
  used = cost_after(device, burst[rng.below(size)..] + burst, later)
  expect 100 * used <= 102 * least_cost(device, later)
}
