// Checks that a device learns the rests between long bursts, and still follows a change of habit.
import power { Device }
import random
import /samples/boards { manager_of, state }
import ./drawn { any_amount }
import ./runs { bursts, millijoule, run_gaps }

fn card() -> Device {
  Device { name: "card", microwatts: 15_000, states: [state(10, 5000, 100_000, 10_000_000)] }
}

// Its state breaks even after 10ms.
fn beacon() -> Device {
  Device { name: "beacon", microwatts: 1000, states: [state(0, 0, 0, 10_000)] }
}

fn cost_after(device: Device, earlier: [Duration], gaps: [Duration]) -> i128 {
  var manager = manager_of([device])
  run_gaps(edit manager, earlier)
  before = manager.report().picojoules()
  run_gaps(edit manager, gaps)
  manager.report().picojoules() - before
}

// What a device with one state would use if it knew every gap.
fn least_cost(device: Device, gaps: [Duration]) -> Int {
  off = device.states[0]
  round_trip = (off.entry_time + off.wake_time).micros() * device.microwatts + off.nanojoules * 1000
  gaps.sum(
    gap => min(
      gap.micros() * device.microwatts,
      round_trip + max(gap - off.entry_time, 0s).micros() * off.microwatts,
    )
  )
}

test "a card learns the rests between its bursts" {
  size = each(127, 128, 256, 1024)
  is_steady = each(true, false)
  var rng = random.new(1)
  gaps = bursts(40, size, 5s, () => if is_steady { 200us } else { (100 + rng.below(301)) * 1us })
  later = gaps[20 * size..]
  expect 100 * cost_after(card(), gaps[..20 * size], later) <= 101 * least_cost(card(), later)
}

test "a rest that just outlasts the timeout costs no more than staying on" {
  gaps = bursts(20, each(128, 1024), 10_001us, () => 1us)
  expect cost_after(beacon(), gaps, gaps) <= gaps.sum(gap => gap.micros()) * 1000
}

// README.md gives this limit.
test "the rests between much longer bursts are left to the timeout" {
  gaps = bursts(5, 2048, 10_001us, () => 1us)
  expect 100 * cost_after(beacon(), gaps, gaps) / (gaps.sum(gap => gap.micros()) * 1000) == 182
}

test "a very old habit is given up promptly" {
  expect cost_after(beacon(), List.filled(100_000, 20ms), List.filled(500, 2ms))
    <= 15 * millijoule / 10
  expect cost_after(beacon(), List.filled(100_000, 2ms), List.filled(500, 20ms))
    <= 65 * millijoule / 10
}

// A rest is from 4 to 100 break-even times, and the gaps of a burst vary up to a hundredth of one.
test "any burst of up to 1,024 is learned, however its gaps vary" (seed: u64) {
  var rng = random.new(seed)
  break_even = 1000 << rng.below(20)
  device = Device { ..beacon(), states: [state(0, 0, 0, break_even)] }
  size = 1024 - any_amount(edit rng, 11)
  rest = (4 + rng.below(97)) * break_even * 1us
  burst = bursts(1, size, rest, () => (rng.below(break_even / 100) >> rng.below(8)) * 1us)

  // It joins in partway through a burst, so that the rests meet the halving at any point.
  later = burst + burst + burst
  used = cost_after(device, burst[rng.below(size)..] + burst, later)
  expect 100 * used <= 102 * least_cost(device, later)
}
