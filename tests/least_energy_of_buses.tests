// Compares what buses use with the least that knowing every gap in advance could have used. Most of
// these look at the buses' own energy, so that a device's saving can't hide their loss.
import power { Device, DeviceId, Report, SleepState, Span }
import random
import /samples/boards { backplane, button, state, tree_of }
import ./drawn { any_amount }
import ./runs { Load, picojoules_once_learned, readings, report_after_gaps }

// What's below a bus: how long it takes to fall asleep and to wake, what the buses among it draw
// while they're asleep, and how much of its wake limit it leaves.
data Below { entry: Duration, wake: Duration, microwatts: Int = 0, budget: Duration = 1h }

// The least that a chain of buses could use from one request to the next, knowing the gap. The
// lowest bus is last.
fn least_picojoules(buses: [Device], gap: Duration, below: Below) -> Int {
  lowest = buses.last() else return 0
  var least = buses.sum(it => Int(it.microwatts)) * (gap + below.wake).micros()
  for state in lowest.states {
    entry = below.entry + state.entry_time
    wake = below.wake + state.wake_time
    if entry > gap or state.entry_time + state.wake_time > below.budget { continue }

    own = Int(lowest.microwatts) * (entry + wake).micros()
      + Int(state.microwatts) * (gap - entry).micros()
      + state.nanojoules * 1000
      + below.microwatts * state.wake_time.micros()
    next = Below {
      entry,
      wake,
      microwatts: below.microwatts + state.microwatts,
      budget: below.budget - state.wake_time,
    }

    least = min(least, own + least_picojoules(buses[..buses.size - 1], gap, next))
  }

  least
}

const button_times = Below { entry: 5us, wake: 10us }

// The buses come first on the board.
fn percent_of_least(report: Report, buses: [Device], gaps: [Duration], below: Below) -> Int {
  Int(
    100 * report.devices[..buses.size].sum(it => it.picojoules)
      / gaps.sum(gap => least_picojoules(buses, gap, below))
  )
}

fn backplanes(count: Int) -> List<Device> { tree_of(List.filled(count, backplane()), fan_out: 1) }

fn percent_on_chain(size: Int, gaps: [Duration], limit: Span? = none) -> Int {
  report = report_after_gaps(backplanes(size) + [button(DeviceId(size - 1), limit)], gaps, [size])
  percent_of_least(report, backplanes(size), gaps, Below {
    ..button_times,
    budget: (limit else 1h) - 10us,
  })
}

test "one, two or three buses cost little more than the least, if a gap clearly suits one state" {
  gap = each(20us, 100us, 2ms, 15ms, 30ms, 10s)
  expect percent_on_chain(each(1..=3), List.filled(500, gap)) == 100
}

// Gating overtakes staying on at 35us and more, depending on the buses below.
test "buses cost within 38% of the least where one state overtakes another" {
  size = each(1..=3)
  for micros in List.filled_by(70, step => 20 + step) + [21_000, 23_000, 24_580, 24_790, 25_000] {
    expect 100 <= percent_on_chain(size, List.filled(200, micros * 1us)) <= 137
  }
}

test "buses stay on through a burst, and sleep in the rest after it" {
  var rng = random.new(1)
  gaps = List.filled_by(2000, _ => if rng.below(10) == 0 { 1s } else { (16 + rng.below(14)) * 1us })
  expect 100 <= percent_on_chain(each(1..=3), gaps) <= 101
}

test "a bus follows a change of habit" {
  gaps = List.filled(500, 100ms) + List.filled(500, 2ms) + List.filled(500, 100ms)
  expect 100 <= percent_on_chain(1, gaps) <= 105
}

test "buses use all the room that a limit leaves them" {
  limit = each(39us, 40us, 60us, 509us, 510us, 810us)
  expect percent_on_chain(each(1..=3), List.filled(500, 1s), limit) == 100
}

// Each button's own gaps are long enough for off, which would be a poor choice for the bus.
test "a bus goes by the gaps between all of its devices' requests" {
  gaps = List.filled(1000, each(2ms, 10ms))
  report = report_after_gaps(
    [backplane()] + List.filled(20, button(DeviceId(0))),
    gaps,
    List.filled_by(20, id => Size(id + 1)),
  )
  expect percent_of_least(report, [backplane()], gaps, button_times) == 100
}

// The button would lose by sleeping, though its bus would gain far more.
test "a device that's better off awake sleeps for its bus" {
  off = SleepState { name: "off", microwatts: 0, entry_time: 5us, wake_time: 10us, nanojoules: 20 }
  tiny = Device { ..button(), microwatts: 1, states: [off] }
  gaps = List.filled(500, 10ms)
  report = report_after_gaps([backplane(), tiny], gaps, [1])
  expect percent_of_least(report, [backplane()], gaps, button_times) == 100
}

// What a chain uses in one period if all of it sleeps as soon as it can. The lowest device is last.
fn cost_asleep(chain: [Device], period: Span) -> Int {
  var total = 0, awake = 0
  for device in reverse chain {
    off = device.states[0]
    awake += (off.entry_time + off.wake_time).micros()
    total += awake * device.microwatts + (period.micros() - awake) * off.microwatts
    total += off.nanojoules * 1000
  }

  total
}

// Any of them may be better off awake, when it's taken by itself. A gap can be half as long again
// as it's read, so a bus that only just repays may stay on.
test "a chain costs within 50% of sleeping in every gap, or in none" (seed: u64) {
  var rng = random.new(seed), chain = List<Device>()
  for id in 0..2 + rng.below(3) {
    off = state(0, rng.below(200), rng.below(2000), any_amount(edit rng, 18))
    above: DeviceId? = if id == 0 { none } else { DeviceId(id - 1) }
    microwatts = u32(1 + any_amount(edit rng, 14))
    chain.push(Device { name: "", microwatts, states: [off], bus: above })
  }

  load = Load { ..readings, id: chain.size - 1, service_time: 0s, from: 100ms }
  used = picojoules_once_learned(chain, load, 10s)
  always_on = chain.sum(device => Int(device.microwatts)) * 10s.micros()
  asleep = 100 * cost_asleep(chain, 100ms)
  expect 2 * used <= 3 * min(asleep, always_on)
  is_close = 2 * max(asleep, always_on) < 3 * min(asleep, always_on)
  expect used <= always_on or is_close
}
