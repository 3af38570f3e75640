// When a device sleeps for the sake of the buses above it, and when it doesn't (rule 10).
import power { Device, DeviceId, Manager, SleepState, Span }
import random
import /samples/boards {
  bus, hub, lamp, manager_of, mux, probe, radio, run, state, tag, unlimited_sensor, without_deep,
}
import ./drawn { any_amount }
import ./runs { Load, millijoule, readings, report_after, scans, story }

test "a device sleeps for the sake of its bus" {
  expect report_after([bus(), probe()], [readings]).picojoules() <= 120 * millijoule
}

test "a probe doesn't sleep for a bus that a lamp or a busy neighbor keeps on" {
  expect report_after([bus(), probe(), lamp()], [readings]).devices[1].picojoules <= 13 * millijoule
  report = report_after([bus(), probe(), probe()], [readings, Load { id: 2, period: 1ms }])
  expect report.devices[1].picojoules <= 13 * millijoule
}

test "a probe doesn't sleep for a bus that a long request, a dear device or a tight limit keeps on" {
  dear = Device { ..probe(), states: [state(2, 100, 500, 100_000_000)] }
  for (other, load) in [
    (probe(), Load { id: 2, period: 1h, service_time: 1h, from: 1s }),
    (dear, Load { id: 2, period: 1s }),
    (Device { ..probe(), wake_limit: 1ms }, Load { id: 2, period: 1h }),
  ] {
    expect report_after([bus(), probe(), other], [readings, load]).devices[1].picojoules
      <= 13 * millijoule
  }
}

// Ten seconds of the bus cost 50mJ.
test "a probe sleeps for its bus again once a busy neighbor has stopped" {
  loads = [readings, Load { id: 2, period: 1ms, from: 10s, to: 20s }]
  expect report_after([bus(), probe(), probe()], loads).picojoules() <= 170 * millijoule
}

test "two devices don't each stay awake because of the other" {
  loads = [readings, Load { ..readings, id: 2, from: each(0ms, 50ms) }]
  expect report_after([bus(), probe(), probe()], loads).picojoules() <= 2 * 120 * millijoule
}

// Deep would save the sensor 0.6uJ in each gap, and its slow wake would cost the bus 9.
test "a state has to repay keeping the bus on while it wakes" {
  expect report_after([bus(), unlimited_sensor()], [readings]).picojoules()
    == report_after([bus(), without_deep(unlimited_sensor())], [readings]).picojoules()
}

fn tag_on_mux() -> List<Device> { [bus(), mux(), tag(DeviceId(1))] }

const tag_scans = Load { ..scans, id: 2 }

test "a tag sleeps between its bursts for a bus that's beyond a mux" {
  expect report_after(tag_on_mux(), [tag_scans]).picojoules() < 470 * millijoule
}

test "a tag sleeps between its bursts for its bus's deeper state" {
  two_states = Device { ..bus(), states: [state(4990, 1, 1, 0)] + bus().states }
  expect report_after([two_states, tag()], [scans]).picojoules() < 470 * millijoule
}

test "a tag with no requests at all sleeps for a bus that's beyond a mux" {
  var manager = manager_of(tag_on_mux())
  expect story(edit manager, 0.3s).count(line => line.ends_with("is asleep")) == 3
  expect story(edit manager, 1h).is_empty()
}

test "a tag doesn't sleep between its bursts for a bus that a lamp keeps on" {
  expect report_after(tag_on_mux() + [lamp()], [tag_scans]).devices[2].picojoules == 12 * millijoule
}

fn next_shutdown(edit manager: Manager<Int>, id: Int) -> Span {
  while manager.next(100_000h) is some(event) {
    if Int(event.device) == id and event.action is :begin_sleep(_) { return event.at }
  }

  panic("it never slept")
}

// Each state may save almost nothing or almost all, and overtakes the one before it within 3ms.
fn quick_bus(edit rng: random.Rng, above: DeviceId?) -> Device {
  microwatts = u32(1 + any_amount(edit rng, 14))
  wake = rng.below(20)
  var states = List<SleepState>(), draw = microwatts, nanojoules = 0
  for _ in 0..=rng.below(3) {
    if draw == 0 { break }
    saved = 1 + rng.below(1 + (Int(draw) - 1) / (1 << rng.below(8)))
    draw -= u32(saved)
    nanojoules += saved * rng.below(3)
    states.push(state(draw, 1, wake, nanojoules))
  }

  Device { name: "bus", microwatts, states, bus: above }
}

fn most_saved(device: Device) -> Int {
  device.microwatts - (device.states.last()?.microwatts else device.microwatts)
}

// The burst is too long for its buses to still be counted when it ends.
test "an idle device sleeps as soon as that would have repaid with all its buses" (seed: u64) {
  var rng = random.new(seed), chain = List<Device>()
  count = 1 + rng.below(4)
  for id in 0..count {
    chain.push(quick_bus(edit rng, if id == 0 { none } else { DeviceId(id - 1) }))
  }

  nanojoules = 1_000_000 + any_amount(edit rng, 30)
  chain.push(tag(DeviceId(count - 1), nanojoules))

  var manager = manager_of(chain)
  for _ in 0..each(0, 1100) {
    manager.submit(DeviceId(count), 0, 1us)
    run(edit manager, manager.now + 1us)
  }

  repaid_at = manager.now + nanojoules * 1000 / chain.sum(most_saved) * 1us
  expect repaid_at <= next_shutdown(edit manager, count) <= repaid_at + 3ms
}

// It has learned to sit out 131ms, and then to sleep for the bus.
test "an idle device stops counting a bus that's kept on while it waits" {
  var manager = manager_of(tag_on_mux() + [radio()])
  for number in 0..20 {
    run(edit manager, 10s + number * 100ms)
    manager.submit(DeviceId(2), number, 0s)
  }

  idle_since = manager.now
  run(edit manager, idle_since + 50ms)
  var left_alone = copy manager
  expect next_shutdown(edit left_alone, 2) == idle_since + 131_072us

  if each(false, true) {
    manager.set_wake_limit(DeviceId(0), 1ms)
  } else {
    _ = manager.reserve(DeviceId(3), manager.now)
  }

  expect next_shutdown(edit manager, 2) > idle_since + 33s
}

const samples = Load { id: 1, period: 300s, size: 1000, spacing: 100ms }

test "a probe sleeps within its bursts for a hub's light state, though the rests suit its deep one" {
  rest = each(200s, 20_000s)
  report =
    report_after([hub(), probe()], [Load { ..samples, period: 100s + rest }], 20 * (100s + rest))
  expect report.devices[1].sleeps > 19_990
  if rest == 200s { expect report.picojoules() < 2500 * millijoule }
}

test "a probe sleeps within its bursts for its own bus, though the rests suit the bus above that" {
  top = Device { ..hub(), microwatts: 500, states: hub().states[1..] }
  devices = [top, bus(DeviceId(0)), probe(DeviceId(1))]
  expect report_after(devices, [Load { ..samples, id: 2 }], 6000s).picojoules() < 2800 * millijoule
}

// Its states may take from microseconds to hours to repay, in any order.
fn any_bus(edit rng: random.Rng, above: DeviceId?) -> Device {
  var device = quick_bus(edit rng, above)
  for edit it in device.states { it.nanojoules = any_amount(edit rng, 28) }
  device
}

// The most that a chain could save in a gap if its lowest device, which is last, sleeps. It tries
// every state of every bus, and leaving each on.
fn most_picojoules_saved(chain: [Device], gap: Duration) -> Int {
  lowest = chain.last() else return 0
  savings = lowest.states.map(it => {
    asleep = gap - it.entry_time - it.wake_time
    own = (lowest.microwatts - it.microwatts) * asleep.micros() - it.nanojoules * 1000
    own + max(most_picojoules_saved(chain[..chain.size - 1], asleep), 0)
  })

  savings.max() else 0
}

// Gaps that are within a factor of two of the break-even may go either way.
test "a device sleeps in a burst if any states of its buses would repay, whatever the rests suit" (
  seed: u64,
) {
  var rng = random.new(seed), chain = List<Device>()
  count = 1 + rng.below(4)
  for id in 0..count {
    chain.push(any_bus(edit rng, if id == 0 { none } else { DeviceId(id - 1) }))
  }

  chain.push(tag(DeviceId(count - 1), 2000 + any_amount(edit rng, 20)))
  rest = (100 << rng.below(12)) * 1s
  load = Load { id: count, size: 50, spacing: 100ms, period: 5s + rest, service_time: 0s }

  sleeps = report_after(chain, [load], 4 * load.period).devices[count].sleeps
    - report_after(chain, [load], 2 * load.period).devices[count].sleeps
  if most_picojoules_saved(chain, 50ms) > 0 { expect sleeps == 100 }
  if most_picojoules_saved(chain, 200ms) <= 0 { expect sleeps <= 2 }
}

test "a light state counts from beyond more buses than there are tiers for" {
  muxes = List.filled_by(each(5, 40), id => mux(DeviceId(id)))
  id = muxes.size + 1
  report =
    report_after([hub()] + muxes + [tag(DeviceId(id - 1), 200_000)], [Load { ..samples, id }], 900s)
  expect report.devices[id].sleeps > 2990
}

// Deep would save the sensor 0.6uJ in each gap of a burst, and its slow wake would cost the hub 8.
// It's only worth that while a rest is fresh in its memory.
test "a state has to repay keeping a hub out of its light state" {
  report = report_after([hub(), unlimited_sensor()], [samples], 3000s)
  expect report.devices[1].time_asleep > 3000s - 10_000 * (500us + 60us) - 300 * 1900us
}
