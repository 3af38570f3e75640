// Checks that a device counts what its buses would save, but only while they can.
import power { Device, DeviceId, Span }
import random
import /samples/boards { bus, lamp, probe, sensor, state, unlimited_sensor, without_deep }
import ./drawn { any_amount }
import ./runs { Load, millijoule, picojoules_once_learned, readings, report_after }

test "a device sleeps for the sake of its bus" {
  expect report_after([bus(), probe()], [readings]).picojoules() <= 120 * millijoule
}

test "a probe doesn't sleep for a bus that a lamp or a busy neighbor keeps on" {
  expect report_after([bus(), probe(), lamp()], [readings]).devices[1].picojoules <= 13 * millijoule
  report = report_after([bus(), probe(), probe()], [readings, Load { id: 2, period: 1ms }])
  expect report.devices[1].picojoules <= 13 * millijoule
}

test "a probe doesn't sleep for a bus that a long request, a dear device or a tight limit keeps on" {
  dear = Device { ..probe(), states: [state(2, 100, 500, 100_000_000)] }
  for (other, load) in [
    (probe(), Load { id: 2, period: 1h, service_time: 1h, from: 1s }),
    (dear, Load { id: 2, period: 1s }),
    (Device { ..probe(), wake_limit: 1ms }, Load { id: 2, period: 1h }),
  ] {
    expect report_after([bus(), probe(), other], [readings, load]).devices[1].picojoules
      <= 13 * millijoule
  }
}

// Ten seconds of the bus cost 50mJ.
test "a probe sleeps for its bus again once a busy neighbor has stopped" {
  loads = [readings, Load { id: 2, period: 1ms, from: 10s, to: 20s }]
  expect report_after([bus(), probe(), probe()], loads).picojoules() <= 170 * millijoule
}

test "two devices don't each stay awake because of the other" {
  loads = [readings, Load { ..readings, id: 2, from: each(0ms, 50ms) }]
  expect report_after([bus(), probe(), probe()], loads).picojoules() <= 2 * 120 * millijoule
}

// Deep would save the sensor 0.6uJ in each gap, and its slow wake would cost the bus 9.
test "a state has to repay keeping the bus on while it wakes" {
  expect report_after([bus(), unlimited_sensor()], [readings]).picojoules()
    == report_after([bus(), without_deep(unlimited_sensor())], [readings]).picojoules()
}

test "a sensor has its limit to itself while the bus is busy, and then shares it again" {
  devices = [bus(), sensor(), probe()]
  loads = [Load { id: 2, period: 1ms, from: 1s, to: 20s }, Load { id: 2, period: 1s, from: 20s }]
  for (second, microwatts) in [(10s, 2), (21s, 12)] {
    before = report_after(devices, loads, second).devices[1].picojoules
    expect report_after(devices, loads, second + 1s).devices[1].picojoules - before
      == microwatts * 1s.micros()
  }
}

// Going deep would take 1,000s to repay, and each burst is over in 50ms.
test "an idle sensor doesn't go deep and back for each of another device's bursts" {
  dear = Device { ..sensor(), states: [sensor().states[0], state(2, 100, 1800, 10_000_000)] }
  loads = List.filled_by(5, burst => {
    from: Span = 1h + burst * 10s
    Load { id: 2, period: 25us, service_time: 0s, from, to: from + 50ms }
  })

  expect report_after([bus(), dear, probe()], loads, 2h).devices[1].sleeps == 1
}

// What a chain uses in one period if all of it sleeps as soon as it can. The lowest device is last.
fn cost_asleep(chain: [Device], period: Span) -> Int {
  var total = 0, awake = 0
  for device in reverse chain {
    off = device.states[0]
    awake += (off.entry_time + off.wake_time).micros()
    total += awake * device.microwatts + (period.micros() - awake) * off.microwatts
    total += off.nanojoules * 1000
  }

  total
}

// Any of them may be better off awake, when it's taken by itself. A gap can be half as long again
// as it's read, so a bus that only just repays may stay on.
test "a chain costs within 50% of sleeping in every gap, or in none" (seed: u64) {
  var rng = random.new(seed), chain = List<Device>()
  for id in 0..2 + rng.below(3) {
    off = state(0, rng.below(200), rng.below(2000), any_amount(edit rng, 18))
    above: DeviceId? = if id == 0 { none } else { DeviceId(id - 1) }
    microwatts = u32(1 + any_amount(edit rng, 14))
    chain.push(Device { name: "", microwatts, states: [off], bus: above })
  }

  load = Load { ..readings, id: chain.size - 1, service_time: 0s, from: 100ms }
  used = picojoules_once_learned(chain, load, 10s)
  always_on = chain.sum(device => Int(device.microwatts)) * 10s.micros()
  asleep = 100 * cost_asleep(chain, 100ms)
  expect 2 * used <= 3 * min(asleep, always_on)
  is_close = 2 * max(asleep, always_on) < 3 * min(asleep, always_on)
  expect used <= always_on or is_close
}

// The one chain in 20,000 drawn that lost by it. README.md gives this as a wrong guess.
test "near the break-even, a device can pay for a bus that then stays on" {
  chain = [
    Device { ..bus(), microwatts: 12, states: [state(0, 83, 168, 17)] },
    Device { ..bus(DeviceId(0)), microwatts: 898, states: [state(0, 61, 989, 83_121)] },
    Device { ..bus(DeviceId(1)), microwatts: 2, states: [state(0, 47, 1747, 1277)] },
  ]

  load = Load { ..readings, id: 2, service_time: 0s, from: 100ms }
  expect 10_000 * picojoules_once_learned(chain, load, 10s) / (912 * 10s.micros()) == 10_009
}
