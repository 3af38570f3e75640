// Checks that a device counts what its buses would save, but only while they can.
import power { Device, DeviceId, Manager, Report, Span }
import random
import ./boards { board_of, bus, lamp, millijoule, run, state }

// It breaks even after 167ms.
fn frugal(above: DeviceId = DeviceId(0)) -> Device {
  Device { name: "frugal", microwatts: 20, states: [state(2, 100, 500, 3000)], bus: above }
}

// A request for one device in every period, between two times.
data Load { id: Size, period: Span, service_time: Span = 500us, from: Span = 0s, to: Span = 1000h }

fn report_of(devices: [Device], loads: [Load], end: Span = 600s) -> Report {
  var manager = Manager<Int>.new(board_of(devices)), waiting = copy loads
  while waiting.find_min_by(load => load.from) is some(next) and waiting[next].from < end {
    run(edit manager, waiting[next].from)
    manager.submit(DeviceId(waiting[next].id), 0, waiting[next].service_time)
    waiting[next].from += waiting[next].period
    waiting.retain(load => load.from < load.to)
  }

  run(edit manager, end)
  manager.report()
}

const readings = Load { id: 1, period: 100ms }

test "a device sleeps for the sake of its bus" {
  expect report_of([bus(), frugal()], [readings]).picojoules() <= 120 * millijoule
}

test "but not if something else keeps the bus on" {
  expect report_of([bus(), frugal(), lamp()], [readings]).devices[1].picojoules <= 13 * millijoule
  report = report_of([bus(), frugal(), frugal()], [readings, Load { id: 2, period: 1ms }])
  expect report.devices[1].picojoules <= 13 * millijoule
}

// What a chain uses in one period if all of it sleeps as soon as it can. The lowest device is last.
fn cost_asleep(chain: [Device], period: Span) -> Int {
  var total = 0, awake = 0
  for device in reverse chain {
    off = device.states[0]
    awake += (off.entry_time + off.wake_time).micros()
    total += awake * device.microwatts + (period.micros() - awake) * off.microwatts
    total += off.nanojoules * 1000
  }

  total
}

// Any of them may be better off awake, when it's taken by itself.
test "a chain sleeps in every gap, if that would save half of what it all uses" (seed: u64) {
  var rng = random.new(seed), chain = List<Device>()
  for id in 0..2 + rng.below(3) {
    off = state(0, rng.below(200), rng.below(2000), rng.below(1 << rng.below(18)))
    above: DeviceId? = if id == 0 { none } else { DeviceId(id - 1) }
    microwatts = u32(1 + rng.below(1 << rng.below(14)))
    chain.push(Device { name: "", microwatts, states: [off], bus: above })
  }

  loads = [Load { id: chain.size - 1, period: 100ms, service_time: 0s }]
  used = report_of(chain, loads, 20s).picojoules() - report_of(chain, loads, 10s).picojoules()
  always_on = chain.sum(device => Int(device.microwatts)) * 10s.micros()
  asleep = 100 * cost_asleep(chain, 100ms)
  expect used <= if 2 * asleep <= always_on { asleep } else { always_on }
}
