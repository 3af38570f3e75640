// Checks that a move to a deeper state repays all that it adds to the board's energy.
import power { Device, DeviceId, Report, SleepState, Span }
import ./boards { Bursts, bus, lamp, manager_of, millijoule, mux, report_after, run, state, story }

fn link() -> Device {
  Device { name: "link", microwatts: 5000, states: [state(5, 10, 50, 5)] }
}

fn sensor(above: DeviceId = DeviceId(0)) -> Device { boards.sensor(above, wake_limit: none) }

fn flash() -> Device {
  states: List<SleepState> = [state(30, 10, 30, 5), state(1, 100, 10_000, 50)]
  Device { name: "flash", microwatts: 3000, states, bus: DeviceId(0) }
}

// The last device is read 2,000 times.
fn read_every(period: Span, devices: [Device]) -> Report {
  readings = Bursts { id: devices.size - 1, size: 1, spacing: 0s, period, service_time: 500us }
  report_after(devices, readings, 2000 * period)
}

test "a sensor on a quick link stays in light between readings" {
  report = read_every(200ms, [link(), sensor()])
  expect report.picojoules() < 135 * millijoule / 10 and report.devices[1].sleeps <= 2010
  expect read_every(500ms, [link(), sensor()]).picojoules() < 24 * millijoule
}

test "so does a flash on a slower bus" {
  expect read_every(2s, [bus(), flash()]).picojoules() < 173 * millijoule
}

test "and a sensor whose link is beyond a mux" {
  expect read_every(200ms, [link(), mux(), sensor(DeviceId(1))]).picojoules()
    < 137 * millijoule / 10
}

test "it goes straight to deep if the readings are far apart" {
  report = read_every(10s, [link(), sensor()])
  expect report.picojoules() < 167 * millijoule and report.devices[1].sleeps <= 2010
}

test "or if a lamp keeps the link on" {
  expect read_every(200ms, [link(), lamp(), sensor()]).devices[2].picojoules < 19 * millijoule / 10
}

test "a sensor that's left alone still goes deep" {
  var manager = manager_of([link(), sensor()])
  expect story(edit manager, 1.1s).any(line => line.ends_with("sensor enters 1"))
  run(edit manager, 2s)
  before = manager.report().picojoules()
  expect story(edit manager, 2s + 1h).is_empty()
  expect manager.report().picojoules() - before == 7 * 1h.micros()

  var alone = manager_of([Device { ..sensor(), bus: none }])
  expect story(edit alone, 1s).has("{42_670us} sensor enters 1")
}

test "and does so at once if the caller is done with it" {
  var manager = manager_of([link(), sensor()])
  run(edit manager, 10ms)
  manager.done_with(DeviceId(1))
  expect story(edit manager, 1s).has("{10_100us} sensor enters 1")
}
