// Checks that a state that a bus can never enter costs nothing.
import power { DeviceId }
import ./boards {
  Bursts, camera, hub, lamp, manager_of, millijoule, report_after, run, run_bursts, sensor, story,
}

const frames = Bursts { id: 1, size: 100, spacing: 10ms, period: 4s }

test "a camera goes deep on a hub whose limit rules out off, and the hub follows when that's lifted" {
  var manager = manager_of([hub(wake_limit: 1ms), camera()])
  run_bursts(edit manager, frames, 600s)
  expect manager.report().picojoules() < 1300 * millijoule

  manager.set_wake_limit(DeviceId(0), none)
  run(edit manager, 1h)
  before = manager.report().picojoules()
  expect story(edit manager, 2h).is_empty()
  expect manager.report().picojoules() - before == 6 * 1h.micros()
}

test "and on a hub that a lamp keeps on" {
  expect report_after([hub(), camera(), lamp()], frames).devices[1].picojoules < 960 * millijoule
}

test "as does an idle sensor" {
  var manager = manager_of([hub(), sensor(wake_limit: none), lamp()])
  expect story(edit manager, 50ms).any(line => line.ends_with("sensor enters 1"))
}
