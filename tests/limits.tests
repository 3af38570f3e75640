// What a limit covers, and what happens when it changes. sharing.tests has how it's divided.
import power { Device, DeviceId, Span }
import /samples/boards { bridge, bus, dial, manager_of, napping_dial, run, sensor, state }
import ./runs { lines_with, story }

// Counts the devices that go to sleep when nothing happens.
fn sleepers(wake_limit: Span) -> Int {
  var manager = manager_of([bridge(), dial(wake_limit)])
  story(edit manager, 1s).count(line => line.contains("enters"))
}

test "a limit covers the bus too" {
  expect sleepers(299us) == 0 and sleepers(300us) == 2

  // A dial that shuts down instantly leaves nothing over for its bus.
  for (limit, last) in [(249us, "0.2ms dial is asleep"), (250us, "0.27ms bridge is asleep")] {
    var manager = manager_of([bridge(), Device { ..dial(limit), states: [state(0, 0, 200, 0)] }])
    expect story(edit manager, 1s).last() == last
  }
}

test "a limit covers only the wait for power, and not the wait behind earlier requests" {
  var manager = manager_of([bus(), sensor()])
  run(edit manager, 10s)
  for number in 0..3 { manager.submit(DeviceId(1), number, 5ms) }
  expect lines_with(edit manager, 11s, "starts")
    == ["10.00155s sensor starts 0", "10.00655s sensor starts 1", "10.01155s sensor starts 2"]
  usage = manager.report().devices[1]
  expect usage.held_requests == 3 and usage.longest_wait == 1550us
}

test "a tighter limit wakes only what's now too deeply asleep" {
  var manager = manager_of([bridge(), dial()])
  run(edit manager, 1ms)
  manager.set_wake_limit(DeviceId(1), 230us)
  expect story(edit manager, 2ms).is_empty()
  manager.set_wake_limit(DeviceId(1), 229us)
  expect story(edit manager, 3ms) == ["2ms bridge wakes", "2.03ms bridge is on"]
  manager.set_wake_limit(DeviceId(1), 199us)
  expect story(edit manager, 1h) == ["3ms dial wakes", "3.2ms dial is on"]
}

test "lifting a limit lets a device go deeper" {
  var manager = manager_of([bridge(), napping_dial()])
  manager.set_wake_limit(DeviceId(1), 20us)
  expect story(edit manager, 1ms) == ["0.02ms dial enters 0", "0.03ms dial is asleep"]
  manager.set_wake_limit(DeviceId(1), none)
  expect story(edit manager, 1010us)
    == ["1ms dial wakes", "1.01ms dial is on", "1.01ms dial enters 1"]
}
