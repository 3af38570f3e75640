// Checks that a device that the caller is done with doesn't count against its buses once it's
// asleep.
import power { Device, DeviceId }
import ./boards { bus, manager_of, millijoule, run, sensor, story, tag }

// The tag would take 19.9s to repay a sleep, even with the bus.
const devices: List<Device> = [bus(), sensor(), tag(nanojoules: 100_000_000)]
const dear_tag = DeviceId(2)

test "a sensor leaves room for the bus beside a dear tag that I'm done with" {
  var manager = manager_of(devices)
  manager.done_with(dear_tag)
  lines = story(edit manager, 3ms)
  expect lines.count(line => line.ends_with("is asleep")) == 3
  expect lines.any(line => line.ends_with("sensor enters 0"))
  expect story(edit manager, 1h).is_empty()
}

test "and beside one that I'm done with after each request" {
  var manager = manager_of(devices)
  for turn in 1..=60 {
    manager.submit(dear_tag, turn, 1ms)
    manager.done_with(dear_tag)
    run(edit manager, turn * 10s)
  }

  expect manager.report().devices[0].picojoules < 10 * millijoule
}
