// Checks that a limit goes where it saves the board most.
import power { Device, DeviceId }
import /samples/boards {
  board_of, bus, lamp, manager_of, radio, run, sensor, unlimited_sensor, without_deep,
}
import ./rig { Rig }
import ./runs { Load, millijoule, report_after }

const light = 0
const deep = 1

fn at_rest(devices: [Device]) -> Rig {
  var rig = Rig.new(board_of(devices))
  rig.settle()
  rig
}

fn ten_minutes_of(device: Device) -> i128 {
  report_after([bus(), device], [Load { id: 1, period: 1s }]).picojoules()
}

test "a sensor leaves room in its limit for its bus" {
  expect ten_minutes_of(sensor()) <= 25 * millijoule
  expect ten_minutes_of(sensor()) == ten_minutes_of(without_deep(sensor()))
  rig = at_rest([bus(), sensor()])
  expect rig.microwatts() == 17 and rig.state(1) == light
}

test "a changed limit is shared afresh" {
  var rig = at_rest([bus(), sensor(wake_limit: 3499us)])
  expect rig.microwatts() == 17
  for (limit, microwatts) in [(3500us, 7), (2ms, 17)] {
    rig.set_limit(1, limit)
    rig.settle()
    expect rig.microwatts() == microwatts
  }
}

test "where sharing gains nothing, the sensor goes deep" {
  expect at_rest([bus(), sensor(), lamp()]).microwatts() == 5102
  for (bus_microwatts, total, sensor_state) in [(14, 16, deep), (15, 17, deep), (16, 17, light)] {
    rig = at_rest([Device { ..bus(), microwatts: u32(bus_microwatts) }, sensor()])
    expect rig.microwatts() == total and rig.state(1) == sensor_state
  }
}

test "a sensor leaves room for two buses" {
  limit = each(3300us, 3500us, 4999us)
  expect at_rest([bus(), bus(DeviceId(0)), sensor(DeviceId(1), limit)]).microwatts() == 22
}

test "a tighter limit leaves alone a better arrangement that it could no longer enter" {
  var rig = at_rest([bus(), sensor(wake_limit: 3500us)])
  rig.set_limit(1, 3300us)
  rig.settle()
  expect rig.microwatts() == 7

  rig = at_rest([Device { ..bus(), microwatts: 14 }, sensor()])
  rig.set_limit(1, 1800us)
  rig.settle()
  expect rig.microwatts() == 16
}

test "a device waits to go deeper while its bus couldn't get back to sleep" {
  quick = without_deep(sensor())
  var rig = Rig.new(board_of([bus(), quick, unlimited_sensor()]))
  rig.wait(100ms)
  for (limit, microwatts) in [(1600us, 29), (2ms, 19)] {
    rig.set_limit(1, limit)
    rig.settle()
    expect rig.microwatts() == microwatts
  }
}

test "a bus has to save more than all its sensors give up" {
  sensors = List.filled(5, sensor())
  expect at_rest([Device { ..bus(), microwatts: 55 }] + sensors).state(5) == deep
  expect at_rest([Device { ..bus(), microwatts: 56 }] + sensors).microwatts() == 65
}

test "a device that's reserved with no end counts as having no states" {
  var rig = at_rest([bus(), radio(), sensor()])
  expect rig.microwatts() == 18
  rig.reserve(1, rig.now)
  rig.settle()
  expect rig.microwatts() == 6002 and rig.state(2) == deep
  rig.release()
  rig.settle()
  expect rig.microwatts() == 18
}

test "brief reservations leave a neighbor asleep" {
  var manager = manager_of([bus(), radio(), sensor()])
  for second in 10..610 {
    _ = manager.reserve(DeviceId(1), second * 1s, second * 1s + 1ms)
  }

  while manager.next(610s) is some(event) {
    expect event.device != DeviceId(2) or event.action is not :begin_wake
  }

  expect manager.report().picojoules() <= 30 * millijoule
}

test "brief reservations with no end don't move a neighbor, even if it chooses a state during each" {
  var manager = manager_of([bus(), radio(), sensor()])
  for second in 10..110 {
    run(edit manager, second * 1s)
    reservation = manager.reserve(DeviceId(1), manager.now)
    manager.submit(DeviceId(2), 0, 1ms)
    run(edit manager, second * 1s + 100ms)
    manager.release(reservation)
  }

  run(edit manager, 1h)
  expect manager.report().devices[2].sleeps == 101
}

// The other radio's requests find the bus busy for long enough that it's given up each time.
test "brief reservations leave a neighbor asleep while another device keeps finding the bus busy" {
  var manager = manager_of([bus(), radio(), sensor(), radio()])
  for turn in 1..=20 {
    _ = manager.reserve(DeviceId(1), turn * 2s, turn * 2s + 800ms)
  }

  for number in 0..4200 {
    run(edit manager, number * 10ms)
    manager.submit(DeviceId(3), 0, 100us)
  }

  run(edit manager, 1h)
  expect manager.report().devices[2].sleeps == 1
}
