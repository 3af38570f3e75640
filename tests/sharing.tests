// How a limit is divided between a device and its buses, and where the board then rests (rule 5).
import power { Device, DeviceId, SleepState, Span }
import /samples/boards {
  backplane, board_of, bus, button, lamp, manager_of, probe, radio, run, sensor, state,
  unlimited_sensor, without_deep,
}
import ./rig { Rig }
import ./runs { Load, millijoule, report_after, report_after_gaps }

const light = 0
const deep = 1

fn at_rest(devices: [Device]) -> Rig {
  var rig = Rig.new(board_of(devices))
  rig.settle()
  rig
}

fn ten_minutes_of(device: Device) -> i128 {
  report_after([bus(), device], [Load { id: 1, period: 1s }]).picojoules()
}

test "a sensor leaves room in its limit for its bus" {
  expect ten_minutes_of(sensor()) <= 25 * millijoule
  expect ten_minutes_of(sensor()) == ten_minutes_of(without_deep(sensor()))
  rig = at_rest([bus(), sensor()])
  expect rig.microwatts() == 17 and rig.state(1) == light
}

test "a changed limit is shared afresh" {
  var rig = at_rest([bus(), sensor(wake_limit: 3499us)])
  expect rig.microwatts() == 17
  for (limit, microwatts) in [(3500us, 7), (2ms, 17)] {
    rig.set_limit(1, limit)
    rig.settle()
    expect rig.microwatts() == microwatts
  }
}

test "where sharing gains nothing, the sensor goes deep" {
  expect at_rest([bus(), sensor(), lamp()]).microwatts() == 5102
  for (bus_microwatts, total, sensor_state) in [(14, 16, deep), (15, 17, deep), (16, 17, light)] {
    rig = at_rest([Device { ..bus(), microwatts: u32(bus_microwatts) }, sensor()])
    expect rig.microwatts() == total and rig.state(1) == sensor_state
  }
}

test "a sensor leaves room for two buses" {
  limit = each(3300us, 3500us, 4999us)
  expect at_rest([bus(), bus(DeviceId(0)), sensor(DeviceId(1), limit)]).microwatts() == 22
}

test "a tighter limit leaves alone a better arrangement that it could no longer enter" {
  var rig = at_rest([bus(), sensor(wake_limit: 3500us)])
  rig.set_limit(1, 3300us)
  rig.settle()
  expect rig.microwatts() == 7

  rig = at_rest([Device { ..bus(), microwatts: 14 }, sensor()])
  rig.set_limit(1, 1800us)
  rig.settle()
  expect rig.microwatts() == 16
}

test "a device waits to go deeper while its bus couldn't get back to sleep" {
  quick = without_deep(sensor())
  var rig = Rig.new(board_of([bus(), quick, unlimited_sensor()]))
  rig.wait(100ms)
  for (limit, microwatts) in [(1600us, 29), (2ms, 19)] {
    rig.set_limit(1, limit)
    rig.settle()
    expect rig.microwatts() == microwatts
  }
}

test "a bus has to save more than all its sensors give up" {
  sensors = List.filled(5, sensor())
  expect at_rest([Device { ..bus(), microwatts: 55 }] + sensors).state(5) == deep
  expect at_rest([Device { ..bus(), microwatts: 56 }] + sensors).microwatts() == 65
}

// Going from a nap to off would save the button 1uW, and cost its bus 300.
test "a device doesn't go deeper if that would keep its bus on for good" {
  nap = SleepState { name: "nap", microwatts: 1, entry_time: 0us, wake_time: 10us }
  off = SleepState { name: "off", microwatts: 0, entry_time: 0us, wake_time: 100us }
  for states in [[nap][..], [nap, off][..]] {
    devices = [backplane(), Device { ..button(DeviceId(0), wake_limit: 100us), states }]
    expect report_after_gaps(devices, [1h], [1]).devices[0].picojoules / 1h.micros() == 100
  }
}

test "a sensor has its limit to itself while the bus is busy, and then shares it again" {
  devices = [bus(), sensor(), probe()]
  loads = [Load { id: 2, period: 1ms, from: 1s, to: 20s }, Load { id: 2, period: 1s, from: 20s }]
  for (second, microwatts) in [(10s, 2), (21s, 12)] {
    before = report_after(devices, loads, second).devices[1].picojoules
    expect report_after(devices, loads, second + 1s).devices[1].picojoules - before
      == microwatts * 1s.micros()
  }
}

// Going deep would take 1,000s to repay, and each burst is over in 50ms.
test "an idle sensor doesn't go deep and back for each of another device's bursts" {
  dear = Device { ..sensor(), states: [sensor().states[0], state(2, 100, 1800, 10_000_000)] }
  loads = List.filled_by(5, burst => {
    from: Span = 1h + burst * 10s
    Load { id: 2, period: 25us, service_time: 0s, from, to: from + 50ms }
  })

  expect report_after([bus(), dear, probe()], loads, 2h).devices[1].sleeps == 1
}

test "a device that's reserved with no end counts as having no states" {
  var rig = at_rest([bus(), radio(), sensor()])
  expect rig.microwatts() == 18
  rig.reserve(1, rig.now)
  rig.settle()
  expect rig.microwatts() == 6002 and rig.state(2) == deep
  rig.release()
  rig.settle()
  expect rig.microwatts() == 18
}

test "brief reservations leave a neighbor asleep" {
  var manager = manager_of([bus(), radio(), sensor()])
  for second in 10..610 {
    _ = manager.reserve(DeviceId(1), second * 1s, second * 1s + 1ms)
  }

  while manager.next(610s) is some(event) {
    expect event.device != DeviceId(2) or event.action is not :begin_wake
  }

  expect manager.report().picojoules() <= 30 * millijoule
}

test "brief reservations with no end don't move a neighbor, even if it chooses a state during each" {
  var manager = manager_of([bus(), radio(), sensor()])
  for second in 10..110 {
    run(edit manager, second * 1s)
    reservation = manager.reserve(DeviceId(1), manager.now)
    manager.submit(DeviceId(2), 0, 1ms)
    run(edit manager, second * 1s + 100ms)
    manager.release(reservation)
  }

  run(edit manager, 1h)
  expect manager.report().devices[2].sleeps == 101
}

// The other radio's requests find the bus busy for long enough that it's given up each time.
test "brief reservations leave a neighbor asleep while another device keeps finding the bus busy" {
  var manager = manager_of([bus(), radio(), sensor(), radio()])
  for turn in 1..=20 {
    _ = manager.reserve(DeviceId(1), turn * 2s, turn * 2s + 800ms)
  }

  for number in 0..4200 {
    run(edit manager, number * 10ms)
    manager.submit(DeviceId(3), 0, 100us)
  }

  run(edit manager, 1h)
  expect manager.report().devices[2].sleeps == 1
}
