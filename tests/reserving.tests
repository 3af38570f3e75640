// Reserving and releasing a device, and what that teaches it and its buses.
import power { BadReservation, Device, DeviceId, Manager, Span }
import /samples/boards {
  bus, gps, manager_of, modem, radio, run, sensor, state, tag, unlimited_sensor,
}
import ./runs { end_of_time, millijoule, story, wakes }

const bus_id = DeviceId(0)
const gps_id = DeviceId(1)

fn gps_on_bus(at: Span = 0s) -> Manager<Int> {
  var manager = manager_of([bus(), gps()])
  run(edit manager, at)
  manager
}

// For each device, its time reserved and how many reservations are outstanding.
fn reserved(manager: Manager<Int>) -> List<(Duration, Int)> {
  manager.report().devices.map(usage => (usage.time_reserved, usage.outstanding_reservations))
}

fn reserve_every_ten_seconds(edit manager: Manager<Int>, device: DeviceId) {
  for turn in 1..=100 {
    expect manager.reserve(device, turn * 10s, turn * 10s + 20ms).ready_at == turn * 10s
  }
}

test "a periodic GPS never waits, and uses no more for that" {
  var manager = gps_on_bus()
  reserve_every_ten_seconds(edit manager, gps_id)
  expect wakes(edit manager, 10s) == ["9.6985s bus wakes", "9.7s gps wakes"]
  for turn in 1..=100 {
    run(edit manager, turn * 10s)
    manager.submit(gps_id, turn, 20ms)
    expect story(edit manager, turn * 10s) == ["{turn * 10s} gps starts {turn}"]
  }

  run(edit manager, 1005s)
  report = manager.report()
  expect report.devices[1].held_requests == 0 and report.picojoules() <= 1230 * millijoule
  expect reserved(manager) == [(0s, 0), (2s, 0)]
}

test "a reservation from now is ready when a request would have power" {
  var manager = gps_on_bus(at: 10s)
  expect manager.reserve(gps_id, 10s).ready_at == 10.3015s
  expect wakes(edit manager, 11s) == ["10s bus wakes", "10.0015s gps wakes"]
  expect reserved(manager)[1] == (698.5ms, 1)
}

test "a reservation that would be over by its ready time is refused" {
  var manager = gps_on_bus(at: 10s)
  expect manager.reserve(
    gps_id,
    10.1s,
    each(0s, 10.1s, 10.3015s),
  ) fails BadReservation.ends_too_soon(10.3015s)
  expect story(edit manager, 1h).is_empty()

  manager = gps_on_bus(at: 10s)
  expect manager.reserve(gps_id, 10.1s, 10.301501s).ready_at == 10.3015s
}

test "a reservation that couldn't be ready before the clock runs out is refused" {
  var manager = gps_on_bus(at: end_of_time - 301_499us)
  expect manager.reserve(gps_id, manager.now) fails :never_ready
}

test "a microsecond to spare before a reservation is spent asleep" {
  var manager = gps_on_bus(at: 10s)
  expect manager.reserve(gps_id, 10.301501s, 11s).ready_at == 10.301501s
  expect wakes(edit manager, 11s) == ["10.000001s bus wakes", "10.001501s gps wakes"]
}

test "a release ends just its own reservation" {
  var manager = gps_on_bus()
  first = manager.reserve(gps_id, 20s, 30s)
  second = manager.reserve(gps_id, 25s)
  third = manager.reserve(gps_id, 60s, 61s)
  expect story(edit manager, 26s).last() == "20s gps is on"
  manager.release(first)
  expect story(edit manager, 27s).is_empty()
  manager.release(first)
  expect story(edit manager, 35s).is_empty() and reserved(manager)[1] == (15s, 2)
  expect story(edit manager, 40s).is_empty()
  manager.release(second)
  expect reserved(manager)[1] == (20s, 1)
  expect wakes(edit manager, 59.699s) == ["59.6985s bus wakes"]
  manager.release(third)
  expect story(edit manager, 24h)
    == ["59.7s bus is on", "59.7s bus enters 0", "59.7002s bus is asleep"]
}

test "a release calls off a wake that's due at that very time" {
  var manager = gps_on_bus(at: 10s)
  reservation = manager.reserve(gps_id, 20s)
  expect manager.next(20s)?.action is some(:begin_wake)
  expect manager.next(20s)?.action is some(:end_wake) and manager.now == 19.7s
  manager.release(reservation)
  expect wakes(edit manager, 1h).is_empty()
}

test "a bus wakes for whichever device needs it first" {
  radio_id = DeviceId(2)
  var manager = manager_of([bus(), gps(), radio()])
  _ = manager.reserve(radio_id, 19.9s, 21s)
  _ = manager.reserve(gps_id, 20s, 21s)
  _ = manager.reserve(bus_id, 30s, 31s)
  if each(false, true) {
    run(edit manager, 15s)
    manager.submit(radio_id, 0, 1ms)
    expect story(edit manager, 16s).has("15.0035s radio starts 0")
  }

  expect wakes(edit manager, 1h)
    == ["19.6985s bus wakes", "19.7s gps wakes", "19.898s radio wakes", "29.9985s bus wakes"]
}

// The GPS would repay its sleep in 325,007us by itself, and in 322,451us with its bus.
test "a device stays on between two reservations, unless a sleep would repay" {
  (gap, sleeps) = each((250ms, 0), (310ms, 0), (322_450us, 0), (322_451us, 1), (1s, 1))
  var manager = gps_on_bus()
  reserve_every_ten_seconds(edit manager, gps_id)
  start = 1000.02s + gap
  _ = manager.reserve(gps_id, start, start + 20ms)
  run(edit manager, 1000s)
  lines = story(edit manager, start)
  expect lines.count(line => line.ends_with("gps enters 0")) == sleeps
  if sleeps > 0 { expect lines.last() == "{start} gps is on" }
}

test "a device takes a lighter state if there's only time for that before a reservation" {
  sensor_id = DeviceId(0)
  var manager = manager_of([Device { ..unlimited_sensor(), bus: none }])
  reserve_every_ten_seconds(edit manager, sensor_id)
  _ = manager.reserve(sensor_id, 1000.0215s, 1000.0415s)
  run(edit manager, 990s)
  expect story(edit manager, 1000s)[0] == "{990.02s} sensor enters 1"
  expect story(edit manager, 1000.0215s) == [
    "{1000.02s} sensor enters 0",
    "{1000.02001s} sensor is asleep",
    "{1000.02145s} sensor wakes",
    "{1000.0215s} sensor is on",
  ]
}

// With no history, the sensor moves from light to deep after 42.62ms, which is that move's
// break-even.
test "a sleeper only wakes to go deeper if the move would repay in time" {
  var manager = manager_of([Device { ..unlimited_sensor(), bus: none }])
  (start, count) = each((85_289us, 1), (85_290us, 2))
  _ = manager.reserve(DeviceId(0), start)
  expect wakes(edit manager, 1h).size == count
}

test "a reservation that's made during a wake to go deeper turns the device back" {
  var manager = manager_of([Device { ..unlimited_sensor(), bus: none }])
  expect wakes(edit manager, 42.63ms) == ["42.62ms sensor wakes"]
  _ = manager.reserve(DeviceId(0), 44ms)
  expect story(edit manager, 42.67ms) == ["42.67ms sensor is on", "42.67ms sensor enters 0"]
}

test "a state that takes no time isn't entered during a reservation" {
  var manager = manager_of([Device { name: "led", microwatts: 1, states: [state(0, 0, 0, 0)] }])
  run(edit manager, 1s)
  _ = manager.reserve(DeviceId(0), 2s, 3s)
  expect story(edit manager, 1h)
    == ["2s led wakes", "2s led is on", "3s led enters 0", "3s led is asleep"]
}

test "the pauses within a reservation teach nothing" {
  var manager = gps_on_bus()
  for turn in 1..=20 { _ = manager.reserve(gps_id, turn * 10s, turn * 10s + 1s) }
  for turn in 1..=20 {
    for number in 0..2000 {
      run(edit manager, turn * 10s + number * 500us)
      manager.submit(gps_id, number, 100us)
    }

    end = turn * 10s + 1s
    expect story(edit manager, end).last() == "{end} gps enters 0"
  }

  expect manager.report().devices[1].held_requests == 0
}

// If the bus were given up as busy, the sensor would take back its room and go deep.
test "the pauses within a reservation teach a bus nothing, whether it or its device is reserved" {
  radio_id = DeviceId(1)
  var manager = manager_of([bus(), radio(), sensor()])
  _ = manager.reserve(each(bus_id, radio_id), 10s, 15s)
  var lines = List<Text>()
  for number in 0..5000 {
    lines += wakes(edit manager, 10s + number * 1ms)
    manager.submit(radio_id, number, 100us)
  }

  lines += wakes(edit manager, 1h)
  expect not lines.any(line => line.contains("sensor"))
}

// It takes 5s to repay a sleep by itself, and 23ms with its bus.
fn cheap_tag() -> Device { tag(nanojoules: 100_000) }

test "a device learns to sleep for its bus between reservations, unless they leave no lulls" {
  (neighbors_time, sleeps) = each((1ms, 100), (999ms, 0))
  var manager = manager_of([bus(), cheap_tag(), radio()])
  for second in 1..=300 {
    _ = manager.reserve(DeviceId(1), second * 1s, second * 1s + 1ms)
    _ = manager.reserve(DeviceId(2), second * 1s, second * 1s + neighbors_time)
  }

  run(edit manager, 200s)
  expect story(edit manager, 300s).count(line => line.ends_with("tag enters 0")) == sleeps
}

// Its sleeps cost it more than they save, so they're only for the sake of the bus.
test "a device stops paying for a bus that a neighbor's reservation keeps on, as for a long request" {
  (is_reserved, is_neighbor_reserved) = (each(false, true), each(false, true))
  var manager = manager_of([bus(), cheap_tag(), radio()])
  for second in 1..=300 {
    run(edit manager, second * 1s)
    if second == 100 {
      if is_neighbor_reserved {
        _ = manager.reserve(DeviceId(2), manager.now, manager.now + 1h)
      } else {
        manager.submit(DeviceId(2), 0, 1h)
      }
    }

    if is_reserved {
      _ = manager.reserve(DeviceId(1), manager.now + 10ms, manager.now + 11ms)
    } else {
      manager.submit(DeviceId(1), 0, 1ms)
    }
  }

  expect manager.report().devices[1].sleeps == 132
}

test "a lull begins at a release, and not when the reservation would have ended" {
  var manager = manager_of([bus(), cheap_tag()])
  reservation = manager.reserve(DeviceId(1), 0s, 1h)
  expect story(edit manager, 1s).is_empty()
  manager.release(reservation)
  expect story(edit manager, 1.1s).any(line => line.ends_with("bus is asleep"))
}

test "a device that's released while it wakes goes straight back to sleep" {
  var manager = gps_on_bus()
  for turn in 1..=5 { _ = manager.reserve(gps_id, turn * 10s, turn * 10s + 20ms) }
  last = manager.reserve(gps_id, 60s, 60.02s)
  run(edit manager, 59.9s)
  manager.release(last)
  expect story(edit manager, 60s) == ["{60s} gps is on", "{60s} gps enters 0"]
}

test "another manager's handle ends a reservation that's just like its own" {
  var mine = manager_of([modem()]), other = manager_of([modem()])
  _ = mine.reserve(DeviceId(0), 1s)
  mine.release(other.reserve(DeviceId(0), 1s))
  expect mine.report().devices[0].outstanding_reservations == 0
}
