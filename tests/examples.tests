// Small stories, with every event spelled out.
import power { Board, Device, DeviceId, Manager, SleepState, Span }

const bus = DeviceId(0)
const sensor = DeviceId(1)

// The bus's state breaks even after 50us, and the sensor's after 300us.
fn sensor_on_bus(wake_limit: Span? = none) -> Manager<Text> {
  gated = SleepState { name: "gated", microwatts: 0, entry_time: 20us, wake_time: 30us }
  off = SleepState { name: "off", microwatts: 0, entry_time: 100us, wake_time: 200us }
  manager_of([
    Device { name: "bus", microwatts: 100, states: [gated] },
    Device { name: "sensor", microwatts: 1000, states: [off], bus, wake_limit },
  ])
}

fn manager_of(devices: [Device]) -> Manager<Text> {
  var board = Board.new()
  for device in devices {
    _ = board.add(device) catch e { panic("{e}") }
  }

  Manager<Text>.new(board)
}

fn story(edit manager: Manager<Text>, until: Span) -> List<Text> {
  var lines = List<Text>()
  while manager.next(until) is some(event) {
    device = manager.board.devices[Int(event.device)]
    what = match event.action {
      :start(request) => "starts {request}"
      :finish => "finishes"
      :begin_sleep(state) => "enters {device.states[state].name}"
      :end_sleep => "is asleep"
      :begin_wake => "wakes"
      :end_wake => "is on"
    }

    lines.push("{event.at.micros()} {device.name} {what}")
  }

  lines
}

test "devices sleep from the bottom up, and wake from the top down" {
  var manager = sensor_on_bus()
  expect story(edit manager, 1ms) == [
    "300 sensor enters off",
    "400 sensor is asleep",
    "450 bus enters gated",
    "470 bus is asleep",
  ]

  manager.submit(sensor, "read", 5us)
  expect story(edit manager, 1234us) == [
    "1000 bus wakes",
    "1030 bus is on",
    "1030 sensor wakes",
    "1230 sensor is on",
    "1230 sensor starts read",
  ]
}

test "requests that arrive halfway through a shutdown are held and replayed in order" {
  var manager = sensor_on_bus()
  expect story(edit manager, 350us) == ["300 sensor enters off"]
  manager.submit(sensor, "a", 5us)
  manager.submit(sensor, "b", 0us)
  expect story(edit manager, 500us) == ["400 sensor is asleep", "400 sensor wakes"]
  manager.submit(sensor, "c", 5us)
  expect story(edit manager, 700us) == [
    "600 sensor is on",
    "600 sensor starts a",
    "605 sensor finishes",
    "605 sensor starts b",
    "605 sensor finishes",
    "605 sensor starts c",
    "610 sensor finishes",
  ]
}

test "a request is held while its bus is shutting down" {
  var manager = sensor_on_bus()
  _ = story(edit manager, 460us)
  manager.submit(sensor, "read", 5us)
  expect story(edit manager, 700us) == [
    "470 bus is asleep",
    "470 bus wakes",
    "500 bus is on",
    "500 sensor wakes",
    "700 sensor is on",
    "700 sensor starts read",
  ]
}

test "a request for a bus doesn't wake its devices" {
  var manager = sensor_on_bus()
  _ = story(edit manager, 1ms)
  manager.submit(bus, "scan", 5us)
  expect story(edit manager, 1s) == [
    "1000 bus wakes",
    "1030 bus is on",
    "1030 bus starts scan",
    "1035 bus finishes",
    "1035 bus enters gated",
    "1055 bus is asleep",
  ]
}

// Counts the devices that go to sleep when nothing happens.
fn sleepers(wake_limit: Span) -> Int {
  var manager = sensor_on_bus(wake_limit)
  story(edit manager, 1s).count(line => line.contains("enters"))
}

test "a limit covers the bus too" {
  expect sleepers(299us) == 0 and sleepers(300us) == 2

  // A sensor that shuts down instantly leaves nothing over for its bus.
  off = SleepState { name: "off", microwatts: 0, entry_time: 0us, wake_time: 200us }
  for (limit, last) in [(249us, "200 sensor is asleep"), (250us, "270 bus is asleep")] {
    var manager = manager_of([
      sensor_on_bus().board.devices[0],
      Device { name: "sensor", microwatts: 1000, states: [off], bus, wake_limit: limit },
    ])

    expect story(edit manager, 1s).last() == last
  }
}

test "after long gaps it sleeps at once, and when they turn short it stops" {
  var manager = sensor_on_bus()
  _ = story(edit manager, 1ms)
  manager.submit(sensor, "read", 5us)
  expect story(edit manager, 1400us).has("1235 sensor enters off")

  var sleeps = 0
  for _ in 0..100 {
    manager.submit(sensor, "read", 5us)
    sleeps += story(edit manager, manager.now + 200us).count(line => line.contains("sensor enters"))
  }

  // It takes one sleep to learn that gaps can be short, and one to learn how short.
  expect sleeps == 2
}

// A nap breaks even after 20us. Moving from there to off does after 422us, with the bus's share.
fn napping_sensor() -> Manager<Text> {
  devices = copy sensor_on_bus().board.devices
  nap = SleepState { name: "nap", microwatts: 250, entry_time: 10us, wake_time: 10us }
  off = SleepState { name: "off", microwatts: 0, entry_time: 45us, wake_time: 50us }
  manager_of([devices[0], Device { ..devices[1], states: [nap, off] }])
}

test "a nap that goes on and on becomes a deep sleep, by way of the bus" {
  var manager = napping_sensor()
  expect story(edit manager, 1h) == [
    "20 sensor enters nap",
    "30 sensor is asleep",
    "80 bus enters gated",
    "100 bus is asleep",
    "438 bus wakes",
    "468 bus is on",
    "468 sensor wakes",
    "478 sensor is on",
    "478 sensor enters off",
    "523 sensor is asleep",
    "523 bus enters gated",
    "543 bus is asleep",
  ]
}

test "a request that arrives on the way to a deeper state runs first" {
  var manager = napping_sensor()
  _ = story(edit manager, 446us)
  manager.submit(sensor, "read", 5us)
  expect story(edit manager, 478us).last() == "478 sensor starts read"
}

test "a tighter limit wakes only what's now too deeply asleep" {
  var manager = sensor_on_bus()
  _ = story(edit manager, 1ms)
  manager.set_wake_limit(sensor, 230us)
  expect story(edit manager, 2ms).is_empty()
  manager.set_wake_limit(sensor, 229us)
  expect story(edit manager, 3ms) == ["2000 bus wakes", "2030 bus is on"]
  manager.set_wake_limit(sensor, 199us)
  expect story(edit manager, 1h) == ["3000 sensor wakes", "3200 sensor is on"]
}

test "lifting a limit lets a device go deeper" {
  var manager = napping_sensor()
  manager.set_wake_limit(sensor, 20us)
  expect story(edit manager, 1ms) == ["20 sensor enters nap", "30 sensor is asleep"]
  manager.set_wake_limit(sensor, none)
  expect story(edit manager, 1010us)
    == ["1000 sensor wakes", "1010 sensor is on", "1010 sensor enters off"]
}

test "the report compares what was used with leaving everything on" {
  var manager = sensor_on_bus()
  _ = story(edit manager, 1s)
  manager.submit(sensor, "read", 100ms)
  _ = story(edit manager, 2s)

  // The sensor is up for 400us at first, and then to wake, to read and to enter its state again.
  expect manager.report().devices[1].picojoules == 1000 * (400 + 200 + 100_000 + 100)
  expect "{manager.report()}".lines() == [
    "device  used mJ  always on mJ  saved  sleeps  requests  held  longest wait",
    "bus       0.010         0.200  95.0%       2         0     0            0s",
    "sensor    0.101         2.000  95.0%       2         1     1        0.23ms",
    "total     0.111         2.200  95.0%",
  ]
}

test "the report shows a loss when a sleep hasn't paid" {
  off = SleepState { name: "off", microwatts: 0, entry_time: 0s, wake_time: 0s, nanojoules: 1000 }
  var manager = manager_of([Device { name: "lamp", microwatts: 1000, states: [off] }])
  expect story(edit manager, 1ms) == ["1000 lamp enters off", "1000 lamp is asleep"]
  expect "{manager.report()}".lines().last() == "total     0.002         0.001  -100.0%"
}

test "the largest power for the longest time doesn't overflow" {
  var manager = manager_of([Device { name: "heater", microwatts: u32.max_value(), states: [] }])
  _ = story(edit manager, (1 << 60) * 1us)
  expect manager.report().picojoules() == i128(1 << 60) * u32.max_value()
  expect "{manager.report()}".contains("4951760155988599594.990")
}

test "an empty board only keeps time" {
  var manager = manager_of([])
  expect manager.next(1s) is none and manager.now == 1s
  expect "{manager.report()}".lines().last() == "total     0.000         0.000      -"
}

test "a request that would end after the end of time never finishes" {
  var manager = sensor_on_bus()
  end = (1 << 60) * 1us
  _ = story(edit manager, 1us)
  manager.submit(sensor, "forever", end)
  expect story(edit manager, end) == ["1 sensor starts forever"]
}
