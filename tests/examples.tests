// Small stories, with every event spelled out.
import power { Device, DeviceId, Manager, SleepState, Span }
import /samples/boards { board_of, bridge, dial, manager_of, run, state }
import ./runs { end_of_time, story }

const bridge_id = DeviceId(0)
const dial_id = DeviceId(1)

test "devices sleep from the bottom up, and wake from the top down" {
  var manager = manager_of([bridge(), dial()])
  expect story(edit manager, 1ms) == [
    "0.3ms dial enters 0",
    "0.4ms dial is asleep",
    "0.45ms bridge enters 0",
    "0.47ms bridge is asleep",
  ]

  manager.submit(dial_id, 0, 5us)
  expect story(edit manager, 1234us) == [
    "1ms bridge wakes",
    "1.03ms bridge is on",
    "1.03ms dial wakes",
    "1.23ms dial is on",
    "1.23ms dial starts 0",
  ]
}

test "requests that arrive halfway through a shutdown are held and replayed in order" {
  var manager = Manager<Text>.new(board_of([bridge(), dial()]))
  expect story(edit manager, 350us) == ["0.3ms dial enters 0"]
  manager.submit(dial_id, "a", 5us)
  manager.submit(dial_id, "b", 0us)
  expect story(edit manager, 500us) == ["0.4ms dial is asleep", "0.4ms dial wakes"]
  manager.submit(dial_id, "c", 5us)
  expect story(edit manager, 700us) == [
    "0.6ms dial is on",
    "0.6ms dial starts a",
    "0.605ms dial finishes",
    "0.605ms dial starts b",
    "0.605ms dial finishes",
    "0.605ms dial starts c",
    "0.61ms dial finishes",
  ]
}

test "a request is held while its bus is shutting down" {
  var manager = manager_of([bridge(), dial()])
  run(edit manager, 460us)
  manager.submit(dial_id, 0, 5us)
  expect story(edit manager, 700us) == [
    "0.47ms bridge is asleep",
    "0.47ms bridge wakes",
    "0.5ms bridge is on",
    "0.5ms dial wakes",
    "0.7ms dial is on",
    "0.7ms dial starts 0",
  ]
}

test "a request for a bus doesn't wake its devices" {
  var manager = manager_of([bridge(), dial()])
  run(edit manager, 1ms)
  manager.submit(bridge_id, 0, 5us)
  expect story(edit manager, 1s) == [
    "1ms bridge wakes",
    "1.03ms bridge is on",
    "1.03ms bridge starts 0",
    "1.035ms bridge finishes",
    "1.035ms bridge enters 0",
    "1.055ms bridge is asleep",
  ]
}

// Counts the devices that go to sleep when nothing happens.
fn sleepers(wake_limit: Span) -> Int {
  var manager = manager_of([bridge(), dial(wake_limit)])
  story(edit manager, 1s).count(line => line.contains("enters"))
}

test "a limit covers the bus too" {
  expect sleepers(299us) == 0 and sleepers(300us) == 2

  // A dial that shuts down instantly leaves nothing over for its bus.
  for (limit, last) in [(249us, "0.2ms dial is asleep"), (250us, "0.27ms bridge is asleep")] {
    var manager = manager_of([bridge(), Device { ..dial(limit), states: [state(0, 0, 200, 0)] }])
    expect story(edit manager, 1s).last() == last
  }
}

test "after long gaps a device sleeps at once, and when they turn short it stops" {
  var manager = manager_of([bridge(), dial()])
  run(edit manager, 1ms)
  manager.submit(dial_id, 0, 5us)
  expect story(edit manager, 1400us).has("1.235ms dial enters 0")

  var sleeps = 0
  for _ in 0..100 {
    manager.submit(dial_id, 0, 5us)
    sleeps += story(edit manager, manager.now + 200us).count(line => line.contains("dial enters"))
  }

  // It takes one sleep to learn that gaps can be short, and one to learn how short.
  expect sleeps == 2
}

// A nap breaks even after 20us. Moving from there to off does after 422us, with the bridge's share.
fn napping_dial() -> Device {
  Device { ..dial(), states: [state(250, 10, 10, 0), state(0, 45, 50, 0)] }
}

test "a nap that goes on and on becomes a deep sleep, by way of the bus" {
  var manager = manager_of([bridge(), napping_dial()])
  expect story(edit manager, 1h) == [
    "0.02ms dial enters 0",
    "0.03ms dial is asleep",
    "0.08ms bridge enters 0",
    "0.1ms bridge is asleep",
    "0.438ms bridge wakes",
    "0.468ms bridge is on",
    "0.468ms dial wakes",
    "0.478ms dial is on",
    "0.478ms dial enters 1",
    "0.523ms dial is asleep",
    "0.523ms bridge enters 0",
    "0.543ms bridge is asleep",
  ]
}

test "a request that arrives on the way to a deeper state runs first" {
  var manager = manager_of([bridge(), napping_dial()])
  run(edit manager, 446us)
  manager.submit(dial_id, 0, 5us)
  expect story(edit manager, 478us).last() == "0.478ms dial starts 0"
}

test "a tighter limit wakes only what's now too deeply asleep" {
  var manager = manager_of([bridge(), dial()])
  run(edit manager, 1ms)
  manager.set_wake_limit(dial_id, 230us)
  expect story(edit manager, 2ms).is_empty()
  manager.set_wake_limit(dial_id, 229us)
  expect story(edit manager, 3ms) == ["2ms bridge wakes", "2.03ms bridge is on"]
  manager.set_wake_limit(dial_id, 199us)
  expect story(edit manager, 1h) == ["3ms dial wakes", "3.2ms dial is on"]
}

test "lifting a limit lets a device go deeper" {
  var manager = manager_of([bridge(), napping_dial()])
  manager.set_wake_limit(dial_id, 20us)
  expect story(edit manager, 1ms) == ["0.02ms dial enters 0", "0.03ms dial is asleep"]
  manager.set_wake_limit(dial_id, none)
  expect story(edit manager, 1010us)
    == ["1ms dial wakes", "1.01ms dial is on", "1.01ms dial enters 1"]
}

test "the report compares what was used with leaving everything on" {
  var manager = manager_of([bridge(), dial()])
  run(edit manager, 1s)
  manager.submit(dial_id, 0, 100ms)
  run(edit manager, 2s)

  // The dial is up for 400us at first, and then to wake, to read and to enter its state again.
  expect manager.report().devices[1].picojoules == 1000 * (400 + 200 + 100_000 + 100)
  expect "{manager.report()}".lines() == [
    "device  used mJ  always on mJ  saved  sleeps  requests  held  longest wait",
    "bridge    0.010         0.200  95.0%       2         0     0            0s",
    "dial      0.101         2.000  95.0%       2         1     1        0.23ms",
    "total     0.111         2.200  95.0%",
  ]
}

test "the report shows a loss when a sleep hasn't paid" {
  off = SleepState { name: "off", microwatts: 0, entry_time: 0s, wake_time: 0s, nanojoules: 1000 }
  var manager = manager_of([Device { name: "bulb", microwatts: 1000, states: [off] }])
  expect story(edit manager, 1ms) == ["1ms bulb enters 0", "1ms bulb is asleep"]
  expect "{manager.report()}".lines().last() == "total     0.002         0.001  -100.0%"
}

test "the largest power for the longest time doesn't overflow" {
  var manager = manager_of([Device { name: "heater", microwatts: u32.max_value(), states: [] }])
  run(edit manager, end_of_time)
  expect manager.report().picojoules() == i128(end_of_time.micros()) * u32.max_value()
  expect "{manager.report()}".contains("4951760155988599594.990")
}

test "an empty board only keeps time" {
  var manager = manager_of([])
  expect manager.next(1s) is none and manager.now == 1s
  expect "{manager.report()}".lines().last() == "total     0.000         0.000      -"
}

test "a request that would end after the end of time never finishes" {
  var manager = manager_of([bridge(), dial()])
  run(edit manager, 1us)
  manager.submit(dial_id, 0, end_of_time)
  expect story(edit manager, end_of_time) == ["0.001ms dial starts 0"]
}
