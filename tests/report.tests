// What the report counts, and how it prints.
import power { Device, DeviceId, SleepState }
import /samples/boards { bridge, bus, dial, gps, manager_of, run }
import ./runs { story }

test "the report compares what was used with leaving everything on" {
  var manager = manager_of([bridge(), dial()])
  run(edit manager, 1s)
  manager.submit(DeviceId(1), 0, 100ms)
  run(edit manager, 2s)

  // The dial is up for 400us at first, and then to wake, to read and to enter its state again.
  expect manager.report().devices[1].picojoules == 1000 * (400 + 200 + 100_000 + 100)
  expect "{manager.report()}".lines() == [
    "device  used mJ  always on mJ  saved  sleeps  requests  held  longest wait",
    "bridge    0.010         0.200  95.0%       2         0     0            0s",
    "dial      0.101         2.000  95.0%       2         1     1        0.23ms",
    "total     0.111         2.200  95.0%",
  ]
}

test "the report shows a loss when a sleep hasn't paid" {
  off = SleepState { name: "off", microwatts: 0, entry_time: 0s, wake_time: 0s, nanojoules: 1000 }
  var manager = manager_of([Device { name: "bulb", microwatts: 1000, states: [off] }])
  expect story(edit manager, 1ms) == ["1ms bulb enters 0", "1ms bulb is asleep"]
  expect "{manager.report()}".lines().last() == "total     0.002         0.001  -100.0%"
}

test "the table gains two columns once a reservation has been accepted" {
  var manager = manager_of([bus(), gps()])
  run(edit manager, 10s)
  before = "{manager.report()}"
  expect manager.reserve(DeviceId(1), 10s, 10s) fails :ends_too_soon(_)
  expect "{manager.report()}" == before and before.lines()[0].ends_with("longest wait")

  manager.release(manager.reserve(DeviceId(1), 20s))
  expect "{manager.report()}".lines()[0].ends_with("outstanding")

  _ = manager.reserve(DeviceId(1), 10s)
  run(edit manager, 11s)
  expect "{manager.report()}".lines() == [
    "device  used mJ  always on mJ  saved  sleeps  requests  held  longest wait  reserved  outstanding",
    "bus       6.708        55.000  87.8%       1         0     0            0s        0s            0",
    "gps      40.529       330.000  87.7%       1         0     0            0s   698.5ms            1",
    "total    47.237       385.000  87.7%",
  ]
}
