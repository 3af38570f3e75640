// When requests run, and what's woken for them.
import power { DeviceId, Manager }
import /samples/boards { board_of, bridge, bus, dial, manager_of, napping_dial, radio, run }
import ./runs { story }

test "devices sleep from the bottom up, and wake from the top down" {
  var manager = manager_of([bridge(), dial()])
  expect story(edit manager, 1ms) == [
    "0.3ms dial enters 0",
    "0.4ms dial is asleep",
    "0.45ms bridge enters 0",
    "0.47ms bridge is asleep",
  ]

  manager.submit(DeviceId(1), 0, 5us)
  expect story(edit manager, 1234us) == [
    "1ms bridge wakes",
    "1.03ms bridge is on",
    "1.03ms dial wakes",
    "1.23ms dial is on",
    "1.23ms dial starts 0",
  ]
}

test "requests that arrive halfway through a shutdown are held and replayed in order" {
  var manager = Manager<Text>.new(board_of([bridge(), dial()]))
  expect story(edit manager, 350us) == ["0.3ms dial enters 0"]
  manager.submit(DeviceId(1), "a", 5us)
  manager.submit(DeviceId(1), "b", 0us)
  expect story(edit manager, 500us) == ["0.4ms dial is asleep", "0.4ms dial wakes"]
  manager.submit(DeviceId(1), "c", 5us)
  expect story(edit manager, 700us) == [
    "0.6ms dial is on",
    "0.6ms dial starts a",
    "0.605ms dial finishes",
    "0.605ms dial starts b",
    "0.605ms dial finishes",
    "0.605ms dial starts c",
    "0.61ms dial finishes",
  ]
}

test "a request is held while its bus is shutting down" {
  var manager = manager_of([bridge(), dial()])
  run(edit manager, 460us)
  manager.submit(DeviceId(1), 0, 5us)
  expect story(edit manager, 700us) == [
    "0.47ms bridge is asleep",
    "0.47ms bridge wakes",
    "0.5ms bridge is on",
    "0.5ms dial wakes",
    "0.7ms dial is on",
    "0.7ms dial starts 0",
  ]
}

test "a request for a bus doesn't wake its devices" {
  var manager = manager_of([bridge(), dial()])
  run(edit manager, 1ms)
  manager.submit(DeviceId(0), 0, 5us)
  expect story(edit manager, 1s) == [
    "1ms bridge wakes",
    "1.03ms bridge is on",
    "1.03ms bridge starts 0",
    "1.035ms bridge finishes",
    "1.035ms bridge enters 0",
    "1.055ms bridge is asleep",
  ]
}

test "a request that arrives on the way to a deeper state runs first" {
  var manager = manager_of([bridge(), napping_dial()])
  run(edit manager, 446us)
  manager.submit(DeviceId(1), 0, 5us)
  expect story(edit manager, 478us).last() == "0.478ms dial starts 0"
}

test "a bus's own request runs alongside its device's" {
  var manager = manager_of([bus(), radio()])
  manager.submit(DeviceId(0), 0, 10ms)
  manager.submit(DeviceId(1), 1, 3ms)
  expect story(edit manager, 1s) == [
    "0s bus starts 0",
    "0s radio starts 1",
    "3ms radio finishes",
    "5.201ms radio enters 0",
    "5.301ms radio is asleep",
    "10ms bus finishes",
    "12.101ms bus enters 0",
    "12.301ms bus is asleep",
  ]
}
