// When requests run, and what's woken for them.
import power { DeviceId }
import /samples/boards { bus, manager_of, radio, run, sensor }
import ./runs { lines_with, story }

test "a bus's own request runs alongside its device's" {
  var manager = manager_of([bus(), radio()])
  manager.submit(DeviceId(0), 0, 10ms)
  manager.submit(DeviceId(1), 1, 3ms)
  expect story(edit manager, 1s) == [
    "0s bus starts 0",
    "0s radio starts 1",
    "3ms radio finishes",
    "5.201ms radio enters 0",
    "5.301ms radio is asleep",
    "10ms bus finishes",
    "12.101ms bus enters 0",
    "12.301ms bus is asleep",
  ]
}

test "a limit covers only the wait for power, and not the wait behind earlier requests" {
  var manager = manager_of([bus(), sensor()])
  run(edit manager, 10s)
  for number in 0..3 { manager.submit(DeviceId(1), number, 5ms) }
  expect lines_with(edit manager, 11s, "starts")
    == ["10.00155s sensor starts 0", "10.00655s sensor starts 1", "10.01155s sensor starts 2"]
  usage = manager.report().devices[1]
  expect usage.held_requests == 3 and usage.longest_wait == 1550us
}
