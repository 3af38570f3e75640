// The emptiest and the largest boards, and the ends of every range.
import power { Board, Device, DeviceId, Manager, SleepState, Span }
import /samples/boards {
  board_of, bridge, bus, dial, manager_of, modem, run, sensor, state, tree_of,
}
import ./runs { end_of_time, microwatts_at_rest, story }

test "an empty board only keeps time" {
  var manager = manager_of([])
  expect manager.next(1s) is none and manager.now == 1s
  expect "{manager.report()}".lines().last() == "total     0.000         0.000      -"
}

test "the largest power for the longest time doesn't overflow" {
  var manager = manager_of([Device { name: "heater", microwatts: u32.max_value(), states: [] }])
  run(edit manager, end_of_time)
  expect manager.report().picojoules() == i128(end_of_time.micros()) * u32.max_value()
  expect "{manager.report()}".contains("4951760155988599594.990")
}

test "a request that would end after the end of time never finishes" {
  var manager = manager_of([bridge(), dial()])
  run(edit manager, 1us)
  manager.submit(DeviceId(1), 0, end_of_time)
  expect story(edit manager, end_of_time) == ["0.001ms dial starts 0"]
}

// These are too large for the rig, so they only count what wakes.
fn wakes_for_last_device(size: Int, fan_out: Int) -> Int {
  device = Device { name: "", microwatts: 1, states: [state(0, 1, 1, 0)] }
  var manager = manager_of(tree_of(List.filled(size, device), fan_out)), wakes = 0
  while manager.next(1h) is not none {}
  manager.submit(DeviceId(size - 1), 0, 1us)
  while manager.next(2h) is some(event) and event.action is not :start(_) {
    wakes += Int(event.action is :end_wake)
  }

  expect manager.now == 1h + wakes * 1us
  wakes
}

test "a request wakes just its own path, on a very wide bus or a very long chain" {
  expect wakes_for_last_device(50_000, fan_out: 50_000) == 2
  expect wakes_for_last_device(50_000, fan_out: 1) == 50_000
}

// If a change visited every device, this would take an hour.
test "a limit that turns a very wide bus on and off leaves its other devices alone" {
  var manager = Manager<Int>.new(board_of([bus()] + List.filled(50_000, sensor(wake_limit: 4ms))))
  run(edit manager, 1h)
  for turn in 0..50_000 {
    manager.set_wake_limit(DeviceId(1), [1ms, 2ms, 4ms][turn % 3])
    until = manager.now + 10s
    while manager.next(until) is some(event) { expect Int(event.device) <= 1 }
  }
}

// If each call visited every device, or every bus above its own, this would take many minutes.
test "every done device of a very wide bus or a very long chain turns off just once" {
  size = 50_000
  fan_out = each(size, 1)
  var manager = manager_of(tree_of(List.filled(size, modem()), fan_out))
  _ = manager.reserve(DeviceId(size - 1), 0s, 1us)
  for id in 0..size { manager.done_with(DeviceId(id)) }
  var sleeps = 0
  while manager.next(24h) is some(event) {
    if event.action is :begin_sleep(index) {
      sleeps += 1
      expect index == 1
    }
  }

  expect sleeps == size and microwatts_at_rest(edit manager) == size
}

test "the cost of waking a very long chain of the dearest buses doesn't overflow" {
  off = SleepState { name: "", microwatts: 0, entry_time: end_of_time, wake_time: end_of_time }
  var board = Board.new(), bus: DeviceId? = none
  for _ in 0..200_000 {
    device = Device { name: "", microwatts: u32.max_value(), states: [off], bus }
    bus = board.add(device) catch e { panic("{e}") }
  }

  var manager = Manager<Int>.new(board)
  expect manager.next(end_of_time) is none
}

// These reach the ends of every range, where the rig's own sums would be clamped.
data Extreme { entry_time: Span, wake_time: Span, nanojoules: Size, limit: Span? }
type Extremes = List<Extreme> where 1 <= it.size <= 6

test "no times or energies cause a panic, or run a request out of turn" (
  chain: Extremes,
  requests: List<(Span, Span)>,
) {
  var board = Board.new(), bus: DeviceId? = none
  for it in chain {
    light = SleepState {
      name: "",
      microwatts: 1,
      entry_time: it.wake_time,
      wake_time: it.entry_time,
    }

    deep = SleepState {
      name: "",
      microwatts: 0,
      entry_time: it.entry_time,
      wake_time: it.wake_time,
      nanojoules: it.nanojoules,
    }

    device = Device {
      name: "",
      microwatts: u32.max_value(),
      states: [light, deep],
      bus,
      wake_limit: it.limit,
    }

    bus = board.add(device) catch e { panic("{e}") }
  }

  var manager = Manager<Int>.new(board), started = 0
  for number, (gap, service_time) in requests {
    manager.submit(DeviceId(chain.size - 1), number, service_time)
    until = manager.now + gap
    while manager.next(until) is some(event) {
      if event.action is :start(request) {
        expect request == started
        started += 1
      }
    }
  }

  expect "{manager.report()}".lines().size == chain.size + 2
}
