// Runs generated boards and workloads on the rig, which checks every event.
import power { Board, Device, DeviceId, Manager, SleepState, Span }
import random
import /samples/boards { board_of, bus, manager_of, run, sensor, state, tree_of }
import ./drawn { BoardSize, any_board, any_limit, any_time, short_time }
import ./rig { Rig }
import ./runs { end_of_time }

// Some are refused, and some are released when they're over.
fn reserve_or_release(edit rig: Rig, edit rng: random.Rng, size: Int) {
  start = rig.now + any_time(edit rng, 13)
  match rng.below(8) {
    0 => rig.reserve(rng.below(size), start)
    1..=3 => rig.reserve(rng.below(size), start, start + any_time(edit rng, 11))
    else => rig.release(rng.below(6))
  }
}

fn exercise(seed: u64, size: Int, steps: Int, reserves: Bool = false, says_done: Bool = false) {
  var rng = random.new(seed)
  var rig = Rig.new(any_board(edit rng, size, size))
  for _ in 0..steps {
    if reserves and rng.below(4) == 0 { reserve_or_release(edit rig, edit rng, size) }
    if says_done and rng.below(3) == 0 { rig.done_with(rng.below(size)) }
    match rng.below(11) {
      0..=2 => rig.submit(rng.below(size), short_time(edit rng))
      3..=4 => rig.wait(short_time(edit rng))
      5 => rig.wait(any_time(edit rng, 16))
      6 => rig.set_limit(rng.below(size), any_limit(edit rng))
      else => _ = rig.step(rig.now + 10ms)
    }
  }

  rig.settle()
  for skipped in 0..steps { rig.release(skipped) }
  rig.settle()
}

test "no rule is broken on a small board" (seed: u64, size: BoardSize) { exercise(seed, size, 200) }

test "no rule is broken in a long run, or on a large board" {
  exercise(1, 4, 10_000)
  exercise(2, 40, 1000)
}

test "no rule is broken with reservations among the calls" (seed: u64, size: BoardSize) {
  exercise(seed, size, 200, reserves: true)
}

test "no rule is broken with reservations on a large board" {
  exercise(3, 40, 1000, reserves: true)
}

test "no rule is broken when the caller says that it's done with devices" (
  seed: u64,
  size: BoardSize,
) {
  exercise(seed, size, 200, reserves: each(false, true), says_done: true)
}

test "no rule is broken when a reservation instantly wakes a bus that a done sleeper kept still for" {
  exercise(10841887621285762070, 3, 200, reserves: true, says_done: true)
}

test "no rule is broken with done devices on a large board" {
  exercise(4, 40, 1000, reserves: true, says_done: true)
}

// Changes a limit now and then, at rest or on the way there.
fn rest_often(
  edit rng: random.Rng,
  size: Int,
  bus_count: Int,
  reserves: Bool = false,
  says_done: Bool = false,
) {
  var rig = Rig.new(any_board(edit rng, size, bus_count))
  for _ in 0..12 {
    for _ in 0..rng.below(8) { _ = rig.step(rig.now + 10ms) }
    rig.set_limit(rng.below(size), any_limit(edit rng))
    if reserves {
      for _ in 0..rng.below(6) { reserve_or_release(edit rig, edit rng, size) }
    }

    // The end_of_time run is enough for a bus to be given up as busy.
    for _ in 0..[0, 0, 0, 0, 0, 1, 1, 40][rng.below(8)] {
      rig.submit(rng.below(size), short_time(edit rng))
    }

    if says_done {
      for _ in 0..rng.below(4) { rig.done_with(rng.below(size)) }
    }

    if rng.below(3) != 0 { rig.settle() }
  }
}

test "a board rests as rule 5 says, however its limits change" (seed: u64) {
  var rng = random.new(seed)
  for size in 2..=5 {
    rest_often(edit rng, size, bus_count: 1)
    rest_often(edit rng, size, bus_count: size)
  }
}

test "a board rests as rule 5 says, however it's reserved and released" (seed: u64) {
  var rng = random.new(seed)
  for size in 2..=5 {
    rest_often(edit rng, size, bus_count: 1, reserves: true)
    rest_often(edit rng, size, bus_count: size, reserves: true)
  }
}

test "a board rests as rule 5 says, whatever the caller is done with" (seed: u64) {
  var rng = random.new(seed)
  for size in 2..=5 {
    rest_often(edit rng, size, bus_count: 1, reserves: rng.below(2) == 0, says_done: true)
    rest_often(edit rng, size, bus_count: size, reserves: rng.below(2) == 0, says_done: true)
  }
}

// No other call comes between, which might have shared the limits afresh by itself.
test "a board rests as rule 5 says, after a single reservation or release" (
  seed: u64,
  size: BoardSize,
) {
  var rng = random.new(seed)
  var rig = Rig.new(any_board(edit rng, size, bus_count: each(1, size)))
  for _ in 0..8 {
    rig.set_limit(rng.below(size), any_limit(edit rng))
    rig.settle()
    rig.reserve(rng.below(size), rig.now + short_time(edit rng))
    for _ in 0..rng.below(5) { _ = rig.step(rig.now + 10ms) }
    if rng.below(2) == 0 { rig.settle() }
    rig.release()
    rig.settle()
  }
}

test "saying done twice, or just before a request at or below, changes no event" (
  seed: u64,
  size: BoardSize,
) {
  var rng = random.new(seed)
  board = any_board(edit rng, size, size)
  var plain = Manager<Int>.new(board), wordy = Manager<Int>.new(board), done = Set<DeviceId>()
  for number in 0..300 {
    id = DeviceId(rng.below(size))
    match rng.below(8) {
      0 => {
        plain.done_with(id)
        wordy.done_with(id)
        done.add(id)
      }
      1 => {
        var above: DeviceId? = id
        while above is some(it) {
          wordy.done_with(it)
          done.swap_remove(it)
          above = board.devices[Int(it)].bus
        }

        service_time = short_time(edit rng)
        plain.submit(id, number, service_time)
        wordy.submit(id, number, service_time)
      }
      else => {
        for it in done { wordy.done_with(it) }
        until = plain.now + any_time(edit rng, 14)
        expect wordy.next(until) == plain.next(until)
      }
    }
  }
}

// These are too large for the rig, so they only count what wakes.
fn wakes_for_last_device(size: Int, fan_out: Int) -> Int {
  device = Device { name: "", microwatts: 1, states: [state(0, 1, 1, 0)] }
  var manager = manager_of(tree_of(List.filled(size, device), fan_out)), wakes = 0
  while manager.next(1h) is not none {}
  manager.submit(DeviceId(size - 1), 0, 1us)
  while manager.next(2h) is some(event) and event.action is not :start(_) {
    wakes += Int(event.action is :end_wake)
  }

  expect manager.now == 1h + wakes * 1us
  wakes
}

test "a request wakes just its own path, on a very wide bus or a very long chain" {
  expect wakes_for_last_device(50_000, fan_out: 50_000) == 2
  expect wakes_for_last_device(50_000, fan_out: 1) == 50_000
}

// If a change visited every device, this would take an hour.
test "a limit that turns a very wide bus on and off leaves its other devices alone" {
  var manager = Manager<Int>.new(board_of([bus()] + List.filled(50_000, sensor(wake_limit: 4ms))))
  run(edit manager, 1h)
  for turn in 0..50_000 {
    manager.set_wake_limit(DeviceId(1), [1ms, 2ms, 4ms][turn % 3])
    until = manager.now + 10s
    while manager.next(until) is some(event) { expect Int(event.device) <= 1 }
  }
}

test "the cost of waking a very long chain of the dearest buses doesn't overflow" {
  off = SleepState { name: "", microwatts: 0, entry_time: end_of_time, wake_time: end_of_time }
  var board = Board.new(), bus: DeviceId? = none
  for _ in 0..200_000 {
    device = Device { name: "", microwatts: u32.max_value(), states: [off], bus }
    bus = board.add(device) catch e { panic("{e}") }
  }

  var manager = Manager<Int>.new(board)
  expect manager.next(end_of_time) is none
}

// These reach the ends of every range, where the rig's own sums would be clamped.
data Extreme { entry_time: Span, wake_time: Span, nanojoules: Size, limit: Span? }
type Extremes = List<Extreme> where 1 <= it.size <= 6

test "no times or energies cause a panic, or run a request out of turn" (
  chain: Extremes,
  requests: List<(Span, Span)>,
) {
  var board = Board.new(), bus: DeviceId? = none
  for it in chain {
    light = SleepState {
      name: "",
      microwatts: 1,
      entry_time: it.wake_time,
      wake_time: it.entry_time,
    }

    deep = SleepState {
      name: "",
      microwatts: 0,
      entry_time: it.entry_time,
      wake_time: it.wake_time,
      nanojoules: it.nanojoules,
    }

    device = Device {
      name: "",
      microwatts: u32.max_value(),
      states: [light, deep],
      bus,
      wake_limit: it.limit,
    }

    bus = board.add(device) catch e { panic("{e}") }
  }

  var manager = Manager<Int>.new(board), started = 0
  for number, (gap, service_time) in requests {
    manager.submit(DeviceId(chain.size - 1), number, service_time)
    until = manager.now + gap
    while manager.next(until) is some(event) {
      if event.action is :start(request) {
        expect request == started
        started += 1
      }
    }
  }

  expect "{manager.report()}".lines().size == chain.size + 2
}
