// Devices that the caller is done with, and what that means for their buses and their neighbors.
import power { Device, DeviceId, Manager }
import random
import sim
import tasks
import /samples/boards {
  bus, camera, gps, hub, lamp, manager_of, modem, radio, run, sensor, state, tag, unlimited_sensor,
  without_deep,
}
import ./drawn { BoardSize, any_amount, any_board, any_time, short_time }
import ./runs { microwatts_at_rest, millijoule, shutdowns, story }

const first = DeviceId(0)
const second = DeviceId(1)

test "a done modem turns off at once" {
  var manager = manager_of([modem()])
  manager.done_with(first)
  expect story(edit manager, 6h) == ["0s modem enters 1", "100ms modem is asleep"]
  expect manager.report().devices[0].sleeps == 1
  expect manager.report().picojoules() == 1_265_999 * millijoule / 10_000
}

test "the requests that a done device already has finish first" {
  var manager = manager_of([modem()])
  for number in 0..3 { manager.submit(first, number, 1s) }
  manager.done_with(first)
  expect story(edit manager, 6h).filter(line => not line.ends_with("finishes")) == [
    "0s modem starts 0",
    "1s modem starts 1",
    "2s modem starts 2",
    "3s modem enters 1",
    "3.1s modem is asleep",
  ]
}

test "a done device is woken from a light state to turn off, however often it's told" {
  var manager = manager_of([bus(), modem(first)])
  run(edit manager, 9s)
  expect microwatts_at_rest(edit manager) == 35

  manager.done_with(second)
  lines = story(edit manager, 10.05s)
  var told_once = copy manager
  manager.done_with(second)
  expect lines == [
    "10s bus wakes",
    "10.0015s bus is on",
    "10.0015s modem wakes",
    "10.0115s modem is on",
    "10.0115s modem enters 1",
  ]
  expect story(edit manager, 20s) == story(edit told_once, 20s)
  manager.done_with(second)
  expect story(edit manager, 24h).is_empty() and microwatts_at_rest(edit manager) == 6
}

test "a request during a done modem's shutdown is held, and it then chooses for itself" {
  var manager = manager_of([modem()])
  manager.done_with(first)
  run(edit manager, 50ms)
  manager.submit(first, 0, 1s)
  expect story(edit manager, 1.1s)
    == ["100ms modem is asleep", "100ms modem wakes", "1.1s modem is on", "1.1s modem starts 0"]
  expect shutdowns(edit manager, 1m) == ["2.1s modem enters 0"]
}

test "a request before any event calls off a done modem's shutdown" {
  var manager = manager_of([modem()])
  manager.done_with(first)
  manager.submit(first, 0, 1s)
  expect story(edit manager, 1.012s)
    == ["0s modem starts 0", "1s modem finishes", "1.011021s modem enters 0"]
  expect manager.report().devices[0].held_requests == 0
}

// Returns the GPS's events after the last request of each burst has been submitted.
fn after_bursts(done_until: Int) -> List<List<Text>> {
  var manager = manager_of([bus(), gps()]), endings = List<List<Text>>()
  for burst in 1..=20 {
    for number in 0..2000 {
      run(edit manager, burst * 10s + number * 500us)
      manager.submit(second, number, 100us)
    }

    if burst <= done_until { manager.done_with(second) }
    endings.push(story(edit manager, burst * 10s + 9s).filter(line => line.contains("gps")))
  }

  endings
}

test "a done GPS shuts down just as each long burst finishes" {
  for index, lines in after_bursts(done_until: 20) {
    [.., finish, shutdown, _] = lines[..] else panic("too few events")
    expect shutdown == finish.replace("finishes", "enters 0")
    if index >= 4 {
      expect shutdown == "{(index + 1) * 10s + 999.6ms} gps enters 0"
    }
  }
}

test "a done device's gaps are still learned" {
  expect after_bursts(done_until: each(0, 19))[19].has("201.323852s gps enters 0")

  // A modem that has learned nothing starts with standby.
  var manager = manager_of([modem()])
  for turn in 1..=3 {
    manager.done_with(first)
    run(edit manager, turn * 24h)
    manager.submit(first, turn, 1s)
  }

  expect shutdowns(edit manager, 100h) == ["{72h + 2s} modem enters 1"]
}

test "being done speaks for a hub alone, and does nothing to a lamp" {
  var manager = manager_of([hub(), gps(), Device { ..lamp(), bus: none }])
  run(edit manager, 10s)
  manager.done_with(first)
  manager.done_with(DeviceId(2))
  expect story(edit manager, 24h)
    == ["10s hub wakes", "10.00005s hub is on", "10.00005s hub enters 1", "10.00025s hub is asleep"]
}

test "a done hub waits for its devices to choose for themselves, until one of them gets a request" {
  var manager = manager_of([hub(), modem(first)])
  manager.done_with(first)
  expect shutdowns(edit manager, 10s) == ["11.021ms modem enters 0", "12.021ms hub enters 1"]

  // The hub is woken for the modem's move, and goes straight back.
  manager.done_with(second)
  expect shutdowns(edit manager, 11s) == ["10.0115s modem enters 1", "10.1115s hub enters 1"]

  manager.submit(second, 0, 1ms)
  expect shutdowns(edit manager, 13s).map(line => line.cut(' ').1 else "")
    == ["modem enters 0", "hub enters 0"]
}

test "a request to a bus or a neighbor leaves a device done" {
  var manager = manager_of([bus(), modem(first), radio()])
  manager.submit(second, 0, 1s)
  manager.done_with(second)
  manager.submit(DeviceId(each(0, 2)), 1, 1ms)
  expect story(edit manager, 2s).has("1s modem enters 1")
}

test "a done device first finishes a shutdown that's under way" {
  var manager = manager_of([modem()])
  expect story(edit manager, 12ms) == ["11.021ms modem enters 0"]
  manager.done_with(first)
  expect story(edit manager, 100ms) == [
    "12.021ms modem is asleep",
    "12.021ms modem wakes",
    "22.021ms modem is on",
    "22.021ms modem enters 1",
  ]
}

// It has a state between standby and off.
fn dozing_modem() -> Device {
  states = modem().states
  Device { ..modem(), states: [states[0], state(10, 2000, 20_000, 2000), states[1]] }
}

test "a done device finishes its wake, and then skips the middle state that it was bound for" {
  var manager = manager_of([dozing_modem()])
  while manager.next(1h) is some(event) and event.action is not :begin_wake {}
  on_at = manager.now + 10ms
  var left_alone = copy manager
  expect shutdowns(edit left_alone, on_at) == ["{on_at} modem enters 1"]
  manager.done_with(first)
  expect shutdowns(edit manager, 24h) == ["{on_at} modem enters 2"]
}

test "a done device keeps to its limit, and moves on as soon as that's lifted" {
  var manager = manager_of([Device { ..dozing_modem(), wake_limit: 1_099_999us }])
  manager.done_with(first)
  expect shutdowns(edit manager, 1s) == ["0s modem enters 1"]
  manager.set_wake_limit(first, 1.1s)
  expect shutdowns(edit manager, 2s) == ["1.02s modem enters 2"]
  manager.set_wake_limit(first, 11ms)
  expect shutdowns(edit manager, 24h) == ["3s modem enters 0"]
}

test "a done device leaves its bus a share of its limit, for as long as the bus can use it" {
  var manager = manager_of([bus(), sensor()])
  run(edit manager, each(0s, 10s))
  manager.done_with(second)
  run(edit manager, 1h)
  expect microwatts_at_rest(edit manager) == 17

  manager.set_wake_limit(second, 3500us)
  run(edit manager, manager.now + 5ms)
  expect microwatts_at_rest(edit manager) == 7

  manager = manager_of([bus(), sensor(), lamp()])
  manager.done_with(second)
  expect shutdowns(edit manager, 24h) == ["0s sensor enters 1"]
}

test "a done camera stays in its light state for its bus's sake" {
  light_camera = Device {
    ..camera(),
    states: [state(4990, 10, 10, 10), camera().states[1]],
    wake_limit: 2ms,
  }

  var manager = manager_of([bus(), light_camera])
  manager.done_with(DeviceId(1))
  run(edit manager, 1000h)
  expect microwatts_at_rest(edit manager) == 4995
}

test "a done sleeper stays put while its bus couldn't get back to sleep" {
  quick = without_deep(sensor())
  var manager = manager_of([bus(), quick, unlimited_sensor()])
  run(edit manager, 100ms)
  manager.set_wake_limit(second, 1600us)
  manager.done_with(DeviceId(2))
  expect microwatts_at_rest(edit manager) == 29
  manager.set_wake_limit(second, 2ms)
  expect shutdowns(edit manager, 2s)[0] == "1.10155s sensor enters 1"
}

test "a done sleeper that's staying put for its bus moves on when a reservation wakes that bus" {
  quick = without_deep(sensor())
  var manager = manager_of([bus(), quick, unlimited_sensor()])
  run(edit manager, 100ms)
  manager.set_wake_limit(second, 1600us)
  manager.done_with(DeviceId(2))
  _ = manager.reserve(second, 1s, 1h)
  expect shutdowns(edit manager, 2s) == ["1.00005s sensor enters 1"]
}

test "a done device's reservation is kept, and it turns off as soon as that's over" {
  var manager = manager_of([modem()])
  _ = manager.reserve(first, 0s, 5s)
  last = manager.reserve(first, 10s)
  manager.done_with(first)
  expect story(edit manager, 20s)
    == ["5s modem enters 1", "5.1s modem is asleep", "9s modem wakes", "10s modem is on"]
  manager.release(last)
  expect shutdowns(edit manager, 24h) == ["20s modem enters 1"]
}

test "before a reservation, a done device takes the deepest state that leaves any time asleep" {
  (start, lines) = each(
    (1_100_001us, "0s modem enters 1"),
    (1_100_000us, "0s modem enters 0"),
    (11_001us, "0s modem enters 0"),
    (11_000us, ""),
  )

  var manager = manager_of([modem()])
  _ = manager.reserve(first, start)
  manager.done_with(first)
  expect shutdowns(edit manager, 24h).join(", ") == lines
}

test "a done sleeper moves if a reservation leaves just the time, whether its bus is asleep or on" {
  (neighbor, wait) = each((radio(), 11_500us), (lamp(), 10ms))
  spare = each(0us, 1us)
  var manager = manager_of([bus(), modem(first), neighbor])
  run(edit manager, 10s)
  _ = manager.reserve(second, 10s + wait + 1.1s + spare)
  manager.done_with(second)
  expect shutdowns(edit manager, 24h).join(", ")
    == if spare > 0s { "{10s + wait} modem enters 1" } else { "" }
}

test "a release lets a done device move on, even from a state that it was only waking for" {
  var manager = manager_of([dozing_modem()])
  run(edit manager, 1s)
  reservation = manager.reserve(first, 2s)
  manager.done_with(first)
  var waking = copy manager

  expect shutdowns(edit manager, 1.5s) == ["1.01s modem enters 1"]
  manager.release(reservation)
  expect shutdowns(edit manager, 24h) == ["1.52s modem enters 2"]

  run(edit waking, 1.005s)
  waking.release(reservation)
  expect shutdowns(edit waking, 24h) == ["1.01s modem enters 2"]
}

test "being done with a device that's beyond the board is a caller's mistake" {
  sim.allow_panics(1)
  expect tasks.isolated(() => {
    var manager = manager_of([modem()])
    manager.done_with(second)
  }) fails tasks.StopReport { .. }
}

// The tag would take 19.9s to repay a sleep, even with the bus.
fn sensor_and_dear_tag() -> Manager<Int> {
  manager_of([bus(), sensor(), tag(nanojoules: 100_000_000)])
}

const dear_tag = DeviceId(2)

test "a sensor leaves room for the bus beside a dear tag that I'm done with" {
  var manager = sensor_and_dear_tag()
  manager.done_with(dear_tag)
  lines = story(edit manager, 3ms)
  expect lines.count(line => line.ends_with("is asleep")) == 3
  expect lines.any(line => line.ends_with("sensor enters 0"))
  expect story(edit manager, 1h).is_empty()
}

test "a bus sleeps beside a dear tag that I'm done with after each request" {
  var manager = sensor_and_dear_tag()
  for turn in 1..=60 {
    manager.submit(dear_tag, turn, 1ms)
    manager.done_with(dear_tag)
    run(edit manager, turn * 10s)
  }

  expect manager.report().devices[0].picojoules < 10 * millijoule
}

// The others may be buses for each other, and may take from microseconds to days to repay a sleep.
test "however dear the devices and buses that I'm done with, their bus sleeps as soon as they do" (
  seed: u64,
) {
  var rng = random.new(seed), board: List<Device> = [bus(), sensor()]
  for _ in 0..=rng.below(4) {
    above = rng.below(board.size)
    var other = tag(DeviceId(if above == 1 { 0 } else { above }))
    other.states = List.filled_by(1 + rng.below(2), index => {
      state(u32(1 - index), 10, 10, any_amount(edit rng, 36))
    })

    board.push(other)
  }

  var manager = manager_of(board), awake: Duration = 0s
  for turn in 1..=50 {
    if rng.below(4) > 0 {
      manager.submit(DeviceId(2 + rng.below(board.size - 2)), turn, 1ms)
    }

    delay = any_time(edit rng, 17)
    run(edit manager, manager.now + delay)
    for id in 2..board.size { manager.done_with(DeviceId(id)) }
    run(edit manager, turn * 10s)
    awake += delay + 10ms
  }

  report = manager.report()
  expect report.devices[0].time_asleep > manager.now - awake and report.devices[1].sleeps == 1
}

test "saying done twice, or just before a request at or below, changes no event" (
  seed: u64,
  size: BoardSize,
) {
  var rng = random.new(seed)
  board = any_board(edit rng, size, size)
  var plain = Manager<Int>.new(board), wordy = Manager<Int>.new(board), done = Set<DeviceId>()
  for number in 0..300 {
    id = DeviceId(rng.below(size))
    match rng.below(8) {
      0 => {
        plain.done_with(id)
        wordy.done_with(id)
        done.add(id)
      }
      1 => {
        var above: DeviceId? = id
        while above is some(it) {
          wordy.done_with(it)
          done.swap_remove(it)
          above = board.devices[Int(it)].bus
        }

        service_time = short_time(edit rng)
        plain.submit(id, number, service_time)
        wordy.submit(id, number, service_time)
      }
      else => {
        for it in done { wordy.done_with(it) }
        until = plain.now + any_time(edit rng, 14)
        expect wordy.next(until) == plain.next(until)
      }
    }
  }
}
