// A state that a bus can never enter costs nothing (rule 11).
import power { Device, DeviceId, Manager, Reservation, SleepState, Span }
import random
import /samples/boards {
  bus, camera, hub, lamp, manager_of, mux, radio, run, state, tag, unlimited_sensor,
}
import ./drawn { any_amount, any_time }
import ./runs {
  Load, frames, lines_with, microwatts_at_rest, millijoule, report_after, run_loads, story,
}

test "a camera goes deep on a hub whose limit rules out off, and the hub follows when that's lifted" {
  var manager = manager_of([hub(wake_limit: 1ms), camera()])
  run_loads(edit manager, [frames], 600s)
  expect manager.report().picojoules() < 1300 * millijoule

  manager.set_wake_limit(DeviceId(0), none)
  run(edit manager, 1h)
  expect microwatts_at_rest(edit manager, 1h) == 6
}

test "a camera goes deep on a hub that a lamp keeps on" {
  expect report_after([hub(), camera(), lamp()], [frames]).devices[1].picojoules < 960 * millijoule
}

test "an idle sensor soon goes deep on a hub that a lamp keeps on" {
  var manager = manager_of([hub(), unlimited_sensor(), lamp()])
  expect story(edit manager, 50ms).any(line => line.ends_with("sensor enters 1"))
}

fn sensor_wakes(edit manager: Manager<Int>, until: Span) -> List<Text> {
  lines_with(edit manager, until, "sensor wakes")
}

// The move repays after 43ms by itself, after 925ms with the hub in idle, and after 83 minutes with
// the hub off.
test "a sleeper's move follows what its hub could enter, as limits change" {
  var manager = manager_of([hub(), unlimited_sensor()])
  for turn in 1..=each(1, 2, 3) {
    expect sensor_wakes(edit manager, turn * 10ms).is_empty()
    manager.set_wake_limit(DeviceId(0), none)
    expect sensor_wakes(edit manager, turn * 10ms + 5ms).is_empty()
    manager.set_wake_limit(DeviceId(0), 1ms)
  }

  expect sensor_wakes(edit manager, 50ms).is_empty()
  var lifted = copy manager
  lifted.set_wake_limit(DeviceId(0), none)
  expect sensor_wakes(edit lifted, 83m).is_empty() and sensor_wakes(edit lifted, 84m).size == 1
  expect sensor_wakes(edit manager, 925ms).is_empty()
    and sensor_wakes(edit manager, 926ms).size == 1
}

test "a sleeper's move follows what its hub could enter, as a reservation stops being brief" {
  var manager = manager_of([hub(), unlimited_sensor(), radio()])
  _ = manager.reserve(DeviceId(2), 0s)
  expect sensor_wakes(edit manager, 1h) == ["{60s} sensor wakes"]
}

// The tag would take 50s to repay a sleep by itself.
test "a device counts its bus as soon as a limit lets that sleep, whether it's busy or idle" {
  var manager = manager_of([Device { ..bus(), wake_limit: 1ms }, mux(), tag(DeviceId(1))])
  manager.submit(DeviceId(2), 0, each(1ms, 1.05s))
  run(edit manager, 1s)
  manager.set_wake_limit(DeviceId(0), none)
  expect story(edit manager, 1.3s).count(line => line.ends_with("is asleep")) == 3
}

test "the lulls while a limit ruled out a state still count when it's lifted" {
  var manager = manager_of([Device { ..bus(), wake_limit: 1ms }, tag()])
  run_loads(edit manager, [Load { id: 1, period: 100s, service_time: 100us }], 5000s)
  manager.submit(DeviceId(1), 0, 1ms)
  manager.set_wake_limit(DeviceId(0), none)
  expect story(edit manager, 5000.01s).count(line => line.ends_with("is asleep")) == 2
}

fn any_state(edit rng: random.Rng, microwatts: Int) -> SleepState {
  state(u32(microwatts), rng.below(20), any_amount(edit rng, 8), any_amount(edit rng, 16))
}

fn rare_limit(edit rng: random.Rng) -> Span? {
  if rng.below(4) == 0 { rng.below(400) * 1us } else { none }
}

// All the draws are even, which leaves room for another state anywhere.
fn any_even_device(edit rng: random.Rng, id: Int) -> Device {
  var draw = 2 + any_amount(edit rng, 12), states = List<SleepState>()
  microwatts = u32(2 * draw)
  for _ in 0..=rng.below(3) {
    if draw == 1 { break }
    draw = 1 + rng.below(draw - 1)
    states.push(any_state(edit rng, 2 * draw))
  }

  bus: DeviceId? = if id == 0 { none } else { DeviceId(rng.below(id)) }
  Device { name: "{id}", microwatts, states, bus, wake_limit: rare_limit(edit rng) }
}

// Makes every kind of call, but leaves one device's limit alone. States are given by what they
// draw.
fn events_of(devices: [Device], pinned: Int, seed: u64) -> List<Text> {
  var rng = random.new(seed), manager = manager_of(devices), lines = List<Text>()
  var reservations = List<Reservation>()
  for _ in 0..60 {
    id = DeviceId(rng.below(devices.size))
    var requests = 0
    match rng.below(8) {
      0 if Int(id) != pinned => manager.set_wake_limit(id, rare_limit(edit rng))
      1 => manager.done_with(id)
      2 => reservations.push(manager.reserve(id, manager.now + any_time(edit rng, 16)) catch e {
        panic("{e}")
      })
      3 | 4 => if reservations.pop() is some(it) { manager.release(it) }
      else => requests = [1, 1, 50][rng.below(3)]
    }

    spacing = any_time(edit rng, 14)
    for number in 0..=requests {
      if number < requests { manager.submit(id, number, 1us) }
      until = manager.now + if number < requests { spacing } else { any_time(edit rng, 24) }
      while manager.next(until) is some(event) {
        if event.action is :begin_sleep(index) {
          lines.push(
            "{event.at} {event.device} {devices[Int(event.device)].states[index].microwatts}"
          )
        }
      }
    }
  }

  lines + ["{manager.report().picojoules()}"]
}

test "a state that a limit or a lamp rules out changes nothing, whatever the calls" (seed: u64) {
  var rng = random.new(seed), devices = List<Device>()
  for id in 0..3 + rng.below(4) { devices.push(any_even_device(edit rng, id)) }

  // The state is given to this device, or to one of the buses above it.
  pinned = rng.below(devices.size)
  var owner = pinned
  while rng.below(4) > 0 and devices[owner].bus is some(bus) { owner = Int(bus) }

  var with_extra = copy devices
  position = rng.below(devices[owner].states.size + 1)
  lighter = devices[owner].states.get(position - 1)?.microwatts else devices[owner].microwatts
  deeper = devices[owner].states.get(position)?.microwatts else 0
  var extra = any_state(edit rng, if rng.below(2) == 0 { lighter - 1 } else { deeper + 1 })
  if owner != pinned and rng.below(3) == 0 {
    devices[pinned].states = []
  } else {
    limit: Span = rng.below(400) * 1us
    devices[pinned].wake_limit = limit
    extra.wake_time += limit + 1us + any_time(edit rng, 20)
  }

  with_extra[pinned] = devices[pinned]
  with_extra[owner].states.insert(position, extra)
  expect events_of(with_extra, pinned, seed) == events_of(devices, pinned, seed)
}
