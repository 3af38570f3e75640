// When a sleeper wakes to enter a deeper state. That has to repay all that it adds to the board's
// energy (rule 12).
import power { Device, DeviceId, Manager, Report, SleepState, Span }
import random
import /samples/boards {
  backplane, bridge, bus, button, camera, lamp, manager_of, mux, napping_dial, radio, run, sensor,
  state, unlimited_sensor, without_deep,
}
import ./drawn { any_amount }
import ./runs {
  Load, frames, microwatts_at_rest, millijoule, picojoules_once_learned, report_after, run_loads,
  story,
}

fn link() -> Device {
  Device { name: "link", microwatts: 5000, states: [state(5, 10, 50, 5)] }
}

fn flash() -> Device {
  states: List<SleepState> = [state(30, 10, 30, 5), state(1, 100, 10_000, 50)]
  Device { name: "flash", microwatts: 3000, states, bus: DeviceId(0) }
}

// The last device is read 2,000 times.
fn read_every(period: Span, devices: [Device]) -> Report {
  report_after(devices, [Load { id: devices.size - 1, period }], 2000 * period)
}

test "a nap that goes on and on becomes a deep sleep, by way of the bus" {
  var manager = manager_of([bridge(), napping_dial()])
  expect story(edit manager, 1h) == [
    "0.02ms dial enters 0",
    "0.03ms dial is asleep",
    "0.08ms bridge enters 0",
    "0.1ms bridge is asleep",
    "0.438ms bridge wakes",
    "0.468ms bridge is on",
    "0.468ms dial wakes",
    "0.478ms dial is on",
    "0.478ms dial enters 1",
    "0.523ms dial is asleep",
    "0.523ms bridge enters 0",
    "0.543ms bridge is asleep",
  ]
}

test "a sensor on a quick link stays in light between readings" {
  report = read_every(200ms, [link(), unlimited_sensor()])
  expect report.picojoules() < 135 * millijoule / 10 and report.devices[1].sleeps <= 2010
  expect read_every(500ms, [link(), unlimited_sensor()]).picojoules() < 24 * millijoule
}

test "a flash on a slower bus stays in light between readings" {
  expect read_every(2s, [bus(), flash()]).picojoules() < 173 * millijoule
}

test "a sensor whose link is beyond a mux stays in light between readings" {
  expect read_every(200ms, [link(), mux(), unlimited_sensor(DeviceId(1))]).picojoules()
    < 137 * millijoule / 10
}

test "a sensor goes straight to deep if its readings are far apart" {
  report = read_every(10s, [link(), unlimited_sensor()])
  expect report.picojoules() < 167 * millijoule and report.devices[1].sleeps <= 2010
}

test "a sensor goes deep between readings if a lamp keeps its link on" {
  expect read_every(200ms, [link(), lamp(), unlimited_sensor()]).devices[2].picojoules
    < 19 * millijoule / 10
}

test "a sensor that's left alone still goes deep" {
  var manager = manager_of([link(), unlimited_sensor()])
  expect story(edit manager, 1.1s).any(line => line.ends_with("sensor enters 1"))
  run(edit manager, 2s)
  expect microwatts_at_rest(edit manager, 1h) == 7

  var alone = manager_of([Device { ..unlimited_sensor(), bus: none }])
  expect story(edit alone, 1s).has("{42_670us} sensor enters 1")
}

test "a sensor on a quick link moves to deep at once if the caller is done with it" {
  var manager = manager_of([link(), unlimited_sensor()])
  run(edit manager, 10ms)
  manager.done_with(DeviceId(1))
  expect story(edit manager, 1s).has("{10_100us} sensor enters 1")
}

// Moving from a nap to off would repay the button after 1.3ms, but it would wake both buses.
test "a device doesn't wake its buses to go deeper, if that would cost more than it saves" {
  nap = SleepState { name: "nap", microwatts: 10, entry_time: 1us, wake_time: 1us }
  off = SleepState { name: "off", microwatts: 0, entry_time: 5us, wake_time: 8us }
  napper = Device { ..button(DeviceId(1)), states: [nap, off] }
  var manager = manager_of([backplane(), backplane(DeviceId(0)), napper])
  var first_wake: Span? = none
  while first_wake is none and manager.next(1h) is some(event) {
    if event.action is :begin_wake and Int(event.device) == 2 { first_wake = event.at }
  }

  // Waking both buses from off costs 4.4uJ, which is 440ms of the 10uW that the move saves.
  expect first_wake is some(at) and 440ms <= at <= 445ms
}

// Deep saves the camera 4,999uW, but leaves too little of its limit for the bus, which saves 4,995.
fn limited_camera() -> Device { Device { ..camera(), wake_limit: 2ms } }

test "a camera stays in light between its bursts if deep would keep its bus on" {
  expect picojoules_once_learned([bus(), limited_camera()], frames, 40s)
    == picojoules_once_learned([bus(), without_deep(limited_camera())], frames, 40s)
}

test "a camera whose deep state keeps its bus on still goes deep in the end if it's left alone" {
  var manager = manager_of([bus(), limited_camera()])
  run_loads(edit manager, [frames], 40s)
  expect story(edit manager, 1h).count(line => line.ends_with("camera enters 1")) == 1
}

test "a camera goes deep in each rest, if that saves much more than its bus would" {
  hungry = Device { ..limited_camera(), states: [state(6000, 10, 10, 10), camera().states[1]] }
  expect report_after([bus(), hungry], [frames], 40s).devices[1].sleeps == 1010
}

test "a camera goes deep in each rest, if a second one's deep state would keep the bus on anyway" {
  var manager = manager_of([
    bus(),
    mux(),
    limited_camera(),
    Device { ..limited_camera(), bus: DeviceId(each(0, 1)) },
  ])
  for turn in 0..10 {
    for frame in 0..100 {
      for id in [2, 3] { manager.submit(DeviceId(id), frame, 100us) }
      run(edit manager, manager.now + 10ms)
    }

    expect story(edit manager, (turn + 1) * 4s).count(line => line.ends_with("camera enters 1"))
      == 2
  }
}

// The sensor has its limit to itself from 1.1s into each gap, when the radio has made the bus busy.
// Deep repays after 12s, so it's too late by the time that the sensor has waited that long.
test "a sensor doesn't make a move that has been put off until late in its gap" {
  dear = Device { ..sensor(), states: [state(12, 10, 50, 5), state(2, 100, 1800, 100_000)] }
  var manager = manager_of([bus(), dear, radio()])
  for turn in 1..=20 {
    manager.submit(DeviceId(1), turn, 500us)
    for ms in [1100] + List.filled(40, 0) + [15_000] { manager.submit(DeviceId(2), turn, ms * 1ms) }
    events = story(edit manager, turn * 17s)
    if turn > 1 {
      expect not events.any(line => line.ends_with("sensor enters 1"))
    }
  }
}

// Deeper states tend to be slower, but needn't be.
fn any_chained_device(edit rng: random.Rng, id: Int, state_count: Int) -> Device {
  microwatts = u32(4 + any_amount(edit rng, 14))
  var states = List<SleepState>(), draw = Int(microwatts)
  for depth in 0..state_count {
    draw = state_count - depth - 1 + (rng.below(draw - state_count + depth + 1) >> rng.below(6))
    wake = any_amount(edit rng, 7) << (4 * depth)
    states.push(state(u32(draw), any_amount(edit rng, 7), wake, any_amount(edit rng, 10)))
  }

  Device { name: "{id}", microwatts, states, bus: if id == 0 { none } else { DeviceId(id - 1) } }
}

// The buses come first, and then a device with two states.
fn any_chain(edit rng: random.Rng, most_bus_states: Int) -> List<Device> {
  var chain = List<Device>()
  for id in 0..=rng.below(3) {
    chain.push(any_chained_device(edit rng, id, 1 + rng.below(most_bus_states)))
  }

  chain + [any_chained_device(edit rng, chain.size, 2)]
}

// How often the last device reached its deeper state by a move, and how often it went straight
// there.
data Outcome { picojoules: i128 = 0, moves: Int = 0, direct_entries: Int = 0 }

// The states that the device enters.
fn states_entered(edit manager: Manager<Int>, id: DeviceId, until: Span) -> List<Size> {
  var states = List<Size>()
  while manager.next(until) is some(event) {
    if event.device == id and event.action is :begin_sleep(index) { states.push(index) }
  }

  states
}

// The last device gets a request before each gap, and its limit may be lifted for the end of each.
data Pattern { gaps: List<Span>, lifted_for: Span? = none }

// Runs the pattern 10 times over.
fn repeat(edit manager: Manager<Int>, pattern: Pattern) -> Outcome {
  id = DeviceId(manager.board.devices.size - 1)
  var outcome = Outcome { picojoules: -manager.report().picojoules() }
  for gap in List.filled(10, pattern.gaps).flat_map(it => it) {
    manager.submit(id, 0, 0s)
    end = manager.now + gap
    var entered = states_entered(edit manager, id, end - (pattern.lifted_for else 0s))
    if pattern.lifted_for is not none {
      manager.set_wake_limit(id, none)
      entered += states_entered(edit manager, id, end)
      manager.set_wake_limit(id, manager.board.devices[Int(id)].wake_limit)
    }

    outcome.moves += Int(entered == [0, 1])
    outcome.direct_entries += Int(entered.first() == 1)
  }

  outcome.picojoules += manager.report().picojoules()
  outcome
}

fn once_learned(devices: [Device], pattern: Pattern) -> Outcome {
  var manager = manager_of(devices)
  _ = repeat(edit manager, pattern)
  repeat(edit manager, pattern)
}

// Whether moves are all that the last device uses its deeper state for, and the board would use
// less without that state.
fn loses_by_moving(devices: [Device], pattern: Pattern) -> Bool {
  outcome = once_learned(devices, pattern)
  if outcome.moves == 0 or outcome.direct_entries > 0 { return false }
  var only_light = copy devices
  only_light[devices.size - 1] = without_deep(devices[devices.size - 1])
  outcome.picojoules > once_learned(only_light, pattern).picojoules
}

// From 20ms to 100s. Each is just past the start of a bucket, where the histogram has the
// least to spare.
fn long_gaps() -> List<Span> {
  List.filled_by(26, step => ((2 + step % 2) << (13 + step / 2)) * 1us + 4ms)
}

test "with a steady gap, a device only wakes to go deeper if the board saves by it" (seed: u64) {
  var rng = random.new(seed)
  chain = any_chain(edit rng, most_bus_states: 3)
  for gap in long_gaps() { expect not loses_by_moving(chain, Pattern { gaps: [gap] }) }
}

// Its buses repay a sleep in the shortest gaps, so they go straight back to sleep after a move.
fn any_quick_chain(edit rng: random.Rng) -> List<Device> {
  var chain = any_chain(edit rng, most_bus_states: 1)
  for id in 0..chain.size - 1 {
    saved = Int(chain[id].microwatts - chain[id].states[0].microwatts)
    chain[id].states[0].nanojoules = rng.below(saved)
  }

  chain
}

fn any_burst(edit rng: random.Rng) -> List<Span> {
  List.filled(1 + rng.below(4), (6000 + any_amount(edit rng, 14)) * 1us)
}

test "between bursts, a device on quick buses only moves if the board saves by it" (seed: u64) {
  var rng = random.new(seed)
  chain = any_quick_chain(edit rng)
  burst = any_burst(edit rng)
  for rest in long_gaps() {
    expect not loses_by_moving(chain, Pattern { gaps: burst + [rest] })
  }
}

// The last device's limit fits its deeper state, and may leave too little for any of its buses.
fn any_limited_chain(edit rng: random.Rng) -> List<Device> {
  var chain = any_quick_chain(edit rng)
  edit device = chain[chain.size - 1]
  deep = device.states[1]
  device.wake_limit = deep.entry_time + deep.wake_time + any_amount(edit rng, 8) * 1us
  chain
}

test "a move that leaves its buses less of a limit is only made if the board saves by it" (
  seed: u64,
) {
  var rng = random.new(seed)
  chain = any_limited_chain(edit rng)
  burst = any_burst(edit rng)
  for rest in long_gaps() {
    expect not loses_by_moving(chain, Pattern { gaps: burst + [rest] })
  }
}

// The lighter state leaves room for every bus. One that could only sleep once the limit was lifted
// might misjudge what's left of its own gap, which isn't the move's doing.
fn any_chain_with_room(edit rng: random.Rng) -> List<Device> {
  var chain = any_limited_chain(edit rng), needed: Span = 0s
  for device in chain {
    needed += device.states[0].entry_time + device.states[0].wake_time
  }

  edit device = chain[chain.size - 1]
  device.wake_limit = device.wake_limit.map(limit => max(limit, needed))
  chain
}

test "a move that only has room late in each gap is only made if the board saves by it" (
  seed: u64,
) {
  var rng = random.new(seed)
  chain = any_chain_with_room(edit rng)
  for gap in long_gaps() {
    pattern = Pattern { gaps: [gap], lifted_for: gap * (1 + rng.below(9)) / 10 }
    expect not loses_by_moving(chain, pattern)
  }
}
