// A plain model of where a board may rest, written from rule 5. An arrangement gives each device's
// state, or none if it's on.
import power { Device }

pub fn draw_of(devices: [Device], arrangement: [Int?]) -> Int {
  var total = 0
  for id, device in devices {
    total += arrangement[id].map(state => device.states[state].microwatts) else device.microwatts
  }

  total
}

// Whether all that's below `top` is asleep, and every limit is met if it takes `time` to come on.
fn has_room(devices: [Device], arrangement: [Int?], top: Int, time: Duration) -> Bool {
  if devices[top].wake_limit is some(limit) and time > limit { return false }
  for id, device in devices {
    if device.bus.map(bus => Int(bus)) != top { continue }
    state = arrangement[id] else return false
    if not has_room(devices, arrangement, id, time + device.states[state].wake_time) {
      return false
    }
  }

  true
}

fn may_enter(devices: [Device], arrangement: [Int?], id: Int, index: Int) -> Bool {
  state = devices[id].states[index]
  has_room(devices, arrangement, id, state.entry_time + state.wake_time)
}

// Everything, from the bottom up, takes the deepest state that the limits allow.
fn unshared(devices: [Device]) -> List<Int?> {
  var arrangement: List<Int?> = List.filled(devices.size, none)
  for id, device in reverse devices {
    for state in 0..device.states.size {
      if may_enter(devices, arrangement, id, state) { arrangement[id] = state }
    }
  }

  arrangement
}

// Tries every arrangement of the first `count` devices.
fn least_draw(devices: [Device], arrangement: [Int?], count: Int) -> Int {
  if count == 0 { return draw_of(devices, arrangement) }
  id = count - 1
  var tried = copy arrangement
  tried[id] = none
  var least = least_draw(devices, tried, id)
  for state in 0..devices[id].states.size {
    tried[id] = state
    if may_enter(devices, tried, id, state) { least = min(least, least_draw(devices, tried, id)) }
  }

  least
}

pub fn expect_good_rest(devices: [Device], arrangement: [Int?]) {
  draw = draw_of(devices, arrangement)
  baseline = unshared(devices)
  expect draw <= draw_of(devices, baseline)
  for id, state in arrangement {
    if (state else -1) < (baseline[id] else -1) { expect draw < draw_of(devices, baseline) }
  }

  is_tall = devices.any(device => device.bus is some(bus) and devices[Int(bus)].bus is not none)
  if not is_tall {
    expect draw <= least_draw(devices, arrangement, devices.size)
  }
}
