// The devices that the tests and the benchmarks share, and short ways to make a board of them.
import power { Board, Device, DeviceId, Manager, SleepState, Span }

pub fn board_of(devices: [Device]) -> Board {
  var board = Board.new()
  for device in devices {
    _ = board.add(device) catch e { panic("{e}") }
  }

  board
}

pub fn manager_of(devices: [Device]) -> Manager<Int> { Manager<Int>.new(board_of(devices)) }

// Puts the devices below the first of them, in order, with `fan_out` on each bus.
pub fn tree_of(devices: [Device], fan_out: Int) -> List<Device> {
  List.filled_by(devices.size, id => {
    Device { ..devices[id], bus: if id == 0 { none } else { DeviceId((id - 1) / fan_out) } }
  })
}

pub fn run(edit manager: Manager<Int>, until: Span) {
  while manager.next(until) is not none {}
}

// The times are in microseconds.
pub fn state(microwatts: u32, entry: Size, wake: Size, nanojoules: Size) -> SleepState {
  SleepState { name: "", microwatts, entry_time: entry * 1us, wake_time: wake * 1us, nanojoules }
}

// Only its lightest state is left.
pub fn without_deep(device: Device) -> Device { Device { ..device, states: device.states[..1] } }

// Each name below means the same device wherever it's used. These are used as buses.

pub fn bus(above: DeviceId? = none) -> Device {
  Device { name: "bus", microwatts: 5000, states: [state(5, 200, 1500, 2000)], bus: above }
}

// Idle repays after 61us, and off overtakes it after 101s.
pub fn hub(wake_limit: Span? = none) -> Device {
  states: List<SleepState> = [state(500, 10, 50, 5), state(5, 200, 1500, 50_000_000)]
  Device { name: "hub", microwatts: 5000, states, wake_limit }
}

pub fn mux(above: DeviceId = DeviceId(0)) -> Device {
  Device { name: "mux", microwatts: 10, states: [state(0, 10, 10, 0)], bus: above }
}

// Gating breaks even after 30us, and off overtakes it after about 21ms.
pub fn backplane(above: DeviceId? = none) -> Device {
  states: List<SleepState> = [state(100, 10, 20, 0), state(2, 200, 300, 1900)]
  Device { name: "backplane", microwatts: 400, states, bus: above }
}

// Its state breaks even after 50us.
pub fn bridge() -> Device {
  Device { name: "bridge", microwatts: 100, states: [state(0, 20, 30, 0)] }
}

// These are on the board's first device, unless they're given another bus.

// Its states are light and deep. Deep fits its limit, but leaves too little of it for the bus.
pub fn sensor(above: DeviceId = DeviceId(0), wake_limit: Span? = 2ms) -> Device {
  states: List<SleepState> = [state(12, 10, 50, 5), state(2, 100, 1800, 50)]
  Device { name: "sensor", microwatts: 200, states, bus: above, wake_limit }
}

pub fn unlimited_sensor(above: DeviceId = DeviceId(0)) -> Device { sensor(above, wake_limit: none) }

pub fn radio(above: DeviceId = DeviceId(0)) -> Device {
  Device { name: "radio", microwatts: 1000, states: [state(1, 100, 2000, 100)], bus: above }
}

pub fn gps() -> Device {
  Device {
    name: "gps",
    microwatts: 30_000,
    states: [state(10, 5000, 300_000, 600_000)],
    bus: DeviceId(0),
  }
}

// It breaks even after 167ms.
pub fn probe(above: DeviceId = DeviceId(0)) -> Device {
  Device { name: "probe", microwatts: 20, states: [state(2, 100, 500, 3000)], bus: above }
}

// It takes 50s to repay a sleep by itself, and 0.2s with its bus.
pub fn tag(above: DeviceId = DeviceId(0), nanojoules: Size = 1_000_000) -> Device {
  Device { name: "tag", microwatts: 20, states: [state(0, 10, 10, nanojoules)], bus: above }
}

pub fn camera() -> Device {
  states: List<SleepState> = [state(5000, 10, 10, 10), state(1, 100, 1000, 500_000)]
  Device { name: "camera", microwatts: 50_000, states, bus: DeviceId(0) }
}

pub fn lamp() -> Device {
  Device { name: "lamp", microwatts: 100, states: [], bus: DeviceId(0) }
}

// Its state breaks even after 15us.
pub fn button(above: DeviceId = DeviceId(0), wake_limit: Span? = none) -> Device {
  Device { name: "button", microwatts: 1000, states: [state(0, 5, 10, 0)], bus: above, wake_limit }
}

// Its state breaks even after 300us.
pub fn dial(wake_limit: Span? = none) -> Device {
  states: List<SleepState> = [state(0, 100, 200, 0)]
  Device { name: "dial", microwatts: 1000, states, bus: DeviceId(0), wake_limit }
}

// A nap breaks even after 20us. Moving from there to off does after 422us, with the bridge's share.
pub fn napping_dial() -> Device {
  Device { ..dial(), states: [state(250, 10, 10, 0), state(0, 45, 50, 0)] }
}

// These have no bus, unless they're given one.

// Its states are standby and off.
pub fn modem(above: DeviceId? = none) -> Device {
  states: List<SleepState> = [
    state(30, 1000, 10_000, 1000),
    state(1, 100_000, 1_000_000, 100_000_000),
  ]
  Device { name: "modem", microwatts: 50_000, states, bus: above }
}

// A nap breaks even after 20us. Off does after 1,200us, and saves more than a nap after 2,380us.
pub fn scanner() -> Device {
  Device {
    name: "scanner",
    microwatts: 1000,
    states: [state(500, 10, 10, 0), state(0, 50, 150, 1000)],
  }
}
