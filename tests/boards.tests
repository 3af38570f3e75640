// Short ways to write a board and to run it.
import power { Board, Device, DeviceId, Manager, Report, SleepState, Span }

pub const millijoule = 1_000_000_000  // In picojoules.

// The times are in microseconds.
pub fn state(microwatts: u32, entry: Size, wake: Size, nanojoules: Size) -> SleepState {
  SleepState { name: "", microwatts, entry_time: entry * 1us, wake_time: wake * 1us, nanojoules }
}

pub fn board_of(devices: [Device]) -> Board {
  var board = Board.new()
  for device in devices {
    _ = board.add(device) catch e { panic("{e}") }
  }

  board
}

pub fn manager_of(devices: [Device]) -> Manager<Int> { Manager<Int>.new(board_of(devices)) }

pub fn run(edit manager: Manager<Int>, until: Span) {
  while manager.next(until) is not none {}
}

// Runs the board, and returns a line for each event.
pub fn story(edit manager: Manager<Int>, until: Span) -> List<Text> {
  var lines = List<Text>()
  while manager.next(until) is some(event) {
    what = match event.action {
      :start(_) => "starts"
      :finish => "finishes"
      :begin_sleep(index) => "enters {index}"
      :end_sleep => "is asleep"
      :begin_wake => "wakes"
      :end_wake => "is on"
    }

    lines.push("{event.at} {manager.board.devices[Int(event.device)].name} {what}")
  }

  lines
}

pub fn bus(above: DeviceId? = none) -> Device {
  Device { name: "bus", microwatts: 5000, states: [state(5, 200, 1500, 2000)], bus: above }
}

// Its deep state fits its limit, but leaves too little of it for the bus.
pub fn sensor(above: DeviceId = DeviceId(0), wake_limit: Span? = 2ms) -> Device {
  states: List<SleepState> = [state(12, 10, 50, 5), state(2, 100, 1800, 50)]
  Device { name: "sensor", microwatts: 200, states, bus: above, wake_limit }
}

pub fn lamp() -> Device {
  Device { name: "lamp", microwatts: 100, states: [], bus: DeviceId(0) }
}

pub fn gps() -> Device {
  Device {
    name: "gps",
    microwatts: 30_000,
    states: [state(10, 5000, 300_000, 600_000)],
    bus: DeviceId(0),
  }
}

pub fn radio() -> Device {
  Device { name: "radio", microwatts: 1000, states: [state(1, 100, 2000, 100)], bus: DeviceId(0) }
}

pub fn mux(above: DeviceId = DeviceId(0)) -> Device {
  Device { name: "mux", microwatts: 10, states: [state(0, 10, 10, 0)], bus: above }
}

// It takes 50s to repay a sleep by itself, and 0.2s with its bus.
pub fn tag(above: DeviceId = DeviceId(0), nanojoules: Size = 1_000_000) -> Device {
  Device { name: "tag", microwatts: 20, states: [state(0, 10, 10, nanojoules)], bus: above }
}

// A burst of `size` requests for one device, `spacing` apart, at the start of each period.
pub data Bursts { id: Size, size: Size, spacing: Span, period: Span, service_time: Span = 100us }

pub fn run_bursts(edit manager: Manager<Int>, bursts: Bursts, until: Span) {
  while manager.now < until {
    start = manager.now
    for number in 0..bursts.size {
      run(edit manager, start + number * bursts.spacing)
      manager.submit(DeviceId(bursts.id), number, bursts.service_time)
    }

    run(edit manager, start + bursts.period)
  }
}

pub fn report_after(devices: [Device], bursts: Bursts, until: Span = 600s) -> Report {
  var manager = manager_of(devices)
  run_bursts(edit manager, bursts, until)
  manager.report()
}

// Idle repays after 61us, and off overtakes it after 101s.
pub fn hub(wake_limit: Span? = none) -> Device {
  states: List<SleepState> = [state(500, 10, 50, 5), state(5, 200, 1500, 50_000_000)]
  Device { name: "hub", microwatts: 5000, states, wake_limit }
}

// It breaks even after 167ms.
pub fn probe(above: DeviceId = DeviceId(0)) -> Device {
  Device { name: "probe", microwatts: 20, states: [state(2, 100, 500, 3000)], bus: above }
}

pub fn camera() -> Device {
  states: List<SleepState> = [state(5000, 10, 10, 10), state(1, 100, 1000, 500_000)]
  Device { name: "camera", microwatts: 50_000, states, bus: DeviceId(0) }
}

pub fn without_deep(device: Device) -> Device { Device { ..device, states: device.states[..1] } }
