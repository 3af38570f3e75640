// Ways to run a board, and to read what it did.
import power { Device, DeviceId, Manager, Report, Span }
import /samples/boards { manager_of, run }

pub const millijoule = 1_000_000_000  // In picojoules.

// Runs the board, and returns a line for each event.
pub fn story<Request: Owned + Shown>(edit manager: Manager<Request>, until: Span) -> List<Text> {
  var lines = List<Text>()
  while manager.next(until) is some(event) {
    what = match event.action {
      :start(request) => "starts {request}"
      :finish => "finishes"
      :begin_sleep(index) => "enters {index}"
      :end_sleep => "is asleep"
      :begin_wake => "wakes"
      :end_wake => "is on"
    }

    lines.push("{event.at} {manager.board.devices[Int(event.device)].name} {what}")
  }

  lines
}

// A burst of `size` requests for one device, `spacing` apart, at the start of each period.
pub data Bursts { id: Size, size: Size, spacing: Span, period: Span, service_time: Span = 100us }

pub fn run_bursts(edit manager: Manager<Int>, bursts: Bursts, until: Span) {
  while manager.now < until {
    start = manager.now
    for number in 0..bursts.size {
      run(edit manager, start + number * bursts.spacing)
      manager.submit(DeviceId(bursts.id), number, bursts.service_time)
    }

    run(edit manager, start + bursts.period)
  }
}

pub fn report_after(devices: [Device], bursts: Bursts, until: Span = 600s) -> Report {
  var manager = manager_of(devices)
  run_bursts(edit manager, bursts, until)
  manager.report()
}
