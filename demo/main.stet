// Ten minutes in the life of a fitness watch. It prints the events around one redraw of the screen,
// and then the energy report.
import power { Board, Device, DeviceId, Event, Manager, SleepState, Span }
import random

data Watch { board: Board, pulse: DeviceId, screen: DeviceId, flash: DeviceId }
data Arrival { at: Span, device: DeviceId, request: Text, service_time: Span }

const run_time = 10m

fn state(
  name: Str,
  microwatts: u32,
  entry_time: Span,
  wake_time: Span,
  nanojoules: Size,
) -> SleepState {
  SleepState { name, microwatts, entry_time, wake_time, nanojoules }
}

fn build_watch() -> Watch {
  var board = Board.new()
  soc = board.add(Device {
    name: "soc bus",
    microwatts: 900,
    states: [state("gated", 200, 10us, 20us, 10), state("off", 5, 300us, 900us, 2000)],
  })

  i2c = board.add(Device {
    name: "i2c",
    microwatts: 300,
    states: [state("off", 1, 20us, 80us, 50)],
    bus: soc,
  })

  spi = board.add(Device {
    name: "spi",
    microwatts: 500,
    states: [state("off", 2, 20us, 60us, 80)],
    bus: soc,
  })

  pulse = board.add(Device {
    name: "pulse sensor",
    microwatts: 1800,
    states: [state("standby", 150, 50us, 300us, 200), state("off", 1, 1ms, 12ms, 30_000)],
    bus: i2c,
    wake_limit: 2ms,  // This rules out "off".
  })

  screen = board.add(Device {
    name: "screen",
    microwatts: 12_000,
    states: [state("dim", 2500, 200us, 1ms, 3000), state("off", 10, 5ms, 40ms, 600_000)],
    bus: spi,
    wake_limit: 50ms,
  })

  flash = board.add(Device {
    name: "flash",
    microwatts: 4000,
    states: [state("standby", 60, 5us, 30us, 100), state("deep", 2, 20us, 3ms, 40_000)],
    bus: spi,
  })

  Watch { board, pulse, screen, flash }
}

// The pulse is read steadily, the screen is drawn in bursts, and the log is written now and then.
fn workload(watch: Watch) -> List<Arrival> {
  var arrivals = List<Arrival>(), rng = random.new(1)
  for tick in 0..run_time / 200ms {
    arrivals.push(Arrival {
      at: tick * 200ms,
      device: watch.pulse,
      request: "read",
      service_time: 2ms,
    })
  }

  for glance in 0..run_time / 20s {
    start = glance * 20s + rng.below(15_000) * 1ms
    for frame in 0..1 + rng.below(60) {
      at = start + frame * 33ms
      arrivals.push(Arrival {
        at,
        device: watch.screen,
        request: "frame {frame}",
        service_time: 8ms,
      })
    }
  }

  for page in 0..run_time / 5s {
    at = page * 5s + rng.below(1000) * 1ms
    arrivals.push(Arrival { at, device: watch.flash, request: "page {page}", service_time: 3ms })
  }

  arrivals.sorted_by(arrival => arrival.at)
}

fn describe(board: Board, event: Event<Text>) -> Text {
  device = board.devices[Int(event.device)]
  what = match event.action {
    :start(request) => "runs {request}"
    :finish => "has finished"
    :begin_sleep(index) => "is entering {device.states[index].name}"
    :end_sleep => "is asleep"
    :begin_wake => "is waking"
    :end_wake => "is on"
  }

  "{event.at.float_seconds().to_fixed(6)}s  {device.name} {what}"
}

// A real program would talk to its device when it gets a `start`. This one prints a few events.
fn run(edit manager: Manager<Text>, until: Span, shown_from: Span) {
  while manager.next(until) is some(event) {
    if shown_from <= event.at < shown_from + 65ms { Console.print(describe(manager.board, event)) }
  }
}

fn main() {
  watch = build_watch()
  arrivals = workload(watch)
  glance = arrivals.last_where(it => it.request == "frame 0") else panic("the screen is drawn")

  var manager = Manager<Text>.new(watch.board)
  for arrival in arrivals {
    run(edit manager, arrival.at, glance.at)
    manager.submit(arrival.device, arrival.request, arrival.service_time)
  }

  run(edit manager, run_time, glance.at)
  Console.print("\n{"{manager.report()}".trim_end()}")
}
