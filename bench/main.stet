// Times the manager on boards from a handful of devices up to far more than a product has.
import power { Board, Device, DeviceId, Manager, SleepState, Span }
import random

const request_count = 1_000_000

// What goes with each request.
type Extra = nothing | limit | reservation | done

// Each bus has `fan_out` devices below it, so 1 makes a chain.
fn board_of(size: Int, fan_out: Int) -> Board {
  states: List<SleepState> = [
    SleepState { name: "nap", microwatts: 300, entry_time: 2us, wake_time: 5us, nanojoules: 5 },
    SleepState {
      name: "sleep",
      microwatts: 50,
      entry_time: 20us,
      wake_time: 50us,
      nanojoules: 100,
    },
    SleepState {
      name: "off",
      microwatts: 1,
      entry_time: 200us,
      wake_time: 500us,
      nanojoules: 2000,
    },
  ]

  var board = Board.new()
  for id in 0..size {
    bus: DeviceId? = if id == 0 { none } else { DeviceId((id - 1) / fan_out) }
    _ = board.add(Device { name: "{id}", microwatts: 1000, states, bus })
  }

  board
}

// Returns the number of events. It panics unless each device runs just its own requests, in order.
fn drain(edit manager: Manager<Int>, until: Duration, edit started: [Int]) -> Int {
  var events = 0
  while manager.next(until) is some(event) {
    events += 1
    if event.action is :start(number) {
      if number != started[Int(event.device)] { panic("a request ran out of order") }
      started[Int(event.device)] += 1
    }
  }

  events
}

fn measure(name: Str, size: Int, fan_out: Int, requests: Int, extra: Extra) {
  var manager = Manager<Int>.new(board_of(size, fan_out)), rng = random.new(1), events = 0
  var submitted = List.filled(size, 0), started = List.filled(size, 0)
  began = Clock.monotonic()
  for _ in 0..requests {
    // Gaps of every magnitude keep many buckets in use, which is the slowest case for planning.
    gap = rng.below(1 << rng.below(16)) * 1us
    events += drain(edit manager, manager.now + gap, edit started)
    id = rng.below(size)
    manager.submit(DeviceId(id), submitted[id], 10us)
    submitted[id] += 1
    match extra {
      :nothing => {}
      :limit => {
        limit: Span? = if rng.below(2) == 0 { none } else { (10 + rng.below(3000)) * 1us }
        manager.set_wake_limit(DeviceId(rng.below(size)), limit)
      }
      :reservation => {
        start = manager.now + 1s  // This leaves several hundred outstanding.
        _ = manager.reserve(DeviceId(rng.below(size)), start, start + 10us)
      }
      :done => manager.done_with(DeviceId(id))
    }
  }

  events += drain(edit manager, manager.now + 24h, edit started)
  nanos = (Clock.monotonic() - began).micros() * 1000
  if started != submitted { panic("a request never ran") }
  Console.print(
    "{name}: {events} events, {nanos / events} ns an event, {nanos / requests} ns a request"
  )
}

fn main() {
  for extra in Extra.all {
    if extra != :nothing {
      Console.print("With one more call after each request ({extra.name}):")
    }

    measure("16 devices", 16, 4, request_count, extra)
    measure("1,000 devices", 1000, 10, request_count, extra)
    measure("100,000 devices on one bus", 100_000, 100_000, request_count, extra)
    measure("a chain of 1,000 buses", 1000, 1, request_count / 100, extra)
  }
}
