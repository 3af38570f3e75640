// Times the manager on boards from a handful of devices up to far more than a product has.
import power { Device, DeviceId, Manager, SleepState, Span }
import random
import /samples/boards { manager_of, state, tree_of }

const request_count = 1_000_000

// The chain's times depend on this.
const seed = 1

// What goes with each request.
type Extra = nothing | limit | reservation | done

fn three_state_device() -> Device {
  states: List<SleepState> = [state(300, 2, 5, 5), state(50, 20, 50, 100), state(1, 200, 500, 2000)]
  Device { name: "device", microwatts: 1000, states }
}

// Returns the number of events. It panics unless each device runs just its own requests, in order.
fn drain(edit manager: Manager<Int>, until: Duration, edit started: [Int]) -> Int {
  var events = 0
  while manager.next(until) is some(event) {
    events += 1
    if event.action is :start(number) {
      if number != started[Int(event.device)] { panic("a request ran out of order") }
      started[Int(event.device)] += 1
    }
  }

  events
}

// Each bus has `fan_out` devices below it, so 1 makes a chain.
fn measure(name: Str, size: Int, fan_out: Int, requests: Int, extra: Extra) {
  var manager = manager_of(tree_of(List.filled(size, three_state_device()), fan_out))
  var rng = random.new(seed), events = 0
  var submitted = List.filled(size, 0), started = List.filled(size, 0)
  began = Clock.monotonic()
  for _ in 0..requests {
    // Gaps of every magnitude keep many buckets in use, which is the slowest case for planning.
    gap = rng.below(1 << rng.below(16)) * 1us
    events += drain(edit manager, manager.now + gap, edit started)
    id = rng.below(size)
    manager.submit(DeviceId(id), submitted[id], 10us)
    submitted[id] += 1
    match extra {
      :nothing => {}
      :limit => {
        limit: Span? = if rng.below(2) == 0 { none } else { (10 + rng.below(3000)) * 1us }
        manager.set_wake_limit(DeviceId(rng.below(size)), limit)
      }
      :reservation => {
        start = manager.now + 1s  // This leaves several hundred outstanding.
        _ = manager.reserve(DeviceId(rng.below(size)), start, start + 10us)
      }
      :done => manager.done_with(DeviceId(id))
    }
  }

  events += drain(edit manager, manager.now + 24h, edit started)
  nanos = (Clock.monotonic() - began).micros() * 1000
  if started != submitted { panic("a request never ran") }
  Console.print(
    "{name}: {events} events, {nanos / events} ns an event, {nanos / requests} ns a request"
  )
}

fn main() {
  for extra in Extra.all {
    if extra != :nothing {
      Console.print("With one more call after each request ({extra.name}):")
    }

    measure("16 devices", 16, 4, request_count, extra)
    measure("1,000 devices", 1000, 10, request_count, extra)
    measure("100,000 devices on one bus", 100_000, 100_000, request_count, extra)
    measure("a chain of 1,000 buses", 1000, 1, request_count / 100, extra)
  }
}
