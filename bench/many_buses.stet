// Times calls for one radio that has 10,000 other buses beside it. Nothing on those has cause to
// change its plans, so the calls shouldn't visit them.
import power { Board, Device, DeviceId, Manager, SleepState, Span }

const count = 100_000
const bus_count = 10_000

const top = DeviceId(0)
const first_radio = DeviceId(1)

// What's on each of the other buses.
type Neighbor =
  | radio
  | radio_with_limit
  | sensor_that_shares_its_limit
  | modem_that_will_go_deeper
  | tag_that_stays_on

// The times are in microseconds.
fn state(microwatts: u32, entry: Size, wake: Size, nanojoules: Size) -> SleepState {
  SleepState { name: "", microwatts, entry_time: entry * 1us, wake_time: wake * 1us, nanojoules }
}

fn bus(above: DeviceId?) -> Device {
  Device { name: "bus", microwatts: 5000, states: [state(5, 200, 1500, 2000)], bus: above }
}

fn radio(above: DeviceId) -> Device {
  Device { name: "radio", microwatts: 1000, states: [state(1, 100, 2000, 100)], bus: above }
}

fn Neighbor.on(self, above: DeviceId) -> Device {
  sensor_states: List<SleepState> = [state(12, 10, 50, 5), state(2, 100, 1800, 50)]
  modem_states: List<SleepState> = [state(30, 10, 50, 5), state(1, 100, 1800, 1 << 50)]
  match self {
    :radio => radio(above)
    :radio_with_limit => Device { ..radio(above), wake_limit: 10ms }
    :sensor_that_shares_its_limit => Device {
      ..radio(above),
      states: sensor_states,
      wake_limit: 3.3ms,
    }
    :modem_that_will_go_deeper => Device { ..radio(above), states: modem_states }
    :tag_that_stays_on => Device { ..radio(above), states: [state(0, 10, 10, 1 << 50)] }
  }
}

// If it's nested, there's one more bus between the top one and the others.
fn crowded_board(neighbor: Neighbor, is_nested: Bool) -> Board {
  var board = Board.new()
  _ = board.add(bus(none))
  _ = board.add(radio(top))
  above = if is_nested {
    board.add(Device { ..bus(top), states: [state(5, 1, 1, 0)] })
  } else {
    top
  }

  for _ in 0..bus_count { _ = board.add(neighbor.on(board.add(bus(above)))) }
  board
}

fn run(edit manager: Manager<Int>, until: Span) {
  while manager.next(until) is not none {}
}

fn reservations_with_no_end(edit manager: Manager<Int>) {
  for _ in 0..count {
    reservation = manager.reserve(first_radio, manager.now)
    run(edit manager, reservation.ready_at + 1ms)
    manager.release(reservation)
    run(edit manager, manager.now + 1s)
  }
}

// The bus is given up just before each lull.
fn requests_with_lulls(edit manager: Manager<Int>) {
  for number in 0..count {
    run(edit manager, manager.now + if number % 40 == 0 { 10ms } else { 1ms })
    manager.submit(first_radio, number, 100us)
  }
}

// Each change turns the top bus on or off.
fn changes_of_limit(edit manager: Manager<Int>) {
  for number in 0..count {
    manager.set_wake_limit(top, if number % 2 == 0 { 1ms } else { 2ms })
    run(edit manager, manager.now + 1s)
  }
}

fn milliseconds<E>(board: Board, work: fn(edit Manager<Int>) fails E) -> Int fails E {
  var manager = Manager<Int>.new(board)
  began = Clock.monotonic()
  work(edit manager)
  (Clock.monotonic() - began).ms()
}

fn main() {
  for is_nested in [false, true] {
    for neighbor in Neighbor.all {
      board = crowded_board(neighbor, is_nested)
      Console.print("{neighbor.name}{if is_nested { ", nested" } else { "" }}:")
      Console.print("  requests with lulls: {milliseconds(board, requests_with_lulls)} ms")
      Console.print(
        "  reservations with no end: {milliseconds(board, reservations_with_no_end)} ms"
      )
      Console.print("  changes of limit: {milliseconds(board, changes_of_limit)} ms")
    }
  }
}
