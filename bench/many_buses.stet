// Times calls for one radio that has 10,000 other buses beside it. Nothing on those has cause to
// change its plans, so the calls shouldn't visit them.
import power { Board, Device, DeviceId, Manager, SleepState }
import /samples/boards { board_of, bus, radio, run, sensor, state }

const count = 100_000
const bus_count = 10_000

const top = DeviceId(0)
const first_radio = DeviceId(1)

// What's on each of the other buses.
type Neighbor =
  | radio
  | radio_with_limit
  | radio_that_shares_its_limit
  | radio_that_will_go_deeper
  | radio_that_stays_on

fn Neighbor.on(self, above: DeviceId) -> Device {
  slow_to_repay: List<SleepState> = [state(30, 10, 50, 5), state(1, 100, 1800, 1 << 50)]
  match self {
    :radio => radio(above)
    :radio_with_limit => Device { ..radio(above), wake_limit: 10ms }
    :radio_that_shares_its_limit => Device {
      ..radio(above),
      states: sensor().states,
      wake_limit: 3.3ms,
    }
    :radio_that_will_go_deeper => Device { ..radio(above), states: slow_to_repay }
    :radio_that_stays_on => Device { ..radio(above), states: [state(0, 10, 10, 1 << 50)] }
  }
}

// If it's nested, there's one more bus between the top one and the others.
fn crowded_board(neighbor: Neighbor, is_nested: Bool) -> Board {
  var board = board_of([bus(), radio()])
  above = if is_nested {
    board.add(Device { ..bus(top), states: [state(5, 1, 1, 0)] })
  } else {
    top
  }

  for _ in 0..bus_count { _ = board.add(neighbor.on(board.add(bus(above)))) }
  board
}

fn reservations_with_no_end(edit manager: Manager<Int>) {
  for _ in 0..count {
    reservation = manager.reserve(first_radio, manager.now)
    run(edit manager, reservation.ready_at + 1ms)
    manager.release(reservation)
    run(edit manager, manager.now + 1s)
  }
}

// The bus is given up just before each lull.
fn requests_with_lulls(edit manager: Manager<Int>) {
  for number in 0..count {
    run(edit manager, manager.now + if number % 40 == 0 { 10ms } else { 1ms })
    manager.submit(first_radio, number, 100us)
  }
}

// Each change turns the top bus on or off.
fn changes_of_limit(edit manager: Manager<Int>) {
  for number in 0..count {
    manager.set_wake_limit(top, if number % 2 == 0 { 1ms } else { 2ms })
    run(edit manager, manager.now + 1s)
  }
}

fn milliseconds<E>(board: Board, work: fn(edit Manager<Int>) fails E) -> Int fails E {
  var manager = Manager<Int>.new(board)
  began = Clock.monotonic()
  work(edit manager)
  (Clock.monotonic() - began).ms()
}

fn main() {
  for is_nested in [false, true] {
    for neighbor in Neighbor.all {
      board = crowded_board(neighbor, is_nested)
      Console.print("{neighbor.name}{if is_nested { ", nested" } else { "" }}:")
      Console.print("  requests with lulls: {milliseconds(board, requests_with_lulls)} ms")
      Console.print(
        "  reservations with no end: {milliseconds(board, reservations_with_no_end)} ms"
      )
      Console.print("  changes of limit: {milliseconds(board, changes_of_limit)} ms")
    }
  }
}
