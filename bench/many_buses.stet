// Times calls for one radio that has 10,000 other buses beside it, none of which they should visit.
import power { Board, Device, DeviceId, Manager, SleepState, Span }

const count = 100_000
const bus_count = 10_000

const top = DeviceId(0)
const first_radio = DeviceId(1)

// The times are in microseconds.
fn state(microwatts: u32, entry: Size, wake: Size, nanojoules: Size) -> SleepState {
  SleepState { name: "", microwatts, entry_time: entry * 1us, wake_time: wake * 1us, nanojoules }
}

fn bus(above: DeviceId?) -> Device {
  Device { name: "bus", microwatts: 5000, states: [state(5, 200, 1500, 2000)], bus: above }
}

fn radio(above: DeviceId) -> Device {
  Device { name: "radio", microwatts: 1000, states: [state(1, 100, 2000, 100)], bus: above }
}

fn crowded_board() -> Board {
  var board = Board.new()
  _ = board.add(bus(none))
  _ = board.add(radio(top))
  for _ in 0..bus_count { _ = board.add(radio(board.add(bus(top)))) }
  board
}

fn run(edit manager: Manager<Int>, until: Span) {
  while manager.next(until) is not none {}
}

fn reservations_with_no_end(edit manager: Manager<Int>) {
  for _ in 0..count {
    reservation = manager.reserve(first_radio, manager.now)
    run(edit manager, reservation.ready_at + 1ms)
    manager.release(reservation)
    run(edit manager, manager.now + 1s)
  }
}

// The bus is given up just before each lull.
fn requests_with_lulls(edit manager: Manager<Int>) {
  for number in 0..count {
    run(edit manager, manager.now + if number % 40 == 0 { 10ms } else { 1ms })
    manager.submit(first_radio, number, 100us)
  }
}

fn measure<E>(name: Str, work: fn(edit Manager<Int>) fails E) fails E | power.BadDevice {
  var manager = Manager<Int>.new(crowded_board())
  began = Clock.monotonic()
  work(edit manager)
  Console.print("{name}: {(Clock.monotonic() - began).ms()} ms")
}

fn main() {
  measure("requests with lulls", requests_with_lulls)
  measure("reservations with no end", reservations_with_no_end)
}
