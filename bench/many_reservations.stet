// Makes far more reservations than a product would, and panics unless each is ready at its start.
import power { DeviceId, Manager, Reservation }
import random
import /samples/boards { bus, manager_of, radio }

const count = 100_000
const first_second = 10

fn radios_on_bus(radio_count: Int) -> Manager<Int> {
  manager_of([bus()] + List.filled(radio_count, radio()))
}

fn shuffled_turns() -> List<Int> {
  var turns = List.filled_by(count, turn => turn), rng = random.new(1)
  rng.shuffle(edit turns)
  turns
}

fn start_of(turn: Int) -> Duration { (first_second + turn) * 1s }

fn reserve(edit manager: Manager<Int>, id: Int, start: Duration) -> Reservation {
  reservation = manager.reserve(DeviceId(id), start, start + 1ms)
  if reservation.ready_at != start { panic("a reservation wasn't ready at its start") }
  reservation
}

// Runs to the end of a reservation. Just its radio has to come on, and just at its start.
fn run_through(edit manager: Manager<Int>, id: Int, start: Duration) {
  var woken = List<(DeviceId, Duration)>()
  while manager.next(start + 1ms) is some(event) {
    if event.action is :end_wake and event.device != DeviceId(0) {
      woken.push((event.device, event.at))
    }
  }

  if woken != [(DeviceId(id), start)] { panic("a radio came on at the wrong time") }
}

fn many_radios() {
  var manager = radios_on_bus(count)
  for turn in shuffled_turns() { _ = reserve(edit manager, 1 + turn, start_of(turn)) }
  for turn in 0..count { run_through(edit manager, 1 + turn, start_of(turn)) }
}

fn half_released() {
  var manager = radios_on_bus(1), unwanted = List<Reservation>()
  for turn in shuffled_turns() {
    reservation = reserve(edit manager, 1, start_of(turn))
    if turn % 2 == 1 { unwanted.push(reservation) }
  }

  for reservation in unwanted { manager.release(reservation) }
  for turn in 0..count by 2 { run_through(edit manager, 1, start_of(turn)) }
}

fn one_after_another() {
  var manager = radios_on_bus(1)
  for _ in 0..1_000_000 {
    start = manager.now + 1s
    _ = reserve(edit manager, 1, start)
    run_through(edit manager, 1, start)
  }
}

fn measure<E>(name: Str, work: fn() fails E) fails E {
  began = Clock.monotonic()
  work()
  Console.print("{name}: {(Clock.monotonic() - began).ms()} ms")
}

fn main() {
  measure("100,000 radios", many_radios)
  measure("100,000 for one radio, with half released", half_released)
  measure("a million, one after another", one_after_another)
}
