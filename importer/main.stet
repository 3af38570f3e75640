// A user's program, with a request type of its own, that's proved never to panic or hang.
// `stet prove` proves it as part of this project, and slow/importer.sh as a project of its own.

must terminate

import power { Board, Device, Manager, SleepState }

fn main() {
  claim never panics

  off = SleepState { name: "off", microwatts: 5, entry_time: 1ms, wake_time: 2ms }
  var board = Board.new()
  sensor = board.add(Device { name: "sensor", microwatts: 1800, states: [off] })

  var manager = Manager<(Text, u8)>.new(board)
  manager.set_wake_limit(sensor, 5ms)
  manager.submit(sensor, ("reading", 1), service_time: 2ms)
  reservation = manager.reserve(sensor, start: 1s, end: 2s)
  manager.done_with(sensor)
  _ = manager.next(1s)
  manager.release(reservation)
  _ = manager.report()
}
