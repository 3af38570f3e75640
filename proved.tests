import ./board { Device, SleepState }

// A proof can't say whether a law ever sees a request, so this takes one through each of its cases.
test "the law follows a request that waits for the whole of its limit" {
  gated = SleepState { name: "gated", microwatts: 0, entry_time: 20us, wake_time: 30us }
  var board = Board.new()
  bus = board.add(Device { name: "bus", microwatts: 100, states: [gated], wake_limit: 50us })

  // The shutdown begins at 50us, and the request arrives then too.
  calls: List<Call> = [:next(50us), :submit(bus, 5us), :submit(bus, 0us), :set_wake_limit(bus, 0us)]
  expect starts_requests_in_time(board, bus, calls + List.filled(12, Call.next(25us)))
}

test "and requests that arrive just after a limit is tightened, and once the old one has passed" {
  off = SleepState { name: "off", microwatts: 0, entry_time: 20us, wake_time: 30us }
  var board = Board.new()
  lamp = board.add(Device { name: "lamp", microwatts: 100, states: [off], wake_limit: 50us })

  // The shutdown begins at 50us, and the lamp is on again at 100us.
  var calls: List<Call> = [:next(50us), :set_wake_limit(lamp, 0us)]
  calls += List.filled(each(0..8), Call.next(25us)) + [Call.submit(lamp, 0us)]
  expect starts_requests_in_time(board, lamp, calls + List.filled(12, Call.next(25us)))
}

test "the laws follow a reservation from its wake until it ends or is released" {
  off = SleepState { name: "off", microwatts: 0, entry_time: 20us, wake_time: 30us }
  var board = Board.new()
  bus = board.add(Device { name: "bus", microwatts: 100, states: [off] })
  lamp = board.add(Device { name: "lamp", microwatts: 100, states: [off], bus })

  // This gives out the same first handle as the law's own manager will.
  var twin = Manager<Int>.new(board)
  reservation = twin.reserve(lamp, 1ms, 2ms)

  waits = List.filled(20, Call.next(125us))
  var calls: List<Call> = [:reserve(lamp, 1ms, 2ms), :reserve(lamp, 1ms, 1ms)]
  calls += waits
    + [each(Call.submit(lamp, 5us), Call.release(reservation), Call.done_with(lamp))]
    + waits
  expect keeps_reserved_devices_on(board, calls, watched: 0, top: each(0, 1))
  expect starts_requests_in_time(board, lamp, calls)
}
