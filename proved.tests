import ./board { Device }
import ./samples/boards { bridge }

// A proof can't say whether a law ever sees a request, so this takes one through each of its cases.
test "the law follows a request that waits for the whole of its limit" {
  var board = Board.new()
  id = board.add(Device { ..bridge(), wake_limit: 50us })

  // The shutdown begins at 50us, and the request arrives then too.
  calls: List<Call> = [:next(50us), :submit(id, 5us), :submit(id, 0us), :set_wake_limit(id, 0us)]
  expect starts_requests_in_time(board, id, calls + List.filled(12, Call.next(25us)))
}

test "the law follows requests that arrive just after a limit is tightened, or once the old one passes" {
  var board = Board.new()
  id = board.add(Device { ..bridge(), wake_limit: 50us })

  // The shutdown begins at 50us, and the bridge is on again at 100us.
  var calls: List<Call> = [:next(50us), :set_wake_limit(id, 0us)]
  calls += List.filled(each(0..8), Call.next(25us)) + [Call.submit(id, 0us)]
  expect starts_requests_in_time(board, id, calls + List.filled(12, Call.next(25us)))
}

test "the laws follow a reservation from its wake until it ends or is released" {
  var board = Board.new()
  top = board.add(bridge())
  id = board.add(Device { ..bridge(), bus: top })

  // This gives out the same first handle as the law's own manager will.
  var twin = Manager<Int>.new(board)
  reservation = twin.reserve(id, 1ms, 2ms)

  waits = List.filled(20, Call.next(125us))
  var calls: List<Call> = [:reserve(id, 1ms, 2ms), :reserve(id, 1ms, 1ms)]
  calls += waits
    + [each(Call.submit(id, 5us), Call.release(reservation), Call.done_with(id))]
    + waits
  expect keeps_reserved_devices_on(board, calls, watched: 0, top: each(0, 1))
  expect starts_requests_in_time(board, id, calls)
}
