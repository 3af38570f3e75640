// Short ways to write a board and to run it.
import power { Board, Device, Manager, SleepState, Span }

pub const millijoule = 1_000_000_000  // In picojoules.

// The times are in microseconds.
pub fn state(microwatts: u32, entry: Size, wake: Size, nanojoules: Size) -> SleepState {
  SleepState { name: "", microwatts, entry_time: entry * 1us, wake_time: wake * 1us, nanojoules }
}

pub fn board_of(devices: [Device]) -> Board {
  var board = Board.new()
  for device in devices {
    _ = board.add(device) catch e { panic("{e}") }
  }

  board
}

pub fn run(edit manager: Manager<Int>, until: Span) {
  while manager.next(until) is not none {}
}
