// Draws the numbers and the boards that generated tests share.
import power { Board, Device, DeviceId, SleepState, Span }
import random

// Each doubling is about as likely as the next.
pub fn any_amount(edit rng: random.Rng, doublings: Int) -> Size {
  rng.below(1 << rng.below(doublings))
}

pub fn any_time(edit rng: random.Rng, doublings: Int) -> Span {
  any_amount(edit rng, doublings) * 1us
}

// Times are short and often 0, so that events collide.
pub fn short_time(edit rng: random.Rng) -> Span { any_time(edit rng, 7) }

pub fn any_limit(edit rng: random.Rng) -> Span? {
  if rng.below(2) == 0 { none } else { rng.below(120) * 1us }
}

pub type BoardSize = Int where 1 <= it <= 8

// Deeper states draw less, but needn't be slower or dearer. Only the first `bus_count` devices can
// be buses.
pub fn any_board(edit rng: random.Rng, size: Int, bus_count: Int) -> Board {
  var board = Board.new()
  for id in 0..size {
    microwatts = u32(100 + rng.below(900))
    var states = List<SleepState>(), draw = microwatts
    for index in 0..[0, 1, 1, 2, 2, 2, 3, 3][rng.below(8)] {
      if draw == 0 { break }
      draw = u32(rng.below(draw))
      states.push(SleepState {
        name: "state {index}",
        microwatts: draw,
        entry_time: short_time(edit rng),
        wake_time: short_time(edit rng),
        nanojoules: any_amount(edit rng, 8),
      })
    }

    bus: DeviceId? = if id == 0 or rng.below(8) == 0 {
      none
    } else {
      DeviceId(rng.below(min(id, bus_count)))
    }

    device = Device {
      name: "device {id}",
      microwatts,
      states,
      bus,
      wake_limit: any_limit(edit rng),
    }

    _ = board.add(device) catch e { panic("{e}") }
  }

  board
}
