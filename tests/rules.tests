// Runs generated boards and workloads on the rig, which checks every event.
import power { Board, Device, DeviceId, SleepState, Span }
import random
import ./rig { Rig }

// Times are short and often 0, so that events collide.
fn short_time(edit rng: random.Rng) -> Span { rng.below(1 << rng.below(7)) * 1us }

fn any_limit(edit rng: random.Rng) -> Span? {
  if rng.below(2) == 0 { none } else { rng.below(120) * 1us }
}

// Deeper states draw less, but needn't be slower or dearer.
fn any_board(edit rng: random.Rng, size: Int) -> Board {
  var board = Board.new()
  for id in 0..size {
    microwatts = u32(100 + rng.below(900))
    var states = List<SleepState>(), draw = microwatts
    for index in 0..[0, 1, 1, 2, 2, 2, 3, 3][rng.below(8)] {
      if draw == 0 { break }
      draw = u32(rng.below(draw))
      states.push(SleepState {
        name: "state {index}",
        microwatts: draw,
        entry_time: short_time(edit rng),
        wake_time: short_time(edit rng),
        nanojoules: rng.below(1 << rng.below(8)),
      })
    }

    bus: DeviceId? = if id == 0 or rng.below(8) == 0 { none } else { DeviceId(rng.below(id)) }
    device = Device {
      name: "device {id}",
      microwatts,
      states,
      bus,
      wake_limit: any_limit(edit rng),
    }

    _ = board.add(device) catch e { panic("{e}") }
  }

  board
}

fn exercise(seed: u64, size: Int, steps: Int) {
  var rng = random.new(seed)
  var rig = Rig.new(any_board(edit rng, size))
  for _ in 0..steps {
    match rng.below(11) {
      0..=2 => rig.submit(rng.below(size), short_time(edit rng))
      3..=4 => rig.wait(short_time(edit rng))
      5 => rig.wait(rng.below(1 << rng.below(16)) * 1us)
      6 => rig.set_limit(rng.below(size), any_limit(edit rng))
      else => _ = rig.step(rig.now + 10ms)
    }
  }

  rig.settle()
}

type BoardSize = Int where 1 <= it <= 8

test "no rule is broken on a small board" (seed: u64, size: BoardSize) { exercise(seed, size, 200) }

test "no rule is broken in a long run, or on a large board" {
  exercise(1, 4, 10_000)
  exercise(2, 40, 1000)
}
