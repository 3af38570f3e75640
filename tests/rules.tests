// Runs generated boards and workloads on the rig, which checks every event.
import random
import ./drawn { BoardSize, any_board, any_limit, any_time, short_time }
import ./rig { Rig }

// Some are refused, and some are released when they're over.
fn reserve_or_release(edit rig: Rig, edit rng: random.Rng, size: Int) {
  start = rig.now + any_time(edit rng, 13)
  match rng.below(8) {
    0 => rig.reserve(rng.below(size), start)
    1..=3 => rig.reserve(rng.below(size), start, start + any_time(edit rng, 11))
    else => rig.release(rng.below(6))
  }
}

fn exercise(seed: u64, size: Int, steps: Int, reserves: Bool = false, says_done: Bool = false) {
  var rng = random.new(seed)
  var rig = Rig.new(any_board(edit rng, size, size))
  for _ in 0..steps {
    if reserves and rng.below(4) == 0 { reserve_or_release(edit rig, edit rng, size) }
    if says_done and rng.below(3) == 0 { rig.done_with(rng.below(size)) }
    match rng.below(11) {
      0..=2 => rig.submit(rng.below(size), short_time(edit rng))
      3..=4 => rig.wait(short_time(edit rng))
      5 => rig.wait(any_time(edit rng, 16))
      6 => rig.set_limit(rng.below(size), any_limit(edit rng))
      else => _ = rig.step(rig.now + 10ms)
    }
  }

  rig.settle()
  for skipped in 0..steps { rig.release(skipped) }
  rig.settle()
}

test "no rule is broken on a small board" (seed: u64, size: BoardSize) { exercise(seed, size, 200) }

test "no rule is broken in a long run, or on a large board" {
  exercise(1, 4, 10_000)
  exercise(2, 40, 1000)
}

test "no rule is broken with reservations among the calls" (seed: u64, size: BoardSize) {
  exercise(seed, size, 200, reserves: true)
}

test "no rule is broken with reservations on a large board" {
  exercise(3, 40, 1000, reserves: true)
}

test "no rule is broken when the caller says that it's done with devices" (
  seed: u64,
  size: BoardSize,
) {
  exercise(seed, size, 200, reserves: each(false, true), says_done: true)
}

test "no rule is broken when a reservation instantly wakes a bus that a done sleeper kept still for" {
  exercise(10841887621285762070, 3, 200, reserves: true, says_done: true)
}

test "no rule is broken with done devices on a large board" {
  exercise(4, 40, 1000, reserves: true, says_done: true)
}

// Changes a limit now and then, at rest or on the way there.
fn rest_often(
  edit rng: random.Rng,
  size: Int,
  bus_count: Int,
  reserves: Bool = false,
  says_done: Bool = false,
) {
  var rig = Rig.new(any_board(edit rng, size, bus_count))
  for _ in 0..12 {
    for _ in 0..rng.below(8) { _ = rig.step(rig.now + 10ms) }
    rig.set_limit(rng.below(size), any_limit(edit rng))
    if reserves {
      for _ in 0..rng.below(6) { reserve_or_release(edit rig, edit rng, size) }
    }

    // The end_of_time run is enough for a bus to be given up as busy.
    for _ in 0..[0, 0, 0, 0, 0, 1, 1, 40][rng.below(8)] {
      rig.submit(rng.below(size), short_time(edit rng))
    }

    if says_done {
      for _ in 0..rng.below(4) { rig.done_with(rng.below(size)) }
    }

    if rng.below(3) != 0 { rig.settle() }
  }
}

test "a board rests as rule 5 says, however its limits change" (seed: u64) {
  var rng = random.new(seed)
  for size in 2..=5 {
    rest_often(edit rng, size, bus_count: 1)
    rest_often(edit rng, size, bus_count: size)
  }
}

test "a board rests as rule 5 says, however it's reserved and released" (seed: u64) {
  var rng = random.new(seed)
  for size in 2..=5 {
    rest_often(edit rng, size, bus_count: 1, reserves: true)
    rest_often(edit rng, size, bus_count: size, reserves: true)
  }
}

test "a board rests as rule 5 says, whatever the caller is done with" (seed: u64) {
  var rng = random.new(seed)
  for size in 2..=5 {
    rest_often(edit rng, size, bus_count: 1, reserves: rng.below(2) == 0, says_done: true)
    rest_often(edit rng, size, bus_count: size, reserves: rng.below(2) == 0, says_done: true)
  }
}

// No other call comes between, which might have shared the limits afresh by itself.
test "a board rests as rule 5 says, after a single reservation or release" (
  seed: u64,
  size: BoardSize,
) {
  var rng = random.new(seed)
  var rig = Rig.new(any_board(edit rng, size, bus_count: each(1, size)))
  for _ in 0..8 {
    rig.set_limit(rng.below(size), any_limit(edit rng))
    rig.settle()
    rig.reserve(rng.below(size), rig.now + short_time(edit rng))
    for _ in 0..rng.below(5) { _ = rig.step(rig.now + 10ms) }
    if rng.below(2) == 0 { rig.settle() }
    rig.release()
    rig.settle()
  }
}
