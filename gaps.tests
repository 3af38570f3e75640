import bytes
import ./clock

expect bytes.memory_size(Gaps.new()) is some(size) and size <= 256

fn gaps_of(lengths: [Int]) -> Gaps {
  var gaps = Gaps.new()
  for length in lengths { gaps.record(length) }
  gaps
}

data Best { until: Int, gain: i128 }

fn Waits.best_with_gain(self, from: Int, break_even: Int) -> Best? {
  @best(from, break_even).map(wait => Best { until: wait.until, gain: wait.gain(break_even) })
}

fn Gaps.best_wait(self, idle: Int, break_even: Int) -> Best? {
  @waits(idle).best_with_gain(idle, break_even)
}

test "with steady long gaps, it's best to sleep at once" {
  expect gaps_of([1024, 1024]).best_wait(0, 24) == Best { until: 0, gain: 2000 * 256 }
}

test "a gap that only breaks even isn't worth it" {
  expect gaps_of([1024]).best_wait(0, 1024) is none
  expect Gaps.new().best_wait(0, 0) is none
}

test "the best wait sits out the short gaps of a burst" {
  expect gaps_of([8, 8, 8, 8, 4096]).best_wait(0, 100) == Best { until: 12, gain: 3984 * 256 }
}

test "an old habit is forgotten" {
  var gaps = gaps_of(List.filled(1000, 4096))
  expect gaps.horizon() == 6144
  for _ in 0..2048 { gaps.record(8) }
  expect gaps.horizon() == 12
}

test "one gap is remembered for the next 1,024, whenever it comes" {
  gaps = gaps_of(List.filled(each(0..=128), 8) + [4096] + List.filled(1024, 8))
  expect gaps.horizon() == 6144
}

test "huge times don't overflow" {
  gaps = gaps_of(List.filled(127, clock.end_of_time))
  expect gaps.best_wait(0, 0) == Best { until: 0, gain: i128(127 * 256) << 60 }
  expect gaps.best_wait(0, Int.max_value()) is none
  expect gaps.best_wait(Int.max_value(), 0) is none
}

// The plain version keeps a count beside each edge, and tries every edge against every count.

fn plain_edges() -> List<Int> {
  var edges: List<Int> = [0, 1]
  for power in 0..60 { edges.extend([2 << power, 3 << power]) }
  edges + [1 << 61]
}

fn plain_counts(lengths: [Int]) -> List<Int> {
  starts = plain_edges()
  var counts = List.filled(122, 0)
  for number, length in lengths {
    if number % 128 == 0 { counts = counts.map(count => count / 2) }
    counts[starts.count(start => start <= length) - 1] += 256
  }

  counts
}

fn plain_best_wait(counts: [Int], idle: Int, break_even: Int) -> Best? {
  edges = plain_edges()
  var best: Best? = none
  for edge in edges {
    until = max(edge, idle)
    var gain: i128 = 0
    for bucket, count in counts {
      if edges[bucket + 1] > until {
        gain += i128(count) * (max(edges[bucket] - until, 0) - break_even)
      }
    }

    if gain > (best?.gain else 0) { best = Best { until, gain } }
  }

  best
}

// A time of any magnitude, from nothing to nearly all that the clock has.
data Length { digits: u8, shift: Int where 0 <= it <= 52 }

fn Length.micros(self) -> Int { Int(@digits) << @shift }

test "the best wait agrees with the plain version" (
  runs: List<(Length, u8)>,
  idle: Length,
  cost: Length,
) {
  lengths = runs.flat_map(((length, repeats)) => List.filled(repeats, length.micros()))
  gaps = gaps_of(lengths)
  counts = plain_counts(lengths)
  expect gaps.horizon() == plain_edges()[(counts.find_last_where(n => n > 0) else -1) + 1]
  for elapsed in [0, idle.micros()] {
    expect gaps.best_wait(elapsed, cost.micros()) == plain_best_wait(counts, elapsed, cost.micros())
  }
}

test "a second wait that follows the first agrees with the plain version" (
  lengths: List<Length>,
  costs: [Length; 2],
) {
  micros = lengths.map(length => length.micros())
  waits = gaps_of(micros).waits(0)
  first = waits.best(0, costs[0].micros()) else return
  expect waits.best_with_gain(first.until, costs[1].micros())
    == plain_best_wait(plain_counts(micros), first.until, costs[1].micros())
}
