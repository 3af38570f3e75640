// A tiny histogram of one device's idle gaps, in microseconds.
//
// There are two buckets for each doubling, which start at 0, 1, 2, 3, 4, 6, 8, 12, 16 and so on. A
// gap is taken to be as short as its bucket allows, so what sleeping would gain is never
// overstated.

// The buckets cover every gap that the clock allows, since a state can take days to repay.
const bucket_count = 122
const histogram_end = 1 << 61

// When the counts add up to this, they're halved, so that old habits fade. It's the most that a
// byte can count, since a shorter memory sees too few of the rare long gaps.
const memory = 255

type Gap = Int where 0 <= it <= 1 << 60

type Bucket = Int where 0 <= it < bucket_count

type Edge = Int where 0 <= it <= histogram_end

// Where each bucket starts, and then where the last one ends.
const edges: [Edge; bucket_count + 1] = make_edges()

fn make_edges() -> [Edge; bucket_count + 1] {
  var starts: [Edge; bucket_count + 1] = [0; bucket_count + 1]
  starts[1] = 1
  for bucket in 2..=bucket_count { starts[bucket] = (2 + bucket % 2) << (bucket / 2 - 1) }
  starts
}

// Bit b of `occupied`, which starts with its low word, is set if bucket b has a count.
pub type Gaps { counts: [u8; bucket_count], total: u8, occupied: [u64; 2] }
  claim @total == @counts.sum() and @total < memory
  claim @occupied[1] < 1 << (bucket_count - 64)

// When to sleep, counted from the start of a gap, and what that would have gained over the recorded
// gaps. The gain is the time spent asleep beyond breaking even, less what the short gaps lost.
pub data Wait { until: Edge, gain: i128 where 0 <= it <= 1 << 80 }

pub fn Gaps.new() -> Gaps {
  Gaps { counts: [0; bucket_count], total: 0, occupied: [0; 2] }
}

pub fn Gaps.record(edit self, gap: Gap) {
  bucket = bucket_of(gap)
  @counts[bucket] += 1
  @occupied[bucket / 64] |= u64(1) << (bucket % 64)
  @total += 1
  if @total == memory { self = halved(@counts) }
}

fn halved(counts: [u8; bucket_count]) -> Gaps {
  proved require counts.sum() == memory

  var gaps = Gaps.new()
  for bucket, count in counts {
    invariant gaps.total == gaps.counts.sum() and 2 * gaps.total <= counts[..bucket].sum()

    gaps.counts[bucket] = count / 2
    gaps.total += count / 2
    gaps.occupied[bucket / 64] |= u64(Int(count / 2 > 0)) << (bucket % 64)
  }

  gaps
}

// A gap that has lasted this long has outlasted the buckets of all that are remembered.
pub fn Gaps.horizon(self) -> Edge {
  word = Int(@occupied[1] != 0)
  bucket_start(64 * word + @occupied[word].bit_width())
}

// Finds the best time to enter a state that repays its cost after `break_even`, in a gap that has
// already lasted for `idle`. Waiting gives up some sleep, but lets the short gaps of a burst pass
// for free. Returns none if no time would have gained anything.
pub fn Gaps.best_wait(self, idle: Int, break_even: Int) -> Wait? {
  require idle >= 0, break_even >= 0

  claim terminates
  claim if result is some(wait) { wait.until >= idle and wait.gain > 0 }

  horizon = @horizon()
  if idle >= horizon or break_even >= horizon { return none }

  // The only times worth trying are the end of a bucket and now. Going down from the longest gaps,
  // `count` and `length` cover those that would still be going at that time. The earliest wins a
  // tie.
  var count = 0, length: i128 = 0
  var best = Wait { until: 0, gain: 0 }
  for word in reverse 0..2 {
    invariant 0 <= count <= 255 * 64 * (2 - word) and 0 <= length <= count * histogram_end
    invariant best.gain == 0 or best.until >= idle

    var remaining = @occupied[word]
    while remaining != 0 {
      invariant 64 * word + remaining.bit_width() <= bucket_count
      invariant 0 <= count <= 255 * (64 * (2 - word) - remaining.bit_width())
      invariant 0 <= length <= count * histogram_end
      invariant best.gain == 0 or best.until >= idle

      bit = remaining.bit_width() - 1
      prove (remaining & ((u64(1) << bit) - 1)).bit_width() <= bit by bits
      remaining &= (u64(1) << bit) - 1
      bucket = 64 * word + bit
      until = bucket_start(bucket + 1)
      if until <= idle { break }

      gain = length - i128(count) * (until + break_even)
      if gain >= best.gain { best = Wait { until, gain } }
      count += @counts[bucket]
      length += i128(@counts[bucket]) * max(bucket_start(bucket), idle)
    }
  }

  gain = length - i128(count) * (idle + break_even)
  if gain >= best.gain { best = Wait { until: idle, gain } }
  if best.gain > 0 { best } else { none }
}

fn bucket_of(gap: Gap) -> Bucket {
  // No gap is taken to be longer than it was, to be over a third shorter, or to have ended early.
  claim edges[result] <= gap and 2 * gap <= 3 * edges[result] and gap < edges[result + 1]

  if gap < 2 { return gap }
  doublings = u64(gap).bit_width() - 2
  2 * doublings + (gap >> doublings)
}

fn bucket_start(bucket: Int) -> Edge {
  require 0 <= bucket <= bucket_count

  edges[bucket]
}
