// A tiny histogram of one device's idle gaps, in microseconds.
//
// There are two buckets for each doubling, which start at 0, 1, 2, 3, 4, 6, 8, 12, 16 and so on. A
// gap is taken to be as short as its bucket allows, so what sleeping would gain is never
// overstated.

import ./clock { Micros, Time, too_long }

// The buckets cover every gap that the clock allows, since a state can take days to repay.
const bucket_count = 122

// The weights are halved after this many gaps, so that old habits fade.
const half_life = 128

// What a new gap weighs. It outlasts eight halvings, so a rest is still remembered after a burst of
// 1,024.
const new_weight = 256

type Bucket = Int where 0 <= it < bucket_count

// Where each bucket starts, and then where the last one ends.
const edges: [Time; bucket_count + 1] = make_edges()

fn make_edges() -> [Time; bucket_count + 1] {
  var starts: [Time; bucket_count + 1] = [0; bucket_count + 1]
  starts[1] = 1
  for bucket in 2..=bucket_count { starts[bucket] = (2 + bucket % 2) << (bucket / 2 - 1) }
  starts
}

// The buckets that have any weight lie from `first` up to `end`. `recent` counts the gaps since the
// last halving.
pub type Gaps { weights: [u16; bucket_count], recent: u8, first: u8, end: u8 }
  where end <= bucket_count
  claim @recent <= half_life
  claim every weight in @weights { weight < (half_life + @recent) * new_weight }

// When to sleep, counted from the start of a gap. `count` of the recorded gaps would still have
// been going then, and would have given `time_asleep` in all. Both are by weight.
pub data Wait {
  until: Time,
  count: Int where 0 <= it <= 1 << 23,
  time_asleep: i128 where 0 <= it <= 1 << 84,
}

// The waits that are best for some break-even time, from the latest to the earliest. A plan asks
// about many such times, and this saves reading the whole histogram for each.
pub type Waits { list: List<Wait> }

pub fn Gaps.new() -> Gaps {
  Gaps { weights: [0; bucket_count], recent: 0, first: bucket_count, end: 0 }
}

pub fn Gaps.record(edit self, gap: Micros) {
  if @recent == half_life { self = @halved() }
  @recent += 1
  @add(bucket_of(gap), new_weight)
}

fn Gaps.halved(self) -> Gaps {
  claim result.recent == 0

  var gaps = Gaps.new()
  for bucket, weight in @weights {
    if weight > 1 { gaps.add(bucket, weight / 2) }
  }

  gaps
}

fn Gaps.add(edit self, bucket: Bucket, weight: u16) {
  proved require @weights[bucket] + weight < (half_life + @recent) * new_weight

  @weights[bucket] += weight
  @first = min(@first, u8(bucket))
  @end = max(@end, u8(bucket + 1))
}

// A gap that has lasted this long has outlasted the buckets of all that are remembered.
pub fn Gaps.horizon(self) -> Time { bucket_start(@end) }

// For a gap that has already lasted for `idle`. Waiting gives up some sleep, but lets the short
// gaps of a burst pass for free.
pub fn Gaps.waits(self, idle: Int) -> Waits {
  require idle >= 0

  claim terminates

  var waits = Waits { list: [] }
  if idle >= @horizon() { return waits }

  // The only times worth trying are the end of a bucket and now. Going down from the longest gaps,
  // `count` and `length` cover those that would still be going at that time.
  waits.list.reserve(Size(@end) + 1)
  var count = 0, length: i128 = 0
  for bucket in reverse Int(@first)..Int(@end) {
    invariant 0 <= count <= 65_535 * (bucket_count - bucket)
      and count * max(edges[bucket], idle) <= length <= count * too_long

    until = bucket_start(bucket + 1)
    if until <= idle { break }
    weight = @weights[bucket]
    if weight == 0 { continue }

    waits.add(Wait { until, count, time_asleep: length - i128(count) * until })
    count += weight
    length += i128(weight) * max(bucket_start(bucket), idle)
  }

  waits.add(Wait { until: idle, count, time_asleep: length - i128(count) * idle })
  waits
}

// Adds an earlier wait, and drops those that it leaves best for no break-even time.
fn Waits.add(edit self, wait: Wait) {
  while @list[..] is [.., later, last]
      and (wait.time_asleep - last.time_asleep) * (last.count - later.count)
        >= (last.time_asleep - later.time_asleep) * (wait.count - last.count) {
    decreases @list.size

    _ = @list.pop()
  }

  @list.push(wait)
}

// Finds the best time to enter a state that repays its cost after `break_even`, or none if no time
// would have gained anything. The earliest wins a tie. It's no earlier than `from`, which should be
// the time that the gap has lasted, or another that this has returned.
pub fn Waits.best(self, from: Int, break_even: Int) -> Wait? {
  require break_even >= 0

  claim terminates
  claim if result is some(wait) { wait.until >= from and wait.gain(break_even) > 0 }

  var best: Wait? = none, best_gain: i128 = 0
  for wait in @list {
    gain = wait.gain(break_even)
    if wait.until < from or gain < best_gain { break }
    best = wait
    best_gain = gain
  }

  if best_gain > 0 { best } else { none }
}

// The time spent asleep beyond breaking even, less what the short gaps lost.
pub fn Wait.gain(self, break_even: Int) -> i128 { @time_asleep - i128(@count) * break_even }

fn bucket_of(gap: Micros) -> Bucket {
  // No gap is taken to be longer than it was, to be over a third shorter, or to have ended early.
  claim edges[result] <= gap and 2 * gap <= 3 * edges[result] and gap < edges[result + 1]

  if gap < 2 { return gap }
  doublings = u64(gap).bit_width() - 2
  2 * doublings + (gap >> doublings)
}

fn bucket_start(bucket: Int) -> Time {
  require 0 <= bucket <= bucket_count

  edges[bucket]
}
