// Guesses which states each bus will get to use, from the lulls between the requests at or below
// it. It doesn't go by when the bus has slept, or two devices that each stayed awake because of the
// other would never find out. Reserved time counts as busy. Times are in microseconds.

import ./board { Board }
import ./governor { Now }
import ./min_tree { MinTree }
import ./policy { BusCost, Time }

// A state is given up after this many requests without a lull that suits it.
const patience = 32

// A long lull is waited for until as long again has passed, or the longest burst that's learned.
const longest_burst = 1024

const no_timer = Int.max_value()

// This can lie beyond the end of time.
type Later = Int where 0 <= it <= 1 << 62

type Watch {
  bus: Size?,
  // How long the device stays on after a request, unless its gaps have been longer than this.
  timeout: Time,
  // For each state of a bus, the shortest lull that suits it or a deeper one.
  suited_lulls: List<Time> = [],
  // When the requests so far will be over, and their devices ready to sleep.
  quiet_from: Later,
  // The requests since a lull last suited the deepest expected state, and their longest lull.
  misses: Int where 0 <= it <= longest_burst = 0,
  longest_miss: Int = 0,
  awaited_until: Int = 0,
  // This device if it's reserved, and each device on it that has a reservation at or below it.
  reserved: Set<Size> = Set(),
}

// `expected` says how many of each bus's states it's expected to use, from the lightest on. Its
// timer is for when the present lull will suit one more.
pub type Lulls { watches: List<Watch>, pub readonly expected: List<Size>, timers: MinTree }
  claim @expected.size == @watches.size and @timers.size == @watches.size
  claim every id, watch in @watches {
    (watch.bus else -1) < id
      and @expected[id] <= watch.suited_lulls.size
      and (@timers.get(id) == no_timer or @expected[id] < watch.suited_lulls.size)
  }
  claim every method { @expected.size == old @expected.size }

// No state is expected at first, and every device has just fallen idle.
pub fn Lulls.new(board: Board) -> Lulls {
  claim result.expected.size == board.devices.size

  count = board.devices.size
  costs = policy.bus_costs(board)
  var watches = List.filled_by(count, id => {
    timeout = policy.shortest_timeout(board.devices[id], costs[id])
    Watch { bus: board.bus_of(id), timeout, quiet_from: timeout }
  })

  var timers = MinTree.filled(count, no_timer)
  for id in reverse 0..count {
    bus = watches[id].bus else continue
    watches[bus].quiet_from = max(watches[bus].quiet_from, watches[id].quiet_from)
    if watches[bus].suited_lulls.is_empty() {
      watches[bus].suited_lulls = policy.suited_gaps(board.devices[bus], costs[bus])
    }

    timers.set(bus, watches[bus].timer(0))
  }

  Lulls { watches, expected: List.filled(count, Size(0)), timers }
}

// A request runs from now until `end`, on a device whose gaps have all been shorter than `horizon`.
// Returns the buses of which less is now expected.
pub fn Lulls.note_request(
  edit self,
  device: Size,
  now: Now,
  end: Time,
  horizon: Int,
) -> List<Size> {
  proved require device < @expected.size
  claim every id in result { id < @expected.size }

  timeout = @watches[device].timeout
  quiet_from: Later = end + if horizon > timeout { 0 } else { timeout }
  var lowered = List<Size>(), id = device, is_reserved = false
  for _ in 0..=device {
    is_reserved = is_reserved or @watches[id].reserved.has(id)
    expected = @watches[id].end_lull(now, quiet_from, @expected[id], is_reserved)
    if expected < @expected[id] { lowered.push(id) }
    @expected[id] = expected
    @timers.set(id, @watches[id].timer(expected))
    id = @watches[id].bus else break
  }

  lowered
}

// While a device is reserved, neither it nor any bus above it has a lull.
pub fn Lulls.set_reserved(edit self, device: Size, is_reserved: Bool) {
  proved require device < @expected.size

  var id = device, cause = device, is_busy = is_reserved
  for _ in 0..=device {
    if is_busy {
      @watches[id].reserved.add(cause)
    } else {
      @watches[id].reserved.swap_remove(cause)
    }

    @timers.set(id, @watches[id].timer(@expected[id]))
    is_busy = not @watches[id].reserved.is_empty()
    cause = id
    id = @watches[id].bus else break
  }
}

// When a lull will have gone on for longer than expected, or the largest Int if none will.
pub fn Lulls.next_due(self) -> Int { @timers.smallest() }

// Expects one more state of the bus that's due, and returns that bus.
pub fn Lulls.expect_more(edit self) -> Size {
  proved require @next_due() < no_timer
  claim result < @expected.size and @unexpected_count() < (old self).unexpected_count()

  proof min_tree.empty_row_has_no_smallest(@timers)
  id = @timers.first_smallest()
  expected = Size(@expected[id] + 1)
  @expected[id] = expected
  @timers.set(id, @watches[id].timer(expected))
  id
}

// Returns how many states to expect from now on. A request within a reservation teaches nothing,
// and one beside a neighbor's reservation finds the bus busy.
fn Watch.end_lull(
  edit self,
  now: Now,
  quiet_from: Later,
  expected: Size,
  is_reserved: Bool,
) -> Size {
  proved require expected <= @suited_lulls.size
  claim result <= expected

  lull = if @reserved.is_empty() { now - @quiet_from } else { 0 }
  @quiet_from = max(@quiet_from, quiet_from)
  if expected == 0 or is_reserved { return expected }

  @longest_miss = max(@longest_miss, lull)
  is_patient = @misses < patience or (now < @awaited_until and @misses < longest_burst)
  @awaited_until = max(@awaited_until, now + lull)
  if lull < @suited_lulls[expected - 1] and is_patient {
    @misses += 1
    return expected
  }

  longest = replace(edit @longest_miss, 0)
  @misses = 0
  @suited_lulls[..expected].count(it => it <= longest)
}

fn Watch.timer(self, expected: Size) -> Int {
  if not @reserved.is_empty() { return no_timer }
  @quiet_from + (@suited_lulls.get(expected) else return no_timer)
}

// How many times `expect_more` can be called before the next request.
pub spec fn Lulls.unexpected_count(self) -> Int {
  claim 0 <= result <= @expected.size * (1 << 56) by {
    sum_bounds(range_list(0, @watches.size), id => @unexpected_at(id), 0, 1 << 56)
  }

  range_list(0, @watches.size).sum(id => @unexpected_at(id))
}

spec fn Lulls.unexpected_at(self, id: Int) -> Int {
  claim 0 <= result <= 1 << 56

  if 0 <= id < @watches.size { @watches[id].suited_lulls.size - @expected[id] } else { 0 }
}
