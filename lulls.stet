// Guesses which states each bus will get to use, from the lulls between the requests at or below
// it. It doesn't go by when the bus has slept, or two devices that each stayed awake because of the
// other would never find out. Reserved time counts as busy. Times are in microseconds.

import ./board { Board }
import ./governor { Now }
import ./min_tree { MinTree }
import ./policy { BusCost, Time }

// A state is given up after this many requests without a lull that suits it.
const patience = 32

// A long lull is waited for until as long again has passed, or the longest burst that's learned.
const longest_burst = 1024

const no_timer = Int.max_value()

// This can lie beyond the end of time.
type Later = Int where 0 <= it <= 1 << 62

type Watch {
  bus: Size?,
  slot: Size,  // Its position in its bus's `below`.
  // How long the device stays on after a request, unless its gaps have been longer than this.
  timeout: Time,
  // For each state of a bus, the shortest lull that suits it or a deeper one.
  suited_lulls: List<Time>,
  // When its own requests so far will be over, and it will be ready to sleep.
  ready_at: Later,
  // The `quiet_from` of each device on it, with its bits flipped so that the latest is the
  // smallest.
  below: MinTree,
  // Whether it has gone to sleep in the present lull because the caller is done with it. The lull
  // then suits its lightest state, however short it is, or the buses above couldn't be counted.
  is_sent_to_sleep: Bool = false,
  // The requests since a lull last suited the deepest expected state, and their longest lull.
  misses: Int where 0 <= it <= longest_burst = 0,
  longest_miss: Int = 0,
  awaited_until: Int = 0,
  // This device if it's reserved, and each device on it that has a reservation at or below it.
  reserved: Set<Size> = Set(),
}

// `expected` says how many of each bus's states it's expected to use, from the lightest on. Its
// timer is for when the present lull will suit one more.
pub type Lulls { watches: List<Watch>, pub readonly expected: List<Size>, timers: MinTree }
  claim @expected.size == @watches.size and @timers.size == @watches.size
  claim every id, watch in @watches {
    (if watch.bus is some(bus) { bus < id and watch.slot < @watches[bus].below.size } else { true })
      and @expected[id] <= watch.suited_lulls.size
      and (@timers.get(id) == no_timer or @expected[id] < watch.suited_lulls.size)
  }
  claim every method { @expected.size == old @expected.size }

// No state is expected at first, and every device has just fallen idle.
pub fn Lulls.new(board: Board) -> Lulls {
  claim result.expected.size == board.devices.size

  count = board.devices.size
  costs = policy.bus_costs(board)
  var child_counts = List.filled(count, Size(0)), slots = List.filled(count, Size(0))
  for id in 0..count {
    invariant every it in child_counts { it <= id }
    invariant every done in 0..id {
      if board.bus(done) is some(bus) { slots[done] < child_counts[bus] }
    }

    bus = board.bus_of(id) else continue
    slots[id] = child_counts[bus]
    child_counts[bus] += 1
  }

  var watches = List.filled_by(count, id => {
    device = board.devices[id]
    timeout = policy.shortest_timeout(device, costs[id])
    Watch {
      bus: board.bus_of(id),
      slot: slots[id],
      timeout,
      suited_lulls: if child_counts[id] > 0 { policy.suited_gaps(device, costs[id]) } else { [] },
      ready_at: timeout,
      below: MinTree.filled(child_counts[id], ~0),
    }
  })

  var lulls = Lulls {
    watches,
    expected: List.filled(count, Size(0)),
    timers: MinTree.filled(count, no_timer),
  }

  for id in reverse 0..count { _ = lulls.pass_up(id) }
  lulls
}

// A request runs from now until `end`, on a device whose gaps have all been shorter than `horizon`.
// Returns the buses of which less is now expected.
pub fn Lulls.note_request(
  edit self,
  device: Size,
  now: Now,
  end: Time,
  horizon: Int,
) -> List<Size> {
  proved require device < @expected.size
  claim every id in result { id < @expected.size }

  var lowered = List<Size>(), id = device, is_reserved = false
  for _ in 0..=device {
    is_reserved = is_reserved or @watches[id].reserved.has(id)
    expected = @watches[id].end_lull(now, @expected[id], is_reserved)
    if expected < @expected[id] { lowered.push(id) }
    @expected[id] = expected
    id = @watches[id].bus else break
  }

  edit watch = @watches[device]
  watch.ready_at =
    max(watch.ready_at, end + if horizon > watch.timeout { 0 } else { watch.timeout })
  id = device
  for _ in 0..=device {
    _ = @pass_up(id)
    id = @watches[id].bus else break
  }

  lowered
}

// The device is entering a state, so it won't keep its buses on for the rest of its timeout.
pub fn Lulls.note_sleep(edit self, device: Size, now: Now, is_done: Bool) {
  proved require device < @expected.size

  edit watch = @watches[device]
  if watch.ready_at <= now and not is_done { return }
  watch.ready_at = min(watch.ready_at, now)
  watch.is_sent_to_sleep = is_done

  var id = device
  for _ in 0..=device { id = @pass_up(id) else break }
}

// Sets the device's timer afresh, and tells its bus when it will be quiet. Returns that bus, if
// it's news.
fn Lulls.pass_up(edit self, id: Size) -> Size? {
  proved require id < @expected.size
  claim if result is some(bus) { bus < id }

  @timers.set(id, @watches[id].timer(@expected[id]))
  bus = try @watches[id].bus
  slot = @watches[id].slot
  flipped = ~@watches[id].quiet_from()
  if @watches[bus].below.get(slot) == flipped { return none }
  @watches[bus].below.set(slot, flipped)
  bus
}

// While a device is reserved, neither it nor any bus above it has a lull.
pub fn Lulls.set_reserved(edit self, device: Size, is_reserved: Bool) {
  proved require device < @expected.size

  var id = device, cause = device, is_busy = is_reserved
  for _ in 0..=device {
    if is_busy {
      @watches[id].reserved.add(cause)
    } else {
      @watches[id].reserved.swap_remove(cause)
    }

    @timers.set(id, @watches[id].timer(@expected[id]))
    is_busy = not @watches[id].reserved.is_empty()
    cause = id
    id = @watches[id].bus else break
  }
}

// When a lull will have gone on for longer than expected, or the largest Int if none will.
pub fn Lulls.next_due(self) -> Int { @timers.smallest() }

// Expects one more state of the bus that's due, and returns that bus.
pub fn Lulls.expect_more(edit self) -> Size {
  proved require @next_due() < no_timer
  claim result < @expected.size and @unexpected_count() < (old self).unexpected_count()

  proof min_tree.empty_row_has_no_smallest(@timers)
  id = @timers.first_smallest()
  expected = Size(@expected[id] + 1)
  @expected[id] = expected
  @timers.set(id, @watches[id].timer(expected))
  id
}

// Returns how many states to expect from now on. A request within a reservation teaches nothing,
// and one beside a neighbor's reservation finds the bus busy.
fn Watch.end_lull(edit self, now: Now, expected: Size, is_reserved: Bool) -> Size {
  proved require expected <= @suited_lulls.size
  claim result <= expected

  was_sent_to_sleep = replace(edit @is_sent_to_sleep, false)
  if expected == 0 or is_reserved { return expected }

  lull = if @reserved.is_empty() { now - @quiet_from() } else { 0 }
  suits = if was_sent_to_sleep { max(lull, @suited_lulls[0]) } else { lull }
  @longest_miss = max(@longest_miss, suits)
  is_patient = @misses < patience or (now < @awaited_until and @misses < longest_burst)
  @awaited_until = max(@awaited_until, now + lull)
  if suits < @suited_lulls[expected - 1] and is_patient {
    @misses += 1
    return expected
  }

  longest = replace(edit @longest_miss, 0)
  @misses = 0
  @suited_lulls[..expected].count(it => it <= longest)
}

// When the requests so far at or below it will be over, and their devices ready to sleep.
fn Watch.quiet_from(self) -> Int { max(@ready_at, ~@below.smallest()) }

fn Watch.timer(self, expected: Size) -> Int {
  if not @reserved.is_empty() { return no_timer }
  suited = @suited_lulls.get(expected) else return no_timer
  if expected == 0 and @is_sent_to_sleep { 0 } else { @quiet_from().saturating_add(suited) }
}

// How many times `expect_more` can be called before the next request.
pub spec fn Lulls.unexpected_count(self) -> Int {
  claim 0 <= result <= @expected.size * (1 << 56) by {
    sum_bounds(range_list(0, @watches.size), id => @unexpected_at(id), 0, 1 << 56)
  }

  range_list(0, @watches.size).sum(id => @unexpected_at(id))
}

spec fn Lulls.unexpected_at(self, id: Int) -> Int {
  claim 0 <= result <= 1 << 56

  if 0 <= id < @watches.size { @watches[id].suited_lulls.size - @expected[id] } else { 0 }
}
