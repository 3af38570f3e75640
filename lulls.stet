// Guesses which states each bus will get to use, from the lulls between the requests at or below
// it. It doesn't go by when the bus has slept, or two devices that each stayed awake because of the
// other would never find out. Reserved time counts as busy. Times are in microseconds.

import ./board { Board, Id }
import ./clock { Micros, Time, infinity }
import ./costs { BusCost, Choice }
import ./max_tree { MaxTree }
import ./min_tree { MinTree }
import ./thresholds
import ./wiring { Place }

// A state is given up after this many requests without a lull that suits it.
const patience = 32

// A long lull is waited for until as long again has passed, or the longest burst that's learned.
const longest_burst = 1024

// One state of a bus. `misses` counts the requests since a lull was as long as `suited_lull`.
data Prospect { suited_lull: Time = 0, misses: Int where 0 <= it <= longest_burst = 0 }

type Watch {
  bus: Id?,
  slot: Size,  // Its position in its bus's `below`.
  // How long the device stays on after a request, unless its gaps have been longer than this.
  timeout: Time = 0,
  horizon: Int = 0,           // They have all been shorter than this.
  prospects: List<Prospect>,  // A device with nothing on it has none.
  // When its own requests so far will be over, and when it first began to sleep after them.
  free_at: Time = 0,
  slept_at: Micros? = none,
  below: MaxTree,  // The `quiet_from` of each device on it.
  // If it has gone to sleep because the caller is done with it, the present lull suits this state
  // however short it is. Otherwise the buses above it couldn't be counted.
  imposed: Size? = none,
  awaited_until: Int = 0,
  // This device if it's reserved, and each device on it that has a reservation at or below it.
  reserved: Set<Id> = Set(),
}

// `expected` says whether each bus is expected to use each of its states. Its timer is for when the
// present lull will suit one more.
pub type Lulls { watches: List<Watch>, pub readonly expected: List<List<Bool>>, timers: MinTree }
  claim @expected.size == @watches.size and @timers.size == @watches.size
  claim every id, watch in @watches {
    if watch.bus is some(bus) { bus < id and watch.slot < @watches[bus].below.size() }
  }
  claim every id, watch in @watches {
    @expected[id].size == watch.prospects.size
      and (@timers.get(id) == infinity or @expected[id].has(false))
  }
  claim every method { @expected.size == old @expected.size }

// No state is expected at first, and every device has just fallen idle. Call `set_thresholds` for
// each.
pub fn Lulls.new(board: Board, places: [Place]) -> Lulls {
  proved require wiring.matches(places, board)
  claim result.expected.size == board.devices.size

  watches = List.filled_by(places.size, id => {
    place = places[id]
    state_count = if place.children.is_empty() { 0 } else { board.devices[id].states.size }
    Watch {
      bus: place.bus,
      slot: place.slot,
      prospects: List.filled(state_count, Prospect {}),
      below: MaxTree.filled(place.children.size, 0),
    }
  })

  expected = watches.map(watch => List.filled(watch.prospects.size, false))
  Lulls { watches, expected, timers: MinTree.filled(places.size, infinity) }
}

// Of the device's `choices`, it could now make those that are `reachable`, and its buses could save
// as much as `buses`. Call `pass_up` afterward.
pub fn Lulls.set_thresholds(
  edit self,
  id: Id,
  choices: [Choice],
  reachable: [Choice],
  buses: BusCost,
) {
  proved require id < @expected.size

  edit watch = @watches[id]
  watch.timeout = thresholds.shortest_timeout(reachable, buses)
  for choice in choices {
    if edit watch.prospects.get(choice.state) is some(it) {
      it.suited_lull = thresholds.suited_lull(choice, reachable, buses)
    }
  }
}

// A request runs from now until `end`, on a device whose gaps have all been shorter than `horizon`.
// Returns the buses of which less is now expected.
pub fn Lulls.note_request(edit self, device: Id, now: Micros, end: Time, horizon: Int) -> List<Id> {
  proved require device < @expected.size
  claim every id in result { id < @expected.size }

  // Every lull has to be measured before any bus hears of the request.
  var lowered = List<Id>(), id = device, is_reserved = false
  for _ in 0..=device {
    is_reserved = is_reserved or @watches[id].reserved.has(id)
    if @watches[id].end_lull(now, edit @expected[id], is_reserved) { lowered.push(id) }
    id = @watches[id].bus else break
  }

  edit watch = @watches[device]
  watch.free_at = max(watch.free_at, end)
  watch.horizon = horizon
  watch.slept_at = none
  id = device
  for _ in 0..=device {
    _ = @tell_bus(id)
    id = @watches[id].bus else break
  }

  lowered
}

// The device is entering a state, so it won't keep its buses on for the rest of its timeout.
pub fn Lulls.note_sleep(edit self, id: Id, now: Micros, imposed: Size?) {
  proved require id < @expected.size

  edit watch = @watches[id]
  is_early = now < watch.ready_at()
  watch.slept_at = watch.slept_at else now
  watch.imposed = imposed
  if is_early or imposed is not none { @pass_up(id) }
}

// Brings the device's timer up to date, and those of its buses for as long as it makes a
// difference.
pub fn Lulls.pass_up(edit self, device: Id) {
  proved require device < @expected.size

  var id = device
  for _ in 0..=device { id = @tell_bus(id) else break }
}

// Sets the device's timer afresh, and tells its bus when it will be quiet. Returns that bus, if
// it's news.
fn Lulls.tell_bus(edit self, id: Id) -> Id? {
  proved require id < @expected.size
  claim if result is some(bus) { bus < id }

  @timers.set(id, @watches[id].timer(@expected[id]))
  bus = try @watches[id].bus
  slot = @watches[id].slot
  quiet_from = @watches[id].quiet_from()
  if @watches[bus].below.get(slot) == quiet_from { return none }
  @watches[bus].below.set(slot, quiet_from)
  bus
}

// While a device is reserved, neither it nor any bus above it has a lull.
pub fn Lulls.set_reserved(edit self, device: Id, is_reserved: Bool) {
  proved require device < @expected.size

  var id = device, cause = device, is_busy = is_reserved
  for _ in 0..=device {
    if is_busy {
      @watches[id].reserved.add(cause)
    } else {
      @watches[id].reserved.swap_remove(cause)
    }

    @timers.set(id, @watches[id].timer(@expected[id]))
    is_busy = not @watches[id].reserved.is_empty()
    cause = id
    id = @watches[id].bus else break
  }
}

// When a lull will have gone on for longer than expected, or infinity if none will.
pub fn Lulls.next_due(self) -> Int { @timers.smallest() }

// Expects one more state of the bus that's due, and returns that bus.
pub fn Lulls.expect_more(edit self) -> Id {
  proved require @next_due() < infinity
  claim result < @expected.size and @unexpected_count() < (old self).unexpected_count()

  proof min_tree.empty_row_has_no_smallest(@timers)
  id = @timers.first_smallest()
  (state, _) = @watches[id].next_suited(@expected[id]) else never
  @expected[id][state] = true
  @timers.set(id, @watches[id].timer(@expected[id]))
  id
}

// Returns whether any state has been given up. A request within a reservation teaches nothing, and
// one beside a neighbor's reservation finds the bus busy.
fn Watch.end_lull(edit self, now: Micros, edit expected: [Bool], is_reserved: Bool) -> Bool {
  proved require expected.size == @prospects.size

  imposed = @imposed.take()
  if is_reserved { return false }

  lull = if @reserved.is_empty() { now - @quiet_from() } else { 0 }
  most_misses = if now < @awaited_until { longest_burst } else { patience }
  @awaited_until = max(@awaited_until, now + lull)
  var has_given_up = false
  for state, edit it in @prospects {
    if not expected[state] or lull >= it.suited_lull or state == imposed {
      it.misses = 0
    } else if it.misses < most_misses {
      it.misses += 1
    } else {
      expected[state] = false
      has_given_up = true
    }
  }

  has_given_up
}

// When the requests so far at or below it will be over, and their devices ready to sleep.
fn Watch.quiet_from(self) -> Int { max(@ready_at(), @below.largest()) }

fn Watch.ready_at(self) -> Int {
  if @horizon > @timeout { return @free_at }
  min(@free_at + @timeout, @slept_at else infinity)
}

fn Watch.timer(self, expected: [Bool]) -> Int {
  proved require expected.size == @prospects.size

  if not @reserved.is_empty() { return infinity }
  (_, time) = @next_suited(expected) else return infinity
  time
}

// The next state that isn't expected and that the present lull will suit, and when.
fn Watch.next_suited(self, expected: [Bool]) -> (Size, Int)? {
  proved require expected.size == @prospects.size
  claim if result is some((state, _)) {
    state < expected.size and not expected[state]
  } else {
    not expected.has(false)
  }

  var next: (Size, Int)? = none
  for state, it in @prospects {
    if expected[state] { continue }
    time = if state == @imposed { 0 } else { @quiet_from().saturating_add(it.suited_lull) }
    if time <= (next?.1 else time) { next = (state, time) }
  }

  next
}

// How many times `expect_more` can be called before the next request.
pub spec fn Lulls.unexpected_count(self) -> Int {
  claim 0 <= result <= @expected.size * (1 << 56) by {
    sum_bounds(@expected, states => states.count(it => not it), 0, 1 << 56)
  }

  @expected.sum(states => states.count(it => not it))
}
