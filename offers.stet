// The ways in which a device, with all that's below it, could come to rest. Each trades what it
// draws against how much of the limits it leaves for the buses above. Times are in microseconds.

import ./board { Device }
import ./clock { infinity }
import ./costs { Choice }
import ./min_tree { MinTree }

// What a device that's on leaves for its buses. Sleepers that have no limit leave infinity.
pub const no_room = -1

// It would take a billion devices to draw this.
const most_microwatts_drawn = 1 << 62

pub type Room = Int where it >= no_room
pub type Draw = Int where 0 <= it <= most_microwatts_drawn

// What a bus can ask of each device on it.
pub type Ask =
  | deepest         // Everything, from the bottom up, takes the deepest state that fits.
  | cheapest(Room)  // Draw the least that leaves this much room.
  | quickest        // Leave the most room.
  | stay            // Don't move, since the bus couldn't get back to sleep.

// The device rests in `state`, or stays on, after asking `below` of its own devices.
pub data Offer { state: Size?, below: Ask, microwatts: Draw, room: Room }

// A bus's state `is_expected` if its recent lulls suit it, and any other device's always is.
data State { microwatts: u32, choice: Choice, is_expected: Bool }

// A draw for each device on a bus.
type Tally { draws: List<Draw>, total: i128 where 0 <= it <= 1 << 118 }
  claim @total == @draws.sum()

fn Tally.new(size: Size) -> Tally { Tally { draws: List.filled(size, Draw(0)), total: 0 } }

fn Tally.set(edit self, slot: Size, draw: Draw) {
  proved require slot < @draws.size

  total = @total - replace(edit @draws[slot], draw) + draw
  proof sum_bounds(@draws, it => it, 0, most_microwatts_drawn)
  @total = total
}

fn Tally.plus(self, microwatts: u32) -> Draw {
  Int(min(@total + microwatts, most_microwatts_drawn))
}

// How the devices on a bus answer one ask.
type Answers { ask: Ask, tally: Tally, rooms: MinTree }

pub type Offers {
  microwatts: u32,
  states: List<State>,
  is_kept_on: Bool = false,
  limit: Int,
  pub readonly child_count: Size,
  // To `deepest`, to `quickest`, and then to `cheapest` for staying on and for each state. A device
  // with nothing below it has none.
  answers: List<Answers>,
  // The most room that each device on this bus could leave, whatever is expected of it.
  most_rooms: MinTree,
  // What each device on this bus drew when it last slept, with all that's below it.
  sleepers: Tally,
  // A tighter limit can let a device stay in a state that it could no longer enter.
  kept: Offer? = none,
}
  claim @sleepers.draws.size == @child_count and @most_rooms.size == @child_count
  claim every it in @answers {
    it.tally.draws.size == @child_count and it.rooms.size == @child_count
  }

// Where those answers are.
const to_deepest = 0
const to_quickest = 1
const to_staying_on = 2
const to_first_state = 3

// It has to `hear` each device on it before its offers are right.
pub fn Offers.new(device: Device, limit: Int, child_count: Size) -> Offers {
  proved require device.has_ordered_states()
  claim result.child_count == child_count

  choices = costs.choices_when_on(device)
  var states = List<State>()
  for index, it in device.states {
    states.push(State {
      microwatts: it.microwatts,
      choice: choices[index],
      is_expected: child_count == 0,
    })
  }

  var asks = List<Ask>()
  if child_count > 0 {
    asks = [:deepest, :quickest, :cheapest(no_room)]
    for state in states { asks.push(:cheapest(state.choice.latency)) }
  }

  Offers {
    microwatts: device.microwatts,
    states,
    limit,
    child_count,
    answers: asks.map(ask => Answers {
      ask,
      tally: Tally.new(child_count),
      rooms: MinTree.filled(child_count, no_room),
    }),
    most_rooms: MinTree.filled(child_count, no_room),
    sleepers: Tally.new(child_count),
  }
}

pub fn Offers.set_limit(edit self, limit: Int) { @limit = limit }

// Returns whether that has changed its offers.
pub fn Offers.set_expected(edit self, expected: [Bool]) -> Bool {
  before = @usable()
  for index, edit it in @states { it.is_expected = expected.get(index) == true }
  @usable() != before
}

// How many states it's counted for, which is up to the deepest that's expected and that it could
// enter.
fn Offers.usable(self) -> Size {
  claim result <= @states.size

  budget = @best_budget()
  (@states.find_last_where(it => it.is_expected and it.choice.latency <= budget) else return 0) + 1
}

pub fn Offers.set_kept_on(edit self, is_kept_on: Bool) { @is_kept_on = is_kept_on }

// Takes fresh answers from one of the devices on this bus.
pub fn Offers.hear(edit self, slot: Size, child: Offers) {
  proved require slot < @child_count
  claim @child_count == old @child_count

  for edit it in @answers {
    offer = child.best(it.ask)
    it.tally.set(slot, offer.microwatts)
    it.rooms.set(slot, offer.room)
  }

  @most_rooms.set(slot, child.most_room())
}

// The states that it could enter, if all that's below it left as much room as it could.
pub fn Offers.reachable(self) -> List<Choice> {
  var choices = @states.map(it => it.choice)
  choices.retain(it => it.latency <= @best_budget())
  choices
}

// How many of those there are. They're always the quickest, so that's enough to tell which.
pub fn Offers.reachable_count(self) -> Size {
  @states.count(it => it.choice.latency <= @best_budget())
}

fn Offers.best_budget(self) -> Int {
  if @is_kept_on { no_room } else { min(@limit, @most_rooms.smallest()) }
}

fn Offers.most_room(self) -> Room {
  budget = @best_budget()
  var most: Room = no_room
  for it in @states {
    if it.choice.latency <= budget { most = max(most, room_after(it.choice, budget)) }
  }

  most
}

fn room_after(choice: Choice, budget: Int) -> Room {
  proved require choice.latency <= budget

  if budget == infinity { infinity } else { budget - choice.wake_time }
}

// What it and all that's below it draw, once it's in a state that draws `microwatts`.
pub fn Offers.draw_asleep(self, microwatts: u32) -> Draw { @sleepers.plus(microwatts) }

pub fn Offers.note_sleeper(edit self, slot: Size, draw: Draw) {
  proved require slot < @child_count

  @sleepers.set(slot, draw)
}

// The device is asleep in `state`, or else is on or about to be. Returns whether that has changed
// its offers.
pub fn Offers.note_budget(edit self, state: Size?, budget: Int) -> Bool {
  var kept: Offer? = none
  if state is some(index)
      and @states.get(index) is some(it)
      and it.choice.wake_time <= budget < it.choice.latency {
    microwatts = @draw_asleep(it.microwatts)
    kept = Offer { state, below: :stay, microwatts, room: budget - it.choice.wake_time }
  }

  replace(edit @kept, kept) != kept
}

// A tie goes to the deepest arrangement, so nothing holds back for no gain. If no offer leaves the
// room that's asked for, then nor does the result.
pub fn Offers.best(self, ask: Ask) -> Offer {
  usable = @usable()
  var best = @staying_on(to_deepest)
  for state in 0..usable { best = @sleeping(state, to_deepest) else best }
  if ask == :deepest { return best }

  for state in reverse 0..usable {
    consider(edit best, @sleeping(state, to_first_state + state), ask)
    consider(edit best, @sleeping(state, to_quickest), ask)
  }

  consider(edit best, @staying_on(to_staying_on), ask)
  consider(edit best, @kept, ask)
  best
}

fn consider(edit best: Offer, other: Offer?, ask: Ask) {
  offer = other else return
  is_cheaper = offer.microwatts < best.microwatts
  is_better = match ask {
    :cheapest(room) => offer.room >= room and (is_cheaper or best.room < room)
    :quickest => offer.room > best.room or (offer.room == best.room and is_cheaper)
    :deepest | :stay => false
  }

  if is_better { best = offer }
}

fn Offers.staying_on(self, question: Int) -> Offer {
  Offer { ..@given(question, @microwatts), room: no_room }
}

fn Offers.sleeping(self, index: Size, question: Int) -> Offer? {
  require index < @states.size

  state = @states[index]
  offer = @given(question, state.microwatts)
  budget = min(@limit, offer.room)
  if state.choice.latency > budget { return none }
  Offer { ..offer, state: index, room: room_after(state.choice, budget) }
}

// The room that its devices' answers leave, and what they draw with `microwatts` of its own.
fn Offers.given(self, question: Int, microwatts: u32) -> Offer {
  it = @answers.get(question)
    else return Offer { state: none, below: :deepest, microwatts, room: infinity }
  room = max(it.rooms.smallest(), no_room)
  Offer { state: none, below: it.ask, microwatts: it.tally.plus(microwatts), room }
}

// The state that the device enters if it keeps to `offer`.
pub fn Offers.choice_for(self, offer: Offer) -> Choice? {
  (try @states.get(try offer.state)).choice
}

// The states that it's counted for, and that leave `room`, if its devices keep to `offer`.
pub fn Offers.counted_choices(self, offer: Offer, room: Room) -> List<Choice> {
  choice = @choice_for(offer) else return []
  @counted_within(offer.room.saturating_add(choice.wake_time), room)
}

// Its budget if the device in `slot` leaves `room`, and the others keep to `ask`.
pub fn Offers.budget_given(self, ask: Ask, slot: Size, room: Int) -> Int {
  proved require slot < @child_count

  answers = @answers.first_where(it => it.ask == ask) else return no_room
  min(@limit, min(room, answers.rooms.smallest_except(slot)))
}

// The states that it's counted for, and that fit `budget` and leave `room`.
pub fn Offers.counted_within(self, budget: Int, room: Room) -> List<Choice> {
  @states.first_items(@usable())
    .map(it => it.choice)
    .filter(it => it.latency <= budget and room <= budget - it.wake_time)
}
