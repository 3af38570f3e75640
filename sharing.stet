// Shares each limit between a device and its buses. Offers go up the tree, the top takes the
// cheapest, and terms come back down. Those only say how much room each device has to leave, since
// one that then takes the deepest state it can draws no more than was offered.
//
// New terms don't go down to a bus if the same ones have before, and nothing at or below it has
// been touched since. They upset nothing then, so it can catch up when something there next plans.
//
// It only ever narrows a device's choice, so no safety rule depends on it.

import ./board { Board, Id }
import ./clock { infinity }
import ./costs { BusCost, Choice, Overhead, Power }
import ./max_tree { MaxTree }
import ./min_tree { MinTree }
import ./offers { Ask, Offers, Room, no_room }
import ./policy { Leeway }
import ./slot_set { SlotSet }
import ./stakes { Stake, Stakes }
import ./tiers { Tier, tiers_under }
import ./tree
import ./wiring { Place }

// What a bus asks of the devices on it, what it and those above it will save in return, and what it
// could take to wake them.
data Terms {
  ask: Ask = :cheapest(no_room),
  room: Room = no_room,
  tiers: List<Tier> = [],
  overhead: Overhead = Overhead {},
}

const no_terms = Terms {}

// Each review that has any changes begins a round.
type Round = Int where it >= 0

const before_any_round = -1

// A bus forgets the terms that it has set when there are more than this, which only costs time.
const most_remembered = 64

// The `affected` devices have to look at their plans again, and then set their stakes afresh. Those
// that are `refitted` have a new reach, and each comes after its buses.
pub data Review { affected: List<Id>, refitted: List<Id> }

type Node {
  bus: Id?,
  slot: Size,  // Its position in its bus's `children`.
  children: List<Id>,
  offers: Offers,
  stakes: Stakes,
  terms: Terms = Terms {},
  // When its terms last changed, and when its bus's had at the time that they were last worked out.
  changed_in: Round = 0,
  based_on: Round = 0,
  // When anything at or below it last planned or changed its offers.
  touched_in: Round? = none,
  // The same for each bus on it, and when each set of terms last went down to those.
  touches: MaxTree,
  passed_down_in: Map<Terms, Round> = Map(),
  // As of when it was last touched, how many states it could enter and what its buses could save.
  reach: (Size, BusCost)? = none,
  // The microwatts of that saving, for each device on it.
  reached_savings: MinTree,
}
  claim @offers.child_count == @children.size and @stakes.size == @children.size
  claim @touches.size() == @children.size and @reached_savings.size == @children.size

pub type Sharing {
  nodes: List<Node>,
  // The devices whose offers may have changed since the last review.
  changed: SlotSet,
  // During a review, those whose terms have yet to be worked out.
  unsettled: SlotSet,
  round: Round = 0,
}
  claim @changed.row_size() == @nodes.size and @unsettled.row_size() == @nodes.size
  claim every id, node in @nodes {
    if node.bus is some(bus) { bus < id and node.slot < @nodes[bus].children.size }
  }
  claim every node in @nodes {
    every child in node.children { child < @nodes.size }
  }
  claim every method { @size() == (old self).size() }

// There are no terms until the first review.
pub fn Sharing.new(board: Board, places: [Place]) -> Sharing {
  proved require wiring.matches(places, board)
  claim result.size() == board.devices.size

  count = board.devices.size
  nodes = List.filled_by(count, id => {
    device = board.devices[id]
    place = places[id]
    Node {
      bus: place.bus,
      slot: place.slot,
      children: place.children,
      offers: Offers.new(device, tree.limit_micros(device.wake_limit), place.children.size),
      stakes: Stakes.new(place.children.size),
      touches: MaxTree.filled(place.children.size, before_any_round),
      reached_savings: MinTree.filled(place.children.size, 0),
    }
  })

  Sharing { nodes, changed: SlotSet.full(count), unsettled: SlotSet.empty(count) }
}

pub fn Sharing.has_changes(self) -> Bool { not @changed.is_empty() }

pub fn Sharing.set_limit(edit self, id: Id, limit: Int) {
  proved require id < @size()

  @nodes[id].offers.set_limit(limit)
  @changed.add(id)
}

// Whether the bus is expected to get to use each of its states.
pub fn Sharing.set_expected(edit self, id: Id, expected: [Bool]) {
  proved require id < @size()

  if @nodes[id].offers.set_expected(expected) { @changed.add(id) }
}

// A device that's kept on counts as having no states.
pub fn Sharing.set_kept_on(edit self, id: Id, is_kept_on: Bool) {
  proved require id < @size()

  @nodes[id].offers.set_kept_on(is_kept_on)
  @changed.add(id)
}

// The device is entering a state that draws `microwatts`.
pub fn Sharing.note_sleep(edit self, id: Id, microwatts: u32) {
  proved require id < @size()

  bus = @nodes[id].bus else return
  slot = @nodes[id].slot
  draw = @nodes[id].offers.draw_asleep(microwatts)
  @nodes[bus].offers.note_sleeper(slot, draw)
}

// The device is asleep in `state`, or else is on or about to be.
pub fn Sharing.note_budget(edit self, id: Id, state: Size?, budget: Int) {
  proved require id < @size()

  if @nodes[id].offers.note_budget(state, budget) { @changed.add(id) }
}

pub fn Sharing.set_stake(edit self, id: Id, stake: Stake) {
  proved require id < @size()

  bus = @nodes[id].bus else return
  @nodes[bus].stakes.set(@nodes[id].slot, stake)
}

// Call this before the device plans. It brings the terms above it up to date, and returns those of
// it and its buses whose reach has changed, from the top down.
pub fn Sharing.touch(edit self, lowest: Id) -> List<Id> {
  proved require lowest < @size()
  claim every id in result { id < @size() }

  var path = List<Id>(), above: Id = lowest
  for _ in 0..=lowest {
    invariant above <= lowest and every id in path { id <= lowest }

    if @nodes[above].touched_in == @round { break }
    path.push(above)
    above = @nodes[above].bus else break
  }

  var refitted = List<Id>()
  for id in reverse path {
    @catch_up(id)
    if @renew_reach(id) { refitted.push(id) }
  }

  refitted
}

// Its bus has to have caught up first.
fn Sharing.catch_up(edit self, id: Id) {
  proved require id < @size()

  @nodes[id].touched_in = @round
  if @nodes[id].children.is_empty() { return }
  bus = @nodes[id].bus else return
  @nodes[bus].touches.set(@nodes[id].slot, @round)

  // If its own offers have changed, the next review has to see what that does to its terms.
  if @nodes[id].based_on != @nodes[bus].changed_in and not @changed.has(id) { _ = @renew_terms(id) }
}

// Returns whether it has changed.
fn Sharing.renew_reach(edit self, id: Id) -> Bool {
  proved require id < @size()

  buses = @overhead(id).buses
  reach = (@nodes[id].offers.reachable_count(), buses)
  if @nodes[id].reach == reach { return false }
  @nodes[id].reach = reach
  if @nodes[id].bus is some(bus) {
    @nodes[bus].reached_savings.set(@nodes[id].slot, buses.microwatts)
  }

  true
}

// How much of its budget the device may use.
pub fn Sharing.leeway(self, id: Id, budget: Int) -> Leeway {
  proved require id < @size()

  terms = @terms_for(id)
  is_stuck = budget < 0 or terms.ask == :stay
  Leeway {
    budget,
    wake_time: if is_stuck { no_room } else { budget - max(terms.room, 0) },
    tiers: terms.tiers,
    overhead: terms.overhead,
  }
}

// The states that the device could enter, if all that's below it left as much room as it could.
pub fn Sharing.reachable(self, id: Id) -> List<Choice> {
  proved require id < @size()

  @nodes[id].offers.reachable()
}

pub fn Sharing.overhead(self, id: Id) -> Overhead {
  proved require id < @size()

  @terms_for(id).overhead
}

// Whether a sleeper that leaves this much room has to wake and choose again.
pub fn Sharing.is_in_the_way(self, id: Id, room: Int) -> Bool {
  proved require id < @size()

  room < @terms_for(id).room
}

// The microwatts that a sleeper's buses are expected to save if it leaves them `room`, and all else
// keeps to its terms.
pub fn Sharing.saving_above(self, lowest: Id, room: Int) -> Power {
  proved require lowest < @size()

  var buses = BusCost {}, id = lowest, left = room
  for _ in 0..lowest {
    bus = @nodes[id].bus else break
    budget = @nodes[bus].offers.budget_given(@nodes[bus].terms.ask, @nodes[id].slot, left)
    choice = @nodes[bus].offers.counted_within(budget, @terms_for(bus).room).last() else break
    buses = buses.plus(choice)
    left = budget - choice.wake_time
    id = bus
  }

  buses.microwatts
}

fn Sharing.terms_for(self, id: Id) -> read Terms {
  proved require id < @size()

  if @nodes[id].bus is some(bus) { @nodes[bus].terms } else { no_terms }
}

// Brings the terms up to date.
pub fn Sharing.review(edit self) -> Review {
  claim every id in result.affected { id < @size() }
  claim every id in result.refitted { id < @size() }

  if not @has_changes() { return Review { affected: [], refitted: [] } }
  @round = @round.saturating_add(1)  // It would take centuries to get there.
  changed = @gather_offers()
  (upset, outgrown) = @settle_terms()
  affected = changed + upset
  for id in affected { @set_stake(id, Stake {}) }
  Review { affected, refitted: @touch_all(affected + outgrown) }
}

// Works from the bottom up, and returns the devices whose offers may have changed.
fn Sharing.gather_offers(edit self) -> List<Id> {
  claim every id in result { id < @size() }

  var changed = List<Id>()
  for _ in 0..@nodes.size {
    id = @changed.pop_last() else break
    changed.push(id)
    @unsettled.add(id)
    @pass_offers_up(id)
  }

  changed
}

// Works from the top down. Returns the devices that the new terms upset, and those whose reach they
// outgrow.
fn Sharing.settle_terms(edit self) -> (List<Id>, List<Id>) {
  claim (every id in result.0 { id < @size() }) and every id in result.1 { id < @size() }

  var upset = List<Id>(), outgrown = List<Id>()
  for _ in 0..@nodes.size {
    id = @unsettled.pop_first() else break
    if @nodes[id].children.is_empty() { continue }
    replaced = @renew_terms(id)
    if replaced is not none { @pass_terms_down(id) }
    has_new_tiers = replaced is some(terms) and terms.tiers != @nodes[id].terms.tiers
    upset.append(@nodes[id].upset_children(has_new_tiers))
    outgrown.append(@nodes[id].outgrown_children())
  }

  (upset, outgrown)
}

fn Sharing.touch_all(edit self, ids: [Id]) -> List<Id> {
  proved require every id in ids { id < @size() }
  claim every id in result { id < @size() }

  var refitted = List<Id>()
  for id in ids { refitted.append(@touch(id)) }

  refitted
}

fn Sharing.pass_offers_up(edit self, id: Id) {
  proved require id < @size()

  bus = @nodes[id].bus else return
  @nodes[..id][bus].offers.hear(@nodes[id].slot, @nodes[id].offers)
  @changed.add(bus)
}

// Returns the terms that the bus had, if they've changed.
fn Sharing.renew_terms(edit self, id: Id) -> Terms? {
  proved require id < @size()

  if @nodes[id].bus is some(bus) { @nodes[id].based_on = @nodes[bus].changed_in }
  terms = terms_under(@terms_for(id), @nodes[id].offers)
  if terms == @nodes[id].terms { return none }
  @nodes[id].changed_in = @round
  replace(edit @nodes[id].terms, terms)
}

fn Sharing.pass_terms_down(edit self, id: Id) {
  proved require id < @size()

  edit node = @nodes[id]
  if node.touches.largest() <= before_any_round { return }

  // On a chain, remembering them would cost more than it saves.
  var since: Round = 0
  if node.children.size > 1 {
    if node.passed_down_in.size > most_remembered { node.passed_down_in.clear() }
    since = replace(edit node.passed_down_in.get_or_insert(node.terms, 0), @round)
  }

  for slot in node.touches.slots_at_least(since) {
    child = node.children[slot]
    @unsettled.add(child)
  }
}

// The terms that a bus sets, given those that it has to meet.
fn terms_under(above: Terms, bus: Offers) -> Terms {
  overhead = above.overhead.including(bus.reachable())
  offer = bus.best(above.ask)
  if above.ask == :stay or offer.below == :stay { return Terms { ask: :stay, overhead } }
  choice = bus.choice_for(offer) else return Terms { ask: offer.below, overhead }
  needed = max(choice.latency, above.room.saturating_add(choice.wake_time))
  Terms {
    ask: offer.below,
    room: if offer.room == infinity { 0 } else { needed },
    tiers: tiers_under(bus.counted_choices(offer, above.room), above.tiers),
    overhead,
  }
}

// If all have to stay as they are, it's those that plan not to. A sleeper that should now move
// later isn't among them, and only finds that out when its move is due.
fn Node.upset_children(self, has_new_tiers: Bool) -> List<Id> {
  claim every id in result { @children.has(id) }

  var slots = if @terms.ask == :stay { @stakes.moving() } else { @stakes.at_odds_with(@terms.room) }
  slots.append(@stakes.charged_over(@terms.overhead.charge()))
  if has_new_tiers { slots.append(@stakes.counting_buses()) }
  slots.map(slot => @children[slot])
}

// Those whose buses could now save more than when they were last touched. If it's less, they only
// hear when they're next touched, so that a limit that comes and goes doesn't keep visiting them.
fn Node.outgrown_children(self) -> List<Id> {
  claim every id in result { @children.has(id) }

  @reached_savings.slots_below(@terms.overhead.buses.microwatts).map(slot => @children[slot])
}

pub spec fn Sharing.size(self) -> Int { @nodes.size }
