// Shares each limit between a device and its buses. Offers go up the tree, the top takes the
// cheapest, and terms come back down. Those only say how much room each device has to leave, since
// one that then takes the deepest state it can draws no more than was offered.
//
// It only ever narrows a device's choice, so no safety rule depends on it.

part reach, rounds

import ./board { Board, Id }
import ./costs { BusCost, Choice, Overhead, Power }
import ./max_tree { MaxTree }
import ./min_tree { MinTree }
import ./offers { Offers }
import ./policy { Leeway }
import ./slot_set { SlotSet }
import ./stakes { Stake, Stakes }
import ./terms { Terms, no_terms, terms_under }
import ./tree
import ./wiring { Place }

// The `affected` devices have to look at their plans again, and then set their stakes afresh. Each
// of those `with_new_reach` comes after its buses.
pub data Review { affected: List<Id>, with_new_reach: List<Id> }

type Node {
  bus: Id?,
  slot: Size,  // Its position in its bus's `children`.
  children: List<Id>,
  offers: Offers,
  stakes: Stakes,
  terms: Terms = Terms {},  // Those that it sets for the devices on it.
  rounds: Rounds,
  reach: Reach,
}
  claim @offers.child_count == @children.size and @stakes.size == @children.size
  claim @rounds.touches.size() == @children.size and @reach.savings_below.size == @children.size

pub type Sharing {
  nodes: List<Node>,
  // The devices whose offers may have changed since the last review.
  changed: SlotSet,
  // During a review, those whose terms have yet to be worked out.
  unsettled: SlotSet,
  round: Round = 0,
}
  claim @changed.row_size() == @nodes.size and @unsettled.row_size() == @nodes.size
  claim every id, node in @nodes {
    if node.bus is some(bus) { bus < id and node.slot < @nodes[bus].children.size }
  }
  claim every node in @nodes {
    every child in node.children { child < @nodes.size }
  }
  claim every method { @size() == (old self).size() }

// There are no terms until the first review.
pub fn Sharing.new(board: Board, places: [Place]) -> Sharing {
  proved require wiring.matches(places, board)
  claim result.size() == board.devices.size

  count = board.devices.size
  nodes = List.filled_by(count, id => {
    device = board.devices[id]
    place = places[id]
    Node {
      bus: place.bus,
      slot: place.slot,
      children: place.children,
      offers: Offers.new(device, tree.limit_micros(device.wake_limit), place.children.size),
      stakes: Stakes.new(place.children.size),
      rounds: Rounds.new(place.children.size),
      reach: Reach.new(place.children.size),
    }
  })

  Sharing { nodes, changed: SlotSet.full(count), unsettled: SlotSet.empty(count) }
}

pub fn Sharing.has_changes(self) -> Bool { not @changed.is_empty() }

pub fn Sharing.set_limit(edit self, id: Id, limit: Int) {
  proved require id < @size()

  @nodes[id].offers.set_limit(limit)
  @changed.add(id)
}

// Whether the bus is expected to get to use each of its states.
pub fn Sharing.set_expected(edit self, id: Id, expected: [Bool]) {
  proved require id < @size()

  if @nodes[id].offers.set_expected(expected) { @changed.add(id) }
}

// A device that's kept on counts as having no states.
pub fn Sharing.set_kept_on(edit self, id: Id, is_kept_on: Bool) {
  proved require id < @size()

  @nodes[id].offers.set_kept_on(is_kept_on)
  @changed.add(id)
}

// The device is entering a state that draws `microwatts`.
pub fn Sharing.note_sleep(edit self, id: Id, microwatts: u32) {
  proved require id < @size()

  bus = @nodes[id].bus else return
  slot = @nodes[id].slot
  draw = @nodes[id].offers.draw_asleep(microwatts)
  @nodes[bus].offers.note_sleeper(slot, draw)
}

// The device is asleep in `state`, or else is on or about to be.
pub fn Sharing.note_budget(edit self, id: Id, state: Size?, budget: Int) {
  proved require id < @size()

  if @nodes[id].offers.note_budget(state, budget) { @changed.add(id) }
}

pub fn Sharing.set_stake(edit self, id: Id, stake: Stake) {
  proved require id < @size()

  bus = @nodes[id].bus else return
  @nodes[bus].stakes.set(@nodes[id].slot, stake)
}

// How much of its budget the device may use.
pub fn Sharing.leeway(self, id: Id, budget: Int) -> Leeway {
  proved require id < @size()

  @terms_for(id).leeway(budget)
}

// Whether a sleeper that leaves this much room has to wake and choose again.
pub fn Sharing.is_in_the_way(self, id: Id, room: Int) -> Bool {
  proved require id < @size()

  room < @terms_for(id).room
}

// The microwatts that a sleeper's buses are expected to save if it leaves them `room`, and all else
// keeps to its terms.
pub fn Sharing.saving_above(self, lowest: Id, room: Int) -> Power {
  proved require lowest < @size()

  var buses = BusCost {}, id = lowest, left = room
  for _ in 0..lowest {
    bus = @nodes[id].bus else break
    budget = @nodes[bus].offers.budget_given(@nodes[bus].terms.ask, @nodes[id].slot, left)
    choice = @nodes[bus].offers.counted_within(budget, @terms_for(bus).room).last() else break
    buses = buses.plus(choice)
    left = budget - choice.wake_time
    id = bus
  }

  buses.microwatts
}

fn Sharing.terms_for(self, id: Id) -> read Terms {
  proved require id < @size()

  if @nodes[id].bus is some(bus) { @nodes[bus].terms } else { no_terms }
}

// Brings the terms up to date.
pub fn Sharing.review(edit self) -> Review {
  claim every id in result.affected { id < @size() }
  claim every id in result.with_new_reach { id < @size() }

  if not @has_changes() { return Review { affected: [], with_new_reach: [] } }
  @round = @round.saturating_add(1)  // It would take centuries to get there.
  changed = @gather_offers()
  (upset, outgrown) = @settle_terms()
  affected = changed + upset
  for id in affected { @set_stake(id, Stake {}) }
  Review { affected, with_new_reach: @touch_all(affected + outgrown) }
}

// Works from the bottom up, and returns the devices whose offers may have changed.
fn Sharing.gather_offers(edit self) -> List<Id> {
  claim every id in result { id < @size() }

  var changed = List<Id>()
  for _ in 0..@nodes.size {
    id = @changed.pop_last() else break
    changed.push(id)
    @unsettled.add(id)
    @pass_offers_up(id)
  }

  changed
}

// Works from the top down. Returns the devices that the new terms upset, and those whose reach they
// outgrow.
fn Sharing.settle_terms(edit self) -> (List<Id>, List<Id>) {
  claim (every id in result.0 { id < @size() }) and every id in result.1 { id < @size() }

  var upset = List<Id>(), outgrown = List<Id>()
  for _ in 0..@nodes.size {
    id = @unsettled.pop_first() else break
    if @nodes[id].children.is_empty() { continue }
    replaced = @renew_terms(id)
    if replaced is not none { @pass_terms_down(id) }
    has_new_tiers = replaced is some(terms) and terms.tiers != @nodes[id].terms.tiers
    upset.append(@nodes[id].upset_children(has_new_tiers))
    outgrown.append(@nodes[id].outgrown_children())
  }

  (upset, outgrown)
}

fn Sharing.pass_offers_up(edit self, id: Id) {
  proved require id < @size()

  bus = @nodes[id].bus else return
  @nodes[..id][bus].offers.hear(@nodes[id].slot, @nodes[id].offers)
  @changed.add(bus)
}

// If all have to stay as they are, it's those that plan not to. A sleeper that should now move
// later isn't among them, and only finds that out when its move is due.
fn Node.upset_children(self, has_new_tiers: Bool) -> List<Id> {
  claim every id in result { @children.has(id) }

  var slots = if @terms.ask == :stay { @stakes.moving() } else { @stakes.at_odds_with(@terms.room) }
  slots.append(@stakes.charged_over(@terms.overhead.charge()))
  if has_new_tiers { slots.append(@stakes.counting_buses()) }
  slots.map(slot => @children[slot])
}

pub spec fn Sharing.size(self) -> Int { @nodes.size }
