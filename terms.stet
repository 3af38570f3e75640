// What a bus asks of the devices on it, what it and those above it will save in return, and what it
// could take to wake them.

import ./clock { infinity }
import ./costs { Overhead }
import ./offers { Ask, Offers, Room, no_room }
import ./policy { Leeway }
import ./tiers { Tier, tiers_under }

pub data Terms {
  ask: Ask = :cheapest(no_room),
  room: Room = no_room,
  tiers: List<Tier> = [],
  overhead: Overhead = Overhead {},
}

// For a device that has no bus.
pub const no_terms = Terms {}

// The terms that a bus sets, given those that it has to meet.
pub fn terms_under(above: Terms, bus: Offers) -> Terms {
  overhead = above.overhead.including(bus.reachable())
  offer = bus.best(above.ask)
  if above.ask == :stay or offer.below == :stay { return Terms { ask: :stay, overhead } }
  choice = bus.choice_for(offer) else return Terms { ask: offer.below, overhead }
  needed = max(choice.latency, above.room.saturating_add(choice.wake_time))
  Terms {
    ask: offer.below,
    room: if offer.room == infinity { 0 } else { needed },
    tiers: tiers_under(bus.counted_choices(offer, above.room), above.tiers),
    overhead,
  }
}

// How much of its budget a device may use.
pub fn Terms.leeway(self, budget: Int) -> Leeway {
  is_stuck = budget < 0 or @ask == :stay
  Leeway {
    budget,
    wake_time: if is_stuck { no_room } else { budget - max(@room, 0) },
    tiers: @tiers,
    overhead: @overhead,
  }
}
