// How the plans of the devices on one bus depend on its terms. They're kept like this so that new
// terms only visit the devices that they upset, and each search returns those devices' slots.

import ./clock { Time, infinity }
import ./max_tree { MaxTree }
import ./min_tree { MinTree }
import ./offers { Room, no_room }
import ./slot_set { SlotSet }

pub data Stake {
  // Its plans leave `room`, and it has gone without a state that would leave `refused`.
  room: Room = infinity,
  refused: Room = no_room,
  // It's asleep, and plans to wake and go deeper.
  will_move: Bool = false,
  // It's on, and what its buses would save has a say in when it sleeps.
  counts_buses: Bool = false,
  // It's asleep, and has put off going deeper until that would repay this much for waking its
  // buses.
  charge: Time = 0,
}

pub type Stakes {
  pub readonly size: Size,
  rooms: MinTree,
  refusals: MaxTree,
  movers: SlotSet,
  bus_counters: SlotSet,
  charges: MaxTree,
}
  claim @rooms.size == @size and @refusals.size() == @size and @movers.row_size() == @size
  claim @bus_counters.row_size() == @size and @charges.size() == @size

pub fn Stakes.new(size: Size) -> Stakes {
  claim result.size == size

  Stakes {
    size,
    rooms: MinTree.filled(size, infinity),
    refusals: MaxTree.filled(size, no_room),
    movers: SlotSet.empty(size),
    bus_counters: SlotSet.empty(size),
    charges: MaxTree.filled(size, 0),
  }
}

pub fn Stakes.set(edit self, slot: Size, stake: Stake) {
  proved require slot < @size

  @rooms.set(slot, stake.room)
  @refusals.set(slot, stake.refused)
  @movers.set(slot, stake.will_move)
  @bus_counters.set(slot, stake.counts_buses)
  @charges.set(slot, stake.charge)
}

// Those that leave less than `room`, and those that could now have a state that they were refused.
pub fn Stakes.at_odds_with(self, room: Room) -> List<Size> {
  claim every slot in result { slot < @size }

  @rooms.slots_below(room) + @refusals.slots_at_least(max(room, 0))
}

pub fn Stakes.moving(self) -> List<Size> {
  claim every slot in result { slot < @size }

  @movers.list()
}

pub fn Stakes.counting_buses(self) -> List<Size> {
  claim every slot in result { slot < @size }

  @bus_counters.list()
}

pub fn Stakes.charged_over(self, charge: Time) -> List<Size> {
  claim every slot in result { slot < @size }

  @charges.slots_above(charge)
}
