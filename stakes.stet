// How the plans of the devices on one bus depend on its terms. They're kept like this so that new
// terms only visit the devices that they upset, and each search returns those devices' slots.

import ./clock { Time, infinity }
import ./min_tree { MinTree }
import ./offers { Room, no_room }

pub data Stake {
  // Its plans leave `room`, and it has gone without a state that would leave `refused`.
  room: Room = infinity,
  refused: Room = no_room,
  // It's asleep, and plans to wake and go deeper.
  will_move: Bool = false,
  // It's on, and what its buses would save has a say in when it sleeps.
  counts_buses: Bool = false,
  // It's asleep, and has put off going deeper until that would repay this much for waking its
  // buses.
  charge: Time = 0,
}

pub type Stakes {
  pub readonly size: Size,
  rooms: MinTree,
  negated_refusals: MinTree,
  negated_moves: MinTree,
  negated_counts: MinTree,
  negated_charges: MinTree,
}
  claim @rooms.size == @size and @negated_refusals.size == @size and @negated_moves.size == @size
  claim @negated_counts.size == @size and @negated_charges.size == @size

pub fn Stakes.new(size: Size) -> Stakes {
  claim result.size == size

  Stakes {
    size,
    rooms: MinTree.filled(size, infinity),
    negated_refusals: MinTree.filled(size, -no_room),
    negated_moves: MinTree.filled(size, 0),
    negated_counts: MinTree.filled(size, 0),
    negated_charges: MinTree.filled(size, 0),
  }
}

pub fn Stakes.set(edit self, slot: Size, stake: Stake) {
  proved require slot < @size

  @rooms.set(slot, stake.room)
  @negated_refusals.set(slot, -stake.refused)
  @negated_moves.set(slot, -Int(stake.will_move))
  @negated_counts.set(slot, -Int(stake.counts_buses))
  @negated_charges.set(slot, -stake.charge)
}

// Those that leave less than `room`, and those that could now have a state that they were refused.
pub fn Stakes.at_odds_with(self, room: Room) -> List<Size> {
  claim every slot in result { slot < @size }

  @rooms.slots_below(room) + @negated_refusals.slots_below(1 - max(room, 0))
}

pub fn Stakes.moving(self) -> List<Size> {
  claim every slot in result { slot < @size }

  @negated_moves.slots_below(0)
}

pub fn Stakes.counting_buses(self) -> List<Size> {
  claim every slot in result { slot < @size }

  @negated_counts.slots_below(0)
}

pub fn Stakes.charged_over(self, charge: Time) -> List<Size> {
  claim every slot in result { slot < @size }

  @negated_charges.slots_below(-charge)
}
