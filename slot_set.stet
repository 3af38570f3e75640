// Some of the slots of a fixed row. Adding, removing or finding one takes logarithmic time at
// worst, and those that aren't in the set are never visited.

import ./min_tree { MinTree }

const present = 0
const absent = 1

pub type SlotSet { row: MinTree }

pub fn SlotSet.empty(row_size: Size) -> SlotSet {
  claim result.row_size() == row_size

  SlotSet { row: MinTree.filled(row_size, absent) }
}

pub fn SlotSet.full(row_size: Size) -> SlotSet {
  claim result.row_size() == row_size

  SlotSet { row: MinTree.filled(row_size, present) }
}

pub fn SlotSet.row_size(self) -> Size { @row.size }

pub fn SlotSet.is_empty(self) -> Bool { @row.smallest() != present }

pub fn SlotSet.has(self, slot: Size) -> Bool {
  require slot < @row_size()

  @row.get(slot) == present
}

pub fn SlotSet.set(edit self, slot: Size, is_present: Bool) {
  require slot < @row_size()

  claim @row_size() == (old self).row_size()

  @row.set(slot, if is_present { present } else { absent })
}

pub fn SlotSet.add(edit self, slot: Size) {
  require slot < @row_size()

  claim @row_size() == (old self).row_size()

  @set(slot, true)
}

// In order.
pub fn SlotSet.list(self) -> List<Size> {
  claim every slot in result { slot < @row_size() }

  @row.slots_below(absent)
}

pub fn SlotSet.pop_first(edit self) -> Size? {
  claim @row_size() == (old self).row_size()
  claim if result is some(slot) { slot < @row_size() }

  if @is_empty() { return none }
  proof min_tree.empty_row_has_no_smallest(@row)
  slot = @row.first_smallest()
  @set(slot, false)
  slot
}

pub fn SlotSet.pop_last(edit self) -> Size? {
  claim @row_size() == (old self).row_size()
  claim if result is some(slot) { slot < @row_size() }

  if @is_empty() { return none }
  proof min_tree.empty_row_has_no_smallest(@row)
  slot = @row.last_smallest()
  @set(slot, false)
  slot
}
