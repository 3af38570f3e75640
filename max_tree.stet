// A fixed row of numbers that always knows its largest. It's a MinTree of those numbers with their
// bits flipped, which reverses their order and can't overflow.

import ./min_tree { MinTree }

pub type MaxTree { flipped: MinTree }

pub fn MaxTree.filled(size: Size, value: Int) -> MaxTree {
  claim result.size() == size

  MaxTree { flipped: MinTree.filled(size, ~value) }
}

pub fn MaxTree.size(self) -> Size { @flipped.size }

pub fn MaxTree.get(self, slot: Size) -> Int {
  require slot < @size()

  ~@flipped.get(slot)
}

pub fn MaxTree.set(edit self, slot: Size, value: Int) {
  require slot < @size()

  claim @size() == (old self).size()

  @flipped.set(slot, ~value)
}

// The largest number, or the smallest Int if the row is empty.
pub fn MaxTree.largest(self) -> Int { ~@flipped.smallest() }

// All the slots that hold a number above `bound`. The others aren't visited.
pub fn MaxTree.slots_above(self, bound: Int) -> List<Size> {
  claim every slot in result { slot < @size() }

  @flipped.slots_below(~bound)
}

// The same, with those that hold `least` itself.
pub fn MaxTree.slots_at_least(self, least: Int) -> List<Size> {
  require least > Int.min_value()

  claim every slot in result { slot < @size() }

  @slots_above(least - 1)
}
