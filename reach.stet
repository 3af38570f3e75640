// Follows each device's reach: the states that it could enter, and what its buses could save in the
// deepest that they could. Every estimate goes by that, so a state that's ruled out costs nothing.

part of sharing

type Reach {
  // As of when it was last touched, how many states it could enter and what its buses could save.
  latest: (Size, BusCost)? = none,
  // The microwatts of that saving, for each device on it.
  savings_below: MinTree,
}

fn Reach.new(child_count: Size) -> Reach { Reach { savings_below: MinTree.filled(child_count, 0) } }

// The states that the device could enter, if all that's below it left as much room as it could.
pub fn Sharing.reachable(self, id: Id) -> List<Choice> {
  proved require id < @size()

  @nodes[id].offers.reachable()
}

// The most that it could take to wake the device's buses.
pub fn Sharing.overhead(self, id: Id) -> Overhead {
  proved require id < @size()

  @terms_for(id).overhead
}

// Returns whether it has changed.
fn Sharing.renew_reach(edit self, id: Id) -> Bool {
  proved require id < @size()

  buses = @overhead(id).buses
  reach = (@nodes[id].offers.reachable_count(), buses)
  if @nodes[id].reach.latest == reach { return false }
  @nodes[id].reach.latest = reach
  if @nodes[id].bus is some(bus) {
    @nodes[bus].reach.savings_below.set(@nodes[id].slot, buses.microwatts)
  }

  true
}

// Those whose buses could now save more than when they were last touched. If it's less, they only
// hear when they're next touched, so that a limit that comes and goes doesn't keep visiting them.
fn Node.outgrown_children(self) -> List<Id> {
  claim every id in result { @children.has(id) }

  @reach.savings_below.slots_below(@terms.overhead.buses.microwatts).map(slot => @children[slot])
}
