// The arrangements in which the buses above a device could sleep, each for the gaps that it's best
// in.

import ./clock { Time }
import ./costs { BusCost, Choice }

// Planning takes time for each tier, and a long chain of buses could have thousands. Three buses
// with three states each have fewer than this.
const most_tiers = 10

// An arrangement of the buses above a device. In a gap that's longer than `best_from`, it saves
// more than the tier before it, or than staying on if it's the first.
pub data Tier { buses: BusCost, best_from: Time }

// The tiers for the devices on a bus that may make any of `choices`, where `above` are those for
// the bus itself. They're the arrangements that are best for some length of gap, from the shortest
// on.
pub fn tiers_under(choices: [Choice], above: [Tier]) -> List<Tier> {
  var arrangements = List<BusCost>()
  arrangements.reserve(3 * (most_tiers + 1))  // Few buses have more than three states.
  for choice in choices {
    arrangements.push(BusCost {}.plus(choice))
    for tier in above { arrangements.push(tier.buses.plus(choice)) }
  }

  arrangements.sort_by_int(it => it.microwatts)
  var tiers = List<Tier>()
  tiers.reserve(arrangements.size)
  for buses in arrangements { add_deeper(edit tiers, buses) }
  for _ in most_tiers..tiers.size { drop_narrowest(edit tiers) }
  tiers
}

// Adds an arrangement that saves at least as much power as the others, and drops those that it
// leaves best for no gap.
fn add_deeper(edit tiers: List<Tier>, buses: BusCost) {
  while tiers.last() is some(last) {
    decreases tiers.size

    best_from = buses.overtakes(last.buses)
    if best_from > last.best_from {
      if buses.microwatts > last.buses.microwatts { tiers.push(Tier { buses, best_from }) }
      return
    }

    _ = tiers.pop()
  }

  tiers.push(Tier { buses, best_from: buses.break_even() })
}

// Leaves out the tier that's best for the narrowest range of gaps, which loses the least.
fn drop_narrowest(edit tiers: List<Tier>) {
  var narrowest: Size? = none, least_ratio = F64.infinity()
  for index in 1..tiers.size {
    ratio = F64(tiers[index].best_from + 1) / F64(tiers[index - 1].best_from + 1)
    if ratio < least_ratio {
      narrowest = index - 1
      least_ratio = ratio
    }
  }

  index = narrowest else return
  _ = tiers.remove(index)
  before = tiers.get(index - 1)?.buses else BusCost {}
  tiers[index].best_from = tiers[index].buses.overtakes(before)
}

// The shortest gap that repays a choice, together with the buses that repay sooner and so sleep
// when it does.
pub fn repaid_after(choice: Choice, tiers: [Tier]) -> Time {
  var soonest = choice.break_even
  for tier in tiers {
    if tier.best_from + choice.latency >= soonest { break }
    soonest = tier.buses.plus(choice).break_even()
  }

  soonest
}

// A long chain has as many tiers as are kept. For one of those, this is the deepest as if it were
// the only one, and otherwise it's none.
pub fn deepest_of_long_chain(tiers: [Tier]) -> Tier? {
  if tiers.size < most_tiers { return none }
  buses = tiers[tiers.size - 1].buses
  Tier { buses, best_from: buses.break_even() }
}
