// What a device's states cost and save, and what waking its buses adds to that. Times are in
// microseconds, and energy is in picojoules, which is microwatts times microseconds.

import ./board { Device, SleepState }
import ./clock { Time, too_long }

// More than any choice could save in any Time, so a larger cost would give the same break-even.
const too_dear = 1 << 101

// An estimate of what buses would save stops here, at about a megawatt.
const most_microwatts_saved = 1 << 40

pub type Power = Int where 0 <= it <= most_microwatts_saved
type Cost = i128 where 0 <= it <= too_dear

// A state that a device could go to, with its arithmetic done in advance.
pub data Choice {
  state: Size,
  microwatts_saved: Power,
  cost: Cost,
  // How long the device has to stay idle to repay the cost.
  break_even: Time,
  // The longest that a request could wait for it, which is a whole shutdown and a wake.
  latency: Time,
  wake_time: Time,
} where wake_time <= latency

// An estimate of what it takes to wake the buses above a device: an energy, and then a power for as
// long as they're kept on.
pub data BusCost { energy: Cost = 0, microwatts: Power = 0 }

// The most that it could take to wake the buses above a device: their cost from the deepest states
// that they could enter, and the longest `delay` until they're on.
pub data Overhead { buses: BusCost = BusCost {}, delay: Time = 0 }

// The choices of a device that's on, from the lightest to the deepest.
pub fn choices_when_on(device: Device) -> List<Choice> {
  proved require device.has_ordered_states()
  claim are_choices_from(result, device, 0)

  List.filled_by(device.states.size, index => choice(device, index))
}

// For each of a device's choices when it's on, those that it has once it's in that state. It can
// only reach a deeper one by waking first, and that wakes its buses too.
pub fn choices_when_asleep(when_on: [Choice], buses: BusCost) -> List<List<Choice>> {
  claim result.size == when_on.size
  claim every present, moves in result {
    moves.size == when_on.size - present - 1 and every index, move in moves {
      move.state == when_on[present + 1 + index].state
        and move.latency == when_on[present + 1 + index].latency
    }
  }

  List.filled_by(when_on.size, present => {
    when_on[present + 1..].map(deeper => deeper.from(when_on[present], buses))
  })
}

// A move keeps the buses on for the lighter state's wake and this one's entry. Later it keeps them
// on for this one's wake in place of the lighter one's, so it adds this one's latency in all.
pub fn Choice.from(self, lighter: Choice, buses: BusCost) -> Choice {
  microwatts_saved = max(@microwatts_saved - lighter.microwatts_saved, 0)
  cost = buses.plus(self).energy
  Choice { ..self, microwatts_saved, cost, break_even: time_to_repay(cost, microwatts_saved) }
}

fn choice(device: Device, index: Size) -> Choice {
  require index < device.states.size
  require device.states[index].microwatts < device.microwatts
  claim result.is_for(device, index)

  state = device.states[index]
  microwatts_saved = device.microwatts - state.microwatts
  cost = min(round_trip_cost(device, state), too_dear)
  break_even = time_to_repay(cost, microwatts_saved)
  Choice {
    state: index,
    microwatts_saved,
    cost,
    break_even,
    latency: latency(state),
    wake_time: state.wake_time.micros(),
  }
}

fn latency(state: SleepState) -> Time { state.entry_time.micros() + state.wake_time.micros() }

// What entering a state and waking cost, over having been in that state the whole time.
fn round_trip_cost(device: Device, state: SleepState) -> i128 {
  require state.microwatts < device.microwatts
  claim 0 <= result <= 2 * too_dear

  i128(latency(state)) * (device.microwatts - state.microwatts) + i128(state.nanojoules) * 1000
}

// The cost of these buses together with a device below them that makes `choice`.
pub fn BusCost.plus(self, choice: Choice) -> BusCost {
  BusCost {
    energy: min(@over(choice.latency) + choice.cost, too_dear),
    microwatts: min(@microwatts + choice.microwatts_saved, most_microwatts_saved),
  }
}

fn BusCost.over(self, time: Time) -> Cost { min(@energy + i128(@microwatts) * time, too_dear) }

pub fn BusCost.break_even(self) -> Time { time_to_repay(@energy, @microwatts) }

// The shortest gap in which it saves as much as `other`, which saves no more power.
pub fn BusCost.overtakes(self, other: BusCost) -> Time {
  if @energy <= other.energy { return 0 }
  time_to_repay(@energy - other.energy, @microwatts - other.microwatts)
}

// The overhead for the devices on a bus that could make any of `choices`, where self is the bus's
// own. If it has none, it keeps the buses above it on too.
pub fn Overhead.including(self, choices: [Choice]) -> Overhead {
  deepest = choices.last() else return Overhead {}
  var slowest = deepest.latency
  for choice in choices { slowest = max(slowest, choice.latency) }
  Overhead { buses: @buses.plus(deepest), delay: min(@delay + slowest, too_long) }
}

// One number for how dear it is, which is what a wake would cost if it lasted for a microsecond.
pub fn Overhead.charge(self) -> Time { Int(min(@buses.over(1), too_long)) }

pub fn time_to_repay(cost: Cost, microwatts: Int) -> Time {
  if microwatts <= 0 { return too_long }

  // Dividing an i128 is much slower.
  if cost <= too_long { return Int(cost).ceil_div(microwatts) }
  Int(min((cost + microwatts - 1) / microwatts, too_long))
}

// The claims are written in terms of these definitions, which are never compiled.

// There's a choice for each of the device's states from `first` on, in order.
pub spec fn are_choices_from(choices: [Choice], device: Device, first: Int) -> Bool {
  choices.size == device.states.size - first
    and every index, choice in choices { choice.is_for(device, first + index) }
}

spec fn Choice.is_for(self, device: Device, state: Int) -> Bool {
  @state == state and @state < device.states.size and @latency == device.delay(state)
}
