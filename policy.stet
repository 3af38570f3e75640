// Chooses which state an idle device should sleep in, and when. Times are in microseconds, and
// energy is in picojoules, which is microwatts times microseconds.

import ./board { Device, SleepState }
import ./gaps { Gaps, Wait }

// Later than any time that the clock can reach.
const too_long = 1 << 61

// More than any state could save in that time, so a larger cost would give the same break-even.
const too_dear = 1 << 93

// It would take a chain of a billion buses to draw this.
const most_bus_microwatts = 1 << 62

type Time = Int where 0 <= it <= too_long
type Cost = i128 where 0 <= it <= too_dear

// A state that a device could go to, with its arithmetic done in advance.
pub data Choice {
  state: Size,
  microwatts_saved: u32,
  // How long the device has to stay idle to repay the cost.
  break_even: Time,
  // The longest that a request could wait for it, which is a whole shutdown and a wake.
  latency: Int,
  wake_time: Time,
}

// A state's latency has to fit the device's budget, and its wake time has to fit the share of that
// which its buses don't need.
pub data Leeway { budget: Int, wake_time: Int }

pub fn Leeway.allows(self, choice: Choice) -> Bool {
  choice.latency <= @budget and choice.wake_time <= @wake_time
}

// `after` counts from the start of the idle gap.
pub data Plan { state: Size, after: Time }

// An estimate of what it takes to wake all the buses above a device from their deepest states: an
// energy, and then a power for as long as they're kept on.
pub data BusCost { energy: Cost = 0, microwatts: Int where 0 <= it <= most_bus_microwatts = 0 }

// The cost for the devices below `bus`, where self is the cost for `bus` itself.
pub fn BusCost.including(self, bus: Device) -> BusCost {
  proved require bus.has_ordered_states()

  deepest = bus.states.last() else return BusCost {}  // This bus keeps those above it on.
  BusCost {
    energy: min(@over(latency(deepest)) + round_trip_cost(bus, deepest), too_dear),
    microwatts: min(@microwatts + (bus.microwatts - deepest.microwatts), most_bus_microwatts),
  }
}

fn BusCost.over(self, time: Time) -> Cost { min(@energy + i128(@microwatts) * time, too_dear) }

// The choices of a device that's on, from the lightest to the deepest.
pub fn choices_when_on(device: Device) -> List<Choice> {
  proved require device.has_ordered_states()
  claim are_choices_from(result, device, 0)

  List.filled_by(device.states.size, index => choice(device, index, device.microwatts, 0))
}

// The choices of a device that's asleep in `present`. It can only reach a deeper state by waking
// first, and that wakes its buses too.
pub fn choices_when_asleep(device: Device, present: Size, buses: BusCost) -> List<Choice> {
  require present < device.states.size
  proved require device.has_ordered_states()
  claim are_choices_from(result, device, present + 1)

  lighter = device.states[present]
  var choices = List<Choice>()
  for index in present + 1..device.states.size {
    time = lighter.wake_time.micros() + device.states[index].entry_time.micros()
    choices.push(choice(device, index, lighter.microwatts, buses.over(time)))
  }

  choices
}

fn choice(device: Device, index: Size, present_microwatts: u32, bus_cost: Cost) -> Choice {
  require index < device.states.size
  require device.states[index].microwatts < present_microwatts <= device.microwatts
  claim result.is_for(device, index)

  state = device.states[index]
  microwatts_saved = present_microwatts - state.microwatts
  cost = round_trip_cost(device, state) + bus_cost
  break_even = Int(min((cost + microwatts_saved - 1) / microwatts_saved, too_long))
  Choice {
    state: index,
    microwatts_saved,
    break_even,
    latency: latency(state),
    wake_time: state.wake_time.micros(),
  }
}

fn latency(state: SleepState) -> Time { state.entry_time.micros() + state.wake_time.micros() }

// What entering a state and waking cost, over having been in that state the whole time.
fn round_trip_cost(device: Device, state: SleepState) -> i128 {
  require state.microwatts < device.microwatts
  claim 0 <= result <= 2 * too_dear

  i128(latency(state)) * (device.microwatts - state.microwatts) + i128(state.nanojoules) * 1000
}

// Plans the rest of a gap that has lasted for `idle`, where `onward` has the choices that each
// state would leave. Returns none if no choice is allowed.
pub fn plan(
  choices: [Choice],
  onward: [List<Choice>],
  gaps: Gaps,
  idle: Time,
  leeway: Leeway,
) -> Plan? {
  proved require every choice in choices { choice.state < onward.size }
  claim (result is none) == choices.all(choice => not leeway.allows(choice))
  claim if result is some(chosen) {
    choices.any(choice => choice.state == chosen.state and leeway.allows(choice))
  }

  claim if result is some(chosen) { chosen.after >= idle }

  plan_from_history(choices, onward, gaps, idle, leeway)
    else plan_by_timeout(choices, gaps, idle, leeway)
}

// The state and time that would have saved the most in the recorded gaps, if any would have saved.
// A state is also credited with the best move on from it. Without that, a device would stay on
// while it waited for a deep state, when it could have napped.
fn plan_from_history(
  choices: [Choice],
  onward: [List<Choice>],
  gaps: Gaps,
  idle: Time,
  leeway: Leeway,
) -> Plan? {
  proved require every choice in choices { choice.state < onward.size }

  var best: Plan? = none, best_saving: i128 = 0
  for choice in choices {
    if not leeway.allows(choice) { continue }
    wait = gaps.best_wait(idle, choice.break_even) else continue
    saving = choice.saving(wait) + best_saving_of(onward[choice.state], gaps, wait.until, leeway)
    if saving >= best_saving {
      best = Plan { state: choice.state, after: wait.until }
      best_saving = saving
    }
  }

  best
}

// A move that's due at once doesn't count. Going straight to that state is always better, though
// the rounding of break-even times can make it look worse.
fn best_saving_of(choices: [Choice], gaps: Gaps, idle: Time, leeway: Leeway) -> i128 {
  claim 0 <= result <= 1 << 116

  var best: i128 = 0
  for choice in choices {
    if not leeway.allows(choice) { continue }
    wait = gaps.best_wait(idle, choice.break_even) else continue
    if wait.until > idle { best = max(best, choice.saving(wait)) }
  }

  best
}

fn Choice.saving(self, wait: Wait) -> i128 { wait.gain * @microwatts_saved }

// History gives no reason to sleep, but this gap may be the one that never ends. Once it has
// outlasted the recorded ones, guess that it will last as long again, and take the deepest state
// that would repay.
fn plan_by_timeout(choices: [Choice], gaps: Gaps, idle: Time, leeway: Leeway) -> Plan? {
  earliest = max(idle, gaps.horizon())
  var best: Plan? = none
  for choice in choices {
    after = max(earliest, choice.break_even)
    if leeway.allows(choice) and after <= (best?.after else after) {
      best = Plan { state: choice.state, after }
    }
  }

  best
}

// The claims are written in terms of these definitions, which are never compiled.

// There's a choice for each of the device's states from `first` on, in order.
pub spec fn are_choices_from(choices: [Choice], device: Device, first: Int) -> Bool {
  choices.size == device.states.size - first
    and every index, choice in choices { choice.is_for(device, first + index) }
}

spec fn Choice.is_for(self, device: Device, state: Int) -> Bool {
  @state == state and @state < device.states.size and @latency == device.delay(state)
}
