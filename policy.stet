// Chooses which state an idle device should sleep in, and when. Times are in microseconds, and
// energy is in picojoules, which is microwatts times microseconds.

import ./board { Device, SleepState }
import ./clock { Time, infinity, too_long }
import ./gaps { Gaps, Wait, Waits }

// More than any choice could save in any Time, so a larger cost would give the same break-even.
const too_dear = 1 << 101

// An estimate of what buses would save stops here, at about a megawatt.
const most_microwatts_saved = 1 << 40

// Planning takes time for each tier, and a long chain of buses could have thousands. Three buses
// with three states each have fewer than this.
const most_tiers = 10

// Nothing that has lasted for a minute is brief, however slowly some device's states repay.
const longest_brief_time = 60_000_000

pub type Power = Int where 0 <= it <= most_microwatts_saved
type Cost = i128 where 0 <= it <= too_dear

// A state that a device could go to, with its arithmetic done in advance.
pub data Choice {
  state: Size,
  microwatts_saved: Power,
  cost: Cost,
  // How long the device has to stay idle to repay the cost.
  break_even: Time,
  // The longest that a request could wait for it, which is a whole shutdown and a wake.
  latency: Time,
  wake_time: Time,
} where wake_time <= latency

// A state's latency has to fit the device's budget, and its wake time has to fit the share of that
// which its buses don't need. `tiers` are how they're expected to sleep if the device does.
// `time_left` is how long it has until it must be on for a reservation.
pub data Leeway {
  budget: Int,
  wake_time: Int,
  tiers: [Tier] = [],
  overhead: Overhead = Overhead {},
  time_left: Int? = none,
}

pub fn Leeway.allows(self, choice: Choice) -> Bool {
  choice.latency <= @budget and choice.wake_time <= @wake_time
}

// Whether a state that's entered after `wait` would repay its cost, and be over, in the time left.
pub fn Leeway.has_time_for(self, choice: Choice, wait: Int) -> Bool {
  time = i128(@time_left else return true) - wait
  choice.latency < time and choice.repaid_after(@tiers) <= time
}

// `after` counts from the start of the idle gap.
pub data Plan { state: Size, after: Time }

// An estimate of what it takes to wake the buses above a device: an energy, and then a power for as
// long as they're kept on.
pub data BusCost { energy: Cost = 0, microwatts: Power = 0 }

// The most that it could take to wake the buses above a device: their cost from the deepest states
// that they could enter, and the longest `delay` until they're on.
pub data Overhead { buses: BusCost = BusCost {}, delay: Time = 0 }

// The overhead for the devices on a bus that could make any of `choices`, where self is the bus's
// own. If it has none, it keeps the buses above it on too.
pub fn Overhead.including(self, choices: [Choice]) -> Overhead {
  deepest = choices.last() else return Overhead {}
  var slowest = deepest.latency
  for choice in choices { slowest = max(slowest, choice.latency) }
  Overhead { buses: @buses.plus(deepest), delay: min(@delay + slowest, too_long) }
}

// One number for how dear it is, which is what a wake would cost if it lasted for a microsecond.
pub fn Overhead.charge(self) -> Time { Int(min(@buses.over(1), too_long)) }

// An arrangement of the buses above a device. In a gap that's longer than `best_from`, it saves
// more than the tier before it, or than staying on if it's the first.
pub data Tier { buses: BusCost, best_from: Time }

// The tiers for the devices on a bus that may make any of `choices`, where `above` are those for
// the bus itself. They're the arrangements that are best for some length of gap, from the shortest
// on.
pub fn tiers_under(choices: [Choice], above: [Tier]) -> List<Tier> {
  var arrangements = List<BusCost>()
  arrangements.reserve(3 * (most_tiers + 1))  // Few buses have more than three states.
  for choice in choices {
    arrangements.push(BusCost {}.plus(choice))
    for tier in above { arrangements.push(tier.buses.plus(choice)) }
  }

  arrangements.sort_by_int(it => it.microwatts)
  var tiers = List<Tier>()
  tiers.reserve(arrangements.size)
  for buses in arrangements { add_deeper(edit tiers, buses) }
  for _ in most_tiers..tiers.size { drop_narrowest(edit tiers) }
  tiers
}

// Adds an arrangement that saves at least as much power as the others, and drops those that it
// leaves best for no gap.
fn add_deeper(edit tiers: List<Tier>, buses: BusCost) {
  while tiers.last() is some(last) {
    decreases tiers.size

    best_from = buses.overtakes(last.buses)
    if best_from > last.best_from {
      if buses.microwatts > last.buses.microwatts { tiers.push(Tier { buses, best_from }) }
      return
    }

    _ = tiers.pop()
  }

  tiers.push(Tier { buses, best_from: buses.break_even() })
}

// Leaves out the tier that's best for the narrowest range of gaps, which loses the least.
fn drop_narrowest(edit tiers: List<Tier>) {
  var narrowest: Size? = none, least_ratio = F64.infinity()
  for index in 1..tiers.size {
    ratio = F64(tiers[index].best_from + 1) / F64(tiers[index - 1].best_from + 1)
    if ratio < least_ratio {
      narrowest = index - 1
      least_ratio = ratio
    }
  }

  index = narrowest else return
  _ = tiers.remove(index)
  before = tiers.get(index - 1)?.buses else BusCost {}
  tiers[index].best_from = tiers[index].buses.overtakes(before)
}

// The shortest gap in which it saves as much as `other`, which saves no more power.
fn BusCost.overtakes(self, other: BusCost) -> Time {
  if @energy <= other.energy { return 0 }
  time_to_repay(@energy - other.energy, @microwatts - other.microwatts)
}

// The cost of these buses together with a device below them that makes `choice`.
pub fn BusCost.plus(self, choice: Choice) -> BusCost {
  BusCost {
    energy: min(@over(choice.latency) + choice.cost, too_dear),
    microwatts: min(@microwatts + choice.microwatts_saved, most_microwatts_saved),
  }
}

fn BusCost.break_even(self) -> Time { time_to_repay(@energy, @microwatts) }

fn time_to_repay(cost: Cost, microwatts: Int) -> Time {
  if microwatts <= 0 { return too_long }

  // Dividing an i128 is much slower.
  if cost <= too_long { return Int(cost).ceil_div(microwatts) }
  Int(min((cost + microwatts - 1) / microwatts, too_long))
}

fn BusCost.over(self, time: Time) -> Cost { min(@energy + i128(@microwatts) * time, too_dear) }

// The choices of a device that's on, from the lightest to the deepest.
pub fn choices_when_on(device: Device) -> List<Choice> {
  proved require device.has_ordered_states()
  claim are_choices_from(result, device, 0)

  List.filled_by(device.states.size, index => choice(device, index))
}

// For each of a device's choices when it's on, those that it has once it's in that state. It can
// only reach a deeper one by waking first, and that wakes its buses too.
pub fn choices_when_asleep(when_on: [Choice], buses: BusCost) -> List<List<Choice>> {
  claim result.size == when_on.size
  claim every present, moves in result {
    moves.size == when_on.size - present - 1 and every index, move in moves {
      move.state == when_on[present + 1 + index].state
        and move.latency == when_on[present + 1 + index].latency
    }
  }

  List.filled_by(when_on.size, present => {
    when_on[present + 1..].map(deeper => deeper.from(when_on[present], buses))
  })
}

// A move keeps the buses on for the lighter state's wake and this one's entry. Later it keeps them
// on for this one's wake in place of the lighter one's, so it adds this one's latency in all.
fn Choice.from(self, lighter: Choice, buses: BusCost) -> Choice {
  microwatts_saved = max(@microwatts_saved - lighter.microwatts_saved, 0)
  cost = buses.plus(self).energy
  Choice { ..self, microwatts_saved, cost, break_even: time_to_repay(cost, microwatts_saved) }
}

fn choice(device: Device, index: Size) -> Choice {
  require index < device.states.size
  require device.states[index].microwatts < device.microwatts
  claim result.is_for(device, index)

  state = device.states[index]
  microwatts_saved = device.microwatts - state.microwatts
  cost = min(round_trip_cost(device, state), too_dear)
  break_even = time_to_repay(cost, microwatts_saved)
  Choice {
    state: index,
    microwatts_saved,
    cost,
    break_even,
    latency: latency(state),
    wake_time: state.wake_time.micros(),
  }
}

fn latency(state: SleepState) -> Time { state.entry_time.micros() + state.wake_time.micros() }

// What entering a state and waking cost, over having been in that state the whole time.
fn round_trip_cost(device: Device, state: SleepState) -> i128 {
  require state.microwatts < device.microwatts
  claim 0 <= result <= 2 * too_dear

  i128(latency(state)) * (device.microwatts - state.microwatts) + i128(state.nanojoules) * 1000
}

// No gap that's shorter than this repays any of `choices`, even if all of `buses` slept at no cost.
pub fn shortest_timeout(choices: [Choice], buses: BusCost) -> Time {
  choices.map(choice => choice.soonest_repaid(buses)).min() else 0
}

// A reservation is brief until it has lasted as long as any move to a deeper state takes to repay.
// This is how long that is for the moves between one device's `choices`.
pub fn brief_time(choices: [Choice], buses: BusCost) -> Time {
  var longest: Time = 0
  for index, deeper in choices {
    for lighter in choices[..index] {
      longest = max(longest, deeper.from(lighter, buses).break_even)
    }
  }

  min(longest, longest_brief_time)
}

// The shortest gap in which it could repay, and be better than the lighter of `others`.
pub fn Choice.suited_gap(self, others: [Choice], buses: BusCost) -> Time {
  var gap: Time = max(@soonest_repaid(buses), 1)
  for lighter in others {
    if lighter.state >= @state { break }
    extra_saving = @microwatts_saved - lighter.microwatts_saved
    gap = max(gap, time_to_repay(max(@cost - lighter.cost, 0), extra_saving))
  }

  gap
}

fn Choice.soonest_repaid(self, buses: BusCost) -> Time {
  BusCost { ..buses, energy: 0 }.plus(self).break_even()
}

// Plans the rest of a gap that has lasted for `idle`, where `onward` has the choices that each
// state would leave. Returns none if no choice is allowed, or there's no time for any.
pub fn plan(
  choices: [Choice],
  onward: [List<Choice>],
  gaps: Gaps,
  idle: Time,
  leeway: Leeway,
) -> Plan? {
  proved require every choice in choices { choice.state < onward.size }
  claim if leeway.time_left is none {
    (result is none) == choices.all(choice => not leeway.allows(choice))
  }

  claim if result is some(chosen) {
    choices.any(
      choice => choice.state == chosen.state
        and leeway.allows(choice)
        and leeway.has_time_for(choice, chosen.after - idle)
    )
  }

  claim if result is some(chosen) { chosen.after >= idle }

  // This saves reading the gaps.
  if not choices.any(choice => leeway.allows(choice)) { return none }
  waits = gaps.waits(idle)
  plan_from_history(shortlist(choices, onward, waits, idle, leeway), onward, waits, idle, leeway)
    else plan_by_timeout(choices, gaps, idle, leeway)
}

// When a move would have saved the most in the recorded gaps, from `idle` on, if it keeps the buses
// from saving `forgone` microwatts. If it wouldn't have saved, that's once the gap outlasts them.
pub fn time_to_move(move: Choice, forgone: Power, gaps: Gaps, idle: Time) -> Time {
  break_even = time_to_repay(move.cost, move.microwatts_saved - forgone)
  gaps.waits(idle).best(idle, break_even)?.until else gaps.horizon()
}

// The deepest state that's allowed and would be over in the time left, whether or not it repays.
pub fn deepest_allowed(choices: [Choice], leeway: Leeway) -> Size? {
  claim if result is some(state) {
    choices.any(
      choice => choice.state == state
        and leeway.allows(choice)
        and choice.latency < (leeway.time_left else infinity)
    )
  }

  time_left = leeway.time_left else infinity
  choices.last_where(choice => leeway.allows(choice) and choice.latency < time_left)?.state
}

// On a long chain, a device picks its state by the deepest tier alone, and the others only say when
// to enter it. If it kept to its quickest state for the sake of hundreds of buses, they would save
// more, but each request would take several times as many events.
fn shortlist(
  choices: [Choice],
  onward: [List<Choice>],
  waits: Waits,
  idle: Time,
  leeway: Leeway,
) -> [Choice] {
  proved require every choice in choices { choice.state < onward.size }

  if leeway.tiers.size < most_tiers { return choices }
  buses = leeway.tiers[leeway.tiers.size - 1].buses
  deepest = [Tier { buses, best_from: buses.break_even() }]
  best = plan_from_history(choices, onward, waits, idle, Leeway { ..leeway, tiers: deepest })
  index = choices.find_where(it => it.state == best?.state) else return choices
  choices[index..index + 1]
}

// The state and time that would have saved the most in the recorded gaps, if any would have saved.
// A state is also credited with the best move on from it. Without that, a device would stay on
// while it waited for a deep state, when it could have napped.
fn plan_from_history(
  choices: [Choice],
  onward: [List<Choice>],
  waits: Waits,
  idle: Time,
  leeway: Leeway,
) -> Plan? {
  proved require every choice in choices { choice.state < onward.size }

  var best: Plan? = none, best_saving: i128 = 0
  for choice in choices {
    if not leeway.allows(choice) { continue }
    wait = waits.best(idle, choice.repaid_after(leeway.tiers)) else continue
    if not leeway.has_time_for(choice, wait.until - idle) { continue }

    // With nothing to weigh it against, its saving needn't be worked out.
    if choices.size == 1 { return Plan { state: choice.state, after: wait.until } }

    saving = choice.saving(wait)
      + best_saving_of(onward[choice.state], waits, wait.until, leeway)
      + saving_of_buses(leeway.tiers, waits, wait.until, choice.latency)
    if best is none or saving >= best_saving {
      best = Plan { state: choice.state, after: wait.until }
      best_saving = saving
    }
  }

  best
}

// A move that's due at once doesn't count. Going straight to that state is always better, though
// the rounding of break-even times can make it look worse.
fn best_saving_of(choices: [Choice], waits: Waits, idle: Time, leeway: Leeway) -> i128 {
  claim 0 <= result <= 1 << 124

  var best: i128 = 0
  for choice in choices {
    if not leeway.allows(choice) { continue }
    wait = waits.best(idle, choice.break_even) else continue
    if wait.until > idle { best = max(best, choice.saving(wait)) }
  }

  best
}

// What the buses would save above a device that sleeps after `idle`, if each tier takes over in its
// own time.
fn saving_of_buses(tiers: [Tier], waits: Waits, idle: Time, latency: Time) -> i128 {
  claim 0 <= result <= 1 << 124

  var saving: i128 = 0, microwatts: Power = 0
  for tier in tiers {
    invariant 0 <= saving <= microwatts * (1 << 84)

    // The device's latency keeps them on. That's weighed against gaps that are read as a fifth too
    // short on average, so it's shortened to match.
    break_even = tier.best_from + latency - latency / 5
    wait = waits.best(idle, break_even) else break
    most = max(microwatts, tier.buses.microwatts)
    saving += wait.gain(break_even) * (most - microwatts)
    microwatts = most
  }

  saving
}

// The shortest gap that repays it, together with the buses that repay sooner and so sleep when it
// does.
fn Choice.repaid_after(self, tiers: [Tier]) -> Time {
  var soonest = @break_even
  for tier in tiers {
    if tier.best_from + @latency >= soonest { break }
    soonest = tier.buses.plus(self).break_even()
  }

  soonest
}

fn Choice.saving(self, wait: Wait) -> i128 { wait.gain(@break_even) * @microwatts_saved }

// History gives no reason to sleep, but this gap may be the one that never ends. Once it has
// outlasted the recorded ones, guess that it will last as long again, and take the deepest state
// that would repay.
fn plan_by_timeout(choices: [Choice], gaps: Gaps, idle: Time, leeway: Leeway) -> Plan? {
  earliest = max(idle, gaps.horizon())
  var best: Plan? = none
  for choice in choices {
    after = max(earliest, choice.repaid_after(leeway.tiers))
    if not leeway.has_time_for(choice, after - idle) { continue }
    if leeway.allows(choice) and after <= (best?.after else after) {
      best = Plan { state: choice.state, after }
    }
  }

  best
}

// The claims are written in terms of these definitions, which are never compiled.

// There's a choice for each of the device's states from `first` on, in order.
pub spec fn are_choices_from(choices: [Choice], device: Device, first: Int) -> Bool {
  choices.size == device.states.size - first
    and every index, choice in choices { choice.is_for(device, first + index) }
}

spec fn Choice.is_for(self, device: Device, state: Int) -> Bool {
  @state == state and @state < device.states.size and @latency == device.delay(state)
}
