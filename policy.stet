// Chooses which state an idle device should sleep in, and when. Times are in microseconds, and
// savings are in picojoules.

import ./clock { Time, infinity }
import ./costs { Choice, Overhead, Power, time_to_repay }
import ./gaps { Gaps, Wait, Waits }
import ./tiers { Tier, deepest_of_long_chain, repaid_after }

// A state's latency has to fit the device's budget, and its wake time has to fit the share of that
// which its buses don't need. `tiers` are how they're expected to sleep if the device does.
// `time_left` is how long it has until it must be on for a reservation.
pub data Leeway {
  budget: Int,
  wake_time: Int,
  tiers: [Tier] = [],
  overhead: Overhead = Overhead {},
  time_left: Int? = none,
}

pub fn Leeway.allows(self, choice: Choice) -> Bool {
  choice.latency <= @budget and choice.wake_time <= @wake_time
}

// Whether a state that's entered after `wait` would repay its cost, and be over, in the time left.
pub fn Leeway.has_time_for(self, choice: Choice, wait: Int) -> Bool {
  time = i128(@time_left else return true) - wait
  choice.latency < time and repaid_after(choice, @tiers) <= time
}

// `after` counts from the start of the idle gap.
pub data Plan { state: Size, after: Time }

// Plans the rest of a gap that has lasted for `idle`, where `onward` has the choices that each
// state would leave. Returns none if no choice is allowed, or there's no time for any.
pub fn plan(
  choices: [Choice],
  onward: [List<Choice>],
  gaps: Gaps,
  idle: Time,
  leeway: Leeway,
) -> Plan? {
  proved require every choice in choices { choice.state < onward.size }
  claim if leeway.time_left is none {
    (result is none) == choices.all(choice => not leeway.allows(choice))
  }

  claim if result is some(chosen) {
    choices.any(
      choice => choice.state == chosen.state
        and leeway.allows(choice)
        and leeway.has_time_for(choice, chosen.after - idle)
    )
  }

  claim if result is some(chosen) { chosen.after >= idle }

  // This saves reading the gaps.
  if not choices.any(choice => leeway.allows(choice)) { return none }
  waits = gaps.waits(idle)
  from_history = match deepest_of_long_chain(leeway.tiers) {
    none => plan_from_history(choices, onward, waits, idle, leeway)
    some(deepest) => plan_on_long_chain(choices, onward, waits, idle, leeway, deepest)
  }

  from_history else plan_by_timeout(choices, gaps, idle, leeway)
}

// When a move would have saved the most in the recorded gaps, from `idle` on, if it keeps the buses
// from saving `forgone` microwatts. If it wouldn't have saved, that's once the gap outlasts them.
pub fn time_to_move(move: Choice, forgone: Power, gaps: Gaps, idle: Time) -> Time {
  break_even = time_to_repay(move.cost, move.microwatts_saved - forgone)
  gaps.waits(idle).best(idle, break_even)?.until else gaps.horizon()
}

// The deepest state that's allowed and would be over in the time left, whether or not it repays.
pub fn deepest_allowed(choices: [Choice], leeway: Leeway) -> Size? {
  claim if result is some(state) {
    choices.any(
      choice => choice.state == state
        and leeway.allows(choice)
        and choice.latency < (leeway.time_left else infinity)
    )
  }

  time_left = leeway.time_left else infinity
  choices.last_where(choice => leeway.allows(choice) and choice.latency < time_left)?.state
}

// The state and time that would have saved the most in the recorded gaps, if any would have saved.
// A state is also credited with the best move on from it. Without that, a device would stay on
// while it waited for a deep state, when it could have napped.
fn plan_from_history(
  choices: [Choice],
  onward: [List<Choice>],
  waits: Waits,
  idle: Time,
  leeway: Leeway,
) -> Plan? {
  proved require every choice in choices { choice.state < onward.size }

  var best: Plan? = none, best_saving: i128 = 0
  for choice in choices {
    wait = best_wait(choice, waits, idle, leeway) else continue

    // With nothing to weigh it against, its saving needn't be worked out.
    if choices.size == 1 { return Plan { state: choice.state, after: wait.until } }

    saving = saving_of(choice, wait)
      + best_saving_of(onward[choice.state], waits, wait.until, leeway)
      + saving_of_buses(leeway.tiers, waits, wait.until, choice.latency)
    if best is none or saving >= best_saving {
      best = Plan { state: choice.state, after: wait.until }
      best_saving = saving
    }
  }

  best
}

// The device picks its state by the `deepest` tier alone, and the others only say when to enter it.
// If it kept to its quickest state for the sake of hundreds of buses, they would save more, but
// each request would take several times as many events.
fn plan_on_long_chain(
  choices: [Choice],
  onward: [List<Choice>],
  waits: Waits,
  idle: Time,
  leeway: Leeway,
  deepest: Tier,
) -> Plan? {
  proved require every choice in choices { choice.state < onward.size }

  picked = plan_from_history(choices, onward, waits, idle, Leeway { ..leeway, tiers: [deepest] })

  // If no state would have repaid with that tier, one still may with a lighter one.
  choice = choices.first_where(it => it.state == picked?.state)
    else return plan_from_history(choices, onward, waits, idle, leeway)
  Plan { state: choice.state, after: (try best_wait(choice, waits, idle, leeway)).until }
}

// When it would have been best to enter a state, if that's allowed, would have repaid, and leaves
// it enough time.
fn best_wait(choice: Choice, waits: Waits, idle: Time, leeway: Leeway) -> Wait? {
  if not leeway.allows(choice) { return none }
  wait = try waits.best(idle, repaid_after(choice, leeway.tiers))
  if leeway.has_time_for(choice, wait.until - idle) { wait } else { none }
}

// A move that's due at once doesn't count. Going straight to that state is always better, though
// the rounding of break-even times can make it look worse.
fn best_saving_of(choices: [Choice], waits: Waits, idle: Time, leeway: Leeway) -> i128 {
  claim 0 <= result <= 1 << 124

  var best: i128 = 0
  for choice in choices {
    if not leeway.allows(choice) { continue }
    wait = waits.best(idle, choice.break_even) else continue
    if wait.until > idle { best = max(best, saving_of(choice, wait)) }
  }

  best
}

// What the buses would save above a device that sleeps after `idle`, if each tier takes over in its
// own time.
fn saving_of_buses(tiers: [Tier], waits: Waits, idle: Time, latency: Time) -> i128 {
  claim 0 <= result <= 1 << 124

  var saving: i128 = 0, microwatts: Power = 0
  for tier in tiers {
    invariant 0 <= saving <= microwatts * (1 << 84)

    // The device's latency keeps them on. That's weighed against gaps that are read as a fifth too
    // short on average, so it's shortened to match.
    break_even = tier.best_from + latency - latency / 5
    wait = waits.best(idle, break_even) else break
    most = max(microwatts, tier.buses.microwatts)
    saving += wait.gain(break_even) * (most - microwatts)
    microwatts = most
  }

  saving
}

fn saving_of(choice: Choice, wait: Wait) -> i128 {
  wait.gain(choice.break_even) * choice.microwatts_saved
}

// History gives no reason to sleep, but this gap may be the one that never ends. Once it has
// outlasted the recorded ones, guess that it will last as long again, and take the deepest state
// that would repay.
fn plan_by_timeout(choices: [Choice], gaps: Gaps, idle: Time, leeway: Leeway) -> Plan? {
  earliest = max(idle, gaps.horizon())
  var best: Plan? = none
  for choice in choices {
    after = max(earliest, repaid_after(choice, leeway.tiers))
    if not leeway.has_time_for(choice, after - idle) { continue }
    if leeway.allows(choice) and after <= (best?.after else after) {
      best = Plan { state: choice.state, after }
    }
  }

  best
}
