// How long a gap, a lull or a reservation has to last before it matters to a device's states.

import ./clock { Time }
import ./costs { BusCost, Choice, time_to_repay }

// Nothing that has lasted for a minute is brief, however slowly some device's states repay.
const longest_brief_time = 60_000_000

// No gap that's shorter than this repays any of `choices`, even if all of `buses` slept at no cost.
pub fn shortest_timeout(choices: [Choice], buses: BusCost) -> Time {
  choices.map(choice => soonest_repaid(choice, buses)).min() else 0
}

// The shortest lull in which a bus's choice could repay, and be better than the lighter of
// `others`.
pub fn suited_lull(choice: Choice, others: [Choice], buses: BusCost) -> Time {
  var lull: Time = max(soonest_repaid(choice, buses), 1)
  for lighter in others {
    if lighter.state >= choice.state { break }
    extra_saving = choice.microwatts_saved - lighter.microwatts_saved
    lull = max(lull, time_to_repay(max(choice.cost - lighter.cost, 0), extra_saving))
  }

  lull
}

fn soonest_repaid(choice: Choice, buses: BusCost) -> Time {
  BusCost { ..buses, energy: 0 }.plus(choice).break_even()
}

// A reservation is brief until it has lasted as long as any move to a deeper state takes to repay.
// This is how long that is for the moves between one device's `choices`.
pub fn brief_time(choices: [Choice], buses: BusCost) -> Time {
  var longest: Time = 0
  for index, deeper in choices {
    for lighter in choices[..index] {
      longest = max(longest, deeper.from(lighter, buses).break_even)
    }
  }

  min(longest, longest_brief_time)
}
