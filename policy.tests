import ./board { Device, SleepState }
import ./clock { end_of_time, too_long }
import ./costs { BusCost, choices_when_asleep, choices_when_on }
import ./samples/boards { scanner }

const nap = 0
const off = 1

fn plan_after(
  lengths: [Int],
  idle: Int = 0,
  budget: Int = end_of_time,
  wake_time: Int = end_of_time,
  time_left: Int? = none,
) -> Plan? {
  var gaps = Gaps.new()
  for length in lengths { gaps.record(length) }
  onward = choices_when_asleep(choices_when_on(scanner()), BusCost {})
  plan(choices_when_on(scanner()), onward, gaps, idle, Leeway { budget, wake_time, time_left })
}

test "longer gaps earn a deeper state" {
  expect plan_after([100, 100]) == Plan { state: nap, after: 0 }
  expect plan_after([5000, 5000]) == Plan { state: off, after: 0 }
}

test "a deep state that would repay still loses to a light one that saves more" {
  expect plan_after([2048]) == Plan { state: nap, after: 0 }
}

test "a device naps through the middling gaps on its way to a deep state" {
  expect plan_after(List.filled(20, 512) + [100_000]) == Plan { state: nap, after: 0 }
}

test "a state has to fit the budget, with its entry time" {
  expect plan_after([5000], budget: 200) == Plan { state: off, after: 0 }
  expect plan_after([5000], budget: 199) == Plan { state: nap, after: 0 }
  expect plan_after([5000], budget: 19) is none
}

test "a state's wake has to leave room for the buses" {
  expect plan_after([5000], wake_time: 150) == Plan { state: off, after: 0 }
  expect plan_after([5000], wake_time: 149) == Plan { state: nap, after: 0 }
}

test "a state has to repay in the time that's left" {
  expect plan_after([5000], time_left: 1200) == Plan { state: off, after: 0 }
  expect plan_after([5000], time_left: 1199) == Plan { state: nap, after: 0 }
  expect plan_after([5000], time_left: 21) == Plan { state: nap, after: 0 }
  expect plan_after([5000], time_left: 20) is none
}

test "the wait for a timeout comes out of the time that's left" {
  expect plan_after([], time_left: 41) == Plan { state: nap, after: 20 }
  expect plan_after([], time_left: 40) is none
  expect plan_after([], idle: 10, time_left: 31) == Plan { state: nap, after: 20 }
}

test "with no history, a device waits until a state would have repaid" {
  expect plan_after([]) == Plan { state: nap, after: 20 }
  expect plan_after([], idle: 1200) == Plan { state: off, after: 1200 }
}

test "gaps that are too short to repay are sat out" {
  // These are longer than 20us, but their bucket runs from 16us to 24us.
  expect plan_after([22, 22]) == Plan { state: nap, after: 24 }
}

test "a state that would take longer than all time to repay is never due" {
  state = SleepState { name: "", microwatts: 0, entry_time: 0s, wake_time: 0s, nanojoules: 1 << 56 }
  choices = choices_when_on(Device { name: "", microwatts: 1, states: [state] })
  expect plan(choices, [List<Choice>()], Gaps.new(), 0, Leeway {
    budget: end_of_time,
    wake_time: end_of_time,
  }) == Plan { state: 0, after: too_long }
}

test "with a steady gap, a state that's entered always repays" (gap: u16) {
  chosen = plan_after(List.filled(5, Int(gap))) else panic("there's no limit")
  expect chosen.after > gap or gap - chosen.after > [20, 1200][chosen.state]
}
