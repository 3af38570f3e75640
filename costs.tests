import ./samples/boards { scanner }

const nap = 0
const off = 1

expect choices_when_on(scanner()).map(choice => choice.break_even) == [20, 1200]

test "going deeper has to repay waking the buses too" {
  choices = choices_when_on(scanner())
  expect choices_when_asleep(choices, BusCost {})[nap].map(choice => choice.break_even) == [2400]
  expect choices_when_asleep(choices, BusCost {})[off].is_empty()

  // As a bus, the scanner costs 1,200,000pJ, and 1,000uW for the 200us that off takes to enter and
  // leave.
  one = Overhead {}.including(choices)
  expect choices_when_asleep(choices, one.buses)[nap].map(choice => choice.break_even) == [5200]
  expect one.including(choices)
    == Overhead { buses: BusCost { energy: 2_600_000, microwatts: 2000 }, delay: 400 }
  expect one.including([]) == Overhead {}
}
