// Makes every change that will ever be due, and lists those that change a status.
fn Reservations.story(edit self) -> List<Text> {
  var lines = List<Text>()
  while @next_due() < infinity {
    now = @next_due() * 1us
    id = @due_device()
    before = @status(id)
    @step(id, now)
    if @status(id) != before { lines.push("{now} {id} {@status(id).name}") }
  }

  lines
}

const brief_time = 2_000_000

fn two_devices() -> Reservations { Reservations.new(2) }

test "reservations that touch or overlap make one stretch, in whatever order they're made" {
  var all = two_devices()
  for (id, start, end) in [(0, 8s, 9s), (0, 3s, 5s), (1, 2s, 6s), (0, 1s, 3s), (0, 2s, 2.5s)] {
    _ = all.add(id, start, end, brief_time)
  }

  expect all.story()
    == ["1s 0 reserved", "2s 1 reserved", "5s 0 free", "6s 1 free", "8s 0 reserved", "9s 0 free"]
}

test "removing one of two that are alike leaves the other" {
  var all = two_devices()
  first = all.add(0, 1s, 2s, brief_time)
  second = all.add(0, 1s, 2s, brief_time)
  all.remove(first, 0s)
  expect not all.has(first) and all.has(second)
  expect all.story() == ["1s 0 reserved", "2s 0 free"]
  expect not all.has(second) and all.first_ready(0) == infinity
}

test "only a reservation with no end is lasting, until the last such is removed" {
  var all = two_devices()
  first = all.add(0, 1s, none, brief_time)
  second = all.add(0, 2s, none, brief_time)
  expect all.story() == ["1s 0 reserved", "3s 0 lasting"]
  _ = all.add(0, 3s, 9s, brief_time)
  all.remove(first, 3s)
  expect all.status(0) == :lasting
  all.remove(second, 3s)
  expect all.status(0) == :reserved and all.story() == ["9s 0 free"]
}
