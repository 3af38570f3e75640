import ./board { Device, DeviceId }

const root = 0
const dock = 1
const pen = 2
const mouse = 3

// The pen may wait for 100us and the mouse for 70us. Both are on the dock, which is on the root.
fn desk() -> Tree {
  var board = Board.new()
  plain = Device { name: "", microwatts: 1, states: [] }
  for device in [
    plain,
    Device { ..plain, bus: DeviceId(root) },
    Device { ..plain, bus: DeviceId(dock), wake_limit: 100us },
    Device { ..plain, bus: DeviceId(dock), wake_limit: 70us },
  ] {
    _ = board.add(device) catch _ { panic("the desk is a valid board") }
  }

  Tree.new(board, wiring.of(board))
}

fn Tree.sleep(edit self, id: Id, wake_time: Span) {
  @begin_sleep(id, 0s, wake_time)
  _ = @end_sleep(id)
}

fn sleeping_desk() -> Tree {
  var tree = desk()
  tree.sleep(pen, 50us)
  tree.sleep(mouse, 10us)
  tree.sleep(dock, 30us)
  tree.sleep(root, 20us)
  tree
}

test "a bus has no budget until everything below it is fully asleep" {
  var tree = desk()
  tree.sleep(pen, 50us)
  tree.begin_sleep(mouse, 5us, 10us)
  expect tree.budget(dock) < 0 and tree.is_needed_below(dock)
  expect tree.end_sleep(mouse) == dock
  expect tree.budget(dock) >= 0 and not tree.is_needed_below(dock)
}

test "a bus gets what's left of the tightest limit below it" {
  tree = sleeping_desk()
  expect tree.budget(dock) == 50 and tree.budget(root) == 20
  expect not [root, dock, pen, mouse].any(id => tree.must_wake(id))
}

test "holding a device calls for every bus above it, from the top down" {
  var tree = sleeping_desk()
  expect tree.hold(mouse, true) == root
  expect not tree.must_wake(pen)
  for id in [root, dock, mouse] {
    expect [root, dock, mouse].filter(it => tree.must_wake(it) and tree.is_bus_powered(it)) == [id]
    tree.begin_wake(id)
    tree.end_wake(id)
  }

  tree.begin_access(mouse)
  expect tree.phase(mouse) == :busy
}

test "only the children that are needed are listed" {
  var tree = sleeping_desk()
  expect tree.next_needed_child(dock, none) is none
  _ = tree.hold(mouse, true)
  expect tree.next_needed_child(dock, none) == mouse
  _ = tree.hold(pen, true)
  expect tree.next_needed_child(dock, none) == pen
  expect tree.next_needed_child(dock, pen) == mouse and tree.next_needed_child(dock, mouse) is none
}

test "each sleeper's alarm leaves just the time to wake all the way down" {
  var tree = sleeping_desk()
  expect tree.reserve_from(mouse, 1000) == root
  expect [root, dock, pen, mouse].map(id => tree.alarm(id)) == [940, 960, infinity, 990]

  // The pen is needed later, but takes longer.
  _ = tree.reserve_from(pen, 1010)
  expect [root, dock, pen, mouse].map(id => tree.alarm(id)) == [910, 930, 960, 990]
  _ = tree.reserve_from(pen, infinity)
  expect tree.alarm(root) == 940
}

test "a bus hears of a reservation when its device falls asleep" {
  var tree = desk()
  expect tree.reserve_from(pen, 1000) == pen
  tree.sleep(pen, 50us)
  expect tree.deadline(dock) == 950
}
