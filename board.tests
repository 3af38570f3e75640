fn drawing(microwatts: [u32]) -> Device {
  states = microwatts.map(draw => SleepState {
    name: "s{draw}",
    microwatts: draw,
    entry_time: 0s,
    wake_time: 0s,
  })

  Device { name: "gadget", microwatts: 100, states }
}

test "devices are numbered in the order that they're added" {
  var board = Board.new()
  bus = board.add(drawing([]))
  gadget = board.add(Device { ..drawing([50, 0]), bus })
  expect Int(bus) == 0 and Int(gadget) == 1
  expect board.devices[1].bus == bus
}

test "a device can't be its own bus" {
  var board = Board.new()
  expect board.add(Device { ..drawing([]), bus: DeviceId(0) }) fails :unknown_bus("gadget")
  expect board.devices.is_empty()
}

test "each state has to draw less than the one before it" {
  var board = Board.new()
  expect board.add(drawing([100])) fails :state_out_of_order("gadget", "s100")
  expect board.add(drawing([10, 20])) fails :state_out_of_order("gadget", "s20")
  expect board.add(drawing([10, 10])) fails :state_out_of_order("gadget", "s10")
  expect board.devices.is_empty()
}

expect "{BadDevice.unknown_bus("gadget")}" == "the bus of gadget isn't on this board"

expect "{BadDevice.state_out_of_order("gadget", "off")}"
  == "gadget has to draw less in off than when it's on or in any earlier state"
