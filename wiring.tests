import ./board { Device, DeviceId }

test "each bus numbers its own devices from 0, in the board's order" {
  var board = Board.new()
  buses: List<DeviceId?> = [none, DeviceId(0), DeviceId(1), none, DeviceId(0)]
  for bus in buses {
    _ = board.add(Device { name: "", microwatts: 1, states: [], bus })
  }

  expect of(board) == [
    Place { bus: none, slot: 0, children: [1, 4] },
    Place { bus: 0, slot: 0, children: [2] },
    Place { bus: 1, slot: 0, children: [] },
    Place { bus: none, slot: 0, children: [] },
    Place { bus: 0, slot: 1, children: [] },
  ]
}
