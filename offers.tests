import ./board { SleepState }

fn state(microwatts: u32, entry: Size, wake: Size) -> SleepState {
  SleepState { name: "", microwatts, entry_time: entry * 1us, wake_time: wake * 1us }
}

fn sensor(limit: Int) -> Offers {
  states: List<SleepState> = [state(12, 10, 50), state(2, 100, 1800)]
  Offers.new(Device { name: "", microwatts: 200, states }, limit, 0)
}

fn bus_of(microwatts: u32, children: [Offers]) -> Offers {
  device = Device { name: "", microwatts, states: [state(5, 200, 1500)] }
  var bus = Offers.new(device, infinity, children.size)
  _ = bus.set_expected([true])
  for slot, child in children { bus.hear(slot, child) }
  bus
}

test "a device offers the deepest state that leaves the room" {
  expect sensor(2000).best(:cheapest(200)).microwatts == 2
  expect sensor(2000).best(:cheapest(201)).microwatts == 12
  expect sensor(2000).best(:quickest).room == 1950
  expect sensor(infinity).best(:quickest).microwatts == 2
  expect sensor(59).best(:deepest).room == no_room
}

test "a bus sleeps only if it saves more than all its devices give up" {
  sensors = List.filled(3, sensor(2000))
  expect bus_of(35, sensors).best(:cheapest(no_room)).below == :deepest
  expect bus_of(36, sensors).best(:cheapest(no_room))
    == Offer { state: 0, below: :cheapest(1700), microwatts: 41, room: 450 }
}

test "a state that can't be entered any more is offered until the device wakes" {
  var offers = sensor(1850)
  expect offers.note_budget(1, 1850)
  expect offers.best(:cheapest(no_room)).microwatts == 2
  expect offers.note_budget(none, 1850)
  expect offers.best(:cheapest(no_room)).microwatts == 12
}
