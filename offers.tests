import ./samples/boards { bus, sensor }

fn sensor_offers(limit: Int) -> Offers { Offers.new(sensor(), limit, 0) }

fn bus_offers(microwatts: u32, children: [Offers]) -> Offers {
  var offers = Offers.new(Device { ..bus(), microwatts }, infinity, children.size)
  _ = offers.set_expected([true])
  for slot, child in children { offers.hear(slot, child) }
  offers
}

test "a device offers the deepest state that leaves the room" {
  expect sensor_offers(2000).best(:cheapest(200)).microwatts == 2
  expect sensor_offers(2000).best(:cheapest(201)).microwatts == 12
  expect sensor_offers(2000).best(:quickest).room == 1950
  expect sensor_offers(infinity).best(:quickest).microwatts == 2
  expect sensor_offers(59).best(:deepest).room == no_room
}

test "a bus sleeps only if it saves more than all its devices give up" {
  sensors = List.filled(3, sensor_offers(2000))
  expect bus_offers(35, sensors).best(:cheapest(no_room)).below == :deepest
  expect bus_offers(36, sensors).best(:cheapest(no_room))
    == Offer { state: 0, below: :cheapest(1700), microwatts: 41, room: 450 }
}

test "a state that can't be entered any more is offered until the device wakes" {
  var offers = sensor_offers(1850)
  expect offers.note_budget(1, 1850)
  expect offers.best(:cheapest(no_room)).microwatts == 2
  expect offers.note_budget(none, 1850)
  expect offers.best(:cheapest(no_room)).microwatts == 12
}
