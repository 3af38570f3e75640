// The description of a tree of buses and devices. A bus is just a device that has others below it.

// A length of time that isn't negative.
pub type Span = Duration where it >= 0s

// A device's position on its board, counted from 0 in the order that the devices were added.
pub type DeviceId = distinct Int where Int(it) >= 0

// The same position, as the package's own code holds it.
pub type Id = Size

pub data SleepState {
  name: Text,
  microwatts: u32,
  // The device draws its full power while it enters the state and while it wakes. Neither can be
  // interrupted.
  entry_time: Span,
  wake_time: Span,
  // What it costs to enter the state and wake again, on top of that.
  nanojoules: Size = 0,
}

pub data Device {
  name: Text,
  // What the device draws when it's on, whether it's busy or idle.
  microwatts: u32,
  // From the lightest to the deepest. A device with none stays on, and so do its buses.
  states: List<SleepState>,
  bus: DeviceId? = none,
  // The longest that a request may wait for this device and its buses to wake.
  wake_limit: Span? = none,
}

pub type BadDevice = unknown_bus(device: Text) | state_out_of_order(device: Text, state: Text)

BadDevice is Shown {
  fn text(self) -> Text {
    match self {
      :unknown_bus(device) => "the bus of {device} isn't on this board"
      :state_out_of_order(device, state) =>
        "{device} has to draw less in {state} than when it's on or in any earlier state"
    }
  }
}

// A bus always comes before the devices below it, so there can't be a cycle.
pub type Board { pub readonly devices: List<Device> }
  claim every id, device in @devices {
    if device.bus is some(bus) { Int(bus) < id }
  }
  claim every device in @devices { device.has_ordered_states() }

pub fn Board.new() -> Board { Board { devices: [] } }

pub fn Board.add(edit self, take device: Device) -> DeviceId fails BadDevice {
  claim if succeeds {
    Int(result) == old @devices.size and identical(@devices, old @devices + [old device])
  } else {
    identical(self, old self)
  }

  if device.bus is some(bus) and Int(bus) >= @devices.size { fail :unknown_bus(device.name) }

  var previous = device.microwatts
  for index, state in device.states {
    invariant are_ordered(device.states[..index], device.microwatts)

    if state.microwatts >= previous { fail :state_out_of_order(device.name, state.name) }
    previous = state.microwatts
  }

  @devices.push(device)
  DeviceId(@devices.size - 1)
}

internal fn Board.bus_of(self, id: Id) -> Id? {
  require id < @devices.size

  Id(Int(try @devices[id].bus))
}

// The claims are written in terms of these definitions, which are never compiled.

pub spec fn Board.bus(self, id: Id) -> Id? {
  claim if result is some(bus) { bus < id < @devices.size }

  Id(Int(try (try @devices.get(id)).bus))
}

// Whether `top` is the device itself, or one of the buses above it.
pub spec fn Board.is_at_or_above(self, top: Id, id: Id) -> Bool {
  decreases id
  claim if result { top <= id }

  top == id or (@bus(id) is some(bus) and @is_at_or_above(top, bus))
}

// The microseconds that it takes to enter a state and wake again.
pub spec fn Device.delay(self, state: Int) -> Int {
  if @states.get(state) is some(it) { it.entry_time.micros() + it.wake_time.micros() } else { 0 }
}

pub spec fn Device.has_ordered_states(self) -> Bool { are_ordered(@states, @microwatts) }

// Each state draws less than the device does when it's on, and less than all the earlier states.
spec fn are_ordered(states: [SleepState], microwatts: u32) -> Bool {
  every index, state in states {
    state.microwatts < microwatts
      and every earlier in 0..index { state.microwatts < states[earlier].microwatts }
  }
}

pub proof fn its_bus_is_above(board: Board, top: Id, id: Id) {
  require board.is_at_or_above(top, id)
  claim if board.bus(top) is some(bus) { board.is_at_or_above(bus, id) }
  decreases id

  if top != id and board.bus(id) is some(bus) { its_bus_is_above(board, top, bus) }
}
