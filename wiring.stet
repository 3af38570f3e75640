// Where each device is on its board. The modules that keep a row for the devices on each bus all go
// by these slots.

import ./board { Board, Id }

// `slot` is the device's position in its bus's `children`, which are in the board's order.
pub data Place { bus: Id?, slot: Size, children: List<Id> }

// Returns each device's place.
pub fn of(board: Board) -> List<Place> {
  claim matches(result, board)

  var places = List<Place>()
  for id in 0..board.devices.size {
    // This project's proof finds these by itself, but an importer's may not.
    invariant places.size == id
    invariant every done in 0..id {
      places[done].bus == board.bus(done)
        and is_linked(places, done)
        and has_own_children(places, done)
    }

    bus = board.bus_of(id)
    var slot: Size = 0
    if bus is some(above) {
      slot = places[above].children.size
      places[above].children.push(id)
    }

    places.push(Place { bus, slot, children: [] })
  }

  places
}

// The claims are written in terms of these definitions, which are never compiled.

pub spec fn matches(places: [Place], board: Board) -> Bool {
  places.size == board.devices.size and every id in 0..places.size {
    places[id].bus == board.bus(id) and is_linked(places, id) and has_own_children(places, id)
  }
}

spec fn is_linked(places: [Place], id: Id) -> Bool {
  if places[id].bus is some(bus) {
    bus < id
      and places[id].slot < places[bus].children.size
      and places[bus].children[places[id].slot] == id
  }
}

// Its children are listed in the board's order, and each has this device as its bus.
spec fn has_own_children(places: [Place], id: Id) -> Bool {
  every slot, child in places[id].children {
    id < child < places.size
      and places[child].bus == id
      and places[child].slot == slot
      and every earlier in 0..slot { places[id].children[earlier] < child }
  }
}
