// Checks that a device counts each state of each bus above it, whether it's busy or idle.
import power { Device, DeviceId }
import ./boards {
  Bursts, bus, lamp, manager_of, millijoule, mux, report_after, run, state, story, tag,
}

fn tag_on_mux() -> List<Device> { [bus(), mux(), tag(DeviceId(1))] }

const scans = Bursts { id: 2, size: 2000, spacing: 500us, period: 10s }

test "a tag sleeps between its bursts for a bus that's beyond a mux" {
  expect report_after(tag_on_mux(), scans).picojoules() < 470 * millijoule
}

test "and for a bus's deeper state" {
  two_states = Device { ..bus(), states: [state(4990, 1, 1, 0)] + bus().states }
  expect report_after([two_states, tag()], Bursts { ..scans, id: 1 }).picojoules()
    < 470 * millijoule
}

test "and with no requests at all" {
  var manager = manager_of(tag_on_mux())
  expect story(edit manager, 0.3s).count(line => line.ends_with("is asleep")) == 3
  expect story(edit manager, 1h).is_empty()
}

test "but not for a bus that a lamp keeps on" {
  expect report_after(tag_on_mux() + [lamp()], scans).devices[2].picojoules == 12 * millijoule
}
