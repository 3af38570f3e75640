// Checks that a device counts what its buses would save, but only while they can.
import power { Device, DeviceId, Manager, Report, Span }
import ./boards { board_of, bus, lamp, millijoule, run, state }

// It breaks even after 167ms.
fn frugal(above: DeviceId = DeviceId(0)) -> Device {
  Device { name: "frugal", microwatts: 20, states: [state(2, 100, 500, 3000)], bus: above }
}

// A request for one device in every period, between two times.
data Load { id: Size, period: Span, service_time: Span = 500us, from: Span = 0s, to: Span = 1000h }

fn report_of(devices: [Device], loads: [Load], end: Span = 600s) -> Report {
  var manager = Manager<Int>.new(board_of(devices)), waiting = copy loads
  while waiting.find_min_by(load => load.from) is some(next) and waiting[next].from < end {
    run(edit manager, waiting[next].from)
    manager.submit(DeviceId(waiting[next].id), 0, waiting[next].service_time)
    waiting[next].from += waiting[next].period
    waiting.retain(load => load.from < load.to)
  }

  run(edit manager, end)
  manager.report()
}

const readings = Load { id: 1, period: 100ms }

test "a device sleeps for the sake of its bus" {
  expect report_of([bus(), frugal()], [readings]).picojoules() <= 120 * millijoule
}

test "but not if something else keeps the bus on" {
  expect report_of([bus(), frugal(), lamp()], [readings]).devices[1].picojoules <= 13 * millijoule
  report = report_of([bus(), frugal(), frugal()], [readings, Load { id: 2, period: 1ms }])
  expect report.devices[1].picojoules <= 13 * millijoule
}
