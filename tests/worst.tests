// The costs of the poor choices that README.md lists, in its order.
import power { Device, DeviceId, Manager, Span }
import /samples/boards {
  board_of, bus, camera, gps, hub, manager_of, modem, probe, radio, run, sensor, state, tag,
  unlimited_sensor, without_deep,
}
import ./rig { Rig }
import ./runs {
  Load, frames, microwatts_at_rest, millijoule, picojoules_once_learned, readings, report_after,
  run_loads, scans, story,
}

fn millijoules(manager: Manager<Int>) -> i128 {
  (manager.report().picojoules() + millijoule / 2) / millijoule
}

fn tenths_of_millijoules(picojoules: i128) -> i128 {
  (10 * picojoules + millijoule / 2) / millijoule
}

fn microwatts_in_the_end(take manager: Manager<Int>) -> i128 {
  run(edit manager, 1000h)
  microwatts_at_rest(edit manager)
}

test "a tall tree can miss a state between its cheapest and its quickest" {
  hungry = Device { ..sensor(DeviceId(1), 3.5ms), microwatts: 30_000 }
  napper = Device { ..hungry, states: [state(20_000, 1, 1, 0)] + hungry.states }
  expect microwatts_in_the_end(manager_of([bus(), bus(DeviceId(0)), hungry])) == 22
  expect microwatts_in_the_end(manager_of([bus(), bus(DeviceId(0)), napper])) == 5007

  // Less is lost if the top bus draws little. In light, this board would draw 22uW too.
  modest = Device { ..sensor(DeviceId(1), 3.5ms), states: [state(150, 1, 1, 0)] + sensor().states }
  var rig = Rig.new(board_of([Device { ..bus(), microwatts: 100 }, bus(DeviceId(0)), modest]))
  rig.settle()
  expect rig.microwatts() == 107
}

test "a rare lull is enough to make a device pay in every gap" {
  var manager = manager_of([bus(), probe(), tag(nanojoules: 300_000)])
  for turn in 0..6000 {
    if turn % 10 == 0 { manager.submit(DeviceId(1), turn, 990ms) }
    manager.submit(DeviceId(2), turn, 500us)
    run(edit manager, (turn + 1) * 100ms)
  }

  expect manager.report().devices[2].picojoules / millijoule == 1797

  // A probe's sleeps are cheaper, so it loses less.
  neighbor = Load { id: 2, period: 1s, service_time: 990ms }
  report = report_after([bus(), probe(), probe()], [readings, neighbor])
  expect report.devices[1].picojoules / millijoule == 19
}

test "a done modem that's reserved every two seconds pays for off after each" {
  (is_done, used) = each((true, 46_650), (false, 333))
  var manager = manager_of([modem()])
  if is_done { manager.done_with(DeviceId(0)) }
  for turn in 1..=300 {
    _ = manager.reserve(DeviceId(0), turn * 2s, turn * 2s + 10ms)
  }

  run(edit manager, 600s)
  expect millijoules(manager) == used
}

test "a done modem moves whenever a neighbor's bursts move its share of a limit" {
  (is_done, used) = each((true, 9707), (false, 377))
  var limited = Device { ..modem(DeviceId(0)), wake_limit: 1.001s }
  limited.states[1].entry_time = 100us
  var manager = manager_of([bus(), radio(), limited])
  if is_done { manager.done_with(DeviceId(2)) }
  run_loads(edit manager, [Load { ..scans, from: 10s }], 600s)
  expect millijoules(manager) == used
}

test "tags that each count their bus's whole saving cost many times as much as staying on" {
  (count, used, always_on) = each((10, 18_082, 3120), (50, 90_085, 3600))
  var manager = manager_of([bus()] + List.filled(count, tag(nanojoules: 300_000)))
  for turn in 1..=6000 {
    for id in 1..=count { manager.submit(DeviceId(id), turn, 500us) }
    run(edit manager, turn * 100ms)
  }

  expect millijoules(manager) == used
  expect manager.report().devices.sum(it => it.always_on_picojoules) == always_on * millijoule
}

test "a done hub pays for off after each reservation below it" {
  (is_done, offs, used) = each((true, 101, 6275), (false, 0, 1705))
  var manager = manager_of([hub(), gps()])
  if is_done { manager.done_with(DeviceId(0)) }
  for turn in 1..=100 {
    _ = manager.reserve(DeviceId(1), turn * 10s, turn * 10s + 20ms)
  }

  expect story(edit manager, 1005s).count(line => line.ends_with("hub enters 1")) == offs
  expect millijoules(manager) == used
}

test "a camera is charged for a state that its hub could enter, but never does" {
  expect report_after([hub(), camera()], [frames]).picojoules() / millijoule == 3393
  expect report_after([hub(wake_limit: 1ms), camera()], [frames]).picojoules() / millijoule == 1229
}

test "a far-off reservation is no reason to go deep sooner, though being done is" {
  var reserved = manager_of([modem()]), unreserved = manager_of([modem()])
  _ = reserved.reserve(DeviceId(0), 6h, 6h + 1s)
  var done = copy reserved
  done.done_with(DeviceId(0))

  lines = story(edit reserved, 6h - 2s)
  expect lines.filter(line => line.contains("enters"))
    == ["{11_021us} modem enters 0", "{5_344_799_656us} modem enters 1"]
  expect lines == story(edit unreserved, 6h - 2s)
  expect tenths_of_millijoules(reserved.report().picojoules()) == 2827
  run(edit done, 6h - 2s)
  expect tenths_of_millijoules(done.report().picojoules()) == 1266
}

test "a modem that I'm done with too often costs more" {
  (is_done, offs, used) = each((true, 48, 14_593), (false, 0, 7309))
  var manager = manager_of([modem()]), lines = List<Text>()
  for turn in 1..=48 {
    manager.submit(DeviceId(0), turn, 3s)
    if is_done { manager.done_with(DeviceId(0)) }
    lines += story(edit manager, turn * 1m)
  }

  expect lines.count(line => line.ends_with("modem enters 1")) == offs
  expect millijoules(manager) == used
}

test "a probe goes on paying for a bus that's reserved with a far-off end" {
  (has_end, sleeps, tenths) = each((true, 6000, 193), (false, 100, 121))
  end: Span? = if has_end { 1h } else { none }
  var manager = manager_of([bus(), probe()])
  _ = manager.reserve(DeviceId(0), 10s, end)
  run_loads(edit manager, [readings], 600s)
  usage = manager.report().devices[1]
  expect usage.sleeps == sleeps and tenths_of_millijoules(usage.picojoules) == tenths
}

test "a camera isn't charged for going straight to a state that takes its bus's room" {
  limited = Device { ..camera(), wake_limit: 2ms }
  (device, used) = each((limited, 4680), (without_deep(limited), 3052))
  load = Load { id: 1, period: 200ms, service_time: 100us }
  expect report_after([bus(), device], [load]).picojoules() / millijoule == used
}

test "two cameras' moves take their bus's room, and together only just make up for it" {
  limited = Device {
    ..camera(),
    states: [state(2500, 10, 10, 10), camera().states[1]],
    wake_limit: 2ms,
  }

  (device, used) = each((limited, 500), (without_deep(limited), 334))
  var manager = manager_of([bus(), device, device])
  for turn in 0..1500 {
    for id in [1, 2] { manager.submit(DeviceId(id), turn, 100us) }
    run(edit manager, manager.now + if turn % 10 == 9 { 310ms } else { 10ms })
  }

  expect millijoules(manager) == used
}

// Deep repays after 12s, and each burst lasts for 13.
test "an idle sensor goes deep just before its bus wants the room back" {
  dear = Device { ..sensor(), states: [sensor().states[0], state(2, 100, 1800, 100_000)] }
  (device, microjoules) = each((dear, 4553), (without_deep(dear), 3600))
  load = Load { ..scans, id: 2, size: 26_000, period: 30s }
  report = report_after([bus(), device, radio()], [load], 300s)
  expect report.devices[1].picojoules / 1_000_000 == microjoules
}

test "a bus takes its time to get back to its deepest state after a move" {
  top = Device {
    ..bus(),
    microwatts: 14,
    states: [state(3, 1, 15, 0), state(1, 30, 112, 173), state(0, 2, 1280, 0)],
  }

  tiny = Device {
    ..unlimited_sensor(),
    microwatts: 5,
    states: [state(1, 35, 18, 7), state(0, 31, 16, 35)],
  }

  load = Load { id: 1, size: 4, spacing: 6041us, period: 87_659us, service_time: 0s }
  (device, microjoules) = each((tiny, 134), (without_deep(tiny), 131))
  expect report_after([top, device], [load], 685 * load.period).picojoules() / 1_000_000
    == microjoules
}

// The one chain in 20,000 drawn that lost by it.
test "near the break-even, a device can pay for a bus that then stays on" {
  chain = [
    Device { ..bus(), microwatts: 12, states: [state(0, 83, 168, 17)] },
    Device { ..bus(DeviceId(0)), microwatts: 898, states: [state(0, 61, 989, 83_121)] },
    Device { ..bus(DeviceId(1)), microwatts: 2, states: [state(0, 47, 1747, 1277)] },
  ]

  load = Load { ..readings, id: 2, service_time: 0s, from: 100ms }
  expect 10_000 * picojoules_once_learned(chain, load, 10s) / (912 * 10s.micros()) == 10_009
}
