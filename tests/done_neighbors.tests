// Checks that a device that the caller is done with doesn't count against its buses once it's
// asleep.
import power { Device, DeviceId, Manager }
import random
import /samples/boards { bus, manager_of, run, sensor, state, tag }
import ./drawn { any_amount, any_time }
import ./runs { millijoule, story }

// The tag would take 19.9s to repay a sleep, even with the bus.
fn sensor_and_dear_tag() -> Manager<Int> {
  manager_of([bus(), sensor(), tag(nanojoules: 100_000_000)])
}

const dear_tag = DeviceId(2)

test "a sensor leaves room for the bus beside a dear tag that I'm done with" {
  var manager = sensor_and_dear_tag()
  manager.done_with(dear_tag)
  lines = story(edit manager, 3ms)
  expect lines.count(line => line.ends_with("is asleep")) == 3
  expect lines.any(line => line.ends_with("sensor enters 0"))
  expect story(edit manager, 1h).is_empty()
}

test "a bus sleeps beside a dear tag that I'm done with after each request" {
  var manager = sensor_and_dear_tag()
  for turn in 1..=60 {
    manager.submit(dear_tag, turn, 1ms)
    manager.done_with(dear_tag)
    run(edit manager, turn * 10s)
  }

  expect manager.report().devices[0].picojoules < 10 * millijoule
}

// The others may be buses for each other, and may take from microseconds to days to repay a sleep.
test "however dear the devices and buses that I'm done with, their bus sleeps as soon as they do" (
  seed: u64,
) {
  var rng = random.new(seed), board: List<Device> = [bus(), sensor()]
  for _ in 0..=rng.below(4) {
    above = rng.below(board.size)
    var other = tag(DeviceId(if above == 1 { 0 } else { above }))
    other.states = List.filled_by(1 + rng.below(2), index => {
      state(u32(1 - index), 10, 10, any_amount(edit rng, 36))
    })

    board.push(other)
  }

  var manager = manager_of(board), awake: Duration = 0s
  for turn in 1..=50 {
    if rng.below(4) > 0 {
      manager.submit(DeviceId(2 + rng.below(board.size - 2)), turn, 1ms)
    }

    delay = any_time(edit rng, 17)
    run(edit manager, manager.now + delay)
    for id in 2..board.size { manager.done_with(DeviceId(id)) }
    run(edit manager, turn * 10s)
    awake += delay + 10ms
  }

  report = manager.report()
  expect report.devices[0].time_asleep > manager.now - awake and report.devices[1].sleeps == 1
}
