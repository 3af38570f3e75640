test "a count or an energy that's out of room stays at its largest" {
  most = Int.max_value()
  var meter = Meter {
    picojoules: most_picojoules,
    sleeps: most,
    requests: most,
    held_requests: most,
  }

  off = SleepState { name: "off", microwatts: 1, entry_time: 0s, wake_time: 0s, nanojoules: 1 }
  meter.begin_sleep(off)
  meter.end_sleep(1s)
  meter.count_request(2s, is_held: true)

  usage = meter.usage(Device { name: "gadget", microwatts: 2, states: [off] }, 3s)
  expect usage.sleeps == most and usage.requests == most and usage.held_requests == most
  expect Report { elapsed: 3s, devices: [usage, usage] }.picojoules() == most_picojoules
}
