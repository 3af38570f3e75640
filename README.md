# power
This package saves a battery by putting idle devices to sleep. Sleeping isn't free, because waking takes time and energy, so the package learns how long each device tends to stay idle and picks the sleep state that should save the most. When work arrives, it wakes the device and the buses above it.

It's a simulation, and never reads a clock or touches hardware. You describe your devices, submit requests and move time forward, and it tells you what happens and how much energy that used.

## Running a board
Add the package to your program with `stet add PATH_TO_THIS_FOLDER local/power`.

A **board** is a tree of devices, and a **bus** is a device that has others on it. Each device lists its sleep states from the lightest to the deepest. It can also have a **limit**, which is the longest that a request may wait for it and its buses to wake. This program reads a sensor once a second:

```stet
import local/power { Board, Device, Manager, SleepState }

fn main() {
  gated = SleepState { name: "gated", microwatts: 1, entry_time: 20us, wake_time: 80us }
  off = SleepState { name: "off", microwatts: 5, entry_time: 1ms, wake_time: 2ms, nanojoules: 900 }

  var board = Board.new()
  bus = board.add(Device { name: "i2c", microwatts: 300, states: [gated] })
  sensor = board.add(Device { name: "sensor", microwatts: 1800, states: [off], bus, wake_limit: 5ms })

  var manager = Manager<Text>.new(board)
  for second in 1..=3 {
    manager.submit(sensor, "reading {second}", service_time: 2ms)
    while manager.next(until: second * 1s) is some(event) {
      if event.action is :start(request) { Console.print("{request} runs at {event.at}") }
    }
  }

  Console.print("{manager.report()}")
}
```
```text
reading 1 runs at 0s
reading 2 runs at 1.00208s
reading 3 runs at 2.00208s
device  used mJ  always on mJ  saved  sleeps  requests  held  longest wait
i2c       0.008         0.900  99.1%       3         0     0            0s
sensor    0.047         5.400  99.1%       3         3     2        2.08ms
total     0.055         6.300  99.1%
```

| Call | What it does |
|-|-|
| `board.add(device)` | Adds a bus or a device, and returns its id. It fails if the device's bus isn't on the board, or if its states don't each draw less than the last. |
| `Manager<Request>.new(board)` | Starts at time 0 with everything on. A Request is any value that you want handed back. |
| `submit(device, request, service_time)` | Adds a request that arrives now. It's held until the device and its buses are on. |
| `next(until)` | Returns the next event, or none once the clock has reached `until`. The actions are `start(request)`, `finish`, `begin_sleep(state)`, `end_sleep`, `begin_wake` and `end_wake`. |
| `report()` | Gives each device's energy beside that of leaving it on, with its sleeps, waits and reservations. It prints as a table. |

An id that's beyond the board, a negative time, or an `until` or a `start` that's before `manager.now` is a caller's mistake, and panics.

demo/main.stet is a fuller program, a fitness watch. Run it with `stet run demo/main.stet`.

### How it chooses
- A **gap** is the time from when a device falls idle until it's next needed. A state **repays** in a gap if it saves more than it costs to enter and leave. Each device remembers its recent gaps, and picks the state, and the time to enter it, that would have saved the most in them. So it sleeps at once when gaps are long, and sits out the short gaps of a burst.
- A **lull** is a time when nothing at or below a bus is in use. A bus only sleeps when all that's below it is asleep, so a device also **counts** what its buses would save, in the states that their recent lulls were long enough for.
- A **move** is waking a sleeper so that it can enter a deeper state. A device moves when a light sleep goes on and on, if that should repay waking its buses too.
- **Room** is what's left of a limit for the buses, after the device's own wake. A device takes a lighter state if leaving that room lets the whole board draw less.
- A board that's left alone comes to **rest**, and nothing more happens. It then draws no more than if everything, from the bottom up, took the deepest state that the limits allow.

NOTES.md has the exact rules.

## The other calls
### Changing a limit
`set_wake_limit(device, limit)` replaces a device's limit, or lifts it if you pass none. Whatever is now too deeply asleep begins to wake at once, and the room is shared out afresh.

### Reserving a device
If you know when you'll need a device, `reserve(device, start, end)` has it and its buses on for that time. They wake at the last possible microsecond. This GPS takes a fix every ten seconds, and each fix would otherwise wait 301.5 ms.

```stet
import local/power { Board, Device, Manager, SleepState }

fn main() {
  gated = SleepState { name: "gated", microwatts: 5, entry_time: 200us, wake_time: 1.5ms }
  off = SleepState { name: "off", microwatts: 10, entry_time: 5ms, wake_time: 300ms }

  var board = Board.new()
  bus = board.add(Device { name: "uart", microwatts: 5000, states: [gated] })
  gps = board.add(Device { name: "gps", microwatts: 30_000, states: [off], bus })

  var manager = Manager<Text>.new(board)
  for fix in 1..=3 {
    reservation = manager.reserve(gps, start: fix * 10s, end: fix * 10s + 20ms)
    while manager.next(until: reservation.ready_at) is not none {}

    manager.submit(gps, "fix {fix}", service_time: 20ms)
    while manager.next(until: fix * 10s + 1s) is some(event) {
      if event.action is :start(request) { Console.print("{request} runs at {event.at}") }
    }
  }

  Console.print("{manager.report()}")
}
```
```text
fix 1 runs at 10s
fix 2 runs at 20s
fix 3 runs at 30s
device  used mJ  always on mJ  saved  sleeps  requests  held  longest wait  reserved  outstanding
uart      6.609       155.000  95.7%       4         0     0            0s        0s            0
gps      38.847       930.000  95.8%       4         3     0            0s      60ms            0
total    45.456      1085.000  95.8%
```

The handle's `ready_at` is the start or, if it's later, the time when a request submitted now would have power. The call fails, and changes nothing, if the reservation would be over by then. You may leave out `end`, and any number of reservations may overlap.

`release(reservation)` ends just that reservation, even before it starts, and does nothing if it's already over. Only give a handle to the manager that made it, since **another manager may silently end one of its own reservations.** To find a reservation that you forgot, look at the report's `time_reserved` and `outstanding_reservations`.

### Saying that you're done
If a device or a bus won't be needed for a long while, `done_with(device)` sends it to its deepest state as soon as its work is over, whether or not that repays. Left to find that out, this modem would spend half an hour in standby.

```stet
import local/power { Board, Device, Manager, SleepState }

fn main() {
  standby = SleepState { name: "standby", microwatts: 30, entry_time: 1ms, wake_time: 10ms }
  off = SleepState { name: "off", microwatts: 1, entry_time: 100ms, wake_time: 1s }

  var board = Board.new()
  modem = board.add(Device { name: "modem", microwatts: 50_000, states: [standby, off] })

  var manager = Manager<Text>.new(board)
  manager.submit(modem, "upload", service_time: 3s)
  manager.done_with(modem)
  while manager.next(until: 6h) is some(event) {
    if event.action is :begin_sleep(state) {
      Console.print("{board.devices[0].states[state].name} at {event.at}")
    }
  }
}
```
```text
off at 3s
```

The device stays done until your next request at or below it, and then chooses for itself again. Limits and reservations still come first. Only say it when you mean it, because it's behind several of the poor choices below.

## What's proved and what's only tested
These are proved of the manager's calls, for every board and any mix of calls. The claims are in manager.stet and proved.stet.
- **Nothing is accessed without power.** While a request runs, its device and every bus above it are on. A wake or a shutdown takes just the time that the board gives for it.
- **No state breaks a limit.** When a device or a bus enters a state, every limit at or below it is met. That counts the time to enter the state, its wake time, and the wake times of the sleepers on the way down.
- **Requests run exactly once, and in order.** None is lost, started twice, or started ahead of an earlier one for its device.
- **No request waits beyond its device's limit.** It starts by the time that the limit has passed and the request before it has finished. A bus's limit only covers the bus's own requests. Tightening a limit doesn't hurry the requests that are already waiting, and one that arrives soon afterward has power no later than one that arrived at the change would have.
- **A reservation is kept.** From its ready time until it ends or is released, its device and every bus above it are on. At the ready time itself, that's once `next` has returned the events that are due then. It's only refused if it, or the clock, would run out first.
- **Nothing panics or hangs,** apart from the caller's mistakes above. Every call returns, and so does a loop that calls `next(until)` until it gives none.

The proofs trust the times in your board's description, and don't cover running out of memory or how long a call takes. The thin layer that holds requests is proved with Int as the Request, which it never looks inside.

**Nothing about energy is proved.** A manager that never put anything to sleep would meet every rule above. These are only tested:
- A plain model of the hardware (tests/rig.tests) follows every event of generated runs. It checks that the report is exact, that nothing is woken early or without a reason, that a tightened limit or being done takes effect at once, and what a board draws at rest.
- Other tests check what devices learn, when they count their buses, that a move repays, and that two reservations for the same times get different handles.
- The energy used is compared with the least that knowing every gap in advance could use:

| Workload | What it costs |
|-|-|
| One device with a nap and an off state, and a steady gap | It uses under 1% more than the least, or up to 24% just past a gap where one state overtakes another. |
| That device, with bursts of up to 1,024 requests | It uses under 2% more. |
| That device, with gaps that follow no pattern | It uses up to 5% more than the best fixed timeout, which itself uses about 50% more than the least. |
| Any states that wake at once, and a steady gap that has been learned | They use up to 50% more, plus a microsecond of full power for each request, and never more than staying on. |
| One to three buses above a device | The buses use under 2% more, or up to 38% where one state overtakes another. |

**To prove that your own program can't panic or hang,** put `must terminate` at the top of its file and `claim never panics` in its function. Don't use `must not panic`, which can't use this package's proofs. Give each loop over `next` a bound, as in `for _ in 0..1000`. importer/main.stet is such a program, and is proved with every change. slow/importer.sh proves it in a project of its own, by stricter rules, which takes a few minutes.

## Known poor choices
The worst come first, by how many times more they use. Each cost is from one board in tests/worst.tests or tests/least_energy_of_a_device.tests, and another board could lose more.

| What happens | It uses | Where it could have used |
|-|-:|-:|
| Under two or more buses, a device can miss a state between its cheapest and its quickest, and the board rests like that for good. | 5,007 µW | 22 µW |
| A rare lull on a busy bus makes a device pay for a sleep in every gap. | 1,797 mJ | 12 mJ |
| A done device pays for its deepest state after each of its reservations. | 46,650 mJ | 333 mJ |
| A done device moves whenever a neighbor's bursts change the room that its bus needs. | 9,707 mJ | 377 mJ |
| Each device counts its bus's whole saving, so fifty on one bus use far more than staying on. | 90,085 mJ | 3,600 mJ |
| A done bus pays for its deepest state after each reservation below it. | 6,275 mJ | 1,705 mJ |
| A move is charged for a state that its bus could enter but never does, so it isn't made. | 3,393 mJ | 1,229 mJ |
| A far-off reservation doesn't send a device deep any sooner. Saying that you're done does. | 282.7 mJ | 126.6 mJ |
| Saying that you're done after each of a modem's requests, a minute apart, turns it off every time. | 14,593 mJ | 7,309 mJ |
| The gaps between bursts of over 1,024 requests are forgotten, so a sleep can come too late to repay. | 82% more | staying on |
| A wake that takes much of the time between requests makes the gaps look too short for the best state. | 65% more | the least |
| A device goes on sleeping for a bus that's reserved with a far-off end. It stops if there's no end. | 19.3 mJ | 12.1 mJ |
| Going straight to a state isn't charged for the room that it takes from a bus. | 4,680 mJ | 3,052 mJ |
| Between bursts, two devices both move and take their bus's room, and neither is charged for it. | 500 mJ | 334 mJ |
| If each request waits for the last, slow wakes lengthen the run, though the report shows a saving. | 44% more | staying on |
| An idle device moves while its bus is busy, just before the bus wants the room back. | 4.6 mJ | 3.6 mJ |
| After a move between bursts, a bus takes its time to get back to its deepest state. | 134 µJ | 131 µJ |
| Near the gap where a bus just repays, a device sleeps for it and it still stays on. | 0.1% more | staying on |

## Speed
bench/main.stet gives every device three states and very mixed gaps. On one core it took these times:

| Board | An event | A request, with its wakes and sleeps | The same, with a limit changed after each request | Or with a reservation after each, and its wakes and sleeps | Or with `done_with` after each |
|-|-:|-:|-:|-:|-:|
| 16 devices | 370 ns | 3.4 µs | 6.0 µs | 8.6 µs | 1.6 µs |
| 1,000 devices | 460 ns | 6.1 µs | 11 µs | 15 µs | 3.8 µs |
| 100,000 devices on one bus (410 MB) | 620 ns | 5.0 µs | 8.6 µs | 15 µs | 4.1 µs |
| A chain of 1,000 buses | 560 ns | 83 µs | 190 µs | 140 µs | 120 µs |

The chain's times depend on the benchmark's seed. Five other seeds each gave about twice as many events for a request.

A request, a reservation, a change of limit and a move each visit the buses above their device. If that changes a bus's room or what it's counted for, the devices below it whose plans are upset are visited too. Each move wakes the buses above, so the events that a chain takes to come to rest grow with the square of its length. Timers and reservations take logarithmic time on average, and a reservation that's over takes no memory. bench/many_reservations.stet runs a million reservations in 0.8 s, and bench/many_buses.stet makes 100,000 calls beside 10,000 buses in up to 0.5 s.
