# power
A power manager for a simulated tree of buses and devices. It learns each device's idle gaps, puts it in the sleep state that should save the board most, and wakes its buses first when work arrives. It never reads a clock or touches hardware: you submit requests and move time forward, and it tells you what happens.

Add it to your program with `stet add PATH_TO_THIS_FOLDER local/power`.

```stet
import local/power { Board, Device, Manager, SleepState }

fn main() {
  gated = SleepState { name: "gated", microwatts: 1, entry_time: 20us, wake_time: 80us }
  off = SleepState { name: "off", microwatts: 5, entry_time: 1ms, wake_time: 2ms, nanojoules: 900 }

  var board = Board.new()
  bus = board.add(Device { name: "i2c", microwatts: 300, states: [gated] })
  sensor = board.add(Device { name: "sensor", microwatts: 1800, states: [off], bus, wake_limit: 5ms })

  var manager = Manager<Text>.new(board)
  for second in 1..=3 {
    manager.submit(sensor, "reading {second}", service_time: 2ms)
    while manager.next(until: second * 1s) is some(event) {
      if event.action is :start(request) { Console.print("{request} runs at {event.at}") }
    }
  }

  Console.print("{manager.report()}")
}
```
```text
reading 1 runs at 0s
reading 2 runs at 1.00208s
reading 3 runs at 2.00208s
device  used mJ  always on mJ  saved  sleeps  requests  held  longest wait
i2c       0.008         0.900  99.1%       3         0     0            0s
sensor    0.047         5.400  99.1%       3         3     2        2.08ms
total     0.055         6.300  99.1%
```

demo/main.stet is a fuller program, a fitness watch. Build it with `stet build demo/main.stet -o tmp/demo`.

| Call | What it does |
|-|-|
| `board.add(device)` | Adds a bus or a device, and returns its id. It fails if the device's bus isn't on the board, or if its states don't each draw less than the last. |
| `Manager<Request>.new(board)` | Starts at time 0 with everything on. A Request is any value that you want handed back. |
| `submit(device, request, service_time)` | Adds a request that arrives now. It's held until the device and its buses are on. |
| `next(until)` | Returns the next event, or none once the clock has reached `until`. The actions are `start(request)`, `finish`, `begin_sleep(state)`, `end_sleep`, `begin_wake` and `end_wake`. |
| `set_wake_limit(device, limit)` | Changes how long a request may wait for power, wakes whatever is now too deeply asleep, and shares the limit afresh. |
| `reserve(device, start, end)` | Has the device and its buses on from a ready time until `end`, which you may leave out. It returns a handle, with that time in `ready_at`. It fails, and changes nothing, if the reservation would be over by then. |
| `release(reservation)` | Ends just that reservation, even before it starts. It does nothing if it's already over. |
| `done_with(device)` | Says that a device or a bus won't be needed for a long while, so it goes to its deepest state at once. That lasts until your next request at or below it. |
| `report()` | Gives each device's energy beside that of leaving it on, with its sleeps, waits and reservations. It prints as a table. |

An id that's beyond the board, a negative time, or an `until` or a `start` that's before `manager.now` is a caller's mistake, and panics.

## Reserving a device
If you know when you'll need a device, reserve it. This GPS takes a fix every ten seconds and sleeps in between. Without the reservations, each fix would wait 301.5 ms.

```stet
import local/power { Board, Device, Manager, SleepState }

fn main() {
  gated = SleepState { name: "gated", microwatts: 5, entry_time: 200us, wake_time: 1.5ms }
  off = SleepState { name: "off", microwatts: 10, entry_time: 5ms, wake_time: 300ms }

  var board = Board.new()
  bus = board.add(Device { name: "uart", microwatts: 5000, states: [gated] })
  gps = board.add(Device { name: "gps", microwatts: 30_000, states: [off], bus })

  var manager = Manager<Text>.new(board)
  for fix in 1..=3 {
    reservation = manager.reserve(gps, start: fix * 10s, end: fix * 10s + 20ms)
    while manager.next(until: reservation.ready_at) is not none {}

    manager.submit(gps, "fix {fix}", service_time: 20ms)
    while manager.next(until: fix * 10s + 1s) is some(event) {
      if event.action is :start(request) { Console.print("{request} runs at {event.at}") }
    }
  }

  Console.print("{manager.report()}")
}
```
```text
fix 1 runs at 10s
fix 2 runs at 20s
fix 3 runs at 30s
device  used mJ  always on mJ  saved  sleeps  requests  held  longest wait  reserved  outstanding
uart      6.609       155.000  95.7%       4         0     0            0s        0s            0
gps      38.847       930.000  95.8%       4         3     0            0s      60ms            0
total    45.456      1085.000  95.8%
```

- **The ready time** is the start or, if it's later, the time when a request submitted now would have power.
- Any number may be outstanding, in any order and overlapping, and those that are over take no memory. A handle only means something to the manager that gave it out. **Another manager needn't refuse it, and releasing it there can silently end one of that manager's reservations.**
- The device and each sleeping bus begin to wake at the last microsecond that keeps every ready time.
- Beforehand, nothing enters a state that would make it late, or that can't repay its cost by then. It takes a lighter state if one is worthwhile. Only a device that you're done with needn't repay.
- Reserved time counts as busy, so the time between reservations is learned, and the pauses within one aren't.
- **To find one that you forgot,** look at the report's `time_reserved` and `outstanding_reservations`, which count just the device's own. The table shows them once any reservation has been accepted.

## Saying that you're done
If you know that a device won't be needed for a long while, say so. Left to find that out, this modem would spend half an hour in standby.

```stet
import local/power { Board, Device, Manager, SleepState }

fn main() {
  standby = SleepState { name: "standby", microwatts: 30, entry_time: 1ms, wake_time: 10ms }
  off = SleepState { name: "off", microwatts: 1, entry_time: 100ms, wake_time: 1s }

  var board = Board.new()
  modem = board.add(Device { name: "modem", microwatts: 50_000, states: [standby, off] })

  var manager = Manager<Text>.new(board)
  manager.submit(modem, "upload", service_time: 3s)
  manager.done_with(modem)
  while manager.next(until: 6h) is some(event) {
    if event.action is :begin_sleep(state) {
      Console.print("{board.devices[0].states[state].name} at {event.at}")
    }
  }
}
```
```text
off at 3s
```

- It goes to its deepest state whatever its gaps suggest, and whether or not that repays. If it's asleep in a lighter one, it's woken for that. Its gaps are still learned.
- The requests that it already has finish first, and so does a wake or a shutdown that's under way.
- It speaks for that device or bus alone. A bus waits until all that's below it has chosen to sleep.
- Your next request at or below it is served as usual, and it then chooses for itself again. Nothing else ends it, and saying it twice is the same as once.
- **Limits and reservations come first.** It stays on while it's reserved, and otherwise takes the deepest state that fits its limits and the time until its next reservation. It moves on as soon as a deeper one fits.
- **Being done outlasts a reservation, which can cost far more than staying on.** It pays for its deepest state after each one. A modem that's reserved every 2 s uses 46,650 mJ in ten minutes, which is 140 times the 333 that it otherwise would. Staying on costs 30,000.
- **Sharing a limit comes first too.** It stays in a lighter state if a deeper one would keep a bus on that saves more, or if the move would wake a bus that a tightened limit wouldn't let back into its state. That can last for good, and one test's camera rests at 4,990 µW where its deep state draws 1.
- **It moves whenever its share of a limit does,** however dear that is. An unused modem that shares a limit with its bus is woken twice for each of a neighbor's bursts. That board uses 9,707 mJ in ten minutes, against 377 without `done_with`.

## How it chooses
- Each device has a histogram of its recent gaps, of any length, in under 256 bytes. Its weights are halved every 128 gaps, and a gap is remembered for at least 1,024 more, so **the longest burst that's learned is 1,024 requests**. From that it picks the state, and the time to enter it, that would have saved the most, counting its buses. So it sleeps at once when gaps are long, and sits out the short gaps of a burst.
- If history gives no reason to sleep, it waits until the gap has outlasted the recorded ones and the state's break-even time.
- If a light sleep goes on and on, it wakes the device to enter a deeper one. That has to repay all that it adds to the board's energy, up to when the device is next on. So it's charged for waking its buses, from the deepest states that they could enter, and for keeping them on through the deeper state's entry and its wake. If that state leaves too little of a limit for a bus, the move also has to make up what the bus would have saved, until the gap has outlasted the recorded ones.
- A bus sleeps only when everything below it is asleep, and only as deeply as their limits leave room for.

### Counting the buses
**A bus is counted for each state that its recent lulls suit, and that it could enter.** A lull is a time with no request running, and no reservation in force, at or below the bus. It leaves out the time that a device stays on because none of its gaps could repay a sleep. A state is counted as soon as a lull is long enough for it or a deeper one, and given up after more than 32 requests without one. A long lull is waited for until as long again has passed, for up to 1,024 requests. A bus that goes to sleep because you're done with it is counted for its lightest state, however short the lull.

**A state that a bus can't enter costs nothing,** whether that's because of a limit, a device with no states, or a reservation with no end that's no longer brief. It isn't counted, and no device allows for waking the bus from it.

A device adds the saving of the counted states to its own, and only leaves room in its limit for those. So it sleeps through a burst's gaps for a bus's light state, even if the rests suit a deep one. If it's idle, it plans again whenever what's counted changes. Here's where that guesses wrong, and tests/worst.tests has the worst cases:
- **Each device counts the bus's whole saving, so together they can cost many times as much as staying on,** and they never learn otherwise. Ten tags on a bus use 18,082 mJ in ten minutes, which is six times the 3,120 of leaving everything on. Fifty use 25 times as much.
- **A rare lull can make a device pay in every gap,** if something else keeps the bus on nearly always but leaves a lull every few requests. One tag uses 1,797 mJ where staying on costs 12.
- Going straight to a state isn't charged for leaving a bus too little of a limit, though a move to it is. One board uses 4,680 mJ where 3,052 was possible.
- A move to a deeper state is charged for the deepest state that each bus could enter, even if the lulls are too short for that. One board uses 3,393 mJ where 1,229 was possible.
- When a bus turns busy, its devices go on paying for those 32 to 1,024 requests.
- Near a bus's break-even, a device can pay and the bus still stay on. One test costs 0.1% more than staying on.
- A slow wake counts as part of the lull before it, though the bus is on for it.
- On a long chain, ten or more arrangements of a device's buses may each be best for some gap. The most alike are then taken together, and the device picks its state by the deepest alone, though they all count toward when it sleeps. Three buses with three states each never have that many.

### Moves that can still lose
Once a steady gap is learned, a device doesn't wake to go deeper unless the board saves by it. Between bursts it can, and tests/worst.tests has these cases:
- **If two devices would each take a bus's room, neither is charged for it,** or each would wait for the other. Two cameras use 500 mJ where 334 was possible.
- A device that has its limit to itself while its bus is busy guesses that this will last as long again, and never learns otherwise. One idle sensor uses 4.6 mJ where 3.6 was possible.
- A bus is charged for one sleep in its deepest state, but after a move it may wait, or go by way of a lighter one. One board uses 3% more than it could.

### Sharing a limit
A board that's left alone comes to rest, drawing no more than if everything, from the bottom up, took the deepest state that the limits allow. Anything rests in a lighter state only if the board then draws strictly less. After a limit changes, a device may be woken to enter a lighter state.

That applies once the reservations that have an end are over. A device that's reserved with no end counts as having no states until it's released, though not while the reservation is still brief (NOTES.md says how long that is).

One bus with devices directly on it gets the best arrangement that the limits allow. In a taller tree, each bus offers the bus above it only two arrangements for each of its states, besides the bottom-up one: the cheapest, and the one in which all below it wakes quickest. **So a taller tree can miss an arrangement that lies between those two,** and its only bound is the bottom-up one. That can be hundreds of times the best. A sensor under two buses rests at 22 µW, but given one more light state, the board rests at 5,007 µW for good.

## What's proved
These are proved of the manager's own calls, for every board and workload.
- **No access without power.** While a request runs, its device and every bus above it are on. A wake or a shutdown takes just the time that the board gives for it.
- **No state beyond a limit.** When a device or a bus enters a state, every limit at or below it is met. That counts the time to enter the state, its wake time, and the wake times of all the sleepers on the way down.
- **Exactly once, and in order.** No request is lost, started twice, or started ahead of an earlier one for its device. A device's oldest request starts at a time that no later call can put off, and `next` can't take the clock there and return none without having started it.
- **No wait beyond a limit.** A request starts by the time that its device's limit has passed and the request before it has finished. A bus's limit only covers the bus's own requests, and not those of the devices on it. Tightening a limit doesn't hurry the requests that are already waiting. One that arrives soon afterward may also wait beyond the new limit, but it has power no later than one that arrived at the change would have.
- **A reservation is kept.** From its ready time until it ends or is released, its device and every bus above it are on, whatever else you call. At the ready time itself, that's once `next` has returned the events that are due then. Its ready time is as given above, and it's only refused if it, or the clock, would run out first.
- **No panic and no hang.** Every call returns, and so does a loop that calls `next(until)` until it gives none, so a board that's left alone runs out of events.

They hold for any mix of calls, with reservations, releases and `done_with` among them. The claims are in manager.stet and proved.stet. Here's where the proofs stop:
- **Nothing about energy is proved.** A manager that never put anything to sleep would meet every rule above. So it's only tested that anything sleeps, even once you're done with it, that a wake for a reservation isn't early, what a board draws at rest, and that the report is right.
- It's only tested that two reservations for the same times get different handles, so that releasing one leaves the other.
- The caller's mistakes above are checked at run time, and still panic. Running out of memory isn't covered.
- They're about the simulated board. They trust the times in its description, and say nothing of how long a call takes in real time.
- The thin layer that holds requests is proved with Int as the Request, which it never looks inside.

**To prove that your own program can't panic or hang,** with your own type of Request, put `must terminate` at the top of its file and `claim never panics` in its function. Don't use `must not panic`, which can't use this package's proofs. Give each loop over `next` a bound, as in `for _ in 0..1000`, since your proof can't tell that it ends otherwise. importer/main.stet is a small program that's proved in this way with every change, as part of this project. In a project of its own it's proved by stricter rules, and on four cores with nothing cached it takes about two minutes to add the package and two more to prove. So the gate leaves that to slow/importer.sh, which you should run from the project's top after a change.

## What's only tested
A plain model of the hardware (tests/rig.tests) follows every event of generated boards and workloads. It checks the rules above, and also that:
- whatever is too deeply asleep for a tightened limit wakes, even if no request comes
- nothing is woken but for a request, a limit, a deeper state, a bus's state that it's in the way of, or a reservation at its last microsecond
- nothing is kept on for a reservation that's over
- no state is entered before a reservation unless it could repay by then with all its buses counted, or you're done with the device
- a device that you're done with goes at once to the deepest state that fits, unless its buses could use the room
- a board that's left alone rests as "Sharing a limit" says, which for one bus is checked against every arrangement
- the report's numbers are exact

Every gap is proved to fall within the bucket that it's given. The rest of the histogram is compared with a plain version. What reservations teach, that brief ones leave their neighbors alone, and that a device that you're done with still learns, are tested by examples. Generated calls check that it changes no event to say that you're done twice, or just before a request.

Generated boards also check that:
- an idle device sleeps as soon as that would have repaid with all its buses
- a device sleeps in a burst if any arrangement of its buses would clearly repay that, whatever the rests suit
- a bus sleeps as soon as the devices that you're done with do, however dear they are
- a state that a limit or a device with no states rules out changes no shutdown and no energy
- a chain whose last device only reaches its deeper state by moves uses no more than it would without that state. That's with a steady gap under any buses, and with bursts or a limit under buses that go straight back to sleep

## How good the choices are
None of this is proved. tests/savings.tests compares the energy used with the least that knowing every gap in advance could use. The histogram can read a gap as up to a third shorter than it is, so a steady gap that's just long enough for a deeper state doesn't get it. These are for one device with two states, a nap and off:

| Workload | Costs |
|-|-|
| Steady, just past where a nap overtakes staying on (173 to 211 µs) | up to 10% more than the least |
| Steady, just past where off overtakes a nap (79 to 100.3 ms) | up to 24% more |
| Steady, at other gaps from 1 µs to 13 years | under 1% more |
| Bursts of up to 1,024 quick requests, with long rests between them | under 2% more |
| Gaps that follow no pattern | up to 5% more than the best fixed timeout, which itself costs about 50% more |

Other states have other bounds. With generated states that wake at once, a steady workload that has been learned never costs more than staying on. It costs up to 50% more than the least, plus a microsecond of full power for each request. These can be worse:
- If a wake takes much of the time between requests, one test costs 65% more than the least.
- If each request waits for the last, slow wakes also make the run longer. One test's requests cost 44% more than staying on, though the report shows a saving over that longer time.
- The rests between longer bursts can be forgotten, and are then left to the timeout. If they just outlast it, one test costs 82% more than staying on.

tests/bus_savings.tests does the same for the energy of one to three buses above a sensor. They cost under 2% more than the least with bursts, under a limit, or with steady gaps that clearly suit one state, and up to 38% more where one state overtakes another. That takes the sensor's own choice as given. tests/bus_credit.tests draws whole chains with one state each, and a steady workload costs them up to 50% more than the better of sleeping in every gap and staying on.

## Speed
Planning takes a bounded time for a given number of states, and a timer takes logarithmic time in the number of devices. bench/main.stet gives every device three states and very mixed gaps. On one core it took:

| Board | An event | A request, with its wakes and sleeps | The same, with a limit changed after each request | Or with a reservation after each, and its wakes and sleeps | Or with `done_with` after each |
|-|-:|-:|-:|-:|-:|
| 16 devices | 370 ns | 3.4 µs | 6.0 µs | 8.6 µs | 1.6 µs |
| 1,000 devices | 460 ns | 6.1 µs | 11 µs | 15 µs | 3.8 µs |
| 100,000 devices on one bus (410 MB) | 620 ns | 5.0 µs | 8.6 µs | 15 µs | 4.1 µs |
| A chain of 1,000 buses | 560 ns | 83 µs | 190 µs | 140 µs | 120 µs |

A request visits each bus above its device, and so does a change of limit, or a move to a deeper state. If a call or a lull changes a bus's share of a limit or what it's counted for, that also visits the devices below it whose plans are upset, which includes any that are on and waiting to sleep. The other buses below it are visited once for each such arrangement, and then left alone until something on them stirs. bench/many_buses.stet makes 100,000 requests, reservations or changes of limit beside 10,000 buses in up to 0.5 s.

Making, beginning or ending a reservation visits the buses above its device too, and takes logarithmic time, on average, in the number that are outstanding. bench/many_reservations.stet makes each of these and runs them to their ends:

| Reservations | Time |
|-|-:|
| One for each of 100,000 radios on a bus, in shuffled order | 0.6 s |
| 100,000 for one radio, with half released | 0.1 s |
| A million, one after another, in the same memory as 10,000 | 0.8 s |

Each move to a deeper state wakes the buses above, so the events that a chain takes to come to rest grow with the square of its length. A chain of 512 took half a million.
