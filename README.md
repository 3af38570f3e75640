# power
A power manager for a simulated tree of buses and devices. It learns each device's idle gaps, puts it in the deepest sleep state that's worthwhile, and wakes its buses first when work arrives. It never reads a clock or touches hardware: you submit requests and move time forward, and it tells you what happens.

Add it to your program with `stet add PATH_TO_THIS_FOLDER local/power`.

```stet
import local/power { Board, Device, Manager, SleepState }

fn main() {
  gated = SleepState { name: "gated", microwatts: 1, entry_time: 20us, wake_time: 80us }
  off = SleepState { name: "off", microwatts: 5, entry_time: 1ms, wake_time: 2ms, nanojoules: 900 }

  var board = Board.new()
  bus = board.add(Device { name: "i2c", microwatts: 300, states: [gated] })
  sensor = board.add(Device { name: "sensor", microwatts: 1800, states: [off], bus, wake_limit: 5ms })

  var manager = Manager<Text>.new(board)
  for second in 1..=3 {
    manager.submit(sensor, "reading {second}", service_time: 2ms)
    while manager.next(until: second * 1s) is some(event) {
      if event.action is :start(request) { Console.print("{request} runs at {event.at}") }
    }
  }

  Console.print("{manager.report()}")
}
```
```text
reading 1 runs at 0s
reading 2 runs at 1.00208s
reading 3 runs at 2.00208s
device  used mJ  always on mJ  saved  sleeps  requests  held  longest wait
i2c       0.008         0.900  99.1%       3         0     0            0s
sensor    0.047         5.400  99.1%       3         3     2        2.08ms
total     0.055         6.300  99.1%
```

demo/main.stet is a fuller program, a fitness watch. Build it with `stet build demo/main.stet -o tmp/demo`.

| Call | What it does |
|-|-|
| `board.add(device)` | Adds a bus or a device, and returns its id. It fails if the device's bus isn't on the board, or if its states don't each draw less than the last. |
| `Manager<Request>.new(board)` | Starts at time 0 with everything on. A Request is any value that you want handed back. |
| `submit(device, request, service_time)` | Adds a request that arrives now. It's held until the device and its buses are on. |
| `next(until)` | Returns the next event, or none once the clock has reached `until`. The actions are `start(request)`, `finish`, `begin_sleep(state)`, `end_sleep`, `begin_wake` and `end_wake`. |
| `set_wake_limit(device, limit)` | Changes how long a request may wait for power, and wakes whatever is now too deeply asleep. |
| `report()` | Gives each device's energy beside that of leaving it on, with its sleeps and waits. It prints as a table. |

An id that's beyond the board, a negative time, or an `until` that's before `manager.now` is a caller's mistake, and panics.

## How it chooses
- Each device has a 122-byte histogram of its recent gaps, of any length. Its counts are halved about every 128 gaps. From that it picks the state, and the time to enter it, that would have saved the most. So it sleeps at once when gaps are long, and sits out the short gaps of a burst.
- If history gives no reason to sleep, it waits until the gap has outlasted the recorded ones and the state's break-even time.
- If a light sleep goes on and on, it wakes the device to enter a deeper one.
- A bus sleeps only when everything below it is asleep, and only as deeply as their limits leave room for.

## What's proved
These are proved of the manager's own calls, for every board and workload.
- **No access without power.** While a request runs, its device and every bus above it are on. A wake or a shutdown takes just the time that the board gives for it.
- **No state beyond a limit.** When a device or a bus enters a state, every limit at or below it is met. That counts the time to enter the state, its wake time, and the wake times of all the sleepers on the way down.
- **Exactly once, and in order.** No request is lost, started twice, or started ahead of an earlier one for its device. A device's oldest request starts at a time that no later call can put off, and `next` can't take the clock there and return none without having started it.
- **No wait beyond a limit.** A request starts by the time that its limit has passed and the request before it has finished. If you tighten a limit, a request that arrives soon afterward may wait for longer, but it has power no later than one that arrived at the change would have.
- **No panic and no hang.** Every call returns, and so does a loop that calls `next(until)` until it gives none.

proved.stet states the last three for whole runs of public calls. Here's where the proofs stop:
- The caller's mistakes above are checked at run time, and still panic. Running out of memory isn't covered.
- None of them says that anything sleeps, or that the report is right. Those are only tested.
- They're about the simulated board. They trust the times in its description, and say nothing of how long a call takes in real time.
- The thin layer that holds requests is proved with Int as the Request, which it never looks inside. To prove that your own function can't panic or hang, with your own type, give it `claim never panics` and your program `must terminate`, as test/importer.sh does. A `must not panic` line in your program doesn't accept the package's proofs.

## What's only tested
A plain model of the hardware (tests/rig.tests) follows every event of generated boards and workloads. It checks the rules above, and also that:
- whatever is too deeply asleep for a tightened limit wakes, even if no request comes
- nothing is woken without a reason
- a board that's left alone ends up as deeply asleep as its limits allow
- the report's numbers are exact

Every gap is proved to fall within the bucket that it's given. The rest of the histogram is compared with a plain version.

## How good the choices are
None of this is proved. tests/savings.tests compares the energy used with the least that knowing every gap in advance could use. The histogram can read a gap as up to a third shorter than it is, so a steady gap that's just long enough for a deeper state doesn't get it. These are for one device with two states, a nap and off:

| Workload | Costs |
|-|-|
| Steady, just past where a nap overtakes staying on (173 to 211 µs) | up to 10% more than the least |
| Steady, just past where off overtakes a nap (79 to 100.3 ms) | up to 24% more |
| Steady, at other gaps from 1 µs to 13 years | under 1% more |
| Bursts of up to 127 quick requests, with long rests between them | under 2% more |
| Longer bursts, whose rests are forgotten and so left to the timeout | 92% more with rests of 80 ms, and 18% more with rests of 10 s |
| Gaps that follow no pattern | up to 5% more than the best fixed timeout, which itself costs about 50% more |

Other states have other bounds. With generated states that wake at once, a steady workload that has been learned never costs more than staying on. It costs up to 50% more than the least, plus a microsecond of full power for each request. These can be worse:
- If a wake takes much of the time between requests, one test costs 65% more than the least.
- If each request waits for the last, slow wakes also make the run longer. One test's requests cost 44% more than staying on, though the report shows a saving over that longer time.
- With long bursts, and rests that just outlast the timeout, one test costs 98% more than staying on.

tests/bus_savings.tests does the same for the energy of one to three buses above a sensor. They cost under 2% more than the least with bursts, under a limit, or with steady gaps that clearly suit one state, and up to 38% more where one state overtakes another. That takes the sensor's own choice as given. A device that's better off awake keeps its buses on, however much they'd have saved, and so does one whose deepest state uses up its limit. So there's no bound for a whole board.

## Speed
Planning takes a bounded time for a given number of states, and a timer takes logarithmic time in the number of devices. bench/main.stet gives every device three states and very mixed gaps. On one core it took:

| Board | An event | A request, with its wakes and sleeps |
|-|-:|-:|
| 16 devices | 260 ns | 2.3 µs |
| 1,000 devices | 310 ns | 4.1 µs |
| 100,000 devices on one bus (130 MB) | 410 ns | 3.3 µs |
| A chain of 1,000 buses | 180 ns | 52 µs |

Each move to a deeper state wakes the buses above, so the events that a chain takes to come to rest grow with the square of its length. A chain of 512 took half a million.
