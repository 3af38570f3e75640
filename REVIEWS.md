# Reviews

## 2027-01-07, of b4258db
Three bugs: two waste energy and one is slow. I found no request that was lost, repeated, late or run without power, and no reservation that wasn't kept.

**What I tried,** through callers that aren't committed:
- About 790,000 drawn runs on the rig, with every call, times up to hours, up to five states, and limits and ready times within a microsecond of a sum of wake times. As many again checked that calling `next` in small steps changes no event or report.
- 60,000 drawn boards under steady and bursty loads, compared with staying on, with one state fewer, with reservations, and with their limits stated again.
- README.md's three programs, an empty board, odd names, the end of the clock, and 200,000 reservations with tied times.
- Three more importing programs, with a bounded loop, a printed report or two request types. Each proved from nothing in under 50 s.

A state is written (µW, entry µs, wake µs, nJ). Nothing has a limit but the sensor.
- **Bus:** 5,000 µW, with one state (5, 200, 1,500, 2,000).
- **Mux:** 10 µW, on the bus, with one state (0, 10, 10, 0).
- **Tag:** 20 µW, with one state (0, 10, 10, 1,000,000), unless a case gives other nJ.
- **Radio:** 1,000 µW, with one state (1, 100, 2,000, 100).
- **Sensor:** 200 µW, with light (12, 10, 50, 5) and deep (2, 100, 1,800, 50), and a limit of 2 ms.

### Bugs
**1. An idle device doesn't count a second bus, or a bus's deeper state, so nothing sleeps.**
- Input: the bus, the mux, and the tag on the mux. From each of 0 s, 10 s and so on to 590 s, the tag gets 2,000 requests of 100 µs, 500 µs apart.
- Right answer: about 430 mJ at 600 s. README.md says that a bus's state "is counted as soon as a lull is long enough for it", and that a device adds the counted buses' saving to its own. With both buses, the tag repays in about 0.2 s of each 9 s rest. With no mux, the same load costs 425 mJ.
- It did: **3,018 mJ, and nothing ever slept.** Calling `set_wake_limit(tag, none)` 1.21 s into each period, which changes no limit, brings that to 428 mJ.
- It needs no long burst. With no requests at all, the tag sleeps at 33.3 s, against 0.2 s with no mux. With 1,000 requests 1 ms apart, every 1.9 s for 60 periods, nothing sleeps: 573 mJ, against 363 with no mux.
- It needs no second bus. Put the tag directly on the bus, and give that a lighter first state (4,990, 1, 1, 0). The first load then costs 3,012 mJ, against 425 without that state.

**2. A device that I'm done with keeps its bus from being counted, though it's asleep.**
- Input: the bus, with the sensor and a tag of 100,000,000 nJ on it. I'm done with the tag at time 0.
- Right answer: all three are asleep by 2.4 ms, with the sensor in light, and they stay so, as they do with a tag of 1,000,000 nJ. README.md only leaves out of a lull "the time that a device stays on", and the tag is asleep from 10 µs.
- It did: the bus woke at 1.17 s so that the sensor could go deep, which **kept the 5 mW bus on until 19.9 s, to save 10 µW.**
- If the tag gets a request of 1 ms every 10 s from 0, and I'm done with it after each, the bus uses 2,994 mJ in 600 s. With the cheaper tag it uses 3.9. That's on top of the 6,000 mJ of shutdowns that I asked for.

**3. A brief reservation with no end takes time in proportion to the buses beside its device.**
- Input: the bus, with a radio and 10,000 more such buses on it, each of which has a radio. Reserve the first radio from now with no end, release it 1 ms after it's ready, and wait 1 s. Do that 100,000 times.
- Right answer: under a second. README.md says that a reservation visits the buses above its device, and takes logarithmic time. With an end an hour away, the same calls take 0.12 s, and give as many events.
- It did: **208 s.** A reservation takes about 20 µs with 100 buses, 0.2 ms with 1,000 and 2 ms with 10,000.
- Requests show it less. On that board, 100,000 of 100 µs for the first radio, 1 ms apart from 10 ms on, take 5.3 s if every 40th gap is 10 ms, and 0.03 s if every 30th is.

### For the owner to decide
README.md names each of these, but not how much it can cost.
- **Should devices that share a bus each count its whole saving?** Ten tags of 300,000 nJ on the bus each get a request of 500 µs together, every 100 ms. Ten minutes cost 18,082 mJ, where leaving everything on costs 3,120. Fifty tags cost 25 times as much as staying on. It never learns otherwise.
- **Is the bottom-up bound enough for a tall tree?** Put a 30,000 µW sensor with a limit of 3.5 ms under two such buses, and it rests at 22 µW. Give it a lighter first state (20,000, 1, 1, 0), and it rests at 5,007 µW for good. README.md's example is 107 against 22.
- **Should being done outlast a reservation?** I'm done with TICKET.md's modem at 0, and it's reserved for 10 ms every 2 s, with no requests. Ten minutes cost 46,650 mJ, against 333 without that call, and 30,000 if it stays on.
- **Should another manager's handle be refused?** If two managers each make the same first reservation, releasing one's handle on the other silently ends the other's reservation.

## 2027-01-07, a second review, of ebaa8f1
Two more bugs, and both waste energy. In each, giving a bus a deeper state makes the board cost about three times as much. The code hasn't changed since the review above, so its bugs stand.

**What I tried,** through callers that aren't committed. I didn't run the rig again.
- 5,000 buses with up to 400 devices, with every call, and limits within a microsecond of fitting. Each came to rest eight times, and never drew more than the best arrangement.
- 20,000 boards with their devices added in another order, and 20,000 beside an unrelated tree. Neither changed the energy.
- 6,000 steady loads after a random history of limits, reservations and `done_with`. The history cost at most 1.6 times as much, 2,200 periods later.
- 24,000 steady or repeating loads, of requests or reservations, with each state left out in turn. Four cost over twice as much with all their states.
- 700 repeating mixes of calls, on 200 and on 8,000 devices. The only slow ones changed a limit beside 8,000 buses, at about 0.5 ms a change, which README.md allows for.
- The demo, and the release of an importing program whose requests are a unique type, a recursive variant, a float, an optional and `()`.

A state is written (µW, entry µs, wake µs, nJ). Nothing has a limit unless a case gives one. The bus, radio, sensor and tag are as above.
- **Hub,** as in TICKET.md: 5,000 µW, with idle (500, 10, 50, 5) and off (5, 200, 1,500, 50,000,000).
- **Lamp:** 100 µW, with no states.
- **Probe:** 20 µW, with one state (2, 100, 500, 3,000).
- **Camera:** 50,000 µW, with light (5,000, 10, 10, 10) and deep (1, 100, 1,000, 500,000).

### Bugs
**1. Once a long rest has suited a bus's deep state, its devices stop sleeping for its light one.**
- Input: the probe on the hub. From each of 0 s, 300 s and so on to 5,700 s, it gets 1,000 requests of 500 µs, 100 ms apart.
- Right answer: about 2,250 mJ at 6,000 s. A sleep in each gap costs the probe about 1 µJ more than staying on, and lets the hub save about 445 µJ in idle. README.md says that "a bus is counted for the states that its recent lulls suit", and every one of these suits idle. None of its wrong guesses covers this. Calling `done_with(probe)` after each request gives 2,247 mJ, and a hub with no off state gives 3,177.
- It did: **10,679 mJ.** It slept in the gaps of the first burst. After the first rest, neither it nor the hub slept within a burst again.
- Shorter bursts show it too: with 100 requests and the same 200 s rests, 20 periods cost 2,042 mJ against 1,195.
- So does a second bus. Put the probe on the bus, and that on a 500 µW bus whose one state is the hub's off. The first load costs 11,660 mJ, against 3,422 if the top bus has no states.
- It isn't the first review's bug 1. Restating the probe's limit in every gap changes nothing.

**2. A bus's state that can never be entered still keeps its devices from going deeper.**
- Input: the camera on the hub, which has a limit of 1 ms, so off never fits. From each of 0 s, 4 s and so on to 596 s, the camera gets 100 requests of 100 µs, 10 ms apart.
- Right answer: 1,229 mJ at 600 s, which is what it uses if off is left out of the hub's description. The camera then goes deep in each 3 s rest. README.md says that a device picks what "would have saved the most", and a state that's never entered costs nothing.
- It did: **3,393 mJ, and the camera never went deep.**
- It's the same with no limit and the lamp on the hub, though README.md says that a bus that a device with no states keeps on "is never counted". The camera uses 3,081 mJ, against 916 if the hub has no states.
- It needs no requests. Leave the lamp and the sensor, with no limit, alone on the hub. The sensor **goes deep after 83 minutes,** against 43 ms if the hub has no states. The hub never sleeps in either case.

### For the owner to decide
README.md or NOTES.md names each of these, but not how much it can cost.
- **Should a device that I'm done with move back and forth with a neighbor's bursts?** NOTES.md has it move on at once when a deeper state fits, and it's woken again when the bus wants its share of the limit back. Put the radio and TICKET.md's modem on the bus, with 100 µs to enter off and a limit of 1.001 s. From each of 10 s, 20 s and so on to 590 s, the radio gets 2,000 requests of 100 µs, 500 µs apart. I'm done with the modem at 0, and never use it. It's woken 119 times, and ten minutes cost **9,707 mJ, against 377 without that call.**
- **Should a rare lull make a device pay in every gap?** README.md's example is 19 mJ against 12. Put the probe on the bus, busy for 990 ms of each second, and beside it a tag of 300,000 nJ with a request of 500 µs every 100 ms. In ten minutes the tag uses **1,797 mJ, where staying on costs 12,** and the bus saves 22.
