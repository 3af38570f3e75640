# Reviews

## 2027-01-07, of b4258db
Three bugs: two waste energy and one is slow. I found no request that was lost, repeated, late or run without power, and no reservation that wasn't kept.

**What I tried,** through callers that aren't committed:
- About 790,000 drawn runs on the rig, with every call, times up to hours, up to five states, and limits and ready times within a microsecond of a sum of wake times. As many again checked that calling `next` in small steps changes no event or report.
- 60,000 drawn boards under steady and bursty loads, compared with staying on, with one state fewer, with reservations, and with their limits stated again.
- README.md's three programs, an empty board, odd names, the end of the clock, and 200,000 reservations with tied times.
- Three more importing programs, with a bounded loop, a printed report or two request types. Each proved from nothing in under 50 s.

A state is written (µW, entry µs, wake µs, nJ). Nothing has a limit but the sensor.
- **Bus:** 5,000 µW, with one state (5, 200, 1,500, 2,000).
- **Mux:** 10 µW, on the bus, with one state (0, 10, 10, 0).
- **Tag:** 20 µW, with one state (0, 10, 10, 1,000,000), unless a case gives other nJ.
- **Radio:** 1,000 µW, with one state (1, 100, 2,000, 100).
- **Sensor:** 200 µW, with light (12, 10, 50, 5) and deep (2, 100, 1,800, 50), and a limit of 2 ms.

### Bugs
**1. An idle device doesn't count a second bus, or a bus's deeper state, so nothing sleeps.**
- Input: the bus, the mux, and the tag on the mux. From each of 0 s, 10 s and so on to 590 s, the tag gets 2,000 requests of 100 µs, 500 µs apart.
- Right answer: about 430 mJ at 600 s. README.md says that a bus's state "is counted as soon as a lull is long enough for it", and that a device adds the counted buses' saving to its own. With both buses, the tag repays in about 0.2 s of each 9 s rest. With no mux, the same load costs 425 mJ.
- It did: **3,018 mJ, and nothing ever slept.** Calling `set_wake_limit(tag, none)` 1.21 s into each period, which changes no limit, brings that to 428 mJ.
- It needs no long burst. With no requests at all, the tag sleeps at 33.3 s, against 0.2 s with no mux. With 1,000 requests 1 ms apart, every 1.9 s for 60 periods, nothing sleeps: 573 mJ, against 363 with no mux.
- It needs no second bus. Put the tag directly on the bus, and give that a lighter first state (4,990, 1, 1, 0). The first load then costs 3,012 mJ, against 425 without that state.

**2. A device that I'm done with keeps its bus from being counted, though it's asleep.**
- Input: the bus, with the sensor and a tag of 100,000,000 nJ on it. I'm done with the tag at time 0.
- Right answer: all three are asleep by 2.4 ms, with the sensor in light, and they stay so, as they do with a tag of 1,000,000 nJ. README.md only leaves out of a lull "the time that a device stays on", and the tag is asleep from 10 µs.
- It did: the bus woke at 1.17 s so that the sensor could go deep, which **kept the 5 mW bus on until 19.9 s, to save 10 µW.**
- If the tag gets a request of 1 ms every 10 s from 0, and I'm done with it after each, the bus uses 2,994 mJ in 600 s. With the cheaper tag it uses 3.9. That's on top of the 6,000 mJ of shutdowns that I asked for.

**3. A brief reservation with no end takes time in proportion to the buses beside its device.**
- Input: the bus, with a radio and 10,000 more such buses on it, each of which has a radio. Reserve the first radio from now with no end, release it 1 ms after it's ready, and wait 1 s. Do that 100,000 times.
- Right answer: under a second. README.md says that a reservation visits the buses above its device, and takes logarithmic time. With an end an hour away, the same calls take 0.12 s, and give as many events.
- It did: **208 s.** A reservation takes about 20 µs with 100 buses, 0.2 ms with 1,000 and 2 ms with 10,000.
- Requests show it less. On that board, 100,000 of 100 µs for the first radio, 1 ms apart from 10 ms on, take 5.3 s if every 40th gap is 10 ms, and 0.03 s if every 30th is.

### For the owner to decide
README.md names each of these, but not how much it can cost.
- **Should devices that share a bus each count its whole saving?** Ten tags of 300,000 nJ on the bus each get a request of 500 µs together, every 100 ms. Ten minutes cost 18,082 mJ, where leaving everything on costs 3,120. Fifty tags cost 25 times as much as staying on. It never learns otherwise.
- **Is the bottom-up bound enough for a tall tree?** Put a 30,000 µW sensor with a limit of 3.5 ms under two such buses, and it rests at 22 µW. Give it a lighter first state (20,000, 1, 1, 0), and it rests at 5,007 µW for good. README.md's example is 107 against 22.
- **Should being done outlast a reservation?** I'm done with TICKET.md's modem at 0, and it's reserved for 10 ms every 2 s, with no requests. Ten minutes cost 46,650 mJ, against 333 without that call, and 30,000 if it stays on.
- **Should another manager's handle be refused?** If two managers each make the same first reservation, releasing one's handle on the other silently ends the other's reservation.
