# Notes

## Rules that must always hold
They hold whatever I reserve, release or say that I'm done with, and whatever a bus could save.
README.md explains the words that they use.

1. A device is never accessed while it or any bus above it is asleep, or on its way in or out of
   sleep.
2. No state is chosen whose total wake time, parents included, exceeds a limit that I stated.
3. My requests run exactly once, and in the order that I gave them to the device.
4. None of my requests waits for power for longer than my limit.
5. A board that I leave alone comes to rest, and never draws more for having shared a limit:
   - It draws no more than if everything, from the bottom up, took the deepest state that the limits
     allow.
   - A device or bus rests in a lighter state than that only as part of an arrangement that draws
     strictly less.
   - One bus with devices directly on it draws no more than the best arrangement that the limits
     allow it to enter.
   - This holds after a limit is changed too, even if a device has to wake and enter a lighter state.
   - It applies once the reservations that have an end are over. A device that's reserved with no end
     counts as having no states, until I release it.
6. The report tells me the energy that was really used, even if sleeping made it worse.
7. From a reservation's ready time until it ends or I release it, its device and every bus above it
   are on.
8. Nothing is woken for a reservation earlier than it has to be, or kept on for one that's over.
9. My own program can be proved never to panic or hang, as README.md says.
10. A device counts each state of each bus above it that the recent lulls suit and that the bus
    could enter, whether the device is busy or idle. There are two exceptions:
    - Going straight to a state isn't charged for the room that it takes from a bus. Only a move is.
    - On a very long chain, speed outranks counting every state when a device picks its own. If ten
      or more arrangements of its buses are each best for some gap, it picks by the deepest alone,
      though they all count toward when it sleeps.
11. A state that a bus can never enter costs me nothing.
12. Once a steady gap is learned, a device that chooses for itself never wakes to go deeper in gaps
    where that costs the board more than it saves. Bursts that repeat aren't a steady gap.

## Other rules
### Time and energy
- Time is counted in whole microseconds, up to about 36,000 years.
- A device draws the same power busy or idle, and while it enters a state or wakes. Neither of those
  can be interrupted, and both need its buses on.
- A bus's own requests run alongside those of its devices.
- A shutdown comes after everything else that's due at the same time. But `next(until)` includes
  `until`, so a request that's submitted after it has returned none may find one just begun.
- A state's `nanojoules` are charged when its shutdown begins. The report's saving can be negative.
- A report's counts stop at the largest Int, and its energies at about 10^25 joules.

### Choosing a state
- A gap is measured from when the device is free, with no setting for how requests arrive.
- A device's histogram of gaps takes under 256 bytes, and can read a gap as up to a third shorter
  than it was. Its weights are halved every 128 gaps, and a gap is remembered for at least 1,024
  more.
- Of two states that would have saved as much, a device takes the deeper.
- If history gives no reason to sleep, a device waits until the gap has outlasted the recorded ones
  and the state's break-even time.
- A move has to repay all that it adds to the board's energy, up to when the device is next on. It's
  charged for waking each bus from the deepest state that it could enter, even if its lulls never
  suit that, and for keeping it on through the deeper state's entry and its wake.
- A move that leaves too little room for a bus is also charged for what that bus was expected to
  save, unless another device's resting state would take that room anyway. Once a gap has outlasted
  the recorded ones, rule 5 comes first and that charge is dropped.

### Counting the buses
- A lull leaves out the time that a device stays on because none of its gaps could repay a sleep. A
  slow wake counts as part of the lull before it, though the bus is on for it.
- A bus's state is counted as soon as a lull is long enough for it or a deeper one, and given up
  after more than 32 requests without one. A long lull is waited for until as long again has passed,
  for up to 1,024 requests. Its devices go on paying for it meanwhile.
- A device only leaves room for the states that are counted. If it's idle, it plans again whenever
  those change.
- For rule 11, a state can be ruled out by a limit, a device with no states, or a reservation with
  no end that's no longer brief.

### Limits
- When a limit is tightened, a request may have to wait for the wakes that this begins. Otherwise
  rules 2 and 4 hold for the new limit from then on.
- After that, a sleeper may stay in a state that it could no longer enter, if its wake still fits
  and no other arrangement draws as little.
- A sleeper that's staying put for a bus that couldn't get back to sleep is freed when the limits
  are next shared. If a reservation wakes that bus, that's when the reservation next begins or ends.
- In a tree with more than one level of buses, each bus offers the one above it only two
  arrangements for each of its states, besides the bottom-up one: the cheapest, and the one in which
  all below it wakes quickest.

### Reservations
- One that couldn't be ready before the clock runs out is refused, even if it has no end.
- Before a reservation, nothing enters a state that can't repay by then or would leave no time
  asleep, and a lighter one is taken if that's worthwhile. A state that would just repay is allowed,
  and a done device's needn't repay.
- A wake that ends at a ready time is an event at that time. A request that's submitted before
  `next` has returned that event counts as held, though it waits for no time.
- Reserved time counts as busy, so the pauses within it aren't learned. The gap before it ends at
  the ready time, and once the wake has begun it's learned even if the reservation is then released.
- Reservations that touch or overlap count as one request, for a bus's lulls. Requests at or below
  the reserved device then count for nothing, and its neighbors' find the bus busy.
- A reservation with an end only has the limits shared afresh as a long request would, when its
  neighbors' requests keep finding the bus busy. One with no end also does once it's no longer
  brief: when it has lasted as long as the board's slowest move to a deeper state takes to repay, or
  for a minute. That goes by the states that could be entered when the reservation was made.
- The report counts just each device's own reservations. Its table shows them once any has been
  accepted.

### Being done
- It speaks for that device or bus alone, so a done bus waits until all that's below it has chosen
  to sleep. A wake or a shutdown that's under way finishes first, and its gaps are still learned.
- It takes the deepest state that fits its limits, its share of them, and the time until a
  reservation. It moves on at once if a deeper one comes to fit, or if it was asleep in a lighter
  one.
- A reservation, a change of limit or a wake for something below doesn't end it, and saying it twice
  is the same as once.
- Rule 5 comes first, so it may rest for good in a lighter state where the board then draws strictly
  less. It also stays put while its bus is in a state that a tightened limit wouldn't let it enter
  again.
- A bus that sleeps because I'm done with it is counted for its lightest state, however short the
  lull.
