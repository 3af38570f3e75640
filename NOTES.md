# Notes

## Rules that must always hold
They hold whatever I reserve, release or say that I'm done with, and whatever a bus could save.
README.md explains the words that they use.

1. A device is never accessed while it or any bus above it is asleep, or on its way in or out of
   sleep.
2. No state is chosen whose total wake time, parents included, exceeds a limit that I stated.
3. My requests run exactly once, and in the order that I gave them to the device.
4. None of my requests waits for power for longer than my limit.
5. A board that I leave alone comes to rest, and never draws more for having shared a limit:
   - It draws no more than if everything, from the bottom up, took the deepest state that the limits
     allow.
   - A device or bus rests in a lighter state than that only as part of an arrangement that draws
     strictly less.
   - One bus with devices directly on it draws no more than the best arrangement that the limits
     allow it to enter.
   - This holds after a limit is changed too, even if a device has to wake and enter a lighter state.
   - It applies once the reservations that have an end are over. A device that's reserved with no end
     counts as having no states, until I release it.
6. The report tells me the energy that was really used, even if sleeping made it worse.
7. From a reservation's ready time until it ends or I release it, its device and every bus above it
   are on.
8. Nothing is woken for a reservation earlier than it has to be, or kept on for one that's over.
9. My own program can be proved never to panic or hang, as README.md says.
10. A device counts each state of each bus above it that the recent lulls suit and that the bus
    could enter, whether the device is busy or idle. There are two exceptions:
    - Going straight to a state isn't charged for the room that it takes from a bus. Only a move is.
    - On a very long chain, speed outranks counting every state when a device picks its own. If ten
      or more arrangements of its buses are each best for some gap, it picks by the deepest alone,
      though they all count toward when it sleeps.
11. A state that a bus can never enter costs me nothing.
12. Once a steady gap is learned, a device that chooses for itself never wakes to go deeper in gaps
    where that costs the board more than it saves. Bursts that repeat aren't a steady gap.

## Other rules
- A gap is measured from when the device is free, with no setting for how requests arrive.
- A shutdown under way counts against the limit, so a state's entry time has to fit too.
- The worthwhile state is the one that's expected to save most, counting the buses, and the deeper
  in a tie.
- A move to a deeper state has to repay all that it adds to the board's energy, up to when the device
  is next on.
- A move is charged for the deepest state that each bus could enter, even if its lulls never suit
  that.
- A move that leaves too little of a limit for a bus is also charged for what that bus was expected
  to save, unless another device's resting state would take that room anyway. Once a gap has outlasted
  the recorded ones, rule 5 comes first and that charge is dropped.
- Order is the order of arrival at each device.
- After a limit is tightened, a sleeper may stay in a state that it could no longer enter, if its
  wake still fits and no other arrangement draws as little.
- When a limit is tightened, whatever is too deeply asleep begins to wake at once, and a request may
  have to wait for that. Otherwise rules 2 and 4 hold for the new limit from then on.
- A limit covers the wait for power, and not the wait behind the device's earlier requests.
- A bus can have requests and a limit of its own. Its requests run alongside those of its devices.
- A device draws the same power busy or idle, and while it enters a state or wakes. Neither of those
  can be interrupted, and both need its buses on.
- A state's `nanojoules` are charged when its shutdown begins. The report's saving can be negative.
- A shutdown comes after everything else that's due at the same time. But `next(until)` includes
  `until`, so a request that's submitted after it has returned none may find one just begun.
- A wake that ends at a ready time is an event at that time. A request that's submitted before `next`
  has returned that event counts as held, though it waits for no time.
- A reservation that couldn't be ready before the clock runs out is refused, even if it has no end.
- Before a reservation, a state that would just repay its cost is allowed, unless it would leave no
  time asleep. For a device that I'm done with, it only has to leave some time asleep.
- A gap before a reservation ends at the ready time. Once the wake has begun, it's learned even if
  the reservation is then released.
- Reservations that touch or overlap count as one request, for a bus's lulls. Requests at or below
  the reserved device then count for nothing, and its neighbors' find the bus busy.
- A reservation with an end only has the limits shared afresh as a long request would, when its
  neighbors' requests keep finding the bus busy. One with no end also does once it's no longer brief:
  when it has lasted as long as the board's slowest move to a deeper state takes to repay, or for a
  minute. That goes by the states that could be entered when the reservation was made.
- A device or bus that I'm done with goes to its deepest state as soon as its work is over and all
  that's below it is asleep, until I next submit a request at or below it. Rules 1 to 8 come first,
  so that's the deepest state that fits its limits, its share of them, and the time until a
  reservation. It moves on at once if a deeper one comes to fit.
- Only a request ends that. A reservation, a change of limit or a wake for something below doesn't.
- Sharing a limit outranks saying that I'm done, so the device may rest in a lighter state where the
  board then draws strictly less. A done sleeper also stays put while its bus is in a state that a
  tightened limit wouldn't let it enter again.
- A sleeper that's staying put for a bus that couldn't get back to sleep is freed when the limits are
  next shared. If a reservation wakes that bus, that's when the reservation next begins or ends.
- Time is counted in whole microseconds, up to about 36,000 years.
- A report's counts stop at the largest Int, and its energies at about 10^25 joules.
