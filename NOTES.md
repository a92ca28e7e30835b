# Notes

## Open questions about the spec
None.

## Rules that must always hold
1. Each of my node's stamps is later than all that it has issued or accepted, even if my time jumps
   backwards or I resume from my last stamp.
2. A new stamp is never behind the time that I supplied. It's at most my limit ahead of that time, unless
   my time has gone backwards or I've resumed from a stamp that's further ahead.
3. I'm refused a stamp only for one of these reasons. The first that applies is reported, and my clock is
   unchanged.
   - The peer's stamp is beyond my limit.
   - A full counter, mine or the peer's, can't move on. A stamp whose counter would overflow *moves on* to
     the next microsecond with counter 0, even if my clock is already beyond the limit. It can't from the
     latest possible time (rule 1), or from exactly my limit ahead (rule 2), even if my time has gone back.
     With a limit of 500, 10,500#4,294,967,295 is refused at 10,000, and accepted at 10,001.
   - Under a ceiling, no confirmed ceiling covers the stamp's time.
4. Nodes with different identifiers never issue the same stamp, and all agree on the order of stamps.
5. Every step takes constant time, and no time, stamp or ceiling can crash it.
6. I can't copy a clock, or change it except by its methods.
7. A stamp or a ceiling that I've saved as bytes or JSON is read as the same one by every later version.
   The exception is a stamp whose identifier holds a NaN, which is refused (rule 4).
8. Under a ceiling, I get the same stamps as without one, up to and including the ceiling's time, and
   none until I've confirmed one. A call that needs a later time is refused with an offer, and succeeds
   once I confirm that.
9. Wherever I crash, even between saving and confirming, once I recover from the greatest ceiling that
   I saved, every new stamp is later than all that I issued or accepted before, whatever times I supply.
   That covers the stamps from before my clock ran under a ceiling only once I've saved one of that
   clock's offers. Until then, I restart from my saved stamp.
10. Recovery is refused until my time is past the ceiling, so even repeated crashes can't push my stamps
    ahead of my time.
11. With README.md's ceiling example, rule 1 holds however my node's processes overlap, crash or restart,
    provided that I keep its ceiling intact and only call it new when it is.
12. The example refuses to start, and issues nothing, if it finds no ceiling and I haven't said that the
    node is new, or if I've said so and it has one, which it leaves alone. It recovers from a ceiling
    that any earlier version of the example saved, though not through a link to the file (rule 11).
13. The example never lowers a saved ceiling, in whatever order I save its offers. So if the file vanishes
    or can't be read as a ceiling while the example runs, each call that has to save fails.

## Other rules
- The limit is measured from the time that I supply alone. So if my time jumps back by more than the
  limit, I refuse healthy peers until it catches up.
- An overflow's text names no wait. It says that the counter is full at a time that's exactly `max_ahead`
  ahead, or that's the latest possible, and gives the second reason when both are true.
- When I ask for an offer, what's left of the reserve is measured from the time that a local event's stamp
  would have. If that event would overflow, asking goes by the time of the full counter.
- A recovered clock has the ceiling that I gave it, and its counters start from 0 as usual.
- The example gives a new node a ceiling as soon as it starts, so I start it the ordinary way from then
  on, even if it never stamped.
