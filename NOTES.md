# Notes

## Open questions about the spec
None.

## Rules that must always hold
1. Each of my node's stamps is later than its last, even if my time jumps backwards or I resume from
   my last stamp.
2. When I accept a stamp, the one that I get back is later than it.
3. A new stamp is never behind the time that I supplied.
4. A new stamp is at most my limit ahead of the time that I supplied, unless that has gone backwards
   or I've resumed from a stamp that's further ahead.
5. I'm refused a stamp only for a peer beyond my limit, a full counter that can't move on (rule 13) or,
   under a ceiling, a time that no confirmed ceiling covers. The first of those that applies is
   reported, and my clock is unchanged.
6. Nodes with different identifiers never issue the same stamp, and all agree on the order of stamps.
7. Every step takes constant time, and no time, stamp or ceiling can crash it.
8. I can't copy a clock, or change it except by its methods.
9. A stamp or a ceiling that I've saved as bytes or JSON is read as the same one by every later version.
10. Wherever I crash, even between saving and confirming, once I recover from the greatest ceiling that
    I saved, every new stamp is later than all that I issued or accepted before, whatever times I supply.
    That covers the stamps from before my clock ran under a ceiling only once I've saved one of that
    clock's offers. Until then, I restart from my saved stamp.
11. Under a ceiling, I get the same stamps as without one, up to and including the ceiling's time, and
    none until I've confirmed one. A call that needs a later time is refused with an offer, and succeeds
    once I confirm that.
12. Recovery is refused until my time is past the ceiling, so even repeated crashes can't push my stamps
    ahead of my time.
13. A stamp whose counter would overflow, whether mine or the peer's, moves on to the next microsecond
    with counter 0, so it's later than my last one and than the one that I received. It can't move on
    from the latest possible time (rules 1 and 2), or from exactly my limit ahead, where the limit wins
    (rule 4). That stays an overflow until my time moves on: with a limit of 500, 10,500#4,294,967,295 is
    refused at 10,000, and accepted at 10,001.
14. Moving on changes no other stamp: a call whose counter doesn't overflow gets the one that it always
    did from that state of my clock.
15. With README.md's ceiling example, each of my node's stamps is later than all that it issued or
    accepted before, however its processes overlap, crash or restart, provided that I keep its ceiling
    intact and only call it new when it is.
16. The example refuses to start, and issues nothing, if it finds no ceiling and I haven't said that the
    node is new, or if I've said so and it has one, which it leaves alone. It recovers from a ceiling
    that any earlier version of the example saved, though not through a link to the file (rule 15).
17. The example never lowers a saved ceiling, in whatever order I save its offers.

## Other rules
- The limit is measured from the time that I supply alone, even after a recovery. So if my time jumps
  back by more than the limit, I refuse healthy peers until it recovers.
- Resuming from a stamp doesn't apply the limit.
- A nearly full counter is no reason to refuse a peer.
- If my clock is already beyond the limit, because my time went back or I resumed from further ahead,
  a full counter moves on, and my time then takes a microsecond longer to catch up. One that's exactly
  at the limit is refused even if my time has gone back, since my clock doesn't remember earlier times.
- An overflow's text names no wait. It says that the counter is full at a time that's exactly `max_ahead`
  ahead, or that's the latest possible, and gives the second reason when both are true.
- My own time is trusted, however far it jumps. The only way to stamp near the right time before that
  catches up is as a new node, whose stamps needn't be later than the old one's.
- An identifier that holds a NaN is refused, even in a stamp that an earlier version saved.
- A reserve can't be negative.
- An offer is the time that the stamp needs plus the reserve, or the latest possible time if the sum
  would pass it.
- Asking whether a save is due never changes my clock. I get the offer for a local event, unless a
  ceiling is confirmed and either more than half the reserve is left between that event's time and the
  ceiling, or the offer wouldn't raise it.
- With a full counter, an offer goes by the time that the stamp would move on to. If it can't move on,
  asking goes by the time at which the counter ran out.
- Confirming a ceiling that's no higher than my clock's changes nothing.
- A recovered clock has the ceiling that I gave it and no last stamp. Its stamps are at least a
  microsecond past that ceiling, with counters that start from 0 as usual.
- The example gives a new node a ceiling as soon as it starts, so I start it the ordinary way from then
  on, even if it never stamped.
- If its ceiling is removed or damaged while the example runs, each call that has to save fails, since it
  can't tell whether the save would lower it.
