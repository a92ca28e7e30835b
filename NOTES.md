# Notes

## Open questions about the spec
- **Is a peer too far ahead of the supplied time, or of the clock?** We measure from the supplied
  time alone, so that peers can't drag a clock ahead one limit at a time. So a node whose own time
  has jumped back by more than the limit refuses healthy peers until its time recovers.
- **What if a saved stamp is beyond the limit,** as after the limit is lowered? The spec wants both
  increasing stamps and stamps within the limit, and here only one can hold. We keep the order, and
  treat it like a time that has gone backwards. So a node that resumes from a peer's stamp that's a
  year ahead, found in a shared log, is refused by its other peers for a year. `resume` could take the
  time and fail instead, but then a node whose time was lost in a restart would need a way around that.
- **Should a peer's nearly full counter be refused?** We accept it, since the spec only refuses a
  distant peer or an overflow. So one faulty or hostile peer can stop all of a node's events, with one
  message for each `max_ahead` of time, and the node's last stamps can jam its own peers. Refusing
  counters above 2^31, say, would leave room for local events, but a peer could then push a node's
  stamps over that mark, and have the others refuse them.
- **Should a node's own time be checked?** We trust it, as a stamp can't be behind the supplied time.
  So one call with a time a year ahead has peers refuse the node for a year, even after a restart.
  `tick` could refuse a large jump, but it can't tell one from a long sleep.

## Rules that must always hold
1. Each of my node's stamps is later than its last, even if my time jumps backwards or I resume from
   my last stamp.
2. When I accept a stamp, the one that I get back is later than it.
3. A new stamp is never behind the time that I supplied.
4. A new stamp is at most my limit ahead of the time that I supplied, unless that has gone backwards
   or I've resumed from a stamp that's further ahead.
5. I'm refused only for a peer beyond my limit or a counter that would overflow, and then my clock is
   unchanged.
6. Nodes with different identifiers never issue the same stamp, and all agree on the order of stamps.
7. Every step takes constant time, and no time or stamp can crash it.
8. I can't copy a clock, or change it except by its methods.
9. A stamp that I've saved as bytes or JSON is read as the same stamp by every later version.
