# Reviews

## 2027-01-06, at 20a0dd7
**No bug found.** Times below are in microseconds, a stamp is time#counter, and TOP is 4,294,967,295.

### What was tried
- 2.2 million calls of both clocks, against a model written for this review. They had many ties, full
  counters, times that go back, the first and last times, limits and reserves from zero to the largest,
  restarts, crashes and moves to a ceiling. Every answer matched.
- Identifiers of 18 types, with their extreme values and a Text of 20 MB, for order, JSON and bytes.
- Ceilings that were cut short, zeroed or doubled, and JSON with odd times, or missing or repeated fields.
- README.md's ceiling example, added to a new project and released, with its file empty, cut short, a
  folder or a link. A loop of its helpers was killed 200 times, and all 2.9 million stamps were in order.
- Eight tasks that share a clock, whose 1.6 million stamps all differed, and more ways to copy or alter one.

### For the owner to decide
README.md or NOTES.md names each of these gaps, or the assumption behind it. Worst first:

1. **One faulty peer can still stop writes, by staying exactly at the limit.** With a limit of 500, at
   10,000, receive 10,500#4,294,967,294. An event at 10,000 then fails with `CounterOverflow`, and one at
   10,001 succeeds. The wait is one step of the *supplied* time, which may be much more than a
   microsecond. With times in whole milliseconds, a limit of 500 ms and one such message at the start of
   each millisecond, all 10,000 events in a second were refused. The last ticket asked for a stamp here,
   and SPEC.md's limit rules one out. This is the open question in NOTES.md.
2. **The ceiling example takes a missing file to mean a new node.** Its path is relative. Run in one
   folder, it issued a stamp at 36.880840 s. Started next in another folder, the same node issued one at
   36.683155 s, with no warning. Should an example that users copy need to be told that a node is new?
3. **One wrong time of your own lasts, even through a crash.** After one event at a time a year ahead, a
   peer refused the node's next stamp. A ceiling from one `offer` at such a time made `recover` refuse
   until that year had passed. README.md gives no way out but waiting.
4. **Restarting in the wrong way gives wrong stamps with no warning.** Two new clocks that were given the
   old ceiling by `confirm`, in place of `recover`, both issued 10,400#1. A node that had issued 12,900#0,
   and recovered from its older ceiling 12,001, issued 12,002#0. One that resumed from a peer's 90,000#0,
   at 10,000 with a limit of 500, issued 90,000#1.
5. **`CounterOverflow` names too long a wait.** In the first case of 1, its text says that the counter has
   run out until the time is past 10,500, but the call succeeds at 10,001.

## 2027-01-06, second review, at 95d973e
**One bug, in README.md's ceiling example.** None was found in the package's own calls.

### The bug
**If a node's new process starts before its old one has ended, the example can recover from an
out-of-date ceiling, and its stamps go back with no warning.** That happens in a restart where the old
process takes a moment to finish its work.
- **Input.** Use the example's `start`, `raise`, `stamp` and `receive` as they are, in an empty folder.
  Process A calls `start` and `stamp`, sleeps 900 ms, receives a stamp from "lima" that's 240 ms ahead
  (the limit is 250 ms), and exits. Process B is launched 50 ms after A, and calls `start` and `stamp`.
- **The right answer.** B's stamp is later than all of A's, or else B refuses to start. SPEC.md says that
  each node's stamps strictly increase, and README.md says to recover from the greatest ceiling that was
  saved. The node never has two clocks, since A has exited before B's `start` returns. Nothing says that
  A has to end before B is launched.
- **What it did,** in seconds past the minute. A saved the ceiling 3.023193, and B logged that it was
  waiting for that. A then saved a higher one, issued **3.164878#1**, and exited at 2.926. B's `start`
  returned at 3.077, and it issued **3.077395#0**, which is also before the stamp that A had accepted.
  Five runs out of five went back like this. With B launched after A's exit, the order was right.

### What else was tried
- The example's helpers on a simulated machine, in 107,211 runs with power losses, kills, disk faults and
  jumps of the date. All stamps were in order. With `durable: false` in the save, the same test failed.
- This version beside the one before the ticket, for 2 million calls of both clocks from the same states.
  Every stamp that the old one gave was unchanged. Stamps from ff33730 and ceilings from be91a51 were
  read, and be91a51's demo and tests/ still pass `stet check`.
- The tests as JavaScript, as Wasm and optimized. All that can run there passed.
- The advice on choosing a reserve, at exactly its bound, for 5,000 drawn settings with a peer at the
  limit. No call was refused for the ceiling, though many were with a reserve 8 microseconds shorter.
- A NaN inside a List, an array, a tuple, a Box or a Frozen, or put into an existing stamp. Each panicked.
- JSON times with offsets, nanoseconds and a leap second, odd text as identifiers, and stamps read with
  the wrong type of identifier.
- More than 2^32 events at one time, which moved on in order, and a peer's identifier of 10 MB, which
  didn't slow `receive`.

### For the owner to decide
These add to the five above, and use the same notation. Worst first:

1. **Two tasks that save can undo a ceiling,** as README.md warns. With a limit of 500 and a reserve of
   1,000, asks at 10,000 and 10,400 offered 11,000 and 11,400. Both were confirmed, and the node issued
   11,300#1. Recovered from 11,000, as it is if that save lands last, it issued 11,001#0. The example's
   `raise` doesn't skip a lower offer, so it isn't safe to copy for tasks that share a clock.
2. **A damaged ceiling can be read as a lower one.** README.md leaves keeping it safe to the user. Of the
   88 one-bit changes to one ceiling's bytes, 23 read as an earlier time, and so did 18 of the 304 to its
   JSON. With 19,000 changed to 18,000, a node that had issued 18,400#1 recovered and issued 18,100#0.
3. **With the limit turned off, one message stops a node for good.** With the largest Duration as the
   limit, a clock accepted the latest possible time with counter 4,294,967,294. An event ten years later
   failed with `CounterOverflow`, and so did one after resuming from that last stamp with a limit of
   500 ms. README.md names this overflow, but gives no upper bound for `max_ahead`.
