# Reviews

## 2027-01-06, at 20a0dd7
**No bug found.** Times below are in microseconds, a stamp is time#counter, and TOP is 4,294,967,295.

### What was tried
- 2.2 million calls of both clocks, against a model written for this review. They had many ties, full
  counters, times that go back, the first and last times, limits and reserves from zero to the largest,
  restarts, crashes and moves to a ceiling. Every answer matched.
- Identifiers of 18 types, with their extreme values and a Text of 20 MB, for order, JSON and bytes.
- Ceilings that were cut short, zeroed or doubled, and JSON with odd times, or missing or repeated fields.
- README.md's ceiling example, added to a new project and released, with its file empty, cut short, a
  folder or a link. A loop of its helpers was killed 200 times, and all 2.9 million stamps were in order.
- Eight tasks that share a clock, whose 1.6 million stamps all differed, and more ways to copy or alter one.

### For the owner to decide
README.md or NOTES.md names each of these gaps, or the assumption behind it. Worst first:

1. **One faulty peer can still stop writes, by staying exactly at the limit.** With a limit of 500, at
   10,000, receive 10,500#4,294,967,294. An event at 10,000 then fails with `CounterOverflow`, and one at
   10,001 succeeds. The wait is one step of the *supplied* time, which may be much more than a
   microsecond. With times in whole milliseconds, a limit of 500 ms and one such message at the start of
   each millisecond, all 10,000 events in a second were refused. The last ticket asked for a stamp here,
   and SPEC.md's limit rules one out. This is the open question in NOTES.md.
2. **The ceiling example takes a missing file to mean a new node.** Its path is relative. Run in one
   folder, it issued a stamp at 36.880840 s. Started next in another folder, the same node issued one at
   36.683155 s, with no warning. Should an example that users copy need to be told that a node is new?
3. **One wrong time of your own lasts, even through a crash.** After one event at a time a year ahead, a
   peer refused the node's next stamp. A ceiling from one `offer` at such a time made `recover` refuse
   until that year had passed. README.md gives no way out but waiting.
4. **Restarting in the wrong way gives wrong stamps with no warning.** Two new clocks that were given the
   old ceiling by `confirm`, in place of `recover`, both issued 10,400#1. A node that had issued 12,900#0,
   and recovered from its older ceiling 12,001, issued 12,002#0. One that resumed from a peer's 90,000#0,
   at 10,000 with a limit of 500, issued 90,000#1.
5. **`CounterOverflow` names too long a wait.** In the first case of 1, its text says that the counter has
   run out until the time is past 10,500, but the call succeeds at 10,001.
