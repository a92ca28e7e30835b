# The fine print
This page goes on from [README.md](README.md), which has the examples, and says what's proved.

## The calls
| `HybridClock` | What it does |
|-|-|
| `HybridClock<Node>.new(node, max_ahead)` | Starts a clock for a node that has never issued a stamp. |
| `HybridClock<Node>.resume(node, max_ahead, saved)` | Starts a clock whose stamps all come after `saved`. |
| `clock.tick(now)` | Returns a stamp for a local event. It may fail with `CounterOverflow`. |
| `clock.receive(peer, now)` | Returns a stamp that's later than the peer's. It may fail with `TooFarAhead`, which says how far, or `CounterOverflow`. |
| `clock.last` | Holds the last stamp that it issued or resumed from, if there is one. |

| `CeilingClock` | What it does |
|-|-|
| `CeilingClock<Node>.new(clock, reserve)` | Takes over a new or resumed `HybridClock`. It issues nothing until a ceiling is confirmed. |
| `CeilingClock<Node>.recover(node, max_ahead, reserve, saved, now)` | Starts a clock whose stamps are all at least a microsecond past the ceiling `saved`. It fails with `TooSoonToRecover` until `now` is past that too. |
| `clock.offer(now)` | Returns a ceiling to save if none is confirmed, or if at most half the reserve is left and it would raise the clock's. It changes nothing. |
| `clock.confirm(ceiling)` | Allows stamps up to and including that time. One that's no higher than the clock's changes nothing. |
| `clock.tick(now)`, `clock.receive(peer, now)` | Work as above, but may also fail with `NeedsCeiling`. Save and confirm its `offer`, and call again. |
| `clock.last`, `clock.ceiling` | Hold the last stamp and the highest confirmed ceiling, if there are any. A recovered clock starts with no last stamp. |

A negative limit or reserve is a panic. Make one that comes from outside with `Limit.of(duration)` or
`Reserve.of(duration)`, which return none instead.

A clock can't be copied, but tasks can share one through a port, as in
`shared port Stamps = HybridClock<Int> { tick, receive }`. For a `CeilingClock`, list `offer` and `confirm` too.

## Stamps and identifiers
A stamp's time is a Moment, in microseconds, and its counter has 32 bits. `Node` is any ordered type that
owns its data and can be copied, such as Int, Text or a record that `is Ordered`. Stamps can be printed, and
written as JSON or bytes, if their nodes can. **None of those forms sorts as stamps do.** A `Ceiling` has
just a `time`, is ordered by it, and can be written as JSON or bytes.

An identifier can't hold a NaN, which has no place in an order. A stamp with one isn't read from JSON or
bytes, and it's a panic to build such a stamp or to start a clock with one.

## The limit
A stamp that's exactly `max_ahead` ahead is accepted, and so is one from any time in the past.

With a limit so large that it refuses nobody, a peer can send the latest possible time with a nearly full
counter. Once that's full, every event fails with `CounterOverflow`, even if you resume from your last stamp
with a smaller limit.

`resume` doesn't apply the limit. So a stamp that this node hasn't accepted, such as the greatest in a log
that several nodes write to, has to go to `receive`. Otherwise one peer's wrong time becomes yours, and the
others refuse you too.

## Full counters
When a stamp's counter would overflow, the stamp *moves on* to the next microsecond with counter 0, and later
stamps count on from there. That goes for your counter and a peer's, with either clock. It can't move on from
a time that's exactly `max_ahead` ahead of `now`, or from the latest possible time. The call then fails with
`CounterOverflow`, which gives that time. You needn't wait for it, since an overflow at the limit is over
once `now` is a microsecond later.

So a peer that sends a full or nearly full counter usually costs you just a microsecond. But if its stamp is
exactly `max_ahead` ahead, your events can fail until `now` changes, and it can do that again by sending
more. If you supply whole milliseconds, each such message can cost you a whole one. With a limit of zero,
a full counter at `now` is refused.

## Choosing a reserve
An offer is the time that the stamp needs, after any moving on, plus the reserve. It stops at the latest
possible time. You save about twice in each reserve, so a longer one means fewer saves, but a longer wait
after a crash. A short one is just as safe.

If you call `offer` and confirm what it returns, your next call with the same `now` isn't refused for the
ceiling. For `receive`, that needs a reserve of at least twice the limit. It covers just that one call, so a
batch, or tasks that share a clock, still have to handle `NeedsCeiling`.

For no call to be refused while you save in the background, half the reserve has to cover `max_ahead`, your
slowest save and the time between two calls of `offer`. So with a limit of 500 ms, saves of up to 100 ms and
a call every 400 ms, choose 2 s.

## Saving a ceiling
An offer that was kept for a while may be below the saved ceiling, so the example saves the greater of the
two. It goes by the file and not by `clock.ceiling`, and saves even if the file is high enough, since a save
that failed may have replaced the file without reaching the disk. If the file vanishes while the example
runs, each call that has to save fails.

Only one task may save. If two save to one file, the lower ceiling can land last, even if each reads the
file first.

To move a running node to a ceiling, pass its resumed clock to `CeilingClock.new`. Until you've saved one of
that clock's offers, keep your saved stamp, and restart from that. An older ceiling says nothing about stamps
that were issued without one.

## Recovering
Always use `recover`. A new clock that's given the old ceiling by `confirm` can repeat stamps.

Your time has to pass the saved ceiling first. That takes at most the reserve plus `max_ahead` from the
crash, including the time that you were down. It's longer by as much as your time has gone back, or as a
stamp that you resumed from was beyond the limit, and by a microsecond if a stamp then moved on. `offer`
trusts your time too, so if you save an offer that's a year ahead, that node can't recover for a year.

If your time was lost in the crash, and starts again from 1970, say, recovery is refused until the time has
been set. Keep trying, and don't fall back on a new clock, which could repeat stamps. If the time goes back
after you've recovered, your stamps stay past the old ceiling, but you refuse peers that are more than
`max_ahead` ahead of that wrong time.

## Starting the example
A missing ceiling may just be in another folder, or on a disk that isn't mounted. So without `--new`, the
example refuses to start, and says where it looked. With `--new`, it refuses if there's a ceiling. If a
node's ceiling is lost for good, give the machine a new identifier, as in the next section.

The example takes a lock before it reads the ceiling, and holds it until its `Node` is dropped or the process
ends, however that happens. So a new process waits for the old one, and there's nothing to clean up after a
crash. Keep the lock's file beside the ceiling, and don't remove it, or a second process could get in. The
example refuses a ceiling that's a symbolic link for the same reason, so link its folder instead. A process
that takes no lock, such as an older build of yours, has to be stopped first.

## After a wrong time
Say your machine's time was briefly a year ahead. Once it's corrected, peers refuse the node's stamps, and
recovery from its ceiling is refused, for a year. Don't lower or remove the ceiling, call the node new, or
resume from an older stamp, since it could then repeat stamps. To stamp today, make the machine a new node:

1. Correct the time, and stop all of the old node's processes.
2. Choose an identifier that no node has ever used, such as "oslo-2".
3. Start it as new, with a ceiling of its own. In the example, change `id`, `file` and `lock_file`, and pass
   `--new` once. With no ceiling, use `HybridClock.new`. Don't resume or recover from what the old node saved.
4. Keep the old ceiling, or the old last stamp. That identifier can only be used again by starting from it.

No stamp is repeated, since the identifiers differ. All nodes still agree on one order, and the new node's
stamps increase, and are later than all that it accepts. **You give up the order between the two nodes:**
- **The machine's new stamps needn't be later than those that it issued or accepted before.** For a year,
  they sort before the ones from the wrong time. Where the greatest stamp wins, a write with one of those
  beats every newer write, so find such writes and stamp them again.
- **A cause from before the change can sort after its effect.** For the old node's good stamps, you can
  prevent that by passing the greatest to the new node's `receive` before it stamps anything else. Those from
  the wrong time are refused as `TooFarAhead`, by the new node too.
