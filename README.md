# hlc
A hybrid logical clock for Stet programs. It stamps events on machines whose clocks disagree, so that
causes sort before their effects and stamps stay close to physical time. You supply the time, so the
package itself reads no clock, file or network.

Add it with `stet add PATH/TO/THIS/FOLDER local/hlc`, and then:

```stet
import local/hlc { HybridClock }

fn main() {
  var oslo = HybridClock<Text>.new("oslo", max_ahead: 500ms)
  var lima = HybridClock<Text>.new("lima", max_ahead: 500ms)

  sent = oslo.tick(Clock.now())
  received = lima.receive(sent, Clock.now() - 200ms) catch e {  // Lima's time is behind.
    Log.line("dropped a message: {e}")
    return
  }

  Console.print("{sent < received}")  // true
}
```

demo/main.stet is a longer example, with replicas that exchange JSON, refuse a peer and restart.

| Call | What it does |
|-|-|
| `HybridClock<Node>.new(node, max_ahead)` | Starts a clock for a node that has never issued a stamp. |
| `HybridClock<Node>.resume(node, max_ahead, saved)` | Starts a clock whose stamps all come after `saved`. |
| `clock.tick(now)` | Returns a stamp for a local event. It may fail with `CounterOverflow`. |
| `clock.receive(peer, now)` | Returns a stamp that's later than the peer's. It may fail with `TooFarAhead` or `CounterOverflow`. |
| `clock.last` | The last stamp that it issued or resumed from, if there is one. |

A `Stamp<Node>` has a `time` (a Moment, in microseconds), a 32-bit `counter` and a `node`, and `<`
compares them in that order. A stamp that sorts first needn't have caused a later one. `Node` is any
ordered type that owns its data and can be copied, such as Int, Text or a record that `is Ordered`.
Stamps can be printed, and written as JSON or bytes, if their nodes can. None of those forms sorts as
stamps do.

When a stamp's counter would overflow, it *moves on* to the next microsecond with counter 0, and later
stamps count on from there. That goes for your counter and a peer's, with or without a ceiling. You only
get `CounterOverflow` if the full counter's time is exactly `max_ahead` ahead of `now`, where moving on
would cross the limit, or is the latest possible time.

An identifier can't hold a NaN, which has no place in an order. A stamp with one isn't read from JSON
or bytes, and it's a panic to build such a stamp or to start a clock with one.

## Using it safely
- **Give each node its own identifier, and one clock.** A clock can't be copied. Tasks can share one
  through a port, as in `shared port Stamps = HybridClock<Int> { tick, receive }`.
- **Save a stamp before you use it,** or the last of a batch, and resume from the greatest one that this
  node has issued or accepted. Resuming from an older stamp can repeat those that came after it. To
  save far less often, use a ceiling, as below.
- **`resume` doesn't apply the limit.** So pass a stamp that this node hasn't accepted, such as the
  greatest in a log that several nodes write to, to `receive`. Otherwise one peer's wrong time becomes
  yours, and the others refuse you too.
- **Set `max_ahead` above the most that your machines' times can differ.** It can't be negative. A
  stamp that's exactly that far ahead is accepted, and so is one from any time in the past.
- **Don't apply a message whose stamp was refused.** You can offer it again later. `TooFarAhead` says
  how far ahead it was, and `CounterOverflow` gives the full counter's time. You needn't wait for that
  time: an overflow at the limit is over once `now` is a microsecond later.
- **Your own time is trusted.** If you once supply a time far in the future, your stamps stay there,
  and peers refuse them, until real time catches up. To stamp sooner, see
  [After a wrong time](#after-a-wrong-time).
- **Peers aren't authenticated.** One that sends a full or nearly full counter usually just costs you a
  microsecond. But if its stamp is exactly `max_ahead` ahead, your events can fail until `now` changes,
  and it can do that again by sending more. With a limit of zero, a full counter at `now` is refused.

## Surviving a crash without saving every stamp
A *ceiling* is a time that your stamps won't pass. A `CeilingClock` offers you one now and then, a
*reserve* ahead of its stamps. You save it and confirm it, and after a crash you recover from it.

```stet
import error
import io
import json
import tasks
import local/hlc { Stamp }
import local/hlc/ceilings { Ceiling, CeilingClock, NeedsCeiling }

const max_ahead = 250ms
const reserve = 1s
const id = "oslo"
const file: Path = "oslo.ceiling"
const lock_file: Path = "oslo.lock"

// The lock keeps the node's other processes waiting, so it has to last as long as the clock does.
type Node { clock: CeilingClock<Text>, lock: io.Lock }

fn read_ceiling() -> Ceiling { json.decode<Ceiling>(io.read(file)) }

fn start(is_new: Bool) -> Node {
  if io.stat_no_follow(file) is some(found) {
    if is_new { fail error.other("the node isn't new, since it has {file}") }
    if found.kind is :link {
      fail error.other("{file} is a link. Start where the file really is")
    }
  } else if not is_new {
    fail error.other("found no {file} from {io.real_path(".")}. If the node is new, pass --new")
  }

  lock = io.lock(lock_file)  // Until this returns, another process may save a ceiling.

  // A new node has issued nothing, so it can recover from any time.
  if is_new {
    io.save_new(file, json.encode(Ceiling { time: Moment.epoch() }))
  }

  saved = read_ceiling()
  loop {
    clock = CeilingClock<Text>.recover(id, max_ahead, reserve, saved, Clock.now()) catch e {
      Log.line("waiting: {e}")
      if tasks.sleep(reserve / 2) is not :woke { fail e }
      continue
    }

    return Node { clock, lock }
  }
}

fn raise(edit node: Node, offer: Ceiling) {
  // An offer that comes late mustn't lower the ceiling. It's on the disk when this returns.
  io.save(file, json.encode(max(offer, read_ceiling())))
  node.clock.confirm(offer)
}

fn stamp(edit node: Node) -> Stamp<Text> {
  now = Clock.now()
  if node.clock.offer(now) is some(offer) { raise(edit node, offer) }
  node.clock.tick(now)
}

fn receive(edit node: Node, peer: Stamp<Text>) -> Stamp<Text> {
  now = Clock.now()
  node.clock.receive(peer, now) catch NeedsCeiling(refusal) {
    raise(edit node, refusal.offer)
    node.clock.receive(peer, now)
  }
}

// Pass --new the first time. However you stop it, the next run's stamps are later.
fn main() {
  var node = start(is_new: Env.args().any(arg => arg == "--new"))
  Console.print("{stamp(edit node)}")

  peer = Stamp<Text> { time: Clock.now() + 200ms, counter: 0, node: "lima" }
  Console.print("{receive(edit node, peer)}")
}
```

| Call | What it does |
|-|-|
| `CeilingClock<Node>.new(clock, reserve)` | Takes over a new or resumed `HybridClock`. It issues nothing until a ceiling is confirmed. |
| `CeilingClock<Node>.recover(node, max_ahead, reserve, saved, now)` | Starts a clock whose stamps are all past the ceiling `saved`. It fails with `TooSoonToRecover` until `now` is past that too. |
| `clock.offer(now)` | Returns a ceiling to save if none is confirmed, or if at most half the reserve is left and it would raise the clock's. It changes nothing. |
| `clock.confirm(ceiling)` | Allows stamps up to and including that time. One that's no higher than the clock's changes nothing. |
| `clock.tick(now)`, `clock.receive(peer, now)` | As above, but they may also fail with `NeedsCeiling`. Save and confirm its `offer`, and the same call succeeds. |
| `clock.last`, `clock.ceiling` | The last stamp and the highest confirmed ceiling, if there are any. A recovered clock starts with no last stamp. |

A `Ceiling` has a `time`, is ordered by it, and can be written as JSON or bytes. If a stamp would move
on, the offer goes by the time that it would move on to. If your program limits the files that it may
use, `stet needs src/main.stet --fix` allows the example's.

- **Choosing a reserve.** A longer one means fewer saves, about two in each reserve, but a longer wait
  after a crash. For no call to be refused while you save in the background, half of it has to cover
  `max_ahead`, your slowest save and the time between two asks. So with a limit of 500 ms, saves of up
  to 100 ms and an ask every 400 ms, choose 2 s. A shorter reserve is just as safe. It can't be negative.
- **How long recovery can wait.** Your time has to pass the saved ceiling. That's at most the reserve
  plus `max_ahead` after the crash, and the time that you were down counts towards it. It's longer by as
  much as your time has gone back, or as a stamp that you resumed from was beyond the limit, and by a
  microsecond if a stamp then moved on. Asking trusts your time too, so if you save an offer that's a
  year ahead, that node can't recover for a year. The next section has the way out.
- **If your time was lost in the crash,** and starts again from 1970, say, recovery is refused until the
  time has been set. Keep trying, and don't fall back on a new clock, which could repeat stamps. If the
  time goes back after you've recovered, your stamps stay past the old ceiling, but you refuse peers
  that are more than `max_ahead` ahead of that wrong time.
- **Confirm only what's safely saved, and recover from the greatest ceiling that you saved,** whether or
  not you confirmed it. Always use `recover` for that: a new clock that's given the old ceiling by
  `confirm` can repeat stamps.
- **Only say that a node is new the first time that you start it,** so keep `--new` out of whatever
  restarts it. A missing ceiling may just be in another folder, or on a disk that isn't mounted, so without
  `--new` the example refuses, and says where it looked. With `--new`, it refuses if there's a ceiling. A
  node that has ever stamped isn't new, even if it has no ceiling. If its ceiling is lost for good, give the
  machine a new identifier, as in the next section.
- **Run one process at a time.** The example takes a lock before it reads the ceiling, and holds it until
  its `Node` is dropped or the process ends, however that happens. So a new process waits for the old one,
  and there's nothing to clean up after a crash. Keep the lock's file beside the ceiling, and don't remove
  it, or a second process could get in. The example refuses a ceiling that's a symbolic link for the same
  reason, so link its folder instead. A process that takes no lock, such as an older build of yours, has
  to be stopped first.
- **Never lower the saved ceiling.** An offer that was kept for a while may be below it, so the example
  saves the greater of the two. It goes by the file and not by `clock.ceiling`, and saves even if the file
  is high enough, since a save that failed may have replaced the file without reaching the disk.
- **Have one task do the saving.** Tasks can share the clock, as in
  `shared port Stamps = CeilingClock<Int> { offer, confirm, tick, receive }`. But if two save to one
  file, the lower ceiling can land last, even if each reads the file first.
- **To move a running node to a ceiling,** pass its resumed clock to `CeilingClock.new`. Until you've saved
  one of that clock's offers, keep your saved stamp, and restart from that. An older ceiling says nothing
  about stamps that were issued without one.

## After a wrong time
Say your machine's time was briefly a year ahead. Once it's corrected, peers refuse the node's stamps, and
recovery from its ceiling is refused, for a year. Don't lower or remove the ceiling, call the node new, or
resume from an older stamp, since it could then repeat stamps. To stamp today, make the machine a new node:

1. Correct the time, and stop all of the old node's processes.
2. Choose an identifier that no node has ever used, such as "oslo-2".
3. Start it as new, with a ceiling of its own. In the example, change `id`, `file` and `lock_file`, and pass
   `--new` once. With no ceiling, use `HybridClock.new`. Don't resume or recover from what the old node saved.
4. Keep the old ceiling, or the old last stamp. That identifier can only be used again by starting from it.

No stamp is repeated, since the identifiers differ. All nodes still agree on one order, and the new node's
stamps increase, and are later than all that it accepts. **You give up the order between the two nodes:**
- **The machine's new stamps needn't be later than those that it issued or accepted before.** For a year,
  they sort before the ones from the wrong time. Where the greatest stamp wins, a write with one of those
  beats every newer write, so find such writes and stamp them again.
- **A cause from before the change can sort after its effect.** For the old node's good stamps, you can
  prevent that by passing the greatest to the new node's `receive` before it stamps anything else. Those from
  the wrong time are refused as `TooFarAhead`, by the new node too.

## What's proved
The proofs are for Int, F64 and Text identifiers, and for one record, which has a Text and a number.
Other types run the same code, but aren't proved here. The proofs assume that memory doesn't run out,
and that each clock was started with no NaN and no negative limit or reserve, since those panic.

Below, a node's *highest time* is the greatest that it has ever supplied. If its time has gone back,
that's ahead of its current time.

Of every call of a `HybridClock`'s `tick` and `receive` (hlc.stet):
- A new stamp has the clock's node, and is later than the last stamp and the one received.
- Its time is the latest of their times and the supplied time. Its counter is one more than the
  highest that they have at that time, or 0 if neither has that time. Only if that would overflow is
  the stamp a microsecond later, with counter 0.
- A call is refused exactly when the peer is beyond the limit, or the counter would overflow at a time
  that's exactly the limit ahead or is the latest possible. The failure has the right times, and the
  clock is unchanged.

Of any series of a `HybridClock`'s events, refusals and restarts (proved.stet):
- Each of a node's stamps is later than all that it has issued or accepted before, whatever times are
  supplied.
- Nodes with different identifiers never issue the same stamp.
- A stamp is never behind the supplied time. It's at most `max_ahead` ahead of it, if the time has never
  gone back and the node has never resumed from a stamp beyond the limit.
- If either has happened, a stamp is at most `max_ahead` ahead of the node's highest time, unless the node
  resumed from a stamp beyond even that. Full counters can add a microsecond to this bound, and one more
  for every 2^32 events.
- Each call ends, and none panics. With Int identifiers, none allocates.

A restart there keeps the identifier and the limit, and resumes from the last stamp or a greater one,
which may be another node's. Saving that stamp, and giving each node its own identifier and one clock,
are up to you.

Also in proved.stet:
- Stamps sort by time, then counter, then node. Different stamps never tie, and there's only one order,
  so nodes agree on it, and on which stamp is the greatest.
- A new `HybridClock` can stamp 2^32 local events without a refusal, whatever times are supplied.
- Whatever stamp a `HybridClock` has just received, its next `tick` succeeds, unless that stamp or your
  last one before it is exactly `max_ahead` ahead of your time, or has the latest possible time.
- A stamp with an Int or Text identifier is read back exactly from the JSON or bytes that this version
  wrote. So is a ceiling.

Of every call under a ceiling (ceilings.stet and proved.stet):
- `tick` and `receive` give the same stamps as a plain clock, exactly when the confirmed ceiling covers
  them. After a recovery, a time that isn't past the recovered ceiling counts as a microsecond past it,
  except in measuring the limit.
- A distant peer is reported first, then an overflow, and then the ceiling. The failure has the right
  times, and the clock is unchanged. If you confirm a refusal's offer and repeat the call next, it succeeds.
- `offer` returns a ceiling exactly when none is confirmed, or when a local event would leave at most half
  the reserve and the offer would raise the ceiling.
- Every offer is above the confirmed ceiling. It's the stamp's time, after any moving on, plus the reserve,
  and stops at the latest possible time.
- Only `confirm` changes a clock's ceiling, and it never lowers it.
- If you call `offer` and confirm what it returns, your next call with the same `now` isn't refused for the
  ceiling. For `receive`, that needs a reserve of at least twice the limit. It covers just that one call, so
  a batch, or tasks that share a clock, still have to handle `NeedsCeiling`.
- Recovery is refused exactly when the time isn't past the ceiling, and names the ceiling's time.

Of any series of events, saves, confirmations, restarts and crashes under a ceiling (proved.stet):
- Each of a node's stamps is later than all that it has issued or accepted in that series, whatever
  times are supplied. It's later than the stamp that the node first resumed from too, unless you save a
  ceiling below that stamp's time, which the clock never offers.
- A stamp is never behind the supplied time.
- For a node that began with a new clock, a stamp is at most `max_ahead` ahead of its highest time, and an
  offer is at most the reserve further. If the time has gone back, full counters can add a microsecond to
  each, and one more for every 2^32 events.
- If such a node has received nothing, no stamp in its first 2^32 events is ahead of its highest time.
- Each call ends, and none panics. With Int identifiers, none allocates.

A crash or a restart there keeps the identifier, the limit and the reserve. A restart resumes from the
node's own last stamp, and a crash is followed by `recover`. Saving a ceiling before you confirm it,
keeping it safe, and recovering from the greatest, are up to you.

## What's only tested
- **Constant time.** test/constant_time.py follows every path through the machine code of each call of
  both clocks, and fails at a loop or a recursion. It covers all inputs, but only Int identifiers on
  Linux for x86-64, and it's skipped elsewhere or without objdump. An identifier such as a Text adds the
  cost of copying it.
- **That a clock can't be copied,** or have its fields set. The compiler enforces that, and
  test/misuse.sh checks that it refuses programs that try.
- **That saved stamps and ceilings stay readable.** tests/saved_forms.tests holds the exact bytes and JSON of three
  stamps, one for each of Int, Text and a record. It also tries some that are cut short or out of range.
  It also holds those of three ceilings.
- **That an identifier with a NaN is refused.** It's checked at run time, and the proofs rely on that.
- **The ceiling example,** including that its stamps stay in order and that it never lowers the saved
  ceiling. demo/ceiling.tests runs its code as simulated processes that overlap, are killed, lose power and
  meet disk faults, and test/restarts.py runs it as real ones. It relies on the disk's syncs and locks.
- **Sharing a clock between tasks,** and how stamps and failures are printed.

Three clocks that exchange stamps and restart are also compared with a model (tests/plain_model.tests),
and so is one that crashes under a ceiling (tests/ceiling_model.tests). test/readme.sh runs the first example
above, and checks that demo/ceiling.stet is the second.

A negative limit or reserve is checked at run time, by a panic, so make one that comes from outside with
`Limit.of(duration)` or `Reserve.of(duration)`, which return none.

To run all of this, use `stet prove --thorough` and `stet test --thorough --scripts`.
