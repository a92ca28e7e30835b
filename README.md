# hlc
A hybrid logical clock for Stet programs. It stamps events on machines whose clocks disagree, so that
causes sort before their effects and stamps stay close to physical time. You supply the time, so the
package itself reads no clock, file or network.

Add it with `stet add PATH/TO/THIS/FOLDER local/hlc`, and then:

```stet
import local/hlc { HybridClock }

fn main() {
  var oslo = HybridClock<Text>.new("oslo", max_ahead: 500ms)
  var lima = HybridClock<Text>.new("lima", max_ahead: 500ms)

  sent = oslo.tick(Clock.now())
  received = lima.receive(sent, Clock.now() - 200ms) catch e {  // Lima's time is behind.
    Log.line("dropped a message: {e}")
    return
  }

  Console.print("{sent < received}")  // true
}
```

demo/main.stet is a longer example, with replicas that exchange JSON, refuse a peer and restart.

| Call | What it does |
|-|-|
| `HybridClock<Node>.new(node, max_ahead)` | Starts a clock for a node that has never issued a stamp. |
| `HybridClock<Node>.resume(node, max_ahead, saved)` | Starts a clock whose stamps all come after `saved`. |
| `clock.tick(now)` | Returns a stamp for a local event. It may fail with `CounterOverflow`. |
| `clock.receive(peer, now)` | Returns a stamp that's later than the peer's. It may fail with `TooFarAhead` or `CounterOverflow`. |
| `clock.last` | The last stamp that it issued or resumed from, if there is one. |

A `Stamp<Node>` has a `time` (a Moment, in microseconds), a 32-bit `counter` and a `node`, and `<`
compares them in that order. A stamp that sorts first needn't have caused a later one. `Node` is any
ordered type that owns its data and can be copied, such as Int, Text or a record that `is Ordered`.
Stamps can be printed, and written as JSON or bytes, if their nodes can. None of those forms sorts as
stamps do.

An identifier can't hold a NaN, which has no place in an order. A stamp with one isn't read from JSON
or bytes, and it's a panic to build such a stamp or to start a clock with one.

## Using it safely
- **Give each node its own identifier, and one clock.** A clock can't be copied. Tasks can share one
  through a port, as in `shared port Stamps = HybridClock<Int> { tick, receive }`.
- **Save a stamp before you use it,** or the last of a batch, and resume from the greatest one that this
  node has issued or accepted. Resuming from an older stamp can repeat those that came after it.
- **`resume` doesn't apply the limit.** So pass a stamp that this node hasn't accepted, such as the
  greatest in a log that several nodes write to, to `receive`. Otherwise one peer's wrong time becomes
  yours, and the others refuse you too.
- **Set `max_ahead` above the most that your machines' times can differ.** It can't be negative. A
  stamp that's exactly that far ahead is accepted, and so is one from any time in the past.
- **Don't apply a message whose stamp was refused.** You can offer it again later. `TooFarAhead` says
  how far ahead it was, and `CounterOverflow` gives the time that `now` has to pass.
- **Your own time is trusted.** If you once supply a time far in the future, your stamps stay there,
  and peers refuse them, until real time catches up.
- **Peers aren't authenticated.** One that sends a nearly full counter can make your events fail until
  your time passes that stamp's, which is at most `max_ahead` ahead. It can keep that up by sending
  more.

## What's proved
The proofs are for Int, F64 and Text identifiers, and for one record, which has a Text and a number.
Other types run the same code, but aren't proved here. The proofs assume that memory doesn't run out.

Of every call of `tick` and `receive` (hlc.stet):
- A new stamp has the clock's node, and is later than the last stamp and the one received.
- Its time is the latest of their times and the supplied time. Its counter is one more than the
  highest that they have at that time, or 0 if neither has that time.
- A call is refused exactly when the peer is beyond the limit or the counter would overflow. The
  failure has the right times, and the clock is unchanged.

Of any series of events, refusals and restarts (proved.stet):
- Each of a node's stamps is later than all that it has issued or accepted before, whatever times are
  supplied.
- Nodes with different identifiers never issue the same stamp.
- A stamp is never behind the supplied time. It's at most `max_ahead` ahead of the latest time that the
  node has supplied, unless the node has resumed from a stamp that's still further ahead than that.
- Each call ends, and none panics. With Int identifiers, none allocates.

A restart there keeps the identifier and the limit, and resumes from the last stamp or a greater one,
which may be another node's. Saving that stamp, and giving each node its own identifier and one clock,
are up to you.

Also in proved.stet:
- Stamps sort by time, then counter, then node. Different stamps never tie, and there's only one order,
  so nodes agree on it, and on which stamp is the greatest.
- A new clock can stamp 2^32 local events without a refusal, whatever times are supplied.
- Whatever stamp you've just received, `tick` succeeds once your time has moved on by more than
  `max_ahead`, unless the clock had already reached that time. A peer can send another, though.
- A stamp with an Int or Text identifier is read back exactly from the JSON or bytes that this version
  wrote.

## What's only tested
- **Constant time.** test/constant_time.py follows every path through the machine code of `new`,
  `resume`, `tick` and `receive`, and fails at a loop or a recursion. It covers all inputs, but only Int
  identifiers on Linux for x86-64, and it's skipped elsewhere or without objdump. An identifier such as
  a Text adds the cost of copying it.
- **That a clock can't be copied,** or have its fields set. The compiler enforces that, and
  test/misuse.sh checks that it refuses programs that try.
- **That saved stamps stay readable.** hlc.tests holds the exact bytes and JSON of three stamps, one for
  each of Int, Text and a record. It also tries some that are cut short or out of range.
- **That an identifier with a NaN is refused.** It's checked at run time, and the proofs rely on that.
- **Sharing a clock between tasks,** and how stamps and failures are printed.

Three clocks that exchange stamps and restart are also compared with a model (tests/network.tests).

A negative limit is checked at run time, by a panic, so make one that comes from outside with
`Limit.of(duration)`, which returns none.

To run all of this, use `stet prove --thorough` and `stet test --thorough --scripts`.
