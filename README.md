# hlc
A hybrid logical clock for Stet programs. It stamps events on machines whose clocks disagree, so that
causes sort before their effects and stamps stay close to physical time. You supply the time, so the
package itself reads no clock, file or network.

Add it with `stet add PATH/TO/THIS/FOLDER local/hlc`, and then:

```stet
import local/hlc { HybridClock }

fn main() {
  var oslo = HybridClock<Text>.new("oslo", max_ahead: 500ms)
  var lima = HybridClock<Text>.new("lima", max_ahead: 500ms)

  sent = oslo.tick(Clock.now())
  received = lima.receive(sent, Clock.now() - 200ms) catch e {  // Lima's time is behind.
    Log.line("dropped a message: {e}")
    return
  }

  Console.print("{sent < received}")  // true
}
```

demo/main.stet is a longer example, with replicas that exchange JSON, refuse a peer and restart.

| Call | What it does |
|-|-|
| `HybridClock<Node>.new(node, max_ahead)` | Starts a clock for a node that has never issued a stamp. |
| `HybridClock<Node>.resume(node, max_ahead, saved)` | Starts a clock whose stamps all come after `saved`. |
| `clock.tick(now)` | Returns a stamp for a local event. It may fail with `CounterOverflow`. |
| `clock.receive(peer, now)` | Returns a stamp that's later than the peer's. It may fail with `TooFarAhead` or `CounterOverflow`. |
| `clock.last` | The last stamp that it issued or resumed from, if there is one. |

A `Stamp<Node>` has a `time` (a Moment, in microseconds), a 32-bit `counter` and a `node`, and `<`
compares them in that order. A stamp that sorts first needn't have caused a later one. `Node` is any
ordered type that owns its data and can be copied, such as Int, Text or a record that `is Ordered`.
Stamps can be printed, and written as JSON or bytes, if their nodes can. None of those forms sorts as
stamps do.

## Using it safely
- **Give each node its own identifier, and one clock.** A clock can't be copied. Tasks can share one
  through a port, as in `shared port Stamps = HybridClock<Int> { tick, receive }`.
- **Save a stamp before you use it,** or the last of a batch, and resume from the greatest one saved.
  It may be another node's. Resuming from an older stamp can repeat those that came after it.
- **Set `max_ahead` above the most that your machines' times can differ.** It can't be negative. A
  stamp that's exactly that far ahead is accepted, and so is one from any time in the past.
- **Don't apply a message whose stamp was refused.** You can offer it again later. `TooFarAhead` says
  how far ahead it was, and `CounterOverflow` gives the time that `now` has to pass.
- **Your own time is trusted.** If you once supply a time far in the future, your stamps stay there,
  and peers refuse them, until real time catches up.
- **Peers aren't authenticated.** One that sends a nearly full counter can make your events fail until
  your time passes that stamp's, which is at most `max_ahead` ahead.

## What's proved
For Int and Text identifiers, of every call of `tick` and `receive` (hlc.stet):
- A new stamp has the clock's node, and is later than the last stamp and the one received.
- Its time is the latest of their times and the supplied time.
- A call is refused exactly when the peer is beyond the limit or the counter would overflow, and the
  clock is then unchanged.
- No call panics.

For Int identifiers, over any series of events, refusals and restarts that resume from the last
stamp with the same limit (proved.stet):
- Each of a node's stamps is later than all its earlier ones, whatever times are supplied.
- A stamp is never behind the supplied time. It's at most `max_ahead` ahead of it, unless the node has
  supplied a later time before.
- Each call ends, and allocates nothing.

Constant time isn't proved, but the clock has no loop or recursion. An identifier such as a Text adds
the cost of copying it.

Only tested: the counter's exact value, which is compared with a model on a network of three clocks;
the order that breaks ties; records as identifiers; what a failure reports; sharing a clock between
tasks; and printing, JSON and bytes. A negative limit is caught at run time, by a panic, so make one
that comes from outside with `Limit.of(duration)`, which returns none.
