# hlc
This package gives Stet programs a hybrid logical clock. It stamps events on machines whose clocks
disagree, so that causes sort before their effects and stamps stay close to physical time. Use it to order
the writes of a replicated database, or to merge the logs of many devices. You supply the time, so the
package itself reads no clock, file or network.

## Which clock to choose
Each machine, or *node*, has one clock. The two kinds differ in what you save to survive a restart.
- Choose **`HybridClock`** if you save every stamp anyway, as a database does with its writes, or if a node
  never restarts under the same identifier.
- Choose **`CeilingClock`** if a node has to survive crashes without saving every stamp. You save one time
  now and then, and wait briefly after a restart. See [Surviving a crash](#surviving-a-crash).

## Stamping events
Call `tick` for a local event, and send its stamp with your message. Pass each stamp that arrives to
`receive`, which returns a later one. It refuses a stamp that's further ahead of your time than the *limit*,
`max_ahead`.

Add the package to your project with `stet add PATH/TO/THIS/FOLDER local/hlc`, put this in src/main.stet,
and run it with `stet run`.

```stet
import local/hlc { HybridClock }

fn main() {
  var oslo = HybridClock<Text>.new("oslo", max_ahead: 500ms)
  var lima = HybridClock<Text>.new("lima", max_ahead: 500ms)

  sent = oslo.tick(Clock.now())
  received = lima.receive(sent, Clock.now() - 200ms) catch e {  // Lima's time is behind.
    Log.line("dropped a message: {e}")
    return
  }

  Console.print("{sent < received}")  // true
}
```

A stamp has a `time`, a `counter` and a `node`, and `<` compares them in that order. A stamp that sorts
first needn't have caused a later one. After a restart, carry on with
`HybridClock<Text>.resume(node, max_ahead, saved)`. [demo/main.stet](demo/main.stet) is a longer example,
whose replicas exchange JSON, refuse a peer and restart.

- **Give each node its own identifier, and just one clock.**
- **Save a stamp before you use it,** or the last of a batch. Resume from the greatest that this node has
  issued or accepted, since an older one can lead to repeated stamps. `resume` doesn't apply the limit, so
  pass any other stamp to `receive`.
- **Set `max_ahead` above the most that your machines' times can differ, but don't turn it off.** With a limit
  so large that it refuses nobody, one message can stop a node for good.
- **Don't apply a message whose stamp was refused.** You can try it again later. The refusal is
  `TooFarAhead` or, rarely, `CounterOverflow`, which `tick` can fail with too.
- **Your own time is trusted.** If you once supply a time far in the future, your stamps stay there, and
  peers refuse them, until real time catches up. There's [a way out](FINE-PRINT.md#after-a-wrong-time).
- **Peers aren't authenticated,** and a faulty one can [hold up your events](FINE-PRINT.md#full-counters).

## Surviving a crash
A *ceiling* is a time that your stamps won't pass. A `CeilingClock` offers you one now and then, which is
ahead of its stamps by a *reserve* that you choose. You save that ceiling, and then confirm it. After a
crash, you recover from it, as soon as your time has passed it. This program keeps its ceiling in a file.

```stet
import error
import io
import json
import tasks
import local/hlc { Stamp }
import local/hlc/ceilings { Ceiling, CeilingClock, NeedsCeiling }

const max_ahead = 250ms
const reserve = 1s
const id = "oslo"
const file: Path = "oslo.ceiling"
const lock_file: Path = "oslo.lock"

// The lock keeps the node's other processes waiting, so it has to last as long as the clock does.
type Node { clock: CeilingClock<Text>, lock: io.Lock }

fn read_ceiling() -> Ceiling { json.decode<Ceiling>(io.read(file)) }

fn start(is_new: Bool) -> Node {
  if io.stat_no_follow(file) is some(found) {
    if is_new { fail error.other("the node isn't new, since it has {file}") }
    if found.kind is :link {
      fail error.other("{file} is a link. Start where the file really is")
    }
  } else if not is_new {
    fail error.other("found no {file} from {io.real_path(".")}. If the node is new, pass --new")
  }

  lock = io.lock(lock_file)  // Until this returns, another process may save a ceiling.

  // A new node has issued nothing, so it can recover from any time.
  if is_new {
    io.save_new(file, json.encode(Ceiling { time: Moment.epoch() }))
  }

  saved = read_ceiling()
  loop {
    clock = CeilingClock<Text>.recover(id, max_ahead, reserve, saved, Clock.now()) catch e {
      Log.line("waiting: {e}")
      if tasks.sleep(reserve / 2) is not :woke { fail e }
      continue
    }

    return Node { clock, lock }
  }
}

fn raise(edit node: Node, offer: Ceiling) {
  // An offer that comes late mustn't lower the ceiling. It's on the disk when this returns.
  io.save(file, json.encode(max(offer, read_ceiling())))
  node.clock.confirm(offer)
}

fn stamp(edit node: Node) -> Stamp<Text> {
  now = Clock.now()
  if node.clock.offer(now) is some(offer) { raise(edit node, offer) }
  node.clock.tick(now)
}

fn receive(edit node: Node, peer: Stamp<Text>) -> Stamp<Text> {
  now = Clock.now()
  node.clock.receive(peer, now) catch NeedsCeiling(refusal) {
    raise(edit node, refusal.offer)
    node.clock.receive(peer, now)
  }
}

// Pass --new the first time. However you stop it, the next run's stamps are later.
fn main() {
  var node = start(is_new: Env.args().any(arg => arg == "--new"))
  Console.print("{stamp(edit node)}")

  peer = Stamp<Text> { time: Clock.now() + 200ms, counter: 0, node: "lima" }
  Console.print("{receive(edit node, peer)}")
}
```

These commands take it from a new project through its first and second runs.

```sh
stet new stamps tool empty
cd stamps
stet add PATH/TO/THIS/FOLDER local/hlc
# Now replace src/main.stet with the program above.
stet needs src/main.stet --fix   # This lets it use its files.
stet run src/main.stet -- --new  # The first run starts a new node.
stet run src/main.stet           # Every later run recovers.
```

Each run prints two stamps, such as `2027-01-06T12:00:00.243646Z#0@oslo`. The second run's are later, and it
may first wait a second or so for the time to pass the ceiling.

- **Pass `--new` only the first time,** and keep it out of whatever restarts the node. A node that has ever
  stamped isn't new, even if its ceiling is missing.
- **Confirm only what's safely saved, and never lower the saved ceiling.**
- **Restart with `recover`, from the greatest ceiling that you saved,** whether or not you confirmed it.
- **Run one process at a time, and have one task do the saving.** Don't remove the lock's file.
- **Keep the ceiling safe from damage.** It has no checksum, so a damaged ceiling can be read as an earlier
  one. The node's stamps can then go back or repeat, with no warning.

Read [FINE-PRINT.md](FINE-PRINT.md) before you ship either clock. It lists every call, explains these
warnings, and covers choosing a reserve and moving a running node to a ceiling.

## What's proved
These hold for both clocks, whatever times you supply and whatever your peers send.
- Each of a node's stamps is later than all that it has issued or accepted, even across restarts.
- Stamps have one order, on which all nodes agree. Nodes with different identifiers never issue the same one.
- A stamp is never behind the time that you supplied. It's at most `max_ahead` ahead of that, if your time
  has never gone back and you've never resumed from a stamp beyond the limit.
- A stamp's time is the latest of your time, the last stamp's and the peer's. Only a full counter or a
  recovery can make it later.
- A stamp is refused only for a peer beyond the limit, a full counter that
  [can't move on](FINE-PRINT.md#full-counters), or a time that no confirmed ceiling covers. The first of
  those is reported, and the clock is unchanged.
- Every call ends, and none panics. With Int identifiers, none allocates.
- A ceiling, or a stamp with an Int or Text identifier, is read back exactly from the JSON or bytes that this
  version wrote.

These hold under a ceiling.
- The order of a node's stamps survives a crash at any point, even between saving and confirming.
- A confirmed ceiling lets through just the stamps that don't pass it. Unless the clock has recovered, those
  are the stamps that a `HybridClock` would give.
- Confirming never lowers the clock's ceiling, and each offer is above that ceiling when it's made.
- If a call is refused with an offer, and you confirm that and repeat the call at once, it succeeds.
- Recovery is refused exactly when your time isn't past the ceiling, so crashes push stamps no further ahead.

The proofs cover the clocks, and not your saving. [Their assumptions](#what-the-proofs-assume) are below.

## What's only tested
- **The ceiling example** is run as simulated processes that overlap, are killed, lose power and meet disk
  faults (demo/ceiling.tests), and as real ones (test/restarts.py). It relies on the disk's syncs and locks.
- **Every call takes constant time.** test/constant_time.py follows every path through the machine code, but
  only for Int identifiers, and only on Linux for x86-64 with objdump. A Text identifier adds the cost of
  copying it.
- **A clock can't be copied, or have its fields set.** The compiler enforces that (test/misuse.sh).
- **Saved stamps and ceilings stay readable** by later versions (tests/saved_forms.tests).
- **A negative limit or reserve, or an identifier with a NaN, is refused** by a check at run time.
- **Tasks can share a clock** (tests/sharing.tests), and stamps and refusals print as they should.

tests/ has a file for each subject, and compares each clock with a model. The claims about one call are in
hlc.stet and ceilings.stet, and the rest are in laws/ and proved.stet. To check everything, run
`stet prove --thorough` and `stet test --thorough --scripts`.

## What the proofs assume
- The identifier is an Int, an F64, a Text or one sample record. Other types run the same code, unproved.
- Memory doesn't run out, and no clock is started with a NaN or a negative limit or reserve, which panic.
- A restart keeps the identifier, the limit and the reserve, and resumes from the node's last stamp. A
  `HybridClock` may resume from a greater one.
- You save a ceiling before you confirm it, keep it intact, and recover from the greatest that you saved.
- If you put a resumed clock under a ceiling, you save no ceiling below its stamp's time. It never offers one.
- Under a ceiling, how far ahead a stamp can be is only proved for a node that began with a new clock.

If your time has gone back, the proved bound is `max_ahead` past the highest time that you've ever supplied,
unless you resumed from beyond even that. Full counters can then add a microsecond, and one more for every
2^32 events. An offer is at most the reserve further.
