// README.md's ceiling example, which is here so that tests can reach it. test/readme.sh checks that
// the two are the same below their imports.

import hlc { HybridClock, Stamp }
import io
import json
import tasks
import hlc/ceilings { Ceiling, CeilingClock, NeedsCeiling }

const max_ahead = 250ms
const reserve = 1s
const file: Path = "oslo.ceiling"
const lock_file: Path = "oslo.lock"

// The lock keeps the node's other processes waiting, so it has to last as long as the clock does.
type Node { clock: CeilingClock<Text>, lock: io.Lock }

fn start() -> Node {
  lock = io.lock(lock_file)  // Until this returns, another process may raise the ceiling.
  contents = io.read(file) catch e {
    if e.reason is not :missing { fail e }

    // No ceiling was ever saved, so no stamp was ever issued.
    clock = CeilingClock<Text>.new(HybridClock<Text>.new("oslo", max_ahead), reserve)
    return Node { clock, lock }
  }

  saved = json.decode<Ceiling>(contents)
  loop {
    clock = CeilingClock<Text>.recover("oslo", max_ahead, reserve, saved, Clock.now()) catch e {
      Log.line("waiting: {e}")
      if tasks.sleep(reserve / 2) is not :woke { fail e }
      continue
    }

    return Node { clock, lock }
  }
}

fn raise(edit node: Node, offer: Ceiling) {
  io.save(file, json.encode(offer))  // It's on the disk when this returns.
  node.clock.confirm(offer)
}

fn stamp(edit node: Node) -> Stamp<Text> {
  now = Clock.now()
  if node.clock.offer(now) is some(offer) { raise(edit node, offer) }
  node.clock.tick(now)
}

fn receive(edit node: Node, peer: Stamp<Text>) -> Stamp<Text> {
  now = Clock.now()
  node.clock.receive(peer, now) catch NeedsCeiling(refusal) {
    raise(edit node, refusal.offer)
    node.clock.receive(peer, now)
  }
}

// However you stop this, the next run's stamps are later.
fn main() {
  var node = start()
  Console.print("{stamp(edit node)}")

  peer = Stamp<Text> { time: Clock.now() + 200ms, counter: 0, node: "lima" }
  Console.print("{receive(edit node, peer)}")
}
