// README.md's ceiling example, which is here so that tests can reach it. test/readme.sh checks that
// the two are the same below their imports.

import error
import hlc { Stamp }
import io
import json
import tasks
import hlc/ceilings { Ceiling, CeilingClock, NeedsCeiling }

const max_ahead = 250ms
const reserve = 1s
const id = "oslo"
const file: Path = "oslo.ceiling"
const lock_file: Path = "oslo.lock"

// The lock keeps the node's other processes waiting, so it has to last as long as the clock does.
type Node { clock: CeilingClock<Text>, lock: io.Lock }

fn read_ceiling() -> Ceiling { json.decode<Ceiling>(io.read(file)) }

fn start(is_new: Bool) -> Node {
  if io.stat_no_follow(file) is some(found) {
    if is_new { fail error.other("the node isn't new, since it has {file}") }
    if found.kind is :link {
      fail error.other("{file} is a link. Start where the file really is")
    }
  } else if not is_new {
    fail error.other("found no {file} from {io.real_path(".")}. If the node is new, pass --new")
  }

  lock = io.lock(lock_file)  // Until this returns, another process may save a ceiling.

  // A new node has issued nothing, so it can recover from any time.
  if is_new {
    io.save_new(file, json.encode(Ceiling { time: Moment.epoch() }))
  }

  saved = read_ceiling()
  loop {
    clock = CeilingClock<Text>.recover(id, max_ahead, reserve, saved, Clock.now()) catch e {
      Log.line("waiting: {e}")
      if tasks.sleep(reserve / 2) is not :woke { fail e }
      continue
    }

    return Node { clock, lock }
  }
}

fn raise(edit node: Node, offer: Ceiling) {
  // An offer that comes late mustn't lower the ceiling. It's on the disk when this returns.
  io.save(file, json.encode(max(offer, read_ceiling())))
  node.clock.confirm(offer)
}

fn stamp(edit node: Node) -> Stamp<Text> {
  now = Clock.now()
  if node.clock.offer(now) is some(offer) { raise(edit node, offer) }
  node.clock.tick(now)
}

fn receive(edit node: Node, peer: Stamp<Text>) -> Stamp<Text> {
  now = Clock.now()
  node.clock.receive(peer, now) catch NeedsCeiling(refusal) {
    raise(edit node, refusal.offer)
    node.clock.receive(peer, now)
  }
}

// Pass --new the first time. However you stop it, the next run's stamps are later.
fn main() {
  var node = start(is_new: Env.args().any(arg => arg == "--new"))
  Console.print("{stamp(edit node)}")

  peer = Stamp<Text> { time: Clock.now() + 200ms, counter: 0, node: "lima" }
  Console.print("{receive(edit node, peer)}")
}
