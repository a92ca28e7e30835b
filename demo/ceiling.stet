// README.md's ceiling example, which is here so that tests can reach it. test/readme.sh checks that
// the two are the same below their imports.

import hlc { HybridClock, Stamp }
import io
import json
import tasks
import hlc/ceilings { Ceiling, CeilingClock, NeedsCeiling }

const max_ahead = 250ms
const reserve = 1s
const file: Path = "oslo.ceiling"

fn start() -> CeilingClock<Text> {
  contents = io.read(file) catch e {
    if e.reason is not :missing { fail e }

    // No ceiling was ever saved, so no stamp was ever issued.
    return CeilingClock<Text>.new(HybridClock<Text>.new("oslo", max_ahead), reserve)
  }

  saved = json.decode<Ceiling>(contents)
  loop {
    return CeilingClock<Text>.recover("oslo", max_ahead, reserve, saved, Clock.now()) catch e {
      Log.line("waiting: {e}")
      if tasks.sleep(reserve / 2) is not :woke { fail e }
      continue
    }
  }
}

fn raise(edit clock: CeilingClock<Text>, offer: Ceiling) {
  io.save(file, json.encode(offer))  // It's on the disk when this returns.
  clock.confirm(offer)
}

fn stamp(edit clock: CeilingClock<Text>) -> Stamp<Text> {
  now = Clock.now()
  if clock.offer(now) is some(offer) { raise(edit clock, offer) }
  clock.tick(now)
}

fn receive(edit clock: CeilingClock<Text>, peer: Stamp<Text>) -> Stamp<Text> {
  now = Clock.now()
  clock.receive(peer, now) catch NeedsCeiling(refusal) {
    raise(edit clock, refusal.offer)
    clock.receive(peer, now)
  }
}

fn main() {
  var clock = start()
  sent = stamp(edit clock)
  before = receive(edit clock, Stamp { time: Clock.now() + 200ms, counter: 0, node: "lima" })

  clock = start()  // A crash: all that's left is the file.
  after = stamp(edit clock)
  Console.print("{sent < before < after}")  // true
}
