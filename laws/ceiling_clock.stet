// Laws about a CeilingClock's whole life, apart from its drift.

part of proved

// `saved` is the greatest ceiling on the machine's disk, which is all that survives a crash.
pub type Machine<Node: Ordered + Copy + Owned> { clock: CeilingClock<Node>, saved: Ceiling? }

// Any ceiling may be saved, whether or not it was offered, and `restart` resumes from the last
// stamp.
pub type CeilingAction<Node: Ordered + Copy + Owned> =
  | tick
  | receive(Stamp<Node>)
  | ask
  | save(Ceiling)
  | confirm(Ceiling)
  | crash
  | restart

pub data CeilingEvent<Node: Ordered + Copy + Owned> { now: Moment, action: CeilingAction<Node> }

pub type Answer<Node: Ordered + Copy + Owned> = issued(Stamp<Node>) | offered(Ceiling) | nothing

// A ceiling is only confirmed once it or a higher one has been saved. A crash that can't be
// recovered from does nothing, so a machine that's down is one whose next event is another `crash`.
fn Machine.apply(edit self, event: CeilingEvent<Node>) -> Answer<Node> {
  claim never panics
  claim terminates

  match event.action {
    :tick => return :issued(@clock.tick(event.now) catch e {
      return if e is NeedsCeiling(refusal) { :offered(refusal.offer) } else { :nothing }
    })
    :receive(peer) => return :issued(@clock.receive(peer, event.now) catch e {
      return if e is NeedsCeiling(refusal) { :offered(refusal.offer) } else { :nothing }
    })
    :ask => if @clock.offer(event.now) is some(offer) { return :offered(offer) }
    :save(ceiling) => @saved = max(ceiling, @saved else ceiling)
    :confirm(ceiling) => if @saved is some(saved) and ceiling <= saved { @clock.confirm(ceiling) }
    :crash => if @saved is some(saved) {
      node = copy @clock.node
      @clock = CeilingClock<Node>.recover(
        node, @clock.max_ahead, @clock.reserve, saved, event.now,
      ) catch _ {
        return :nothing
      }
    }
    :restart => if @clock.last is some(last) {
      resumed = HybridClock<Node>.resume(@clock.node, @clock.max_ahead, last)
      @clock = CeilingClock<Node>.new(resumed, @clock.reserve)
    }
  }

  :nothing
}

// Whether the clock's next stamp has to be later than this one, even if there's a crash first.
spec fn is_behind<Node: Ordered + Copy + Owned>(
  stamp: Stamp<Node>,
  machine: Machine<Node>,
) -> Bool {
  (machine.saved is some(saved) and stamp.time <= saved.time)
    and if machine.clock.last is some(last) {
      stamp <= last
    } else {
      machine.clock.earliest is some(earliest) and stamp.time < earliest
    }
}

// Wherever a node crashes, and whatever the times and the peers do, each of its stamps is later
// than all that it has issued or accepted before. Each is returned with any that it accepted.
pub fn crashes_keep_order<Node: Ordered + Copy + Owned>(
  take start: HybridClock<Node>,
  reserve: Reserve,
  events: [CeilingEvent<Node>],
) -> List<(Stamp<Node>, Stamp<Node>?)> {
  claim every i, later in result {
    every earlier in result[..i] {
      earlier.0 < later.0 and if earlier.1 is some(accepted) { accepted < later.0 }
    }
  }

  claim every each in result {
    each.0.node == old start.node and if each.1 is some(accepted) { accepted < each.0 }
  }

  // A stamp from before there was a ceiling is only safe if none is saved below it.
  spec is_start_safe = old start.last is some(first) and every event in events {
    if event.action is :save(ceiling) { first.time <= ceiling.time }
  }

  claim if is_start_safe and old start.last is some(first) {
    every each in result { first < each.0 }
  }

  var machine = Machine { clock: CeilingClock<Node>.new(start, reserve), saved: none }
  var stamps = List<(Stamp<Node>, Stamp<Node>?)>()
  for event in events {
    invariant machine.clock.node == old start.node
    invariant if machine.clock.ceiling is some(confirmed) {
      machine.saved is some(saved) and confirmed <= saved
    }

    invariant every each in stamps { is_behind(each.0, machine) }
    invariant if is_start_safe and old start.last is some(first) {
      is_behind(first, machine) or (machine.saved is none and machine.clock.last == first)
    }

    if machine.apply(event) is :issued(stamp) {
      stamps.push((stamp, if event.action is :receive(peer) { peer } else { none }))
    }
  }

  stamps
}

// Makes a local event, or else receives the peer's stamp.
fn stamp_under_ceiling<Node: Ordered + Copy + Owned>(
  edit clock: CeilingClock<Node>,
  peer: Stamp<Node>?,
  now: Moment,
) -> Stamp<Node> {
  if peer is some(received) { clock.receive(received, now) } else { clock.tick(now) }
}

// A ceiling changes no stamp: it lets through just those of a plain clock that don't pass it.
pub fn ceilings_change_no_stamp<Node: Ordered + Copy + Owned>(
  edit plain: HybridClock<Node>,
  edit clock: CeilingClock<Node>,
  peer: Stamp<Node>?,
  now: Moment,
) -> (Stamp<Node>?, Stamp<Node>?) {
  spec are_alike = old (plain.node == clock.node
    and plain.max_ahead == clock.max_ahead
    and plain.last == clock.last
    and clock.earliest is none)
  spec is_covered =
    result.0 is some(stamp) and old clock.ceiling is some(ceiling) and stamp.time <= ceiling.time

  claim if are_alike {
    if is_covered { result.1 == result.0 } else { result.1 is none }
  }

  action: Action<Node> = if peer is some(received) { :receive(received) } else { :tick }
  plain_stamp = apply(edit plain, Event { now, action })
  ceiling_stamp = stamp_under_ceiling(edit clock, peer, now) catch _ { return (plain_stamp, none) }
  (plain_stamp, ceiling_stamp)
}

// Once the offer in a refusal is confirmed, the same call succeeds.
pub fn offers_are_enough<Node: Ordered + Copy + Owned>(
  edit clock: CeilingClock<Node>,
  peer: Stamp<Node>?,
  now: Moment,
) {
  claim succeeds

  _ = stamp_under_ceiling(edit clock, peer, now) catch e {
    NeedsCeiling(refusal) = e else return
    clock.confirm(refusal.offer)
    _ = stamp_under_ceiling(edit clock, peer, now)
    return
  }
}

// A node that has just asked, and confirmed any offer, has a ceiling that's high enough for a local
// event. It's high enough for any peer too, if the reserve is at least twice the limit.
pub fn asking_is_enough<Node: Ordered + Copy + Owned>(
  edit clock: CeilingClock<Node>,
  peer: Stamp<Node>?,
  now: Moment,
) -> Stamp<Node> {
  claim if peer is none or clock.reserve.micros() >= 2 * clock.max_ahead.micros() {
    never (fails NeedsCeiling)
  }

  if clock.offer(now) is some(offer) { clock.confirm(offer) }
  stamp_under_ceiling(edit clock, peer, now)
}

// When it's made, an offer is above the confirmed ceiling, and no earlier than the last stamp. One
// that's kept may be below the ceiling by the time it's saved, so a node has to save the greater.
pub fn offers_exceed_confirmed<Node: Ordered + Copy + Owned>(
  edit machine: Machine<Node>,
  event: CeilingEvent<Node>,
) -> Answer<Node> {
  claim if result is :offered(offer) and machine.clock.ceiling is some(confirmed) {
    offer > confirmed
  }

  claim if result is :offered(offer) and machine.clock.last is some(last) {
    offer.time >= last.time
  }

  machine.apply(event)
}

// With an identifier of a fixed size, no call under a ceiling hangs, allocates or crashes.
pub fn ceiling_calls_end_cleanly(
  edit machine: Machine<Int>,
  event: CeilingEvent<Int>,
) -> Answer<Int> {
  claim terminates
  claim never allocates
  claim never panics

  machine.apply(event)
}
