// Laws about a clock's whole life. This file is only here for its proofs, and users can't import
// it.
import ./hlc { HybridClock, Limit, Stamp }

// The proofs are for integer identifiers. `restart` resumes from the last stamp.
pub type Action = tick | receive(Stamp<Int>) | restart
pub data Event { now: Moment, action: Action }

// Returns the stamp that the event was given, or none if it was refused or needed none.
fn apply(edit clock: HybridClock<Int>, event: Event) -> Stamp<Int>? {
  match event.action {
    :tick => some(clock.tick(event.now) catch _ { return none })
    :receive(peer) => some(clock.receive(peer, event.now) catch _ { return none })
    :restart => {
      if clock.last is some(saved) {
        clock = HybridClock<Int>.resume(clock.node, clock.max_ahead, saved)
      }

      none
    }
  }
}

// Whatever the times and the peers do, each of a node's stamps is later than all those before it.
pub fn stamps_increase(edit clock: HybridClock<Int>, events: [Event]) -> List<Stamp<Int>> {
  claim every i, later in result {
    every earlier in result[..i] { earlier < later }
  }

  claim every stamp in result { stamp.node == old clock.node }

  var stamps = List<Stamp<Int>>()
  for event in events {
    invariant clock.node == old clock.node
    invariant every stamp in stamps {
      clock.last is some(last) and stamp <= last and stamp.node == clock.node
    }

    if apply(edit clock, event) is some(stamp) { stamps.push(stamp) }
  }

  stamps
}

// Whatever came before, no peer can put a stamp behind its supplied time, or more than the limit
// ahead of it, unless the node has itself supplied a later time.
pub fn stamps_stay_near(max_ahead: Limit, node: Int, before: [Event], event: Event) -> Stamp<Int>? {
  claim if result is some(stamp) { stamp.time >= event.now }
  claim if result is some(stamp) and before.all(earlier => earlier.now <= event.now) {
    stamp.time - event.now <= max_ahead
  }

  var clock = HybridClock<Int>.new(node, max_ahead)
  for done, earlier in before {
    invariant clock.max_ahead == max_ahead

    // No earlier event can have put the clock beyond the limit of a time that's at least its own.
    invariant if clock.last is some(last) and before[..done].all(each => each.now <= event.now) {
      last.time - event.now <= max_ahead
    }

    _ = apply(edit clock, earlier)
  }

  apply(edit clock, event)
}

// No event is refused too soon: a new clock can stamp 2^32 local events, whatever times it's given.
pub fn local_events_fit(node: Int, max_ahead: Limit, times: [Moment]) {
  claim if times.size <= 1 << 32 { succeeds }

  var clock = HybridClock<Int>.new(node, max_ahead)
  for done, now in times {
    invariant if clock.last is some(last) { last.counter < done }

    _ = clock.tick(now)
  }
}

// A generic function is proved for the types that it's given, so this adds text identifiers.
pub fn with_text_identifiers(node: Str, max_ahead: Limit, peer: Stamp<Text>, now: Moment) {
  claim never panics

  var clock = HybridClock<Text>.new(node, max_ahead)
  saved = clock.receive(peer, now)
  clock = HybridClock<Text>.resume(node, max_ahead, saved)
  _ = clock.tick(now)
}

// With an identifier of a fixed size, no call hangs, allocates or crashes.
pub fn any_step(node: Int, max_ahead: Limit, saved: Stamp<Int>?, event: Event) -> Stamp<Int>? {
  claim terminates
  claim never allocates
  claim never panics

  var clock = if saved is some(stamp) {
    HybridClock<Int>.resume(node, max_ahead, stamp)
  } else {
    HybridClock<Int>.new(node, max_ahead)
  }

  apply(edit clock, event)
}
