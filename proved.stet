// Laws about the order of stamps, and about a clock's whole life. This file is only here for its
// proofs, and users can't import it.
import ./hlc { HybridClock, Limit, Stamp }

// Stamps sort by time, then counter, then node, and tie only if all three are the same.
pub fn stamps_sort_by_parts<Node: Ordered + Copy + Owned>(a: Stamp<Node>, b: Stamp<Node>) {
  claim if a.time != b.time {
    (a < b) == (a.time < b.time)
  } else if a.counter != b.counter {
    (a < b) == (a.counter < b.counter)
  } else {
    (a < b) == (a.node < b.node)
  }

  claim (a == b) == (a.time == b.time and a.counter == b.counter and a.node == b.node)
}

// There's only one way to sort some stamps, so nodes that have the same ones agree on their order.
pub fn stamps_have_one_order<Node: Ordered + Copy + Owned>(
  a: Stamp<Node>,
  b: Stamp<Node>,
  c: Stamp<Node>,
) {
  claim if a == b { not (a < b) } else { (a < b) != (b < a) }
  claim if a < b and b < c { a < c }
}

// The laws about a clock's life are for integer identifiers. `restart` resumes from the last stamp.
// `restore` also finds another saved stamp, which may be any node's, and resumes from the greater.
pub type Action = tick | receive(Stamp<Int>) | restart | restore(Stamp<Int>)
pub data Event { now: Moment, action: Action }

// Returns the stamp that the event was given, or none if it was refused or needed none.
fn apply(edit clock: HybridClock<Int>, event: Event) -> Stamp<Int>? {
  match event.action {
    :tick => some(clock.tick(event.now) catch _ { return none })
    :receive(peer) => some(clock.receive(peer, event.now) catch _ { return none })
    :restart => {
      if clock.last is some(saved) {
        clock = HybridClock<Int>.resume(clock.node, clock.max_ahead, saved)
      }

      none
    }
    :restore(found) => {
      saved = if clock.last is some(last) { max(last, found) } else { found }
      clock = HybridClock<Int>.resume(clock.node, clock.max_ahead, saved)
      none
    }
  }
}

// Whatever the times and the peers do, each of a node's stamps is later than all those before it.
pub fn stamps_increase(edit clock: HybridClock<Int>, events: [Event]) -> List<Stamp<Int>> {
  claim every i, later in result {
    every earlier in result[..i] { earlier < later }
  }

  claim every stamp in result { stamp.node == old clock.node }
  claim if old clock.last is some(start) {
    every stamp in result { start < stamp }
  }

  var stamps = List<Stamp<Int>>()
  for event in events {
    invariant clock.node == old clock.node
    invariant if old clock.last is some(start) {
      clock.last is some(last) and start <= last and every stamp in stamps { start < stamp }
    }

    invariant every stamp in stamps {
      clock.last is some(last) and stamp <= last and stamp.node == clock.node
    }

    if apply(edit clock, event) is some(stamp) { stamps.push(stamp) }
  }

  stamps
}

// Once a node has accepted a stamp, nothing that it issues afterwards sorts before that stamp.
pub fn effects_follow_causes(
  edit clock: HybridClock<Int>,
  cause: Stamp<Int>,
  now: Moment,
  events: [Event],
) -> List<Stamp<Int>> {
  claim if succeeds {
    every effect in result { cause < effect }
  }

  _ = clock.receive(cause, now)
  stamps_increase(edit clock, events)
}

// Nodes with different identifiers never issue the same stamp, whatever happens to each of them.
pub fn nodes_never_collide(
  edit one: HybridClock<Int>,
  one_events: [Event],
  edit other: HybridClock<Int>,
  other_events: [Event],
) -> (List<Stamp<Int>>, List<Stamp<Int>>) {
  claim if old one.node != old other.node {
    every stamp in result.0 { not result.1.has(stamp) }
  }

  (stamps_increase(edit one, one_events), stamps_increase(edit other, other_events))
}

// Whether the node has itself gone further ahead than `now` allows, by supplying a later time or by
// resuming from a stamp that's beyond the limit. What a peer sends is never an excuse.
spec fn is_excuse(earlier: Event, now: Moment, max_ahead: Limit) -> Bool {
  earlier.now > now or (earlier.action is :restore(found) and found.time - now > max_ahead)
}

// Whatever came before, a stamp is never behind its supplied time, and it's only more than the
// limit ahead of it with an excuse. A `restore` that comes first starts the clock from any stamp.
pub fn stamps_stay_near(max_ahead: Limit, node: Int, before: [Event], event: Event) -> Stamp<Int>? {
  claim if result is some(stamp) { stamp.time >= event.now }
  claim if result is some(stamp) and not before.any(each => is_excuse(each, event.now, max_ahead)) {
    stamp.time - event.now <= max_ahead
  }

  var clock = HybridClock<Int>.new(node, max_ahead)
  for done, earlier in before {
    invariant clock.max_ahead == max_ahead

    // Only an excuse can have put the clock beyond the limit of the final event's time.
    invariant if clock.last is some(last)
        and not before[..done].any(each => is_excuse(each, event.now, max_ahead)) {
      last.time - event.now <= max_ahead
    }

    _ = apply(edit clock, earlier)
  }

  apply(edit clock, event)
}

// No event is refused too soon: a new clock can stamp 2^32 local events, whatever times it's given.
pub fn local_events_fit(node: Int, max_ahead: Limit, times: [Moment]) {
  claim if times.size <= 1 << 32 { succeeds }

  var clock = HybridClock<Int>.new(node, max_ahead)
  for done, now in times {
    invariant if clock.last is some(last) { last.counter < done }

    _ = clock.tick(now)
  }
}

// Whatever a peer sends, it can't hold up local events for longer than the limit.
pub fn peers_never_jam(edit clock: HybridClock<Int>, peer: Stamp<Int>, now: Moment, later: Moment) {
  spec was_ahead = old clock.last is some(last) and last.time >= later

  claim if later - now > old clock.max_ahead and not was_ahead { succeeds }

  _ = clock.receive(peer, now) catch _ {}
  _ = clock.tick(later)
}

// A generic function is proved for the types that it's given, so this adds text identifiers.
pub fn with_text_identifiers(node: Str, max_ahead: Limit, peer: Stamp<Text>, now: Moment) {
  claim never panics

  var clock = HybridClock<Text>.new(node, max_ahead)
  saved = clock.receive(peer, now)
  clock = HybridClock<Text>.resume(node, max_ahead, saved)
  latest = clock.tick(now)
  stamps_sort_by_parts(saved, peer)
  stamps_have_one_order(saved, peer, latest)
}

// With an identifier of a fixed size, no call hangs, allocates or crashes.
pub fn any_step(node: Int, max_ahead: Limit, saved: Stamp<Int>?, event: Event) -> Stamp<Int>? {
  claim terminates
  claim never allocates
  claim never panics

  var clock = if saved is some(stamp) {
    HybridClock<Int>.resume(node, max_ahead, stamp)
  } else {
    HybridClock<Int>.new(node, max_ahead)
  }

  apply(edit clock, event)
}
