// Laws about a HybridClock's whole life, apart from its drift.

part of proved

// `restart` resumes from the last stamp. `restore` also finds another saved stamp, which may be any
// node's, and resumes from the greater.
pub type Action<Node: Ordered + Copy + Owned> =
  | tick
  | receive(Stamp<Node>)
  | restart
  | restore(Stamp<Node>)

pub data Event<Node: Ordered + Copy + Owned> { now: Moment, action: Action<Node> }

// Returns the stamp that the event was given, or none if it was refused or needed none.
fn apply<Node: Ordered + Copy + Owned>(
  edit clock: HybridClock<Node>,
  event: Event<Node>,
) -> Stamp<Node>? {
  claim never panics
  claim terminates

  match event.action {
    :tick => some(clock.tick(event.now) catch _ { return none })
    :receive(peer) => some(clock.receive(peer, event.now) catch _ { return none })
    :restart => {
      if clock.last is some(saved) {
        clock = HybridClock<Node>.resume(clock.node, clock.max_ahead, saved)
      }

      none
    }
    :restore(found) => {
      saved = if clock.last is some(last) { max(last, found) } else { found }
      clock = HybridClock<Node>.resume(clock.node, clock.max_ahead, saved)
      none
    }
  }
}

// Whatever the times and the peers do, each of a node's stamps is later than all those before it.
pub fn stamps_increase<Node: Ordered + Copy + Owned>(
  edit clock: HybridClock<Node>,
  events: [Event<Node>],
) -> List<Stamp<Node>> {
  claim every i, later in result {
    every earlier in result[..i] { earlier < later }
  }

  claim every stamp in result { stamp.node == old clock.node }
  claim if old clock.last is some(start) {
    every stamp in result { start < stamp }
  }

  var stamps = List<Stamp<Node>>()
  for event in events {
    invariant clock.node == old clock.node
    invariant if old clock.last is some(start) {
      clock.last is some(last) and start <= last and every stamp in stamps { start < stamp }
    }

    invariant every stamp in stamps {
      clock.last is some(last) and stamp <= last and stamp.node == clock.node
    }

    if apply(edit clock, event) is some(stamp) { stamps.push(stamp) }
  }

  stamps
}

// Once a node has accepted a stamp, nothing that it issues afterwards sorts before that stamp.
pub fn effects_follow_causes<Node: Ordered + Copy + Owned>(
  edit clock: HybridClock<Node>,
  cause: Stamp<Node>,
  now: Moment,
  events: [Event<Node>],
) -> List<Stamp<Node>> {
  claim if succeeds {
    every effect in result { cause < effect }
  }

  _ = clock.receive(cause, now)
  stamps_increase(edit clock, events)
}

// Nodes with different identifiers never issue the same stamp, whatever happens to each of them.
pub fn nodes_never_collide<Node: Ordered + Copy + Owned>(
  edit one: HybridClock<Node>,
  one_events: [Event<Node>],
  edit other: HybridClock<Node>,
  other_events: [Event<Node>],
) -> (List<Stamp<Node>>, List<Stamp<Node>>) {
  claim if old one.node != old other.node {
    every stamp in result.0 { not result.1.has(stamp) }
  }

  (stamps_increase(edit one, one_events), stamps_increase(edit other, other_events))
}

// No event is refused too soon: a new clock can stamp 2^32 local events, whatever times it's given.
pub fn local_events_fit<Node: Ordered + Copy + Owned>(
  node: Node,
  max_ahead: Limit,
  times: [Moment],
) {
  require node == node
  claim if times.size <= 1 << 32 { succeeds }

  var clock = HybridClock<Node>.new(node, max_ahead)
  for done, now in times {
    invariant if clock.last is some(last) { last.counter < done }

    _ = clock.tick(now)
  }
}

// Whether `time` is exactly the limit ahead, or is the latest possible time.
spec fn is_at_edge(time: Moment, now: Moment, max_ahead: Limit) -> Bool {
  time - now == max_ahead or time.micros() == latest_micros()
}

// Whatever its counter, a peer's stamp can only hold up local events in the one microsecond when
// it's exactly the limit ahead. The exception is a stamp with the latest possible time.
pub fn peers_jam_only_at_edge<Node: Ordered + Copy + Owned>(
  edit clock: HybridClock<Node>,
  peer: Stamp<Node>,
  now: Moment,
  later: Moment,
) {
  spec was_ahead = old clock.last is some(last) and last.time >= later
  spec was_at_edge =
    old clock.last is some(last) and is_at_edge(last.time, later, old clock.max_ahead)

  claim if later - now > old clock.max_ahead and not was_ahead { succeeds }
  claim if not is_at_edge(peer.time, later, clock.max_ahead) and not was_at_edge { succeeds }

  _ = clock.receive(peer, now) catch _ {}
  _ = clock.tick(later)
}

// With an identifier of a fixed size, no call hangs, allocates or crashes.
pub fn plain_calls_end_cleanly(
  node: Int,
  max_ahead: Limit,
  saved: Stamp<Int>?,
  event: Event<Int>,
) -> Stamp<Int>? {
  claim terminates
  claim never allocates
  claim never panics

  var clock = if saved is some(stamp) {
    HybridClock<Int>.resume(node, max_ahead, stamp)
  } else {
    HybridClock<Int>.new(node, max_ahead)
  }

  apply(edit clock, event)
}
