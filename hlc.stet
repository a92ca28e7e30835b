// A hybrid logical clock, which puts the events of several machines in an order that keeps causes
// before their effects, and stays close to physical time.

pub module

import bytes { Bytes }
import json { Json }

must not panic

// The latest possible time, where the range of a Moment ends.
const latest_time = Moment.epoch() + (1 << 59) * 1us

// Stamps are ordered by time, then by counter, and then by node, so the fields have to stay in this
// order. A cause sorts before its effects, but a stamp that sorts first needn't be a cause.
//
// Only a node that holds a NaN isn't equal to itself. Its stamps would have no place in the order.
pub data Stamp<Node: Ordered + Copy + Owned> { time: Moment, counter: u32, node: Node }
  where node == node, "can't have a NaN in its node"

Stamp is Ordered
pub Stamp<Node: Ordered + Copy + Owned + Json> is Json
pub Stamp<Node: Ordered + Copy + Owned + Bytes<For>> is Bytes

// The text is for people to read, and doesn't sort as stamps do.
pub Stamp<Node: Ordered + Copy + Owned + Shown> is Shown {
  fn text(self) -> Text { "{@time}#{@counter}@{@node}" }
}

// How far ahead of the supplied time a peer's stamp may be.
pub type Limit = Duration where it >= 0s

// A peer's stamp was refused because it's `ahead` of the supplied time by more than `max_ahead`.
pub data TooFarAhead { ahead: Duration, max_ahead: Duration }

TooFarAhead is Shown {
  fn text(self) -> LogLine {
    "the peer's stamp is {@ahead} ahead, and max_ahead is {@max_ahead}"
  }
}

// A stamp was refused because the counter has run out at `time`, and can't move on to the next
// microsecond. That's because `time` is exactly the limit ahead, or is the latest possible time.
pub data CounterOverflow { time: Moment }

CounterOverflow is Shown {
  fn text(self) -> LogLine {
    if @time == latest_time {
      "the clock's counter is full at {@time}, which is the latest possible time"
    } else {
      "the clock's counter is full at {@time}, which is exactly max_ahead ahead"
    }
  }
}

// One node's clock. It's unique because a copy would issue the same stamps again.
pub unique type HybridClock<Node: Ordered + Copy + Owned> {
  pub readonly node: Node,
  pub readonly max_ahead: Limit,
  pub readonly last: Stamp<Node>?,  // The last stamp that it issued, or else resumed from.
} where node == node
  claim every method { identical(@node, old @node) and @max_ahead == old @max_ahead }

// Starts a clock for a node that has never issued a stamp. Each node needs its own identifier.
pub fn HybridClock.new(take node: Node, max_ahead: Limit) -> HybridClock<Node> {
  require node == node
  claim identical(result.node, old node) and result.max_ahead == max_ahead and result.last is none

  HybridClock { node, max_ahead, last: none }
}

// Starts a clock whose stamps all come after `saved`, which has to be no earlier than any stamp
// that this node has used. It may be another node's, if this one has accepted it.
//
// The limit isn't applied to `saved`, so a node can restart after its time has gone backwards. Pass
// any other stamp, such as the greatest in a log that several nodes write to, to `receive` instead.
pub fn HybridClock.resume(
  take node: Node,
  max_ahead: Limit,
  take saved: Stamp<Node>,
) -> HybridClock<Node> {
  require node == node
  claim identical(result.node, old node) and result.max_ahead == max_ahead
  claim identical(result.last, some(old saved))

  HybridClock { node, max_ahead, last: saved }
}

// Returns a stamp for a local event, such as a write or the sending of a message. Here and in
// `receive`, a stamp whose counter would overflow moves on to the next microsecond, if it can.
pub fn HybridClock.tick(edit self, now: Moment) -> Stamp<Node> fails CounterOverflow {
  spec reached = time_reached(old @last, now)
  spec is_full = is_exhausted(old @last, now)
  spec time = if is_full { reached + 1us } else { reached }

  claim fails == (is_full and not can_move_on(reached, now, @max_ahead))
  claim if fails CounterOverflow(refusal) { refusal.time == reached }
  claim if fails { identical(self, old self) }
  claim if succeeds {
    identical(@last, some(result)) and identical(result.node, @node)
  }

  claim if succeeds and old @last is some(last) { result > last }
  claim if succeeds {
    result.time == time and result.counter == first_free(old @last, time)
  }

  reading = reading_for_tick(@last, now, @max_ahead)
  issue(reading, @node, edit @last)
}

// Accepts a peer's stamp, and returns a later one for the event of receiving it. A stamp from the
// past is never too distant, and one that's exactly `max_ahead` ahead is accepted.
pub fn HybridClock.receive(edit self, peer: Stamp<Node>, now: Moment) -> Stamp<Node>
    fails TooFarAhead | CounterOverflow {
  spec is_distant = peer.time - now > old @max_ahead
  spec reached = max(time_reached(old @last, now), peer.time)
  spec is_full = is_exhausted(old @last, reached) or is_exhausted(some(peer), reached)
  spec time = if is_full { reached + 1us } else { reached }

  claim (fails TooFarAhead) == is_distant
  claim fails == (is_distant or (is_full and not can_move_on(reached, now, @max_ahead)))
  claim if fails TooFarAhead(refusal) {
    refusal.ahead == peer.time - now and refusal.max_ahead == @max_ahead
  }

  claim if fails CounterOverflow(refusal) { refusal.time == reached }
  claim if fails { identical(self, old self) }
  claim if succeeds {
    identical(@last, some(result)) and identical(result.node, @node)
  }

  claim if succeeds and old @last is some(last) { result > last }
  claim if succeeds { result > peer and result.time == time }
  claim if succeeds {
    result.counter == max(first_free(old @last, time), first_free(some(peer), time))
  }

  reading = reading_for_receive(@last, peer, now, @max_ahead)
  issue(reading, @node, edit @last)
}

// Both kinds of clock choose and issue their stamps by the code below.

// A stamp without its node. A new stamp always has a later reading than its causes, so that it
// sorts after them whichever nodes they came from.
internal data Reading { time: Moment, counter: u32 }

Reading is Ordered

fn Stamp.reading(self) -> Reading { Reading { time: @time, counter: @counter } }

fn Reading.first(time: Moment) -> Reading { Reading { time, counter: 0 } }

// Returns the first reading that's later than `cause`, and isn't behind `now` or `earliest`.
fn next_reading(cause: Reading?, now: Moment, max_ahead: Limit, earliest: Moment?) -> Reading {
  lowest = max(now, earliest else now)
  Reading { time, counter } = cause else return Reading.first(lowest)
  if time < lowest { return Reading.first(lowest) }
  if counter < u32.max_value() { return Reading { time, counter: counter + 1 } }

  // The counter is full, so the stamp moves on, unless that would cross the limit. A clock that's
  // already beyond it may move on, since only its own time going back, or resuming, put it there.
  if time - now == max_ahead or time == latest_time { fail CounterOverflow { time } }
  Reading.first(time + 1us)
}

// A local event's only cause is the last stamp. Only a recovered CeilingClock has an `earliest`.
internal fn reading_for_tick<Node: Ordered + Copy + Owned>(
  last: Stamp<Node>?,
  now: Moment,
  max_ahead: Limit,
  earliest: Moment? = none,
) -> Reading {
  next_reading(last?.reading(), now, max_ahead, earliest)
}

// Refuses a distant peer. Otherwise the cause is the later of its stamp and the last one.
internal fn reading_for_receive<Node: Ordered + Copy + Owned>(
  last: Stamp<Node>?,
  peer: Stamp<Node>,
  now: Moment,
  max_ahead: Limit,
  earliest: Moment? = none,
) -> Reading {
  // This is measured from `now` and not from the last stamp, or else a series of stamps could drag
  // the clock any distance ahead.
  ahead = peer.time - now
  if ahead > max_ahead { fail TooFarAhead { ahead, max_ahead } }

  cause = if last is some(own) { max(own.reading(), peer.reading()) } else { peer.reading() }
  next_reading(cause, now, max_ahead, earliest)
}

// Makes the node's stamp for a reading, and keeps it as the last.
internal fn issue<Node: Ordered + Copy + Owned>(
  reading: Reading,
  node: Node,
  edit last: Stamp<Node>?,
) -> Stamp<Node> {
  require node == node

  stamp = Stamp { time: reading.time, counter: reading.counter, node }
  last = stamp
  stamp
}

// The clocks' claims are written in terms of these definitions, which are never compiled.

// The latest possible time. It's kept apart from `latest_time`, so that the claims check that.
internal spec fn latest_micros() -> Int { 1 << 59 }

// The later of `now` and the stamp's time.
internal spec fn time_reached<Node: Ordered + Copy + Owned>(
  stamp: Stamp<Node>?,
  now: Moment,
) -> Moment {
  if stamp is some(known) { max(known.time, now) } else { now }
}

// The lowest counter that the stamp leaves free at `time`, which is no earlier than its own.
internal spec fn first_free<Node: Ordered + Copy + Owned>(
  stamp: Stamp<Node>?,
  time: Moment,
) -> Int {
  if stamp is some(known) and known.time == time { known.counter + 1 } else { 0 }
}

// Whether the stamp has the highest counter, at a time that `now` hasn't passed.
internal spec fn is_exhausted<Node: Ordered + Copy + Owned>(
  stamp: Stamp<Node>?,
  now: Moment,
) -> Bool {
  stamp is some(known) and known.counter == 0xffff_ffff and known.time >= now
}

// Whether there's a microsecond after `time`, and going on to it wouldn't cross the limit.
internal spec fn can_move_on(time: Moment, now: Moment, max_ahead: Limit) -> Bool {
  ahead = time.micros() - now.micros()
  time.micros() < latest_micros()
    and (ahead + 1 <= max_ahead.micros() or ahead > max_ahead.micros())
}
