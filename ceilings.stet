// A clock that survives a crash by having a ceiling saved now and then, and not every stamp.
//
// It's a module of its own so that a program with no ceiling doesn't gain a saved type.

pub module

import bytes { Bytes }
import json { Json }
import ./hlc { CounterOverflow, HybridClock, Limit, Stamp, TooFarAhead }
import ./hlc { can_move_on, first_free, is_exhausted, latest_micros, time_reached }

must not panic

// A time that a node's stamps won't pass. It's the only thing that has to be saved.
pub data Ceiling { time: Moment }

Ceiling is Ordered
pub Ceiling is Json, Bytes

// How far past a stamp's time an offered ceiling is.
pub type Reserve = Duration where it >= 0s

// A stamp was refused because no confirmed ceiling covers its time. Once `offer` has been saved and
// confirmed, the same call succeeds.
pub data NeedsCeiling { offer: Ceiling }

NeedsCeiling is Shown {
  fn text(self) -> LogLine { "the clock needs a higher ceiling, and offers {@offer.time}" }
}

// Recovery was refused because the supplied time has yet to pass `time`, which is the ceiling's.
pub data TooSoonToRecover { time: Moment }

TooSoonToRecover is Shown {
  fn text(self) -> LogLine { "the clock can't recover until the time is past {@time}" }
}

// One node's clock, which adds two bounds to a HybridClock's stamps. A time that's below `earliest`
// is raised to it, and one that's above `ceiling` is refused.
//
// It has a HybridClock's three fields, and not a HybridClock, because users read them as its own.
pub unique type CeilingClock<Node: Ordered + Copy + Owned> {
  pub readonly node: Node,
  pub readonly max_ahead: Limit,
  pub readonly reserve: Reserve,
  pub readonly last: Stamp<Node>?,  // The last stamp that it issued, or else resumed from.
  pub readonly ceiling: Ceiling?,   // The highest that has been confirmed.
  pub readonly earliest: Moment?,   // After a recovery, the first time past the old ceiling.
} where node == node
  claim every method {
    identical(@node, old @node) and @max_ahead == old @max_ahead and @reserve == old @reserve
  }

  claim every method { @earliest == old @earliest }

// Puts a new or resumed clock under a ceiling. It issues nothing until one is confirmed.
pub fn CeilingClock.new(take clock: HybridClock<Node>, reserve: Reserve) -> CeilingClock<Node> {
  claim identical(result.node, old clock.node) and identical(result.last, old clock.last)
  claim result.max_ahead == old clock.max_ahead and result.reserve == reserve
  claim result.ceiling is none and result.earliest is none

  CeilingClock {
    node: clock.node,
    max_ahead: clock.max_ahead,
    reserve,
    last: clock.last,
    ceiling: none,
    earliest: none,
  }
}

// Starts a clock after a crash. `saved` has to be the greatest ceiling that this node has saved,
// whether or not it was confirmed. The clock needs a higher one before it issues anything.
pub fn CeilingClock.recover(
  take node: Node,
  max_ahead: Limit,
  reserve: Reserve,
  saved: Ceiling,
  now: Moment,
) -> CeilingClock<Node> fails TooSoonToRecover {
  require node == node
  claim fails == (now <= saved.time)
  claim if fails TooSoonToRecover(refusal) { refusal.time == saved.time }
  claim if succeeds {
    identical(result.node, old node) and result.max_ahead == max_ahead and result.reserve == reserve
  }

  claim if succeeds { result.ceiling == saved and result.last is none }
  claim if succeeds {
    result.earliest is some(earliest) and earliest - saved.time == 1us
  }

  // Without this, each crash could put the node's stamps another reserve ahead of its time.
  if now <= saved.time { fail TooSoonToRecover { time: saved.time } }

  // The stamps from before the crash may have any time up to the ceiling, and `now` may go back.
  CeilingClock { node, max_ahead, reserve, last: none, ceiling: saved, earliest: saved.time + 1us }
}

// Returns a ceiling to save and confirm, if a save is due. It's always higher than the clock's.
pub fn CeilingClock.offer(self, now: Moment) -> Ceiling? {
  spec reached = time_reached(@last, raised_to(@earliest, now))
  spec moves_on = is_exhausted(@last, reached) and can_move_on(reached, now, @max_ahead)
  spec needed = if moves_on { reached + 1us } else { reached }

  claim if result is some(offer) { is_offer(offer, needed, @reserve) }
  claim (result is none)
    == (@ceiling is some(ceiling)
      and (2 * (ceiling.time.micros() - needed.micros()) > @reserve.micros()
        or offered_micros(needed, @reserve) <= ceiling.time.micros()))

  // If a local event would be refused as an overflow, this goes by the full counter's time.
  time = hlc.reading_for_tick(@last, now, @max_ahead, @earliest).time catch refusal { refusal.time }
  offer = @offer_for(time)
  ceiling = @ceiling else return offer
  if ceiling.time - time > @reserve / 2 or offer <= ceiling { none } else { offer }
}

// Lets stamps go up to and including the ceiling's time. Only call it once that's safely saved.
pub fn CeilingClock.confirm(edit self, saved: Ceiling) {
  claim @ceiling == if covers(old @ceiling, saved.time) { old @ceiling } else { saved }
  claim identical(@last, old @last)

  if @ceiling is some(ceiling) and saved <= ceiling { return }
  @ceiling = saved
}

// Returns a stamp for a local event, as `HybridClock.tick` does, if the ceiling covers it.
pub fn CeilingClock.tick(edit self, now: Moment) -> Stamp<Node>
    fails CounterOverflow | NeedsCeiling {
  spec reached = time_reached(old @last, raised_to(old @earliest, now))
  spec is_full = is_exhausted(old @last, reached)
  spec overflows = is_full and not can_move_on(reached, now, old @max_ahead)
  spec time = if is_full { reached + 1us } else { reached }

  claim (fails CounterOverflow) == overflows
  claim fails == (overflows or not covers(@ceiling, time))
  claim if fails CounterOverflow(refusal) { refusal.time == reached }
  claim if fails NeedsCeiling(refusal) { is_offer(refusal.offer, time, @reserve) }
  claim if fails { identical(self, old self) }
  claim @ceiling == old @ceiling
  claim if succeeds {
    identical(@last, some(result)) and identical(result.node, @node)
  }

  claim if succeeds and old @last is some(last) { result > last }
  claim if succeeds {
    result.time == time and result.counter == first_free(old @last, time)
  }

  reading = hlc.reading_for_tick(@last, now, @max_ahead, @earliest)
  @check_ceiling(reading.time)
  hlc.issue(reading, @node, edit @last)
}

// Accepts a peer's stamp, as `HybridClock.receive` does, if the ceiling covers the one to return.
pub fn CeilingClock.receive(edit self, peer: Stamp<Node>, now: Moment) -> Stamp<Node>
    fails TooFarAhead | CounterOverflow | NeedsCeiling {
  spec is_distant = peer.time - now > old @max_ahead
  spec reached = max(time_reached(old @last, raised_to(old @earliest, now)), peer.time)
  spec is_full = is_exhausted(old @last, reached) or is_exhausted(some(peer), reached)
  spec overflows = is_full and not can_move_on(reached, now, old @max_ahead)
  spec time = if is_full { reached + 1us } else { reached }

  claim (fails TooFarAhead) == is_distant
  claim (fails CounterOverflow) == (overflows and not is_distant)
  claim fails == (is_distant or overflows or not covers(@ceiling, time))
  claim if fails TooFarAhead(refusal) {
    refusal.ahead == peer.time - now and refusal.max_ahead == @max_ahead
  }

  claim if fails CounterOverflow(refusal) { refusal.time == reached }
  claim if fails NeedsCeiling(refusal) { is_offer(refusal.offer, time, @reserve) }
  claim if fails { identical(self, old self) }
  claim @ceiling == old @ceiling
  claim if succeeds {
    identical(@last, some(result)) and identical(result.node, @node)
  }

  claim if succeeds and old @last is some(last) { result > last }
  claim if succeeds { result > peer and result.time == time }
  claim if succeeds {
    result.counter == max(first_free(old @last, time), first_free(some(peer), time))
  }

  reading = hlc.reading_for_receive(@last, peer, now, @max_ahead, @earliest)
  @check_ceiling(reading.time)
  hlc.issue(reading, @node, edit @last)
}

fn CeilingClock.check_ceiling(self, time: Moment) {
  is_covered = @ceiling is some(ceiling) and time <= ceiling.time
  if not is_covered { fail NeedsCeiling { offer: @offer_for(time) } }
}

// A sum of a Moment and a Duration stops at the latest possible time, as an offer has to.
fn CeilingClock.offer_for(self, time: Moment) -> Ceiling { Ceiling { time: time + @reserve } }

// The claims above are written in terms of these definitions, which are never compiled.

spec fn raised_to(earliest: Moment?, now: Moment) -> Moment {
  if earliest is some(time) and time > now { time } else { now }
}

spec fn covers(ceiling: Ceiling?, time: Moment) -> Bool {
  ceiling is some(confirmed) and time <= confirmed.time
}

// The time plus the reserve, or else the latest possible time, in microseconds.
spec fn offered_micros(time: Moment, reserve: Reserve) -> Int {
  min(time.micros() + reserve.micros(), latest_micros())
}

spec fn is_offer(offer: Ceiling, time: Moment, reserve: Reserve) -> Bool {
  offer.time.micros() == offered_micros(time, reserve)
}
