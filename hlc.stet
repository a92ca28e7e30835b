// A hybrid logical clock, which puts the events of several machines in an order that keeps causes
// before their effects, and stays close to physical time.

pub module

must not panic

// Stamps are ordered by time, then by counter, and then by node, so the fields have to stay in this
// order. A cause sorts before its effects, but a stamp that sorts first needn't be a cause.
pub data Stamp<Node: Ordered + Copy + Owned> { time: Moment, counter: u32, node: Node }

Stamp is Ordered

// The text is for people to read, and doesn't sort as stamps do.
pub Stamp<Node: Ordered + Copy + Owned + Shown> is Shown {
  fn text(self) -> Text { "{@time}#{@counter}@{@node}" }
}

// A stamp was refused because the counter has run out at `time`. A later supplied time restarts it.
pub data CounterOverflow { time: Moment }

CounterOverflow is Shown {
  fn text(self) -> LogLine {
    "the clock's counter has run out until the time is past {@time}"
  }
}

// One node's clock. It's unique because a copy would issue the same stamps again.
pub unique type HybridClock<Node: Ordered + Copy + Owned> {
  pub readonly node: Node,
  // The last stamp that it issued.
  pub readonly last: Stamp<Node>?,
}

// Starts a clock for a node that has never issued a stamp. Each node needs its own identifier.
pub fn HybridClock.new(take node: Node) -> HybridClock<Node> {
  claim identical(result.node, old node) and result.last is none

  HybridClock { node, last: none }
}

// Returns a stamp for a local event, such as a write or the sending of a message.
pub fn HybridClock.tick(edit self, now: Moment) -> Stamp<Node> fails CounterOverflow {
  claim fails == is_exhausted(old @last, now)
  claim if fails { identical(self, old self) }
  claim identical(@node, old @node)
  claim if succeeds {
    identical(@last, some(result)) and identical(result.node, @node)
  }

  claim if succeeds and old @last is some(last) { result > last }
  claim if succeeds { result.time == time_reached(old @last, now) }

  var time = now, counter: u32 = 0
  if @last is some(last) and last.time >= now {
    time = last.time
    counter = last.counter.checked_add(1) else fail CounterOverflow { time }
  }

  stamp = Stamp { time, counter, node: @node }
  @last = stamp
  stamp
}

// The claims above are written in terms of these definitions, which are never compiled.

// The later of `now` and the stamp's time.
spec fn time_reached<Node: Ordered + Copy + Owned>(stamp: Stamp<Node>?, now: Moment) -> Moment {
  if stamp is some(known) { max(known.time, now) } else { now }
}

// Whether the stamp has the highest counter, at a time that `now` hasn't passed.
spec fn is_exhausted<Node: Ordered + Copy + Owned>(stamp: Stamp<Node>?, now: Moment) -> Bool {
  stamp is some(known) and known.counter == 0xffff_ffff and known.time >= now
}
