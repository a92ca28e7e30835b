// Laws about how far each clock's stamps can get from the supplied time.

part of proved

// How many values a counter has.
const counters = 1 << 32

// Whether the node has itself gone further ahead than `bound` allows, by supplying a later time or
// by resuming from a stamp that's beyond the limit. What a peer sends is never an excuse.
spec fn is_excuse<Node: Ordered + Copy + Owned>(
  earlier: Event<Node>,
  bound: Moment,
  max_ahead: Limit,
) -> Bool {
  earlier.now > bound or (earlier.action is :restore(found) and found.time - bound > max_ahead)
}

// Whether the time never goes back, and the node never resumes from beyond the limit.
spec fn is_steady<Node: Ordered + Copy + Owned>(
  before: [Event<Node>],
  event: Event<Node>,
  max_ahead: Limit,
) -> Bool {
  every i, each in before {
    each.now <= (if i + 1 < before.size { before[i + 1].now } else { event.now })
      and not is_excuse(each, each.now, max_ahead)
  }
}

// Whether the counter is too low to be full after this many more events.
spec fn has_room(counter: Int, events: Int) -> Bool { counter + events < counters - 1 }

// Whether the event brings in no counter that this many more could fill.
spec fn leaves_room<Node: Ordered + Copy + Owned>(event: Event<Node>, events: Int) -> Bool {
  match event.action {
    :receive(stamp) | :restore(stamp) => has_room(stamp.counter, events)
    else => events < counters
  }
}

// Whether no counter can be full by the time of `event`, so that no stamp moves on.
spec fn cannot_fill<Node: Ordered + Copy + Owned>(
  before: [Event<Node>],
  event: Event<Node>,
) -> Bool {
  leaves_room(event, before.size) and every each in before { leaves_room(each, before.size) }
}

// The most microseconds that moving on can have added beyond the limit. Only a clock that's already
// beyond it moves on there, so that takes both a full counter and a history that isn't steady. The
// first microsecond may come at once, and each of the others needs a whole counter of events.
spec fn spare<Node: Ordered + Copy + Owned>(
  before: [Event<Node>],
  event: Event<Node>,
  max_ahead: Limit,
) -> Int {
  if cannot_fill(before, event) or is_steady(before, event, max_ahead) {
    0
  } else {
    1 + before.size / counters
  }
}

// How many microseconds `time` is beyond the limit of `bound`, which is negative if it's within it.
spec fn excess(time: Moment, bound: Moment, max_ahead: Limit) -> Int {
  time.micros() - bound.micros() - max_ahead.micros()
}

// Whether the stamp is within the limit of `bound`, or this many events could have reached it.
//
// Number the stamps beyond that limit in order, from 0 for counter 0 in the first microsecond. Each
// microsecond has `counters` of them, and a stamp within the limit gets a negative number. No
// peer's stamp is accepted out there, so an event adds at most one to the number, which therefore
// stays below the count of events.
spec fn is_in_reach<Node: Ordered + Copy + Owned>(
  stamp: Stamp<Node>,
  bound: Moment,
  max_ahead: Limit,
  events: Int,
) -> Bool {
  number = (excess(stamp.time, bound, max_ahead) - 1) * counters + stamp.counter
  number < events
}

// Whatever came before, a stamp is never behind its supplied time, and it's only more than the
// limit ahead of `bound` with an excuse. That may be the supplied time itself or any later one, so
// a time that goes back a little only excuses that much. A `restore` that comes first starts the
// clock from any stamp.
//
// A node that has been beyond the limit may also have moved on from a full counter there. That adds
// a microsecond at most, and one more for every 2^32 events, whatever its peers send.
pub fn stamps_stay_near<Node: Ordered + Copy + Owned>(
  max_ahead: Limit,
  node: Node,
  before: [Event<Node>],
  event: Event<Node>,
  bound: Moment,
) -> Stamp<Node>? {
  require node == node
  spec is_unexcused = not before.any(each => is_excuse(each, bound, max_ahead))
  spec stays_steady = is_steady(before, event, max_ahead)
  spec never_fills = cannot_fill(before, event)

  claim if result is some(stamp) { stamp.time >= event.now }
  claim if result is some(stamp) and stays_steady { stamp.time - event.now <= max_ahead }
  claim if result is some(stamp) and event.now <= bound and is_unexcused {
    excess(stamp.time, bound, max_ahead) <= spare(before, event, max_ahead)
  }

  var clock = HybridClock<Node>.new(node, max_ahead)
  for done, earlier in before {
    invariant clock.max_ahead == max_ahead

    invariant if stays_steady and clock.last is some(last) {
      done > 0 and last.time - before[done - 1].now <= max_ahead
    }

    invariant if never_fills and clock.last is some(last) {
      has_room(last.counter, before.size - done)
    }

    // Only an excuse or a full counter can have put the clock beyond the limit of the bound.
    invariant if is_unexcused and clock.last is some(last) {
      is_in_reach(last, bound, max_ahead, done)
        and if never_fills { last.time - bound <= max_ahead }
    }

    _ = apply(edit clock, earlier)
  }

  apply(edit clock, event)
}

// The plain event that brings in the same time and stamp, so that both clocks' laws can share the
// definitions above. Their histories differ in just one way: there's no `restore` under a ceiling.
spec fn CeilingEvent.as_plain(self) -> Event<Node> {
  action: Action<Node> = match @action {
    :tick => :tick
    :receive(peer) => :receive(peer)
    :ask | :save(_) | :confirm(_) | :crash | :restart => :restart
  }

  Event { now: @now, action }
}

// However often a node crashes, a stamp is at most the limit ahead of the highest time that it has
// supplied, which `bound` stands for. An offer is at most a reserve further, so recovery can't wait
// for longer than that. As in `stamps_stay_near`, a full counter can add a little to both if the
// time has gone back.
pub fn crashes_add_no_drift<Node: Ordered + Copy + Owned>(
  node: Node,
  max_ahead: Limit,
  reserve: Reserve,
  before: [CeilingEvent<Node>],
  event: CeilingEvent<Node>,
  bound: Moment,
) -> Answer<Node> {
  require node == node
  spec is_highest = event.now <= bound and every each in before { each.now <= bound }
  spec is_alone = event.action is not :receive(_)
    and every each in before { each.action is not :receive(_) }

  spec history = before.map(each => each.as_plain())
  spec stays_steady = is_steady(history, event.as_plain(), max_ahead)
  spec never_fills = cannot_fill(history, event.as_plain())
  spec added = spare(history, event.as_plain(), max_ahead)

  claim if result is :issued(stamp) { stamp.time >= event.now }
  claim if stays_steady and result is :issued(stamp) { stamp.time - event.now <= max_ahead }
  claim if is_highest and result is :issued(stamp) { excess(stamp.time, bound, max_ahead) <= added }
  claim if is_highest and is_alone and before.size < 1 << 32 and result is :issued(stamp) {
    stamp.time <= bound
  }

  claim if is_highest and result is :offered(offer) {
    excess(offer.time, bound, max_ahead) <= reserve.micros() + added
  }

  clock = CeilingClock<Node>.new(HybridClock<Node>.new(node, max_ahead), reserve)
  var machine = Machine { clock, saved: none }
  for done, earlier in before {
    invariant machine.clock.max_ahead == max_ahead and machine.clock.reserve == reserve
    invariant if is_highest and machine.clock.earliest is some(earliest) { earliest <= bound }
    invariant if stays_steady and machine.clock.earliest is some(earliest) {
      done > 0 and earliest <= before[done - 1].now
    }

    invariant if stays_steady and machine.clock.last is some(last) {
      done > 0 and last.time - before[done - 1].now <= max_ahead
    }

    invariant if never_fills and machine.clock.last is some(last) {
      has_room(last.counter, before.size - done)
    }

    invariant if is_highest and machine.clock.last is some(last) {
      is_in_reach(last, bound, max_ahead, done)
    }

    invariant if is_highest and never_fills and machine.clock.last is some(last) {
      last.time - bound <= max_ahead and if is_alone { last.time <= bound }
    }

    _ = machine.apply(earlier)
  }

  machine.apply(event)
}
