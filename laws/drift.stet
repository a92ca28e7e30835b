// Laws about how far each clock's stamps can get from the supplied time.

part of proved

// Whether the node has itself gone further ahead than `bound` allows, by supplying a later time or
// by resuming from a stamp that's beyond the limit. What a peer sends is never an excuse.
spec fn is_excuse<Node: Ordered + Copy + Owned>(
  earlier: Event<Node>,
  bound: Moment,
  max_ahead: Limit,
) -> Bool {
  earlier.now > bound or (earlier.action is :restore(found) and found.time - bound > max_ahead)
}

// Whether the counter is too low to be full after this many more events.
spec fn has_room(counter: Int, events: Int) -> Bool { counter + events < 0xffff_ffff }

// Whether the event brings in no counter that this many more could fill.
spec fn leaves_room<Node: Ordered + Copy + Owned>(event: Event<Node>, events: Int) -> Bool {
  match event.action {
    :receive(stamp) | :restore(stamp) => has_room(stamp.counter, events)
    else => events < 1 << 32
  }
}

// How many microseconds `time` is beyond the limit of `bound`, which is negative if it's within it.
spec fn excess(time: Moment, bound: Moment, max_ahead: Limit) -> Int {
  time.micros() - bound.micros() - max_ahead.micros()
}

// Whether the stamp is within the limit of `bound`, or else this many events could have counted up
// to it from the first stamp that's beyond that.
spec fn is_in_reach<Node: Ordered + Copy + Owned>(
  stamp: Stamp<Node>,
  bound: Moment,
  max_ahead: Limit,
  events: Int,
) -> Bool {
  (excess(stamp.time, bound, max_ahead) - 1) * (1 << 32) + stamp.counter < events
}

// Whatever came before, a stamp is never behind its supplied time, and it's only more than the
// limit ahead of `bound` with an excuse. That may be the supplied time itself or any later one, so
// a time that goes back a little only excuses that much. A `restore` that comes first starts the
// clock from any stamp.
//
// A node that has been beyond the limit may also have moved on from a full counter there. That adds
// a microsecond at most, and one more for every 2^32 events, whatever its peers send.
pub fn stamps_stay_near<Node: Ordered + Copy + Owned>(
  max_ahead: Limit,
  node: Node,
  before: [Event<Node>],
  event: Event<Node>,
  bound: Moment,
) -> Stamp<Node>? {
  require node == node
  spec is_unexcused = not before.any(each => is_excuse(each, bound, max_ahead))
  spec cannot_fill = leaves_room(event, before.size)
    and every each in before { leaves_room(each, before.size) }

  // The time never goes back, and the node never resumes from beyond the limit.
  spec is_steady = every i, each in before {
    each.now <= (if i + 1 < before.size { before[i + 1].now } else { event.now })
      and not is_excuse(each, each.now, max_ahead)
  }

  spec spare = if cannot_fill { 0 } else { 1 + before.size / (1 << 32) }

  claim if result is some(stamp) { stamp.time >= event.now }
  claim if result is some(stamp) and is_steady { stamp.time - event.now <= max_ahead }
  claim if result is some(stamp) and event.now <= bound and is_unexcused {
    excess(stamp.time, bound, max_ahead) <= spare
  }

  var clock = HybridClock<Node>.new(node, max_ahead)
  for done, earlier in before {
    invariant clock.max_ahead == max_ahead

    invariant if is_steady and clock.last is some(last) {
      done > 0 and last.time - before[done - 1].now <= max_ahead
    }

    invariant if cannot_fill and clock.last is some(last) {
      has_room(last.counter, before.size - done)
    }

    // Only an excuse or a full counter can have put the clock beyond the limit of the bound.
    invariant if is_unexcused and clock.last is some(last) {
      is_in_reach(last, bound, max_ahead, done)
        and if cannot_fill { last.time - bound <= max_ahead }
    }

    _ = apply(edit clock, earlier)
  }

  apply(edit clock, event)
}

// However often a node crashes, a stamp is at most the limit ahead of the latest time that it has
// supplied, which `bound` stands for. An offer is at most a reserve further, so recovery can't wait
// for longer than that. As in `stamps_stay_near`, a full counter can add a little to both if the
// time has gone back.
pub fn crashes_add_no_drift<Node: Ordered + Copy + Owned>(
  node: Node,
  max_ahead: Limit,
  reserve: Reserve,
  before: [CeilingEvent<Node>],
  event: CeilingEvent<Node>,
  bound: Moment,
) -> Answer<Node> {
  require node == node
  spec is_latest = event.now <= bound and every each in before { each.now <= bound }
  spec is_alone = event.action is not :receive(_)
    and every each in before { each.action is not :receive(_) }

  spec cannot_fill = before.size < 1 << 32
    and (if event.action is :receive(peer) { has_room(peer.counter, before.size) })
    and every each in before {
      if each.action is :receive(peer) { has_room(peer.counter, before.size) }
    }

  spec is_steady = every i, each in before {
    each.now <= if i + 1 < before.size { before[i + 1].now } else { event.now }
  }

  spec spare = if cannot_fill or is_steady { 0 } else { 1 + before.size / (1 << 32) }

  claim if result is :issued(stamp) { stamp.time >= event.now }
  claim if is_steady and result is :issued(stamp) { stamp.time - event.now <= max_ahead }
  claim if is_latest and result is :issued(stamp) { excess(stamp.time, bound, max_ahead) <= spare }
  claim if is_latest and is_alone and before.size < 1 << 32 and result is :issued(stamp) {
    stamp.time <= bound
  }

  claim if is_latest and result is :offered(offer) {
    excess(offer.time, bound, max_ahead) <= reserve.micros() + spare
  }

  clock = CeilingClock<Node>.new(HybridClock<Node>.new(node, max_ahead), reserve)
  var machine = Machine { clock, saved: none }
  for done, earlier in before {
    invariant machine.clock.max_ahead == max_ahead and machine.clock.reserve == reserve
    invariant if is_latest and machine.clock.earliest is some(earliest) { earliest <= bound }
    invariant if is_steady and machine.clock.earliest is some(earliest) {
      done > 0 and earliest <= before[done - 1].now
    }

    invariant if is_steady and machine.clock.last is some(last) {
      done > 0 and last.time - before[done - 1].now <= max_ahead
    }

    invariant if cannot_fill and machine.clock.last is some(last) {
      has_room(last.counter, before.size - done)
    }

    invariant if is_latest and machine.clock.last is some(last) {
      is_in_reach(last, bound, max_ahead, done)
    }

    invariant if is_latest and cannot_fill and machine.clock.last is some(last) {
      last.time - bound <= max_ahead and if is_alone { last.time <= bound }
    }

    _ = machine.apply(earlier)
  }

  machine.apply(event)
}
