// Laws about the order of stamps, and about a clock's whole life. This file is only here for its
// proofs, and users can't import it.
import bytes
import json
import ./ceilings { Ceiling, CeilingClock, NeedsCeiling, Reserve }
import ./hlc { HybridClock, Limit, Stamp, latest_micros }

// Stamps sort by time, then counter, then node, and tie only if all three are the same.
pub fn stamps_sort_by_parts<Node: Ordered + Copy + Owned>(a: Stamp<Node>, b: Stamp<Node>) {
  claim if a.time != b.time {
    (a < b) == (a.time < b.time)
  } else if a.counter != b.counter {
    (a < b) == (a.counter < b.counter)
  } else {
    (a < b) == (a.node < b.node)
  }

  claim (a == b) == (a.time == b.time and a.counter == b.counter and a.node == b.node)
}

// There's only one way to sort some stamps, so nodes that have the same ones agree on their order,
// and on the greatest, which is the one to resume from.
pub fn stamps_have_one_order<Node: Ordered + Copy + Owned>(
  a: Stamp<Node>,
  b: Stamp<Node>,
  c: Stamp<Node>,
) {
  claim if a == b { not (a < b) } else { (a < b) != (b < a) }
  claim if a < b and b < c { a < c }
  claim max(a, b) >= a and max(a, b) >= b
}

// A stamp that's saved or sent is read back as it was.
pub proof fn stamps_read_back(numbered: Stamp<Int>, named: Stamp<Text>) {
  claim bytes.try_decode<Stamp<Int>>(bytes.encode(numbered)) == numbered
  claim bytes.try_decode<Stamp<Text>>(bytes.encode(named)) == named
  claim json.try_decode<Stamp<Int>>(json.encode(numbered)) == numbered
  claim json.try_decode<Stamp<Text>>(json.encode(named)) == named
}

// So is a ceiling.
pub proof fn ceilings_read_back(ceiling: Ceiling) {
  claim bytes.try_decode<Ceiling>(bytes.encode(ceiling)) == ceiling
  claim json.try_decode<Ceiling>(json.encode(ceiling)) == ceiling
}

// `restart` resumes from the last stamp. `restore` also finds another saved stamp, which may be any
// node's, and resumes from the greater.
pub type Action<Node: Ordered + Copy + Owned> =
  | tick
  | receive(Stamp<Node>)
  | restart
  | restore(Stamp<Node>)

pub data Event<Node: Ordered + Copy + Owned> { now: Moment, action: Action<Node> }

// Returns the stamp that the event was given, or none if it was refused or needed none.
fn apply<Node: Ordered + Copy + Owned>(
  edit clock: HybridClock<Node>,
  event: Event<Node>,
) -> Stamp<Node>? {
  claim never panics
  claim terminates

  match event.action {
    :tick => some(clock.tick(event.now) catch _ { return none })
    :receive(peer) => some(clock.receive(peer, event.now) catch _ { return none })
    :restart => {
      if clock.last is some(saved) {
        clock = HybridClock<Node>.resume(clock.node, clock.max_ahead, saved)
      }

      none
    }
    :restore(found) => {
      saved = if clock.last is some(last) { max(last, found) } else { found }
      clock = HybridClock<Node>.resume(clock.node, clock.max_ahead, saved)
      none
    }
  }
}

// Whatever the times and the peers do, each of a node's stamps is later than all those before it.
pub fn stamps_increase<Node: Ordered + Copy + Owned>(
  edit clock: HybridClock<Node>,
  events: [Event<Node>],
) -> List<Stamp<Node>> {
  claim every i, later in result {
    every earlier in result[..i] { earlier < later }
  }

  claim every stamp in result { stamp.node == old clock.node }
  claim if old clock.last is some(start) {
    every stamp in result { start < stamp }
  }

  var stamps = List<Stamp<Node>>()
  for event in events {
    invariant clock.node == old clock.node
    invariant if old clock.last is some(start) {
      clock.last is some(last) and start <= last and every stamp in stamps { start < stamp }
    }

    invariant every stamp in stamps {
      clock.last is some(last) and stamp <= last and stamp.node == clock.node
    }

    if apply(edit clock, event) is some(stamp) { stamps.push(stamp) }
  }

  stamps
}

// Once a node has accepted a stamp, nothing that it issues afterwards sorts before that stamp.
pub fn effects_follow_causes<Node: Ordered + Copy + Owned>(
  edit clock: HybridClock<Node>,
  cause: Stamp<Node>,
  now: Moment,
  events: [Event<Node>],
) -> List<Stamp<Node>> {
  claim if succeeds {
    every effect in result { cause < effect }
  }

  _ = clock.receive(cause, now)
  stamps_increase(edit clock, events)
}

// Nodes with different identifiers never issue the same stamp, whatever happens to each of them.
pub fn nodes_never_collide<Node: Ordered + Copy + Owned>(
  edit one: HybridClock<Node>,
  one_events: [Event<Node>],
  edit other: HybridClock<Node>,
  other_events: [Event<Node>],
) -> (List<Stamp<Node>>, List<Stamp<Node>>) {
  claim if old one.node != old other.node {
    every stamp in result.0 { not result.1.has(stamp) }
  }

  (stamps_increase(edit one, one_events), stamps_increase(edit other, other_events))
}

// Whether the node has itself gone further ahead than `bound` allows, by supplying a later time or
// by resuming from a stamp that's beyond the limit. What a peer sends is never an excuse.
spec fn is_excuse<Node: Ordered + Copy + Owned>(
  earlier: Event<Node>,
  bound: Moment,
  max_ahead: Limit,
) -> Bool {
  earlier.now > bound or (earlier.action is :restore(found) and found.time - bound > max_ahead)
}

// Whether the counter is too low to be full after this many more events.
spec fn has_room(counter: Int, events: Int) -> Bool { counter + events < 0xffff_ffff }

// Whether the event brings in no counter that this many more could fill.
spec fn leaves_room<Node: Ordered + Copy + Owned>(event: Event<Node>, events: Int) -> Bool {
  match event.action {
    :receive(stamp) | :restore(stamp) => has_room(stamp.counter, events)
    else => events < 1 << 32
  }
}

// How many microseconds `time` is beyond the limit of `bound`, which is negative if it's within it.
spec fn excess(time: Moment, bound: Moment, max_ahead: Limit) -> Int {
  time.micros() - bound.micros() - max_ahead.micros()
}

// Whether the stamp is within the limit of `bound`, or else this many events could have counted up
// to it from the first stamp that's beyond that.
spec fn is_in_reach<Node: Ordered + Copy + Owned>(
  stamp: Stamp<Node>,
  bound: Moment,
  max_ahead: Limit,
  events: Int,
) -> Bool {
  (excess(stamp.time, bound, max_ahead) - 1) * (1 << 32) + stamp.counter < events
}

// Whatever came before, a stamp is never behind its supplied time, and it's only more than the
// limit ahead of `bound` with an excuse. That may be the supplied time itself or any later one, so
// a time that goes back a little only excuses that much. A `restore` that comes first starts the
// clock from any stamp.
//
// A node that has been beyond the limit may also have moved on from a full counter there. That adds
// a microsecond at most, and one more for every 2^32 events, whatever its peers send.
pub fn stamps_stay_near<Node: Ordered + Copy + Owned>(
  max_ahead: Limit,
  node: Node,
  before: [Event<Node>],
  event: Event<Node>,
  bound: Moment,
) -> Stamp<Node>? {
  require node == node
  spec is_unexcused = not before.any(each => is_excuse(each, bound, max_ahead))
  spec cannot_fill = leaves_room(event, before.size)
    and every each in before { leaves_room(each, before.size) }

  // The time never goes back, and the node never resumes from beyond the limit.
  spec is_steady = every i, each in before {
    each.now <= (if i + 1 < before.size { before[i + 1].now } else { event.now })
      and not is_excuse(each, each.now, max_ahead)
  }

  spec spare = if cannot_fill { 0 } else { 1 + before.size / (1 << 32) }

  claim if result is some(stamp) { stamp.time >= event.now }
  claim if result is some(stamp) and is_steady { stamp.time - event.now <= max_ahead }
  claim if result is some(stamp) and event.now <= bound and is_unexcused {
    excess(stamp.time, bound, max_ahead) <= spare
  }

  var clock = HybridClock<Node>.new(node, max_ahead)
  for done, earlier in before {
    invariant clock.max_ahead == max_ahead

    invariant if is_steady and clock.last is some(last) {
      done > 0 and last.time - before[done - 1].now <= max_ahead
    }

    invariant if cannot_fill and clock.last is some(last) {
      has_room(last.counter, before.size - done)
    }

    // Only an excuse or a full counter can have put the clock beyond the limit of the bound.
    invariant if is_unexcused and clock.last is some(last) {
      is_in_reach(last, bound, max_ahead, done)
        and if cannot_fill { last.time - bound <= max_ahead }
    }

    _ = apply(edit clock, earlier)
  }

  apply(edit clock, event)
}

// No event is refused too soon: a new clock can stamp 2^32 local events, whatever times it's given.
pub fn local_events_fit<Node: Ordered + Copy + Owned>(
  node: Node,
  max_ahead: Limit,
  times: [Moment],
) {
  require node == node
  claim if times.size <= 1 << 32 { succeeds }

  var clock = HybridClock<Node>.new(node, max_ahead)
  for done, now in times {
    invariant if clock.last is some(last) { last.counter < done }

    _ = clock.tick(now)
  }
}

spec fn is_at_edge(time: Moment, now: Moment, max_ahead: Limit) -> Bool {
  time - now == max_ahead or time.micros() == latest_micros()
}

// Whatever its counter, a peer's stamp can only hold up local events in the one microsecond when
// it's exactly the limit ahead. The exception is a stamp with the latest possible time.
pub fn peers_never_jam<Node: Ordered + Copy + Owned>(
  edit clock: HybridClock<Node>,
  peer: Stamp<Node>,
  now: Moment,
  later: Moment,
) {
  spec was_ahead = old clock.last is some(last) and last.time >= later
  spec was_at_edge =
    old clock.last is some(last) and is_at_edge(last.time, later, old clock.max_ahead)

  claim if later - now > old clock.max_ahead and not was_ahead { succeeds }
  claim if not is_at_edge(peer.time, later, clock.max_ahead) and not was_at_edge { succeeds }

  _ = clock.receive(peer, now) catch _ {}
  _ = clock.tick(later)
}

// The rest of the laws are about a clock under a ceiling.

// `saved` is the greatest ceiling on the machine's disk, which is all that survives a crash.
pub type Machine<Node: Ordered + Copy + Owned> { clock: CeilingClock<Node>, saved: Ceiling? }

// Any ceiling may be saved, whether or not it was offered, and `restart` resumes from the last
// stamp.
pub type CeilingAction<Node: Ordered + Copy + Owned> =
  | tick
  | receive(Stamp<Node>)
  | ask
  | save(Ceiling)
  | confirm(Ceiling)
  | crash
  | restart

pub data CeilingEvent<Node: Ordered + Copy + Owned> { now: Moment, action: CeilingAction<Node> }

pub type Answer<Node: Ordered + Copy + Owned> = issued(Stamp<Node>) | offered(Ceiling) | nothing

// A ceiling is only confirmed once it or a higher one has been saved. A crash that can't be
// recovered from does nothing, so a machine that's down is one whose next event is another `crash`.
fn Machine.apply(edit self, event: CeilingEvent<Node>) -> Answer<Node> {
  claim never panics
  claim terminates

  match event.action {
    :tick => return :issued(@clock.tick(event.now) catch e {
      return if e is NeedsCeiling(refusal) { :offered(refusal.offer) } else { :nothing }
    })
    :receive(peer) => return :issued(@clock.receive(peer, event.now) catch e {
      return if e is NeedsCeiling(refusal) { :offered(refusal.offer) } else { :nothing }
    })
    :ask => if @clock.offer(event.now) is some(offer) { return :offered(offer) }
    :save(ceiling) => @saved = max(ceiling, @saved else ceiling)
    :confirm(ceiling) => if @saved is some(saved) and ceiling <= saved { @clock.confirm(ceiling) }
    :crash => if @saved is some(saved) {
      node = copy @clock.node
      @clock = CeilingClock<Node>.recover(
        node, @clock.max_ahead, @clock.reserve, saved, event.now,
      ) catch _ {
        return :nothing
      }
    }
    :restart => if @clock.last is some(last) {
      resumed = HybridClock<Node>.resume(@clock.node, @clock.max_ahead, last)
      @clock = CeilingClock<Node>.new(resumed, @clock.reserve)
    }
  }

  :nothing
}

// Whether the clock's next stamp has to be later than this one, even if there's a crash first.
spec fn is_behind<Node: Ordered + Copy + Owned>(
  stamp: Stamp<Node>,
  machine: Machine<Node>,
) -> Bool {
  (machine.saved is some(saved) and stamp.time <= saved.time)
    and if machine.clock.last is some(last) {
      stamp <= last
    } else {
      machine.clock.earliest is some(earliest) and stamp.time < earliest
    }
}

// Wherever a node crashes, and whatever the times and the peers do, each of its stamps is later
// than all that it has issued or accepted before. Each is returned with any that it accepted.
pub fn crashes_keep_order<Node: Ordered + Copy + Owned>(
  take start: HybridClock<Node>,
  reserve: Reserve,
  events: [CeilingEvent<Node>],
) -> List<(Stamp<Node>, Stamp<Node>?)> {
  claim every i, later in result {
    every earlier in result[..i] {
      earlier.0 < later.0 and if earlier.1 is some(accepted) { accepted < later.0 }
    }
  }

  claim every each in result {
    each.0.node == old start.node and if each.1 is some(accepted) { accepted < each.0 }
  }

  // A stamp from before there was a ceiling is only safe if none is saved below it.
  spec is_start_safe = old start.last is some(first) and every event in events {
    if event.action is :save(ceiling) { first.time <= ceiling.time }
  }

  claim if is_start_safe and old start.last is some(first) {
    every each in result { first < each.0 }
  }

  var machine = Machine { clock: CeilingClock<Node>.new(start, reserve), saved: none }
  var stamps = List<(Stamp<Node>, Stamp<Node>?)>()
  for event in events {
    invariant machine.clock.node == old start.node
    invariant if machine.clock.ceiling is some(confirmed) {
      machine.saved is some(saved) and confirmed <= saved
    }

    invariant every each in stamps { is_behind(each.0, machine) }
    invariant if is_start_safe and old start.last is some(first) {
      is_behind(first, machine) or (machine.saved is none and machine.clock.last == first)
    }

    if machine.apply(event) is :issued(stamp) {
      stamps.push((stamp, if event.action is :receive(peer) { peer } else { none }))
    }
  }

  stamps
}

// However often a node crashes, a stamp is at most the limit ahead of the latest time that it has
// supplied, which `bound` stands for. An offer is at most a reserve further, so recovery can't wait
// for longer than that. As in `stamps_stay_near`, a full counter can add a little to both if the
// time has gone back.
pub fn crashes_add_no_drift<Node: Ordered + Copy + Owned>(
  node: Node,
  max_ahead: Limit,
  reserve: Reserve,
  before: [CeilingEvent<Node>],
  event: CeilingEvent<Node>,
  bound: Moment,
) -> Answer<Node> {
  require node == node
  spec is_latest = event.now <= bound and every each in before { each.now <= bound }
  spec is_alone = event.action is not :receive(_)
    and every each in before { each.action is not :receive(_) }

  spec cannot_fill = before.size < 1 << 32
    and (if event.action is :receive(peer) { has_room(peer.counter, before.size) })
    and every each in before {
      if each.action is :receive(peer) { has_room(peer.counter, before.size) }
    }

  spec is_steady = every i, each in before {
    each.now <= if i + 1 < before.size { before[i + 1].now } else { event.now }
  }

  spec spare = if cannot_fill or is_steady { 0 } else { 1 + before.size / (1 << 32) }

  claim if result is :issued(stamp) { stamp.time >= event.now }
  claim if is_steady and result is :issued(stamp) { stamp.time - event.now <= max_ahead }
  claim if is_latest and result is :issued(stamp) { excess(stamp.time, bound, max_ahead) <= spare }
  claim if is_latest and is_alone and before.size < 1 << 32 and result is :issued(stamp) {
    stamp.time <= bound
  }

  claim if is_latest and result is :offered(offer) {
    excess(offer.time, bound, max_ahead) <= reserve.micros() + spare
  }

  clock = CeilingClock<Node>.new(HybridClock<Node>.new(node, max_ahead), reserve)
  var machine = Machine { clock, saved: none }
  for done, earlier in before {
    invariant machine.clock.max_ahead == max_ahead and machine.clock.reserve == reserve
    invariant if is_latest and machine.clock.earliest is some(earliest) { earliest <= bound }
    invariant if is_steady and machine.clock.earliest is some(earliest) {
      done > 0 and earliest <= before[done - 1].now
    }

    invariant if is_steady and machine.clock.last is some(last) {
      done > 0 and last.time - before[done - 1].now <= max_ahead
    }

    invariant if cannot_fill and machine.clock.last is some(last) {
      has_room(last.counter, before.size - done)
    }

    invariant if is_latest and machine.clock.last is some(last) {
      is_in_reach(last, bound, max_ahead, done)
    }

    invariant if is_latest and cannot_fill and machine.clock.last is some(last) {
      last.time - bound <= max_ahead and if is_alone { last.time <= bound }
    }

    _ = machine.apply(earlier)
  }

  machine.apply(event)
}

// Makes a local event, or else receives the peer's stamp.
fn stamp_under_ceiling<Node: Ordered + Copy + Owned>(
  edit clock: CeilingClock<Node>,
  peer: Stamp<Node>?,
  now: Moment,
) -> Stamp<Node> {
  if peer is some(received) { clock.receive(received, now) } else { clock.tick(now) }
}

// A ceiling changes no stamp: it lets through just those of a plain clock that don't pass it.
pub fn ceilings_change_no_stamp<Node: Ordered + Copy + Owned>(
  edit plain: HybridClock<Node>,
  edit clock: CeilingClock<Node>,
  peer: Stamp<Node>?,
  now: Moment,
) -> (Stamp<Node>?, Stamp<Node>?) {
  spec are_alike = old (plain.node == clock.node
    and plain.max_ahead == clock.max_ahead
    and plain.last == clock.last
    and clock.earliest is none)
  spec is_covered =
    result.0 is some(stamp) and old clock.ceiling is some(ceiling) and stamp.time <= ceiling.time

  claim if are_alike {
    if is_covered { result.1 == result.0 } else { result.1 is none }
  }

  action: Action<Node> = if peer is some(received) { :receive(received) } else { :tick }
  today = apply(edit plain, Event { now, action })
  (today, some(stamp_under_ceiling(edit clock, peer, now) catch _ { return (today, none) }))
}

// Once the offer in a refusal is confirmed, the same call succeeds.
pub fn offers_are_enough<Node: Ordered + Copy + Owned>(
  edit clock: CeilingClock<Node>,
  peer: Stamp<Node>?,
  now: Moment,
) {
  claim succeeds

  _ = stamp_under_ceiling(edit clock, peer, now) catch e {
    NeedsCeiling(refusal) = e else return
    clock.confirm(refusal.offer)
    _ = stamp_under_ceiling(edit clock, peer, now)
    return
  }
}

// A node that has just asked, and confirmed any offer, has a ceiling that's high enough for a local
// event. It's high enough for any peer too, if the reserve is at least twice the limit.
pub fn asking_is_enough<Node: Ordered + Copy + Owned>(
  edit clock: CeilingClock<Node>,
  peer: Stamp<Node>?,
  now: Moment,
) -> Stamp<Node> {
  claim if peer is none or clock.reserve.micros() >= 2 * clock.max_ahead.micros() {
    never (fails NeedsCeiling)
  }

  if clock.offer(now) is some(offer) { clock.confirm(offer) }
  stamp_under_ceiling(edit clock, peer, now)
}

// Every offer is above the confirmed ceiling, and no earlier than the last stamp. So a node that
// confirms each save before it makes another can write over the one before.
pub fn offers_only_rise<Node: Ordered + Copy + Owned>(
  edit machine: Machine<Node>,
  event: CeilingEvent<Node>,
) -> Answer<Node> {
  claim if result is :offered(offer) and machine.clock.ceiling is some(confirmed) {
    offer > confirmed
  }

  claim if result is :offered(offer) and machine.clock.last is some(last) {
    offer.time >= last.time
  }

  machine.apply(event)
}

// A generic function is proved for the types that it's given, so each law has to be called here.
fn use_every_law<Node: Ordered + Copy + Owned>(
  stamp: Stamp<Node>,
  max_ahead: Limit,
  event: Event<Node>,
) {
  var one = HybridClock<Node>.new(stamp.node, max_ahead)
  var other = HybridClock<Node>.resume(stamp.node, max_ahead, stamp)
  stamps_sort_by_parts(stamp, stamp)
  stamps_have_one_order(stamp, stamp, stamp)
  _ = stamps_increase(edit one, [event])
  _ = effects_follow_causes(edit one, stamp, event.now, [event])
  _ = nodes_never_collide(edit one, [event], edit other, [event])
  _ = stamps_stay_near(max_ahead, stamp.node, [event], event, event.now)
  local_events_fit(stamp.node, max_ahead, [event.now])
  peers_never_jam(edit one, stamp, event.now, event.now)

  crash = CeilingEvent<Node> { now: event.now, action: :crash }
  _ = crashes_keep_order(other, max_ahead, [crash])
  _ = crashes_add_no_drift(stamp.node, max_ahead, max_ahead, [crash], crash, event.now)

  var machine = Machine {
    clock: CeilingClock<Node>.new(HybridClock<Node>.new(stamp.node, max_ahead), max_ahead),
    saved: none,
  }

  _ = ceilings_change_no_stamp(edit one, edit machine.clock, stamp, event.now)
  offers_are_enough(edit machine.clock, stamp, event.now)
  _ = asking_is_enough(edit machine.clock, stamp, event.now)
  _ = offers_only_rise(edit machine, crash)
}

pub fn with_int_identifiers(stamp: Stamp<Int>, max_ahead: Limit, event: Event<Int>) {
  claim never panics

  use_every_law(stamp, max_ahead, event)
}

pub fn with_text_identifiers(stamp: Stamp<Text>, max_ahead: Limit, event: Event<Text>) {
  claim never panics

  use_every_law(stamp, max_ahead, event)
}

pub data Device { site: Text, number: u16 }

Device is Ordered

pub fn with_record_identifiers(stamp: Stamp<Device>, max_ahead: Limit, event: Event<Device>) {
  claim never panics

  use_every_law(stamp, max_ahead, event)
}

// Floats are the only ordered values that may not compare with each other.
pub fn with_float_identifiers(stamp: Stamp<F64>, max_ahead: Limit, event: Event<F64>) {
  claim never panics

  use_every_law(stamp, max_ahead, event)
}

// With an identifier of a fixed size, no call hangs, allocates or crashes.
pub fn any_step(node: Int, max_ahead: Limit, saved: Stamp<Int>?, event: Event<Int>) -> Stamp<Int>? {
  claim terminates
  claim never allocates
  claim never panics

  var clock = if saved is some(stamp) {
    HybridClock<Int>.resume(node, max_ahead, stamp)
  } else {
    HybridClock<Int>.new(node, max_ahead)
  }

  apply(edit clock, event)
}

// Nor does any call under a ceiling.
pub fn any_ceiling_step(edit machine: Machine<Int>, event: CeilingEvent<Int>) -> Answer<Int> {
  claim terminates
  claim never allocates
  claim never panics

  machine.apply(event)
}
