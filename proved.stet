// The package's laws are in this module's parts, and this file has them proved for four types of
// identifier. The module is only here for its proofs, and users can't import it.

part laws/order, laws/saved_forms, laws/plain_clock, laws/ceiling_clock, laws/drift

import bytes
import json
import ./ceilings { Ceiling, CeilingClock, NeedsCeiling, Reserve }
import ./hlc { HybridClock, Limit, Stamp, latest_micros }

// A generic function is proved for the types that it's given, so each law has to be called here.
fn use_every_law<Node: Ordered + Copy + Owned>(
  stamp: Stamp<Node>,
  max_ahead: Limit,
  event: Event<Node>,
) {
  var one = HybridClock<Node>.new(stamp.node, max_ahead)
  var other = HybridClock<Node>.resume(stamp.node, max_ahead, stamp)
  stamps_sort_by_parts(stamp, stamp)
  stamps_have_one_order(stamp, stamp, stamp)
  _ = stamps_increase(edit one, [event])
  _ = effects_follow_causes(edit one, stamp, event.now, [event])
  _ = nodes_never_collide(edit one, [event], edit other, [event])
  _ = stamps_stay_near(max_ahead, stamp.node, [event], event, event.now)
  local_events_fit(stamp.node, max_ahead, [event.now])
  peers_jam_only_at_edge(edit one, stamp, event.now, event.now)

  crash = CeilingEvent<Node> { now: event.now, action: :crash }
  _ = crashes_keep_order(other, max_ahead, [crash])
  _ = crashes_add_no_drift(stamp.node, max_ahead, max_ahead, [crash], crash, event.now)

  var machine = Machine {
    clock: CeilingClock<Node>.new(HybridClock<Node>.new(stamp.node, max_ahead), max_ahead),
    saved: none,
  }

  _ = ceilings_change_no_stamp(edit one, edit machine.clock, stamp, event.now)
  offers_are_enough(edit machine.clock, stamp, event.now)
  _ = asking_is_enough(edit machine.clock, stamp, event.now)
  _ = offers_exceed_confirmed(edit machine, crash)
}

pub fn with_int_identifiers(stamp: Stamp<Int>, max_ahead: Limit, event: Event<Int>) {
  claim never panics

  use_every_law(stamp, max_ahead, event)
}

pub fn with_text_identifiers(stamp: Stamp<Text>, max_ahead: Limit, event: Event<Text>) {
  claim never panics

  use_every_law(stamp, max_ahead, event)
}

pub data Device { site: Text, number: u16 }

Device is Ordered

pub fn with_record_identifiers(stamp: Stamp<Device>, max_ahead: Limit, event: Event<Device>) {
  claim never panics

  use_every_law(stamp, max_ahead, event)
}

// Floats are the only ordered values that may not compare with each other.
pub fn with_float_identifiers(stamp: Stamp<F64>, max_ahead: Limit, event: Event<F64>) {
  claim never panics

  use_every_law(stamp, max_ahead, event)
}
