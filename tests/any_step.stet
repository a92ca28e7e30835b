// test/constant_time.py reads these functions' machine code. Their arguments can make any clock and
// any call, so the compiler has to keep every path through them.
import hlc { HybridClock, Limit, Stamp }
import hlc/ceilings { Ceiling, CeilingClock, NeedsCeiling, Reserve }

export fn any_step(
  node: Int,
  max_ahead: Limit,
  saved: Stamp<Int>?,
  peer: Stamp<Int>?,
  now: Moment,
) -> Stamp<Int>? {
  var clock = if saved is some(stamp) {
    HybridClock<Int>.resume(node, max_ahead, stamp)
  } else {
    HybridClock<Int>.new(node, max_ahead)
  }

  some((if peer is some(stamp) { clock.receive(stamp, now) } else { clock.tick(now) }) catch _ {
    return none
  })
}

export fn any_ceiling_step(
  node: Int,
  max_ahead: Limit,
  reserve: Reserve,
  saved: Stamp<Int>?,
  recovery: (Ceiling, Moment)?,
  confirmed: Ceiling?,
  peer: Stamp<Int>?,
  now: Moment,
) -> (Stamp<Int>?, Ceiling?) {
  var clock = if recovery is some((ceiling, time)) {
    CeilingClock<Int>.recover(node, max_ahead, reserve, ceiling, time) catch _ {
      return (none, none)
    }
  } else if saved is some(stamp) {
    CeilingClock<Int>.new(HybridClock<Int>.resume(node, max_ahead, stamp), reserve)
  } else {
    CeilingClock<Int>.new(HybridClock<Int>.new(node, max_ahead), reserve)
  }

  if confirmed is some(ceiling) { clock.confirm(ceiling) }
  offer = clock.offer(now)
  issued = (if peer is some(stamp) { clock.receive(stamp, now) } else { clock.tick(now) }) catch e {
    return (none, if e is NeedsCeiling(refusal) { refusal.offer } else { offer })
  }

  (issued, offer)
}

// The script has to find this loop, or else it would pass anything.
export fn with_a_loop(counter: u32) -> u32 {
  var mixed = counter
  for n in 0..counter { mixed = (mixed *% 31) ^ u32(n) }
  mixed
}
