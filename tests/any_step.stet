// test/constant_time.py reads this function's machine code. Its arguments can make any clock and
// any call, so the compiler has to keep every path through them.
import hlc { HybridClock, Limit, Stamp }

export fn any_step(
  node: Int,
  max_ahead: Limit,
  saved: Stamp<Int>?,
  peer: Stamp<Int>?,
  now: Moment,
) -> Stamp<Int>? {
  var clock = if saved is some(stamp) {
    HybridClock<Int>.resume(node, max_ahead, stamp)
  } else {
    HybridClock<Int>.new(node, max_ahead)
  }

  some((if peer is some(stamp) { clock.receive(stamp, now) } else { clock.tick(now) }) catch _ {
    return none
  })
}

// The script has to find this loop, or else it would pass anything.
export fn with_a_loop(counter: u32) -> u32 {
  var mixed = counter
  for n in 0..counter { mixed = (mixed *% 31) ^ u32(n) }
  mixed
}
