// What the tests share. Every time that's written as a number is in microseconds since 1970.
import bytes
import hlc { HybridClock, Limit, Stamp }
import json
import tasks
import hlc/ceilings { Ceiling, CeilingClock, Reserve }

pub const latest = 1 << 59        // The latest possible time. The first is -latest.
pub const top: u32 = 0xffff_ffff  // The highest counter.

pub type EdgeCounter = u32 where it <= 2 or it >= top - 2

// An identifier of the user's own.
pub data Device { site: Text, number: u16 }

Device is Ordered
pub Device is bytes.Bytes, json.Json

pub fn at(micros: Int) -> Moment { Moment.checked_from_micros(micros) else panic("a Moment") }

pub fn ceiling(micros: Int) -> Ceiling { Ceiling { time: at(micros) } }

pub fn stamp(micros: Int, counter: u32, node: Str = "me") -> Stamp<Text> {
  Stamp { time: at(micros), counter, node }
}

// Unless a test says otherwise, a clock is "me", with a limit of 500 and a reserve of 1,000.
pub fn new_clock(max_ahead: Limit = 500us, node: Str = "me") -> HybridClock<Text> {
  HybridClock<Text>.new(node, max_ahead)
}

pub fn resumed_clock(saved: Stamp<Text>, max_ahead: Limit = 500us) -> HybridClock<Text> {
  HybridClock<Text>.resume("me", max_ahead, saved)
}

pub fn under_ceiling(
  take plain: HybridClock<Text>,
  confirmed: Int?,
  reserve: Reserve = 1000us,
) -> CeilingClock<Text> {
  var clock = CeilingClock<Text>.new(plain, reserve)
  if confirmed is some(micros) { clock.confirm(ceiling(micros)) }
  clock
}

pub fn recovered_clock(saved: Int, now: Int) -> CeilingClock<Text> {
  CeilingClock<Text>.recover("me", max_ahead: 500us, reserve: 1000us, ceiling(saved), at(now))
}

pub fn panics<T: Plain>(step: fn() -> T) -> Bool {
  _ = tasks.isolated(() => step()) catch tasks.StopReport(_) { return true }
  false
}
