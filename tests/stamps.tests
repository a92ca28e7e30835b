// How stamps sort and print, and which one an event or a received stamp is given.
import hlc { Stamp }
import ./helpers { at, new_clock, resumed_clock, stamp }

test "stamps sort by time, then counter, then node" {
  expect stamp(1, 9, "z") < stamp(2, 0, "a")
  expect stamp(1, 9, "z") < stamp(1, 10, "a")
  expect stamp(1, 9, "a") < stamp(1, 9, "b")
  expect stamp(-1, 0, "a") < stamp(0, 0, "a")
}

expect "{stamp(1_500_000, 2, "oslo")}" == "1970-01-01T00:00:01.500Z#2@oslo"

test "the counter counts events until time passes" {
  var clock = new_clock()
  expect clock.last is none
  expect clock.tick(at(10)) == stamp(10, 0)
  expect clock.tick(at(10)) == stamp(10, 1)
  expect clock.tick(at(11)) == stamp(11, 0)
  expect clock.last == stamp(11, 0)
}

test "stamps keep increasing when the time jumps backwards" {
  var clock = new_clock()
  expect clock.tick(at(9000)) == stamp(9000, 0)
  expect clock.tick(at(5)) == stamp(9000, 1)
  expect clock.tick(at(9000)) == stamp(9000, 2)
  expect clock.tick(at(9001)) == stamp(9001, 0)
}

test "the first stamp has the supplied time, even before 1970" {
  var clock = new_clock()
  expect clock.tick(at(-7)) == stamp(-7, 0)
}

// Generated counters seldom land where a narrower integer would run out.
test "the counter goes up by one at every power of two" {
  counter = u32(1 << each(0..32))
  var local = resumed_clock(stamp(10, counter - 1)), receiver = new_clock()
  expect local.tick(at(10)) == stamp(10, counter)
  expect local.tick(at(10)) == stamp(10, counter + 1)
  expect receiver.receive(stamp(10, counter - 1, "peer"), at(10)) == stamp(10, counter)
}

// The peer's identifier sorts on either side of ours, and makes no difference.
fn reply_to(micros: Int, counter: u32, now: Int) -> Stamp<Text> {
  var clock = resumed_clock(stamp(50, 5))
  clock.receive(stamp(micros, counter, each("a", "z")), at(now))
}

test "a received stamp is followed by one that's later than it, the last stamp and the time" {
  expect reply_to(60, 2, now: 40) == stamp(60, 3)
  expect reply_to(60, 2, now: 60) == stamp(60, 3)
  expect reply_to(45, 9, now: 40) == stamp(50, 6)
  expect reply_to(50, 9, now: 40) == stamp(50, 10)
  expect reply_to(50, 2, now: 40) == stamp(50, 6)
  expect reply_to(60, 2, now: 70) == stamp(70, 0)
}

test "a clock that receives its own stamp counts on, each time" {
  var clock = new_clock()
  own = clock.tick(at(10_000))
  expect own == stamp(10_000, 0)
  expect clock.receive(own, at(10_000)) == stamp(10_000, 1)
  expect clock.receive(own, at(10_000)) == stamp(10_000, 2)
}
