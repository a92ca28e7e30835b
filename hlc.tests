import sim
import ./tests/helpers { Device, at, latest, new_clock, panics, resumed_clock, stamp, top }

test "stamps sort by time, then counter, then node" {
  expect stamp(1, 9, "z") < stamp(2, 0, "a")
  expect stamp(1, 9, "z") < stamp(1, 10, "a")
  expect stamp(1, 9, "a") < stamp(1, 9, "b")
  expect stamp(-1, 0, "a") < stamp(0, 0, "a")
}

expect "{stamp(1_500_000, 2, "oslo")}" == "1970-01-01T00:00:01.500Z#2@oslo"

test "the counter counts events until the time moves on" {
  var clock = new_clock()
  expect clock.last is none
  expect clock.tick(at(10)) == stamp(10, 0)
  expect clock.tick(at(10)) == stamp(10, 1)
  expect clock.tick(at(11)) == stamp(11, 0)
  expect clock.last == stamp(11, 0)
}

test "stamps keep increasing when the time jumps backwards" {
  var clock = new_clock()
  expect clock.tick(at(9000)) == stamp(9000, 0)
  expect clock.tick(at(5)) == stamp(9000, 1)
  expect clock.tick(at(9000)) == stamp(9000, 2)
  expect clock.tick(at(9001)) == stamp(9001, 0)
}

test "the first stamp has the supplied time, even before 1970" {
  var clock = new_clock()
  expect clock.tick(at(-7)) == stamp(-7, 0)
}

// Generated counters seldom land where a narrower integer would run out.
test "the counter goes up by one at every power of two" {
  counter = u32(1 << each(0..32))
  var local = resumed_clock(stamp(10, counter - 1)), receiver = new_clock()
  expect local.tick(at(10)) == stamp(10, counter)
  expect local.tick(at(10)) == stamp(10, counter + 1)
  expect receiver.receive(stamp(10, counter - 1, "peer"), at(10)) == stamp(10, counter)
}

// The peer's identifier sorts on either side of ours, and makes no difference.
fn reply_to(ms: Int, counter: u32, now: Int) -> Stamp<Text> {
  var clock = resumed_clock(stamp(50, 5))
  clock.receive(stamp(ms, counter, each("a", "z")), at(now))
}

test "a received stamp is followed by one that's later than it, the last stamp and the time" {
  expect reply_to(60, 2, now: 40) == stamp(60, 3)
  expect reply_to(60, 2, now: 60) == stamp(60, 3)
  expect reply_to(45, 9, now: 40) == stamp(50, 6)
  expect reply_to(50, 9, now: 40) == stamp(50, 10)
  expect reply_to(50, 2, now: 40) == stamp(50, 6)
  expect reply_to(60, 2, now: 70) == stamp(70, 0)
}

test "a peer may be exactly the limit ahead, and no more" {
  var clock = new_clock()
  expect clock.receive(stamp(500, 0, "peer"), at(-1)) fails TooFarAhead {
    ahead: 501us,
    max_ahead: 500us,
  }

  expect clock.last is none
  expect clock.receive(stamp(500, 0, "peer"), at(0)) == stamp(500, 1)
}

test "a limit of zero accepts only stamps that aren't ahead" {
  var clock = new_clock(max_ahead: 0s)
  expect clock.receive(stamp(10, 0, "peer"), at(10)) == stamp(10, 1)
  expect clock.receive(stamp(11, 0, "peer"), at(10)) fails TooFarAhead { .. }
  expect Limit.of(-1us) is none
}

test "a negative limit panics, and doesn't start a clock" {
  max_ahead = each(0s, -1us)
  if max_ahead < 0s { sim.allow_panics(1) }
  expect panics(() => HybridClock<Int>.new(1, max_ahead).node) == (max_ahead < 0s)
}

test "a series of stamps can't drag the clock beyond the limit" {
  var clock = new_clock()
  expect clock.receive(stamp(490, 0, "peer"), at(0)) == stamp(490, 1)
  expect clock.receive(stamp(980, 0, "peer"), at(0)) fails TooFarAhead { .. }
  expect clock.tick(at(0)) == stamp(490, 2)
}

test "the limit is measured from the supplied time after that jumps backwards" {
  var clock = resumed_clock(stamp(9000, 0))
  expect clock.receive(stamp(8000, 0, "peer"), at(0)) fails TooFarAhead { .. }
  expect clock.receive(stamp(500, 0, "peer"), at(0)) == stamp(9000, 1)
}

test "the first and last of all times are compared exactly" {
  (first, last) = (at(-latest), at(latest))
  peer = stamp(latest, 0, "peer")

  var strict = new_clock(max_ahead: last - first - 1us)
  expect strict.receive(peer, first) fails TooFarAhead { .. }

  var lenient = new_clock(max_ahead: last - first)
  expect lenient.receive(peer, first) == stamp(latest, 1)
}

expect "{TooFarAhead { ahead: 2s, max_ahead: 500ms }}"
  == "the peer's stamp is 2s ahead, and max_ahead is 500ms"

test "a clock resumes after its saved stamp, even if the time was lost in the restart" {
  var before = new_clock()
  saved = before.tick(at(9000))
  var after = resumed_clock(saved)
  expect after.last == saved
  expect after.tick(at(0)) == stamp(9000, 1)
  expect after.tick(at(9001)) == stamp(9001, 0)
}

test "a clock that resumes from a peer's stamp keeps its own identifier" {
  var clock = resumed_clock(stamp(50, 5, each("a", "z")))
  expect clock.tick(at(50)) == stamp(50, 6)
}

test "a clock that resumes from a peer's stamp at the limit goes no further ahead" {
  var clock = resumed_clock(stamp(500, 5, each("a", "z")))
  expect clock.tick(at(0)) == stamp(500, 6)
  expect clock.receive(stamp(501, 0, "peer"), at(0)) fails TooFarAhead { .. }
  expect clock.receive(stamp(500, 9, "peer"), at(0)) == stamp(500, 10)
}

test "a distant stamp in a shared log is refused by receive, but taken on by resume" {
  own = stamp(10, 0)
  distant = stamp(9000, 0, "peer")

  var careful = resumed_clock(own)
  expect careful.receive(distant, at(20)) fails TooFarAhead { .. }
  expect careful.tick(at(20)) == stamp(20, 0)

  var careless = resumed_clock(distant)
  expect careless.tick(at(20)) == stamp(9000, 1)
}

test "a lowered limit applies to peers at once, and doesn't undo the saved stamp" {
  var clock = resumed_clock(stamp(490, 0), max_ahead: 10us)
  expect clock.tick(at(0)) == stamp(490, 1)
  expect clock.receive(stamp(11, 0, "peer"), at(0)) fails TooFarAhead { .. }
}
