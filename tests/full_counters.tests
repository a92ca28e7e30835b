// What a full counter does to a stamp and to an offer. sharing.tests has tasks that compete for
// one.
import hlc { CounterOverflow, HybridClock, Stamp, TooFarAhead }
import hlc/ceilings { NeedsCeiling }
import ./helpers {
  at, ceiling, latest, new_clock, recovered_clock, resumed_clock, stamp, top, under_ceiling,
}

fn full_clock(micros: Int) -> HybridClock<Text> { resumed_clock(stamp(micros, top)) }

// Moving on.

test "an event with a full counter moves on a microsecond, unless the time has passed it" {
  var clock = resumed_clock(stamp(10_000, top - 1))
  expect clock.tick(at(10_000)) == stamp(10_000, top)
  expect clock.tick(at(each(9999, 10_000))) == stamp(10_001, 0)
  expect clock.last == stamp(10_001, 0)

  expect full_clock(10_000).tick(at(10_000)) == stamp(10_001, 0)
  expect full_clock(10_000).tick(at(10_050)) == stamp(10_050, 0)
}

test "receiving with a full counter moves on, unless the peer's time has passed it" {
  counter = each(u32(0), 5, 7)
  expect full_clock(10_300).receive(stamp(10_300, counter, "peer"), at(10_000)) == stamp(10_301, 0)
  expect full_clock(10_300).receive(stamp(10_301, counter, "peer"), at(10_000))
    == stamp(10_301, counter + 1)
}

test "events after a peer's nearly full counter move on, and count on from there" {
  var clock = new_clock()
  expect clock.receive(stamp(10_400, top - 1, "peer"), at(10_000)) == stamp(10_400, top)
  expect clock.tick(at(10_000)) == stamp(10_401, 0)
  expect clock.tick(at(10_000)) == stamp(10_401, 1)
  expect clock.tick(at(10_401)) == stamp(10_401, 2)
  expect clock.tick(at(10_402)) == stamp(10_402, 0)
}

test "a peer's full counter moves on once, however often it's received" {
  var clock = new_clock()
  expect clock.receive(stamp(10_200, top, "peer"), at(10_000)) == stamp(10_201, 0)
  expect clock.receive(stamp(10_200, top, "peer"), at(10_000)) == stamp(10_201, 1)
}

test "a peer's full counter only matters if the new stamp would have its time" {
  peer = stamp(10_000, top, "peer")
  var clock = if each(true, false) { new_clock() } else { resumed_clock(stamp(9990, 5)) }
  now = each(10_000, 10_001, 10_002)
  expect clock.receive(peer, at(now)) == stamp(max(now, 10_001), 0)
  expect resumed_clock(stamp(10_001, 5)).receive(peer, at(9990)) == stamp(10_001, 6)
}

test "a distant peer with a full counter is refused as distant" {
  var clock = resumed_clock(stamp(10_000, 0))
  expect clock.receive(stamp(10_600, top, "peer"), at(10_000)) fails TooFarAhead {
    ahead: 600us,
    max_ahead: 500us,
  }

  expect clock.last == stamp(10_000, 0)
}

// Where a stamp can't move on: exactly at the limit, and at the latest possible time.

test "a stamp moves on as far as the limit, and not across it" {
  expect new_clock().receive(stamp(10_499, top, "peer"), at(10_000)) == stamp(10_500, 0)

  var clock = new_clock()
  expect clock.receive(stamp(10_500, top, "peer"), at(10_000)) fails CounterOverflow {
    time: at(10_500),
  }

  expect clock.last is none
  expect clock.receive(stamp(10_500, top, "peer"), at(10_001)) == stamp(10_501, 0)
}

test "a full counter that's exactly at the limit refuses events until time passes" {
  var clock = full_clock(510)
  expect clock.tick(at(10)) fails CounterOverflow { time: at(510) }
  expect clock.last == stamp(510, top)
  expect clock.tick(at(each(11, 511))) == stamp(511, 0)
}

test "with a limit of zero, a stamp can't move on ahead of the time" {
  var clock = new_clock(max_ahead: 0s)
  expect clock.receive(stamp(10_000, top, "peer"), at(10_000)) fails CounterOverflow {
    time: at(10_000),
  }

  expect clock.receive(stamp(10_000, top, "peer"), at(10_001)) == stamp(10_001, 0)
}

test "a clock that's already beyond the limit moves on" {
  var clock = new_clock()
  expect clock.receive(stamp(10_400, top - 1, "peer"), at(10_000)) == stamp(10_400, top)
  expect clock.tick(at(each(9899, 0))) == stamp(10_401, 0)  // The time has gone back.

  expect full_clock(50_000).tick(at(10_000)) == stamp(50_001, 0)
  expect full_clock(50_000).receive(stamp(10_500, top, "peer"), at(10_000)) == stamp(50_001, 0)
}

test "a full counter is refused at exactly the limit even if the time has gone back to there" {
  var clock = new_clock()
  expect clock.receive(stamp(10_400, top - 1, "peer"), at(10_000)) == stamp(10_400, top)
  expect clock.tick(at(9900)) fails CounterOverflow { time: at(10_400) }
  expect clock.last == stamp(10_400, top)
  expect clock.tick(at(9899)) == stamp(10_401, 0)
}

test "a peer that keeps sending nearly full counters only stops events while one is at the limit" {
  var clock = new_clock(max_ahead: 3us)
  for now in 0..30 {
    if now % 3 == 0 {
      _ = clock.receive(stamp(now + 3, top - 1, "peer"), at(now))
      expect clock.tick(at(now)) fails CounterOverflow { time: at(now + 3) }
    } else {
      expect clock.tick(at(now)) == stamp(now - now % 3 + 4, u32(now % 3 - 1))
    }
  }

  expect clock.tick(at(32)) == stamp(32, 0)
}

test "a stamp moves on to the latest possible time, and not from it" {
  now = at(latest - each(1, 500, 502, 2 * latest))
  expect full_clock(latest - 1).tick(now) == stamp(latest, 0)
  expect full_clock(latest).tick(now) fails CounterOverflow { time: at(latest) }
  expect under_ceiling(full_clock(latest), confirmed: latest).tick(now) fails CounterOverflow {
    time: at(latest),
  }

  expect new_clock()
    .receive(stamp(latest, top, "peer"), at(latest - each(0, 1))) fails CounterOverflow {
      time: at(latest),
    }
}

test "with a limit that refuses nobody, one message stops a node for good" {
  var clock = new_clock(max_ahead: latest * 1us)
  expect clock.receive(stamp(latest, top - 1, "peer"), at(10_000)) == stamp(latest, top)
  expect clock.tick(at(20_000)) fails CounterOverflow { time: at(latest) }
  expect clock.tick(at(latest)) fails CounterOverflow { time: at(latest) }
}

// Under a ceiling.

test "moving on past the ceiling needs a higher one" {
  var clock = under_ceiling(full_clock(10_400), confirmed: 10_400)
  expect clock.tick(at(10_000)) fails NeedsCeiling { offer: ceiling(11_401) }
  expect clock.receive(stamp(10_400, top, "peer"), at(10_000)) fails NeedsCeiling {
    offer: ceiling(11_401),
  }

  expect clock.last == stamp(10_400, top)

  clock.confirm(ceiling(10_401))
  expect clock.tick(at(10_000)) == stamp(10_401, 0)
}

test "a local event's overflow is reported even with no ceiling confirmed" {
  var clock = under_ceiling(full_clock(50_000), confirmed: none)
  expect clock.tick(at(49_500)) fails CounterOverflow { time: at(50_000) }
  expect clock.tick(at(10_000)) fails NeedsCeiling { offer: ceiling(51_001) }
  expect clock.tick(at(50_001)) fails NeedsCeiling { offer: ceiling(51_001) }
}

test "a recovered clock moves on" {
  now = at(11_001)
  var clock = recovered_clock(11_000, now: 11_001)
  clock.confirm(ceiling(12_001))
  expect clock.receive(stamp(11_001, top, "peer"), now) == stamp(11_002, 0)
  expect clock.tick(now) == stamp(11_002, 1)
}

fn reply_after_recovery(micros: Int, counter: u32) -> Stamp<Text> {
  var clock = recovered_clock(12_300, now: 12_400)
  clock.confirm(ceiling(13_400))
  clock.receive(stamp(micros, counter, "peer"), at(12_000))
}

test "after a recovery, a peer's counter only matters if it's past the old ceiling" {
  expect reply_after_recovery(12_300, top) == stamp(12_301, 0)
  expect reply_after_recovery(12_301, 5) == stamp(12_301, 6)
  expect reply_after_recovery(12_301, top) == stamp(12_302, 0)
  expect reply_after_recovery(12_500, top) fails CounterOverflow { time: at(12_500) }
}

test "an offer goes by the time that the stamp would move on to" {
  var clock = under_ceiling(new_clock(), confirmed: 10_900)
  expect clock.receive(stamp(10_400, top - 1, "peer"), at(10_000)) == stamp(10_400, top)
  expect clock.offer(at(10_000)) == ceiling(11_401)
  expect clock.tick(at(10_000)) == stamp(10_401, 0)
}

test "asking with a full counter that can't move on goes by the time at which it ran out" {
  expect under_ceiling(full_clock(50_000), confirmed: none).offer(at(49_500)) == ceiling(51_000)
  expect under_ceiling(full_clock(latest), confirmed: none).offer(at(10_000)) == ceiling(latest)
}

test "asking with any other full counter goes by the time that the stamp would have" {
  clock = under_ceiling(full_clock(50_000), confirmed: none)
  expect clock.offer(at(each(10_000, 49_499, 49_501, 50_000, 50_001))) == ceiling(51_001)
  expect clock.offer(at(50_002)) == ceiling(51_002)
}

test "moving on can make a save due, even with a reserve of zero" {
  (reserve, confirmed) = each((0, 10_400), (1000, 10_901))
  var clock = under_ceiling(new_clock(), confirmed, reserve * 1us)
  expect clock.receive(stamp(10_400, top - 2, "peer"), at(10_000)) == stamp(10_400, top - 1)
  expect clock.offer(at(10_000)) is none
  expect clock.tick(at(10_000)) == stamp(10_400, top)
  expect clock.offer(at(10_000)) == ceiling(10_401 + reserve)
}

// An overflow's text.

test "an overflow at the limit says so, and names no wait" {
  text =
    "the clock's counter is full at 1970-01-01T00:00:00.010500Z, which is exactly max_ahead ahead"
  var plain = new_clock(), capped = under_ceiling(new_clock(), confirmed: 11_000)
  expect plain.receive(stamp(10_500, top, "peer"), at(10_000)) fails CounterOverflow(e)
    and "{e}" == text
  expect capped.receive(stamp(10_500, top, "peer"), at(10_000)) fails CounterOverflow(e)
    and "{e}" == text
  expect plain.receive(stamp(10_500, top, "peer"), at(10_001)) == stamp(10_501, 0)
  expect capped.receive(stamp(10_500, top, "peer"), at(10_001)) == stamp(10_501, 0)
}

test "an overflow at the latest possible time says so, even if that's also at the limit" {
  expect full_clock(latest).tick(at(each(10_000, latest - 500))) fails e
    and "{e}"
      == "the clock's counter is full at +020237-04-25T10:45:03.423488Z, which is the latest possible time"
}

// Times at both ends and in the middle, where a full counter is often exactly at the limit.
type Near = Int where -3 <= it <= 3
type SmallLimit = Int where 0 <= it <= 3

test "every overflow's text gives a reason that's true" (
  saved: Near,
  supplied: Near,
  limit: SmallLimit,
) {
  base = each(3 - latest, 0, latest - 3)
  (full, now, max_ahead) = (base + saved, at(base + supplied), limit * 1us)
  var clock = resumed_clock(stamp(full, top), max_ahead)
  _ = clock.tick(now) catch refusal {
    reason = if full == latest { "the latest possible time" } else { "exactly max_ahead ahead" }
    expect "{refusal}" == "the clock's counter is full at {at(full)}, which is {reason}"
    if full == latest {
      expect clock.tick(at(latest)) fails CounterOverflow { .. }
    } else {
      expect at(full) - now == max_ahead and clock.tick(now + 1us) > stamp(full, top)
    }
  }
}
