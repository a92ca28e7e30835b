import sim
import ./tests/helpers {
  at, ceiling, latest, new_clock, panics, recovered_clock, resumed_clock, stamp, top, under_ceiling,
}

test "a clock issues nothing until a ceiling is confirmed, and then stamps up to its time" {
  var clock = under_ceiling(new_clock(), confirmed: none)
  expect clock.offer(at(10_000)) == ceiling(11_000)
  expect clock.ceiling is none
  expect clock.tick(at(10_000)) fails NeedsCeiling { offer: ceiling(11_000) }

  clock.confirm(ceiling(11_000))
  expect clock.tick(at(10_000)) == stamp(10_000, 0)
  expect clock.tick(at(11_000)) == stamp(11_000, 0)
  expect clock.tick(at(11_000)) == stamp(11_000, 1)
  expect clock.tick(at(11_001)) fails NeedsCeiling { offer: ceiling(12_001) }
  expect clock.last == stamp(11_000, 1)
}

test "confirming a ceiling that's no higher changes nothing" {
  var clock = under_ceiling(new_clock(), confirmed: 11_600)
  clock.confirm(ceiling(each(11_500, 11_600)))
  expect clock.ceiling == ceiling(11_600)
  expect clock.tick(at(11_600)) == stamp(11_600, 0)
}

test "a distant peer and an overflow are reported ahead of the ceiling" {
  var clock = under_ceiling(new_clock(), confirmed: 11_000)
  now = at(10_800)
  expect clock.receive(stamp(11_301, 0, "peer"), now) fails TooFarAhead {
    ahead: 501us,
    max_ahead: 500us,
  }

  expect clock.receive(stamp(11_300, top, "peer"), now) fails CounterOverflow { time: at(11_300) }
  expect clock.receive(stamp(11_300, 7, "peer"), now) fails NeedsCeiling { offer: ceiling(12_300) }
  expect clock.last is none

  clock.confirm(ceiling(12_300))
  expect clock.receive(stamp(11_300, 7, "peer"), now) == stamp(11_300, 8)
}

test "a resumed clock's offer is worked out from its saved stamp" {
  var clock = under_ceiling(resumed_clock(stamp(50_000, 9)), confirmed: none)
  expect clock.tick(at(10_000)) fails NeedsCeiling { offer: ceiling(51_000) }
  clock.confirm(ceiling(51_000))
  expect clock.tick(at(10_000)) == stamp(50_000, 10)
}

test "an offer stops at the latest possible time" {
  var clock = under_ceiling(new_clock(), confirmed: none)
  expect clock.tick(at(latest - 1001)) fails NeedsCeiling { offer: ceiling(latest - 1) }
  expect clock.tick(at(latest - each(1000, 999, 0))) fails NeedsCeiling { offer: ceiling(latest) }
  clock.confirm(ceiling(latest))
  expect clock.tick(at(latest)) == stamp(latest, 0)
  expect clock.offer(at(latest)) is none
}

test "a reserve of zero offers the stamp's own time" {
  var clock = under_ceiling(new_clock(), confirmed: none, reserve: 0s)
  expect clock.tick(at(10_000)) fails NeedsCeiling { offer: ceiling(10_000) }
  clock.confirm(ceiling(10_000))
  expect clock.tick(at(10_000)) == stamp(10_000, 0)
  expect clock.tick(at(10_000)) == stamp(10_000, 1)
  expect clock.offer(at(10_000)) is none
  expect clock.offer(at(10_001)) == ceiling(10_001)
}

test "a save is due once at most half the reserve is left after a local event's time" {
  var clock = under_ceiling(new_clock(), confirmed: 11_000)
  expect clock.offer(at(10_499)) is none
  expect clock.offer(at(10_500)) == ceiling(11_500)
  expect clock.receive(stamp(10_600, 3, "peer"), at(10_100)) == stamp(10_600, 4)
  expect clock.offer(at(10_100)) == ceiling(11_600)

  clock.confirm(ceiling(11_600))
  clock.confirm(ceiling(11_500))
  expect clock.tick(at(11_600)) == stamp(11_600, 0)
}

test "half of an odd reserve isn't rounded up" {
  var clock = under_ceiling(new_clock(), confirmed: 100, reserve: 5us)
  expect clock.offer(at(97)) is none
  expect clock.offer(at(98)) == ceiling(103)
}

test "the longest reserve is measured exactly, from the first time to the last" {
  var clock = under_ceiling(new_clock(), confirmed: none, reserve: at(latest) - at(-latest))
  expect clock.offer(at(-latest)) == ceiling(latest)
  clock.confirm(ceiling(1))
  expect clock.offer(at(-latest)) is none
  expect clock.offer(at(1 - latest)) == ceiling(latest)
}

test "a node that asks before each event is never refused, and saves twice in each reserve" {
  var clock = under_ceiling(new_clock(), confirmed: none), offers = 0
  for micros in 0..1_000_000 by 10 {
    if clock.offer(at(micros)) is some(offer) {
      clock.confirm(offer)
      offers += 1
    }

    expect clock.tick(at(micros)) == stamp(micros, 0)
  }

  expect clock.last == stamp(999_990, 0) and offers == 2000
}

test "recovery is refused until the time is past the ceiling" {
  expect recovered_clock(12_300, now: each(10_900, 12_300)) fails TooSoonToRecover {
    time: at(12_300),
  }

  clock = recovered_clock(12_300, now: each(12_301, 12_400))
  expect clock.ceiling == ceiling(12_300) and clock.last is none
}

test "a recovered clock needs a higher ceiling, and stays past the old one if the time goes back" {
  var clock = recovered_clock(12_300, now: 12_400)
  expect clock.tick(at(12_400)) fails NeedsCeiling { offer: ceiling(13_400) }
  expect clock.tick(at(9000)) fails NeedsCeiling { offer: ceiling(13_301) }
  expect clock.offer(at(9000)) == ceiling(13_301)

  clock.confirm(ceiling(13_400))
  expect clock.receive(stamp(9501, 0, "peer"), at(9000)) fails TooFarAhead {
    ahead: 501us,
    max_ahead: 500us,
  }

  expect clock.tick(at(9000)) == stamp(12_301, 0)
  expect clock.tick(at(9000)) == stamp(12_301, 1)
}

test "the latest possible ceiling can't be recovered from, but the one before it can" {
  expect recovered_clock(latest, now: each(-latest, 0, latest)) fails TooSoonToRecover {
    time: at(latest),
  }

  var clock = recovered_clock(latest - 1, now: latest)
  expect clock.offer(at(-latest)) == ceiling(latest)
  clock.confirm(ceiling(latest))
  expect clock.tick(at(-latest)) == stamp(latest, 0)
}

test "after a time a year ahead, a new identifier stamps today, but before the old one's stamps" {
  year = (365 * 24h).micros()
  var before = under_ceiling(new_clock(), confirmed: year + 1000), peer = new_clock(node: "peer")
  good = before.receive(stamp(10_400, 0, "peer"), at(10_000))
  wrong = before.tick(at(year))

  now = at(10_100)
  expect peer.receive(before.tick(now), now) fails TooFarAhead { .. }
  expect recovered_clock(year + 1000, now: 10_100) fails TooSoonToRecover { .. }

  var after = under_ceiling(new_clock(node: "me-2"), confirmed: 11_100)
  today = after.tick(now)
  expect peer.receive(today, now) > today
  expect today < good < after.receive(good, now) < wrong
  expect after.receive(wrong, now) fails TooFarAhead { .. }
}

expect "{TooSoonToRecover { time: at(11_000) }}"
  == "the clock can't recover until the time is past 1970-01-01T00:00:00.011Z"

fn reserve_after_recovery(reserve: Duration) -> Duration {
  CeilingClock<F64>.recover(0.5, 0s, reserve, ceiling(0), at(1)).reserve catch _ { -1us }
}

test "a negative reserve panics, and doesn't start a clock" {
  reserve = each(0s, -1us)
  if reserve < 0s { sim.allow_panics(2) }
  expect panics(() => under_ceiling(new_clock(), confirmed: none, reserve).reserve)
    == (reserve < 0s)
  expect panics(() => reserve_after_recovery(reserve)) == (reserve < 0s)
  expect (Reserve.of(reserve) is none) == (reserve < 0s)
}

expect "{NeedsCeiling { offer: ceiling(11_000) }}"
  == "the clock needs a higher ceiling, and offers 1970-01-01T00:00:00.011Z"

expect [ceiling(2), ceiling(10), ceiling(-30)].max() == ceiling(10)
