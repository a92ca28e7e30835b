// Starting a clock from a saved ceiling.
import hlc { TooFarAhead }
import hlc/ceilings { NeedsCeiling, TooSoonToRecover }
import ./helpers { at, ceiling, latest, new_clock, recovered_clock, stamp, under_ceiling }

test "recovery is refused until the time is past the ceiling" {
  expect recovered_clock(12_300, now: each(10_900, 12_300)) fails TooSoonToRecover {
    time: at(12_300),
  }

  clock = recovered_clock(12_300, now: each(12_301, 12_400))
  expect clock.ceiling == ceiling(12_300) and clock.last is none
}

test "a recovered clock needs a higher ceiling, and stays past the old one if the time goes back" {
  var clock = recovered_clock(12_300, now: 12_400)
  expect clock.tick(at(12_400)) fails NeedsCeiling { offer: ceiling(13_400) }
  expect clock.tick(at(9000)) fails NeedsCeiling { offer: ceiling(13_301) }
  expect clock.offer(at(9000)) == ceiling(13_301)

  clock.confirm(ceiling(13_400))
  expect clock.receive(stamp(9501, 0, "peer"), at(9000)) fails TooFarAhead {
    ahead: 501us,
    max_ahead: 500us,
  }

  expect clock.tick(at(9000)) == stamp(12_301, 0)
  expect clock.tick(at(9000)) == stamp(12_301, 1)
}

test "a recovered clock ignores a lower ceiling, and takes a higher one that it never offered" {
  var clock = recovered_clock(11_000, now: 11_001)
  clock.confirm(ceiling(10_000))
  expect clock.ceiling == ceiling(11_000)
  expect clock.tick(at(10_000)) fails NeedsCeiling { offer: ceiling(12_001) }

  clock.confirm(ceiling(20_000))
  expect clock.tick(at(10_000)) == stamp(11_001, 0)
  expect clock.offer(at(19_499)) is none
  expect clock.offer(at(19_500)) == ceiling(20_500)
}

test "a clock stamps under a ceiling, and recovers from it, before 1970" {
  var clock = under_ceiling(new_clock(), confirmed: none)
  expect clock.tick(at(-2000)) fails NeedsCeiling { offer: ceiling(-1000) }
  clock.confirm(ceiling(-1000))
  expect clock.tick(at(-2000)) == stamp(-2000, 0)

  expect recovered_clock(-1000, now: -1000) fails TooSoonToRecover { time: at(-1000) }
  clock = recovered_clock(-1000, now: -999)
  expect clock.tick(at(-999)) fails NeedsCeiling { offer: ceiling(1) }
  clock.confirm(ceiling(1))
  expect clock.tick(at(-999)) == stamp(-999, 0)
}

test "the latest possible ceiling can't be recovered from, but the one before it can" {
  expect recovered_clock(latest, now: each(-latest, 0, latest)) fails TooSoonToRecover {
    time: at(latest),
  }

  var clock = recovered_clock(latest - 1, now: latest)
  expect clock.offer(at(-latest)) == ceiling(latest)
  clock.confirm(ceiling(latest))
  expect clock.tick(at(-latest)) == stamp(latest, 0)
}

test "after a time a year ahead, a new identifier stamps today, but before the old one's stamps" {
  year = (365 * 24h).micros()
  var before = under_ceiling(new_clock(), confirmed: year + 1000), peer = new_clock(node: "peer")
  good = before.receive(stamp(10_400, 0, "peer"), at(10_000))
  wrong = before.tick(at(year))

  now = at(10_100)
  expect peer.receive(before.tick(now), now) fails TooFarAhead { .. }
  expect recovered_clock(year + 1000, now: 10_100) fails TooSoonToRecover { .. }

  var after = under_ceiling(new_clock(node: "me-2"), confirmed: 11_100)
  today = after.tick(now)
  expect peer.receive(today, now) > today
  expect today < good < after.receive(good, now) < wrong
  expect after.receive(wrong, now) fails TooFarAhead { .. }
}

expect "{TooSoonToRecover { time: at(11_000) }}"
  == "the clock can't recover until the time is past 1970-01-01T00:00:00.011Z"
