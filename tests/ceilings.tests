// Which stamps a ceiling lets through, and how it refuses the rest.
import hlc { CounterOverflow, TooFarAhead }
import hlc/ceilings { NeedsCeiling }
import ./helpers { at, ceiling, new_clock, stamp, top, under_ceiling }

test "a clock issues nothing until a ceiling is confirmed, and then stamps up to its time" {
  var clock = under_ceiling(new_clock(), confirmed: none)
  expect clock.offer(at(10_000)) == ceiling(11_000)
  expect clock.ceiling is none
  expect clock.tick(at(10_000)) fails NeedsCeiling { offer: ceiling(11_000) }

  clock.confirm(ceiling(11_000))
  expect clock.tick(at(10_000)) == stamp(10_000, 0)
  expect clock.tick(at(11_000)) == stamp(11_000, 0)
  expect clock.tick(at(11_000)) == stamp(11_000, 1)
  expect clock.tick(at(11_001)) fails NeedsCeiling { offer: ceiling(12_001) }
  expect clock.last == stamp(11_000, 1)
}

test "confirming a ceiling that's no higher changes nothing" {
  var clock = under_ceiling(new_clock(), confirmed: 11_600)
  clock.confirm(ceiling(each(11_500, 11_600)))
  expect clock.ceiling == ceiling(11_600)
  expect clock.tick(at(11_600)) == stamp(11_600, 0)
}

test "a distant peer and an overflow are reported ahead of the ceiling" {
  var clock = under_ceiling(new_clock(), confirmed: 11_000)
  now = at(10_800)
  expect clock.receive(stamp(11_301, 0, "peer"), now) fails TooFarAhead {
    ahead: 501us,
    max_ahead: 500us,
  }

  expect clock.receive(stamp(11_300, top, "peer"), now) fails CounterOverflow { time: at(11_300) }
  expect clock.receive(stamp(11_300, 7, "peer"), now) fails NeedsCeiling { offer: ceiling(12_300) }
  expect clock.last is none

  clock.confirm(ceiling(12_300))
  expect clock.receive(stamp(11_300, 7, "peer"), now) == stamp(11_300, 8)
}

expect "{NeedsCeiling { offer: ceiling(11_000) }}"
  == "the clock needs a higher ceiling, and offers 1970-01-01T00:00:00.011Z"

expect [ceiling(2), ceiling(10), ceiling(-30)].max() == ceiling(10)
