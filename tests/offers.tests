// When a save is due, and which ceiling is offered.
import sim
import hlc/ceilings { CeilingClock, NeedsCeiling, Reserve }
import ./helpers { at, ceiling, latest, new_clock, panics, resumed_clock, stamp, under_ceiling }

test "a save is due once at most half the reserve is left after a local event's time" {
  var clock = under_ceiling(new_clock(), confirmed: 11_000)
  expect clock.offer(at(10_499)) is none
  expect clock.offer(at(10_500)) == ceiling(11_500)
  expect clock.receive(stamp(10_600, 3, "peer"), at(10_100)) == stamp(10_600, 4)
  expect clock.offer(at(10_100)) == ceiling(11_600)

  clock.confirm(ceiling(11_600))
  clock.confirm(ceiling(11_500))
  expect clock.tick(at(11_600)) == stamp(11_600, 0)
}

test "half of an odd reserve isn't rounded up" {
  var clock = under_ceiling(new_clock(), confirmed: 100, reserve: 5us)
  expect clock.offer(at(97)) is none
  expect clock.offer(at(98)) == ceiling(103)
}

test "a resumed clock's offer is worked out from its saved stamp" {
  var clock = under_ceiling(resumed_clock(stamp(50_000, 9)), confirmed: none)
  expect clock.tick(at(10_000)) fails NeedsCeiling { offer: ceiling(51_000) }
  clock.confirm(ceiling(51_000))
  expect clock.tick(at(10_000)) == stamp(50_000, 10)
}

test "an offer stops at the latest possible time" {
  var clock = under_ceiling(new_clock(), confirmed: none)
  expect clock.tick(at(latest - 1001)) fails NeedsCeiling { offer: ceiling(latest - 1) }
  expect clock.tick(at(latest - each(1000, 999, 0))) fails NeedsCeiling { offer: ceiling(latest) }
  clock.confirm(ceiling(latest))
  expect clock.tick(at(latest)) == stamp(latest, 0)
  expect clock.offer(at(latest)) is none
}

test "a reserve of zero offers the stamp's own time" {
  var clock = under_ceiling(new_clock(), confirmed: none, reserve: 0s)
  expect clock.tick(at(10_000)) fails NeedsCeiling { offer: ceiling(10_000) }
  clock.confirm(ceiling(10_000))
  expect clock.tick(at(10_000)) == stamp(10_000, 0)
  expect clock.tick(at(10_000)) == stamp(10_000, 1)
  expect clock.offer(at(10_000)) is none
  expect clock.offer(at(10_001)) == ceiling(10_001)
}

test "the longest reserve is measured exactly, from the first time to the last" {
  var clock = under_ceiling(new_clock(), confirmed: none, reserve: at(latest) - at(-latest))
  expect clock.offer(at(-latest)) == ceiling(latest)
  clock.confirm(ceiling(1))
  expect clock.offer(at(-latest)) is none
  expect clock.offer(at(1 - latest)) == ceiling(latest)
}

test "a node that asks before each event is never refused, and saves twice in each reserve" {
  var clock = under_ceiling(new_clock(), confirmed: none), offers = 0
  for micros in 0..1_000_000 by 10 {
    if clock.offer(at(micros)) is some(offer) {
      clock.confirm(offer)
      offers += 1
    }

    expect clock.tick(at(micros)) == stamp(micros, 0)
  }

  expect clock.last == stamp(999_990, 0) and offers == 2000
}

fn reserve_after_recovery(reserve: Duration) -> Duration {
  CeilingClock<F64>.recover(0.5, 0s, reserve, ceiling(0), at(1)).reserve catch _ { -1us }
}

test "a negative reserve panics, and doesn't start a clock" {
  reserve = each(0s, -1us)
  if reserve < 0s { sim.allow_panics(2) }
  expect panics(() => under_ceiling(new_clock(), confirmed: none, reserve).reserve)
    == (reserve < 0s)
  expect panics(() => reserve_after_recovery(reserve)) == (reserve < 0s)
  expect (Reserve.of(reserve) is none) == (reserve < 0s)
}
