// How far ahead a peer may be.
import hlc { HybridClock, Limit, TooFarAhead }
import sim
import ./helpers { at, latest, new_clock, panics, resumed_clock, stamp }

test "a peer may be exactly the limit ahead, and no more" {
  var clock = new_clock()
  expect clock.receive(stamp(500, 0, "peer"), at(-1)) fails TooFarAhead {
    ahead: 501us,
    max_ahead: 500us,
  }

  expect clock.last is none
  expect clock.receive(stamp(500, 0, "peer"), at(0)) == stamp(500, 1)
}

test "a limit of zero accepts only stamps that aren't ahead" {
  var clock = new_clock(max_ahead: 0s)
  expect clock.receive(stamp(10, 0, "peer"), at(10)) == stamp(10, 1)
  expect clock.receive(stamp(11, 0, "peer"), at(10)) fails TooFarAhead { .. }
  expect Limit.of(-1us) is none
}

test "a negative limit panics, and doesn't start a clock" {
  max_ahead = each(0s, -1us)
  if max_ahead < 0s { sim.allow_panics(1) }
  expect panics(() => HybridClock<Int>.new(1, max_ahead).node) == (max_ahead < 0s)
}

test "a series of stamps can't drag the clock beyond the limit" {
  var clock = new_clock()
  expect clock.receive(stamp(490, 0, "peer"), at(0)) == stamp(490, 1)
  expect clock.receive(stamp(980, 0, "peer"), at(0)) fails TooFarAhead { .. }
  expect clock.tick(at(0)) == stamp(490, 2)
}

test "the limit is measured from the supplied time after that jumps backwards" {
  var clock = resumed_clock(stamp(9000, 0))
  expect clock.receive(stamp(8000, 0, "peer"), at(0)) fails TooFarAhead { .. }
  expect clock.receive(stamp(500, 0, "peer"), at(0)) == stamp(9000, 1)
}

test "the first and last of all times are compared exactly" {
  (first, last) = (at(-latest), at(latest))
  peer = stamp(latest, 0, "peer")

  var strict = new_clock(max_ahead: last - first - 1us)
  expect strict.receive(peer, first) fails TooFarAhead { .. }

  var lenient = new_clock(max_ahead: last - first)
  expect lenient.receive(peer, first) == stamp(latest, 1)
}

expect "{TooFarAhead { ahead: 2s, max_ahead: 500ms }}"
  == "the peer's stamp is 2s ahead, and max_ahead is 500ms"
