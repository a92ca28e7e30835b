// Starting a clock from a saved stamp.
import hlc { TooFarAhead }
import ./helpers { at, new_clock, resumed_clock, stamp }

test "a clock resumes after its saved stamp, even if the time was lost in the restart" {
  var before = new_clock()
  saved = before.tick(at(9000))
  var after = resumed_clock(saved)
  expect after.last == saved
  expect after.tick(at(0)) == stamp(9000, 1)
  expect after.tick(at(9001)) == stamp(9001, 0)
}

test "a clock that resumes from a peer's stamp keeps its own identifier" {
  var clock = resumed_clock(stamp(50, 5, each("a", "z")))
  expect clock.tick(at(50)) == stamp(50, 6)
}

test "a clock that resumes from a peer's stamp at the limit goes no further ahead" {
  var clock = resumed_clock(stamp(500, 5, each("a", "z")))
  expect clock.tick(at(0)) == stamp(500, 6)
  expect clock.receive(stamp(501, 0, "peer"), at(0)) fails TooFarAhead { .. }
  expect clock.receive(stamp(500, 9, "peer"), at(0)) == stamp(500, 10)
}

test "a distant stamp in a shared log is refused by receive, but taken on by resume" {
  own = stamp(10, 0)
  distant = stamp(9000, 0, "peer")

  var careful = resumed_clock(own)
  expect careful.receive(distant, at(20)) fails TooFarAhead { .. }
  expect careful.tick(at(20)) == stamp(20, 0)

  var careless = resumed_clock(distant)
  expect careless.tick(at(20)) == stamp(9000, 1)
}

test "a lowered limit applies to peers at once, and doesn't undo the saved stamp" {
  var clock = resumed_clock(stamp(490, 0), max_ahead: 10us)
  expect clock.tick(at(0)) == stamp(490, 1)
  expect clock.receive(stamp(11, 0, "peer"), at(0)) fails TooFarAhead { .. }
}
