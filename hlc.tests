fn at(ms: Int) -> Moment { Moment.from_ms(ms) }

fn stamp(ms: Int, counter: u32, node: Str) -> Stamp<Text> { Stamp { time: at(ms), counter, node } }

test "stamps sort by time, then counter, then node" {
  expect stamp(1, 9, "z") < stamp(2, 0, "a")
  expect stamp(1, 9, "z") < stamp(1, 10, "a")
  expect stamp(1, 9, "a") < stamp(1, 9, "b")
  expect stamp(-1, 0, "a") < stamp(0, 0, "a")
}

data Device { site: Text, number: u16 }

Device is Ordered

test "a record of the user's can break ties" {
  first = Stamp { time: at(1), counter: 0, node: Device { site: "lima", number: 7 } }
  second = Stamp { time: at(1), counter: 0, node: Device { site: "oslo", number: 2 } }
  expect [second, first].sorted() == [first, second]
}

expect "{stamp(1500, 2, "oslo")}" == "1970-01-01T00:00:01.500Z#2@oslo"

const top: u32 = 0xffff_ffff

fn new_clock() -> HybridClock<Text> { HybridClock<Text>.new("me") }

test "the counter counts events until the time moves on" {
  var clock = new_clock()
  expect clock.last is none
  expect clock.tick(at(10)) == stamp(10, 0, "me")
  expect clock.tick(at(10)) == stamp(10, 1, "me")
  expect clock.tick(at(11)) == stamp(11, 0, "me")
  expect clock.last == stamp(11, 0, "me")
}

test "stamps keep increasing when the time jumps backwards" {
  var clock = new_clock()
  expect clock.tick(at(9000)) == stamp(9000, 0, "me")
  expect clock.tick(at(5)) == stamp(9000, 1, "me")
  expect clock.tick(at(9000)) == stamp(9000, 2, "me")
  expect clock.tick(at(9001)) == stamp(9001, 0, "me")
}

test "the first stamp has the supplied time, even before 1970" {
  var clock = new_clock()
  expect clock.tick(at(-7)) == stamp(-7, 0, "me")
}

test "a full counter refuses events until the time moves on" {
  var clock = new_clock()
  clock.last = stamp(10, top - 1, "me")
  expect clock.tick(at(10)) == stamp(10, top, "me")
  expect clock.tick(at(each(9, 10))) fails CounterOverflow { time: at(10) }
  expect clock.last == stamp(10, top, "me")
  expect clock.tick(at(10) + 1us) == Stamp<Text> { time: at(10) + 1us, counter: 0, node: "me" }
}

expect "{CounterOverflow { time: at(10) }}"
  == "the clock's counter has run out until the time is past 1970-01-01T00:00:00.010Z"
