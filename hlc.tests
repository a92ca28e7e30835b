fn at(ms: Int) -> Moment { Moment.from_ms(ms) }

fn stamp(ms: Int, counter: u32, node: Str) -> Stamp<Text> { Stamp { time: at(ms), counter, node } }

test "stamps sort by time, then counter, then node" {
  expect stamp(1, 9, "z") < stamp(2, 0, "a")
  expect stamp(1, 9, "z") < stamp(1, 10, "a")
  expect stamp(1, 9, "a") < stamp(1, 9, "b")
  expect stamp(-1, 0, "a") < stamp(0, 0, "a")
}

data Device { site: Text, number: u16 }

Device is Ordered

test "a record of the user's can break ties" {
  first = Stamp { time: at(1), counter: 0, node: Device { site: "lima", number: 7 } }
  second = Stamp { time: at(1), counter: 0, node: Device { site: "oslo", number: 2 } }
  expect [second, first].sorted() == [first, second]
}

expect "{stamp(1500, 2, "oslo")}" == "1970-01-01T00:00:01.500Z#2@oslo"
