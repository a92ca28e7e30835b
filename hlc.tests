import bytes
import json
import sim
import ./tests/helpers { at, from_hex, latest, new_clock, panics, resumed_clock, stamp, top }

test "stamps sort by time, then counter, then node" {
  expect stamp(1, 9, "z") < stamp(2, 0, "a")
  expect stamp(1, 9, "z") < stamp(1, 10, "a")
  expect stamp(1, 9, "a") < stamp(1, 9, "b")
  expect stamp(-1, 0, "a") < stamp(0, 0, "a")
}

data Device { site: Text, number: u16 }

Device is Ordered, bytes.Bytes, json.Json

test "a record of the user's can break ties" {
  first = Stamp { time: at(1), counter: 0, node: Device { site: "lima", number: 7 } }
  second = Stamp { time: at(1), counter: 0, node: Device { site: "oslo", number: 2 } }
  expect [second, first].sorted() == [first, second]
}

test "clocks with records as identifiers tie by them, exchange stamps and resume" {
  lima = Device { site: "lima", number: 7 }
  oslo = Device { site: "oslo", number: 2 }
  var in_lima = HybridClock<Device>.new(lima, max_ahead: 100us)
  var in_oslo = HybridClock<Device>.new(oslo, max_ahead: 100us)

  sent = in_oslo.tick(at(200))
  expect sent == Stamp { time: at(200), counter: 0, node: oslo }
  expect in_lima.receive(sent, at(99)) fails TooFarAhead { .. }
  expect in_lima.tick(at(200)) < sent

  reply = in_lima.receive(sent, at(200))
  expect reply == Stamp { time: at(200), counter: 1, node: lima }

  in_oslo = HybridClock<Device>.resume(oslo, max_ahead: 100us, saved: reply)
  expect in_oslo.tick(at(0)) == Stamp { time: at(200), counter: 2, node: oslo }
}

expect "{stamp(1_500_000, 2, "oslo")}" == "1970-01-01T00:00:01.500Z#2@oslo"

test "the counter counts events until the time moves on" {
  var clock = new_clock()
  expect clock.last is none
  expect clock.tick(at(10)) == stamp(10, 0)
  expect clock.tick(at(10)) == stamp(10, 1)
  expect clock.tick(at(11)) == stamp(11, 0)
  expect clock.last == stamp(11, 0)
}

test "stamps keep increasing when the time jumps backwards" {
  var clock = new_clock()
  expect clock.tick(at(9000)) == stamp(9000, 0)
  expect clock.tick(at(5)) == stamp(9000, 1)
  expect clock.tick(at(9000)) == stamp(9000, 2)
  expect clock.tick(at(9001)) == stamp(9001, 0)
}

test "the first stamp has the supplied time, even before 1970" {
  var clock = new_clock()
  expect clock.tick(at(-7)) == stamp(-7, 0)
}

// Generated counters seldom land where a narrower integer would run out.
test "the counter goes up by one at every power of two" {
  counter = u32(1 << each(0..32))
  var local = resumed_clock(stamp(10, counter - 1)), receiver = new_clock()
  expect local.tick(at(10)) == stamp(10, counter)
  expect local.tick(at(10)) == stamp(10, counter + 1)
  expect receiver.receive(stamp(10, counter - 1, "peer"), at(10)) == stamp(10, counter)
}

// The peer's identifier sorts on either side of ours, and makes no difference.
fn reply_to(ms: Int, counter: u32, now: Int) -> Stamp<Text> {
  var clock = resumed_clock(stamp(50, 5))
  clock.receive(stamp(ms, counter, each("a", "z")), at(now))
}

test "a received stamp is followed by one that's later than it, the last stamp and the time" {
  expect reply_to(60, 2, now: 40) == stamp(60, 3)
  expect reply_to(60, 2, now: 60) == stamp(60, 3)
  expect reply_to(45, 9, now: 40) == stamp(50, 6)
  expect reply_to(50, 9, now: 40) == stamp(50, 10)
  expect reply_to(50, 2, now: 40) == stamp(50, 6)
  expect reply_to(60, 2, now: 70) == stamp(70, 0)
}

test "a peer may be exactly the limit ahead, and no more" {
  var clock = new_clock()
  expect clock.receive(stamp(500, 0, "peer"), at(-1)) fails TooFarAhead {
    ahead: 501us,
    max_ahead: 500us,
  }

  expect clock.last is none
  expect clock.receive(stamp(500, 0, "peer"), at(0)) == stamp(500, 1)
}

test "a limit of zero accepts only stamps that aren't ahead" {
  var clock = new_clock(max_ahead: 0s)
  expect clock.receive(stamp(10, 0, "peer"), at(10)) == stamp(10, 1)
  expect clock.receive(stamp(11, 0, "peer"), at(10)) fails TooFarAhead { .. }
  expect Limit.of(-1us) is none
}

test "a negative limit panics, and doesn't start a clock" {
  max_ahead = each(0s, -1us)
  if max_ahead < 0s { sim.allow_panics(1) }
  expect panics(() => HybridClock<Int>.new(1, max_ahead).node) == (max_ahead < 0s)
}

test "a series of stamps can't drag the clock beyond the limit" {
  var clock = new_clock()
  expect clock.receive(stamp(490, 0, "peer"), at(0)) == stamp(490, 1)
  expect clock.receive(stamp(980, 0, "peer"), at(0)) fails TooFarAhead { .. }
  expect clock.tick(at(0)) == stamp(490, 2)
}

test "the limit is measured from the supplied time after that jumps backwards" {
  var clock = resumed_clock(stamp(9000, 0))
  expect clock.receive(stamp(8000, 0, "peer"), at(0)) fails TooFarAhead { .. }
  expect clock.receive(stamp(500, 0, "peer"), at(0)) == stamp(9000, 1)
}

test "the first and last of all times are compared exactly" {
  (first, last) = (at(-latest), at(latest))
  peer = stamp(latest, 0, "peer")

  var strict = new_clock(max_ahead: last - first - 1us)
  expect strict.receive(peer, first) fails TooFarAhead { .. }

  var lenient = new_clock(max_ahead: last - first)
  expect lenient.receive(peer, first) == stamp(latest, 1)
}

expect "{TooFarAhead { ahead: 2s, max_ahead: 500ms }}"
  == "the peer's stamp is 2s ahead, and max_ahead is 500ms"

test "a clock resumes after its saved stamp, even if the time was lost in the restart" {
  var before = new_clock()
  saved = before.tick(at(9000))
  var after = resumed_clock(saved)
  expect after.last == saved
  expect after.tick(at(0)) == stamp(9000, 1)
  expect after.tick(at(9001)) == stamp(9001, 0)
}

test "a clock that resumes from a peer's stamp keeps its own identifier" {
  var clock = resumed_clock(stamp(50, 5, each("a", "z")))
  expect clock.tick(at(50)) == stamp(50, 6)
}

test "a clock that resumes from a peer's stamp at the limit goes no further ahead" {
  var clock = resumed_clock(stamp(500, 5, each("a", "z")))
  expect clock.tick(at(0)) == stamp(500, 6)
  expect clock.receive(stamp(501, 0, "peer"), at(0)) fails TooFarAhead { .. }
  expect clock.receive(stamp(500, 9, "peer"), at(0)) == stamp(500, 10)
}

test "a distant stamp in a shared log is refused by receive, but taken on by resume" {
  own = stamp(10, 0)
  distant = stamp(9000, 0, "peer")

  var careful = resumed_clock(own)
  expect careful.receive(distant, at(20)) fails TooFarAhead { .. }
  expect careful.tick(at(20)) == stamp(20, 0)

  var careless = resumed_clock(distant)
  expect careless.tick(at(20)) == stamp(9000, 1)
}

test "a lowered limit applies to peers at once, and doesn't undo the saved stamp" {
  var clock = resumed_clock(stamp(490, 0), max_ahead: 10us)
  expect clock.tick(at(0)) == stamp(490, 1)
  expect clock.receive(stamp(11, 0, "peer"), at(0)) fails TooFarAhead { .. }
}

test "a stamp's JSON has its time, counter and node" {
  text = `{"time":"1970-01-01T00:00:01.500Z","counter":2,"node":"oslo"}`
  expect json.encode(stamp(1_500_000, 2, "oslo")) == text
  expect json.decode<Stamp<Text>>(text) == stamp(1_500_000, 2, "oslo")
}

test "a counter that's out of range isn't read" {
  counter = each(-1, 1 << 32)
  text = `{"time":"1970-01-01T00:00:01.500Z","node":"oslo","counter":` + "{counter}" + `}`
  expect json.try_decode<Stamp<Text>>(text) is none
}

fn reads_back(sent: Stamp<Text>) -> Bool {
  json.try_decode<Stamp<Text>>(json.encode(sent)) == sent
    and bytes.try_decode<Stamp<Text>>(bytes.encode(sent)) == sent
}

test "a stamp is read back exactly from JSON and from bytes" (sent: Stamp<Text>) {
  expect reads_back(sent)
}

test "no microsecond is lost from a stamp, however far it is from 1970" {
  expect reads_back(stamp(each(-latest, -1, 1, latest), top, "oslo"))
}

// Users have saved stamps in the forms below, and older peers read them, so they must never change.
// The bytes were worked out from Stet's binary format, and not by this package. Each begins with
// the names counter, time and node, which are followed by their values.
test "a saved stamp with a text identifier is still read and written" {
  saved = from_hex("838f42d8c6ccff" + "02" + "1e40925676656406" + "446f736c6f")
  text = `{"time":"2027-01-06T12:00:00.123456Z","counter":2,"node":"oslo"}`
  meant = Stamp<Text> { time: at(1_799_236_800_123_456), counter: 2, node: "oslo" }
  expect bytes.try_decode<Stamp<Text>>(saved) == meant and bytes.encode(meant) == saved
  expect json.try_decode<Stamp<Text>>(text) == meant and json.encode(meant) == text
}

test "a saved stamp from before 1970, with a full counter, is still read and written" {
  saved = from_hex("838f42d8c6ccff" + "1bffffffff" + "20" + "26")
  text = `{"time":"1969-12-31T23:59:59.999999Z","counter":4294967295,"node":-7}`
  meant = Stamp<Int> { time: at(-1), counter: top, node: -7 }
  expect bytes.try_decode<Stamp<Int>>(saved) == meant and bytes.encode(meant) == saved
  expect json.try_decode<Stamp<Int>>(text) == meant and json.encode(meant) == text
}

test "a saved stamp with a record as its identifier is still read and written" {
  saved = from_hex("838f42d8c6ccff" + "1a000001" + "00" + "82766bdfd9192c01446c696d61")
  text = `{"time":"1970-01-01T00:00:00.000Z","counter":65536,"node":{"site":"lima","number":300}}`
  meant = Stamp { time: at(0), counter: 65536, node: Device { site: "lima", number: 300 } }
  expect bytes.try_decode<Stamp<Device>>(saved) == meant and bytes.encode(meant) == saved
  expect json.try_decode<Stamp<Device>>(text) == meant and json.encode(meant) == text
}

// A clock that resumed from a misread stamp could repeat the ones that it has used.
test "bytes that are cut short aren't read as a stamp" {
  saved = bytes.encode(stamp(1_500_000, 300, "oslo"))
  for size in 0..saved.size { expect bytes.try_decode<Stamp<Text>>(saved[..size]) is none }
}

fn is_read(counter: Str, time: Str) -> Bool {
  bytes.try_decode<Stamp<Int>>(from_hex("838f42d8c6ccff{counter}{time}00")) is not none
}

test "bytes are read as a stamp only if the counter and the time are in range" {
  expect is_read(counter: "00", time: "00") and not is_read(counter: "20", time: "00")  // 0 and -1
  expect is_read("1bffffffff", "00") and not is_read("1c0000000001", "00")  // 2^32 - 1 and 2^32

  // The last time and the first, and a microsecond beyond each.
  expect is_read("00", "1f0000000000000008") and not is_read("00", "1f0100000000000008")
  expect is_read("00", "3fffffffffffffff07") and not is_read("00", "3f0000000000000008")
}

// This is written just as a stamp is, so it can say whatever a faulty peer could.
data Sent<Node> { time: Moment, counter: u32, node: Node }

Sent<Node: json.Json> is json.Json
Sent<Node: bytes.Bytes<For>> is bytes.Bytes

const nan = 0.0 / 0.0

test "no peer's identifier makes a node repeat a stamp after it resumes from the greatest" {
  var clock = HybridClock<F64>.new(0.25, max_ahead: 100us)
  var saved = List<Stamp<F64>>()
  message = json.encode(Sent { time: at(10), counter: 0, node: each(0.5, nan) })
  if json.try_decode<Stamp<F64>>(message) is some(peer) {
    saved.push(peer)
    saved.push(clock.receive(peer, at(10)))
  }

  saved.push(clock.tick(at(10)))
  greatest = saved.max() else panic("a stamp was saved")
  clock = HybridClock<F64>.resume(0.25, max_ahead: 100us, saved: greatest)
  expect not saved.has(clock.tick(at(10)))
}

data Place { latitude: F64, longitude: F64 }

Place is Ordered, bytes.Bytes, json.Json

test "a stamp is read only if its identifier holds no NaN" {
  longitude = each(10.75, -0.0, F64.infinity(), nan)
  sent = Sent { time: at(10), counter: 0, node: Place { latitude: 59.9, longitude } }
  expect (json.try_decode<Stamp<Place>>(json.encode(sent)) is none) == longitude.is_nan()
  expect (bytes.try_decode<Stamp<Place>>(bytes.encode(sent)) is none) == longitude.is_nan()
}

test "starting a clock or building a stamp panics only if the identifier is a NaN" {
  node = each(0.5, -0.0, F64.infinity(), nan)
  saved = Stamp { time: at(10), counter: 0, node: 0.25 }
  if node.is_nan() { sim.allow_panics(3) }
  expect panics(() => HybridClock<F64>.new(node, max_ahead: 100us).node) == node.is_nan()
  expect panics(() => HybridClock<F64>.resume(node, max_ahead: 100us, saved).node) == node.is_nan()
  expect panics(() => Stamp { time: at(10), counter: 0, node }.node) == node.is_nan()
}
