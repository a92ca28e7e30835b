// Identifiers of the user's own types, and the refusal of any that holds a NaN.
import bytes
import hlc { HybridClock, Stamp, TooFarAhead }
import json
import sim
import hlc/ceilings { CeilingClock }
import ./helpers { Device, at, ceiling, panics }

test "a record of the user's can break ties" {
  first = Stamp { time: at(1), counter: 0, node: Device { site: "lima", number: 7 } }
  second = Stamp { time: at(1), counter: 0, node: Device { site: "oslo", number: 2 } }
  expect [second, first].sorted() == [first, second]
}

test "clocks with records as identifiers tie by them, exchange stamps and resume" {
  lima = Device { site: "lima", number: 7 }
  oslo = Device { site: "oslo", number: 2 }
  var in_lima = HybridClock<Device>.new(lima, max_ahead: 100us)
  var in_oslo = HybridClock<Device>.new(oslo, max_ahead: 100us)

  sent = in_oslo.tick(at(200))
  expect sent == Stamp { time: at(200), counter: 0, node: oslo }
  expect in_lima.receive(sent, at(99)) fails TooFarAhead { .. }
  expect in_lima.tick(at(200)) < sent

  reply = in_lima.receive(sent, at(200))
  expect reply == Stamp { time: at(200), counter: 1, node: lima }

  in_oslo = HybridClock<Device>.resume(oslo, max_ahead: 100us, saved: reply)
  expect in_oslo.tick(at(0)) == Stamp { time: at(200), counter: 2, node: oslo }
}

// This is written just as a stamp is, so it can say whatever a faulty peer could.
data Sent<Node> { time: Moment, counter: u32, node: Node }

Sent<Node: json.Json> is json.Json
Sent<Node: bytes.Bytes<For>> is bytes.Bytes

const nan = 0.0 / 0.0

test "no peer's identifier makes a node repeat a stamp after it resumes from the greatest" {
  var clock = HybridClock<F64>.new(0.25, max_ahead: 100us)
  var saved = List<Stamp<F64>>()
  message = json.encode(Sent { time: at(10), counter: 0, node: each(0.5, nan) })
  if json.try_decode<Stamp<F64>>(message) is some(peer) {
    saved.push(peer)
    saved.push(clock.receive(peer, at(10)))
  }

  saved.push(clock.tick(at(10)))
  greatest = saved.max() else panic("a stamp was saved")
  clock = HybridClock<F64>.resume(0.25, max_ahead: 100us, saved: greatest)
  expect not saved.has(clock.tick(at(10)))
}

data Place { latitude: F64, longitude: F64 }

Place is Ordered, bytes.Bytes, json.Json

test "a stamp is read only if its identifier holds no NaN" {
  longitude = each(10.75, -0.0, F64.infinity(), nan)
  sent = Sent { time: at(10), counter: 0, node: Place { latitude: 59.9, longitude } }
  expect (json.try_decode<Stamp<Place>>(json.encode(sent)) is none) == longitude.is_nan()
  expect (bytes.try_decode<Stamp<Place>>(bytes.encode(sent)) is none) == longitude.is_nan()
}

test "starting a clock or building a stamp panics only if the identifier is a NaN" {
  node = each(0.5, -0.0, F64.infinity(), nan)
  saved = Stamp { time: at(10), counter: 0, node: 0.25 }
  if node.is_nan() { sim.allow_panics(3) }
  expect panics(() => HybridClock<F64>.new(node, max_ahead: 100us).node) == node.is_nan()
  expect panics(() => HybridClock<F64>.resume(node, max_ahead: 100us, saved).node) == node.is_nan()
  expect panics(() => Stamp { time: at(10), counter: 0, node }.node) == node.is_nan()
}

test "recovering panics if the identifier is a NaN" {
  sim.allow_panics(1)
  expect panics(() => CeilingClock<F64>.recover(nan, 0s, 0s, ceiling(0), at(1)).node catch _ {
    0.0
  })
}
