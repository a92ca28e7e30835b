// Stamps and ceilings as JSON and as bytes.
import bytes
import codec
import hlc { Stamp }
import json
import hlc/ceilings { Ceiling }
import ./helpers { Device, at, ceiling, latest, stamp, top }

fn from_hex(hex: Str) -> List<u8> { codec.from_hex(hex) else panic("hex digits") }

test "a stamp's JSON has its time, counter and node" {
  text = `{"time":"1970-01-01T00:00:01.500Z","counter":2,"node":"oslo"}`
  expect json.encode(stamp(1_500_000, 2, "oslo")) == text
  expect json.decode<Stamp<Text>>(text) == stamp(1_500_000, 2, "oslo")
}

test "a counter that's out of range isn't read" {
  counter = each(-1, 1 << 32)
  text = `{"time":"1970-01-01T00:00:01.500Z","node":"oslo","counter":` + "{counter}" + `}`
  expect json.try_decode<Stamp<Text>>(text) is none
}

fn reads_back(sent: Stamp<Text>) -> Bool {
  json.try_decode<Stamp<Text>>(json.encode(sent)) == sent
    and bytes.try_decode<Stamp<Text>>(bytes.encode(sent)) == sent
}

test "a stamp is read back exactly from JSON and from bytes" (sent: Stamp<Text>) {
  expect reads_back(sent)
}

test "no microsecond is lost from a stamp, however far it is from 1970" {
  expect reads_back(stamp(each(-latest, -1, 1, latest), top, "oslo"))
}

// Users have saved stamps in the forms below, and older peers read them, so they must never change.
// The bytes were worked out from Stet's binary format, and not by this package. Each begins with
// the names counter, time and node, which are followed by their values.
test "a saved stamp with a text identifier is still read and written" {
  saved = from_hex("838f42d8c6ccff" + "02" + "1e40925676656406" + "446f736c6f")
  text = `{"time":"2027-01-06T12:00:00.123456Z","counter":2,"node":"oslo"}`
  meant = Stamp<Text> { time: at(1_799_236_800_123_456), counter: 2, node: "oslo" }
  expect bytes.try_decode<Stamp<Text>>(saved) == meant and bytes.encode(meant) == saved
  expect json.try_decode<Stamp<Text>>(text) == meant and json.encode(meant) == text
}

test "a saved stamp from before 1970, with a full counter, is still read and written" {
  saved = from_hex("838f42d8c6ccff" + "1bffffffff" + "20" + "26")
  text = `{"time":"1969-12-31T23:59:59.999999Z","counter":4294967295,"node":-7}`
  meant = Stamp<Int> { time: at(-1), counter: top, node: -7 }
  expect bytes.try_decode<Stamp<Int>>(saved) == meant and bytes.encode(meant) == saved
  expect json.try_decode<Stamp<Int>>(text) == meant and json.encode(meant) == text
}

test "a saved stamp with a record as its identifier is still read and written" {
  saved = from_hex("838f42d8c6ccff" + "1a000001" + "00" + "82766bdfd9192c01446c696d61")
  text = `{"time":"1970-01-01T00:00:00.000Z","counter":65536,"node":{"site":"lima","number":300}}`
  meant = Stamp { time: at(0), counter: 65536, node: Device { site: "lima", number: 300 } }
  expect bytes.try_decode<Stamp<Device>>(saved) == meant and bytes.encode(meant) == saved
  expect json.try_decode<Stamp<Device>>(text) == meant and json.encode(meant) == text
}

// A clock that resumed from a misread stamp could repeat the ones that it has used.
test "bytes that are cut short aren't read as a stamp" {
  saved = bytes.encode(stamp(1_500_000, 300, "oslo"))
  for size in 0..saved.size { expect bytes.try_decode<Stamp<Text>>(saved[..size]) is none }
}

fn is_read(counter: Str, time: Str) -> Bool {
  bytes.try_decode<Stamp<Int>>(from_hex("838f42d8c6ccff{counter}{time}00")) is not none
}

test "bytes are read as a stamp only if the counter and the time are in range" {
  expect is_read(counter: "00", time: "00") and not is_read(counter: "20", time: "00")  // 0 and -1
  expect is_read("1bffffffff", "00") and not is_read("1c0000000001", "00")  // 2^32 - 1 and 2^32

  // The last time and the first, and a microsecond beyond each.
  expect is_read("00", "1f0000000000000008") and not is_read("00", "1f0100000000000008")
  expect is_read("00", "3fffffffffffffff07") and not is_read("00", "3f0000000000000008")
}

fn is_saved_as(meant: Ceiling, hex: Str, text: Str) -> Bool {
  bytes.try_decode<Ceiling>(from_hex(hex)) == meant
    and bytes.encode(meant) == from_hex(hex)
    and json.try_decode<Ceiling>(text) == meant
    and json.encode(meant) == text
}

// Users have saved ceilings in these forms, so they must never change. The bytes were worked out
// from Stet's binary format, and not by this package. 81d8c6 is a record with one field, time.
test "a saved ceiling is still read and written" {
  noon = ceiling(1_799_236_800_123_456)
  expect is_saved_as(noon, "81d8c6" + "1e40925676656406", `{"time":"2027-01-06T12:00:00.123456Z"}`)
  expect is_saved_as(ceiling(-1), "81d8c6" + "20", `{"time":"1969-12-31T23:59:59.999999Z"}`)
  expect is_saved_as(
    ceiling(latest),
    "81d8c6" + "1f0000000000000008",
    `{"time":"+020237-04-25T10:45:03.423488Z"}`,
  )
}

// A clock that recovered from a misread ceiling could repeat the stamps that it has used.
test "what's cut short, or has no time, isn't read as a ceiling" {
  saved = bytes.encode(ceiling(11_000))
  for size in 0..saved.size { expect bytes.try_decode<Ceiling>(saved[..size]) is none }

  text = json.encode(ceiling(11_000))
  for size in 0..text.size { expect json.try_decode<Ceiling>(text[..size]) is none }

  expect json.try_decode<Ceiling>(`{}`) is none
}
