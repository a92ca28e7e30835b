// Times are in microseconds.
import bytes
import codec
import json

const latest = 1 << 59

fn at(micros: Int) -> Moment { Moment.checked_from_micros(micros) else panic("a Moment") }

fn ceiling(micros: Int) -> Ceiling { Ceiling { time: at(micros) } }

expect [ceiling(2), ceiling(10), ceiling(-30)].max() == ceiling(10)

fn from_hex(hex: Str) -> List<u8> { codec.from_hex(hex) else panic("hex digits") }

fn is_saved_as(meant: Ceiling, hex: Str, text: Str) -> Bool {
  bytes.try_decode<Ceiling>(from_hex(hex)) == meant
    and bytes.encode(meant) == from_hex(hex)
    and json.try_decode<Ceiling>(text) == meant
    and json.encode(meant) == text
}

// Users have saved ceilings in these forms, so they must never change. The bytes were worked out
// from Stet's binary format, and not by this package. 81d8c6 is a record with one field, time.
test "a saved ceiling is still read and written" {
  noon = ceiling(1_799_236_800_123_456)
  expect is_saved_as(noon, "81d8c6" + "1e40925676656406", `{"time":"2027-01-06T12:00:00.123456Z"}`)
  expect is_saved_as(ceiling(-1), "81d8c6" + "20", `{"time":"1969-12-31T23:59:59.999999Z"}`)
  expect is_saved_as(
    ceiling(latest),
    "81d8c6" + "1f0000000000000008",
    `{"time":"+020237-04-25T10:45:03.423488Z"}`,
  )
}

// A clock that recovered from a misread ceiling could repeat the stamps that it has used.
test "what's cut short, or has no time, isn't read as a ceiling" {
  saved = bytes.encode(ceiling(11_000))
  for size in 0..saved.size { expect bytes.try_decode<Ceiling>(saved[..size]) is none }

  text = json.encode(ceiling(11_000))
  for size in 0..text.size { expect json.try_decode<Ceiling>(text[..size]) is none }

  expect json.try_decode<Ceiling>(`{}`) is none
}
