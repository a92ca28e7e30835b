// Laws about stamps and ceilings as JSON and as bytes.

part of proved

// A stamp that's saved or sent is read back as it was.
pub proof fn stamps_read_back(numbered: Stamp<Int>, named: Stamp<Text>) {
  claim bytes.try_decode<Stamp<Int>>(bytes.encode(numbered)) == numbered
  claim bytes.try_decode<Stamp<Text>>(bytes.encode(named)) == named
  claim json.try_decode<Stamp<Int>>(json.encode(numbered)) == numbered
  claim json.try_decode<Stamp<Text>>(json.encode(named)) == named
}

// So is a ceiling.
pub proof fn ceilings_read_back(ceiling: Ceiling) {
  claim bytes.try_decode<Ceiling>(bytes.encode(ceiling)) == ceiling
  claim json.try_decode<Ceiling>(json.encode(ceiling)) == ceiling
}
