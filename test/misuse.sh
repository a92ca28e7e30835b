#!/bin/sh
# The compiler has to refuse a user's program that copies a clock or goes around its methods, since
# such a program could issue a stamp twice.
set -eu

program=tmp/misuse.stet
mkdir -p tmp
trap 'rm -f "$program"' EXIT

# Checks a program that runs the given line, and then uses its clock.
check() {
  cat > "$program" <<END
import hlc { HybridClock }

fn main() {
  var clock = HybridClock<Int>.new(1, max_ahead: 1s)
  $1
  _ = clock.tick(Clock.now())
}
END
  report=$(stet check "$program" 2>&1)
}

# Takes the compiler's error code and the line. Without the code, a typo would count as a refusal.
refused() {
  if check "$2" || ! printf '%s\n' "$report" | grep -q "error: $1:"; then
    printf 'expected the error %s for: %s\n%s\n' "$1" "$2" "$report"
    exit 1
  fi
}

check '_ = (clock.node, clock.max_ahead, clock.last)' || { printf '%s\n' "$report"; exit 1; }

refused unmet-trait 'var twin = copy clock; _ = twin.tick(Clock.now())'
refused use-after-move 'var twin = clock; _ = twin.tick(Clock.now())'

refused private-field 'clock.last = none'
refused private-field 'clock.node = 2'
refused private-field 'clock.max_ahead = 2s'
refused private-field 'clock = HybridClock<Int> { node: 1, max_ahead: 1s, last: none }'
refused not-public '_ = clock.issue(todo())'

refused literal-range 'clock = HybridClock<Int>.new(1, max_ahead: -1us)'
