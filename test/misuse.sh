#!/bin/sh
# The compiler has to refuse a user's program that copies a clock or goes around its methods, since
# such a program could issue a stamp twice.
set -eu

program=tmp/misuse.stet
mkdir -p tmp
trap 'rm -f "$program"' EXIT

# Checks a program that runs the given line, and then uses its clock.
check() {
  cat > "$program" <<END
import hlc { HybridClock }
import hlc/ceilings { Ceiling, CeilingClock }

fn main() {
  var clock = HybridClock<Int>.new(1, max_ahead: 1s)
  $1
  _ = clock.tick(Clock.now())
}
END
  report=$(stet check "$program" 2>&1)
}

accepted() {
  check "$1" || { printf '%s\n' "$report"; exit 1; }
}

# Takes the compiler's error code and the line. Without the code, a typo would count as a refusal.
refused() {
  if check "$2" || ! printf '%s\n' "$report" | grep -q "error: $1:"; then
    printf 'expected the error %s for: %s\n%s\n' "$1" "$2" "$report"
    exit 1
  fi
}

accepted '_ = (clock.node, clock.max_ahead, clock.last)'

refused unmet-trait 'var twin = copy clock; _ = twin.tick(Clock.now())'
refused use-after-move 'var twin = clock; _ = twin.tick(Clock.now())'

refused private-field 'clock.last = none'
refused private-field 'clock.node = 2'
refused private-field 'clock.max_ahead = 2s'
refused private-field 'clock = HybridClock<Int> { node: 1, max_ahead: 1s, last: none }'
refused not-listed 'var last = copy clock.last; _ = hlc.issue(todo(), 1, edit last)'

refused literal-range 'clock = HybridClock<Int>.new(1, max_ahead: -1us)'

# The same goes for a clock under a ceiling, which also uses up the clock that it's made from.
capped='var capped = CeilingClock<Int>.new(HybridClock<Int>.new(2, max_ahead: 1s), reserve: 1s)'
accepted "$capped; capped.confirm(Ceiling { time: Clock.now() })"

# Users read all of these, so they have to stay fields.
fields='capped.node, capped.max_ahead, capped.reserve, capped.last, capped.ceiling, capped.earliest'
accepted "$capped; _ = ($fields)"

refused use-after-move '_ = CeilingClock<Int>.new(clock, reserve: 1s)'
refused unmet-trait "$capped; var twin = copy capped; _ = twin.tick(Clock.now())"
refused use-after-move "$capped; var twin = capped; _ = (twin.tick(Clock.now()), capped.last)"

refused private-field "$capped; capped.last = none"
refused private-field "$capped; capped.ceiling = none"
refused private-field "$capped; capped.earliest = none"
refused private-field "$capped; capped.node = 3"
refused private-field "$capped; capped.max_ahead = 2s"
refused private-field "$capped; capped.reserve = 2s"
refused not-public "$capped; capped.check_ceiling(Clock.now())"

refused literal-range '_ = CeilingClock<Int>.new(HybridClock<Int>.new(2, 1s), reserve: -1us)'
