#!/bin/sh
# Checks the examples in README.md, since those are what users copy. restarts.py runs the second.
set -eu

folder=tmp/readme
rm -rf "$folder"
mkdir -p "$folder"
trap 'rm -rf "$folder"' EXIT

# Inside the package, its name has no scope.
sed 's|^import local/|import |' README.md | awk -v folder="$folder" '
  /^```$/ { file = "" }
  file { print > file }
  /^```stet$/ { file = folder "/example" ++count ".stet" }
'

# The ceiling example's tests are of demo/ceiling.stet, so that has to be the same code.
below_imports() { sed '1,/^import /d; /^import /d' "$1"; }
below_imports demo/ceiling.stet > "$folder/tested"
below_imports "$folder/example2.stet" | diff "$folder/tested" -

stet build "$folder/example1.stet" --dev -o "$folder/example1"
output=$("$folder/example1")
[ "$output" = true ] || { echo "the first example printed: $output"; exit 1; }
