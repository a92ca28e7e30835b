#!/bin/sh
# Builds and runs each example in README.md, since those are what users copy.
set -eu

folder=tmp/readme
rm -rf "$folder"
mkdir -p "$folder"
trap 'rm -rf "$folder"' EXIT

# Inside the package, its name has no scope.
sed 's|^import local/|import |' README.md | awk -v folder="$folder" '
  /^```$/ { file = "" }
  file { print > file }
  /^```stet$/ { file = folder "/example" ++count ".stet" }
'

# The ceiling example's tests are of demo/ceiling.stet, so that has to be the same code.
below_imports() { sed '1,/^import /d; /^import /d' "$1"; }
below_imports demo/ceiling.stet > "$folder/tested"
below_imports "$folder/example2.stet" | diff "$folder/tested" -

for example in example1 example2; do
  stet build "$folder/$example.stet" --dev -o "$folder/$example"

  # The second run finds whatever the first one saved.
  for run in first second; do
    output=$(cd "$folder" && "./$example")
    [ "$output" = true ] || { echo "the $run run of $example printed: $output"; exit 1; }
  done
done

[ -s "$folder/oslo.ceiling" ] || { echo "no ceiling was saved"; exit 1; }
