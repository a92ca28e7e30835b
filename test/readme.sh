#!/bin/sh
# Runs README.md's examples and commands in a new project, since those are what users copy.
set -eu

folder=$(mktemp -d)
trap 'rm -rf "$folder"' EXIT

awk -v folder="$folder" '
  /^```$/ { file = "" }
  file { print > file }
  /^```stet$/ { file = folder "/example" ++count ".stet" }
  /^```sh$/ { file = folder "/commands" }
' README.md

# The ceiling example's tests are of demo/ceiling.stet, so that has to be the same code.
below_imports() { sed '1,/^import /d; /^import /d' "$1"; }
below_imports demo/ceiling.stet > "$folder/tested"
below_imports "$folder/example2.stet" | diff "$folder/tested" -

# It adds a copy of the package, because other scripts are changing this folder's tmp/ meanwhile.
mkdir "$folder/hlc"
cp -R ./*.stet laws "$folder/hlc"
cd "$folder"

sed 's|PATH/TO/THIS/FOLDER|../hlc|
  s|^# Now replace src/main.stet .*|cp ../example2.stet src/main.stet|
  s|^stet run|>> ../printed &|' commands > commands.sh
sh -e commands.sh

# Each run prints two stamps. restarts.py checks their order.
[ "$(grep -c 'Z#[0-9]*@oslo$' printed)" = 4 ] || { cat printed; exit 1; }

cd stamps
cp ../example1.stet src/main.stet
output=$(stet run)
[ "$output" = true ] || { echo "the first example printed: $output"; exit 1; }
