#!/bin/sh
# Runs the built program, $PROGRAM, on small rings that share few types or many. The search's time
# has to be in proportion to that of a report on the same rings with every field fixed, which needs
# no search. For a larger load, pass how many times larger, and then any first seed.
set -eu
. "$(dirname "$0")/helpers.sh"

scale=${1:-1}
seed=${2:-1}

try() {
  shape="$1 $(($2 * scale)) $3 $seed"
  seed=$((seed + 1))
  python3 "$here/shapes.py" $shape > trace
  sed -E '/^type/ { s/:fixed//g; s/ ([a-z][^ ]*)/ \1:fixed/g }' trace > fixed
  timed run_within 600 fixed "$shape"
  plain=$took
  timed run_within $((20 * plain / 1000 + 5)) trace "$shape"
  echo "$shape: $took ms, or $plain ms with no search"
}

for types in 10 40 300 3000 50000; do
  try screens 10000 $types
done

for types in 3 10 20 20 40 200 5000 100000; do
  try documents 5000 $types
done

for kind in two_indexes unfixed_documents mixed_documents; do
  for types in 20 2000; do
    try $kind 4000 $types
  done
done
