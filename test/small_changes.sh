#!/bin/sh
# Runs the built program, $PROGRAM, with --min-bytes on traces that can't be divided. Each has to
# lose just the changes that aren't needed, in a time that's in proportion to that with no option.
# For the full load, pass 1000.
set -eu

copies=${1:-30}

# Sets `best` to the least milliseconds of three tries.
timed() {
  best=999999
  for _ in 1 2 3; do
    start=$(date +%s%N)
    "$PROGRAM" "$@" > out
    took=$((($(date +%s%N) - start) / 1000000))
    [ $took -ge $best ] || best=$took
  done
}

for kind in apart held helped needless; do
  python3 "$(dirname "$0")/small_changes.py" $kind "$copies" > trace
  timed trace
  limit=$((6 * best + 1000))
  timed --min-bytes $((100 * copies)) trace
  [ $best -le $limit ] || { echo "$kind: it took $best ms, which is over $limit"; exit 1; }

  expected=$(tail -n 1 trace | tr -d '# ')
  grep -q "^Left out $expected changes " out || { echo "$kind: $(grep '^Left out' out)"; exit 1; }
done
