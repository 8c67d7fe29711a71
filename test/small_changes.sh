#!/bin/sh
# Runs the built program, $PROGRAM, with --min-bytes on traces that can't be divided. Each has to
# lose just the changes that aren't needed, in a time that's in proportion to that with no option.
# For the full load, pass 1000.
set -eu
. "$(dirname "$0")/helpers.sh"

copies=${1:-30}

for kind in apart held helped needless; do
  python3 "$here/small_changes.py" $kind "$copies" > trace
  best_of_three trace
  limit=$((6 * best + 1000))
  best_of_three --min-bytes $((100 * copies)) trace
  [ $best -le $limit ] || { echo "$kind: it took $best ms, which is over $limit"; exit 1; }

  expected=$(answer_in trace)
  grep -q "^Left out $expected changes " out || { echo "$kind: $(grep '^Left out' out)"; exit 1; }
done
