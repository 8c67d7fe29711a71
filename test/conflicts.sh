#!/bin/sh
# Runs the built program, $PROGRAM, on a session that can't be divided, and whose fields conflict in
# many ways. Each has to get the best advice, in a time that's in proportion to one with no conflict.
set -eu

here=$(dirname "$0")
python3 "$here/session.py" 2000 > session.trace

# Sets `recovered` to the total for one kind of conflict, given a limit in seconds.
run() {
  python3 "$here/conflicts.py" "$1" | cat session.trace - > trace
  timeout "$2" "$PROGRAM" trace > out || { echo "$1: it failed, or took over $2 s"; exit 1; }
  recovered=$(sed -n 's/^Recovered in all: \([0-9,]*\) .*/\1/p' out | tr -d ,)
}

start=$(date +%s)
run none 60
limit=$((60 * ($(date +%s) - start + 1)))
theme_bytes=256
base=$((recovered - theme_bytes))

for kind in circular crowded wide hub giant; do
  run $kind $limit
  expected=$((base + $(tail -n 1 trace | tr -d '# ')))
  [ "$recovered" = $expected ] || { echo "$kind: recovered $recovered, not $expected"; exit 1; }
done
