#!/bin/sh
# Runs the built program, $PROGRAM, on a session that can't be divided, and in which hundreds of
# fields would strand something. Each kind has to get the best advice, in a time that's in
# proportion to one in which none would. For the full load, pass 50000.
set -eu

here=$(dirname "$0")
python3 "$here/session.py" "${1:-2000}" > session.trace

# Sets `unfixed` to the bytes that still leak for one kind, given a limit in seconds.
run() {
  python3 "$here/stranding.py" "$1" | cat session.trace - > trace
  timeout "$2" "$PROGRAM" trace > out || { echo "$1: it failed, or took over $2 s"; exit 1; }
  unfixed=$(sed -n 's/^Left unfixed: \([0-9,]*\) .*/\1/p' out | tr -d ,)
}

start=$(date +%s)
run none 60
limit=$((20 * ($(date +%s) - start + 1)))
base=$unfixed

for kind in alone crowded series chain anchored long needless; do
  run $kind $limit
  expected=$((base + $(tail -n 1 trace | tr -d '# ')))
  [ "$unfixed" = $expected ] || { echo "$kind: $unfixed bytes leak, not $expected"; exit 1; }
done
