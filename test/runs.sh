#!/bin/sh
# Runs the built program, $PROGRAM, on 200 runs that each declare the same 1,604 types. They have to
# get the advice that one trace of them all gets, in about the same time. For the full load, pass
# 250.
set -eu
. "$(dirname "$0")/helpers.sh"

mkdir runs
seq 200 | xargs -P 4 -I N sh -c "python3 '$here/session.py' ${1:-25} 200 N > runs/N"
set -- $(seq -f runs/%g 200)

# The one trace has each run's addresses under a prefix, and comments for the repeated types.
awk 'FNR == 1 { run++ } run > 1 && /^type/ { $0 = "# " $0 } { gsub(/0x/, "0x" run); print }' \
  "$@" > joined

# Leaves out all that names a run, an object or a line.
figures() { sed -E '/^$|->|^By run|^  runs\//d; s/, tested by .*//; s/(be weak):.*/\1/' out; }

best_of_three joined
figures > expected
limit=$((4 * best + 500))
best_of_three "$@"
figures | cmp - expected
[ $best -le $limit ] || { echo "the runs took $best ms, which is over $limit"; exit 1; }

# A run's line has the leak that its own report has.
for run in runs/1 runs/100 runs/200; do
  leaked=$("$PROGRAM" $run | sed -n 's/^Leaked \([0-9,]*\) bytes .*/\1/p')
  grep -q "^  $run: leaked $leaked bytes, " out \
    || { echo "$run leaks $leaked bytes alone"; exit 1; }
done

# Only a few files are open at once, and an early run's use after a free outranks a missing file.
(ulimit -n 64 && "$PROGRAM" "$@" | cmp - out)
printf 'new late Buffer\ndrop late\nuse late\n' >> runs/150
line=$(wc -l < runs/150)
! "$PROGRAM" "$@" missing 2> err || exit 1
problem="the object late is used after it was freed at line $((line - 1))"
grep -qF "runs/150: line $line: $problem" err
