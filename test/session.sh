#!/bin/sh
# Runs the built program, $PROGRAM, on a large app's long session. The report has to be just the one
# that it gave before it was tuned.
set -eu
. "$(dirname "$0")/helpers.sh"

python3 "$here/session.py" > session.trace
"$PROGRAM" session.trace > out
expect_checksum '41588655 975533'

# Each module has a change under 10,000 bytes that its largest ones need. Nothing needs Node.prev.
mark=', kept for the larger changes'
"$PROGRAM" --min-bytes 10000 session.trace > marked
sed -E "/: recovers ([0-9],)?[0-9]+ bytes$/s/$/$mark/" out | cmp - marked
grep ': recovers ' out | grep -v 'Node\.prev' > expected
"$PROGRAM" --min-bytes 100000 session.trace > out
sed -E "/: recovers ([0-9]{1,2},)?[0-9]+ bytes$/s/$/$mark/" expected > marked
grep ': recovers ' out | cmp - marked
grep -qxF 'Left out 200 changes under 100,000 bytes.' out

# With one closure type for all the modules, they're all in one part. This one comes from a pipe.
sed -E '/^type M[1-9][0-9]*Closure/d; s/M[0-9]+Closure/Closure/' session.trace | "$PROGRAM" > out
expect_checksum '3920675838 965951'
