#!/bin/sh
# Runs the built program, $PROGRAM, on a large app's long session. The report has to be just the one
# that it gave before it was tuned.
set -eu

python3 "$(dirname "$0")/session.py" > session.trace
"$PROGRAM" session.trace > out
[ "$(cksum < out)" = '41588655 975533' ] || { echo 'the report has changed:'; head -n 20 out; exit 1; }

# With one closure type for all the modules, they're all in one part. This one comes from a pipe.
sed -E '/^type M[1-9][0-9]*Closure/d; s/M[0-9]+Closure/Closure/' session.trace | "$PROGRAM" > out
[ "$(cksum < out)" = '3920675838 965951' ] || { echo 'the report has changed:'; head -n 20 out; exit 1; }
