#!/bin/sh
# Runs the built program, $PROGRAM, on a session of some 80 chunks, and checks its report on a heap
# that knows nothing of the packed steps. For the full load, pass 50000.
set -eu

here=$(dirname "$0")
python3 "$here/session.py" "${1:-8000}" > session.trace
"$PROGRAM" session.trace > out
python3 "$here/audit.py" session.trace out

# At this threshold, the large changes need some of the small ones, and not others.
"$PROGRAM" --min-bytes 5000000 session.trace > out
grep -q '^Left out ' out
python3 "$here/audit.py" session.trace out
