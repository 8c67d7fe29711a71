#!/bin/sh
# Runs the built program, $PROGRAM, on a session that can't be divided, and whose fields conflict.
set -eu

here=$(dirname "$0")
python3 "$here/session.py" 5000 > session.trace
python3 "$here/conflicts.py" circular | cat session.trace - > circular.trace
timeout 20 "$PROGRAM" circular.trace > out || { echo 'it failed, or took over 20 s'; exit 1; }
