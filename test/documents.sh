#!/bin/sh
# Runs the built program, $PROGRAM, on 16,000 documents that no change helps. The report has to be
# just the one that it used to take minutes over.
set -eu

python3 "$(dirname "$0")/shapes.py" documents 16000 40 2 > trace
timeout 30 "$PROGRAM" trace > out || { echo 'it failed, or took over 30 s'; exit 1; }
[ "$(cksum < out)" = '1451104184 19517038' ] || { echo 'the report has changed:'; head -n 20 out; exit 1; }
