#!/bin/sh
# Runs the built program, $PROGRAM, on 120,000 screens that share 1,000 types. The report has to be
# just the one that it used to take minutes over.
set -eu

python3 "$(dirname "$0")/shapes.py" screens 120000 1000 1 > trace
timeout 60 "$PROGRAM" trace > out || { echo 'it failed, or took over 60 s'; exit 1; }
[ "$(cksum < out)" = '2020399016 53644693' ] || { echo 'the report has changed:'; head -n 20 out; exit 1; }
