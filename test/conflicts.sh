#!/bin/sh
# Runs the built program, $PROGRAM, on a session that can't be divided, and whose fields conflict in
# many ways. Each has to get the best advice, in a time that's in proportion to one with no conflict.
set -eu
. "$(dirname "$0")/helpers.sh"

python3 "$here/session.py" 2000 > session.trace

# With a conflict, some object always leaks, and so the theme isn't recovered.
theme_bytes=256
expect_best_advice conflicts.py 'Recovered in all' -$theme_bytes 60 circular crowded wide hub giant
