#!/bin/sh
# Runs the built program, $PROGRAM, on a session that can't be divided, and in which hundreds of
# fields would strand something. Each kind has to get the best advice, in a time that's in
# proportion to one in which none would. For the full load, pass 50000.
set -eu
. "$(dirname "$0")/helpers.sh"

python3 "$here/session.py" "${1:-2000}" > session.trace
expect_best_advice stranding.py 'Left unfixed' 0 20 \
  alone crowded series chain anchored long needless
