#!/bin/sh
# Runs the built program, $PROGRAM, on two large traces of small rings. Each report has to be just
# the one that it used to take minutes over.
set -eu
. "$(dirname "$0")/helpers.sh"

# usage: expect_report SHAPE SECONDS CHECKSUM
expect_report() {
  python3 "$here/shapes.py" $1 > trace
  run_within "$2" trace "$1"
  expect_checksum "$3"
}

# These are 120,000 screens that share 1,000 types, and 16,000 documents that no change helps.
expect_report 'screens 120000 1000 1' 60 '2020399016 53644693'
expect_report 'documents 16000 40 2' 30 '1451104184 19517038'
