#!/bin/sh
# Runs the built program, $PROGRAM, on large traces whose answers are known.
set -eu

expect_line() {
  grep -qxF -- "$1" out || { echo "expected '$1', but got:"; head -n 20 out; exit 1; }
}

expect_count() {
  count=$(grep -c -- "$2" out)
  [ "$count" = "$1" ] || { echo "expected $1 lines with '$2', but got $count"; exit 1; }
}

# Ten million lines, in which a million families of 100 kinds all leak.
awk 'BEGIN {
  for (k = 0; k < 100; k++) print "type P" k " 60 child\ntype C" k " 40 parent"
  for (i = 0; i < 1000000; i++) {
    k = i % 100; p = "p" i; c = "c" i
    print "new " p " P" k "\nnew " c " C" k "\nstore " p " child " c "\nstore " c " parent " p
    print "use " c "\ndrop " c "\nuse " p "\nhold " p "\ndrop " p "\ndrop " p
  }
}' | "$PROGRAM" > out
expect_count 100 '\. C[0-9]*\.parent: recovers 1,000,000 bytes'
expect_line 'Recovered in all: 100,000,000 bytes. Left at the end: 0 bytes.'

# One doubly linked list of a million nodes, which a single drop frees once it's mended.
awk 'BEGIN {
  print "type Node 32 next prev\nnew n0 Node"
  for (i = 1; i < 1000000; i++) {
    print "new n" i " Node\nstore n" i - 1 " next n" i "\nstore n" i " prev n" i - 1 "\ndrop n" i
  }
  print "drop n0"
}' | "$PROGRAM" > out
expect_line '  1. Node.prev: recovers 32,000,000 bytes'

# Rings that can't be mended: one of a million nodes, and many that a collection has held.
awk 'BEGIN {
  print "type Node 8 next:fixed\ntype Loop 8 me\ntype Table 8 rows[]\nnew table Table\nnew n0 Node"
  for (i = 1; i < 1000000; i++) print "new n" i " Node\nstore n" i - 1 " next n" i "\ndrop n" i
  print "store n999999 next n0\ndrop n0"
  for (i = 0; i < 200000; i++) {
    print "new l" i " Loop\nstore l" i " me l" i "\nstore table rows[" i "] l" i "\ndrop l" i
  }
  print "drop table\nuse l0"
}' | "$PROGRAM" > out
expect_count 200000 '-Loop.me->'
[ "$(grep -o -- '-Node.next->' out | wc -l)" -eq 1000000 ]
