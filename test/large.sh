#!/bin/sh
# Runs scripts of 10,000 workflows through the built program, $PROGRAM, with the default faults.
set -eu

# Writes a script of the given shape. The first workflow waits for the rest, and then runs `last`.
generate() {
  awk -v shape="$1" -v last="$2" -v n=10000 'BEGIN {
    print "service s0\nservice s1\nservice s2"
    if (shape == "rescue") print "existing network spare on s2"
    for (at = 0; at < n; at++) {
      i = shape == "backward" ? n - 1 - at : at
      print "workflow w" i " on s" i % 3
      on = " on s" (i + 1) % 3
      if (shape == "ring") print "create disk" i " d" i on "\ncreate server r" i on " using d" (i + 1) % n
      else if (i == 0) print "create network r0" on
      else print "create server r" i on " using r" (shape == "rescue" ? 0 : i - 1)
      if (i == 0) print "wait 100000000\n" last
    }
  }'
}

expect_count() {
  generate "$1" "$2" | "$PROGRAM" - > out
  count=$(awk -v outcome="$3" '$2 == outcome' out | wc -l)
  test "$count" -eq "$4" || { echo "$1 $2: expected $4 $3, but got $count"; exit 1; }
}

for shape in forward backward ring; do
  expect_count "$shape" "" finished 10000
  expect_count "$shape" fail unwound 10000
done

expect_count rescue fail rescued 9999

# The cancel and the end of the wait both fall in an outage.
expect_count forward "cancel w0 at 99000000\ncrash s0 at 98000000 for 9000000" unwound 10000
