#!/bin/sh
# Runs scripts of 10,000 workflows through the built program, $PROGRAM, with the default faults.
set -eu
. "$(dirname "$0")/helpers.sh"

# Writes a script of the given shape. The first workflow waits for the rest, and then runs `last`.
generate() {
  awk -v shape="$1" -v last="$2" -v n=10000 'BEGIN {
    print "service s0\nservice s1\nservice s2"
    if (shape == "rescue") print "existing network spare on s2"
    for (at = 0; at < n; at++) {
      i = shape == "backward" ? n - 1 - at : at
      print "workflow w" i " on s" i % 3
      on = " on s" (i + 1) % 3
      if (shape == "ring") print "create disk" i " d" i on "\ncreate server r" i on " using d" (i + 1) % n
      else if (i == 0) print "create network r0" on
      else print "create server r" i on " using r" (shape == "rescue" ? 0 : i - 1)
      if (i == 0) print "wait 100000000\n" last
    }
  }'
}

for shape in forward backward ring; do
  generate "$shape" "" | expect_run "$shape" ' finished$' 10000
  generate "$shape" fail | expect_run "failing $shape" ' unwound ' 10000
done

generate rescue fail | expect_run rescue ' rescued ' 9999

# The cancel and the end of the wait both fall in an outage.
generate forward "cancel w0 at 99000000\ncrash s0 at 98000000 for 9000000" |
  expect_run "cancel in an outage" ' unwound ' 10000
