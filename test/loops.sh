#!/bin/sh
# Runs scripts of 10,000 proxies on proxies through the built program, $PROGRAM, with the default
# faults. Each takes seconds, and would take hours if every search had every candidate surveyed.
set -eu

# Writes a script with the last workflow first, so that the tallest resources are preferred.
generate() {
  awk -v shape="$1" -v last="$2" -v n=10000 'BEGIN {
    print "service s0\nservice s1\nservice s2"
    for (i = n - 1; i >= 0; i--) {
      print "workflow w" i " on s" i % 3
      base = shape == "star" ? 0 : i - 1
      print "create proxy r" i " on s" (i + 1) % 3 (i == 0 ? "" : " using r" base)
      if (i == 0) print "wait 100000000\nfail"
    }
    print last
  }'
}

expect_count() {
  generate "$1" "$2" | timeout 120 "$PROGRAM" - > out
  count=$(awk -v outcome="$3" '$2 == outcome' out | wc -l)
  test "$count" -eq "$4" || { echo "$1 $2: expected $4 $3, but got $count"; exit 1; }
}

expect_count chain "" unwound 10000
expect_count star "" unwound 10000

# After a long outage, what was lost isn't sent again for up to a minute.
expect_count star "crash s2 at 99999000 for 1000000" unwound 10000
