#!/bin/sh
# Rescues 10,000 servers onto 100 spares of 100 places through the built program, $PROGRAM, with the
# default faults.
set -eu
. "$(dirname "$0")/helpers.sh"

# The spares come last, so that each search goes past all the servers. If the shape is "stacked",
# the spares rest on an unfinished server, so every offer is vetted.
generate() {
  awk -v shape="$1" -v n="$2" 'BEGIN {
    print "service s0\nservice s1\nservice s2"
    print "existing network far on s0"
    print "workflow network on s0\ncreate network lan on s0\ntag lan eu prod\nwait 100000000\nfail"
    for (i = 0; i < n; i++) {
      print "workflow w" i " on s" i % 3 "\ncreate server r" i " on s" (i + 1) % 3 " using lan"
    }
    print "workflow backup on s1\ncreate server root on s1"
    using = shape == "stacked" ? " using root" : ""
    for (i = 0; i < 100; i++) {
      print "create network spare" i " on s" i % 3 using
      print "tag spare" i " prod eu\nlimit spare" i " to 100"
    }
    print "wait 200000000"
  }'
}

for shape in bare stacked; do
  generate "$shape" 10001 | run "$shape"
  expect_count "$shape" ' rescued ' 10000
  expect_count "$shape" ' 100 of 100 taken$' 100
  expect_count "$shape" 'tagged eu, prod could stand in \(spare0 was full\)$' 1
done
