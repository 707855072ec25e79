#!/bin/sh
# Runs scripts of 10,000 proxies on proxies through the built program, $PROGRAM, with the default
# faults. Each takes seconds, and would take hours if every search had every candidate surveyed.
set -eu
. "$(dirname "$0")/helpers.sh"

# Writes a script in which r0 fails. Unless the shape is "all", the last workflow comes first, so that
# the tallest resources are preferred.
generate() {
  awk -v shape="$1" -v last="$2" -v n=10000 'BEGIN {
    print "service s0\nservice s1\nservice s2"
    for (at = 0; at < n; at++) {
      i = shape == "all" ? at : n - 1 - at
      print "workflow w" i " on s" i % 3
      using = " using r" (shape == "star" || (shape == "tower" && i > n / 2) ? 0 : i - 1)
      if (i == 0 || (shape == "tower" && i == 1)) using = ""
      print "create proxy r" i " on s" (i + 1) % 3 using
      if (i == 0 || shape == "all" || (shape == "alternate" && i % 2 == 0)) print "wait 100000000\nfail"
      else if (using == "") print "wait 200000000"
    }
    print last
  }'
}

generate chain "" | expect_run chain ' unwound ' 10000
generate star "" | expect_run star ' unwound ' 10000

# After a long outage, what was lost isn't sent again for up to a minute.
generate star "crash s2 at 99999000 for 1000000" | expect_run "star in an outage" ' unwound ' 10000

# Half of them move onto the top of the other half, which is unfinished, so they have to share surveys.
generate tower "" | expect_run tower ' rescued ' 4999

# Each workflow of a chain fails just after its search has begun, which has to end that search.
generate all "" | expect_run all ' unwound ' 10000

# Every second one fails. The packets stand in for the memory, since each message is journaled.
generate alternate "" | expect_run alternate ' unwound ' 10000
packets=$(awk '/ packets sent/ { gsub(",", "", $1); print $1 }' out)
test "$packets" -lt 1000000 || { echo "alternate: $packets packets"; exit 1; }
