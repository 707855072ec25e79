#!/bin/sh
# Cancels waiting workflows in large scripts through the built program, $PROGRAM, with the default
# faults. Each takes seconds, and some would take minutes if promises were given outside loops.
set -eu
. "$(dirname "$0")/helpers.sh"

# Writes a script in which w0 waits until 100000000 ms, and every workflow from `first` on is canceled
# at about `time`. A tangle also rests on 50 workflows that finish one by one.
generate() {
  awk -v shape="$1" -v n="$2" -v first="$3" -v time="$4" 'BEGIN {
    print "service s0\nservice s1\nservice s2"
    for (i = 0; i < n; i++) {
      print "workflow w" i " on s" i % 3
      on = " on s" (i + 1) % 3
      using = " using d" (i + 1) % n
      if (shape == "tangle") using = using " x" i % 50 ((i * 37) % n == (i + 1) % n ? "" : " d" (i * 37) % n)
      if (shape == "ring" || shape == "tangle") print "create disk" i " d" i on "\ncreate job r" i on using
      else if (i == 0) print "create network r0" on
      else print "create server" i " r" i on " using r" (i - 1 < n / 2 ? i - 1 : n / 2)
      if (i == 0) print "wait 100000000"
      if (i >= first) print "cancel w" i " at " time + (i * 7919) % 1000
    }
    for (i = 0; shape == "tangle" && i < 50; i++) {
      print "workflow v" i " on s0\ncreate bucket x" i " on s0\nwait " 100000000 + i * 100000
      print "cancel v" i " at 190000000"
    }
  }'
}

# Half of a comb is a chain, and the rest are all on top of that.
generate comb 10000 5001 50000000 | expect_run "comb canceled in time from w5001" 'it was canceled' 4999
generate comb 10000 1 50000000 | expect_run "comb canceled in time from w1" ' unwound ' 9999
generate comb 10000 5001 200000000 | expect_run "comb canceled late from w5001" 'too late' 4999

generate ring 10000 1 50000000 | expect_run "ring canceled in time from w1" ' unwound ' 10000
generate ring 10000 0 200000000 | expect_run "ring canceled late from w0" 'too late' 10000
generate tangle 1000 0 200000000 | expect_run "tangle canceled late from w0" 'too late' 1050

# 2,000 workflows are rescued onto a chain of 2,000, and all the cancels tie. The chain is in no loop,
# so it gives them no promises, though its names come later, from the bottom up.
awk -v n=2000 'BEGIN {
  print "service s0\nservice s1\nworkflow doomed on s0\ncreate k" n " old on s0\nwait 1000000\nfail"
  for (i = 1; i <= n; i++) {
    print "workflow a" i " on s0\ncreate app x" i " on s1 using old\ncancel a" i " at 90000000"
    print "workflow c" 10000 + i " on s1\ncreate k" i " r" i " on s1" (i == 1 ? "\nwait 5000000" : " using r" i - 1)
    print "cancel c" 10000 + i " at 90000000"
  }
}' | expect_run "rescues onto a chain" 'too late' 4000
