#!/bin/sh
# Runs scripts in which one workflow is tied to 2,000 others through the built program, $PROGRAM, with
# the default faults. Each takes under a second, and would take minutes if all 2,000 were promised
# its list of them.
set -eu
. "$(dirname "$0")/helpers.sh"
seconds_allowed=20

# `fleet` has a server on each of the networks, and each site is on one of the servers.
fleet() {
  awk -v order="$1" -v n=2000 'BEGIN {
    print "service a\nservice b"
    for (part = 1; part <= 3; part++) {
      kind = substr(order, part, 1)
      if (kind == "f") print "workflow fleet on b"
      for (i = 0; i < n; i++) {
        if (kind == "n") print "workflow net" i " on a\ncreate network lan" i " on a\nwait " 600000 + 100 * i
        if (kind == "s") print "workflow site" i " on a\ncreate app x" i " on a using r" i
        if (kind == "f") print "create server r" i " on b using lan" i
      }
    }
  }'
}

# The servers are on the hub's network, and its balancer is on them. It's listed before server `place`.
hub() {
  awk -v name="$1" -v place="$2" -v n=2000 'BEGIN {
    print "service a\nservice b"
    for (i = 0; i <= n; i++) {
      if (i == place) {
        printf "workflow %s on a\ncreate network lan on a\ncreate balancer lb on a using", name
        for (j = 0; j < n; j++) printf " r" j
        print ""
      }
      if (i < n) print "workflow w" i " on b\ncreate server r" i " on b using lan"
    }
  }'
}

for order in nsf nfs snf sfn fns fsn; do
  fleet "$order" | expect_run "fleet in the order $order" ' finished$' 4001
done

for name in hub x; do
  for place in 0 1000 2000; do
    hub "$name" "$place" | expect_run "$name at $place" ' finished$' 2001
  done
done

# Cancels every `step`th server's workflow, at times that are scattered over `spread` ms.
cancels() {
  awk -v step="$1" -v spread="$2" -v n=2000 'BEGIN {
    for (i = 0; i < n; i += step) print "cancel w" i " at " 600000 + (i * 7919) % spread
  }'
}

for spread in 1 100000; do
  { hub hub 0; cancels 1 $spread; } | expect_run "late cancels over $spread ms" 'too late' 2000
  { hub hub 0; cancels 2 $spread; echo "cancel hub at 650000"; } |
    expect_run "some late cancels over $spread ms" 'too late' 1001

  # The last server's workflow is slow, so these come in time.
  { hub hub 0; echo "wait 9000000"; cancels 1 $spread; } |
    expect_run "cancels over $spread ms" ' unwound ' 2001
done

# The hub is on apps that are on the servers, and only a rescue puts those on its network.
awk -v n=500 'BEGIN {
  print "service a\nservice b\nworkflow doomed on b\ncreate network old on b\nwait 100000\nfail"
  printf "workflow hub on a\ncreate network lan on a\ncreate balancer lb on a using"
  for (i = 0; i < n; i++) printf " x" i
  print ""
  for (i = 0; i < n; i++) {
    print "workflow w" i " on b\ncreate server r" i " on b using old\ncancel w" i " at 600000"
    print "workflow v" i " on b\ncreate app x" i " on b using r" i "\ncancel v" i " at 700000"
  }
}' | expect_run "a hub that a rescue makes" 'too late' 1000
