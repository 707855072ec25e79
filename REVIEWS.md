# Reviews

## 2027-01-09, after "Let me cancel a workflow that's only waiting"
Tried, through the built program:
- About 170,000 random scripts with cancels, outages, loops, tags and limits, nearly all at 10 seeds each,
  with up to 80% loss and 20 crashes. A separate checker compared one timeline of each with README.md's
  "Cancels". No run panicked, hung, broke a rule or lost a cancel. The checker found only bug 3.
- The same workflows in another order and under other names, with tied cancels and a service down.
- Eleven shapes of 3,000 workflows or steps, each with no cancel and with seven patterns of cancels.
- Empty, repeated and CRLF scripts, keywords and control characters as names, the largest times and seed,
  a link, a folder, a full disk, and the report piped back in. All were handled properly.

### Bug 1. The order of the workflows decides whether a cancel works
    service sa
    service sb
    service sc
    workflow old on sc
      create network lan on sc
      create volume disk on sc
      wait 1000
      fail
    workflow slow on sc
      create secret key on sc
      wait 4000
    workflow alpha on sa
      create volume adisk on sc
      create server aweb on sc using lan
    workflow beta on sb
      create network bnet on sc
      create database bdb on sc using disk key
    crash sa at 3000 for 10000
    cancel alpha at 6000
    cancel beta at 6000

Run that, and then run it with `beta` and its two steps moved above `alpha`. Either way, the same two
rescues at 1000 ms put the two workflows on each other.

**Right:** the same outcome both times. The ticket says "The order of the workflows in the script makes no
difference", and here no cancel falls in the same millisecond as a finish.

**Seen:** with `alpha` first, both cancels are too late, both workflows end as `rescued`, and their four
resources stay. With `beta` first, both are unwound with `it was canceled`. Each holds in 1,000 of 1,000
seeds, and with `--delay 0 --loss 0 --repeat 0 --crashes 0`. Every run ends with "Every rule held."

### Bug 2. Late cancels make a hub of 2,000 workflows take minutes and 7 GB
One workflow makes a network, 2,000 others each put a server on it, and the first then puts a balancer on
the servers. Each server's workflow has a cancel at ten minutes, long after all have finished.

    awk -v n=2000 'BEGIN {
      print "service a\nservice b\nworkflow hub on a\ncreate network lan on a"
      printf "create balancer lb on a using"; for (i = 0; i < n; i++) printf " r" i; print ""
      for (i = 0; i < n; i++) print "workflow w" i " on b\ncreate server r" i " on b using lan"
      for (i = 0; i < n; i++) print "cancel w" i " at 600000"
    }' | tmp/main -

**Right:** under a second. It takes 0.3 s and 23 MB without the cancels, and 0.2 s with them on the build
from before the ticket. README.md allows "up to twice as long" for late cancels, and the one slow shape
of cancels that it names needs rescues. This script has no failure and no rescue.

**Seen:** 155 s and 6.9 GB. At n=1000 it's 27 s and 1.7 GB, and at n=500, 3.4 s and 440 MB. It takes 0.3 s
if `hub` is canceled at 600000 too, but is as slow if that's at 600001. A hub of 1,000 with cancels at
scattered times took 24 s when they came too late, and 30 s when they came in time.

### Bug 3. A workflow finishes before one that it rests on (no harm seen)
This script is also the one for the questions below.

    service sa
    service sb
    existing queue pool on sb
    limit pool to 1
    workflow alpha on sa
      create volume adisk on sb
      create server aweb on sb using bnet
    workflow beta on sb
      create network bnet on sb
      create database bdb on sb using adisk key pool
    workflow slow on sb
      create secret key on sb
      wait 4000
    workflow site on sb
      create app blog on sb using bdb
    workflow broker on sb
      create queue q on sb
      wait 8000
      fail
    workflow mail on sb
      create job k on sb using q
    crash sa at 3000 for 10000
    cancel alpha at 6000
    cancel beta at 5999

**Right:** by README.md, "a workflow finishes only after all that it rests on have, apart from those in a
loop with it". `site` rests on `alpha` through `beta`, and is in no loop, so it should wait for `alpha`.

**Seen:** `--trace` has "finishes site" at 4000 ms, and "finishes alpha" only after the restart at 13000 ms.
`alpha` can't be unwound by then, so it may be the sentence that's wrong.

### For the owner to decide
These are gaps that README.md or NOTES.md names, or that follow from one. Each was reproduced.

1. **Canceling more can undo less** (the open question in NOTES.md). In bug 3's script, `alpha` is canceled
   at least 7 s before the timeline says that it finishes, and that's too late. Take out `beta`'s cancel,
   and both are unwound.
2. **A workflow's name can decide whether a cancel works,** and no page says so. In that script, cancel both
   at 6000, and both are unwound. Rename `alpha` to `zeta`, and both finish.
3. **A held cancel keeps its places, and a bystander can be unwound for it.** With both canceled at 6000,
   `beta` keeps its place on `pool` until `sa` restarts, though its own service is up. So at 8000 ms, `mail`
   is unwound with "(pool was full)".
4. **The slow shape that README.md names is minutes of work.** 1,000 workflows rescued onto a chain of 1,000,
   all with cancels, took 96 s and 1.4 GB. Half as many took 10 s.

Two gaps that the owner has already accepted are as described: a substitute that appears after its service
has refused is missed, and a rescue may take the only place that fits another.
