# Reviews

## 2027-01-09, after "Let me cancel a workflow that's only waiting"
Tried, through the built program:
- About 170,000 random scripts with cancels, outages, loops, tags and limits, nearly all at 10 seeds each,
  with up to 80% loss and 20 crashes. A separate checker compared one timeline of each with README.md's
  "Cancels". No run panicked, hung, broke a rule or lost a cancel. The checker found only bug 3.
- The same workflows in another order and under other names, with tied cancels and a service down.
- Eleven shapes of 3,000 workflows or steps, each with no cancel and with seven patterns of cancels.
- Empty, repeated and CRLF scripts, keywords and control characters as names, the largest times and seed,
  a link, a folder, a full disk, and the report piped back in. All were handled properly.

### Bug 1. The order of the workflows decides whether a cancel works
    service sa
    service sb
    service sc
    workflow old on sc
      create network lan on sc
      create volume disk on sc
      wait 1000
      fail
    workflow slow on sc
      create secret key on sc
      wait 4000
    workflow alpha on sa
      create volume adisk on sc
      create server aweb on sc using lan
    workflow beta on sb
      create network bnet on sc
      create database bdb on sc using disk key
    crash sa at 3000 for 10000
    cancel alpha at 6000
    cancel beta at 6000

Run that, and then run it with `beta` and its two steps moved above `alpha`. Either way, the same two
rescues at 1000 ms put the two workflows on each other.

**Right:** the same outcome both times. The ticket says "The order of the workflows in the script makes no
difference", and here no cancel falls in the same millisecond as a finish.

**Seen:** with `alpha` first, both cancels are too late, both workflows end as `rescued`, and their four
resources stay. With `beta` first, both are unwound with `it was canceled`. Each holds in 1,000 of 1,000
seeds, and with `--delay 0 --loss 0 --repeat 0 --crashes 0`. Every run ends with "Every rule held."

### Bug 2. Late cancels make a hub of 2,000 workflows take minutes and 7 GB
One workflow makes a network, 2,000 others each put a server on it, and the first then puts a balancer on
the servers. Each server's workflow has a cancel at ten minutes, long after all have finished.

    awk -v n=2000 'BEGIN {
      print "service a\nservice b\nworkflow hub on a\ncreate network lan on a"
      printf "create balancer lb on a using"; for (i = 0; i < n; i++) printf " r" i; print ""
      for (i = 0; i < n; i++) print "workflow w" i " on b\ncreate server r" i " on b using lan"
      for (i = 0; i < n; i++) print "cancel w" i " at 600000"
    }' | tmp/main -

**Right:** under a second. It takes 0.3 s and 23 MB without the cancels, and 0.2 s with them on the build
from before the ticket. README.md allows "up to twice as long" for late cancels, and the one slow shape
of cancels that it names needs rescues. This script has no failure and no rescue.

**Seen:** 155 s and 6.9 GB. At n=1000 it's 27 s and 1.7 GB, and at n=500, 3.4 s and 440 MB. It takes 0.3 s
if `hub` is canceled at 600000 too, but is as slow if that's at 600001. A hub of 1,000 with cancels at
scattered times took 24 s when they came too late, and 30 s when they came in time.

### Bug 3. A workflow finishes before one that it rests on (no harm seen)
This script is also the one for the questions below.

    service sa
    service sb
    existing queue pool on sb
    limit pool to 1
    workflow alpha on sa
      create volume adisk on sb
      create server aweb on sb using bnet
    workflow beta on sb
      create network bnet on sb
      create database bdb on sb using adisk key pool
    workflow slow on sb
      create secret key on sb
      wait 4000
    workflow site on sb
      create app blog on sb using bdb
    workflow broker on sb
      create queue q on sb
      wait 8000
      fail
    workflow mail on sb
      create job k on sb using q
    crash sa at 3000 for 10000
    cancel alpha at 6000
    cancel beta at 5999

**Right:** by README.md, "a workflow finishes only after all that it rests on have, apart from those in a
loop with it". `site` rests on `alpha` through `beta`, and is in no loop, so it should wait for `alpha`.

**Seen:** `--trace` has "finishes site" at 4000 ms, and "finishes alpha" only after the restart at 13000 ms.
`alpha` can't be unwound by then, so it may be the sentence that's wrong.

### For the owner to decide
These are gaps that README.md or NOTES.md names, or that follow from one. Each was reproduced.

1. **Canceling more can undo less** (the open question in NOTES.md). In bug 3's script, `alpha` is canceled
   at least 7 s before the timeline says that it finishes, and that's too late. Take out `beta`'s cancel,
   and both are unwound.
2. **A workflow's name can decide whether a cancel works,** and no page says so. In that script, cancel both
   at 6000, and both are unwound. Rename `alpha` to `zeta`, and both finish.
3. **A held cancel keeps its places, and a bystander can be unwound for it.** With both canceled at 6000,
   `beta` keeps its place on `pool` until `sa` restarts, though its own service is up. So at 8000 ms, `mail`
   is unwound with "(pool was full)".
4. **The slow shape that README.md names is minutes of work.** 1,000 workflows rescued onto a chain of 1,000,
   all with cancels, took 96 s and 1.4 GB. Half as many took 10 s.

Two gaps that the owner has already accepted are as described: a substitute that appears after its service
has refused is missed, and a rescue may take the only place that fits another.

## 2027-01-09, a second review of the same code
The review above looked at cancels, so this one used scripts with none. The code hasn't changed since, and its
three bugs weren't retried. Tried, through the built program:
- About 236,000 random scripts with loops of kinds, tags, limits, outages and up to three rounds of failures, at
  8 seeds each. A separate checker worked out soundness and places from one timeline of each, and compared them
  with the report and with rule 3. It found nothing. Bug 4 came from reading the code, and the checker does flag it.
- A quarter of those on the build from before the last ticket too. Each timeline and report was the same, byte for byte.
- Fifteen large shapes, some with their workflows in several orders: wide steps, long workflows, 2,000 services,
  staggered failures, thousands of full spares, and outages of up to 49 days.
- 99% loss and repeats, the longest delay, a million crashes, and options out of range. All were handled properly
  on examples/provisioning.txt. A million crashes on 2,000 workflows hadn't ended after 100 s.

### Bug 4. A workflow is unwound although a sound substitute has been there for ten minutes
    service a
    service b
    service c
    existing proxy spare on c
    workflow old on a
      create proxy base on a
      wait 1000
      fail
    workflow middle on a
      create proxy mid on a using base
    workflow top on b
      create proxy edge on b using mid
    workflow backup on a
      wait 6000
      create proxy standby on b using mid
      wait 3600000
    workflow primary on a
      create proxy main on a
      wait 600000
      fail
    workflow shop on a
      create proxy front on a using main
    tag base us
    tag edge us
    tag spare us
    tag main eu
    tag standby eu
    crash c at 900 for 2000
    crash b at 2000 for 5000

**Right:** `shop` is rescued, with `front` on `standby`. `mid` has moved to `spare` by 4 s, and `standby` is
created on it at 7 s, so it's sound all its life. It has the kind and the tag, and no limit. When `main` is
withdrawn at 600 s, every service has been up for over nine minutes. SPEC.md says that "a compatible substitute is
tried before undoing a dependent", rule 3 says the same, and none of README.md's exceptions fits.

**Seen:** `shop` is unwound, with "front needed main, which primary withdrew, and no other proxy tagged eu could
stand in". The same report lists `standby` as still standing, and ends with "Every rule held." `--trace` doesn't
show `standby` as passed over. That's so with the default options, in 971 of 1,000 seeds, and in all 1,000 with
`--delay 0 --loss 0 --repeat 0 --crashes 0`. The build from before the last ticket does the same.
- `shop` is rescued in all 1,000 seeds without `crash b`, or without `backup`'s last wait, or without the
  workflow `top` and its tag, though `shop` has nothing to do with `top`.
- It doesn't take an outage. Drop both `crash` lines and change `wait 6000` to `wait 1150`, and `shop` is
  unwound in 44 of 1,000 seeds with `--crashes 0`, such as `--seed 23`.

### Bug 5. The order of the workflows turns 0.1 s into minutes and gigabytes, with no cancel or failure
Each of 1,500 workflows makes a network, `fleet` puts a server on each, and 1,500 more each put an app on a server.
There's no loop of workflows or of kinds.

    awk -v n=1500 'BEGIN {
      print "service a\nservice b"
      for (i = 0; i < n; i++) print "workflow net" i " on a\ncreate network lan" i " on a\nwait " 600000 + 100 * i
      for (i = 0; i < n; i++) print "workflow site" i " on a\ncreate app x" i " on a using r" i
      print "workflow fleet on b"
      for (i = 0; i < n; i++) print "create server r" i " on b using lan" i
    }' | tmp/main -

**Right:** under a second. With `fleet` above the sites, even n=2000 takes 0.1 s and 44 MB. README.md gives "a few
seconds" for a chain or a star of 10,000, and this is none of the slow shapes that it names.

**Seen:** 194 s and 3.0 GB, for a run of 29,000 packets. At n=1000 it's 35 s and 1.2 GB. The answer is right.

Bug 2's hub does the same **with no cancels at all,** if `hub` and its steps come after the 2,000 others: 229 s and
4.8 GB, against 0.1 s when it comes first. At n=1000 that's about 20 s, on the build from before the last ticket too.
These times were taken with up to three runs at once.

### For the owner to decide
Each was reproduced. They're numbered on from the list above.

5. **The slow chain that README.md names can use up a machine's memory,** and README.md only warns of "a minute or
   more". In a chain of 10,000 proxies on three services, one to a workflow, every second workflow fails at the same
   time. That took 174 s and 19 GB, or 22 s and 2.6 GB with the workflows listed from the top of the chain down.
6. **Failures in the order of preference take minutes.** 2,000 workflows each make a network, and fail in the script's
   order, 100 ms apart. One more has a server on each, and there's a spare on the last service. Each server is moved
   to the next network that will fail, again and again, as NOTES.md's order has it. That took 236 s and 5.4 GB, and
   0.8 s with the failures at scattered times. README.md doesn't name this shape.
7. **A substitute that's about to be rescued is missed by chance,** as README.md allows. Proxies `x` and `y` lose
   their bases in one failure. Only a spare fits `x`, and only `x` fits `y`. `x` is always rescued, but `y`'s workflow
   is unwound in 191 of 1,000 seeds. Make `y` a gateway, so that kinds form no loop, and it never is.

Two more gaps that the owner has accepted are as described: a place that's kept for a step that will never run isn't
lent, and two workflows that each need two places may get one each.
