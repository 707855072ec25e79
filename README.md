# unwind

One workflow creates a network, a second puts a server on it, and then the first fails. Simply undoing
the first would wreck the second. `unwind` simulates services that handle this safely. They record who
has used whose unfinished work. When that work has to go, they move its users onto something else if
they can, and otherwise undo the users first.

You describe the workflows in a script. The command runs them through crashes and lost, repeated and
reordered messages, and tells you how each one ended and why. It creates nothing real. **The simulated
services know the whole script in advance, including the time of every cancel, which real ones wouldn't.**

## Run a script
A *resource* is something like a network or a server, and has a *kind* and a name. A *service* is a
simulated machine, and is the *host* of the resources on it. A *workflow* is a list of steps that a
service runs in order. This script is examples/first.txt:

    service net
    service compute
    existing network spare on net

    workflow base on net
      create network lan on net
      create volume disk on net
      wait 3000
      fail

    workflow shop on compute
      create server web on compute using lan

    workflow data on compute
      create database db on compute using disk

Build the command with `stet build`, and run it:

    $ tmp/main examples/first.txt
    Workflows
      base  unwound  it failed
      shop  rescued  web uses spare in place of lan, which base withdrew
      data  unwound  db needed disk, which base withdrew, and no other volume could stand in

    Removed, in this order
      db    database  on compute
      disk  volume    on net
      lan   network   on net

    Still standing
      spare  network  on net
      web    server   on compute  using spare

    36 packets sent: 5 lost, 2 repeated, 5 out of order. 0 crashes.
    Every rule held.

`base` failed, so it was *unwound*, which means that all its steps were undone. Each of its resources was
first *withdrawn*, or closed to new users, and then removed. `shop` was *rescued*, because it searched
the services and found a *substitute* for `lan`. There was no other volume, so `data` was unwound too,
and `db` was removed before `disk`. A workflow that isn't unwound *finishes*, and is reported as
`finished` if it needed no substitute. The last two lines count the simulated faults, and say that the
run kept the rules in NOTES.md.

`--trace` lists every event, and `--runs 1000` counts the outcomes of that many runs. `--delay`, `--loss`,
`--repeat` and `--crashes` set the faults, and the same `--seed` always gives the same run. The exit code
is 0 however the workflows end, 1 if the services broke a rule, 2 for a wrong script or option, and 3 if
the output couldn't be written. A closed pipe ends the command quietly with 141.

### Write your own
| Line | Meaning |
|-|-|
| `service NAME` | Declares a service. |
| `existing KIND NAME on SERVICE` | Declares a resource that's there from the start, and is never removed. |
| `workflow NAME on SERVICE` | Begins a workflow, whose steps follow. All workflows start at time 0. |
| `create KIND NAME on SERVICE [using RESOURCE...]` | This step waits until what it uses exists, and creates a resource. |
| `wait MS` | This step takes that many simulated milliseconds. |
| `fail` | This step fails, so the workflow is unwound. |
| `cancel WORKFLOW at MS` | Unwinds the workflow, unless it's too late. |
| `crash SERVICE at MS for MS` | Takes a service down, and then restarts it. |
| `tag RESOURCE WORD...` | Adds tags, which any substitute for the resource has to have too. |
| `limit RESOURCE to N` | Gives the resource N *places* for direct users, from 0 to 4294967295. |

`#` begins a comment, indentation is ignored, and a name can be used above its declaration. A `tag` or a
`limit` can stand anywhere, even between a workflow's steps.

### Finishing and canceling
A resource *rests on* those that it uses, directly or through others, and its workflow rests on theirs.
After its last step, a workflow waits until those that it rests on have finished, so it also waits for
their services. Workflows that rest on each other form a *loop*, and one of them has to finish first,
which may wait for the service of any member. After that none of them can be unwound, so the rest, and
those that rest on them, needn't wait for every member.

In a loop, the workflow with the earliest cancel finishes first, even if a rescue made the loop. If cancels
tie, it's the one whose name comes first byte by byte, so `Zeta` is before `alpha`, and `w10` before `w2`.

A cancel counts from the time that the script gives it, even if the service is down then. It unwinds a
workflow that's running, waiting or being rescued, and changes nothing for one that's already being
unwound. The report says that a cancel came too late in just two cases:
- The workflow had finished. In the same millisecond, either may come first.
- Another in its loop had finished. That takes a cancel for another member, at the same time or earlier.

To find out, a workflow may have to hear from others that rest on it and were canceled no later. That
only happens in a loop, or after a rescue onto another workflow's resource. If their service is down, the
workflow *holds* its cancel, and keeps its places until it's unwound.

### Substitutes
A substitute has to be *compatible*: it has the same kind as what the step names, and all of its tags,
even in a second rescue. It can be on any service, and its workflow needn't have finished. One that's yet
to be created isn't waited for. What the user already has or names doesn't count, so two lost networks
need two substitutes.

A resource is *sound* if it exists, and neither it nor anything that it rests on has been withdrawn. After
a rescue, it's sound again once the news has got around. A compatible resource can stand in if it's sound
throughout the search. One that isn't sound can stand in too, if it hasn't been withdrawn itself. But
kinds can form a loop, as when a proxy rests on a proxy. There, an unsound one has to be *lower* than its
user, which means that the script gives it a shorter stack of those kinds beneath it.

Each direct user of a limited resource takes a place until it has left. A place is kept from the start for
each step that names the resource, so a script with too low a limit is refused. That place comes free once
the host hears that the step's workflow is unwound. A rescue needs a place that's neither taken nor kept,
and the first that the host records gets it. If a search fails, its reason names the first substitute that
was full. The report counts the places taken on each limited resource that's still standing.

### Known misses
A search asks each service once. Nobody waits for a place or gives one up, and each lost resource is
searched for by itself. So a workflow can be unwound although one of these could have saved it:
- A substitute appears, or becomes sound, after the search has been past it.
- A place comes free after the search has been past it, even if its holder was already being unwound, or
  it was kept for a step that would never run.
- In a loop of kinds, a substitute is unsound and no lower than its user, but it's about to be rescued, or
  the news of its rescue is on its way.
- A substitute would rest on its user if another rescue that's under way went ahead. At most one of the
  two goes ahead, and it may be neither. A rescue that has lost the race for a place may still count as
  under way until its search ends.
- A rescue that could have gone elsewhere takes the only substitute, or the last place, that fits another
  lost resource, even one of the same step.
- Two workflows that each need two places get one each, and both are unwound.

### Time and memory
In a *chain*, each workflow rests on the one before, and a *ring* is a chain that closes into a loop. In a
*star*, all rest on one. A *hub* is one workflow in a loop with many others. These figures are for the
default options, on one core.

| Script | Time | Memory |
|-|-|-|
| A chain, a ring or a star of 10,000 workflows | under 1 s | 160 MB |
| The same chain, if its bottom fails. Twice as many take five times as long | 3 s | 160 MB |
| The same chain, listed from the top down, if every second workflow fails at once | 2.5 s | 220 MB |
| A hub on 2,000 servers that are on its network, in any order and with any cancels | under 0.5 s | 50 MB |
| The same with 10,000 | 4 s | 180 MB |
| A fleet of 2,000 servers, with a network beneath each and a site on each, in any order | 0.1 s | 50 MB |
| 1,000 workflows that all rely on one another, with 20 needs each | 0.5 s | 90 MB |
| Rescuing 10,000 servers onto 100 spares of 100 places | 2 s | 150 MB |
| The same, where kinds form a loop, so that what each spare rests on has to be checked | 4 s | 450 MB |

The next shapes are slow, and twice the size takes at least four times the time and about four times the
memory. In the first two, each search picks a substitute that's about to fail, so resources move again and
again.

| Script | Time | Memory |
|-|-|-|
| 1,000 networks under 1,000 servers fail one by one, in the order that they're picked | 45 s | 1.4 GB |
| A chain of 4,000, listed from the bottom up, in which every second workflow fails at once | 25 s | 2.7 GB |
| A hub's 2,000 servers are canceled one by one and replaced by spares, while the one with the last cancel is still running | 30 s | 3.5 GB |
| A hub on 2,000 apps, each on a server that's rescued onto the hub's network, if all but the hub have cancels | 13 s | 600 MB |
| 1,000 workflows are rescued onto a chain of 1,000 whose bottom was rescued too, and all have cancels, theirs first and then the chain's from the bottom up | 70 s | 1.8 GB |

## What's proved, and what's only tested
It's proved that a service never removes a resource while it has a user on record, never gives a withdrawn
resource a new user, and never records more users than a limit allows. It's proved that a workflow is
unwound only by a cancel, by its own `fail`, or after every service that hosts the kind has refused a
substitute. It's proved that a service can rebuild itself exactly after a crash, from its *journal*, which
is its saved list of the messages and acknowledgments that it has handled.

Each proof is about one service, workflow or step, whatever it's sent and in any order. It covers the calls
that don't *panic*, which is how the program stops at an internal error. **It isn't proved that the parts
together keep the twelve rules in NOTES.md.** Instead, an *audit* checks each run against the first eleven,
and stops at the first breach. **That every run ends, and who finishes first in a loop (rule 12), are only
tested.**

### Rule by rule
**Safe removal (rules 1, 2 and 4).** It's proved that only its own undo withdraws a resource, that it's
never removed twice, and that its host tells every user and reports every removal. A workflow undoes only
its own resources. A step builds only on what a host has *lent* it, by recording it as a user. Once it
has asked for its resource, it lets go only when told that the resource has moved or is gone. That a host
reports rightly what a resource rests on is only audited.

**Substitutes (rules 3 and 5).** It's proved that a host refuses a search only if it has nothing more to
offer that has a free place. Which resources count as substitutes, what a host has heard of soundness, and
that no sound one is turned down are only audited and tested.

**Finishing (rule 6).** A waiting workflow gives others a *promise* that it will be unwound only if one
of those that it lists is unwound first. It's proved that a workflow gives none while it's running, and
finishes only with a promise from each workflow that its steps know they rest on, from each that those
list, and so on. If those promises are kept, its own included, then no member of that group is ever
unwound, even in a loop. The promises that a workflow makes from them are then kept too, except that it
may promise to be safe once it's told that another has finished on its promise. **That promises are kept
isn't proved,** since a cancel may break one that nobody can finish on any more. That nobody finishes on
a broken one is only audited.

**Crashes (rule 7).** It's proved that a service handles a message once, however often it comes, and
keeps trying to send each message that it has queued until that's acknowledged. That each is queued and
goes to the right service, and that a restart is given the right journal, are only tested. The simulation
takes it that a resource is created or removed in the same instant as that's journaled.

**Cancels (rule 8).** It's proved that a workflow that's still running after its cancel's time begins to
unwind at its next message, and begins no further step. One that's waiting gives no more promises and
doesn't finish, unless it's told that another has finished on its promise. The cancel unwinds it just
when nobody is left on its list of those that have its promise. That the list has nobody else, and that
each of them answers, are only audited and tested. It can't finish with the cancel's message unanswered.
**That a waiting workflow's cancel is ever answered isn't proved.** That, and that a cancel comes on time
and is too late only in the two cases above, are only audited and tested.

**No resource rests on itself (rule 9).** A host *vets* a substitute by asking what it rests on. It's proved
that one that could come to rest on its user is lent only after vetting, unless its workflow has finished.
Vetting passes it only with an answer for every resource found, none of them the user, though it may skip
that for a lower one. **That this rules out every loop isn't proved.** Which substitutes need vetting, and
that the answers are true and fresh, are only audited and tested.

**Places and tags (rules 10 and 11).** It's proved that users and kept places together never exceed a limit,
that a place is kept just until its step takes it or frees it, and that a host picks a substitute only if
it has every tag. That limits and tags are read rightly, with a place for every step that names the
resource, is only tested. That no place is left behind, and that the substitute lent after vetting is the
one that was picked, are only audited.

### What's checked on every run
The audit shares only the parsed script and a graph library with the services. It only expects a search to
find what was there, with a free place, from before the failure. It takes the news of a rescue to have got
around at the next moment when no message is on its way. It doesn't check the order in which substitutes
are preferred, or that a reason names the first that was full.

A service also panics rather than unwind a finished workflow, finish one that's being unwound, or accept a
reply or a promise that it can't have asked for. So does a running or unwinding workflow that hears that
another has finished on it, and so does the parser if it gets resources in a wrong order. The proofs rely
on those checks.

### What the tests try
- Small scripts, loops, hubs and racing rescues are run with their messages in every order, and tiny ones
  with a restart at every point too.
- Random scripts are run with random faults. They're compared with plain models of what may stand in, who
  is unwound, who gets each place and who finishes first.
- The messages that finishing or unwinding takes have to stay in proportion to the script, in random
  shapes. The scripts in test/ run the large, quick shapes.
- The audit is tried on wrong runs, and src/end_to_end/ has examples of the rules, by topic.

`stet prove --thorough` checks the proofs, and `stet test --thorough --scripts` runs the tests. AGENTS.md
has a map of the code.
