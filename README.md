# unwind

One workflow creates a network, a second puts a server on it, and then the first fails. `unwind`
runs such workflows on simulated services, through crashes and lost, repeated and reordered
messages. The services record who used whose unfinished results. When a workflow fails or is
canceled, they move its dependents to substitutes, or else undo them too, users first.

Build it with `stet build`, and then:

    $ tmp/main examples/provisioning.txt
    Workflows
      network     unwound   it failed
      shop        rescued   web uses spare in place of lan, which network withdrew
      storefront  finished
      database    unwound   db needed disk, which network withdrew, and no other volume could stand in
      reports     unwound   nightly needed db, which database withdrew, and no other database could stand in
      logging     finished

    Removed, in this order
      nightly  job       on compute
      db       database  on compute
      disk     volume    on storage
      lan      network   on net
    ...

    $ tmp/main examples/provisioning.txt --trace --seed 7 --crashes 10   # every event, in order
    $ tmp/main examples/mutual.txt --runs 1000                           # outcomes over many seeds

`--delay`, `--loss`, `--repeat` and `--crashes` set the faults (see `--help`), and the same seed
always gives the same run. The exit code is 0 however the workflows end, 1 if the services broke a
rule, 2 for a wrong script or option, and 3 if the output couldn't be written. A closed pipe, as with
`| head`, ends it quietly with 141.

## Scripts
| Line | Meaning |
|-|-|
| `service NAME` | A node, which hosts resources and coordinates workflows |
| `existing KIND NAME on SERVICE` | A resource that's there from the start, and is never removed |
| `workflow NAME on SERVICE` | A workflow. All begin at time 0, and run the steps below them in order |
| `create KIND NAME on SERVICE [using RESOURCE...]` | A step, which waits until what it uses exists |
| `wait MS` | A step that takes that many simulated milliseconds |
| `fail` | A step that fails, so the workflow is unwound |
| `cancel WORKFLOW at MS` | Unwinds the workflow, even if its service is down, unless it has finished by then. See "Cancels" |
| `crash SERVICE at MS for MS` | Takes a service down, and restarts it from its journal |
| `tag RESOURCE WORD...` | Adds tags, which any substitute for the resource has to have too |
| `limit RESOURCE to N` | Gives the resource N places for direct users, from 0 to 4294967295 |

`#` begins a comment, indentation is ignored, and a name can be used above its declaration. A `tag` or
a `limit` can stand anywhere, even between a workflow's steps.

## Cancels
A cancel unwinds a workflow that's running, or that has run its last step and is only waiting, even if it
has been rescued or is being rescued. Its reason is `it was canceled`, its users are rescued or unwound as
usual, and its places come free. A cancel counts from the time that the script gives it, even if the service
is down then. One for a workflow that's already being unwound changes nothing.

**A cancel is too late** in just two cases, and the report then says `a cancel came after its last step, too late`:
- **The workflow has finished,** which is when the timeline says "finishes". In the same millisecond, either
  may come first.
- **One that's in a loop with it has finished.** Workflows that rest on each other can't all finish in the same
  instant, and what a finished one rests on is never undone. This only happens if the script also has a cancel
  for another in the loop, at the same time or earlier.

**In a loop, the workflow with the earliest cancel finishes first. If cancels tie, it's the one whose name comes
first,** byte by byte: `alpha` before `beta`, `Zeta` before `alpha`, and `w10` before `w2`. That holds in any
order of the workflows, whether the script or a rescue made the loop.

To tell whether its cancel is too late, a workflow may have to hear from dependents that were canceled no later.
If their service is down, its unwinding waits, and `--trace` says that it "holds the cancel". That takes a loop
in the script, or a rescue onto another workflow's resource. **A workflow whose cancel is held keeps its places
until it's unwound,** so another's rescue may find them taken.

A workflow finishes only after those that it rests on have, in whatever order the script lists them, so it also
waits for their services. The exception is a loop: its first to finish may wait for the service of any member.
After that none of them can be unwound, so the rest, and those above them, needn't wait for every member.

## Substitutes
A resource is *sound* if it exists, and neither it nor anything that it now rests on, directly or through
others, has been withdrawn. One that was rescued is sound again once news of its move has got around, and so is
all that rests on it, whenever that was created.

A substitute has to be *compatible*: of the same kind as what the step names, and with all of its tags,
even in a second rescue. If it has a limit, it also needs a free place.

Such a resource can stand in if it's sound throughout a search, whether or not its workflow
has finished. One that isn't sound, but hasn't been withdrawn itself, can stand in too. But where kinds
rest on one another in a loop, as a proxy may on a proxy, it then has to be *lower* than its user: to have
a shorter stack of those kinds beneath it in the script. So these can still be passed over:
- What the user already has, or names.
- **A substitute that appears after its service has refused.** Each service is asked once, and goes through
  its resources once, so one that appears or becomes sound after its turn there is missed too.
- In a loop of kinds, one that's no lower than its user and isn't sound, even if it's about to be rescued,
  or has been but the news is still on its way.
- One that rests on its user, or would if another rescue that's under way went ahead. At most one of two
  such rescues does, and it may be that neither does. A rescue that has lost the race for a place may
  still count as under way until its search ends.

A search goes on past each of these, and `--trace` shows those that were checked and turned down.

## Places
Each direct user of a limited resource takes a place, from when the host records it until the host records
that it has left. A place is kept from the start for each step that names the resource, so a script with
too low a limit is refused. If that step's workflow is unwound, the place comes free once the host hears.

A rescue needs a place that's neither taken nor kept, and the first that the host records gets it. The
others search on. If one is stranded, its reason names the first that it passed over for lack of room:

    partners  unwound  api needed wan, which transit withdrew, and no other network tagged eu, prod could stand in (spare was full)

The report's "Places" counts those taken on each limited resource that's still standing.

Nobody waits for a place or gives one up, and each lost resource is searched for by itself. So a workflow
can be unwound although another sharing of the places would have saved it. These can be missed:
- **A place that comes free after the search has been past it,** even one whose holder was already being
  unwound, or that was kept for a step that was never going to run.
- **A swap.** A rescue that could have gone anywhere may take the last place on the only resource with the
  tags that another needs. In the same way, a step that has lost two resources may use for one of them the
  only substitute that fits the other.
- **Room for one whole workflow.** Two workflows that each need two places may get one each, and both be
  unwound.

## How it works
- **A host** (src/host.stet) records each resource's users. Asked to undo one, it closes it to new
  users, evicts the present ones, and removes it when the last has left. It also counts the places.
- **A step** (src/step.stet) that's evicted asks each service for a compatible resource with room.
  It leaves the old one only once it has moved, or been removed itself.
- **Vetting** (src/vetting.stet) keeps resources from resting on each other, where kinds form a loop.
  Before a substitute is lent, the user's host asks what it rests on, host by host. Hosts remember what
  has turned out to be unsound until it's rescued (src/footings.stet), and don't offer it meanwhile.
  One that's full is vetted too, before a reason may name it.
- **A workflow** (src/workflow.stet) is unwound if a step finds no substitute, which evicts its own
  users in turn. After its last step, it finishes once all that it relies on have promised not to
  fail (src/promises.stet), so workflows that rely on each other can finish too. Where kinds form a
  loop, it then tells the hosts, since what can no longer move is safe to offer to anyone. It looks at
  the clock before it handles any message, so nothing can overtake a cancel whose time has passed.
  Until it finishes, a workflow that's to be canceled only gives its promise to those that are canceled no
  later (src/ranks.stet). Its cancel waits until they've let go of that, or one has finished on it.
  A hub, which has many users or many bases in its loop, holds its promise back from those that can't be the
  loop's first to finish.
- **A node** (src/node.stet) journals each message and resends until it's acknowledged. A crash loses
  all but the journal. Creating or removing a resource is taken to be atomic with its journal entry.

## Time and memory
With the default options, on one core:

| Script | Time | Memory |
|-|-|-|
| A chain, a ring or a star of 10,000 workflows | under 1 s | 160 MB |
| The same chain, if its bottom fails. Twice as many take five times as long | 3 s | 160 MB |
| The same chain, listed from the top down, if every second workflow fails at once | 2.5 s | 220 MB |
| A hub on 2,000 servers that are on its network, in any order and with any cancels | under 0.5 s | 50 MB |
| The same with 10,000 | 4 s | 180 MB |
| A fleet of 2,000 servers, with a network beneath each and a site on each, in any order | 0.1 s | 50 MB |
| 1,000 workflows that all rely on one another, with 20 needs each | 0.5 s | 90 MB |
| Rescuing 10,000 servers onto 100 spares of 100 places | 2 s | 150 MB |
| The same, where kinds form a loop and each spare has to be vetted | 4 s | 450 MB |

These shapes are slow, and twice the size takes at least four times the time and about four times the memory.
In the first two, the order of preference moves each resource again and again.

| Script | Time | Memory |
|-|-|-|
| 1,000 networks under 1,000 servers fail one by one, in the order of preference | 45 s | 1.4 GB |
| A chain of 4,000, listed from the bottom up, in which every second workflow fails at once | 25 s | 2.7 GB |
| A hub's 2,000 servers are canceled one by one and replaced by spares, while the one with the last cancel is still running | 30 s | 3.5 GB |
| A hub on 2,000 apps, each on a server that's rescued onto the hub's network, if all but the hub have cancels | 13 s | 600 MB |
| 1,000 workflows are rescued onto a chain of 1,000 whose bottom was rescued too, and all have cancels, theirs first and then the chain's from the bottom up | 70 s | 1.8 GB |

## What's proved, and what's tested
The rules are the twelve in NOTES.md. Each proof is about one host, step, workflow or node, whatever it's
sent and in any order, for the calls that don't panic. **That the parts together keep the rules isn't
proved.** It's checked on every run, and tested. **That every run ends is only tested.**

Below, *audited* means checked on every run. A resource is *withdrawn* once its undo has begun, and
*permanent* once its workflow has finished. A step *holds* a resource from when it's lent it until it
releases it.

### Proved
**Safe removal (rules 1, 2 and 4)**
- A resource that has a recorded user exists, and only that user's release takes it off the record.
- A resource is withdrawn only by its own undo. It then gains no users, never opens again, and once
  it's gone it stays gone, so it can't be removed twice.
- A workflow asks to undo only its own resources, and only as it begins to unwind.
- A step only puts its resource on what it holds. Once it has asked for the resource, it releases
  something only when told that the resource has moved off it, or is gone.
- A host lends only what it has recorded, confirms an undo only when the resource is gone for good,
  and confirms only the move that it was asked for. The events that it reports agree with its records.
  That they say rightly what a resource rests on is only audited.

**Substitutes, and who is unwound (rules 3 and 5)**
- Only a cancel, its own `fail` or a step that finds no substitute unwinds a workflow. The step first asks
  every service that hosts the kind.
- A host lends a step what it names, however full that is. It refuses only if that has been withdrawn, or
  has a limit and no place kept for the step.
- A host refuses a search only if it has nothing more to offer that has a free place. It lends a
  substitute that passes vetting if that had room when it was picked and can still be lent, and otherwise
  tries the next.
- A host takes a resource to be permanent just when it has been told so, and a workflow says that only
  of its own resources, once it has finished. That it does say so is only tested.
- Each resource counts as higher than all that it needs, and its stack as no taller than it is.

**Which resources count as substitutes isn't proved.** The rule for that (`Plan.is_substitute`), what a
host has heard of soundness, and that every sound substitute passes vetting are only audited and tested.

**Loops of resources (rule 9)**
- A substitute that could come to rest on its user is lent only after vetting, unless it's permanent.
- Vetting asks what the substitute rests on. It passes the substitute only when it has an answer for each
  resource that it has found, and none of those is the user. It may skip that for one that's lower than its
  user, unless another vetting has already looked at that user.

**That this rules out every loop isn't proved.** Which kinds form a loop, which substitutes need vetting,
and that the answers are true and fresh are only audited and tested.

**Places and tags (rules 10 and 11)**
- A resource's users and kept places together never exceed its limit. A host keeps each place just until
  its step takes it or frees it. That the parser reads the limits and tags rightly, and finds every step
  that names a resource, is only tested.
- A workflow frees only its own steps' places, and only as it begins to unwind. A step that's undone asks
  to free its place on each limited resource that it names. That no place is left at the end is only audited.
- A host picks a substitute only if it has every tag of what the step names. That the one lent after
  vetting is the one that was picked is only audited.

Which full resource a reason names is only audited and tested.

**Finishing (rule 6)**

A *promise* is a workflow's word that it'll be unwound only if one of those that it lists is unwound first.
- A workflow gives no promise while it's running. After its last step, it keeps a list of the workflows
  whose resources its steps know that they rest on.
- It finishes only with a promise from each of those, from each that their promises list, and so on.
- A promise that it makes lists all those that it hasn't heard from by then, or else all the others on its
  own list that haven't said that they're safe. The exception is once it's told that another has finished on
  its promise, when it may say that it's safe itself.
- If the promises that a workflow has gathered are kept, its own included, then so are those that it makes
  from them, that exception apart. With none missing, it's then never unwound, even in a loop.

**That promises are kept isn't proved.** A cancel may break one that nobody can finish on any more. That
nobody ever finishes on a broken one is only audited. That one whose promise is held back still finishes is
only audited and tested.

**Crashes and endings (rule 7)**
- After each packet and each restart, a node is exactly what its journal replays to, times included.
  That the simulation hands it the right journal is only tested.
- A node handles a message once, however often it comes. What's in its outbox stays there until it's
  acknowledged, and always has another try set, even after a restart. That every message reaches the
  outbox, and goes to the right service, is only tested.
- A host tells every user when a resource is withdrawn, and reports every removal.
- A step holds or has released all that it was lent. Even as it's undone, it releases what it has moved
  off, if that could come to rest on its own resource.

**Cancels (rule 8)**
- A workflow that's still running after a cancel's time begins to unwind at its next message, whatever that
  is, gives the cancel as its reason, and begins no further step.
- After that time, one that's only waiting gives no more promises and doesn't finish, unless it's told that
  another has finished on its promise.
- While it waits, it lists each workflow that it gives a promise to as a *holder*. It drops one only when that
  lets go of the promise, or when a host writes about a rescue. The cancel unwinds it just when no holder is left.
- A workflow says that it has finished on a promise only if it has, and lets go of one only once it's being
  unwound, or has finished without it.
- Once a cancel's message has come, the workflow is being unwound, or has reported it as too late, or is
  still waiting to do one of those. It can't finish while the cancel is unanswered.

**That a waiting workflow's cancel is ever answered isn't proved.** That takes an empty list of holders, or
word that one has finished. That nobody else is listed, that each holder answers, and that it's then
dropped from the list are only audited and tested. So are these: that a cancel comes at the script's time, or
after the restart, and that it's too late only in the two cases under "Cancels". Which of a loop finishes
first (rule 12) is only tested.

### Checked on every run
- An audit (src/audit.stet) checks the services' events against the first eleven rules, and stops at the first
  breach. It shares only the parsed script and the graph library with them, and measures stacks for
  itself (src/stacks.stet). It also stops at what could have done harm: a finish while anything beneath
  can still fail, or a step out of order. It can't report a run that never ends.
- The audit only expects a search to find what was there before the failure. That's whatever has been
  sound since then, what was permanent by then, and any lower resource, unless the run's loans and earmarks,
  taken together, put that on its user. It has to be compatible, and to have had a free place ever since.
  The news of a rescue is taken to have got around at the next moment when no message is on its way.
  The audit doesn't check the order of preference, or that a reason names the first that was full.
- A service panics rather than unwind a finished workflow, or finish one that it has begun to unwind. It
  also panics at a reply that a live step didn't ask for, a second loan of what a step holds, or being
  sent a workflow's own promise, a promise before its steps are done, or an answer to no survey. So does
  one that hears that another has finished on it while it's running or unwinding. The proofs above rely on
  those checks.
- Working out heights panics if the graph library puts resources or kinds in a wrong order.

### Only tested
- Fourteen small scripts are run with their messages in every order. Six loops of workflows are run with
  their cancels, promises and evictions in every order, and so are two hubs. Six tiny scripts are run on whole nodes in every
  order, with a restart compared in every state, and one lost acknowledgment anywhere.
- In eight scripts, rescues race each other on one host, in every order, to make a loop, to block another or
  to take a place.
- Random scripts, with and without loops of kinds, are run with random faults. They're compared with
  models of what may stand in and of who should be unwound, and with the times of their cancels and
  finishes. The first sound substitute in the order of preference has to be taken, even if it was once rescued.
  So does all that's built on a resource during its rescue. Without faults, a search has to find even what was
  created after the failure.
- Random scripts with tags and limits are run with random faults too. In those where no rescues race, each
  rescue, reason and count of places is compared with a model.
- Random loops of workflows, made by the script or by rescues and listed in any order, are checked for who
  finishes first. Without faults, each has to finish as soon as all that it rests on are done.
- In random tiers of workflows, and random failing chains listed from the top, the messages that finishing or
  unwinding takes have to be in proportion to the script. The scripts in test/ run the large quick shapes.
- The audit is tried on wrong runs. The parser, the simulated network and the report have examples.
