# unwind

One workflow creates a network, a second puts a server on it, and then the first fails. `unwind`
runs such workflows on simulated services, through crashes and lost, repeated and reordered
messages. The services record who used whose unfinished results. When a workflow fails or is
canceled, they move its dependents to substitutes, or else undo them too, users first.

Build it with `stet build`, and then:

    $ tmp/main examples/provisioning.txt
    Workflows
      network     unwound   it failed
      shop        rescued   web uses spare in place of lan, which network withdrew
      storefront  finished
      database    unwound   db needed disk, which network withdrew, and no other volume could stand in
      reports     unwound   nightly needed db, which database withdrew, and no other database could stand in
      logging     finished

    Removed, in this order
      nightly  job       on compute
      db       database  on compute
      disk     volume    on storage
      lan      network   on net
    ...

    $ tmp/main examples/provisioning.txt --trace --seed 7 --crashes 10   # every event, in order
    $ tmp/main examples/mutual.txt --runs 1000                           # outcomes over many seeds

`--delay`, `--loss`, `--repeat` and `--crashes` set the faults (see `--help`), and the same seed
always gives the same run. The exit code is 0 however the workflows end, 1 if the services broke a
rule, 2 for a wrong script or option, and 3 if the output couldn't be written.

## Scripts
| Line | Meaning |
|-|-|
| `service NAME` | A node, which hosts resources and coordinates workflows |
| `existing KIND NAME on SERVICE` | A resource that's there from the start, and is never removed |
| `workflow NAME on SERVICE` | A workflow. All begin at time 0, and run the steps below them in order |
| `create KIND NAME on SERVICE [using RESOURCE...]` | A step, which waits until what it uses exists |
| `wait MS` | A step that takes that many simulated milliseconds |
| `fail` | A step that fails, so the workflow is unwound |
| `cancel WORKFLOW at MS` | Unwinds the workflow, even if its service is down, unless its last step is done by then |
| `crash SERVICE at MS for MS` | Takes a service down, and restarts it from its journal |

`#` begins a comment, indentation is ignored, and a name can be used above its declaration.

## How it works
- **A host** (src/host.stet) records each resource's users. Asked to undo one, it closes it to new
  users, evicts the present ones, and removes it when the last has left.
- **A step** (src/step.stet) that's evicted asks each service for an open resource of the same kind.
  It leaves the old one only once it has moved, or been removed itself.
- **A workflow** (src/workflow.stet) is unwound if a step finds no substitute, which evicts its own
  users in turn. After its last step, it finishes once all that it relies on have promised not to
  fail (src/promises.stet), so workflows that rely on each other can finish too. It looks at the
  clock before it handles any message, so nothing can overtake a cancel whose time has passed.
- **A node** (src/node.stet) journals each message and resends until it's acknowledged. A crash loses
  all but the journal. Creating or removing a resource is taken to be atomic with its journal entry.

A chain or a ring of 10,000 workflows takes a few seconds at most. A dense tangle costs far more: 1,000
workflows that all rely on one another take 3 seconds and 700 MB.

## What's proved, and what's tested
**Proved** of one service's records, whatever messages it gets, in any order:
- A resource that has a recorded user exists, and only that user's release takes it off the record.
- A resource is withdrawn only by its own undo. It then gains no users, never opens again, and once
  it's gone it stays gone, so it can't be removed twice.
- A host's search finds a substitute whenever it has an open, compatible one that the user doesn't
  hold yet. Which ones count as compatible is only tested.
- A workflow has no promise to give while it's running. It has finished only if it holds one from
  each workflow that its own leads to. That promises name the right workflows is only tested.
- An eviction alone never unwinds a workflow, and a cancel unwinds only one that's running.
- A workflow that's still running after the time of a cancel begins to unwind at its next message,
  whatever that is, and begins no further step. That it's told the right time, gets a message after a
  restart and gives the cancel as its reason is only tested.

**Checked on every run.** A service panics rather than unwind a finished workflow, or finish one that
it has begun to unwind. An audit (src/audit.stet), which shares only the script's plan with the
services, checks their events against all eight rules in NOTES.md, and stops at the first breach.

**Only tested:** that a service's messages and events match its records, that the services keep the
eight rules together, that every run ends, the journal and resending, the parser and the report. Ten
small scripts are run with their messages in every possible order. Random scripts are run with random
faults, and compared with a model of who should be unwound, and with the times of their cancels.
