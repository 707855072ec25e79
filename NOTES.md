# Notes

## Open questions
SPEC.md is a brief, so these are decisions that its owner may want otherwise.

- **Should an unfinished resource in a loop of kinds always be able to stand in?** Today it goes by
  the stacks in the script (see below), and any workflow can close such a loop. Say that `web` loses
  its network, and `spare` rests on a vpc, in a workflow that's still running. `web` is rescued, unless
  some unrelated workflow puts a vpc on a server. That falls short of SPEC.md if `spare` is compatible
  either way. The alternative is for services to check each such move for a real loop as they run.
  That rescues more, but the order of rescues then decides who survives, and resources that have all
  lost the same base would move onto one another in turn before they're undone.
- **How fresh must a search be?** Each service is asked once, in turn, so a substitute that appears on
  one that has refused is missed, even if an outage then holds the search up for a minute. Asking again
  would make that rarer, at twice the cost. It can't be ruled out unless creates wait for searches.
- **Can a finished workflow be undone?** Taken as no. A workflow that has run its last step waits
  until nothing that it relies on can fail any more, and only then finishes.
- **What is a compatible substitute?** A resource of the same kind, on any service, that exists and
  isn't being removed. It may belong to an unfinished workflow. One that's yet to be created isn't
  waited for, and one that the resource already uses doesn't count.
- **How much of a dependent is undone?** All of it, if even one of its resources has no substitute.

## Rules that must always hold
1. Nothing is removed from under me: a resource goes only after all its users have moved or been undone.
2. A resource that's being removed accepts no new users.
3. My workflow isn't unwound for someone else's failure while a compatible substitute is there, and has
   been since the search began.
4. No step is done twice, or undone twice.
5. A workflow that neither failed, nor was canceled, nor relied on what was withdrawn, is untouched.
6. Finished means finished: such a workflow is never unwound, and nor is anything that it rests on.
7. Whatever crashes, and in whatever order messages come, every workflow ends, and an unwound one
   leaves nothing behind.
8. If I cancel a workflow before its last step is done, it's unwound, whatever crashes and whatever
   else is running. A run in which such a cancel is lost never ends with "Every rule held."

## Other rules that a user would notice
- Services are asked for a substitute in the order that they're declared. Each offers what exists
  from the start first, and otherwise goes by the script's order.
- A resource never uses the same one twice, so two lost networks need two substitutes, and what a
  step names already is no substitute.
- Where kinds rest on one another in a loop, as a proxy may on a proxy, a substitute that may yet move
  must also have a shorter stack of those kinds beneath it, in the script, than its user has. Otherwise
  two rescues could leave resources resting on each other. It can't move if it needs only what exists
  from the start, or once its service has heard that its workflow has finished.
- A step whose resource is withdrawn before it can be used, or is never created, looks for a
  substitute too. A workflow counts as rescued if it finishes with any substitute.
- A workflow's steps are undone in the order of their dependencies. Those that don't use each other
  are undone in any order.
- A cancel counts from the time that the script gives it, even if the workflow's service is down
  then. After the restart the workflow begins no further step, though a `create` that it had already
  asked for may still be done, and then undone.
- The last step is done when the timeline says "has run every step". After that, others may finish on
  the workflow's word, so a cancel is reported as too late, even if the workflow is still waiting.
- If a cancel and the end of a step fall in the same millisecond, either may come first.
- If several things would unwind a workflow, the report gives the first that it heard of. It's taken
  to have heard of a cancel at the cancel's own time.
- A script whose steps wait for each other in a loop is refused.
- A service's messages to itself take no time and meet no network faults. A `wait` that runs out
  while its service is down isn't done until the restart.
- A random crash lasts up to 200 ms.
