# Notes

## Open questions
None.

## Rules that must always hold
1. Nothing is removed from under me: a resource goes only after all its users have moved or been undone.
2. A resource that's being removed accepts no new users.
3. My workflow isn't unwound for someone else's failure while a sound, compatible substitute has a free
   place throughout the search, or one of the others that README.md says may stand in does. A run that
   passes over one that has been sound, and has had a free place, since before anything failed never
   ends with "Every rule held." Once the news of a rescue has got around, everything sound that rests on
   the rescued resource can stand in, whenever it was created, and whatever crashed.
4. No step is done twice, or undone twice.
5. A workflow that neither failed, nor was canceled, nor relied on what was withdrawn, is untouched.
6. Finished means finished: a workflow finishes only once nothing that it relies on can fail any more.
   It's then never unwound, and nor is anything that it rests on.
7. Whatever crashes, and in whatever order messages come, every workflow ends, and an unwound one
   leaves no resource and no hold behind, and no place taken or kept.
8. If I cancel a workflow before it has finished, it's unwound, whatever crashes and whatever else is
   running, unless one that's in a loop with it has finished by then. My cancel is never silently lost:
   the workflow is unwound, or the report says that the cancel came too late. A run in which a cancel
   is lost never ends with "Every rule held."
9. No resource ever rests on itself, directly or through others, whatever crashes and however many
   rescues are under way at once.
10. No resource ever has more users than its limit, and no rescue takes a place that's kept for someone
    else, whatever crashes and however messages are reordered. A step never waits or fails for lack of
    room on what it names.
11. My resource never rests on a substitute that lacks a tag of what I named, even in a second rescue.
12. The order of the workflows in the script never decides which of a loop finishes first, if one of
    them has a cancel.

## Other rules that a user would notice
**Substitutes**
- Services are asked for a substitute in the order that they're declared. Each offers what exists
  from the start first, and otherwise goes by the script's order.
- A step whose resource is withdrawn before it can be used, or is never created, looks for a
  substitute too. A workflow counts as rescued if it finishes with any substitute.
- Tags are compared letter for letter, so `eu` isn't `EU`.
- For soundness, a resource is withdrawn from when its host closes it, which may be a little after its
  workflow has begun to unwind.
- Where kinds rest on one another in a loop, a rescue may wait for any service that hosts something
  beneath the substitute, if that service is down. That goes for a full one too, since a reason says
  "was full" only of one that passes the checks for soundness and loops.

**Places**
- A step that comes after a `fail` counts towards a limit, and has a place kept until the failure.
- Once a host has freed the place that it kept for a step, it refuses that step, even if the step had
  asked before its workflow was unwound.

**Unwinding**
- A workflow is unwound whole, if even one of its resources has no substitute. Its steps are undone in
  the order of their dependencies, and those that don't use each other in any order.
- A workflow that's canceled while its service is down begins no further step after the restart, though
  a `create` that it had already asked for may still be done, and then undone.
- If several things would unwind a workflow, the report gives the first that it heard of. It's taken
  to have heard of a cancel at the cancel's own time, and if a step ends in the same millisecond,
  either may come first.

**Scripts and the simulation**
- A script whose steps wait for each other in a loop is refused.
- A service's messages to itself take no time and meet no network faults. A `wait` that runs out
  while its service is down isn't done until the restart.
- A random crash lasts up to 200 ms.
