# Notes

## Open questions
None.

The owner has decided these:

- **Each service is asked once in a search,** in turn, so a substitute that appears on one that has
  refused is missed, even if an outage then holds the search up.
- **A finished workflow is never undone.** A workflow that has run its last step waits until nothing
  that it relies on can fail any more, and only then finishes. Once one of a loop has finished, a cancel
  for another is too late.
- **A workflow whose cancel is held keeps its places** until it's unwound.
- **A substitute that's only about to be rescued may be missed.**
- **The order of preference stays,** even where it moves a resource again and again.
- **Compatible means of the same kind, and with every tag of what the step names,** on any service. A
  substitute may belong to an unfinished workflow. One that's yet to be created isn't waited for, and
  what the user has or names doesn't count.
- **Nobody waits for a place, or gives one up for another.** The first rescue that a host records gets
  the place, and each lost resource is searched for by itself.
- **A workflow is unwound whole,** if even one of its resources has no substitute.

## Rules that must always hold
1. Nothing is removed from under me: a resource goes only after all its users have moved or been undone.
2. A resource that's being removed accepts no new users.
3. My workflow isn't unwound for someone else's failure while a sound, compatible substitute has a free
   place throughout the search, or one of the others that README.md says may stand in does. A run that
   passes over one that has been sound, and has had a free place, since before anything failed never
   ends with "Every rule held." Once the news of a rescue has got around, everything sound that rests on
   the rescued resource can stand in, whenever it was created, and whatever crashed.
4. No step is done twice, or undone twice.
5. A workflow that neither failed, nor was canceled, nor relied on what was withdrawn, is untouched.
6. Finished means finished: such a workflow is never unwound, and nor is anything that it rests on.
7. Whatever crashes, and in whatever order messages come, every workflow ends, and an unwound one
   leaves no resource and no hold behind, and no place taken or kept.
8. If I cancel a workflow before it has finished, it's unwound, whatever crashes and whatever else is
   running, unless one that's in a loop with it has finished by then. My cancel is never silently lost:
   the workflow is unwound, or the report says that the cancel came too late. A run in which a cancel
   is lost never ends with "Every rule held."
9. No resource ever rests on itself, directly or through others, whatever crashes and however many
   rescues are under way at once.
10. No resource ever has more users than its limit, and no rescue takes a place that's kept for someone
    else, whatever crashes and however messages are reordered. A step never waits or fails for lack of
    room on what it names.
11. My resource never rests on a substitute that lacks a tag of what I named, even in a second rescue.
12. The order of the workflows in the script never decides which of a loop finishes first, if one of
    them has a cancel.

## Other rules that a user would notice
- Services are asked for a substitute in the order that they're declared. Each offers what exists
  from the start first, and otherwise goes by the script's order.
- A resource never uses the same one twice, so two lost networks need two substitutes, and what a
  step names already is no substitute.
- A step that comes after a `fail` counts towards a limit, and has a place kept until the failure.
- Once a host has freed the place that it kept for a step, it refuses that step, even if the step had
  asked before its workflow was unwound.
- Tags are compared letter for letter, so `eu` isn't `EU`.
- For soundness, a resource is withdrawn from when its host closes it, which may be a little after its
  workflow has begun to unwind.
- Where kinds rest on one another in a loop, a rescue may wait for any service that hosts something
  beneath the substitute, if that service is down. That goes for a full one too, since a reason says
  "was full" only of one that passes the checks for soundness and loops.
- A step whose resource is withdrawn before it can be used, or is never created, looks for a
  substitute too. A workflow counts as rescued if it finishes with any substitute.
- A workflow's steps are undone in the order of their dependencies. Those that don't use each other
  are undone in any order.
- A cancel counts from the time that the script gives it, even if the workflow's service is down
  then. After the restart the workflow begins no further step, though a `create` that it had already
  asked for may still be done, and then undone.
- If a cancel falls in the same millisecond as the end of a step, or as a finish, either may come first.
- If several things would unwind a workflow, the report gives the first that it heard of. It's taken
  to have heard of a cancel at the cancel's own time.
- A script whose steps wait for each other in a loop is refused.
- A service's messages to itself take no time and meet no network faults. A `wait` that runs out
  while its service is down isn't done until the restart.
- A random crash lasts up to 200 ms.
