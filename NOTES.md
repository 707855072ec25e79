# Notes

## Open questions
SPEC.md is a brief, so these are decisions that its owner may want otherwise.

- **Can a finished workflow be undone?** Taken as no. A workflow that has run its last step waits
  until nothing that it relies on can fail any more, and only then finishes.
- **How late can a workflow be canceled?** Until its last step is done. After that, others may finish
  on its word, so a cancel is reported as too late, even if the workflow is still waiting.
- **What is a compatible substitute?** A resource of the same kind, on any service, that exists and
  isn't being removed. It may belong to an unfinished workflow. One that's yet to be created isn't
  waited for.
- **How much of a dependent is undone?** All of it, if even one of its resources has no substitute.

## Rules that must always hold
1. Nothing is removed from under me: a resource goes only after all its users have moved or been undone.
2. A resource that's being removed accepts no new users.
3. My workflow isn't unwound for someone else's failure while a compatible substitute is there.
4. No step is done twice, or undone twice.
5. A workflow that neither failed, nor was canceled, nor relied on what was withdrawn, is untouched.
6. Finished means finished: such a workflow is never unwound, and nor is anything that it rests on.
7. Whatever crashes, and in whatever order messages come, every workflow ends, and an unwound one
   leaves nothing behind.
