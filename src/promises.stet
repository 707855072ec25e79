// Decides when a workflow that has run its last step may finish.
//
// Such a workflow promises that it will be unwound only if one that it relies on is. Take a group
// of promises that name nobody outside the group. No member can be the first of them to be unwound,
// so none ever is. That holds even if workflows rely on each other in a loop, and however old the
// promises are, since a resource only moves after the workflow that it relied on has failed. In the
// same way, a group that lacks some promises can only fail through the members that it lacks.
//
// A cancel may also unwind the maker of a promise, but only once every holder has let go of it.
import graph
import ./plan { WorkflowId }

// A workflow promises again, with a higher version, whenever what it relies on has changed. The
// list is shared, since each of n workflows may journal and keep n promises that each name n
// others.
pub data Promise { from: WorkflowId, version: Int, relies_on: Frozen<List<WorkflowId>> }

// The promises that one workflow has gathered, including its own.
pub type Promises {
  pub readonly owner: WorkflowId,
  pub readonly latest: Map<WorkflowId, Promise>,
  pub readonly group: Set<WorkflowId>,    // the owner, and all that its promise leads to
  pub readonly missing: Set<WorkflowId>,  // the members whose promises haven't come
}
  claim every from, promise in @latest { promise.from == from }
  claim @group.has(@owner)
  claim every member in @group {
    @missing.has(member) or stays_within(@latest, member, @group)
  }

spec fn stays_within(
  latest: Map<WorkflowId, Promise>,
  member: WorkflowId,
  group: Set<WorkflowId>,
) -> Bool {
  latest.has(member) and every other in latest[member].relies_on { group.has(other) }
}

// Any course of events: the workflows that are ever unwound, and when each begins to be.
pub type Failures = Map<WorkflowId, Size>

// What a promise means: if its maker is unwound, then one that it names was unwound before.
pub spec fn Promise.is_kept(self, failures: Failures) -> Bool {
  time = failures.get(@from) else return true
  any other in @relies_on { fails_before(failures, other, time) }
}

spec fn fails_before(failures: Failures, workflow: WorkflowId, time: Int) -> Bool {
  failures.get(workflow) is some(earlier) and earlier < time
}

// Whether the owner can safely make this promise, on the strength of those that it has gathered.
pub spec fn Promises.backs(self, summary: Promise) -> Bool {
  summary.from == @owner and (@names_all_missing(summary) or @names_own_bases(summary))
}

spec fn Promises.names_all_missing(self, summary: Promise) -> Bool {
  not @missing.has(@owner) and every other in @missing { summary.relies_on.has(other) }
}

spec fn Promises.names_own_bases(self, summary: Promise) -> Bool {
  @latest.get(@owner) is some(own) and every other in own.relies_on {
    other == @owner or @is_known_safe(other) or summary.relies_on.has(other)
  }
}

// Such a promise is kept whenever those that were gathered are.
pub proof fn summary_is_kept(promises: Promises, summary: Promise, failures: Failures) {
  require promises.backs(summary), every _, each in promises.latest { each.is_kept(failures) }
  claim summary.is_kept(failures)

  if promises.names_all_missing(summary) and failures.get(promises.owner) is some(time) {
    failure_comes_from_missing(promises, failures, promises.owner, time)
  }
}

// With none missing, no member is ever unwound, unless a promise is broken. So the owner may
// finish, and any member that it tells of that may say that it's safe.
pub proof fn complete_means_safe(promises: Promises, failures: Failures) {
  require promises.missing.is_empty(), every _, each in promises.latest { each.is_kept(failures) }
  claim not failures.has(promises.owner)
  claim every member in promises.group { not failures.has(member) }

  prove every member in promises.group { not failures.has(member) } by {
    if failures.get(member) is some(time) {
      failure_comes_from_missing(promises, failures, member, time)
    }
  }
}

// Each failure leads to an earlier one in the group, until that's of a member who hasn't promised.
proof fn failure_comes_from_missing(
  promises: Promises,
  failures: Failures,
  member: WorkflowId,
  time: Size,
) {
  require every _, each in promises.latest { each.is_kept(failures) }
  require promises.group.has(member), not promises.missing.has(member), failures.get(member) == time
  claim any other in promises.missing { fails_before(failures, other, time) }
  decreases time

  named = promises.latest[member].relies_on
  if named.first_where(other => fails_before(failures, other, time)) is some(cause)
      and not promises.missing.has(cause) {
    failure_comes_from_missing(promises, failures, cause, failures[cause])
  }
}

// The promise that replaces `earlier`, if there was one.
pub fn Promise.after(
  earlier: Promise?,
  from: WorkflowId,
  take relies_on: List<WorkflowId>,
) -> Promise {
  Promise { from, version: (earlier?.version else 0) + 1, relies_on: Frozen.of(relies_on) }
}

pub fn Promises.new(owner: WorkflowId) -> Promises {
  Promises { owner, latest: Map(), group: Set.of([owner]), missing: Set.of([owner]) }
}

pub fn Promises.is_complete(self) -> Bool {
  // The owner, and everyone that it relies on directly or through others, has promised.
  claim if result {
    @group.has(@owner) and every member in @group { stays_within(@latest, member, @group) }
  }

  @missing.is_empty()
}

// Whether `other` has said that it's safe, by a promise that names nobody. It says so once it has
// finished, or once another has finished on its promise.
pub fn Promises.is_known_safe(self, other: WorkflowId) -> Bool {
  @latest.get(other) is some(promise) and promise.relies_on.is_empty()
}

// Those that the owner's own promise names, and that haven't said that they're safe.
pub fn Promises.bases_at_risk(self) -> List<WorkflowId> {
  @latest[@owner].relies_on.filter(other => other != @owner and not @is_known_safe(other))
}

// Whether every workflow that a promise names is still a member, and still at risk.
pub fn Promises.has_use_for_all(self, named: [WorkflowId]) -> Bool {
  named.all(other => @group.has(other) and not @is_known_safe(other))
}

// Finishing on the word of one that's yet to finish makes it too late to cancel that one. So it's
// only done in a loop, where somebody has to go first, and any other member has to say more.
pub fn Promises.awaits_newer(self) -> Bool { @has_outdated() or @has_dead_end() }

// Whether another member's promise names one that's since known to be safe. It may then stand for
// some that are in no loop any more.
fn Promises.has_outdated(self) -> Bool {
  @group.any(member => {
    member != @owner
      and @latest.get(member) is some(promise)
      and promise.relies_on.any(other => @is_known_safe(other))
  })
}

// Whether a member that's still at risk leads neither back to the owner nor to one that's missing,
// and so can't be in a loop with the owner.
fn Promises.has_dead_end(self) -> Bool {
  var named_by = Map<WorkflowId, List<WorkflowId>>()
  for member in @group {
    promise = @latest.get(member) else continue
    for other in promise.relies_on { named_by.get_or_insert(other, []).push(member) }
  }

  may_lead_back = graph.reachable(@missing.keys() + [@owner], each => named_by.get(each) else [])
  @group.any(member => not may_lead_back.has(member) and not @is_known_safe(member))
}

pub fn Promises.record(edit self, promise: Promise) {
  // No promise is made up.
  claim every from, kept in @latest {
    (from == promise.from and kept == promise) or (old @latest).get(from) == kept
  }

  // None is lost, except to a newer one from the same workflow.
  claim every from, kept in old @latest { from == promise.from or @latest.get(from) == kept }
  claim if (old @latest).get(promise.from) is some(earlier) and promise.version <= earlier.version {
    @latest.get(promise.from) == earlier
  } else {
    @latest.get(promise.from) == promise
  }

  claim @owner == old @owner

  var start = promise.from
  if @latest.get(promise.from) is some(earlier) {
    if promise.version <= earlier.version { return }

    // Some members may no longer matter, and those will never promise, so begin the group again.
    start = @owner
    @group = Set.of([@owner])
    @missing = Set.of([@owner])
  }

  @latest[promise.from] = promise
  if not @missing.swap_remove(start) { return }

  var to_visit: List<WorkflowId> = [start]
  while to_visit.pop() is some(member) {
    invariant @group.has(@owner)
    invariant every each in @group {
      @missing.has(each) or to_visit.has(each) or stays_within(@latest, each, @group)
    }

    known = @latest.get(member) else {
      @missing.add(member)
      continue
    }

    for at, other in known.relies_on {
      invariant @group.has(@owner)
      invariant every seen in known.relies_on[..at] { @group.has(seen) }
      invariant every each in @group {
        each == member
          or @missing.has(each)
          or to_visit.has(each)
          or stays_within(@latest, each, @group)
      }

      if @group.add(other) { to_visit.push(other) }
    }
  }
}
