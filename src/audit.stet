// Checks a run against the rules in NOTES.md, one event at a time. It calls none of the nodes'
// code, so that a mistake there isn't repeated here.
import ./plan { Plan, ResourceId, Step, Time, WorkflowId }
import ./protocol { Cause, Event, Need, Stranding }
import ./world { Era, World }

pub table Breach     | message: Str {
  removed_in_use     | "a resource was removed while it had a user"
  lent_when_closed   | "a resource that wasn't open accepted a user"
  lent_when_full     | "a resource accepted a user that it had no place for"
  unrecorded_use     | "a resource came to rest on one that it hadn't borrowed"
  incompatible       | "a resource came to rest on one of the wrong kind"
  lacks_tag          | "a resource came to rest on one that lacks a tag of what it names"
  rests_on_itself    | "a resource came to rest on itself, directly or through others"
  substitute_ignored | "a workflow was unwound although a substitute was open"
  sound_passed_over  | "a sound substitute was passed over"
  false_reason       | "a reason named a resource that wasn't a full substitute"
  out_of_turn        | "a step or a workflow did something twice, or out of turn"
  unrelated_touched  | "a workflow was disturbed for no reason"
  finish_undone      | "a finished workflow, or something that it rests on, was undone"
  finished_early     | "a workflow finished while one that it rests on could still fail"
  cancel_lost        | "a workflow carried on after it was canceled"
  never_ended        | "a workflow never ended"
  left_behind        | "a resource, a hold or a kept place was left behind"
}

// Adds the event to the world, unless it breaks a rule.
pub fn observe(plan: Plan, edit world: World, event: Event, now: Time) fails Breach {
  check_event(plan, world, event, now)
  world.apply(plan, event, now)
}

// Checks a world in which nothing more will happen.
pub fn check_end(world: World) fails Breach {
  for workflow in world.workflows.items {
    ensure(workflow.status is :finished | :unwound(_), :never_ended)
    if workflow.status == :finished and workflow.first_cancel is not none {
      ensure(workflow.was_canceled_too_late, :cancel_lost)
    }
  }

  for resource in world.resources.items {
    ensure(resource.borrowers == resource.dependents, :left_behind)
    ensure(resource.kept_for.is_empty() or resource.presence != :open, :left_behind)
  }
}

fn ensure(holds: Bool, otherwise: Breach) {
  if not holds { fail otherwise }
}

fn check_event(plan: Plan, world: World, event: Event, now: Time) {
  match event {
    :created(resource, rests_on) => {
      ensure(world.resources[resource].presence == :absent, :out_of_turn)
      owner = resource.owner else fail Breach.out_of_turn
      ensure(not has_ended(world, owner), :out_of_turn)
      ensure(is_its_turn(plan, world, owner, :create(resource), now), :out_of_turn)

      // It may have been asked for long ago, so it only has to have been possible to ask in time.
      check_no_cancel_before(world, owner, world.next_turn(plan, owner).earliest_start)
      ensure(Set.of(rests_on).size == resource.needs.size == rests_on.size, :incompatible)
      for at, named in resource.needs {
        check_use(plan, world, Need { user: resource, named }, named, rests_on[at])
      }
    }
    :lent(resource, user) => {
      record = world.resources[resource]
      ensure(record.presence == :open, :lent_when_closed)
      if resource.limit is not none and not record.kept_for.has(user) {
        ensure(not world.is_full(plan, resource), :lent_when_full)
        ensure(not user.needs.has(resource), :out_of_turn)  // It has given its place up.
      }
    }
    :released(resource, user) => {
      ensure(world.resources[resource].borrowers.has(user), :out_of_turn)
      ensure(not world.resources[resource].dependents.has(user), :unrecorded_use)
    }
    :freed_place(resource, user) => {
      ensure(world.resources[resource].kept_for.has(user), :out_of_turn)
      ensure(is_withdrawn(plan, world, user), :unrelated_touched)
    }
    :moved(user, from, to) => {
      at = world.resources[user].rests_on.find(from) else fail Breach.out_of_turn
      ensure(not world.resources[user].rests_on.has(to), :incompatible)
      check_use(plan, world, Need { user, named: user.needs[at] }, from, to)
    }
    :made_permanent(resource) => {
      ensure(world.resources[resource].permanent_since is none, :out_of_turn)
      ensure(is_finished_work(plan, world, resource), :out_of_turn)
    }
    :earmarked(candidate, _) => ensure(world.resources[candidate].presence != :absent, :out_of_turn)
    :passed_over(candidate, _, _) =>
      ensure(world.resources[candidate].was_ever_unsound, :sound_passed_over)
    :closed(resource) => {
      ensure(world.resources[resource].presence == :open, :out_of_turn)
      ensure(is_withdrawn(plan, world, resource), :unrelated_touched)
      for user in world.resources[resource].dependents {
        ensure(
          user.owner is some(owner) and world.workflows[owner].status != :finished,
          :finish_undone,
        )
      }
    }
    :removed(resource) => {
      record = world.resources[resource]
      ensure(record.presence == :closing, :out_of_turn)
      ensure(record.dependents.is_empty() and record.borrowers.is_empty(), :removed_in_use)
    }
    :waiting(workflow) => {
      ensure(world.workflows[workflow].status == :running, :out_of_turn)
      ensure(is_its_turn(plan, world, workflow, none, now), :out_of_turn)
      ensure(plan.workflows[workflow].created().all(each => world.exists(each)), :out_of_turn)
      check_no_cancel_before(world, workflow, now)
    }
    :finished(workflow) => check_finish(plan, world, workflow, now)
    :unwinding(workflow, cause) => check_unwinding(plan, world, workflow, cause, now)
    :unwound(workflow) => {
      ensure(world.workflows[workflow].status is :unwinding(_), :out_of_turn)
      ensure(not plan.workflows[workflow].created().any(each => world.exists(each)), :left_behind)
    }
    :cancel_deferred(workflow) => {
      ensure(world.workflows[workflow].status == :waiting, :out_of_turn)
      ensure(is_cancel_due(world, workflow, now), :out_of_turn)
    }
    :canceled_too_late(workflow) => {
      ensure(world.workflows[workflow].status is :waiting | :finished, :out_of_turn)
      ensure(is_cancel_due(world, workflow, now), :out_of_turn)
      ensure(world.workflows[workflow].is_beneath_finished, :cancel_lost)
    }
  }
}

// Whether the steps before `step` are all done, waits included. None stands for the end.
fn is_its_turn(plan: Plan, world: World, workflow: WorkflowId, step: Step?, now: Time) -> Bool {
  turn = world.next_turn(plan, workflow)
  turn.step == step and turn.earliest_start <= now
}

fn is_cancel_due(world: World, workflow: WorkflowId, now: Time) -> Bool {
  world.workflows[workflow].first_cancel is some(time) and time <= now
}

// In a tie, either may come first.
fn check_no_cancel_before(world: World, workflow: WorkflowId, time: Time) {
  ensure(not is_cancel_due(world, workflow, time - 1), :cancel_lost)
}

fn has_ended(world: World, workflow: WorkflowId) -> Bool {
  world.workflows[workflow].status is :finished | :unwound(_)
}

fn is_finished_work(plan: Plan, world: World, resource: ResourceId) -> Bool {
  resource.owner is some(owner) and world.workflows[owner].status == :finished
}

fn is_withdrawn(plan: Plan, world: World, resource: ResourceId) -> Bool {
  resource.owner is some(owner) and world.workflows[owner].status is :unwinding(_) | :unwound(_)
}

fn has_tags_of(plan: Plan, base: ResourceId, named: ResourceId) -> Bool {
  named.tags.all(tag => base.tags.has(tag))
}

// Checks that `base` may meet a need, where `usual` would otherwise.
fn check_use(plan: Plan, world: World, need: Need, usual: ResourceId, base: ResourceId) {
  user = need.user
  ensure(world.resources[base].borrowers.has(user), :unrecorded_use)
  ensure(base.kind == usual.kind, :incompatible)
  ensure(not world.would_loop(user, base), :rests_on_itself)
  if base == usual { return }
  ensure(is_withdrawn(plan, world, usual), :unrelated_touched)
  ensure(not user.needs.has(base), :incompatible)
  ensure(has_tags_of(plan, base, need.named), :lacks_tag)
}

fn check_finish(plan: Plan, world: World, workflow: WorkflowId, now: Time) {
  ensure(world.workflows[workflow].status == :waiting, :out_of_turn)
  foundations = world.foundations(plan, workflow)
  for each in foundations {
    status = world.workflows[each].status
    ensure(status is not :unwinding(_) | :unwound(_), :finish_undone)
    ensure(status != :running, :finished_early)
    if not world.workflows[each].is_beneath_finished { check_no_cancel_before(world, each, now) }
  }

  // Only in a loop may it finish ahead of one that's to be canceled.
  cancelable = foundations.filter(each => world.workflows[each].first_cancel is not none)
  if cancelable.is_empty() { return }
  ensure(world.dependents_among(plan, workflow, foundations).has_all(cancelable), :finished_early)
}

fn check_unwinding(plan: Plan, world: World, workflow: WorkflowId, cause: Cause, now: Time) {
  status = world.workflows[workflow].status
  ensure(not world.workflows[workflow].is_beneath_finished, :finish_undone)
  ensure(status is :running | :waiting, :out_of_turn)
  if cause != :canceled { check_no_cancel_before(world, workflow, now) }

  match cause {
    :failed => ensure(is_its_turn(plan, world, workflow, :give_up, now), :unrelated_touched)
    :canceled => ensure(is_cancel_due(world, workflow, now), :unrelated_touched)
    :stranded(stranding) => check_stranding(plan, world, workflow, stranding)
  }
}

fn check_stranding(plan: Plan, world: World, workflow: WorkflowId, stranding: Stranding) {
  (user, named, lost) = (stranding.need.user, stranding.need.named, stranding.lost)
  at = user.needs.find(named) else fail Breach.unrelated_touched
  is_needed = if world.resources[user].presence == :absent {
    lost == named or world.resources[lost].borrowers.has(user)
  } else {
    world.resources[user].rests_on.get(at) == lost
  }

  ensure(user.owner == workflow and is_needed, :unrelated_touched)
  ensure(is_withdrawn(plan, world, lost), :unrelated_touched)
  ensure(not had_substitute(plan, world, stranding), :substitute_ignored)
  if stranding.first_full is some(full) {
    ensure(full.kind == named.kind and has_tags_of(plan, full, named), :false_reason)
    ensure(world.was_full_since(plan, full, withdrawn_in(plan, world, lost)), :false_reason)
  }
}

fn withdrawn_in(plan: Plan, world: World, lost: ResourceId) -> Era {
  culprit = lost.owner else panic("only a workflow's resource is withdrawn")
  world.workflows[culprit].unwinding_since
}

// A search takes time, so it only has to find what was open, with a free place, from before the
// failure until now. One that was rescued, or rests on one that was, only counts as sound from the
// next lull.
fn had_substitute(plan: Plan, world: World, stranding: Stranding) -> Bool {
  (user, named, lost) = (stranding.need.user, stranding.need.named, stranding.lost)
  failed_in = withdrawn_in(plan, world, lost)
  var borrowed = 0
  for at, record in world.resources.items {
    candidate = ResourceId(at)
    if record.presence != :open or record.opened_in >= failed_in { continue }
    if candidate.kind != lost.kind or user.needs.has(candidate) { continue }
    must_count = (record.sound_since is some(era) and era < failed_in)
      or (record.permanent_since is some(era) and era < failed_in)
      or (world.stacks[candidate].can_carry(world.stacks[user])
        and not world.may_have_rested_on(candidate, user))
    if not must_count or not has_tags_of(plan, candidate, named) { continue }
    if record.borrowers.has(user) {
      borrowed += 1
    } else if not world.was_full_since(plan, candidate, failed_in) {
      return true
    }
  }

  // Those that it has borrowed are only spoken for if it has as many other losses to make good.
  borrowed >= user.needs.count(need => need.kind == lost.kind and is_withdrawn(plan, world, need))
}
