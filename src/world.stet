// What an observer who sees every event knows. No node can see this. It's for the audit and the
// report, and so it's worked out from the script and the events alone.
import graph
import ./plan { Millis, Plan, ResourceId, Step, Time, WorkflowId }
import ./protocol { Cause, Event }
import ./stacks { Stack }

// How many workflows have begun to unwind. The audit has to know what came before a failure, which
// the clock can't say within a millisecond. So each unwinding begins a new era.
pub type Era = distinct Int

pub type Presence = absent | open | closing | removed

pub data ResourceRecord {
  presence: Presence,
  rests_on: List<ResourceId> = [],      // what meets each of its needs now
  dependents: Set<ResourceId> = Set(),  // the existing resources that rest on it
  borrowers: Set<ResourceId> = Set(),   // the users that its host has recorded
  kept_for: Set<ResourceId> = Set(),    // those that its host still has to keep a place for
  opened_in: Era = 0,
  freed_in: Era = 0,               // when it last ceased to be full
  permanent_since: Era? = none,    // when its host heard that its workflow had finished
  sound_since: Era? = 0,           // After a rescue, this is none until the news has got around.
  was_ever_unsound: Bool = false,  // It has been closed, or has rested on what was ever unsound.
}

// The two marks of unsoundness on a resource. One that's unsound now has both.
type Unsoundness = ever | now

pub type Status = running | waiting | finished | unwinding(Cause) | unwound(Cause)

pub data WorkflowRecord {
  first_cancel: Millis?,
  status: Status = :running,
  steps_seen: Size = 0,       // up to and including its latest `create`
  last_created_at: Time = 0,  // when that was, by the clock
  unwinding_since: Era = 0,
  was_canceled_too_late: Bool = false,
  is_beneath_finished: Bool = false,  // It has finished, or one that rests on it has.
}

pub type World {
  pub readonly resources: SideTable<ResourceId, ResourceRecord>,
  pub readonly workflows: SideTable<WorkflowId, WorkflowRecord>,
  pub readonly stacks: SideTable<ResourceId, Stack>,
  pub readonly removals: List<ResourceId> = [],    // in order
  sought: SideTable<ResourceId, Set<ResourceId>>,  // all that was ever lent to each, or earmarked
  rescued: List<ResourceId> = [],                  // those that have moved since the last lull
  era: Era = 0,
  is_in_order: Bool = true,  // Every use so far has passed `Stack.can_carry`.
}

pub fn World.new(plan: Plan) -> World {
  var resources: SideTable<ResourceId, ResourceRecord> = SideTable.filled_by(
    plan.resources,
    resource => {
      ResourceRecord { presence: if resource.owner is none { :open } else { :absent } }
    },
  )

  // This goes by the steps themselves, and not by the list that the hosts are given.
  for user: ResourceId, resource in plan.resources {
    for named in resource.needs {
      if named.limit is not none { resources[named].kept_for.add(user) }
    }
  }

  World {
    resources,
    workflows: SideTable.filled_by(plan.workflows, workflow => {
      WorkflowRecord { first_cancel: workflow.cancel_times.min() }
    }),
    stacks: stacks.measure(plan),
    sought: SideTable.filled(plan.resources, Set()),
  }
}

pub fn World.exists(self, resource: ResourceId) -> Bool {
  @resources[resource].presence is :open | :closing
}

pub fn World.is_full(self, plan: Plan, resource: ResourceId) -> Bool {
  record = @resources[resource]
  resource.limit is some(limit) and record.borrowers.size + record.kept_for.size >= limit.places
}

pub fn World.was_full_since(self, plan: Plan, resource: ResourceId, era: Era) -> Bool {
  @is_full(plan, resource) or @resources[resource].freed_in >= era
}

// Whether `user` would rest on itself, if it were put on `base`.
pub fn World.would_loop(self, user: ResourceId, base: ResourceId) -> Bool {
  // These two tests of the stacks only save time.
  if @is_in_order and @stacks[base].can_carry(@stacks[user]) { return false }
  beneath = graph.reachable([base], each => {
    @resources[each].rests_on.filter(next => @stacks[next].group == @stacks[user].group)
  })

  beneath.has(user)
}

// Whether all the uses so far, and the rescues that were begun, would together put `top` on `base`.
pub fn World.may_have_rested_on(self, top: ResourceId, base: ResourceId) -> Bool {
  graph.reachable([top], each => @sought[each].keys()).has(base)
}

// A workflow's next step that an observer can see, which is any but a `wait`. If `step` is none,
// there are no more.
pub data Turn { step: Step?, position: Size, earliest_start: Time }

pub fn World.next_turn(self, plan: Plan, workflow: WorkflowId) -> Turn {
  var position = @workflows[workflow].steps_seen
  var earliest_start = @workflows[workflow].last_created_at
  while workflow.steps.get(position) is some(:wait(length)) {
    position += 1
    earliest_start += length
  }

  Turn { step: workflow.steps.get(position), position, earliest_start }
}

// A workflow and all that it rests on, directly or through others. Those that are beneath a
// finished one already are left out, so that a run visits each only once.
pub fn World.foundations(self, plan: Plan, workflow: WorkflowId) -> Set<WorkflowId> {
  graph.reachable([workflow], user => {
    bases = plan.workflows[user].created().flat_map(resource => copy @resources[resource].rests_on)
    bases.filter_map(base => base.owner).filter(owner => not @workflows[owner].is_beneath_finished)
  })
}

// A workflow and all that rest on it, directly or through others, without leaving `among`.
pub fn World.dependents_among(
  self,
  plan: Plan,
  workflow: WorkflowId,
  among: Set<WorkflowId>,
) -> Set<WorkflowId> {
  graph.reachable([workflow], base => {
    users =
      plan.workflows[base].created().flat_map(resource => @resources[resource].dependents.keys())
    users.filter_map(user => user.owner).filter(owner => among.has(owner))
  })
}

// The event has to have passed the audit.
pub fn World.apply(edit self, plan: Plan, event: Event, now: Time) {
  match event {
    :created(resource, rests_on) => {
      edit record = @resources[resource]
      record.presence = :open
      record.rests_on = rests_on
      record.opened_in = @era
      for base in rests_on { @put_on(base, resource) }

      owner = resource.owner else panic("the audit checks each create")
      @workflows[owner].steps_seen = @next_turn(plan, owner).position + 1
      @workflows[owner].last_created_at = now
    }
    :lent(resource, user) => {
      @resources[resource].borrowers.add(user)
      @resources[resource].kept_for.swap_remove(user)
      @sought[user].add(resource)
    }
    :earmarked(candidate, user) => @sought[user].add(candidate)
    :passed_over(_, _, _) => {}
    :released(resource, user) => {
      if @is_full(plan, resource) { @resources[resource].freed_in = @era }
      @resources[resource].borrowers.swap_remove(user)
    }
    :freed_place(resource, user) => {
      if @is_full(plan, resource) { @resources[resource].freed_in = @era }
      @resources[resource].kept_for.swap_remove(user)
    }
    :moved(user, from, to) => {
      at = @resources[user].rests_on.find(from) else panic("the audit checks each move")
      @resources[user].rests_on[at] = to
      @resources[from].dependents.swap_remove(user)
      @put_on(to, user)
      @rescued.push(user)
    }
    :made_permanent(resource) => @resources[resource].permanent_since = @era
    :closed(resource) => {
      @resources[resource].presence = :closing
      @mark_unsound(resource, :now)
    }
    :removed(resource) => {
      @resources[resource].presence = :removed
      for base in replace(edit @resources[resource].rests_on, []) {
        @resources[base].dependents.swap_remove(resource)
      }

      @removals.push(resource)
    }
    :waiting(workflow) => @workflows[workflow].status = :waiting
    :finished(workflow) => {
      @workflows[workflow].status = :finished
      for each in @foundations(plan, workflow) { @workflows[each].is_beneath_finished = true }
    }
    :unwinding(workflow, cause) => {
      @era += 1
      @workflows[workflow].status = :unwinding(cause)
      @workflows[workflow].unwinding_since = @era
    }
    :unwound(workflow) => {
      :unwinding(cause) = @workflows[workflow].status else panic("the audit checks each ending")
      @workflows[workflow].status = :unwound(cause)
    }
    :cancel_deferred(_) => {}
    :canceled_too_late(workflow) => @workflows[workflow].was_canceled_too_late = true
  }
}

// No message is on its way, so the news of every rescue so far has got around.
pub fn World.note_lull(edit self) {
  while @rescued.pop() is some(resource) {
    record = @resources[resource]
    if record.presence == :open
        and record.sound_since is none
        and record.rests_on.all(base => @resources[base].sound_since is not none) {
      @rescued.extend(record.dependents.keys())
      @resources[resource].sound_since = @era
    }
  }
}

fn World.put_on(edit self, base: ResourceId, user: ResourceId) {
  @resources[base].dependents.add(user)
  if not @stacks[base].can_carry(@stacks[user]) { @is_in_order = false }
  if @resources[base].is_marked(:now) {
    @mark_unsound(user, :now)
  } else if @resources[base].is_marked(:ever) {
    @mark_unsound(user, :ever)
  }
}

// Marks a resource, and all that rests on it. Whatever is above a marked resource is marked
// already, so the search stops at those.
fn World.mark_unsound(edit self, resource: ResourceId, mark: Unsoundness) {
  if @resources[resource].is_marked(mark) { return }
  above = graph.reachable([resource], base => {
    @resources[base].dependents.keys().filter(user => not @resources[user].is_marked(mark))
  })

  for each in above {
    @resources[each].was_ever_unsound = true
    if mark == :now { @resources[each].sound_since = none }
  }
}

fn ResourceRecord.is_marked(self, mark: Unsoundness) -> Bool {
  match mark {
    :ever => @was_ever_unsound
    :now => @sound_since is none
  }
}
