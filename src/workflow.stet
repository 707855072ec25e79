// The rules that a service follows for a workflow that it coordinates: run the steps in order, then
// wait until nothing that it relies on can fail, or else undo them all. The waiting is in
// exchange.stet.
part exchange

import ./asking { Asking }
import ./cancel { Cancel }
import ./giving { Giving }
import ./plan { Plan, ResourceId, Time, WorkflowId }
import ./promises { Promise }
import ./protocol { Cause, Effects, Need, Notice, Reply }
import ./step { StepState }

pub type Stage =
  | running
  | waiting  // Its steps are done, so only a cancel or another's failure can unwind it.
  | finished
  | unwinding
  | unwound

pub type Workflow {
  id: WorkflowId,
  pub readonly stage: Stage = :running,
  steps: Map<ResourceId, StepState>,
  next_step: Size = 0,
  cancel: Cancel,
  asking: Asking,
  giving: Giving,
  is_locked_in: Bool = false,  // Another has finished on its promise, so nothing can unwind it.
}
  claim every resource, step in @steps { step.resource == resource }
  claim @asking.promises.owner == @id and @giving.maker == @id
  claim if @stage == :finished { @asking.promises.missing.is_empty() }

  // It gives no promise while it could still fail by itself.
  claim if @stage == :running {
    @giving.latest is none
      and @cancel.holders.is_empty()
      and @cancel.stage == :idle
      and not @is_locked_in
  }

  // It doesn't finish with a cancel unanswered.
  claim if @stage == :finished or @is_locked_in { @cancel.stage == :idle }
  claim every method { may_follow(old @stage, @stage) }
  claim every method { @cancel.earliest == old @cancel.earliest }

// A finished workflow stays finished, and one that has begun to unwind never finishes.
spec fn may_follow(before: Stage, after: Stage) -> Bool {
  match before {
    :running => true
    :waiting => after != :running
    :unwinding => after is :unwinding | :unwound
    :finished | :unwound => after == before
  }
}

// What the helpers of `handle` keep to, once it has heeded the cancel. That stands as it did
// `before`, no holder and no event is forgotten, and all that's been said since `earlier` is true.
spec fn Workflow.speaks_truly(self, before: Workflow, earlier: Effects, effects: Effects) -> Bool {
  @cancel.stage == before.cancel.stage
    and @is_locked_in == before.is_locked_in
    and @cancel.holders.has_all(before.cancel.holders)
    and (every event in earlier.events { effects.events.has(event) })
    and @tells_hosts_truly(before.stage, earlier, effects)
    and @promises_soundly(before.giving.latest, earlier, effects)
    and @accounts_truly(earlier, effects)
}

// Whether a cancel is due when `notice` comes, and isn't known to be too late.
spec fn Workflow.faces_cancel(self, notice: Notice, now: Time) -> Bool {
  @stage is :running | :waiting and not @is_locked_in and match @cancel.stage {
    :idle => notice is :cancel or (@cancel.earliest is some(time) and time < now)
    :due | :deferred => true
  }
}

// Whether `notice` shows that nobody will finish on what `holder` has been promised.
spec fn frees_from(notice: Notice, holder: WorkflowId) -> Bool {
  notice == :let_go(holder) or notice is :for_step(_, _)
}

spec fn Workflow.must_yield_to_cancel(self, notice: Notice, now: Time) -> Bool {
  @faces_cancel(notice, now) and every holder in @cancel.holders { frees_from(notice, holder) }
}

// Whether the steps that have asked for their resources still hold all that they did `before`,
// except what `notice` shows that one of them has left.
spec fn Workflow.keeps_holds(self, before: Workflow, notice: Notice) -> Bool {
  every resource, step in before.steps {
    every base: ResourceId {
      if step.stage != :borrowing and step.holds(base) {
        (@steps.get(resource) is some(now) and now.holds(base))
          or (notice is :for_step(to, reply) and to == resource and step.has_left(base, reply))
      }
    }
  }
}

// Whether all that it has released since `earlier` are holds that its steps have given up.
spec fn Workflow.releases_safely(self, earlier: Effects, effects: Effects) -> Bool {
  every message in effects.messages {
    if message is :to_host(_, :release(base, user)) {
      earlier.messages.has(message) or (@steps.get(user) is some(step) and not step.holds(base))
    }
  }
}

spec fn sends_no_release(earlier: Effects, effects: Effects) -> Bool {
  every message in effects.messages {
    earlier.messages.has(message) or message is not :to_host(_, :release(_, _))
  }
}

// Whether, since `earlier`, it has asked to undo only its own resources, or to free their places,
// and only as it began to unwind, and to make permanent only its own and only once it has finished.
spec fn Workflow.tells_hosts_truly(
  self,
  before: Stage,
  earlier: Effects,
  effects: Effects,
) -> Bool {
  every message in effects.messages {
    earlier.messages.has(message) or match message {
      :to_host(_, :undo(resource) | :free_place(Need { user: resource, .. })) => {
        @steps.has(resource) and before is :running | :waiting and @stage is :unwinding | :unwound
      }
      :to_host(_, :make_permanent(resource)) => @steps.has(resource) and @stage == :finished
      else => true
    }
  }
}

spec fn Workflow.is_about_to_fail(self, plan: Plan) -> Bool {
  @stage == :running
    and plan.workflows.get(Int(@id)) is some(own)
    and own.steps.get(@next_step) == :give_up
}

spec fn Workflow.is_stranded_by(self, plan: Plan, resource: ResourceId, reply: Reply) -> Bool {
  @steps.get(resource) is some(step) and step.is_last_refusal(plan, reply)
}

pub fn Workflow.start(plan: Plan, id: WorkflowId, edit effects: Effects) -> Workflow {
  claim every now: Time {
    result.cancel.is_before(now) == any time in plan.workflows[id].cancel_times { time < now }
  }

  effects.notify(id, :wake)
  for time in id.cancel_times { effects.notify_after(time, id, :cancel) }

  steps = Map.of(plan.workflows[id].created(), resource => (resource, StepState.new(resource)))
  Workflow {
    id,
    steps,
    asking: Asking.new(id),
    giving: Giving.new(id),
    cancel: Cancel.new(id.cancel_times),
  }
}

pub fn Workflow.handle(edit self, plan: Plan, notice: Notice, now: Time, edit effects: Effects) {
  // Once a cancel's time has passed, a running workflow gets no further, whatever it hears first.
  claim if old @stage == :running and @cancel.is_before(now) {
    @stage is :unwinding | :unwound and @next_step == old @next_step
  }

  // A cancel stops a workflow that's running. If it's waiting, it doesn't finish any more, unless
  // it hears that another has finished on its promise.
  claim if notice is :cancel and old @stage == :running { @stage is :unwinding | :unwound }
  claim if (old self).faces_cancel(notice, now) and notice is not :relied_on {
    @stage != :finished and @cancel.stage is :due | :deferred
  }

  claim if @is_locked_in { old @is_locked_in or notice is :relied_on }

  // A cancel unwinds it, is reported as too late, or is still owed one of those answers.
  claim if notice is :cancel or old @cancel.stage == :deferred {
    @stage is :unwinding | :unwound
      or effects.events.has(:canceled_too_late(@id))
      or (@stage == :waiting and @cancel.stage == :deferred)
  }

  // It forgets no holder that may still finish on its promise.
  claim every holder in old @cancel.holders {
    @cancel.holders.has(holder) or frees_from(notice, holder)
  }

  claim @accounts_truly(old effects, effects)

  // It isn't unwound by an eviction alone, or by another workflow's asking or promising.
  claim if notice is :for_step(_, :evicted(_)) | :ask_promise(_, _) | :promise(_) {
    @stage == old @stage or @stage == :finished or (old self).must_yield_to_cancel(notice, now)
  }

  // With no holder left, a cancel that's due unwinds it, and is given as the reason, whatever else
  // the message would have led to.
  claim if (old self).must_yield_to_cancel(notice, now) {
    @stage is :unwinding | :unwound and effects.events.has(:unwinding(@id, :canceled))
  }

  // Only a cancel, its own `fail` or the refusal that strands a step unwinds it.
  claim if old @stage is :running | :waiting and @stage is :unwinding | :unwound {
    (old self).must_yield_to_cancel(notice, now)
      or (old self).is_about_to_fail(plan)
      or (notice is :for_step(resource, reply) and (old self).is_stranded_by(plan, resource, reply))
  }

  // It adds no release to its steps' own, and makes none of them forget a hold.
  claim @keeps_holds(old self, notice) and @releases_safely(old effects, effects)

  // It withdraws its resources, and frees their places, only as it begins to unwind, and never
  // again.
  claim @tells_hosts_truly(old @stage, old effects, effects)

  // While it waits, and when it finishes, its own promise is up to date.
  claim if old @stage == :running or (old @stage == :waiting and (old self).names_its_bases(plan)) {
    if @stage is :waiting | :finished { @names_its_bases(plan) }
  }

  claim @promises_soundly(old @giving.latest, old effects, effects)

  // What it has gathered from others is what they sent.
  claim every from, kept in @asking.promises.latest {
    from == @id or (old @asking.promises.latest).get(from) == kept or notice == :promise(kept)
  }

  if @stage is :running | :waiting { @heed_cancel(plan, notice, now, edit effects) }

  match notice {
    :for_step(resource, reply) => @pass_to_step(plan, resource, reply, edit effects)
    :wake => if @stage == :running { @run_next_step(plan, edit effects) }
    :cancel => @answer_cancel(edit effects)
    :ask_promise(asker, may_span_layers) => @answer_ask(plan, asker, may_span_layers, edit effects)
    :follow(follower) => @answer_follow(follower, edit effects)
    :promise(promise) => @take_promise(plan, promise, edit effects)
    :held_back(by) => @note_held_back(plan, by, edit effects)
    :detour => @note_detour(plan, edit effects)
    :let_go(holder) => @giving.drop_asker(holder)  // `heed_cancel` has done the rest.
    :relied_on => @lock_in(plan, edit effects)
  }
}

// Unwinds the workflow if a cancel is due, and nobody can have finished on its promise.
fn Workflow.heed_cancel(edit self, plan: Plan, notice: Notice, now: Time, edit effects: Effects) {
  require @stage is :running | :waiting

  @cancel.drop_holders(notice)
  if @is_locked_in or not @cancel.is_due(notice, now) { return }
  if @cancel.holders.is_empty() { @unwind(plan, :canceled, edit effects) }
  @cancel.mark_due()
}

// If the cancel could unwind the workflow, `heed_cancel` has done that already.
fn Workflow.answer_cancel(edit self, edit effects: Effects) {
  if @stage == :finished or @is_locked_in {
    effects.report(:canceled_too_late(@id))
  } else if @stage == :waiting {
    @cancel.defer()
    effects.report(:cancel_deferred(@id))
  }
}

fn Workflow.run_next_step(edit self, plan: Plan, edit effects: Effects) {
  require @stage == :running
  claim if @stage is :unwinding | :unwound { (old self).is_about_to_fail(plan) }
  claim sends_no_release(old effects, effects)
  claim every resource, step in old @steps {
    @steps.get(resource) is some(now)
      and (step.stage == :planned or every base: ResourceId { now.holds(base) == step.holds(base) })
  }

  claim if @stage is :waiting | :finished { @names_its_bases(plan) }
  claim @speaks_truly(old self, old effects, effects)
  claim @has_same_news_as(old self)

  step = plan.workflows[@id].steps.get(@next_step) else {
    @stage = :waiting
    effects.report(:waiting(@id))
    @renew_own_promise(plan, edit effects)
    return
  }

  @next_step += 1
  match step {
    :create(resource) => @steps[resource].begin(plan, edit effects)
    :wait(delay) => effects.notify_after(delay, @id, :wake)
    :give_up => @unwind(plan, :failed, edit effects)
  }
}

fn Workflow.pass_to_step(
  edit self,
  plan: Plan,
  resource: ResourceId,
  reply: Reply,
  edit effects: Effects,
) {
  claim if reply is :evicted(_) { @stage == old @stage }
  claim if old @stage is :running | :waiting and @stage is :unwinding | :unwound {
    (old self).is_about_to_fail(plan) or (old self).is_stranded_by(plan, resource, reply)
  }

  claim @keeps_holds(old self, :for_step(resource, reply))
  claim @releases_safely(old effects, effects)
  claim if old @stage == :running or (old @stage == :waiting and (old self).names_its_bases(plan)) {
    if @stage is :waiting | :finished { @names_its_bases(plan) }
  }

  claim @speaks_truly(old self, old effects, effects)
  claim @has_same_news_as(old self)

  news = @steps[resource].handle(plan, reply, edit effects) else return
  match news {
    :done => @run_next_step(plan, edit effects)
    :moved => if @stage == :waiting { @renew_own_promise(plan, edit effects) }
    :stranded(stranding) => {
      // Without this step, the proof takes a long search.
      prove (old self).is_stranded_by(plan, resource, reply)
      @unwind(plan, :stranded(stranding), edit effects)
    }
    :undone => @end_if_undone(edit effects)
  }
}

// All the steps are undone at once, and their hosts find the order: each waits for its users.
fn Workflow.unwind(edit self, plan: Plan, cause: Cause, edit effects: Effects) {
  require @stage is :running | :waiting
  claim @stage is :unwinding | :unwound and effects.events.has(:unwinding(@id, cause))
  claim every resource, step in old @steps {
    @steps.get(resource) is some(now) and now.is_undoing(step)
  }

  claim identical(self, Workflow { ..old self, steps: @steps, stage: @stage })
  claim every message in effects.messages {
    (old effects.messages).has(message)
      or (message is :to_host(_, :undo(resource)) and @steps.has(resource))
      or (message is :to_host(_, :free_place(need)) and @steps.has(need.user))
      or (message is :to_workflow(_, :let_go(holder)) and holder == @id)
  }

  @stage = :unwinding
  effects.report(:unwinding(@id, cause))
  for _, edit step in @steps { step.undo(plan, edit effects) }
  @asking.account_for_all(has_finished: false, edit effects)
  @end_if_undone(edit effects)
}

fn Workflow.end_if_undone(edit self, edit effects: Effects) {
  require @stage == :unwinding

  if @steps.all((_, step) => step.stage == :undone) {
    @stage = :unwound
    effects.report(:unwound(@id))
  }
}
