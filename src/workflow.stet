// The rules that a service follows for a workflow that it coordinates: run the steps in order, then
// wait until nothing that it relies on can fail, or else undo them all.
import ./cancel { Cancel }
import ./giving { Giving }
import ./plan { Plan, ResourceId, Time, WorkflowId }
import ./promises { Promise, Promises }
import ./protocol { Cause, Effects, Need, Notice, Reply }
import ./step { StepState }

pub type Stage =
  | running
  | waiting  // Its steps are done, so only a cancel or another's failure can unwind it.
  | finished
  | unwinding
  | unwound

// How many more promises a workflow asks for at each answer. It's more than one so that the asks
// under way multiply, and a long list takes few round trips. It's small so that few are wasted if
// an answer holds the workflow back. Any small number would do, but another changes the packets
// sent.
const asks_per_answer = 4

pub type Workflow {
  id: WorkflowId,
  steps: Map<ResourceId, StepState>,
  promises: Promises,
  giving: Giving,
  pub readonly stage: Stage = :running,
  cancel: Cancel,
  is_locked_in: Bool = false,  // Another has finished on its promise, so nothing can unwind it.
  next_step: Size = 0,
  asked: Set<WorkflowId> = Set(),
  may_span_layers: Bool = false,   // It, or one above it, was rescued onto a higher layer.
  paused_for: WorkflowId? = none,  // the latest that it has stopped asking to wait for
}
  claim every resource, step in @steps { step.resource == resource }
  claim @promises.owner == @id and @giving.maker == @id
  claim if @stage == :finished { @promises.missing.is_empty() }

  // It gives no promise while it could still fail by itself.
  claim if @stage == :running {
    @giving.latest is none
      and @cancel.holders.is_empty()
      and @cancel.stage == :idle
      and not @is_locked_in
  }

  // It doesn't finish with a cancel unanswered.
  claim if @stage == :finished or @is_locked_in { @cancel.stage == :idle }
  claim every method { may_follow(old @stage, @stage) }
  claim every method { @cancel.earliest == old @cancel.earliest }

// A finished workflow stays finished, and one that has begun to unwind never finishes.
spec fn may_follow(before: Stage, after: Stage) -> Bool {
  match before {
    :running => true
    :waiting => after != :running
    :unwinding => after is :unwinding | :unwound
    :finished | :unwound => after == before
  }
}

// Whether its own promise names the owner of everything that its resources rest on.
spec fn Workflow.names_its_bases(self, plan: Plan) -> Bool {
  own = @promises.latest.get(@id) else return false
  every _, step in @steps {
    every base: ResourceId {
      if step.rests_on(base) and owner_of(plan, base) is some(owner) { own.relies_on.has(owner) }
    }
  }
}

spec fn owner_of(plan: Plan, resource: ResourceId) -> WorkflowId? {
  plan.resources.get(Int(resource))?.owner
}

// Whether the promise is backed by those that it has gathered, or by word that a finished workflow
// rests on it.
spec fn Workflow.may_promise(self, promise: Promise) -> Bool {
  @promises.backs(promise)
    or (@is_locked_in and promise.from == @id and promise.relies_on.is_empty())
}

// Whether it shares, and has sent since `earlier`, no promise but the one that it had `shared`, and
// those that it may make.
spec fn Workflow.promises_soundly(
  self,
  shared: Promise?,
  earlier: Effects,
  effects: Effects,
) -> Bool {
  (@giving.latest == shared or (@giving.latest is some(summary) and @may_promise(summary)))
    and every message in effects.messages {
      if message is :to_workflow(_, :promise(promise)) {
        earlier.messages.has(message) or promise == shared or @may_promise(promise)
      }
    }
}

// Whether, since `earlier`, it has counted as a holder everyone that it has given a promise that a
// cancel could break, and has only given a true account of the promises that it holds itself.
spec fn Workflow.accounts_truly(self, earlier: Effects, effects: Effects) -> Bool {
  every message in effects.messages {
    earlier.messages.has(message) or match message {
      :to_workflow(to, :promise(_)) => {
        @cancel.stage == :idle
          and (@stage == :finished or @cancel.earliest is none or @cancel.holders.has(to))
      }
      :to_workflow(to, :relied_on) => @stage == :finished and @promises.group.has(to)
      :to_workflow(to, :let_go(holder)) => {
        holder == @id
          and (@stage is :unwinding | :unwound
            or (@stage == :finished and not @promises.group.has(to)))
      }
      else => true
    }
  }
}

// Whether its cancel stands as it did `before`, and it has forgotten no holder.
spec fn Workflow.keeps_cancel(self, before: Workflow) -> Bool {
  @cancel.stage == before.cancel.stage
    and @is_locked_in == before.is_locked_in
    and @cancel.holders.has_all(before.cancel.holders)
}

// Whether a cancel is due when `notice` comes, and isn't known to be too late.
spec fn Workflow.faces_cancel(self, notice: Notice, now: Time) -> Bool {
  @stage is :running | :waiting and not @is_locked_in and match @cancel.stage {
    :idle => notice is :cancel or (@cancel.earliest is some(time) and time < now)
    :due | :deferred => true
  }
}

// Whether `notice` shows that nobody will finish on what `holder` has been promised.
spec fn frees_from(notice: Notice, holder: WorkflowId) -> Bool {
  notice == :let_go(holder) or notice is :for_step(_, _)
}

spec fn Workflow.must_yield_to_cancel(self, notice: Notice, now: Time) -> Bool {
  @faces_cancel(notice, now) and every holder in @cancel.holders { frees_from(notice, holder) }
}

spec fn Workflow.has_same_news_as(self, before: Workflow) -> Bool {
  every from, kept in @promises.latest { from == @id or before.promises.latest.get(from) == kept }
}

// Whether the steps that have asked for their resources still hold all that they did `before`,
// except what `notice` shows that one of them has left.
spec fn Workflow.keeps_holds(self, before: Workflow, notice: Notice) -> Bool {
  every resource, step in before.steps {
    every base: ResourceId {
      if step.stage != :borrowing and step.holds(base) {
        (@steps.get(resource) is some(now) and now.holds(base))
          or (notice is :for_step(to, reply) and to == resource and step.has_left(base, reply))
      }
    }
  }
}

// Whether all that it has released since `earlier` are holds that its steps have given up.
spec fn Workflow.releases_safely(self, earlier: Effects, effects: Effects) -> Bool {
  every message in effects.messages {
    if message is :to_host(_, :release(base, user)) {
      earlier.messages.has(message) or (@steps.get(user) is some(step) and not step.holds(base))
    }
  }
}

spec fn sends_no_release(earlier: Effects, effects: Effects) -> Bool {
  every message in effects.messages {
    earlier.messages.has(message) or message is not :to_host(_, :release(_, _))
  }
}

// Whether, since `earlier`, it has asked to undo only its own resources, or to free their places,
// and only as it began to unwind, and to make permanent only its own and only once it has finished.
spec fn Workflow.tells_hosts_truly(
  self,
  before: Stage,
  earlier: Effects,
  effects: Effects,
) -> Bool {
  every message in effects.messages {
    earlier.messages.has(message) or match message {
      :to_host(_, :undo(resource) | :free_place(Need { user: resource, .. })) => {
        @steps.has(resource) and before is :running | :waiting and @stage is :unwinding | :unwound
      }
      :to_host(_, :make_permanent(resource)) => @steps.has(resource) and @stage == :finished
      else => true
    }
  }
}

spec fn Workflow.is_about_to_fail(self, plan: Plan) -> Bool {
  @stage == :running
    and plan.workflows.get(Int(@id)) is some(own)
    and own.steps.get(@next_step) == :give_up
}

spec fn Workflow.is_stranded_by(self, plan: Plan, resource: ResourceId, reply: Reply) -> Bool {
  @steps.get(resource) is some(step) and step.is_last_refusal(plan, reply)
}

pub fn Workflow.start(plan: Plan, id: WorkflowId, edit effects: Effects) -> Workflow {
  claim every now: Time {
    result.cancel.is_before(now) == any time in plan.workflows[id].cancel_times { time < now }
  }

  effects.notify(id, :wake)
  for time in id.cancel_times { effects.notify_after(time, id, :cancel) }

  steps = Map.of(plan.workflows[id].created(), resource => (resource, StepState.new(resource)))
  Workflow {
    id,
    steps,
    promises: Promises.new(id),
    giving: Giving.new(id),
    cancel: Cancel.new(id.cancel_times),
  }
}

pub fn Workflow.handle(edit self, plan: Plan, notice: Notice, now: Time, edit effects: Effects) {
  // Once a cancel's time has passed, a running workflow gets no further, whatever it hears first.
  claim if old @stage == :running and @cancel.is_before(now) {
    @stage is :unwinding | :unwound and @next_step == old @next_step
  }

  // A cancel stops a workflow that's running. If it's waiting, it doesn't finish any more, unless
  // it hears that another has finished on its promise.
  claim if notice is :cancel and old @stage == :running { @stage is :unwinding | :unwound }
  claim if (old self).faces_cancel(notice, now) and notice is not :relied_on {
    @stage != :finished and @cancel.stage is :due | :deferred
  }

  claim if @is_locked_in { old @is_locked_in or notice is :relied_on }

  // A cancel unwinds it, is reported as too late, or is still owed one of those answers.
  claim if notice is :cancel or old @cancel.stage == :deferred {
    @stage is :unwinding | :unwound
      or effects.events.has(:canceled_too_late(@id))
      or (@stage == :waiting and @cancel.stage == :deferred)
  }

  // It forgets no holder that may still finish on its promise.
  claim every holder in old @cancel.holders {
    @cancel.holders.has(holder) or frees_from(notice, holder)
  }

  claim @accounts_truly(old effects, effects)

  // It isn't unwound by an eviction alone, or by another workflow's asking or promising.
  claim if notice is :for_step(_, :evicted(_)) | :ask_promise(_, _) | :promise(_) {
    @stage == old @stage or @stage == :finished or (old self).must_yield_to_cancel(notice, now)
  }

  // With no holder left, a cancel that's due unwinds it, and is given as the reason, whatever else
  // the message would have led to.
  claim if (old self).must_yield_to_cancel(notice, now) {
    @stage is :unwinding | :unwound and effects.events.has(:unwinding(@id, :canceled))
  }

  // Only a cancel, its own `fail` or the refusal that strands a step unwinds it.
  claim if old @stage is :running | :waiting and @stage is :unwinding | :unwound {
    (old self).must_yield_to_cancel(notice, now)
      or (old self).is_about_to_fail(plan)
      or (notice is :for_step(resource, reply) and (old self).is_stranded_by(plan, resource, reply))
  }

  // It adds no release to its steps' own, and makes none of them forget a hold.
  claim @keeps_holds(old self, notice) and @releases_safely(old effects, effects)

  // It withdraws its resources, and frees their places, only as it begins to unwind, and never
  // again.
  claim @tells_hosts_truly(old @stage, old effects, effects)

  // While it waits, and when it finishes, its own promise is up to date.
  claim if old @stage == :running or (old @stage == :waiting and (old self).names_its_bases(plan)) {
    if @stage is :waiting | :finished { @names_its_bases(plan) }
  }

  claim @promises_soundly(old @giving.latest, old effects, effects)

  // What it has gathered from others is what they sent.
  claim every from, kept in @promises.latest {
    from == @id or (old @promises.latest).get(from) == kept or notice == :promise(kept)
  }

  if @stage is :running | :waiting { @heed_cancel(plan, notice, now, edit effects) }

  match notice {
    :for_step(resource, reply) => @pass_to_step(plan, resource, reply, edit effects)
    :wake => if @stage == :running { @run_next_step(plan, edit effects) }
    :cancel => @answer_cancel(edit effects)
    :let_go(holder) => @giving.drop_asker(holder)  // `heed_cancel` has done the rest.
    :relied_on => @lock_in(plan, edit effects)
    :ask_promise(asker, may_span_layers) => @answer_ask(plan, asker, may_span_layers, edit effects)
    :held_back(by) => if not @promises.missing.has(by) {
      @asked.swap_remove(by)  // It won't say so again, unless it's asked again.
    } else if @stage == :waiting {
      @paused_for = by
      @finish_or_promise(plan, edit effects)
    }
    :detour => {
      @giving.note_detour(plan, @stage == :waiting, edit @cancel, edit effects)
      if @stage == :waiting { @finish_or_promise(plan, edit effects) }
    }
    :follow(follower) => {
      @giving.add_follower(follower)
      if @stage == :finished { @giving.give_after_finish(follower, edit effects) }
    }
    :promise(promise) => {
      if promise.from == @id { panic("a workflow never asks for its own promise") }
      match @stage {
        :running => panic("a workflow asks for no promise until its steps are done")
        :waiting => @gather(plan, promise, edit effects)
        :finished | :unwinding | :unwound => @tell_maker_of(promise, edit effects)
      }
    }
  }
}

fn Workflow.answer_ask(
  edit self,
  plan: Plan,
  asker: WorkflowId,
  may_span_layers: Bool,
  edit effects: Effects,
) {
  claim @next_step == old @next_step and (@stage == old @stage or @stage == :finished)
  claim @stage == old @stage or (old @stage == :waiting and not @cancel.is_pending())
  claim identical(@steps, old @steps) and identical(@promises, old @promises)
  claim every event in old effects.events { effects.events.has(event) }
  claim sends_no_release(old effects, effects)
  claim @tells_hosts_truly(old @stage, old effects, effects)
  claim @promises_soundly(old @giving.latest, old effects, effects)
  claim @keeps_cancel(old self) and @accounts_truly(old effects, effects)

  @giving.add_asker(asker, edit effects)
  if @stage == :finished {
    @giving.give_after_finish(asker, edit effects)
  } else {
    @giving.give_or_hold_back(plan, asker, edit @cancel, edit effects)
  }

  if may_span_layers and not @may_span_layers and @stage is :running | :waiting {
    @span_layers(plan, edit effects)
    if @stage == :waiting { @finish_or_promise(plan, edit effects) }
  }
}

// Unwinds the workflow if a cancel is due, and nobody can have finished on its promise.
fn Workflow.heed_cancel(edit self, plan: Plan, notice: Notice, now: Time, edit effects: Effects) {
  require @stage is :running | :waiting

  @cancel.drop_holders(notice)
  if @is_locked_in or not @cancel.is_due(notice, now) { return }
  if @cancel.holders.is_empty() { @unwind(plan, :canceled, edit effects) }
  @cancel.mark_due()
}

// If the cancel could unwind the workflow, `heed_cancel` has done that already.
fn Workflow.answer_cancel(edit self, edit effects: Effects) {
  if @stage == :finished or @is_locked_in {
    effects.report(:canceled_too_late(@id))
  } else if @stage == :waiting {
    @cancel.defer()
    effects.report(:cancel_deferred(@id))
  }
}

// Another has finished on its promise, so any cancel is too late, and it can say that it's safe.
fn Workflow.lock_in(edit self, plan: Plan, edit effects: Effects) {
  if @stage is not :waiting | :finished { panic("nobody finishes on what could be unwound") }
  if @is_locked_in { return }
  if @cancel.dismiss() { effects.report(:canceled_too_late(@id)) }
  @is_locked_in = true
  if @stage == :waiting {
    @giving.replace_promise(plan, [], edit @cancel, edit effects)
    @finish_or_promise(plan, edit effects)
  }
}

fn Workflow.run_next_step(edit self, plan: Plan, edit effects: Effects) {
  require @stage == :running
  claim if @stage is :unwinding | :unwound { (old self).is_about_to_fail(plan) }
  claim every event in old effects.events { effects.events.has(event) }
  claim sends_no_release(old effects, effects)
  claim @tells_hosts_truly(old @stage, old effects, effects)
  claim every resource, step in old @steps {
    @steps.get(resource) is some(now)
      and (step.stage == :planned or every base: ResourceId { now.holds(base) == step.holds(base) })
  }

  claim if @stage is :waiting | :finished { @names_its_bases(plan) }
  claim @promises_soundly(old @giving.latest, old effects, effects)
  claim @keeps_cancel(old self) and @accounts_truly(old effects, effects)
  claim @has_same_news_as(old self)

  step = plan.workflows[@id].steps.get(@next_step) else {
    @stage = :waiting
    effects.report(:waiting(@id))
    @renew_own_promise(plan, edit effects)
    return
  }

  @next_step += 1
  match step {
    :create(resource) => @steps[resource].begin(plan, edit effects)
    :wait(delay) => effects.notify_after(delay, @id, :wake)
    :give_up => @unwind(plan, :failed, edit effects)
  }
}

fn Workflow.pass_to_step(
  edit self,
  plan: Plan,
  resource: ResourceId,
  reply: Reply,
  edit effects: Effects,
) {
  claim if reply is :evicted(_) { @stage == old @stage }
  claim every event in old effects.events { effects.events.has(event) }
  claim if old @stage is :running | :waiting and @stage is :unwinding | :unwound {
    (old self).is_about_to_fail(plan) or (old self).is_stranded_by(plan, resource, reply)
  }

  claim @keeps_holds(old self, :for_step(resource, reply))
  claim @releases_safely(old effects, effects)
  claim @tells_hosts_truly(old @stage, old effects, effects)
  claim if old @stage == :running or (old @stage == :waiting and (old self).names_its_bases(plan)) {
    if @stage is :waiting | :finished { @names_its_bases(plan) }
  }

  claim @promises_soundly(old @giving.latest, old effects, effects)
  claim @keeps_cancel(old self) and @accounts_truly(old effects, effects)
  claim @has_same_news_as(old self)

  news = @steps[resource].handle(plan, reply, edit effects) else return
  match news {
    :done => @run_next_step(plan, edit effects)
    :moved => if @stage == :waiting { @renew_own_promise(plan, edit effects) }
    :stranded(stranding) => {
      // Without this step, the proof takes a long search.
      prove (old self).is_stranded_by(plan, resource, reply)
      @unwind(plan, :stranded(stranding), edit effects)
    }
    :undone => @end_if_undone(edit effects)
  }
}

// All the steps are undone at once, and their hosts find the order: each waits for its users.
fn Workflow.unwind(edit self, plan: Plan, cause: Cause, edit effects: Effects) {
  require @stage is :running | :waiting
  claim @stage is :unwinding | :unwound and effects.events.has(:unwinding(@id, cause))
  claim every resource, step in old @steps {
    @steps.get(resource) is some(now) and now.is_undoing(step)
  }

  claim identical(self, Workflow { ..old self, steps: @steps, stage: @stage })
  claim every message in effects.messages {
    (old effects.messages).has(message)
      or (message is :to_host(_, :undo(resource)) and @steps.has(resource))
      or (message is :to_host(_, :free_place(need)) and @steps.has(need.user))
      or (message is :to_workflow(_, :let_go(holder)) and holder == @id)
  }

  @stage = :unwinding
  effects.report(:unwinding(@id, cause))
  for _, edit step in @steps { step.undo(plan, edit effects) }
  for _, promise in @promises.latest { @tell_maker_of(promise, edit effects) }
  @end_if_undone(edit effects)
}

fn Workflow.end_if_undone(edit self, edit effects: Effects) {
  require @stage == :unwinding

  if @steps.all((_, step) => step.stage == :undone) {
    @stage = :unwound
    effects.report(:unwound(@id))
  }
}

// The workflow's own gathering begins from the owners of what it holds now.
fn Workflow.renew_own_promise(edit self, plan: Plan, edit effects: Effects) {
  require @stage == :waiting
  claim @stage is :waiting | :finished and @names_its_bases(plan)
  claim every event in old effects.events { effects.events.has(event) }
  claim identical(@steps, old @steps) and sends_no_release(old effects, effects)
  claim @tells_hosts_truly(old @stage, old effects, effects)
  claim @promises_soundly(old @giving.latest, old effects, effects)
  claim @keeps_cancel(old self) and @accounts_truly(old effects, effects)
  claim @has_same_news_as(old self)

  owners = @owners_of_held(plan)
  has_gone_up = owners.any(owner => owner.layer > @id.layer)
  if has_gone_up or @has_left_own_layer(plan, owners) {
    @giving.note_detour(plan, is_waiting: true, edit @cancel, edit effects)
  }

  if has_gone_up and not @may_span_layers { @span_layers(plan, edit effects) }

  @gather(plan, Promise.after(@promises.latest.get(@id), @id, owners), edit effects)
}

fn Workflow.has_left_own_layer(self, plan: Plan, owners: [WorkflowId]) -> Bool {
  not @id.bases_in_layer.is_empty() and not Set.of(owners).has_all(Set.of(@id.bases_in_layer))
}

// A promise gets in the way of a cancel, and only a loop needs one. So a workflow just waits for
// those that it can't be in a loop with. A loop keeps to one layer, unless a rescue has put a
// member on a higher one. The word of that spreads down with the asks, and up as a `detour`, so
// that it reaches each of the loop from both sides.
fn Workflow.may_loop_with(self, plan: Plan, other: WorkflowId) -> Bool {
  other.layer == @id.layer or (@may_span_layers and @giving.is_above_detour)
}

fn Workflow.span_layers(edit self, plan: Plan, edit effects: Effects) {
  @may_span_layers = true
  @asked = Set()
  others =
    @promises.group.keys().filter(other => other != @id and not @promises.is_known_safe(other))
  @ask(plan, others, edit effects)
}

fn Workflow.ask(edit self, plan: Plan, others: [WorkflowId], edit effects: Effects) {
  claim identical(self, Workflow { ..old self, asked: @asked })
  claim every event in old effects.events { effects.events.has(event) }
  claim every message in effects.messages {
    (old effects.messages).has(message)
      or message is :to_workflow(_, :ask_promise(_, _) | :follow(_))
  }

  for other in others {
    if not @asked.add(other) { continue }
    if @may_span_layers or other.layer == @id.layer {
      effects.notify(other, :ask_promise(@id, @may_span_layers))
    } else {
      effects.notify(other, :follow(@id))
    }
  }
}

fn Workflow.owners_of_held(self, plan: Plan) -> List<WorkflowId> {
  claim every _, step in @steps {
    every base: ResourceId {
      if step.holds(base) and owner_of(plan, base) is some(owner) { result.has(owner) }
    }
  }

  var owners = Set<WorkflowId>()
  for _, step in @steps {
    invariant every id, each in @steps {
      every base: ResourceId {
        if not _rest.has(id) and each.holds(base) and owner_of(plan, base) is some(owner) {
          owners.has(owner)
        }
      }
    }

    for held in step.held() {
      if held.owner is some(owner) { owners.add(owner) }
    }
  }

  owners.into_list()
}

fn Workflow.gather(edit self, plan: Plan, promise: Promise, edit effects: Effects) {
  require @stage == :waiting
  claim @id == old @id and identical(@steps, old @steps) and @stage is :waiting | :finished
  claim sends_no_release(old effects, effects)
  claim @tells_hosts_truly(old @stage, old effects, effects)
  claim @promises_soundly(old @giving.latest, old effects, effects)
  claim @keeps_cancel(old self) and @accounts_truly(old effects, effects)
  claim every from, kept in @promises.latest {
    kept == promise or (old @promises.latest).get(from) == kept
  }

  claim if promise.from != @id {
    @promises.latest.get(@id) == (old @promises.latest).get(@id)
  } else if not ((old @promises.latest).get(@id) is some(own) and promise.version <= own.version) {
    @promises.latest.get(@id) == promise
  }

  @promises.record(promise)
  if promise.from == @id {
    @ask(plan, @promises.missing.keys(), edit effects)
  } else if not @is_paused() {
    @ask_further(plan, edit effects)
  }

  @finish_or_promise(plan, edit effects)
}

// Asks those that others' promises have named, a few more at each answer. If there are many, and it
// can't finish before one of them anyway, it waits for that one instead.
fn Workflow.ask_further(edit self, plan: Plan, edit effects: Effects) {
  missing = @promises.missing.keys()
  unasked = missing.filter(other => not @asked.has(other))
  if unasked.size > asks_per_answer
      and missing.first_where(other => other.rank < @id.rank) is some(first) {
    @paused_for = first
    @ask(plan, [first], edit effects)
  } else {
    @ask(plan, unasked.first_items(asks_per_answer), edit effects)
  }
}

fn Workflow.has_ever_paused(self) -> Bool { @paused_for is not none }

// Once another has finished on its promise, all that it uses will say that they're safe.
fn Workflow.is_paused(self) -> Bool {
  @paused_for is some(by) and (@promises.missing.has(by) or @is_locked_in)
}

fn Workflow.finish_or_promise(edit self, plan: Plan, edit effects: Effects) {
  require @stage == :waiting
  claim @id == old @id and @next_step == old @next_step and @stage is :waiting | :finished
  claim identical(@steps, old @steps) and identical(@promises, old @promises)
  claim every event in old effects.events { effects.events.has(event) }
  claim sends_no_release(old effects, effects)
  claim @tells_hosts_truly(old @stage, old effects, effects)
  claim @promises_soundly(old @giving.latest, old effects, effects)
  claim @keeps_cancel(old self) and @accounts_truly(old effects, effects)

  if @cancel.is_pending() { return }
  if not @promises.is_complete() {
    if not @is_locked_in { @promise_if_ready(plan, edit effects) }
    return
  }

  if @awaits_newer_promise() { return }

  @stage = :finished
  effects.report(:finished(@id))
  @giving.announce_finish(plan, @is_locked_in, edit effects)
  for _, promise in @promises.latest { @tell_maker_of(promise, edit effects) }

  for resource, _ in @steps {
    if plan.resources[resource].may_be_too_high() {
      effects.ask_host(plan, resource, :make_permanent(resource))
    }
  }
}

// Finishing on the word of one that's yet to finish makes it too late to cancel that one. So it's
// only done in a loop, where somebody has to go first.
fn Workflow.awaits_newer_promise(self) -> Bool {
  not @is_locked_in and (@promises.has_outdated() or @promises.has_dead_end())
}

// Once its own end is decided, tells the maker of a promise whether that can still be canceled.
fn Workflow.tell_maker_of(self, promise: Promise, edit effects: Effects) {
  if promise.from == @id or promise.relies_on.is_empty() { return }
  is_relied_on = @stage == :finished and @promises.group.has(promise.from)
  effects.notify(promise.from, if is_relied_on { :relied_on } else { :let_go(@id) })
}

// Promises the earlier askers that this workflow relies on just those that it hasn't heard from.
//
// If everyone gathered every promise, a chain of n workflows would send n * n of them. So a
// workflow shares nothing until it has heard from all that rank later, and it makes later ones wait
// until it has finished. That can't deadlock: news passes down from the last workflow of a group to
// the first, which can then finish, and so on up.
//
// One that has paused can't hear from them all, so it promises just what it uses itself, and
// leaves the rest to the asker. It keeps to that, so that without a rescue its promises only get
// shorter.
fn Workflow.promise_if_ready(edit self, plan: Plan, edit effects: Effects) {
  require @stage == :waiting
  claim identical(self, Workflow { ..old self, giving: @giving, cancel: @cancel })
  claim every message in effects.messages {
    (old effects.messages).has(message) or message is :to_workflow(_, _)
  }

  claim @promises_soundly(old @giving.latest, old effects, effects)
  claim @keeps_cancel(old self) and @accounts_truly(old effects, effects)

  // A new promise sets off more of them, so the old one stays unless it names a workflow that no
  // longer matters, and so may never finish, or the askers may be waiting for a newer one.
  is_still_good = @giving.latest is some(shared) and shared.relies_on.all(other => {
    @promises.group.has(other) and not @promises.is_known_safe(other)
  })

  if is_still_good { return }

  is_ready = @promises.missing.all(other => {
    (@has_ever_paused() or other.rank < @id.rank) and @may_loop_with(plan, other)
  })

  if not is_ready or @awaits_newer_promise() { return }

  relies_on = if @has_ever_paused() { @promises.bases_at_risk() } else { @promises.missing.keys() }
  @giving.replace_promise(
    plan,
    relies_on.sorted_by(other => other.rank),
    edit @cancel,
    edit effects,
  )
}
