// The rules that a service follows for a workflow that it coordinates: run the steps in order, then
// wait until nothing that it relies on can fail, or else undo them all.
import ./plan { Plan, ResourceId, WorkflowId }
import ./promises { Promise, Promises }
import ./protocol { Cause, Effects, Notice, Reply }
import ./step { StepState }

pub type Stage =
  | running
  | waiting  // Its steps are done and it has promised, so only another's failure can unwind it.
  | finished
  | unwinding
  | unwound

pub type Workflow {
  id: WorkflowId,
  steps: Map<ResourceId, StepState>,
  promises: Promises,
  pub readonly stage: Stage = :running,
  next_step: Size = 0,
  version: Int = 0,  // of its latest promise
  asked: Set<WorkflowId> = Set(),
  askers: List<WorkflowId> = [],
}
  claim @promises.owner == @id
  claim if @stage == :finished { @promises.missing.is_empty() }
  claim every method { may_follow(old @stage, @stage) }

// A finished workflow stays finished, and one that has begun to unwind never finishes.
spec fn may_follow(before: Stage, after: Stage) -> Bool {
  match before {
    :running => true
    :waiting => after != :running
    :unwinding => after is :unwinding | :unwound
    :finished | :unwound => after == before
  }
}

pub fn Workflow.start(plan: Plan, id: WorkflowId, edit effects: Effects) -> Workflow {
  effects.notify(id, :wake)
  for time in id.cancel_times { effects.notify_after(time, id, :cancel) }

  steps = Map.of(plan.workflows[id].created(), resource => (resource, StepState.new(resource)))
  Workflow { id, steps, promises: Promises.new(id) }
}

pub fn Workflow.handle(edit self, plan: Plan, notice: Notice, edit effects: Effects) {
  // A cancel stops a workflow that's running, and never breaks a promise.
  claim if notice is :cancel {
    if old @stage == :running { @stage is :unwinding | :unwound } else { @stage == old @stage }
  }

  // It isn't unwound by an eviction alone, or by another workflow's asking or promising.
  claim if notice is :for_step(_, :evicted(_)) | :ask_promise(_) | :promise(_) {
    @stage == old @stage or @stage == :finished
  }

  match notice {
    :for_step(resource, reply) => @pass_to_step(plan, resource, reply, edit effects)
    :wake => if @stage == :running { @run_next_step(plan, edit effects) }
    :cancel => match @stage {
      :running => @unwind(plan, :canceled, edit effects)
      :waiting | :finished => effects.report(:canceled_too_late(@id))
      :unwinding | :unwound => {}
    }
    :ask_promise(asker) => @answer(asker, edit effects)
    :promise(promise) => if @stage == :waiting { @gather(promise, edit effects) }
  }
}

fn Workflow.run_next_step(edit self, plan: Plan, edit effects: Effects) {
  require @stage == :running

  step = plan.workflows[@id].steps.get(@next_step) else {
    @stage = :waiting
    effects.report(:waiting(@id))
    @promise(plan, edit effects)
    return
  }

  @next_step += 1
  match step {
    :create(resource) => @steps[resource].begin(plan, edit effects)
    :wait(delay) => effects.notify_after(delay, @id, :wake)
    :give_up => @unwind(plan, :failed, edit effects)
  }
}

fn Workflow.pass_to_step(
  edit self,
  plan: Plan,
  resource: ResourceId,
  reply: Reply,
  edit effects: Effects,
) {
  news = @steps[resource].handle(plan, reply, edit effects) else return
  match news {
    :done => @run_next_step(plan, edit effects)
    :moved => if @stage == :waiting { @promise(plan, edit effects) }
    :stranded(lost) => @unwind(plan, :stranded(resource, lost), edit effects)
    :undone => @end_if_undone(edit effects)
  }
}

// All the steps are undone at once, and their hosts find the order: each waits for its users.
fn Workflow.unwind(edit self, plan: Plan, cause: Cause, edit effects: Effects) {
  require @stage is :running | :waiting

  @stage = :unwinding
  effects.report(:unwinding(@id, cause))
  for _, edit step in @steps { step.undo(plan, edit effects) }
  @end_if_undone(edit effects)
}

fn Workflow.end_if_undone(edit self, edit effects: Effects) {
  require @stage == :unwinding

  if @steps.all((_, step) => step.stage == :undone) {
    @stage = :unwound
    effects.report(:unwound(@id))
  }
}

// A workflow that's later in the script than this one is only answered when this one has finished.
// Otherwise each link of a long chain would gather the promises of all the links before it. That
// can't deadlock, since the earliest workflow of any group is answered by all the rest.
fn Workflow.shares_early_with(self, asker: WorkflowId) -> Bool { asker < @id }

fn Workflow.promise(edit self, plan: Plan, edit effects: Effects) {
  require @stage == :waiting

  var relies_on = Set<WorkflowId>()
  for _, step in @steps { relies_on.extend(step.held().filter_map(held => held.owner)) }

  @version += 1
  promise = Promise { from: @id, version: @version, relies_on: relies_on.into_list() }
  for asker in @askers {
    if @shares_early_with(asker) { effects.notify(asker, :promise(promise)) }
  }

  @gather(promise, edit effects)
}

// What a finished workflow relies on can't fail either, so nobody has to ask further.
fn Workflow.final_promise(self) -> Promise {
  Promise { from: @id, version: @version + 1, relies_on: [] }
}

fn Workflow.answer(edit self, asker: WorkflowId, edit effects: Effects) {
  match @stage {
    :running => @askers.push(asker)
    :waiting => {
      @askers.push(asker)
      if @shares_early_with(asker) { effects.notify(asker, :promise(@promises.latest[@id])) }
    }
    :finished => effects.notify(asker, :promise(@final_promise()))
    :unwinding | :unwound => {}  // Its evictions will reach whoever relies on it.
  }
}

fn Workflow.gather(edit self, promise: Promise, edit effects: Effects) {
  require @stage == :waiting

  for other in @promises.record(promise) {
    if @asked.add(other) { effects.notify(other, :ask_promise(@id)) }
  }

  if not @promises.is_complete() { return }
  @stage = :finished
  effects.report(:finished(@id))
  for asker in @askers {
    if not @shares_early_with(asker) { effects.notify(asker, :promise(@final_promise())) }
  }
}
