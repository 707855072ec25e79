// The exchange of promises, by which a workflow that has run its last step comes to finish.
//
// A promise says "I'll be unwound only if one of these is". A workflow may finish once it has one
// from each workflow that it uses, from each that those name, and so on. promises.stet shows why
// that's safe. But a promise also gets in the way of its maker's cancel, and if everyone gathered
// every promise, a chain of n workflows would send n * n of them. So it goes like this:
//
// - Follow. A workflow can't be in a loop with one in another layer, so it only sends that a
//   `follow`. The answer comes once that one has finished, as a promise that names nobody.
// - Ask. It sends `ask_promise` to those in its own layer, and then to those that their promises
//   name.
// - Give. It gives a promise only to askers that rank earlier, and only once it has heard from all
//   that rank later. That promise names the rest. Later askers wait until it has finished. This
//   can't deadlock: the news passes down from the last of a loop to the first, which can then
//   finish, and so on up.
// - Hold back. A hub, which has many users or many bases in its loop, answers `held_back` to an
//   asker that can't be the first to finish. That one pauses its asking, and promises just what it
//   uses itself. An asker also pauses unprompted, at a long list with an earlier rank on it.
// - Detour. A rescue can make a loop across layers, or break the loop of one. The word of a rescue
//   onto a higher layer spreads down with the asks, as `may_span_layers`, and those that hear it
//   ask where they'd have followed. That word, or that of a rescue off one in the same layer,
//   spreads up to the askers as a `detour`. Only a workflow that has heard from both sides gives a
//   promise that names another layer.
// - Let go. Once a holder's own end is decided, it tells each maker. `let_go` frees the maker's
//   cancel to unwind it. `relied_on` says that the holder has finished on the promise, which locks
//   the maker in.
//
// asking.stet and giving.stet keep the two sides' records, and cancel.stet keeps the holders.
// Layers and ranks are worked out from the script, in ranks.stet.
part of workflow

// Whether its own promise names the owner of everything that its resources rest on.
spec fn Workflow.names_its_bases(self, plan: Plan) -> Bool {
  own = @asking.promises.latest.get(@id) else return false
  every _, step in @steps {
    every base: ResourceId {
      if step.rests_on(base) and owner_of(plan, base) is some(owner) { own.relies_on.has(owner) }
    }
  }
}

spec fn owner_of(plan: Plan, resource: ResourceId) -> WorkflowId? {
  plan.resources.get(Int(resource))?.owner
}

// Whether the promise is backed by those that it has gathered, or by word that a finished workflow
// rests on it.
spec fn Workflow.may_promise(self, promise: Promise) -> Bool {
  @asking.promises.backs(promise)
    or (@is_locked_in and promise.from == @id and promise.relies_on.is_empty())
}

// Whether it gives, and has sent since `earlier`, no promise but the one that it had `given`, and
// those that it may make.
spec fn Workflow.promises_soundly(
  self,
  given: Promise?,
  earlier: Effects,
  effects: Effects,
) -> Bool {
  (@giving.latest == given or (@giving.latest is some(summary) and @may_promise(summary)))
    and every message in effects.messages {
      if message is :to_workflow(_, :promise(promise)) {
        earlier.messages.has(message) or promise == given or @may_promise(promise)
      }
    }
}

// Whether, since `earlier`, it has counted as a holder everyone that it has given a promise that a
// cancel could break, and has only given a true account of the promises that it holds itself.
spec fn Workflow.accounts_truly(self, earlier: Effects, effects: Effects) -> Bool {
  every message in effects.messages {
    earlier.messages.has(message) or match message {
      :to_workflow(to, :promise(_)) => {
        @cancel.stage == :idle
          and (@stage == :finished or @cancel.earliest is none or @cancel.holders.has(to))
      }
      :to_workflow(to, :relied_on) => @stage == :finished and @asking.promises.group.has(to)
      :to_workflow(to, :let_go(holder)) => {
        holder == @id
          and (@stage is :unwinding | :unwound
            or (@stage == :finished and not @asking.promises.group.has(to)))
      }
      else => true
    }
  }
}

spec fn Workflow.has_same_news_as(self, before: Workflow) -> Bool {
  every from, kept in @asking.promises.latest {
    from == @id or before.asking.promises.latest.get(from) == kept
  }
}

// The workflow's own gathering begins from the owners of what it holds now.
fn Workflow.renew_own_promise(edit self, plan: Plan, edit effects: Effects) {
  require @stage == :waiting
  claim @stage is :waiting | :finished and @names_its_bases(plan) and @has_same_news_as(old self)
  claim identical(@steps, old @steps) and sends_no_release(old effects, effects)
  claim @speaks_truly(old self, old effects, effects)

  owners = @owners_of_held(plan)
  has_gone_up = owners.any(owner => owner.layer > @id.layer)
  if has_gone_up or @has_left_own_layer(plan, owners) {
    @giving.note_detour(plan, is_waiting: true, edit @cancel, edit effects)
  }

  if has_gone_up and not @asking.may_span_layers { @asking.span_layers(plan, edit effects) }

  @asking.rely_on(plan, owners, edit effects)
  @finish_or_promise(plan, edit effects)
}

fn Workflow.has_left_own_layer(self, plan: Plan, owners: [WorkflowId]) -> Bool {
  not @id.bases_in_layer.is_empty() and not Set.of(owners).has_all(Set.of(@id.bases_in_layer))
}

fn Workflow.owners_of_held(self, plan: Plan) -> List<WorkflowId> {
  claim every _, step in @steps {
    every base: ResourceId {
      if step.holds(base) and owner_of(plan, base) is some(owner) { result.has(owner) }
    }
  }

  var owners = Set<WorkflowId>()
  for _, step in @steps {
    invariant every id, each in @steps {
      every base: ResourceId {
        if not _rest.has(id) and each.holds(base) and owner_of(plan, base) is some(owner) {
          owners.has(owner)
        }
      }
    }

    for held in step.held() {
      if held.owner is some(owner) { owners.add(owner) }
    }
  }

  owners.into_list()
}

fn Workflow.answer_follow(edit self, follower: WorkflowId, edit effects: Effects) {
  @giving.add_follower(follower)
  if @stage == :finished { @giving.give_after_finish(follower, edit effects) }
}

fn Workflow.answer_ask(
  edit self,
  plan: Plan,
  asker: WorkflowId,
  may_span_layers: Bool,
  edit effects: Effects,
) {
  @giving.add_asker(asker, edit effects)
  if @stage == :finished {
    @giving.give_after_finish(asker, edit effects)
  } else {
    @giving.give_or_hold_back(plan, asker, edit @cancel, edit effects)
  }

  if may_span_layers and not @asking.may_span_layers and @stage is :running | :waiting {
    @asking.span_layers(plan, edit effects)
    if @stage == :waiting { @finish_or_promise(plan, edit effects) }
  }
}

fn Workflow.take_promise(edit self, plan: Plan, promise: Promise, edit effects: Effects) {
  if promise.from == @id { panic("a workflow never asks for its own promise") }
  match @stage {
    :running => panic("a workflow asks for no promise until its steps are done")
    :waiting => {
      @asking.gather(plan, promise, @is_locked_in, edit effects)
      @finish_or_promise(plan, edit effects)
    }
    :finished => @asking.account_for(promise, has_finished: true, edit effects)
    :unwinding | :unwound => @asking.account_for(promise, has_finished: false, edit effects)
  }
}

fn Workflow.note_held_back(edit self, plan: Plan, by: WorkflowId, edit effects: Effects) {
  if not @asking.promises.missing.has(by) {
    @asking.forget_ask(by)  // This is stale, and it won't be said again unless it's asked again.
  } else if @stage == :waiting {
    @asking.pause_for(by)
    @finish_or_promise(plan, edit effects)
  }
}

fn Workflow.note_detour(edit self, plan: Plan, edit effects: Effects) {
  @giving.note_detour(plan, @stage == :waiting, edit @cancel, edit effects)
  if @stage == :waiting { @finish_or_promise(plan, edit effects) }
}

// Another has finished on its promise, so any cancel is too late, and it can say that it's safe.
fn Workflow.lock_in(edit self, plan: Plan, edit effects: Effects) {
  if @stage is not :waiting | :finished { panic("nobody finishes on what could be unwound") }
  if @is_locked_in { return }
  if @cancel.dismiss() { effects.report(:canceled_too_late(@id)) }
  @is_locked_in = true
  if @stage == :waiting {
    @giving.replace_promise(plan, [], edit @cancel, edit effects)
    @finish_or_promise(plan, edit effects)
  }
}

fn Workflow.finish_or_promise(edit self, plan: Plan, edit effects: Effects) {
  require @stage == :waiting
  claim identical(self, Workflow { ..old self, stage: @stage, cancel: @cancel, giving: @giving })
  claim @stage is :waiting | :finished and sends_no_release(old effects, effects)
  claim @speaks_truly(old self, old effects, effects)

  if @cancel.is_pending() { return }
  if @asking.promises.is_complete() {
    if @is_locked_in or not @asking.promises.awaits_newer() { @finish(plan, edit effects) }
  } else if not @is_locked_in {
    @promise_if_ready(plan, edit effects)
  }
}

fn Workflow.finish(edit self, plan: Plan, edit effects: Effects) {
  proved require @stage == :waiting
    and @asking.promises.missing.is_empty()
    and @cancel.stage == :idle

  @stage = :finished
  effects.report(:finished(@id))
  @giving.announce_finish(plan, @is_locked_in, edit effects)
  @asking.account_for_all(has_finished: true, edit effects)

  for resource, _ in @steps {
    if plan.resources[resource].may_be_too_high() {
      effects.ask_host(plan, resource, :make_permanent(resource))
    }
  }
}

fn Workflow.promise_if_ready(edit self, plan: Plan, edit effects: Effects) {
  require @stage == :waiting

  // A new promise sets off more of them, so the old one stays unless it names a workflow that no
  // longer matters, and so may never finish, or the askers may be waiting for a newer one.
  if @giving.latest is some(given) and @asking.promises.has_use_for_all(given.relies_on) { return }
  relies_on = @asking.summary(plan, @giving.is_above_detour) else return
  @giving.replace_promise(plan, relies_on, edit @cancel, edit effects)
}
