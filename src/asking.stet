// A workflow's side of the exchange as the holder of others' promises: whom it asks, when it stops
// asking, what it can promise in turn, and how it lets go.
import ./plan { Plan, WorkflowId }
import ./promises { Promise, Promises }
import ./protocol { Effects }

// How many more promises a workflow asks for at each answer. It's more than one so that the asks
// under way multiply, and a long list takes few round trips. It's small so that few are wasted if
// an answer holds the workflow back. Any small number would do, but another changes the packets
// sent.
const asks_per_answer = 4

pub type Asking {
  pub readonly promises: Promises,
  // It, or one above it, was rescued onto a higher layer.
  pub readonly may_span_layers: Bool = false,
  asked: Set<WorkflowId> = Set(),
  // The latest that it has stopped asking to wait for: one that held it back, or one of a lower
  // rank on a long list.
  paused_for: WorkflowId? = none,
}
  claim every method { @promises.owner == old @promises.owner }

pub spec fn only_asks(earlier: Effects, effects: Effects) -> Bool {
  every message in effects.messages {
    earlier.messages.has(message) or message is :to_workflow(_, :ask_promise(_, _) | :follow(_))
  }
}

pub fn Asking.new(owner: WorkflowId) -> Asking { Asking { promises: Promises.new(owner) } }

// Begins again from the workflows that the owner uses itself, and asks them all.
pub fn Asking.rely_on(edit self, plan: Plan, take bases: List<WorkflowId>, edit effects: Effects) {
  claim only_asks(old effects, effects)
  claim @promises.latest.get(@promises.owner) is some(own) and own.relies_on == Frozen.of(bases)
  claim every from, kept in @promises.latest {
    from == @promises.owner or (old @promises.latest).get(from) == kept
  }

  owner = @promises.owner
  @promises.record(Promise.after(@promises.latest.get(owner), owner, bases))
  @ask(plan, @promises.missing.keys(), edit effects)
}

// Records another's promise, and asks some of those that it leads to.
pub fn Asking.gather(
  edit self,
  plan: Plan,
  promise: Promise,
  is_locked_in: Bool,
  edit effects: Effects,
) {
  claim only_asks(old effects, effects)
  claim every from, kept in @promises.latest {
    kept == promise or (old @promises.latest).get(from) == kept
  }

  claim every from, kept in old @promises.latest {
    from == promise.from or @promises.latest.get(from) == kept
  }

  @promises.record(promise)

  // Once it's locked in, all that it uses will say that they're safe, so a pause needn't end.
  is_paused = @paused_for is some(other) and (@promises.missing.has(other) or is_locked_in)
  if not is_paused { @ask_further(plan, edit effects) }
}

// Asks a few more. If there are many, and it can't finish before one of them anyway, it waits for
// that one instead.
fn Asking.ask_further(edit self, plan: Plan, edit effects: Effects) {
  missing = @promises.missing.keys()
  unasked = missing.filter(other => not @asked.has(other))
  if unasked.size > asks_per_answer
      and missing.first_where(other => other.rank < @promises.owner.rank) is some(first) {
    @pause_for(first)
    @ask(plan, [first], edit effects)
  } else {
    @ask(plan, unasked.first_items(asks_per_answer), edit effects)
  }
}

pub fn Asking.pause_for(edit self, other: WorkflowId) { @paused_for = other }

// If `other` comes to matter again, it will be asked again.
pub fn Asking.forget_ask(edit self, other: WorkflowId) { @asked.swap_remove(other) }

// Asks the whole group again, even those that it only followed, and so passes the word down.
pub fn Asking.span_layers(edit self, plan: Plan, edit effects: Effects) {
  @may_span_layers = true
  @asked = Set()
  others = @promises.group.keys()
    .filter(other => other != @promises.owner and not @promises.is_known_safe(other))
  @ask(plan, others, edit effects)
}

// A promise gets in the way of a cancel, and only a loop needs one. So a workflow just follows
// those that it can't be in a loop with.
fn Asking.ask(edit self, plan: Plan, others: [WorkflowId], edit effects: Effects) {
  claim identical(self, Asking { ..old self, asked: @asked }) and only_asks(old effects, effects)

  owner = @promises.owner
  for other in others {
    if not @asked.add(other) { continue }
    if @may_span_layers or other.layer == owner.layer {
      effects.notify(other, :ask_promise(owner, @may_span_layers))
    } else {
      effects.notify(other, :follow(owner))
    }
  }
}

// What the owner's next promise to its askers would name, by rank, or none if it's too soon for
// one.
//
// That's those that it hasn't heard from, once it has heard from all that rank later. If it has
// ever paused, it can't count on hearing from them all, so it names just what it uses itself, and
// leaves the rest to the asker. It keeps to that, so that without a rescue its promises only get
// shorter.
pub fn Asking.summary(self, plan: Plan, is_above_detour: Bool) -> List<WorkflowId>? {
  has_ever_paused = @paused_for is not none
  is_ready = @promises.missing.all(other => {
    (has_ever_paused or other.rank < @promises.owner.rank)
      and @may_loop_with(plan, other, is_above_detour)
  })

  if not is_ready or @promises.awaits_newer() { return none }

  names = if has_ever_paused { @promises.bases_at_risk() } else { @promises.missing.keys() }
  names.sorted_by(other => other.rank)
}

// A loop keeps to one layer, unless the word of a rescue has reached it from both sides.
fn Asking.may_loop_with(self, plan: Plan, other: WorkflowId, is_above_detour: Bool) -> Bool {
  other.layer == @promises.owner.layer or (@may_span_layers and is_above_detour)
}

// Once the owner's end is decided, tells the maker of a promise whether that can still be canceled.
pub fn Asking.account_for(self, promise: Promise, has_finished: Bool, edit effects: Effects) {
  if promise.from == @promises.owner or promise.relies_on.is_empty() { return }
  is_relied_on = has_finished and @promises.group.has(promise.from)
  effects.notify(promise.from, if is_relied_on { :relied_on } else { :let_go(@promises.owner) })
}

pub fn Asking.account_for_all(self, has_finished: Bool, edit effects: Effects) {
  claim every message in effects.messages {
    (old effects.messages).has(message) or match message {
      :to_workflow(to, :relied_on) => has_finished and @promises.group.has(to)
      :to_workflow(to, :let_go(holder)) =>
        holder == @promises.owner and not (has_finished and @promises.group.has(to))
      else => false
    }
  }

  for _, promise in @promises.latest { @account_for(promise, has_finished, edit effects) }
}
