// A workflow's side of the exchange as the maker of a promise: who wants it, who gets it and who is
// held back.
import ./cancel { Cancel }
import ./plan { Plan, WorkflowId }
import ./promises { Promise }
import ./protocol { Effects }

// What one that has asked for the promise has been told.
type Told = nothing | held_back | promised

pub type Giving {
  pub readonly maker: WorkflowId,
  pub readonly latest: Promise? = none,        // what it gives to others, with its names by rank
  pub readonly is_above_detour: Bool = false,  // It, or one beneath it, has made a detour.
  askers: Map<WorkflowId, Told> = Map(),
  followers: List<WorkflowId> = [],
}
  claim every method { @maker == old @maker }

// Whether, since `earlier`, it has given no promise but its latest, and that only with no cancel
// due, and to those that the cancel counts as holders. The cancel is otherwise as it was `before`.
pub spec fn Giving.minds_cancel(
  self,
  before: Cancel,
  cancel: Cancel,
  earlier: Effects,
  effects: Effects,
) -> Bool {
  cancel.earliest == before.earliest
    and cancel.stage == before.stage
    and cancel.holders.has_all(before.holders)
    and every message in effects.messages {
      earlier.messages.has(message) or match message {
        :to_workflow(_, :detour | :held_back(_)) => true
        :to_workflow(to, :promise(sent)) => {
          sent == @latest
            and cancel.stage == :idle
            and (cancel.earliest is none or cancel.holders.has(to))
        }
        else => false
      }
    }
}

pub fn Giving.new(maker: WorkflowId) -> Giving { Giving { maker } }

// One that asks again after it was held back is told so again.
pub fn Giving.add_asker(edit self, asker: WorkflowId, edit effects: Effects) {
  if @askers.get(asker) != :promised { @askers[asker] = :nothing }
  if @is_above_detour { effects.notify(asker, :detour) }
}

pub fn Giving.drop_asker(edit self, asker: WorkflowId) { @askers.swap_remove(asker) }

pub fn Giving.add_follower(edit self, follower: WorkflowId) { @followers.push(follower) }

// Answers an asker before the maker has finished. One that ranks later has to wait until it has.
pub fn Giving.give_or_hold_back(
  edit self,
  plan: Plan,
  asker: WorkflowId,
  edit cancel: Cancel,
  edit effects: Effects,
) {
  claim @minds_cancel(old cancel, cancel, old effects, effects)

  promise = @latest else return
  if asker.rank > @maker.rank or cancel.is_pending() { return }

  // One that has had a promise needs every newer one.
  told = @askers[asker]
  if told != :promised and @must_hold_back(plan, promise, asker) {
    if told == :nothing { effects.notify(asker, :held_back(@maker)) }
    @askers[asker] = :held_back
    return
  }

  @askers[asker] = :promised
  cancel.add_holder(asker)
  effects.notify(asker, :promise(promise))
}

// A hub's promise would have each of its n askers ask n others. But an asker can't be the first of
// a loop to finish if the hub rests on one of a lower rank, so it can do without. That goes for
// those that the promise names, and until a detour, for the whole of the hub's layer.
fn Giving.must_hold_back(self, plan: Plan, promise: Promise, asker: WorkflowId) -> Bool {
  earliest = promise.relies_on.first() else return false
  (promise.relies_on.size > 1 or @maker.users_in_layer > 1)
    and (earliest.rank < asker.rank
      or (not @is_above_detour and @maker.lowest_rank_in_layer < asker.rank))
}

// Makes a newer promise, and answers each asker again.
pub fn Giving.replace_promise(
  edit self,
  plan: Plan,
  take relies_on: List<WorkflowId>,
  edit cancel: Cancel,
  edit effects: Effects,
) {
  claim @minds_cancel(old cancel, cancel, old effects, effects)
  claim @latest is some(made) and made.from == @maker and made.relies_on == Frozen.of(relies_on)

  @latest = Promise.after(@latest, @maker, relies_on)
  for asker in @askers.keys() { @give_or_hold_back(plan, asker, edit cancel, edit effects) }
}

// Passes the word of a detour up to the askers. Those that were held back may now get the promise.
pub fn Giving.note_detour(
  edit self,
  plan: Plan,
  is_waiting: Bool,
  edit cancel: Cancel,
  edit effects: Effects,
) {
  claim @minds_cancel(old cancel, cancel, old effects, effects)

  if @is_above_detour { return }
  @is_above_detour = true
  for asker, told in copy @askers {
    effects.notify(asker, :detour)
    if told == :held_back and is_waiting {
      @give_or_hold_back(plan, asker, edit cancel, edit effects)
    }
  }
}

// Tells everyone that the maker is safe. If it was locked in, the earlier askers know that already.
pub fn Giving.announce_finish(edit self, plan: Plan, is_locked_in: Bool, edit effects: Effects) {
  claim @latest is some(made) and made.from == @maker and made.relies_on.is_empty()
  claim every message in effects.messages {
    (old effects.messages).has(message)
      or (message is :to_workflow(_, :promise(sent)) and sent == @latest)
  }

  @latest = Promise.after(@latest, @maker, [])
  for asker in @askers.keys() {
    if asker.rank > @maker.rank or not is_locked_in { @give_after_finish(asker, edit effects) }
  }

  for follower in @followers { @give_after_finish(follower, edit effects) }
}

// No cancel can break the promise any more, so anyone may have it.
pub fn Giving.give_after_finish(self, to: WorkflowId, edit effects: Effects) {
  promise = @latest else panic("a workflow makes a promise as it finishes")
  effects.notify(to, :promise(promise))
}
