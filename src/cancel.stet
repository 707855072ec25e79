// When a workflow's cancel falls due, and when it may unwind the workflow.
//
// A cancel mustn't unwind a workflow if another has finished on its promise. So it waits until each
// holder of that promise has ended, and said which way. Those rank earlier, so their own cancels
// are due too, and the first of them waits for nobody.
import ./plan { Millis, Time, WorkflowId }
import ./protocol { Notice }

pub type Stage =
  | idle      // None is due yet, or it's known to be too late.
  | due       // The workflow now gives no promise, and doesn't finish.
  | deferred  // The same, and the cancel's own message has come, which is owed an answer.

pub type Cancel {
  pub readonly earliest: Millis?,  // the first time at which the script cancels the workflow
  pub readonly stage: Stage = :idle,
  pub readonly holders: Set<WorkflowId> = Set(),  // those that may finish on its promise
}
  claim every method { @earliest == old @earliest }

pub fn Cancel.new(times: [Millis]) -> Cancel { Cancel { earliest: times.min() } }

pub fn Cancel.is_before(self, now: Time) -> Bool { @earliest is some(time) and time < now }

pub fn Cancel.is_pending(self) -> Bool { @stage != :idle }

// This goes by the clock too, since after a restart, anything may come ahead of a cancel that fell
// due in the outage.
pub fn Cancel.is_due(self, notice: Notice, now: Time) -> Bool {
  @is_pending() or notice is :cancel or @is_before(now)
}

pub fn Cancel.mark_due(edit self) {
  if @stage == :idle { @stage = :due }
}

pub fn Cancel.defer(edit self) { @stage = :deferred }

// Drops a cancel that has turned out to be too late. Returns whether it's owed an answer.
pub fn Cancel.dismiss(edit self) -> Bool { replace(edit @stage, :idle) == :deferred }

// A workflow that's never canceled has no need to know who holds its promise.
pub fn Cancel.add_holder(edit self, holder: WorkflowId) {
  if @earliest is not none { @holders.add(holder) }
}

// Forgets those that, as `notice` shows, will never finish on the promise.
pub fn Cancel.drop_holders(edit self, notice: Notice) {
  match notice {
    :let_go(holder) => @holders.swap_remove(holder)
    // Once a workflow's steps are done, hosts only write about a rescue. So something beneath it
    // has been withdrawn, and nobody can finish on what it has promised so far.
    :for_step(_, _) => @holders.clear()
    else => {}
  }
}
