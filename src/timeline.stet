// Lists everything that happened in a run, for --trace.
import ./plan { Plan }
import ./protocol { Event }
import ./report { describe_cause, names, section }
import ./simulation { Run }

pub fn text(plan: Plan, run: Run) -> Text {
  rows = run.history.map(entry => {
    what = match entry.happening {
      :event(event) => describe(plan, event)
      :crashed => "crashes"
      :restarted => "restarts"
    }

    row: List<Text> = ["{entry.time} ms", entry.service.name, what]
    row
  })

  section("Timeline", rows)
}

fn describe(plan: Plan, event: Event) -> Text {
  match event {
    :created(resource, []) => "creates {resource.name}"
    :created(resource, bases) => "creates {resource.name} on {names(plan, bases)}"
    :lent(resource, user) => "records that {user.name} uses {resource.name}"
    :released(resource, user) => "records that {user.name} has left {resource.name}"
    :freed_place(resource, user) =>
      "frees the place on {resource.name} that it kept for {user.name}"
    :moved(user, from, to) => "moves {user.name} from {from.name} to {to.name}"
    :made_permanent(resource) => "records that {resource.name} is there for good"
    :earmarked(candidate, user) => "earmarks {candidate.name} for {user.name}"
    :passed_over(candidate, user, :soundness) =>
      "passes over {candidate.name} for {user.name}: it isn't sound"
    :passed_over(candidate, user, :loops) =>
      "passes over {candidate.name} for {user.name}: they'd rest on each other"
    :closed(resource) => "closes {resource.name} to new users"
    :removed(resource) => "removes {resource.name}"
    :waiting(workflow) => "has run every step of {workflow.name}"
    :finished(workflow) => "finishes {workflow.name}"
    :unwinding(workflow, cause) => "begins to unwind {workflow.name}: {describe_cause(plan, cause)}"
    :unwound(workflow) => "has unwound {workflow.name}"
    :cancel_deferred(workflow) =>
      "holds the cancel of {workflow.name} until it hears whether a dependent has finished"
    :canceled_too_late(workflow) => "refuses to cancel {workflow.name}: it's too late"
  }
}
