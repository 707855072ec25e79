// What several modules' tests share.
import ./audit
import ./plan { Plan, ResourceId, ServiceId, WorkflowId }
import ./protocol { Cause, Effects, Event, Message, Need, Stranding }
import ./service { Service }
import ./world { World }

pub fn resource_named(plan: Plan, name: Str) -> ResourceId {
  ResourceId(plan.resources.find_where(each => each.name == name) else panic("no such resource"))
}

pub fn workflow_named(plan: Plan, name: Str) -> WorkflowId {
  WorkflowId(plan.workflows.find_where(each => each.name == name) else panic("no such workflow"))
}

// `user` has lost what it names, and found no substitute.
pub fn stranded_by(user: ResourceId, lost: ResourceId) -> Cause {
  :stranded(Stranding { need: Need { user, named: lost }, lost })
}

// Runs a plan that has one service, and shows each message to `watch`. Messages arrive in order,
// and reminders when all else is quiet. The clock stands still, so a cancel only counts once it
// arrives.
pub fn run_in_order(plan: Plan, watch: fn(Message)) -> List<Event> {
  var effects = Effects {}
  var service = Service.start(plan, ServiceId(0), edit effects)
  loop {
    for message in replace(edit effects.messages, []) {
      watch(message)
      service.handle(plan, message, now: 0, edit effects)
    }

    if not effects.messages.is_empty() { continue }
    soonest = effects.reminders.find_min_by(((delay, _)) => delay) else return effects.events
    effects.messages.push(effects.reminders.remove(soonest).1)
  }
}

// Part of an Explorer's key. Equal worlds have the same outline, and few others do.
pub fn outline(world: World) -> List<Int> {
  var numbers = world.removals.map(resource => Int(resource))
  for each in world.resources.items {
    numbers.extend([Int(each.presence), each.borrowers.size, Int(each.opened_in)])
  }

  for each in world.workflows.items {
    numbers.extend([each.last_created_at, Int(each.unwinding_since)])
  }

  numbers
}

// Audits the end of a run, and gives a letter for each workflow: Finished or Unwound.
pub fn ending_of(world: World) -> Text {
  audit.check_end(world)
  world.workflows.items.map(each => if each.status == :finished { "F" } else { "U" }).join("")
}
