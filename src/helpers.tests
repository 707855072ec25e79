// What several modules' tests share.
import ./audit
import ./plan { Plan, ResourceId, WorkflowId }
import ./protocol { Cause, Need, Stranding }
import ./world { World }

pub fn resource_named(plan: Plan, name: Str) -> ResourceId {
  ResourceId(plan.resources.find_where(each => each.name == name) else panic("no such resource"))
}

pub fn workflow_named(plan: Plan, name: Str) -> WorkflowId {
  WorkflowId(plan.workflows.find_where(each => each.name == name) else panic("no such workflow"))
}

// `user` has lost what it names, and found no substitute.
pub fn stranded_by(user: ResourceId, lost: ResourceId) -> Cause {
  :stranded(Stranding { need: Need { user, named: lost }, lost })
}

// Part of an Explorer's key. Equal worlds have the same outline, and few others do.
pub fn outline(world: World) -> List<Int> {
  var numbers = world.removals.map(resource => Int(resource))
  for each in world.resources.items {
    numbers.extend([Int(each.presence), each.borrowers.size, each.opened_at])
  }

  for each in world.workflows.items { numbers.extend([each.created_at, each.unwinding_since]) }
  numbers
}

// Audits the end of a run, and gives a letter for each workflow: Finished or Unwound.
pub fn ending_of(world: World) -> Text {
  audit.check_end(world)
  world.workflows.items.map(each => if each.status == :finished { "F" } else { "U" }).join("")
}
