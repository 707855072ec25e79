// Lets tests refer to the parts of a plan by their names in the script.
import ./plan { Plan, ResourceId, WorkflowId }

pub fn resource_named(plan: Plan, name: Str) -> ResourceId {
  ResourceId(plan.resources.find_where(each => each.name == name) else panic("no such resource"))
}

pub fn workflow_named(plan: Plan, name: Str) -> WorkflowId {
  WorkflowId(plan.workflows.find_where(each => each.name == name) else panic("no such workflow"))
}
