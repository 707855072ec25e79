// Works out the order in which a plan's workflows give their promises, and so may finish.
import graph
import ./plan { Plan, WorkflowId }

// With no cancel to heed, the script's order will do. Otherwise the earliest to be canceled ranks
// first, so that in a loop it's the one that decides. The rest come before those that they rely on,
// which spares promises. Ties go by name, so that the script's order makes no difference.
pub fn assign_ranks(edit plan: Plan) {
  var order = List.filled_by(plan.workflows.size, at => WorkflowId(at))
  plan.has_cancels = plan.workflows.any(workflow => not workflow.cancel_times.is_empty())
  if plan.has_cancels {
    assign_layers(edit plan, order)
    order.sort_by(id => {
      (id.cancel_times.min().map(time => Int(time)) else Int.max_value(), -id.layer, id.name[..])
    })
  }

  for rank, id in order { plan.workflows[id].rank = rank }
}

fn assign_layers(edit plan: Plan, workflows: [WorkflowId]) {
  var relies_on = List<(WorkflowId, WorkflowId)>()
  for resource in plan.resources {
    for need in resource.needs {
      if resource.owner is some(user) and need.owner is some(owner) {
        relies_on.push((user, owner))
      }
    }
  }

  for layer, members in graph.strongly_connected_components(workflows, relies_on) {
    for id in members { plan.workflows[id].layer = layer }
  }
}
