// Sorts a plan's workflows into layers, and ranks them, for the exchange of promises. It goes by
// their names wherever it has a choice, so that the script's order makes no difference.
//
// A layer is a loop of workflows that name one another's resources, or one workflow that's in no
// loop. Layers are numbered so that each is above those whose resources it names.
import graph
import ./plan { Plan, WorkflowId }

// The earliest to be canceled ranks first, so that in a loop it's the one that decides. Those with
// no cancel come before those that they rely on, which spares promises.
pub fn assign_ranks(edit plan: Plan) {
  var order = List.filled_by(plan.workflows.size, at => WorkflowId(at))
  order.sort_by(id => id.name[..])
  assign_layers(edit plan, order)

  // Rule 12 rests on this sort being stable: cancels that tie stay in the order of their names.
  order.sort_by(id => match id.cancel_times.min() {
    some(time) => (Int(time), 0)
    none => (Int.max_value(), -id.layer)
  })

  var lowest_ranks = Map<Int, Int>()
  for rank, id in order {
    plan.workflows[id].rank = rank
    plan.workflows[id].lowest_rank_in_layer = lowest_ranks.get_or_insert(id.layer, rank)
  }
}

fn assign_layers(edit plan: Plan, workflows: [WorkflowId]) {
  var relies_on = Set<(WorkflowId, WorkflowId)>()
  for user in workflows {
    for resource in plan.workflows[user].created() {
      for need in resource.needs {
        if need.owner is some(owner) and owner != user { relies_on.add((user, owner)) }
      }
    }
  }

  for layer, members in graph.strongly_connected_components(workflows, relies_on.keys()) {
    for id in members { plan.workflows[id].layer = layer }
  }

  for (user, base) in relies_on {
    if user.layer != base.layer { continue }
    plan.workflows[user].bases_in_layer.push(base)
    plan.workflows[base].users_in_layer += 1
  }
}
