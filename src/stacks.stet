// The audit's own measure of what may rest on what. It works from the script's kinds and needs, and
// never from the heights that the services go by, so that a wrong height can't fool them both.
import graph { Graph }
import ./plan { Plan, ResourceId }

// Kinds that rest on one another in a loop share a group. `depth` is the tallest stack of that
// group's kinds beneath the resource. It can't move if nothing that it needs can be withdrawn.
pub data Stack { group: Int, depth: Int, can_move: Bool }

// For a base of a kind that the user needs. While every use passes this test, resources can't rest
// on each other: a loop of them would lie within one group, have none that can't move, and be
// shallower at every step.
pub fn Stack.can_carry(self, user: Stack) -> Bool {
  not @can_move or @group != user.group or @depth < user.depth
}

pub fn measure(plan: Plan) -> SideTable<ResourceId, Stack> {
  groups = groups_of(plan)
  within_group = Graph.filled_by(plan.resources.size, (edges, user) => {
    for need in plan.resources[ResourceId(user)].needs {
      if groups[Int(need)] == groups[user] { edges.add(Int(need)) }
    }
  })

  bases_first = within_group.reverse_toposort() catch _ { panic("a script has no loop of needs") }
  var stacks = List.filled_by(groups.size, at => {
    can_move = plan.resources[ResourceId(at)].needs.any(need => need.owner is not none)
    Stack { group: groups[at], depth: 0, can_move }
  })

  for user in bases_first {
    stacks[user].depth =
      within_group.successors(user).map(base => stacks[base].depth + 1).max() else 0
  }

  SideTable { items: stacks }
}

// The group of each resource's kind.
fn groups_of(plan: Plan) -> List<Int> {
  var numbers = Map<Text, Int>()
  kinds = plan.resources.map(resource => numbers.get_or_insert(resource.kind, numbers.size))
  var needed = List.filled(numbers.size, List<Int>())
  for user, resource in plan.resources {
    for need in resource.needs { needed[kinds[Int(user)]].push(kinds[Int(need)]) }
  }

  labels = Graph.of_lists(needed).strongly_connected_components().labels
  kinds.map(kind => Int(labels[kind]))
}
