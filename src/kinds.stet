// Works out what a search for a substitute has to know about the kinds of resources in a plan.
import graph
import ./plan { Height, Plan, ResourceId, ResourcePlan }

// Whether `height` is right for a resource with these needs. It's higher than each of them, and its
// depth is no more than that takes.
spec fn is_just_above(height: Height, needs: [ResourceId], heights: [Height?]) -> Bool {
  (every need in needs {
    heights.get(Int(need)) is some(some(below)) and below < height
  })
    and (height.depth == 0 or any need in needs {
      heights.get(Int(need)) is some(some(below))
        and below.level == height.level
        and below.depth + 1 == height.depth
    })
}

pub spec fn has_right_heights(resources: [ResourcePlan]) -> Bool {
  every resource in resources {
    is_just_above(resource.height, resource.needs, resources.map(each => some(each.height)))
      and every other in resources {
        other.kind != resource.kind or other.height.level == resource.height.level
      }
  }
}

// `order` has each resource once, after those that it needs.
pub fn assign_heights(edit plan: Plan, order: [ResourceId]) {
  claim has_right_heights(plan.resources)

  levels = levels_of_kinds(plan)
  var heights = List<Height?>.filled(plan.resources.size, none)
  for resource in order {
    invariant every at, each in heights {
      if each is some(height) {
        is_just_above(height, plan.resources[ResourceId(at)].needs, heights)
          and levels.get(plan.resources[ResourceId(at)].kind) == height.level
      }
    }

    if heights[Int(resource)] is not none { panic("the order has each resource once") }
    heights[Int(resource)] = height_above(resource.needs, levels[resource.kind], heights)
  }

  for at, edit resource in plan.resources {
    resource.height = heights[Int(at)] else panic("the order has every resource")
  }
}

fn height_above(needs: [ResourceId], level: Int, heights: [Height?]) -> Height {
  claim result.level == level and is_just_above(result, needs, heights)

  var depth = 0
  for need in needs {
    below = heights[Int(need)] else panic("the order has each resource after its needs")
    if below.level > level {
      panic("no kind is on a lower level than one that it rests on")
    }

    if below.level == level { depth = max(depth, below.depth + 1) }
  }

  Height { level, depth }
}

// A kind is on a higher level than the kinds that it rests on, and kinds in a loop share a level.
fn levels_of_kinds(plan: Plan) -> Map<Text, Int> {
  kinds = Set.of(plan.resources.map(resource => resource.kind)).into_list()
  var rests_on = List<(Text, Text)>()
  for resource in plan.resources {
    for need in resource.needs { rests_on.push((resource.kind, need.kind)) }
  }

  var levels = Map<Text, Int>()
  for level, members in graph.strongly_connected_components(kinds, rests_on) {
    for kind in members { levels[kind] = level }
  }

  levels
}

// Whether a search for any kind will ask every service that hosts one.
pub spec fn lists_every_provider(plan: Plan) -> Bool {
  every resource in plan.resources {
    plan.hosts_by_kind.get(resource.kind) is some(hosts) and hosts.has(resource.host)
  }
}

pub fn list_providers(edit plan: Plan) {
  claim lists_every_provider(plan)

  for resource in plan.resources {
    plan.hosts_by_kind.get_or_insert(resource.kind, []).push(resource.host)
  }

  for _, edit hosts in plan.hosts_by_kind {
    hosts.sort()
    hosts.dedup()
  }
}
