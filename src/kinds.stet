// Works out what a search for a substitute has to know about the kinds of resources in a plan.
import graph
import ./plan { Plan, ResourceId }

// `order` has each resource after those that it needs.
pub fn assign_heights(edit plan: Plan, order: [ResourceId]) {
  layers = layers_of_kinds(plan)
  for resource in order {
    layer = layers[resource.kind]
    var depth = 0
    for need in resource.needs {
      if need.height.0 == layer { depth = max(depth, need.height.1 + 1) }
    }

    plan.resources[resource].height = (layer, depth)
  }
}

// A kind is in a higher layer than the kinds that it rests on, and kinds in a loop share a layer.
fn layers_of_kinds(plan: Plan) -> Map<Text, Int> {
  kinds = Set.of(plan.resources.map(resource => resource.kind)).into_list()
  var rests_on = List<(Text, Text)>()
  for resource in plan.resources {
    for need in resource.needs { rests_on.push((resource.kind, need.kind)) }
  }

  var layers = Map<Text, Int>()
  for layer, members in graph.strongly_connected_components(kinds, rests_on) {
    for kind in members { layers[kind] = layer }
  }

  layers
}

pub fn list_providers(edit plan: Plan) {
  for resource in plan.resources {
    plan.hosts_by_kind.get_or_insert(resource.kind, []).push(resource.host)
  }

  for _, edit hosts in plan.hosts_by_kind {
    hosts.sort()
    hosts.dedup()
  }
}
