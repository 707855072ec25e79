import ./helpers { resource_named }
import ./plan { ServiceId }
import ./script

const stacks = """
  service s
  service t
  existing vpc cloud on s
  existing network bare on t
  workflow w on s
    create network first on s
    create server web on s using first bare
    create network stacked on t using cloud
    create proxy inner on s
    create proxy outer on s using inner
    create proxy spare on s using stacked
    create proxy outermost on s using outer
    create cache left on s
    create cache right on s
    create cache both on s using left right
    create cache single on s using left
  """

fn substitutes(lost: Str, user: Str) -> Text {
  plan = script.parse(stacks)
  (lost_id, user_id) = (resource_named(plan, lost), resource_named(plan, user))
  var names = List<Text>()
  for candidate: ResourceId, resource in plan.resources {
    if plan.is_substitute(candidate, lost_id, user_id, is_sound: false) {
      names.push(resource.name)
    }
  }

  names.join(" ")
}

test "any resource of the same kind is a substitute, unless the step names it already" {
  expect substitutes("first", "web") == "stacked"
}

test "a proxy may move to another proxy, but not to itself or to one that rests on it" {
  expect substitutes("inner", "outer") == "spare"
  expect substitutes("outer", "outermost") == "inner spare"
}

test "a stack is as tall as its tallest part, however many parts it has" {
  expect substitutes("left", "both") == ""
  expect substitutes("left", "single") == "right"
}

test "each provider of a kind is listed once, in the order of the services" {
  plan = script.parse(stacks)
  expect plan.providers("network") == [ServiceId(0), ServiceId(1)]
  expect plan.providers("proxy") == [ServiceId(0)]
}

type Kind = red | green | blue

test "every resource is higher than all that it needs" (steps: List<(Kind, u8, u8)>) {
  var text = "service s\nexisting red r0 on s\nworkflow w on s\n"
  for at, (kind, one, other) in steps {
    needs = Set.of([Int(one) % (at + 1), Int(other) % (at + 1)]).map(number => "r{number}")
    text += "create {kind.name} r{at + 1} on s using {needs.join(" ")}\n"
  }

  plan = script.parse(text)
  for resource in plan.resources {
    for need in resource.needs { expect plan.resources[need].height < resource.height }
  }
}
