// Puts a run into words.
import unicode
import ./plan { Plan, ResourceId, WorkflowId }
import ./protocol { Cause, Stranding }
import ./simulation { Run }
import ./world { World }

// A workflow is only left unsettled if a run stops at a broken rule.
pub type Outcome = finished | rescued | unwound | unsettled

pub fn outcome_of(plan: Plan, world: World, workflow: WorkflowId) -> Outcome {
  match world.workflows[workflow].status {
    :finished => if rescues(plan, world, workflow).is_empty() { :finished } else { :rescued }
    :unwound(_) => :unwound
    :running | :waiting | :unwinding(_) => :unsettled
  }
}

pub fn summary(plan: Plan, run: Run) -> Text {
  var outcomes = List<List<Text>>(), standing = List<List<Text>>()
  for id: WorkflowId, workflow in plan.workflows {
    outcome = outcome_of(plan, run.world, id)
    outcomes.push([workflow.name, outcome.name, reasons(plan, run.world, id).join("; ")])
  }

  for id: ResourceId, _ in plan.resources {
    if run.world.exists(id) { standing.push(resource_row(plan, run.world, id)) }
  }

  removed = run.world.removals.map(id => resource_row(plan, run.world, id))
  section("Workflows", outcomes)
    + section("Removed, in this order", removed)
    + section("Still standing", standing)
    + section("Places", places(plan, run.world))
    + statistics(run)
}

// The table also makes any control characters in the script's names safe to print.
pub fn section(title: Str, rows: [List<Text>]) -> Text {
  if rows.is_empty() { return "" }
  var text = "{title}\n"
  for line in unicode.format_table(rows, []).lines() { text += "  {line.trim_end()}\n" }
  text + "\n"
}

pub fn describe_cause(plan: Plan, cause: Cause) -> Text {
  match cause {
    :failed => "it failed"
    :canceled => "it was canceled"
    :stranded(stranding) => describe_stranding(plan, stranding)
  }
}

fn describe_stranding(plan: Plan, stranding: Stranding) -> Text {
  (user, named) = (stranding.need.user, stranding.need.named)
  tagged = if named.tags.is_empty() { "" } else { " tagged {named.tags.keys().join(", ")}" }
  full = if stranding.first_full is some(first) { " ({first.name} was full)" } else { "" }
  "{user.name} needed {withdrawn(plan, stranding.lost)}, "
    + "and no other {named.kind}{tagged} could stand in{full}"
}

fn withdrawn(plan: Plan, lost: ResourceId) -> Text {
  owner = lost.owner else panic("only a workflow's resource is withdrawn")
  "{lost.name}, which {owner.name} withdrew"
}

fn reasons(plan: Plan, world: World, workflow: WorkflowId) -> List<Text> {
  record = world.workflows[workflow]
  var found: List<Text> = match record.status {
    :finished => rescues(plan, world, workflow)
    :unwinding(cause) | :unwound(cause) => [describe_cause(plan, cause)]
    :running | :waiting => []
  }

  if record.was_canceled_too_late { found.push("a cancel came after its last step, too late") }
  found
}

fn rescues(plan: Plan, world: World, workflow: WorkflowId) -> List<Text> {
  var found = List<Text>()
  for user in plan.workflows[workflow].created() {
    for at, base in world.resources[user].rests_on {
      named = user.needs[at]
      if base != named {
        found.push("{user.name} uses {base.name} in place of {withdrawn(plan, named)}")
      }
    }
  }

  found
}

pub fn names(plan: Plan, resources: [ResourceId]) -> Text {
  resources.map(resource => resource.name).join(", ")
}

fn resource_row(plan: Plan, world: World, id: ResourceId) -> List<Text> {
  bases = world.resources[id].rests_on
  using = if bases.is_empty() { "" } else { "using {names(plan, bases)}" }
  [id.name, id.kind, "on {id.host.name}", using]
}

fn places(plan: Plan, world: World) -> List<List<Text>> {
  var rows = List<List<Text>>()
  for id: ResourceId, resource in plan.resources {
    if resource.limit is some(limit) and world.exists(id) {
      taken = world.resources[id].borrowers.size
      rows.push([resource.name, "{taken.with_commas()} of {limit.places.with_commas()} taken"])
    }
  }

  rows
}

fn statistics(run: Run) -> Text {
  traffic = run.traffic
  "{traffic.sent.with_noun("packet")} sent: {traffic.lost.with_commas()} lost, "
    + "{traffic.repeated.with_commas()} repeated, {traffic.overtaken.with_commas()} out of order. "
    + "{traffic.crashes.with_noun("crash", "crashes")}.\n"
}
