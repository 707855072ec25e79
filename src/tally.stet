// Counts how each workflow ended over many runs, for --runs.
import ./plan { Plan, WorkflowId }
import ./report { Outcome, outcome_of, section }
import ./world { World }

pub type Tally { counts: Map<(WorkflowId, Outcome), Int> = Map(), runs: Int = 0 }

pub fn Tally.new() -> Tally { Tally {} }

pub fn Tally.add(edit self, plan: Plan, world: World) {
  @runs += 1
  for id: WorkflowId, _ in plan.workflows { @counts.increment((id, outcome_of(plan, world, id))) }
}

pub fn Tally.text(self, plan: Plan) -> Text {
  var rows: List<List<Text>> = [["workflow", "finished", "rescued", "unwound"]]
  for id: WorkflowId, workflow in plan.workflows {
    var row: List<Text> = [workflow.name]
    for outcome in [Outcome.finished, :rescued, :unwound] {
      row.push((@counts.get((id, outcome)) else 0).with_commas())
    }

    rows.push(row)
  }

  section("Outcomes of {@runs.with_noun("run")}", rows)
}
