import ./plan { ResourceId }
import ./script

const chain = """
  service net
  service compute
  workflow network on net
    create network lan on net
    wait 100
    fail
  workflow app on compute
    create server web on compute using lan
  """

const rough = Faults { max_delay: 50, loss: 30, repeat: 30, crashes: 6 }

fn timeline(text: Str) -> List<(Time, Happening)> {
  run = simulate_plan(script.parse(text), Faults {}, 1)
  expect run.breach is none
  run.history
    .filter(entry => entry.happening is :crashed | :restarted | :event(:removed(_)))
    .map(entry => (entry.time, entry.happening))
}

const web_removed = Happening.event(:removed(ResourceId(1)))
const lan_removed = Happening.event(:removed(ResourceId(0)))

test "with no faults, only the waits take time" {
  expect timeline(chain) == [(100, web_removed), (100, lan_removed)]
}

test "a resource stays while the service of its user is down, through overlapping outages" {
  happenings = timeline("{chain}\ncrash compute at 50 for 500\ncrash compute at 60 for 940")
  expect happenings.map(((_, what)) => what) == [:crashed, :restarted, web_removed, lan_removed]
  expect happenings[1].0 == 1000
}

test "a dependent waits for its provider's service, whatever the order or the late cancel" {
  var workflows: List<Text> = [
    "workflow network on net\ncreate network lan on net\nwait 100",
    "workflow app on compute\ncreate server web on net using lan",
    "workflow site on net\ncreate app blog on net using web",
  ]

  workflows.swap(0, each(0..3))
  workflows.swap(1, each(1..3))
  plan = script.parse("""
    service net
    service compute
    {workflows.join("\n")}
    cancel {each("network", "app", "site")} at 9000
    crash compute at 50 for 950
    """)

  run = simulate_plan(plan, Faults {}, 1)
  finishes = run.history.filter_map(entry => match entry.happening {
    :event(:finished(id)) => some("{plan.workflows[id].name} {entry.time >= 1000}")
    else => none
  })

  expect finishes == ["network false", "app true", "site true"]
}

// Rescues make the loop and put `app` on `network`, so `app` gives `left` its promise before the
// outage.
test "a loop doesn't finish ahead of a workflow beneath it that's to be canceled" {
  plan = script.parse("""
    service net
    service compute
    workflow network on net
      create network lan on net
      wait 100
    workflow app on compute
      create server web on net using old
    workflow doomed on net
      create network old on net
      create app first on net
      wait 10
      fail
    workflow left on net
      create bucket logs on net using web
      create monitor probe on net using first
    workflow right on net
      create app blog on net using logs
    cancel left at 7000
    cancel network at 8000
    cancel app at 9000
    crash compute at 50 for 950
    """)

  run = simulate_plan(plan, Faults {}, 1)
  finishes = run.history.filter(entry => entry.happening is :event(:finished(_)))
  expect run.breach is none
    and finishes.map(entry => entry.time >= 1000) == [false, true, true, true]
}

// `left` asks for the promise of `app` at 10 ms, and gets it before or after its own cancel.
test "a workflow that's unwound lets go of a promise, so that its maker can be canceled on time" {
  plan = script.parse("""
    service net
    service compute
    workflow network on net
      create network lan on compute
      wait 100
    workflow app on compute
      create server web on compute using old
      wait {each(0, 40)}
    workflow doomed on compute
      create network old on compute
      create app first on compute
      wait 10
      fail
    workflow left on compute
      create bucket logs on compute using web
      create monitor probe on compute using first
    workflow right on compute
      create app blog on compute using logs
    cancel left at 30
    cancel network at 60
    cancel app at 70
    crash net at 50 for 950
    """)

  run = simulate_plan(plan, Faults {}, 1)
  canceled = run.history.filter(entry => entry.happening is :event(:unwinding(_, :canceled)))
  expect run.breach is none and canceled.map(entry => entry.time) == [30, 70, 1000]
}

test "every message that's counted as underway is counted off again, through any faults" (
  seed: Int,
) {
  plan = script.parse("{chain}\nwait 0\ncancel app at 50")
  expect run_to_end(plan, rough, seed, crash_chance: 0.1).underway == 0
}

test "a seed always gives the same run" (seed: Int) {
  plan = script.parse(chain)
  expect simulate_plan(plan, rough, seed) == simulate_plan(plan, rough, seed)
}

test "every kind of fault really happens" {
  plan = script.parse(chain)
  runs = List.filled_by(10, seed => simulate_plan(plan, rough, seed))
  expect runs.all(run => run.breach is none and run.traffic.crashes <= rough.crashes)
  expect runs.any(run => {
    run.traffic.lost > 0
      and run.traffic.repeated > 0
      and run.traffic.overtaken > 0
      and run.traffic.crashes > 0
  })
}

test "a run ends even at the worst settings" {
  worst = Faults { max_delay: Millis.max_value(), loss: 99, repeat: 99, crashes: 100 }
  expect simulate_plan(script.parse(chain), worst, 1).breach is none
}
