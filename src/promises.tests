const a = WorkflowId(0)
const b = WorkflowId(1)
const c = WorkflowId(2)

fn numbered(version: Int, from: WorkflowId, take relies_on: List<WorkflowId>) -> Promise {
  Promise { from, version, relies_on: Frozen.of(relies_on) }
}

fn first(from: WorkflowId, relies_on: [WorkflowId]) -> Promise { numbered(1, from, relies_on) }

test "workflows that rely on each other in a loop can finish once all have promised" {
  var promises = Promises.new(a)
  promises.record(first(a, [b]))
  expect promises.missing.keys() == [b]
  promises.record(first(b, [c]))
  expect promises.missing.keys() == [c] and not promises.is_complete()
  promises.record(first(c, [a]))
  expect promises.is_complete()
}

test "a newer promise drops whoever is no longer relied on, and an older one is ignored" {
  var promises = Promises.new(a)
  promises.record(first(a, [b]))
  promises.record(first(b, [c]))
  promises.record(numbered(3, b, []))
  expect promises.is_complete()
  promises.record(numbered(2, b, [c]))
  expect promises.is_complete()
}

test "a promise that names a safe workflow is outdated, unless it's the owner's" {
  var promises = Promises.new(a)
  promises.record(first(a, [b, c]))
  promises.record(first(c, [a, b]))
  expect not promises.has_outdated()
  promises.record(first(b, []))
  expect promises.is_complete() and promises.has_outdated()
  promises.record(numbered(2, c, [a]))
  expect promises.is_complete() and not promises.has_outdated()
}

test "a member is a dead end if it leads neither to the owner nor to one that's missing" {
  var promises = Promises.new(a)
  promises.record(first(a, [a, b]))
  promises.record(first(b, [c]))
  expect not promises.has_dead_end()
  promises.record(first(c, [b]))
  expect promises.is_complete() and promises.has_dead_end()
  promises.record(numbered(2, c, [a, b]))
  expect not promises.has_dead_end() and promises.bases_at_risk() == [b]
  promises.record(numbered(2, b, []))
  expect not promises.has_dead_end() and promises.bases_at_risk() == []
}

type Few = Int where 0 <= it <= 3

test "the group is complete just when all that the newest promises lead to have promised" (
  arrivals: List<(Few, Few, List<Few>)>,
) {
  var promises = Promises.new(a), newest = Map<Int, (Int, List<Few>)>()
  for (from, version, others) in arrivals {
    relies_on = others.map(other => WorkflowId(other))
    promises.record(numbered(version, WorkflowId(from), relies_on))
    if not newest.has(from) or newest[from].0 < version { newest[from] = (version, others) }

    var reached = Set.of([0])
    for _ in 0..4 {
      for workflow, (_, next) in newest {
        if reached.has(workflow) {
          for other in next { reached.add(other) }
        }
      }
    }

    expect promises.is_complete() == reached.all(workflow => newest.has(workflow))
    expect Set.of(promises.missing.map(workflow => Int(workflow)))
      == reached.filter(workflow => not newest.has(workflow))
  }
}
