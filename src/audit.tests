// The other tests lean on the audit, so these show that it notices each kind of wrong run.
import ./script

const example = script.parse("""
  service s
  workflow first on s
    create network lan on s
    fail
  workflow second on s
    create server web on s using lan
  workflow third on s
    create network spare on s
    create volume disk on s
  """)

const first = WorkflowId(0)
const second = WorkflowId(1)
const third = WorkflowId(2)
const lan = ResourceId(0)
const web = ResourceId(1)
const spare = ResourceId(2)
const disk = ResourceId(3)

const built: List<Event> = [
  :created(lan, []),
  :lent(lan, web),
  :created(web, [lan]),
  :waiting(second),
]

const withdrawn: List<Event> = [:unwinding(first, :failed), :closed(lan)]
const stranded = Event.unwinding(second, :stranded(web, lan))

// Audits the events that follow `built`.
fn audit(parts: [List<Event>]) -> World {
  var world = World.new(example)
  for event in built { observe(example, edit world, event, now: 0) }
  for part in parts {
    for event in part { observe(example, edit world, event, now: 0) }
  }

  world
}

test "a resource has to outlast its users, and accept no more while it's closing" {
  expect audit([withdrawn, [:removed(lan)]]) fails :removed_in_use
  expect audit([withdrawn, [:released(lan, web)]]) fails :unrecorded_use
  expect audit([withdrawn, [:lent(lan, disk)]]) fails :lent_when_closed
}

test "a substitute has to be borrowed, and of the same kind" {
  expect audit([withdrawn, [:created(spare, []), :moved(web, lan, spare)]]) fails :unrecorded_use
  expect audit([
    withdrawn,
    [:created(disk, []), :lent(disk, web), :moved(web, lan, disk)],
  ]) fails :incompatible
}

test "a substitute that was open before the failure can't be passed over" {
  expect audit([[:created(spare, [])], withdrawn, [stranded]]) fails :substitute_ignored
  expect audit([withdrawn, [:created(spare, []), stranded]]) succeeds
}

test "nothing is done or undone twice" {
  expect audit([[:created(lan, [])]]) fails :out_of_turn
  expect audit([
    withdrawn,
    [stranded, :closed(web), :removed(web), :removed(web)],
  ]) fails :out_of_turn
}

test "a workflow is only disturbed for a reason" {
  expect audit([[:unwinding(third, :failed)]]) fails :unrelated_touched
  expect audit([[:unwinding(third, :canceled)]]) fails :unrelated_touched
  expect audit([[stranded]]) fails :unrelated_touched
  expect audit([withdrawn, [:closed(web)]]) fails :unrelated_touched
  expect audit([
    [:created(spare, []), :lent(spare, web), :moved(web, lan, spare)],
  ]) fails :unrelated_touched
}

// Audits the first event of a workflow that's canceled at 300 ms and at 100 ms.
fn audit_canceled(event: Event, now: Time) {
  plan = script.parse("service s\nworkflow first on s\ncancel first at 300\ncancel first at 100")
  var world = World.new(plan)
  observe(plan, edit world, event, now)
}

test "a cancel counts from its own time, and either may come first in a tie with the last step" {
  expect audit_canceled(:unwinding(first, :canceled), now: 99) fails :unrelated_touched
  expect audit_canceled(:unwinding(first, :canceled), now: each(100, 101)) succeeds
  expect audit_canceled(:waiting(first), now: each(99, 100)) succeeds
  expect audit_canceled(:waiting(first), now: each(101, 301)) fails :cancel_lost
}

test "a workflow can't finish on what's withdrawn, before or after" {
  expect audit([[:finished(second)], withdrawn]) fails :finish_undone
  expect audit([withdrawn, [:finished(second)]]) fails :finish_undone
}

test "every workflow has to end, with nothing left behind" {
  expect audit([withdrawn, [:unwound(first)]]) fails :left_behind
  expect check_end(audit([])) fails :never_ended

  rescued: List<Event> = [
    :created(spare, []),
    :created(disk, []),
    :waiting(third),
    :finished(third),
    :lent(spare, web),
    :moved(web, lan, spare),
    :finished(second),
    :released(lan, web),
    :removed(lan),
    :unwound(first),
  ]
  expect check_end(audit([withdrawn, rescued])) succeeds
  expect check_end(audit([withdrawn, rescued, [:lent(disk, web)]])) fails :left_behind
}
