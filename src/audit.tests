// The other tests lean on the audit, so these show that it notices each kind of wrong run.
import ./helpers { stranded_by }
import ./script

const example = script.parse("""
  service s
  workflow first on s
    create network lan on s
    fail
  workflow second on s
    create server web on s using lan
  workflow third on s
    create network spare on s
    create volume disk on s
  """)

const first = WorkflowId(0)
const second = WorkflowId(1)
const third = WorkflowId(2)
const lan = ResourceId(0)
const web = ResourceId(1)
const spare = ResourceId(2)
const disk = ResourceId(3)

const built: List<Event> = [
  :created(lan, []),
  :lent(lan, web),
  :created(web, [lan]),
  :waiting(second),
]

const withdrawn: List<Event> = [:unwinding(first, :failed), :closed(lan)]
const stranded = Event.unwinding(second, stranded_by(web, lan))

// Audits the events that follow `built`.
fn audit(parts: [List<Event>]) -> World {
  var world = World.new(example)
  for event in built { observe(example, edit world, event, now: 0) }
  for part in parts {
    for event in part { observe(example, edit world, event, now: 0) }
  }

  world
}

test "a resource has to outlast its users, and accept no more while it's closing" {
  expect audit([withdrawn, [:removed(lan)]]) fails :removed_in_use
  expect audit([withdrawn, [:released(lan, web)]]) fails :unrecorded_use
  expect audit([withdrawn, [:lent(lan, disk)]]) fails :lent_when_closed
}

test "a substitute has to be borrowed, and of the same kind" {
  expect audit([withdrawn, [:created(spare, []), :moved(web, lan, spare)]]) fails :unrecorded_use
  expect audit([
    withdrawn,
    [:created(spare, []), :created(disk, []), :lent(disk, web), :moved(web, lan, disk)],
  ]) fails :incompatible
}

test "a substitute that was open before the failure can't be passed over" {
  expect audit([[:created(spare, [])], withdrawn, [stranded]]) fails :substitute_ignored
  expect audit([withdrawn, [:created(spare, []), stranded]]) succeeds
}

// Proxies rest on proxies here. `bare` has a shorter stack than `left`, and `right` doesn't.
const proxies = script.parse("""
  service s
  workflow first on s
    create proxy root on s
    fail
  workflow second on s
    create proxy left on s using root
  workflow third on s
    create proxy right on s using root
  workflow fourth on s
    create proxy bare on s
  """)

const root = ResourceId(0)
const left = ResourceId(1)
const right = ResourceId(2)
const bare = ResourceId(3)
const left_built: List<Event> = [:lent(root, left), :created(left, [root])]
const left_stranded = Event.unwinding(second, stranded_by(left, root))

// The services' heights are wiped, since the audit mustn't rely on them.
fn audit_proxies(before_failure: [Event], after_failure: [Event]) {
  var plan = copy proxies
  for edit resource in plan.resources { resource.height = (0, 0) }

  var events: List<Event> = [:created(root, []), :lent(root, right), :created(right, [root])]
  events.extend(before_failure)
  events.extend([:unwinding(first, :failed), :closed(root)])
  events.extend(after_failure)

  audit_of(plan, events)
}

test "where kinds form a loop, only a substitute with a shorter stack can't be passed over" {
  expect audit_proxies(left_built, [left_stranded]) succeeds
  expect audit_proxies(left_built + [:created(bare, [])], [left_stranded]) fails :substitute_ignored
}

test "a resource can't move onto itself, or onto one that has come to rest on it" {
  left_on_right: List<Event> = [:lent(right, left), :moved(left, root, right)]
  right_on_left: List<Event> = [:lent(left, right), :moved(right, root, left)]
  expect audit_proxies(left_built, left_on_right) succeeds
  expect audit_proxies(left_built, left_on_right + right_on_left) fails :rests_on_itself
  expect audit_proxies(left_built, [
    :lent(left, left),
    :moved(left, root, left),
  ]) fails :rests_on_itself
  expect audit_proxies(
    [],
    [:lent(right, left), :created(left, [right])] + right_on_left,
  ) fails :rests_on_itself

  borrowed: List<Event> = [:created(bare, []), :lent(bare, left)]
  expect audit_proxies(left_built, borrowed + [:moved(left, root, bare)]) succeeds
  expect audit_proxies([], borrowed + [:created(left, [bare])]) succeeds
}

// `vpn` is taller than `web`. The first two resources are `lan` and `web`, as in `example`.
const tunnel = script.parse("""
  service s
  workflow first on s
    create network lan on s
    fail
  workflow second on s
    create server web on s using lan
  workflow third on s
    create vpc cloud on s using gateway
    create network vpn on s using cloud
  workflow fourth on s
    create server gateway on s
    fail
  existing server metal on s
  """)

const cloud = ResourceId(2)
const vpn = ResourceId(3)
const gateway = ResourceId(4)
const metal = ResourceId(5)

const cloud_built: List<Event> =
  built + [:created(gateway, []), :lent(gateway, cloud), :created(cloud, [gateway])]

const vpn_built: List<Event> = [:lent(cloud, vpn), :created(vpn, [cloud]), :waiting(third)]
const gateway_closed: List<Event> = [:unwinding(WorkflowId(3), :failed), :closed(gateway)]

test "a taller resource can't be passed over, unless something beneath it has been withdrawn" {
  stranding = withdrawn + [stranded]
  expect audit_of(tunnel, cloud_built + vpn_built + stranding) fails :substitute_ignored
  expect audit_of(tunnel, cloud_built + vpn_built + gateway_closed + stranding) succeeds
  expect audit_of(tunnel, cloud_built + gateway_closed + vpn_built + stranding) succeeds
}

// Audits `tunnel`, with a lull after each part.
fn audit_with_lulls(parts: [List<Event>]) {
  var world = World.new(tunnel)
  for part in parts {
    for event in part { observe(tunnel, edit world, event, now: 0) }
    world.note_lull()
  }
}

test "what rests on a rescued resource counts again from the next lull, whenever it was created" {
  rescue: List<Event> = [:lent(metal, cloud), :moved(cloud, gateway, metal)]
  history = cloud_built + match each(0..3) {
    0 => vpn_built + gateway_closed + rescue
    1 => gateway_closed + vpn_built + rescue
    else => gateway_closed + rescue + vpn_built
  }

  expect audit_with_lulls([history, withdrawn, [stranded]]) fails :substitute_ignored
  expect audit_with_lulls([history + withdrawn, [stranded]]) succeeds
  expect audit_with_lulls([
    cloud_built + vpn_built + gateway_closed,
    withdrawn,
    [stranded],
  ]) succeeds
}

test "a resource can't move onto a lower one that rests on it through others" {
  events = cloud_built + vpn_built + withdrawn + [:lent(vpn, web), :moved(web, lan, vpn)]
  expect audit_of(
    tunnel,
    events + gateway_closed + [:lent(web, cloud), :moved(cloud, gateway, web)],
  ) fails :rests_on_itself
}

test "a lower resource may be passed over only if it has rested on its user, or was about to" {
  plan = script.parse("""
    service s
    workflow first on s
      create network lan on s
      create server old on s using lan
      fail
    workflow second on s
      create server web on s using lan
    workflow third on s
      create network tunnel on s using old
    """)

  (old_server, server, network) = (ResourceId(1), ResourceId(2), ResourceId(3))
  events: List<Event> = [
    :created(lan, []),
    :lent(lan, old_server),
    :created(old_server, [lan]),
    :lent(lan, server),
    :created(server, [lan]),
    :lent(old_server, network),
    :created(network, [old_server]),
    :unwinding(first, :failed),
    :closed(lan),
    :closed(old_server),
  ]

  ending = Event.unwinding(third, stranded_by(network, old_server))
  expect audit_of(plan, events + [ending]) fails :substitute_ignored
  expect audit_of(plan, events + [:earmarked(network, server), ending]) succeeds
}

test "a host can't turn down what has always been sound, or earmark what doesn't exist yet" {
  refusal = Event.passed_over(vpn, web, each(:soundness, :loops))
  events = cloud_built + vpn_built + withdrawn
  expect audit_of(tunnel, events + [refusal]) fails :sound_passed_over
  expect audit_of(tunnel, events + gateway_closed + [refusal]) succeeds
  expect audit_of(tunnel, cloud_built + withdrawn + [:earmarked(vpn, web)]) fails :out_of_turn
}

test "a finished workflow's resource may be of any height, and counts once its host has heard" {
  waiting =
    cloud_built + vpn_built + gateway_closed + [:lent(metal, cloud), :moved(cloud, gateway, metal)]
  finished = waiting + [:finished(third)]
  heard: List<Event> = [:made_permanent(vpn)]
  moved: List<Event> = [:lent(vpn, web), :moved(web, lan, vpn)]

  expect audit_of(tunnel, waiting + withdrawn + moved) succeeds
  expect audit_of(tunnel, finished + heard + withdrawn + moved) succeeds
  expect audit_of(tunnel, finished + heard + withdrawn + [stranded]) fails :substitute_ignored
  expect audit_of(tunnel, finished + withdrawn + heard + [stranded]) succeeds
  expect audit_of(tunnel, waiting + heard) fails :out_of_turn
  expect audit_of(tunnel, finished + heard + heard) fails :out_of_turn
}

// The first two resources are `lan` and `web`, as in `example`.
const two_networks = script.parse("""
  service s
  workflow first on s
    create network lan on s
    fail
  workflow second on s
    create server web on s using lan wan
  existing network spare on s
  existing network wan on s
  """)

const wan = ResourceId(3)

fn audit_of(plan: Plan, events: [Event]) {
  var world = World.new(plan)
  for event in events { observe(plan, edit world, event, now: 0) }
}

test "what a step names already is no substitute" {
  before: List<Event> = [:created(lan, []), :lent(wan, web), :lent(spare, web)]
  expect audit_of(two_networks, before + withdrawn + [:created(web, [spare, wan])]) succeeds
  expect audit_of(
    two_networks,
    before + withdrawn + [:created(web, [wan, spare])],
  ) fails :incompatible
}

test "a substitute that was borrowed has to be used, unless another loss took it" {
  expect audit([
    [:created(spare, [])],
    withdrawn,
    [:lent(spare, web), stranded],
  ]) fails :substitute_ignored

  events: List<Event> = [:created(lan, []), :unwinding(first, :failed), :lent(spare, web), stranded]
  expect audit_of(two_networks, events) fails :substitute_ignored

  var both_lost = copy two_networks
  both_lost.resources[wan].owner = first
  expect audit_of(both_lost, events) succeeds
}

// The first three resources are `lan`, `web` and `spare`, as in `example`.
fn tagged(tags: Str) -> Plan {
  script.parse("""
    service s
    workflow first on s
      create network lan on s
      fail
    workflow second on s
      create server web on s using lan
    workflow third on s
      create network spare on s
      fail
    existing network last on s
    tag lan eu prod
    {tags}
    """)
}

const last = ResourceId(3)
const spare_built: List<Event> = built + [:created(spare, [])]
const onto_spare: List<Event> = [:lent(spare, web), :moved(web, lan, spare)]

test "only a substitute with every tag can stand in, or has to" {
  (fitting, lacking) = (tagged("tag spare prod eu fast"), tagged("tag spare eu fast"))
  expect audit_of(fitting, spare_built + withdrawn + onto_spare) succeeds
  expect audit_of(lacking, spare_built + withdrawn + onto_spare) fails :lacks_tag
  expect audit_of(fitting, spare_built + withdrawn + [stranded]) fails :substitute_ignored
  expect audit_of(lacking, spare_built + withdrawn + [stranded]) succeeds

  late: List<Event> = [:created(spare, []), :lent(spare, web), :created(web, [spare])]
  expect audit_of(lacking, [built[0]] + withdrawn + late) fails :lacks_tag
}

test "a second rescue goes by the tags of what the step names" {
  fitting = tagged("tag spare eu prod fast\ntag last eu prod")
  lacking = tagged("tag spare eu prod fast\ntag last eu fast")
  before = spare_built + withdrawn + onto_spare + [:unwinding(third, :failed), :closed(spare)]
  onto_last: List<Event> = [:lent(last, web), :moved(web, spare, last)]
  expect audit_of(fitting, before + onto_last) succeeds
  expect audit_of(lacking, before + onto_last) fails :lacks_tag

  stranding = Stranding { need: Need { user: web, named: lan }, lost: spare }
  ending = Event.unwinding(second, :stranded(stranding))
  expect audit_of(fitting, before + [ending]) fails :substitute_ignored
  expect audit_of(lacking, before + [ending]) succeeds
  misnamed = Event.unwinding(second, stranded_by(web, spare))
  expect audit_of(fitting, before + [misnamed]) fails :unrelated_touched
}

// `spare` has one place, which is kept for `batch` if `is_kept`. The ids are as in `example`.
fn limited(is_kept: Bool) -> Plan {
  script.parse("""
    service s
    workflow first on s
      create network lan on s
      fail
    workflow second on s
      create server web on s using lan
    existing network spare on s
    limit spare to 1
    workflow third on s
      create server batch on s {if is_kept { "using spare" } else { "" }}
    cancel third at 0
    """)
}

const batch = ResourceId(3)
const taken: List<Event> = [:lent(spare, batch)]
const left_again: List<Event> = [:released(spare, batch)]

test "a rescue can't take a place that's taken or kept" {
  rescue = withdrawn + onto_spare
  expect audit_of(limited(is_kept: false), built + rescue) succeeds
  expect audit_of(limited(is_kept: true), built + rescue) fails :lent_when_full

  plan = limited(is_kept: each(false, true))
  expect audit_of(plan, built + taken + rescue) fails :lent_when_full
  expect audit_of(plan, built + taken + left_again + rescue) succeeds
}

test "a limited substitute can be passed over only if it has been full since the failure" {
  plan = limited(is_kept: true)
  expect audit_of(plan, built + withdrawn + [stranded]) succeeds
  expect audit_of(plan, built + taken + withdrawn + left_again + [stranded]) succeeds
  expect audit_of(
    plan,
    built + taken + left_again + withdrawn + [stranded],
  ) fails :substitute_ignored
}

test "a kept place is freed once, only for an unwound step, and isn't taken again or left behind" {
  plan = limited(is_kept: true)
  canceled: List<Event> = [:unwinding(third, :canceled), :unwound(third)]
  freed: List<Event> = [:freed_place(spare, batch)]
  expect audit_of(plan, built + canceled + freed + withdrawn + onto_spare) succeeds
  expect audit_of(plan, built + canceled + freed + withdrawn + [stranded]) fails :substitute_ignored
  expect audit_of(plan, built + canceled + withdrawn + freed + [stranded]) succeeds
  expect audit_of(plan, freed) fails :unrelated_touched
  expect audit_of(plan, canceled + freed + each(freed, taken)) fails :out_of_turn

  var world = World.new(plan)
  ending: List<Event> = [withdrawn[0], stranded, :unwound(first), :unwound(second)]
  for event in canceled + ending { world.apply(plan, event, now: 0) }
  expect check_end(world) fails :left_behind
  world.apply(plan, freed[0], now: 0)
  expect check_end(world) succeeds
}

test "a reason can only blame a compatible resource that has been full since the failure" {
  need = Need { user: web, named: lan }
  blame: List<Event> = [
    :unwinding(second, :stranded(Stranding { need, lost: lan, first_full: spare })),
  ]
  expect audit_of(limited(is_kept: true), built + taken + withdrawn + left_again + blame) succeeds
  expect audit_of(
    tagged("tag spare eu prod\nlimit spare to 0"),
    spare_built + withdrawn + blame,
  ) succeeds
  expect audit_of(
    tagged("tag spare eu\nlimit spare to 0"),
    spare_built + withdrawn + blame,
  ) fails :false_reason
  expect audit([withdrawn, [:created(spare, [])], blame]) fails :false_reason
}

test "nothing is done or undone twice" {
  expect audit([[:created(lan, [])]]) fails :out_of_turn
  expect audit([
    withdrawn,
    [stranded, :closed(web), :removed(web), :removed(web)],
  ]) fails :out_of_turn
}

test "no other event comes twice, or out of turn" {
  expect audit([withdrawn, [:closed(lan)]]) fails :out_of_turn
  expect audit([withdrawn, [:unwinding(first, :failed)]]) fails :out_of_turn
  expect audit([[:waiting(second)]]) fails :out_of_turn
  expect audit([[:finished(third)]]) fails :out_of_turn
  expect audit([[:unwound(third)]]) fails :out_of_turn
  expect audit([[:released(lan, disk)]]) fails :out_of_turn
  expect audit([[:moved(web, spare, disk)]]) fails :out_of_turn
  expect audit_canceled(:canceled_too_late(first), now: 100) fails :out_of_turn
  expect audit_of(example, [
    :created(lan, []),
    withdrawn[0],
    stranded,
    :unwound(second),
    :created(web, [lan]),
  ]) fails :out_of_turn
}

test "each need is met, by a resource of its own" {
  expect audit_of(example, [:created(lan, []), :created(web, [])]) fails :incompatible

  var both_lost = copy two_networks
  both_lost.resources[wan].owner = first
  before: List<Event> = [:created(lan, []), withdrawn[0], :lent(spare, web), :lent(lan, web)]
  expect audit_of(both_lost, before + [:created(web, [spare, spare])]) fails :incompatible
  expect audit_of(
    both_lost,
    before + [:created(web, [lan, spare]), :moved(web, lan, spare)],
  ) fails :incompatible
}

test "a workflow is only stranded by a loss of its own" {
  expect audit([withdrawn, [:unwinding(third, stranded_by(web, lan))]]) fails :unrelated_touched
  expect audit([withdrawn, [:unwinding(third, stranded_by(disk, lan))]]) fails :unrelated_touched
}

test "a workflow is only disturbed for a reason" {
  expect audit([[:unwinding(third, :failed)]]) fails :unrelated_touched
  expect audit([[:unwinding(third, :canceled)]]) fails :unrelated_touched
  expect audit([[stranded]]) fails :unrelated_touched
  expect audit([withdrawn, [:closed(web)]]) fails :unrelated_touched
  expect audit([
    [:created(spare, []), :lent(spare, web), :moved(web, lan, spare)],
  ]) fails :unrelated_touched
}

// Audits the first event of a workflow that's canceled at 300 ms and at 100 ms.
fn audit_canceled(event: Event, now: Time) {
  plan = script.parse("service s\nworkflow first on s\ncancel first at 300\ncancel first at 100")
  var world = World.new(plan)
  observe(plan, edit world, event, now)
}

test "a cancel counts from its own time, and either may come first in a tie with the last step" {
  expect audit_canceled(:unwinding(first, :canceled), now: 99) fails :unrelated_touched
  expect audit_canceled(:unwinding(first, :canceled), now: each(100, 101)) succeeds
  expect audit_canceled(:waiting(first), now: each(99, 100)) succeeds
  expect audit_canceled(:waiting(first), now: each(101, 301)) fails :cancel_lost
}

// Audits events with their times. The ids are those of `example`.
fn audit_timed(cancel_at: Time, events: [(Time, Event)]) {
  plan = script.parse("""
    service s
    workflow first on s
      create network lan on s
      fail
    workflow second on s
      wait 20
      wait 30
      create server web on s using lan
      create network spare on s
      wait 40
      fail
    cancel second at {cancel_at}
    """)

  var world = World.new(plan)
  for event in built[..2] { observe(plan, edit world, event, now: 0) }
  for (time, event) in events { observe(plan, edit world, event, time) }
}

const web_created = Event.created(web, [lan])
const spare_created = Event.created(spare, [])
const second_failed = Event.unwinding(second, :failed)

test "steps are done in order, and only once the waits before them are over" {
  expect audit_timed(999, [(50, web_created), (50, spare_created), (90, second_failed)]) succeeds
  expect audit_timed(999, [(49, web_created)]) fails :out_of_turn
  expect audit_timed(999, [(50, spare_created)]) fails :out_of_turn
  expect audit_timed(999, [(50, web_created), (90, second_failed)]) fails :unrelated_touched
  expect audit_timed(999, [
    (50, web_created),
    (60, spare_created),
    (99, second_failed),
  ]) fails :unrelated_touched
  expect audit_timed(999, [
    (50, web_created),
    (50, spare_created),
    (90, :waiting(second)),
  ]) fails :out_of_turn
}

test "a canceled workflow can't go on to fail, or be stranded" {
  failing = [(50, web_created), (50, spare_created), (90, second_failed)]
  expect audit_timed(90, failing) succeeds
  expect audit_timed(89, failing) fails :cancel_lost

  stranding = [(0, withdrawn[0]), (90, stranded)]
  expect audit_timed(90, stranding) succeeds
  expect audit_timed(89, stranding) fails :cancel_lost

  // The same goes for one that's waiting.
  var plan = copy example
  plan.workflows[second].cancel_times.push(89)
  var world = World.new(plan)
  for event in built + withdrawn { observe(plan, edit world, event, now: 0) }
  expect observe(plan, edit world, stranded, now: 90) fails :cancel_lost
}

test "a create may land after a cancel, but only if it could have been asked for before it" {
  expect audit_timed(50, [(70, web_created)]) succeeds
  expect audit_timed(49, [(70, web_created)]) fails :cancel_lost
  expect audit_timed(70, [(70, web_created), (80, spare_created)]) succeeds
  expect audit_timed(69, [(70, web_created), (80, spare_created)]) fails :cancel_lost
}

test "only a cancel that's due can be too late" {
  expect audit([[:canceled_too_late(second)]]) fails :out_of_turn
}

test "a workflow can't finish on what's withdrawn, before or after" {
  expect audit([[:finished(second)], withdrawn]) fails :finished_early
  expect audit([withdrawn, [:finished(second)]]) fails :finish_undone

  // The audit wouldn't let it finish here, so this goes around it.
  var world = audit([])
  world.apply(example, :finished(second), now: 0)
  expect observe(example, edit world, withdrawn[0], now: 0) fails :finish_undone
  world.apply(example, withdrawn[0], now: 0)
  expect observe(example, edit world, withdrawn[1], now: 0) fails :finish_undone
  expect observe(example, edit world, stranded, now: 0) fails :finish_undone
}

fn chain_with(rest: Str) -> Plan {
  script.parse("""
    service s
    workflow first on s
      create network lan on s
    workflow second on s
      create server web on s using lan
    workflow third on s
      create app blog on s using web
    {rest}
    """)
}

const blog = ResourceId(2)
const chain_built: List<Event> = built + [:lent(web, blog), :created(blog, [web]), :waiting(third)]

test "a workflow can't finish while one that it rests on through another is running" {
  (chain, before) = (chain_with("cancel first at 0"), chain_built)
  expect audit_of(chain, before + [:finished(third)]) fails :finished_early
  expect audit_of(chain_with(""), before + [:waiting(first), :finished(third)]) succeeds
  expect audit_of(
    chain,
    before + [:unwinding(first, :canceled), :finished(third)],
  ) fails :finish_undone
}

// Audits the events that follow once `first` and `second`, which rely on each other, are waiting.
fn audit_loop(cancels: Str, events: [(Time, Event)]) -> World {
  plan = script.parse("""
    service s
    workflow first on s
      create network lan on s
      create monitor probe on s using web
    workflow second on s
      create server web on s using lan
    {cancels}
    """)

  (probe, server) = (ResourceId(1), ResourceId(2))
  building: List<Event> = [
    :created(lan, []),
    :lent(lan, server),
    :created(server, [lan]),
    :lent(server, probe),
    :created(probe, [server]),
    :waiting(first),
    :waiting(second),
  ]

  var world = World.new(plan)
  for event in building { observe(plan, edit world, event, now: 0) }
  for (time, event) in events { observe(plan, edit world, event, time) }
  world
}

test "only in a loop can a workflow finish ahead of one beneath it that's to be canceled" {
  chain = chain_with("cancel {each("first", "second")} at 100")
  before = chain_built + [:waiting(first)]
  expect audit_of(chain, before + [:finished(third)]) fails :finished_early
  expect audit_of(chain, before + [:finished(first), :finished(second), :finished(third)]) succeeds
  expect audit_loop("cancel second at 100", [(0, :finished(first))]) succeeds
}

test "a waiting workflow is unwound by a cancel that's due, and can't finish after it" {
  cancels = "cancel second at 100"
  expect audit_loop(cancels, [(99, :unwinding(second, :canceled))]) fails :unrelated_touched
  expect audit_loop(cancels, [(99, :cancel_deferred(second))]) fails :out_of_turn
  expect audit_loop(cancels, [(each(100, 101), :unwinding(second, :canceled))]) succeeds
  expect audit_loop(cancels, [(100, :canceled_too_late(second))]) fails :cancel_lost

  finish = Event.finished(each(first, second))
  expect audit_loop(cancels, [(100, finish)]) succeeds
  expect audit_loop(cancels, [(101, finish)]) fails :cancel_lost
}

test "a cancel that a loop has made too late can't unwind, and has to be reported" {
  cancels = "cancel second at 100"
  begun: List<(Time, Event)> = [(50, :finished(first))]
  expect audit_loop(cancels, begun + [(100, :unwinding(second, :canceled))]) fails :finish_undone

  ended: List<(Time, Event)> = [(200, :finished(second))]
  refused: List<(Time, Event)> = [(150, :canceled_too_late(second))]
  expect check_end(audit_loop(cancels, begun + ended)) fails :cancel_lost
  expect check_end(audit_loop(cancels, begun + refused + ended)) succeeds
}

test "every workflow has to end, with nothing left behind" {
  expect audit([withdrawn, [:unwound(first)]]) fails :left_behind
  expect check_end(audit([])) fails :never_ended

  rescued: List<Event> = [
    :created(spare, []),
    :created(disk, []),
    :waiting(third),
    :finished(third),
    :lent(spare, web),
    :moved(web, lan, spare),
    :finished(second),
    :released(lan, web),
    :removed(lan),
    :unwound(first),
  ]
  expect check_end(audit([withdrawn, rescued])) succeeds
  expect check_end(audit([withdrawn, rescued, [:lent(disk, web)]])) fails :left_behind
}
