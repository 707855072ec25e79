// Runs random scripts with random faults. Few kinds and many needs make the workflows tangle.
import graph
import random
import ./helpers { resource_named, workflow_named }
import ./plan { Plan, ResourceId, Time, WorkflowId }
import ./protocol { Event }
import ./script
import ./simulation { Faults, Run }
import ./stacks
import ./world { World }

type Made { owner: Int?, kind: Int, needs: List<Int> }

const workflow_count = 6

// Each resource uses earlier ones. Unless `kinds_may_loop`, it only uses those of a lower kind.
fn random_resources(edit rng: random.Rng, kinds_may_loop: Bool) -> List<Made> {
  var made = List<Made>()
  for _ in 0..rng.between(2, 14) {
    kind = rng.below(3)
    if rng.below(10) == 0 {
      made.push(Made { owner: none, kind, needs: [] })
      continue
    }

    usable =
      List.filled_by(made.size, at => at).filter(at => kinds_may_loop or made[at].kind < kind)
    made.push(Made {
      owner: rng.below(workflow_count),
      kind,
      needs: rng.sample(usable, min(rng.below(4), usable.size)),
    })
  }

  made
}

// `extra_lines` gives what follows a workflow's step, and it's told when there are no more steps.
fn script_of(made: [Made], extra_lines: fn(Int, Bool) -> Text) -> Text {
  var text = "service s0\nservice s1\nservice s2\n"
  for at, each in made {
    if each.owner is none { text += "existing k{each.kind} r{at} on s{at % 3}\n" }
  }

  for workflow in 0..workflow_count {
    text += "workflow w{workflow} on s{workflow % 3}\n"
    for at, each in made {
      if each.owner != workflow { continue }
      text += "create k{each.kind} r{at} on s{at % 3}"
      if not each.needs.is_empty() {
        text += " using {each.needs.map(need => "r{need}").join(" ")}"
      }

      text += "\n{extra_lines(workflow, false)}\n"
    }

    text += "{extra_lines(workflow, true)}\n"
  }

  text
}

fn run_with_faults(plan: Plan, edit rng: random.Rng) -> Run {
  faults = Faults {
    max_delay: u32(rng.below(60)),
    loss: rng.below(40),
    repeat: rng.below(40),
    crashes: rng.below(10),
  }

  simulation.simulate_plan(plan, faults, rng.below(1_000_000))
}

fn script_with_mishaps(made: [Made], edit rng: random.Rng) -> Text {
  script_of(made, (workflow, is_last) => {
    match rng.below(12) {
      0..=3 => "wait {rng.below(400)}"
      4 => "fail"
      5..=7 if is_last => "cancel w{workflow} at {rng.below(800)}"
      8 if is_last => "crash s{rng.below(3)} at {rng.below(800)} for {rng.below(400)}"
      else => ""
    }
  })
}

test "no rule is broken, whenever workflows fail or are canceled" (seed: Int) {
  var rng = random.new(seed)
  for _ in 0..10 {
    text = script_with_mishaps(random_resources(edit rng, kinds_may_loop: true), edit rng)
    expect run_with_faults(script.parse(text), edit rng).breach is none
  }
}

test "no rule is broken when rescues race for tagged resources with few places" (seed: Int) {
  var rng = random.new(seed)
  for _ in 0..20 {
    made = random_resources(edit rng, kinds_may_loop: true)
    var text = script_with_mishaps(made, edit rng)
    for at in 0..made.size {
      if rng.chance(0.4) { text += "tag r{at} t{rng.below(2)} t{rng.below(2)}\n" }
      named_by = made.count(user => user.needs.has(at))
      if rng.chance(0.7) { text += "limit r{at} to {named_by + rng.below(2)}\n" }
    }

    expect run_with_faults(script.parse(text), edit rng).breach is none
  }
}

fn time_of(run: Run, is_wanted: fn(Event) -> Bool) -> Time? {
  run.history.first_where(entry => entry.happening is :event(event) and is_wanted(event))?.time
}

// A workflow and all that it rests on at the end of a run.
fn resting_on(plan: Plan, run: Run, top: WorkflowId) -> Set<WorkflowId> {
  graph.reachable([top], user => {
    bases = plan.workflows[user].created().flat_map(made => copy run.world.resources[made].rests_on)
    bases.filter_map(base => base.owner)
  })
}

// Judges a workflow by the timeline and the time of its first cancel, without the audit's help.
fn expect_cancel_counts(plan: Plan, run: Run, id: WorkflowId, canceled_at: Time) {
  record = run.world.workflows[id]
  if time_of(run, event => event == :waiting(id)) is some(done_at) { expect done_at <= canceled_at }
  if record.status == :finished {
    // It had finished by then, or else one in a loop with it had, whose cancel is no later.
    expect record.was_canceled_too_late
    expect resting_on(plan, run, id).any(other => {
      resting_on(plan, run, other).has(id)
        and other.cancel_times.min() is some(its_cancel)
        and time_of(run, event => event == :finished(other)) is some(time)
        and time <= its_cancel <= canceled_at
    })

    return
  }

  began = time_of(run, event => event is :unwinding(workflow, _) and workflow == id)
  expect began is some(time)
    and record.status is :unwound(cause)
    and (time == canceled_at or (cause == :canceled) == (time > canceled_at))
  expect not record.was_canceled_too_late

  var earliest_start = 0
  for step in plan.workflows[id].steps {
    if step is :wait(length) { earliest_start += length }
    :create(resource) = step else continue
    created_at = time_of(run, event => event is :created(made, _) and made == resource) else return
    expect earliest_start <= canceled_at
    earliest_start = created_at
  }
}

// The times are multiples of 50 ms, so that they often tie.
test "a cancel before the finish stops its workflow, whatever is down or running" (seed: Int) {
  var rng = random.new(seed)
  for _ in 0..10 {
    var text = script_of(random_resources(edit rng, kinds_may_loop: true), (_, _) => {
      match rng.below(12) {
        0..=6 => "wait {50 * rng.below(8)}"
        7 => "wait {50 * rng.below(8)}\nfail"
        else => ""
      }
    })

    for _ in 0..workflow_count {
      text += "cancel w{rng.below(workflow_count)} at {50 * rng.below(16)}\n"
      text += "crash s{rng.below(3)} at {50 * rng.below(16)} for {50 * rng.below(12)}\n"
    }

    expect_cancels_count(text, edit rng)
  }
}

// All is built by 100000 ms, when a workflow or two run their last steps. Cancels and crashes fall
// while the news of that gets around.
test "a cancel that races with the finish counts, or is reported as too late" (seed: Int) {
  var rng = random.new(seed)
  for _ in 0..20 {
    slow = [rng.below(workflow_count), rng.below(workflow_count)]
    var text = script_of(random_resources(edit rng, kinds_may_loop: true), (workflow, is_last) => {
      if not is_last or not slow.has(workflow) { return "" }
      "wait {if rng.below(4) == 0 { "50000\nfail" } else { "100000" }}"
    })

    for _ in 0..rng.between(1, workflow_count) {
      text += "cancel w{rng.below(workflow_count)} at {100000 + 50 * rng.below(40)}\n"
    }

    for _ in 0..2 {
      text += "crash s{rng.below(3)} at {100000 + 50 * rng.below(20)} for {50 * rng.below(40)}\n"
    }

    expect_cancels_count(text, edit rng)
  }
}

fn expect_cancels_count(text: Str, edit rng: random.Rng) {
  plan = script.parse(text)
  run = run_with_faults(plan, edit rng)
  expect run.breach is none
  for id: WorkflowId, workflow in plan.workflows {
    first = workflow.cancel_times.min() else continue
    expect_cancel_counts(plan, run, id, first)
    expect_goes_first(plan, run, id, first)
  }
}

// If it's the first of its loop to finish, no other has an earlier cancel, or the same one and an
// earlier name. Otherwise the first is one that has.
fn expect_goes_first(plan: Plan, run: Run, id: WorkflowId, canceled_at: Time) {
  if run.world.workflows[id].status != :finished { return }
  beneath = resting_on(plan, run, id)
  finishes = run.history.filter_map(entry => match entry.happening {
    :event(:finished(other)) if beneath.has(other) => some(other)
    else => none
  })

  expect finishes.first_where(other => resting_on(plan, run, other).has(id)) is some(first)
    and first.cancel_times.min() is some(its_cancel)
    and (Int(its_cancel), first.name) <= (canceled_at, id.name)
}

// Workflows in a random order, whose jobs use one another's disks. Some of the jobs only get there
// by a rescue, at about 1000 ms, and some of the disks have spares. The rest happens from 10000 ms.
fn script_of_loops(edit rng: random.Rng) -> Text {
  everyone = List.filled_by(rng.between(2, 12), at => at)
  rescue_chance = F64(rng.below(3)) / 2.0
  var doomed = "workflow doomed on s0\n", parts = List<Text>()
  for at in everyone {
    doomed += "create disk{at} old{at} on s0\n"
    is_hub = rng.chance(0.15)
    used = if is_hub {
      everyone
    } else {
      rng.sample(everyone, min(rng.between(1, 3), everyone.size))
    }

    names = used.map(other => "{if rng.chance(rescue_chance) { "old" } else { "d" }}{other}")
    var part = "workflow w{at} on s{rng.below(3)}\ncreate disk{at} d{at} on s{rng.below(2)}\n"
    part += "create job j{at} on s{rng.below(3)} using {names.join(" ")}\n"
    if rng.chance(0.3) { part += "wait {10000 + 200 * rng.below(5)}\n" }
    if rng.chance(0.6) {
      part += "cancel w{at} at {10000 + 400 * rng.below(4).pow(2)}\n"
    }

    if rng.chance(0.7) { part += "existing disk{at} spare{at} on s2\n" }
    parts.push(part)
  }

  parts.push(doomed + "wait 1000\nfail\n")
  rng.shuffle(edit parts)
  "service s0\nservice s1\nservice s2\n{parts.join("")}"
}

test "a loop's first to finish goes by cancels and names, in any order of the workflows" (
  seed: Int,
) {
  var rng = random.new(seed)
  for _ in 0..20 {
    outage = "crash s{rng.below(3)} at {10000 + 50 * rng.below(30)} for {50 * rng.below(30)}"
    expect_cancels_count(script_of_loops(edit rng) + outage, edit rng)
  }
}

test "with no faults, a workflow finishes as soon as all that it rests on are done" (seed: Int) {
  var rng = random.new(seed)
  for _ in 0..20 {
    plan = script.parse(script_of_loops(edit rng))
    run = simulation.simulate_plan(plan, Faults {}, 1)
    expect run.breach is none
    for id: WorkflowId, _ in plan.workflows {
      finished_at = time_of(run, event => event == :finished(id)) else continue
      beneath = resting_on(plan, run, id)
      last_change = run.history.last_where(entry => match entry.happening {
        :event(:waiting(other)) => beneath.has(other)
        :event(:moved(user, _, _)) =>
          plan.resources[user].owner is some(other) and beneath.has(other)
        else => false
      })

      expect last_change?.time == finished_at
    }
  }
}

fn Made.belongs_to(self, workflows: Set<Int>) -> Bool {
  @owner is some(owner) and workflows.has(owner)
}

// Whether one kind is the other, or rests on it directly or through the third.
fn leads_to(made: [Made], upper: Int, lower: Int) -> Bool {
  var reached = Set.of([upper])
  for _ in 0..2 {
    for each in made {
      if reached.has(each.kind) { reached.extend(each.needs.map(need => made[need].kind)) }
    }
  }

  reached.has(lower)
}

fn share_loop(made: [Made], one: Made, other: Made) -> Bool {
  leads_to(made, one.kind, other.kind) and leads_to(made, other.kind, one.kind)
}

// The tallest stack beneath a resource, of the kinds that are in a loop with its own.
fn stack_beneath(made: [Made], top: Made) -> Int {
  looped = top.needs.filter(need => share_loop(made, top, made[need]))
  looped.map(need => 1 + stack_beneath(made, made[need])).max() else 0
}

// The rule in README.md for what may meet a need of this kind even while it isn't sound, worked out
// without the plan.
fn can_supply(made: [Made], base: Made, kind: Int, user: Made) -> Bool {
  base.kind == kind
    and (base.needs.all(need => made[need].owner is none)
      or not share_loop(made, base, user)
      or stack_beneath(made, base) < stack_beneath(made, user))
}

test "the services and the audit agree with a model on what may stand in, even in a loop" (
  seed: Int,
) {
  var rng = random.new(seed)
  for _ in 0..10 {
    made = random_resources(edit rng, kinds_may_loop: true)
    plan = script.parse(script_of(made, (_, _) => ""))
    ids = List.filled_by(made.size, at => resource_named(plan, "r{at}"))
    measured = stacks.measure(plan)
    for at, user in made {
      for lost in user.needs {
        for other, candidate in made {
          is_fit = can_supply(made, candidate, made[lost].kind, user)
          is_new = other != at and not user.needs.has(other)
          expect plan.is_substitute(ids[other], ids[lost], ids[at], is_sound: false)
            == (is_fit and is_new)
          expect plan.is_substitute(ids[other], ids[lost], ids[at], is_sound: true)
            == (candidate.kind == made[lost].kind and is_new)

          if candidate.kind == made[lost].kind {
            expect measured[ids[other]].can_carry(measured[ids[at]]) == is_fit
          }
        }
      }
    }
  }
}

// The audit excuses a search for missing whatever was created after the failure. With no faults, a
// search takes no time, so there's no such excuse.
test "a search that takes no time misses nothing, even what's newer than the failure" (seed: Int) {
  var rng = random.new(seed)
  for _ in 0..20 {
    made = random_resources(edit rng, kinds_may_loop: true)
    plan = script.parse(script_of(made, (_, _) => {
      "wait {rng.below(400)}\n{if rng.below(6) == 0 { "fail" } else { "" }}"
    }))

    run = simulation.simulate_plan(plan, Faults {}, 1)
    expect run.breach is none
    ids = List.filled_by(made.size, at => resource_named(plan, "r{at}"))
    for entry in run.history {
      :event(:unwinding(_, :stranded(stranding))) = entry.happening else continue
      (user, lost) = (stranding.need.user, stranding.lost)
      stranded = made[ids.find(user) else panic("it's in the script")]
      kind = made[ids.find(lost) else panic("it's in the script")].kind
      before = world_before(plan, run, entry.time)
      var available = 0
      for at, base in made {
        if base.kind != kind or not is_open_across(plan, run, ids[at], entry.time) { continue }
        beneath = graph.reachable([ids[at]], each => copy before.resources[each].rests_on)
        is_sound = beneath.all(each => is_open_across(plan, run, each, entry.time))
        if is_sound
            or (can_supply(made, base, kind, stranded) and not was_above(run, ids[at], user)) {
          available += 1
        }
      }

      expect available < stranded.needs.count(need => made[need].kind == kind)
    }
  }
}

fn world_before(plan: Plan, run: Run, time: Time) -> World {
  var world = World.new(plan)
  for entry in run.history {
    if entry.time < time and entry.happening is :event(event) {
      world.apply(plan, event, entry.time)
    }
  }

  world
}

// Whether the loans and earmarks of the whole run, taken together, put `top` on `base`.
fn was_above(run: Run, top: ResourceId, base: ResourceId) -> Bool {
  graph
    .reachable([top], above => {
      run.history.filter_map(entry => match entry.happening {
        :event(:lent(below, user) | :earmarked(below, user)) if user == above => some(below)
        else => none
      })
    })
    .has(base)
}

// Whether a resource was open from before this millisecond until after it.
fn is_open_across(plan: Plan, run: Run, resource: ResourceId, time: Time) -> Bool {
  created_at = time_of(run, event => event is :created(made, _) and made == resource)
  closed_at = time_of(run, event => event == :closed(resource))
  (resource.owner is none or (created_at is some(start) and start < time))
    and not (closed_at is some(end) and end <= time)
}

// Whether neither a resource nor anything beneath it belongs to these workflows.
fn stays_sound(made: [Made], top: Made, unwound: Set<Int>) -> Bool {
  not top.belongs_to(unwound) and top.needs.all(need => stays_sound(made, made[need], unwound))
}

// A workflow is unwound if it fails, or if one of its resources needs more of some kind than the
// workflows that survive, and what exists from the start, can supply. What stays sound can supply
// anyone, and `counts(base, user)` says what else does.
fn model_of_unwound(made: [Made], failing: Set<Int>, counts: fn(Int, Int) -> Bool) -> Set<Int> {
  var unwound = copy failing
  for _ in 0..workflow_count {
    for user, each in made {
      for kind in 0..3 {
        var missing = each.needs.count(need => made[need].kind == kind)
        for base, other in made {
          if other.kind == kind
              and not other.belongs_to(unwound)
              and (stays_sound(made, other, unwound) or counts(base, user)) {
            missing -= 1
          }
        }

        if missing > 0 and each.owner is some(owner) { unwound.add(owner) }
      }
    }
  }

  unwound
}

test "if all is built before anything fails, just the workflows that a model names are unwound" (
  seed: Int,
) {
  var rng = random.new(seed)
  for round in 0..30 {
    made = random_resources(edit rng, kinds_may_loop: round >= 10)
    failing = Set.of([rng.below(workflow_count), rng.below(workflow_count)])
    text = script_of(made, (workflow, is_last) => {
      if is_last and failing.has(workflow) { "wait 10000000\nfail" } else { "" }
    })

    plan = script.parse(text)
    run = run_with_faults(plan, edit rng)
    expect run.breach is none

    // These only differ where a resource may or may not be sound again in time to rescue another.
    ids = List.filled_by(made.size, at => resource_named(plan, "r{at}"))
    at_least = model_of_unwound(made, failing, (base, user) => base != user)
    at_most = model_of_unwound(made, failing, (base, user) => {
      can_supply(made, made[base], made[base].kind, made[user])
        and not was_above(run, ids[base], ids[user])
    })

    var unwound = Set<Int>()
    for workflow, record in run.world.workflows.items {
      if record.status is :unwound(_) { unwound.add(workflow) }
    }

    expect at_most.has_all(unwound) and unwound.has_all(at_least)
    if round < 10 { expect at_least == at_most }
    for at, each in made {
      expect run.world.exists(ids[at]) == not each.belongs_to(unwound)
    }
  }
}

test "whatever a finished workflow made can stand in, however the kinds rest on one another" (
  seed: Int,
) {
  var rng = random.new(seed)
  for _ in 0..20 {
    made = random_resources(edit rng, kinds_may_loop: true)
    text = script_of(made, (_, _) => "") + """
      workflow doomed on s0
        create k{made[rng.below(made.size)].kind} lost on s1
        wait 10000000
        fail
      workflow dependent on s1
        create k{rng.below(3)} top on s2 using lost
      """

    plan = script.parse(text)
    run = run_with_faults(plan, edit rng)
    expect run.breach is none
    expect run.world.workflows[workflow_named(plan, "dependent")].status == :finished
  }
}

// Two workflows fail early. By the time that `lost` is created, all that's left is sound again.
test "the first sound resource in the order of preference stands in, whatever else goes on" (
  seed: Int,
) {
  var rng = random.new(seed)
  for _ in 0..20 {
    made = random_resources(edit rng, kinds_may_loop: true)
    failing = [rng.below(workflow_count), rng.below(workflow_count)]
    kind = made[rng.below(made.size)].kind
    text = script_of(made, (workflow, is_last) => {
      if not is_last {
        ""
      } else if failing.has(workflow) {
        "wait 1000000\nfail"
      } else {
        "wait 90000000"
      }
    })

    plan = script.parse(
      text + """
        workflow doomed on s0
          wait 10000000
          create k{kind} lost on s1
          wait 10000000
          fail
        workflow dependent on s1
          wait {if rng.chance(0.5) { 30000000 } else { 0 }}
          create k{rng.below(3)} top on s2 using lost
        """
    )

    run = run_with_faults(plan, edit rng)
    expect run.breach is none
    standing = List
      .filled_by(made.size, at => resource_named(plan, "r{at}"))
      .filter(id => plan.resources[id].kind == "k{kind}" and run.world.exists(id))
    best = standing
      .sorted_by(
        id => (Int(plan.resources[id].host), plan.resources[id].owner is not none, Int(id))
      )
      .first_items(1)
    expect run.world.resources[resource_named(plan, "top")].rests_on == best
  }
}

// Each proxy rests on earlier ones, and is created at about the time that `base` is withdrawn. Only
// `spare` can replace that, but the others are looked at first. Much later, each is the only
// substitute for one that's lost.
test "all that rests on a rescued resource can stand in, whenever it was created" (seed: Int) {
  var rng = random.new(seed)
  for _ in 0..10 {
    var text = """
      service s0
      service s1
      service s2
      existing proxy spare on s2
      workflow old on s0
        create proxy base on s0
        wait 1000
        fail
      workflow first on s0
        create proxy r0 on s{rng.below(2)} using base
      workflow second on s1
        create proxy r1 on s{rng.below(2)} using r0
      """

    count = rng.between(3, 8)
    for at in 2..count {
      bases = rng.sample(List.filled_by(at, below => "r{below}"), rng.between(1, 2))
      text += "\nworkflow w{at} on s{rng.below(3)}\nwait {rng.between(900, 2000)}"
      text += "\ncreate proxy r{at} on s{rng.below(3)} using {bases.join(" ")}\nwait 90000000"
      text += "\nworkflow doomed{at} on s0\ncreate proxy lost{at} on s0\nwait 10000000\nfail"
      text += "\nworkflow user{at} on s1\ncreate proxy top{at} on s2 using lost{at}"
      text += "\ntag lost{at} t{at}\ntag r{at} t{at}"
    }

    for service in 0..3 {
      text += "\ncrash s{service} at {rng.between(900, 2000)} for {rng.below(500)}"
    }

    plan = script.parse(text + "\ntag base us\ntag r1 us\ntag spare us")
    run = run_with_faults(plan, edit rng)
    expect run.breach is none
    for at in 2..count {
      top = run.world.resources[resource_named(plan, "top{at}")]
      expect top.rests_on == [resource_named(plan, "r{at}")]
    }
  }
}
