// Counts the work that a run takes, in random shapes of up to a thousand workflows. It has to be in
// proportion to the script.
import random
import ./helpers { run_in_order }
import ./plan { Plan }
import ./protocol { Message }
import ./script
import ./simulation { Faults }

const width = 100

// Workflows in tiers, each of one or of `width`, where each tier uses the one before. In a loop,
// the first also uses the last. Two wide tiers are joined one to one. The first tier is slow.
fn script_of_tiers(edit rng: random.Rng) -> Text {
  sizes = List.filled_by(rng.between(2, 5), _ => if rng.chance(0.5) { 1 } else { width })
  is_loop = rng.chance(0.7)
  var parts = List<Text>()
  for tier, size in sizes {
    prefix = "{rng.below(1000)}t{tier}"
    below = (tier - 1).floor_mod(sizes.size)
    for at in 0..size {
      used = List
        .filled_by(sizes[below], other => other)
        .filter(other => { size != sizes[below] or other == at })

      var part = "workflow {prefix}w{at} on s\ncreate disk{tier} d{tier}_{at} on s\n"
      if tier > 0 or is_loop {
        names = used.map(other => "d{below}_{other}")
        part += "create job j{tier}_{at} on s using {names.join(" ")}\n"
      }

      if tier == 0 { part += "wait {1000 + at}\n" }
      parts.push(part)
    }
  }

  if rng.chance(0.5) { rng.shuffle(edit parts) } else if rng.chance(0.5) { parts.reverse() }
  "service s\n{parts.join("")}"
}

// A promise counts for each workflow that it names, since its holder has to go through them.
fn cost_of(message: Message) -> Int {
  match message {
    :to_workflow(_, :for_step(_, _) | :wake | :cancel) | :to_host(_, _) => 0
    :to_workflow(_, :promise(promise)) => 1 + promise.relies_on.size
    :to_workflow(_, _) => 1
  }
}

fn cost_of_finishing(plan: Plan) -> Int {
  var cost = 0
  events = run_in_order(plan, message => { cost += cost_of(message) })
  expect events.count(event => event is :finished(_)) == plan.workflows.size
  cost
}

fn expect_cheap(text: Str) {
  plan = script.parse(text)
  expect cost_of_finishing(plan) <= 15 * plan.resources.sum(resource => resource.needs.size)
}

test "finishing costs in proportion to the script, whatever its names and order" (seed: Int) {
  var rng = random.new(seed)
  for _ in 0..5 { expect_cheap(script_of_tiers(edit rng)) }
}

test "finishing costs in proportion to the script, whichever workflows have cancels" (seed: Int) {
  var rng = random.new(seed)
  for _ in 0..5 {
    var text = script_of_tiers(edit rng)
    (share, spread) = (F64(rng.between(1, 3)) / 3.0, if rng.chance(0.5) { 1 } else { 1000 })
    for workflow in script.parse(text).workflows {
      if rng.chance(share) {
        text += "cancel {workflow.name} at {9000 + rng.below(spread)}\n"
      }
    }

    expect_cheap(text)
  }
}

// A chain is listed from the top down, so that each search is first offered all that's above its
// user.
test "unwinding a chain costs in proportion to it, whichever of its workflows fail" (seed: Int) {
  var rng = random.new(seed)
  (length, share) = (2000, F64(rng.between(1, 7)) / 10.0)
  var text = "service s0\nservice s1\nservice s2\n"
  for at in reverse 1..length {
    text += "workflow w{at} on s{rng.below(3)}\n"
    text += "create proxy r{at} on s{rng.below(3)} using r{at - 1}\n"
    if rng.chance(share) { text += "wait {1000000 + rng.below(200)}\nfail\n" }
  }

  plan = script.parse(text + "workflow w0 on s0\ncreate proxy r0 on s0\nwait 1000000\nfail")
  run = simulation.simulate_plan(plan, Faults { max_delay: 20, loss: 10 }, rng.below(1000))
  expect run.breach is none and run.traffic.sent <= 60 * length
}
