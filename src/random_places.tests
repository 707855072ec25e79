// Compares rescues under tags and limits with a plain model. Things happen one at a time, far
// apart, and what fails has at most one user. So there's no race, and the faults can't change the
// answer.
import random
import ./report
import ./script
import ./simulation { Faults }

// Unless it exists from the start, a network has a workflow of its own. One that's `stacked` rests
// on a server, so it has to be vetted.
type Origin = existing | bare | stacked
type Network { origin: Origin, host: Int, tags: List<Text>, limit: Int? }

// Each server has a workflow of its own, and `named` is the position of its network.
type Server { named: Int, host: Int }

type Happening = network_fails(Int) | server_starts(Int) | server_is_canceled(Int)
type Story { networks: List<Network>, servers: List<Server>, happenings: List<Happening> }

fn random_story(edit rng: random.Rng) -> Story {
  var story = Story { networks: [], servers: [], happenings: [] }
  for at in 0..rng.between(2, 8) {
    origin = Origin.all[rng.below(3)]
    will_fail = origin != :existing and rng.chance(0.7)
    users = if will_fail { min(rng.below(4), 1) } else { rng.below(3) }
    for _ in 0..users {
      story.happenings.push(:server_starts(story.servers.size))
      if rng.chance(0.3) {
        story.happenings.push(:server_is_canceled(story.servers.size))
      }

      story.servers.push(Server { named: at, host: rng.below(3) })
    }

    if will_fail { story.happenings.push(:network_fails(at)) }
    limit: Int? = if will_fail { 1 } else if rng.chance(0.8) { users + rng.below(2) } else { none }
    words: List<Text> = ["eu", "prod", "fast"]
    tags = rng.sample(words, rng.below(if will_fail { 3 } else { 4 }))
    story.networks.push(Network { origin, host: rng.below(3), tags, limit })
  }

  rng.shuffle(edit story.happenings)
  story
}

fn Story.time_of(self, happening: Happening) -> Int? {
  @happenings.find(happening).map(at => (at + 1) * 1_000_000)
}

const stays_unfinished = "wait 900000000\n"

fn Story.script(self) -> Text {
  var text = "service s0\nservice s1\nservice s2\n"
  text += "workflow base on s0\ncreate server root on s1\n{stays_unfinished}"
  for at, network in @networks {
    made = "network n{at} on s{network.host}"
    if network.origin == :existing {
      text += "existing {made}\n"
    } else {
      using = if network.origin == :stacked { " using root" } else { "" }
      text += "workflow wn{at} on s{at % 3}\ncreate {made}{using}\n"
    }

    for tag in network.tags { text += "tag n{at} {tag}\n" }
    if network.limit is some(limit) { text += "limit n{at} to {limit}\n" }
    if @time_of(:network_fails(at)) is some(time) { text += "wait {time}\nfail\n" }
  }

  for at, server in @servers {
    start = @time_of(:server_starts(at)) else panic("every server starts")
    text += "workflow wv{at} on s{at % 3}\nwait {start}\n"
    text += "create server v{at} on s{server.host} using n{server.named}\n{stays_unfinished}"
    if @time_of(:server_is_canceled(at)) is some(time) { text += "cancel wv{at} at {time}\n" }
  }

  text
}

// A server that's `on` a network has a place there, which is kept until it starts, and then taken.
type Fate = on(Int) | unwound(Text)

fn Story.search(self, fates: [Fate], failed: Set<Int>, user: Int, lost: Int) -> Fate {
  tags = @networks[@servers[user].named].tags
  order = List
    .filled_by(@networks.size, at => at)
    .sorted_by(at => (@networks[at].host, @networks[at].origin != :existing))
  fitting = order.filter(at => not failed.has(at) and tags.all(tag => @networks[at].tags.has(tag)))
  for at in fitting {
    limit = @networks[at].limit else return :on(at)
    if fates.count(fate => fate == :on(at)) < limit { return :on(at) }
  }

  var reason = "v{user} needed n{lost}, which wn{lost} withdrew, and no other network"
  if not tags.is_empty() { reason += " tagged {tags.join(", ")}" }
  reason += " could stand in"
  if fitting.first() is some(full) { reason += " (n{full} was full)" }
  :unwound(reason)
}

// The lines that the report has to have, with single spaces.
fn Story.model(self) -> List<Text> {
  var fates = @servers.map(server => Fate.on(server.named))
  var failed = Set<Int>(), started = Set<Int>()
  for happening in @happenings {
    match happening {
      :network_fails(at) => failed.add(at)
      :server_starts(at) => started.add(at)
      :server_is_canceled(at) => if fates[at] is :on(_) { fates[at] = :unwound("it was canceled") }
    }

    for user in started {
      if fates[user] is :on(base) and failed.has(base) {
        fates[user] = @search(fates, failed, user, base)
      }
    }
  }

  var lines = List<Text>()
  for at, server in @servers {
    named = server.named
    lines.push(match fates[at] {
      :on(base) if base == named => "wv{at} finished"
      :on(base) =>
        "wv{at} rescued v{at} uses n{base} in place of n{named}, which wn{named} withdrew"
      :unwound(reason) => "wv{at} unwound {reason}"
    })
  }

  for at, network in @networks {
    if network.limit is some(limit) and not failed.has(at) {
      lines.push("n{at} {fates.count(fate => fate == :on(at))} of {limit} taken")
    }
  }

  lines
}

test "each rescue, reason and count of places is what a plain model says" (seed: Int) {
  var rng = random.new(seed)
  for _ in 0..20 {
    story = random_story(edit rng)
    plan = script.parse(story.script())
    faults = Faults { max_delay: 50, loss: 20, repeat: 20, crashes: rng.below(10) }
    run = simulation.simulate_plan(plan, faults, rng.below(1_000_000))
    expect run.breach is none

    lines = report.summary(plan, run).lines().map(line => line.words().list().join(" "))
    expect lines.filter(line => line.starts_with("wv") or line.ends_with("taken")) == story.model()
  }
}
