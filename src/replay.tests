// Plays a story to the audit, for audit.tests. A story is a made-up run, told in sentences with `;`
// between them. They use the script's own names, so they mean the same whatever its order.
import ./audit
import ./helpers { resource_named, workflow_named }
import ./plan { Height, Plan, ResourceId, Time }
import ./protocol { Cause, Concern, Event, Need, Stranding }
import ./world { World }

// Fails with the first breach. Besides those in `event_of`, there are three kinds of sentence:
// - `at MS` sets the clock, which begins at 0.
// - `lull` says that no message is on its way.
// - `unaudited EVENT` slips an event past the audit, to reach a state that it would have refused.
pub fn replay(given: Plan, story: Str) -> World {
  // The services' heights are wiped, since the audit mustn't rely on them.
  var plan = copy given
  for edit resource in plan.resources { resource.height = Height {} }

  var world = World.new(plan), now: Time = 0
  for sentence in story.split(';') {
    words = sentence.words().list()
    match words {
      ["at", time] => now = time.to_int() else panic("a time is a number")
      ["lull"] => world.note_lull()
      ["unaudited", ..] => world.apply(plan, event_of(plan, words[1..]), now)
      else => audit.observe(plan, edit world, event_of(plan, words), now)
    }
  }

  world
}

fn event_of(plan: Plan, words: [Str]) -> Event {
  match words {
    ["create", name] => :created(plan.resource(name), [])
    ["create", name, "on", ..] =>
      :created(plan.resource(name), words[3..].map(base => plan.resource(base)))
    ["lend", name, "to", user] => :lent(plan.resource(name), plan.resource(user))
    [user, "leaves", name] => :released(plan.resource(name), plan.resource(user))
    ["free", "place", "on", name, "for", user] =>
      :freed_place(plan.resource(name), plan.resource(user))
    ["move", user, "from", from, "to", to] =>
      :moved(plan.resource(user), plan.resource(from), plan.resource(to))
    ["make", name, "permanent"] => :made_permanent(plan.resource(name))
    ["earmark", name, "for", user] => :earmarked(plan.resource(name), plan.resource(user))
    ["pass", "over", name, "for", user, "on", concern] => :passed_over(
      plan.resource(name),
      plan.resource(user),
      Concern.from_name(concern) else panic("no such concern"),
    )
    ["close", name] => :closed(plan.resource(name))
    ["remove", name] => :removed(plan.resource(name))
    [name, "waits"] => :waiting(workflow_named(plan, name))
    [name, "finishes"] => :finished(workflow_named(plan, name))
    [name, "fails"] => :unwinding(workflow_named(plan, name), :failed)
    [name, "is", "canceled"] => :unwinding(workflow_named(plan, name), :canceled)
    [name, "is", "stranded", "as", ..] =>
      :unwinding(workflow_named(plan, name), stranding_of(plan, words[4..]))
    [name, "is", "unwound"] => :unwound(workflow_named(plan, name))
    [name, "holds", "its", "cancel"] => :cancel_deferred(workflow_named(plan, name))
    [name, "refuses", "its", "cancel"] => :canceled_too_late(workflow_named(plan, name))
    else => panic("no such sentence")
  }
}

// Reads `USER lost RESOURCE`, which may go on with `in place of NAMED` or `and RESOURCE was full`.
fn stranding_of(plan: Plan, words: [Str]) -> Cause {
  [user, "lost", name, ..] = words else panic("no such sentence")
  lost = plan.resource(name)
  var stranding = Stranding { need: Need { user: plan.resource(user), named: lost }, lost }
  match words[3..] {
    [] => {}
    ["in", "place", "of", named] => stranding.need.named = plan.resource(named)
    ["and", full, "was", "full"] => stranding.first_full = plan.resource(full)
    else => panic("no such sentence")
  }

  :stranded(stranding)
}

fn Plan.resource(self, name: Str) -> ResourceId { resource_named(self, name) }
