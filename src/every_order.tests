// Runs small scripts with their messages in every possible order, under the audit. Any message
// may be held up, so the scripts need no waits to cover every timing. Cancels are all at 0 ms, and
// the clock may pass that at any point, as it does when an outage holds one up.
import ./audit
import ./explorer { Explorer, put_in_flight }
import ./helpers { ending_of, outline }
import ./plan { Plan, ServiceId, Time }
import ./protocol { Effects, Message }
import ./script
import ./service { Service }
import ./world { World }

type State { services: List<Service>, world: World, in_flight: List<Int>, now: Time = 0 }

type Search {
  plan: Plan,
  messages: Set<Message> = Set(),
  explorer: Explorer<List<Int>, State, ()> = Explorer(),
}

fn Search.reach(edit self, take state: State, effects: Effects) {
  for event in effects.events { audit.observe(@plan, edit state.world, event, state.now) }
  sent = effects.messages + effects.reminders.map(((_, later)) => later)
  put_in_flight(sent, edit @messages, edit state.in_flight)
  @explorer.reach(state.in_flight + [state.now] + outline(state.world), state, ())
}

// An eviction doesn't count, since it may race with a cancel or a promise.
fn is_for_a_step(message: Message) -> Bool {
  :to_workflow(_, notice) = message else return true
  notice is :for_step(_, _) and notice is not :for_step(_, :evicted(_))
}

// Returns each way that the workflows can end. If `has_prompt_steps`, what's for a step or a host
// is never held up.
fn endings(workflows: Str, has_prompt_steps: Bool = false) -> List<Text> {
  plan = script.parse("service s\nservice t\n{workflows}")
  has_cancels = plan.workflows.any(workflow => not workflow.cancel_times.is_empty())
  var search = Search { plan }, start = Effects {}, found = Set<Text>()
  services = List.filled_by(2, id => Service.start(plan, ServiceId(id), edit start))
  search.reach(State { services, world: World.new(plan), in_flight: [] }, start)

  while search.explorer.next() is some((state, _)) {
    if state.in_flight.is_empty() { found.add(ending_of(state.world)) }

    prompt = state.in_flight.find_where(each => {
      has_prompt_steps and is_for_a_step(search.messages.key_at(each))
    })

    if has_cancels and state.now == 0 and prompt is none {
      search.reach(State { ..state, now: 1 }, Effects {})
    }

    for at in 0..state.in_flight.size {
      if prompt is some(only) and at != only { continue }
      var next = copy state, effects = Effects {}
      message = search.messages.key_at(next.in_flight.remove(at))
      next.services[Int(service.recipient(plan, message))].handle(
        plan,
        message,
        state.now,
        edit effects,
      )
      search.reach(next, effects)
    }
  }

  found.into_list().sorted()
}

const network = "workflow network on s\ncreate network lan on s"
const app = "workflow app on t\ncreate server web on t using lan"

test "with no substitute, the dependent shares its provider's fate" {
  expect endings("{network}\n{app}\ncancel network at 0") == ["FF", "UU"]
}

test "with a lasting substitute, the dependent always finishes" {
  expect endings("{network}\nfail\n{app}\nexisting network spare on t") == ["UF"]
}

test "a dependent may be canceled at any point of its rescue" {
  expect endings("{network}\nfail\n{app}\nexisting network spare on t\ncancel app at 0")
    == ["UF", "UU"]
}

test "a substitute may itself be withdrawn" {
  set_time_limit(120s)
  expect endings("""
    {network}
    fail
    {app}
    workflow backup on t
    create network spare on t
    cancel backup at 0
    """)
    == ["UFF", "UUF", "UUU"]
}

test "a rescue in the middle of a chain spares the end of it" {
  expect endings("""
    workflow site on s
    create app blog on s using web
    {app}
    {network}
    fail
    existing network spare on s
    """)
    == ["FFU"]
}

test "an undo passes along a whole chain" {
  expect endings("{network}\nfail\n{app}\nworkflow site on s\ncreate app blog on s using web")
    == ["UUU"]
}

test "workflows that rely on each other end the same way" {
  expect endings(
    "{network}\ncreate monitor probe on s using web\n{app}\ncancel network at 0\ncancel app at 0"
  ) == ["FF", "UU"]
}

test "workflows in a loop finish after one of them is rescued" {
  expect endings("""
    workflow site on s
    create bucket logs on s
    create app blog on s using web
    {app} logs
    {network}
    fail
    existing network spare on s
    """)
    == ["FFU"]
}

test "two lost networks can't share one substitute" {
  expect endings("""
    {network}
    create network wan on t
    fail
    {app} wan
    existing network spare on t
    """)
    == ["UU"]
}

test "two rescues never leave resources resting on each other" {
  expect endings("""
    workflow base on s
    create proxy root on s
    fail
    workflow left on s
    create proxy a on s using root
    workflow right on s
    create proxy b on s using root
    """)
    == ["UUU"]
}

test "a taller resource rescues a dependent, if it's created in time" {
  set_time_limit(120s)
  expect endings("""
    {network}
    fail
    {app}
    workflow tunnel on s
    create server gateway on s
    create network vpn on s using gateway
    """)
    == ["UFF", "UUF"]
}

const one_place = "existing network spare on s\nlimit spare to 1"

test "of two rescues that race for one place, just one gets it" {
  set_time_limit(120s)
  expect endings("""
    {network}
    fail
    {app}
    workflow office on s
    create server mail on s using lan
    {one_place}
    """)
    == ["UFU", "UUF"]
}

test "a kept place goes to a rescue only if its own workflow is unwound in time" {
  set_time_limit(120s)
  expect endings("""
    {network}
    fail
    {app}
    workflow late on t
    create server batch on t using spare
    cancel late at 0
    {one_place}
    """)
    == ["UFU", "UUF", "UUU"]
}

test "a canceled dependent is unwound alone, unless it has finished" {
  expect endings("{app}\n{network}\ncancel app at 0") == ["FF", "UF"]
}

// These have too many orders, unless steps and hosts are prompt.
test "a loop with cancels finishes whole or not at all, and only after what it rests on" {
  set_time_limit(120s)
  workflows = """
    {network}
    wait 0
    {app}
    create job sync on t using blog
    workflow site on s
    create app blog on s using web
    cancel network at 0
    cancel site at 0
    cancel app at 0
    """

  expect endings(workflows, has_prompt_steps: true) == ["FFF", "FUU", "UUU"]
}

test "a ring with cancels finishes whole or not at all, whichever way it runs" {
  set_time_limit(120s)
  var workflows = "cancel w0 at 0\ncancel w1 at 0\n{each("", "cancel w2 at 0")}\n"
  turn = each(1, 2)
  for at in 0..3 {
    workflows += "workflow w{at} on s\ncreate disk{at} d{at} on s\n"
    workflows += "create server r{at} on t using d{(at + turn) % 3}\n"
  }

  expect endings(workflows, has_prompt_steps: true) == ["FFF", "UUU"]
}

test "a workflow in a loop may be canceled at any point of its rescue" {
  set_time_limit(120s)
  workflows = """
    {network}
    wait 0
    {app}
    create job sync on t using blog
    workflow site on s
    create app blog on s using web
    existing network spare on s
    cancel network at 0
    cancel site at 0
    cancel app at 0
    """

  expect endings(workflows, has_prompt_steps: true) == ["FFF", "FUU", "UFF", "UUU"]
}

// `switch` ranks last, so it holds `right` back, unless `left` is unwound and replaced.
const hub = """
  workflow switch on s
  create network lan on s
  create balancer front on s using web mail
  workflow left on t
  create server web on t using lan
  workflow right on t
  create server mail on t using lan
  cancel left at 0
  """

test "a hub with cancels finishes whole or not at all" {
  set_time_limit(120s)
  expect endings("{hub}\ncancel right at 0\ncancel switch at 0", has_prompt_steps: true)
    == ["FFF", "UUU"]
}

test "the next around a hub finishes first, if the first is canceled and replaced" {
  set_time_limit(120s)
  expect endings("{hub}\nexisting server spare on s", has_prompt_steps: true) == ["FFF", "FUF"]
}
