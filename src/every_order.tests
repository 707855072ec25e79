// Runs small scripts with their messages in every possible order, under the audit. Any message
// may be held up, so the scripts need no waits to cover every timing. Cancels are all at 0 ms, and
// the clock may pass that at any point, as it does when an outage holds one up.
import ./audit
import ./helpers { ending_of, outline }
import ./plan { Plan, ServiceId, Time }
import ./protocol { Effects, Message }
import ./script
import ./service { Service }
import ./world { World }

type State { services: List<Service>, world: World, in_flight: List<Int>, now: Time = 0 }

type Explorer {
  plan: Plan,
  messages: Set<Message> = Set(),  // A message is known by its position here.
  seen: Map<List<Int>, List<State>> = Map(),
  to_visit: List<State> = [],
}

fn Explorer.reach(edit self, take state: State, effects: Effects) {
  for event in effects.events { audit.observe(@plan, edit state.world, event, state.now) }
  for message in effects.messages + effects.reminders.map(((_, later)) => later) {
    @messages.add(message)
    state.in_flight.push(@messages.position(message) else panic("it was just added"))
  }

  state.in_flight.sort()
  edit alike = @seen.get_or_insert(state.in_flight + [state.now] + outline(state.world), [])
  if not alike.has(state) {
    alike.push(state)
    @to_visit.push(state)
  }
}

// Returns each way that the workflows can end.
fn endings(workflows: Str) -> List<Text> {
  plan = script.parse("service s\nservice t\n{workflows}")
  has_cancels = plan.workflows.any(workflow => not workflow.cancel_times.is_empty())
  var explorer = Explorer { plan }, start = Effects {}, found = Set<Text>()
  services = List.filled_by(2, id => Service.start(plan, ServiceId(id), edit start))
  explorer.reach(State { services, world: World.new(plan), in_flight: [] }, start)

  while explorer.to_visit.pop() is some(state) {
    if state.in_flight.is_empty() { found.add(ending_of(state.world)) }

    if has_cancels and state.now == 0 { explorer.reach(State { ..state, now: 1 }, Effects {}) }

    for at in 0..state.in_flight.size {
      var next = copy state, effects = Effects {}
      message = explorer.messages.key_at(next.in_flight.remove(at))
      next.services[Int(service.recipient(plan, message))].handle(
        plan,
        message,
        state.now,
        edit effects,
      )
      explorer.reach(next, effects)
    }
  }

  found.into_list().sorted()
}

const network = "workflow network on s\ncreate network lan on s"
const app = "workflow app on t\ncreate server web on t using lan"

test "with no substitute, the dependent shares its provider's fate" {
  expect endings("{network}\n{app}\ncancel network at 0") == ["FF", "UU"]
}

test "with a lasting substitute, the dependent always finishes" {
  expect endings("{network}\nfail\n{app}\nexisting network spare on t") == ["UF"]
}

test "a dependent may be canceled at any point of its rescue" {
  expect endings("{network}\nfail\n{app}\nexisting network spare on t\ncancel app at 0")
    == ["UF", "UU"]
}

test "a substitute may itself be withdrawn" {
  set_time_limit(120s)
  expect endings("""
    {network}
    fail
    {app}
    workflow backup on t
    create network spare on t
    cancel backup at 0
    """)
    == ["UFF", "UUF", "UUU"]
}

test "a rescue in the middle of a chain spares the end of it" {
  expect endings("""
    workflow site on s
    create app blog on s using web
    {app}
    {network}
    fail
    existing network spare on s
    """)
    == ["FFU"]
}

test "an undo passes along a whole chain" {
  expect endings("{network}\nfail\n{app}\nworkflow site on s\ncreate app blog on s using web")
    == ["UUU"]
}

test "workflows that rely on each other end the same way" {
  expect endings(
    "{network}\ncreate monitor probe on s using web\n{app}\ncancel network at 0\ncancel app at 0"
  ) == ["FF", "UU"]
}

test "workflows in a loop finish after one of them is rescued" {
  expect endings("""
    workflow site on s
    create bucket logs on s
    create app blog on s using web
    {app} logs
    {network}
    fail
    existing network spare on s
    """)
    == ["FFU"]
}

test "two lost networks can't share one substitute" {
  expect endings("""
    {network}
    create network wan on t
    fail
    {app} wan
    existing network spare on t
    """)
    == ["UU"]
}

test "two rescues never leave resources resting on each other" {
  expect endings("""
    workflow base on s
    create proxy root on s
    fail
    workflow left on s
    create proxy a on s using root
    workflow right on s
    create proxy b on s using root
    """)
    == ["UUU"]
}

test "a taller resource rescues a dependent, if it's created in time" {
  set_time_limit(120s)
  expect endings("""
    {network}
    fail
    {app}
    workflow tunnel on s
    create server gateway on s
    create network vpn on s using gateway
    """)
    == ["UFF", "UUF"]
}

const one_place = "existing network spare on s\nlimit spare to 1"

test "of two rescues that race for one place, just one gets it" {
  set_time_limit(120s)
  expect endings("""
    {network}
    fail
    {app}
    workflow office on s
    create server mail on s using lan
    {one_place}
    """)
    == ["UFU", "UUF"]
}

test "a kept place goes to a rescue only if its own workflow is unwound in time" {
  set_time_limit(120s)
  expect endings("""
    {network}
    fail
    {app}
    workflow late on t
    create server batch on t using spare
    cancel late at 0
    {one_place}
    """)
    == ["UFU", "UUF", "UUU"]
}
