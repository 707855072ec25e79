// Races rescues against each other on a host, with its messages in every order. Whole workflows
// would have too many states, so the test plays the steps: each searches when it's evicted, and
// moves onto what it's granted.
import graph
import ./explorer { Explorer, put_in_flight }
import ./host { Host }
import ./plan { ServiceId }
import ./protocol { Request }
import ./script

// `bases` is the test's own record of what each resource rests on.
type State { host: Host, bases: List<List<ResourceId>>, in_flight: List<Int> }

type Search {
  requests: Set<Request> = Set(),
  explorer: Explorer<(List<Int>, List<List<ResourceId>>), State, ()> = Explorer(),
}

fn Search.reach(edit self, take state: State, sent: [Request]) {
  put_in_flight(sent, edit @requests, edit state.in_flight)
  @explorer.reach((state.in_flight, state.bases), state, ())
}

// Returns the requests that follow from this one.
fn State.handle(edit self, plan: Plan, request: Request) -> List<Request> {
  var effects = Effects {}
  @host.handle(plan, request, edit effects)
  if request is :move(need, from, to) {
    expect not graph.reachable([to], each => copy @bases[Int(each)]).has(need.user)
    @bases[Int(need.user)] =
      @bases[Int(need.user)].map(base => if base == from { to } else { base })
  }

  effects.messages.filter_map(message => match message {
    :to_host(_, next) => some(next)
    :to_workflow(_, :for_step(user, :evicted(named))) => :find_substitute(Need { user, named })
    :to_workflow(_, :for_step(user, :granted(named, to))) if to != named => {
      :move(Need { user, named }, named, to)
    }
    else => none
  })
}

// Builds all the resources, and withdraws those whose names begin with "gone", one at a time. Then
// it withdraws all that begin with "old" at once, and returns each set of moves that can come of
// it.
fn outcomes(steps: Str) -> List<Text> {
  plan = script.parse("service s\nworkflow w on s\n{steps}")
  bases = plan.resources.map(resource => copy resource.needs)
  var start = State { host: Host.new(plan, ServiceId(0)), bases, in_flight: [] }
  var undos = List<Request>()
  for user: ResourceId, resource in plan.resources {
    for named in resource.needs { _ = start.handle(plan, :borrow(Need { user, named })) }
    _ = start.handle(plan, :create(user, resource.needs))
    if resource.name.starts_with("old") { undos.push(:undo(user)) }
  }

  for gone: ResourceId, resource in plan.resources {
    if not resource.name.starts_with("gone") { continue }
    var pending: List<Request> = [:undo(gone)]
    while pending.pop() is some(request) { pending.extend(start.handle(plan, request)) }
  }

  var search = Search {}, found = Set<Text>()
  search.reach(start, undos)
  while search.explorer.next() is some((state, _)) {
    if state.in_flight.is_empty() { found.add(moves_in(plan, state)) }
    for at in 0..state.in_flight.size {
      var next = copy state
      sent = next.handle(plan, search.requests.key_at(next.in_flight.remove(at)))
      search.reach(next, sent)
    }
  }

  found.into_list().sorted()
}

fn moves_in(plan: Plan, state: State) -> Text {
  var moves = List<Text>()
  for user, resource in plan.resources {
    for base in state.bases[Int(user)] {
      if not resource.needs.has(base) { moves.push("{resource.name} on {base.name}") }
    }
  }

  moves.join(", ")
}

test "of two rescues that would make a loop, at most one goes ahead" {
  expect outcomes("""
    create network old_lan on s
    create server old_box on s
    create server web on s using old_lan
    create network vpn on s using old_box
    """)
    == ["", "vpn on web", "web on vpn"]
}

test "of three rescues that would make a loop, at most two go ahead" {
  set_time_limit(120s)
  found = outcomes("""
    create red old_red on s
    create green old_green on s
    create blue old_blue on s
    create red r on s using old_green
    create green g on s using old_blue
    create blue b on s using old_red
    """)

  expect found
    == ["", "b on r", "g on b", "g on b, b on r", "r on g", "r on g, b on r", "r on g, g on b"]
}

test "a move onto a lower resource can't slip past the survey for a taller one" {
  expect outcomes("""
    create network old_lan on s
    create network base on s
    create server old_box on s using base
    create vpc cloud on s using old_box
    create network spare on s using cloud
    create server web on s using old_lan base
    """)
    == ["cloud on web", "web on spare"]
}

test "a taller resource that has lost the same base never gets in the way of a lower one's rescue" {
  expect outcomes("""
    create proxy old on s
    create cache near on s
    create cache far on s using near
    create proxy high on s using old far
    create proxy low on s using old
    create cache closer on s using low
    """)
    == ["high on low"]
}

// `old_box` comes last, so that `edge` and `cloud` are both offered `web` first.
test "an offer that comes after a survey has begun doesn't rely on it" {
  set_time_limit(120s)
  found = outcomes("""
    create network old_lan on s
    create network base on s
    create vpc cloud on s using old_box
    create network spare on s using cloud
    create server web on s using old_lan base
    create server old_gate on s
    create vpc edge on s using old_gate
    workflow other on s
    create server old_box on s using base
    """)

  expect found.has("cloud on web, edge on web") and found.has("web on spare, edge on web")
}

// `web` and `db` have each moved up already. Then `vpn` and `disk` each find one of them lower.
test "of two moves onto lower resources that would make a loop, at most one goes ahead" {
  found = outcomes("""
    create network gone_lan on s
    create volume gone_disk on s
    create network lan on s
    create volume store on s
    create server old_web on s using lan
    create database old_db on s using store
    create network vpn on s using old_db
    create volume disk on s using old_web
    create server web on s using gone_lan lan
    create database db on s using gone_disk store
    """)

  earlier = "web on vpn, db on disk"
  expect found == ["disk on web, {earlier}", "vpn on db, {earlier}", earlier]
}

test "of two rescues that would make a loop, one onto what's full never gets in the other's way" {
  expect outcomes("""
    create network old_lan on s
    create network base on s
    create server old_box on s using base
    create vpc cloud on s using old_box
    create network spare on s using cloud
    create server web on s using old_lan base
    limit spare to 0
    """)
    == ["cloud on web"]
}

test "two rescues that are vetted for one place both find one, in any order" {
  expect outcomes("""
    create proxy old on s
    create proxy root on s
    create proxy small on s using root
    create proxy large on s using root
    create proxy front on s using old root
    create proxy mail on s using old root
    limit small to 1
    """)
    == ["front on large, mail on small", "front on small, mail on large"]
}
