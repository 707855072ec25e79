import ./helpers { resource_named }
import ./plan { WorkflowId }
import ./protocol { Event, Message, Reply, Standing }
import ./script

const example = script.parse("""
  service s
  workflow w on s
    create network lan on s
    create network other on s
    create server web on s using lan
  existing network spare on s
  """)

const lan = ResourceId(0)
const other = ResourceId(1)
const web = ResourceId(2)
const spare = ResourceId(3)
const web_on_lan = Need { user: web, named: lan }

fn host_after(requests: [Request]) -> Host {
  var host = Host.new(example, ServiceId(0))
  for request in requests { _ = host.answer(request) }
  host
}

fn Host.answer(edit self, request: Request) -> Effects {
  var effects = Effects {}
  @handle(example, request, edit effects)
  effects
}

fn to(step: ResourceId, reply: Reply) -> Message {
  :to_workflow(WorkflowId(0), :for_step(step, reply))
}

test "an undo evicts the users, refuses new ones, and ends when the last has left" {
  var host = host_after([:create(lan, []), :borrow(web_on_lan)])
  expect host.answer(:undo(lan))
    == Effects { messages: [to(web, :evicted(lan))], events: [:closed(lan)] }
  expect host.answer(:borrow(Need { user: other, named: lan }))
    == Effects { messages: [to(other, :refused(lan, none))] }
  expect host.answer(:release(lan, web))
    == Effects { messages: [to(lan, :undone)], events: [:released(lan, web), :removed(lan)] }
  expect host.answer(:undo(lan)) == Effects {}
}

test "an early user is answered when the resource is created" {
  var host = host_after([])
  expect host.answer(:borrow(web_on_lan)) == Effects {}
  expect host.answer(:create(lan, [])).messages == [to(lan, :created), to(web, :granted(lan, lan))]
}

test "an undo that overtakes its create refuses the early users, and the create does nothing" {
  var host = host_after([:borrow(web_on_lan)])
  expect host.answer(:undo(lan))
    == Effects { messages: [to(lan, :undone), to(web, :refused(lan, none))] }
  expect host.answer(:create(lan, [])) == Effects {}
}

test "a search offers what exists from the start first, and nothing twice to one user" {
  var host = host_after([:create(lan, []), :create(other, [])])
  for reply in [Reply.granted(lan, spare), :granted(lan, other), :refused(lan, none)] {
    expect host.answer(:find_substitute(web_on_lan)).messages == [to(web, reply)]
  }
}

test "only a resource that exists can move" {
  var host = host_after([:create(web, [lan])])
  expect host.answer(:move(web_on_lan, lan, spare))
    == Effects { messages: [to(web, :moved(lan))], events: [:moved(web, lan, spare)] }
  _ = host.answer(:undo(web))
  expect host.answer(:move(web_on_lan, spare, other)) == Effects {}
}

const proxies = script.parse("""
  service s
  workflow w on s
    create proxy root on s
    create proxy low on s using root
    create proxy high on s using low
    create proxy other on s
    create proxy front on s using other
    create proxy late on t using low
  service t
  existing proxy ground on t
  """)

fn proxy(name: Str) -> ResourceId { resource_named(proxies, name) }

// Returns what the host sends to hosts.
fn Host.tells(edit self, request: Request) -> List<Request> {
  var effects = Effects {}
  @handle(proxies, request, edit effects)
  effects.messages.filter_map(message => if message is :to_host(_, sent) { sent } else { none })
}

// `front` has lost `other`, and `root` has closed, though no news of that has been sent.
fn host_of_proxies() -> Host {
  var host = Host.new(proxies, ServiceId(0))
  for name in ["root", "low", "high", "other", "front"] {
    (user, needs) = (proxy(name), proxies.resources[proxy(name)].needs)
    for named in needs { _ = host.tells(:borrow(Need { user, named })) }
    _ = host.tells(:create(user, needs))
  }

  expect host.tells(:undo(proxy("root"))) == [] and host.tells(:undo(proxy("other"))) == []
  host
}

fn news(base: Str, is_sound: Bool, version: Int) -> Request {
  :news(proxy(base), Standing { is_sound, version })
}

fn rescue_of_low() -> Request {
  :move(Need { user: proxy("low"), named: proxy("root") }, proxy("root"), proxy("ground"))
}

test "a taller resource isn't offered while the latest news is that it's unsound" {
  var host = host_of_proxies()
  need = Need { user: proxy("front"), named: proxy("other") }
  expect host.substitute_for(proxies, Search { need }) == proxy("low")

  warning = news("low", is_sound: false, version: 1)
  expect host.tells(news("root", is_sound: false, version: 1)) == [warning]
  expect host.substitute_for(proxies, Search { need }) is none

  all_clear = news("low", is_sound: true, version: 2)
  expect host.tells(rescue_of_low()) == [all_clear]
  _ = host.tells(all_clear)
  _ = host.tells(warning)
  expect host.substitute_for(proxies, Search { need, after: proxy("low") }) == proxy("high")
}

test "a new user's host is warned too, and hears of the rescue even if that has left" {
  var host = host_of_proxies()
  _ = host.tells(news("root", is_sound: false, version: 1))
  expect host.tells(:borrow(Need { user: proxy("late"), named: proxy("low") }))
    == [news("low", is_sound: false, version: 1)]

  _ = host.tells(:release(proxy("low"), proxy("late")))
  var effects = Effects {}
  host.handle(proxies, rescue_of_low(), edit effects)
  expect effects.messages.has(:to_host(ServiceId(1), news("low", is_sound: true, version: 2)))
}

test "a move onto what isn't sound sends no all-clear, even if it overtakes the warning" {
  var host = host_of_proxies()
  _ = host.tells(news("root", is_sound: false, version: 1))
  (need, candidate) = (Need { user: proxy("low"), named: proxy("root") }, proxy("ground"))
  _ = host.tells(:vet(Offer {
    need,
    candidate,
    standing: Standing { is_sound: false, version: 1 },
  }))

  expect host.tells(rescue_of_low()) == []
  expect host.tells(news("ground", is_sound: true, version: 2))
    == [news("low", is_sound: true, version: 2)]
}

test "nothing is vetted for a resource that has been withdrawn" {
  var host = host_of_proxies()
  need = Need { user: proxy("front"), named: proxy("other") }
  _ = host.tells(:undo(need.user))
  expect host.tells(:vet(Offer { need, candidate: proxy("low") })) == []
}

test "an offer that was full isn't lent even if a place has come free, since it has no earmark" {
  var host = host_of_proxies(), effects = Effects {}
  need = Need { user: proxy("front"), named: proxy("other") }
  host.handle(
    proxies,
    :vetted(Offer { need, candidate: proxy("high"), is_full: true }, true),
    edit effects,
  )
  expect effects.messages == [to(need.user, :refused(need.named, proxy("high")))]
}
