import ./plan { WorkflowId }
import ./protocol { Event, Message, Reply }
import ./script

const example = script.parse("""
  service s
  workflow w on s
    create network lan on s
    create network other on s
    create server web on s using lan
  existing network spare on s
  """)

const lan = ResourceId(0)
const other = ResourceId(1)
const web = ResourceId(2)
const spare = ResourceId(3)
const web_on_lan = Need { user: web, named: lan }

fn host_after(requests: [Request]) -> Host {
  var host = Host.new(example, ServiceId(0))
  for request in requests { _ = host.answer(request) }
  host
}

fn Host.answer(edit self, request: Request) -> Effects {
  var effects = Effects {}
  @handle(example, request, edit effects)
  effects
}

fn to(step: ResourceId, reply: Reply) -> Message {
  :to_workflow(WorkflowId(0), :for_step(step, reply))
}

test "an undo evicts the users, refuses new ones, and ends when the last has left" {
  var host = host_after([:create(lan, []), :borrow(web_on_lan)])
  expect host.answer(:undo(lan))
    == Effects { messages: [to(web, :evicted(lan))], events: [:closed(lan)] }
  expect host.answer(:borrow(Need { user: other, named: lan }))
    == Effects { messages: [to(other, :refused(lan))] }
  expect host.answer(:release(lan, web))
    == Effects { messages: [to(lan, :undone)], events: [:released(lan, web), :removed(lan)] }
  expect host.answer(:undo(lan)) == Effects {}
}

test "an early user is answered when the resource is created" {
  var host = host_after([])
  expect host.answer(:borrow(web_on_lan)) == Effects {}
  expect host.answer(:create(lan, [])).messages == [to(lan, :created), to(web, :granted(lan, lan))]
}

test "an undo that overtakes its create refuses the early users, and the create does nothing" {
  var host = host_after([:borrow(web_on_lan)])
  expect host.answer(:undo(lan)) == Effects { messages: [to(lan, :undone), to(web, :refused(lan))] }
  expect host.answer(:create(lan, [])) == Effects {}
}

test "a search offers what exists from the start first, and nothing twice to one user" {
  var host = host_after([:create(lan, []), :create(other, [])])
  for reply in [Reply.granted(lan, spare), :granted(lan, other), :refused(lan)] {
    expect host.answer(:find_substitute(web_on_lan)).messages == [to(web, reply)]
  }
}

test "only a resource that exists can move" {
  var host = host_after([:create(web, [lan])])
  expect host.answer(:move(web_on_lan, lan, spare))
    == Effects { messages: [to(web, :moved(lan))], events: [:moved(web, lan, spare)] }
  _ = host.answer(:undo(web))
  expect host.answer(:move(web_on_lan, spare, other)) == Effects {}
}
