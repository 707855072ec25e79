import ./plan { ServiceId }
import ./protocol { Message, Request }
import ./script

const example = script.parse("""
  service east
  service west
  workflow w on east
    create network lan on east
    create server web on east using lan
  existing network spare on west
  """)

const lan = ResourceId(0)
const web = ResourceId(1)
const spare = ResourceId(2)
const web_on_lan = Need { user: web, named: lan }

fn east(request: Request) -> Message { :to_host(ServiceId(0), request) }
fn west(request: Request) -> Message { :to_host(ServiceId(1), request) }

fn step_after(replies: [Reply]) -> StepState {
  var step = StepState.new(web), effects = Effects {}
  step.begin(example, edit effects)
  for reply in replies { _ = step.handle(example, reply, edit effects) }
  step
}

fn StepState.sends(edit self, reply: Reply) -> List<Message> {
  var effects = Effects {}
  _ = @handle(example, reply, edit effects)
  effects.messages
}

test "a resource is created once all that it needs is borrowed" {
  var step = step_after([])
  expect step.sends(:granted(lan, lan)) == [east(:create(web, [lan]))]
  expect step.sends(:created) == [] and step.stage == :done
}

test "an evicted step asks each provider in turn, and lets go only after it has moved" {
  var step = step_after([:granted(lan, lan), :created])
  expect step.sends(:evicted(lan)) == [east(:find_substitute(web_on_lan))]
  expect step.sends(:refused(lan, none)) == [west(:find_substitute(web_on_lan))]
  expect step.sends(:granted(lan, spare)) == [east(:move(web_on_lan, lan, spare))]
  expect step.sends(:moved(lan)) == [east(:release(lan, web))]
  expect step.held() == [spare]
}

test "a step is stranded when the last provider refuses, and keeps its hold" {
  var step = step_after([:granted(lan, lan), :created, :evicted(lan), :refused(lan, none)])
  var effects = Effects {}
  expect step.handle(example, :refused(lan, none), edit effects)
    == :stranded(Stranding { need: web_on_lan, lost: lan })
  expect effects == Effects {} and step.held() == [lan]
}

test "a step that's refused what it names is created on a substitute" {
  var step = step_after([:refused(lan, none), :refused(lan, none)])
  expect step.sends(:granted(lan, spare)) == [east(:create(web, [spare]))]
}

test "an eviction that overtakes its grant isn't forgotten" {
  var step = step_after([:evicted(lan)])
  expect step.sends(:granted(lan, lan)) == [east(:find_substitute(web_on_lan))]
  expect step.sends(:granted(lan, spare)) == [east(:release(lan, web)), east(:create(web, [spare]))]
}

test "an eviction waits for a create that's under way" {
  var step = step_after([:granted(lan, lan)])
  expect step.sends(:evicted(lan)) == []
  expect step.sends(:created) == [east(:find_substitute(web_on_lan))]
}

test "a step that's undone during a move keeps both holds until its resource is gone" {
  var step = step_after([:granted(lan, lan), :created, :evicted(lan), :granted(lan, spare)])
  var effects = Effects {}
  step.undo(example, edit effects)
  expect effects.messages == [east(:undo(web))]
  expect step.sends(:undone) == [east(:release(lan, web)), west(:release(spare, web))]
  expect step.sends(:moved(lan)) == []
}

test "a grant that comes after the undo is handed back" {
  var step = step_after([]), effects = Effects {}
  step.undo(example, edit effects)
  expect step.sends(:undone) == []
  expect step.sends(:granted(lan, lan)) == [east(:release(lan, web))]
}

test "a step stops at a reply that it didn't ask for, or at a second loan of what it holds" {
  var step = step_after([:granted(lan, lan), :created])
  expect not step.expects(each(Reply.granted(lan, spare), :refused(lan, none), :created))

  _ = step.sends(:evicted(lan))
  expect step.expects(:granted(lan, spare)) and not step.expects(:granted(lan, lan))
}
