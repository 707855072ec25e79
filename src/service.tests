import ./helpers { run_in_order, stranded_by }
import ./plan { ResourceId }
import ./protocol { Event }
import ./script

fn events_of(workflows: Str) -> List<Event> {
  run_in_order(script.parse("{workflows}\nservice s"), _ => {})
}

fn endings_of(workflows: Str) -> List<Event> {
  events_of(workflows).filter(event => {
    event is :finished(_) | :unwinding(_, _) | :unwound(_) | :canceled_too_late(_)
  })
}

const first = WorkflowId(0)
const second = WorkflowId(1)
const lan = ResourceId(0)
const web = ResourceId(1)
const makes_lan = "workflow first on s\ncreate network lan on s\nwait 100"
const uses_lan = "workflow second on s\ncreate server web on s using lan"

test "a dependent finishes only after the workflow that it relies on" {
  expect endings_of("{makes_lan}\n{uses_lan}") == [:finished(first), :finished(second)]
}

test "a dependent with no substitute is undone before what it uses" {
  expect events_of("{makes_lan}\nfail\n{uses_lan}") == [
    :created(lan, []),
    :lent(lan, web),
    :created(web, [lan]),
    :waiting(second),
    :unwinding(first, :failed),
    :closed(lan),
    :unwinding(second, stranded_by(web, lan)),
    :closed(web),
    :removed(web),
    :unwound(second),
    :released(lan, web),
    :removed(lan),
    :unwound(first),
  ]
}

test "a dependent with a substitute finishes" {
  expect endings_of("{makes_lan}\n{uses_lan}\ncancel first at 50\nexisting network spare on s")
    == [:unwinding(first, :canceled), :finished(second), :unwound(first)]
}

test "a cancel unwinds a workflow that's waiting, and is too late for one that has finished" {
  expect endings_of("{makes_lan}\n{uses_lan}\ncancel second at 50")
    == [:unwinding(second, :canceled), :unwound(second), :finished(first)]
  expect endings_of("{makes_lan}\n{uses_lan}\ncancel second at 150")
    == [:finished(first), :finished(second), :canceled_too_late(second)]
}

test "workflows that rely on each other finish together, or are unwound together" {
  both = "{uses_lan}\n{makes_lan}\ncreate monitor probe on s using web"
  expect endings_of(both).map(event => event is :finished(_)) == [true, true]
  expect endings_of("{both}\nfail").count(event => event is :unwound(_)) == 2
}

test "in a loop, the workflow with the earliest cancel finishes first" {
  both = "{makes_lan}\ncreate monitor probe on s using web\n{uses_lan}\ncancel second at 500"
  expect endings_of(both)[..2] == [:finished(second), :finished(first)]
  expect endings_of("{both}\ncancel first at 400")[..2] == [:finished(first), :finished(second)]
}

test "a loop that a rescue makes finishes, whichever member has a late cancel" {
  found = endings_of("""
    {makes_lan}
    fail
    {uses_lan}
    workflow third on s
    create network spare on s
    create app blog on s using web
    cancel {each("second", "third")} at 500
    """)

  expect found.count(event => event is :finished(_)) == 2
}

test "a workflow that creates nothing still ends" {
  expect endings_of("workflow first on s\nworkflow second on s\nfail")
    == [:finished(first), :unwinding(second, :failed), :unwound(second)]
}
