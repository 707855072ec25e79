// Hands one workflow its notices directly, in orders that whole runs seldom reach.
import ./helpers { resource_named, workflow_named }
import ./promises { Promise }
import ./protocol { Message }
import ./script

// These four are in one loop.
const example = script.parse("""
  service s
  workflow asker on s
    create server web on s using lan
  workflow near on s
    create network lan on s
    create job sync on s using front disk
  workflow far on s
    create volume disk on s
    create job backup on s using front
  workflow hub on s
    create balancer front on s using web
  """)

const asker = workflow_named(example, "asker")
const near = workflow_named(example, "near")
const far = workflow_named(example, "far")
const hub = workflow_named(example, "hub")

// Returns what the workflow sends.
fn Workflow.hears(edit self, notice: Notice) -> List<Message> {
  var effects = Effects {}
  @handle(example, notice, now: 0, edit effects)
  effects.messages
}

fn promise_from(from: WorkflowId, version: Int, take relies_on: List<WorkflowId>) -> Notice {
  :promise(Promise { from, version, relies_on: Frozen.of(relies_on) })
}

fn ask_of(other: WorkflowId) -> Message { :to_workflow(other, :ask_promise(asker, false)) }

// `asker` has asked `hub` for its promise, and then learned that it only needs that of `far`.
fn asker_that_no_longer_needs_hub() -> Workflow {
  (web, lan) = (resource_named(example, "web"), resource_named(example, "lan"))
  var effects = Effects {}
  var workflow = Workflow.start(example, asker, edit effects)
  _ = workflow.hears(:wake)
  _ = workflow.hears(:for_step(web, :granted(lan, lan)))
  expect workflow.hears(:for_step(web, :created)) == [ask_of(near)]
  expect workflow.hears(promise_from(near, version: 1, [hub])) == [ask_of(hub)]
  expect workflow.hears(promise_from(near, version: 2, [far])) == [ask_of(far)]
  workflow
}

test "after a stale `held_back`, a workflow asks again once it needs that promise again" {
  var workflow = asker_that_no_longer_needs_hub()
  expect workflow.hears(:held_back(hub)) == []
  expect workflow.hears(promise_from(far, version: 1, [hub])) == [ask_of(hub)]

  _ = workflow.hears(promise_from(hub, version: 1, [asker]))
  expect workflow.stage == :finished
}

test "a workflow doesn't ask again while its first ask is unanswered" {
  var workflow = asker_that_no_longer_needs_hub()
  expect workflow.hears(promise_from(far, version: 1, [hub])) == []
}
