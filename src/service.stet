// All the rules of one node. A service hosts some resources, and coordinates some workflows.
import ./host { Host }
import ./plan { Plan, ServiceId, Time, WorkflowId }
import ./protocol { Effects, Message }
import ./workflow { Workflow }

pub type Service { host: Host, workflows: Map<WorkflowId, Workflow> }

pub fn Service.start(plan: Plan, id: ServiceId, edit effects: Effects) -> Service {
  var workflows = Map<WorkflowId, Workflow>()
  for workflow: WorkflowId, each in plan.workflows {
    if each.coordinator == id {
      workflows[workflow] = Workflow.start(plan, workflow, edit effects)
    }
  }

  Service { host: Host.new(plan, id), workflows }
}

pub fn Service.handle(edit self, plan: Plan, message: Message, now: Time, edit effects: Effects) {
  match message {
    :to_host(_, request) => @host.handle(plan, request, edit effects)
    :to_workflow(workflow, notice) => @workflows[workflow].handle(plan, notice, now, edit effects)
  }
}

pub fn recipient(plan: Plan, message: Message) -> ServiceId {
  match message {
    :to_host(service, _) => service
    :to_workflow(workflow, _) => workflow.coordinator
  }
}
