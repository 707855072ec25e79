// What a script asks for. Every node has the same Plan, and nothing changes it during a run.

pub type ServiceId = index of Plan.services
pub type WorkflowId = index of Plan.workflows
pub type ResourceId = index of Plan.resources

// A length of simulated time. Its range keeps the clock, which adds these up, from overflowing.
pub type Millis = u32

pub data Plan {
  services: List<ServicePlan> = [],
  workflows: List<WorkflowPlan> = [],
  resources: List<ResourcePlan> = [],
  outages: List<Outage> = [],
}

pub data ServicePlan { name: Text }

pub data WorkflowPlan {
  name: Text,
  coordinator: ServiceId,
  steps: List<Step> = [],
  cancel_times: List<Millis> = [],
}

pub type Step = create(ResourceId) | wait(Millis) | give_up

pub data ResourcePlan {
  name: Text,
  kind: Text,
  host: ServiceId,
  owner: WorkflowId?,  // This is none for a resource that exists from the start.
  needs: List<ResourceId> = [],
}

pub data Outage { service: ServiceId, start: Millis, length: Millis }

pub fn WorkflowPlan.created(self) -> List<ResourceId> {
  @steps.filter_map(step => if step is :create(resource) { resource } else { none })
}
