// What a script asks for. Every node has the same Plan, and nothing changes it during a run.

pub type ServiceId = index of Plan.services
pub type WorkflowId = index of Plan.workflows
pub type ResourceId = index of Plan.resources

// A length of simulated time. Its range keeps the clock, which adds these up, from overflowing.
pub type Millis = u32

// Milliseconds since the run began.
pub type Time = Int

pub data Plan {
  services: List<ServicePlan> = [],
  workflows: List<WorkflowPlan> = [],
  resources: List<ResourcePlan> = [],
  outages: List<Outage> = [],
  hosts_by_kind: Map<Text, List<ServiceId>> = Map(),
}

pub data ServicePlan { name: Text }

pub data WorkflowPlan {
  name: Text,
  coordinator: ServiceId,
  steps: List<Step> = [],
  cancel_times: List<Millis> = [],
}

pub type Step = create(ResourceId) | wait(Millis) | give_up

pub data ResourcePlan {
  name: Text,
  kind: Text,
  host: ServiceId,
  owner: WorkflowId?,  // This is none for a resource that exists from the start.
  needs: List<ResourceId> = [],
  height: Height = (0, 0),
}

// A resource is higher than those that it needs. The pair is the layer of its kind, and then its
// depth within that layer, which only matters where kinds rest on one another in a loop.
pub type Height = (Int, Int)

pub data Outage { service: ServiceId, start: Millis, length: Millis }

pub fn WorkflowPlan.created(self) -> List<ResourceId> {
  @steps.filter_map(step => if step is :create(resource) { resource } else { none })
}

// Whether `user` may use `candidate` in place of `lost`. One that may yet move has to be lower, or
// two rescues could leave resources resting on each other, and then neither could ever be removed.
// It can't move once its workflow has finished, or if all that it needs exists from the start.
pub fn Plan.is_substitute(
  self,
  candidate: ResourceId,
  lost: ResourceId,
  user: ResourceId,
  is_permanent: Bool,
) -> Bool {
  candidate.kind == lost.kind
    and (is_permanent
      or candidate.height < user.height
      or candidate.needs.all(need => need.owner is none))
    and not user.needs.has(candidate)
}

// Any other resource is lower than all that need its kind, so it gains nothing by being permanent.
pub fn ResourcePlan.may_be_too_high(self) -> Bool { @height.1 > 0 }

// The services that have resources of this kind in the script, in the order they were declared.
pub fn Plan.providers(self, kind: Str) -> [ServiceId] { @hosts_by_kind[kind] }
