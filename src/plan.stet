// What a script asks for. Every node has the same Plan, and nothing changes it during a run.

pub type ServiceId = index of Plan.services
pub type WorkflowId = index of Plan.workflows
pub type ResourceId = index of Plan.resources

// A length of simulated time. Its range keeps the clock, which adds these up, from overflowing.
pub type Millis = u32

// Milliseconds since the run began.
pub type Time = Int

pub data Plan {
  services: List<ServicePlan> = [],
  workflows: List<WorkflowPlan> = [],
  resources: List<ResourcePlan> = [],
  outages: List<Outage> = [],
  hosts_by_kind: Map<Text, List<ServiceId>> = Map(),
}

pub data ServicePlan { name: Text }

pub data WorkflowPlan {
  name: Text,
  coordinator: ServiceId,
  steps: List<Step> = [],
  cancel_times: List<Millis> = [],
  rank: Int = 0,   // Until it finishes, it only gives its promise to those of a lower rank.
  layer: Int = 0,  // It shares this with those in a loop with it. See ranks.stet.
  lowest_rank_in_layer: Int = 0,
  bases_in_layer: List<WorkflowId> = [],  // the others there whose resources it names
  users_in_layer: Int = 0,                // how many others there name its resources
}

pub type Step = create(ResourceId) | wait(Millis) | give_up

// A search may read thousands of these, so the boxes keep them small.
pub data ResourcePlan {
  name: Text,
  kind: Text,
  host: ServiceId,
  owner: WorkflowId?,  // This is none for a resource that exists from the start.
  needs: List<ResourceId> = [],
  tags: Box<Set<Text>> = Box.of(Set()),  // in the order first written
  limit: Box<Limit>? = none,
  height: Height = Height {},
}

// How many direct users a resource may have. A place is kept for each step that names it.
pub data Limit { places: Places, kept_for: Set<ResourceId> } where kept_for.size <= places

pub const max_places = 4_294_967_295

pub type Places = Int where 0 <= it <= max_places

// A resource is higher than those that it needs. Heights compare by level, and then by depth.
pub data Height {
  level: Int = 0,  // Its kind is above those that it rests on, and kinds in a loop share a level.
  // the tallest stack beneath it on that level, which is 0 unless kinds form a loop
  depth: Int = 0,
}

Height is Ordered

pub data Outage { service: ServiceId, start: Millis, length: Millis }

pub fn WorkflowPlan.created(self) -> List<ResourceId> {
  @steps.filter_map(step => if step is :create(resource) { resource } else { none })
}

// Whether `user` may be offered `candidate` in place of `named`. One that isn't sound has to be
// lower, so that resources which have all lost the same base don't move onto one another in turn.
pub fn Plan.is_substitute(
  self,
  candidate: ResourceId,
  named: ResourceId,
  user: ResourceId,
  is_sound: Bool,
) -> Bool {
  candidate.kind == named.kind
    and (is_sound or candidate.height < user.height or not @can_move(candidate))
    and candidate != user
    and not user.needs.has(candidate)
    and candidate.tags.has_all(named.tags)
}

// Whether some series of rescues might put `candidate` on `user`, which needs its kind. That takes
// a loop of kinds, and a need of the candidate's that leads back into it.
pub fn Plan.may_come_to_rest_on(self, candidate: ResourceId, user: ResourceId) -> Bool {
  candidate.height.level == user.height.level
    and candidate.height.depth > 0
    and @can_move(candidate)
}

fn Plan.can_move(self, resource: ResourceId) -> Bool {
  resource.needs.any(need => need.owner is not none)
}

// Any other resource is lower than all that need its kind, so it gains nothing by being permanent.
pub fn ResourcePlan.may_be_too_high(self) -> Bool { @height.depth > 0 }

// The services that have resources of this kind in the script, in the order they were declared.
pub fn Plan.providers(self, kind: Str) -> [ServiceId] { @hosts_by_kind[kind] }
