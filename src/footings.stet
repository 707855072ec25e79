// What a host's resources rest on, and what it has heard of their soundness. A host doesn't offer a
// taller resource that it knows to be unsound. Otherwise each search in a failing chain would have
// all the rest of the chain vetted, one by one. No loop is ruled out by this, so news may be late.
//
// The news begins when a survey reaches a resource that has closed, so a run in which nothing
// taller is offered has none. Surveys find closed resources one at a time, while every search waits
// its turn at each. That does for a few. Where a host has more, the first survey that fails there
// sets off the news of them all.
//
// The news then passes up to all that rest on them. A host that hears it reviews every one of its
// resources on that base, so none is left doubting what has been rescued.
import bitset { BitSet }
import ./plan { Plan, ResourceId, ServiceId }
import ./protocol { Effects, Standing }
import ./resource { Resource }

// The most closures that are left for surveys to find one by one. Any small number would do, but
// another changes the order of removals.
const few_closures = 16

// `versions` and `unsound` have the standings of the host's resources, and of their bases. A search
// may test every resource, so that takes just a bit.
pub type Footings {
  pub readonly bases: Map<ResourceId, List<ResourceId>> = Map(),  // of each that has been created
  dependents: Map<ResourceId, Set<ResourceId>> = Map(),           // the same, by base
  versions: Map<ResourceId, Int> = Map(),
  unsound: BitSet = BitSet.new(),
  warned: Map<ResourceId, Set<ServiceId>> = Map(),  // who has been told that each is unsound
  unannounced: List<ResourceId> = [],  // those that have closed since all were last announced
}

pub fn Footings.new() -> Footings { Footings {} }

pub fn Footings.place(edit self, resource: ResourceId, bases: [ResourceId]) {
  @bases[resource] = bases
  for base in bases { @dependents.get_or_insert(base, Set()).add(resource) }
}

pub fn Footings.move(edit self, resource: ResourceId, from: ResourceId, to: ResourceId) {
  for edit base in @bases[resource] {
    if base == from { base = to }
  }

  @dependents[from].swap_remove(resource)
  @dependents.get_or_insert(to, Set()).add(resource)
}

pub fn Footings.note_closure(edit self, resource: ResourceId) { @unannounced.push(resource) }

// News may overtake older news.
pub fn Footings.hear(edit self, resource: ResourceId, standing: Standing) {
  if standing.version <= @standing_of(resource).version { return }
  @versions[resource] = standing.version
  if standing.is_sound { @unsound.remove(Int(resource)) } else { @unsound.add(Int(resource)) }
}

pub fn Footings.standing_of(self, resource: ResourceId) -> Standing {
  Standing { is_sound: not @unsound.has(Int(resource)), version: @versions.get(resource) else 0 }
}

// A base of the host's own counts as soon as it's reviewed, ahead of the news.
pub fn Footings.seems_sound(self, resource: ResourceId) -> Bool {
  @versions.is_empty() or (not @unsound.has(Int(resource)) and @has_sound_bases(resource))
}

// Takes in news of a base, and reviews each of the host's `resources` that rests directly on it.
pub fn Footings.pass_on(
  edit self,
  plan: Plan,
  base: ResourceId,
  standing: Standing,
  resources: Map<ResourceId, Resource>,
  edit effects: Effects,
) {
  claim effects.only_confers(old effects)

  @hear(base, standing)
  for user in @dependents.get(base)?.keys() else [] {
    @review_if_open(plan, user, resources[user], edit effects)
  }
}

// Reviews a resource that a survey has reached. If it's unsound, and many have closed, announces
// them all.
pub fn Footings.review_and_announce(
  edit self,
  plan: Plan,
  resource: ResourceId,
  resources: Map<ResourceId, Resource>,
  edit effects: Effects,
) {
  claim effects.only_confers(old effects)

  @review(plan, resource, resources[resource], edit effects)
  if @unannounced.size <= few_closures or @standing_of(resource).is_sound { return }
  for closed in replace(edit @unannounced, []) {
    @review(plan, closed, resources[closed], edit effects)
  }
}

// One that has closed is left for a survey to find.
pub fn Footings.review_if_open(
  edit self,
  plan: Plan,
  resource: ResourceId,
  record: Resource,
  edit effects: Effects,
) {
  if record.stage == :open { @review(plan, resource, record, edit effects) }
}

// Works out whether one of the host's resources is sound, and spreads the news if that has changed.
fn Footings.review(
  edit self,
  plan: Plan,
  resource: ResourceId,
  record: Resource,
  edit effects: Effects,
) {
  claim effects.only_confers(old effects)

  is_sound = record.stage == :open and @has_sound_bases(resource)
  before = @standing_of(resource)
  if is_sound == before.is_sound { return }

  standing = Standing { is_sound, version: before.version + 1 }
  @hear(resource, standing)
  if not is_sound {
    for user in record.users { @warn_if_unsound(plan, resource, user, edit effects) }
  } else if @warned.swap_remove(resource) is some(warned) {
    // Even if its users have left, a host still believes the warning.
    for host in warned {
      effects.messages.push(:to_host(host, :news(resource, standing)))
    }
  }
}

// The user's host may believe a warning, since it will hear when that's lifted.
pub fn Footings.warn_if_unsound(
  edit self,
  plan: Plan,
  resource: ResourceId,
  user: ResourceId,
  edit effects: Effects,
) {
  claim effects.only_confers(old effects)

  standing = @standing_of(resource)
  if not standing.is_sound and @warned.get_or_insert(resource, Set()).add(user.host) {
    effects.ask_host(plan, user, :news(resource, standing))
  }
}

fn Footings.has_sound_bases(self, resource: ResourceId) -> Bool {
  bases = @bases.get(resource) else return true
  not bases.any(base => @unsound.has(Int(base)))
}
