// What a host's resources rest on, and what it has heard of their soundness. A host doesn't offer a
// taller resource that it knows to be unsound. Otherwise each search in a failing chain would have
// all the rest of the chain vetted, one by one. No loop is ruled out by this, so news may be late.
//
// The news begins when a survey reaches a resource that has closed, and passes up to all that rest
// on it. So a run in which nothing taller is offered has none. A host that hears it reviews every
// one of its resources on that base, so none is left doubting what has been rescued.
import bitset { BitSet }
import ./plan { Plan, ResourceId, ServiceId }
import ./protocol { Effects, Standing }
import ./resource { Resource }

// `versions` and `unsound` have the standings of the host's resources, and of their bases. A search
// may test every resource, so that takes just a bit.
pub type Footings {
  pub readonly bases: Map<ResourceId, List<ResourceId>> = Map(),  // of each that has been created
  dependents: Map<ResourceId, Set<ResourceId>> = Map(),           // the same, by base
  versions: Map<ResourceId, Int> = Map(),
  unsound: BitSet = BitSet.new(),
  warned: Map<ResourceId, Set<ServiceId>> = Map(),  // who has been told that each is unsound
}

pub fn Footings.new() -> Footings { Footings {} }

pub fn Footings.place(edit self, resource: ResourceId, bases: [ResourceId]) {
  @bases[resource] = bases
  for base in bases { @dependents.get_or_insert(base, Set()).add(resource) }
}

pub fn Footings.move(edit self, resource: ResourceId, from: ResourceId, to: ResourceId) {
  for edit base in @bases[resource] {
    if base == from { base = to }
  }

  @dependents[from].swap_remove(resource)
  @dependents.get_or_insert(to, Set()).add(resource)
}

// The host's own resources that rest directly on `base`.
pub fn Footings.resting_on(self, base: ResourceId) -> List<ResourceId> {
  @dependents.get(base)?.keys() else []
}

// News may overtake older news.
pub fn Footings.hear(edit self, resource: ResourceId, standing: Standing) {
  if standing.version <= @standing_of(resource).version { return }
  @versions[resource] = standing.version
  if standing.is_sound { @unsound.remove(Int(resource)) } else { @unsound.add(Int(resource)) }
}

// A base of the host's own counts as soon as it's reviewed, ahead of the news.
pub fn Footings.seems_sound(self, resource: ResourceId) -> Bool {
  @versions.is_empty() or (not @unsound.has(Int(resource)) and @has_sound_bases(resource))
}

// Works out whether one of the host's resources is sound, and spreads the news if that has changed.
pub fn Footings.review(
  edit self,
  plan: Plan,
  resource: ResourceId,
  record: Resource,
  edit effects: Effects,
) -> ignorable Bool {
  claim effects.only_confers(old effects)

  is_sound = record.stage == :open and @has_sound_bases(resource)
  before = @standing_of(resource)
  if is_sound == before.is_sound { return is_sound }

  standing = Standing { is_sound, version: before.version + 1 }
  @hear(resource, standing)
  if not is_sound {
    for user in record.users { @warn_if_unsound(plan, resource, user, edit effects) }
  } else if @warned.swap_remove(resource) is some(warned) {
    // Even if its users have left, a host still believes the warning.
    for host in warned {
      effects.messages.push(:to_host(host, :news(resource, standing)))
    }
  }

  is_sound
}

// Returns the standing. The user's host may believe that, since it will hear if a warning is
// lifted.
pub fn Footings.warn_if_unsound(
  edit self,
  plan: Plan,
  resource: ResourceId,
  user: ResourceId,
  edit effects: Effects,
) -> ignorable Standing {
  claim effects.only_confers(old effects)

  standing = @standing_of(resource)
  if not standing.is_sound and @warned.get_or_insert(resource, Set()).add(user.host) {
    effects.ask_host(plan, user, :news(resource, standing))
  }

  standing
}

fn Footings.has_sound_bases(self, resource: ResourceId) -> Bool {
  bases = @bases.get(resource) else return true
  not bases.any(base => @unsound.has(Int(base)))
}

fn Footings.standing_of(self, resource: ResourceId) -> Standing {
  Standing { is_sound: not @unsound.has(Int(resource)), version: @versions.get(resource) else 0 }
}
