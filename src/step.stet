// The rules that a workflow follows for one `create` step: borrow all that it needs, have the
// resource created, keep it on resources that aren't closing, and undo it if asked.
//
// Once the resource may exist, the step lets go of something only after the host has confirmed that
// the resource has moved or is gone. That is what puts removals in a safe order.
import ./plan { Plan, ResourceId }
import ./protocol { Effects, Need, Reply }

pub type Stage = planned | borrowing | creating | done | undoing | undone

// How one need is being met.
type Link =
  | requested
  | holding(ResourceId)
  | searching(Search)
  | moving(from: ResourceId, to: ResourceId)

// `lost` isn't held if it was withdrawn before the step could borrow it.
type Search { lost: ResourceId, is_held: Bool, providers_asked: Size = 0 }

pub type StepState {
  resource: ResourceId,
  pub readonly stage: Stage = :planned,
  links: Map<ResourceId, Link> = Map(),  // by the resource that the script names
  evictions: Set<ResourceId> = Set(),    // These are kept, since one can overtake its grant.
}

// What a reply means for the step's workflow.
pub type News = done | moved | stranded(lost: ResourceId) | undone

pub fn StepState.new(resource: ResourceId) -> StepState { StepState { resource } }

pub fn StepState.begin(edit self, plan: Plan, edit effects: Effects) {
  require @stage == :planned

  @stage = :borrowing
  for named in plan.resources[@resource].needs {
    @links[named] = :requested
    effects.ask_host(plan, named, :borrow(@need(named)))
  }

  @advance(plan, edit effects)
}

// A step that never began is undone too, so that nobody waits for its resource any longer.
pub fn StepState.undo(edit self, plan: Plan, edit effects: Effects) {
  require not @is_called_off()

  @stage = :undoing
  effects.ask_host(plan, @resource, :undo(@resource))
}

pub fn StepState.handle(edit self, plan: Plan, reply: Reply, edit effects: Effects) -> News? {
  if @is_called_off() { return @wind_down(plan, reply, edit effects) }

  var news: News? = none
  match reply {
    :granted(named, granted) => @accept(plan, named, granted, edit effects)
    :refused(named) => {
      search = if @links[named] is :searching(begun) {
        begun
      } else {
        Search { lost: named, is_held: false }
      }

      if not @ask_next_provider(plan, named, search, edit effects) { return :stranded(search.lost) }
    }
    :evicted(closing) => @evictions.add(closing)
    :created => {
      @stage = :done
      news = :done
    }
    :moved(named) => {
      :moving(from, to) = @links[named] else panic("a host only confirms a move that was asked for")
      @links[named] = :holding(to)
      @release(plan, from, edit effects)
      news = :moved
    }
    :undone => panic("a host only confirms an undo that was asked for")
  }

  @advance(plan, edit effects)
  news
}

// Everything that the step has borrowed and not yet released.
pub fn StepState.held(self) -> List<ResourceId> {
  var held = List<ResourceId>()
  for _, link in @links {
    match link {
      :requested => {}
      :holding(resource) => held.push(resource)
      :searching(search) => if search.is_held { held.push(search.lost) }
      :moving(from, to) => held.extend([from, to])
    }
  }

  held
}

fn StepState.is_called_off(self) -> Bool { @stage is :undoing | :undone }

fn StepState.need(self, named: ResourceId) -> Need { Need { user: @resource, named } }

fn StepState.release(self, plan: Plan, held: ResourceId, edit effects: Effects) {
  effects.ask_host(plan, held, :release(held, @resource))
}

fn StepState.accept(
  edit self,
  plan: Plan,
  named: ResourceId,
  granted: ResourceId,
  edit effects: Effects,
) {
  if @links[named] is :searching(search) and search.is_held {
    if @stage == :done {
      @links[named] = :moving(search.lost, granted)
      effects.ask_host(plan, @resource, :move(@need(named), search.lost, granted))
      return
    }

    @release(plan, search.lost, edit effects)  // The resource isn't created yet, so nothing moves.
  }

  @links[named] = :holding(granted)
}

// Providers are asked one at a time, so that only one of them lends a substitute. Returns false if
// they have all been asked.
fn StepState.ask_next_provider(
  edit self,
  plan: Plan,
  named: ResourceId,
  search: Search,
  edit effects: Effects,
) -> Bool {
  provider = plan.providers(named.kind).get(search.providers_asked) else return false
  @links[named] = :searching(Search { ..search, providers_asked: search.providers_asked + 1 })
  effects.messages.push(:to_host(provider, :find_substitute(@need(named))))
  true
}

fn StepState.advance(edit self, plan: Plan, edit effects: Effects) {
  // A move mustn't overtake the create, so evictions wait until that's confirmed.
  if @stage == :creating { return }

  for named in plan.resources[@resource].needs {
    if @links[named] is :holding(lost) and @evictions.has(lost) {
      was_asked = @ask_next_provider(plan, named, Search { lost, is_held: true }, edit effects)
      if not was_asked { panic("the lost resource's own host provides its kind") }
    }
  }

  if @stage == :borrowing and @links.all((_, link) => link is :holding(_)) {
    @stage = :creating
    effects.ask_host(plan, @resource, :create(@resource, @held()))
  }
}

// After an undo has been asked for, replies to earlier requests may still come.
fn StepState.wind_down(edit self, plan: Plan, reply: Reply, edit effects: Effects) -> News? {
  match reply {
    :undone => {
      for held in @held() { @release(plan, held, edit effects) }
      @links.clear()
      @stage = :undone
      return :undone
    }
    :granted(_, unwanted) => @release(plan, unwanted, edit effects)
    :refused(_) | :created | :moved(_) | :evicted(_) => {}
  }

  none
}
