// The rules that a workflow follows for one `create` step: borrow all that it needs, have the
// resource created, keep it on resources that aren't closing, and undo it if asked.
//
// Once the resource may exist, the step lets go of something only after the host has confirmed that
// the resource has moved or is gone. That is what puts removals in a safe order.
import ./plan { Plan, ResourceId, ServiceId }
import ./protocol { Effects, Message, Need, Reply, Request, Stranding }

pub type Stage = planned | borrowing | creating | done | undoing | undone

// How one need is being met.
type Link =
  | requested
  | holding(ResourceId)
  | searching(Search)
  | moving(from: ResourceId, to: ResourceId)

// `lost` isn't held if it was withdrawn before the step could borrow it.
type Search {
  lost: ResourceId,
  is_held: Bool,
  providers_asked: Size = 0,
  first_full: ResourceId? = none,  // the first that any of them passed over for lack of room
}

pub type StepState {
  pub readonly resource: ResourceId,
  pub readonly stage: Stage = :planned,
  links: Map<ResourceId, Link> = Map(),  // by the resource that the script names
  evictions: Set<ResourceId> = Set(),    // These are kept, since one can overtake its grant.
}
  claim every _, link in @links { link.suits(@stage) }

  // No resource is held twice, so letting go of it for one need can't take it from another.
  claim every one, first in @links {
    every other, second in @links {
      every base: ResourceId {
        if first.holds(base) and second.holds(base) { one == other }
      }
    }
  }

spec fn Link.suits(self, stage: Stage) -> Bool {
  match self {
    :requested => stage is :borrowing | :undoing
    :holding(_) => stage is not :planned | :undone
    :searching(search) => stage is :borrowing | :undoing or (stage == :done and search.is_held)
    :moving(from, to) => stage is :done | :undoing and from != to
  }
}

spec fn Link.holds(self, base: ResourceId) -> Bool {
  match self {
    :requested => false
    :holding(held) => held == base
    :searching(search) => search.is_held and search.lost == base
    :moving(from, to) => from == base or to == base
  }
}

pub spec fn StepState.holds(self, base: ResourceId) -> Bool {
  any _, link in @links { link.holds(base) }
}

// Whether it's done, and `base` is where the host last confirmed its resource to be.
pub spec fn StepState.rests_on(self, base: ResourceId) -> Bool {
  @stage == :done and any _, link in @links {
    if link is :moving(from, _) { from == base } else { link.holds(base) }
  }
}

// Whether it's `before`, with the undo asked for and nothing else changed.
pub spec fn StepState.is_undoing(self, before: StepState) -> Bool {
  identical(self, StepState { ..before, stage: :undoing })
}

// What a step may send, by the state that it's left in. It only puts its resource on what it holds,
// and only releases what it no longer holds.
pub spec fn StepState.may_send(self, message: Message) -> Bool {
  :to_host(_, request) = message else return false
  match request {
    :borrow(need) | :find_substitute(need) => need.user == @resource
    :release(base, user) => user == @resource and not @holds(base)
    :create(resource, bases) => {
      resource == @resource and @stage == :creating and every base in bases { @holds(base) }
    }
    :move(need, from, to) => need.user == @resource and @links.get(need.named) == :moving(from, to)
    :free_place(need) => need.user == @resource and @stage == :undoing
    :undo(resource) => resource == @resource and @stage == :undoing
    else => false
  }
}

// Whether the host's reply shows that the step's resource isn't on `base`, and never will be.
pub spec fn StepState.has_left(self, base: ResourceId, reply: Reply) -> Bool {
  reply is :undone
    or (reply is :moved(named) and @links.get(named) is some(:moving(from, _)) and from == base)
}

spec fn StepState.providers_asked(self, named: ResourceId) -> Int {
  if @links.get(named) is some(:searching(search)) { search.providers_asked } else { 0 }
}

pub spec fn StepState.is_last_refusal(self, plan: Plan, reply: Reply) -> Bool {
  reply is :refused(named, _) and @providers_asked(named) >= providers_of(plan, named).size
}

spec fn providers_of(plan: Plan, named: ResourceId) -> [ServiceId] {
  resource = plan.resources.get(Int(named)) else return []
  plan.hosts_by_kind.get(resource.kind) else []
}

// Whether the search for this need has just gone to the provider at `position`.
spec fn StepState.has_asked(
  self,
  plan: Plan,
  named: ResourceId,
  position: Int,
  effects: Effects,
) -> Bool {
  @providers_asked(named) == position + 1
    and providers_of(plan, named).get(position) is some(provider)
    and effects.messages.has(:to_host(provider, :find_substitute(Need { user: @resource, named })))
}

spec fn has_sent(effects: Effects, request: Request) -> Bool {
  any message in effects.messages { message is :to_host(_, sent) and sent == request }
}

// What a reply means for the step's workflow.
pub type News = done | moved | stranded(Stranding) | undone

pub fn StepState.new(resource: ResourceId) -> StepState { StepState { resource } }

pub fn StepState.begin(edit self, plan: Plan, edit effects: Effects) {
  require @stage == :planned
  claim @resource == old @resource and @stage is :borrowing | :creating
  claim every message in effects.messages {
    (old effects.messages).has(message)
      or message is :to_host(_, :borrow(_) | :find_substitute(_) | :create(_, _))
  }

  claim every message in effects.messages {
    (old effects.messages).has(message) or @may_send(message)
  }

  @stage = :borrowing
  for named in plan.resources[@resource].needs {
    @links[named] = :requested
    effects.ask_host(plan, named, :borrow(@need(named)))
  }

  @advance(plan, edit effects)
}

// A step that never began is undone too, so that nobody waits for its resource any longer, or keeps
// a place for it.
pub fn StepState.undo(edit self, plan: Plan, edit effects: Effects) {
  require not @is_called_off()
  claim every message in effects.messages {
    (old effects.messages).has(message) or @may_send(message)
  }

  claim every message in effects.messages {
    (old effects.messages).has(message) or message is :to_host(_, :undo(_) | :free_place(_))
  }

  claim @is_undoing(old self)

  // The host of each limited resource that it names is told, however far the step had got.
  claim every named in plan.resources[@resource].needs {
    if plan.resources[named].limit is not none {
      effects.messages.has(:to_host(plan.resources[named].host, :free_place(Need {
        user: @resource,
        named,
      })))
    }
  }

  @stage = :undoing
  effects.ask_host(plan, @resource, :undo(@resource))
  for named in plan.resources[@resource].needs {
    if named.limit is not none { effects.ask_host(plan, named, :free_place(@need(named))) }
  }
}

pub fn StepState.handle(edit self, plan: Plan, reply: Reply, edit effects: Effects) -> News? {
  claim @resource == old @resource
  claim every message in effects.messages {
    (old effects.messages).has(message) or @may_send(message)
  }

  // From when it asks for its resource, it holds on to everything until the host says it has left.
  claim every base: ResourceId {
    if old @stage != :borrowing and (old self).holds(base) {
      @holds(base) or (old self).has_left(base, reply)
    }
  }

  // It never goes back to borrowing, so that covers all of the resource's life.
  claim if @stage == :borrowing { old @stage == :borrowing }

  // Whatever it has been lent, it either still holds or has just released.
  claim every base: ResourceId {
    if (old self).holds(base) or (reply is :granted(_, granted) and granted == base) {
      @holds(base) or has_sent(effects, :release(base, @resource))
    }
  }

  // Even as it's undone, it keeps no hold on a base that it has left, if that could close a loop.
  claim every base: ResourceId {
    if (old self).has_left(base, reply) and @holds(base) {
      not plan.may_come_to_rest_on(base, @resource)
    }
  }

  // Its workflow hears whenever it comes to rest on something new.
  claim every base: ResourceId {
    if @rests_on(base) { (old self).rests_on(base) or result is some(:done | :moved) }
  }

  // It asks for its resource just once.
  claim every message in effects.messages {
    if message is :to_host(_, :create(_, _)) {
      (old effects.messages).has(message) or old @stage == :borrowing
    }
  }

  // No reply makes it ask for an undo, or give up a place that's kept for it.
  claim every message in effects.messages {
    (old effects.messages).has(message) or message is not :to_host(_, :undo(_) | :free_place(_))
  }

  // It's stranded only when the last provider refuses.
  claim if result is some(:stranded(_)) { (old self).is_last_refusal(plan, reply) }

  // A search skips no provider: it begins with the first, and goes on to the next at each refusal.
  claim every named, link in @links {
    if link is :searching(_) and (old @links).get(named) != link {
      position = if reply is :refused(refused, _) and refused == named {
        (old self).providers_asked(named)
      } else {
        0
      }

      @has_asked(plan, named, position, effects)
    }
  }

  if not @expects(reply) {
    panic("a host only answers what it was asked, and lends nothing twice")
  }

  if @is_called_off() { return @wind_down(plan, reply, edit effects) }

  var news: News? = none
  match reply {
    :granted(named, granted) => @accept(plan, named, granted, edit effects)
    :refused(named, first_full) => {
      search = if @links[named] is :searching(begun) {
        Search { ..begun, first_full: begun.first_full else first_full }
      } else {
        Search { lost: named, is_held: false }
      }

      if not @ask_next_provider(plan, named, search, edit effects) {
        return :stranded(Stranding {
          need: @need(named),
          lost: search.lost,
          first_full: search.first_full,
        })
      }
    }
    :evicted(closing) => @evictions.add(closing)
    :created => {
      @stage = :done
      news = :done
    }
    :moved(named) => {
      :moving(from, to) = @links[named] else panic("a host only confirms a move that was asked for")
      @links[named] = :holding(to)
      @release(plan, from, edit effects)
      news = :moved
    }
    :undone => panic("a host only confirms an undo that was asked for")
  }

  @advance(plan, edit effects)
  news
}

// Everything that the step has borrowed and not yet released.
pub fn StepState.held(self) -> List<ResourceId> {
  claim every base: ResourceId { result.has(base) == @holds(base) }

  var held = List<ResourceId>()
  for _, link in @links {
    match link {
      :requested => {}
      :holding(resource) => held.push(resource)
      :searching(search) => if search.is_held { held.push(search.lost) }
      :moving(from, to) => held.extend([from, to])
    }
  }

  held
}

fn StepState.is_called_off(self) -> Bool { @stage is :undoing | :undone }

fn StepState.expects(self, reply: Reply) -> Bool {
  match reply {
    :granted(named, granted) => @is_asking(named) and not @has_borrowed(granted)
    :refused(named, _) => @is_asking(named)
    :created => @stage == :creating or @is_called_off()
    :moved(_) | :undone | :evicted(_) => true
  }
}

// This runs at every grant, so it doesn't build the list that `held` does.
fn StepState.has_borrowed(self, base: ResourceId) -> Bool {
  claim result == @holds(base)

  @links.any((_, link) => match link {
    :requested => false
    :holding(held) => held == base
    :searching(search) => search.is_held and search.lost == base
    :moving(from, to) => base == from or base == to
  })
}

fn StepState.is_asking(self, named: ResourceId) -> Bool {
  @is_called_off() or @links[named] is :requested | :searching(_)
}

fn StepState.need(self, named: ResourceId) -> Need { Need { user: @resource, named } }

fn StepState.release(self, plan: Plan, held: ResourceId, edit effects: Effects) {
  effects.ask_host(plan, held, :release(held, @resource))
}

fn StepState.accept(
  edit self,
  plan: Plan,
  named: ResourceId,
  granted: ResourceId,
  edit effects: Effects,
) {
  proved require @stage is :borrowing | :done and not @holds(granted)

  if @links[named] is :searching(search) and search.is_held {
    if @stage == :done {
      @links[named] = :moving(search.lost, granted)
      effects.ask_host(plan, @resource, :move(@need(named), search.lost, granted))
      return
    }

    @release(plan, search.lost, edit effects)  // The resource isn't created yet, so nothing moves.
  }

  @links[named] = :holding(granted)
}

// Providers are asked one at a time, so that only one of them lends a substitute. Returns false if
// they have all been asked.
fn StepState.ask_next_provider(
  edit self,
  plan: Plan,
  named: ResourceId,
  search: Search,
  edit effects: Effects,
) -> Bool {
  proved require Link.searching(search).suits(@stage)
  proved require if search.is_held { @links.get(named) is some(link) and link.holds(search.lost) }

  provider = plan.providers(named.kind).get(search.providers_asked) else return false
  @links[named] = :searching(Search { ..search, providers_asked: search.providers_asked + 1 })
  effects.messages.push(:to_host(provider, :find_substitute(@need(named))))
  true
}

fn StepState.advance(edit self, plan: Plan, edit effects: Effects) {
  proved require not @is_called_off()
  claim @resource == old @resource
  claim @stage == old @stage or (old @stage == :borrowing and @stage == :creating)
  claim every base: ResourceId { @holds(base) == (old self).holds(base) }
  claim every base: ResourceId {
    if @rests_on(base) { (old self).rests_on(base) }
  }

  claim every message in old effects.messages { effects.messages.has(message) }
  claim every message in effects.messages {
    (old effects.messages).has(message)
      or (@may_send(message)
        and (old @stage == :borrowing or message is not :to_host(_, :create(_, _))))
  }

  claim every named, link in old @links { link is :holding(_) or @links.get(named) == link }
  claim every named, link in @links {
    (old @links).get(named) == link or @has_asked(plan, named, 0, effects)
  }

  // A move mustn't overtake the create, so evictions wait until that's confirmed.
  if @stage == :creating { return }

  for named in plan.resources[@resource].needs {
    if @links[named] is :holding(lost) and @evictions.has(lost) {
      was_asked = @ask_next_provider(plan, named, Search { lost, is_held: true }, edit effects)
      if not was_asked { panic("the lost resource's own host provides its kind") }
    }
  }

  if @stage == :borrowing and @links.all((_, link) => link is :holding(_)) {
    @stage = :creating
    effects.ask_host(plan, @resource, :create(@resource, @held()))
  }
}

// After an undo has been asked for, replies to earlier requests may still come.
fn StepState.wind_down(edit self, plan: Plan, reply: Reply, edit effects: Effects) -> News? {
  match reply {
    :undone => {
      for held in @held() { @release(plan, held, edit effects) }
      @links.clear()
      @stage = :undone
      return :undone
    }
    :granted(_, unwanted) => @release(plan, unwanted, edit effects)
    // What's beneath the old base may now move onto this resource, which would then wait for it.
    :moved(named) => if @links.get(named) is some(:moving(from, to))
        and plan.may_come_to_rest_on(from, @resource) {
      @links[named] = :holding(to)
      @release(plan, from, edit effects)
    }
    :refused(_, _) | :created | :evicted(_) => {}
  }

  none
}
