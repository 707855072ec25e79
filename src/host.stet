// The rules that a service follows for the resources that it hosts. It records who uses each one,
// and when one is undone, it evicts those users and waits for the last of them to leave.
import ./footings { Footings }
import ./plan { Plan, ResourceId, ServiceId }
import ./protocol { Concern, Effects, Event, Message, Need, Offer, Reply, Request, is_conferring }
import ./resource { Resource }
import ./vetting { Vetting }

pub type Host {
  resources: Map<ResourceId, Resource>,  // in order of preference as substitutes
  early_users: Map<ResourceId, List<ResourceId>> = Map(),  // those who wait for a planned resource
  permanent: Set<ResourceId> = Set(),  // those whose workflows have said that they've finished
  footings: Footings = Footings.new(),
  vetting: Vetting = Vetting.new(),
}
  claim every method {
    every id, before in old @resources {
      @resources.has(id) and stays_withdrawn(before, @resources[id])
    }
  }

// How far a search has got on this host. Those that are vetted come in the script's order, so it
// goes on `after` the last of them.
type Search { need: Need, after: ResourceId? = none, first_full: ResourceId? = none }

// What has been withdrawn gains no users and never opens again, and what's gone stays gone.
spec fn stays_withdrawn(before: Resource, after: Resource) -> Bool {
  match before.stage {
    :planned | :open => true
    :closing => after.stage is :closing | :removed and before.users.has_all(after.users)
    :removed | :skipped => after.stage == before.stage
  }
}

// Whether the limit is the same, and the only change to what's kept is that steps have taken
// theirs.
spec fn keeps_places(before: Resource, after: Resource) -> Bool {
  after.places == before.places
    and before.kept_for.has_all(after.kept_for)
    and every user in before.kept_for { after.kept_for.has(user) or after.users.has(user) }
}

spec fn Host.keeps_users_and_places(self, earlier: Host) -> Bool {
  every id, before in earlier.resources {
    @resources.get(id) is some(after)
      and after.users.has_all(before.users)
      and keeps_places(before, after)
  }
}

// Whether the records bear out a reply. Steps let go of what they hold on the strength of these.
spec fn Host.bears_out(self, message: Message) -> Bool {
  if message is :to_host(_, :vet(_)) { return true }
  :to_workflow(_, :for_step(step, reply)) = message else return is_conferring(message)
  match reply {
    :granted(_, base) => @resources.get(base) is some(record) and record.users.has(step)
    :created => @stage_of(step) == :open
    :undone => @stage_of(step) is some(:removed | :skipped)
    :evicted(base) => @stage_of(base) is some(:closing | :removed)
    :moved(_) | :refused(_, _) => true
  }
}

// Whether an event tells of a change that was really made. The audit and the report go by these.
spec fn is_change(before: Host, after: Host, event: Event) -> Bool {
  match event {
    :created(id, _) => before.stage_of(id) == :planned and after.stage_of(id) == :open
    :lent(id, user) => after.stage_of(id) == :open and after.resources[id].users.has(user)
    :released(id, user) => after.resources.get(id) is some(record) and not record.users.has(user)
    :freed_place(id, user) => before.keeps_place(id, user) and not after.keeps_place(id, user)
    :moved(user, _, _) => after.stage_of(user) is some(:open | :closing)
    :made_permanent(id) => after.permanent.has(id)
    :earmarked(_, _) | :passed_over(_, _, _) => true  // These change no resource.
    :closed(id) => before.stage_of(id) == :open and after.stage_of(id) is some(:closing | :removed)
    :removed(id) => before.stage_of(id) is some(:open | :closing) and after.stage_of(id) == :removed
    else => false
  }
}

spec fn Host.stage_of(self, id: ResourceId) -> resource.Stage? { @resources.get(id)?.stage }

spec fn Host.keeps_place(self, id: ResourceId, user: ResourceId) -> Bool {
  @resources.get(id) is some(record) and record.kept_for.has(user)
}

spec fn has_replied(effects: Effects, step: ResourceId, reply: Reply) -> Bool {
  any message in effects.messages {
    message is :to_workflow(_, :for_step(to, sent)) and to == step and sent == reply
  }
}

// Whether a substitute on offer has been lent or sent to be vetted, or else none has room, and the
// search has been refused. Those that are full are on offer until the first has been noted.
spec fn Host.has_searched(self, plan: Plan, search: Search, effects: Effects) -> Bool {
  need = search.need
  has_offered = any id, record in @resources {
    @offers(plan, search, id, record)
      and ((not record.is_full() and has_replied(effects, need.user, :granted(need.named, id)))
        or any message in effects.messages {
          message is :to_host(_, :vet(offer)) and offer.need == need and offer.candidate == id
        })
  }

  has_room = any id, record in @resources {
    @offers(plan, search, id, record) and not record.is_full()
  }

  has_refused = any message in effects.messages {
    message is :to_workflow(_, :for_step(user, :refused(named, _))) and need == Need { user, named }
  }

  has_offered or (has_refused and not has_room)
}

// Whether a refusal names what the search had noted already, or else one on offer that's full, or
// else nothing is on offer.
spec fn Host.may_blame(self, plan: Plan, search: Search, first_full: ResourceId?) -> Bool {
  if search.first_full is not none { return first_full == search.first_full }
  full = first_full
    else return every id, record in @resources { not @offers(plan, search, id, record) }

  @resources.get(full) is some(record) and record.is_full() and @offers(plan, search, full, record)
}

spec fn Host.can_lend(self, offer: Offer) -> Bool {
  @resources.get(offer.candidate) is some(record)
    and record.stage == :open
    and not record.users.has(offer.need.user)
    and not record.is_full()
    and not offer.is_full
}

spec fn has_planned_limit(plan: Plan, id: ResourceId, record: Resource) -> Bool {
  planned = plan.resources.get(Int(id)) else return false
  limit = planned.limit else return record.places is none
  record.places == limit.places and record.kept_for.has_all(limit.kept_for)
}

spec fn has_tags_of(plan: Plan, candidate: ResourceId, named: ResourceId) -> Bool {
  plan.resources.get(Int(candidate)) is some(offered)
    and plan.resources.get(Int(named)) is some(wanted)
    and every tag in wanted.tags { offered.tags.has(tag) }
}

pub fn Host.new(plan: Plan, service: ServiceId) -> Host {
  claim every id, record in result.resources { has_planned_limit(plan, id, record) }

  var resources = Map<ResourceId, Resource>()

  // What exists from the start is never withdrawn, so it makes the best substitute.
  for id: ResourceId, each in plan.resources {
    if each.host == service and each.owner is none { resources[id] = Resource.existing(each.limit) }
  }

  for id: ResourceId, each in plan.resources {
    if each.host == service and each.owner is not none {
      resources[id] = Resource.planned(each.limit)
    }
  }

  Host { resources }
}

pub fn Host.handle(edit self, plan: Plan, request: Request, edit effects: Effects) {
  // Only a release takes a user off a resource. Whatever has a user exists, so until then it stays.
  claim every id, before in old @resources {
    every user in before.users {
      request == :release(id, user) or @resources[id].users.has(user)
    }
  }

  // Only its own undo withdraws a resource, whether or not it has been created.
  claim every id, before in old @resources {
    if before.stage is :planned | :open {
      request == :undo(id) or @resources[id].stage == before.stage or @resources[id].stage == :open
    }
  }

  // A limit never changes, and a place is kept just until its own step takes it or frees it.
  claim every id, before in old @resources {
    if request is :free_place(need) and need.named == id {
      @resources[id].places == before.places and every user: ResourceId {
        @keeps_place(id, user) == (before.kept_for.has(user) and user != need.user)
      }
    } else {
      keeps_places(before, @resources[id])
    }
  }

  // A step is lent what it names if that's open, however full, unless it has freed its place. It's
  // kept waiting if that's yet to be created.
  claim if request is :borrow(need) {
    match (old self).stage_of(need.named) {
      some(:open) if (old @resources)[need.named].awaits(need.user) => {
        has_replied(effects, need.user, :granted(need.named, need.named))
      }
      some(:planned) => effects == old effects and @early_users[need.named].has(need.user)
      else => has_replied(effects, need.user, :refused(need.named, none))
    }
  }

  // Only a search is refused, unless what the step names is withdrawn or its place has been freed.
  claim every message in effects.messages {
    if message is :to_workflow(_, :for_step(user, :refused(named, _))) {
      (old effects.messages).has(message)
        or request is :find_substitute(_) | :vetted(_, _)
        or @stage_of(named) is some(:closing | :removed | :skipped)
        or (@resources.get(named) is some(record) and not record.awaits(user))
    }
  }

  // A resource is permanent from when its workflow says so.
  claim every id: ResourceId {
    @permanent.has(id) == ((old @permanent).has(id) or request == :make_permanent(id))
  }

  claim every message in effects.messages {
    (old effects.messages).has(message) or @bears_out(message)
  }

  claim every event in effects.events {
    (old effects.events).has(event) or is_change(old self, self, event)
  }

  // A move is confirmed only to the step that asked for it, and only once it's made.
  claim every message in effects.messages {
    if message is :to_workflow(_, :for_step(step, :moved(named))) {
      (old effects.messages).has(message)
        or (request is :move(need, from, to)
          and need == Need { user: step, named }
          and effects.events.has(:moved(step, from, to)))
    }
  }

  // A substitute is lent or offered only if it has every tag of what was named. One that has been
  // vetted was offered before.
  claim every message in effects.messages {
    (old effects.messages).has(message) or match message {
      :to_host(_, :vet(offer)) => has_tags_of(plan, offer.candidate, offer.need.named)
      :to_workflow(_, :for_step(_, :granted(named, lent))) => {
        lent == named
          or has_tags_of(plan, lent, named)
          or (request is :vetted(offer, _)
            and offer.need.named == named
            and offer.candidate == lent)
      }
      else => true
    }
  }

  // A search is refused only if no substitute that's on offer here has a free place.
  claim if request is :find_substitute(need) {
    (old self).has_searched(plan, Search { need }, effects)
  }

  // One that's found fit is lent if it still can be, and one that's passed over doesn't end the
  // search.
  claim if request is :vetted(offer, is_fit) {
    if is_fit and (old self).can_lend(offer) {
      has_replied(effects, offer.need.user, :granted(offer.need.named, offer.candidate))
    } else {
      (old self).has_searched(plan, Search { need: offer.need, after: offer.candidate }, effects)
    }
  }

  // A substitute that could come to rest on its user is lent only once it has been found fit.
  claim every message in effects.messages {
    if message is :to_workflow(_, :for_step(user, :granted(named, candidate))) {
      (old effects.messages).has(message)
        or candidate == named
        or @permanent.has(candidate)
        or not plan.may_come_to_rest_on(candidate, user)
        or (request is :vetted(offer, true)
          and offer.need == Need { user, named }
          and offer.candidate == candidate
          and not offer.is_full)
    }
  }

  // Every user hears that a resource is closing.
  claim if request is :undo(id) and (old self).stage_of(id) == :open {
    every user in (old @resources)[id].users { has_replied(effects, user, :evicted(id)) }
  }

  // No removal goes unreported, to the audit or to the step that waits for it.
  claim every id: ResourceId {
    if @stage_of(id) == :removed and (old self).stage_of(id) != :removed {
      effects.events.has(:removed(id)) and has_replied(effects, id, :undone)
    }
  }

  match request {
    :borrow(need) => @borrow(plan, need, edit effects)
    :find_substitute(need) => @search(plan, Search { need }, edit effects)
    :release(resource, user) => {
      @resources[resource].release(user)
      effects.report(:released(resource, user))
      @remove_if_unused(plan, resource, edit effects)
    }
    :free_place(need) => if @resources[need.named].free_place(need.user) {
      effects.report(:freed_place(need.named, need.user))
    }
    :create(resource, rests_on) => @create(plan, resource, rests_on, edit effects)
    :move(need, from, to) => if @resources[need.user].exists() {  // An undo may have overtaken it.
      @footings.move(need.user, from, to)
      @vetting.drop_earmark(need)
      @footings.review_if_open(plan, need.user, @resources[need.user], edit effects)
      effects.report(:moved(need.user, from, to))
      effects.reply(plan, need.user, :moved(need.named))
    }
    :undo(resource) => @undo(plan, resource, edit effects)
    :make_permanent(resource) => {
      @permanent.add(resource)
      effects.report(:made_permanent(resource))
    }
    // A step that's being undone needs no answer, so its search ends here.
    :vet(offer) => if @resources[offer.need.user].stage is :planned | :open {
      @footings.hear(offer.candidate, offer.standing)
      @vetting.begin(plan, offer, edit effects)
    }
    :vetted(offer, is_fit) => @conclude(plan, offer, is_fit, edit effects)
    :ask_bases(survey, resource) => {
      answer = @review_for_survey(plan, resource, survey.concern, edit effects)
      effects.messages.push(:to_host(survey.host, :bases(survey, answer)))
    }
    :bases(survey, answer) => @vetting.record(plan, survey, answer, edit effects)
    :news(base, standing) => @footings.pass_on(plan, base, standing, @resources, edit effects)
  }
}

fn Host.borrow(edit self, plan: Plan, need: Need, edit effects: Effects) {
  if @resources[need.named].stage == :planned {
    @early_users.get_or_insert(need.named, []).push(need.user)
  } else {
    @lend_named(plan, need, edit effects)
  }
}

// A step's place may be freed before its borrow is answered, and it mustn't take another then.
fn Host.lend_named(edit self, plan: Plan, need: Need, edit effects: Effects) {
  if @resources[need.named].awaits(need.user) {
    @lend(plan, need.named, need, edit effects)
  } else {
    effects.reply(plan, need.user, :refused(need.named, none))
  }
}

fn Host.lend(edit self, plan: Plan, resource: ResourceId, need: Need, edit effects: Effects) {
  if @resources[resource].lend(need.user) {
    effects.report(:lent(resource, need.user))
    effects.reply(plan, need.user, :granted(need.named, resource))
    @footings.warn_if_unsound(plan, resource, need.user, edit effects)
  } else {
    effects.reply(plan, need.user, :refused(need.named, none))
  }
}

fn Host.search(edit self, plan: Plan, begun: Search, edit effects: Effects) {
  claim (old self).has_searched(plan, begun, effects)
  claim every id: ResourceId { @stage_of(id) == (old self).stage_of(id) }
  claim @keeps_users_and_places(old self)
  claim every event in effects.events {
    (old effects.events).has(event) or is_change(self, self, event)
  }

  claim every message in effects.messages {
    (old effects.messages).has(message) or match message {
      :to_host(_, :vet(offer)) => has_tags_of(plan, offer.candidate, offer.need.named)
      :to_workflow(_, :for_step(user, :granted(named, lent))) => {
        @bears_out(message)
          and has_tags_of(plan, lent, named)
          and (@permanent.has(lent) or not plan.may_come_to_rest_on(lent, user))
      }
      :to_workflow(_, :for_step(_, :refused(_, first_full))) => @may_blame(plan, begun, first_full)
      else => is_conferring(message)
    }
  }

  // One that's full is noted and passed over at once, unless it has to be vetted first.
  var search = begun
  var found = @substitute_for(plan, search)
  if found is some(first)
      and @resources[first].is_full()
      and not @must_vet(plan, first, search.need) {
    search.first_full = first
    found = @substitute_for(plan, search)
  }

  (need, first_full) = (search.need, search.first_full)
  candidate = found else {
    effects.reply(plan, need.user, :refused(need.named, first_full))
    return
  }

  if @must_vet(plan, candidate, need) {
    is_full = @resources[candidate].is_full()
    @footings.warn_if_unsound(plan, candidate, need.user, edit effects)
    standing = @footings.standing_of(candidate)
    offer = Offer { need, candidate, standing, is_full, first_full }
    effects.ask_host(plan, need.user, :vet(offer))
  } else {
    @lend(plan, candidate, need, edit effects)
  }
}

fn Host.must_vet(self, plan: Plan, candidate: ResourceId, need: Need) -> Bool {
  plan.may_come_to_rest_on(candidate, need.user) and not @permanent.has(candidate)
}

// While it was vetted, the candidate may have closed, filled, or gone to another of the user's
// needs.
fn Host.conclude(edit self, plan: Plan, offer: Offer, is_fit: Bool, edit effects: Effects) {
  record = @resources[offer.candidate]
  var search = Search { need: offer.need, after: offer.candidate, first_full: offer.first_full }
  if is_fit and record.stage == :open and not record.users.has(offer.need.user) {
    if not offer.is_full and not record.is_full() {
      return @lend(plan, offer.candidate, offer.need, edit effects)
    }

    search.first_full = offer.first_full else offer.candidate
  }

  @search(plan, search, edit effects)
}

// A resource that the user already has doesn't count, so two lost networks need two substitutes.
// One that's full only counts until the search has one to give as its reason.
fn Host.substitute_for(self, plan: Plan, search: Search) -> ResourceId? {
  claim if result is some(found) {
    @resources.get(found) is some(resource) and @offers(plan, search, found, resource)
  }

  claim if result is none {
    every id, resource in @resources { not @offers(plan, search, id, resource) }
  }

  need = search.need
  for id, resource in @resources {
    if search.after is some(last) and id <= last { continue }
    if resource.stage == :open
        and plan.is_substitute(id, need.named, need.user, @seems_sound(id))
        and not resource.users.has(need.user)
        and (search.first_full is none or not resource.is_full()) {
      return id
    }
  }

  none
}

spec fn Host.offers(self, plan: Plan, search: Search, id: ResourceId, resource: Resource) -> Bool {
  resource.stage == :open
    and not resource.users.has(search.need.user)
    and not (resource.is_full() and search.first_full is not none)
    and not (search.after is some(last) and id <= last)
    and plan.is_substitute(id, search.need.named, search.need.user, @seems_sound(id))
}

// For an open resource, as far as this host has heard.
fn Host.seems_sound(self, resource: ResourceId) -> Bool {
  @footings.seems_sound(resource) or @permanent.has(resource)
}

// Lets a survey past a resource, which may set off news of its soundness, and returns where the
// survey has to look next. It can leave out what never changes, and a loop of resources lies within
// one level of kinds.
fn Host.review_for_survey(
  edit self,
  plan: Plan,
  resource: ResourceId,
  concern: Concern,
  edit effects: Effects,
) -> List<ResourceId>? {
  if @permanent.has(resource) { return [] }
  bases = @footings.bases[resource].filter(base => base.owner is not none)
  match concern {
    :soundness => {
      @footings.review_and_announce(plan, resource, @resources, edit effects)
      if @footings.standing_of(resource).is_sound { bases } else { none }
    }
    :loops => {
      (bases + @vetting.let_past(resource)).filter(
        base => base.height.level == resource.height.level
      )
    }
  }
}

fn Host.create(
  edit self,
  plan: Plan,
  resource: ResourceId,
  rests_on: [ResourceId],
  edit effects: Effects,
) {
  if not @resources[resource].create() { return }
  @footings.place(resource, rests_on)
  @vetting.drop_earmarks(resource)
  @footings.review_if_open(plan, resource, @resources[resource], edit effects)
  effects.report(:created(resource, rests_on))
  effects.reply(plan, resource, :created)
  @answer_early_users(plan, resource, edit effects)
}

fn Host.undo(edit self, plan: Plan, resource: ResourceId, edit effects: Effects) {
  claim every id: ResourceId { id == resource or @stage_of(id) == (old self).stage_of(id) }
  claim @keeps_users_and_places(old self)
  claim every message in effects.messages {
    (old effects.messages).has(message)
      or (@bears_out(message)
        and (is_conferring(message)
          or message is :to_workflow(_, :for_step(_, :evicted(_) | :undone))
          or (message is :to_workflow(_, :for_step(_, :refused(named, _)))
            and @stage_of(named) == :skipped)))
  }

  claim every event in effects.events {
    (old effects.events).has(event) or is_change(old self, self, event)
  }

  claim if (old self).stage_of(resource) == :open {
    every user in (old @resources)[resource].users {
      has_replied(effects, user, :evicted(resource))
    }
  }

  claim if @stage_of(resource) == :removed and (old self).stage_of(resource) != :removed {
    effects.events.has(:removed(resource)) and has_replied(effects, resource, :undone)
  }

  if not @resources[resource].withdraw() { return }

  if @resources[resource].stage == :skipped {
    effects.reply(plan, resource, :undone)
    @answer_early_users(plan, resource, edit effects)
    return
  }

  effects.report(:closed(resource))
  @footings.note_closure(resource)
  for user in @resources[resource].users { effects.reply(plan, user, :evicted(resource)) }
  @remove_if_unused(plan, resource, edit effects)
}

fn Host.answer_early_users(edit self, plan: Plan, resource: ResourceId, edit effects: Effects) {
  claim every id: ResourceId { @stage_of(id) == (old self).stage_of(id) }
  claim @keeps_users_and_places(old self)
  claim every message in effects.messages {
    (old effects.messages).has(message)
      or is_conferring(message)
      or (message is :to_workflow(_, :for_step(_, :granted(named, lent)))
        and lent == named
        and named == resource
        and @bears_out(message))
      or (message is :to_workflow(_, :for_step(user, :refused(named, _)))
        and named == resource
        and (@stage_of(resource) != :open or not @resources[resource].awaits(user)))
  }

  claim every event in effects.events {
    (old effects.events).has(event) or (event is :lent(_, _) and is_change(self, self, event))
  }

  users = @early_users.swap_remove(resource) else return
  for user in users {
    @lend_named(plan, Need { user, named: resource }, edit effects)
  }
}

fn Host.remove_if_unused(edit self, plan: Plan, resource: ResourceId, edit effects: Effects) {
  if not @resources[resource].remove_if_unused() { return }
  effects.report(:removed(resource))
  effects.reply(plan, resource, :undone)
}
