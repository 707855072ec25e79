// The rules by which a resource's host vets a substitute for it, where kinds form a loop. It
// surveys all that the candidate rests on, by asking the host of each in turn.
//
// A candidate that's no lower than its user is first surveyed for soundness. That's only to spare
// futile moves, which could also get in the way of other rescues. What rules out a loop is this:
// - The host earmarks the candidate, and then surveys it for the user, following earmarks as well
//   as bases. So of several rescues that would make a loop, the last to earmark finds the others.
// - A lower candidate needs no survey, since a loop has to go up somewhere, and the rescue that
//   goes up is surveyed. But if a survey has been past the user already, it has missed this
//   earmark. So from then on, every candidate for that user is surveyed.
import ./plan { Plan, ResourceId }
import ./protocol { Concern, Effects, Need, Offer, SurveyId }

// Many users may be offered the same candidate, so their offers share a survey. One that comes
// after it has begun has to wait for the next, since it may have missed an earmark.
type Survey {
  offers: List<Offer>,
  found: Set<ResourceId>,  // the candidate, and what's beneath it
  answered: Size = 0,      // how many of those have given their bases
  latecomers: List<Offer> = [],
}

pub type Vetting {
  earmarks: Map<ResourceId, Map<ResourceId, ResourceId>> = Map(),  // by user, and what it names
  surveyed: Set<ResourceId> = Set(),  // those here that a survey for loops has been past
  surveys: Map<SurveyId, Survey> = Map(),
}
  claim every _, survey in @surveys { survey.answered < survey.found.size }
  claim every method { @surveyed.has_all(old @surveyed) }

spec fn Vetting.has_earmarked(self, offer: Offer) -> Bool {
  @earmarks.get(offer.need.user) is some(earmarks)
    and earmarks.get(offer.need.named) == offer.candidate
}

// Whether the candidate is lower than its user, and no survey for loops has been past that.
spec fn Vetting.needs_no_survey(self, plan: Plan, offer: Offer) -> Bool {
  plan.resources.get(Int(offer.candidate)) is some(candidate)
    and plan.resources.get(Int(offer.need.user)) is some(user)
    and candidate.height < user.height
    and not @surveyed.has(offer.need.user)
}

// Whether this is the last answer that the survey waited for, the offer has been in the survey from
// its start, and nothing beneath the candidate is the user.
spec fn Survey.clears(self, offer: Offer, bases: [ResourceId]) -> Bool {
  @offers.has(offer)
    and @answered + 1 >= @found.size
    and (every base in bases { @found.has(base) })
    and not @found.has(offer.need.user)
}

pub fn Vetting.new() -> Vetting { Vetting {} }

pub fn Vetting.begin(edit self, plan: Plan, offer: Offer, edit effects: Effects) {
  claim effects.only_confers(old effects)

  // An offer is found fit at once only if it needs no survey, and even then it's earmarked, unless
  // it's too full to be lent.
  claim every message in effects.messages {
    if message is :to_host(_, :vetted(vetted, _)) {
      (old effects.messages).has(message)
        or (vetted == offer
          and @needs_no_survey(plan, offer)
          and (offer.is_full or @has_earmarked(offer)))
    }
  }

  @drop_earmark(offer.need)
  if offer.candidate.height < offer.need.user.height {
    @earmark(plan, offer, edit effects)
  } else {
    @ask_for_survey(plan, offer, :soundness, edit effects)
  }
}

// Takes a host's answer to a survey's latest question.
pub fn Vetting.record(
  edit self,
  plan: Plan,
  id: SurveyId,
  answer: List<ResourceId>?,
  edit effects: Effects,
) {
  claim effects.only_confers(old effects)

  // Any other offer is found fit only by a complete survey for loops.
  claim every message in effects.messages {
    if message is :to_host(_, :vetted(offer, true)) {
      (old effects.messages).has(message)
        or @needs_no_survey(plan, offer)
        or (id.concern == :loops
          and answer is some(bases)
          and (old @surveys)[id].clears(offer, bases))
    }
  }

  // Until a survey is complete it goes on, and forgets nothing that it has been told of.
  claim if answer is some(bases) and (old @surveys).get(id) is some(before) {
    if before.answered + 1 < before.found.size or any base in bases { not before.found.has(base) } {
      @surveys.get(id) is some(after)
        and after.offers == before.offers
        and after.answered == before.answered + 1
        and after.found.has_all(before.found)
        and every base in bases { after.found.has(base) }
    }
  }

  var survey = @surveys.swap_remove(id) else panic("a host only answers what it was asked")
  if answer is some(bases) {
    survey.found.extend(bases)
    survey.answered += 1
    if survey.answered < survey.found.size { return @ask_next(plan, id, survey, edit effects) }
  }

  if not survey.latecomers.is_empty() { @begin_survey(plan, id, survey.latecomers, edit effects) }
  for offer in survey.offers {
    if answer is none or survey.found.has(offer.need.user) {
      @pass_over(plan, offer, id.concern, edit effects)
    } else if id.concern == :soundness {
      @earmark(plan, offer, edit effects)
    } else {
      give_verdict(plan, offer, true, edit effects)
    }
  }
}

// Lets a survey for loops past one of this host's resources, and returns what that may move onto.
pub fn Vetting.let_past(edit self, resource: ResourceId) -> List<ResourceId> {
  claim @surveyed.has(resource)
  claim every offer: Offer {
    if offer.need.user == resource and @has_earmarked(offer) { result.has(offer.candidate) }
  }

  @surveyed.add(resource)
  earmarks = @earmarks.get(resource) else return []
  earmarks.values()
}

// The need has been met, so what meets it is among the user's bases.
pub fn Vetting.drop_earmark(edit self, need: Need) {
  if edit @earmarks.get(need.user) is some(earmarks) { earmarks.swap_remove(need.named) }
}

pub fn Vetting.drop_earmarks(edit self, user: ResourceId) { @earmarks.swap_remove(user) }

fn Vetting.earmark(edit self, plan: Plan, offer: Offer, edit effects: Effects) {
  user = offer.need.user

  // The user won't move onto one that's full, so that mustn't get in the way of other rescues.
  if not offer.is_full {
    @earmarks.get_or_insert(user, Map())[offer.need.named] = offer.candidate
    effects.report(:earmarked(offer.candidate, user))
  }

  if offer.candidate.height < user.height and not @surveyed.has(user) {
    give_verdict(plan, offer, true, edit effects)
  } else {
    @ask_for_survey(plan, offer, :loops, edit effects)
  }
}

fn Vetting.ask_for_survey(
  edit self,
  plan: Plan,
  offer: Offer,
  concern: Concern,
  edit effects: Effects,
) {
  id = SurveyId { host: offer.need.user.host, candidate: offer.candidate, concern }
  if edit @surveys.get(id) is some(survey) {
    survey.latecomers.push(offer)
  } else {
    @begin_survey(plan, id, [offer], edit effects)
  }
}

fn Vetting.begin_survey(
  edit self,
  plan: Plan,
  id: SurveyId,
  offers: [Offer],
  edit effects: Effects,
) {
  @ask_next(plan, id, Survey { offers, found: Set.of([id.candidate]) }, edit effects)
}

fn Vetting.ask_next(
  edit self,
  plan: Plan,
  id: SurveyId,
  take survey: Survey,
  edit effects: Effects,
) {
  require survey.answered < survey.found.size

  next = survey.found.key_at(survey.answered)
  effects.ask_host(plan, next, :ask_bases(id, next))
  @surveys[id] = survey
}

fn Vetting.pass_over(edit self, plan: Plan, offer: Offer, concern: Concern, edit effects: Effects) {
  @drop_earmark(offer.need)
  effects.report(:passed_over(offer.candidate, offer.need.user, concern))
  give_verdict(plan, offer, false, edit effects)
}

fn give_verdict(plan: Plan, offer: Offer, is_fit: Bool, edit effects: Effects) {
  effects.ask_host(plan, offer.candidate, :vetted(offer, is_fit))
}
