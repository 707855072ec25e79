// What hosts and workflows say to each other, and what they report having done.
//
// The rules may assume that each message arrives exactly once, but nothing about their order.
import ./plan { Millis, Plan, ResourceId, ServiceId, WorkflowId }
import ./promises { Promise }

// One of the things that `user` rests on, identified by the resource that the script names for it.
pub data Need { user: ResourceId, named: ResourceId }

// A substitute that its host would lend, if the user's host finds it fit. One that's full is never
// lent, and is only vetted so that a reason doesn't blame lack of room where more wouldn't help.
//
// Its standing comes with it, so that a move can't overtake a warning. The user would then seem
// sound for a moment, and that news and its correction would each pass up through all that's above
// it.
pub data Offer {
  need: Need,
  candidate: ResourceId,
  standing: Standing = Standing { is_sound: true, version: 0 },
  is_full: Bool = false,
  first_full: ResourceId? = none,  // the first that this host has passed over for lack of room
}

// What a survey of the resources beneath a candidate looks for.
pub type Concern = soundness | loops

// A host runs one survey at a time for each candidate and concern.
pub data SurveyId { host: ServiceId, candidate: ResourceId, concern: Concern }

// What a resource's host knows of its soundness. The version goes up at each change.
pub data Standing { is_sound: Bool, version: Int }

// To a host. The first seven are from a step, the next from a workflow, and the rest from a host.
pub type Request =
  | borrow(Need)           // answered by granted or refused
  | find_substitute(Need)  // answered by granted or refused
  | release(resource: ResourceId, user: ResourceId)
  | free_place(Need)  // The step is being undone, so no place need be kept for it.
  | create(ResourceId, rests_on: List<ResourceId>)  // answered by created
  | move(Need, from: ResourceId, to: ResourceId)  // answered by moved
  | undo(ResourceId)  // answered by undone
  | make_permanent(ResourceId)  // Its workflow has finished.
  | vet(Offer)  // answered by vetted
  | vetted(Offer, is_fit: Bool)
  | ask_bases(SurveyId, ResourceId)     // answered by bases
  | bases(SurveyId, List<ResourceId>?)  // A survey for soundness gets none if that's lacking.
  | news(base: ResourceId, Standing)    // for all of the host's resources that rest on it

// From a host to a step.
pub type Reply =
  | granted(named: ResourceId, resource: ResourceId)
  | refused(named: ResourceId, first_full: ResourceId?)
  | created
  | moved(named: ResourceId)
  | undone
  | evicted(ResourceId)  // This resource is closing, so move off it or be undone.

// To a workflow.
pub type Notice =
  | for_step(ResourceId, Reply)  // A step is identified by the resource that it creates.
  | wake
  | cancel
  | ask_promise(asker: WorkflowId, may_span_layers: Bool)
  | held_back(by: WorkflowId)  // It won't get the promise that it asked for yet.
  | detour  // One beneath it was rescued onto a higher layer, or off a workflow in its own.
  | follow(follower: WorkflowId)  // answered by a promise, but only once it has finished
  | promise(Promise)
  | let_go(holder: WorkflowId)  // It has ended, and nobody has finished on its copy of the promise.
  | relied_on                   // One that had the promise has finished on it.

pub type Message = to_host(ServiceId, Request) | to_workflow(WorkflowId, Notice)

// Whether a workflow sends this to itself, to come at a time that the script gives.
pub fn Message.is_reminder(self) -> Bool { self is :to_workflow(_, :wake | :cancel) }

// A search that found no substitute. `lost` is what the step names, or an earlier substitute.
pub data Stranding { need: Need, lost: ResourceId, first_full: ResourceId? = none }

// Why a workflow is unwound.
pub type Cause = failed | canceled | stranded(Stranding)

pub type Event =
  | created(ResourceId, rests_on: List<ResourceId>)
  | lent(resource: ResourceId, user: ResourceId)
  | released(resource: ResourceId, user: ResourceId)
  | freed_place(resource: ResourceId, user: ResourceId)
  | moved(user: ResourceId, from: ResourceId, to: ResourceId)
  | made_permanent(ResourceId)
  | earmarked(candidate: ResourceId, user: ResourceId)
  | passed_over(candidate: ResourceId, user: ResourceId, Concern)
  | closed(ResourceId)
  | removed(ResourceId)
  | waiting(WorkflowId)
  | finished(WorkflowId)
  | unwinding(WorkflowId, Cause)
  | unwound(WorkflowId)
  | cancel_deferred(WorkflowId)
  | canceled_too_late(WorkflowId)

// All that comes of handling a message.
pub data Effects {
  messages: List<Message> = [],
  reminders: List<(Millis, Message)> = [],  // messages to send after a delay
  events: List<Event> = [],
}

// What hosts say to each other about substitutes, short of offering one.
pub spec fn is_conferring(message: Message) -> Bool {
  message is :to_host(_, :vetted(_, _) | :ask_bases(_, _) | :bases(_, _) | :news(_, _))
}

// Whether all that's new since `earlier` is the hosts' own talk about substitutes.
pub spec fn Effects.only_confers(self, earlier: Effects) -> Bool {
  (every message in earlier.messages { @messages.has(message) })
    and (every event in earlier.events { @events.has(event) })
    and (every message in @messages { earlier.messages.has(message) or is_conferring(message) })
    and every event in @events {
      earlier.events.has(event) or event is :earmarked(_, _) | :passed_over(_, _, _)
    }
}

// Sends a request to the service that hosts `resource`.
pub fn Effects.ask_host(edit self, plan: Plan, resource: ResourceId, take request: Request) {
  @messages.push(:to_host(resource.host, request))
}

pub fn Effects.reply(edit self, plan: Plan, step: ResourceId, take reply: Reply) {
  owner = step.owner else panic("only a step's resource uses others, or is created or undone")
  @notify(owner, :for_step(step, reply))
}

pub fn Effects.notify(edit self, workflow: WorkflowId, take notice: Notice) {
  @messages.push(:to_workflow(workflow, notice))
}

pub fn Effects.notify_after(edit self, delay: Millis, workflow: WorkflowId, take notice: Notice) {
  proved require Message.to_workflow(workflow, notice).is_reminder()

  @reminders.push((delay, :to_workflow(workflow, notice)))
}

pub fn Effects.report(edit self, take event: Event) { @events.push(event) }
