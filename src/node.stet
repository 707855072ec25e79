// Runs a Service over a network that loses and repeats packets, on a machine that may crash.
//
// A message is sent again until it's acknowledged, and a repeat is ignored. Each packet that
// changes anything is written to the journal before it's answered. The rules are deterministic, so
// reading the journal back, each packet with the time at which it came, rebuilds all that a crash
// lost, including the messages that were still to send.
import ./plan { Plan, ServiceId, Time }
import ./protocol { Effects, Event, Message }
import ./service { Service }

pub data Packet { from: ServiceId, to: ServiceId, serial: Int, body: Body }
pub type Body = message(Message) | acknowledgment

// All that survives a crash.
pub type Journal { entries: List<(Time, Packet)> = [] }

// Asks for a call of `send_when_due`.
pub data Timer { due: Time, serial: Int }

pub data Output {
  packets: List<Packet> = [],
  timers: List<Timer> = [],
  events: List<Event> = [],
  // The messages begun, less those handled, apart from reminders. This serves only the audit, which
  // has to know when none is on its way. No rule of a node depends on it.
  more_underway: Int = 0,
}

type Unacknowledged { message: Message, first_due: Time }

pub type Node {
  id: ServiceId,
  service: Service,
  outbox: Map<Int, Unacknowledged> = Map(),  // by serial number
  next_serial: Int = 0,
  handled: Set<(ServiceId, Int)> = Set(),
}
  // No serial number is used twice, so no message is taken for a repeat of another.
  claim every serial, _ in @outbox { serial < @next_serial }
  claim every method { @next_serial >= old @next_serial }

const longest_pause = 60_000

pub fn Journal.new() -> Journal { Journal {} }

// Whether a crash now would lose nothing: the node is exactly what its journal rebuilds.
spec fn Node.is_saved_in(self, plan: Plan, journal: Journal) -> Bool {
  replayed(plan, @id, journal.entries) is some(rebuilt) and identical(rebuilt, self)
}

spec fn replayed(plan: Plan, id: ServiceId, entries: [(Time, Packet)]) -> Node? {
  (time, packet) = entries.last() else return first_state(plan, id)
  next_state(try replayed(plan, id, entries[..entries.size - 1]), plan, packet, time)
}

// To a proof, these two are none where the code would panic.
fn first_state(plan: Plan, id: ServiceId) -> Node? { Node.new(plan, id) }

fn next_state(take node: Node, plan: Plan, packet: Packet, now: Time) -> Node? {
  _ = node.apply(plan, packet, now)
  node
}

spec fn Output.has_timer(self, serial: Int, not_before: Time) -> Bool {
  any timer in @timers { timer.serial == serial and timer.due >= not_before }
}

fn Node.new(plan: Plan, id: ServiceId) -> Node {
  claim result.id == id

  var effects = Effects {}
  var node = Node { id, service: Service.start(plan, id, edit effects) }
  _ = node.queue(effects, 0)
  node
}

// Starts a node, for the first time or after a crash. The journal's events have happened already,
// so they aren't reported again.
pub fn Node.boot(
  plan: Plan,
  id: ServiceId,
  journal: Journal,
  now: Time,
  edit output: Output,
) -> Node {
  claim result.id == id and result.is_saved_in(plan, journal)

  // Every message that was still to send gets a timer, and none is early.
  claim every serial, pending in result.outbox { output.has_timer(serial, pending.first_due) }

  claim output.events == old output.events

  var node = Node.new(plan, id)
  for at, (time, packet) in journal.entries {
    invariant node.id == id
    invariant replayed(plan, id, journal.entries[..at]) is some(rebuilt)
      and identical(rebuilt, node)

    _ = node.apply(plan, packet, time)
  }

  for serial, pending in node.outbox {
    output.timers.push(Timer { due: max(now, pending.first_due), serial })
  }

  node
}

pub fn Node.receive(
  edit self,
  plan: Plan,
  packet: Packet,
  now: Time,
  edit journal: Journal,
) -> Output {
  claim if (old self).is_saved_in(plan, old journal) { @is_saved_in(plan, journal) }

  // A message is handled the first time that it comes, and never again.
  claim every key in old @handled { @handled.has(key) }
  claim if packet.body is :message(_) {
    @handled.has((packet.from, packet.serial))
      and if (old @handled).has((packet.from, packet.serial)) {
        identical(self, old self) and result.events.is_empty()
      } else {
        next_state(old self, plan, packet, now) is some(next) and identical(next, self)
      }
  }

  // A message waits in the outbox until its own acknowledgment comes, and a new one gets a timer.
  claim every serial, pending in old @outbox {
    @outbox.get(serial) == pending or (packet.body is :acknowledgment and packet.serial == serial)
  }

  claim every serial, pending in @outbox {
    (old @outbox).has(serial) or result.has_timer(serial, pending.first_due)
  }

  var output = Output {}
  if not @is_repeat(packet) {
    journal.entries.push((now, packet))
    output = @apply(plan, packet, now)
  }

  if packet.body is :message(_) {
    output.packets.push(Packet {
      from: @id,
      to: packet.from,
      serial: packet.serial,
      body: :acknowledgment,
    })
  }

  output
}

// Sends a message unless it has been acknowledged, and sets the timer for the next try.
pub fn Node.send_when_due(
  self,
  plan: Plan,
  timer: Timer,
  now: Time,
  round_trip: Int,
  edit output: Output,
) {
  claim if @outbox.get(timer.serial) is some(pending) {
    output.packets.last() is some(sent)
      and sent.from == @id
      and sent.serial == timer.serial
      and sent.body == :message(pending.message)
      and any next in output.timers { next.serial == timer.serial }
  }

  pending = @outbox.get(timer.serial) else return
  to = service.recipient(plan, pending.message)
  output.packets.push(Packet {
    from: @id,
    to,
    serial: timer.serial,
    body: :message(pending.message),
  })

  // The pauses grow with the message's age, so that a long outage costs few packets.
  backoff = min((now - pending.first_due) / 4, longest_pause)
  output.timers.push(Timer { due: now + round_trip + 1 + backoff, serial: timer.serial })
}

fn Node.is_repeat(self, packet: Packet) -> Bool {
  match packet.body {
    :message(_) => @handled.has((packet.from, packet.serial))
    :acknowledgment => not @outbox.has(packet.serial)
  }
}

fn Node.apply(edit self, plan: Plan, packet: Packet, now: Time) -> Output {
  match packet.body {
    :message(message) => {
      var effects = Effects {}
      @handled.add((packet.from, packet.serial))
      @service.handle(plan, message, now, edit effects)
      more_underway = effects.messages.size - (if message.is_reminder() { 0 } else { 1 })
      Output { ..@queue(effects, now), more_underway }
    }
    :acknowledgment => {
      @outbox.swap_remove(packet.serial)
      Output {}
    }
  }
}

fn Node.queue(edit self, take effects: Effects, now: Time) -> Output {
  claim every serial, pending in old @outbox { @outbox.get(serial) == pending }
  claim every serial, pending in @outbox {
    (old @outbox).has(serial) or result.has_timer(serial, pending.first_due)
  }

  var output = Output { events: take effects.events }
  for message in take effects.messages { @post(message, now, edit output) }
  for (delay, message) in take effects.reminders { @post(message, now + delay, edit output) }
  output
}

fn Node.post(edit self, take message: Message, due: Time, edit output: Output) {
  @outbox[@next_serial] = Unacknowledged { message, first_due: due }
  output.timers.push(Timer { due, serial: @next_serial })
  @next_serial += 1
}
