// Runs a plan's nodes on a simulated network, with faults that a seed decides, under the audit.
import random
import ./audit { Breach }
import ./node { Journal, Node, Output, Packet, Timer }
import ./plan { Millis, Plan, ServiceId, Time }
import ./protocol { Event }
import ./world { World }

// With every packet lost, a run would never end.
pub type Percent = Int where 0 <= it <= 99

pub data Faults { max_delay: Millis = 0, loss: Percent = 0, repeat: Percent = 0, crashes: Size = 0 }

pub type Happening = event(Event) | crashed | restarted
pub data Entry { time: Time, service: ServiceId, happening: Happening }

pub data Traffic {
  sent: Int = 0,
  lost: Int = 0,
  repeated: Int = 0,
  overtaken: Int = 0,
  crashes: Int = 0,
}

// If a rule was broken, the run stopped there.
pub data Run {
  world: World,
  history: List<Entry> = [],
  traffic: Traffic = Traffic {},
  breach: Breach? = none,
}

type Action =
  | arrive(Box<Packet>, sent_as: Int)
  | fire(ServiceId, boot: Int, Timer)
  | crash(ServiceId, length: Int)
  | restart(ServiceId)

type Scheduled { due: Time, order: Int, action: Action }

type Machine {
  node: Node? = none,  // This is none while the machine is down.
  journal: Journal = Journal.new(),
  boots: Int = 0,    // A timer dies with the boot that set it.
  outages: Int = 1,  // Outages may overlap. The first one ends when the run begins.
}

type Simulation {
  faults: Faults,
  rng: random.Rng,
  machines: SideTable<ServiceId, Machine>,
  run: Run,
  crash_chance: F64,  // at each packet that a node receives
  crashes_left: Size,
  received: Int = 0,
  now: Time = 0,
  agenda: Heap<Scheduled> = Heap(),
  scheduled: Int = 0,
  newest_arrival: Map<(ServiceId, ServiceId), Int> = Map(),
  underway: Int = 0,  // for the audit: the messages that are yet to be handled, bar reminders
}

// A random crash lasts up to this many milliseconds.
const longest_crash = 200

pub fn simulate_plan(plan: Plan, faults: Faults, seed: Int) -> Run {
  rehearsal = run_to_end(plan, faults, seed, crash_chance: 0.0)
  if faults.crashes == 0 or rehearsal.run.breach is not none { return rehearsal.run }

  // The rehearsal shows how long the run is, so that the crashes can be spread over all of it.
  run_to_end(
    plan,
    faults,
    seed,
    crash_chance: F64(faults.crashes) / F64(rehearsal.received + 1),
  ).run
}

fn run_to_end(plan: Plan, faults: Faults, seed: Int, crash_chance: F64) -> Simulation {
  var simulation = Simulation {
    faults,
    rng: random.new(seed),
    machines: SideTable.filled(plan.services, Machine {}),
    run: Run { world: World.new(plan) },
    crash_chance,
    crashes_left: faults.crashes,
  }

  simulation.work(plan) catch breach { simulation.run.breach = breach }
  simulation
}

fn comes_first(a: Scheduled, b: Scheduled) -> Bool { (a.due, a.order) < (b.due, b.order) }

fn Simulation.schedule(edit self, due: Time, take action: Action) {
  @agenda.push(Scheduled { due, order: @scheduled, action }, comes_first)
  @scheduled += 1
}

fn Simulation.work(edit self, plan: Plan) fails Breach {
  for id: ServiceId, _ in plan.services { @end_outage(plan, id) }
  for outage in plan.outages {
    @schedule(outage.start, :crash(outage.service, outage.length))
  }

  while @agenda.pop(comes_first) is some(next) {
    @now = next.due
    match next.action {
      :arrive(packet, sent_as) => @arrive(plan, packet, sent_as)
      :fire(id, boot, timer) => if @machines[id].node is some(node)
          and @machines[id].boots == boot {
        var output = Output {}
        node.send_when_due(plan, timer, @now, 2 * Int(@faults.max_delay), edit output)
        @emit(id, output)
      }
      :crash(id, length) => @crash(id, length)
      :restart(id) => @end_outage(plan, id)
    }
  }

  audit.check_end(@run.world)
}

fn Simulation.arrive(edit self, plan: Plan, packet: Packet, sent_as: Int) fails Breach {
  id = packet.to
  if packet.from != id {
    edit newest = @newest_arrival.get_or_insert((packet.from, id), sent_as)
    if sent_as < newest { @run.traffic.overtaken += 1 } else { newest = sent_as }
  }

  edit machine = @machines[id]
  edit node = machine.node else return
  output = node.receive(plan, packet, @now, edit machine.journal)
  @received += 1
  for event in output.events {
    @record(id, :event(event))
    audit.observe(plan, edit @run.world, event, @now)
  }

  @underway += output.more_underway
  if @underway == 0 { @run.world.note_lull() }

  // This is the worst moment for a crash: the work is done, and nobody has been told. A crash just
  // before the packet is journaled would look like a lost packet.
  if @crashes_left > 0 and @rng.chance(@crash_chance) {
    @crashes_left -= 1
    @crash(id, @rng.between(1, longest_crash))
  } else {
    @emit(id, output)
  }
}

fn Simulation.emit(edit self, id: ServiceId, take output: Output) {
  for packet in take output.packets { @transmit(packet) }
  for timer in output.timers { @schedule(timer.due, :fire(id, @machines[id].boots, timer)) }
}

fn Simulation.transmit(edit self, take packet: Packet) {
  if packet.from == packet.to {  // This doesn't cross the network.
    @schedule(@now, :arrive(Box.of(packet), 0))
    return
  }

  @run.traffic.sent += 1
  if @rng.below(100) < @faults.loss {
    @run.traffic.lost += 1
    return
  }

  if @rng.below(100) < @faults.repeat {
    @run.traffic.repeated += 1
    @deliver_later(packet)
  }

  @deliver_later(packet)
}

fn Simulation.deliver_later(edit self, take packet: Packet) {
  delay = @rng.between(0, @faults.max_delay)
  @schedule(@now + delay, :arrive(Box.of(packet), @run.traffic.sent))
}

fn Simulation.crash(edit self, id: ServiceId, length: Int) {
  if @machines[id].node.take() is not none {
    @run.traffic.crashes += 1
    @record(id, :crashed)
  }

  @machines[id].outages += 1
  @schedule(@now + length, :restart(id))
}

fn Simulation.end_outage(edit self, plan: Plan, id: ServiceId) {
  @machines[id].outages -= 1
  if @machines[id].outages > 0 { return }
  if @machines[id].boots > 0 { @record(id, :restarted) }

  var output = Output {}
  edit machine = @machines[id]
  machine.node = Node.boot(plan, id, machine.journal, @now, edit output)
  machine.boots += 1
  @emit(id, output)
}

fn Simulation.record(edit self, service: ServiceId, take happening: Happening) {
  @run.history.push(Entry { time: @now, service, happening })
}
