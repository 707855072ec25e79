import ./plan { ResourceId }
import ./script

const example = script.parse("""
  service host
  service coordinator
  workflow w on coordinator
    create network lan on host
  cancel w at 500
  """)

const host = ServiceId(0)
const coordinator = ServiceId(1)
const lan = ResourceId(0)

const create_lan = Packet {
  from: coordinator,
  to: host,
  serial: 7,
  body: :message(:to_host(host, :create(lan, []))),
}

const its_acknowledgment = Packet { from: host, to: coordinator, serial: 7, body: :acknowledgment }

type Machine { node: Node, journal: Journal }

fn Machine.new(id: ServiceId) -> Machine {
  var output = Output {}
  Machine { node: Node.boot(example, id, Journal.new(), 0, edit output), journal: Journal.new() }
}

fn Machine.receive(edit self, packet: Packet) -> Output {
  @node.receive(example, packet, 10, edit @journal)
}

fn Machine.fire(self, timer: Timer) -> Output {
  var output = Output {}
  @node.send_when_due(example, timer, timer.due, 40, edit output)
  output
}

fn Machine.restart(edit self, now: Time) -> Output {
  var output = Output {}
  @node = Node.boot(example, @node.id, @journal, now, edit output)
  output
}

test "a repeated message is only acknowledged, even after a crash" {
  var machine = Machine.new(host)
  expect machine.receive(create_lan).events == [:created(lan, [])]
  expect machine.receive(create_lan) == Output { packets: [its_acknowledgment] }
  _ = machine.restart(20)
  expect machine.receive(create_lan) == Output { packets: [its_acknowledgment] }
}

test "a message is sent again, ever more slowly, until it's acknowledged" {
  var machine = Machine.new(host)
  first = machine.fire(machine.receive(create_lan).timers[0])
  second = machine.fire(first.timers[0])
  expect first.packets.size == 1 and second.packets == first.packets
  expect (first.timers[0].due, second.timers[0].due) == (51, 102)

  _ = machine.receive(Packet {
    ..create_lan,
    serial: first.packets[0].serial,
    body: :acknowledgment,
  })

  expect machine.fire(second.timers[0]) == Output {}
}

test "a restart rebuilds the state, and sends what was pending without repeating any event" {
  var machine = Machine.new(host)
  _ = machine.receive(create_lan)
  before = machine.node
  expect machine.restart(20) == Output { timers: [Timer { due: 20, serial: 0 }] }
  expect machine.node == before
}

test "a reminder keeps its time across a restart" {
  var machine = Machine.new(coordinator)
  expect machine.restart(300).timers.map(timer => timer.due) == [300, 500]
}
