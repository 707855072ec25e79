// Runs tiny scripts on whole nodes, with their packets in every order and a crash at every point.
//
// In each state, each node has to restart from its journal just as it was. A crash can then only
// matter by losing an acknowledgment, so that a message comes again, and each run may have one of
// those anywhere. As in every_order.tests, cancels are at 0 ms, and the clock may pass that any
// time.
import ./audit
import ./explorer { Explorer }
import ./helpers { ending_of, outline }
import ./node { Journal, Node, Output, Packet, Timer }
import ./plan { Plan, ServiceId, Time }
import ./script
import ./world { World }

// `timers` has the serial numbers of the messages that each node will send, in order.
type State {
  nodes: List<Node>,
  timers: List<List<Int>>,
  world: World,
  now: Time = 0,
  may_crash: Bool = true,
}

// Many journals lead to the same state, and the search goes on with the first.
type Run { state: State, journals: List<Journal> }

type Search = Explorer<(List<Packet>, Bool, List<Int>), State, List<Journal>>

fn Run.start(plan: Plan) -> Run {
  var run = Run { state: State { nodes: [], timers: [], world: World.new(plan) }, journals: [] }
  for id: ServiceId, _ in plan.services {
    (node, timers) = boot(plan, id, Journal.new(), now: 0)
    run.state.nodes.push(node)
    run.state.timers.push(timers)
    run.journals.push(Journal.new())
  }

  run
}

fn boot(plan: Plan, id: ServiceId, journal: Journal, now: Time) -> (Node, List<Int>) {
  var output = Output {}
  node = Node.boot(plan, id, journal, now, edit output)
  expect output.events.is_empty()
  (node, output.timers.map(timer => timer.serial).sorted())
}

// The packet that a timer sends, unless its message has been acknowledged.
fn Run.fire(self, plan: Plan, at: Int, serial: Int) -> Packet? {
  var output = Output {}
  @state.nodes[at].send_when_due(
    plan,
    Timer { due: @state.now, serial },
    @state.now,
    0,
    edit output,
  )
  output.packets.pop()
}

// Returns the packets that the node sends in answer.
fn Run.deliver(edit self, plan: Plan, packet: Packet) -> List<Packet> {
  at = Int(packet.to)
  output = @state.nodes[at].receive(plan, packet, @state.now, edit @journals[at])
  for event in output.events { audit.observe(plan, edit @state.world, event, @state.now) }

  timers = @state.timers[at] + output.timers.map(timer => timer.serial)
  @state.timers[at] = timers.filter(serial => @fire(plan, at, serial) is not none)
  output.packets
}

fn reach(edit search: Search, plan: Plan, take run: Run) {
  var pending = List<Packet>()
  for at, timers in run.state.timers {
    pending.extend(timers.filter_map(serial => run.fire(plan, at, serial)))
  }

  key = (pending, run.state.may_crash, outline(run.state.world) + [run.state.now])
  search.reach(key, take run.state, take run.journals)
}

// Returns each way that the workflows can end.
fn endings(workflows: Str) -> List<Text> {
  plan = script.parse("service s\nservice t\n{workflows}")
  var search: Search = Explorer(), found = Set<Text>()
  reach(edit search, plan, Run.start(plan))

  while search.next() is some((state, journals)) {
    run = Run { state, journals }
    if state.timers.all(timers => timers.is_empty()) { found.add(ending_of(state.world)) }
    if state.now == 0 {
      reach(edit search, plan, Run { ..run, state: State { ..state, now: 1 } })
    }

    for at, timers in state.timers {
      expect boot(plan, ServiceId(at), run.journals[at], state.now) == (state.nodes[at], timers)

      for serial in timers {
        var next = copy run
        answers = next.deliver(plan, run.fire(plan, at, serial) else panic("its timer is live"))
        if state.may_crash {
          reach(edit search, plan, Run { ..next, state: State { ..next.state, may_crash: false } })
        }

        for answer in answers { expect next.deliver(plan, answer).is_empty() }
        reach(edit search, plan, next)
      }
    }
  }

  found.into_list().sorted()
}

const network = "workflow network on s\ncreate network lan on s"
const app = "workflow app on t\ncreate server web on t using lan"

test "a cancel stops a workflow or comes too late, wherever a crash falls" {
  expect endings("{network}\ncreate server web on t\ncancel network at 0") == ["F", "U"]
}

test "a dependent shares its provider's fate, wherever a crash falls" {
  expect endings("{network}\n{app}\ncancel network at 0") == ["FF", "UU"]
}

test "a dependent is rescued, wherever a crash falls" {
  expect endings("{network}\nfail\n{app}\nexisting network spare on t") == ["UF"]
}

// With a cancel too, this has too many states. every_order.tests tries that without crashes.
test "workflows that rely on each other end the same way, wherever a crash falls" {
  set_time_limit(120s)
  both = "{app}\n{network}\ncreate monitor probe on s using web"
  expect endings(both) == ["FF"]
  expect endings("{both}\nfail") == ["UU"]
}

test "a canceled workflow leaves no place taken or kept, wherever a crash falls" {
  expect endings("{app}\nexisting network lan on s\nlimit lan to 1\ncancel app at 0") == ["F", "U"]
}
