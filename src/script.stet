// Reads a script into a Plan. README.md describes the language.
import graph
import ./ranks
import ./kinds
import ./plan { Limit, Millis, Outage, Places, Plan, ResourceId, ResourcePlan, ServiceId }
import ./plan { ServicePlan, Step, WorkflowId, WorkflowPlan, max_places }

pub data ScriptError { line_number: Int, problem: Text }

type Line { number: Int, words: List<Text> }

// The names of one sort of thing, in the order of their ids, each with the line that declares it.
type Names { noun: Text, lines: Map<Text, Int> = Map() }

type Parser {
  services: Names = Names { noun: "service" },
  workflows: Names = Names { noun: "workflow" },
  resources: Names = Names { noun: "resource" },
  plan: Plan = Plan {},
  users: Map<ResourceId, List<ResourceId>> = Map(),  // the steps that name each resource
  current: WorkflowId? = none,                       // the workflow that the next step belongs to
}

pub fn parse(text: Str) -> Plan fails ScriptError {
  claim if succeeds {
    kinds.has_right_heights(result.resources) and kinds.lists_every_provider(result)
  }

  lines = split_lines(text)
  var parser = Parser {}

  // A line may use a name that's declared further down, so each pass needs the one before it.
  for line in lines { parser.declare(line) }
  for line in lines { parser.define(line) }
  for line in lines { parser.amend(line) }

  order = parser.creation_order()
  ranks.assign_ranks(edit parser.plan)
  kinds.assign_heights(edit parser.plan, order)
  kinds.list_providers(edit parser.plan)
  take parser.plan
}

fn split_lines(text: Str) -> List<Line> {
  var lines = List<Line>()
  for index, line in text.lines() {
    (code, _) = line.cut('#')
    if not code.is_blank() {
      lines.push(Line { number: index + 1, words: code.words().map(word => "{word}") })
    }
  }

  lines
}

fn Line.error(self, take problem: Text) -> ScriptError {
  ScriptError { line_number: @number, problem }
}

fn Line.millis(self, word: Str) -> Millis {
  if word.parse_digits(10) is some(number) and Millis.of(number) is some(millis) { return millis }
  fail @error("expected milliseconds from 0 to {Millis.max_value()}, but found '{word}'")
}

fn Line.places(self, word: Str) -> Places {
  if word.parse_digits(10) is some(number) and Places.of(number) is some(places) { return places }
  fail @error("expected a limit from 0 to {max_places}, but found '{word}'")
}

fn Names.declare(edit self, line: Line, name: Str) {
  if @lines.get(name) is some(first) {
    fail line.error("the {@noun} '{name}' is already declared on line {first}")
  }

  @lines[name] = line.number
}

fn Names.find(self, line: Line, name: Str) -> Int {
  @lines.position(name) else fail line.error("there's no {@noun} named '{name}'")
}

table usage(keyword: Str) -> Str? {
  "service"  => "service NAME"
  "existing" => "existing KIND NAME on SERVICE"
  "workflow" => "workflow NAME on SERVICE"
  "create"   => "create KIND NAME on SERVICE [using RESOURCE...]"
  "wait"     => "wait MS"
  "fail"     => "fail"
  "cancel"   => "cancel WORKFLOW at MS"
  "crash"    => "crash SERVICE at MS for MS"
  "tag"      => "tag RESOURCE WORD..."
  "limit"    => "limit RESOURCE to N"
  else       => none
}

// Checks the line's form, and records the name that it declares.
fn Parser.declare(edit self, line: Line) {
  match line.words {
    ["service", name] => @services.declare(line, name)
    ["workflow", name, "on", _] => @workflows.declare(line, name)
    ["existing", _, name, "on", _] => @resources.declare(line, name)
    ["create", _, name, "on", _] => @resources.declare(line, name)
    ["create", _, name, "on", _, "using", _, ..] => @resources.declare(line, name)
    ["wait", _] | ["fail"] | ["cancel", _, "at", _] | ["crash", _, "at", _, "for", _] => {}
    ["tag", _, _, ..] | ["limit", _, "to", _] => {}
    else => {
      keyword = line.words[0]
      form = usage(keyword) else fail line.error("a line can't begin with '{keyword}'")
      fail line.error("expected '{form}'")
    }
  }
}

fn Parser.define(edit self, line: Line) {
  match line.words {
    ["create", ..] => {
      @add_step(line, :create(ResourceId(@plan.resources.size)))
      @add_resource(line, @current)
    }
    ["wait", length] => @add_step(line, :wait(line.millis(length)))
    ["fail"] => @add_step(line, :give_up)
    ["workflow", name, _, service] => {
      @current = WorkflowId(@plan.workflows.size)
      @plan.workflows.push(WorkflowPlan { name, coordinator: @service(line, service) })
    }
    ["tag" | "limit", ..] => {}  // These may stand between a workflow's steps.
    else => {
      @current = none
      @define_setting(line)
    }
  }
}

fn Parser.define_setting(edit self, line: Line) {
  match line.words {
    ["service", name] => @plan.services.push(ServicePlan { name })
    ["existing", ..] => @add_resource(line, none)
    ["crash", service, _, start, _, length] => @plan.outages.push(Outage {
      service: @service(line, service),
      start: line.millis(start),
      length: line.millis(length),
    })
    else => {}  // A cancel has to wait until every workflow is defined.
  }
}

// Reads the lines that add to a workflow or a resource, once all of those are defined.
fn Parser.amend(edit self, line: Line) {
  match line.words {
    ["cancel", name, _, time] => {
      workflow = WorkflowId(@workflows.find(line, name))
      @plan.workflows[workflow].cancel_times.push(line.millis(time))
    }
    ["tag", name, ..] => {
      resource = ResourceId(@resources.find(line, name))
      @plan.resources[resource].tags.extend(line.words[2..])
    }
    ["limit", name, _, places] => @set_limit(line, name, line.places(places))
    else => {}
  }
}

fn Parser.set_limit(edit self, line: Line, name: Str, places: Places) {
  id = ResourceId(@resources.find(line, name))
  edit resource = @plan.resources[id]
  if resource.limit is not none { fail line.error("'{name}' already has a limit") }

  kept_for = Set.of(@users.get(id) else [])
  if kept_for.size > places {
    fail line.error(
      "'{name}' is named by {kept_for.size.with_noun("step")}, "
        + "so its limit can't be {places.with_commas()}"
    )
  }

  resource.limit = Box.of(Limit { places, kept_for })
}

fn Parser.service(self, line: Line, name: Str) -> ServiceId {
  ServiceId(@services.find(line, name))
}

fn Parser.add_step(edit self, line: Line, step: Step) {
  workflow = @current else fail line.error("a step has to follow a 'workflow' line or another step")
  @plan.workflows[workflow].steps.push(step)
}

fn Parser.add_resource(edit self, line: Line, owner: WorkflowId?) {
  [_, kind, name, _, service, ..] = line.words else panic("`declare` checked the line's form")
  var needs = Set<ResourceId>()
  if line.words.size > 5 {
    for used in line.words[6..] {
      if not needs.add(ResourceId(@resources.find(line, used))) {
        fail line.error("'{used}' is listed twice")
      }
    }
  }

  for need in needs {
    @users.get_or_insert(need, []).push(ResourceId(@plan.resources.size))
  }

  host = @service(line, service)
  @plan.resources.push(ResourcePlan { name, kind, host, owner, needs: needs.into_list() })
}

// Returns an order in which the resources could be created. A step waits for the step before it and
// for all that it uses, so a loop of those would never start, and is refused.
fn Parser.creation_order(self) -> List<ResourceId> {
  var waits_for = @plan.resources.map(resource => resource.needs.map(need => Int(need)))
  for workflow in @plan.workflows {
    created = workflow.created()
    for at in 1..created.size { waits_for[Int(created[at])].push(Int(created[at - 1])) }
  }

  order = graph.Graph.of_lists(waits_for).reverse_toposort() catch cycle {
    names = cycle.nodes.map(node => @plan.resources[ResourceId(node)].name)
    fail ScriptError {
      line_number: @resources.lines[names[0]],
      problem: "'{names[0]}' waits for itself: {names.join(" -> ")} -> {names[0]}",
    }
  }

  order.map(node => ResourceId(node))
}
