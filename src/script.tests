test "a script becomes a plan, and may use a name before it's declared" {
  plan = parse("""
    cancel app at 70  # Comments and blank lines are skipped.

    workflow app on cloud
      create server web on cloud using lan disk
      wait 5
      fail
    existing network lan on cloud
    existing volume disk on cloud
    crash cloud at 10 for 20
    service cloud
    """)

  cloud = ServiceId(0)
  expect plan.services == [ServicePlan { name: "cloud" }]
  expect plan.workflows == [
    WorkflowPlan {
      name: "app",
      coordinator: cloud,
      steps: [:create(ResourceId(0)), :wait(5), :give_up],
      cancel_times: [70],
    },
  ]
  expect plan.resources.map(resource => resource.name) == ["web", "lan", "disk"]
  expect plan.resources.map(resource => resource.kind) == ["server", "network", "volume"]
  expect plan.resources.map(resource => resource.owner) == [WorkflowId(0), none, none]
  expect plan.resources[0].needs == [ResourceId(1), ResourceId(2)]
  expect plan.outages == [Outage { service: cloud, start: 10, length: 20 }]
}

test "tags add up in the order first written, and their lines aren't steps" {
  plan = parse("""
    tag web prod eu prod
    service s
    workflow app on s
      tag web fast eu
      create server web on s
      tag web EU
      fail
    """)

  expect plan.resources[0].tags.keys() == ["prod", "eu", "fast", "EU"]
  expect plan.workflows[0].steps == [:create(ResourceId(0)), :give_up]
}

// Parses the lines after two that declare the service s and begin the workflow w.
fn problem_with(lines: Str) -> Text {
  _ = parse("service s\nworkflow w on s\n{lines}") catch e { return "{e.line_number}: {e.problem}" }

  "accepted"
}

test problem_with {
  "launch"                    => "3: a line can't begin with 'launch'"
  "create k a on s using"     => "3: expected 'create KIND NAME on SERVICE [using RESOURCE...]'"
  "existing k a on s using b" => "3: expected 'existing KIND NAME on SERVICE'"
  "service s"                 => "3: the service 's' is already declared on line 1"
  "create k a on t"           => "3: there's no service named 't'"
  "create k a on s using b"   => "3: there's no resource named 'b'"
  "cancel v at 1"             => "3: there's no workflow named 'v'"
  "create k a on s using a a" => "3: 'a' is listed twice"
  "wait -1"                   => "3: expected milliseconds from 0 to 4294967295, but found '-1'"
  "wait 4294967295"           => "accepted"
  "cancel w at 1\nfail"       => "4: a step has to follow a 'workflow' line or another step"
  "create k a on s using a"   => "3: 'a' waits for itself: a -> a"
  "create k a on s\ntag a"    => "4: expected 'tag RESOURCE WORD...'"
  "tag a eu"                  => "3: there's no resource named 'a'"
}

// `a` is named by two steps, one of which never runs. The given lines begin at line 7.
fn problem_with_limit(lines: Str) -> Text {
  problem_with("create k a on s\ncreate k b on s using a\nfail\ncreate k c on s using a\n{lines}")
}

test problem_with_limit {
  "limit a to 2\nwait 1"       => "accepted"
  "limit a to 4294967295"      => "accepted"
  "limit b to 0"               => "accepted"
  "limit a 2"                  => "7: expected 'limit RESOURCE to N'"
  "limit a to 2 3"             => "7: expected 'limit RESOURCE to N'"
  "limit a to -1"              => "7: expected a limit from 0 to 4294967295, but found '-1'"
  "limit a to 4294967296"      => "7: expected a limit from 0 to 4294967295, but found '4294967296'"
  "limit d to 2"               => "7: there's no resource named 'd'"
  "limit a to 2\nlimit a to 2" => "8: 'a' already has a limit"
  "limit a to 1"               => "7: 'a' is named by 2 steps, so its limit can't be 1"
}

test "a time that's out of range is refused" {
  expect problem_with("wait 4294967296").starts_with("3: expected milliseconds")
}

test "a step can't use what a later step of its workflow creates" {
  expect problem_with("create k a on s using b\ncreate k b on s")
    == "3: 'a' waits for itself: a -> b -> a"
}

test "two workflows may use each other's results, unless each waits for the other" {
  other = "workflow v on s\ncreate k c on s using a"
  expect problem_with("create k a on s\ncreate k b on s using c\n{other}") == "accepted"
  expect problem_with("create k b on s using c\ncreate k a on s\n{other}")
    == "3: 'b' waits for itself: b -> c -> a -> b"
}

test "a damaged script is accepted or refused, and never panics" (position: u16, word: Text) {
  var words: List<Text> = """
    service s \n existing k a on s \n workflow w on s \n create k b on s using a \n wait 1 \n fail
    cancel w at 1 \n crash s at 1 for 2 \n tag a t \n limit a to 1
    """.split(' ')
    .map(part => "{part}")
  words[Int(position) % words.size] = word
  _ = parse(words.join(" ")) catch e { expect e.line_number >= 1 }
}
