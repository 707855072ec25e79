// Rules 3 and 9: a substitute is passed over while it isn't sound or would rest on its user, and
// counts again once it has been rescued.
import server/scenarios { run_command }
import ../main { expect_every_time, expect_quiet_report, with_tool }
import ../report { Outcome }

const standby = "create proxy standby on b using mid"
const early_outages = "crash c at 900 for 2000\ncrash b at 2000 for 5000"

// `web` moves onto `spare`, which rests on `cloud`. Then `cloud` needs a server, and `web` is
// lower.
const two_failures = """
  workflow core on net
    create network base on net
    wait 60000
  workflow network on net
    create network lan on net
    wait 10000
    fail
  workflow hardware on net
    create server node on net using base
    wait 20000
    fail
  """

// `mid` is rescued at about 1000 ms, and `backup` then builds on it. `main` is withdrawn much
// later.
fn expect_rescue_by_backup(options: Str, backup_steps: Str, rest: Str) {
  input = """
    service a
    service b
    service c
    existing proxy spare on c
    workflow old on a
      create proxy base on a
      wait 1000
      fail
    workflow middle on a
      create proxy mid on a using base
    workflow top on b
      create proxy edge on b using mid
    workflow backup on a
      {backup_steps}
      wait 3600000
    workflow primary on a
      create proxy main on a
      wait 600000
      fail
    workflow shop on a
      create proxy front on a using main
    tag base us
    tag edge us
    tag spare us
    tag main eu
    {rest}
    """

  endings: List<(Str, Outcome)> = [
    ("old", :unwound),
    ("middle", :rescued),
    ("top", :finished),
    ("backup", :finished),
    ("primary", :unwound),
    ("shop", :rescued),
  ]

  expect_every_time(input, endings, options)
}

test "a lower resource is passed over once it has come to rest on its user" with scenarios {
  input = """
    service net
    {two_failures}
    workflow backup on net
      create vpc cloud on net using node
      create network spare on net using cloud
    workflow shop on net
      create server web on net using lan base
    """

  expected = """
    Workflows
      core      finished
      network   unwound   it failed
      hardware  unwound   it failed
      backup    unwound   cloud needed node, which hardware withdrew, and no other server could stand in
      shop      unwound   web needed spare, which backup withdrew, and no other network could stand in

    Removed, in this order
      lan    network  on net
      web    server   on net
      spare  network  on net
      cloud  vpc      on net
      node   server   on net

    Still standing
      base  network  on net
    """

  expect_quiet_report(input, expected)
}

test "a search goes on after it has passed one over" with scenarios {
  input = """
    service net
    service compute
    service edge
    existing server metal on edge
    {two_failures}
    workflow backup on net
      create vpc cloud on edge using node
      create network spare on net using cloud
    workflow shop on compute
      create server web on compute using lan base
    """

  expect_every_time(input, [
    ("core", :finished),
    ("network", :unwound),
    ("hardware", :unwound),
    ("backup", :rescued),
    ("shop", :rescued),
  ])
}

test "two resources that each need the other's kind don't rescue each other" with scenarios {
  input = """
    service net
    service compute
    workflow network on net
      create network lan on net
      create server old on compute
      wait 10000
      fail
    workflow shop on compute
      create server web on compute using lan
    workflow tunnel on net
      create network vpn on net using old
    """

  expect_every_time(input, [("network", :unwound), ("shop", :unwound), ("tunnel", :unwound)])
}

test "a trace says what was earmarked, and why a substitute was passed over" with scenarios {
  input = """
    service net
    {two_failures}
    workflow backup on net
      create vpc cloud on net using node
      create network spare on net using cloud
      create server sibling on net using spare
    workflow shop on net
      create server web on net using lan base
    """

  with_tool(() => {
    lines = run_command("- --trace --crashes 0", input: input).stdout.lines().map(line => "{line}")
    expect lines.filter(line => line.contains("earmarks") or line.contains("passes over")) == [
      "  10000 ms  net  earmarks spare for web",
      "  20000 ms  net  passes over sibling for cloud: it isn't sound",
      "  20000 ms  net  earmarks web for cloud",
      "  20000 ms  net  passes over web for cloud: they'd rest on each other",
    ]
  })
}

test "a chain in which every second workflow fails is unwound whole" with scenarios {
  var input = "service s0\nservice s1\nservice s2\n"
  for at in reverse 0..6 {
    input += "workflow w{at} on s{at % 3}\ncreate server r{at} on s{(at + 1) % 3}"
    if at > 0 { input += " using r{at - 1}" }
    input += if at % 2 == 0 { "\nwait 100000000\nfail\n" } else { "\n" }
  }

  names: List<Str> = ["w5", "w4", "w3", "w2", "w1", "w0"]
  expect_every_time(input, names.map(name => (name, Outcome.unwound)))
}

test "what's created on a rescued resource can stand in, though the news came late" with scenarios {
  expect_rescue_by_backup("", "wait 6000\n{standby}", "tag standby eu\n{early_outages}")
}

test "what's created in the midst of a rescue can stand in" with scenarios {
  expect_rescue_by_backup("--crashes 0", "wait 1150\n{standby}", "tag standby eu")
}

test "what rests on a rescued resource through another can stand in" with scenarios {
  steps = "wait 6000\n{standby}\ncreate proxy upper on a using standby"
  expect_rescue_by_backup("", steps, "tag upper eu\n{early_outages}")
}
