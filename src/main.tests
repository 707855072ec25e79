// These tests run the real main on a simulated machine.
import server/scenarios { CommandResult, run_command, write_file }
import ./plan { ServiceId }
import ./report { Outcome }

const provisioning: [u8] = embed "../examples/provisioning.txt"
const mutual: [u8] = embed "../examples/mutual.txt"
pub const no_faults = "--delay 0 --loss 0 --repeat 0 --crashes 0"

pub fn with_tool(scene: fn()) {
  scenarios.run(main, autostart: false, () => {
    write_file("provisioning", provisioning)
    write_file("mutual", mutual)
    scene()
  })
}

pub fn refusal(message: Str) -> CommandResult {
  CommandResult { exit_code: 2, stderr: "unwind: {message}\n" }
}

// Expects a script's whole report, up to the verdict.
pub fn expect_report(options: Str, input: Str, report: Str) {
  with_tool(() => {
    expect run_command("- {options}", input: input)
      == CommandResult { stdout: "{report}\nEvery rule held.\n" }
  })
}

// The same for a script on one service, with no crashes, up to the line about packets.
pub fn expect_quiet_report(input: Str, report: Str, options: Str = "") {
  no_traffic = "0 packets sent: 0 lost, 0 repeated, 0 out of order. 0 crashes."
  expect_report("--crashes 0 {options}", input, "{report}\n\n{no_traffic}")
}

// Expects each workflow to end the same way in all of 1,000 runs.
pub fn expect_every_time(input: Str, endings: [(Str, Outcome)], options: Str = "") {
  var width = "workflow".size
  for (workflow, _) in endings { width = max(width, workflow.size) }

  var report = "Outcomes of 1,000 runs\n  {"workflow".pad_end(width)}  finished  rescued  unwound\n"
  for (workflow, outcome) in endings {
    counts = match outcome {
      :finished => "1,000     0        0"
      :rescued => "0         1,000    0"
      :unwound => "0         0        1,000"
      :unsettled => panic("every workflow ends")
    }

    report += "  {workflow.pad_end(width)}  {counts}\n"
  }

  expect_report("--runs 1000 {options}", input, report)
}

const provisioning_outcomes = """
  Workflows
    network     unwound   it failed
    shop        rescued   web uses spare in place of lan, which network withdrew
    storefront  finished
    database    unwound   db needed disk, which network withdrew, and no other volume could stand in
    reports     unwound   nightly needed db, which database withdrew, and no other database could stand in
    logging     finished
  """

test "the report says who finished, who was rescued and why the rest were unwound" with scenarios {
  rest = """
    Removed, in this order
      nightly  job       on compute
      db       database  on compute
      disk     volume    on storage
      lan      network   on net

    Still standing
      spare  network   on net
      web    server    on compute  using spare
      front  balancer  on net      using web
      logs   bucket    on storage

    83 packets sent: 9 lost, 1 repeated, 7 out of order. 3 crashes.
    Every rule held.
    """

  with_tool(() => {
    expect run_command("provisioning")
      == CommandResult { stdout: "{provisioning_outcomes}\n\n{rest}\n" }
  })
}

test "other faults don't change those outcomes" with scenarios {
  with_tool(() => {
    for options in [no_faults, "--seed 2 --crashes 9", "--seed 3 --loss 30 --repeat 50"] {
      expect run_command("provisioning {options}").stdout.starts_with(provisioning_outcomes)
    }
  })
}

test "a cancel is reported, whether or not it's in time" with scenarios {
  with_tool(() => {
    expect run_command("mutual --delay 5000").stdout.contains("platform  unwound  it was canceled")
    expect run_command("mutual {no_faults}").stdout
      .contains("platform  finished  a cancel came after its last step, too late")
  })
}

test "canceling a rescued workflow frees the place that it took" with scenarios {
  input = """
    service net
    existing network spare on net
    limit spare to 1
    workflow storage on net
      create volume disk on net
      wait 600000
    workflow network on net
      create network lan1 on net
      tag lan1 old
      wait 10000
      fail
    workflow transit on net
      create network lan2 on net
      tag lan2 new
      wait 50000
      fail
    tag spare old new
    workflow trial on net
      create server draft on net using lan1 disk
    workflow shop on net
      create server web on net using lan2
    cancel trial at 30000
    """

  expected = """
    Workflows
      storage  finished
      network  unwound   it failed
      transit  unwound   it failed
      trial    unwound   it was canceled
      shop     rescued   web uses spare in place of lan2, which transit withdrew

    Removed, in this order
      lan1   network  on net
      draft  server   on net
      lan2   network  on net

    Still standing
      spare  network  on net
      disk   volume   on net
      web    server   on net  using spare

    Places
      spare  1 of 1 taken
    """

  expect_quiet_report(input, expected)
}

test "canceling a workflow in the middle of its rescue leaves no place taken" with scenarios {
  input = """
    service net
    service compute
    service edge
    existing network spare on edge
    limit spare to 1
    workflow network on net
      create network lan on net
      wait 20000
      fail
    workflow transit on net
      wait 100000
      create network wan on net
      wait 20000
      fail
    workflow trial on compute
      create server draft on compute using lan
    workflow shop on compute
      create server web on compute using wan
    crash edge at 19000 for 40000
    cancel trial at 30000
    """

  expect_every_time(input, [
    ("network", :unwound),
    ("transit", :unwound),
    ("trial", :unwound),
    ("shop", :rescued),
  ])
}

test "a place is kept for a step that names the resource, however late it runs" with scenarios {
  input = """
    service net
    service compute
    existing network spare on net
    limit spare to 1
    workflow network on net
      create network lan on net
      wait 10000
      fail
    workflow shop on compute
      create server web on compute using lan
    workflow late on compute
      wait 60000
      create server batch on compute using spare
    """

  expect_every_time(input, [("network", :unwound), ("shop", :unwound), ("late", :finished)])
}

test "an unwound workflow's place comes free, whether it was kept, asked for or taken"
    with scenarios {
  input = """
    service net
    service compute
    service edge
    existing network spare on edge
    limit spare to 3
    workflow network on net
      create network lan on net
      wait 120000
      fail
    workflow quitter on compute
      wait 5000
      create server draft on compute using spare
    workflow hasty on compute
      create server sketch on net using spare
      wait 5000
    workflow tester on net
      create server trial on compute using spare
      fail
    workflow shop on compute
      create server web on compute using lan
    workflow office on edge
      create server mail on net using lan
    workflow partners on net
      create server api on edge using lan
    cancel quitter at 1000
    cancel hasty at 5
    crash edge at 900 for 2000
    """

  expect_every_time(input, [
    ("network", :unwound),
    ("quitter", :unwound),
    ("hasty", :unwound),
    ("tester", :unwound),
    ("shop", :rescued),
    ("office", :rescued),
    ("partners", :rescued),
  ])
}

// If `draft` were lent `spare`, it couldn't hand it back until after the outage.
test "a step that was undone while it waited for a resource takes no place on it" with scenarios {
  input = """
    service net
    service compute
    workflow backup on net
      wait 2000
      create network spare on net
    limit spare to 1
    workflow quitter on compute
      create server draft on compute using spare
    cancel quitter at 1000
    crash compute at 1500 for 9000
    workflow network on net
      create network lan on net
      wait 3000
      fail
    workflow shop on net
      create server web on net using lan
    """

  with_tool(() => {
    output = run_command("- --trace {no_faults}", input: input).stdout
    expect output.contains("1000 ms   net      frees the place on spare that it kept for draft\n")
    expect output.contains("rescued   web uses spare in place of lan")
  })
}

test "a rescue that loses the race for a place searches on" with scenarios {
  input = """
    service net
    service compute
    service edge
    workflow first on net
      create proxy gone on net
      tag gone public
      wait 30000
      fail
    workflow second on edge
      create proxy root on edge
      create proxy small on net using root
      create proxy large on edge using root
      wait 120000
    tag small public
    tag large public
    limit small to 1
    limit large to 2
    workflow shop on compute
      create proxy front on compute using gone
    workflow office on edge
      create proxy mail on edge using gone
    workflow partners on net
      create proxy api on net using gone
    crash edge at 30100 for 500
    """

  expect_every_time(input, [
    ("first", :unwound),
    ("second", :finished),
    ("shop", :rescued),
    ("office", :rescued),
    ("partners", :rescued),
  ])
}

test "rescues take the free places in order, and a reason names the first that was full"
    with scenarios {
  input = """
    service net
    existing network spare on net
    existing network reserve on net
    limit reserve to 1
    limit spare to 2
    workflow watch on net
      create monitor probe on net using spare
    workflow first on net
      create network lan1 on net
      wait 10000
      fail
    workflow second on net
      create network lan2 on net
      limit lan2 to 1
      wait 20000
      fail
    workflow third on net
      create network lan3 on net
      limit lan3 to 1
      wait 30000
      fail
    workflow shop on net
      create server web on net using lan1
    workflow office on net
      create server mail on net using lan2
    workflow partners on net
      create server api on net using lan3
    """

  expected = """
    Workflows
      watch     finished
      first     unwound   it failed
      second    unwound   it failed
      third     unwound   it failed
      shop      rescued   web uses spare in place of lan1, which first withdrew
      office    rescued   mail uses reserve in place of lan2, which second withdrew
      partners  unwound   api needed lan3, which third withdrew, and no other network could stand in (spare was full)

    Removed, in this order
      lan1  network  on net
      lan2  network  on net
      api   server   on net
      lan3  network  on net

    Still standing
      spare    network  on net
      reserve  network  on net
      probe    monitor  on net  using spare
      web      server   on net  using spare
      mail     server   on net  using reserve

    Places
      spare    2 of 2 taken
      reserve  1 of 1 taken
    """

  expect_quiet_report(input, expected)
}

test "a second rescue needs only the named tags, and a step that's yet to run needs a place"
    with scenarios {
  input = """
    service net
    existing network far on net
    limit far to 0
    workflow network on net
      create network lan on net
      tag lan eu
      wait 10000
      fail
    workflow backup on net
      create network spare on net
      tag spare eu fast
      wait 20000
      fail
    workflow fallback on net
      create network last on net
      tag last eu prod
      limit last to 1
    workflow transit on net
      create network wan on net
      tag wan eu prod
      wait 30000
      fail
    workflow shop on net
      create server web on net using lan
    workflow partners on net
      wait 40000
      create server api on net using wan
    existing volume pool on net
    limit pool to 5000
    """

  expected = """
    Workflows
      network   unwound   it failed
      backup    unwound   it failed
      fallback  finished
      transit   unwound   it failed
      shop      rescued   web uses last in place of lan, which network withdrew
      partners  unwound   api needed wan, which transit withdrew, and no other network tagged eu, prod could stand in (last was full)

    Removed, in this order
      lan    network  on net
      spare  network  on net
      wan    network  on net

    Still standing
      far   network  on net
      last  network  on net
      web   server   on net  using last
      pool  volume   on net

    Places
      far   0 of 0 taken
      last  1 of 1 taken
      pool  0 of 5,000 taken
    """

  expect_quiet_report(input, expected)
}

// `front` loses `gone`. Every other proxy is full, and `sibling` has lost `gone` too.
fn expect_blame(others: Str, ending: Str) {
  input = """
    service net
    service edge
    workflow first on net
      create proxy gone on net
      wait 10000
      fail
    workflow shop on edge
      create proxy front on edge using gone
      create proxy sibling on net using gone
    limit front to 0
    limit sibling to 0
    {others}
    """

  with_tool(() => {
    expect run_command("- --seed {each(1..=5)}", input: input).stdout
      .contains("and no other proxy could stand in{ending}\n")
  })
}

test "a reason doesn't blame a full resource that couldn't have stood in anyway" with scenarios {
  expect_blame("", "")
}

test "a reason names the first that was full, whichever service has it" with scenarios {
  others = """
    existing proxy ground on edge
    workflow second on net
      create proxy root on edge
      create proxy tall on net using root
      create proxy later on net
      wait 60000
    limit ground to 0
    limit root to 1
    limit tall to 0
    limit later to 0
    """

  expect_blame(others, " (tall was full)")
}

test "a rescue that loses every race names the first place that it lost" with scenarios {
  input = """
    service net
    workflow first on net
      create proxy gone on net
      wait 30000
      fail
    workflow second on net
      create proxy root on net
      create proxy small on net using root
      create proxy large on net using root
      wait 120000
    limit small to 1
    limit large to 1
    workflow shop on net
      create proxy front on net using gone root
      create proxy mail on net using gone root
      create proxy api on net using gone root
    tag gone public
    tag small public
    tag large public
    """

  with_tool(() => {
    expect run_command("- --crashes 0", input: input).stdout
      .contains("and no other proxy tagged public could stand in (small was full)\n")
  })
}

test "the report counts the places taken on each limited resource that's standing" with scenarios {
  input = """
    service net
    workflow network on net
      create network lan on net
      limit lan to 1
      fail
    existing network tiny on net
    existing network spare on net
    workflow shop on net
      create server web on net using lan
    limit spare to 4294967295
    limit tiny to 0
    """

  places = "\n\nPlaces\n  tiny   0 of 0 taken\n  spare  1 of 4,294,967,295 taken\n\n0 packets"
  with_tool(() => {
    expect run_command("-", input: input).stdout.contains("using spare{places}")
  })
}

test "a limit below the number of steps that name the resource is refused" with scenarios {
  input = """
    service net
    existing network spare on net
    limit spare to 1
    workflow shop on net
      create server web on net using spare
    workflow office on net
      create server mail on net using spare
    """

  with_tool(() => {
    expect run_command("-", input: input)
      == refusal("line 3: 'spare' is named by 2 steps, so its limit can't be 1")
  })
}

test "a script may come from standard input, and its names can't control the terminal"
    with scenarios {
  with_tool(() => {
    output = run_command("-", input: "\u{feff}service s\r\nworkflow w\u{1b}c on s").stdout
    expect output.starts_with("Workflows\n  w\u{fffd}c  finished\n")
  })
}

test "a trace lists each event before the report" with scenarios {
  input = """
    service s
    service t
    existing network spare on s
    workflow network on s
      create network lan on s
      wait 100
      fail
    workflow app on t
      create server web on t using lan
    cancel app at 200
    crash t at 50 for 70
    """

  // The eviction is sent again at 118 ms, while t is still down, and then at 123 ms.
  expected = """
    Timeline
      0 ms    s  creates lan
      0 ms    s  records that web uses lan
      0 ms    t  creates web on lan
      0 ms    t  has run every step of app
      50 ms   t  crashes
      100 ms  s  begins to unwind network: it failed
      100 ms  s  closes lan to new users
      120 ms  t  restarts
      123 ms  s  records that web uses spare
      123 ms  t  moves web from lan to spare
      123 ms  t  finishes app
      123 ms  s  records that web has left lan
      123 ms  s  removes lan
      123 ms  s  has unwound network
      200 ms  t  refuses to cancel app: it's too late

    Workflows
    """

  with_tool(() => {
    expect run_command("- --trace {no_faults}", input: input).stdout.first_bytes(expected.size)
      == expected
  })
}

test "many runs are counted, and agree with the same seeds run one at a time" with scenarios {
  with_tool(() => {
    reports = List.filled_by(9, at => run_command("mutual --seed {5 + at}").stdout)
    finished = reports.count(text => text.contains("platform  finished"))
    expect 0 < finished < 9

    expected = """
      Outcomes of 9 runs
        workflow  finished  rescued  unwound
        platform  {finished}         0        {9 - finished}
        app       {finished}         0        {9 - finished}

      Every rule held.
      """

    expect run_command("mutual --seed 5 --runs 9") == CommandResult { stdout: "{expected}\n" }
  })
}

test "a missing or wrong script, or a wrong option, is refused" with scenarios {
  with_tool(() => {
    write_file("binary", [u8(255)])
    expect run_command("absent") == refusal("\"absent\": no such file or folder")
    expect run_command("binary") == refusal("the script isn't UTF-8")
    expect run_command("-", input: "\nwait") == refusal("line 2: expected 'wait MS'")
    expect run_command("mutual --loss 100") == refusal("--loss must be 0 to 99 (see --help)")
    expect run_command("mutual --runs 0") == refusal("--runs must be at least 1 (see --help)")
    expect run_command("mutual --runs 2 --trace")
      == refusal("--trace shows one run, so it can't go with --runs (see --help)")
  })
}

test "the help gives one lower limit for --runs" with scenarios {
  with_tool(() => {
    help = run_command("--help").stdout.lines().first_where(line => line.contains("--runs N"))
    expect help is some(line) and line.ends_with("count the outcomes (at least 1)")
  })
}

test "a trace follows a cancel from the provider to its dependent, and back" with scenarios {
  input = """
    service net
    workflow network on net
      create network lan on net
      wait 5000
    workflow shop on net
      wait 100
      create server web on net using lan  # There's no other network.
    cancel network at 2000
    """

  expected = """
    Timeline
      0 ms     net  creates lan
      100 ms   net  records that web uses lan
      100 ms   net  creates web on lan
      100 ms   net  has run every step of shop
      2000 ms  net  begins to unwind network: it was canceled
      2000 ms  net  closes lan to new users
      2000 ms  net  begins to unwind shop: web needed lan, which network withdrew, and no other network could stand in
      2000 ms  net  closes web to new users
      2000 ms  net  removes web
      2000 ms  net  has unwound shop
      2000 ms  net  records that web has left lan
      2000 ms  net  removes lan
      2000 ms  net  has unwound network

    Workflows
      network  unwound  it was canceled
      shop     unwound  web needed lan, which network withdrew, and no other network could stand in

    Removed, in this order
      web  server   on net
      lan  network  on net
    """

  expect_quiet_report(input, expected, "--trace")
}

test "a place is kept for a step that comes after a fail, until the failure" with scenarios {
  input = """
    service net
    service compute
    existing network spare on net
    limit spare to 1
    workflow trial on compute
      wait 60000
      fail
      create server draft on compute using spare
    workflow first on net
      create network lan on net
      wait 30000
      fail
    workflow second on net
      wait 70000
      create network wan on net
      wait 20000
      fail
    workflow shop on compute
      create server web on compute using lan
    workflow office on compute
      create server mail on compute using wan
    """

  expect_every_time(input, [
    ("trial", :unwound),
    ("first", :unwound),
    ("second", :unwound),
    ("shop", :unwound),
    ("office", :rescued),
  ])
}

test "a workflow whose cancel is held keeps its places" with scenarios {
  input = """
    service sa
    service sb
    existing queue pool on sb
    limit pool to 1
    workflow alpha on sa
      create volume adisk on sb
      create server aweb on sb using bnet key
    workflow beta on sb
      create network bnet on sb
      create database bdb on sb using adisk pool
    workflow slow on sb
      create secret key on sb
      wait 40000
    workflow broker on sb
      create queue q on sb
      wait 80000
      fail
    workflow mail on sb
      create job k on sb using q
    crash sa at 30000 for 100000
    cancel alpha at 60000
    cancel beta at 60000
    """

  expect_every_time(input, [
    ("alpha", :unwound),
    ("beta", :unwound),
    ("slow", :finished),
    ("broker", :unwound),
    ("mail", :unwound),
  ])
}

test "a script whose steps wait for each other is refused" with scenarios {
  input = """
    service net
    workflow shop on net
      create server web on net using db
    workflow data on net
      create database db on net using web
    """

  with_tool(() => {
    expect run_command("-", input: input)
      == refusal("line 3: 'web' waits for itself: web -> db -> web")
  })
}

test "a trace of many runs is refused" with scenarios {
  with_tool(() => {
    expect run_command("- --trace --runs 10", input: "service net\nworkflow shop on net\n")
      == refusal("--trace shows one run, so it can't go with --runs (see --help)")
  })
}

// The nodes are told that only the first service has networks, so they miss the spare one.
fn misleading_plan() -> Plan {
  var plan = script.parse("""
    service s
    service t
    existing network spare on t
    workflow network on s
      create network lan on s
      fail
    workflow app on s
      create server web on s using lan
    """)

  plan.hosts_by_kind["network"] = [ServiceId(0)]
  plan
}

test "a run stops at a broken rule, and says which" {
  answer = run_once(misleading_plan(), Faults {}, 1, is_traced: false)
  expect answer.breach == "a workflow was unwound although a substitute was open"
  expect answer.text.contains("app      unsettled")
}

test "many runs stop at a broken rule, and name its seed" {
  expect run_many(misleading_plan(), Faults {}, 7, 3).breach
    == "a workflow was unwound although a substitute was open, with --seed 7"
}
