// Runs the real main on a simulated machine. These tests are of the command itself: its report, its
// timeline, its options and its refusals. Those of each rule are in end_to_end/, by topic, and
// share the helpers below.
import server/scenarios { CommandResult, run_command, write_file }
import ./plan { ServiceId }
import ./report { Outcome }

const provisioning: [u8] = embed "../examples/provisioning.txt"
const mutual: [u8] = embed "../examples/mutual.txt"
const first_example: [u8] = embed "../examples/first.txt"
const readme: [u8] = embed "../README.md"
pub const no_faults = "--delay 0 --loss 0 --repeat 0 --crashes 0"

const provisioning_outcomes = """
  Workflows
    network     unwound   it failed
    shop        rescued   web uses spare in place of lan, which network withdrew
    storefront  finished
    database    unwound   db needed disk, which network withdrew, and no other volume could stand in
    reports     unwound   nightly needed db, which database withdrew, and no other database could stand in
    logging     finished
  """

pub fn with_tool(scene: fn()) {
  scenarios.run(main, autostart: false, () => {
    write_file("provisioning", provisioning)
    write_file("mutual", mutual)
    scene()
  })
}

pub fn refusal(message: Str) -> CommandResult {
  CommandResult { exit_code: 2, stderr: "unwind: {message}\n" }
}

// Expects a script's whole report, up to the verdict.
pub fn expect_report(options: Str, input: Str, report: Str) {
  with_tool(() => {
    expect run_command("- {options}", input: input)
      == CommandResult { stdout: "{report}\nEvery rule held.\n" }
  })
}

// The same for a script on one service, with no crashes, up to the line about packets.
pub fn expect_quiet_report(input: Str, report: Str, options: Str = "") {
  no_traffic = "0 packets sent: 0 lost, 0 repeated, 0 out of order. 0 crashes."
  expect_report("--crashes 0 {options}", input, "{report}\n\n{no_traffic}")
}

// Expects each workflow to end the same way in all of 1,000 runs.
pub fn expect_every_time(input: Str, endings: [(Str, Outcome)], options: Str = "") {
  var width = "workflow".size
  for (workflow, _) in endings { width = max(width, workflow.size) }

  var report = "Outcomes of 1,000 runs\n  {"workflow".pad_end(width)}  finished  rescued  unwound\n"
  for (workflow, outcome) in endings {
    counts = match outcome {
      :finished => "1,000     0        0"
      :rescued => "0         1,000    0"
      :unwound => "0         0        1,000"
      :unsettled => panic("every workflow ends")
    }

    report += "  {workflow.pad_end(width)}  {counts}\n"
  }

  expect_report("--runs 1000 {options}", input, report)
}

// The nodes are told that only the first service has networks, so they miss the spare one.
fn misleading_plan() -> Plan {
  var plan = script.parse("""
    service s
    service t
    existing network spare on t
    workflow network on s
      create network lan on s
      fail
    workflow app on s
      create server web on s using lan
    """)

  plan.hosts_by_kind["network"] = [ServiceId(0)]
  plan
}

test "the report says who finished, who was rescued and why the rest were unwound" with scenarios {
  rest = """
    Removed, in this order
      nightly  job       on compute
      db       database  on compute
      disk     volume    on storage
      lan      network   on net

    Still standing
      spare  network   on net
      web    server    on compute  using spare
      front  balancer  on net      using web
      logs   bucket    on storage

    83 packets sent: 9 lost, 1 repeated, 7 out of order. 3 crashes.
    Every rule held.
    """

  with_tool(() => {
    expect run_command("provisioning")
      == CommandResult { stdout: "{provisioning_outcomes}\n\n{rest}\n" }
  })
}

test "README.md shows its first script, and the whole of its output" with scenarios {
  with_tool(() => {
    shown = readme.replace("\n    ", "\n")
    result = run_command("-", input: first_example)
    expect result.exit_code == 0 and shown.contains(first_example)
    expect shown.contains("$ tmp/main examples/first.txt\n{result.stdout}\n")
  })
}

test "other faults don't change those outcomes" with scenarios {
  with_tool(() => {
    for options in [no_faults, "--seed 2 --crashes 9", "--seed 3 --loss 30 --repeat 50"] {
      expect run_command("provisioning {options}").stdout.starts_with(provisioning_outcomes)
    }
  })
}

test "a cancel is reported, whether or not it's in time" with scenarios {
  with_tool(() => {
    expect run_command("mutual --delay 5000").stdout.contains("platform  unwound  it was canceled")
    expect run_command("mutual {no_faults}").stdout
      .contains("platform  finished  a cancel came after its last step, too late")
  })
}

test "a trace lists each event before the report" with scenarios {
  input = """
    service s
    service t
    existing network spare on s
    workflow network on s
      create network lan on s
      wait 100
      fail
    workflow app on t
      create server web on t using lan
    cancel app at 200
    crash t at 50 for 70
    """

  // The eviction is sent again at 118 ms, while t is still down, and then at 123 ms.
  expected = """
    Timeline
      0 ms    s  creates lan
      0 ms    s  records that web uses lan
      0 ms    t  creates web on lan
      0 ms    t  has run every step of app
      50 ms   t  crashes
      100 ms  s  begins to unwind network: it failed
      100 ms  s  closes lan to new users
      120 ms  t  restarts
      123 ms  s  records that web uses spare
      123 ms  t  moves web from lan to spare
      123 ms  t  finishes app
      123 ms  s  records that web has left lan
      123 ms  s  removes lan
      123 ms  s  has unwound network
      200 ms  t  refuses to cancel app: it's too late

    Workflows
    """

  with_tool(() => {
    expect run_command("- --trace {no_faults}", input: input).stdout.first_bytes(expected.size)
      == expected
  })
}

test "a trace follows a cancel from the provider to its dependent, and back" with scenarios {
  input = """
    service net
    workflow network on net
      create network lan on net
      wait 5000
    workflow shop on net
      wait 100
      create server web on net using lan  # There's no other network.
    cancel network at 2000
    """

  expected = """
    Timeline
      0 ms     net  creates lan
      100 ms   net  records that web uses lan
      100 ms   net  creates web on lan
      100 ms   net  has run every step of shop
      2000 ms  net  begins to unwind network: it was canceled
      2000 ms  net  closes lan to new users
      2000 ms  net  begins to unwind shop: web needed lan, which network withdrew, and no other network could stand in
      2000 ms  net  closes web to new users
      2000 ms  net  removes web
      2000 ms  net  has unwound shop
      2000 ms  net  records that web has left lan
      2000 ms  net  removes lan
      2000 ms  net  has unwound network

    Workflows
      network  unwound  it was canceled
      shop     unwound  web needed lan, which network withdrew, and no other network could stand in

    Removed, in this order
      web  server   on net
      lan  network  on net
    """

  expect_quiet_report(input, expected, "--trace")
}

test "many runs are counted, and agree with the same seeds run one at a time" with scenarios {
  with_tool(() => {
    reports = List.filled_by(9, at => run_command("mutual --seed {5 + at}").stdout)
    finished = reports.count(text => text.contains("platform  finished"))
    expect 0 < finished < 9

    expected = """
      Outcomes of 9 runs
        workflow  finished  rescued  unwound
        platform  {finished}         0        {9 - finished}
        app       {finished}         0        {9 - finished}

      Every rule held.
      """

    expect run_command("mutual --seed 5 --runs 9") == CommandResult { stdout: "{expected}\n" }
  })
}

test "a script may come from standard input, and its names can't control the terminal"
    with scenarios {
  with_tool(() => {
    output = run_command("-", input: "\u{feff}service s\r\nworkflow w\u{1b}c on s").stdout
    expect output.starts_with("Workflows\n  w\u{fffd}c  finished\n")
  })
}

test "a missing or wrong script, or a wrong option, is refused" with scenarios {
  with_tool(() => {
    write_file("binary", [u8(255)])
    expect run_command("absent") == refusal("\"absent\": no such file or folder")
    expect run_command("binary") == refusal("the script isn't UTF-8")
    expect run_command("-", input: "\nwait") == refusal("line 2: expected 'wait MS'")
    expect run_command("mutual --loss 100") == refusal("--loss must be 0 to 99 (see --help)")
    expect run_command("mutual --runs 0") == refusal("--runs must be at least 1 (see --help)")
    expect run_command("mutual --runs 2 --trace")
      == refusal("--trace shows one run, so it can't go with --runs (see --help)")
  })
}

test "a script whose steps wait for each other is refused" with scenarios {
  input = """
    service net
    workflow shop on net
      create server web on net using db
    workflow data on net
      create database db on net using web
    """

  with_tool(() => {
    expect run_command("-", input: input)
      == refusal("line 3: 'web' waits for itself: web -> db -> web")
  })
}

test "a trace of many runs is refused" with scenarios {
  with_tool(() => {
    expect run_command("- --trace --runs 10", input: "service net\nworkflow shop on net\n")
      == refusal("--trace shows one run, so it can't go with --runs (see --help)")
  })
}

test "the help gives one lower limit for --runs" with scenarios {
  with_tool(() => {
    help = run_command("--help").stdout.lines().first_where(line => line.contains("--runs N"))
    expect help is some(line) and line.ends_with("count the outcomes (at least 1)")
  })
}

test "a run stops at a broken rule, and says which" {
  answer = run_once(misleading_plan(), Faults {}, 1, is_traced: false)
  expect answer.breach == "a workflow was unwound although a substitute was open"
  expect answer.text.contains("app      unsettled")
}

test "many runs stop at a broken rule, and name its seed" {
  expect run_many(misleading_plan(), Faults {}, 7, 3).breach
    == "a workflow was unwound although a substitute was open, with --seed 7"
}
