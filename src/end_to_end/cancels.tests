// Rule 8: a cancel unwinds a workflow that's running or waiting, even in an outage. Cancels in a
// loop of workflows are in finishing.tests.
import server/scenarios
import ../main { expect_every_time, expect_quiet_report, expect_report }

const canceled = "unwound   it was canceled"

// In these, `app` shares its service with an unrelated workflow, and is canceled in an outage.
fn expect_ending(steps: Str, crash_at: Int, ending: Str) {
  input = """
    service compute
    workflow other on compute
      wait 100
    workflow app on compute
      {steps}
    cancel app at 1000
    crash compute at {crash_at} for 6000
    """

  traffic = "0 packets sent: 0 lost, 0 repeated, 0 out of order. 1 crash."
  expect_report(
    "--crashes 0",
    input,
    "Workflows\n  other  finished\n  app    {ending}\n\n{traffic}",
  )
}

test "a cancel counts from its own time, though its service is down" with scenarios {
  expect_ending("wait 5000", crash_at: 900, canceled)
}

test "a wait that runs out in an outage isn't done until the restart" with scenarios {
  expect_ending("wait 500", crash_at: 300, canceled)
}

test "a workflow that was canceled in an outage begins no further step" with scenarios {
  expect_ending(
    "wait 5000\n{each("create bucket logs on compute", "fail")}",
    crash_at: 900,
    canceled,
  )
}

test "a cancel in an outage is too late if the workflow finished before it" with scenarios {
  expect_ending("wait 500", crash_at: 900, "finished  a cancel came after its last step, too late")
}

test "no seed loses a cancel, to the script's crash or to random ones" with scenarios {
  (options, rest) = each(
    ("", "wait 5000\ncancel app at 1000\ncrash compute at 900 for 6000"),
    ("--crashes 10", "wait 100\ncancel app at 90"),
  )

  input = "service net\nservice compute\nworkflow app on compute\ncreate server web on net\n{rest}"
  expect_every_time(input, [("app", :unwound)], options)
}

test "a cancel in an outage rescues or unwinds dependents as usual" with scenarios {
  input = """
    service net
    service compute
    existing network spare on net
    workflow network on net
      create network lan on compute
      create volume disk on compute
      wait 3000
    workflow shop on compute
      create server web on compute using lan
    workflow database on compute
      create database db on compute using disk
    workflow logging on net
      create bucket logs on compute
    cancel network at 2000
    crash net at 1900 for 3000
    """

  expect_every_time(input, [
    ("network", :unwound),
    ("shop", :rescued),
    ("database", :unwound),
    ("logging", :finished),
  ])
}

test "a cancel unwinds a workflow that's only waiting" with scenarios {
  input = """
    service net
    workflow network on net
      create network lan on net
      wait 600000
    workflow shop on net
      create server web on net using lan
    cancel shop at 30000
    """

  expected = """
    Workflows
      network  finished
      shop     unwound   it was canceled

    Removed, in this order
      web  server  on net

    Still standing
      lan  network  on net
    """

  expect_quiet_report(input, expected)
}

test "the users of a canceled, waiting workflow are rescued or unwound" with scenarios {
  input = """
    service net
    existing server standby on net
    workflow network on net
      create network lan on net
      wait 600000
    workflow shop on net
      create server web on net using lan
      create database db on net using web
    workflow storefront on net
      create balancer front on net using web
    workflow reports on net
      create job nightly on net using db
    workflow office on net
      create printer press on net using lan
    cancel shop at 30000
    """

  expected = """
    Workflows
      network     finished
      shop        unwound   it was canceled
      storefront  rescued   front uses standby in place of web, which shop withdrew
      reports     unwound   nightly needed db, which shop withdrew, and no other database could stand in
      office      finished

    Removed, in this order
      nightly  job       on net
      db       database  on net
      web      server    on net

    Still standing
      standby  server    on net
      lan      network   on net
      front    balancer  on net  using standby
      press    printer   on net  using lan
    """

  expect_quiet_report(input, expected)
}

test "a waiting workflow is canceled though its users come first in the script" with scenarios {
  input = """
    service net
    service compute
    service storage
    existing server standby on storage
    workflow storefront on net
      create balancer front on net using web
    workflow reports on storage
      create job nightly on compute using db
    workflow shop on compute
      create server web on compute using lan
      create database db on storage using web
    workflow network on net
      create network lan on net
      wait 600000
    cancel shop at 30000
    """

  expect_every_time(input, [
    ("storefront", :rescued),
    ("reports", :unwound),
    ("shop", :unwound),
    ("network", :finished),
  ])
}

test "a cancel in an outage counts for a waiting workflow that couldn't finish in it"
    with scenarios {
  input = """
    service net
    service compute
    workflow network on net
      create network lan on net
      wait 40000
    workflow shop on compute
      create server web on compute using lan
    workflow office on compute
      create server mail on compute using lan
    workflow partners on compute
      create server api on compute using lan
    cancel shop at 30000
    cancel office at 60000
    cancel partners at 200000
    crash compute at 20000 for 60000
    """

  expect_every_time(input, [
    ("network", :finished),
    ("shop", :unwound),
    ("office", :unwound),
    ("partners", :finished),
  ])
}

test "only the first cancel counts, and none after a finish or another reason" with scenarios {
  input = """
    service net
    workflow network on net
      create network lan on net
      wait 20000
    workflow storage on net
      create volume disk on net
      wait 15000
      fail
    workflow shop on net
      create server web on net using lan
    workflow office on net
      create server mail on net using lan
    workflow data on net
      create database db on net using disk
    cancel shop at 30000
    cancel shop at 10000
    cancel office at 30000
    cancel data at 30000
    """

  expected = """
    Workflows
      network  finished
      storage  unwound   it failed
      shop     unwound   it was canceled
      office   finished  a cancel came after its last step, too late
      data     unwound   db needed disk, which storage withdrew, and no other volume could stand in

    Removed, in this order
      web   server    on net
      db    database  on net
      disk  volume    on net

    Still standing
      lan   network  on net
      mail  server   on net  using lan
    """

  expect_quiet_report(input, expected)
}

// With some seeds, `upper` crashes before it hears that `top` has left `mid`. Then `low` moves onto
// `top`, which can only go once `low` has, and `low` only once nothing holds `mid`.
test "a workflow that's canceled just after a move doesn't hold up the rest for ever"
    with scenarios {
  input = """
    service s
    service t
    existing tunnel spare on s
    workflow base on s
      create proxy root on s
      wait 3000
      fail
    workflow lower on s
      create proxy low on s using root
    workflow middle on s
      create tunnel mid on s using low
      wait 9000
    workflow upper on t
      create proxy top on s using mid
      wait 9000
    cancel middle at 1000
    crash t at 1040 for 5000
    cancel upper at 4000
    """

  expect_every_time(input, [
    ("base", :unwound),
    ("lower", :unwound),
    ("middle", :unwound),
    ("upper", :unwound),
  ])
}
