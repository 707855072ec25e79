// Rule 10: how the places on a limited resource are kept, taken, freed and reported.
import server/scenarios { run_command }
import ../main { expect_every_time, expect_quiet_report, no_faults, refusal, with_tool }

// `front` loses `gone`. Every other proxy is full, and `sibling` has lost `gone` too.
fn expect_blame(others: Str, ending: Str) {
  input = """
    service net
    service edge
    workflow first on net
      create proxy gone on net
      wait 10000
      fail
    workflow shop on edge
      create proxy front on edge using gone
      create proxy sibling on net using gone
    limit front to 0
    limit sibling to 0
    {others}
    """

  with_tool(() => {
    expect run_command("- --seed {each(1..=5)}", input: input).stdout
      .contains("and no other proxy could stand in{ending}\n")
  })
}

test "a place is kept for a step that names the resource, however late it runs" with scenarios {
  input = """
    service net
    service compute
    existing network spare on net
    limit spare to 1
    workflow network on net
      create network lan on net
      wait 10000
      fail
    workflow shop on compute
      create server web on compute using lan
    workflow late on compute
      wait 60000
      create server batch on compute using spare
    """

  expect_every_time(input, [("network", :unwound), ("shop", :unwound), ("late", :finished)])
}

test "a place is kept for a step that comes after a fail, until the failure" with scenarios {
  input = """
    service net
    service compute
    existing network spare on net
    limit spare to 1
    workflow trial on compute
      wait 60000
      fail
      create server draft on compute using spare
    workflow first on net
      create network lan on net
      wait 30000
      fail
    workflow second on net
      wait 70000
      create network wan on net
      wait 20000
      fail
    workflow shop on compute
      create server web on compute using lan
    workflow office on compute
      create server mail on compute using wan
    """

  expect_every_time(input, [
    ("trial", :unwound),
    ("first", :unwound),
    ("second", :unwound),
    ("shop", :unwound),
    ("office", :rescued),
  ])
}

test "an unwound workflow's place comes free, whether it was kept, asked for or taken"
    with scenarios {
  input = """
    service net
    service compute
    service edge
    existing network spare on edge
    limit spare to 3
    workflow network on net
      create network lan on net
      wait 120000
      fail
    workflow quitter on compute
      wait 5000
      create server draft on compute using spare
    workflow hasty on compute
      create server sketch on net using spare
      wait 5000
    workflow tester on net
      create server trial on compute using spare
      fail
    workflow shop on compute
      create server web on compute using lan
    workflow office on edge
      create server mail on net using lan
    workflow partners on net
      create server api on edge using lan
    cancel quitter at 1000
    cancel hasty at 5
    crash edge at 900 for 2000
    """

  expect_every_time(input, [
    ("network", :unwound),
    ("quitter", :unwound),
    ("hasty", :unwound),
    ("tester", :unwound),
    ("shop", :rescued),
    ("office", :rescued),
    ("partners", :rescued),
  ])
}

// If `draft` were lent `spare`, it couldn't hand it back until after the outage.
test "a step that was undone while it waited for a resource takes no place on it" with scenarios {
  input = """
    service net
    service compute
    workflow backup on net
      wait 2000
      create network spare on net
    limit spare to 1
    workflow quitter on compute
      create server draft on compute using spare
    cancel quitter at 1000
    crash compute at 1500 for 9000
    workflow network on net
      create network lan on net
      wait 3000
      fail
    workflow shop on net
      create server web on net using lan
    """

  with_tool(() => {
    output = run_command("- --trace {no_faults}", input: input).stdout
    expect output.contains("1000 ms   net      frees the place on spare that it kept for draft\n")
    expect output.contains("rescued   web uses spare in place of lan")
  })
}

test "canceling a rescued workflow frees the place that it took" with scenarios {
  input = """
    service net
    existing network spare on net
    limit spare to 1
    workflow storage on net
      create volume disk on net
      wait 600000
    workflow network on net
      create network lan1 on net
      tag lan1 old
      wait 10000
      fail
    workflow transit on net
      create network lan2 on net
      tag lan2 new
      wait 50000
      fail
    tag spare old new
    workflow trial on net
      create server draft on net using lan1 disk
    workflow shop on net
      create server web on net using lan2
    cancel trial at 30000
    """

  expected = """
    Workflows
      storage  finished
      network  unwound   it failed
      transit  unwound   it failed
      trial    unwound   it was canceled
      shop     rescued   web uses spare in place of lan2, which transit withdrew

    Removed, in this order
      lan1   network  on net
      draft  server   on net
      lan2   network  on net

    Still standing
      spare  network  on net
      disk   volume   on net
      web    server   on net  using spare

    Places
      spare  1 of 1 taken
    """

  expect_quiet_report(input, expected)
}

test "canceling a workflow in the middle of its rescue leaves no place taken" with scenarios {
  input = """
    service net
    service compute
    service edge
    existing network spare on edge
    limit spare to 1
    workflow network on net
      create network lan on net
      wait 20000
      fail
    workflow transit on net
      wait 100000
      create network wan on net
      wait 20000
      fail
    workflow trial on compute
      create server draft on compute using lan
    workflow shop on compute
      create server web on compute using wan
    crash edge at 19000 for 40000
    cancel trial at 30000
    """

  expect_every_time(input, [
    ("network", :unwound),
    ("transit", :unwound),
    ("trial", :unwound),
    ("shop", :rescued),
  ])
}

test "a workflow whose cancel is held keeps its places" with scenarios {
  input = """
    service sa
    service sb
    existing queue pool on sb
    limit pool to 1
    workflow alpha on sa
      create volume adisk on sb
      create server aweb on sb using bnet key
    workflow beta on sb
      create network bnet on sb
      create database bdb on sb using adisk pool
    workflow slow on sb
      create secret key on sb
      wait 40000
    workflow broker on sb
      create queue q on sb
      wait 80000
      fail
    workflow mail on sb
      create job k on sb using q
    crash sa at 30000 for 100000
    cancel alpha at 60000
    cancel beta at 60000
    """

  expect_every_time(input, [
    ("alpha", :unwound),
    ("beta", :unwound),
    ("slow", :finished),
    ("broker", :unwound),
    ("mail", :unwound),
  ])
}

test "a rescue that loses the race for a place searches on" with scenarios {
  input = """
    service net
    service compute
    service edge
    workflow first on net
      create proxy gone on net
      tag gone public
      wait 30000
      fail
    workflow second on edge
      create proxy root on edge
      create proxy small on net using root
      create proxy large on edge using root
      wait 120000
    tag small public
    tag large public
    limit small to 1
    limit large to 2
    workflow shop on compute
      create proxy front on compute using gone
    workflow office on edge
      create proxy mail on edge using gone
    workflow partners on net
      create proxy api on net using gone
    crash edge at 30100 for 500
    """

  expect_every_time(input, [
    ("first", :unwound),
    ("second", :finished),
    ("shop", :rescued),
    ("office", :rescued),
    ("partners", :rescued),
  ])
}

test "rescues take the free places in order, and a reason names the first that was full"
    with scenarios {
  input = """
    service net
    existing network spare on net
    existing network reserve on net
    limit reserve to 1
    limit spare to 2
    workflow watch on net
      create monitor probe on net using spare
    workflow first on net
      create network lan1 on net
      wait 10000
      fail
    workflow second on net
      create network lan2 on net
      limit lan2 to 1
      wait 20000
      fail
    workflow third on net
      create network lan3 on net
      limit lan3 to 1
      wait 30000
      fail
    workflow shop on net
      create server web on net using lan1
    workflow office on net
      create server mail on net using lan2
    workflow partners on net
      create server api on net using lan3
    """

  expected = """
    Workflows
      watch     finished
      first     unwound   it failed
      second    unwound   it failed
      third     unwound   it failed
      shop      rescued   web uses spare in place of lan1, which first withdrew
      office    rescued   mail uses reserve in place of lan2, which second withdrew
      partners  unwound   api needed lan3, which third withdrew, and no other network could stand in (spare was full)

    Removed, in this order
      lan1  network  on net
      lan2  network  on net
      api   server   on net
      lan3  network  on net

    Still standing
      spare    network  on net
      reserve  network  on net
      probe    monitor  on net  using spare
      web      server   on net  using spare
      mail     server   on net  using reserve

    Places
      spare    2 of 2 taken
      reserve  1 of 1 taken
    """

  expect_quiet_report(input, expected)
}

test "a second rescue needs only the named tags, and a step that's yet to run needs a place"
    with scenarios {
  input = """
    service net
    existing network far on net
    limit far to 0
    workflow network on net
      create network lan on net
      tag lan eu
      wait 10000
      fail
    workflow backup on net
      create network spare on net
      tag spare eu fast
      wait 20000
      fail
    workflow fallback on net
      create network last on net
      tag last eu prod
      limit last to 1
    workflow transit on net
      create network wan on net
      tag wan eu prod
      wait 30000
      fail
    workflow shop on net
      create server web on net using lan
    workflow partners on net
      wait 40000
      create server api on net using wan
    existing volume pool on net
    limit pool to 5000
    """

  expected = """
    Workflows
      network   unwound   it failed
      backup    unwound   it failed
      fallback  finished
      transit   unwound   it failed
      shop      rescued   web uses last in place of lan, which network withdrew
      partners  unwound   api needed wan, which transit withdrew, and no other network tagged eu, prod could stand in (last was full)

    Removed, in this order
      lan    network  on net
      spare  network  on net
      wan    network  on net

    Still standing
      far   network  on net
      last  network  on net
      web   server   on net  using last
      pool  volume   on net

    Places
      far   0 of 0 taken
      last  1 of 1 taken
      pool  0 of 5,000 taken
    """

  expect_quiet_report(input, expected)
}

test "a reason doesn't blame a full resource that couldn't have stood in anyway" with scenarios {
  expect_blame("", "")
}

test "a reason names the first that was full, whichever service has it" with scenarios {
  others = """
    existing proxy ground on edge
    workflow second on net
      create proxy root on edge
      create proxy tall on net using root
      create proxy later on net
      wait 60000
    limit ground to 0
    limit root to 1
    limit tall to 0
    limit later to 0
    """

  expect_blame(others, " (tall was full)")
}

test "a rescue that loses every race names the first place that it lost" with scenarios {
  input = """
    service net
    workflow first on net
      create proxy gone on net
      wait 30000
      fail
    workflow second on net
      create proxy root on net
      create proxy small on net using root
      create proxy large on net using root
      wait 120000
    limit small to 1
    limit large to 1
    workflow shop on net
      create proxy front on net using gone root
      create proxy mail on net using gone root
      create proxy api on net using gone root
    tag gone public
    tag small public
    tag large public
    """

  with_tool(() => {
    expect run_command("- --crashes 0", input: input).stdout
      .contains("and no other proxy tagged public could stand in (small was full)\n")
  })
}

test "the report counts the places taken on each limited resource that's standing" with scenarios {
  input = """
    service net
    workflow network on net
      create network lan on net
      limit lan to 1
      fail
    existing network tiny on net
    existing network spare on net
    workflow shop on net
      create server web on net using lan
    limit spare to 4294967295
    limit tiny to 0
    """

  places = "\n\nPlaces\n  tiny   0 of 0 taken\n  spare  1 of 4,294,967,295 taken\n\n0 packets"
  with_tool(() => {
    expect run_command("-", input: input).stdout.contains("using spare{places}")
  })
}

test "a limit below the number of steps that name the resource is refused" with scenarios {
  input = """
    service net
    existing network spare on net
    limit spare to 1
    workflow shop on net
      create server web on net using spare
    workflow office on net
      create server mail on net using spare
    """

  with_tool(() => {
    expect run_command("-", input: input)
      == refusal("line 3: 'spare' is named by 2 steps, so its limit can't be 1")
  })
}
