// Rules 3 and 5: which resources can stand in for one that's withdrawn.
import server/scenarios { run_command }
import ../main { expect_every_time, expect_quiet_report, with_tool }

// A step that never runs, and shares no resource with the others, but closes a loop of kinds.
const lab = "workflow lab on t\nfail\ncreate server box on t\ncreate vpc nested on t using box"

// `shop` loses `lan`. Each of these tests adds another network, which owes nothing to `web`.
fn expect_rescue_by_spare(others: Str) {
  input = """
    service s
    service t
    workflow network on s
      create network lan on s
      wait 5000
      fail
    workflow shop on t
      create server web on t using lan
    {others}
    """

  with_tool(() => {
    expect run_command("-", input: input).stdout
      .contains("rescued   web uses spare in place of lan, which network withdrew")
  })
}

// `lab` shares nothing with the others, but closes a loop of kinds.
fn shop_beside_lab(service: Str, first_step: Str) -> Text {
  """
    service net
    service compute
    workflow network on net
      create network lan on net
      wait 10000
      fail
    workflow backup on net
      create vpc cloud on net
      create network spare on net using cloud
      wait 60000
    workflow shop on {service}
      {first_step}
      create server web on {service} using lan
    workflow lab on {service}
      create server box on {service}
      create vpc sandbox on net using box
    """
}

test "a step whose resource is never created looks for a substitute" with scenarios {
  input = """
    service net
    existing network spare on net
    workflow network on net
      wait 1000
      fail
      create network lan on net
    workflow shop on net
      create server web on net using lan
    """

  expected = """
    Workflows
      network  unwound  it failed
      shop     rescued  web uses spare in place of lan, which network withdrew

    Still standing
      spare  network  on net
      web    server   on net  using spare
    """

  expect_quiet_report(input, expected)
}

test "a network on a server that's there from the start can rescue another server" with scenarios {
  expect_rescue_by_spare("""
    existing server gateway on s
    workflow tunnel on t
      create network spare on s using gateway
      wait {each(0, 9000)}
    """)
}

test "a finished workflow's network can rescue a server, whatever it rests on" with scenarios {
  expect_rescue_by_spare("""
    workflow tunnel on t
      create server gateway on s
      create network spare on s using gateway
    """)
}

test "an unrelated workflow doesn't stop a rescue by a finished one" with scenarios {
  expect_rescue_by_spare("""
    workflow backup on t
      create vpc cloud on s
      create network spare on s using cloud
    {each("", lab)}
    """)
}

test "an unfinished, sound network stands in, before or after its user is created" with scenarios {
  expect_every_time(shop_beside_lab("compute", each("", "wait 20000")), [
    ("network", :unwound),
    ("backup", :finished),
    ("shop", :rescued),
    ("lab", :finished),
  ])
}

test "a rescue by a taller resource is reported like any other" with scenarios {
  expected = """
    Workflows
      network  unwound   it failed
      backup   finished
      shop     rescued   web uses spare in place of lan, which network withdrew
      lab      finished

    Removed, in this order
      lan  network  on net

    Still standing
      cloud    vpc      on net
      spare    network  on net  using cloud
      web      server   on net  using spare
      box      server   on net
      sandbox  vpc      on net  using box
    """

  expect_quiet_report(shop_beside_lab("net", ""), expected)
}

test "a sound proxy stands in, though it rests on one that its user names" with scenarios {
  input = """
    service net
    workflow first on net
      create proxy gone on net
      wait 10000
      fail
    workflow second on net
      create proxy root on net
      create proxy tall on net using root
      wait 60000
    workflow shop on net
      create proxy front on net using gone root
    """

  expected = """
    Workflows
      first   unwound   it failed
      second  finished
      shop    rescued   front uses tall in place of gone, which first withdrew

    Removed, in this order
      gone  proxy  on net

    Still standing
      root   proxy  on net
      tall   proxy  on net  using root
      front  proxy  on net  using tall, root
    """

  expect_quiet_report(input, expected)
}

test "a lower resource stands in while it's being rescued itself" with scenarios {
  input = """
    service net
    service compute
    existing vpc backbone on compute
    workflow network on net
      create vpc cloud on net
      create network lan on net using cloud
      wait 10000
      fail
    workflow backup on net
      create network spare on net using cloud
    workflow shop on compute
      create server web on compute using lan
    workflow lab on compute
      create server box on compute
      create vpc sandbox on net using box
    """

  expect_every_time(input, [
    ("network", :unwound),
    ("backup", :rescued),
    ("shop", :rescued),
    ("lab", :finished),
  ])
}
