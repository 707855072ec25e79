// Rule 11: a substitute has every tag of what the step names.
import server/scenarios { run_command }
import ../main { expect_quiet_report, refusal, with_tool }

test "a substitute has every tag of what was named, and a reason gives those tags" with scenarios {
  input = """
    service net
    existing network far on net
    existing network lab on net
    existing network near on net
    existing volume tape on net
    tag far us prod
    tag lab eu
    tag near prod fast eu
    tag tape eu
    workflow network on net
      create network lan on net
      tag lan eu prod
      wait 10000
      fail
    workflow storage on net
      create volume disk on net
      tag disk ssd
      wait 20000
      fail
    workflow shop on net
      create server web on net using lan
    workflow data on net
      create database db on net using disk
    tag disk eu ssd
    """

  expected = """
    Workflows
      network  unwound  it failed
      storage  unwound  it failed
      shop     rescued  web uses near in place of lan, which network withdrew
      data     unwound  db needed disk, which storage withdrew, and no other volume tagged ssd, eu could stand in

    Removed, in this order
      lan   network   on net
      db    database  on net
      disk  volume    on net

    Still standing
      far   network  on net
      lab   network  on net
      near  network  on net
      tape  volume   on net
      web   server   on net  using near
    """

  expect_quiet_report(input, expected)
}

test "after a rescue, a reason still gives the tags of what the step names" with scenarios {
  input = """
    service net
    existing network far on net
    workflow network on net
      create network lan on net
      wait 10000
      fail
    workflow backup on net
      create network spare on net
      wait 20000
      fail
    workflow slow on net
      wait {each(0, 30000)}
      create volume disk on net
    workflow shop on net
      create server web on net using lan disk
    tag lan eu
    tag spare fast eu
    """

  reason = "web needed spare, which backup withdrew, and no other network tagged eu could stand in"
  with_tool(() => {
    expect run_command("-", input: input).stdout.contains("shop     unwound   {reason}\n")
  })
}

test "what exists from the start is offered first, and tags match letter for letter"
    with scenarios {
  input = """
    service net
    workflow backup on net
      create network built on net
    existing network shouting on net
    existing network spare on net
    workflow first on net
      create network lan on net
      wait 10000
      fail
    workflow second on net
      create network wan on net
      wait 20000
      fail
    workflow shop on net
      create server web on net using lan wan
    tag lan eu
    tag wan eu
    tag built eu
    tag shouting EU
    tag spare eu
    """

  expected = """
    Workflows
      backup  finished
      first   unwound   it failed
      second  unwound   it failed
      shop    rescued   web uses spare in place of lan, which first withdrew; web uses built in place of wan, which second withdrew

    Removed, in this order
      lan  network  on net
      wan  network  on net

    Still standing
      built     network  on net
      shouting  network  on net
      spare     network  on net
      web       server   on net  using spare, built
    """

  expect_quiet_report(input, expected)
}

test "a tag for an unknown resource is refused" with scenarios {
  input = "service net\nexisting network spare on net\ntag spare eu\ntag sparse prod\n"
  with_tool(() => {
    expect run_command("-", input: input) == refusal("line 4: there's no resource named 'sparse'")
  })
}
