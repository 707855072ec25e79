// Rules 6, 8 and 12: who finishes first in a loop of workflows, and when that makes a cancel too
// late.
import server/scenarios { run_command }
import ../main { expect_every_time, no_faults, with_tool }
import ../report { Outcome }

// `shop` and `office` rely on each other, and can finish once `network` has, at 40000 ms. Only
// `office` is on `edge`.
fn loop_script(is_shop_first: Bool, rest: Str) -> Text {
  shop = "workflow shop on net\ncreate server web on net using lan\ncreate job sync on net using db"
  office = "workflow office on edge\ncreate database db on net using web"
  """
    service net
    service edge
    workflow network on net
      create network lan on net
      wait 40000
    {if is_shop_first { "{shop}\n{office}" } else { "{office}\n{shop}" }}
    {rest}
    """
}

// The timeline's lines about the ends of `shop` and `office`, and the report's, with single spaces.
fn expect_loop_ending(rest: Str, expected: [Text]) {
  with_tool(() => {
    output =
      run_command("- --trace {no_faults}", input: loop_script(each(true, false), rest)).stdout
    lines = output.lines().map(line => line.words().list().join(" "))
    about_loop = lines.filter(line => line.contains("shop") or line.contains("office"))
    expect about_loop.filter(line => line.contains("cancel") or line.contains("finishes")).sorted()
      == expected.sorted()
    expect output.ends_with("Every rule held.\n")
  })
}

test "a fleet finishes though it's listed below the sites that use it" with scenarios {
  input = """
    service a
    service b
    workflow net0 on a
      create network lan0 on a
      wait 600000
    workflow net1 on a
      create network lan1 on a
      wait 600100
    workflow net2 on a
      create network lan2 on a
      wait 600200
    workflow site0 on a
      create app x0 on a using r0
    workflow site1 on a
      create app x1 on a using r1
    workflow site2 on a
      create app x2 on a using r2
    workflow fleet on b
      create server r0 on b using lan0
      create server r1 on b using lan1
      create server r2 on b using lan2
    """

  names: List<Str> = ["net0", "net1", "net2", "site0", "site1", "site2", "fleet"]
  expect_every_time(input, names.map(name => (name, Outcome.finished)))
}

test "late cancels leave a hub and its servers finished" with scenarios {
  input = """
    service a
    service b
    workflow hub on a
      create network lan on a
      create balancer lb on a using r0 r1 r2
    workflow w0 on b
      create server r0 on b using lan
    workflow w1 on b
      create server r1 on b using lan
    workflow w2 on b
      create server r2 on b using lan
    cancel w0 at 600000
    cancel w1 at 600000
    cancel w2 at 600000
    """

  names: List<Str> = ["hub", "w0", "w1", "w2"]
  expect_every_time(input, names.map(name => (name, Outcome.finished)))
}

test "a cancel in a loop counts through an outage, whichever comes first in the script"
    with scenarios {
  is_shop_first = each(true, false)
  (first, second) = if is_shop_first { ("shop", "office") } else { ("office", "shop") }
  input = loop_script(is_shop_first, "crash edge at 20000 for 60000\ncancel office at 60000")
  expect_every_time(input, [("network", :finished), (first, :unwound), (second, :unwound)])
}

// After the outage, what `shop` has said is next sent at 89354 ms.
test "a cancel is too late once a workflow in a loop with its own has finished" with scenarios {
  expect_loop_ending(
    "crash edge at 20000 for 60000\ncancel shop at 50000\ncancel office at 60000",
    [
      "40000 ms net finishes shop",
      "50000 ms net refuses to cancel shop: it's too late",
      "80000 ms edge holds the cancel of office until it hears whether a dependent has finished",
      "89354 ms edge refuses to cancel office: it's too late",
      "89354 ms edge finishes office",
      "shop finished a cancel came after its last step, too late",
      "office finished a cancel came after its last step, too late",
    ],
  )
}

test "a cancel in a loop waits to hear that the others haven't finished" with scenarios {
  expect_loop_ending("crash net at 20000 for 60000\ncancel shop at 25000\ncancel office at 30000", [
    "30000 ms edge holds the cancel of office until it hears whether a dependent has finished",
    "80000 ms net begins to unwind shop: it was canceled",
    "80000 ms edge begins to unwind office: it was canceled",
    "shop unwound it was canceled",
    "office unwound it was canceled",
  ])
}

// Two rescues put `alpha` and `beta` on each other. `alpha` is down when they could finish.
test "of a loop whose cancels tie, the first by name goes first, in either order" with scenarios {
  alpha = "workflow alpha on sa\ncreate volume adisk on sc\ncreate server aweb on sc using lan"
  beta = "workflow beta on sb\ncreate network bnet on sc\ncreate database bdb on sc using disk key"
  is_alpha_first = each(true, false)
  input = """
    service sa
    service sb
    service sc
    workflow old on sc
      create network lan on sc
      create volume disk on sc
      wait 1000
      fail
    workflow slow on sc
      create secret key on sc
      wait 4000
    {if is_alpha_first { "{alpha}\n{beta}" } else { "{beta}\n{alpha}" }}
    crash sa at 3000 for 10000
    cancel alpha at 6000
    cancel beta at 6000
    """

  (first, second) = if is_alpha_first { ("alpha", "beta") } else { ("beta", "alpha") }
  expect_every_time(input, [
    ("old", :unwound),
    ("slow", :finished),
    (first, :unwound),
    (second, :unwound),
  ])
}

test "names break a tie of cancels byte by byte" with scenarios {
  input = """
    service net
    service edge
    workflow network on net
      create network lan on net
      wait 40000
    workflow w2 on edge
      create database db on net using web
    workflow w10 on net
      create server web on net using lan
      create job sync on net using db
    workflow alpha on net
      create mailer post on net using lan
      create monitor probe on net using logs
    workflow Zeta on edge
      create bucket logs on net using post
    crash edge at 20000 for 60000
    cancel w2 at 50000
    cancel w10 at 50000
    cancel alpha at 50000
    cancel Zeta at 50000
    """

  expect_every_time(input, [
    ("network", :finished),
    ("w2", :finished),
    ("w10", :finished),
    ("alpha", :unwound),
    ("Zeta", :unwound),
  ])
}
