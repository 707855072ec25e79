// The other tests lean on the audit, so these show that it notices each kind of wrong run. Each is
// a story about one of the scripts below, in the sentences that replay.tests lists.
import ./helpers { resource_named, workflow_named }
import ./replay { replay }
import ./script

// Most of the scripts begin like this, so these pieces of a story suit them all.
const first_and_second = """
  service s
  workflow first on s
    create network lan on s
    fail
  workflow second on s
    create server web on s using lan
  """

const built = "create lan; lend lan to web; create web on lan; second waits"
const withdrawn = "first fails; close lan"
const stranded = "second is stranded as web lost lan"
const onto_spare = "lend spare to web; move web from lan to spare"

const example = script.parse("""
  {first_and_second}
  workflow third on s
    create network spare on s
    create volume disk on s
  """)

// Proxies rest on proxies here. `bare` has a shorter stack than `left`, and `right` doesn't.
const proxies = script.parse("""
  service s
  workflow first on s
    create proxy root on s
    fail
  workflow second on s
    create proxy left on s using root
  workflow third on s
    create proxy right on s using root
  workflow fourth on s
    create proxy bare on s
  """)

const right_built = "create root; lend root to right; create right on root"
const left_built = "lend root to left; create left on root"
const root_closed = "first fails; close root"

// `vpn` is taller than `web`.
const tunnel = script.parse("""
  {first_and_second}
  workflow third on s
    create vpc cloud on s using gateway
    create network vpn on s using cloud
  workflow fourth on s
    create server gateway on s
    fail
  existing server metal on s
  """)

const cloud_built = "{built}; create gateway; lend gateway to cloud; create cloud on gateway"
const vpn_built = "lend cloud to vpn; create vpn on cloud; third waits"
const gateway_closed = "fourth fails; close gateway"
const onto_metal = "lend metal to cloud; move cloud from gateway to metal"
const onto_vpn = "lend vpn to web; move web from lan to vpn"

const two_networks = script.parse("""
  service s
  workflow first on s
    create network lan on s
    fail
  workflow second on s
    create server web on s using lan wan
  existing network spare on s
  existing network wan on s
  """)

// The same, but `wan` is withdrawn along with `lan`.
fn both_lost() -> Plan {
  var plan = copy two_networks
  plan.resources[resource_named(two_networks, "wan")].owner = workflow_named(two_networks, "first")
  plan
}

fn tagged(tags: Str) -> Plan {
  script.parse("""
    {first_and_second}
    workflow third on s
      create network spare on s
      fail
    existing network last on s
    tag lan eu prod
    {tags}
    """)
}

const spare_built = "{built}; create spare"

// `spare` has one place, which is kept for `batch` if `is_kept`.
fn limited(is_kept: Bool) -> Plan {
  script.parse("""
    {first_and_second}
    existing network spare on s
    limit spare to 1
    workflow third on s
      create server batch on s {if is_kept { "using spare" } else { "" }}
    cancel third at 0
    """)
}

const taken = "lend spare to batch"
const left_again = "batch leaves spare"

const canceled_twice =
  script.parse("service s\nworkflow first on s\ncancel first at 300\ncancel first at 100")

fn timed(cancel_at: Time) -> Plan {
  script.parse("""
    service s
    workflow first on s
      create network lan on s
      fail
    workflow second on s
      wait 20
      wait 30
      create server web on s using lan
      create network spare on s
      wait 40
      fail
    cancel second at {cancel_at}
    """)
}

const lan_lent = "create lan; lend lan to web"

fn chain_with(rest: Str) -> Plan {
  script.parse("""
    service s
    workflow first on s
      create network lan on s
    workflow second on s
      create server web on s using lan
    workflow third on s
      create app blog on s using web
    {rest}
    """)
}

const chain_built = "{built}; lend web to blog; create blog on web; third waits"

// `first` and `second` rely on each other.
const looped = script.parse("""
  service s
  workflow first on s
    create network lan on s
    create monitor probe on s using web
  workflow second on s
    create server web on s using lan
  cancel second at 100
  """)

const loop_built =
  "{lan_lent}; create web on lan; lend web to probe; create probe on web; first waits; second waits"

test "a resource has to outlast its users, and accept no more while it's closing" {
  closing = "{built}; {withdrawn}"
  expect replay(example, "{closing}; remove lan") fails :removed_in_use
  expect replay(example, "{closing}; web leaves lan") fails :unrecorded_use
  expect replay(example, "{closing}; lend lan to disk") fails :lent_when_closed
}

test "a substitute has to be borrowed, and of the same kind" {
  before = "{built}; {withdrawn}; create spare"
  onto_disk = "create disk; lend disk to web; move web from lan to disk"
  expect replay(example, "{before}; move web from lan to spare") fails :unrecorded_use
  expect replay(example, "{before}; {onto_disk}") fails :incompatible
}

test "a substitute that was open before the failure can't be passed over" {
  expect replay(example, "{spare_built}; {withdrawn}; {stranded}") fails :substitute_ignored
  expect replay(example, "{built}; {withdrawn}; create spare; {stranded}") succeeds
}

test "where kinds form a loop, only a substitute with a shorter stack can't be passed over" {
  before = "{right_built}; {left_built}"
  ending = "{root_closed}; second is stranded as left lost root"
  expect replay(proxies, "{before}; {ending}") succeeds
  expect replay(proxies, "{before}; create bare; {ending}") fails :substitute_ignored
}

test "a resource can't move onto itself, or onto one that has come to rest on it" {
  with_left = "{right_built}; {left_built}; {root_closed}"
  without_left = "{right_built}; {root_closed}"
  left_on_right = "lend right to left; move left from root to right"
  right_on_left = "lend left to right; move right from root to left"
  left_on_left = "lend left to left; move left from root to left"
  made_on_right = "lend right to left; create left on right"
  expect replay(proxies, "{with_left}; {left_on_right}") succeeds
  expect replay(proxies, "{with_left}; {left_on_right}; {right_on_left}") fails :rests_on_itself
  expect replay(proxies, "{with_left}; {left_on_left}") fails :rests_on_itself
  expect replay(proxies, "{without_left}; {made_on_right}; {right_on_left}") fails :rests_on_itself

  borrowed = "create bare; lend bare to left"
  expect replay(proxies, "{with_left}; {borrowed}; move left from root to bare") succeeds
  expect replay(proxies, "{without_left}; {borrowed}; create left on bare") succeeds
}

test "a taller resource can't be passed over, unless something beneath it has been withdrawn" {
  ending = "{withdrawn}; {stranded}"
  expect replay(tunnel, "{cloud_built}; {vpn_built}; {ending}") fails :substitute_ignored
  expect replay(tunnel, "{cloud_built}; {vpn_built}; {gateway_closed}; {ending}") succeeds
  expect replay(tunnel, "{cloud_built}; {gateway_closed}; {vpn_built}; {ending}") succeeds
}

test "what rests on a rescued resource counts again from the next lull, whenever it was created" {
  rescued = match each(0..3) {
    0 => "{cloud_built}; {vpn_built}; {gateway_closed}; {onto_metal}"
    1 => "{cloud_built}; {gateway_closed}; {vpn_built}; {onto_metal}"
    else => "{cloud_built}; {gateway_closed}; {onto_metal}; {vpn_built}"
  }

  unrescued = "{cloud_built}; {vpn_built}; {gateway_closed}"
  ending = "{withdrawn}; lull; {stranded}"
  expect replay(tunnel, "{rescued}; lull; {ending}") fails :substitute_ignored
  expect replay(tunnel, "{rescued}; {ending}") succeeds
  expect replay(tunnel, "{unrescued}; lull; {ending}") succeeds
}

test "a resource can't move onto a lower one that rests on it through others" {
  before = "{cloud_built}; {vpn_built}; {withdrawn}; {onto_vpn}; {gateway_closed}"
  onto_web = "lend web to cloud; move cloud from gateway to web"
  expect replay(tunnel, "{before}; {onto_web}") fails :rests_on_itself
}

test "a lower resource may be passed over only if it has rested on its user, or was about to" {
  plan = script.parse("""
    service s
    workflow first on s
      create network lan on s
      create server old on s using lan
      fail
    workflow second on s
      create server web on s using lan
    workflow third on s
      create network tunnel on s using old
    """)

  before = """
    create lan; lend lan to old; create old on lan; lend lan to web; create web on lan;
    lend old to tunnel; create tunnel on old; {withdrawn}; close old
    """

  ending = "third is stranded as tunnel lost old"
  expect replay(plan, "{before}; {ending}") fails :substitute_ignored
  expect replay(plan, "{before}; earmark tunnel for web; {ending}") succeeds
}

test "a host can't turn down what has always been sound, or earmark what doesn't exist yet" {
  refusal = "pass over vpn for web on {each("soundness", "loops")}"
  before = "{cloud_built}; {vpn_built}; {withdrawn}"
  expect replay(tunnel, "{before}; {refusal}") fails :sound_passed_over
  expect replay(tunnel, "{before}; {gateway_closed}; {refusal}") succeeds
  expect replay(tunnel, "{cloud_built}; {withdrawn}; earmark vpn for web") fails :out_of_turn
}

test "a finished workflow's resource may be of any height, and counts once its host has heard" {
  waiting = "{cloud_built}; {vpn_built}; {gateway_closed}; {onto_metal}"
  finished = "{waiting}; third finishes"
  heard = "make vpn permanent"
  expect replay(tunnel, "{waiting}; {withdrawn}; {onto_vpn}") succeeds
  expect replay(tunnel, "{finished}; {heard}; {withdrawn}; {onto_vpn}") succeeds
  expect replay(tunnel, "{finished}; {heard}; {withdrawn}; {stranded}") fails :substitute_ignored
  expect replay(tunnel, "{finished}; {withdrawn}; {heard}; {stranded}") succeeds
  expect replay(tunnel, "{waiting}; {heard}") fails :out_of_turn
  expect replay(tunnel, "{finished}; {heard}; {heard}") fails :out_of_turn
}

test "what a step names already is no substitute" {
  before = "create lan; lend wan to web; lend spare to web; {withdrawn}"
  expect replay(two_networks, "{before}; create web on spare wan") succeeds
  expect replay(two_networks, "{before}; create web on wan spare") fails :incompatible
}

test "a substitute that was borrowed has to be used, unless another loss took it" {
  ending = "lend spare to web; {stranded}"
  expect replay(example, "{spare_built}; {withdrawn}; {ending}") fails :substitute_ignored
  expect replay(two_networks, "create lan; first fails; {ending}") fails :substitute_ignored
  expect replay(both_lost(), "create lan; first fails; {ending}") succeeds
}

test "only a substitute with every tag can stand in, or has to" {
  (fitting, lacking) = (tagged("tag spare prod eu fast"), tagged("tag spare eu fast"))
  before = "{spare_built}; {withdrawn}"
  expect replay(fitting, "{before}; {onto_spare}") succeeds
  expect replay(lacking, "{before}; {onto_spare}") fails :lacks_tag
  expect replay(fitting, "{before}; {stranded}") fails :substitute_ignored
  expect replay(lacking, "{before}; {stranded}") succeeds

  late = "create spare; lend spare to web; create web on spare"
  expect replay(lacking, "create lan; {withdrawn}; {late}") fails :lacks_tag
}

test "a second rescue goes by the tags of what the step names" {
  fitting = tagged("tag spare eu prod fast\ntag last eu prod")
  lacking = tagged("tag spare eu prod fast\ntag last eu fast")
  before = "{spare_built}; {withdrawn}; {onto_spare}; third fails; close spare"
  onto_last = "lend last to web; move web from spare to last"
  expect replay(fitting, "{before}; {onto_last}") succeeds
  expect replay(lacking, "{before}; {onto_last}") fails :lacks_tag

  ending = "second is stranded as web lost spare in place of lan"
  misnamed = "second is stranded as web lost spare"
  expect replay(fitting, "{before}; {ending}") fails :substitute_ignored
  expect replay(lacking, "{before}; {ending}") succeeds
  expect replay(fitting, "{before}; {misnamed}") fails :unrelated_touched
}

test "a rescue can't take a place that's taken or kept" {
  rescue = "{withdrawn}; {onto_spare}"
  expect replay(limited(is_kept: false), "{built}; {rescue}") succeeds
  expect replay(limited(is_kept: true), "{built}; {rescue}") fails :lent_when_full

  plan = limited(is_kept: each(false, true))
  expect replay(plan, "{built}; {taken}; {rescue}") fails :lent_when_full
  expect replay(plan, "{built}; {taken}; {left_again}; {rescue}") succeeds
}

test "a limited substitute can be passed over only if it has been full since the failure" {
  plan = limited(is_kept: true)
  full = "{built}; {taken}"
  expect replay(plan, "{built}; {withdrawn}; {stranded}") succeeds
  expect replay(plan, "{full}; {withdrawn}; {left_again}; {stranded}") succeeds
  expect replay(plan, "{full}; {left_again}; {withdrawn}; {stranded}") fails :substitute_ignored
}

test "a kept place is freed once, only for an unwound step, and isn't taken again or left behind" {
  plan = limited(is_kept: true)
  canceled = "third is canceled; third is unwound"
  freed = "free place on spare for batch"
  before = "{built}; {canceled}"
  expect replay(plan, "{before}; {freed}; {withdrawn}; {onto_spare}") succeeds
  expect replay(plan, "{before}; {freed}; {withdrawn}; {stranded}") fails :substitute_ignored
  expect replay(plan, "{before}; {withdrawn}; {freed}; {stranded}") succeeds
  expect replay(plan, freed) fails :unrelated_touched
  expect replay(plan, "{canceled}; {freed}; {each(freed, taken)}") fails :out_of_turn

  ended = """
    {canceled}; unaudited first fails; unaudited {stranded};
    unaudited first is unwound; unaudited second is unwound
    """

  expect check_end(replay(plan, ended)) fails :left_behind
  expect check_end(replay(plan, "{ended}; {freed}")) succeeds
}

test "a reason can only blame a compatible resource that has been full since the failure" {
  blame = "{stranded} and spare was full"
  emptied = "{built}; {taken}; {withdrawn}; {left_again}"
  expect replay(limited(is_kept: true), "{emptied}; {blame}") succeeds

  story = "{spare_built}; {withdrawn}; {blame}"
  expect replay(tagged("tag spare eu prod\nlimit spare to 0"), story) succeeds
  expect replay(tagged("tag spare eu\nlimit spare to 0"), story) fails :false_reason
  expect replay(example, "{built}; {withdrawn}; create spare; {blame}") fails :false_reason
}

test "nothing is done or undone twice" {
  removed = "{built}; {withdrawn}; {stranded}; close web; remove web"
  expect replay(example, "{built}; create lan") fails :out_of_turn
  expect replay(example, "{removed}; remove web") fails :out_of_turn
}

test "no other event comes twice, or out of turn" {
  expect replay(example, "{built}; {withdrawn}; close lan") fails :out_of_turn
  expect replay(example, "{built}; {withdrawn}; first fails") fails :out_of_turn
  expect replay(example, "{built}; second waits") fails :out_of_turn
  expect replay(example, "{built}; third finishes") fails :out_of_turn
  expect replay(example, "{built}; third is unwound") fails :out_of_turn
  expect replay(example, "{built}; disk leaves lan") fails :out_of_turn
  expect replay(example, "{built}; move web from spare to disk") fails :out_of_turn
  expect replay(canceled_twice, "at 100; first refuses its cancel") fails :out_of_turn

  unwound = "create lan; first fails; {stranded}; second is unwound"
  expect replay(example, "{unwound}; create web on lan") fails :out_of_turn
}

test "each need is met, by a resource of its own" {
  expect replay(example, "create lan; create web") fails :incompatible

  before = "create lan; first fails; lend spare to web; lend lan to web"
  doubled = "create web on lan spare; move web from lan to spare"
  expect replay(both_lost(), "{before}; create web on spare spare") fails :incompatible
  expect replay(both_lost(), "{before}; {doubled}") fails :incompatible
}

test "a workflow is only stranded by a loss of its own" {
  before = "{built}; {withdrawn}"
  expect replay(example, "{before}; third is stranded as web lost lan") fails :unrelated_touched
  expect replay(example, "{before}; third is stranded as disk lost lan") fails :unrelated_touched
}

test "a workflow is only disturbed for a reason" {
  expect replay(example, "{built}; third fails") fails :unrelated_touched
  expect replay(example, "{built}; third is canceled") fails :unrelated_touched
  expect replay(example, "{built}; {stranded}") fails :unrelated_touched
  expect replay(example, "{built}; {withdrawn}; close web") fails :unrelated_touched
  expect replay(example, "{spare_built}; {onto_spare}") fails :unrelated_touched
}

test "a cancel counts from its own time, and either may come first in a tie with the last step" {
  expect replay(canceled_twice, "at 99; first is canceled") fails :unrelated_touched
  expect replay(canceled_twice, "at {each(100, 101)}; first is canceled") succeeds
  expect replay(canceled_twice, "at {each(99, 100)}; first waits") succeeds
  expect replay(canceled_twice, "at {each(101, 301)}; first waits") fails :cancel_lost
}

test "steps are done in order, and only once the waits before them are over" {
  plan = timed(cancel_at: 999)
  begun = "{lan_lent}; at 50; create web on lan"
  expect replay(plan, "{begun}; create spare; at 90; second fails") succeeds
  expect replay(plan, "{lan_lent}; at 49; create web on lan") fails :out_of_turn
  expect replay(plan, "{lan_lent}; at 50; create spare") fails :out_of_turn
  expect replay(plan, "{begun}; at 90; second fails") fails :unrelated_touched
  expect replay(plan, "{begun}; at 60; create spare; at 99; second fails") fails :unrelated_touched
  expect replay(plan, "{begun}; create spare; at 90; second waits") fails :out_of_turn
}

test "a canceled workflow can't go on to fail, or be stranded" {
  failing = "{lan_lent}; at 50; create web on lan; create spare; at 90; second fails"
  expect replay(timed(cancel_at: 90), failing) succeeds
  expect replay(timed(cancel_at: 89), failing) fails :cancel_lost

  stranding = "{lan_lent}; first fails; at 90; {stranded}"
  expect replay(timed(cancel_at: 90), stranding) succeeds
  expect replay(timed(cancel_at: 89), stranding) fails :cancel_lost

  // The same goes for one that's waiting.
  plan = script.parse("{first_and_second}\ncancel second at 89")
  before = "{built}; {withdrawn}"
  expect replay(plan, before) succeeds
  expect replay(plan, "{before}; at 90; {stranded}") fails :cancel_lost
}

test "a create may land after a cancel, but only if it could have been asked for before it" {
  one = "{lan_lent}; at 70; create web on lan"
  expect replay(timed(cancel_at: 50), one) succeeds
  expect replay(timed(cancel_at: 49), one) fails :cancel_lost
  expect replay(timed(cancel_at: 70), "{one}; at 80; create spare") succeeds
  expect replay(timed(cancel_at: 69), "{one}; at 80; create spare") fails :cancel_lost
}

test "only a cancel that's due can be too late" {
  expect replay(example, "{built}; second refuses its cancel") fails :out_of_turn
}

test "a workflow can't finish on what's withdrawn, before or after" {
  expect replay(example, "{built}; second finishes; {withdrawn}") fails :finished_early
  expect replay(example, "{built}; {withdrawn}; second finishes") fails :finish_undone

  finished = "{built}; unaudited second finishes"
  expect replay(example, "{finished}; first fails") fails :finish_undone
  expect replay(example, "{finished}; unaudited first fails; close lan") fails :finish_undone
  expect replay(example, "{finished}; unaudited first fails; {stranded}") fails :finish_undone
}

test "a workflow can't finish while one that it rests on through another is running" {
  chain = chain_with("cancel first at 0")
  expect replay(chain, "{chain_built}; third finishes") fails :finished_early
  expect replay(chain_with(""), "{chain_built}; first waits; third finishes") succeeds
  expect replay(chain, "{chain_built}; first is canceled; third finishes") fails :finish_undone
}

test "only in a loop can a workflow finish ahead of one beneath it that's to be canceled" {
  chain = chain_with("cancel {each("first", "second")} at 100")
  before = "{chain_built}; first waits"
  expect replay(chain, "{before}; third finishes") fails :finished_early
  expect replay(chain, "{before}; first finishes; second finishes; third finishes") succeeds
  expect replay(looped, "{loop_built}; first finishes") succeeds
}

test "a waiting workflow is unwound by a cancel that's due, and can't finish after it" {
  expect replay(looped, "{loop_built}; at 99; second is canceled") fails :unrelated_touched
  expect replay(looped, "{loop_built}; at 99; second holds its cancel") fails :out_of_turn
  expect replay(looped, "{loop_built}; at {each(100, 101)}; second is canceled") succeeds
  expect replay(looped, "{loop_built}; at 100; second refuses its cancel") fails :cancel_lost

  finish = "{each("first", "second")} finishes"
  expect replay(looped, "{loop_built}; at 100; {finish}") succeeds
  expect replay(looped, "{loop_built}; at 101; {finish}") fails :cancel_lost
}

test "a cancel that a loop has made too late can't unwind, and has to be reported" {
  begun = "{loop_built}; at 50; first finishes"
  expect replay(looped, "{begun}; at 100; second is canceled") fails :finish_undone

  ended = "at 200; second finishes"
  refused = "at 150; second refuses its cancel"
  expect check_end(replay(looped, "{begun}; {ended}")) fails :cancel_lost
  expect check_end(replay(looped, "{begun}; {refused}; {ended}")) succeeds
}

test "every workflow has to end, with nothing left behind" {
  expect replay(example, "{built}; {withdrawn}; first is unwound") fails :left_behind
  expect check_end(replay(example, built)) fails :never_ended

  rescued = """
    {built}; {withdrawn}; create spare; create disk; third waits; third finishes;
    {onto_spare}; second finishes; web leaves lan; remove lan; first is unwound
    """

  expect check_end(replay(example, rescued)) succeeds
  expect check_end(replay(example, "{rescued}; lend disk to web")) fails :left_behind
}
