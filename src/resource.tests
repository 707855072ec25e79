const web = ResourceId(1)
const db = ResourceId(2)

test "a withdrawn resource refuses new users, and goes once its last one has left" {
  var network = Resource.planned(none)
  expect not network.lend(web)
  expect network.create() and network.lend(web)
  expect not network.remove_if_unused()

  expect network.withdraw()
  expect not network.lend(db)
  expect not network.remove_if_unused() and network.exists()

  network.release(web)
  expect network.remove_if_unused() and not network.exists()
  expect not network.withdraw() and not network.remove_if_unused()
}

test "a create that arrives after its undo does nothing" {
  var network = Resource.planned(none)
  expect network.withdraw()
  expect not network.create() and network.stage == :skipped
}

test "a kept place goes only to its own step, and a place that's left comes free" {
  mail = ResourceId(3)
  var network = Resource.existing(Box.of(Limit { places: 2, kept_for: Set.of([web]) }))
  expect network.lend(db) and network.is_full()
  expect not network.lend(mail)
  expect network.lend(web) and network.is_full()

  network.release(web)
  expect network.lend(mail) and not network.lend(web)
}
