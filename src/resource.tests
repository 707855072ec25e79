const web = ResourceId(1)
const db = ResourceId(2)

test "a withdrawn resource refuses new users, and goes once its last one has left" {
  var network = Resource.planned()
  expect not network.lend(web)
  expect network.create() and network.lend(web)
  expect not network.remove_if_unused()

  expect network.withdraw()
  expect not network.lend(db)
  expect not network.remove_if_unused() and network.exists()

  network.release(web)
  expect network.remove_if_unused() and not network.exists()
  expect not network.withdraw() and not network.remove_if_unused()
}

test "a create that arrives after its undo does nothing" {
  var network = Resource.planned()
  expect network.withdraw()
  expect not network.create() and network.stage == :skipped
}
