import ./script

// `left` and `right` rely on each other, and on `network`.
const workflows = """
  service s
  workflow network on s
    create network lan on s
  workflow right on s
    create server web on s using lan
    create job nightly on s using db
  workflow left on s
    create database db on s using web
  workflow site on s
    create app blog on s using db
  """

fn ranking(cancels: Str) -> Text {
  plan = script.parse("{workflows}\n{cancels}")
  plan.workflows.sorted_by(each => each.rank).map(each => each.name).join(" ")
}

test "with no cancel, workflows rank before those that they rely on, and then by name" {
  expect ranking("") == "site left right network"
}

test "the earliest to be canceled ranks first, and the rest before those that they rely on" {
  expect ranking("cancel network at 4294967295") == "network site left right"
  expect ranking("cancel site at 7\ncancel right at 9\ncancel right at 5")
    == "right site left network"
  expect ranking("cancel right at 5\ncancel left at 5") == "left right site network"
}

test "cancels that tie go by name, whoever relies on whom" {
  expect ranking("cancel site at 5\ncancel network at 5\ncancel left at 5")
    == "left network site right"
}
