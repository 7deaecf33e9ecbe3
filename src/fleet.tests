test "a job with no labels needs a runner, though any will do" {
  var fleet = Fleet.new()
  expect not fleet.can_take([])
  fleet.add_runner(Set())
  expect fleet.can_take([])
}

test "one runner has to have all of the labels" {
  var fleet = Fleet.new()
  for i in 0..100 { fleet.add_runner(Set.of<Label>(["{i}", "{i + 1}"])) }
  expect fleet.can_take(["70", "71"])
  expect not fleet.can_take(["70", "72"]) and not fleet.can_take(["70", "gpu"])
}
