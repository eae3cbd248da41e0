test "it remembers exactly the points that were added, even those with invalid scores" {
  var history = History()
  history.add(Trial([1.0, 2.0], 5.0))
  history.add(Trial([2.0, 1.0], F64.nan()))
  expect history.cost_of([1.0, 2.0]) == 5.0 and history.cost_of([2.0, 1.0]) == F64.infinity()
  expect history.cost_of([1.0, F64.nextafter(2.0, 3.0)]) is none
}

test "the two zeros are the same point" {
  var history = History()
  history.add(Trial([each(0.0, -0.0)], 5.0))
  expect history.cost_of([each(0.0, -0.0)]) == 5.0
}
