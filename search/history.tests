test "it remembers exactly the points that were added, even those with invalid scores" {
  var history = History()
  history.add(Trial([1.0, 2.0], 5.0))
  history.add(Trial([2.0, 1.0], F64.nan()))
  expect history.cost_of([1.0, 2.0]) == 5.0 and history.cost_of([2.0, 1.0]) == F64.infinity()
  expect history.cost_of([1.0, F64.nextafter(2.0, 3.0)]) is none
}

test "the two zeros are the same point" {
  var history = History()
  history.add(Trial([each(0.0, -0.0)], 5.0))
  expect history.cost_of([each(0.0, -0.0)]) == 5.0
}

test "a point's neighbours are one notch away in one notched parameter, within the bounds" {
  parameters = [
    Parameter { start: 0.0, step: 1.0, notch: 0.5 },
    Parameter { start: 0.0, step: 1.0 },
    Parameter { start: 0.0, step: 1.0, low: 0.0, high: 0.0, notch: -1.0 },
    Parameter { start: 1.0, step: 1.0, high: 10.0, notch: 2.0 },
  ]

  var history = History(), found = List<List<F64>>()
  while history.untried_neighbour([4.0, 0.3, 0.0, 9.0], parameters) is some(point) {
    history.add(Trial(point, F64.nan()))
    found.push(point)
  }

  expect found == [[3.5, 0.3, 0.0, 9.0], [4.5, 0.3, 0.0, 9.0], [4.0, 0.3, 0.0, 7.0]]
}
