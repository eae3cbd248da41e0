fn around_start(parameters: [Parameter], score: F64) -> Descent? {
  Descent.around(Trial(parameters.map(parameter => parameter.start), score), parameters)
}

// Scores the next proposal, and returns it.
fn Descent.advance(edit self, score_of: fn([F64]) -> F64) -> List<F64> {
  point = @proposal() else panic("the arithmetic overflowed")
  @tell(Trial(point, score_of(point)).cost())
  point
}

test "it first steps along each parameter that isn't fixed" {
  parameters = [
    Parameter { start: 1.0, step: 0.5 },
    Parameter { start: 7.0, step: 1.0, low: 7.0, high: 7.0 },
    Parameter { start: 10.0, step: 2.0, high: 10.0 },
  ]

  var descent = around_start(parameters, 0.0) else panic("two parameters are free")
  expect descent.advance(_ => 1.0) == [1.5, 7.0, 10.0]
  expect descent.advance(_ => 1.0) == [1.0, 7.0, 8.0]
}

test "there's no descent if every parameter is fixed" {
  expect around_start([Parameter { start: 7.0, step: 1.0, low: 7.0, high: 7.0 }], 0.0) is none
}

test "the tolerance is a fraction of the step" {
  step = each(1e-9, 1.0, 1e9)
  var descent = around_start([Parameter { start: 0.0, step }], 0.0) else panic("it's free")

  // With equal scores, it takes a reflection, a contraction and a shrink to halve the simplex.
  for _ in 0..1 + 3 * 2 { _ = descent.advance(_ => 0.0) }
  expect descent.has_collapsed(0.25) and not descent.has_collapsed(0.24)
}

test "the tolerance is a fraction of the cut step" {
  parameter = Parameter { start: 4.0, step: each(4.0, -1e9), low: 0.0, high: 8.0 }
  var descent = around_start([parameter], 0.0) else panic("it's free")

  // The first simplex runs from the middle to a turning point, which is two cut steps away.
  _ = descent.advance(_ => 0.0)
  expect descent.has_collapsed(2.0) and not descent.has_collapsed(1.99)
}

test "a point is near where it began only if each parameter is, by its own cut step" {
  parameters = [
    Parameter { start: 0.0, step: -8.0 },
    Parameter { start: 7.0, step: 0.0, low: 7.0, high: 7.0 },
    Parameter { start: 1.0, step: 100.0, low: 0.0, high: 2.0 },
  ]

  descent = around_start(parameters, 0.0) else panic("two parameters are free")
  expect descent.began_near([each(-2.0, 0.0, 2.0), 7.0, each(0.75, 1.0, 1.25)], 0.25)
  expect not descent.began_near(each([2.01, 7.0, 1.0], [0.0, 7.0, 0.74], [-2.01, 7.0, 1.26]), 0.25)
}

test "with no tolerance, only a neighbouring float is near where it began" {
  descent = around_start([Parameter { start: 1.0, step: 1.0 }], 0.0) else panic("it's free")
  expect descent.began_near([1.0 + F64.epsilon()], 0.0)
  expect not descent.began_near([1.0 + 2.0 * F64.epsilon()], 0.0)
}

test "it collapses even with no tolerance, when the floats run out" {
  var descent = around_start([Parameter { start: 1.1, step: 1.0 }], 0.0) else panic("it's free")
  var evaluations = 0
  while not descent.has_collapsed(0.0) {
    _ = descent.advance(_ => 0.0)
    evaluations += 1
    expect evaluations < 200
  }
}

test "it moves away from an invalid score" {
  invalid = each(F64.nan(), F64.infinity(), -F64.infinity())
  var descent = around_start([Parameter { start: 0.0, step: 1.0 }], invalid) else panic("it's free")
  expect descent.advance(_ => F64.max_value()) == [1.0]
  expect descent.proposal() == [2.0]
}
