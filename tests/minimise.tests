// The convenience calls, and that they agree with a search that's driven by hand.
import neldermead { Options, Parameter, Search, minimise }
import ./inputs { free }
import ./scores { Jammed, plain_bowl }

test "it returns the best point, why it stopped and how many calls it made" {
  var calls = 0
  outcome = minimise([free, free], point => {
    calls += 1
    plain_bowl(point)
  })

  expect outcome.best.point[0].is_near(3.0, 1e-5) and outcome.best.point[1].is_near(-2.0, 1e-5)
  expect outcome.best.score == plain_bowl(outcome.best.point)
  expect outcome.stop_reason == :settled and outcome.evaluations == calls
}

test "impossible bounds are refused before the function is called" {
  var calls = 0
  expect minimise([Parameter { ..free, low: 1.0, high: -1.0 }], _ => {
    calls += 1
    0.0
  }) fails :bad_parameter(0, :impossible_bounds)

  expect calls == 0
}

test "a run whose function fails keeps its best point, and can be resumed" {
  calls_before_jam = each(1, 2, 7, 40)
  var search = Search([free, free]), scores = List<F64>()
  expect search.run(point => {
    if scores.size == calls_before_jam { fail Jammed {} }
    scores.push(plain_bowl(point))
    plain_bowl(point)
  }) fails Jammed {}

  expect search.best?.score == scores.min() and search.evaluations == calls_before_jam
  expect search.run(plain_bowl) == minimise([free, free], plain_bowl)
}

test "running a search that has stopped calls nothing" {
  var search = Search([free, free])
  first = search.run(plain_bowl)
  expect search.run(_ => panic("it has stopped")) == first
}

// The scores depend on the turn as well as the point, as those of physical trials do.
test "by hand gives the same points as minimise" (noise: [F64], is_bounded: Bool, extra: u8) {
  parameters = [free, if is_bounded { Parameter { ..free, low: -1.0, high: 0.5 } } else { free }]
  options = Options { tolerance: 0.01, max_evaluations: 1 + Int(extra) }
  var automatic = List<List<F64>>()
  outcome = minimise(parameters, point => {
    score = plain_bowl(point) + (noise.get(automatic.size) else 0.0)
    automatic.push(point)
    score
  }, options)

  var search = Search(parameters, options), by_hand = List<List<F64>>()
  while search.ask() is some(point) {
    expect search.ask() == point
    search.tell(plain_bowl(point) + (noise.get(by_hand.size) else 0.0))
    by_hand.push(point)
  }

  expect by_hand == automatic
  expect search.best == outcome.best and search.stop_reason() == outcome.stop_reason
  expect search.evaluations == outcome.evaluations and search.restarts == outcome.restarts
}
