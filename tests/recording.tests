// A helper for the tests of notches and guesses.
import neldermead { Options, Outcome, Parameter, Search, minimise }

pub data Recording { points: List<List<F64>>, outcome: Outcome }

pub fn Recording.has_repeats(self) -> Bool {
  var different = @points.sorted()
  different.dedup()
  different.size < @points.size
}

// Runs a search by `minimise` and by hand, and expects the two to agree.
pub fn record(
  parameters: [Parameter],
  score_of: fn([F64]) -> F64,
  options: Options = Options {},
) -> Recording {
  var points = List<List<F64>>()
  outcome = minimise(parameters, point => {
    points.push(point)
    score_of(point)
  }, options)

  var search = Search(parameters, options)
  for point in points {
    expect search.ask() == point
    search.tell(score_of(point))
  }

  expect search.best == outcome.best and search.stop_reason() == outcome.stop_reason
  expect search.evaluations == outcome.evaluations and search.restarts == outcome.restarts
  expect outcome.evaluations == points.size
  Recording { points, outcome }
}
