// Runs a search for a test, and keeps the points that it asked for.
import neldermead { Options, Outcome, Parameter, Search, minimise }

pub data Recording { points: List<List<F64>>, outcome: Outcome }

pub fn Recording.different_points(self) -> Int {
  var different = @points.sorted()
  different.dedup()
  different.size
}

pub fn Recording.has_repeats(self) -> Bool { @different_points() < @points.size }

// Runs a search by `minimise`, and expects one by hand to agree when it's given the same scores.
// `score_of` is called once for each trial, so its scores may depend on the turn.
pub fn record(
  parameters: [Parameter],
  score_of: fn([F64]) -> F64,
  options: Options = Options {},
) -> Recording {
  var points = List<List<F64>>(), scores = List<F64>()
  outcome = minimise(parameters, point => {
    score = score_of(point)
    points.push(point)
    scores.push(score)
    score
  }, options)

  var search = Search(parameters, options)
  for turn, point in points {
    expect search.ask() == point
    search.tell(scores[turn])
  }

  expect search.best == outcome.best and search.stop_reason() == outcome.stop_reason
  expect search.evaluations == outcome.evaluations and search.restarts == outcome.restarts
  expect outcome.evaluations == points.size
  Recording { points, outcome }
}

// Returns the value that's asked for after the start, or none if the search stops there.
pub fn second_value(parameter: Parameter) -> F64? {
  record([parameter], _ => 0.0, Options { max_evaluations: 2 }).points.get(1).map(point => point[0])
}
