// Driving a search with `ask` and `tell`, as a user of the package would.
import neldermead { NotAsked, Options, Parameter, Search, SetupError, Trial }
import ./inputs { free, nan }
import ./scores { plain_bowl }

fn search_after(scores: [F64], options: Options = Options {}) -> Search {
  var search = Search([free, free], options)
  for score in scores {
    _ = search.ask()
    search.tell(score)
  }

  search
}

test "it finds the bottom of a bowl" {
  var search = Search([free, free])
  while search.ask() is some(point) { search.tell(plain_bowl(point)) }

  best = search.best else panic("points were evaluated")
  expect best.point[0].is_near(3.0, 1e-5) and best.point[1].is_near(-2.0, 1e-5)
  expect search.stop_reason() == :settled
}

test "a bad setup is refused, with the parameter that's at fault" {
  backward = Parameter { ..free, low: 1.0, high: -1.0 }
  expect Search([free, backward]) fails :bad_parameter(1, :impossible_bounds)
  expect Search([free], Options { tolerance: each(-1.0, nan, F64.infinity()) }) fails :bad_tolerance
  expect Search([free], Options { max_evaluations: each(0, -1) }) fails :no_evaluations_allowed
  expect "{SetupError.bad_parameter(1, :impossible_bounds)}"
    == "parameters[1]: no finite number lies within its bounds"
}

test "the first point is exactly the start, and there's no answer until it has a score" {
  var search = Search([Parameter { start: 0.1, step: 0.7, low: 0.0, high: 3.0 }])
  expect search.ask() == [0.1] and search.ask() == [0.1]
  expect search.best is none and search.evaluations == 0 and search.stop_reason() is none
}

test "a score that nobody was asked for is refused" {
  var fresh = search_after([])
  expect fresh.tell(1.0) fails NotAsked {}

  var search = search_after([5.0], Options { max_evaluations: each(1, 9) })
  expect search.tell(1.0) fails NotAsked {}
  expect search.best == Trial { point: [0.0, 0.0], score: 5.0 } and search.evaluations == 1
}

test "the answer can be a reflection that hasn't joined the simplex yet" {
  expect search_after([1.0, 2.0, 3.0, 0.5]).best == Trial { point: [1.0, -1.0], score: 0.5 }
}

test "the earliest of equal scores is the answer" {
  expect search_after([1.0, 0.0, -0.0, 0.0]).best?.point == [1.0, 0.0]
}

test "an invalid score ranks below the worst valid one" {
  invalid = each(nan, F64.infinity(), -F64.infinity())
  expect search_after([invalid]).best == Trial { point: [0.0, 0.0], score: none }
  expect search_after([invalid, F64.max_value(), invalid]).best?.point == [1.0, 0.0]
}

test "it says so if no score was valid" {
  var search = Search([free, free])
  while search.ask() is not none { search.tell(nan) }
  expect search.stop_reason() == :no_valid_score
  expect search.best == Trial { point: [0.0, 0.0], score: none }
}

test "it stops at exactly the number of evaluations allowed" {
  allowed = each(1..12)
  var search = search_after(List.filled(allowed, 1.0), Options { max_evaluations: allowed })
  expect search.ask() is none and search.stop_reason() == :out_of_evaluations
}

test "with nothing to vary, the start is evaluated once" {
  count = each(0, 2)
  var search = Search(List.filled(count, Parameter { start: 4.0, step: 0.0, low: 4.0, high: 4.0 }))
  expect search.ask() == List.filled(count, 4.0)
  search.tell(1.0)
  expect search.ask() is none and search.stop_reason() == :settled
}

test "a slope with no bottom stops before a point overflows" {
  var search = Search([free])
  while search.ask() is some(point) {
    expect point[0].is_finite()
    search.tell(-point[0])
  }

  expect search.stop_reason() == :overflowed
}
