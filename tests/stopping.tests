// Which reason a search gives for stopping.
import neldermead { Options, Parameter, minimise }

const free = Parameter { start: 0.0, step: 1.0 }
const no_restarts = Options { max_restarts: 0 }

// A flat function, but for a hole at one of the first points, where the simplex then collapses.
fn hole_at(bottom: [F64], point: [F64]) -> F64 {
  if point == bottom { 0.0 } else { 1.0 }
}

test "it hasn't settled if even one parameter has moved" {
  bottom = each([1.0, 0.0, 0.0], [0.0, 1.0, 0.0], [0.0, 0.0, 1.0])
  outcome = minimise([free; 3], point => hole_at(bottom, point), no_restarts)
  expect outcome.best.point == bottom and outcome.stop_reason == :collapsed
}

test "it hasn't settled after moving a whole step, however small that is" {
  step = each(1e-9, -1e-9)
  outcome =
    minimise([free, Parameter { ..free, step }], at => hole_at([0.0, step], at), no_restarts)
  expect outcome.best.point == [0.0, step] and outcome.stop_reason == :collapsed
}

test "it has settled after moving a tiny fraction of a step, however large that is" {
  outcome = minimise([Parameter { ..free, step: 1e9 }], at => (at[0] - 900.0).abs(), no_restarts)
  expect outcome.best.point[0] > 100.0 and outcome.stop_reason == :settled
}

test "it hasn't settled after crossing half of the range, however long the step was" {
  parameter = Parameter { start: 0.0, step: 1e9, low: 0.0, high: 2.0 }
  outcome = minimise([parameter], point => hole_at([1.0], point), no_restarts)
  expect outcome.best.point == [1.0] and outcome.stop_reason == :collapsed
}

test "a restart settles where that restart began, and not where the search did" {
  outcome = minimise([free], point => hole_at([1.0], point))
  expect outcome.best.point == [1.0] and outcome.stop_reason == :settled and outcome.restarts == 1
}
