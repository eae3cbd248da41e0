// Which reason a search gives for stopping.
import neldermead { Options, Parameter, Stop, minimise }
import ./inputs { free, nan }

const no_restarts = Options { max_restarts: 0 }

// A flat function, but for a hole at one of the first points, where the simplex then collapses.
fn hole_at(bottom: [F64], point: [F64]) -> F64 {
  if point == bottom { 0.0 } else { 1.0 }
}

test "it hasn't settled if even one parameter has moved" {
  bottom = each([1.0, 0.0, 0.0], [0.0, 1.0, 0.0], [0.0, 0.0, 1.0])
  outcome = minimise([free; 3], point => hole_at(bottom, point), no_restarts)
  expect outcome.best.point == bottom and outcome.stop_reason == :collapsed
}

test "it hasn't settled after moving a whole step, however small that is" {
  step = each(1e-9, -1e-9)
  outcome =
    minimise([free, Parameter { ..free, step }], at => hole_at([0.0, step], at), no_restarts)
  expect outcome.best.point == [0.0, step] and outcome.stop_reason == :collapsed
}

test "it has settled after moving a tiny fraction of a step, however large that is" {
  outcome = minimise([Parameter { ..free, step: 1e9 }], at => (at[0] - 900.0).abs(), no_restarts)
  expect outcome.best.point[0] > 100.0 and outcome.stop_reason == :settled
}

test "it hasn't settled after crossing half of the range, however long the step was" {
  parameter = Parameter { start: 0.0, step: 1e9, low: 0.0, high: 2.0 }
  outcome = minimise([parameter], point => hole_at([1.0], point), no_restarts)
  expect outcome.best.point == [1.0] and outcome.stop_reason == :collapsed
}

// The first contraction lands in the hole, half a step from the start.
test "it has settled after moving exactly the tolerance, and no further" {
  (tolerance, reason) = each((0.5, Stop.settled), (F64.nextafter(0.5, 0.0), Stop.collapsed))
  outcome = minimise([free], at => hole_at([0.5], at), Options { ..no_restarts, tolerance })
  expect outcome.best.point == [0.5] and outcome.stop_reason == reason
}

test "a restart settles where that restart began, and not where the search did" {
  outcome = minimise([free], point => hole_at([1.0], point), Options { max_restarts: each(1, 3) })
  expect outcome.best.point == [1.0] and outcome.stop_reason == :settled and outcome.restarts == 1
}

test "a collapse on the last evaluation allowed keeps its own reason" {
  (floor, hole, max_restarts, reason) = each(
    (1.0, 1.0, 3, Stop.settled),
    (1.0, 0.0, 3, Stop.settled),  // This one restarts first.
    (1.0, 0.0, 0, Stop.collapsed),
    (nan, nan, 3, Stop.no_valid_score),
  )

  options = Options { max_restarts }
  unhurried = minimise([free], at => if at == [1.0] { hole } else { floor }, options)
  expect unhurried.stop_reason == reason

  spare = each(0, -1)
  tight = Options { ..options, max_evaluations: unhurried.evaluations + spare }
  outcome = minimise([free], at => if at == [1.0] { hole } else { floor }, tight)
  expect outcome.evaluations == tight.max_evaluations
  expect outcome.stop_reason == if spare == 0 { reason } else { :out_of_evaluations }
}

test "a collapse on the last evaluation is out of evaluations if it would have restarted" {
  needed = minimise([free], point => hole_at([1.0], point), no_restarts).evaluations
  spare = each(0, 1)
  options = Options { max_evaluations: needed + spare }
  outcome = minimise([free], point => hole_at([1.0], point), options)
  expect outcome.stop_reason == :out_of_evaluations and outcome.restarts == spare
}

test "with nothing to vary, the start's score decides the reason" {
  parameters = List.filled(each(0, 2), Parameter { ..free, low: 0.0, high: 0.0 })
  (score, reason) = each((1.0, Stop.settled), (nan, Stop.no_valid_score))
  outcome = minimise(parameters, _ => score, Options { max_evaluations: each(1, 9) })
  expect outcome.stop_reason == reason and outcome.evaluations == 1 and outcome.restarts == 0
}

test "scores that always improve overflow the simplex, even within bounds" {
  var score = 0.0, last = List<F64>()
  outcome = minimise([Parameter { ..free, low: 0.0, high: 10.0 }], point => {
    last = point
    score -= 1.0
    score
  })

  expect outcome.stop_reason == :overflowed and outcome.evaluations > 2000
  expect outcome.best.point == last and outcome.best.score == score
}
