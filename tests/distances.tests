// A search with notches covers long distances in few trials.
import random

import neldermead { Options, Parameter }
import ./inputs { free, whole }
import ./recording { record }
import ./scores { Shape, basin }

test "one parameter goes a million notches" {
  run = record([whole], at => basin(:bowl, at, [1_000_000.3]))
  expect run.outcome.best.point == [1_000_000.0] and run.points.size <= 150
}

test "two parameters go a thousand notches" {
  run = record([whole, whole], at => basin(:bowl, at, [1000.3, -500.2]))
  expect run.outcome.best.point == [1000.0, -500.0] and run.points.size <= 400
}

// With three or more, the first simplex usually collapses within a notch or two of the start.
test "several parameters go 100,000 notches, to the bottom of a bowl or a funnel" {
  size = each(3, 5)
  shape = each(Shape.funnel, Shape.bowl)
  var rng = random.new(each(0..6))
  targets = List.filled_by(size, _ => 2e5 * rng.float() - 1e5)
  weights = List.filled_by(size, _ => F64.pow(10.0, 2.0 * rng.float() - 1.0))
  run = record(List.filled(size, whole), at => basin(shape, at, targets, weights))
  expect run.outcome.best.point == targets.map(target => target.round())
  expect run.outcome.stop_reason == :settled and run.points.size <= 400 * size
}

// Off the diagonal, the score is so much worse that a small simplex can't expand.
test "it doesn't crawl along a diagonal valley" {
  run = record(
    [whole, whole],
    at => 50.0 * (at[0] - at[1]).powi(2) + at.sum(x => (x - 1e5).powi(2)) / 5.0,
  )
  expect run.outcome.best.point.all(value => value.is_near(1e5, 200.0)) and run.points.size <= 400
}

test "it doesn't crawl along a crease, whichever kind of parameter runs along it" {
  second = Parameter { ..whole, notch: each(none, 1.0) }
  var rng = random.new(each(0..50))
  targets = List.filled_by(2, _ => 1e5 * (2.0 * rng.float() - 1.0))
  weights = List.filled_by(2, _ => F64.pow(10.0, 2.0 * rng.float() - 1.0))
  run = record([whole, second], at => basin(:funnel, at, targets, weights))
  expect run.outcome.best.point[0] == targets[0].round()
  expect run.outcome.best.point[1].is_near(targets[1], 0.5) and run.points.size <= 800
}

// The simplex lies across the crease. It's dozens of notches wide that way, but only one along it.
test "a simplex that's wide in one parameter doesn't walk notch by notch in another" {
  targets = [57259.360464303456, 5904.383406327196]
  weights = [1.967733137692317, 0.1537203055913368]
  parameters = [whole, Parameter { ..whole, step: 30.0 }]
  run = record(parameters, at => basin(:funnel, at, targets, weights))
  expect run.outcome.best.point == [57259.0, 5904.0] and run.points.size <= 500
}

test "nor does it crawl beside a smooth parameter, or along one" {
  (steps, weights, targets) = each(
    ([0.01, 30.0], [0.99030581452706, 0.6638843476621138], [76001.31546554841, 22447.45386544119]),
    (
      [-1.0, 30.0],
      [4.473940328223605, 1.1509002094156595],
      [39174.066971088185, 57786.24206299846],
    ),
  )

  parameters = [Parameter { ..whole, step: steps[0] }, Parameter { start: 0.0, step: steps[1] }]
  run = record(parameters, at => basin(:funnel, at, targets, weights))
  expect run.outcome.best.point[0] == targets[0].round()
  expect run.outcome.best.point[1].is_near(targets[1], 0.001) and run.points.size <= 800
}

// Beside a cusp, each new simplex collapses where it began, so only a neighbour makes progress.
test "it doesn't walk from neighbour to neighbour" {
  targets = [79442.54214212169, 32994.5401669916, 73929.97010732334]
  weights = [1.082597644365499, 0.2242339681338136, 0.73632390861066]
  run = record(List.filled(3, whole), at => basin(:cusp, at, targets, weights))
  expect run.outcome.best.point == targets.map(target => target.round())
  expect run.outcome.stop_reason == :settled and run.points.size <= 1200
}

// Only the line through the start is valid, and the step points the wrong way along it.
test "it follows a better neighbour a long way, as far as the last setting" {
  (low, end) = each((-F64.infinity(), -100_000.0), (-777.5, -777.0))
  parameters = [Parameter { ..whole, low }, whole, whole]
  run = record(
    parameters,
    at => {
      if at[1] == 0.0 and at[2] == 0.0 { (at[0] + 1e5).abs() } else { F64.nan() }
    },
    Options { max_restarts: 0 },
  )

  expect run.outcome.best.point == [end, 0.0, 0.0] and run.points.size <= 1200
  expect not run.has_repeats()
}

// The simplex grows into a needle along the diagonal, and then moves sideways a notch at a time.
test "a long, thin simplex doesn't creep sideways" {
  run = record([whole, Parameter { ..free, start: 2.0 }], at => basin(:funnel, at, [1e5, 5e4]))
  best = run.outcome.best.point
  expect run.outcome.stop_reason == :settled and run.points.size <= 800
  expect best[0] == 1e5 and best[1].is_near(5e4, 0.001)
}

// With equal slopes, a diagonal is level once one parameter has passed its best.
test "it doesn't crawl in a funnel of equal slopes, wherever it starts and the bottom is" {
  set_time_limit(120s)
  first = Parameter { ..whole, start: F64(each(0..4)) }
  second = Parameter { ..whole, start: F64(each(0..4)), notch: each(none, 1.0) }
  bottom = [each(-1e6, 5e5, 1e6), each(-1e6, 5e5, 1e6)]
  run = record([first, second], at => basin(:funnel, at, bottom))
  expect run.outcome.stop_reason == :settled and run.points.size <= 800
  expect run.outcome.best.score is some(score) and score < 1e-5
}
