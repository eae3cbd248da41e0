// Whether the search really finds minima, on problems whose answers are known.
import random

import neldermead { Options, Parameter, minimise }
import ./inputs { free }
import ./scores { basin, rosenbrock }

test "it follows Rosenbrock's valley" {
  (size, budget) = each((2, 400), (4, 1200), (8, 4000))
  outcome = minimise(List.filled(size, Parameter { start: -1.0, step: 0.5 }), rosenbrock)
  expect outcome.best.point.all(value => value.is_near(1.0, 1e-5))
  expect outcome.stop_reason == :settled and outcome.evaluations <= budget
}

test "it follows the valley up to a bound that cuts it off" {
  parameters = [
    Parameter { start: -1.2, step: 0.5, high: 0.5 },
    Parameter { start: 1.0, step: 0.5 },
  ]
  point = minimise(parameters, rosenbrock).best.point
  expect point[0].is_near(0.5, 1e-10) and point[1].is_near(0.25, 1e-6)
}

// Clamping fails this, since the first reflection lands back on the start.
test "from a start on a bound, it finds a minimum just inside" {
  (start, target) = each((0.0, 0.01), (0.0, 0.4), (10.0, 9.99))
  parameter = Parameter { start, step: each(1.0, -1.0, 1000.0), low: 0.0, high: 10.0 }
  expect minimise([parameter], point => (point[0] - target).powi(2)).best.point[0]
    .is_near(target, 1e-5)
}

test "parameters can have very different sizes" {
  parameters = [
    Parameter { start: 1e-30, step: 1e-30, low: 0.0 },
    Parameter { start: 1e30, step: 1e30, low: F64.min_value(), high: F64.max_value() },
  ]

  point =
    minimise(parameters, at => rosenbrock([at[0] * 1e30 - 2.0, at[1] / 1e30 - 4.0])).best.point
  expect point[0].is_near(3e-30, 1e-35) and point[1].is_near(5e30, 1e25)
}

test "it works around a region of invalid scores, even from a start inside it" {
  parameter = Parameter { start: each(-0.5, 9.0), step: 4.0 }
  expect minimise([parameter], at => at[0] - at[0].ln()).best.point[0].is_near(1.0, 1e-5)
}

test "with noisy scores, it still gets close and stops by itself" {
  var rng = random.new(each(1, 2, 3))
  outcome = minimise([free; 2], at => basin(:bowl, at, [3.0, 3.0]) + 0.01 * rng.float(), Options {
    tolerance: 0.01,
  })

  expect outcome.best.point.all(value => value.is_near(3.0, 0.2)) and outcome.evaluations < 300
}

// Each is a tilted bowl in the unit box. Its minimum is on some bounds, where the slope pushes
// outward, and near or far from others.
test "it finds the minimum of a random convex problem in a box" {
  size = each(1, 2, 3, 5)
  var rng = random.new(each(0..8))
  tilt = List.filled_by(size, _ => List.filled_by(size, _ => 3.0 * rng.float() - 1.5))
  targets = List.filled_by(size, _ => [0.0, 1.0, 0.05 * rng.float(), rng.float()][rng.below(4)])
  parameters = List.filled_by(size, _ => {
    start = [0.0, 1.0, rng.float()][rng.below(3)]
    Parameter { start, step: [0.01, -0.3, 5.0][rng.below(3)], low: 0.0, high: 1.0 }
  })

  outcome = minimise(parameters, point => {
    var total = 0.0
    for i, target in targets {
      var mixed = 0.0
      for j, weight in tilt[i] { mixed += weight * (point[j] - targets[j]) }
      total += mixed.powi(2) + 0.1 * (point[i] - target).powi(2)
      if target == 0.0 or target == 1.0 { total += (point[i] - target).abs() }
    }

    total
  })

  for i, target in targets { expect outcome.best.point[i].is_near(target, 1e-4) }
  expect outcome.stop_reason == :settled
}

// Each is a bowl on a log scale, so its slope is as clear far away as it is at the start.
test "it finds a minimum however many steps away that is" {
  size = each(1, 2, 3)
  decades = each(3.0, 10.0, 14.0, 17.0, 24.0, 40.0)
  var rng = random.new(each(0..4))
  parameters = List.filled_by(size, _ => {
    start = [1.0, -1.0, 1e-30, -1e30][rng.below(4)]
    far = start * [1e50, F64.infinity()][rng.below(2)]
    Parameter { start, step: start, low: min(0.0, far), high: max(0.0, far) }
  })

  targets = parameters.map(each => each.start * F64.pow(10.0, decades - 3.0 * rng.float()))
  bottom = targets.map(target => target.abs().ln())
  outcome = minimise(parameters, at => basin(:bowl, at.map(value => value.abs().ln()), bottom))
  for i, target in targets { expect (outcome.best.point[i] / target).is_near(1.0, 1e-4) }
}

// This is a time in nanoseconds, where floats are 256 apart.
test "a step that only reaches the next float still finds the minimum" {
  time = Parameter { start: 1.8e18, step: 200.0 }
  alone = minimise([time], point => (point[0] - 1.8e18 - 1e6).abs())
  expect alone.best.point[0].is_near(1.8e18 + 1e6, 256.0)

  paired = minimise([time, free], at => (at[0] - 1.8e18 - 1e6).abs() + (at[1] - 3.0).powi(2))

  expect paired.best.point[0].is_near(1.8e18 + 1e6, 256.0)
  expect paired.best.point[1].is_near(3.0, 1e-4)
}

// The best time is an odd number of floats from the start.
test "a parameter that has run out of floats doesn't stop another from being searched" {
  parameters = [Parameter { start: 1.8e18, step: 512.0 }, free]
  time = 1.8e18 + 256.0
  outcome = minimise(parameters, at => basin(:bowl, at, [time, 0.4], widths: [512.0, 1.0]))
  expect outcome.best.point[0] == time and outcome.best.point[1].is_near(0.4, 1e-5)
}

// The first parameter's step is only so many floats long, so it runs out of them before the others
// reach their tolerance.
test "it finds the bottom of a bowl however coarse one parameter is" {
  floats = each(1, 2, 5, 64, 1000)
  var rng = random.new(each(0..20))
  start = [1.0, -1.8e18, 3e-200][rng.below(3)]
  gap = start.nextafter(2.0 * start) - start
  parameters =
    [Parameter { start, step: F64(floats) * gap }][..] + List.filled(1 + rng.below(2), free)
  targets = parameters.map(each => each.start + each.step * 10.0 * rng.float())
  steps = parameters.map(each => each.step)
  outcome = minimise(parameters, at => basin(:bowl, at, targets, widths: steps))
  expect outcome.best.point[0] == targets[0]
  for i in 1..targets.size { expect outcome.best.point[i].is_near(targets[i], 1e-5) }
}
