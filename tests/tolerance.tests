// Which tolerances are accepted, and that those leave room for a search.
import random

import neldermead { Options, Parameter, Search, minimise }
import ./inputs { free, speed }
import ./recording { record }
import ./scores { basin, rosenbrock }

fn bowl_at_400(point: [F64]) -> F64 { basin(:bowl, point, [400.0]) }

test "a tolerance of 5 rpm is refused before anything is tried" {
  options = Options { tolerance: 5.0 }
  expect Search([speed], options) fails :bad_tolerance

  var calls = 0
  expect minimise([speed], point => {
    calls += 1
    bowl_at_400(point)
  }, options) fails :bad_tolerance

  expect calls == 0
}

test "a tolerance of exactly one step is refused" {
  options = Options { tolerance: 1.0 }
  expect Search([free, free], options) fails :bad_tolerance
  expect minimise([free, free], at => basin(:bowl, at, [-30.0; 2]), options) fails :bad_tolerance
}

test "a bad tolerance is refused even when there's nothing to vary" {
  parameters = List.filled(each(0, 1), Parameter { start: 2.0, step: 1.0, low: 2.0, high: 2.0 })
  options = Options { tolerance: 1.0 }
  expect Search(parameters, options) fails :bad_tolerance
  expect minimise(parameters, _ => panic("it was refused"), options) fails :bad_tolerance
}

test "a bad tolerance is reported after a bad parameter, and before a bad limit" {
  options = Options { tolerance: 2.0, max_evaluations: 0 }
  expect Search([speed], options) fails :bad_tolerance
  expect Search([Parameter { ..speed, start: 3001.0 }], options) fails :bad_parameter(0, :bad_start)
}

test "a tolerance from 0 up to the last float below 1 finds the speed" {
  (tolerance, evaluations) =
    each((0.0, 217), (5.0 / 100.0, 33), (0.999, 17), (F64.nextafter(1.0, 0.0), 17))
  outcome = minimise([speed], bowl_at_400, Options { tolerance })
  expect outcome.best.point == [400.0] and outcome.best.score == 0.0
  expect outcome.stop_reason == :settled
  expect outcome.evaluations == evaluations and outcome.restarts == 1
}

// The bottom of each bowl is 20 to 40 steps away. The starts and steps add up exactly, so that
// rounding doesn't shorten a step.
test "no tolerance that's accepted ends a search on a slope at its first steps" (
  drawn: F64,
  seed: u16,
) {
  tolerance = each(drawn, drawn.abs().floor_mod(2.0), F64.nextafter(1.0, 0.0), 1.0)
  var rng = random.new(seed)
  parameters = List.filled_by(1 + rng.below(3), _ => {
    step = [1.0, -1.0, 100.0, -0.125, 1e9][rng.below(5)]
    start = F64(rng.below(21) - 10) * step
    reach = [50.0 * step.abs(), F64.infinity()][rng.below(2)]
    Parameter { start, step, low: start - reach, high: start + reach }
  })

  targets = parameters.map(each => {
    each.start + each.step * (20.0 + 20.0 * rng.float()) * [1.0, -1.0][rng.below(2)]
  })

  var search = Search(parameters, Options { tolerance }) catch :bad_tolerance { return }
  var scores = List<F64>()
  outcome = search.run(point => {
    total = basin(:bowl, point, targets, widths: parameters.map(each => each.step))
    scores.push(total)
    total
  })

  first_scores = scores.first_items(1 + parameters.size)
  expect outcome.best.score is some(best) and first_scores.all(score => best < score)

  // A looser tolerance can be met by the first few moves, a long way from the bottom.
  if tolerance > 0.8 { return }
  for i, target in targets {
    expect outcome.best.point[i].is_near(target, 3.0 * parameters[i].step.abs())
  }
}

test "Rosenbrock's valley settles early at a tolerance of 0.1, but not at the suggested 0.01" {
  loose = record([free, free], rosenbrock, Options { tolerance: 0.1 }).outcome
  expect loose.stop_reason == :settled and loose.evaluations == 23
  expect loose.best.score is some(score) and score > 0.95

  suggested = record([free, free], rosenbrock, Options { tolerance: 0.01 }).outcome
  expect suggested.stop_reason == :settled and suggested.evaluations == 151
  expect suggested.best.point.all(value => value.is_near(1.0, 0.001))
}

// These two are why README.md warns against a tolerance near 1. Neither answer is a good one.
test "a tolerance near 1 can be met by the first expansion" {
  options = Options { tolerance: 0.9 }
  outcome = minimise([free; 3], at => basin(:bowl, at, [30.0; 3]), options)
  expect outcome.stop_reason == :settled and outcome.evaluations == 6
  expect outcome.best.point.all(value => value.is_near(8.0 / 9.0, 1e-12))
}

test "a first step that's rounded or shortened to within the tolerance ends the search" {
  (parameter, tolerance) = each(
    (Parameter { start: 0.7, step: 0.1 }, F64.nextafter(1.0, 0.0)),
    (Parameter { start: 1e16, step: 4.9 }, 0.82),
    (Parameter { start: 1.2e308, step: 1e308, low: 1e308 }, 0.7),
  )

  outcome = minimise([parameter], point => point[0], Options { tolerance })
  expect outcome.stop_reason == :settled and outcome.evaluations == 2
}
