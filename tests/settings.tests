// Which notches are accepted, and which values a notched parameter then takes.
import random

import neldermead { Options, Parameter, Search, minimise }
import ./inputs { free }
import ./recording { record, second_value }

const odd = Parameter { start: 1.0, step: 0.5, low: 0.0, high: 10.0, notch: 2.0 }

test "an unusable notch is refused before anything is tried" {
  (start, step, notch) = each(
    (1.0, 1.0, 0.0),
    (1.0, 1.0, -1.0),
    (1.0, 1.0, F64.infinity()),
    (1.0, 1.0, F64.nan()),
    (1e16, 4.0, 0.25),
    (1.0, 1.0, 1e-16),  // This changes the start downward, but not upward.
  )

  parameters = [free, Parameter { start, step, notch }]
  expect Search(parameters) fails :bad_parameter(1, :bad_notch)
  expect minimise(parameters, _ => panic("it was refused")) fails :bad_parameter(1, :bad_notch)
}

test "the bounds, the start and the step are checked before the notch" {
  faulty = Parameter { start: 1.0, step: 0.0, notch: 0.0 }
  expect Search([free, faulty]) fails :bad_parameter(1, :bad_step)
  expect Search([Parameter { ..faulty, high: 0.0 }]) fails :bad_parameter(0, :bad_start)
  expect Search([Parameter { ..faulty, low: 1.0, high: 0.0 }]) fails :bad_parameter(
    0,
    :impossible_bounds,
  )
}

test "with equal bounds, the notch is ignored" {
  fixed = Parameter { start: 2.0, step: 1.0, low: 2.0, high: 2.0, notch: each(-1.0, F64.nan()) }
  expect record([free, fixed], at => at[0].abs())
    == record([free, Parameter { ..fixed, notch: none }], at => at[0].abs())
}

test "the step and the tolerance are checked even where they won't be used" {
  expect Search([Parameter { ..odd, high: 2.5, step: 0.0 }]) fails :bad_parameter(0, :bad_step)
  expect Search([odd], Options { tolerance: 1.0 }) fails :bad_tolerance
}

test "a parameter whose only setting is its start is fixed" {
  one_setting = Parameter { ..odd, high: 2.5 }
  alone = record([one_setting], at => -at[0])
  expect alone.points == [[1.0]] and alone.outcome.stop_reason == :settled

  expect record([one_setting, free], at => (at[1] - 3.0).abs()) == record(
    [Parameter { ..free, start: 1.0, low: 1.0, high: 1.0 }, free],
    at => (at[1] - 3.0).abs(),
  )
}

test "it only asks for settings, when the bounds aren't among them" {
  run = record([odd], at => -at[0])
  expect run.points[1] == [3.0] and run.outcome.best.point == [9.0]
  expect run.points.all(point => [1.0, 3.0, 5.0, 7.0, 9.0].has(point[0]))
}

test "it reaches exactly the end of a dial in tenths" {
  (start, slope, end) = each((0.0, -1.0, 0.3), (0.3, 1.0, 0.0))
  run = record(
    [Parameter { start, step: 0.1, low: 0.0, high: 0.3, notch: 0.1 }],
    at => slope * at[0],
  )
  expect run.outcome.best.point == [end] and run.points.size <= 4
}

test "a step goes to the nearest setting, by at least a notch, and turns back if it must" {
  (start, step, reached) = each(
    (5.0, 0.001, 7.0),
    (5.0, -0.001, 3.0),
    (5.0, 2.9, 7.0),
    (5.0, 3.1, 9.0),
    (5.0, -3.1, 1.0),
    (9.0, 0.5, 7.0),
    (1.0, -0.5, 3.0),
    (7.0, 3.0, 9.0),  // The step ends on a bound that isn't a setting.
    (7.0, 4.0, 3.0),
    (0.5, 99.0, 4.5),  // The step is cut to 5, and the lower of two settings is taken.
  )

  expect second_value(Parameter { ..odd, start, step }) == reached
}

test "rounding doesn't turn a step back from the end of a dial" {
  expect second_value(Parameter { start: 0.2, step: 0.1, low: 0.0, high: 0.3, notch: 0.1 }) == 0.3
}

test "the first steps each move one parameter, whichever kind it is" (seed: u16) {
  var rng = random.new(seed)
  parameters = List.filled_by(1 + rng.below(4), _ => {
    start = 10.0 * rng.float()
    Parameter {
      start,
      step: 0.01 + 3.0 * rng.float(),
      low: start - [0.0, rng.float(), F64.infinity()][rng.below(3)],
      high: start + [6.1, F64.infinity()][rng.below(2)],
      notch: if rng.below(3) == 0 { none } else { 0.01 + 2.0 * rng.float() },
    }
  })

  points = record(parameters, _ => 0.0, Options { max_evaluations: 1 + parameters.size }).points
  expect points[0] == parameters.map(parameter => parameter.start)
  for i, parameter in parameters {
    Parameter { start, step, .. } = parameter
    if parameter.notch is some(notch) {
      expect points[i + 1][i] == start + max(1.0, (step / notch).round()) * notch
    } else {
      expect points[i + 1][i].is_near(start + step, 1e-13)
    }

    for j, value in points[i + 1] { expect j == i or value == points[0][j] }
  }
}
