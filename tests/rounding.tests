// Rounding doesn't cost a dial its zero or its ends.
import random

import neldermead { Options, Parameter, Search }
import ./recording { record }

const tenths = Parameter { start: 0.3, step: 0.1, low: -1.0, high: 1.0, notch: 0.1 }

// This tells 0 from -0, which `==` doesn't.
fn is_zero(value: F64) -> Bool { value.bits() == 0 }

test "a dial in tenths settles at exactly 0, where anything less is invalid" {
  outcome = record([Parameter { ..tenths, start: each(0.3, 0.6, 0.7) }], at => at[0].sqrt()).outcome
  expect outcome.stop_reason == :settled and outcome.best.score == 0.0
  expect is_zero(outcome.best.point[0])
}

test "it reaches exactly 0 from below" {
  run = record([Parameter { ..tenths, start: -0.3 }], at => at[0].abs())
  expect is_zero(run.outcome.best.point[0])
}

test "a guess of 0 is asked for as exactly 0" {
  run = record([tenths], at => at[0].sqrt(), Options { guesses: [[each(0.0, -0.0)]] })
  expect is_zero(run.points[1][0])
}

test "a bound or a start that's nearly 0 stays as it was given" {
  parameter = each(Parameter { ..tenths, low: 1e-9 }, Parameter { ..tenths, start: 1e-9 })
  run = record([parameter], at => at[0].abs())
  expect run.outcome.best.point == [1e-9] and not run.points.has([0.0])
}

test "0 isn't a setting of a dial that steps over it" {
  options = Options { guesses: [[0.0]] }
  expect Search([Parameter { ..tenths, start: 0.35 }], options) fails :bad_guess(
    0,
    :not_a_setting(0),
  )
}

test "any decimal dial of up to nine digits that passes through 0 has it exactly" (seed: u16) {
  var rng = random.new(seed)
  unit = [10.0, 100.0, 1e6][rng.below(3)]
  units = [1, 2, 3, 7, 25][rng.below(5)]
  count = (1 + rng.below([20, 39_999_999][rng.below(2)])) * [1, -1][rng.below(2)]
  notch = F64(units) / unit
  dial = Parameter { start: F64(count * units) / unit, step: notch, notch }
  guesses: List<List<F64>> = each([], [[0.0]])
  expect is_zero(record([dial], at => at[0].abs(), Options { guesses }).outcome.best.point[0])
}

const ten_digits = Parameter {
  start: 2400000000.3,
  step: 0.1,
  low: 2400000000.3,
  high: 2400000000.6,
  notch: 0.1,
}

test "a ten-digit dial reaches exactly its other end, which is accepted as a guess" {
  (start, slope, end) = each((2400000000.3, -1.0, 2400000000.6), (2400000000.6, 1.0, 2400000000.3))
  guesses: List<List<F64>> = each([], [[end]])
  run = record([Parameter { ..ten_digits, start }], at => slope * at[0], Options { guesses })
  expect run.outcome.stop_reason == :settled and run.outcome.best.point == [end]
  if not guesses.is_empty() { expect run.points[1] == [end] }
}

test "a bound that's really short of a setting still cuts it off" {
  outcome = record([Parameter { ..ten_digits, high: 2400000000.59 }], at => -at[0]).outcome
  expect outcome.stop_reason == :settled and outcome.best.point == [2400000000.5]
}

test "any short decimal dial of up to 14 digits reaches both of its ends" (seed: u16) {
  var rng = random.new(seed)
  unit = [10.0, 100.0][rng.below(2)]
  first = (1 + rng.below(Int.pow(10, 9 + rng.below(6)) - 20)) * [1, -1][rng.below(2)]
  low = F64(first) / unit
  high = F64(first + 1 + rng.below(9)) / unit
  (start, slope, end) = each((low, -1.0, high), (high, 1.0, low))
  dial = Parameter { start, step: 1.0 / unit, low, high, notch: 1.0 / unit }

  // A sum that's one float inside a bound stays where it is.
  best = record([dial], at => slope * at[0]).outcome.best.point[0]
  expect best == end or best == end.nextafter(start)
}

// README.md only warns of rounding from ten digits on.
test "on a dial of up to nine digits, every decimal setting is found and accepted" (seed: u16) {
  var rng = random.new(seed)
  unit = [10.0, 100.0, 1e6][rng.below(3)]
  start = F64(rng.below(1_999_999_999) - 999_999_999) / unit
  end = F64(rng.below(1_999_999_999) - 999_999_999) / unit
  open = Parameter { start, step: 1.0 / unit, notch: 1.0 / unit }
  options = Options { guesses: [[end]], max_evaluations: 2 }
  expect record([open], _ => 0.0, options).points[1][0].is_near(end, 1e-6 / unit)

  bounded = Parameter { ..open, low: min(start, end), high: max(start, end) }
  expect record([bounded], at => (at[0] - end).abs()).outcome.best.point == [end]
}
