// Guesses are tried after the start, and the search goes on from the best point so far.
import random

import neldermead { Options, Outcome, Parameter, Search, Stop, Trial, minimise }
import ./inputs { free, nan, up_to_10, whole }
import ./recording { record }
import ./scores { Jammed, basin }

const up_to_20 = Parameter { ..whole, step: 2.0, low: 0.0, high: 20.0 }
const three_guesses = Options { guesses: [[-10.0], [20.0], [30.0]] }

fn two_dips(at: [F64]) -> F64 { min((at[0] - 1.0).powi(2) + 1.0, (at[0] - 20.25).powi(2)) }
fn bowl_near_19(at: [F64]) -> F64 { basin(:bowl, at, [19.2]) }

test "a guess leads to the deeper dip, and going there isn't a restart" {
  expect record([free], two_dips).outcome.best.point[0].is_near(1.0, 0.001)

  max_restarts = each(3, 0)
  run = record([free], two_dips, Options { ..three_guesses, max_restarts })
  expect run.points[..5] == [[0.0], [-10.0], [20.0], [30.0], [21.0]]
  expect run.outcome.best.point[0].is_near(20.25, 0.001)
  expect run.outcome.restarts == min(max_restarts, 1)
}

test "it's out of evaluations if the limit comes before the last guess" {
  run = record([free], two_dips, Options { ..three_guesses, max_evaluations: 3 })
  expect run.points == [[0.0], [-10.0], [20.0]] and run.outcome.stop_reason == :out_of_evaluations
  expect run.outcome.best == Trial { point: [20.0], score: 0.0625 }
}

test "a poor guess costs one evaluation, and changes nothing else" {
  plain = record([free, free], at => basin(:bowl, at, [3.0, 5.0]))
  run = record([free, free], at => basin(:bowl, at, [3.0, 5.0]), Options {
    guesses: [[100.0, 100.0]],
  })

  expect run.points[1] == [100.0, 100.0] and run.points[..1] + run.points[2..] == plain.points
  expect run.outcome.best == plain.outcome.best
  expect run.outcome.stop_reason == plain.outcome.stop_reason
}

test "if every score ties or is invalid, it goes on from the start" {
  score = each(1.0, nan)
  run = record([free], _ => score, Options { guesses: [[5.0], [9.0]] })
  expect run.points[..4] == [[0.0], [5.0], [9.0], [1.0]] and run.outcome.best.point == [0.0]
}

test "it goes on from the earlier of two guesses that tie" {
  run = record([free], at => if at[0] == 0.0 { 2.0 } else { 1.0 }, Options {
    guesses: [[5.0], [9.0]],
  })

  expect run.points[..4] == [[0.0], [5.0], [9.0], [6.0]]
}

test "the first step turns back from a guess that's on a bound" {
  run = record([up_to_20], bowl_near_19, Options { guesses: [[20.0]] })
  expect run.points[..3] == [[0.0], [20.0], [18.0]]
  expect run.outcome.stop_reason == :settled and run.outcome.best.point == [19.0]
}

test "the first step from a distant guess isn't lost in rounding" {
  run = record([free], at => (at[0] - 2e17).abs(), Options { guesses: [[1e17]] })
  expect run.points[2] == [1e17 + 1e8] and run.outcome.best.point[0].is_near(2e17, 100.0)
}

test "a guess with the wrong number of values is refused before anything is tried" {
  options = Options { guesses: [[1.0, 2.0], each([3.0][..], [3.0, 4.0, 5.0][..])] }
  expect Search([free, free], options) fails :bad_guess(1, :wrong_size)
  expect minimise([free, free], _ => panic("refused"), options) fails :bad_guess(1, :wrong_size)
  expect Search([free, free], Options { ..options, tolerance: 2.0 }) fails :bad_tolerance
}

test "guesses are checked last, and the first at fault is reported, even beyond the limit" {
  options = Options { max_evaluations: 0, guesses: [[0.0], [0.0], [2.5], [21.0]] }
  expect Search([Parameter { ..up_to_20, step: 0.0 }], options) fails :bad_parameter(0, :bad_step)
  expect Search([up_to_20], options) fails :no_evaluations_allowed

  one_trial = Options { ..options, max_evaluations: 1 }
  expect Search([up_to_20], one_trial) fails :bad_guess(2, :not_a_setting(0))
  expect Search([Parameter { ..up_to_20, notch: none }], one_trial) fails :bad_guess(
    3,
    :bad_value(0),
  )
}

test "a smooth search asks for a guess even if it's a repeat" {
  run = record([free], two_dips, Options { guesses: [[0.0], [20.0], [20.0]] })
  expect run.points[..5] == [[0.0], [0.0], [20.0], [20.0], [21.0]]
}

test "with notches, a repeat is passed over, however it's written" {
  tenths = Parameter { ..free, notch: 0.1 }
  guesses: List<List<F64>> = [[-0.0], [0.3], [5.0], [3.0 * 0.1], [0.0], [2.0], [5.0]]
  run = record([tenths], bowl_near_19, Options { guesses })
  expect run.points[..5] == [[0.0], [3.0 * 0.1], [5.0], [2.0], [6.0]] and not run.has_repeats()
}

test "with notches, a step that lands on a guess reuses its score" {
  run = record([up_to_20], bowl_near_19, Options { guesses: [[12.0], [20.0], [18.0]] })
  expect run.outcome.stop_reason == :settled and run.outcome.best.point == [19.0]
  expect not run.has_repeats()
}

test "if the guesses leave nothing new to try, it isn't out of evaluations" {
  options = Options { max_evaluations: 2, guesses: [[1.0], [1.0], [0.0]] }
  run = record([Parameter { ..up_to_20, high: 1.0 }], bowl_near_19, options)
  expect run.outcome.stop_reason == :settled and run.outcome.best.point == [1.0]
}

test "with nothing to vary, the guesses are still asked for" {
  parameters = List.filled(each(0, 2), Parameter { ..free, low: 0.0, high: 0.0 })
  start = parameters.map(parameter => parameter.start)
  (max_evaluations, score, reason) = each(
    (2, 1.0, Stop.out_of_evaluations),
    (2, nan, Stop.out_of_evaluations),
    (3, 1.0, Stop.settled),
    (9, nan, Stop.no_valid_score),
  )

  run = record(parameters, _ => score, Options { max_evaluations, guesses: [start, start] })
  expect run.points == List.filled(min(max_evaluations, 3), start)
  expect run.outcome.stop_reason == reason
}

test "guesses are tried in turn beside a notched parameter, a fixed one and a smooth one" {
  parameters = [up_to_10, Parameter { ..free, start: 2.0, low: 2.0, high: 2.0 }, free]

  guesses: List<List<F64>> = [[10.0, 2.0, 1.0], [5.0, 2.0, 3.0], [10.0, 2.0, 1.0]]
  options = Options { tolerance: 0.01, guesses }
  run = record(parameters, at => (at[0] - 6.2).powi(2) + (at[2] - 2.0).powi(2), options)
  expect run.points[..5]
    == [[0.0, 2.0, 0.0], [10.0, 2.0, 1.0], [5.0, 2.0, 3.0], [6.0, 2.0, 3.0], [5.0, 2.0, 4.0]]
  expect run.outcome.stop_reason == :settled and run.outcome.best.point == [6.0, 2.0, 2.0]
  expect run.outcome.evaluations == 25 and run.outcome.restarts == 0
}

test "a run that fails at a guess asks for it again when it's resumed" {
  var search = Search([free], three_guesses)
  expect search.run(at => if at == [20.0] { fail Jammed {} } else { two_dips(at) }) fails Jammed {}
  expect search.evaluations == 2 and search.ask() == [20.0]
  expect search.run(two_dips) == minimise([free], two_dips, three_guesses)
}

// Whole starts give the same settings wherever they're counted from.
test "after the guesses, it goes as a search that started at the best of them would" (seed: u16) {
  var rng = random.new(seed)
  parameters = List.filled_by(1 + rng.below(3), _ => Parameter {
    start: 0.0,
    step: [1.0, -3.0, 50.0][rng.below(3)],
    low: [-10.0, -F64.infinity()][rng.below(2)],
    high: [10.0, F64.infinity()][rng.below(2)],
    notch: if rng.below(3) == 0 { 1.0 } else { none },
  })

  guesses = List.filled_by(1 + rng.below(5), _ => parameters.map(_ => F64(rng.below(21) - 10)))
  opening = [parameters.map(parameter => parameter.start)] + guesses
  best = opening.min_by(at => rugged(at) else F64.infinity()) else panic("it has the start")
  moved = List.filled_by(best.size, i => Parameter { ..parameters[i], start: best[i] })

  options = Options { tolerance: 0.01, max_restarts: rng.below(3) }
  plain = record(moved, at => rugged(at) else nan, options)
  run = record(parameters, at => rugged(at) else nan, Options { ..options, guesses })

  var expected = List<List<F64>>()
  has_notches = parameters.any(parameter => parameter.notch is not none)
  for point in opening + plain.points[1..] {
    if has_notches { expected.push_unique(point) } else { expected.push(point) }
  }

  expect run.points == expected
  expect run.outcome == Outcome { ..plain.outcome, evaluations: expected.size }
}

// It has many dips and ties, and no valid score on one side.
fn rugged(at: [F64]) -> F64? {
  if at[0] < -3.0 { return none }
  at.sum(value => (value - 4.0).abs() + 3.0 * (value.floor_mod(5.0) - 2.5).abs())
}
