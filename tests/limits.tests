// The limits that README.md warns of. The first answer in each test is a poor one, and is as built.
import neldermead { Options, Parameter, Trial }
import ./inputs { free, whole }
import ./recording { record }

fn far_bowl(at: [F64]) -> F64 { (at[0] - 9.0).powi(2) + (at[1] / 10_000.0 - 1.0).powi(2) }

test "a smooth search can crawl until its trials are gone, and a longer step helps" {
  x = Parameter { ..free, step: 2.0 }
  crawled = record([x, free], far_bowl).outcome
  expect crawled.stop_reason == :out_of_evaluations and crawled.evaluations == 10_000
  expect crawled.best.point == [9.5, 2498.0]

  helped = record([x, Parameter { ..free, step: 1000.0 }], far_bowl).outcome
  expect helped.stop_reason == :settled and helped.evaluations == 240
  expect helped.best.point[0].is_near(9.0, 0.001) and helped.best.point[1].is_near(10_000.0, 0.01)
}

test "scores that drift downward can use up every evaluation, unless there's a notch" {
  notch: F64? = each(none, 0.5)
  var turn = 0.0
  run = record([Parameter { ..free, low: 0.0, high: 10.0, notch }], at => {
    turn += 1.0
    (at[0] - 3.3).powi(2) - 0.001 * turn
  })

  if notch is none {
    expect run.outcome.stop_reason == :out_of_evaluations and run.points.size == 10_000
    expect run.different_points() == 27
  } else {
    expect run.outcome.stop_reason == :settled and run.points.size == 9
    expect run.outcome.best.point == [3.5]
  }
}

fn deep_and_shallow(at: [F64]) -> F64 { min((at[0] - 3.0).powi(2), (at[0] - 20.0).powi(2) + 1.0) }

test "a good guess can lead to a worse dip than no guess would" {
  guessed = record([free], deep_and_shallow, Options { guesses: [[20.0]] }).outcome
  expect guessed.stop_reason == :settled and guessed.restarts == 0
  expect guessed.best == Trial { point: [20.0], score: 1.0 }

  plain = record([free], deep_and_shallow).outcome
  expect plain.stop_reason == :settled and plain.best == Trial { point: [3.0], score: 0.0 }
}

fn diagonal_valley(at: [F64]) -> F64 {
  100.0 * (at[0] - at[1]).powi(2) + (at[0] + at[1] - 20.0).powi(2)
}

test "a better setting on the diagonal is missed, unless it's guessed" {
  parameters = [whole; 2]
  plain = record(parameters, diagonal_valley).outcome
  expect plain.stop_reason == :settled and plain.evaluations == 6
  expect plain.best == Trial { point: [0.0, 0.0], score: 400.0 }
  expect diagonal_valley([1.0, 1.0]) == 324.0

  guessed = record(parameters, diagonal_valley, Options { guesses: [[10.0, 10.0]] }).outcome
  expect guessed.stop_reason == :settled and guessed.evaluations == 7
  expect guessed.best == Trial { point: [10.0, 10.0], score: 0.0 }
}

test "a perfect fit loses if it scores minus infinity" {
  options = Options { guesses: [[7.0]] }
  run = record([whole], at => (at[0] - 7.0).abs().ln(), options)
  expect run.outcome.stop_reason == :settled and run.points.size == 8
  expect run.outcome.best == Trial { point: [6.0], score: 0.0 }
}

test "a function with no minimum can be settled, just before its score overflows" {
  outcome = record([free], at => -at[0].powi(2)).outcome
  expect outcome.stop_reason == :settled and outcome.best.score is not none
  expect 1.34e154 < outcome.best.point[0] < 1.35e154
}
